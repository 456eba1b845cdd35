// Carries out workers' requests. A job belongs to the connection that took it.
//
// Four types stand for a job that a worker has:
// - A `Job` is the pagination's: an id, a chapter's position and the page numbers to set it with.
// - An `Assignment` is a Job with its manuscript, which gives it names and a source for messages.
// - A `Loan` only says which job it is. By it the state records who has the job, and takes it back.
// - A `Lease` is a connection's hold on an Assignment. Dropping it gives the Loan back.
import shared_state
import tasks
import server/listener
import ./book { Assignment }
import ./line
import ./memory
import ./pagination { Outcome }
import ./protocol { Name, Refusal, Reply, Report }
import ./room
import ./state { Loan, Shared, State, loan_of }

// However a connection ends, even in a panic, its Lease is dropped and the job is given back.
// The fields that a cleanup names are copied in full, so it mustn't name the assignment, which
// holds the whole manuscript.
unique type Lease { assignment: Assignment, loan: Loan } cleanup give_back(loan)
  claim @loan == loan_of(@assignment)

fn give_back(loan: Loan) {
  shared_state.change(Shared, (state, _) => state.give_back(loan))
  line.wake_workers()
}

// A Lease's cleanup can itself be stopped for lack of memory, and it isn't tried for long. So this
// goes on giving back the jobs of connections that have ended, for as long as it takes.
pub fn reclaim_lost_jobs() {
  while tasks.sleep(1s) is :woke {
    for (loan, borrower) in shared_state.read(Shared, state => state.loans()) {
      if borrower.has_ended() {
        tasks.isolated(() => give_back(loan)) catch tasks.StopReport(_) { break }
      }
    }
  }
}

// A connection's part as a worker. It has one job at a time.
pub type Worker { lease: Lease?, has_left: Bool = false }

pub fn Worker.new() -> Worker { Worker { lease: none } }

pub fn Worker.has_job(self) -> Bool { @lease is not none }

pub fn Worker.passages_to_report(self) -> [Name] {
  if @lease is some(lease) { lease.assignment.chapter().passages } else { [] }
}

// A worker that has stopped sending can't report, so it gives its job back and gets no other.
pub fn Worker.leave(edit self) {
  @lease = none
  @has_left = true
}

// The connection is about to be closed for this, so the job is lost, and the editor is told why.
pub fn Worker.dismiss(edit self, refusal: Refusal) {
  if @lease is some(lease) { note_refusal(lease.assignment, refusal) }
  @leave()
}

fn note_refusal(assignment: Assignment, refusal: Refusal) {
  shared_state.change(Shared, (state, _) => state.note_refusal(assignment, refusal.detail))
}

// A worker that already has a job gives that one back.
pub fn Worker.next_job(edit self, edit connection: listener.Connection) -> Reply {
  // The job that the worker is sent is the one that the connection keeps.
  claim if succeeds {
    match @lease {
      some(lease) => result is :job(order) and lease.assignment.is_sent_as(order)
      none => result is :no_job
    }
  }

  if @has_left { fail listener.EndReason.closed }
  @lease = none
  @lease = line.wait_for_job(edit connection, take_job)
  some(lease) = @lease else return :no_job
  connection.reserve_memory(memory.for_job(lease.assignment.chapter()))
  lease.assignment.to_reply()
}

fn take_job() -> Lease? {
  borrower = tasks.current_unit()
  assignment = try shared_state.change(Shared, (state, _) => state.hand_out(borrower))
  lease = Lease { loan: loan_of(assignment), assignment }
  line.wake_workers()
  lease
}

pub fn Worker.heartbeat(self, job: Int) -> Reply {
  assignment = @assignment_for(job)
  if shared_state.read(Shared, state => state.wants(assignment)) { :keep_going } else { :stale }
}

// If the report is refused, the worker still has the job.
pub fn Worker.report(edit self, report: Report) -> Reply {
  // **Rule 1.** A report counts for the job that its worker was sent, and for no other.
  claim before State.report(_, _, assignment, outcome) {
    (old self).holds(assignment, report.job) and assignment.is_reported_as(outcome, report)
  }

  claim before State.note_refusal(_, assignment, _) { (old self).holds(assignment, report.job) }

  assignment = @assignment_for(report.job)
  outcome = {
    sound = assignment.outcome_of(report)
    room.check_can_go_on(assignment)
    sound
  } catch refusal {
    note_refusal(assignment, refusal)
    fail refusal
  }

  @end_job(assignment, outcome)
}

pub fn Worker.give_up(edit self, job: Int, reason: ShortReason) -> Reply {
  claim before State.report(_, _, assignment, outcome) {
    (old self).holds(assignment, job) and outcome is :failed(why) and why == reason.text
  }

  assignment = @assignment_for(job)
  reply = @end_job(assignment, :failed(reason.text))

  // Memory is only set aside for one reason in each book.
  if not room.has_any_to_spare() {
    shared_state.change(
      Shared,
      (state, _) => state.forget_later_reasons(assignment.manuscript.name),
    )
  }

  reply
}

// A `give_up`'s reason, as it's kept.
pub type ShortReason { pub readonly text: Text }
  claim @text.size <= 10_000

// A long reason is likely to be a log, which says the most at its two ends.
pub fn ShortReason.new(reason: Str) -> ShortReason {
  claim if reason.size <= 10_000 { result.text == reason }

  if reason.size <= protocol.max_reason_size { return ShortReason { text: reason } }
  ShortReason { text: "{reason.first_bytes(4_000)}[...]{reason.last_bytes(4_000)}" }
}

fn Worker.end_job(edit self, assignment: Assignment, outcome: Outcome) -> Reply {
  was_wanted =
    shared_state.change(Shared, (state, tx) => state.report(edit tx, assignment, outcome))
  if @lease.take() is some(lease) { lease.cancel_cleanup() }
  line.wake_workers()
  if was_wanted { :received } else { :stale }
}

fn Worker.assignment_for(self, job: Int) -> Assignment fails Refusal {
  if @lease is some(lease) and Int(lease.assignment.job.id) == job { return lease.assignment }
  fail Refusal { reason: :not_your_job, detail: "this connection doesn't have job {job}" }
}

spec fn Worker.holds(self, assignment: Assignment, job: Int) -> Bool {
  @lease is some(lease)
    and identical(lease.assignment, assignment)
    and Int(assignment.job.id) == job
}
