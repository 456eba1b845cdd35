// Carries out workers' requests. A job belongs to the connection that took it.
import shared_state
import ./book { Assignment }
import ./protocol { Refusal, Reply, Report }
import ./state { Shared }

// A connection's part as a worker. It has one job at a time.
pub type Worker { assignment: Assignment? }

pub fn Worker.new() -> Worker { Worker { assignment: none } }

pub fn Worker.next_job(edit self) -> Reply {
  @assignment = shared_state.change(Shared, (state, _) => state.hand_out())
  @assignment?.to_reply() else :no_job
}

// If the report is refused, the worker still has the job.
pub fn Worker.report(edit self, report: Report) -> Reply {
  assignment = @assignment_for(report.job)
  pages = assignment.pages_in(report)
  was_wanted =
    shared_state.change(Shared, (state, _) => state.report(assignment, report.length, pages))
  @assignment = none
  if was_wanted { :received } else { :stale }
}

fn Worker.assignment_for(self, job: Int) -> Assignment fails Refusal {
  if @assignment is some(assignment) and Int(assignment.job.id) == job { return assignment }
  fail Refusal { reason: :not_your_job, detail: "this connection doesn't have job {job}" }
}
