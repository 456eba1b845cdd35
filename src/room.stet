// Decides what there's memory for. Once it runs out, no job can be sent, reported or given back. So
// whatever is kept has to leave room for every book to finish, and for the largest message.
// memory.stet estimates what each of those takes.
import shared_state
import tasks
import server/config
import server/listener
import ./book { Assignment, Book }
import ./manuscript { Manuscript }
import ./memory
import ./protocol { Entry, Refusal }
import ./state { Shared, State }

fn check(needed: Int, what: Str) {
  if not config.has_memory_for_growth(needed) {
    fail Refusal { reason: :full, detail: "there is no memory for {what}" }
  }
}

// Runs work whose memory can't be known beforehand. If that runs out, the request is refused.
pub fn attempt<R: Copy + Owned>(work: concurrent fn() -> R fails Refusal) -> R
    fails Refusal | listener.EndReason {
  tasks.isolated(work) catch tasks.StopReport(stop) {
    // A refusal would be untrue if the work had already changed a book.
    if stop.reason is not :memory or stop.had_side_effect {
      fail listener.EndReason.stopped(stop.reason)
    }

    fail Refusal { reason: :full, detail: "there is no memory for this request" }
  }
}

// What has to stay free. Large messages take turns at their room, so only the largest counts.
// `new_reply` is the largest about a book that isn't held yet.
fn set_aside(state: State, new_reply: Int = 0) -> Int {
  reserved_for_all(state)
    + max(memory.for_largest_request, max(new_reply, reserved_for_replies(state)))
}

// A book that has ended needs no more than it has.
pub fn reserved_for(book: Book) -> Int {
  if book.pagination.verdict is none { memory.to_finish(book.manuscript.value) } else { 0 }
}

pub fn reserved_for_all(state: State) -> Int { state.measure_books(reserved_for).sum() }

pub fn reserved_for_replies(state: State) -> Int {
  state.measure_books(book => book.largest_reply_memory).max() else 0
}

fn needed_to_take(manuscript: Manuscript, state: State) -> Int {
  memory.to_finish(manuscript) + set_aside(state, memory.for_any_reply(manuscript))
}

pub fn check_can_submit(manuscript: Manuscript) {
  check(shared_state.read(Shared, state => needed_to_take(manuscript, state)), "another book")
}

// A small request can keep a great many names, so even checking it may take too much.
pub fn check_can_draft(book: Book, entries: [Entry]) {
  check(memory.to_draft(book, entries), "this revision")
}

// The revision that's replaced no longer has to finish.
pub fn check_can_revise(replaced: Book, manuscript: Manuscript) {
  needed = shared_state.read(Shared, state => needed_to_take(manuscript, state))
  check(needed + memory.to_inherit(manuscript) - reserved_for(replaced), "this revision")
}

pub fn has_any_to_spare() -> Bool {
  config.has_memory_for_growth(shared_state.read(Shared, state => set_aside(state)))
}

// So that a full server can finish slow books, their histories may borrow this much from messages.
const history_allowance = 16 << 20

// Beyond that, a slow book has to wait for memory to be freed, or it would stop every other.
pub fn check_can_go_on(assignment: Assignment) fails Refusal {
  is_over_allowance = shared_state.read(Shared, state => {
    needs_room_for_passes(state, assignment) and used_by_histories(state) > history_allowance
  })

  if is_over_allowance {
    check(shared_state.read(Shared, state => set_aside(state)) - history_allowance, "another pass")
  }
}

// Whether this job's book has used up the room that its history was last given.
fn needs_room_for_passes(state: State, assignment: Assignment) -> Bool {
  state.find_book(assignment.manuscript.name) is some(book)
    and book.pagination.wants(assignment.job)
    and book.pagination.pass % memory.passes_at_a_time == 0
}

fn used_by_histories(state: State) -> Int {
  memory.per_pass * state.measure_books(book => book.pagination.pass).sum()
}
