// Decides what there's memory for. Once it runs out, no job can be sent, reported or given back. So
// whatever is kept has to leave room for every book to finish, and for the largest message.
import shared_state
import tasks
import server/config
import server/listener
import ./book { Assignment, inherited_memory, largest_reply_memory, working_memory }
import ./manuscript { Manuscript }
import ./protocol { Refusal, max_request_size }
import ./state { Shared, State }

pub fn check(needed: Int, what: Str) {
  if not config.has_memory_for_growth(needed) {
    fail Refusal { reason: :full, detail: "there is no memory for {what}" }
  }
}

// Runs work whose memory can't be known beforehand. If that runs out, the request is refused.
pub fn attempt<R: Copy + Owned>(work: concurrent fn() -> R fails Refusal) -> R
    fails Refusal | listener.EndReason {
  tasks.isolated(work) catch tasks.StopReport(stop) {
    // A refusal would be untrue if the work had already changed a book.
    if stop.reason is not :memory or stop.had_side_effect {
      fail listener.EndReason.stopped(stop.reason)
    }

    fail Refusal { reason: :full, detail: "there is no memory for this request" }
  }
}

// Large messages take turns at their room. `reply` is the largest about a book that isn't held yet.
fn set_aside(state: State, reply: Int = 0) -> Int {
  state.memory_to_reserve() + max(3 * max_request_size, max(reply, state.largest_reply_memory()))
}

pub fn to_take(manuscript: Manuscript, state: State) -> Int {
  working_memory(manuscript) + set_aside(state, largest_reply_memory(manuscript))
}

// The revision that's replaced no longer has to finish.
pub fn to_revise(manuscript: Manuscript, state: State) -> Int {
  to_take(manuscript, state)
    + inherited_memory(manuscript)
    - state.memory_reserved_for(manuscript.name)
}

pub fn has_any_to_spare() -> Bool {
  config.has_memory_for_growth(shared_state.read(Shared, state => set_aside(state)))
}

// So that a full server can finish slow books, their histories may borrow this much from messages.
const history_allowance = 16 << 20

// Beyond that, a slow book has to wait for memory to be freed, or it would stop every other.
pub fn check_can_go_on(assignment: Assignment) fails Refusal {
  is_over_allowance = shared_state.read(Shared, state => {
    state.needs_room_for_passes(assignment) and state.history_memory() > history_allowance
  })

  if is_over_allowance {
    check(shared_state.read(Shared, state => set_aside(state)) - history_allowance, "another pass")
  }
}
