// The line of workers who are waiting for a job, first come, first served.
import shared_state
import server/listener
import server/waiters
import ./protocol
import ./state { Shared }

const key = "job"  // Any worker will take any job, so there's just one line.

pub shared port Line = Waiting { answer, wake }

pub type Waiting { workers: waiters.Waiters }

pub fn new() -> Waiting { Waiting { workers: waiters.Waiters.new() } }

pub fn Waiting.answer(edit self, query: waiters.Query, jobs: Size) -> waiters.Reply {
  @workers.answer(query, _ => jobs)
}

pub fn Waiting.wake(edit self, jobs: Size) { @workers.wake(key, jobs) }

// A book counts once, however many jobs it has. The worker who takes one wakes the next.
fn jobs_on_offer() -> Size { shared_state.read(Shared, state => state.books_with_jobs()) }

// Call this after a change that may leave a job on offer.
pub fn wake_workers() { Line.wake(jobs_on_offer()) }

// Calls `take_job` at this worker's turn. Returns none if the time runs out or the server stops.
pub fn wait_for_job<T: Owned>(
  edit connection: listener.Connection,
  take_job: concurrent fn() -> T?,
) -> T? {
  waiters.wait_in_queue(
    edit connection,
    [key],
    protocol.max_wait,
    waiters.WaitOptions {},
    query => Line.answer(query, jobs_on_offer()),
    _ => take_job(),
  )
}
