// Carries out editors' requests.
import shared_state
import server/config
import ./line
import ./manuscript { Manuscript }
import ./protocol { Refusal, Reply, Submission }
import ./state { Shared }

pub fn submit(take submission: Submission) -> Reply {
  if not config.has_memory_for_growth(3 * protocol.max_request_size) {
    fail Refusal { reason: :full, detail: "there is no memory for another book" }
  }

  manuscript = Frozen.of(Manuscript(submission))
  shared_state.change(Shared, (state, _) => state.submit(manuscript))
  line.wake_workers()
  :submitted
}

pub fn status(name: Str) -> Reply {
  shared_state.read(Shared, state => state.book(name).status())
}
