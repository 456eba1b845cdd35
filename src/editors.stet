// Carries out editors' requests.
import shared_state
import server/listener
import ./line
import ./manuscript { Manuscript }
import ./memory
import ./protocol { Reply, Revision, Submission }
import ./room
import ./state { Shared, end_of }

pub fn submit(take submission: Submission) -> Reply {
  manuscript = Frozen.of(Manuscript(submission))
  room.check_can_submit(manuscript.value)

  revision = shared_state.change(Shared, (state, _) => state.submit(manuscript))
  line.wake_workers()
  :submitted(protocol.Submitted { revision: protocol.told_revision(revision) })
}

// Nothing here waits, so the book can't change between the draft and its taking effect.
pub fn revise(take request: Revision) -> Reply {
  book = shared_state.read(Shared, state => copy state.book(request.book))
  book.check_is_at(request.revision)

  room.check_can_draft(book, request.chapters)
  draft = book.draft(request)
  room.check_can_revise(book, draft.manuscript.value)

  shared_state.change(Shared, (state, tx) => state.revise(edit tx, draft))
  line.wake_workers()
  :revised(protocol.Revised { revision: draft.lineage.revision, base: draft.lineage.base })
}

pub fn status(edit connection: listener.Connection, name: Str) -> Reply {
  connection.reserve_memory(shared_state.read(Shared, state => memory.for_status(state.book(name))))
  shared_state.read(Shared, state => state.book(name).status())
}

// Like `status`, but first waits a while for the book to end. If the client stops sending, this
// calls `on_close` and goes on, since it may still be listening.
pub fn wait(edit connection: listener.Connection, name: Str, on_close: fn()) -> Reply {
  connection.flush()
  deadline = Clock.monotonic() + protocol.max_wait
  while Clock.monotonic() < deadline and not listener.is_draining() {
    // A shutdown doesn't end this wait, so it's kept short.
    woken_by = connection.wait_for(
      end_of(name),
      1s,
      () => not shared_state.read(Shared, state => state.is_in_progress(name)),
    )
    match woken_by {
      :condition_met => break
      :peer_closed => on_close()
      :timed_out => {}
    }
  }

  status(edit connection, name)
}

pub fn list() -> Reply {
  :books(protocol.Books { books: shared_state.read(Shared, state => state.book_names()) })
}

pub fn remove(name: Str) -> Reply {
  shared_state.change(Shared, (state, tx) => state.remove(edit tx, name))
  :removed
}
