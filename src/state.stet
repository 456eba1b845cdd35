// The books, which all connections share. A change runs on a draft, so if it fails or panics, the
// state stays as it was and the other connections carry on.
import shared_state { SharedState, Table, Visitor }
import ./manuscript { Manuscript }
import ./protocol { Refusal }

const max_books = 1_000

pub shared port Shared = SharedState<State>

pub type State { books: Table<Text, Frozen<Manuscript>> = Table() }

fn State.visit_tables(edit self, edit visitor: Visitor) { @books.visit(edit visitor) }

pub fn new() -> SharedState<State> { shared_state.new(State {}, State.visit_tables) }

pub fn State.submit(edit self, manuscript: Frozen<Manuscript>) fails Refusal {
  name = manuscript.name
  if @books.has(name) {
    fail Refusal { reason: :book_exists, detail: "there is already a book named {name}" }
  }

  if @books.size() >= max_books {
    fail Refusal { reason: :full, detail: "there are already {max_books} books" }
  }

  @books.put(name, manuscript)
}
