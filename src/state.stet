// The books, which all connections share. A change runs on a draft, so if it fails or panics, the
// state stays as it was and the other connections carry on.
import shared_state { KeyQueue, SharedState, Table, Tx, Visitor }
import tasks
import ./book { Assignment, Book, Draft }
import ./lineage { Lineage }
import ./manuscript { Manuscript }
import ./pagination { JobId, Outcome }
import ./protocol { Name, Refusal }
import ./removals { Removal, Removals }

const max_books = 1_000
const book_ended = tasks.Notify.new()

pub shared port Shared = SharedState<State>

// A job that a connection has taken, and has neither reported nor given back.
pub data Loan { book: Text, chapter: Size, id: JobId }

pub type State {
  books: Table<Text, Book> = Table(),
  with_jobs: KeyQueue<Text> = KeyQueue(),  // The books that need a worker, which take turns.
  jobs_handed_out: Int = 0,
  borrowers: Table<Loan, tasks.UnitId> = Table(),  // The connection that has each job.
  removals: Removals = Removals(),
}
  // **Rule 11.** A book's revision is later than any that a removed book of its name ever had.
  claim every removal in @removals.latest.value {
    if @books.get(removal.book) is some(book) { book.lineage.revision > removal.revision }
  }
  claim every method except [remove] { identical(@removals, old @removals) }

  // **Rule 5.** A book never waits for a job unless it's on record which connection has it.
  claim every loan: Loan {
    if is_out(@books, loan) { @borrowers.has(loan) }
  }

  // **Rule 5.** A book is in the queue for workers exactly when it has a job on offer.
  claim every name: Text { @with_jobs.has(name) == has_job_on_offer(@books, name) }
  claim every name: Text {
    if @books.get(name) is some(book) { book.manuscript.name == name }
  }

  // **Rule 1.** Once a job has gone stale, no book ever wants it again, not even a new one with the
  // same name as its own.
  claim every method {
    @jobs_handed_out >= old @jobs_handed_out and every title: Text {
      every job: JobId {
        if awaits(@books, title, job) and Int(job) <= old @jobs_handed_out {
          awaits(old @books, title, job)
        }
      }
    }
  }

spec fn awaits(books: Table<Text, Book>, name: Text, id: JobId) -> Bool {
  books.get(name) is some(book) and book.pagination.awaits(id)
}

spec fn is_out(books: Table<Text, Book>, loan: Loan) -> Bool {
  books.get(loan.book) is some(book) and book.pagination.is_out(loan.chapter, loan.id)
}

spec fn has_job_on_offer(books: Table<Text, Book>, name: Text) -> Bool {
  books.get(name) is some(book) and book.pagination.needs_worker()
}

fn State.visit_tables(edit self, edit visitor: Visitor) {
  visit_books(edit @books, edit visitor)
  @with_jobs.visit(edit visitor)
  @borrowers.visit(edit visitor)
}

// This and `pop_queue` are here for their claims, which the library doesn't make.
fn visit_books(edit books: Table<Text, Book>, edit visitor: Visitor) {
  claim every name: Text {
    has_job_on_offer(books, name) == has_job_on_offer(old books, name)
  }

  claim every name: Text {
    books.get(name)?.manuscript.name == (old books).get(name)?.manuscript.name
  }

  claim every name: Text {
    books.get(name)?.lineage.revision == (old books).get(name)?.lineage.revision
  }

  claim every name: Text {
    every id: JobId {
      if awaits(books, name, id) { awaits(old books, name, id) }
    }
  }

  claim every loan: Loan {
    if is_out(books, loan) { is_out(old books, loan) }
  }

  books.visit_with_rows(edit visitor, Book.visit_tables)
}

pub fn new() -> SharedState<State> { shared_state.new(State {}, State.visit_tables) }

// Every change to a book ends with this.
fn update_queue(edit with_jobs: KeyQueue<Text>, books: Table<Text, Book>, name: Str) {
  claim with_jobs.has(name) == has_job_on_offer(books, name)
  claim every other: Text {
    other == name or with_jobs.has(other) == (old with_jobs).has(other)
  }

  if books.get(name) is some(book) and book.pagination.needs_worker() {
    with_jobs.push_back(name)
  } else {
    with_jobs.remove(name)
  }
}

fn pop_queue(edit with_jobs: KeyQueue<Text>) -> Text? {
  claim every other: Text {
    result == other or with_jobs.has(other) == (old with_jobs).has(other)
  }

  with_jobs.pop_front()
}

// ## For editors

// Returns the revision that the book begins at.
pub fn State.submit(edit self, manuscript: Frozen<Manuscript>) -> ignorable Int fails Refusal {
  claim succeeds == (not (old @books).has(manuscript.name) and (old @books).size() < max_books)
  claim if succeeds {
    @books.get(manuscript.name) is some(book)
      and identical(book.manuscript, manuscript)
      and book.lineage.revision == result
      and result == (old @removals).first_revision(manuscript.name)
      and book.lineage.base is none
      and every chapter: Name { not book.lineage.is_unedited(chapter) }
  }

  name = manuscript.name
  if @books.has(name) {
    fail Refusal { reason: :book_exists, detail: "there is already a book named {name}" }
  }

  if @books.size() >= max_books {
    fail Refusal { reason: :full, detail: "there are already {max_books} books" }
  }

  revision = @removals.first_revision(name)
  @books.put(name, Book(manuscript, Frozen.of(Lineage(revision))))
  update_queue(edit @with_jobs, @books, name)
  revision
}

// The book is replaced whole, so its jobs go stale, and its trouble and its passes are forgotten.
pub fn State.revise(edit self, edit tx: Tx, draft: Draft) {
  require @books.get(draft.manuscript.name) is some(book)
    and book.lineage.revision == draft.lineage.revision - 1

  // **Rules 1 and 7.** Nothing of the last revision is left but what the draft has. No job is
  // wanted, so no result for a replaced source can be taken.
  claim @books.get(draft.manuscript.name) is some(book)
    and identical(book.manuscript, draft.manuscript)
    and identical(book.lineage, draft.lineage)
    and every chapter: Size { not book.troubles.has(chapter) }
    and every id: JobId { not book.pagination.awaits(id) }

  name = draft.manuscript.name
  @books.put(name, Book(draft.manuscript, draft.lineage))
  update_queue(edit @with_jobs, @books, name)
  if not @is_in_progress(name) { tx.wake_all(end_of(name)) }
}

pub fn State.book(self, name: Str) -> read Book fails Refusal {
  @books.get(name) else fail no_such_book(name)
}

pub fn State.find_book(self, name: Str) -> read Book? { @books.get(name) }

pub fn State.book_names(self) -> List<Text> { @books.keys().sorted() }

pub fn State.is_in_progress(self, name: Str) -> Bool {
  @books.get(name) is some(book) and book.pagination.verdict is none
}

// One number for each book.
pub fn State.measure_books(self, measure: fn(Book) -> Int) -> List<Int> {
  var numbers = List<Int>()
  @books.each((_, book) => numbers.push(measure(book)))
  numbers
}

// This is woken when the book gets its verdict, or is removed.
pub fn end_of(name: Str) -> tasks.Notify { book_ended.derive_from_text(name) }

// The book's jobs go stale. No job id is used twice, so they can't pass for those of a later book
// with the same name.
pub fn State.remove(edit self, edit tx: Tx, name: Str) fails Refusal {
  claim not @books.has(name)
  claim if (old @books).get(name) is some(book) {
    @removals.latest.value
      == (old @removals.latest.value).last_items(999)
        + [Removal { book: name, revision: book.lineage.revision }]
  }

  @removals.add(Removal { book: name, revision: @book(name).lineage.revision })
  @books.remove(name)
  update_queue(edit @with_jobs, @books, name)
  tx.wake_all(end_of(name))
}

fn no_such_book(name: Str) -> Refusal {
  Refusal { reason: :no_such_book, detail: "no book is named {name}" }
}

// ## For workers

pub fn State.books_with_jobs(self) -> Size { @with_jobs.size() }

pub fn State.loans(self) -> List<(Loan, tasks.UnitId)> {
  @borrowers.keys().map(loan => (loan, @borrowers.at(loan)))
}

pub fn State.hand_out(edit self, borrower: tasks.UnitId) -> Assignment? {
  // No id is used twice, since the count never falls.
  claim if result is some(assignment) {
    old @jobs_handed_out < Int(assignment.job.id) <= @jobs_handed_out
  }

  claim if result is some(assignment) { @wants(assignment) }

  name = try pop_queue(edit @with_jobs)
  @jobs_handed_out += 1
  assignment = @books.at_to_edit(name).hand_out(JobId(@jobs_handed_out))
    else panic("a book in the queue has a job")
  @borrowers.put(loan_of(assignment), borrower)
  update_queue(edit @with_jobs, @books, name)
  assignment
}

pub fn loan_of(assignment: Assignment) -> Loan {
  Loan { book: assignment.manuscript.name, chapter: assignment.job.chapter, id: assignment.job.id }
}

pub fn State.wants(self, assignment: Assignment) -> Bool {
  @books.get(assignment.manuscript.name) is some(book) and book.pagination.wants(assignment.job)
}

pub fn State.give_back(edit self, loan: Loan) {
  // **Rule 5.** If a book was counting on this job, it's now in the queue with that chapter.
  claim if is_out(old @books, loan) {
    @with_jobs.has(loan.book)
      and @books.get(loan.book) is some(now)
      and now.pagination.is_on_offer(loan.chapter)
  }

  @borrowers.remove(loan)
  edit book = @books.get_to_edit(loan.book) else return
  book.give_back(loan.chapter, loan.id)
  update_queue(edit @with_jobs, @books, loan.book)
}

pub fn State.note_refusal(edit self, assignment: Assignment, detail: Str) {
  name = assignment.manuscript.name
  edit book = @books.get_to_edit(name) else return
  book.note_refusal(assignment.job, detail)
  update_queue(edit @with_jobs, @books, name)
}

pub fn State.forget_later_reasons(edit self, name: Str) {
  edit book = @books.get_to_edit(name) else return
  book.forget_later_reasons()
  update_queue(edit @with_jobs, @books, name)
}

// Returns false if the result is stale.
pub fn State.report(edit self, edit tx: Tx, assignment: Assignment, outcome: Outcome) -> Bool {
  claim result == (old self).wants(assignment)
  claim not @wants(assignment)
  claim if result {
    awaits(old @books, assignment.manuscript.name, assignment.job.id)
  }

  claim if result {
    @books.get(assignment.manuscript.name) is some(book)
      and book.pagination.answers.last() == assignment.job.answer(outcome)
  }

  @borrowers.remove(loan_of(assignment))
  name = assignment.manuscript.name
  edit book = @books.get_to_edit(name) else return false
  was_wanted = book.report(assignment.job, outcome)
  if book.pagination.verdict is not none { tx.wake_all(end_of(name)) }
  update_queue(edit @with_jobs, @books, name)
  was_wanted
}
