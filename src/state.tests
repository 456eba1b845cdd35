import random { Rng }
import ./editions { Edition, Order, chapter_for, draw_entries, typeset }
import ./memory
import ./protocol { Chapter, Report, Revision, Submission }
import ./room

fn pamphlet(name: Name) -> Frozen<Manuscript> {
  Frozen.of(Manuscript(Submission {
    book: name,
    chapters: [Chapter { name: "only", source: Frozen.of("") }],
  }))
}

test "there's room for 1,000 books, and removing one makes room for another" {
  var state = State {}, tx = Tx.for_test()
  for i in 0..1_000 { state.submit(pamphlet("book {i}")) }
  expect state.submit(pamphlet("one more")) fails Refusal { reason: :full, .. }
  state.remove(edit tx, "book 0")
  state.submit(pamphlet("one more"))
  expect state.books_with_jobs() == 1_000
}

test "only the last 1,000 removals are remembered, and a name goes by its latest" {
  var state = State {}, tx = Tx.for_test()
  for name in ["oldest", "twice", "twice"] + List.filled_by(998, i => "book {i}") {
    state.submit(pamphlet(name))
    state.remove(edit tx, name)
  }

  expect state.submit(pamphlet("oldest")) == 1 and state.submit(pamphlet("twice")) == 3
}

test "a book can be revised when there's no room for another" {
  var state = State {}, tx = Tx.for_test()
  for i in 0..1_000 { state.submit(pamphlet("book {i}")) }
  reserved = room.reserved_for_all(state)
  draft =
    state.book("book 0").draft(Revision { book: "book 0", revision: 1, chapters: [:keep("only")] })
  state.revise(edit tx, draft)
  expect state.book("book 0").lineage.revision == 2 and state.books_with_jobs() == 1_000
  expect room.reserved_for_all(state) == reserved
}

test "memory is reserved for a book only until it ends" {
  var state = State {}, tx = Tx.for_test()
  state.submit(pamphlet("one"))
  for_one = room.reserved_for_all(state)
  state.submit(pamphlet("two"))
  expect for_one > 0 and room.reserved_for_all(state) == 2 * for_one
  expect room.reserved_for(state.book("one")) == for_one

  assignment = state.hand_out(tasks.current_unit()) else panic("there's no job")
  expect state.report(edit tx, assignment, :typeset(1, []))
  expect room.reserved_for_all(state) == for_one and room.reserved_for(state.book("one")) == 0
}

test "memory is reserved for the most trouble that a book can have, and for telling of it" {
  chapters = List.filled_by(1_000, at => {
    name: Name = at.zero_pad(200)
    Chapter { name, source: Frozen.of(""), passages: [name], cites: [name], estimated_length: 1 }
  })

  var state = State {}
  state.submit(Frozen.of(Manuscript(Submission { book: "cursed", chapters })))
  for assignment in List.filled_by(
    1_000,
    _ => state.hand_out(tasks.current_unit()) else panic("there's no job"),
  ) {
    job = assignment.job
    passages = Map.of(chapters[job.chapter].passages, name => (Text(name), Int.min_value()))
    _ = assignment.outcome_of(Report { job: Int(job.id), length: 1, passages }) catch refusal {
      state.note_refusal(assignment, refusal.detail)
    }

    state.give_back(loan_of(assignment))
  }

  book = state.book("cursed")
  :working(told) = book.status() else panic("the book has ended")
  expect told.trouble.size == 1_000
  expect told.trouble.all(trouble => trouble.lost == 1 and trouble.refusal is not none)

  // A chapter is allowed 512 bytes before it has any trouble.
  refusals = told.trouble.sum(trouble => trouble.refusal?.size else 0)
  expect room.reserved_for_all(state) >= 512 * 1_000 + refusals
  expect 3 * book.status().to_frame().size
    <= memory.for_status(book)
    <= room.reserved_for_replies(state)
}

test "a job is on record until it's reported or given back, even if its book has gone" {
  var state = State {}, tx = Tx.for_test()
  state.submit(pamphlet("one"))
  assignment = state.hand_out(tasks.current_unit()) else panic("there's no job")
  if each(false, true) { state.remove(edit tx, "one") }
  expect state.loans() == [(loan_of(assignment), tasks.current_unit())]

  if each(false, true) {
    state.give_back(loan_of(assignment))
  } else {
    _ = state.report(edit tx, assignment, :typeset(1, []))
  }

  expect state.loans().is_empty()
}

// ## Revisions, against a model

// Workers who hold up to `size` jobs between them, and keep them when the book is revised.
type Crew { size: Int, held: List<Assignment> = [], orders: List<Order> = [] }

fn Crew.do_a_job(edit self, edit state: State, edit rng: Rng) {
  while @held.size < @size and state.hand_out(tasks.current_unit()) is some(assignment) {
    @held.push(assignment)
  }

  assignment = @held.remove(rng.below(@held.size))
  if rng.below(10) == 0 { return state.give_back(loan_of(assignment)) }

  :job(sent) = assignment.to_reply() else panic("that isn't a job")
  order = Order {
    chapter: sent.chapter,
    start: sent.start,
    references: sent.references,
    passages: sent.passages,
  }

  outcome: Outcome = match typeset(sent.source, order) {
    some(shape) => assignment.outcome_of(Report {
      job: sent.job,
      length: shape.length,
      passages: Map.of(sent.passages, name => (Text(name), sent.start + shape.offsets[name])),
    })
    none => :failed("no")
  }

  var tx = Tx.for_test()
  if state.report(edit tx, assignment, outcome) { @orders.push(order) }
}

// Sets a finished book from scratch with its final page numbers, which mustn't change anything.
fn expect_right_in_print(edition: Edition, told: protocol.Finished) {
  var start = edition.first_page
  for at, chapter in edition.chapters {
    var references = Map<Text, Int?>()
    for name in chapter.cites {
      references[name] = told.chapters.filter_map(pages => pages.passages.get(name))[0]
    }

    order = Order { chapter: chapter.name, start, references, passages: chapter.passages }
    shape = typeset(chapter.source, order) else panic("a worker would give up")
    length = chapter.reserved_pages else shape.length
    expect told.chapters[at].start == start and told.chapters[at].length == length
    expect shape.length <= length
    expect told.chapters[at].blank == chapter.reserved_pages.map(_ => length - shape.length)
    expect told.chapters[at].passages.all((name, page) => page == start + shape.offsets[name])
    start += length
  }
}

test "however far each revision gets, the next settles as the plain model says" (seed: u64) {
  var rng = random.new(seed), state = State {}, tx = Tx.for_test()
  var crew = Crew { size: 1 + rng.below(3) }
  chapters = draw_entries(edit rng, []).map(entry => chapter_for(entry, []))
  var edition = Edition { first_page: 1, chapters }
  state.submit(Frozen.of(Manuscript(Submission { book: "b", chapters })))
  for _ in 0..10 {
    crew.orders = []
    var jobs_left = if rng.below(3) == 0 { rng.below(6) } else { 1_000_000 }
    while state.is_in_progress("b") and jobs_left > 0 {
      crew.do_a_job(edit state, edit rng)
      jobs_left -= 1
    }

    status = state.book("b").status()
    if status is not :working(_) {
      ending = edition.ending()
      expect status == ending.status
      if crew.size == 1 { expect crew.orders == ending.jobs }
    }

    if status is :finished(told) { expect_right_in_print(edition, told) }

    entries = draw_entries(edit rng, edition.chapters)
    first_page: protocol.FirstPage? = if rng.below(6) == 0 { 1 + rng.below(3) } else { none }
    request = Revision { book: "b", revision: edition.revision, first_page, chapters: entries }
    draft = state.book("b").draft(request)
    state.revise(edit tx, draft)
    edition = edition.revised(entries, first_page, status is :finished(_))
    expect draft.lineage.base == edition.base
    expect not crew.held.any(assignment => state.wants(assignment))
  }
}
