import ./protocol { Chapter, Name, Report, Revision, Submission }

fn pamphlet(name: Name) -> Frozen<Manuscript> {
  Frozen.of(Manuscript(Submission {
    book: name,
    chapters: [Chapter { name: "only", source: Frozen.of("") }],
  }))
}

test "there's room for 1,000 books, and removing one makes room for another" {
  var state = State {}, tx = Tx.for_test()
  for i in 0..1_000 { state.submit(pamphlet("book {i}")) }
  expect state.submit(pamphlet("one more")) fails Refusal { reason: :full, .. }
  state.remove(edit tx, "book 0")
  state.submit(pamphlet("one more"))
  expect state.books_with_jobs() == 1_000
}

test "a book can be revised when there's no room for another" {
  var state = State {}, tx = Tx.for_test()
  for i in 0..1_000 { state.submit(pamphlet("book {i}")) }
  reserved = state.memory_to_reserve()
  draft =
    state.book("book 0").draft(Revision { book: "book 0", revision: 1, chapters: [:keep("only")] })
  state.revise(edit tx, draft)
  expect state.book("book 0").lineage.revision == 2 and state.books_with_jobs() == 1_000
  expect state.memory_to_reserve() == reserved
}

test "memory is reserved for a book only until it ends" {
  var state = State {}, tx = Tx.for_test()
  state.submit(pamphlet("one"))
  for_one = state.memory_to_reserve()
  state.submit(pamphlet("two"))
  expect for_one > 0 and state.memory_to_reserve() == 2 * for_one
  expect state.memory_reserved_for("one") == for_one

  assignment = state.hand_out() else panic("there's no job")
  expect state.report(edit tx, assignment, :typeset(1, []))
  expect state.memory_to_reserve() == for_one and state.memory_reserved_for("one") == 0
}

test "memory is reserved for the most trouble that a book can have, and for telling of it" {
  chapters = List.filled_by(1_000, at => {
    name: Name = at.zero_pad(200)
    Chapter { name, source: Frozen.of(""), passages: [name], cites: [name], estimated_length: 1 }
  })

  var state = State {}
  state.submit(Frozen.of(Manuscript(Submission { book: "cursed", chapters })))
  for assignment in List.filled_by(1_000, _ => state.hand_out() else panic("there's no job")) {
    job = assignment.job
    passages = Map.of(chapters[job.chapter].passages, name => (Text(name), Int.min_value()))
    _ = assignment.outcome_of(Report { job: Int(job.id), length: 1, passages }) catch refusal {
      state.note_refusal(assignment, refusal.detail)
    }

    state.give_back("cursed", job.chapter, job.id)
  }

  book = state.book("cursed")
  :working(told) = book.status() else panic("the book has ended")
  expect told.trouble.size == 1_000
  expect told.trouble.all(trouble => trouble.lost == 1 and trouble.refusal is not none)

  // A chapter is allowed 512 bytes before it has any trouble.
  refusals = told.trouble.sum(trouble => trouble.refusal?.size else 0)
  expect state.memory_to_reserve() >= 512 * 1_000 + refusals
  expect 3 * book.status().to_frame().size <= book.status_memory() <= state.largest_reply_memory()
}
