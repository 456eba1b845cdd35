import ./protocol { Chapter, Name, Submission }

fn pamphlet(name: Name) -> Frozen<Manuscript> {
  Frozen.of(Manuscript(Submission { book: name, chapters: [Chapter { name: "only", source: "" }] }))
}

test "there's room for 1,000 books, and removing one makes room for another" {
  var state = State {}, tx = Tx.for_test()
  for i in 0..1_000 { state.submit(pamphlet("book {i}")) }
  expect state.submit(pamphlet("one more")) fails Refusal { reason: :full, .. }
  state.remove(edit tx, "book 0")
  state.submit(pamphlet("one more"))
  expect state.books_with_jobs() == 1_000
}

test "memory is reserved for a book only until it ends" {
  var state = State {}, tx = Tx.for_test()
  state.submit(pamphlet("one"))
  for_one = state.memory_to_reserve()
  state.submit(pamphlet("two"))
  expect for_one > 0 and state.memory_to_reserve() == 2 * for_one

  assignment = state.hand_out() else panic("there's no job")
  expect state.report(edit tx, assignment, :typeset(1, []))
  expect state.memory_to_reserve() == for_one
}
