import ./protocol { Chapter, Name, Submission }

fn pamphlet(name: Name) -> Frozen<Manuscript> {
  Frozen.of(Manuscript(Submission { book: name, chapters: [Chapter { name: "only", source: "" }] }))
}

test "there's room for 1,000 books, and removing one makes room for another" {
  var state = State {}, tx = Tx.for_test()
  for i in 0..1_000 { state.submit(pamphlet("book {i}")) }
  expect state.submit(pamphlet("one more")) fails Refusal { reason: :full, .. }
  state.remove(edit tx, "book 0")
  state.submit(pamphlet("one more"))
  expect state.books_with_jobs() == 1_000
}
