// A contents page, which cites the one passage of the last chapter, and two chapters.
fn small_book() -> Layout {
  Layout(1, [Outline { citations: [Passage { chapter: 2, index: 0 }] }, Outline {}, Outline {}])
}

fn Layout.offer(edit self, chapter: Size, basis: Basis, length: Length, pages: [Int] = []) -> Bool {
  @enter(chapter, Frozen.of(Setting { basis, length, pages: copy pages }))
}

fn after_one_pass() -> Layout {
  var layout = small_book()
  expect layout.offer(0, Basis { start: 1, references: [none] }, 1)
  expect layout.offer(1, Basis { start: 2, references: [] }, 10)
  expect layout.offer(2, Basis { start: 12, references: [] }, 5, [14])
  layout
}

test "an estimate stands in for a length until the chapter is set" {
  var layout = Layout(7, [Outline { estimated_length: 20 }, Outline {}])
  expect layout.starts == [7, 27]
  expect layout.offer(0, Basis { start: 7, references: [] }, 0)
  expect layout.starts == [7, 7]
}

test "a reservation holds from the outset, whatever is estimated or filled" {
  var layout = Layout(7, [Outline { estimated_length: 20, reserved_pages: 4 }, Outline {}])
  expect layout.starts == [7, 11]
  expect layout.offer(0, Basis { start: 7, references: [] }, each(0, 3, 4, 5))
  expect layout.starts == [7, 11]
}

test "an estimated offset stands in for a passage's page until its chapter is set" {
  citations = [Passage { chapter: 1, index: 0 }, Passage { chapter: 1, index: 1 }]
  var layout = Layout(1, [
    Outline { citations, estimated_length: 2 },
    Outline { estimated_length: 5, estimated_offsets: [4, none] },
  ])

  expect layout.basis(0).references == [7, none]
  expect layout.offer(0, layout.basis(0), 3)
  expect layout.basis(0).references == [8, none] and not layout.agrees(1)
  expect layout.offer(1, layout.basis(1), 5, [4, 5])
  expect layout.basis(0).references == [4, 5]
}

test "a changed length shifts later chapters and their passages" {
  var layout = after_one_pass()
  expect layout.basis(0) == Basis { start: 1, references: [14] }
  expect layout.offer(0, layout.basis(0), 3)
  expect layout.starts == [1, 4, 14]
  expect layout.basis(0) == Basis { start: 1, references: [16] }
  expect not layout.agrees(0) and not layout.agrees(1) and not layout.agrees(2)
}

test "a setting with an outdated start or reference is refused" {
  var layout = after_one_pass()
  expect not layout.offer(1, Basis { start: 1, references: [] }, 99)
  expect not layout.offer(0, Basis { start: 1, references: [none] }, 99)
  expect not layout.offer(0, Basis { start: 1, references: [13] }, 99)
  expect layout.starts == [1, 2, 12]
}

test "a book settles once the last chapter that disagreed has been set again" {
  expect not small_book().is_settled()
  var layout = after_one_pass()
  expect not layout.is_settled()
  expect layout.offer(0, Basis { start: 1, references: [14] }, 1)
  expect layout.is_settled()
}
