import ./layout { Passage }

fn cites(chapter: Size) -> Outline { Outline { citations: [Passage { chapter, index: 0 }] } }

fn estimated(length: Length) -> Outline { Outline { estimated_length: length } }

fn Pagination.take_job(edit self, id: Int) -> Job {
  @hand_out(JobId(id)) else panic("there's no job")
}

// ## Jobs

test "a chapter isn't handed out before it has a starting page" {
  var book = Pagination(1, [Outline {}, Outline {}])
  first = book.take_job(1)
  expect not book.needs_worker()
  expect book.report(first, 10, [])

  second = book.take_job(2)
  expect second.chapter == 1 and second.basis.start == 11
  expect book.report(second, 5, [])
  expect book.verdict == :finished and book.pass == 1
}

test "a chapter isn't handed out before the earlier chapters that it cites have been set" {
  var book = Pagination(1, [estimated(10), cites(0)])
  first = book.take_job(1)
  expect not book.needs_worker()
  expect book.report(first, 10, [4])
  expect book.take_job(2).basis.references == [4]
}

test "with right estimates, chapters are set side by side and only once" {
  var book = Pagination(1, [estimated(10), Outline {}])
  first = book.take_job(1)
  second = book.take_job(2)
  expect book.report(second, 5, []) and book.verdict is none
  expect book.report(first, 10, [])
  expect book.verdict == :finished
}

test "a result for an outdated start is dropped, whether it comes before or after the shift" {
  var book = Pagination(1, [estimated(10), Outline {}])
  first = book.take_job(1)
  second = book.take_job(2)
  comes_early = each(true, false)
  if comes_early { expect book.report(second, 99, []) }
  expect book.report(first, 12, [])
  expect not book.report(second, 99, [])
  expect book.layout.settings[1] is none
  expect book.take_job(3).basis.start == 13
}

test "a passage that moves sends out the chapter that cites it, and no other" {
  var book = Pagination(1, [cites(2), cites(0), Outline {}])
  expect book.report(book.take_job(1), 4, [2])
  expect book.report(book.take_job(2), 4, [])
  expect book.report(book.take_job(3), 4, [10])

  // Only the first chapter disagrees. Its passage then moves, though its length stays the same.
  again = book.take_job(4)
  expect again.basis.references == [10] and not book.needs_worker()
  expect book.report(again, 4, [3])
  expect book.take_job(5).basis.value == Basis { start: 5, references: [3] }
  expect not book.needs_worker()
}

test "a result for an outdated reference is dropped, whether it comes before or after the move" {
  second_cites = [Passage { chapter: 0, index: 0 }, Passage { chapter: 2, index: 0 }]
  var book = Pagination(1, [cites(2), Outline { citations: second_cites }, Outline {}])
  expect book.report(book.take_job(1), 4, [2])
  expect book.report(book.take_job(2), 4, [])
  expect book.report(book.take_job(3), 4, [10])

  first = book.take_job(4)
  second = book.take_job(5)
  expect second.basis.references == [2, 10]
  if each(true, false) { expect book.report(second, 99, []) }
  expect book.report(first, 4, [3])
  expect not book.report(second, 99, [])
  expect book.layout.lengths == [4, 4, 4]
  expect book.take_job(6).basis.references == [3, 10]
}

test "a job that was given back goes to another worker, and only that one's result counts" {
  var book = Pagination(1, [Outline {}])
  lost = book.take_job(1)
  book.give_back(lost)
  second_try = book.take_job(2)
  book.give_back(lost)
  expect not book.needs_worker()
  expect not book.report(lost, 99, [])
  expect book.report(second_try, 5, [])
  expect not book.report(second_try, 99, [])
  expect book.layout.lengths == [5]
}
