import ./layout { Passage }
import ./toys { Small, ToyBook, excuse }

fn cites(chapter: Size) -> Outline { Outline { citations: [Passage { chapter, index: 0 }] } }

fn estimated(length: Length) -> Outline { Outline { estimated_length: length } }

fn Pagination.take_job(edit self, id: Int) -> Job {
  @hand_out(JobId(id)) else panic("there's no job")
}

fn Pagination.report_set(edit self, job: Job, length: Length, pages: [Int]) -> Bool {
  @report(job, :typeset(length, copy pages))
}

// ## Jobs

test "a chapter isn't handed out before it has a starting page" {
  var book = Pagination(1, [Outline {}, Outline {}])
  first = book.take_job(1)
  expect not book.needs_worker()
  expect book.report_set(first, 10, [])

  second = book.take_job(2)
  expect second.chapter == 1 and second.basis.start == 11
  expect book.report_set(second, 5, [])
  expect book.verdict == :finished and book.pass == 1
}

test "a chapter isn't handed out before the earlier chapters that it cites have been set" {
  var book = Pagination(1, [estimated(10), cites(0)])
  first = book.take_job(1)
  expect not book.needs_worker()
  expect book.report_set(first, 10, [4])
  expect book.take_job(2).basis.references == [4]
}

test "with right estimates, chapters are set side by side and only once" {
  var book = Pagination(1, [estimated(10), Outline {}])
  first = book.take_job(1)
  second = book.take_job(2)
  expect book.report_set(second, 5, []) and book.verdict is none
  expect book.report_set(first, 10, [])
  expect book.verdict == :finished
}

test "a chapter needn't wait for an earlier one that has a reservation" {
  var book = Pagination(1, [Outline { reserved_pages: 4 }, Outline {}])
  first = book.take_job(1)
  second = book.take_job(2)
  expect second.basis.start == 5
  expect book.report_set(first, 2, []) and book.report_set(second, 5, [])
  expect book.verdict == :finished and book.pass == 1
}

test "a result for an outdated start is dropped, whether it comes before or after the shift" {
  var book = Pagination(1, [estimated(10), Outline {}])
  first = book.take_job(1)
  second = book.take_job(2)
  comes_early = each(true, false)
  if comes_early { expect book.report_set(second, 99, []) }
  expect book.report_set(first, 12, [])
  expect not book.report_set(second, 99, [])
  expect book.layout.settings[1] is none
  expect book.take_job(3).basis.start == 13
}

test "a passage that moves sends out the chapter that cites it, and no other" {
  var book = Pagination(1, [cites(2), cites(0), Outline {}])
  expect book.report_set(book.take_job(1), 4, [2])
  expect book.report_set(book.take_job(2), 4, [])
  expect book.report_set(book.take_job(3), 4, [10])

  // Only the first chapter disagrees. Its passage then moves, though its length stays the same.
  again = book.take_job(4)
  expect again.basis.references == [10] and not book.needs_worker()
  expect book.report_set(again, 4, [3])
  expect book.take_job(5).basis.value == Basis { start: 5, references: [3] }
  expect not book.needs_worker()
}

test "a result for an outdated reference is dropped, whether it comes before or after the move" {
  second_cites = [Passage { chapter: 0, index: 0 }, Passage { chapter: 2, index: 0 }]
  var book = Pagination(1, [cites(2), Outline { citations: second_cites }, Outline {}])
  expect book.report_set(book.take_job(1), 4, [2])
  expect book.report_set(book.take_job(2), 4, [])
  expect book.report_set(book.take_job(3), 4, [10])

  first = book.take_job(4)
  second = book.take_job(5)
  expect second.basis.references == [2, 10]
  if each(true, false) { expect book.report_set(second, 99, []) }
  expect book.report_set(first, 4, [3])
  expect not book.report_set(second, 99, [])
  expect book.layout.lengths == [4, 4, 4]
  expect book.take_job(6).basis.references == [3, 10]
}

test "a job that was given back goes to another worker, and only that one's result counts" {
  var book = Pagination(1, [Outline {}])
  lost = book.take_job(1)
  book.give_back(lost.chapter, lost.id)
  second_try = book.take_job(2)
  book.give_back(lost.chapter, lost.id)
  expect not book.needs_worker()
  expect not book.report_set(lost, 99, [])
  expect book.report_set(second_try, 5, [])
  expect not book.report_set(second_try, 99, [])
  expect book.layout.lengths == [5]
}

test "a failure stops the book at its turn, unless its page numbers have moved by then" {
  var book = Pagination(1, [estimated(10), estimated(10), Outline {}])
  first = book.take_job(1)
  expect book.report(book.take_job(2), :failed("no font")) and book.verdict is none
  third = book.take_job(3)
  if each(true, false) {
    expect book.report_set(first, 10, [])
    expect book.verdict == :failed(1, "no font")
    expect not book.wants(third) and not book.needs_worker()
  } else {
    expect book.report_set(first, 11, []) and book.verdict is none
    expect book.take_job(4).basis.start == 12
  }
}

test "a chapter whose reason is forgotten isn't tried again until it moves, and the first is kept" {
  var book = Pagination(1, [estimated(10), estimated(10), Outline {}])
  first = book.take_job(1)
  for id in 2..4 {
    expect book.report(book.take_job(id), :failed("no font {id}"))
  }

  book.forget_later_reasons()
  expect not book.needs_worker()
  if each(true, false) {
    expect book.report_set(first, 10, [])
    expect book.verdict == :failed(1, "no font 2")
  } else {
    expect book.report_set(first, 11, [])
    expect List.filled_by(2, at => book.take_job(4 + at).chapter) == [1, 2]
  }
}

test "if the reason that was kept doesn't last, a forgotten one is asked for again at its turn" {
  first_outline = Outline { ..estimated(10), estimated_offsets: [0] }
  var book = Pagination(1, [first_outline, Outline { ..cites(0), estimated_length: 1 }, Outline {}])
  first = book.take_job(1)
  for id in 2..4 { expect book.report(book.take_job(id), :failed("no font")) }
  book.forget_later_reasons()

  // The passage moves, but no start does.
  expect book.report_set(first, 10, [5])
  second = book.take_job(4)
  expect second.chapter == 1 and not book.needs_worker()
  expect book.report_set(second, 1, [])
  expect book.report(book.take_job(5), :failed("no font"))
  expect book.verdict == :failed(2, "no font")
}

// ## Inherited settings

fn inherited(
  start: Int,
  length: Length,
  references: List<Int?> = [],
  pages: List<Int> = [],
) -> Frozen<Setting> {
  Frozen.of(Setting { basis: Basis { start, references }, length, pages })
}

test "a chapter with an inherited setting is handed out only if its page numbers move" {
  var book = Pagination(1, [
    Outline { ..cites(2), inherited: inherited(1, 2, references: [10]) },
    estimated(5),
    Outline { inherited: inherited(8, 3, pages: [10]) },
  ])

  middle = book.take_job(1)
  expect middle.chapter == 1 and middle.basis.start == 3 and not book.needs_worker()
  if each(true, false) {
    expect book.report_set(middle, 5, [])
    expect book.verdict == :finished and book.pass == 1
  } else {
    expect book.report_set(middle, 6, [])
    expect book.report_set(book.take_job(2), 3, [11])
    expect book.take_job(3).basis.value == Basis { start: 1, references: [11] }
  }
}

test "a chapter needn't wait for an earlier one if the passage that it cites has an estimate" {
  offset: Int? = each(some(3), none)
  var book = Pagination(1, [Outline { ..estimated(10), estimated_offsets: [offset] }, cites(0)])
  _ = book.take_job(1)
  expect book.needs_worker() == (offset is not none)
}

// ## Cycles

// Plays one worker until the book has a verdict. `typeset` returns a length, and how far into the
// chapter each cited passage is.
fn Pagination.run(edit self, typeset: fn(Size, Basis) -> (Length, List<Int>)) {
  var id = 0
  while @verdict is none {
    id += 1
    job = @take_job(id)
    (length, offsets) = typeset(job.chapter, job.basis.value)
    expect @report_set(job, length, offsets.map(offset => job.basis.start + offset))
  }
}

test "a chapter that flips is named, and those that it only pushes around aren't" {
  var book = Pagination(1, [Outline {}, cites(2), Outline {}, cites(2)])
  book.run((chapter, basis) => match chapter {
    1 => (if basis.references == [9] { 5 } else { 4 }, [])
    2 => (4, [0])
    else => (4, [])
  })

  expect book.verdict == :flipping(Cycle { period: 2, chapters: [1] }) and book.pass == 3
}

test "how much of a reservation is filled neither lengthens a cycle nor gets a chapter named" {
  var book = Pagination(1, [cites(1), Outline {}, Outline { ..cites(1), reserved_pages: 9 }])
  book.run((chapter, basis) => match chapter {
    0 => (if basis.references == [3] { 3 } else { 2 }, [])
    1 => (1, [0])
    else => (if basis.references == [3] { 1 } else { 2 }, [])
  })

  expect book.verdict == :flipping(Cycle { period: 2, chapters: [0] }) and book.pass == 3

  // Here the third pass ends as the first did, but for what the first chapter fills.
  book = Pagination(1, [Outline { ..cites(1), reserved_pages: 9 }, cites(1)])
  book.run((chapter, basis) => match chapter {
    0 => (if basis.references == [none] { 1 } else { 2 }, [])
    else => (2, [if basis.references == [10] { 1 } else { 0 }])
  })

  expect book.verdict == :flipping(Cycle { period: 2, chapters: [1] }) and book.pass == 3
}

test "a chapter with a reservation is named if a cited passage flips within it" {
  var book = Pagination(1, [Outline { ..cites(0), reserved_pages: 9 }])
  book.run((_, basis) => (2, [if basis.references == [1] { 1 } else { 0 }]))
  expect book.verdict == :flipping(Cycle { period: 2, chapters: [0] })
}

test "a passage that flips between pages is a cycle, even if no length changes" {
  var book = Pagination(1, [cites(0)])
  book.run((_, basis) => (2, [if basis.references == [1] { 1 } else { 0 }]))
  expect book.verdict == :flipping(Cycle { period: 2, chapters: [0] })
}

test "each of a chapter's passages counts, whether it flips or is only slow to settle" {
  moving = each(0..3)
  comes_round = each(false, true)
  var book = Pagination(7, [Outline { citations: [Passage { chapter: 0, index: moving }] }])

  // The passage creeps from the chapter's first page to its last, and the others stay put.
  book.run((_, basis) => {
    page = basis.references[0] else 6
    var offsets: List<Int> = [0, 0, 0]
    offsets[moving] = if page < 306 { page - 6 } else if comes_round { 0 } else { 299 }
    (300, offsets)
  })

  cycle = Cycle { period: 300, chapters: [0] }
  expect book.verdict == if comes_round { :flipping(cycle) } else { :finished }
  expect book.pass == 301
}

test "a pass that ends as the book began isn't a cycle" {
  var book = Pagination(1, [
    Outline { ..cites(0), inherited: inherited(1, 2, references: [none], pages: [1]) },
  ])

  book.run((_, basis) => (2, [if basis.references == [1] { 1 } else { 0 }]))
  expect book.verdict == :flipping(Cycle { period: 2, chapters: [0] }) and book.pass == 3
}

test "a chapter that changed only on the way into the cycle isn't named" {
  var book = Pagination(1, [cites(2), cites(1), Outline {}])
  book.run((chapter, basis) => match chapter {
    0 => (if basis.references == [none] { 1 } else { 2 }, [])
    1 => (2, [if basis.references == [basis.start] { 1 } else { 0 }])
    else => (1, [0])
  })

  expect book.verdict == :flipping(Cycle { period: 2, chapters: [1] })
}

test "a book may take thousands of passes to settle, or to come round" {
  var book = Pagination(1, [cites(1), Outline {}])
  comes_round = each(false, true)
  book.run((chapter, basis) => {
    if chapter == 1 { return (1, [0]) }
    page = basis.references[0] else 1
    (if page <= 3_000 { page } else if comes_round { 1 } else { 3_000 }, [])
  })

  cycle = Cycle { period: 3_000, chapters: [0] }
  expect book.verdict == if comes_round { :flipping(cycle) } else { :finished }
}

test "two chapters that would swap forever if they changed together get to finish" {
  var book = Pagination(1, [cites(1), cites(0)])

  // Each puts its passage as far in as the other's is. They begin out of step.
  book.run((chapter, basis) => {
    page = basis.references[0] else 12
    (10, [if chapter == 0 { page - 11 } else { page - 1 }])
  })

  expect book.verdict == :finished
}

// ## Overruns

test "a book that settles with chapters over their reservations names the first" {
  var book = Pagination(1, List.filled(3, Outline { reserved_pages: 2 }))
  book.run((chapter, _) => (2 + chapter, []))
  expect book.verdict == :overrun(1) and book.pass == 1
}

test "an overrun counts only if it's still there once the book has settled" {
  var book = Pagination(1, [Outline { ..cites(1), reserved_pages: 2 }, Outline {}])
  lasts = each(false, true)
  book.run((chapter, basis) => match chapter {
    0 => (if (basis.references == [3]) == lasts { 3 } else { 2 }, [])
    else => (1, [0])
  })

  expect book.verdict == if lasts { :overrun(0) } else { :finished }
  expect book.pass == 2
}

test "a book that cycles is flipping, whatever overruns on the way" {
  var book = Pagination(1, [Outline { reserved_pages: 1 }, cites(1)])
  book.run((chapter, basis) => match chapter {
    0 => (2, [])
    else => (2, [if basis.references == [2] { 1 } else { 0 }])
  })

  expect book.verdict == :flipping(Cycle { period: 2, chapters: [1] })
}

// ## Against a model

type Step = take_job | report(Small) | vanish(Small) | run_short

fn Pagination.report_toy(edit self, toy: ToyBook, job: Job) {
  Basis { start, references } = job.basis.value
  outcome: Outcome = match toy.chapters[job.chapter].typeset(start, references) {
    some(shape) => :typeset(shape.length, shape.offsets.map(offset => start + offset))
    none => :failed(excuse(start, references))
  }

  was_wanted = @wants(job)
  if was_wanted { expect job.basis.value == @layout.basis(job.chapter) }
  expect @report(job, outcome) == was_wanted
}

// Takes the steps over and over, with some honest work in between so that the book gets somewhere.
fn run_with_unruly_workers(toy: ToyBook, steps: [Step]) -> Pagination {
  var book = Pagination(toy.first_page, List.filled_by(toy.chapters.size, at => Outline {
    citations: toy.cited_by(at)
      .map(cited => Passage { chapter: cited.chapter, index: cited.index }),
    estimated_length: toy.chapters[at].estimate.map(pages => Length(pages)),
    reserved_pages: toy.chapters[at].reserved.map(pages => pages),
  }))

  var jobs = List<Job>(), id = 0
  while book.verdict is none {
    expect book.needs_worker() or jobs.any(job => book.wants(job))
    for step in steps + [Step.take_job] {
      id += 1
      match step {
        :take_job => if book.hand_out(JobId(id)) is some(job) { jobs.push(job) }
        :report(at) => if at < jobs.size { book.report_toy(toy, jobs.remove(at)) }

        // The job stays in the list, since its worker may yet turn up with a result.
        :vanish(at) => if at < jobs.size { book.give_back(jobs[at].chapter, jobs[at].id) }
        :run_short => book.forget_later_reasons()
      }
    }

    for job in jobs.split_off(0) { book.report_toy(toy, job) }
  }

  expect not book.needs_worker()
  book
}

test "however the workers behave, a book ends as it would with one plain typesetter" (
  drawn: ToyBook,
  steps: List<Step>,
) {
  // These workers take every job that's on offer, and answer the last one first.
  backward = List.filled(4, Step.take_job) + [Step.report(3), :report(2), :report(1)]
  books = [drawn, drawn.without_giving_up()]
  for toy in books + books.map(book => book.without_reservations()) {
    expect_plain_ending(toy, run_with_unruly_workers(toy, steps))
    expect_plain_ending(toy, run_with_unruly_workers(toy, backward))
    expect_plain_ending(toy, run_with_unruly_workers(toy, backward + [Step.run_short]))
  }
}

fn expect_plain_ending(toy: ToyBook, book: Pagination) {
  ending = toy.plain_ending()
  expect book.pass == ending.passes
  match ending.verdict {
    :finished(chapters) => {
      expect book.verdict == :finished
      for chapter, printed in chapters {
        setting = book.layout.settings[chapter] else panic("a chapter wasn't set")
        expect setting.basis == Basis { start: printed.start, references: printed.references }
        expect setting.length == printed.shape.length
        expect setting.pages == printed.shape.offsets.map(offset => printed.start + offset)
      }
    }
    :flipping(period, chapters) => expect book.verdict == :flipping(Cycle { period, chapters })
    :failed(chapter, reason) => expect book.verdict == :failed(chapter, reason)
    :overrun(overruns) => expect book.verdict == :overrun(overruns[0].chapter)
  }
}
