import ./layout { Passage }

fn cites(chapter: Size) -> Outline { Outline { citations: [Passage { chapter, index: 0 }] } }

fn estimated(length: Length) -> Outline { Outline { estimated_length: length } }

fn Pagination.take_job(edit self, id: Int) -> Job {
  @hand_out(JobId(id)) else panic("there's no job")
}

fn Pagination.report_set(edit self, job: Job, length: Length, pages: [Int]) -> Bool {
  @report(job, :typeset(length, copy pages))
}

// ## Jobs

test "a chapter isn't handed out before it has a starting page" {
  var book = Pagination(1, [Outline {}, Outline {}])
  first = book.take_job(1)
  expect not book.needs_worker()
  expect book.report_set(first, 10, [])

  second = book.take_job(2)
  expect second.chapter == 1 and second.basis.start == 11
  expect book.report_set(second, 5, [])
  expect book.verdict == :finished and book.pass == 1
}

test "a chapter isn't handed out before the earlier chapters that it cites have been set" {
  var book = Pagination(1, [estimated(10), cites(0)])
  first = book.take_job(1)
  expect not book.needs_worker()
  expect book.report_set(first, 10, [4])
  expect book.take_job(2).basis.references == [4]
}

test "with right estimates, chapters are set side by side and only once" {
  var book = Pagination(1, [estimated(10), Outline {}])
  first = book.take_job(1)
  second = book.take_job(2)
  expect book.report_set(second, 5, []) and book.verdict is none
  expect book.report_set(first, 10, [])
  expect book.verdict == :finished
}

test "a result for an outdated start is dropped, whether it comes before or after the shift" {
  var book = Pagination(1, [estimated(10), Outline {}])
  first = book.take_job(1)
  second = book.take_job(2)
  comes_early = each(true, false)
  if comes_early { expect book.report_set(second, 99, []) }
  expect book.report_set(first, 12, [])
  expect not book.report_set(second, 99, [])
  expect book.layout.settings[1] is none
  expect book.take_job(3).basis.start == 13
}

test "a passage that moves sends out the chapter that cites it, and no other" {
  var book = Pagination(1, [cites(2), cites(0), Outline {}])
  expect book.report_set(book.take_job(1), 4, [2])
  expect book.report_set(book.take_job(2), 4, [])
  expect book.report_set(book.take_job(3), 4, [10])

  // Only the first chapter disagrees. Its passage then moves, though its length stays the same.
  again = book.take_job(4)
  expect again.basis.references == [10] and not book.needs_worker()
  expect book.report_set(again, 4, [3])
  expect book.take_job(5).basis.value == Basis { start: 5, references: [3] }
  expect not book.needs_worker()
}

test "a result for an outdated reference is dropped, whether it comes before or after the move" {
  second_cites = [Passage { chapter: 0, index: 0 }, Passage { chapter: 2, index: 0 }]
  var book = Pagination(1, [cites(2), Outline { citations: second_cites }, Outline {}])
  expect book.report_set(book.take_job(1), 4, [2])
  expect book.report_set(book.take_job(2), 4, [])
  expect book.report_set(book.take_job(3), 4, [10])

  first = book.take_job(4)
  second = book.take_job(5)
  expect second.basis.references == [2, 10]
  if each(true, false) { expect book.report_set(second, 99, []) }
  expect book.report_set(first, 4, [3])
  expect not book.report_set(second, 99, [])
  expect book.layout.lengths == [4, 4, 4]
  expect book.take_job(6).basis.references == [3, 10]
}

test "a job that was given back goes to another worker, and only that one's result counts" {
  var book = Pagination(1, [Outline {}])
  lost = book.take_job(1)
  book.give_back(lost.chapter, lost.id)
  second_try = book.take_job(2)
  book.give_back(lost.chapter, lost.id)
  expect not book.needs_worker()
  expect not book.report_set(lost, 99, [])
  expect book.report_set(second_try, 5, [])
  expect not book.report_set(second_try, 99, [])
  expect book.layout.lengths == [5]
}

test "a failure stops the book at its turn, unless its page numbers have moved by then" {
  var book = Pagination(1, [estimated(10), estimated(10), Outline {}])
  first = book.take_job(1)
  expect book.report(book.take_job(2), :failed("no font")) and book.verdict is none
  third = book.take_job(3)
  if each(true, false) {
    expect book.report_set(first, 10, [])
    expect book.verdict == :failed(1, "no font")
    expect not book.wants(third) and not book.needs_worker()
  } else {
    expect book.report_set(first, 11, []) and book.verdict is none
    expect book.take_job(4).basis.start == 12
  }
}

// ## Cycles

// Plays one worker until the book has a verdict. `typeset` returns a length, and how far into the
// chapter each cited passage is.
fn Pagination.run(edit self, typeset: fn(Size, Basis) -> (Length, List<Int>)) {
  var id = 0
  while @verdict is none {
    id += 1
    job = @take_job(id)
    (length, offsets) = typeset(job.chapter, job.basis.value)
    expect @report_set(job, length, offsets.map(offset => job.basis.start + offset))
  }
}

test "a chapter that flips is named, and those that it only pushes around aren't" {
  var book = Pagination(1, [Outline {}, cites(2), Outline {}, cites(2)])
  book.run((chapter, basis) => match chapter {
    1 => (if basis.references == [9] { 5 } else { 4 }, [])
    2 => (4, [0])
    else => (4, [])
  })

  expect book.verdict == :flipping(Cycle { period: 2, chapters: [1] }) and book.pass == 3
}

test "a passage that flips between pages is a cycle, even if no length changes" {
  var book = Pagination(1, [cites(0)])
  book.run((_, basis) => (2, [if basis.references == [1] { 1 } else { 0 }]))
  expect book.verdict == :flipping(Cycle { period: 2, chapters: [0] })
}

test "a chapter that changed only on the way into the cycle isn't named" {
  var book = Pagination(1, [cites(2), cites(1), Outline {}])
  book.run((chapter, basis) => match chapter {
    0 => (if basis.references == [none] { 1 } else { 2 }, [])
    1 => (2, [if basis.references == [basis.start] { 1 } else { 0 }])
    else => (1, [0])
  })

  expect book.verdict == :flipping(Cycle { period: 2, chapters: [1] })
}

test "a book may take thousands of passes to settle, or to come round" {
  var book = Pagination(1, [cites(1), Outline {}])
  comes_round = each(false, true)
  book.run((chapter, basis) => {
    if chapter == 1 { return (1, [0]) }
    page = basis.references[0] else 1
    (if page <= 3_000 { page } else if comes_round { 1 } else { 3_000 }, [])
  })

  cycle = Cycle { period: 3_000, chapters: [0] }
  expect book.verdict == if comes_round { :flipping(cycle) } else { :finished }
}

test "two chapters that would swap forever if they changed together get to finish" {
  var book = Pagination(1, [cites(1), cites(0)])

  // Each puts its passage as far in as the other's is. They begin out of step.
  book.run((chapter, basis) => {
    page = basis.references[0] else 12
    (10, [if chapter == 0 { page - 11 } else { page - 1 }])
  })

  expect book.verdict == :finished
}

// ## Against a model

type Small = Int where 0 <= it <= 3

// A made-up chapter with one passage. Its page numbers pick one of its shapes.
data ToyChapter { cites: [Small?; 2], shapes: [ToyShape; 5], estimate: Small?, minds_start: Bool }
data ToyShape { length: Small, offset: Small }
type ToyBook = List<ToyChapter> where 1 <= it.size <= 4

fn ToyChapter.cited(self, chapter_count: Size) -> List<Size> {
  @cites.filter_map(cited => cited.map(chapter => chapter % chapter_count))
}

fn ToyChapter.typeset(self, start: Int, references: [Int?]) -> ToyShape {
  @shapes[(references.sum(page => page else 0) + if @minds_start { start } else { 0 }) % 5]
}

fn model_start(shapes: [ToyShape?], chapter: Size) -> Int {
  1 + shapes[..chapter].sum(shape => Int(shape?.length else 0))
}

fn model_typeset(toys: ToyBook, shapes: [ToyShape?], chapter: Size) -> ToyShape {
  references = toys[chapter].cited(toys.size).map(cited => {
    shapes[cited].map(shape => model_start(shapes, cited) + shape.offset)
  })

  toys[chapter].typeset(model_start(shapes, chapter), references)
}

// One typesetter does every chapter in order, again and again, until a layout comes up twice.
// Returns the layouts from the first of those on, which are just one if the book settles.
fn model_final_layouts(toys: ToyBook) -> List<List<ToyShape?>> {
  var shapes: List<ToyShape?> = List.filled(toys.size, none), layouts = List<List<ToyShape?>>()
  loop {
    for chapter in 0..toys.size { shapes[chapter] = model_typeset(toys, shapes, chapter) }
    if layouts.find(shapes) is some(first) { return layouts.split_off(first) }
    layouts.push(shapes)
  }
}

type Step = take_job | report(Small) | vanish(Small)

fn Pagination.report_toy(edit self, toys: ToyBook, job: Job) {
  shape = toys[job.chapter].typeset(job.basis.start, job.basis.references)
  was_wanted = @wants(job)
  if was_wanted { expect job.basis.value == @layout.basis(job.chapter) }
  expect @report_set(job, shape.length, [job.basis.start + shape.offset]) == was_wanted
}

// Takes the steps over and over, with some honest work in between so that the book gets somewhere.
fn run_with_unruly_workers(toys: ToyBook, steps: [Step]) -> Pagination {
  var book = Pagination(1, toys.map(toy => Outline {
    citations: toy.cited(toys.size).map(chapter => Passage { chapter, index: 0 }),
    estimated_length: toy.estimate.map(pages => Length(pages)),
  }))

  var jobs = List<Job>(), id = 0
  while book.verdict is none {
    expect book.needs_worker() or jobs.any(job => book.wants(job))
    for step in steps + [Step.take_job] {
      id += 1
      match step {
        :take_job => if book.hand_out(JobId(id)) is some(job) { jobs.push(job) }
        :report(at) => if at < jobs.size { book.report_toy(toys, jobs.remove(at)) }

        // The job stays in the list, since its worker may yet turn up with a result.
        :vanish(at) => if at < jobs.size { book.give_back(jobs[at].chapter, jobs[at].id) }
      }
    }

    for job in jobs.split_off(0) { book.report_toy(toys, job) }
  }

  expect not book.needs_worker()
  book
}

test "however the workers behave, a book ends as it would with one plain typesetter" (
  toys: ToyBook,
  steps: List<Step>,
) {
  book = run_with_unruly_workers(toys, steps)
  layouts = model_final_layouts(toys)
  if layouts is [settled] {
    expect book.verdict == :finished
    for chapter, shape in settled {
      start = model_start(settled, chapter)
      setting = book.layout.settings[chapter] else panic("a chapter wasn't set")
      expect setting.basis.start == start and setting.length == shape?.length
      expect setting.pages[0] - start == shape?.offset
    }
  } else {
    var flipping = List<Size>()
    for chapter in 0..toys.size {
      if layouts.any(shapes => shapes[chapter] != layouts[0][chapter]) { flipping.push(chapter) }
    }

    expect book.verdict == :flipping(Cycle { period: layouts.size, chapters: flipping })
  }
}
