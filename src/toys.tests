// Made-up books, and a plain model of how each has to end. It shares no code with the server.

pub type Small = Int where 0 <= it <= 3
pub type PassageIndex = Int where 0 <= it < 3
pub type FirstPage = Int where 1 <= it <= 1_000_000
pub type Choice = Int where 0 <= it < 5
pub type Room = Int where 1 <= it <= 4

pub data ToyBook { first_page: FirstPage, chapters: ToyChapters }
pub type ToyChapters = List<ToyChapter> where 1 <= it.size <= 4

// A chapter with three passages. Its page numbers choose one of its shapes, and there may be one
// choice that its worker gives up on.
pub data ToyChapter {
  cites: [ToyPassage?; 3],
  shapes: [ToyShape; 5],
  estimate: Small?,
  reserved: Room?,
  minds_start: Bool,
  gives_up_on: Choice?,
}

pub data ToyPassage { chapter: Small, index: PassageIndex }
pub data ToyShape { length: Small, offsets: [Small; 3] }

pub fn ToyBook.cited_by(self, chapter: Size) -> List<ToyPassage> {
  @chapters[chapter].cites.filter_map(cited => {
    cited.map(passage => ToyPassage { ..passage, chapter: passage.chapter % @chapters.size })
  })
}

// Returns none if the worker gives up.
pub fn ToyChapter.typeset(self, start: Int, references: [Int?]) -> ToyShape? {
  choice = (references.sum(page => page else 0) + if @minds_start { start } else { 0 }) % 5
  if @gives_up_on is some(bad) and bad == choice { none } else { @shapes[choice] }
}

// The reason has the job's page numbers, so that a stale one can't pass for the right one.
pub fn excuse(start: Int, references: [Int?]) -> Text {
  "can't start on {start} and cite {references.map(page => page else 0)}"
}

// Few books get far if any chapter may be given up on, so tests try each book this way too.
pub fn ToyBook.without_giving_up(self) -> ToyBook {
  ToyBook { ..self, chapters: @chapters.map(toy => ToyChapter { ..toy, gives_up_on: none }) }
}

pub fn ToyBook.without_reservations(self) -> ToyBook {
  ToyBook { ..self, chapters: @chapters.map(toy => ToyChapter { ..toy, reserved: none }) }
}

// ## The model

pub data Ending { passes: Int, verdict: ToyVerdict }

pub type ToyVerdict =
  | finished(List<Printed>)
  | flipping(period: Int, chapters: List<Size>)
  | failed(chapter: Size, reason: Text)
  | overrun(List<ToyOverrun>)

pub data ToyOverrun { chapter: Size, filled: Int, reserved: Int }
pub data Printed { start: Int, references: List<Int?>, shape: ToyShape }

// One typesetter does every chapter in order, again and again, until it gives up or a layout comes
// up twice. If that's twice in a row, the book has settled.
pub fn ToyBook.plain_ending(self) -> Ending {
  var shapes: List<ToyShape?> = List.filled(@chapters.size, none)
  var passes = List<List<Printed>>()
  loop {
    var pass = List<Printed>()
    for chapter, toy in @chapters {
      start = @start_of(chapter, shapes)
      references = @cited_by(chapter).map(cited => @page_of(cited, shapes))
      shape = toy.typeset(start, references) else {
        verdict = ToyVerdict.failed(chapter, excuse(start, references))
        return Ending { passes: passes.size + 1, verdict }
      }

      shapes[chapter] = shape
      pass.push(Printed { start, references, shape })
    }

    // A last pass that printed nothing new wasn't needed.
    if passes.last() == pass {
      return Ending { passes: passes.size, verdict: @settled(pass) }
    }

    if passes.find_where(earlier => @shapes_in(earlier) == @shapes_in(pass)) is some(first) {
      cycle = passes[first..]
      return Ending {
        passes: passes.size + 1,
        verdict: if cycle.size == 1 {
          @settled(pass)
        } else {
          :flipping(cycle.size, @flips(cycle))
        },
      }
    }

    passes.push(pass)
  }
}

fn ToyBook.settled(self, pass: [Printed]) -> ToyVerdict {
  var overruns = List<ToyOverrun>()
  for chapter, printed in pass {
    reserved = @chapters[chapter].reserved else continue
    filled = printed.shape.length
    if filled > reserved { overruns.push(ToyOverrun { chapter, filled, reserved }) }
  }

  if overruns.is_empty() { :finished(copy pass) } else { :overrun(overruns) }
}

fn ToyBook.start_of(self, chapter: Size, shapes: [ToyShape?]) -> Int {
  var start = Int(@first_page)
  for at, shape in shapes[..chapter] {
    start += if @chapters[at].reserved is some(pages) { pages } else { shape?.length else 0 }
  }

  start
}

fn ToyBook.page_of(self, passage: ToyPassage, shapes: [ToyShape?]) -> Int? {
  shape = try shapes[passage.chapter]
  @start_of(passage.chapter, shapes) + shape.offsets[passage.index]
}

// How much of a reservation is filled is no part of the layout.
fn ToyBook.shapes_in(self, pass: [Printed]) -> List<ToyShape> {
  List.filled_by(pass.size, at => {
    shape = pass[at].shape
    if @chapters[at].reserved is none { shape } else { ToyShape { ..shape, length: 0 } }
  })
}

fn ToyBook.flips(self, cycle: [List<Printed>]) -> List<Size> {
  var chapters = List<Size>()
  for chapter, first in @shapes_in(cycle[0]) {
    if cycle.any(pass => @shapes_in(pass)[chapter] != first) { chapters.push(chapter) }
  }

  chapters
}
