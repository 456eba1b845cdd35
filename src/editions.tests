// Made-up revisions, and a plain model of how each has to settle. It goes by names, as README.md
// does, and shares only the messages with the server.
import random { Rng }
import ./protocol { Chapter, ChapterPages, Entry, Name, Reply }

const chapter_names: List<Name> = ["a", "b", "c", "d", "e"]
const passage_names: List<Name> = ["p", "q", "r", "s"]

// ## The workers

pub data Order { chapter: Name, start: Int, references: Map<Text, Int?>, passages: List<Name> }

// `offsets` says how far into the chapter each passage is.
pub data Shape { length: Int, offsets: Map<Text, Int> }

// A source is a number, which also says which of its page numbers a chapter minds. Returns none if
// the worker gives up.
pub fn typeset(source: Str, order: Order) -> Shape? {
  number = source.to_int() else panic("a source is a number")
  var seed = number
  if number % 4 == 0 { seed += 1_000 * order.start }
  if number % 3 > 0 {
    seed += 77_000 * order.references.values().sum(page => page else 0)
  }

  var rng = random.new(u64(seed))
  if rng.below(40) == 0 { return none }
  length = 1 + rng.below(3)
  everywhere = Map.of(passage_names, name => (name, Int(rng.below(length))))
  Shape { length, offsets: Map.of(order.passages, name => (Text(name), everywhere[name])) }
}

// ## The editor

// Returns the entries of a sound book, most of which keep one of these chapters.
pub fn draw_entries(edit rng: Rng, current: [Chapter]) -> List<Entry> {
  loop {
    var names = current.map(chapter => chapter.name).filter(_ => rng.below(8) > 0)
    for name in chapter_names {
      if not names.has(name) and rng.below(if current.is_empty() { 2 } else { 8 }) == 0 {
        names.insert(rng.below(names.size + 1), name)
      }
    }

    if rng.below(8) == 0 { rng.shuffle(edit names) }
    entries = names.map(name => draw_entry(edit rng, name, current))
    if is_sound(entries.map(entry => chapter_for(entry, current))) { return entries }
  }
}

fn draw_entry(edit rng: Rng, name: Name, current: [Chapter]) -> Entry {
  before = current.first_where(chapter => chapter.name == name)
  if before is not none and rng.below(3) > 0 { return :keep(name) }
  passages = passage_names.filter(passage => {
    if before is some(chapter) and chapter.passages.has(passage) {
      rng.below(6) > 0
    } else {
      rng.below(5) == 0
    }
  })

  var cites = passage_names.filter(_ => rng.below(3) == 0)
  rng.shuffle(edit cites)
  source = Frozen.of("{rng.below(1_000)}")
  :whole(Chapter {
    name,
    source,
    passages,
    cites,
    estimated_length: if rng.below(2) == 0 { rng.below(4) } else { none },
    reserved_pages: if rng.below(4) == 0 { 2 + rng.below(4) } else { none },
  })
}

pub fn chapter_for(entry: Entry, current: [Chapter]) -> Chapter {
  match entry {
    :whole(chapter) => chapter
    :keep(name) => current.first_where(chapter => chapter.name == name) else panic("it isn't there")
  }
}

fn is_sound(chapters: [Chapter]) -> Bool {
  passages = chapters.flat_map(chapter => chapter.passages)
  not chapters.is_empty()
    and Set.of(passages).size == passages.size
    and chapters.all(chapter => chapter.cites.all(name => passages.has(name)))
}

// ## The model

// A chapter's shape, and the page numbers that it was set with. Once a pass has ended, the shape's
// length is what the chapter takes of the book.
pub data Proof { start: Int, references: Map<Text, Int?>, shape: Shape, filled: Int }

pub data Edition {
  revision: Int = 1,
  first_page: Int,
  chapters: List<Chapter>,
  base: Int? = none,
  base_proofs: Map<Name, Proof> = Map(),
  unedited: List<Name> = [],
}

// `jobs` are those that a lone worker is given.
pub data Ending { status: Reply, jobs: List<Order>, proofs: Map<Name, Proof> }

pub fn Edition.revised(self, entries: [Entry], first_page: Int?, has_finished: Bool) -> Edition {
  kept = @chapters.map(chapter => chapter.name).filter(name => entries.has(:keep(name)))
  Edition {
    revision: @revision + 1,
    first_page: first_page else @first_page,
    chapters: entries.map(entry => chapter_for(entry, @chapters)),
    base: if has_finished { @revision } else { @base },
    base_proofs: if has_finished { @ending().proofs } else { @base_proofs },
    unedited: kept.filter(name => has_finished or @unedited.has(name)),
  }
}

pub fn Edition.ending(self) -> Ending {
  revision: Int? = if @revision == 1 { none } else { @revision }
  var proofs = Map<Name, Proof>(), jobs = List<Order>(), ends = List<List<Shape>>()
  for name in @unedited { proofs[name] = @base_proofs[name] }
  loop {
    for at, chapter in @chapters {
      if not @needs_setting(at, proofs) { continue }
      order = @order(at, proofs)
      jobs.push(order)
      shape = typeset(chapter.source, order) else {
        status = Reply.failed(protocol.Failed { chapter: chapter.name, reason: "no", revision })
        return Ending { status, jobs, proofs }
      }

      proofs[chapter.name] = Proof {
        start: order.start,
        references: order.references,
        shape,
        filled: shape.length,
      }
    }

    // A kept chapter may have come with the page of a passage that's no longer cited.
    end = @chapters.map(chapter => @shape(chapter, proofs))
    for at, chapter in @chapters { proofs[chapter.name].shape = end[at] }

    passes = ends.size + 1
    if not List.filled_by(@chapters.size, at => @needs_setting(at, proofs)).has(true) {
      status = @overrun(revision, proofs) else @finished(passes, revision, proofs)
      return Ending { status, jobs, proofs }
    }

    if ends.find(end) is some(first) {
      var chapters = List<Name>()
      for at, chapter in @chapters {
        if ends[first..].any(shapes => shapes[at] != end[at]) { chapters.push(chapter.name) }
      }

      flipping = protocol.Flipping { passes, period: ends.size - first, chapters, revision }
      return Ending { status: :flipping(flipping), jobs, proofs }
    }

    ends.push(end)
  }
}

fn Edition.cited_in(self, chapter: Chapter) -> List<Name> {
  chapter.passages.filter(name => @chapters.any(other => other.cites.has(name)))
}

fn Edition.shape(self, chapter: Chapter, proofs: Map<Name, Proof>) -> Shape {
  proof = proofs.get(chapter.name) else @base_proofs.get(chapter.name) else return Shape {
    length: chapter.reserved_pages else (chapter.estimated_length else none) else 0,
    offsets: Map(),
  }

  var offsets = copy proof.shape.offsets
  offsets.retain((name, _) => @cited_in(chapter).any(cited => cited == name))
  Shape { length: chapter.reserved_pages else proof.shape.length, offsets }
}

fn Edition.order(self, at: Size, proofs: Map<Name, Proof>) -> Order {
  var starts = List<Int>(), pages = Map<Text, Int>(), page = @first_page
  for chapter in @chapters {
    shape = @shape(chapter, proofs)
    for name, offset in shape.offsets { pages[name] = page + offset }
    starts.push(page)
    page += shape.length
  }

  chapter = @chapters[at]
  var references = Map<Text, Int?>()
  for name in chapter.cites { references[name] = pages.get(name) }
  Order { chapter: chapter.name, start: starts[at], references, passages: @cited_in(chapter) }
}

fn Edition.needs_setting(self, at: Size, proofs: Map<Name, Proof>) -> Bool {
  order = @order(at, proofs)
  last = proofs.get(order.chapter) else return true
  last.start != order.start
    or last.references != order.references
    or order.passages.any(name => not last.shape.offsets.has(name))
}

fn Edition.overrun(self, revision: Int?, proofs: Map<Name, Proof>) -> Reply? {
  var overruns = List<protocol.Overrun>()
  for chapter in @chapters {
    reserved = chapter.reserved_pages else continue
    filled = proofs[chapter.name].filled
    if filled > reserved {
      overruns.push(protocol.Overrun { chapter: chapter.name, filled, reserved })
    }
  }

  first = try overruns.first()
  reason = "the chapter fills {first.filled} pages, but has {first.reserved} reserved"
  :failed(protocol.Failed { chapter: first.chapter, reason, revision, overruns })
}

fn Edition.finished(self, passes: Int, revision: Int?, proofs: Map<Name, Proof>) -> Reply {
  names = @chapters.map(chapter => chapter.name)
  changed = names.filter(name => {
    not @unedited.has(name)
      or proofs[name].start != @base_proofs[name].start
      or proofs[name].references != @base_proofs[name].references
  })

  chapters = @chapters.map(chapter => {
    Proof { start, shape, filled, .. } = proofs[chapter.name]
    passages = Map.of(shape.offsets.keys(), passage => (passage, start + shape.offsets[passage]))
    blank = chapter.reserved_pages.map(reserved => reserved - filled)
    ChapterPages { name: chapter.name, start, length: shape.length, blank, passages }
  })

  :finished(protocol.Finished { passes, revision, changed: revision.map(_ => changed), chapters })
}
