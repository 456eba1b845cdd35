// A submitted book, checked and with its citations looked up. It never changes afterward, so a
// revision is a new manuscript.
import json
import ./layout { Outline, Passage }
import ./memory
import ./protocol { Chapter, Entry, Name, Refusal, Revision, Submission }

const max_citations = 100_000

// Of sources and names. Only a revision can go over this, since a submission has to fit a request.
const max_size = 16 << 20

pub type Manuscript {
  pub readonly name: Name,
  pub readonly first_page: Int,

  // Here a chapter's `cites` has no repeats, and its `passages` are only those that are cited.
  pub readonly chapters: List<Chapter>,
  pub readonly outlines: List<Outline>,
  pub readonly citation_count: Int,

  // Each chapter's passages, cited or not, for a revision that keeps it. They're packed as
  // JSON, since there may be millions.
  all_passages: List<Text>,
  pub readonly memory_to_keep: List<Int>,  // Each chapter's `memory.to_check`, with all of those.
}
  claim are_chapters_distinct(@chapters) and are_passages_distinct(@chapters)
  claim every chapter in @chapters { are_distinct(chapter.cites) }
  claim are_looked_up(@chapters, @outlines)

pub fn Manuscript.new(take submission: Submission) -> Manuscript fails Refusal {
  // It's the book that the editor sent, and none of its citations is lost.
  claim if succeeds {
    result.name == (old submission).book
      and result.first_page == (old submission).first_page
      and result.chapters.size == (old submission).chapters.size
      and every at, chapter in result.chapters { is_tidied(chapter, (old submission).chapters[at]) }
  }

  Submission { book: name, first_page, chapters: submitted } = take submission
  var chapters: List<Chapter> = submitted
  for edit chapter in chapters { chapter.cites = Set.of(chapter.cites).keys() }
  if chapters.sum(size_of) > max_size {
    fail bad_book("a book's sources and names may take {max_size} bytes at most")
  }

  check_names(chapters)
  citation_count = chapters.sum(chapter => chapter.cites.size)
  if citation_count > max_citations {
    fail bad_book("a book may have {max_citations} citations at most")
  }

  all_passages = chapters.map(chapter => json.encode(chapter.passages))
  memory_to_keep = chapters.map(memory.to_check)
  cited = Set.of(chapters.flat_map(chapter => chapter.cites))
  for edit chapter in chapters { chapter.passages.retain(passage => cited.has(passage)) }
  outlines = outline(chapters)
  Manuscript { name, first_page, chapters, outlines, citation_count, all_passages, memory_to_keep }
}

pub fn Manuscript.revised(self, take revision: Revision) -> Manuscript fails Refusal {
  claim if succeeds { result.is_revision_of(self, old revision) }

  // A chapter can only be kept once, so a small request can't have a large one copied many times.
  var unkept = Map<Name, Size>()
  for at, chapter in @chapters { unkept[chapter.name] = at }

  var chapters = List<Chapter>()
  for at, entry in take revision.chapters {
    invariant every name, position in unkept { @chapters.get(position)?.name == name }
    invariant chapters.size == at and every done in 0..at {
      match (old revision).chapters[done] {
        :whole(given) => chapters[done] == given
        :keep(name) => chapters[done].name == name and @has_text_of(chapters[done])
      }
    }

    chapters.push(match take entry {
      :whole(chapter) => chapter
      :keep(name) => @whole_chapter(unkept.swap_remove(name) else fail @cant_keep(name))
    })
  }

  first_page = revision.first_page else @first_page
  Manuscript(Submission { book: @name, first_page, chapters })
}

fn Manuscript.whole_chapter(self, at: Size) -> Chapter {
  passages = json.try_decode<List<Name>>(@all_passages[at]) else panic("these were packed here")
  Chapter { ..@chapters[at], passages }
}

fn Manuscript.cant_keep(self, name: Name) -> Refusal {
  if @chapters.any(chapter => chapter.name == name) { return bad_book("{name} is kept twice") }
  bad_book("there is no chapter named {name} to keep")
}

fn size_of(chapter: Chapter) -> Int {
  chapter.name.size
    + chapter.source.size
    + chapter.passages.sum(name => name.size)
    + chapter.cites.sum(name => name.size)
}

fn check_names(chapters: [Chapter]) fails Refusal {
  claim if succeeds {
    are_chapters_distinct(chapters) and are_passages_distinct(chapters)
  }

  var chapter_names = Set<Name>(), passage_names = Set<Name>()
  for at, chapter in chapters {
    invariant every earlier in 0..at {
      every name in chapters[earlier].passages { passage_names.has(name) }
    }

    if not chapter_names.add(chapter.name) {
      fail bad_book("two chapters are named {chapter.name}")
    }

    spec earlier_names = passage_names
    for index, passage in chapter.passages {
      invariant are_distinct(chapter.passages[..index])
      invariant every name in earlier_names { passage_names.has(name) }
      invariant every name in chapter.passages[..index] {
        passage_names.has(name) and not earlier_names.has(name)
      }

      if not passage_names.add(passage) { fail bad_book("two passages are named {passage}") }
    }
  }
}

fn outline(chapters: [Chapter]) -> List<Outline> fails Refusal {
  claim if succeeds { are_looked_up(chapters, result) }

  var passages = Map<Name, Passage>()
  for at, chapter in chapters {
    invariant every known, passage in passages { is_named(chapters, passage, known) }

    for index, name in chapter.passages { passages[name] = Passage { chapter: at, index } }
  }

  chapters.map(chapter => Outline {
    citations: chapter.cites.map(name => {
      passages.get(name) else fail bad_book("{chapter.name} cites {name}, which no chapter has")
    }),
    estimated_length: chapter.estimate(),
    reserved_pages: chapter.reserved_pages,
  })
}

fn bad_book(take detail: Text) -> Refusal { Refusal { reason: :bad_book, detail } }

pub fn by_name<T: Copy + Owned>(names: [Name], values: [T]) -> Map<Text, T> {
  require names.size == values.size
  proved require are_distinct(names)
  claim is_by_name(result, names, values)

  var map = Map<Text, T>()
  for at, name in names { map[name] = values[at] }
  map
}

// ## What the claims mean

pub spec fn are_distinct(names: [Name]) -> Bool {
  every later in 0..names.size {
    every earlier in 0..later { names[earlier] != names[later] }
  }
}

pub spec fn is_by_name<T: Copy + Owned>(map: Map<Text, T>, names: [Name], values: [T]) -> Bool {
  names.size == values.size
    and every at, name in names { identical(map.get(name), some(values[at])) }
    and every key, _ in map {
      any name in names { name == key }
    }
}

spec fn are_chapters_distinct(chapters: [Chapter]) -> Bool {
  every later in 0..chapters.size {
    every earlier in 0..later { chapters[earlier].name != chapters[later].name }
  }
}

spec fn are_passages_distinct(chapters: [Chapter]) -> Bool {
  every at, chapter in chapters {
    are_distinct(chapter.passages) and every earlier in 0..at {
      every name in chapter.passages { not chapters[earlier].passages.has(name) }
    }
  }
}

// Each of a chapter's citations leads to the passage that it names, and its reservation is kept.
spec fn are_looked_up(chapters: [Chapter], outlines: [Outline]) -> Bool {
  outlines.size == chapters.size and every at, chapter in chapters {
    citations = outlines[at].citations
    outlines[at].reserved_pages == chapter.reserved_pages
      and citations.size == chapter.cites.size
      and every index, name in chapter.cites { is_named(chapters, citations[index], name) }
  }
}

spec fn is_named(chapters: [Chapter], passage: Passage, name: Name) -> Bool {
  chapters.get(passage.chapter) is some(chapter) and chapter.passages.get(passage.index) == name
}

spec fn is_tidied(chapter: Chapter, submitted: Chapter) -> Bool {
  chapter.name == submitted.name
    and chapter.source == submitted.source
    and chapter.reserved_pages == submitted.reserved_pages
    and (not are_distinct(submitted.cites) or chapter.cites == submitted.cites)
    and every name in submitted.cites { chapter.cites.has(name) }
    and every name in chapter.cites { submitted.cites.has(name) }
    and every name in chapter.passages { submitted.passages.has(name) }
}

// It's the book that the editor asked for, and a kept chapter has the source and the reservation
// that it had.
pub spec fn Manuscript.is_revision_of(self, before: Manuscript, revision: Revision) -> Bool {
  @name == before.name
    and @first_page == (revision.first_page else before.first_page)
    and @chapters.size == revision.chapters.size
    and every at, chapter in @chapters {
      match revision.chapters[at] {
        :whole(given) => is_tidied(chapter, given)
        :keep(name) => chapter.name == name and before.has_text_of(chapter)
      }
    }
}

spec fn Manuscript.has_text_of(self, chapter: Chapter) -> Bool {
  any own in @chapters { have_same_text(own, chapter) }
}

// Whether these differ only in which of their passages are cited, if at all.
pub spec fn have_same_text(a: Chapter, b: Chapter) -> Bool {
  a.name == b.name
    and a.source == b.source
    and a.cites == b.cites
    and a.reserved_pages == b.reserved_pages
}
