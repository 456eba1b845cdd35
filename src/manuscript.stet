// A submitted book, checked and with its citations looked up. It never changes afterward.
import ./layout { Outline, Passage }
import ./protocol { Chapter, Name, Refusal, Submission }

const max_citations = 100_000

pub type Manuscript {
  pub readonly name: Name,
  pub readonly first_page: Int,

  // Here a chapter's `cites` has no repeats, and its `passages` are only those that are cited.
  pub readonly chapters: List<Chapter>,
  pub readonly outlines: List<Outline>,
  pub readonly citation_count: Int,
}
  claim are_passages_distinct(@chapters)
  claim every chapter in @chapters { are_distinct(chapter.cites) }
  claim are_looked_up(@chapters, @outlines)

pub fn Manuscript.new(take submission: Submission) -> Manuscript fails Refusal {
  // It's the book that the editor sent, and none of its citations is lost.
  claim if succeeds {
    result.name == (old submission).book
      and result.first_page == (old submission).first_page
      and result.chapters.size == (old submission).chapters.size
      and every at, chapter in result.chapters { is_tidied(chapter, (old submission).chapters[at]) }
  }

  Submission { book: name, first_page, chapters: submitted } = take submission
  var chapters: List<Chapter> = submitted
  check_names(chapters)
  for edit chapter in chapters { chapter.cites = Set.of(chapter.cites).keys() }
  citation_count = chapters.sum(chapter => chapter.cites.size)
  if citation_count > max_citations {
    fail bad_book("a book may have {max_citations} citations at most")
  }

  cited = Set.of(chapters.flat_map(chapter => chapter.cites))
  for edit chapter in chapters { chapter.passages.retain(passage => cited.has(passage)) }
  outlines = outline(chapters)
  Manuscript { name, first_page, chapters, outlines, citation_count }
}

fn check_names(chapters: [Chapter]) fails Refusal {
  claim if succeeds { are_passages_distinct(chapters) }

  var chapter_names = Set<Name>(), passage_names = Set<Name>()
  for at, chapter in chapters {
    invariant every earlier in 0..at {
      every name in chapters[earlier].passages { passage_names.has(name) }
    }

    if not chapter_names.add(chapter.name) {
      fail bad_book("two chapters are named {chapter.name}")
    }

    spec earlier_names = passage_names
    for index, passage in chapter.passages {
      invariant are_distinct(chapter.passages[..index])
      invariant every name in earlier_names { passage_names.has(name) }
      invariant every name in chapter.passages[..index] {
        passage_names.has(name) and not earlier_names.has(name)
      }

      if not passage_names.add(passage) { fail bad_book("two passages are named {passage}") }
    }
  }
}

fn outline(chapters: [Chapter]) -> List<Outline> fails Refusal {
  claim if succeeds { are_looked_up(chapters, result) }

  var passages = Map<Name, Passage>()
  for at, chapter in chapters {
    invariant every known, passage in passages { is_named(chapters, passage, known) }

    for index, name in chapter.passages { passages[name] = Passage { chapter: at, index } }
  }

  chapters.map(chapter => Outline {
    citations: chapter.cites.map(name => {
      passages.get(name) else fail bad_book("{chapter.name} cites {name}, which no chapter has")
    }),
    estimated_length: chapter.estimated_length,
  })
}

fn bad_book(take detail: Text) -> Refusal { Refusal { reason: :bad_book, detail } }

// ## What the claims mean

pub spec fn are_distinct(names: [Name]) -> Bool {
  every later in 0..names.size {
    every earlier in 0..later { names[earlier] != names[later] }
  }
}

spec fn are_passages_distinct(chapters: [Chapter]) -> Bool {
  every at, chapter in chapters {
    are_distinct(chapter.passages) and every earlier in 0..at {
      every name in chapter.passages { not chapters[earlier].passages.has(name) }
    }
  }
}

// Each of a chapter's citations leads to the passage that it names.
spec fn are_looked_up(chapters: [Chapter], outlines: [Outline]) -> Bool {
  outlines.size == chapters.size and every at, chapter in chapters {
    citations = outlines[at].citations
    citations.size == chapter.cites.size
      and every index, name in chapter.cites { is_named(chapters, citations[index], name) }
  }
}

spec fn is_named(chapters: [Chapter], passage: Passage, name: Name) -> Bool {
  chapters.get(passage.chapter) is some(chapter) and chapter.passages.get(passage.index) == name
}

spec fn is_tidied(chapter: Chapter, submitted: Chapter) -> Bool {
  chapter.name == submitted.name
    and chapter.source == submitted.source
    and every name in submitted.cites { chapter.cites.has(name) }
    and every name in chapter.cites { submitted.cites.has(name) }
    and every name in chapter.passages { submitted.passages.has(name) }
}
