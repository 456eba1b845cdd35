// A submitted book, checked and with its citations looked up. It never changes afterward.
import ./layout { Outline, Passage }
import ./protocol { Chapter, Name, Refusal, Submission }

const max_citations = 100_000

pub type Manuscript {
  pub readonly name: Name,
  pub readonly first_page: Int,

  // Here a chapter's `cites` has no repeats, and its `passages` are only those that are cited.
  pub readonly chapters: List<Chapter>,
  pub readonly outlines: List<Outline>,
  pub readonly citation_count: Int,
}

pub fn Manuscript.new(take submission: Submission) -> Manuscript fails Refusal {
  Submission { book: name, first_page, chapters: submitted } = take submission
  var chapters: List<Chapter> = submitted
  check_names(chapters)
  for edit chapter in chapters { chapter.cites = Set.of(chapter.cites).keys() }
  citation_count = chapters.sum(chapter => chapter.cites.size)
  if citation_count > max_citations {
    fail bad_book("a book may have {max_citations} citations at most")
  }

  cited = Set.of(chapters.flat_map(chapter => chapter.cites))
  for edit chapter in chapters { chapter.passages.retain(passage => cited.has(passage)) }
  outlines = outline(chapters)
  Manuscript { name, first_page, chapters, outlines, citation_count }
}

fn check_names(chapters: [Chapter]) fails Refusal {
  var chapter_names = Set<Name>(), passage_names = Set<Name>()
  for chapter in chapters {
    if not chapter_names.add(chapter.name) {
      fail bad_book("two chapters are named {chapter.name}")
    }

    for passage in chapter.passages {
      if not passage_names.add(passage) { fail bad_book("two passages are named {passage}") }
    }
  }
}

fn outline(chapters: [Chapter]) -> List<Outline> fails Refusal {
  var passages = Map<Name, Passage>()
  for at, chapter in chapters {
    for index, name in chapter.passages { passages[name] = Passage { chapter: at, index } }
  }

  chapters.map(chapter => Outline {
    citations: chapter.cites.map(name => {
      passages.get(name) else fail bad_book("{chapter.name} cites {name}, which no chapter has")
    }),
    estimated_length: chapter.estimated_length,
  })
}

fn bad_book(take detail: Text) -> Refusal { Refusal { reason: :bad_book, detail } }
