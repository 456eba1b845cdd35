fn chapter(name: Name, passages: List<Name> = [], cites: List<Name> = []) -> Chapter {
  Chapter { name, source: "", passages, cites }
}

fn manuscript(chapters: List<Chapter>) -> Manuscript {
  Manuscript(Submission { book: "b", chapters })
}

test "citations lead forward, backward and within a chapter" {
  book = manuscript([
    chapter("one", passages: ["a"], cites: ["c", "a"]),
    chapter("two", passages: ["b", "c"], cites: ["a", "b"]),
  ])
  a = Passage { chapter: 0, index: 0 }
  b = Passage { chapter: 1, index: 0 }
  c = Passage { chapter: 1, index: 1 }
  expect book.outlines == [Outline { citations: [c, a] }, Outline { citations: [a, b] }]
}

test "a repeated citation counts once, and a passage that nobody cites is left out" {
  book = manuscript([chapter("one", passages: ["unused", "a"], cites: ["a", "a"])])
  expect book.chapters == [chapter("one", passages: ["a"], cites: ["a"])]
  expect book.outlines == [Outline { citations: [Passage { chapter: 0, index: 0 }] }]
}

test "a name has to mean exactly one thing" {
  expect manuscript([chapter("one"), chapter("one")]) fails Refusal {
    reason: :bad_book,
    detail: "two chapters are named one",
  }

  expect manuscript([
    chapter("one", passages: ["a"]),
    chapter("two", passages: ["a"]),
  ]) fails Refusal { reason: :bad_book, detail: "two passages are named a" }
  expect manuscript([chapter("one", passages: ["a"], cites: ["b"])]) fails Refusal {
    reason: :bad_book,
    detail: "one cites b, which no chapter has",
  }
}

test "a book may have 100,000 citations, and no more" {
  names: List<Name> = List.filled_by(1_000, i => "p{i}")
  var chapters = List.filled_by(100, i => chapter("c{i}", cites: names))
  chapters[0].passages = names
  expect manuscript(chapters).outlines.size == 100

  chapters.push(chapter("one more", cites: ["p0"]))
  expect manuscript(chapters) fails Refusal { reason: :bad_book, .. }
}
