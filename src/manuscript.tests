fn chapter(name: Name, passages: List<Name> = [], cites: List<Name> = []) -> Chapter {
  Chapter { name, source: Frozen.of(""), passages, cites }
}

fn manuscript(chapters: List<Chapter>) -> Manuscript {
  Manuscript(Submission { book: "b", chapters })
}

test "citations lead forward, backward and within a chapter" {
  book = manuscript([
    chapter("one", passages: ["a"], cites: ["c", "a"]),
    chapter("two", passages: ["b", "c"], cites: ["a", "b"]),
  ])
  a = Passage { chapter: 0, index: 0 }
  b = Passage { chapter: 1, index: 0 }
  c = Passage { chapter: 1, index: 1 }
  expect book.outlines == [Outline { citations: [c, a] }, Outline { citations: [a, b] }]
}

test "a repeated citation counts once, and a passage that nobody cites is left out" {
  book = manuscript([chapter("one", passages: ["unused", "a"], cites: ["a", "a"])])
  expect book.chapters == [chapter("one", passages: ["a"], cites: ["a"])]
  expect book.outlines == [Outline { citations: [Passage { chapter: 0, index: 0 }] }]
}

test "a name has to mean exactly one thing" {
  expect manuscript([chapter("one"), chapter("one")]) fails Refusal {
    reason: :bad_book,
    detail: "two chapters are named one",
  }

  expect manuscript([
    chapter("one", passages: ["a"]),
    chapter("two", passages: ["a"]),
  ]) fails Refusal { reason: :bad_book, detail: "two passages are named a" }
  expect manuscript([chapter("one", passages: ["a"], cites: ["b"])]) fails Refusal {
    reason: :bad_book,
    detail: "one cites b, which no chapter has",
  }
}

test "a book may have 100,000 citations, and no more" {
  names: List<Name> = List.filled_by(1_000, i => "p{i}")
  var chapters = List.filled_by(100, i => chapter("c{i}", cites: names))
  chapters[0].passages = names
  expect manuscript(chapters).outlines.size == 100

  chapters.push(chapter("one more", cites: ["p0"]))
  expect manuscript(chapters) fails Refusal { reason: :bad_book, .. }
}

// ## Revisions

fn Manuscript.with_entries(self, entries: List<Entry>) -> Manuscript {
  @revised(Revision { book: "b", revision: 1, chapters: entries })
}

test "a kept chapter has all its passages, in order, however long they have gone uncited" {
  story = Chapter {
    ..chapter("story", passages: ["a", "b", "c"]),
    source: Frozen.of("s"),
    estimated_length: 7,
  }

  first = manuscript([story, chapter("index", cites: ["b"])])
  second = first.with_entries([:keep("story")])
  expect second.chapters == [Chapter { ..story, passages: [] }]

  index = chapter("index", cites: ["c", "b", "a"])
  expect second.with_entries([:whole(index), :keep("story")]).chapters == [index, story]
}

test "a revision has the first page of the one before, unless it gives its own" {
  moved = manuscript([chapter("one")])
    .revised(Revision { book: "b", revision: 1, first_page: 11, chapters: [:keep("one")] })
  expect moved.first_page == 11 and moved.with_entries([:keep("one")]).first_page == 11
}

test "a revision keeps only current chapters, and is held to the rules of a submission" {
  book = manuscript([chapter("one", passages: ["a", "uncited"]), chapter("two", cites: ["a"])])
  cases: List<(List<Entry>, Text)> = [
    ([:keep("three")], "there is no chapter named three to keep"),
    ([:keep("one"), :keep("one")], "one is kept twice"),
    ([:keep("one"), :whole(chapter("one"))], "two chapters are named one"),
    ([:keep("two")], "two cites a, which no chapter has"),
    (
      [:keep("one"), :whole(chapter("new", passages: ["uncited"]))],
      "two passages are named uncited",
    ),
  ]

  (entries, detail) = cases[each(0..5)]
  expect book.with_entries(entries) fails Refusal { reason: :bad_book, detail }
}

test "a revised book's sources and names may total 16 MiB, and no more" {
  book = manuscript([
    Chapter { ..chapter("one", passages: ["a", "bb"]), source: Frozen.of("x".repeat(8 << 20)) },
  ])

  // The names take 10 bytes, since a repeated citation counts once.
  var two = Chapter {
    ..chapter("two", cites: ["a", "a"]),
    source: Frozen.of("x".repeat((8 << 20) - 10)),
  }

  expect book.with_entries([:keep("one"), :whole(two)]).chapters.size == 2
  two.source.edit_value(source => source.add("x"))
  expect book.with_entries([:keep("one"), :whole(two)]) fails Refusal { reason: :bad_book, .. }
}
