import ./protocol { Revision, Submission }

fn chapter(name: Name, passages: List<Name> = [], cites: List<Name> = []) -> Chapter {
  Chapter { name, source: Frozen.of(""), passages, cites, estimated_length: 50 }
}

fn index(cites: List<Name>) -> Chapter { chapter("index", cites: cites) }

fn story() -> Chapter { chapter("story", passages: ["a", "b", "c"]) }

data Draft { manuscript: Manuscript, lineage: Lineage }

fn Draft.revised(self, entries: List<Entry>) -> Draft {
  Draft {
    manuscript: @manuscript.revised(Revision { book: "b", revision: 1, chapters: entries }),
    lineage: @lineage.next(entries),
  }
}

fn Draft.outlines(self) -> List<Outline> { @lineage.outlines(@manuscript) }

// Sets each chapter at 10 pages, with `a`, `b` and `c` on its second, third and fourth.
fn Draft.settled(self) -> Layout {
  var layout = Layout(1, @outlines())
  while not layout.is_settled() {
    for at, part in @manuscript.chapters {
      basis = layout.basis(at)
      pages = part.passages.map(name => basis.start + 1 + Int(name[0] - 'a'))
      expect layout.enter(at, Frozen.of(Setting { basis, length: 10, pages }))
    }
  }

  layout
}

fn Draft.finished(self) -> Draft {
  Draft { ..self, lineage: @lineage.rebased(@manuscript, @settled()) }
}

fn Draft.changed(self) -> List<Name> { @lineage.changed(@manuscript, @settled()) }

fn first_draft() -> Draft {
  chapters: List<Chapter> = [index(["a", "c"]), story()]
  Draft { manuscript: Manuscript(Submission { book: "b", chapters }), lineage: Lineage(1) }
}

test "with no base, a revision starts as a new book would, and every chapter has changed" {
  draft = first_draft().revised([:keep("index"), :keep("story")])
  expect draft.lineage.revision == 2 and draft.lineage.base is none
  expect draft.outlines() == draft.manuscript.outlines
  expect draft.changed() == ["index", "story"]
}

test "a chapter that the base has starts with its length and offsets, and any other with its estimate" {
  draft =
    first_draft().finished().revised([:whole(chapter("new")), :whole(story()), :keep("index")])
  expect draft.outlines().map(outline => outline.estimated_length else 0) == [50, 10, 10]
  expect draft.outlines()[1].estimated_offsets == [1, 3]
  expect draft.outlines().map(outline => outline.inherited is not none) == [false, false, true]
}

test "an inherited setting has the pages of just the passages that are cited now" {
  draft = first_draft().finished().revised([:whole(index(["c"])), :keep("story")])
  expect draft.outlines()[1].inherited?.pages == [14]
}

test "a passage has no page if the base doesn't cite it, or has it in another chapter" {
  base = first_draft().finished()
  newly_cited = base.revised([:whole(index(["a", "b", "c"])), :keep("story")]).outlines()[1]
  expect newly_cited.estimated_offsets == [1, none, 3] and newly_cited.inherited is none

  moved = base.revised([
    :whole(chapter("index", passages: ["a"], cites: ["a", "c"])),
    :whole(chapter("story", passages: ["c"])),
  ])
  expect moved.outlines().map(outline => outline.estimated_offsets) == [[none], [3]]

  forgotten = base.revised([:whole(index(["c"])), :keep("story")]).finished()
  cited_again = forgotten.revised([:whole(index(["a", "c"])), :keep("story")])
  expect cited_again.outlines()[1].estimated_offsets == [none, 3]
}

test "a chapter stays edited until a revision finishes" {
  edited = first_draft().finished().revised([:keep("index"), :whole(story())])
  keep_all: List<Entry> = [:keep("index"), :keep("story")]
  expect edited.revised(keep_all).lineage.base == 1
  expect edited.revised(keep_all).changed() == ["story"]
  expect edited.finished().revised(keep_all).lineage.base == 2
  expect edited.finished().revised(keep_all).changed() == []
}

test "a chapter that's dropped and brought back is edited, but starts with the base's length" {
  dropped = first_draft().finished().revised([:keep("story")])
  back = dropped.revised([:whole(index(["a", "c"])), :keep("story")])
  expect back.outlines()[0].estimated_length == 10 and back.outlines()[0].inherited is none
  expect back.changed() == ["index"]
}

test "an unedited chapter has changed if its start or its references have" {
  base = first_draft().finished()
  expect base.revised([:keep("index"), :whole(chapter("new")), :keep("story")]).changed()
    == ["index", "new", "story"]
  expect base.revised([:keep("index"), :keep("story"), :whole(chapter("new"))]).changed() == ["new"]
}
