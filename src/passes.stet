// What a pass is, for claims to refer to: the work of one plain typesetter, who sets every chapter
// in order. Nothing here knows of jobs or workers, so their number and speed can't matter to it.
import ./answers { Answer, is_all_reported }
import ./layout { Basis, Layout, Passage }

pub spec fn are_same_book(a: Layout, b: Layout) -> Bool {
  a.first_page == b.first_page and a.outlines == b.outlines
}

// Whether these are the layout that a book begins with, and then those that one pass after another
// ended with.
pub spec fn are_passes(layouts: [Layout], answers: [Answer]) -> Bool {
  first = layouts.first() else return false
  every chapter, entry in first.settings { entry == first.outlines[chapter].inherited }
    and every pass in 1..layouts.size {
      are_same_book(first, layouts[pass])
        and is_pass_so_far(layouts[pass - 1], layouts[pass], first.settings.size)
        and is_all_reported(answers, layouts[pass])
    }
}

// Whether `now` can come of `before` by setting the first `count` chapters in order.
pub spec fn is_pass_so_far(before: Layout, now: Layout, count: Int) -> Bool {
  opaque
  are_same_book(before, now) and every chapter, entry in now.settings {
    if chapter < count {
      entry is some(setting) and is_basis_at_turn(setting.basis, chapter, before, now)
    } else {
      entry == before.settings[chapter]
    }
  }
}

// Whether these are the page numbers that a chapter has at its turn in the pass.
pub spec fn is_basis_at_turn(basis: Basis, chapter: Int, before: Layout, now: Layout) -> Bool {
  outline = now.outlines.get(chapter) else return false
  now.starts.get(chapter) == basis.start
    and basis.references.size == outline.citations.size
    and every at, passage in outline.citations {
      basis.references[at] == page_at_turn(passage, chapter, before, now)
    }
}

// Earlier chapters have been set again by then, and the rest have moved as far as this one has.
spec fn page_at_turn(passage: Passage, chapter: Int, before: Layout, now: Layout) -> Int? {
  if passage.chapter < chapter { return now.current_page(passage) }
  shift = try now.starts.get(chapter) - try before.starts.get(chapter)
  try before.current_page(passage) + shift
}

// ## Lemmas

// A pass goes on by one chapter if that chapter gets, or keeps, a setting that's up to date.
pub proof fn turn_extends_pass(before: Layout, was: Layout, now: Layout, turn: Size) {
  require is_pass_so_far(before, was, turn), are_same_book(was, now), turn < was.settings.size
  require now.settings[turn] is some(setting) and was.is_up_to_date(turn, setting.basis)
  require every other in 0..now.settings.size {
    other == turn or now.settings[other] == was.settings[other]
  }

  claim is_pass_so_far(before, now, turn + 1)

  chapters_move_together(was, now, 0, turn)
  if now.settings[turn] is some(setting) {
    turn_has_current_basis(setting.basis, turn, before, was)
  }
}

pub proof fn turn_has_current_basis(basis: Basis, turn: Size, before: Layout, now: Layout) {
  require is_pass_so_far(before, now, turn), now.is_up_to_date(turn, basis)
  claim is_basis_at_turn(basis, turn, before, now)

  chapters_move_together(before, now, turn, now.settings.size - 1)
}

pub proof fn chapters_move_together(a: Layout, b: Layout, first: Int, last: Int) {
  require are_same_book(a, b), 0 <= first <= last < a.settings.size
  require every chapter in first..last { a.lengths[chapter] == b.lengths[chapter] }
  claim every chapter in first..=last {
    b.starts[chapter] - a.starts[chapter] == b.starts[first] - a.starts[first]
  }

  if first < last { chapters_move_together(a, b, first, last - 1) }
}
