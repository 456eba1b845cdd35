// What workers have said about a book, for claims to refer to. The program doesn't store it.
import ./layout { Basis, Layout, Outline, Setting }

// Each answer has the page numbers that its job was handed out with.
pub type Answer =
  | typeset(chapter: Size, setting: Setting)
  | gave_up(chapter: Size, basis: Basis, reason: Text)

pub spec fn was_reported(answers: [Answer], chapter: Int, setting: Setting) -> Bool {
  any answer in answers {
    answer is :typeset(at, reported) and at == chapter and reported == setting
  }
}

// What workers said of the first `count` chapters in earlier revisions.
pub spec fn inherited_answers(outlines: [Outline], count: Int) -> [Answer] {
  decreases max(count, 0)

  last = Size.of(count - 1) else return []
  earlier = inherited_answers(outlines, last)
  setting = outlines.get(last)?.inherited else return earlier
  earlier + [:typeset(last, setting.value)]
}

pub spec fn is_all_reported(answers: [Answer], layout: Layout) -> Bool {
  every chapter, entry in layout.settings {
    if entry is some(setting) { was_reported(answers, chapter, setting.value) }
  }
}

// Whether a worker gave up on the chapter when it had the page numbers that hold in `layout`.
pub spec fn was_given_up(answers: [Answer], layout: Layout, chapter: Size, reason: Str) -> Bool {
  any answer in answers {
    answer is :gave_up(at, basis, why)
      and at == chapter
      and why == reason
      and layout.is_up_to_date(chapter, basis)
  }
}

// Whether any job that's in both lists got the same answer in each.
pub spec fn are_consistent(these: [Answer], those: [Answer]) -> Bool {
  every this in these {
    every that in those {
      if this.job() == that.job() { this == that }
    }
  }
}

spec fn Answer.job(self) -> (Size, Basis) {
  match self {
    :typeset(chapter, setting) => (chapter, setting.basis)
    :gave_up(chapter, basis, _) => (chapter, basis)
  }
}
