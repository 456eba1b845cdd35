// The layouts that a book's passes have ended with, which show when it's going round in circles.
import shared_state { Table, Visitor }
import ./layout { Layout, Setting }
import ./shapes { fingerprint, shape }

// The passes repeat every `period`, and these chapters change along the way.
pub data Cycle { period: Int, chapters: List<Size> }

pub type History {
  // A slow book may take any number of passes, so only a hash of each layout is kept.
  pass_of_layout: Table<[u8; 32], Int> = Table(),
  last_changed: List<Int>,  // For each chapter, the latest pass that changed its shape.
}

pub fn History.new(chapter_count: Size) -> History {
  History { last_changed: List.filled(chapter_count, 0) }
}

pub fn History.visit_tables(edit self, edit visitor: Visitor) {
  @pass_of_layout.visit(edit visitor)
}

// Call this when `after` has replaced `before` as a chapter's setting.
pub fn History.record_turn(
  edit self,
  pass: Int,
  chapter: Size,
  before: Frozen<Setting>?,
  after: Frozen<Setting>,
) {
  if before.map(shape) != shape(after) { @last_changed[chapter] = pass }
}

// Call this when a pass ends without settling. The shapes that one pass ends with decide all of the
// next, so once they repeat, they always will.
pub fn History.record_pass(edit self, pass: Int, layout: Layout) -> Cycle? {
  key = fingerprint(layout)
  earlier = @pass_of_layout.get(key) else {
    @pass_of_layout.put(key, pass)
    return none
  }

  var chapters = List<Size>()
  for chapter, changed in @last_changed {
    if changed > earlier { chapters.push(chapter) }
  }

  Cycle { period: pass - earlier, chapters }
}
