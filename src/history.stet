// The layouts that a book's passes have ended with, which show when it's going round in circles.
import shared_state { Table, Visitor }
import ./layout { Layout }
import ./shapes { break_sha256, fingerprint, fingerprint_of, have_same_shapes, shape, shape_at }

// The passes repeat every `period`, and these chapters change along the way.
pub data Cycle { period: Int, chapters: List<Size> }

pub type History {
  // The layout that the book began with, and then the one that each recorded pass ended with.
  pub readonly layouts: ProofOnly<List<Layout>>,

  // A slow book may take any number of passes, so only a hash of each layout is kept.
  pass_of_layout: Table<[u8; 32], Int> = Table(),
  last_changed: List<Int>,  // For each chapter, the latest pass that changed its shape.
}
  claim every pass in 1..@layouts.size {
    fingerprint_of(@layouts[pass]) is some(key) and @pass_of_layout.get(key) == pass
  }
  claim every key: [u8; 32] {
    if @pass_of_layout.get(key) is some(pass) {
      1 <= pass < @layouts.size and fingerprint_of(@layouts[pass]) == key
    }
  }
  claim every layout in @layouts { layout.settings.size == @last_changed.size }

pub fn History.new(first: Layout) -> History {
  claim result.layouts == [first] and result.leads_to(first)

  History { layouts: proof_only([first]), last_changed: List.filled(first.chapter_count(), 0) }
}

pub fn History.visit_tables(edit self, edit visitor: Visitor) {
  @pass_of_layout.visit(edit visitor)
}

// Call this when a chapter's new setting has turned `was` into `now`. Its shape was `before`.
pub fn History.record_turn(
  edit self,
  pass: Int,
  chapter: Size,
  before: [Int],
  was: ProofOnly<Layout>,
  now: Layout,
) {
  proved require pass == @layouts.size and pass >= 1 and @leads_to(was)
  proved require was.settings.size == now.settings.size and every other in 0..now.settings.size {
    other == chapter or shape_at(now, other) == shape_at(was, other)
  }

  // A chapter has just one turn in a pass.
  proved require shape_at(@layouts[pass - 1], chapter) == before
    and shape_at(was, chapter) == before
  claim @layouts == old @layouts and @leads_to(now)

  if before != shape(now, chapter) { @last_changed[chapter] = pass }
}

// Call this when a pass ends without settling. The shapes that one pass ends with decide all of the
// next, so once they repeat, they always will.
pub fn History.record_pass(edit self, pass: Int, layout: Layout) -> Cycle? {
  proved require pass == @layouts.size and pass >= 1 and @leads_to(layout)
  claim match result {
    some(cycle) => is_cycle(cycle, @layouts, layout) and @layouts == old @layouts
    none => is_new(old @layouts, layout) and @layouts == old @layouts + [layout]
  }

  claim @leads_to(layout)

  key = fingerprint(layout)
  prove every other in @layouts {
    if fingerprint_of(other) == key {
      have_same_shapes(other, layout) or break_sha256(other, layout)
    } else {
      not have_same_shapes(other, layout)
    }
  } by {
    shapes.fingerprints_tell_layouts_apart(other, layout)
  }

  earlier = @pass_of_layout.get(key) else {
    @pass_of_layout.put(key, pass)
    @layouts = proof_only(@layouts + [layout])
    return none
  }

  var chapters = List<Size>()
  for chapter, changed in @last_changed {
    invariant chapters == changing(chapter, @layouts, earlier, layout)

    prove (changed > earlier) == changes(chapter, @layouts, earlier, layout)
    if changed > earlier { chapters.push(chapter) }
  }

  Cycle { period: pass - earlier, chapters }
}

// ## What the claims mean

// Whether no pass has ended with this layout before.
pub spec fn is_new(layouts: [Layout], latest: Layout) -> Bool {
  every pass in 1..layouts.size { not have_same_shapes(layouts[pass], latest) }
}

// The layout is as it was a period ago, and exactly the chapters that changed in between are named.
pub spec fn is_cycle(cycle: Cycle, layouts: [Layout], latest: Layout) -> Bool {
  opaque
  earlier = layouts.size - cycle.period
  1 <= earlier < layouts.size
    and (have_same_shapes(layouts[earlier], latest) or break_sha256(layouts[earlier], latest))
    and cycle.chapters == changing(latest.settings.size, layouts, earlier, latest)
}

// Those of the first `count` chapters that change, in order.
pub spec fn changing(count: Int, layouts: [Layout], since: Int, latest: Layout) -> [Int] {
  range_list(0, count).filter(chapter => changes(chapter, layouts, since, latest))
}

// Whether any pass, from `since` on, left the chapter with another shape than its latest.
pub spec fn changes(chapter: Int, layouts: [Layout], since: Int, latest: Layout) -> Bool {
  any pass, layout in layouts {
    pass >= since and shape_at(layout, chapter) != shape_at(latest, chapter)
  }
}

// Whether every turn on the way to this layout has been recorded.
pub spec fn History.leads_to(self, latest: Layout) -> Bool {
  opaque
  latest.settings.size == @last_changed.size and every chapter, changed in @last_changed {
    0 <= changed <= @layouts.size
      and not changes(chapter, @layouts, changed, latest)
      and (changed == 0 or shape_at(@layouts[changed - 1], chapter) != shape_at(latest, chapter))
  }
}
