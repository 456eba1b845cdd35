// What a revision takes over from those before it. Its *base* is the latest revision that finished.
// Of the revisions since then, only which chapters they kept is remembered.
import ./layout { Basis, Layout, Length, Outline, Setting }
import ./manuscript { Manuscript, by_name }
import ./protocol { Chapter, Entry, Name }

// A chapter of the base. `pages` has only the passages that the base cites.
data Printed { basis: Basis, length: Length, pages: Map<Text, Int> }

pub type Lineage {
  pub readonly revision: Int,
  pub readonly base: Int?,
  printed: Frozen<Map<Name, Printed>>,
  unedited: Set<Name>,  // The base's chapters that every revision since has kept.
}

// That of a book that has just been submitted.
pub fn Lineage.new() -> Lineage {
  Lineage { revision: 1, base: none, printed: Frozen.of(Map()), unedited: Set() }
}

// Makes this revision the base of those to come. It has to have finished, with this layout.
pub fn Lineage.rebased(self, manuscript: Manuscript, layout: Layout) -> Lineage {
  var printed = Map<Name, Printed>(), unedited = Set<Name>()
  for at, chapter in manuscript.chapters {
    setting = layout.final_setting(at)
    pages = by_name(chapter.passages, setting.pages)
    printed[chapter.name] = Printed { basis: setting.basis, length: setting.length, pages }
    unedited.add(chapter.name)
  }

  Lineage { revision: @revision, base: @revision, printed: Frozen.of(printed), unedited }
}

// That of the next revision, which has these chapters.
pub fn Lineage.next(self, entries: [Entry]) -> Lineage {
  var unedited = Set<Name>()
  for entry in entries {
    if entry is :keep(name) and @unedited.has(name) { unedited.add(name) }
  }

  Lineage { revision: @revision + 1, base: @base, printed: @printed, unedited }
}

// What this revision's pagination starts from.
pub fn Lineage.outlines(self, manuscript: Manuscript) -> List<Outline> {
  claim @are_outlines_for(manuscript, result)

  List.filled_by(manuscript.chapters.size, at => {
    @outline(manuscript.chapters[at], manuscript.outlines[at])
  })
}

fn Lineage.outline(self, chapter: Chapter, submitted: Outline) -> Outline {
  claim result.citations == submitted.citations and @is_outline_for(chapter, submitted, result)

  printed = @printed.get(chapter.name) else return submitted
  Outline {
    citations: submitted.citations,
    estimated_length: printed.length,
    estimated_offsets: chapter.passages.map(name => printed.offset_of(name)),
    inherited: if @unedited.has(chapter.name) { printed.setting_for(chapter) } else { none },
  }
}

fn Printed.offset_of(self, passage: Name) -> Int? { try @pages.get(passage) - @basis.start }

// Returns none if a passage has come to be cited, since only a worker can say where it is.
fn Printed.setting_for(self, chapter: Chapter) -> Frozen<Setting>? {
  claim (result is not none) == every name in chapter.passages { @pages.has(name) }
  claim if result is some(setting) { @is_set_as(chapter, setting.value) }

  var pages = List<Int>()
  for name in chapter.passages { pages.push(try @pages.get(name)) }
  Frozen.of(Setting { basis: @basis, length: @length, pages })
}

// The chapters to proofread again, once this revision has finished with this layout.
pub fn Lineage.changed(self, manuscript: Manuscript, layout: Layout) -> List<Name> {
  var names = List<Name>()
  for at, chapter in manuscript.chapters {
    is_as_in_base = @unedited.has(chapter.name)
      and @printed.get(chapter.name) is some(printed)
      and printed.basis == layout.final_setting(at).basis
    if not is_as_in_base { names.push(chapter.name) }
  }

  names
}

// ## What the claims mean

pub spec fn Lineage.are_outlines_for(self, manuscript: Manuscript, outlines: [Outline]) -> Bool {
  outlines.size == manuscript.chapters.size and every at, outline in outlines {
    outline.citations == manuscript.outlines[at].citations
      and @is_outline_for(manuscript.chapters[at], manuscript.outlines[at], outline)
  }
}

spec fn Lineage.is_outline_for(
  self,
  chapter: Chapter,
  submitted: Outline,
  outline: Outline,
) -> Bool {
  opaque
  printed = @printed.get(chapter.name) else return outline == submitted
  outline.estimated_length == printed.length
    and outline.estimated_offsets.size == chapter.passages.size
    and every at, name in chapter.passages {
      match printed.pages.get(name) {
        some(page) =>
          outline.estimated_offsets[at] is some(offset) and offset == page - printed.basis.start
        none => outline.estimated_offsets[at] is none
      }
    }
    and (outline.inherited is not none)
      == (@unedited.has(chapter.name)
        and every name in chapter.passages { printed.pages.has(name) })
    and (outline.inherited is not some(setting) or printed.is_set_as(chapter, setting.value))
}

spec fn Printed.is_set_as(self, chapter: Chapter, setting: Setting) -> Bool {
  setting.basis == @basis
    and setting.length == @length
    and setting.pages.size == chapter.passages.size
    and every at, name in chapter.passages { @pages.get(name) == setting.pages[at] }
}
