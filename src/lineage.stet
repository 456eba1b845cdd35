// What a revision takes over from those before it. Its *base* is the latest revision that finished.
// Of the revisions since then, only which chapters they kept is remembered.
import ./layout { Basis, Layout, Length, Outline, Setting }
import ./manuscript { Manuscript, by_name, have_same_text, is_by_name }
import ./protocol { Chapter, Entry, Name }

// A chapter of the base.
data Printed {
  chapter: ProofOnly<Chapter>,
  basis: Basis,
  length: Length,  // The pages that it takes, with any blank ones.
  filled: Length,
  pages: Map<Text, Int>,  // Only of the passages that the base cites.
}

pub type Lineage {
  pub readonly revision: Int,
  pub readonly base: Int?,
  printed: Frozen<Map<Name, Printed>>,
  unedited: Set<Name>,  // The base's chapters that every revision since has kept.
}

// That of a book that has just been submitted.
pub fn Lineage.new(revision: Int) -> Lineage {
  claim result.revision == revision and result.base is none
  claim every name: Name {
    not result.has_in_base(name) and not result.is_unedited(name)
  }

  Lineage { revision, base: none, printed: Frozen.of(Map()), unedited: Set() }
}

// Makes this revision the base of those to come. It has to have finished, with this layout.
pub fn Lineage.rebased(self, manuscript: Manuscript, layout: Layout) -> Lineage {
  claim result.revision == @revision and result.base == @revision
  claim result.has_as_base(manuscript, layout) and result.fits(manuscript)
  claim every name: Name { result.is_unedited(name) == result.has_in_base(name) }

  var printed = Map<Name, Printed>(), unedited = Set<Name>()
  for at, chapter in manuscript.chapters {
    invariant are_printed(printed, manuscript.chapters[..at], layout)

    setting = layout.settled_setting(at)
    pages = by_name(chapter.passages, setting.pages)
    printed[chapter.name] = Printed {
      chapter: proof_only(chapter),
      basis: setting.basis,
      length: layout.lengths[at],
      filled: setting.length,
      pages,
    }

    unedited.add(chapter.name)
  }

  Lineage { revision: @revision, base: @revision, printed: Frozen.of(printed), unedited }
}

// That of the next revision, which has these chapters.
pub fn Lineage.next(self, entries: [Entry]) -> Lineage {
  claim result.revision == @revision + 1 and result.has_same_base(self)
  claim every name: Name {
    result.is_unedited(name) == (@is_unedited(name) and entries.has(:keep(name)))
  }

  var unedited = Set<Name>()
  for entry in entries {
    if entry is :keep(name) and @unedited.has(name) { unedited.add(name) }
  }

  Lineage { revision: @revision + 1, base: @base, printed: @printed, unedited }
}

// What this revision's pagination starts from.
pub fn Lineage.outlines(self, manuscript: Manuscript) -> List<Outline> {
  claim @are_outlines_for(manuscript, result)

  List.filled_by(manuscript.chapters.size, at => {
    @outline(manuscript.chapters[at], manuscript.outlines[at])
  })
}

fn Lineage.outline(self, chapter: Chapter, submitted: Outline) -> Outline {
  claim result.citations == submitted.citations
    and result.reserved_pages == submitted.reserved_pages
  claim @is_outline_for(chapter, submitted, result)

  printed = @printed.get(chapter.name) else return submitted
  Outline {
    citations: submitted.citations,
    estimated_length: printed.length,
    reserved_pages: submitted.reserved_pages,
    estimated_offsets: chapter.passages.map(name => printed.offset_of(name)),
    inherited: if @unedited.has(chapter.name) { printed.setting_for(chapter) } else { none },
  }
}

fn Printed.offset_of(self, passage: Name) -> Int? { try @pages.get(passage) - @basis.start }

// Returns none if a passage has come to be cited, since only a worker can say where it is.
fn Printed.setting_for(self, chapter: Chapter) -> Frozen<Setting>? {
  claim (result is not none) == every name in chapter.passages { @pages.has(name) }
  claim if result is some(setting) { @is_set_as(chapter, setting.value) }

  var pages = List<Int>()
  for name in chapter.passages { pages.push(try @pages.get(name)) }
  Frozen.of(Setting { basis: @basis, length: @filled, pages })
}

// The chapters to proofread again, once this revision has finished with this layout.
pub fn Lineage.changed(self, manuscript: Manuscript, layout: Layout) -> List<Name> {
  claim @are_changed(result, manuscript, layout, manuscript.chapters.size)

  var names = List<Name>()
  for at, chapter in manuscript.chapters {
    invariant @are_changed(names, manuscript, layout, at)

    is_as_in_base = @unedited.has(chapter.name)
      and @printed.get(chapter.name) is some(printed)
      and printed.basis == layout.settled_setting(at).basis
    if not is_as_in_base { names.push(chapter.name) }
  }

  names
}

// ## What the claims mean

pub spec fn Lineage.is_unedited(self, name: Name) -> Bool { @unedited.has(name) }

pub spec fn Lineage.has_in_base(self, name: Name) -> Bool { @printed.has(name) }

pub spec fn Lineage.has_same_base(self, other: Lineage) -> Bool {
  @base == other.base and identical(@printed, other.printed)
}

// Whether the base has just these chapters, as they're set in this layout.
pub spec fn Lineage.has_as_base(self, manuscript: Manuscript, layout: Layout) -> Bool {
  are_printed(@printed.value, manuscript.chapters, layout)
}

spec fn are_printed(printed: Map<Name, Printed>, chapters: [Chapter], layout: Layout) -> Bool {
  every name, _ in printed {
    any chapter in chapters { chapter.name == name }
  }
    and every at, chapter in chapters {
      printed.get(chapter.name) is some(entry)
        and layout.settings.get(at) is some(some(setting))
        and have_same_text(entry.chapter, chapter)
        and entry.basis == setting.basis
        and layout.lengths.get(at) == entry.length
        and entry.filled == setting.length
        and is_by_name(entry.pages, chapter.passages, setting.pages)
    }
}

// Whether each unedited chapter has the source and the citations that the base set it from.
pub spec fn Lineage.fits(self, manuscript: Manuscript) -> Bool {
  every chapter in manuscript.chapters {
    not @unedited.has(chapter.name)
      or (@printed.get(chapter.name) is some(printed) and have_same_text(printed.chapter, chapter))
  }
}

// Whether these are the names of just those of the first `count` chapters that have changed, in
// order.
pub spec fn Lineage.are_changed(
  self,
  names: [Name],
  manuscript: Manuscript,
  layout: Layout,
  count: Int,
) -> Bool {
  changed = range_list(0, count).filter(at => @has_changed(at, manuscript, layout))
  names.size == changed.size
    and every index, name in names { manuscript.chapters.get(changed[index])?.name == name }
}

spec fn Lineage.has_changed(self, at: Int, manuscript: Manuscript, layout: Layout) -> Bool {
  chapter = manuscript.chapters.get(at) else return false
  printed = @printed.get(chapter.name) else return true
  some(some(setting)) = layout.settings.get(at) else return true
  not @is_unedited(chapter.name)
    or setting.basis.start != printed.basis.start
    or setting.basis.references != printed.basis.references
}

pub spec fn Lineage.are_outlines_for(self, manuscript: Manuscript, outlines: [Outline]) -> Bool {
  outlines.size == manuscript.chapters.size and every at, outline in outlines {
    outline.citations == manuscript.outlines[at].citations
      and outline.reserved_pages == manuscript.chapters[at].reserved_pages
      and @is_outline_for(manuscript.chapters[at], manuscript.outlines[at], outline)
  }
}

spec fn Lineage.is_outline_for(
  self,
  chapter: Chapter,
  submitted: Outline,
  outline: Outline,
) -> Bool {
  opaque
  printed = @printed.get(chapter.name) else return outline == submitted
  outline.estimated_length == printed.length
    and outline.estimated_offsets.size == chapter.passages.size
    and every at, name in chapter.passages {
      match printed.pages.get(name) {
        some(page) =>
          outline.estimated_offsets[at] is some(offset) and offset == page - printed.basis.start
        none => outline.estimated_offsets[at] is none
      }
    }
    and (outline.inherited is not none)
      == (@unedited.has(chapter.name)
        and every name in chapter.passages { printed.pages.has(name) })
    and (outline.inherited is not some(setting) or printed.is_set_as(chapter, setting.value))
}

spec fn Printed.is_set_as(self, chapter: Chapter, setting: Setting) -> Bool {
  setting.basis == @basis
    and setting.length == @filled
    and setting.pages.size == chapter.passages.size
    and every at, name in chapter.passages { @pages.get(name) == setting.pages[at] }
}
