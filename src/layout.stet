// Where each chapter and each cited passage of one book stands now. Chapters and passages go by
// position here. Only `Layout.enter` can change a layout, and it refuses an outdated setting.

pub const max_length = 100_000

pub type Length = Int where 0 <= it <= max_length
pub type ReservedPages = Int where 1 <= it <= max_length

// A cited passage: its chapter, and its position among that chapter's cited passages.
pub data Passage { chapter: Size, index: Size }

// What's known of a chapter before its first pass.
pub data Outline {
  citations: List<Passage> = [],
  estimated_length: Length? = none,

  // The chapter takes this many pages of the book, however many of them it fills.
  reserved_pages: ReservedPages? = none,

  // How far into the chapter each cited passage is taken to lie until it's set, if that's known.
  estimated_offsets: List<Int?> = [],

  // A setting from an earlier revision, which serves for as long as its page numbers hold.
  inherited: Frozen<Setting>? = none,
}

// The page numbers that a chapter is typeset with. `references` has the page of each passage that
// it cites, or none for one that has no page yet.
pub data Basis { start: Int, references: List<Int?> }

// A chapter as a worker typeset it. `length` counts the pages that it filled, whatever is reserved.
// `pages` has the page that each of its cited passages landed on.
pub data Setting { basis: Basis, length: Length, pages: List<Int> }

pub type Layout {
  pub readonly first_page: Int,
  pub readonly outlines: Frozen<List<Outline>>,
  pub readonly settings: List<Frozen<Setting>?>,
  pub readonly lengths: List<Length>,  // The pages that each chapter takes of the book.
  pub readonly starts: List<Int>,
}
  claim @settings.size == @outlines.size
    and @lengths.size == @outlines.size
    and @starts.size == @outlines.size
  claim every chapter in 0..@settings.size {
    @lengths[chapter]
      == (@outlines[chapter].reserved_pages
        else @settings[chapter]?.length
        else @outlines[chapter].estimated_length
        else 0)
  }
  claim are_starts(@starts, @first_page, @lengths)

// Each chapter starts right after the one before it.
spec fn are_starts(starts: [Int], first_page: Int, lengths: [Length]) -> Bool {
  starts.size == lengths.size and every chapter in 0..starts.size {
    starts[chapter]
      == if chapter == 0 { first_page } else { starts[chapter - 1] + lengths[chapter - 1] }
  }
}

fn starts_of(first_page: Int, lengths: [Length]) -> List<Int> {
  claim are_starts(result, first_page, lengths)

  var starts = List<Int>(), page = first_page
  for length in lengths {
    starts.push(page)
    page += length
  }

  starts
}

// With no reservation, an estimate or 0 stands in until the chapter is set.
fn Outline.pages_taken(self, setting: Frozen<Setting>?) -> Length {
  @reserved_pages else setting?.length else @estimated_length else 0
}

pub fn Layout.new(first_page: Int, take outlines: List<Outline>) -> Layout {
  lengths: List<Length> = outlines.map(outline => outline.pages_taken(outline.inherited))
  Layout {
    first_page,
    settings: outlines.map(outline => outline.inherited),
    starts: starts_of(first_page, lengths),
    lengths,
    outlines: Frozen.of(outlines),
  }
}

pub fn Layout.chapter_count(self) -> Size { @outlines.size }

// Whether the chapter's length is more than a placeholder, so that later starts are worth using.
pub fn Layout.has_length_to_go_by(self, chapter: Size) -> Bool {
  outline = @outlines[chapter]
  @settings[chapter] is not none
    or outline.reserved_pages is not none
    or outline.estimated_length is not none
}

pub fn Layout.cites_earlier_unplaced_passage(self, chapter: Size) -> Bool {
  @outlines[chapter].citations.any(passage => {
    passage.chapter < chapter and @settings[passage.chapter] is none and @page_of(passage) is none
  })
}

// A passage moves with its chapter, until that chapter is set again.
fn Layout.page_of(self, passage: Passage) -> Int? {
  offset = match @settings[passage.chapter] {
    some(setting) => setting.pages[passage.index] - setting.basis.start
    none => try try @outlines[passage.chapter].estimated_offsets.get(passage.index)
  }

  @starts[passage.chapter] + offset
}

// The page numbers that a chapter would have to be typeset with now.
pub fn Layout.basis(self, chapter: Size) -> Basis {
  claim @is_up_to_date(chapter, result)

  Basis {
    start: @starts[chapter],
    references: @outlines[chapter].citations.map(passage => @page_of(passage)),
  }
}

// Lets a setting into the layout, unless it's outdated. Returns whether it did.
pub fn Layout.enter(edit self, chapter: Size, take setting: Frozen<Setting>) -> Bool {
  // **Rule 1.** A setting enters exactly when its starting page and references are the current
  // ones.
  claim result == (old self).is_up_to_date(chapter, (old setting).basis)
  claim if not result { identical(self, old self) }

  // It takes the place of that chapter's setting, and of no other.
  claim @outlines == old @outlines and @first_page == old @first_page
  claim if result {
    every other in 0..@settings.size {
      @settings[other] == if other == chapter { old setting } else { (old @settings)[other] }
    }
  }

  if setting.basis != @basis(chapter) { return false }
  length = @outlines[chapter].pages_taken(setting)
  if length != @lengths[chapter] {
    @lengths[chapter] = length
    @starts = starts_of(@first_page, @lengths)
  }

  @settings[chapter] = setting
  true
}

// Whether a chapter has been set, and with the page numbers that hold now.
pub fn Layout.agrees(self, chapter: Size) -> Bool {
  claim result == (@settings[chapter] is some(setting) and @is_up_to_date(chapter, setting.basis))

  @settings[chapter] is some(setting) and setting.basis == @basis(chapter)
}

pub fn Layout.is_settled(self) -> Bool {
  // **Rule 2.** A book has settled exactly when its page numbers add up.
  claim result == @adds_up()

  proof printed_starts_are_current(self, @settings.size)
  for chapter in 0..@chapter_count() {
    if not @agrees(chapter) { return false }
  }

  true
}

// The first chapter that fills more pages than it has reserved.
pub fn Layout.first_overrun(self) -> Size? {
  claim match result {
    some(chapter) => @is_first_overrun(chapter)
    none => every chapter in 0..@settings.size { not @overruns(chapter) }
  }

  for chapter, entry in @settings {
    if entry is some(setting) and setting.length > @lengths[chapter] { return chapter }
  }

  none
}

// The book has to have settled, whether it then finished or overran.
pub fn Layout.settled_setting(self, chapter: Size) -> Frozen<Setting> {
  @settings[chapter] else panic("a settled book has every chapter set")
}

// ## What the claims mean

pub spec fn Layout.is_up_to_date(self, chapter: Size, basis: Basis) -> Bool {
  outline = @outlines.get(chapter) else return false
  @starts.get(chapter) == basis.start
    and basis.references.size == outline.citations.size
    and every at in 0..outline.citations.size {
      basis.references[at] == @current_page(outline.citations[at])
    }
}

pub spec fn Layout.current_page(self, passage: Passage) -> Int? {
  start = try @starts.get(passage.chapter)
  match try @settings.get(passage.chapter) {
    some(setting) => try setting.pages.get(passage.index) + (start - setting.basis.start)
    none =>
      start + try try (try @outlines.get(passage.chapter)).estimated_offsets.get(passage.index)
  }
}

// This is what a reader would check, with only the typeset chapters in hand: no page number is
// skipped or used twice, and each reference leads to the page that its passage is printed on.
pub spec fn Layout.is_right_in_print(self) -> Bool {
  @adds_up() and every chapter in 0..@settings.size { not @overruns(chapter) }
}

pub spec fn Layout.is_first_overrun(self, chapter: Int) -> Bool {
  @overruns(chapter) and every earlier in 0..chapter { not @overruns(earlier) }
}

pub spec fn Layout.overruns(self, chapter: Int) -> Bool {
  @settings.get(chapter) is some(some(setting))
    and @outlines.get(chapter)?.reserved_pages is some(reserved)
    and setting.length > reserved
}

// Whether the page numbers are right, supposing that each chapter fits what it has reserved.
pub spec fn Layout.adds_up(self) -> Bool {
  every chapter in 0..@settings.size { @follows_on(chapter) and @cites_rightly(chapter) }
}

spec fn Layout.follows_on(self, chapter: Int) -> Bool {
  some(some(setting)) = @settings.get(chapter) else return false
  if chapter == 0 { return setting.basis.start == @first_page }
  some(some(previous)) = @settings.get(chapter - 1) else return false
  setting.basis.start
    == previous.basis.start + (@outlines.get(chapter - 1)?.reserved_pages else previous.length)
}

spec fn Layout.cites_rightly(self, chapter: Int) -> Bool {
  some(some(setting)) = @settings.get(chapter) else return false
  outline = @outlines.get(chapter) else return false
  setting.basis.references.size == outline.citations.size
    and every at in 0..outline.citations.size {
      passage = outline.citations[at]
      @settings.get(passage.chapter) is some(some(cited))
        and cited.pages.get(passage.index) is some(page)
        and setting.basis.references[at] == page
    }
}

// If the chapters follow on in print, each of the first `count` was set at its current start.
proof fn printed_starts_are_current(layout: Layout, count: Int) {
  require 0 <= count <= layout.settings.size
  claim if layout.adds_up() {
    every chapter in 0..count {
      layout.settings[chapter] is some(setting) and setting.basis.start == layout.starts[chapter]
    }
  }

  if count > 0 { printed_starts_are_current(layout, count - 1) }
}
