// Estimates how many bytes things take. room.stet decides by these what there's memory for. The
// figures are round allowances, not exact sizes, and changing one changes which books are `full`.
import ./book { Book }
import ./manuscript { Manuscript }
import ./protocol { Chapter, Entry, Name, max_name_size, max_reason_size, max_request_size }

// ## Messages

// The listener reserves three times a request's size, for its bytes and what's made of them.
pub const for_largest_request = 3 * max_request_size

// A reply is held as values, as JSON and as a frame, which together get this many times its size.
const reply_copies = 4

const page_size = 32   // In JSON, a page number and the punctuation around its name.
const entry_size = 64  // An entry of `trouble` or `overruns`, apart from its texts.

// The longest detail is a `bad_report`'s, with a name and a page in it. A `bad_message`'s never
// quotes the message.
const refusal_size = 270
const per_trouble_entry = reply_copies * (max_name_size + refusal_size + entry_size)

pub fn for_job(chapter: Chapter) -> Int {
  for_reply(chapter.cites, chapter.source) + for_reply(chapter.passages)
}

pub fn for_status(book: Book) -> Int {
  match book.pagination.verdict {
    none => per_trouble_entry * book.troubles.size()
    some(:finished) => for_final_pages(book.manuscript.value)
    some(:overrun(_)) =>
      book.manuscript.chapters.sum(chapter => reply_copies * (chapter.name.size + entry_size))
    some(:flipping(_) | :failed(_, _)) => 0
  }
}

// The most that any one of a book's jobs, or its status, can ever take.
pub fn for_any_reply(manuscript: Manuscript) -> Int {
  largest_job = manuscript.chapters.map(for_job).max() else 0
  all_in_trouble = per_trouble_entry * manuscript.chapters.size
  max(largest_job, max(all_in_trouble, for_final_pages(manuscript)))
}

// A chapter's name may be there twice, since it may be in `changed`.
fn for_final_pages(manuscript: Manuscript) -> Int {
  manuscript.chapters.sum(chapter => {
    for_reply(chapter.passages) + 2 * reply_copies * (chapter.name.size + page_size)
  })
}

fn for_reply(names: [Name], text: Str = "") -> Int {
  reply_copies * (size_in_json(text) + names.sum(name => size_in_json(name) + page_size))
}

// An escape takes two bytes, or six for an unusual control character.
fn size_in_json(text: Str) -> Int {
  escaped = text.bytes.count(byte => byte < ' ' or byte == '"' or byte == '\\')
  if escaped == 0 { return text.size }
  text.size + escaped + 4 * text.bytes.count(byte => byte < ' ' and byte is not '\t' | '\n' | '\r')
}

// ## Books in progress

// Its page, and its passage's, in the layout and in a job or a held result.
const per_citation = 64

// 512 are for its setting and its job or held result, and 128 for its entry in the book's trouble.
const per_chapter = 512 + 128 + refusal_size

// The fingerprint of the layout that a pass ended with, and its entry in the history.
pub const per_pass = 64

// A history has no bound, so it's given room for this many passes at a time.
pub const passes_at_a_time = 16

// What a book may need beyond its manuscript, with one `give_up` reason and its next few passes.
pub fn to_finish(manuscript: Manuscript) -> Int {
  per_citation * manuscript.citation_count
    + per_chapter * manuscript.chapters.size
    + max_reason_size
    + per_pass * passes_at_a_time
}

// ## Revisions

const per_inherited_citation = 40  // The page that it printed, and its passage's page and offset.
const per_inherited_chapter = 256  // The setting and the lists that hold those.
const per_checked_name = 100       // Its entries in lists and sets, apart from its bytes.

// What a revision's outlines take for the pages and settings that it has from its base.
pub fn to_inherit(manuscript: Manuscript) -> Int {
  per_inherited_citation * manuscript.citation_count
    + per_inherited_chapter * manuscript.chapters.size
}

// The most that `Book.draft` takes, even if it ends by refusing.
pub fn to_draft(book: Book, entries: [Entry]) -> Int {
  // A finished book becomes the base, which has the final pages by name, as a `finished` reply has.
  // But it has them only as values, with no JSON or frame, so it's allowed half as much.
  base = if book.pagination.verdict is some(:finished) {
    for_final_pages(book.manuscript.value) / 2
  } else {
    0
  }

  base + to_check_entries(book.manuscript.value, entries)
}

fn to_check_entries(current: Manuscript, entries: [Entry]) -> Int {
  var kept = Set<Name>(), total = 0
  for entry in entries {
    match entry {
      :keep(name) => _ = kept.add(name)
      :whole(chapter) => total += to_check(chapter)
    }
  }

  for at, chapter in current.chapters {
    if kept.has(chapter.name) { total += current.memory_to_keep[at] }
  }

  total
}

// A name is in its list and in a set or two, and is then copied. That makes four of a passage's,
// and two of a citation's. A source is only shared.
pub fn to_check(chapter: Chapter) -> Int {
  chapter.passages.sum(name => 4 * name.size + per_checked_name)
    + chapter.cites.sum(name => 2 * name.size + per_checked_name)
}
