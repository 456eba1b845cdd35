// The messages. Each is a JSON object, sent after its size in four bytes, big-endian.
import json { Json }
import ./layout { Length, ReservedPages }

pub const max_request_size = 16 << 20
pub const max_chapters = 1_000
pub const max_name_size = 200
pub const max_reason_size = 10_000  // Of a `give_up`. A longer one is shortened.

// A request that waits is answered after this long anyway, so its client knows that we're alive.
pub const max_wait = 30s

// The name of a book, a chapter or a passage.
pub type Name = Text where 1 <= it.size <= max_name_size

// ## Requests

pub type Request =
  // From editors.
  | submit(Submission)
  | revise(Revision)
  | status(BookName)
  | wait(BookName)
  | list
  | remove(BookName)
  // From workers.
  | next
  | heartbeat(Heartbeat)
  | report(Report)
  | give_up(GiveUp)

pub Request is Json { tag = :member("type") }

pub data Submission { book: Name, first_page: FirstPage = 1, chapters: Chapters }
pub type FirstPage = Int where 1 <= it <= 1_000_000
pub type Chapters = List<Chapter> where 1 <= it.size <= max_chapters

pub data Chapter {
  name: Name,
  source: Frozen<Text>,  // Only the workers give this a meaning. Revisions that keep it share it.
  passages: List<Name> = [],
  cites: List<Name> = [],
  estimated_length: Length?? = none,  // This is the only field that may be sent as null.
  reserved_pages: ReservedPages? = none,
}

pub Chapter is Json { null_is_none = false }

// An estimate that's null is the same as one that's left out.
pub fn Chapter.estimate(self) -> Length? { try @estimated_length }

// The whole of a book's next revision. `revision` is the one that it replaces.
pub data Revision { book: Name, revision: Int, first_page: FirstPage? = none, chapters: Entries }
pub Revision is Json { null_is_none = false }

pub type Entries = List<Entry> where 1 <= it.size <= max_chapters
pub type Entry = keep(Name) | whole(Chapter)

// An entry has no tag, so it's read as whichever fields it has, and those say which kind it is.
// These can't be a Chapter's own, since `keep` mustn't come with any of them, even an empty list.
pub data EntryFields {
  keep: Name? = none,
  name: Name? = none,
  source: Frozen<Text>? = none,
  passages: List<Name>? = none,
  cites: List<Name>? = none,
  estimated_length: Length?? = none,
  reserved_pages: ReservedPages? = none,
}

pub EntryFields is Json { null_is_none = false }

// Neither pattern here has a `..`, so the compiler points out a field that only one record has.
pub Entry is StandIn {
  rejection = "must be a chapter with a name and a source, or have keep alone"

  fn from_stand_in(take fields: EntryFields) -> Entry? {
    if fields.keep is some(keep) {
      return if fields == (EntryFields { keep }) { :keep(keep) } else { none }
    }

    EntryFields { keep: _, name, source, passages, cites, estimated_length, reserved_pages } =
      take fields
    :whole(Chapter {
      name: try name,
      source: try source,
      passages: passages else [],
      cites: cites else [],
      estimated_length,
      reserved_pages,
    })
  }

  fn stand_in(self) -> EntryFields {
    match self {
      :keep(keep) => EntryFields { keep }
      :whole(chapter) => {
        Chapter { name, source, passages, cites, estimated_length, reserved_pages } = chapter
        EntryFields { name, source, passages, cites, estimated_length, reserved_pages }
      }
    }
  }
}

pub data BookName { book: Name }
pub data Heartbeat { job: Int }
pub data Report { job: Int, length: Size, passages: Map<Text, Int> = Map() }
pub data GiveUp { job: Int, reason: Text }

// ## Replies

pub type Reply =
  // To editors.
  | submitted(Submitted)
  | revised(Revised)
  | working(Working)
  | finished(Finished)
  | flipping(Flipping)
  | failed(Failed)
  | books(Books)
  | removed
  // To workers.
  | job(JobOrder)
  | no_job
  | keep_going
  | received
  | stale
  // To either.
  | refused(Refusal)

pub Reply is Json { tag = :member("type") }

// A reply only has a `revision`, and `finished` only has `changed`, from revision 2.
pub fn told_revision(revision: Int) -> Int? {
  if revision > 1 { revision } else { none }
}

pub data Submitted { revision: Int? = none }
pub data Revised { revision: Int, base: Int? }
pub Revised is Json { writes_null = true }

pub data Working {
  pass: Int,
  chapter: Name,
  revision: Int? = none,
  trouble: List<ChapterTrouble> = [],
}

pub Working is Json { omits_defaults = true }

pub data ChapterTrouble { chapter: Name, lost: Int, refusal: Text? }
pub ChapterTrouble is Json { writes_null = true }

pub data Finished {
  passes: Int,
  revision: Int? = none,
  changed: List<Name>? = none,
  chapters: List<ChapterPages>,
}

// Only a chapter with a reservation has `blank`, the pages at its end that it doesn't fill.
pub data ChapterPages {
  name: Name,
  start: Int,
  length: Int,
  blank: Int? = none,
  passages: Map<Text, Int>,
}

pub data Flipping { passes: Int, period: Int, chapters: List<Name>, revision: Int? = none }

pub data Failed {
  chapter: Name,
  reason: Text,
  revision: Int? = none,
  overruns: List<Overrun>? = none,
}

pub data Overrun { chapter: Name, filled: Int, reserved: Int }
pub data Books { books: List<Text> }

pub data JobOrder {
  job: Int,
  book: Name,
  chapter: Name,
  start: Int,
  references: Map<Text, Int?>,
  passages: List<Name>,
  source: Text,
}

pub data Refusal { reason: Reason, detail: Text }

pub type Reason =
  | bad_message
  | bad_book
  | book_exists
  | no_such_book
  | out_of_date
  | not_your_job
  | bad_report
  | full

// ## Frames

// An unknown field is refused, since a misspelled one could otherwise spoil a book unnoticed.
pub fn parse(body: [u8]) -> Request fails Refusal {
  json.decode_strict<Request>(body) catch e { fail Refusal { reason: :bad_message, detail: "{e}" } }
}

pub fn frame(body: [u8]) -> List<u8> { concat([u32(body.size).be_bytes(), body]) }

pub fn Reply.to_frame(self) -> List<u8> { frame(json.encode(self)) }
