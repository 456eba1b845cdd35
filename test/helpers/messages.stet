// The messages that the scripts send and read. They aren't the server's own types, so that a slip
// in those shows.
import json { Json }

pub const max_request_size = 16 << 20

// ## Requests

pub type Request =
  | submit(Book)
  | revise(Revision)
  | status(BookName)
  | wait(BookName)
  | list
  | remove(BookName)
  | next
  | report(Report)
  | give_up(GiveUp)

pub Request is Json { tag = :member("type") }

pub data Book { book: Text, chapters: List<Chapter> }
pub data Revision { book: Text, revision: Int, first_page: Int, chapters: List<json.RawJson> }
pub data BookName { book: Text }
pub data Report { job: Int, length: Int, passages: Map<Text, Int> }
pub data GiveUp { job: Int, reason: Text }

pub data Chapter is Json {
  name: Text,
  source: Text,
  passages: List<Text>,
  cites: List<Text>,
  estimated_length: Int? = none,
  reserved_pages: Int? = none,
}

pub fn chapter(
  name: Str,
  source_size: Size = 0,
  passages: [Text] = [],
  cites: [Text] = [],
) -> Chapter {
  Chapter { name, source: "x".repeat(source_size), passages: copy passages, cites: copy cites }
}

data Keep is Json { keep: Text }

// These two are the entries of a revision.
pub fn Chapter.kept(self) -> json.RawJson {
  json.decode<json.RawJson>(json.encode(Keep { keep: @name }))
}

pub fn Chapter.whole(self) -> json.RawJson { json.decode<json.RawJson>(json.encode(self)) }

// ## Replies

pub data Job is Json {
  job: Int,
  book: Text,
  start: Int,
  references: Map<Text, Int?>,
  passages: List<Text>,
}

// A reply's type, or a refusal's reason.
pub fn gist(reply: json.Doc) -> Text {
  kind = reply.at("type").text()
  if kind == "refused" { reply.at("reason").text() } else { kind }
}

pub fn check_is(reply: json.Doc, expected: Str) {
  if gist(reply) != expected { panic("expected {expected}, but got {gist(reply)}") }
}
