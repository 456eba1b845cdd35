// What the scripts use to talk to the built server.
import json { Json }
import net
import server/listener

pub const max_request_size = 16 << 20

pub data Chapter {
  name: Text,
  source: Text,
  passages: List<Text>,
  cites: List<Text>,
  estimated_length: Int? = none,
  reserved_pages: Int? = none,
}

pub data Book { book: Text, chapters: List<Chapter> }
pub data Report { job: Int, length: Int, passages: Map<Text, Int> }
pub data GiveUp { job: Int, reason: Text }
pub data Revision { book: Text, revision: Int, first_page: Int, chapters: List<json.RawJson> }
pub type Request = submit(Book) | revise(Revision) | next | report(Report) | give_up(GiveUp)
pub Request is Json { tag = :member("type") }

pub data Job is Json {
  job: Int,
  book: Text,
  start: Int,
  references: Map<Text, Int?>,
  passages: List<Text>,
}

data Keep is Json { keep: Text }
Chapter is Json

pub fn chapter(
  name: Str,
  source_size: Size = 0,
  passages: [Text] = [],
  cites: [Text] = [],
) -> Chapter {
  Chapter { name, source: "x".repeat(source_size), passages: copy passages, cites: copy cites }
}

// These two are the entries of a revision.
pub fn Chapter.kept(self) -> json.RawJson {
  json.decode<json.RawJson>(json.encode(Keep { keep: @name }))
}

pub fn Chapter.whole(self) -> json.RawJson { json.decode<json.RawJson>(json.encode(self)) }

pub fn call(edit connection: listener.Connection, request: Str) -> json.Doc {
  send(edit connection, request)
  receive(edit connection)
}

// For a client that has just one request under way at a time.
pub fn ask(socket: net.Conn, request: Str) -> json.Doc {
  var connection = listener.wrap_outgoing(socket.id(), 60s)
  call(edit connection, request)
}

// A reply's type, or a refusal's reason.
pub fn gist(reply: json.Doc) -> Text {
  kind = reply.at("type").text()
  if kind == "refused" { reply.at("reason").text() } else { kind }
}

pub fn check_is(reply: json.Doc, expected: Str) {
  if gist(reply) != expected { panic("expected {expected}, but got {gist(reply)}") }
}

pub fn take_job(worker: net.Conn) -> Job {
  ask(worker, json.encode(Request.next)).root().decode<Job>()
}

pub fn report(worker: net.Conn, job: Job, length: Int) -> json.Doc {
  passages = Map.of(job.passages, name => (name, job.start))
  ask(worker, json.encode(Request.report(Report { job: job.job, length, passages })))
}

pub fn remove(edit editor: listener.Connection, book: Str) {
  check_is(call(edit editor, `{"type":"remove","book":"` + book + `"}`), "removed")
}

pub fn send(edit connection: listener.Connection, request: Str) {
  connection.send(concat([u32(request.size).be_bytes(), request]))
}

pub fn receive(edit connection: listener.Connection) -> json.Doc {
  size = connection.read_exact(4).be32(0) else panic("four bytes were read")
  json.parse(connection.read_exact(size))
}

// Returns false if the server is full.
pub fn submit(edit editor: listener.Connection, book: Str, chapters: List<Chapter>) -> Bool {
  reply = call(edit editor, json.encode(Request.submit(Book { book, chapters })))
  if reply.at("type").text() == "submitted" { return true }
  if reply.at("reason").text() != "full" { panic("{book} is a bad book") }
  false
}

fn do_a_job(edit worker: listener.Connection) {
  order = call(edit worker, json.encode(Request.next))
  if order.at("type").text() != "job" { panic("a book is waiting, but its job wasn't sent") }
  job = order.root().decode<Job>()
  passages = Map.of(job.passages, name => (name, job.start))
  report = Report { job: job.job, length: 1, passages }
  if call(edit worker, json.encode(Request.report(report))).at("type").text() != "received" {
    panic("a report for {job.book} wasn't received")
  }
}

pub fn status(edit editor: listener.Connection, book: Str) -> json.Doc {
  call(edit editor, `{"type":"status","book":"` + book + `"}`)
}

pub fn finish(edit connection: listener.Connection, book: Str) {
  loop {
    match status(edit connection, book).at("type").text() {
      "finished" => return
      "working" => do_a_job(edit connection)
      else => panic("{book} didn't finish")
    }
  }
}

// Submits and finishes books named 0, 1 and so on, until one is refused. Returns how many it took.
pub fn fill(edit editor: listener.Connection, source_size: Size, most: Int = 1_000) -> Int {
  for count in 0..most {
    if not submit(edit editor, "{count}", [chapter("thick", source_size)]) { return count }
    finish(edit editor, "{count}")
  }

  most
}
