// What the scripts use to start the built server and talk to it.
import exec
import json { Json }
import net
import settings
import server/listener

pub const max_request_size = 16 << 20

pub data Chapter {
  name: Text,
  source: Text,
  passages: List<Text>,
  cites: List<Text>,
  reserved_pages: Int? = none,
}

pub data Book { book: Text, chapters: List<Chapter> }
pub data Report { job: Int, length: Int, passages: Map<Text, Int> }
pub data GiveUp { job: Int, reason: Text }
pub data Revision { book: Text, revision: Int, first_page: Int, chapters: List<json.RawJson> }
pub type Request = submit(Book) | revise(Revision) | next | report(Report) | give_up(GiveUp)
pub Request is Json { tag = :member("type") }

pub data Job is Json {
  job: Int,
  book: Text,
  start: Int,
  references: Map<Text, Int?>,
  passages: List<Text>,
}

data Keep is Json { keep: Text }
Chapter is Json

// These two are the entries of a revision.
pub fn Chapter.kept(self) -> json.RawJson {
  json.decode<json.RawJson>(json.encode(Keep { keep: @name }))
}

pub fn Chapter.whole(self) -> json.RawJson { json.decode<json.RawJson>(json.encode(self)) }

pub fn call(edit connection: listener.Connection, request: Str) -> json.Doc {
  send(edit connection, request)
  receive(edit connection)
}

pub fn send(edit connection: listener.Connection, request: Str) {
  connection.send(concat([u32(request.size).be_bytes(), request]))
}

pub fn receive(edit connection: listener.Connection) -> json.Doc {
  size = connection.read_exact(4).be32(0) else panic("four bytes were read")
  json.parse(connection.read_exact(size))
}

// A script runs with the program's path in PROGRAM and a free port in PORT.
pub fn with_server<E>(start: exec.Start, script: fn(net.Port) fails E) {
  program = Env.get("PROGRAM") else panic("PROGRAM isn't set")
  port = settings.port("PORT") else panic("PORT isn't set")
  command = exec.any_program(program, ["--listen", "127.0.0.1:{port}"])
  :started(server) = exec.start(command, exec.Start { ..start, output: :pipe, error: :inherit })
    else panic("the server didn't start")
  if Exec.stream(server, :output)?.next() is none { panic("the server didn't start") }

  script(port)

  if exec.stop(server, :term, 10s) is not :exited(0) { panic("the server didn't stop cleanly") }
}
