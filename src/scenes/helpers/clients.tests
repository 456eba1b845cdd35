// Plays editors and workers. Each connection has a name, and is opened when it's first used.
import json
import server/scenarios { write_bytes }
import /src/protocol { Reply }
import ./replies { is_refusal }
import ./requests

// Generated runs have three clients.
pub type Seat = Int where 0 <= it < 3

// ## Frames

pub fn framed(message: [u8]) -> List<u8> { concat([u32(message.size).be_bytes(), message]) }

// Returns the message in a single frame, or "" if nothing came.
pub fn unframed(bytes: [u8]) -> Text {
  size = bytes.be32(0) else return ""
  if size != bytes.size - 4 { panic("expected exactly one frame") }
  bytes[4..].utf8_lossy()
}

// The start of a frame that is a byte over the limit.
pub fn too_large() -> List<u8> { copy u32((16 << 20) + 1).be_bytes() }

// ## Any request

// Sends a message on the named connection, which stays open, and returns the reply that comes
// within a second.
pub fn send(connection: Str, message: Str) -> Text {
  unframed(write_bytes(connection, framed(message), 1s).bytes())
}

pub fn receive(connection: Str) -> Text { unframed(write_bytes(connection, "", 1s).bytes()) }

// Like `send`, but outlasts a request that waits, and reads the reply as a value.
pub fn call(connection: Str, request: Str) -> Reply {
  json.decode<Reply>(unframed(write_bytes(connection, framed(request), 31s).bytes()))
}

// Sends bytes that have to be refused as a bad message, and returns the detail.
pub fn detail_for(connection: Str, bytes: [u8]) -> Text {
  reply = write_bytes(connection, bytes, 1s)
  expect is_refusal(unframed(reply.bytes()), "bad_message") and reply.is_closed()
  json.parse(unframed(reply.bytes())).at("detail").text()
}

// ## The editor

pub fn status(book: Str) -> Text { send("editor", requests.status(book)) }

pub fn remove(book: Str) -> Text { send("editor", requests.remove(book)) }

// ## Workers

// Returns the reply, which the others here take as their `job`.
pub fn next(worker: Str) -> Text { send(worker, requests.next) }

pub fn id_of(job: Str) -> Int { json.parse(job).at("job").int() }

pub fn heartbeat(worker: Str, job: Str) -> Text { send(worker, requests.heartbeat(id_of(job))) }

pub fn report(worker: Str, job: Str, length: Int, passages: Str = "\{}") -> Text {
  send(worker, requests.report(id_of(job), length, passages))
}

pub fn give_up(worker: Str, job: Str, reason: Str) -> Text {
  send(worker, requests.give_up(id_of(job), reason))
}
