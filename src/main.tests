// These tests run the real main on a simulated network and clock, so a wait takes no time and a
// race can be repeated.
import tasks
import server/scenarios { checkpoint, send_sigterm, write_bytes }

with scenarios

fn with_server(scenario: fn()) {
  scenarios.run(main, settings: ["--listen", "127.0.0.1:8090"], scenario)
}

fn framed(message: Str) -> List<u8> { concat([u32(message.size).be_bytes(), message]) }

// Returns the message in a single frame, or "" if nothing came.
fn unframed(bytes: [u8]) -> Text {
  size = bytes.be32(0) else return ""
  if size != bytes.size - 4 { panic("expected exactly one frame") }
  bytes[4..].utf8_lossy()
}

// Sends a message on the named connection, which stays open, and returns the reply that comes
// within a second.
fn send(connection: Str, message: Str) -> Text {
  unframed(write_bytes(connection, framed(message), 1s).bytes())
}

fn is_refusal(reply: Str, reason: Str) -> Bool {
  reply.starts_with(`{"type":"refused","reason":"` + reason + `"`)
}

const submitted = `{"type":"submitted"}`
const pamphlet = `{"type":"submit","book":"pamphlet","chapters":[{"name":"only","source":"Hi"}]}`

// ## Frames

test "a request may arrive in pieces, or together with the next" {
  with_server(() => {
    bytes = framed(pamphlet)
    expect write_bytes("editor", bytes[..2], 1s).bytes().is_empty()
    expect write_bytes("editor", bytes[2..9], 1s).bytes().is_empty()
    reply = write_bytes("editor", concat([bytes[9..], framed(pamphlet.replace("pam", "x"))]), 1s)
    expect reply.bytes() == concat([framed(submitted), framed(submitted)])
  })
}

test "a bad message closes the connection, and what follows it isn't run" {
  message = each(
    "",
    "hello",
    `{"type":"dance"}`,
    `{"type":"submit","book":"empty","chapters":[]}`,
    `{"type":"submit","book":"","chapters":[{"name":"a","source":""}]}`,
    `{"type":"submit","book":"typo","chapters":[{"name":"a","source":"","cite":["x"]}]}`,
  )
  with_server(() => {
    reply = write_bytes("stranger", concat([framed(message), framed(pamphlet)]), 1s)
    expect is_refusal(unframed(reply.bytes()), "bad_message")
    expect reply.is_closed()
    expect send("editor", pamphlet) == submitted
  })
}

test "a frame that's too large is refused before it's read" {
  with_server(() => {
    reply = write_bytes("editor", u32((16 << 20) + 1).be_bytes(), 1s)
    expect is_refusal(unframed(reply.bytes()), "bad_message")
  })
}

test "a shutdown doesn't wait for an idle client" {
  with_server(() => {
    expect send("editor", pamphlet) == submitted
    since = checkpoint()
    send_sigterm()
    expect since.exit_codes() == [0]
    expect checkpoint().at - since.at < 1000
  })
}

// ## Editors

test "of editors who submit the same name at once, only one succeeds" {
  with_server(() => {
    replies = simulate(only: [], () => tasks.map_index(3, i => send("editor-{i}", pamphlet)))
    expect replies.count(reply => reply == submitted) == 1
    expect replies.count(reply => is_refusal(reply, "book_exists")) == 2
  })
}

test "a book with a citation that leads nowhere is refused, and can be sent again mended" {
  with_server(() => {
    expect is_refusal(send("editor", pamphlet.replace(`"Hi"`, `"Hi","cites":["x"]`)), "bad_book")
    expect send("editor", pamphlet) == submitted
  })
}
