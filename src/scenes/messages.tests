// Reading requests: their frames, their sizes and their limits.
import server/scenarios { write_bytes }
import /src/main { with_server }
import ./helpers/books { pamphlet }
import ./helpers/clients { framed, send, unframed }
import ./helpers/replies { is_refusal, submitted }
import ./helpers/requests

with scenarios

test "a request may arrive in pieces, or together with the next" {
  with_server(() => {
    bytes = framed(pamphlet)
    expect write_bytes("editor", bytes[..2], 1s).bytes().is_empty()
    expect write_bytes("editor", bytes[2..9], 1s).bytes().is_empty()
    reply = write_bytes("editor", concat([bytes[9..], framed(pamphlet.replace("pam", "x"))]), 1s)
    expect reply.bytes() == concat([framed(submitted), framed(submitted)])
  })
}

test "a bad message closes the connection, and what follows it isn't run" {
  message: Text = each(
    "",
    "hello",
    `{"type":"dance"}`,
    requests.submit("empty", []),
    requests.submit("", [`{"name":"a","source":""}`]),
    requests.submit("typo", [`{"name":"a","source":"","cite":["x"]}`]),
  )
  with_server(() => {
    reply = write_bytes("stranger", concat([framed(message), framed(pamphlet)]), 1s)
    expect is_refusal(unframed(reply.bytes()), "bad_message")
    expect reply.is_closed()
    expect send("editor", pamphlet) == submitted
  })
}

test "a frame that's too large is refused before it's read" {
  with_server(() => {
    reply = write_bytes("editor", u32((16 << 20) + 1).be_bytes(), 1s)
    expect is_refusal(unframed(reply.bytes()), "bad_message")
  })
}
