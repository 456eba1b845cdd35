// Reading requests: their frames, their sizes and their limits.
import json
import server/scenarios { write_bytes }
import /src/main { with_server }
import ./helpers/books { pamphlet, self_citing_chapter }
import ./helpers/clients { detail_for, framed, id_of, send, too_large, unframed }
import ./helpers/replies { is_refusal, keep_going, received, refusal, removed, revised, submitted }
import ./helpers/requests { with_field }

with scenarios

// ## Frames

test "a request may arrive in pieces, or together with the next" {
  with_server(() => {
    bytes = framed(pamphlet)
    expect write_bytes("editor", bytes[..2], 1s).bytes().is_empty()
    expect write_bytes("editor", bytes[2..9], 1s).bytes().is_empty()
    reply = write_bytes("editor", concat([bytes[9..], framed(pamphlet.replace("pam", "x"))]), 1s)
    expect reply.bytes() == concat([framed(submitted), framed(submitted)])
  })
}

test "a bad message closes the connection, and what follows it isn't run" {
  message: Text = each(
    "",
    "hello",
    `{"type":"dance"}`,
    requests.submit("empty", []),
    requests.submit("", [`{"name":"a","source":""}`]),
    requests.submit("typo", [`{"name":"a","source":"","cite":["x"]}`]),
  )
  with_server(() => {
    reply = write_bytes("stranger", concat([framed(message), framed(pamphlet)]), 1s)
    expect is_refusal(unframed(reply.bytes()), "bad_message")
    expect reply.is_closed()
    expect send("editor", pamphlet) == submitted
  })
}

test "a frame that's too large is refused before it's read" {
  with_server(() => {
    reply = write_bytes("editor", too_large(), 1s)
    expect is_refusal(unframed(reply.bytes()), "bad_message")
  })
}

// ## Small and large requests

fn send_padded(size: Size, request: Str) -> Text { send("client", request.pad_end(size)) }

fn finish_padded_book(size: Size) {
  submission = requests.submit("novel", [self_citing_chapter])
  expect send_padded(size, submission) == submitted
  expect send_padded(size, submission)
    == refusal("book_exists", "there is already a book named novel")
  for job in 1..=2 {
    expect id_of(send_padded(size, requests.next)) == job
    expect send_padded(size, requests.heartbeat(job)) == keep_going
    expect send_padded(size, requests.report(job, 2, `{"p":2,"q":99}`)) == received
  }

  expect send_padded(size, requests.wait("novel"))
    == `{"type":"finished","passes":2,"chapters":[`
      + `{"name":"one","start":1,"length":2,"passages":{"p":2}}]}`
}

fn fail_padded_revision(size: Size) {
  revision = requests.revise("novel", 1, [self_citing_chapter])
  expect send_padded(size, revision) == revised(2, 1)
  expect send_padded(size, revision) == refusal("out_of_date", "the book is at revision 2")

  job = id_of(send_padded(size, requests.next))
  reason = "a".repeat(30_000) + "z".repeat(30_000)
  expect send_padded(size, requests.give_up(job, reason)) == received
  told = "a".repeat(4_000) + "[...]" + "z".repeat(4_000)
  expect send_padded(size, requests.status("novel"))
    == `{"type":"failed","chapter":"one","reason":"` + told + `","revision":2}`
}

test "every request is answered alike, whether it's the largest small one or a byte larger" {
  size: Size = each(65_536, 65_537)
  with_server(() => {
    finish_padded_book(size)
    fail_padded_revision(size)
    expect send_padded(size, requests.remove("novel")) == removed
    expect send_padded(size, requests.list) == `{"type":"books","books":[]}`
  })
}

// ## A book's fields

const longest_name = "é".repeat(100)

// A book of one chapter, with each value as large as it may be. The chapter's values are JSON.
data Utmost {
  book: Text = longest_name,
  first_page: Int = 1_000_000,
  name: Text = json.quote(longest_name),
  source: Text = `""`,
  passages: Text = json.encode([longest_name]),
  cites: Text = json.encode([longest_name]),
  estimated_length: Int = 100_000,
  keep: Text? = none,
}

fn Utmost.chapter(self) -> Text {
  whole = "\{\"name\":{@name},\"source\":{@source},\"passages\":{@passages},\"cites\":{@cites},"
    + "\"estimated_length\":{@estimated_length}}"
  if @keep is some(keep) { with_field(whole, "keep", keep) } else { whole }
}

fn Utmost.submit(self) -> Text { requests.submit(@book, [@chapter()], @first_page) }

fn Utmost.revise(self) -> Text { requests.revise(@book, 1, [@chapter()], @first_page) }

test "a book may be at every limit, and one step past any of them is a bad message" {
  too_long = longest_name + "x"
  spoiled = each(
    Utmost { book: too_long },
    Utmost { name: json.quote(too_long) },
    Utmost { passages: json.encode([too_long]) },
    Utmost { cites: json.encode([too_long]) },
    Utmost { first_page: 1_000_001 },
    Utmost { estimated_length: 100_001 },
    Utmost { source: "null" },
    Utmost { passages: "null" },
    Utmost { cites: "null" },
    Utmost { keep: json.quote(longest_name) },
  )
  with_server(() => {
    expect is_refusal(send("careless editor", spoiled.submit()), "bad_message")
    expect send("editor", Utmost {}.submit()) == submitted
    expect is_refusal(send("careless editor", spoiled.revise()), "bad_message")
    expect send("editor", Utmost {}.revise()) == `{"type":"revised","revision":2,"base":null}`
  })
}

test "a chapter with no source is a bad message, even in a revision of no book" {
  chapters: List<Text> = [`{"name":"one"}`]
  with_server(() => {
    expect detail_for("editor", framed(requests.submit("novel", chapters)))
      == `"chapters[0].source": is needed`
    expect detail_for("editor", framed(requests.revise("novel", 1, chapters)))
      == `"chapters[0]": must be a chapter with a name and a source, or have keep alone`
  })
}
