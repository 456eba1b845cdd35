// Submitting books, listing them and waiting for them.
import tasks
import server/scenarios { send_sigterm, wait, write_bytes }
import /src/main { with_server }
import ./helpers/books { finished_pamphlet, novel, pamphlet }
import ./helpers/clients { next, receive, remove, report, send, unframed }
import ./helpers/replies { is_refusal, received, removed, submitted }
import ./helpers/requests

with scenarios

test "of editors who submit the same name at once, only one succeeds" {
  with_server(() => {
    replies = simulate(only: [], () => tasks.map_index(3, i => send("editor-{i}", pamphlet)))
    expect replies.count(reply => reply == submitted) == 1
    expect replies.count(reply => is_refusal(reply, "book_exists")) == 2
  })
}

test "a book with a citation that leads nowhere is refused, and can be sent again mended" {
  with_server(() => {
    expect is_refusal(send("editor", pamphlet.replace(`"Hi"`, `"Hi","cites":["x"]`)), "bad_book")
    expect send("editor", pamphlet) == submitted
  })
}

test "an editor who waits hears as soon as the book is finished" {
  with_server(() => {
    expect send("editor", pamphlet) == submitted
    job = next("ann")
    expect send("editor", requests.wait("pamphlet")) == ""
    expect report("ann", job, 4) == received
    expect unframed(write_bytes("editor", "", 1ms).bytes()) == finished_pamphlet
    expect send("editor", requests.wait("pamphlet")) == finished_pamphlet
  })
}

type EndOfWait = time_runs_out | shutdown | removal

test "a wait also ends after 30 seconds, at a shutdown, or when the book is removed" {
  end = each(EndOfWait.all)
  with_server(() => {
    expect send("editor", pamphlet) == submitted
    expect send("editor", requests.wait("pamphlet")) == ""
    match end {
      :time_runs_out => wait(29s)
      :shutdown => send_sigterm()
      :removal => {
        expect send("other editor", requests.remove("pamphlet")) == removed
        expect is_refusal(receive("editor"), "no_such_book")
        return
      }
    }

    expect receive("editor") == `{"type":"working","pass":1,"chapter":"only"}`
  })
}

test "books are listed until they're removed" {
  with_server(() => {
    for book in [pamphlet, novel] { expect send("editor", book) == submitted }
    expect send("editor", requests.list) == `{"type":"books","books":["novel","pamphlet"]}`
    expect remove("pamphlet") == removed
    expect is_refusal(remove("pamphlet"), "no_such_book")
    expect send("editor", requests.list) == `{"type":"books","books":["novel"]}`
    expect next("ann").contains(`"book":"novel"`)
  })
}
