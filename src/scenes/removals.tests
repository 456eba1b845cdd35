// Removing a book, and submitting another with its name.
import json
import runtime
import server/scenarios { close }
import /src/main { with_server }
import /src/protocol { Name }
import ./helpers/atlas {
  contents, do_job, do_jobs, keep_all, maps_from, revise, submit_atlas, text_from,
  with_finished_atlas,
}
import ./helpers/books { finished_pamphlet, pamphlet }
import ./helpers/clients { Seat, call, heartbeat, next, remove, report, send, status }
import ./helpers/replies { is_refusal, received, removed, revised, stale, submitted, submitted_at }
import ./helpers/requests

with scenarios

test "a result for a removed book doesn't enter a new one with the same name" {
  with_server(() => {
    expect send("editor", pamphlet) == submitted
    old_job = next("ann")
    expect remove("pamphlet") == removed
    expect heartbeat("ann", old_job) == stale
    expect send("editor", pamphlet) == submitted_at(2)
    new_job = next("bob")
    expect report("ann", old_job, 99) == stale
    expect report("bob", new_job, 4) == received
    expect status("pamphlet")
      == finished_pamphlet.replace(`"chapters"`, `"revision":2,"changed":["only"],"chapters"`)
  })
}

test "a removed book's worker who leaves doesn't take a job from the new book's worker" {
  with_server(() => {
    expect send("editor", pamphlet) == submitted
    _ = next("ann")
    expect remove("pamphlet") == removed
    expect send("editor", pamphlet) == submitted_at(2)
    job = next("bob")
    close("ann")
    expect next("cy") == ""
    expect report("bob", job, 4) == received
  })
}

test "a revised book that's removed and submitted again starts afresh, but for its revision" {
  with_finished_atlas(() => {
    first_ending = status("atlas")
    expect revise(1, keep_all) == revised(2, 1)
    expect remove("atlas") == removed
    expect send("editor", requests.submit("atlas", [contents, text_from("5"), maps_from("3")]))
      == submitted_at(3)
    expect do_jobs().size == 4
    expect status("atlas") == first_ending.replace(
      `"chapters"`,
      `"revision":3,"changed":["contents","text","maps"],"chapters"`,
    )
  })
}

const one_of_1 = `{"name":"one","source":"1"}`
const keep_one = `{"keep":"one"}`

test "a revision of a removed book doesn't overwrite the one that has replaced it" {
  with_server(() => {
    expect send("other editor", requests.submit("atlas", [one_of_1])) == submitted
    expect remove("atlas") == removed
    replacement =
      requests.submit("atlas", [`{"name":"one","source":"2"}`, `{"name":"two","source":"3"}`])
    reply = send("editor", replacement)
    expect is_refusal(send("other editor", requests.revise("atlas", 1, [one_of_1])), "out_of_date")
    expect reply == `{"type":"submitted","revision":2}`
    expect status("atlas") == `{"type":"working","pass":1,"chapter":"one","revision":2}`

    _ = do_jobs()
    expect status("atlas")
      == `{"type":"finished","passes":1,"revision":2,"changed":["one","two"],"chapters":[`
        + `{"name":"one","start":1,"length":2,"passages":{}},`
        + `{"name":"two","start":3,"length":3,"passages":{}}]}`

    expect revise(2, [keep_one, `{"keep":"two"}`]) == revised(3, 2)
    expect remove("atlas") == removed
    expect send("editor", replacement) == submitted_at(4)
  })
}

test "a removal is remembered through 999 others and a refusal, but the removed book is no base" {
  with_server(() => {
    submit_atlas([one_of_1])
    _ = do_jobs()
    expect remove("atlas") == removed
    for other in 0..999 {
      expect send("editor", pamphlet.replace("pamphlet", "{other}")) == submitted
      expect remove("{other}") == removed
    }

    expect is_refusal(send("editor", requests.submit("atlas", [one_of_1, one_of_1])), "bad_book")
    expect send("editor", requests.submit("atlas", [one_of_1])) == submitted_at(2)
    expect revise(2, [keep_one]) == `{"type":"revised","revision":3,"base":null}`
    expect do_jobs() == ["one at 1"]
  })
}

test "a book can be removed, and is remembered, however short memory is" {
  with_server(() => {
    submit_atlas([one_of_1])
    runtime.simulate_memory_shortage(true)
    expect remove("atlas") == removed
    runtime.simulate_memory_shortage(false)
    expect send("editor", requests.submit("atlas", [one_of_1])) == submitted_at(2)
  })
}

type Deed = submit | remove | revise | look | typeset
type Deeds = List<(Seat, Deed, Bool)> where it.size <= 40

// An editor's copy of a book. `text` counts the texts that any book has had, so none is like
// another.
data Sighting { revision: Int, text: Int }

test "whatever editors do, a revision is accepted just if its editor has seen the current text" (
  deeds: Deeds,
) {
  with_server(() => {
    var texts = 0, current = Map<Name, Int>(), seen = Map<(Int, Name), Sighting>()
    for (seat, deed, is_atlas) in [(Seat(0), Deed.submit, true)] + deeds {
      editor = "editor-{seat}"
      book: Name = if is_atlas { "atlas" } else { "globe" }
      var is_new_text = false
      match deed {
        :submit => {
          reply = send(editor, requests.submit(book, [one_of_1]))
          expect is_refusal(reply, "book_exists") == current.has(book)
          is_new_text = not current.has(book)
        }
        :remove => if call(editor, requests.remove(book)) == :removed { current.swap_remove(book) }
        :revise => {
          sighting = seen.get((seat, book)) else continue
          reply = send(editor, requests.revise(book, sighting.revision, [one_of_1]))
          is_new_text = reply.starts_with(`{"type":"revised"`)
          expect is_new_text == (current.get(book) == sighting.text)
          if not is_new_text { continue }
        }
        :look => {}
        :typeset => if status(book).starts_with(`{"type":"working"`) { _ = do_job("ann") }
      }

      if is_new_text {
        texts += 1
        current[book] = texts
      }

      text = current.get(book) else continue
      revision = json.parse(status(book)).at("revision").opt_int() else 1
      seen[(seat, book)] = Sighting { revision, text }
    }
  })
}
