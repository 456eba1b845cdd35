// Handing out chapters and taking reports, until a book ends.
import json
import server/scenarios
import /src/main { with_server }
import ./helpers/books { novel, pamphlet }
import ./helpers/clients { next, report, send, status }
import ./helpers/replies { is_refusal, received, stale, submitted }
import ./helpers/requests { with_field }

with scenarios

test "chapters are sent out until nothing moves" {
  with_server(() => {
    expect send("editor", novel) == submitted
    first = next("ann")
    expect first
      == `{"type":"job","job":1,"book":"novel","chapter":"preface","start":1,`
        + `"references":{"storm":null},"passages":[],"source":"See the storm."}`
    second = next("bob")
    expect second
      == `{"type":"job","job":2,"book":"novel","chapter":"story","start":3,`
        + `"references":{},"passages":["storm"],"source":"It rained."}`
    expect report("bob", second, 10, `{"storm":9}`) == received
    expect report("ann", first, 2) == received
    expect status("novel") == `{"type":"working","pass":2,"chapter":"preface"}`

    // With the reference filled in, the preface runs over, which moves the storm.
    third = next("ann")
    expect third.contains(`"chapter":"preface","start":1,"references":{"storm":9}`)
    expect report("ann", third, 3) == received
    fourth = next("ann")
    expect fourth.contains(`"chapter":"story","start":4,`)
    expect report("ann", fourth, 10, `{"storm":10}`) == received
    fifth = next("bob")
    expect fifth.contains(`"chapter":"preface","start":1,"references":{"storm":10}`)
    expect report("bob", fifth, 3) == received

    expect status("novel")
      == `{"type":"finished","passes":3,"chapters":[`
        + `{"name":"preface","start":1,"length":3,"passages":{}},`
        + `{"name":"story","start":4,"length":10,"passages":{"storm":10}}]}`
  })
}

test "a result for an outdated start is stale, and its chapter goes out again" {
  with_server(() => {
    expect send("editor", with_field(novel, "first_page", "101")) == submitted
    preface = next("ann")
    story = next("bob")
    expect story.contains(`"chapter":"story","start":103,`)
    expect report("ann", preface, 5) == received
    expect report("bob", story, 10, `{"storm":109}`) == stale
    expect next("bob").contains(`"chapter":"story","start":106,`)
  })
}

test "a book that cycles is stopped, and the chapter that flips is named" {
  with_server(() => {
    expect send("editor", novel) == submitted
    for (preface_length, storm) in [(2, 9), (3, 10), (2, 9)] {
      expect report("ann", next("ann"), preface_length) == received
      expect report("ann", next("ann"), 10, "\{\"storm\":{storm}}") == received
    }

    expect status("novel") == `{"type":"flipping","passes":3,"period":2,"chapters":["preface"]}`
  })
}

test "a report has to put each cited passage inside the chapter" {
  with_server(() => {
    expect send("editor", novel) == submitted
    _ = next("ann")
    story = next("bob")
    for passages in [`{}`, `{"storm":2}`, `{"storm":13}`, `{"storm":-9223372036854775808}`] {
      expect is_refusal(report("bob", story, 10, passages), "bad_report")
    }

    expect is_refusal(report("bob", story, 0, `{"storm":3}`), "bad_report")
    expect report("bob", story, 10, `{"storm":12,"uncited":99}`) == received
  })
}

test "only the worker that has a job can report it, and only once" {
  with_server(() => {
    expect send("editor", novel) == submitted
    preface = next("ann")
    expect is_refusal(report("bob", preface, 9), "not_your_job")
    _ = next("bob")
    expect is_refusal(report("bob", preface, 9), "not_your_job")
    expect report("ann", preface, 2) == received
    expect is_refusal(report("ann", preface, 9), "not_your_job")
  })
}

test "books take turns at the workers" {
  with_server(() => {
    expect is_refusal(status("novel"), "no_such_book")
    for book in [novel, pamphlet] { expect send("editor", book) == submitted }
    books = ["ann", "bob", "cy"].map(worker => json.parse(next(worker)).at("book").text())
    expect books == ["novel", "pamphlet", "novel"]
  })
}

test "a book that grows without end is stopped" {
  with_server(() => {
    expect send("editor", novel) == submitted
    for length in [2, 1_000, 100_000] {
      expect report("ann", next("ann"), length) == received
      expect report("ann", next("ann"), 1, "\{\"storm\":{length + 1}}") == received
    }

    expect report("ann", next("ann"), 100_001) == received
    expect status("novel")
      == `{"type":"failed","chapter":"preface","reason":"the chapter is over 100000 pages long"}`
  })
}
