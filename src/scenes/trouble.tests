// What an editor is told of lost jobs and refused reports.
import json
import tasks
import server/scenarios { close, wait, write_bytes }
import /src/main { with_server }
import ./helpers/books {
  finished_pamphlet, novel, pamphlet, self_citing_chapter, with_novel_handed_out,
}
import ./helpers/clients {
  call, detail_for, framed, give_up, heartbeat, id_of, next, receive, remove, report, send, status,
  too_large,
}
import ./helpers/replies {
  is_refusal, keep_going, received, refusal, removed, stale, submitted, submitted_at, troubled,
}
import ./helpers/requests { with_field }

with scenarios

const untroubled = `{"type":"working","pass":1,"chapter":"preface"}`

test "a job counts as lost if its worker closes, asks for another or goes silent" {
  with_novel_handed_out((preface, _) => {
    expect status("novel") == untroubled
    close("bob")
    for _ in 0..2 { expect next("cy").contains(`"chapter":"story"`) }
    for _ in 0..3 {
      expect heartbeat("ann", preface) == keep_going
      wait(1s)
    }

    expect write_bytes("cy", "", 1ms).is_closed()
    expect status("novel") == troubled("preface", `{"chapter":"story","lost":3,"refusal":null}`)
  })
}

test "a chapter's latest refusal shows until a report for it is received" {
  with_novel_handed_out((_, story) => {
    expect is_refusal(report("bob", story, 4, `{"storm":9}`), "bad_report")
    expect is_refusal(report("bob", story, 4), "bad_report")
    expect status("novel")
      == troubled("preface", `{"chapter":"story","lost":0,"refusal":"there is no page for storm"}`)
    expect report("bob", story, 4, `{"storm":4}`) == received
    expect status("novel") == untroubled
  })
}

test "naming another job is no trouble, but a page outside the chapter is" {
  with_server(() => {
    expect send("editor", requests.submit("novel", [self_citing_chapter], first_page: 5))
      == submitted
    expect id_of(next("ann")) == 1
    for request in [requests.heartbeat(2), requests.give_up(2, "no font")] {
      expect send("ann", request) == refusal("not_your_job", "this connection doesn't have job 2")
    }

    expect status("novel") == `{"type":"working","pass":1,"chapter":"one"}`

    detail = "page 7, for p, is outside the chapter"
    expect send("ann", requests.report(1, 2, `{"p":7}`)) == refusal("bad_report", detail)
    expect status("novel")
      == troubled("one", `{"chapter":"one","lost":0,"refusal":"` + detail + `"}`)
  })
}

fn with_length_as_float(job: Int) -> List<u8> {
  framed(requests.report(job, 2).replace(`"length":2`, `"length":2.0`))
}

fn in_latin_1(job: Int) -> List<u8> {
  framed(requests.give_up(job, "café").bytes.replace("é", [0xe9]))
}

fn only_in_trouble(lost: Int, detail: Str) -> Text {
  troubled("only", "\{\"chapter\":\"only\",\"lost\":{lost},\"refusal\":{json.quote(detail)}}")
}

test "a bad message from a chapter's worker becomes its refusal" {
  with_server(() => {
    expect send("editor", pamphlet) == submitted
    detail = detail_for("ann", with_length_as_float(id_of(next("ann"))))
    expect status("pamphlet") == only_in_trouble(1, detail)

    expect detail_for("bob", in_latin_1(id_of(next("bob")))) == "must be JSON in UTF-8"
    expect status("pamphlet") == only_in_trouble(2, "must be JSON in UTF-8")

    _ = next("cy")
    expect detail_for("cy", too_large()) == "the message is too large"
    expect status("pamphlet") == only_in_trouble(3, "the message is too large")

    expect report("di", next("di"), 4) == received
    expect status("pamphlet") == finished_pamphlet
  })
}

test "a bad message is no trouble if its connection's job is stale, or it has none" {
  with_server(() => {
    expect send("editor", pamphlet) == submitted
    job = next("ann")
    expect send("editor", requests.revise("pamphlet", 1, [`{"keep":"only"}`]))
      .starts_with(`{"type":"revised"`)
    _ = detail_for("ann", with_length_as_float(id_of(job)))
    _ = detail_for("bob", framed("\{}"))
    expect status("pamphlet") == `{"type":"working","pass":1,"chapter":"only","revision":2}`
  })
}

test "a stale job is no trouble, whatever becomes of it" {
  with_novel_handed_out((preface, story) => {
    expect report("ann", preface, 3) == received
    expect is_refusal(report("bob", story, 4), "bad_report")
    close("bob")
    wait(100ms)
    expect status("novel") == `{"type":"working","pass":1,"chapter":"story"}`
  })
}

test "trouble is in chapter order, stays when pages move, and doesn't change the ending" {
  lost_preface = `{"chapter":"preface","lost":1,"refusal":null}`
  lost_story = `{"chapter":"story","lost":1,"refusal":null}`
  with_novel_handed_out((_, _) => {
    for worker in ["bob", "ann"] {
      close(worker)
      wait(100ms)
    }

    expect status("novel") == troubled("preface", "{lost_preface},{lost_story}")
    expect report("cy", next("cy"), 3) == received
    expect status("novel") == troubled("story", lost_story)
    expect report("cy", next("cy"), 4, `{"storm":5}`) == received
    expect report("cy", next("cy"), 3) == received
    expect status("novel")
      == `{"type":"finished","passes":2,"chapters":[`
        + `{"name":"preface","start":1,"length":3,"passages":{}},`
        + `{"name":"story","start":4,"length":4,"passages":{"storm":5}}]}`
  })
}

test "a `give_up` that's received clears a chapter's trouble, and later trouble starts afresh" {
  with_novel_handed_out((preface, story) => {
    expect is_refusal(report("bob", story, 4), "bad_report")
    expect give_up("bob", next("bob"), "no font") == received
    expect status("novel") == untroubled

    // The story moves, so it's tried again.
    expect report("ann", preface, 3) == received
    for _ in 0..2 { expect next("bob").contains(`"chapter":"story","start":4,`) }
    expect status("novel") == troubled("story", `{"chapter":"story","lost":1,"refusal":null}`)
  })
}

test "a stale result doesn't clear a chapter's trouble" {
  gives_up = each(false, true)
  with_novel_handed_out((preface, _) => {
    story = next("bob")
    expect report("ann", preface, 3) == received
    reply = if gives_up {
      give_up("bob", story, "")
    } else {
      report("bob", story, 4, `{"storm":4}`)
    }

    expect reply == stale
    expect status("novel") == troubled("story", `{"chapter":"story","lost":1,"refusal":null}`)
  })
}

test "a book that's submitted again starts with no trouble" {
  with_novel_handed_out((_, _) => {
    close("bob")
    expect remove("novel") == removed
    expect send("editor", novel) == submitted_at(2)
    close("ann")
    wait(100ms)
    expect status("novel") == with_field(untroubled, "revision", "2")
  })
}

test "trouble doesn't end a wait, and is in its reply" {
  with_novel_handed_out((_, _) => {
    expect send("editor", requests.wait("novel")) == ""
    wait(27s)
    expect receive("editor") == ""
    wait(1s)
    expect receive("editor") == troubled(
      "preface",
      `{"chapter":"preface","lost":1,"refusal":null},{"chapter":"story","lost":1,"refusal":null}`,
    )
  })
}

test "when workers take a chapter and vanish all at once, each lost job counts once" {
  with_server(() => {
    expect send("editor", pamphlet) == submitted
    _ = simulate(only: [], () => tasks.map_index(3, seat => {
      for _ in 0..2 { expect call("worker-{seat}", requests.next) is :job(_) }
      close("worker-{seat}")
    }))

    wait(1s)
    expect status("pamphlet") == troubled("only", `{"chapter":"only","lost":6,"refusal":null}`)
  })
}
