// Chapters that reserve their pages, and those that overrun them.
import server/scenarios
import /src/main { with_server }
import ./helpers/atlas {
  contents, do_job, do_jobs, expect_finished, keep_all, keep_contents, keep_maps, keep_text,
  maps_from, revise, submit_atlas, text_from, with_finished_atlas,
}
import ./helpers/clients { next, receive, report, send, status }
import ./helpers/replies { is_refusal, received, revised }
import ./helpers/requests { with_field }

with scenarios

fn reserving(pages: Int, chapter: Str) -> Text { with_field(chapter, "reserved_pages", "{pages}") }

const flipping_contents = `{"name":"contents","source":"f","cites":["map"]}`

const atlas_with_spare_pages = `{"type":"finished","passes":2,"chapters":[`
  + `{"name":"contents","start":1,"length":4,"blank":2,"passages":{}},`
  + `{"name":"text","start":5,"length":5,"passages":{}},`
  + `{"name":"maps","start":10,"length":3,"passages":{"map":12}}]}`

test "a chapter takes the pages that it has reserved, and leaves the rest blank" {
  with_server(() => {
    submit_atlas([reserving(4, contents), text_from("5"), maps_from("3")])
    expect do_jobs()
      == ["contents at 1, map null", "text at 5", "maps at 10, find map", "contents at 1, map 12"]
    expect status("atlas") == atlas_with_spare_pages
  })
}

test "later chapters go out before one with a reservation is set, whatever its estimate" {
  first = if each(false, true) { with_field(contents, "estimated_length", "9") } else { contents }
  with_server(() => {
    submit_atlas([reserving(4, first), text_from("5"), maps_from("3")])
    job = next("a")
    expect job.contains(`"chapter":"contents"`)
    expect do_job("b") == "text at 5"
    expect report("a", job, 2) == received
    _ = do_jobs()
    expect status("atlas") == atlas_with_spare_pages
  })
}

test "a chapter that flips only within its reservation isn't named" {
  index = flipping_contents.replace("contents", "index")
  is_reserved = each(true, false)
  with_server(() => {
    last = if is_reserved { reserving(3, index) } else { index }
    submit_atlas([flipping_contents, text_from("5"), maps_from("3"), last])
    _ = do_jobs()
    named = if is_reserved { `["contents"]` } else { `["contents","index"]` }
    expect status("atlas") == `{"type":"flipping","passes":3,"period":2,"chapters":` + named + "}"
  })
}

test "a passage can't be on a blank page" {
  with_server(() => {
    submit_atlas([contents, text_from("5"), reserving(6, maps_from("3"))])
    for _ in 0..2 { _ = do_job("ann") }
    maps = next("ann")
    expect maps.contains(`"chapter":"maps","start":8,`)
    expect is_refusal(report("ann", maps, 3, `{"map":12}`), "bad_report")
    expect report("ann", maps, 3, `{"map":10}`) == received
    _ = do_jobs()
    expect status("atlas")
      .ends_with(`{"name":"maps","start":8,"length":6,"blank":3,"passages":{"map":10}}]}`)
  })
}

test "a reservation is a whole number from 1 to 100,000" {
  text =
    with_field(text_from("5"), "reserved_pages", each("0", "-1", "100001", "1.5", `"4"`, "null"))
  with_server(() => {
    for request in [requests.submit("atlas", [text]), requests.revise("atlas", 1, [text])] {
      expect is_refusal(send("other editor", request), "bad_message")
    }

    no_estimate = with_field(contents, "estimated_length", "null")
    submit_atlas([reserving(100_000, no_estimate), reserving(1, maps_from("1"))])
    _ = do_jobs()
    expect status("atlas")
      == `{"type":"finished","passes":2,"chapters":[`
        + `{"name":"contents","start":1,"length":100000,"blank":99998,"passages":{}},`
        + `{"name":"maps","start":100001,"length":1,"blank":0,"passages":{"map":100001}}]}`
  })
}

test "a book fails if it settles with a chapter that would run into the next" {
  with_server(() => {
    submit_atlas([contents, reserving(4, text_from("5")), maps_from("3")])
    expect do_jobs()
      == ["contents at 1, map null", "text at 3", "maps at 7, find map", "contents at 1, map 9"]
    expect status("atlas")
      == `{"type":"failed","chapter":"text",`
        + `"reason":"the chapter fills 5 pages, but has 4 reserved",`
        + `"overruns":[{"chapter":"text","filled":5,"reserved":4}]}`
  })
}

const three_pages = `{"name":"contents","source":"3"}`

fn submit_cramped_atlas(maps: Str) {
  submit_atlas([
    reserving(2, three_pages),
    reserving(5, text_from("5")),
    reserving(4, maps_from(maps)),
  ])
  _ = do_jobs()
}

test "every overrun is told at once, so one revision can mend them all" {
  with_server(() => {
    submit_cramped_atlas(maps: "6")
    expect status("atlas")
      == `{"type":"failed","chapter":"contents",`
        + `"reason":"the chapter fills 3 pages, but has 2 reserved","overruns":[`
        + `{"chapter":"contents","filled":3,"reserved":2},`
        + `{"chapter":"maps","filled":6,"reserved":4}]}`

    expect revise(1, [reserving(3, three_pages), keep_text, reserving(6, maps_from("6"))])
      == `{"type":"revised","revision":2,"base":null}`
    _ = do_jobs()
    expect_finished(1, ["contents", "text", "maps"], [1, 4, 9], "")
  })
}

test "a book that fails by a `give_up` has no `overruns`, though a chapter overran" {
  with_server(() => {
    submit_cramped_atlas(maps: "x")
    expect status("atlas") == `{"type":"failed","chapter":"maps","reason":"no font"}`
  })
}

test "a chapter may overrun on the way, and `blank` is what its last setting left" {
  with_server(() => {
    submit_atlas([reserving(4, contents), text_from("5"), maps_from("3")])
    expect report("ann", next("ann"), each(0, 4, 5, 100_000)) == received
    expect do_jobs() == ["text at 5", "maps at 10, find map", "contents at 1, map 12"]
    expect status("atlas") == atlas_with_spare_pages
  })
}

test "a reservation doesn't lift the limit on a chapter's pages" {
  with_server(() => {
    submit_atlas([reserving(4, contents), maps_from("3")])
    expect report("ann", next("ann"), 100_001) == received
    expect status("atlas")
      == `{"type":"failed","chapter":"contents","reason":"the chapter is over 100000 pages long"}`
  })
}

test "a spare page cures a contents list that flips" {
  with_server(() => {
    submit_atlas([flipping_contents, text_from("5"), maps_from("3")])
    _ = do_jobs()
    expect status("atlas") == `{"type":"flipping","passes":3,"period":2,"chapters":["contents"]}`

    expect revise(1, [reserving(3, flipping_contents), keep_text, keep_maps])
      == `{"type":"revised","revision":2,"base":null}`
    expect do_jobs()
      == ["contents at 1, map null", "text at 4", "maps at 9, find map", "contents at 1, map 11"]
    expect_finished(2, ["contents", "text", "maps"], [1, 4, 9], "map 11")
    expect status("atlas").contains(`{"name":"contents","start":1,"length":3,"blank":1,`)
  })
}

// Its chapters are at pages 1, 3 and 10, and `text` fills 5 of its 7 pages.
fn with_roomy_atlas(scenario: fn()) {
  with_server(() => {
    submit_atlas([contents, reserving(7, text_from("5")), maps_from("3")])
    _ = do_jobs()
    scenario()
  })
}

test "spare pages absorb a correction, and `keep` carries the reservation over" {
  with_roomy_atlas(() => {
    expect status("atlas")
      == `{"type":"finished","passes":2,"chapters":[`
        + `{"name":"contents","start":1,"length":2,"passages":{}},`
        + `{"name":"text","start":3,"length":7,"blank":2,"passages":{}},`
        + `{"name":"maps","start":10,"length":3,"passages":{"map":12}}]}`

    expect revise(1, [keep_contents, reserving(7, text_from("7")), keep_maps]) == revised(2, 1)
    expect do_jobs() == ["text at 3"]
    expect_finished(1, ["text"], [1, 3, 10], "map 12")
    expect status("atlas").contains(`"start":3,"length":7,"blank":0,`)

    expect revise(2, keep_all, first_page: 11) == revised(3, 2)
    _ = do_jobs()
    expect_finished(1, ["contents", "text", "maps"], [11, 13, 20], "map 22")
    expect status("atlas").contains(`"start":13,"length":7,"blank":0,`)
  })
}

test "a kept chapter that isn't set again still has its blank pages" {
  with_roomy_atlas(() => {
    for revision in 1..3 {
      expect revise(revision, keep_all) == revised(revision + 1, revision)
      expect status("atlas").contains(`"start":3,"length":7,"blank":2,`)
    }
  })
}

test "a reservation that's added holds at once, and one that's dropped is the base's length" {
  with_finished_atlas(() => {
    expect revise(1, [keep_contents, reserving(7, text_from("5")), keep_maps]) == revised(2, 1)
    expect do_jobs() == ["contents at 1, map 12", "text at 3", "maps at 10, find map"]
    expect_finished(1, ["contents", "text", "maps"], [1, 3, 10], "map 12")

    expect revise(2, [keep_contents, text_from("5"), keep_maps]) == revised(3, 2)
    expect do_jobs() == ["text at 3", "maps at 8, find map", "contents at 1, map 10"]
    expect_finished(2, ["contents", "text", "maps"], [1, 3, 8], "map 10")
    expect not status("atlas").contains("blank")
  })
}

test "a revision that overruns ends a wait, isn't a base, and is cured by more pages" {
  with_roomy_atlas(() => {
    expect revise(1, [keep_contents, reserving(7, text_from("8")), keep_maps]) == revised(2, 1)
    expect send("reader", requests.wait("atlas")) == ""
    expect do_jobs() == ["text at 3"]
    expect receive("reader")
      == `{"type":"failed","chapter":"text",`
        + `"reason":"the chapter fills 8 pages, but has 7 reserved","revision":2,`
        + `"overruns":[{"chapter":"text","filled":8,"reserved":7}]}`

    expect revise(2, [keep_contents, reserving(8, text_from("8")), keep_maps]) == revised(3, 1)
    _ = do_jobs()
    expect_finished(1, ["contents", "text", "maps"], [1, 3, 11], "map 13")
  })
}
