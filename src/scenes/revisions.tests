// Revising a book: what's set again, what's forgotten and what's refused.
import tasks
import server/scenarios { close, wait, write_bytes }
import /src/main { with_server }
import ./helpers/atlas {
  contents, do_job, do_jobs, expect_finished, keep_all, keep_contents, keep_maps, keep_text,
  maps_from, revise, submit_atlas, text_from, with_finished_atlas,
}
import ./helpers/clients {
  framed, give_up, heartbeat, next, receive, report, send, status, unframed,
}
import ./helpers/replies { is_refusal, received, revised, stale }
import ./helpers/requests { with_field }

with scenarios

fn only_text_changed(revision: Int) -> Text {
  `{"type":"finished","passes":1,"revision":`
    + "{revision}"
    + `,"changed":["text"],"chapters":[`
    + `{"name":"contents","start":1,"length":2,"passages":{}},`
    + `{"name":"text","start":3,"length":5,"passages":{}},`
    + `{"name":"maps","start":8,"length":3,"passages":{"map":10}}]}`
}

test "an edit that moves nothing takes one job, and a revision with no edit takes none" {
  with_finished_atlas(() => {
    expect revise(1, [keep_contents, text_from("5"), keep_maps])
      == `{"type":"revised","revision":2,"base":1}`
    expect do_jobs() == ["text at 3"]
    expect status("atlas") == only_text_changed(2)

    expect revise(2, keep_all) == revised(3, 2)
    expect status("atlas") == only_text_changed(3).replace(`["text"]`, "[]")
    expect next("ann") == ""
  })
}

test "a kept chapter is set again if its references or its start move" {
  with_finished_atlas(() => {
    expect revise(1, [keep_contents, keep_text, maps_from("4")]) == revised(2, 1)
    expect do_jobs() == ["maps at 8, find map", "contents at 1, map 11"]
    expect_finished(2, ["contents", "maps"], [1, 3, 8], "map 11")

    expect revise(2, keep_all, first_page: 11) == revised(3, 2)
    expect do_jobs() == ["contents at 11, map 21", "text at 13", "maps at 18, find map"]
    expect_finished(1, ["contents", "text", "maps"], [11, 13, 18], "map 21")
  })
}

test "a kept chapter is set again to find a newly cited passage, but that isn't a change" {
  with_finished_atlas(() => {
    cites_both = contents.replace(`"map"`, `"map","storm"`)
    expect revise(1, [cites_both, keep_text, keep_maps]) == revised(2, 1)
    expect do_jobs() == [
      "contents at 1, map 10, storm null",
      "text at 3, find storm",
      "contents at 1, map 10, storm 7",
    ]
    expect_finished(2, ["contents"], [1, 3, 8], "storm 7, map 10")
  })
}

test "chapters may be added, dropped and put in another order" {
  with_finished_atlas(() => {
    notes = `{"name":"notes","source":"1","estimated_length":4}`
    expect revise(1, [keep_contents, notes, keep_maps]) == revised(2, 1)
    expect do_jobs()
      == ["contents at 1, map 9", "notes at 3", "maps at 4, find map", "contents at 1, map 6"]
    expect_finished(2, ["contents", "notes", "maps"], [1, 3, 4], "map 6")

    expect revise(2, [keep_maps, `{"keep":"notes"}`, keep_contents]) == revised(3, 2)
    _ = do_jobs()
    expect_finished(1, ["maps", "notes", "contents"], [1, 4, 5], "map 3")
  })
}

test "a revision that's refused changes nothing" {
  with_finished_atlas(() => {
    before = status("atlas")
    expect not before.contains("revision") and not before.contains("changed")
    for (request, reason) in [
      (requests.revise("globe", 2, keep_all), "no_such_book"),
      (requests.revise("atlas", 2, keep_all), "out_of_date"),
      (requests.revise("atlas", 0, keep_all), "out_of_date"),
      (requests.revise("atlas", 2, [`{"keep":"index"}`]), "out_of_date"),
      (requests.revise("atlas", 1, [`{"keep":"index"}`]), "bad_book"),
      (requests.revise("atlas", 1, [keep_contents, keep_text, keep_text, keep_maps]), "bad_book"),
      (requests.revise("atlas", 1, [keep_contents, keep_text]), "bad_book"),
      (
        requests.revise("atlas", 1, [keep_contents, `{"keep":"text","source":"5"}`, keep_maps]),
        "bad_message",
      ),
    ] {
      expect is_refusal(send("other editor", request), reason)
      expect status("atlas") == before
    }
  })
}

test "an entry is a chapter as in `submit`, or `keep` alone" {
  request = each(
    requests.revise("atlas", 1, [`{"keep":"text","name":"text"}`]),
    requests.revise("atlas", 1, [`{"keep":"text","passages":[]}`]),
    requests.revise("atlas", 1, [`{"keep":"text","cites":null}`]),
    requests.revise("atlas", 1, [`{"keep":"text","estimated_length":null}`]),
    requests.revise("atlas", 1, [`{"keep":"text","reserved_pages":7}`]),
    requests.revise("atlas", 1, [`{"keep":"text","reserved_pages":null}`]),
    requests.revise("atlas", 1, [`{"keep":"text","keap":"text"}`]),
    requests.revise("atlas", 1, [`{"keep":""}`]),
    requests.revise("atlas", 1, [`{"keep":null,"name":"a","source":"1"}`]),
    requests.revise("atlas", 1, [`{"name":"a","source":"1","passages":null}`]),
    requests.revise("atlas", 1, [`{"name":"a","source":"1","estimated_length":100001}`]),
    requests.revise("atlas", 1, [`{"name":"a"}`]),
    requests.revise("atlas", 1, [`{"source":"1"}`]),
    requests.revise("atlas", 1, []),
    requests.revise("atlas", 1, List.filled(1_001, keep_text)),
    requests.revise("atlas", 1, keep_all, first_page: 0),
    with_field(requests.revise("atlas", 1, keep_all), "first_page", "null"),
    requests.revise("atlas", 1, keep_all).replace(`"revision":1,`, ""),
  )
  with_finished_atlas(() => {
    expect is_refusal(send("other editor", request), "bad_message")
    expect revise(1, [`{"name":"a","source":"1","estimated_length":null}`]) == revised(2, 1)
  })
}

test "an unfinished revision's jobs, trouble and pages are forgotten, and a wait carries on" {
  with_finished_atlas(() => {
    expect revise(1, [keep_contents, text_from("9"), keep_maps]) == revised(2, 1)
    expect send("reader", requests.wait("atlas")) == ""
    expect do_job("a") == "text at 3"
    expect next("a").contains(`"chapter":"maps","start":12,`)
    close("a")
    maps = next("b")
    expect status("atlas")
      == `{"type":"working","pass":1,"chapter":"maps","revision":2,`
        + `"trouble":[{"chapter":"maps","lost":1,"refusal":null}]}`

    expect revise(2, [keep_contents, text_from("5"), keep_maps]) == revised(3, 1)
    expect status("atlas") == `{"type":"working","pass":1,"chapter":"text","revision":3}`
    expect report("b", maps, 3, `{"map":14}`) == stale
    expect receive("reader") == ""
    expect do_jobs() == ["text at 3"]
    expect receive("reader") == only_text_changed(3)
  })
}

test "a revision that fails or flips can be revised, and is never a base" {
  with_finished_atlas(() => {
    expect revise(1, [keep_contents, text_from("x"), keep_maps]) == revised(2, 1)
    expect do_jobs() == ["text at 3"]
    expect status("atlas") == `{"type":"failed","chapter":"text","reason":"no font","revision":2}`

    expect revise(2, keep_all) == revised(3, 1)
    expect do_jobs() == ["text at 3"]
    expect status("atlas") == `{"type":"failed","chapter":"text","reason":"no font","revision":3}`

    expect revise(3, [contents.replace("2", "f"), text_from("5"), keep_maps]) == revised(4, 1)
    _ = do_jobs()
    expect status("atlas")
      == `{"type":"flipping","passes":3,"period":2,"chapters":["contents"],"revision":4}`

    expect revise(4, [contents, keep_text, keep_maps]) == revised(5, 1)
    expect do_jobs() == ["contents at 1, map 10", "text at 3"]
    expect_finished(1, ["contents", "text"], [1, 3, 8], "map 10")
  })
}

test "a book that has never finished is revised as if it were new" {
  with_server(() => {
    submit_atlas()
    job = next("ann")
    expect revise(1, [keep_contents, text_from("6"), keep_maps])
      == `{"type":"revised","revision":2,"base":null}`
    expect report("ann", job, 2) == stale
    expect do_jobs()
      == ["contents at 1, map null", "text at 3", "maps at 9, find map", "contents at 1, map 11"]
    expect_finished(2, ["contents", "text", "maps"], [1, 3, 9], "map 11")
  })
}

type EndOfJob = reports | gives_up | asks_again | closes

test "a job for a replaced source counts for nothing, though its page numbers still hold" {
  end = each(EndOfJob.all)
  with_finished_atlas(() => {
    expect revise(1, [keep_contents, text_from("9"), keep_maps]) == revised(2, 1)
    old_job = next("ann")
    expect revise(2, [keep_contents, text_from("5"), keep_maps]) == revised(3, 1)
    new_job = next("bob")
    expect heartbeat("ann", old_job) == stale
    match end {
      :reports => expect report("ann", old_job, 9) == stale
      :gives_up => expect give_up("ann", old_job, "no font") == stale
      :asks_again => expect next("ann") == ""
      :closes => close("ann")
    }

    wait(100ms)
    expect status("atlas") == `{"type":"working","pass":1,"chapter":"text","revision":3}`
    expect report("bob", new_job, 5) == received
    expect status("atlas") == only_text_changed(3)
  })
}

test "a revision wakes a waiting worker, and a waiting editor if it needs no job" {
  with_finished_atlas(() => {
    expect next("bob") == ""
    expect revise(1, keep_all, first_page: 11) == revised(2, 1)
    expect receive("bob").contains(`"chapter":"contents","start":11,`)

    expect send("reader", requests.wait("atlas")) == ""
    _ = write_bytes("editor", framed(requests.revise("atlas", 2, keep_all, first_page: 1)), 1ms)
    expect unframed(write_bytes("reader", "", 1ms).bytes())
      == only_text_changed(3).replace(`["text"]`, "[]")
    expect next("cy") == ""
  })
}

test "of editors who revise at once, only one succeeds" {
  with_finished_atlas(() => {
    replies = simulate(only: [], () => tasks.map_index(3, i => {
      send("editor-{i}", requests.revise("atlas", 1, [
        keep_contents,
        keep_text,
        maps_from("{4 + i}"),
      ]))
    }))

    winner = replies.find(revised(2, 1)) else panic("nobody succeeded")
    expect replies.count(reply => is_refusal(reply, "out_of_date")) == 2
    _ = do_jobs()
    expect_finished(2, ["contents", "maps"], [1, 3, 8], "map {11 + winner}")
  })
}

test "when a revision races the last report, the worker, the editor and a wait hear one story" {
  with_finished_atlas(() => {
    edit_text: List<Text> = [keep_contents, text_from("5"), keep_maps]
    expect revise(1, edit_text) == revised(2, 1)
    job = next("bob")
    expect send("reader", requests.wait("atlas")) == ""
    (to_worker, to_editor) =
      simulate(only: [], () => tasks.all(() => report("bob", job, 5), () => revise(2, edit_text)))
    expect (to_worker, to_editor) == (received, revised(3, 2))
      or (to_worker, to_editor) == (stale, revised(3, 1))

    // The wait may have been answered while revision 2 was the newest. Otherwise it carries on.
    early = receive("reader")
    expect do_jobs() == ["text at 3"]
    if early == "" {
      expect receive("reader") == only_text_changed(3)
    } else {
      expect to_worker == received and early == only_text_changed(2)
    }
  })
}
