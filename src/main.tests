// These tests run the real main on a simulated network and clock, so a wait takes no time and a
// race can be repeated.
import json
import runtime
import sim
import tasks
import server/scenarios { checkpoint, close, send_sigterm, wait, write_bytes }
import ./protocol { Name }
import ./scenes/helpers/atlas {
  contents, do_job, do_jobs, expect_finished, keep_all, keep_contents, keep_maps, keep_text,
  maps_from, revise, submit_atlas, text_from, with_finished_atlas,
}
import ./scenes/helpers/books { finished_pamphlet, novel, pamphlet, with_novel_handed_out }
import ./scenes/helpers/clients {
  Seat, call, detail_for, framed, give_up, heartbeat, id_of, next, receive, remove, report, send,
  status, too_large, unframed,
}
import ./scenes/helpers/replies {
  is_refusal, keep_going, no_job, received, removed, revised, stale, submitted, submitted_at,
  troubled,
}
import ./scenes/helpers/requests { with_field }

with scenarios

// With no `lease`, the server has its default one.
pub fn with_server(lease: Duration? = none, scenario: fn()) {
  var arguments: List<Text> = ["--listen", "127.0.0.1:8090"]
  if lease is some(time) { arguments += ["--lease", "{time}"] }
  scenarios.run(main, settings: arguments.map(argument => argument[..]), scenario)
}

// ## Frames

test "a request may arrive in pieces, or together with the next" {
  with_server(() => {
    bytes = framed(pamphlet)
    expect write_bytes("editor", bytes[..2], 1s).bytes().is_empty()
    expect write_bytes("editor", bytes[2..9], 1s).bytes().is_empty()
    reply = write_bytes("editor", concat([bytes[9..], framed(pamphlet.replace("pam", "x"))]), 1s)
    expect reply.bytes() == concat([framed(submitted), framed(submitted)])
  })
}

test "a bad message closes the connection, and what follows it isn't run" {
  message: Text = each(
    "",
    "hello",
    `{"type":"dance"}`,
    requests.submit("empty", []),
    requests.submit("", [`{"name":"a","source":""}`]),
    requests.submit("typo", [`{"name":"a","source":"","cite":["x"]}`]),
  )
  with_server(() => {
    reply = write_bytes("stranger", concat([framed(message), framed(pamphlet)]), 1s)
    expect is_refusal(unframed(reply.bytes()), "bad_message")
    expect reply.is_closed()
    expect send("editor", pamphlet) == submitted
  })
}

test "a frame that's too large is refused before it's read" {
  with_server(() => {
    reply = write_bytes("editor", u32((16 << 20) + 1).be_bytes(), 1s)
    expect is_refusal(unframed(reply.bytes()), "bad_message")
  })
}

test "a shutdown doesn't wait for an idle client" {
  with_server(() => {
    expect send("editor", pamphlet) == submitted
    since = checkpoint()
    send_sigterm()
    expect since.exit_codes() == [0]
    expect checkpoint().at - since.at < 1000
  })
}

// ## Editors

test "of editors who submit the same name at once, only one succeeds" {
  with_server(() => {
    replies = simulate(only: [], () => tasks.map_index(3, i => send("editor-{i}", pamphlet)))
    expect replies.count(reply => reply == submitted) == 1
    expect replies.count(reply => is_refusal(reply, "book_exists")) == 2
  })
}

test "a book with a citation that leads nowhere is refused, and can be sent again mended" {
  with_server(() => {
    expect is_refusal(send("editor", pamphlet.replace(`"Hi"`, `"Hi","cites":["x"]`)), "bad_book")
    expect send("editor", pamphlet) == submitted
  })
}

// ## Paginating

test "chapters are sent out until nothing moves" {
  with_server(() => {
    expect send("editor", novel) == submitted
    first = next("ann")
    expect first
      == `{"type":"job","job":1,"book":"novel","chapter":"preface","start":1,`
        + `"references":{"storm":null},"passages":[],"source":"See the storm."}`
    second = next("bob")
    expect second
      == `{"type":"job","job":2,"book":"novel","chapter":"story","start":3,`
        + `"references":{},"passages":["storm"],"source":"It rained."}`
    expect report("bob", second, 10, `{"storm":9}`) == received
    expect report("ann", first, 2) == received
    expect status("novel") == `{"type":"working","pass":2,"chapter":"preface"}`

    // With the reference filled in, the preface runs over, which moves the storm.
    third = next("ann")
    expect third.contains(`"chapter":"preface","start":1,"references":{"storm":9}`)
    expect report("ann", third, 3) == received
    fourth = next("ann")
    expect fourth.contains(`"chapter":"story","start":4,`)
    expect report("ann", fourth, 10, `{"storm":10}`) == received
    fifth = next("bob")
    expect fifth.contains(`"chapter":"preface","start":1,"references":{"storm":10}`)
    expect report("bob", fifth, 3) == received

    expect status("novel")
      == `{"type":"finished","passes":3,"chapters":[`
        + `{"name":"preface","start":1,"length":3,"passages":{}},`
        + `{"name":"story","start":4,"length":10,"passages":{"storm":10}}]}`
  })
}

test "a result for an outdated start is stale, and its chapter goes out again" {
  with_server(() => {
    expect send("editor", with_field(novel, "first_page", "101")) == submitted
    preface = next("ann")
    story = next("bob")
    expect story.contains(`"chapter":"story","start":103,`)
    expect report("ann", preface, 5) == received
    expect report("bob", story, 10, `{"storm":109}`) == stale
    expect next("bob").contains(`"chapter":"story","start":106,`)
  })
}

test "a book that cycles is stopped, and the chapter that flips is named" {
  with_server(() => {
    expect send("editor", novel) == submitted
    for (preface_length, storm) in [(2, 9), (3, 10), (2, 9)] {
      expect report("ann", next("ann"), preface_length) == received
      expect report("ann", next("ann"), 10, "\{\"storm\":{storm}}") == received
    }

    expect status("novel") == `{"type":"flipping","passes":3,"period":2,"chapters":["preface"]}`
  })
}

test "a report has to put each cited passage inside the chapter" {
  with_server(() => {
    expect send("editor", novel) == submitted
    _ = next("ann")
    story = next("bob")
    for passages in [`{}`, `{"storm":2}`, `{"storm":13}`, `{"storm":-9223372036854775808}`] {
      expect is_refusal(report("bob", story, 10, passages), "bad_report")
    }

    expect is_refusal(report("bob", story, 0, `{"storm":3}`), "bad_report")
    expect report("bob", story, 10, `{"storm":12,"uncited":99}`) == received
  })
}

test "only the worker that has a job can report it, and only once" {
  with_server(() => {
    expect send("editor", novel) == submitted
    preface = next("ann")
    expect is_refusal(report("bob", preface, 9), "not_your_job")
    _ = next("bob")
    expect is_refusal(report("bob", preface, 9), "not_your_job")
    expect report("ann", preface, 2) == received
    expect is_refusal(report("ann", preface, 9), "not_your_job")
  })
}

test "books take turns at the workers" {
  with_server(() => {
    expect is_refusal(status("novel"), "no_such_book")
    for book in [novel, pamphlet] { expect send("editor", book) == submitted }
    books = ["ann", "bob", "cy"].map(worker => json.parse(next(worker)).at("book").text())
    expect books == ["novel", "pamphlet", "novel"]
  })
}

test "a worker that can't set a chapter stops the book, and the editor is told why" {
  with_server(() => {
    expect send("editor", novel) == submitted
    _ = next("ann")
    story = next("bob")
    expect send("ann", requests.give_up(1, "no font")) == received
    expect status("novel") == `{"type":"failed","chapter":"preface","reason":"no font"}`
    expect report("bob", story, 10, `{"storm":9}`) == stale
  })
}

test "a book that grows without end is stopped" {
  with_server(() => {
    expect send("editor", novel) == submitted
    for length in [2, 1_000, 100_000] {
      expect report("ann", next("ann"), length) == received
      expect report("ann", next("ann"), 1, "\{\"storm\":{length + 1}}") == received
    }

    expect report("ann", next("ann"), 100_001) == received
    expect status("novel")
      == `{"type":"failed","chapter":"preface","reason":"the chapter is over 100000 pages long"}`
  })
}

// ## Vanished workers

type Departure = closes | talks_nonsense | goes_silent | goes_silent_mid_frame | closes_mid_frame

test "a worker that leaves in any way loses its job to another" {
  departure = each(Departure.all)
  with_server(() => {
    expect send("editor", pamphlet) == submitted
    lost = next("ann")
    if departure is :goes_silent_mid_frame | :closes_mid_frame {
      _ = write_bytes("ann", framed("half of a message")[..9], 1s)
    }

    match departure {
      :closes | :closes_mid_frame => close("ann")
      :talks_nonsense => _ = send("ann", "nonsense")
      :goes_silent | :goes_silent_mid_frame => wait(61s)
    }

    job = next("bob")
    expect is_refusal(report("ann again", lost, 99), "not_your_job")
    expect report("bob", job, 4) == received
    expect status("pamphlet") == finished_pamphlet
  })
}

test "a worker that leaves while it's waiting for a book loses its job at once" {
  with_server(lease: 5s, () => {
    expect send("editor", pamphlet) == submitted
    _ = next("ann")
    expect send("ann", requests.wait("pamphlet")) == ""
    close("ann")
    expect next("bob").contains(`"chapter":"only"`)
  })
}

test "a worker that has left isn't given a job by a request that it sent before" {
  with_server(() => {
    expect send("editor", pamphlet) == submitted
    queued: List<Text> = [requests.wait("pamphlet"), requests.next, requests.wait("pamphlet")]
    _ = write_bytes("ann", queued.map(request => framed(request)).flatten(), 1s)
    close("ann")
    wait(31s)
    expect id_of(next("bob")) == 1
  })
}

// One of each kind of request. None of them ends the pamphlet.
type Errand = submit | revise | status | wait | list | remove | next | heartbeat | report | give_up

fn Errand.request(self) -> Text {
  match self {
    :submit => requests.submit("pamphlet", [`{"name":"again","source":""}`])
    :revise => requests.revise("pamphlet", 1, [`{"keep":"only"}`])
    :status => requests.status("pamphlet")
    :wait => requests.wait("pamphlet")
    :list => requests.list
    :remove => requests.remove("novel")
    :next => requests.next
    :heartbeat => requests.heartbeat(1)
    :report => requests.report(0, 4)
    :give_up => requests.give_up(0, "no font")
  }
}

type Errands = List<Errand> where it.size <= 8

test "whatever a worker has asked for, its job goes to another as soon as it leaves" (
  errands: Errands,
  sends_all_at_once: Bool,
) {
  with_server(() => {
    expect send("editor", pamphlet) == submitted
    _ = next("ann")
    frames = errands.map(errand => framed(errand.request()))
    if sends_all_at_once {
      _ = write_bytes("ann", frames.flatten(), 1s)
    } else {
      for frame in frames { _ = write_bytes("ann", frame, 1s) }
    }

    close("ann")
    job = next("bob")
    expect job.contains(`"chapter":"only"`)
    expect report("bob", job, 4) == received
  })
}

test "however short memory is when a worker leaves, its job is lost once and goes to another" (
  errands: Errands,
  goes_silent: Bool,
) {
  with_server(lease: 5s, () => {
    expect send("editor", pamphlet) == submitted
    _ = next("ann")

    // The state can't grow, so any change may panic.
    sim.allow_panics(1_000)
    runtime.simulate_memory_shortage(true)
    for errand in errands { _ = write_bytes("ann", framed(errand.request()), 1s) }
    if not goes_silent { close("ann") }
    wait(5m)  // Requests may be queued behind a `wait`, and are run even after a close.
    runtime.simulate_memory_shortage(false)

    wait(2s)
    expect status("pamphlet") == troubled("only", `{"chapter":"only","lost":1,"refusal":null}`)
    expect report("bob", next("bob"), 4) == received
    expect status("pamphlet") == finished_pamphlet
  })
}

test "a worker that asks for another job gives back the one that it had" {
  with_server(() => {
    expect send("editor", pamphlet) == submitted
    first = next("ann")
    second = next("ann")
    expect is_refusal(report("ann", first, 99), "not_your_job")
    expect report("ann", second, 4) == received
    expect status("pamphlet") == finished_pamphlet
  })
}

test "heartbeats keep a slow worker's job, for as long as they come within the lease" {
  with_server(lease: 5s, () => {
    expect send("editor", pamphlet) == submitted
    job = next("ann")
    for _ in 0..5 {
      wait(4s)
      expect heartbeat("ann", job) == keep_going
    }

    wait(6s)
    expect write_bytes("ann", "", 1s).is_closed()
    expect next("bob").contains(`"chapter":"only"`)
  })
}

test "a heartbeat tells a worker that its job has gone stale" {
  with_server(() => {
    expect send("editor", novel) == submitted
    preface = next("ann")
    story = next("bob")
    expect heartbeat("bob", story) == keep_going
    expect report("ann", preface, 5) == received
    expect heartbeat("bob", story) == stale

    // When bob leaves, that mustn't take the chapter from its new worker.
    again = next("ann")
    close("bob")
    wait(1s)
    expect heartbeat("ann", again) == keep_going
  })
}

// Its job is more than the network will hold for a worker who isn't reading.
fn thick_pamphlet() -> Text { pamphlet.replace("Hi", "x".repeat(200_000)) }

test "a worker that stops reading a large job loses it when the lease is up" {
  with_server(lease: 5s, () => {
    expect next("ann") == ""
    expect send("editor", thick_pamphlet()) == submitted
    wait(3s)
    expect next("bob") == ""
    wait(2s)
    job = receive("bob")
    expect job.contains(`"chapter":"only"`)
    expect report("bob", job, 4) == received
    expect status("pamphlet") == finished_pamphlet
  })
}

test "a worker may take all of a long lease to read its job, and again to set it" {
  with_server(lease: 20m, () => {
    expect next("ann") == ""
    expect send("editor", thick_pamphlet()) == submitted
    wait(19m)
    job = receive("ann")
    wait(19m)
    expect report("ann", job, 4) == received
  })
}

test "any request renews a lease, even one that's refused, and the lease still runs out" {
  request: Text = each(requests.list, requests.heartbeat(99))
  with_server(lease: 5s, () => {
    expect send("editor", pamphlet) == submitted
    _ = next("ann")
    wait(4s)
    expect send("ann", request) != ""
    wait(3s)
    expect next("bob") == ""
    wait(2s)
    expect receive("bob").contains(`"chapter":"only"`)
  })
}

test "a worker can't keep its job past a minute by sending a request a byte at a time" {
  with_server(lease: 15s, () => {
    expect send("editor", pamphlet) == submitted
    _ = next("ann")
    for byte in framed(requests.list)[..6] { expect not write_bytes("ann", [byte], 9s).is_closed() }

    expect next("bob") == ""
    expect write_bytes("ann", "y", 7s).is_closed()
    expect receive("bob").contains(`"chapter":"only"`)
  })
}

type WhyJobless = never_asked | reported | gave_up | reported_stale_job | asked_in_vain

test "a client with no job may be silent for 10 minutes, even if it has had one" {
  why = each(WhyJobless.all)
  with_server(lease: 5s, () => {
    expect send("ann", pamphlet) == submitted
    if why is not :never_asked { expect id_of(next("ann")) == 1 }
    if why is :reported_stale_job | :asked_in_vain { expect remove("pamphlet") == removed }

    match why {
      :never_asked => {}
      :reported => expect send("ann", requests.report(1, 4)) == received
      :gave_up => expect send("ann", requests.give_up(1, "no font")) == received
      :reported_stale_job => expect send("ann", requests.report(1, 4)) == stale
      :asked_in_vain =>
        expect unframed(write_bytes("ann", framed(requests.next), 31s).bytes()) == no_job
    }

    wait(10m - 3s)
    expect not write_bytes("ann", "", 1s).is_closed()
    wait(3s)
    expect write_bytes("ann", "", 1s).is_closed()
  })
}

// ## Waiting for a job

test "waiting workers get jobs in the order that they asked, but not one who has left" {
  with_server(() => {
    for worker in ["gone", "ann", "bob", "cy"] { expect next(worker) == "" }
    close("gone")
    expect send("editor", novel) == submitted
    preface = receive("ann")
    expect preface.contains(`"chapter":"preface"`)
    expect receive("bob").contains(`"chapter":"story","start":3,`)
    expect receive("cy") == ""

    expect report("ann", preface, 5) == received
    expect receive("cy").contains(`"chapter":"story","start":6,`)
  })
}

test "a waiting worker takes over from one who vanishes" {
  with_server(() => {
    expect send("editor", pamphlet) == submitted
    _ = next("ann")
    expect next("bob") == ""
    close("ann")
    expect receive("bob").contains(`"chapter":"only"`)
  })
}

test "a worker is told that there's no job after 30 seconds, or at a shutdown" {
  with_server(() => {
    expect next("ann") == ""
    wait(27s)
    expect receive("ann") == ""
    wait(1s)
    expect receive("ann") == no_job

    expect next("ann") == ""
    send_sigterm()
    expect receive("ann") == no_job
  })
}

test "of workers who ask at once, only one gets each chapter" {
  with_server(() => {
    expect send("editor", novel) == submitted
    replies = simulate(only: [], () => tasks.map_index(3, i => next("worker-{i}")))
    expect replies.count(reply => reply.contains(`"chapter":"preface"`)) == 1
    expect replies.count(reply => reply.contains(`"chapter":"story"`)) == 1
    expect replies.count(reply => reply == "") == 1
  })
}

test "when two reports race, the outdated one is dropped whichever wins" {
  with_server(() => {
    expect send("editor", novel) == submitted
    preface = next("ann")
    story = next("bob")
    _ = simulate(
      only: [],
      () => tasks.all(
        () => report("ann", preface, 5),
        () => report("bob", story, 99, `{"storm":50}`),
      ),
    )

    again = next("bob")
    expect again.contains(`"chapter":"story","start":6,`)
    expect report("bob", again, 10, `{"storm":7}`) == received
    expect next("ann").contains(`"chapter":"preface","start":1,"references":{"storm":7}`)
  })
}

test "a report that's sent together with a request for a job is answered before the wait" {
  with_server(() => {
    expect send("editor", pamphlet) == submitted
    _ = next("ann")
    both = concat([framed(requests.report(1, 4)), framed(requests.next)])
    expect unframed(write_bytes("ann", both, 1s).bytes()) == received
  })
}

// ## Following and removing books

test "an editor who waits hears as soon as the book is finished" {
  with_server(() => {
    expect send("editor", pamphlet) == submitted
    job = next("ann")
    expect send("editor", requests.wait("pamphlet")) == ""
    expect report("ann", job, 4) == received
    expect unframed(write_bytes("editor", "", 1ms).bytes()) == finished_pamphlet
    expect send("editor", requests.wait("pamphlet")) == finished_pamphlet
  })
}

type EndOfWait = time_runs_out | shutdown | removal

test "a wait also ends after 30 seconds, at a shutdown, or when the book is removed" {
  end = each(EndOfWait.all)
  with_server(() => {
    expect send("editor", pamphlet) == submitted
    expect send("editor", requests.wait("pamphlet")) == ""
    match end {
      :time_runs_out => wait(29s)
      :shutdown => send_sigterm()
      :removal => {
        expect send("other editor", requests.remove("pamphlet")) == removed
        expect is_refusal(receive("editor"), "no_such_book")
        return
      }
    }

    expect receive("editor") == `{"type":"working","pass":1,"chapter":"only"}`
  })
}

test "books are listed until they're removed" {
  with_server(() => {
    for book in [pamphlet, novel] { expect send("editor", book) == submitted }
    expect send("editor", requests.list) == `{"type":"books","books":["novel","pamphlet"]}`
    expect remove("pamphlet") == removed
    expect is_refusal(remove("pamphlet"), "no_such_book")
    expect send("editor", requests.list) == `{"type":"books","books":["novel"]}`
    expect next("ann").contains(`"book":"novel"`)
  })
}

test "a result for a removed book doesn't enter a new one with the same name" {
  with_server(() => {
    expect send("editor", pamphlet) == submitted
    old_job = next("ann")
    expect remove("pamphlet") == removed
    expect heartbeat("ann", old_job) == stale
    expect send("editor", pamphlet) == submitted_at(2)
    new_job = next("bob")
    expect report("ann", old_job, 99) == stale
    expect report("bob", new_job, 4) == received
    expect status("pamphlet")
      == finished_pamphlet.replace(`"chapters"`, `"revision":2,"changed":["only"],"chapters"`)
  })
}

test "a removed book's worker who leaves doesn't take a job from the new book's worker" {
  with_server(() => {
    expect send("editor", pamphlet) == submitted
    _ = next("ann")
    expect remove("pamphlet") == removed
    expect send("editor", pamphlet) == submitted_at(2)
    job = next("bob")
    close("ann")
    expect next("cy") == ""
    expect report("bob", job, 4) == received
  })
}

// ## Giving up

fn expect_reason_told_as(reason: Str, told: Str) {
  with_novel_handed_out((preface, _) => {
    expect give_up("ann", preface, reason) == received
    expect status("novel")
      == `{"type":"failed","chapter":"preface","reason":` + json.quote(told) + "}"
  })
}

test "a long reason fails the book, and the editor gets its two ends" {
  expect_reason_told_as(
    "a".repeat(6_000) + "z".repeat(6_000),
    "a".repeat(4_000) + "[...]" + "z".repeat(4_000),
  )
}

test "a reason of 10,000 bytes is kept whole" {
  expect_reason_told_as("a".repeat(10_000), "a".repeat(10_000))
}

test "a long reason isn't cut inside a character" {
  expect_reason_told_as("€".repeat(4_000), "€".repeat(1_333) + "[...]" + "€".repeat(1_333))
}

data TypesettingLog { line: LogChars, size: LogSize }
type LogChars = List<Char> where 1 <= it.size <= 8
type LogSize = Int where 0 <= it <= 30_000

// Repeats the line, to make exactly `size` bytes.
fn TypesettingLog.text(self, size: Int) -> Text {
  var text = ""
  for at in 0..size {
    char = @line[at % @line.size]
    if text.size + char.utf8_size() > size { break }
    text.push_char(char)
  }

  text + ".".repeat(size - text.size)
}

// As many of these characters, from the first, as fit in 4,000 bytes.
fn those_that_fit(chars: [Char]) -> List<Char> {
  var kept = List<Char>(), size = 0
  for char in chars {
    size += char.utf8_size()
    if size > 4_000 { break }
    kept.push(char)
  }

  kept
}

fn plain_reason(reason: Str) -> Text {
  if reason.size <= 10_000 { return reason }
  var told = ""
  for char in those_that_fit(reason.char_list()) { told.push_char(char) }
  told.add("[...]")
  for char in reverse those_that_fit(reason.char_list().reversed()) { told.push_char(char) }
  told
}

test "whatever reason a worker gives, the book fails and the editor is told it" (
  log: TypesettingLog,
) {
  for size in [log.size, 10_000, 10_001] {
    expect_reason_told_as(log.text(size), plain_reason(log.text(size)))
  }
}

// ## Trouble

const untroubled = `{"type":"working","pass":1,"chapter":"preface"}`

test "a job counts as lost if its worker closes, asks for another or goes silent" {
  with_novel_handed_out((preface, _) => {
    expect status("novel") == untroubled
    close("bob")
    for _ in 0..2 { expect next("cy").contains(`"chapter":"story"`) }
    for _ in 0..3 {
      expect heartbeat("ann", preface) == keep_going
      wait(1s)
    }

    expect write_bytes("cy", "", 1ms).is_closed()
    expect status("novel") == troubled("preface", `{"chapter":"story","lost":3,"refusal":null}`)
  })
}

test "a chapter's latest refusal shows until a report for it is received" {
  with_novel_handed_out((_, story) => {
    expect is_refusal(report("bob", story, 4, `{"storm":9}`), "bad_report")
    expect is_refusal(report("bob", story, 4), "bad_report")
    expect status("novel")
      == troubled("preface", `{"chapter":"story","lost":0,"refusal":"there is no page for storm"}`)
    expect report("bob", story, 4, `{"storm":4}`) == received
    expect status("novel") == untroubled
  })
}

fn with_length_as_float(job: Int) -> List<u8> {
  framed(requests.report(job, 2).replace(`"length":2`, `"length":2.0`))
}

fn in_latin_1(job: Int) -> List<u8> {
  framed(requests.give_up(job, "café").bytes.replace("é", [0xe9]))
}

fn only_in_trouble(lost: Int, refusal: Str) -> Text {
  troubled("only", "\{\"chapter\":\"only\",\"lost\":{lost},\"refusal\":{json.quote(refusal)}}")
}

test "a bad message from a chapter's worker becomes its refusal" {
  with_server(() => {
    expect send("editor", pamphlet) == submitted
    detail = detail_for("ann", with_length_as_float(id_of(next("ann"))))
    expect status("pamphlet") == only_in_trouble(1, detail)

    expect detail_for("bob", in_latin_1(id_of(next("bob")))) == "must be JSON in UTF-8"
    expect status("pamphlet") == only_in_trouble(2, "must be JSON in UTF-8")

    _ = next("cy")
    expect detail_for("cy", too_large()) == "the message is too large"
    expect status("pamphlet") == only_in_trouble(3, "the message is too large")

    expect report("di", next("di"), 4) == received
    expect status("pamphlet") == finished_pamphlet
  })
}

test "a bad message is no trouble if its connection's job is stale, or it has none" {
  with_server(() => {
    expect send("editor", pamphlet) == submitted
    job = next("ann")
    expect send("editor", requests.revise("pamphlet", 1, [`{"keep":"only"}`]))
      .starts_with(`{"type":"revised"`)
    _ = detail_for("ann", with_length_as_float(id_of(job)))
    _ = detail_for("bob", framed("\{}"))
    expect status("pamphlet") == `{"type":"working","pass":1,"chapter":"only","revision":2}`
  })
}

test "a stale job is no trouble, whatever becomes of it" {
  with_novel_handed_out((preface, story) => {
    expect report("ann", preface, 3) == received
    expect is_refusal(report("bob", story, 4), "bad_report")
    close("bob")
    wait(100ms)
    expect status("novel") == `{"type":"working","pass":1,"chapter":"story"}`
  })
}

test "trouble is in chapter order, stays when pages move, and doesn't change the ending" {
  lost_preface = `{"chapter":"preface","lost":1,"refusal":null}`
  lost_story = `{"chapter":"story","lost":1,"refusal":null}`
  with_novel_handed_out((_, _) => {
    for worker in ["bob", "ann"] {
      close(worker)
      wait(100ms)
    }

    expect status("novel") == troubled("preface", "{lost_preface},{lost_story}")
    expect report("cy", next("cy"), 3) == received
    expect status("novel") == troubled("story", lost_story)
    expect report("cy", next("cy"), 4, `{"storm":5}`) == received
    expect report("cy", next("cy"), 3) == received
    expect status("novel")
      == `{"type":"finished","passes":2,"chapters":[`
        + `{"name":"preface","start":1,"length":3,"passages":{}},`
        + `{"name":"story","start":4,"length":4,"passages":{"storm":5}}]}`
  })
}

test "a `give_up` that's received clears a chapter's trouble, and later trouble starts afresh" {
  with_novel_handed_out((preface, story) => {
    expect is_refusal(report("bob", story, 4), "bad_report")
    expect give_up("bob", next("bob"), "no font") == received
    expect status("novel") == untroubled

    // The story moves, so it's tried again.
    expect report("ann", preface, 3) == received
    for _ in 0..2 { expect next("bob").contains(`"chapter":"story","start":4,`) }
    expect status("novel") == troubled("story", `{"chapter":"story","lost":1,"refusal":null}`)
  })
}

test "a stale result doesn't clear a chapter's trouble" {
  gives_up = each(false, true)
  with_novel_handed_out((preface, _) => {
    story = next("bob")
    expect report("ann", preface, 3) == received
    reply = if gives_up {
      give_up("bob", story, "")
    } else {
      report("bob", story, 4, `{"storm":4}`)
    }

    expect reply == stale
    expect status("novel") == troubled("story", `{"chapter":"story","lost":1,"refusal":null}`)
  })
}

test "a book that's submitted again starts with no trouble" {
  with_novel_handed_out((_, _) => {
    close("bob")
    expect remove("novel") == removed
    expect send("editor", novel) == submitted_at(2)
    close("ann")
    wait(100ms)
    expect status("novel") == with_field(untroubled, "revision", "2")
  })
}

test "trouble doesn't end a wait, and is in its reply" {
  with_novel_handed_out((_, _) => {
    expect send("editor", requests.wait("novel")) == ""
    wait(27s)
    expect receive("editor") == ""
    wait(1s)
    expect receive("editor") == troubled(
      "preface",
      `{"chapter":"preface","lost":1,"refusal":null},{"chapter":"story","lost":1,"refusal":null}`,
    )
  })
}

test "when workers take a chapter and vanish all at once, each lost job counts once" {
  with_server(() => {
    expect send("editor", pamphlet) == submitted
    _ = simulate(only: [], () => tasks.map_index(3, seat => {
      for _ in 0..2 { expect call("worker-{seat}", requests.next) is :job(_) }
      close("worker-{seat}")
    }))

    wait(1s)
    expect status("pamphlet") == troubled("only", `{"chapter":"only","lost":6,"refusal":null}`)
  })
}

// ## Revisions

fn only_text_changed(revision: Int) -> Text {
  `{"type":"finished","passes":1,"revision":`
    + "{revision}"
    + `,"changed":["text"],"chapters":[`
    + `{"name":"contents","start":1,"length":2,"passages":{}},`
    + `{"name":"text","start":3,"length":5,"passages":{}},`
    + `{"name":"maps","start":8,"length":3,"passages":{"map":10}}]}`
}

test "an edit that moves nothing takes one job, and a revision with no edit takes none" {
  with_finished_atlas(() => {
    expect revise(1, [keep_contents, text_from("5"), keep_maps])
      == `{"type":"revised","revision":2,"base":1}`
    expect do_jobs() == ["text at 3"]
    expect status("atlas") == only_text_changed(2)

    expect revise(2, keep_all) == revised(3, 2)
    expect status("atlas") == only_text_changed(3).replace(`["text"]`, "[]")
    expect next("ann") == ""
  })
}

test "a kept chapter is set again if its references or its start move" {
  with_finished_atlas(() => {
    expect revise(1, [keep_contents, keep_text, maps_from("4")]) == revised(2, 1)
    expect do_jobs() == ["maps at 8, find map", "contents at 1, map 11"]
    expect_finished(2, ["contents", "maps"], [1, 3, 8], "map 11")

    expect revise(2, keep_all, first_page: 11) == revised(3, 2)
    expect do_jobs() == ["contents at 11, map 21", "text at 13", "maps at 18, find map"]
    expect_finished(1, ["contents", "text", "maps"], [11, 13, 18], "map 21")
  })
}

test "a kept chapter is set again to find a newly cited passage, but that isn't a change" {
  with_finished_atlas(() => {
    cites_both = contents.replace(`"map"`, `"map","storm"`)
    expect revise(1, [cites_both, keep_text, keep_maps]) == revised(2, 1)
    expect do_jobs() == [
      "contents at 1, map 10, storm null",
      "text at 3, find storm",
      "contents at 1, map 10, storm 7",
    ]
    expect_finished(2, ["contents"], [1, 3, 8], "storm 7, map 10")
  })
}

test "chapters may be added, dropped and put in another order" {
  with_finished_atlas(() => {
    notes = `{"name":"notes","source":"1","estimated_length":4}`
    expect revise(1, [keep_contents, notes, keep_maps]) == revised(2, 1)
    expect do_jobs()
      == ["contents at 1, map 9", "notes at 3", "maps at 4, find map", "contents at 1, map 6"]
    expect_finished(2, ["contents", "notes", "maps"], [1, 3, 4], "map 6")

    expect revise(2, [keep_maps, `{"keep":"notes"}`, keep_contents]) == revised(3, 2)
    _ = do_jobs()
    expect_finished(1, ["maps", "notes", "contents"], [1, 4, 5], "map 3")
  })
}

test "a revision that's refused changes nothing" {
  with_finished_atlas(() => {
    before = status("atlas")
    expect not before.contains("revision") and not before.contains("changed")
    for (request, reason) in [
      (requests.revise("globe", 2, keep_all), "no_such_book"),
      (requests.revise("atlas", 2, keep_all), "out_of_date"),
      (requests.revise("atlas", 0, keep_all), "out_of_date"),
      (requests.revise("atlas", 2, [`{"keep":"index"}`]), "out_of_date"),
      (requests.revise("atlas", 1, [`{"keep":"index"}`]), "bad_book"),
      (requests.revise("atlas", 1, [keep_contents, keep_text, keep_text, keep_maps]), "bad_book"),
      (requests.revise("atlas", 1, [keep_contents, keep_text]), "bad_book"),
      (
        requests.revise("atlas", 1, [keep_contents, `{"keep":"text","source":"5"}`, keep_maps]),
        "bad_message",
      ),
    ] {
      expect is_refusal(send("other editor", request), reason)
      expect status("atlas") == before
    }
  })
}

test "an entry is a chapter as in `submit`, or `keep` alone" {
  request = each(
    requests.revise("atlas", 1, [`{"keep":"text","name":"text"}`]),
    requests.revise("atlas", 1, [`{"keep":"text","passages":[]}`]),
    requests.revise("atlas", 1, [`{"keep":"text","cites":null}`]),
    requests.revise("atlas", 1, [`{"keep":"text","estimated_length":null}`]),
    requests.revise("atlas", 1, [`{"keep":"text","reserved_pages":7}`]),
    requests.revise("atlas", 1, [`{"keep":"text","reserved_pages":null}`]),
    requests.revise("atlas", 1, [`{"keep":"text","keap":"text"}`]),
    requests.revise("atlas", 1, [`{"keep":""}`]),
    requests.revise("atlas", 1, [`{"keep":null,"name":"a","source":"1"}`]),
    requests.revise("atlas", 1, [`{"name":"a","source":"1","passages":null}`]),
    requests.revise("atlas", 1, [`{"name":"a","source":"1","estimated_length":100001}`]),
    requests.revise("atlas", 1, [`{"name":"a"}`]),
    requests.revise("atlas", 1, [`{"source":"1"}`]),
    requests.revise("atlas", 1, []),
    requests.revise("atlas", 1, List.filled(1_001, keep_text)),
    requests.revise("atlas", 1, keep_all, first_page: 0),
    with_field(requests.revise("atlas", 1, keep_all), "first_page", "null"),
    requests.revise("atlas", 1, keep_all).replace(`"revision":1,`, ""),
  )
  with_finished_atlas(() => {
    expect is_refusal(send("other editor", request), "bad_message")
    expect revise(1, [`{"name":"a","source":"1","estimated_length":null}`]) == revised(2, 1)
  })
}

test "an unfinished revision's jobs, trouble and pages are forgotten, and a wait carries on" {
  with_finished_atlas(() => {
    expect revise(1, [keep_contents, text_from("9"), keep_maps]) == revised(2, 1)
    expect send("reader", requests.wait("atlas")) == ""
    expect do_job("a") == "text at 3"
    expect next("a").contains(`"chapter":"maps","start":12,`)
    close("a")
    maps = next("b")
    expect status("atlas")
      == `{"type":"working","pass":1,"chapter":"maps","revision":2,`
        + `"trouble":[{"chapter":"maps","lost":1,"refusal":null}]}`

    expect revise(2, [keep_contents, text_from("5"), keep_maps]) == revised(3, 1)
    expect status("atlas") == `{"type":"working","pass":1,"chapter":"text","revision":3}`
    expect report("b", maps, 3, `{"map":14}`) == stale
    expect receive("reader") == ""
    expect do_jobs() == ["text at 3"]
    expect receive("reader") == only_text_changed(3)
  })
}

test "a revision that fails or flips can be revised, and is never a base" {
  with_finished_atlas(() => {
    expect revise(1, [keep_contents, text_from("x"), keep_maps]) == revised(2, 1)
    expect do_jobs() == ["text at 3"]
    expect status("atlas") == `{"type":"failed","chapter":"text","reason":"no font","revision":2}`

    expect revise(2, keep_all) == revised(3, 1)
    expect do_jobs() == ["text at 3"]
    expect status("atlas") == `{"type":"failed","chapter":"text","reason":"no font","revision":3}`

    expect revise(3, [contents.replace("2", "f"), text_from("5"), keep_maps]) == revised(4, 1)
    _ = do_jobs()
    expect status("atlas")
      == `{"type":"flipping","passes":3,"period":2,"chapters":["contents"],"revision":4}`

    expect revise(4, [contents, keep_text, keep_maps]) == revised(5, 1)
    expect do_jobs() == ["contents at 1, map 10", "text at 3"]
    expect_finished(1, ["contents", "text"], [1, 3, 8], "map 10")
  })
}

test "a book that has never finished is revised as if it were new" {
  with_server(() => {
    submit_atlas()
    job = next("ann")
    expect revise(1, [keep_contents, text_from("6"), keep_maps])
      == `{"type":"revised","revision":2,"base":null}`
    expect report("ann", job, 2) == stale
    expect do_jobs()
      == ["contents at 1, map null", "text at 3", "maps at 9, find map", "contents at 1, map 11"]
    expect_finished(2, ["contents", "text", "maps"], [1, 3, 9], "map 11")
  })
}

type EndOfJob = reports | gives_up | asks_again | closes

test "a job for a replaced source counts for nothing, though its page numbers still hold" {
  end = each(EndOfJob.all)
  with_finished_atlas(() => {
    expect revise(1, [keep_contents, text_from("9"), keep_maps]) == revised(2, 1)
    old_job = next("ann")
    expect revise(2, [keep_contents, text_from("5"), keep_maps]) == revised(3, 1)
    new_job = next("bob")
    expect heartbeat("ann", old_job) == stale
    match end {
      :reports => expect report("ann", old_job, 9) == stale
      :gives_up => expect give_up("ann", old_job, "no font") == stale
      :asks_again => expect next("ann") == ""
      :closes => close("ann")
    }

    wait(100ms)
    expect status("atlas") == `{"type":"working","pass":1,"chapter":"text","revision":3}`
    expect report("bob", new_job, 5) == received
    expect status("atlas") == only_text_changed(3)
  })
}

test "a revision wakes a waiting worker, and a waiting editor if it needs no job" {
  with_finished_atlas(() => {
    expect next("bob") == ""
    expect revise(1, keep_all, first_page: 11) == revised(2, 1)
    expect receive("bob").contains(`"chapter":"contents","start":11,`)

    expect send("reader", requests.wait("atlas")) == ""
    _ = write_bytes("editor", framed(requests.revise("atlas", 2, keep_all, first_page: 1)), 1ms)
    expect unframed(write_bytes("reader", "", 1ms).bytes())
      == only_text_changed(3).replace(`["text"]`, "[]")
    expect next("cy") == ""
  })
}

test "of editors who revise at once, only one succeeds" {
  with_finished_atlas(() => {
    replies = simulate(only: [], () => tasks.map_index(3, i => {
      send("editor-{i}", requests.revise("atlas", 1, [
        keep_contents,
        keep_text,
        maps_from("{4 + i}"),
      ]))
    }))

    winner = replies.find(revised(2, 1)) else panic("nobody succeeded")
    expect replies.count(reply => is_refusal(reply, "out_of_date")) == 2
    _ = do_jobs()
    expect_finished(2, ["contents", "maps"], [1, 3, 8], "map {11 + winner}")
  })
}

test "when a revision races the last report, the worker, the editor and a wait hear one story" {
  with_finished_atlas(() => {
    edit_text: List<Text> = [keep_contents, text_from("5"), keep_maps]
    expect revise(1, edit_text) == revised(2, 1)
    job = next("bob")
    expect send("reader", requests.wait("atlas")) == ""
    (to_worker, to_editor) =
      simulate(only: [], () => tasks.all(() => report("bob", job, 5), () => revise(2, edit_text)))
    expect (to_worker, to_editor) == (received, revised(3, 2))
      or (to_worker, to_editor) == (stale, revised(3, 1))

    // The wait may have been answered while revision 2 was the newest. Otherwise it carries on.
    early = receive("reader")
    expect do_jobs() == ["text at 3"]
    if early == "" {
      expect receive("reader") == only_text_changed(3)
    } else {
      expect to_worker == received and early == only_text_changed(2)
    }
  })
}

test "a revised book that's removed and submitted again starts afresh, but for its revision" {
  with_finished_atlas(() => {
    first_ending = status("atlas")
    expect revise(1, keep_all) == revised(2, 1)
    expect remove("atlas") == removed
    expect send("editor", requests.submit("atlas", [contents, text_from("5"), maps_from("3")]))
      == submitted_at(3)
    expect do_jobs().size == 4
    expect status("atlas") == first_ending.replace(
      `"chapters"`,
      `"revision":3,"changed":["contents","text","maps"],"chapters"`,
    )
  })
}

// ## Books with a removed book's name

const one_of_1 = `{"name":"one","source":"1"}`
const keep_one = `{"keep":"one"}`

test "a revision of a removed book doesn't overwrite the one that has replaced it" {
  with_server(() => {
    expect send("other editor", requests.submit("atlas", [one_of_1])) == submitted
    expect remove("atlas") == removed
    replacement =
      requests.submit("atlas", [`{"name":"one","source":"2"}`, `{"name":"two","source":"3"}`])
    reply = send("editor", replacement)
    expect is_refusal(send("other editor", requests.revise("atlas", 1, [one_of_1])), "out_of_date")
    expect reply == `{"type":"submitted","revision":2}`
    expect status("atlas") == `{"type":"working","pass":1,"chapter":"one","revision":2}`

    _ = do_jobs()
    expect status("atlas")
      == `{"type":"finished","passes":1,"revision":2,"changed":["one","two"],"chapters":[`
        + `{"name":"one","start":1,"length":2,"passages":{}},`
        + `{"name":"two","start":3,"length":3,"passages":{}}]}`

    expect revise(2, [keep_one, `{"keep":"two"}`]) == revised(3, 2)
    expect remove("atlas") == removed
    expect send("editor", replacement) == submitted_at(4)
  })
}

test "a removal is remembered through 999 others and a refusal, but the removed book is no base" {
  with_server(() => {
    submit_atlas([one_of_1])
    _ = do_jobs()
    expect remove("atlas") == removed
    for other in 0..999 {
      expect send("editor", pamphlet.replace("pamphlet", "{other}")) == submitted
      expect remove("{other}") == removed
    }

    expect is_refusal(send("editor", requests.submit("atlas", [one_of_1, one_of_1])), "bad_book")
    expect send("editor", requests.submit("atlas", [one_of_1])) == submitted_at(2)
    expect revise(2, [keep_one]) == `{"type":"revised","revision":3,"base":null}`
    expect do_jobs() == ["one at 1"]
  })
}

test "a book can be removed, and is remembered, however short memory is" {
  with_server(() => {
    submit_atlas([one_of_1])
    runtime.simulate_memory_shortage(true)
    expect remove("atlas") == removed
    runtime.simulate_memory_shortage(false)
    expect send("editor", requests.submit("atlas", [one_of_1])) == submitted_at(2)
  })
}

type Deed = submit | remove | revise | look | typeset
type Deeds = List<(Seat, Deed, Bool)> where it.size <= 40

// An editor's copy of a book. `text` counts the texts that any book has had, so none is like
// another.
data Sighting { revision: Int, text: Int }

test "whatever editors do, a revision is accepted just if its editor has seen the current text" (
  deeds: Deeds,
) {
  with_server(() => {
    var texts = 0, current = Map<Name, Int>(), seen = Map<(Int, Name), Sighting>()
    for (seat, deed, is_atlas) in [(Seat(0), Deed.submit, true)] + deeds {
      editor = "editor-{seat}"
      book: Name = if is_atlas { "atlas" } else { "globe" }
      var is_new_text = false
      match deed {
        :submit => {
          reply = send(editor, requests.submit(book, [one_of_1]))
          expect is_refusal(reply, "book_exists") == current.has(book)
          is_new_text = not current.has(book)
        }
        :remove => if call(editor, requests.remove(book)) == :removed { current.swap_remove(book) }
        :revise => {
          sighting = seen.get((seat, book)) else continue
          reply = send(editor, requests.revise(book, sighting.revision, [one_of_1]))
          is_new_text = reply.starts_with(`{"type":"revised"`)
          expect is_new_text == (current.get(book) == sighting.text)
          if not is_new_text { continue }
        }
        :look => {}
        :typeset => if status(book).starts_with(`{"type":"working"`) { _ = do_job("ann") }
      }

      if is_new_text {
        texts += 1
        current[book] = texts
      }

      text = current.get(book) else continue
      revision = json.parse(status(book)).at("revision").opt_int() else 1
      seen[(seat, book)] = Sighting { revision, text }
    }
  })
}

// ## Reservations

fn reserving(pages: Int, chapter: Str) -> Text { with_field(chapter, "reserved_pages", "{pages}") }

const flipping_contents = `{"name":"contents","source":"f","cites":["map"]}`

const atlas_with_spare_pages = `{"type":"finished","passes":2,"chapters":[`
  + `{"name":"contents","start":1,"length":4,"blank":2,"passages":{}},`
  + `{"name":"text","start":5,"length":5,"passages":{}},`
  + `{"name":"maps","start":10,"length":3,"passages":{"map":12}}]}`

test "a chapter takes the pages that it has reserved, and leaves the rest blank" {
  with_server(() => {
    submit_atlas([reserving(4, contents), text_from("5"), maps_from("3")])
    expect do_jobs()
      == ["contents at 1, map null", "text at 5", "maps at 10, find map", "contents at 1, map 12"]
    expect status("atlas") == atlas_with_spare_pages
  })
}

test "later chapters go out before one with a reservation is set, whatever its estimate" {
  first = if each(false, true) { with_field(contents, "estimated_length", "9") } else { contents }
  with_server(() => {
    submit_atlas([reserving(4, first), text_from("5"), maps_from("3")])
    job = next("a")
    expect job.contains(`"chapter":"contents"`)
    expect do_job("b") == "text at 5"
    expect report("a", job, 2) == received
    _ = do_jobs()
    expect status("atlas") == atlas_with_spare_pages
  })
}

test "a chapter that flips only within its reservation isn't named" {
  index = flipping_contents.replace("contents", "index")
  is_reserved = each(true, false)
  with_server(() => {
    last = if is_reserved { reserving(3, index) } else { index }
    submit_atlas([flipping_contents, text_from("5"), maps_from("3"), last])
    _ = do_jobs()
    named = if is_reserved { `["contents"]` } else { `["contents","index"]` }
    expect status("atlas") == `{"type":"flipping","passes":3,"period":2,"chapters":` + named + "}"
  })
}

test "a passage can't be on a blank page" {
  with_server(() => {
    submit_atlas([contents, text_from("5"), reserving(6, maps_from("3"))])
    for _ in 0..2 { _ = do_job("ann") }
    maps = next("ann")
    expect maps.contains(`"chapter":"maps","start":8,`)
    expect is_refusal(report("ann", maps, 3, `{"map":12}`), "bad_report")
    expect report("ann", maps, 3, `{"map":10}`) == received
    _ = do_jobs()
    expect status("atlas")
      .ends_with(`{"name":"maps","start":8,"length":6,"blank":3,"passages":{"map":10}}]}`)
  })
}

test "a reservation is a whole number from 1 to 100,000" {
  text =
    with_field(text_from("5"), "reserved_pages", each("0", "-1", "100001", "1.5", `"4"`, "null"))
  with_server(() => {
    for request in [requests.submit("atlas", [text]), requests.revise("atlas", 1, [text])] {
      expect is_refusal(send("other editor", request), "bad_message")
    }

    no_estimate = with_field(contents, "estimated_length", "null")
    submit_atlas([reserving(100_000, no_estimate), reserving(1, maps_from("1"))])
    _ = do_jobs()
    expect status("atlas")
      == `{"type":"finished","passes":2,"chapters":[`
        + `{"name":"contents","start":1,"length":100000,"blank":99998,"passages":{}},`
        + `{"name":"maps","start":100001,"length":1,"blank":0,"passages":{"map":100001}}]}`
  })
}

test "a book fails if it settles with a chapter that would run into the next" {
  with_server(() => {
    submit_atlas([contents, reserving(4, text_from("5")), maps_from("3")])
    expect do_jobs()
      == ["contents at 1, map null", "text at 3", "maps at 7, find map", "contents at 1, map 9"]
    expect status("atlas")
      == `{"type":"failed","chapter":"text",`
        + `"reason":"the chapter fills 5 pages, but has 4 reserved",`
        + `"overruns":[{"chapter":"text","filled":5,"reserved":4}]}`
  })
}

const three_pages = `{"name":"contents","source":"3"}`

fn submit_cramped_atlas(maps: Str) {
  submit_atlas([
    reserving(2, three_pages),
    reserving(5, text_from("5")),
    reserving(4, maps_from(maps)),
  ])
  _ = do_jobs()
}

test "every overrun is told at once, so one revision can mend them all" {
  with_server(() => {
    submit_cramped_atlas(maps: "6")
    expect status("atlas")
      == `{"type":"failed","chapter":"contents",`
        + `"reason":"the chapter fills 3 pages, but has 2 reserved","overruns":[`
        + `{"chapter":"contents","filled":3,"reserved":2},`
        + `{"chapter":"maps","filled":6,"reserved":4}]}`

    expect revise(1, [reserving(3, three_pages), keep_text, reserving(6, maps_from("6"))])
      == `{"type":"revised","revision":2,"base":null}`
    _ = do_jobs()
    expect_finished(1, ["contents", "text", "maps"], [1, 4, 9], "")
  })
}

test "a book that fails by a `give_up` has no `overruns`, though a chapter overran" {
  with_server(() => {
    submit_cramped_atlas(maps: "x")
    expect status("atlas") == `{"type":"failed","chapter":"maps","reason":"no font"}`
  })
}

test "a chapter may overrun on the way, and `blank` is what its last setting left" {
  with_server(() => {
    submit_atlas([reserving(4, contents), text_from("5"), maps_from("3")])
    expect report("ann", next("ann"), each(0, 4, 5, 100_000)) == received
    expect do_jobs() == ["text at 5", "maps at 10, find map", "contents at 1, map 12"]
    expect status("atlas") == atlas_with_spare_pages
  })
}

test "a reservation doesn't lift the limit on a chapter's pages" {
  with_server(() => {
    submit_atlas([reserving(4, contents), maps_from("3")])
    expect report("ann", next("ann"), 100_001) == received
    expect status("atlas")
      == `{"type":"failed","chapter":"contents","reason":"the chapter is over 100000 pages long"}`
  })
}

test "a spare page cures a contents list that flips" {
  with_server(() => {
    submit_atlas([flipping_contents, text_from("5"), maps_from("3")])
    _ = do_jobs()
    expect status("atlas") == `{"type":"flipping","passes":3,"period":2,"chapters":["contents"]}`

    expect revise(1, [reserving(3, flipping_contents), keep_text, keep_maps])
      == `{"type":"revised","revision":2,"base":null}`
    expect do_jobs()
      == ["contents at 1, map null", "text at 4", "maps at 9, find map", "contents at 1, map 11"]
    expect_finished(2, ["contents", "text", "maps"], [1, 4, 9], "map 11")
    expect status("atlas").contains(`{"name":"contents","start":1,"length":3,"blank":1,`)
  })
}

// Its chapters are at pages 1, 3 and 10, and `text` fills 5 of its 7 pages.
fn with_roomy_atlas(scenario: fn()) {
  with_server(() => {
    submit_atlas([contents, reserving(7, text_from("5")), maps_from("3")])
    _ = do_jobs()
    scenario()
  })
}

test "spare pages absorb a correction, and `keep` carries the reservation over" {
  with_roomy_atlas(() => {
    expect status("atlas")
      == `{"type":"finished","passes":2,"chapters":[`
        + `{"name":"contents","start":1,"length":2,"passages":{}},`
        + `{"name":"text","start":3,"length":7,"blank":2,"passages":{}},`
        + `{"name":"maps","start":10,"length":3,"passages":{"map":12}}]}`

    expect revise(1, [keep_contents, reserving(7, text_from("7")), keep_maps]) == revised(2, 1)
    expect do_jobs() == ["text at 3"]
    expect_finished(1, ["text"], [1, 3, 10], "map 12")
    expect status("atlas").contains(`"start":3,"length":7,"blank":0,`)

    expect revise(2, keep_all, first_page: 11) == revised(3, 2)
    _ = do_jobs()
    expect_finished(1, ["contents", "text", "maps"], [11, 13, 20], "map 22")
    expect status("atlas").contains(`"start":13,"length":7,"blank":0,`)
  })
}

test "a kept chapter that isn't set again still has its blank pages" {
  with_roomy_atlas(() => {
    for revision in 1..3 {
      expect revise(revision, keep_all) == revised(revision + 1, revision)
      expect status("atlas").contains(`"start":3,"length":7,"blank":2,`)
    }
  })
}

test "a reservation that's added holds at once, and one that's dropped is the base's length" {
  with_finished_atlas(() => {
    expect revise(1, [keep_contents, reserving(7, text_from("5")), keep_maps]) == revised(2, 1)
    expect do_jobs() == ["contents at 1, map 12", "text at 3", "maps at 10, find map"]
    expect_finished(1, ["contents", "text", "maps"], [1, 3, 10], "map 12")

    expect revise(2, [keep_contents, text_from("5"), keep_maps]) == revised(3, 2)
    expect do_jobs() == ["text at 3", "maps at 8, find map", "contents at 1, map 10"]
    expect_finished(2, ["contents", "text", "maps"], [1, 3, 8], "map 10")
    expect not status("atlas").contains("blank")
  })
}

test "a revision that overruns ends a wait, isn't a base, and is cured by more pages" {
  with_roomy_atlas(() => {
    expect revise(1, [keep_contents, reserving(7, text_from("8")), keep_maps]) == revised(2, 1)
    expect send("reader", requests.wait("atlas")) == ""
    expect do_jobs() == ["text at 3"]
    expect receive("reader")
      == `{"type":"failed","chapter":"text",`
        + `"reason":"the chapter fills 8 pages, but has 7 reserved","revision":2,`
        + `"overruns":[{"chapter":"text","filled":8,"reserved":7}]}`

    expect revise(2, [keep_contents, reserving(8, text_from("8")), keep_maps]) == revised(3, 1)
    _ = do_jobs()
    expect_finished(1, ["contents", "text", "maps"], [1, 3, 11], "map 13")
  })
}
