// These tests run the real main on a simulated network and clock, so a wait takes no time and a
// race can be repeated.
import json
import runtime
import sim
import tasks
import server/scenarios { checkpoint, close, send_sigterm, wait, write_bytes }
import ./scenes/helpers/books { finished_pamphlet, novel, pamphlet, with_novel_handed_out }
import ./scenes/helpers/clients {
  call, detail_for, framed, give_up, heartbeat, id_of, next, receive, remove, report, send, status,
  too_large, unframed,
}
import ./scenes/helpers/replies {
  is_refusal, keep_going, no_job, received, removed, stale, submitted, submitted_at, troubled,
}
import ./scenes/helpers/requests { with_field }

with scenarios

// With no `lease`, the server has its default one.
pub fn with_server(lease: Duration? = none, scenario: fn()) {
  var arguments: List<Text> = ["--listen", "127.0.0.1:8090"]
  if lease is some(time) { arguments += ["--lease", "{time}"] }
  scenarios.run(main, settings: arguments.map(argument => argument[..]), scenario)
}

// ## Frames

test "a request may arrive in pieces, or together with the next" {
  with_server(() => {
    bytes = framed(pamphlet)
    expect write_bytes("editor", bytes[..2], 1s).bytes().is_empty()
    expect write_bytes("editor", bytes[2..9], 1s).bytes().is_empty()
    reply = write_bytes("editor", concat([bytes[9..], framed(pamphlet.replace("pam", "x"))]), 1s)
    expect reply.bytes() == concat([framed(submitted), framed(submitted)])
  })
}

test "a bad message closes the connection, and what follows it isn't run" {
  message: Text = each(
    "",
    "hello",
    `{"type":"dance"}`,
    requests.submit("empty", []),
    requests.submit("", [`{"name":"a","source":""}`]),
    requests.submit("typo", [`{"name":"a","source":"","cite":["x"]}`]),
  )
  with_server(() => {
    reply = write_bytes("stranger", concat([framed(message), framed(pamphlet)]), 1s)
    expect is_refusal(unframed(reply.bytes()), "bad_message")
    expect reply.is_closed()
    expect send("editor", pamphlet) == submitted
  })
}

test "a frame that's too large is refused before it's read" {
  with_server(() => {
    reply = write_bytes("editor", u32((16 << 20) + 1).be_bytes(), 1s)
    expect is_refusal(unframed(reply.bytes()), "bad_message")
  })
}

test "a shutdown doesn't wait for an idle client" {
  with_server(() => {
    expect send("editor", pamphlet) == submitted
    since = checkpoint()
    send_sigterm()
    expect since.exit_codes() == [0]
    expect checkpoint().at - since.at < 1000
  })
}

// ## Editors

test "of editors who submit the same name at once, only one succeeds" {
  with_server(() => {
    replies = simulate(only: [], () => tasks.map_index(3, i => send("editor-{i}", pamphlet)))
    expect replies.count(reply => reply == submitted) == 1
    expect replies.count(reply => is_refusal(reply, "book_exists")) == 2
  })
}

test "a book with a citation that leads nowhere is refused, and can be sent again mended" {
  with_server(() => {
    expect is_refusal(send("editor", pamphlet.replace(`"Hi"`, `"Hi","cites":["x"]`)), "bad_book")
    expect send("editor", pamphlet) == submitted
  })
}

// ## Paginating

test "chapters are sent out until nothing moves" {
  with_server(() => {
    expect send("editor", novel) == submitted
    first = next("ann")
    expect first
      == `{"type":"job","job":1,"book":"novel","chapter":"preface","start":1,`
        + `"references":{"storm":null},"passages":[],"source":"See the storm."}`
    second = next("bob")
    expect second
      == `{"type":"job","job":2,"book":"novel","chapter":"story","start":3,`
        + `"references":{},"passages":["storm"],"source":"It rained."}`
    expect report("bob", second, 10, `{"storm":9}`) == received
    expect report("ann", first, 2) == received
    expect status("novel") == `{"type":"working","pass":2,"chapter":"preface"}`

    // With the reference filled in, the preface runs over, which moves the storm.
    third = next("ann")
    expect third.contains(`"chapter":"preface","start":1,"references":{"storm":9}`)
    expect report("ann", third, 3) == received
    fourth = next("ann")
    expect fourth.contains(`"chapter":"story","start":4,`)
    expect report("ann", fourth, 10, `{"storm":10}`) == received
    fifth = next("bob")
    expect fifth.contains(`"chapter":"preface","start":1,"references":{"storm":10}`)
    expect report("bob", fifth, 3) == received

    expect status("novel")
      == `{"type":"finished","passes":3,"chapters":[`
        + `{"name":"preface","start":1,"length":3,"passages":{}},`
        + `{"name":"story","start":4,"length":10,"passages":{"storm":10}}]}`
  })
}

test "a result for an outdated start is stale, and its chapter goes out again" {
  with_server(() => {
    expect send("editor", with_field(novel, "first_page", "101")) == submitted
    preface = next("ann")
    story = next("bob")
    expect story.contains(`"chapter":"story","start":103,`)
    expect report("ann", preface, 5) == received
    expect report("bob", story, 10, `{"storm":109}`) == stale
    expect next("bob").contains(`"chapter":"story","start":106,`)
  })
}

test "a book that cycles is stopped, and the chapter that flips is named" {
  with_server(() => {
    expect send("editor", novel) == submitted
    for (preface_length, storm) in [(2, 9), (3, 10), (2, 9)] {
      expect report("ann", next("ann"), preface_length) == received
      expect report("ann", next("ann"), 10, "\{\"storm\":{storm}}") == received
    }

    expect status("novel") == `{"type":"flipping","passes":3,"period":2,"chapters":["preface"]}`
  })
}

test "a report has to put each cited passage inside the chapter" {
  with_server(() => {
    expect send("editor", novel) == submitted
    _ = next("ann")
    story = next("bob")
    for passages in [`{}`, `{"storm":2}`, `{"storm":13}`, `{"storm":-9223372036854775808}`] {
      expect is_refusal(report("bob", story, 10, passages), "bad_report")
    }

    expect is_refusal(report("bob", story, 0, `{"storm":3}`), "bad_report")
    expect report("bob", story, 10, `{"storm":12,"uncited":99}`) == received
  })
}

test "only the worker that has a job can report it, and only once" {
  with_server(() => {
    expect send("editor", novel) == submitted
    preface = next("ann")
    expect is_refusal(report("bob", preface, 9), "not_your_job")
    _ = next("bob")
    expect is_refusal(report("bob", preface, 9), "not_your_job")
    expect report("ann", preface, 2) == received
    expect is_refusal(report("ann", preface, 9), "not_your_job")
  })
}

test "books take turns at the workers" {
  with_server(() => {
    expect is_refusal(status("novel"), "no_such_book")
    for book in [novel, pamphlet] { expect send("editor", book) == submitted }
    books = ["ann", "bob", "cy"].map(worker => json.parse(next(worker)).at("book").text())
    expect books == ["novel", "pamphlet", "novel"]
  })
}

test "a worker that can't set a chapter stops the book, and the editor is told why" {
  with_server(() => {
    expect send("editor", novel) == submitted
    _ = next("ann")
    story = next("bob")
    expect send("ann", requests.give_up(1, "no font")) == received
    expect status("novel") == `{"type":"failed","chapter":"preface","reason":"no font"}`
    expect report("bob", story, 10, `{"storm":9}`) == stale
  })
}

test "a book that grows without end is stopped" {
  with_server(() => {
    expect send("editor", novel) == submitted
    for length in [2, 1_000, 100_000] {
      expect report("ann", next("ann"), length) == received
      expect report("ann", next("ann"), 1, "\{\"storm\":{length + 1}}") == received
    }

    expect report("ann", next("ann"), 100_001) == received
    expect status("novel")
      == `{"type":"failed","chapter":"preface","reason":"the chapter is over 100000 pages long"}`
  })
}

// ## Vanished workers

type Departure = closes | talks_nonsense | goes_silent | goes_silent_mid_frame | closes_mid_frame

test "a worker that leaves in any way loses its job to another" {
  departure = each(Departure.all)
  with_server(() => {
    expect send("editor", pamphlet) == submitted
    lost = next("ann")
    if departure is :goes_silent_mid_frame | :closes_mid_frame {
      _ = write_bytes("ann", framed("half of a message")[..9], 1s)
    }

    match departure {
      :closes | :closes_mid_frame => close("ann")
      :talks_nonsense => _ = send("ann", "nonsense")
      :goes_silent | :goes_silent_mid_frame => wait(61s)
    }

    job = next("bob")
    expect is_refusal(report("ann again", lost, 99), "not_your_job")
    expect report("bob", job, 4) == received
    expect status("pamphlet") == finished_pamphlet
  })
}

test "a worker that leaves while it's waiting for a book loses its job at once" {
  with_server(lease: 5s, () => {
    expect send("editor", pamphlet) == submitted
    _ = next("ann")
    expect send("ann", requests.wait("pamphlet")) == ""
    close("ann")
    expect next("bob").contains(`"chapter":"only"`)
  })
}

test "a worker that has left isn't given a job by a request that it sent before" {
  with_server(() => {
    expect send("editor", pamphlet) == submitted
    queued: List<Text> = [requests.wait("pamphlet"), requests.next, requests.wait("pamphlet")]
    _ = write_bytes("ann", queued.map(request => framed(request)).flatten(), 1s)
    close("ann")
    wait(31s)
    expect id_of(next("bob")) == 1
  })
}

// One of each kind of request. None of them ends the pamphlet.
type Errand = submit | revise | status | wait | list | remove | next | heartbeat | report | give_up

fn Errand.request(self) -> Text {
  match self {
    :submit => requests.submit("pamphlet", [`{"name":"again","source":""}`])
    :revise => requests.revise("pamphlet", 1, [`{"keep":"only"}`])
    :status => requests.status("pamphlet")
    :wait => requests.wait("pamphlet")
    :list => requests.list
    :remove => requests.remove("novel")
    :next => requests.next
    :heartbeat => requests.heartbeat(1)
    :report => requests.report(0, 4)
    :give_up => requests.give_up(0, "no font")
  }
}

type Errands = List<Errand> where it.size <= 8

test "whatever a worker has asked for, its job goes to another as soon as it leaves" (
  errands: Errands,
  sends_all_at_once: Bool,
) {
  with_server(() => {
    expect send("editor", pamphlet) == submitted
    _ = next("ann")
    frames = errands.map(errand => framed(errand.request()))
    if sends_all_at_once {
      _ = write_bytes("ann", frames.flatten(), 1s)
    } else {
      for frame in frames { _ = write_bytes("ann", frame, 1s) }
    }

    close("ann")
    job = next("bob")
    expect job.contains(`"chapter":"only"`)
    expect report("bob", job, 4) == received
  })
}

test "however short memory is when a worker leaves, its job is lost once and goes to another" (
  errands: Errands,
  goes_silent: Bool,
) {
  with_server(lease: 5s, () => {
    expect send("editor", pamphlet) == submitted
    _ = next("ann")

    // The state can't grow, so any change may panic.
    sim.allow_panics(1_000)
    runtime.simulate_memory_shortage(true)
    for errand in errands { _ = write_bytes("ann", framed(errand.request()), 1s) }
    if not goes_silent { close("ann") }
    wait(5m)  // Requests may be queued behind a `wait`, and are run even after a close.
    runtime.simulate_memory_shortage(false)

    wait(2s)
    expect status("pamphlet") == troubled("only", `{"chapter":"only","lost":1,"refusal":null}`)
    expect report("bob", next("bob"), 4) == received
    expect status("pamphlet") == finished_pamphlet
  })
}

test "a worker that asks for another job gives back the one that it had" {
  with_server(() => {
    expect send("editor", pamphlet) == submitted
    first = next("ann")
    second = next("ann")
    expect is_refusal(report("ann", first, 99), "not_your_job")
    expect report("ann", second, 4) == received
    expect status("pamphlet") == finished_pamphlet
  })
}

test "heartbeats keep a slow worker's job, for as long as they come within the lease" {
  with_server(lease: 5s, () => {
    expect send("editor", pamphlet) == submitted
    job = next("ann")
    for _ in 0..5 {
      wait(4s)
      expect heartbeat("ann", job) == keep_going
    }

    wait(6s)
    expect write_bytes("ann", "", 1s).is_closed()
    expect next("bob").contains(`"chapter":"only"`)
  })
}

test "a heartbeat tells a worker that its job has gone stale" {
  with_server(() => {
    expect send("editor", novel) == submitted
    preface = next("ann")
    story = next("bob")
    expect heartbeat("bob", story) == keep_going
    expect report("ann", preface, 5) == received
    expect heartbeat("bob", story) == stale

    // When bob leaves, that mustn't take the chapter from its new worker.
    again = next("ann")
    close("bob")
    wait(1s)
    expect heartbeat("ann", again) == keep_going
  })
}

// Its job is more than the network will hold for a worker who isn't reading.
fn thick_pamphlet() -> Text { pamphlet.replace("Hi", "x".repeat(200_000)) }

test "a worker that stops reading a large job loses it when the lease is up" {
  with_server(lease: 5s, () => {
    expect next("ann") == ""
    expect send("editor", thick_pamphlet()) == submitted
    wait(3s)
    expect next("bob") == ""
    wait(2s)
    job = receive("bob")
    expect job.contains(`"chapter":"only"`)
    expect report("bob", job, 4) == received
    expect status("pamphlet") == finished_pamphlet
  })
}

test "a worker may take all of a long lease to read its job, and again to set it" {
  with_server(lease: 20m, () => {
    expect next("ann") == ""
    expect send("editor", thick_pamphlet()) == submitted
    wait(19m)
    job = receive("ann")
    wait(19m)
    expect report("ann", job, 4) == received
  })
}

test "any request renews a lease, even one that's refused, and the lease still runs out" {
  request: Text = each(requests.list, requests.heartbeat(99))
  with_server(lease: 5s, () => {
    expect send("editor", pamphlet) == submitted
    _ = next("ann")
    wait(4s)
    expect send("ann", request) != ""
    wait(3s)
    expect next("bob") == ""
    wait(2s)
    expect receive("bob").contains(`"chapter":"only"`)
  })
}

test "a worker can't keep its job past a minute by sending a request a byte at a time" {
  with_server(lease: 15s, () => {
    expect send("editor", pamphlet) == submitted
    _ = next("ann")
    for byte in framed(requests.list)[..6] { expect not write_bytes("ann", [byte], 9s).is_closed() }

    expect next("bob") == ""
    expect write_bytes("ann", "y", 7s).is_closed()
    expect receive("bob").contains(`"chapter":"only"`)
  })
}

type WhyJobless = never_asked | reported | gave_up | reported_stale_job | asked_in_vain

test "a client with no job may be silent for 10 minutes, even if it has had one" {
  why = each(WhyJobless.all)
  with_server(lease: 5s, () => {
    expect send("ann", pamphlet) == submitted
    if why is not :never_asked { expect id_of(next("ann")) == 1 }
    if why is :reported_stale_job | :asked_in_vain { expect remove("pamphlet") == removed }

    match why {
      :never_asked => {}
      :reported => expect send("ann", requests.report(1, 4)) == received
      :gave_up => expect send("ann", requests.give_up(1, "no font")) == received
      :reported_stale_job => expect send("ann", requests.report(1, 4)) == stale
      :asked_in_vain =>
        expect unframed(write_bytes("ann", framed(requests.next), 31s).bytes()) == no_job
    }

    wait(10m - 3s)
    expect not write_bytes("ann", "", 1s).is_closed()
    wait(3s)
    expect write_bytes("ann", "", 1s).is_closed()
  })
}

// ## Waiting for a job

test "waiting workers get jobs in the order that they asked, but not one who has left" {
  with_server(() => {
    for worker in ["gone", "ann", "bob", "cy"] { expect next(worker) == "" }
    close("gone")
    expect send("editor", novel) == submitted
    preface = receive("ann")
    expect preface.contains(`"chapter":"preface"`)
    expect receive("bob").contains(`"chapter":"story","start":3,`)
    expect receive("cy") == ""

    expect report("ann", preface, 5) == received
    expect receive("cy").contains(`"chapter":"story","start":6,`)
  })
}

test "a waiting worker takes over from one who vanishes" {
  with_server(() => {
    expect send("editor", pamphlet) == submitted
    _ = next("ann")
    expect next("bob") == ""
    close("ann")
    expect receive("bob").contains(`"chapter":"only"`)
  })
}

test "a worker is told that there's no job after 30 seconds, or at a shutdown" {
  with_server(() => {
    expect next("ann") == ""
    wait(27s)
    expect receive("ann") == ""
    wait(1s)
    expect receive("ann") == no_job

    expect next("ann") == ""
    send_sigterm()
    expect receive("ann") == no_job
  })
}

test "of workers who ask at once, only one gets each chapter" {
  with_server(() => {
    expect send("editor", novel) == submitted
    replies = simulate(only: [], () => tasks.map_index(3, i => next("worker-{i}")))
    expect replies.count(reply => reply.contains(`"chapter":"preface"`)) == 1
    expect replies.count(reply => reply.contains(`"chapter":"story"`)) == 1
    expect replies.count(reply => reply == "") == 1
  })
}

test "when two reports race, the outdated one is dropped whichever wins" {
  with_server(() => {
    expect send("editor", novel) == submitted
    preface = next("ann")
    story = next("bob")
    _ = simulate(
      only: [],
      () => tasks.all(
        () => report("ann", preface, 5),
        () => report("bob", story, 99, `{"storm":50}`),
      ),
    )

    again = next("bob")
    expect again.contains(`"chapter":"story","start":6,`)
    expect report("bob", again, 10, `{"storm":7}`) == received
    expect next("ann").contains(`"chapter":"preface","start":1,"references":{"storm":7}`)
  })
}

test "a report that's sent together with a request for a job is answered before the wait" {
  with_server(() => {
    expect send("editor", pamphlet) == submitted
    _ = next("ann")
    both = concat([framed(requests.report(1, 4)), framed(requests.next)])
    expect unframed(write_bytes("ann", both, 1s).bytes()) == received
  })
}

// ## Following and removing books

test "an editor who waits hears as soon as the book is finished" {
  with_server(() => {
    expect send("editor", pamphlet) == submitted
    job = next("ann")
    expect send("editor", requests.wait("pamphlet")) == ""
    expect report("ann", job, 4) == received
    expect unframed(write_bytes("editor", "", 1ms).bytes()) == finished_pamphlet
    expect send("editor", requests.wait("pamphlet")) == finished_pamphlet
  })
}

type EndOfWait = time_runs_out | shutdown | removal

test "a wait also ends after 30 seconds, at a shutdown, or when the book is removed" {
  end = each(EndOfWait.all)
  with_server(() => {
    expect send("editor", pamphlet) == submitted
    expect send("editor", requests.wait("pamphlet")) == ""
    match end {
      :time_runs_out => wait(29s)
      :shutdown => send_sigterm()
      :removal => {
        expect send("other editor", requests.remove("pamphlet")) == removed
        expect is_refusal(receive("editor"), "no_such_book")
        return
      }
    }

    expect receive("editor") == `{"type":"working","pass":1,"chapter":"only"}`
  })
}

test "books are listed until they're removed" {
  with_server(() => {
    for book in [pamphlet, novel] { expect send("editor", book) == submitted }
    expect send("editor", requests.list) == `{"type":"books","books":["novel","pamphlet"]}`
    expect remove("pamphlet") == removed
    expect is_refusal(remove("pamphlet"), "no_such_book")
    expect send("editor", requests.list) == `{"type":"books","books":["novel"]}`
    expect next("ann").contains(`"book":"novel"`)
  })
}

// ## Giving up

fn expect_reason_told_as(reason: Str, told: Str) {
  with_novel_handed_out((preface, _) => {
    expect give_up("ann", preface, reason) == received
    expect status("novel")
      == `{"type":"failed","chapter":"preface","reason":` + json.quote(told) + "}"
  })
}

test "a long reason fails the book, and the editor gets its two ends" {
  expect_reason_told_as(
    "a".repeat(6_000) + "z".repeat(6_000),
    "a".repeat(4_000) + "[...]" + "z".repeat(4_000),
  )
}

test "a reason of 10,000 bytes is kept whole" {
  expect_reason_told_as("a".repeat(10_000), "a".repeat(10_000))
}

test "a long reason isn't cut inside a character" {
  expect_reason_told_as("€".repeat(4_000), "€".repeat(1_333) + "[...]" + "€".repeat(1_333))
}

data TypesettingLog { line: LogChars, size: LogSize }
type LogChars = List<Char> where 1 <= it.size <= 8
type LogSize = Int where 0 <= it <= 30_000

// Repeats the line, to make exactly `size` bytes.
fn TypesettingLog.text(self, size: Int) -> Text {
  var text = ""
  for at in 0..size {
    char = @line[at % @line.size]
    if text.size + char.utf8_size() > size { break }
    text.push_char(char)
  }

  text + ".".repeat(size - text.size)
}

// As many of these characters, from the first, as fit in 4,000 bytes.
fn those_that_fit(chars: [Char]) -> List<Char> {
  var kept = List<Char>(), size = 0
  for char in chars {
    size += char.utf8_size()
    if size > 4_000 { break }
    kept.push(char)
  }

  kept
}

fn plain_reason(reason: Str) -> Text {
  if reason.size <= 10_000 { return reason }
  var told = ""
  for char in those_that_fit(reason.char_list()) { told.push_char(char) }
  told.add("[...]")
  for char in reverse those_that_fit(reason.char_list().reversed()) { told.push_char(char) }
  told
}

test "whatever reason a worker gives, the book fails and the editor is told it" (
  log: TypesettingLog,
) {
  for size in [log.size, 10_000, 10_001] {
    expect_reason_told_as(log.text(size), plain_reason(log.text(size)))
  }
}

// ## Trouble

const untroubled = `{"type":"working","pass":1,"chapter":"preface"}`

test "a job counts as lost if its worker closes, asks for another or goes silent" {
  with_novel_handed_out((preface, _) => {
    expect status("novel") == untroubled
    close("bob")
    for _ in 0..2 { expect next("cy").contains(`"chapter":"story"`) }
    for _ in 0..3 {
      expect heartbeat("ann", preface) == keep_going
      wait(1s)
    }

    expect write_bytes("cy", "", 1ms).is_closed()
    expect status("novel") == troubled("preface", `{"chapter":"story","lost":3,"refusal":null}`)
  })
}

test "a chapter's latest refusal shows until a report for it is received" {
  with_novel_handed_out((_, story) => {
    expect is_refusal(report("bob", story, 4, `{"storm":9}`), "bad_report")
    expect is_refusal(report("bob", story, 4), "bad_report")
    expect status("novel")
      == troubled("preface", `{"chapter":"story","lost":0,"refusal":"there is no page for storm"}`)
    expect report("bob", story, 4, `{"storm":4}`) == received
    expect status("novel") == untroubled
  })
}

fn with_length_as_float(job: Int) -> List<u8> {
  framed(requests.report(job, 2).replace(`"length":2`, `"length":2.0`))
}

fn in_latin_1(job: Int) -> List<u8> {
  framed(requests.give_up(job, "café").bytes.replace("é", [0xe9]))
}

fn only_in_trouble(lost: Int, refusal: Str) -> Text {
  troubled("only", "\{\"chapter\":\"only\",\"lost\":{lost},\"refusal\":{json.quote(refusal)}}")
}

test "a bad message from a chapter's worker becomes its refusal" {
  with_server(() => {
    expect send("editor", pamphlet) == submitted
    detail = detail_for("ann", with_length_as_float(id_of(next("ann"))))
    expect status("pamphlet") == only_in_trouble(1, detail)

    expect detail_for("bob", in_latin_1(id_of(next("bob")))) == "must be JSON in UTF-8"
    expect status("pamphlet") == only_in_trouble(2, "must be JSON in UTF-8")

    _ = next("cy")
    expect detail_for("cy", too_large()) == "the message is too large"
    expect status("pamphlet") == only_in_trouble(3, "the message is too large")

    expect report("di", next("di"), 4) == received
    expect status("pamphlet") == finished_pamphlet
  })
}

test "a bad message is no trouble if its connection's job is stale, or it has none" {
  with_server(() => {
    expect send("editor", pamphlet) == submitted
    job = next("ann")
    expect send("editor", requests.revise("pamphlet", 1, [`{"keep":"only"}`]))
      .starts_with(`{"type":"revised"`)
    _ = detail_for("ann", with_length_as_float(id_of(job)))
    _ = detail_for("bob", framed("\{}"))
    expect status("pamphlet") == `{"type":"working","pass":1,"chapter":"only","revision":2}`
  })
}

test "a stale job is no trouble, whatever becomes of it" {
  with_novel_handed_out((preface, story) => {
    expect report("ann", preface, 3) == received
    expect is_refusal(report("bob", story, 4), "bad_report")
    close("bob")
    wait(100ms)
    expect status("novel") == `{"type":"working","pass":1,"chapter":"story"}`
  })
}

test "trouble is in chapter order, stays when pages move, and doesn't change the ending" {
  lost_preface = `{"chapter":"preface","lost":1,"refusal":null}`
  lost_story = `{"chapter":"story","lost":1,"refusal":null}`
  with_novel_handed_out((_, _) => {
    for worker in ["bob", "ann"] {
      close(worker)
      wait(100ms)
    }

    expect status("novel") == troubled("preface", "{lost_preface},{lost_story}")
    expect report("cy", next("cy"), 3) == received
    expect status("novel") == troubled("story", lost_story)
    expect report("cy", next("cy"), 4, `{"storm":5}`) == received
    expect report("cy", next("cy"), 3) == received
    expect status("novel")
      == `{"type":"finished","passes":2,"chapters":[`
        + `{"name":"preface","start":1,"length":3,"passages":{}},`
        + `{"name":"story","start":4,"length":4,"passages":{"storm":5}}]}`
  })
}

test "a `give_up` that's received clears a chapter's trouble, and later trouble starts afresh" {
  with_novel_handed_out((preface, story) => {
    expect is_refusal(report("bob", story, 4), "bad_report")
    expect give_up("bob", next("bob"), "no font") == received
    expect status("novel") == untroubled

    // The story moves, so it's tried again.
    expect report("ann", preface, 3) == received
    for _ in 0..2 { expect next("bob").contains(`"chapter":"story","start":4,`) }
    expect status("novel") == troubled("story", `{"chapter":"story","lost":1,"refusal":null}`)
  })
}

test "a stale result doesn't clear a chapter's trouble" {
  gives_up = each(false, true)
  with_novel_handed_out((preface, _) => {
    story = next("bob")
    expect report("ann", preface, 3) == received
    reply = if gives_up {
      give_up("bob", story, "")
    } else {
      report("bob", story, 4, `{"storm":4}`)
    }

    expect reply == stale
    expect status("novel") == troubled("story", `{"chapter":"story","lost":1,"refusal":null}`)
  })
}

test "a book that's submitted again starts with no trouble" {
  with_novel_handed_out((_, _) => {
    close("bob")
    expect remove("novel") == removed
    expect send("editor", novel) == submitted_at(2)
    close("ann")
    wait(100ms)
    expect status("novel") == with_field(untroubled, "revision", "2")
  })
}

test "trouble doesn't end a wait, and is in its reply" {
  with_novel_handed_out((_, _) => {
    expect send("editor", requests.wait("novel")) == ""
    wait(27s)
    expect receive("editor") == ""
    wait(1s)
    expect receive("editor") == troubled(
      "preface",
      `{"chapter":"preface","lost":1,"refusal":null},{"chapter":"story","lost":1,"refusal":null}`,
    )
  })
}

test "when workers take a chapter and vanish all at once, each lost job counts once" {
  with_server(() => {
    expect send("editor", pamphlet) == submitted
    _ = simulate(only: [], () => tasks.map_index(3, seat => {
      for _ in 0..2 { expect call("worker-{seat}", requests.next) is :job(_) }
      close("worker-{seat}")
    }))

    wait(1s)
    expect status("pamphlet") == troubled("only", `{"chapter":"only","lost":6,"refusal":null}`)
  })
}
