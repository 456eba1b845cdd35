// Workers who vanish, fall silent or stop reading, and what becomes of their jobs.
import runtime
import sim
import server/scenarios { close, wait, write_bytes }
import /src/main { with_server }
import ./helpers/books { finished_pamphlet, novel, pamphlet }
import ./helpers/clients {
  framed, heartbeat, id_of, next, receive, remove, report, send, status, unframed,
}
import ./helpers/replies {
  is_refusal, keep_going, no_job, received, removed, stale, submitted, troubled,
}
import ./helpers/requests

with scenarios

type Departure = closes | talks_nonsense | goes_silent | goes_silent_mid_frame | closes_mid_frame

test "a worker that leaves in any way loses its job to another" {
  departure = each(Departure.all)
  with_server(() => {
    expect send("editor", pamphlet) == submitted
    lost = next("ann")
    if departure is :goes_silent_mid_frame | :closes_mid_frame {
      _ = write_bytes("ann", framed("half of a message")[..9], 1s)
    }

    match departure {
      :closes | :closes_mid_frame => close("ann")
      :talks_nonsense => _ = send("ann", "nonsense")
      :goes_silent | :goes_silent_mid_frame => wait(61s)
    }

    job = next("bob")
    expect is_refusal(report("ann again", lost, 99), "not_your_job")
    expect report("bob", job, 4) == received
    expect status("pamphlet") == finished_pamphlet
  })
}

test "a worker that leaves while it's waiting for a book loses its job at once" {
  with_server(lease: 5s, () => {
    expect send("editor", pamphlet) == submitted
    _ = next("ann")
    expect send("ann", requests.wait("pamphlet")) == ""
    close("ann")
    expect next("bob").contains(`"chapter":"only"`)
  })
}

test "a worker that has left isn't given a job by a request that it sent before" {
  with_server(() => {
    expect send("editor", pamphlet) == submitted
    queued: List<Text> = [requests.wait("pamphlet"), requests.next, requests.wait("pamphlet")]
    _ = write_bytes("ann", queued.map(request => framed(request)).flatten(), 1s)
    close("ann")
    wait(31s)
    expect id_of(next("bob")) == 1
  })
}

// One of each kind of request. None of them ends the pamphlet.
type Errand = submit | revise | status | wait | list | remove | next | heartbeat | report | give_up

fn Errand.request(self) -> Text {
  match self {
    :submit => requests.submit("pamphlet", [`{"name":"again","source":""}`])
    :revise => requests.revise("pamphlet", 1, [`{"keep":"only"}`])
    :status => requests.status("pamphlet")
    :wait => requests.wait("pamphlet")
    :list => requests.list
    :remove => requests.remove("novel")
    :next => requests.next
    :heartbeat => requests.heartbeat(1)
    :report => requests.report(0, 4)
    :give_up => requests.give_up(0, "no font")
  }
}

type Errands = List<Errand> where it.size <= 8

test "whatever a worker has asked for, its job goes to another as soon as it leaves" (
  errands: Errands,
  sends_all_at_once: Bool,
) {
  with_server(() => {
    expect send("editor", pamphlet) == submitted
    _ = next("ann")
    frames = errands.map(errand => framed(errand.request()))
    if sends_all_at_once {
      _ = write_bytes("ann", frames.flatten(), 1s)
    } else {
      for frame in frames { _ = write_bytes("ann", frame, 1s) }
    }

    close("ann")
    job = next("bob")
    expect job.contains(`"chapter":"only"`)
    expect report("bob", job, 4) == received
  })
}

test "however short memory is when a worker leaves, its job is lost once and goes to another" (
  errands: Errands,
  goes_silent: Bool,
) {
  with_server(lease: 5s, () => {
    expect send("editor", pamphlet) == submitted
    _ = next("ann")

    // The state can't grow, so any change may panic.
    sim.allow_panics(1_000)
    runtime.simulate_memory_shortage(true)
    for errand in errands { _ = write_bytes("ann", framed(errand.request()), 1s) }
    if not goes_silent { close("ann") }
    wait(5m)  // Requests may be queued behind a `wait`, and are run even after a close.
    runtime.simulate_memory_shortage(false)

    wait(2s)
    expect status("pamphlet") == troubled("only", `{"chapter":"only","lost":1,"refusal":null}`)
    expect report("bob", next("bob"), 4) == received
    expect status("pamphlet") == finished_pamphlet
  })
}

test "a worker that asks for another job gives back the one that it had" {
  with_server(() => {
    expect send("editor", pamphlet) == submitted
    first = next("ann")
    second = next("ann")
    expect is_refusal(report("ann", first, 99), "not_your_job")
    expect report("ann", second, 4) == received
    expect status("pamphlet") == finished_pamphlet
  })
}

test "heartbeats keep a slow worker's job, for as long as they come within the lease" {
  with_server(lease: 5s, () => {
    expect send("editor", pamphlet) == submitted
    job = next("ann")
    for _ in 0..5 {
      wait(4s)
      expect heartbeat("ann", job) == keep_going
    }

    wait(6s)
    expect write_bytes("ann", "", 1s).is_closed()
    expect next("bob").contains(`"chapter":"only"`)
  })
}

test "a heartbeat tells a worker that its job has gone stale" {
  with_server(() => {
    expect send("editor", novel) == submitted
    preface = next("ann")
    story = next("bob")
    expect heartbeat("bob", story) == keep_going
    expect report("ann", preface, 5) == received
    expect heartbeat("bob", story) == stale

    // When bob leaves, that mustn't take the chapter from its new worker.
    again = next("ann")
    close("bob")
    wait(1s)
    expect heartbeat("ann", again) == keep_going
  })
}

// Its job is more than the network will hold for a worker who isn't reading.
fn thick_pamphlet() -> Text { pamphlet.replace("Hi", "x".repeat(200_000)) }

test "a worker that stops reading a large job loses it when the lease is up" {
  with_server(lease: 5s, () => {
    expect next("ann") == ""
    expect send("editor", thick_pamphlet()) == submitted
    wait(3s)
    expect next("bob") == ""
    wait(2s)
    job = receive("bob")
    expect job.contains(`"chapter":"only"`)
    expect report("bob", job, 4) == received
    expect status("pamphlet") == finished_pamphlet
  })
}

test "a worker may take all of a long lease to read its job, and again to set it" {
  with_server(lease: 20m, () => {
    expect next("ann") == ""
    expect send("editor", thick_pamphlet()) == submitted
    wait(19m)
    job = receive("ann")
    wait(19m)
    expect report("ann", job, 4) == received
  })
}

test "any request renews a lease, even one that's refused, and the lease still runs out" {
  request: Text = each(requests.list, requests.heartbeat(99))
  with_server(lease: 5s, () => {
    expect send("editor", pamphlet) == submitted
    _ = next("ann")
    wait(4s)
    expect send("ann", request) != ""
    wait(3s)
    expect next("bob") == ""
    wait(2s)
    expect receive("bob").contains(`"chapter":"only"`)
  })
}

test "a worker can't keep its job past a minute by sending a request a byte at a time" {
  with_server(lease: 15s, () => {
    expect send("editor", pamphlet) == submitted
    _ = next("ann")
    for byte in framed(requests.list)[..6] { expect not write_bytes("ann", [byte], 9s).is_closed() }

    expect next("bob") == ""
    expect write_bytes("ann", "y", 7s).is_closed()
    expect receive("bob").contains(`"chapter":"only"`)
  })
}

type WhyJobless = never_asked | reported | gave_up | reported_stale_job | asked_in_vain

test "a client with no job may be silent for 10 minutes, even if it has had one" {
  why = each(WhyJobless.all)
  with_server(lease: 5s, () => {
    expect send("ann", pamphlet) == submitted
    if why is not :never_asked { expect id_of(next("ann")) == 1 }
    if why is :reported_stale_job | :asked_in_vain { expect remove("pamphlet") == removed }

    match why {
      :never_asked => {}
      :reported => expect send("ann", requests.report(1, 4)) == received
      :gave_up => expect send("ann", requests.give_up(1, "no font")) == received
      :reported_stale_job => expect send("ann", requests.report(1, 4)) == stale
      :asked_in_vain =>
        expect unframed(write_bytes("ann", framed(requests.next), 31s).bytes()) == no_job
    }

    wait(10m - 3s)
    expect not write_bytes("ann", "", 1s).is_closed()
    wait(3s)
    expect write_bytes("ann", "", 1s).is_closed()
  })
}
