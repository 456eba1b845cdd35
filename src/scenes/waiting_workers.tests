// Workers who wait in line for a job, or race each other.
import tasks
import server/scenarios { close, send_sigterm, wait, write_bytes }
import /src/main { with_server }
import ./helpers/books { novel, pamphlet }
import ./helpers/clients { framed, next, receive, report, send, unframed }
import ./helpers/replies { no_job, received, submitted }
import ./helpers/requests

with scenarios

test "waiting workers get jobs in the order that they asked, but not one who has left" {
  with_server(() => {
    for worker in ["gone", "ann", "bob", "cy"] { expect next(worker) == "" }
    close("gone")
    expect send("editor", novel) == submitted
    preface = receive("ann")
    expect preface.contains(`"chapter":"preface"`)
    expect receive("bob").contains(`"chapter":"story","start":3,`)
    expect receive("cy") == ""

    expect report("ann", preface, 5) == received
    expect receive("cy").contains(`"chapter":"story","start":6,`)
  })
}

test "a waiting worker takes over from one who vanishes" {
  with_server(() => {
    expect send("editor", pamphlet) == submitted
    _ = next("ann")
    expect next("bob") == ""
    close("ann")
    expect receive("bob").contains(`"chapter":"only"`)
  })
}

test "a worker is told that there's no job after 30 seconds, or at a shutdown" {
  with_server(() => {
    expect next("ann") == ""
    wait(27s)
    expect receive("ann") == ""
    wait(1s)
    expect receive("ann") == no_job

    expect next("ann") == ""
    send_sigterm()
    expect receive("ann") == no_job
  })
}

test "of workers who ask at once, only one gets each chapter" {
  with_server(() => {
    expect send("editor", novel) == submitted
    replies = simulate(only: [], () => tasks.map_index(3, i => next("worker-{i}")))
    expect replies.count(reply => reply.contains(`"chapter":"preface"`)) == 1
    expect replies.count(reply => reply.contains(`"chapter":"story"`)) == 1
    expect replies.count(reply => reply == "") == 1
  })
}

test "when two reports race, the outdated one is dropped whichever wins" {
  with_server(() => {
    expect send("editor", novel) == submitted
    preface = next("ann")
    story = next("bob")
    _ = simulate(
      only: [],
      () => tasks.all(
        () => report("ann", preface, 5),
        () => report("bob", story, 99, `{"storm":50}`),
      ),
    )

    again = next("bob")
    expect again.contains(`"chapter":"story","start":6,`)
    expect report("bob", again, 10, `{"storm":7}`) == received
    expect next("ann").contains(`"chapter":"preface","start":1,"references":{"storm":7}`)
  })
}

test "a report that's sent together with a request for a job is answered before the wait" {
  with_server(() => {
    expect send("editor", pamphlet) == submitted
    _ = next("ann")
    both = concat([framed(requests.report(1, 4)), framed(requests.next)])
    expect unframed(write_bytes("ann", both, 1s).bytes()) == received
  })
}
