// Has workers use up what memory the built server has left, and checks that no book is held up.
import json
import net
import server/listener
import ./helpers/built_server { with_memory }
import ./helpers/client {
  Chapter, GiveUp, Job, Report, Request, ask, chapter, check_is, fill, finish, gist, remove, report,
  status, submit, take_job,
}

fn give_up(worker: net.Conn, job: Job, reason: Str) -> json.Doc {
  ask(worker, json.encode(Request.give_up(GiveUp { job: job.job, reason })))
}

fn long_book() -> List<Chapter> {
  List.filled_by(1_000, at => Chapter { ..chapter("c{at}", source_size: 1), estimated_length: 1 })
}

// Every `give_up` is for a start that then moves.
fn check_outlasts_reasons(port: net.Port) {
  socket = net.connect("127.0.0.1", port)
  var editor = listener.wrap_outgoing(socket.id(), 60s)
  if fill(edit editor, 4 << 20, most: 30) != 30 { panic("the server was full too soon") }
  books: List<Text> = ["a", "b", "c", "d", "e", "f"]
  for book in books {
    if not submit(edit editor, book, long_book()) { panic("the server was full too soon") }
  }

  var workers = List<(net.Conn, Job)>()
  for _ in 0..24 {
    worker = net.connect("127.0.0.1", port)
    job = take_job(worker)
    workers.push((worker, job))
  }

  quitter = net.connect("127.0.0.1", port)
  for _ in 24..6_000 {
    check_is(give_up(quitter, take_job(quitter), "x".repeat(10_000)), "received")
  }

  while workers.pop() is some((worker, job)) { check_is(report(worker, job, 2), "received") }

  for book in 0..30 { remove(edit editor, "{book}") }
  finisher = net.connect("127.0.0.1", port)
  for _ in 6..6_000 {
    check_is(report(finisher, take_job(finisher), 2), "received")
  }

  for book in books {
    told = status(edit editor, book)
    check_is(told, "finished")
    if told.at("passes").int() != 1 or told.at("chapters").item(999).at("start").int() != 1_999 {
      panic("{book} has the wrong pages")
    }
  }
}

// No two passes end alike.
fn report_pass(worker: net.Conn, job: Job, pass: Int) -> json.Doc {
  passages = Map.of(job.passages, name => (name, 1 + pass % 1_000))
  ask(worker, json.encode(Request.report(Report {
    job: job.job,
    length: 1_000 + pass / 1_000,
    passages,
  })))
}

// The history of one book's passes grows until there's no room for more.
fn check_outlasts_history(port: net.Port) {
  socket = net.connect("127.0.0.1", port)
  var editor = listener.wrap_outgoing(socket.id(), 60s)
  count = fill(edit editor, 1 << 20)
  remove(edit editor, "0")
  for book in ["bystander", "slow"] {
    if not submit(edit editor, book, [chapter("only", passages: ["p"], cites: ["p"])]) {
      panic("the server was full too soon")
    }
  }

  vanisher = net.connect("127.0.0.1", port)
  _ = take_job(vanisher)
  plodder = net.connect("127.0.0.1", port)
  var job = take_job(plodder), pass = 0
  while gist(report_pass(plodder, job, pass)) == "received" {
    job = take_job(plodder)
    pass += 1
  }

  if pass < 200_000 { panic("a full server only had room for {pass} passes") }
  check_is(report_pass(plodder, job, pass), "full")
  _ = status(edit editor, "slow").at("trouble").item(0).at("refusal").text()

  _ = take vanisher
  finish(edit editor, "bystander")

  // The slow book goes on once there's room.
  for book in 1..count { remove(edit editor, "{book}") }
  check_is(report_pass(plodder, job, pass), "received")
  finish(edit editor, "slow")
}

// What these books use of the memory that's set aside for them mustn't pass for history.
fn check_finishes_slow_dense_books(port: net.Port) {
  socket = net.connect("127.0.0.1", port)
  var editor = listener.wrap_outgoing(socket.id(), 60s)
  names = List.filled_by(100_000, at => "{at}")
  var count = 0
  while submit(edit editor, "{count}", [chapter("dense", passages: names, cites: names)]) {
    count += 1
  }

  var total = count
  while submit(edit editor, "{total}", [chapter("thin", source_size: 1_000_000)]) { total += 1 }

  // The books take turns, so they all reach each pass together. The thin ones only take one.
  worker = net.connect("127.0.0.1", port)
  for pass in 0..17 {
    jobs = if pass == 0 { total } else { count }
    for _ in 0..jobs {
      check_is(report_pass(worker, take_job(worker), pass), "received")
    }
  }

  for book in 0..total { finish(edit editor, "{book}") }
}

fn main() {
  with_memory("256M", check_outlasts_reasons)
  with_memory("96M", check_outlasts_history)
  with_memory("320M", check_finishes_slow_dense_books)
}
