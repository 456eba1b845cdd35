// Has workers use up what memory the built server has left, and checks that no book is held up.
import json
import net
import server/listener
import ./client {
  Chapter, GiveUp, Job, Request, ask, chapter, check_is, fill, gist, remove, report, status, submit,
  take_job, with_memory,
}

fn give_up(worker: net.Conn, job: Job, reason: Str) -> json.Doc {
  ask(worker, json.encode(Request.give_up(GiveUp { job: job.job, reason })))
}

fn long_book() -> List<Chapter> {
  List.filled_by(1_000, at => Chapter { ..chapter("c{at}", source_size: 1), estimated_length: 1 })
}

// Every `give_up` is for a start that then moves.
fn check_outlasts_reasons(port: net.Port) {
  socket = net.connect("127.0.0.1", port)
  var editor = listener.wrap_outgoing(socket.id(), 60s)
  if fill(edit editor, 4 << 20, most: 30) != 30 { panic("the server was full too soon") }
  books: List<Text> = ["a", "b", "c", "d", "e", "f"]
  for book in books {
    if not submit(edit editor, book, long_book()) { panic("the server was full too soon") }
  }

  var workers = List<(net.Conn, Job)>()
  for _ in 0..24 {
    worker = net.connect("127.0.0.1", port)
    job = take_job(worker)
    workers.push((worker, job))
  }

  quitter = net.connect("127.0.0.1", port)
  for _ in 24..6_000 {
    check_is(give_up(quitter, take_job(quitter), "x".repeat(10_000)), "received")
  }

  while workers.pop() is some((worker, job)) { check_is(report(worker, job, 2), "received") }

  for book in 0..30 { remove(edit editor, "{book}") }
  finisher = net.connect("127.0.0.1", port)
  for _ in 6..6_000 {
    check_is(report(finisher, take_job(finisher), 2), "received")
  }

  for book in books {
    told = status(edit editor, book)
    check_is(told, "finished")
    if told.at("passes").int() != 1 or told.at("chapters").item(999).at("start").int() != 1_999 {
      panic("{book} has the wrong pages")
    }
  }
}

fn main() { with_memory("256M", check_outlasts_reasons) }
