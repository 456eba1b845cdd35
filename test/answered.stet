// Sends the largest requests to a built server that's short of memory, which has to answer them.
import json
import net
import server/listener
import ./client {
  Chapter, Report, Request, ask, call, chapter, check_is, fill, status, submit, take_job,
  with_memory,
}

fn passages(from: Int, count: Size) -> List<Text> { List.filled_by(count, at => "p{from + at}") }

fn book_of_many_passages() -> List<Chapter> {
  List.filled_by(1_000, at => chapter("c{at}", passages: passages(900 * at, 900)))
}

// Returns whether the book was taken. If not, it was refused as `full`.
fn offer_many_passages(port: net.Port, fills_first: Bool) -> Bool {
  socket = net.connect("127.0.0.1", port)
  var editor = listener.wrap_outgoing(socket.id(), 60s)
  if fills_first { _ = fill(edit editor, 4 << 20) }
  is_taken = submit(edit editor, "many", book_of_many_passages())
  check_is(call(edit editor, `{"type":"list"}`), "books")
  is_taken
}

fn check_takes_report_of_uncited_passages(port: net.Port) {
  socket = net.connect("127.0.0.1", port)
  var editor = listener.wrap_outgoing(socket.id(), 60s)
  names = passages(0, 1_200_000)
  if not submit(edit editor, "many", [chapter("only", passages: names, cites: ["p0"])]) {
    panic("an empty server refused a book")
  }

  worker = net.connect("127.0.0.1", port)
  first = take_job(worker)
  _ = fill(edit editor, 1 << 20)
  report = Report { job: first.job, length: 1, passages: Map.of(names, name => (name, 1)) }
  check_is(ask(worker, json.encode(Request.report(report))), "received")
  second = Report { ..report, job: take_job(worker).job }
  check_is(ask(worker, json.encode(Request.report(second))), "received")

  told = status(edit editor, "many")
  check_is(told, "finished")
  if told.at("passes").int() != 2 { panic("the book took the wrong number of passes") }
}

fn main() {
  with_memory("256M", port => {
    if offer_many_passages(port, fills_first: true) { panic("a full server took a large book") }
  })

  with_memory("256M", port => {
    if not offer_many_passages(port, fills_first: false) { panic("an empty server refused a book") }
  })

  with_memory("128M", port => { _ = offer_many_passages(port, fills_first: false) })
  with_memory("256M", check_takes_report_of_uncited_passages)
}
