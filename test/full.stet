// Fills the built server until it refuses more, and checks that it finishes all that it took.
import exec
import json
import net
import server/listener
import ./client { Book, Chapter, Job, Report, Request, call, with_server }

// Submits copies of a book until there's no room for another, and returns their names.
fn fill(edit editor: listener.Connection, title: Str, chapters: List<Chapter>) -> List<Text> {
  var names = List<Text>()
  loop {
    book = Book { book: "{title} {names.size}", chapters }
    reply = call(edit editor, json.encode(Request.submit(book)))
    if reply.at("type").text() != "submitted" {
      if reply.at("reason").text() != "full" { panic("{book.book} is a bad book") }
      return names
    }

    names.push(book.book)
  }
}

fn do_a_job(edit worker: listener.Connection) {
  order = call(edit worker, json.encode(Request.next))
  if order.at("type").text() != "job" { panic("a book is waiting, but its job wasn't sent") }
  job = order.root().decode<Job>()
  passages = Map.of(job.passages, name => (name, job.start))
  report = Report { job: job.job, length: 1, passages }
  if call(edit worker, json.encode(Request.report(report))).at("type").text() != "received" {
    panic("a report for {job.book} wasn't received")
  }
}

fn finish(edit connection: listener.Connection, book: Str) {
  loop {
    match call(edit connection, `{"type":"status","book":"` + book + `"}`).at("type").text() {
      "finished" => return
      "working" => do_a_job(edit connection)
      else => panic("{book} didn't finish")
    }
  }
}

fn main() {
  limit = exec.EnvVar { name: "STET_MEMORY", value: "256M" }
  with_server(exec.Start { settings: [limit] }, port => {
    socket = net.connect("127.0.0.1", port)
    var connection = listener.wrap_outgoing(socket.id(), 60s)
    chapter = Chapter { name: "only", source: "x".repeat(16_000_000), passages: [], cites: [] }
    books = fill(edit connection, "thick", [chapter])
    if books.is_empty() { panic("no book was taken") }
    for book in books { finish(edit connection, book) }
  })
}
