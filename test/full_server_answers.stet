// Sends the largest requests to a built server that's short of memory, which has to answer them.
import json
import net
import tasks
import server/listener
import ./helpers/built_server { with_memory }
import ./helpers/client {
  Chapter, Report, Request, ask, call, chapter, check_is, fill, gist, max_request_size, receive,
  send, status, submit, take_job,
}

fn passages(from: Int, count: Size) -> List<Text> { List.filled_by(count, at => "p{from + at}") }

fn book_of_many_passages() -> List<Chapter> {
  List.filled_by(1_000, at => chapter("c{at}", passages: passages(900 * at, 900)))
}

// Returns whether the book was taken. If not, it was refused as `full`.
fn offer_many_passages(port: net.Port, fills_first: Bool) -> Bool {
  socket = net.connect("127.0.0.1", port)
  var editor = listener.wrap_outgoing(socket.id(), 60s)
  if fills_first { _ = fill(edit editor, 4 << 20) }
  is_taken = submit(edit editor, "many", book_of_many_passages())
  check_is(call(edit editor, `{"type":"list"}`), "books")
  is_taken
}

fn check_takes_report_of_uncited_passages(port: net.Port) {
  socket = net.connect("127.0.0.1", port)
  var editor = listener.wrap_outgoing(socket.id(), 60s)
  names = passages(0, 1_200_000)
  if not submit(edit editor, "many", [chapter("only", passages: names, cites: ["p0"])]) {
    panic("an empty server refused a book")
  }

  worker = net.connect("127.0.0.1", port)
  first = take_job(worker)
  _ = fill(edit editor, 1 << 20)
  report = Report { job: first.job, length: 1, passages: Map.of(names, name => (name, 1)) }
  check_is(ask(worker, json.encode(Request.report(report))), "received")
  second = Report { ..report, job: take_job(worker).job }
  check_is(ask(worker, json.encode(Request.report(second))), "received")

  told = status(edit editor, "many")
  check_is(told, "finished")
  if told.at("passes").int() != 2 { panic("the book took the wrong number of passes") }
}

// ## Every kind of bulk

// In these, `#` stands for the number of the job, or of its book.
const submit_head = `{"type":"submit","book":"new #","chapters":[{"name":"c",`
const revise_head = `{"type":"revise","book":"job #","revision":1,"chapters":[{"name":"c",`
const report_head = `{"type":"report","job":#,"length":1,"passages":{`
const give_up_head = `{"type":"give_up","job":#,`

// The part between < and > is repeated to fill the request, with a new name each time for its `#`.
// A server that has room gives `answer`.
table Bulk  | head: Str    | rest: Str                               | answer: Str {
  passages  | submit_head  | `"source":"","passages":[<"#",>"."]}]}` | "submitted"
  citations | submit_head  | `"source":"","passages":["."],"cites":[<".",>"."]}]}` | "submitted"
  source    | submit_head  | `"source":"<line\n>"}]}`                | "submitted"
  revision  | revise_head  | `"source":"","passages":[<"#",>"."]}]}` | "revised"
  pages     | report_head  | `<"#":1,>".":1}}`                       | "received"
  one_name  | report_head  | `".":1,"<name\t>":1}}`                  | "received"
  spaces    | report_head  | `< >".":1}}`                            | "received"
  reason    | give_up_head | `"reason":"<line\n>"}`                  | "received"
  null_page | report_head  | `<"#":1,>".":null}}`                    | "bad_message"
}

fn Bulk.request(self, job: Int) -> Text {
  [start, item, end] = @rest.split_in(ascii_set("<>")).list() else panic("one part is repeated")
  (before, after) = item.cut('#')
  var request = @head.replace("#", "{job}") + start, count = 0
  while request.size < max_request_size - 32 {
    request.add(before)
    if after is some(rest) { request.add(count.to_radix(36, 1) + rest) }
    count += 1
  }

  request + end
}

// Each request comes from a worker whose job is for a book of its own. An editor's may be refused
// as `full`, but a worker's has to be answered as if there were room.
fn check_answers_all(port: net.Port, at_once: Int) {
  socket = net.connect("127.0.0.1", port)
  var editor = listener.wrap_outgoing(socket.id(), 60s)
  var workers = List<net.Conn>(), requests = List<Text>()
  for at, bulk in Bulk.all {
    if not submit(edit editor, "job {at + 1}", [chapter("c", passages: ["."], cites: ["."])]) {
      panic("an empty server refused a book")
    }

    worker = net.connect("127.0.0.1", port)
    requests.push(bulk.request(take_job(worker).job))
    workers.push(worker)
  }

  _ = fill(edit editor, 1 << 20)
  answers =
    tasks.map_index(requests.size, max_tasks: at_once, at => gist(ask(workers[at], requests[at])))
  for at, bulk in Bulk.all {
    may_be_full = bulk.answer == "submitted" or bulk.answer == "revised"
    if answers[at] != bulk.answer and not (may_be_full and answers[at] == "full") {
      Log.line("the bulk was {bulk.name}")
      panic("a request got the wrong answer")
    }
  }
}

// A server that's too small for any book still says so.
fn check_refuses_all(port: net.Port) {
  for bulk in [Bulk.passages, :citations, :source] {
    check_is(ask(net.connect("127.0.0.1", port), bulk.request(1)), "full")
  }
}

// Every worker asks before any reads its job, so the replies are in memory together.
fn check_sends_escaped_jobs(port: net.Port, source: Str, least: Int) {
  socket = net.connect("127.0.0.1", port)
  var editor = listener.wrap_outgoing(socket.id(), 60s)
  var workers = List<net.Conn>()
  while submit(edit editor, "{workers.size}", [Chapter { ..chapter("c"), source }]) {
    workers.push(net.connect("127.0.0.1", port))
  }

  if workers.size < least { panic("the server was full too soon") }
  var thin = 0
  while submit(edit editor, "thin {thin}", [chapter("c", source_size: 1_000_000)]) { thin += 1 }

  _ = tasks.map(workers, worker => {
    var connection = listener.wrap_outgoing(worker.id(), 60s)
    send(edit connection, json.encode(Request.next))
    connection.flush()
    _ = tasks.sleep(500ms)
    check_is(receive(edit connection), "job")
  })
}

fn main() {
  with_memory("256M", port => {
    if offer_many_passages(port, fills_first: true) { panic("a full server took a large book") }
  })

  with_memory("256M", port => {
    if not offer_many_passages(port, fills_first: false) { panic("an empty server refused a book") }
  })

  with_memory("128M", port => { _ = offer_many_passages(port, fills_first: false) })
  with_memory("256M", check_takes_report_of_uncited_passages)
  with_memory("80M", port => check_answers_all(port, at_once: 1))
  with_memory("80M", port => check_answers_all(port, at_once: tasks.unlimited))
  with_memory("256M", port => check_answers_all(port, at_once: 1))
  with_memory("256M", port => check_answers_all(port, at_once: tasks.unlimited))
  with_memory("48M", check_refuses_all)
  with_memory("112M", port => check_sends_escaped_jobs(port, "\u{1}".repeat(2_790_000), least: 2))

  // This server may refuse every one, but mustn't take any that it can't send.
  with_memory("96M", port => check_sends_escaped_jobs(port, "\n".repeat(8_380_000), least: 0))
}
