// Sends the largest requests to a built server that's short of memory, which has to answer them.
import net
import tasks
import ./helpers/built_server { with_memory }
import ./helpers/client { Client, plain_book }
import ./helpers/messages { Chapter, Report, chapter, check_is, gist, max_request_size }

fn passages(from: Int, count: Size) -> List<Text> { List.filled_by(count, at => "p{from + at}") }

fn book_of_many_passages() -> List<Chapter> {
  List.filled_by(1_000, at => chapter("c{at}", passages: passages(900 * at, 900)))
}

// Returns whether the book was taken. If not, it was refused as `full`.
fn offer_many_passages(port: net.Port, fills_first: Bool) -> Bool {
  var editor = Client(port)
  if fills_first { _ = editor.fill_and_finish(plain_book(4 << 20)) }
  is_taken = editor.try_submit("many", book_of_many_passages())
  check_is(editor.call(:list), "books")
  is_taken
}

fn check_takes_report_of_uncited_passages(port: net.Port) {
  var editor = Client(port)
  names = passages(0, 1_200_000)
  editor.submit("many", [chapter("only", passages: names, cites: ["p0"])])

  var worker = Client(port)
  first = worker.take_job()
  _ = editor.fill_and_finish(plain_book(1 << 20))
  report = Report { job: first.job, length: 1, passages: Map.of(names, name => (name, 1)) }
  check_is(worker.call(:report(report)), "received")
  second = Report { ..report, job: worker.take_job().job }
  check_is(worker.call(:report(second)), "received")

  told = editor.status("many")
  check_is(told, "finished")
  if told.at("passes").int() != 2 { panic("the book took the wrong number of passes") }
}

// ## Every kind of bulk

// In these, `#` stands for the number of the job, or of its book.
const submit_head = `{"type":"submit","book":"new #","chapters":[{"name":"c",`
const revise_head = `{"type":"revise","book":"job #","revision":1,"chapters":[{"name":"c",`
const report_head = `{"type":"report","job":#,"length":1,"passages":{`
const give_up_head = `{"type":"give_up","job":#,`

// The part between < and > is repeated to fill the request, with a new name each time for its `#`.
// A server that has room gives `answer`.
table Bulk  | head: Str    | rest: Str                               | answer: Str {
  passages  | submit_head  | `"source":"","passages":[<"#",>"."]}]}` | "submitted"
  citations | submit_head  | `"source":"","passages":["."],"cites":[<".",>"."]}]}` | "submitted"
  source    | submit_head  | `"source":"<line\n>"}]}`                | "submitted"
  revision  | revise_head  | `"source":"","passages":[<"#",>"."]}]}` | "revised"
  pages     | report_head  | `<"#":1,>".":1}}`                       | "received"
  one_name  | report_head  | `".":1,"<name\t>":1}}`                  | "received"
  spaces    | report_head  | `< >".":1}}`                            | "received"
  reason    | give_up_head | `"reason":"<line\n>"}`                  | "received"
  null_page | report_head  | `<"#":1,>".":null}}`                    | "bad_message"
}

fn Bulk.request(self, job: Int) -> Text {
  [start, item, end] = @rest.split_in(ascii_set("<>")).list() else panic("one part is repeated")
  (before, after) = item.cut('#')
  var request = @head.replace("#", "{job}") + start, count = 0
  while request.size < max_request_size - 32 {
    request.add(before)
    if after is some(rest) { request.add(count.to_radix(36, 1) + rest) }
    count += 1
  }

  request + end
}

data Sender { worker: Client, bulk: Bulk, request: Text }

// Each request comes from a worker whose job is for a book of its own. An editor's may be refused
// as `full`, but a worker's has to be answered as if there were room.
fn check_answers_all(port: net.Port, at_once: Int) {
  var editor = Client(port)
  var senders = List<Sender>()
  for at, bulk in Bulk.all {
    editor.submit("job {at + 1}", [chapter("c", passages: ["."], cites: ["."])])

    var worker = Client(port)
    request = bulk.request(worker.take_job().job)
    senders.push(Sender { worker, bulk, request })
  }

  _ = editor.fill_and_finish(plain_book(1 << 20))
  tasks.each(edit senders, max_tasks: at_once, (_, sender) => {
    sender.worker.send_text(sender.request)
    answer = gist(sender.worker.receive())
    bulk = sender.bulk
    may_be_full = bulk.answer == "submitted" or bulk.answer == "revised"
    if answer != bulk.answer and not (may_be_full and answer == "full") {
      Log.line("the bulk was {bulk.name}")
      panic("a request got the wrong answer")
    }
  })
}

// A server that's too small for any book still says so.
fn check_refuses_all(port: net.Port) {
  for bulk in [Bulk.passages, :citations, :source] {
    var editor = Client(port)
    editor.send_text(bulk.request(1))
    check_is(editor.receive(), "full")
  }
}

// Every worker asks before any reads its job, so the replies are in memory together.
fn check_sends_escaped_jobs(port: net.Port, source: Str, least: Int) {
  var editor = Client(port)
  var workers = editor.fill([Chapter { ..chapter("c"), source }]).map(_ => Client(port))
  if workers.size < least { panic("the server was full too soon") }
  _ = editor.fill()

  tasks.each(edit workers, (_, worker) => {
    worker.send(:next)
    _ = tasks.sleep(500ms)
    check_is(worker.receive(), "job")
  })
}

fn main() {
  with_memory("256M", port => {
    if offer_many_passages(port, fills_first: true) { panic("a full server took a large book") }
  })

  with_memory("256M", port => {
    if not offer_many_passages(port, fills_first: false) { panic("an empty server refused a book") }
  })

  with_memory("128M", port => { _ = offer_many_passages(port, fills_first: false) })
  with_memory("256M", check_takes_report_of_uncited_passages)
  with_memory("80M", port => check_answers_all(port, at_once: 1))
  with_memory("80M", port => check_answers_all(port, at_once: tasks.unlimited))
  with_memory("256M", port => check_answers_all(port, at_once: 1))
  with_memory("256M", port => check_answers_all(port, at_once: tasks.unlimited))
  with_memory("48M", check_refuses_all)
  with_memory("112M", port => check_sends_escaped_jobs(port, "\u{1}".repeat(2_790_000), least: 2))

  // This server may refuse every one, but mustn't take any that it can't send.
  with_memory("96M", port => check_sends_escaped_jobs(port, "\n".repeat(8_380_000), least: 0))
}
