// Has workers use up what memory the built server has left, and checks that no book is held up.
import net
import ./helpers/built_server { with_memory }
import ./helpers/client { Client, plain_book }
import ./helpers/messages { Chapter, Job, chapter, check_is, gist }

fn long_book() -> List<Chapter> {
  List.filled_by(1_000, at => Chapter { ..chapter("c{at}", source_size: 1), estimated_length: 1 })
}

// Every `give_up` is for a start that then moves.
fn check_outlasts_reasons(port: net.Port) {
  var editor = Client(port)
  fillers = editor.fill_and_finish(plain_book(4 << 20), most: 30)
  if fillers.size != 30 { panic("the server was full too soon") }
  books: List<Text> = ["a", "b", "c", "d", "e", "f"]
  for book in books { editor.submit(book, long_book()) }

  var workers = List<(Client, Job)>()
  for _ in 0..24 {
    var worker = Client(port)
    job = worker.take_job()
    workers.push((worker, job))
  }

  var quitter = Client(port)
  for _ in 24..6_000 {
    check_is(quitter.give_up(quitter.take_job(), "x".repeat(10_000)), "received")
  }

  while workers.pop() is some((holder, job)) {
    var worker = holder
    check_is(worker.report(job, 2), "received")
  }

  for book in fillers { editor.remove(book) }
  var finisher = Client(port)
  for _ in 6..6_000 {
    check_is(finisher.report(finisher.take_job(), 2), "received")
  }

  for book in books {
    told = editor.status(book)
    check_is(told, "finished")
    if told.at("passes").int() != 1 or told.at("chapters").item(999).at("start").int() != 1_999 {
      panic("{book} has the wrong pages")
    }
  }
}

// The history of one book's passes grows until there's no room for more.
fn check_outlasts_history(port: net.Port) {
  var editor = Client(port)
  fillers = editor.fill_and_finish(plain_book(1 << 20))
  editor.remove(fillers[0])
  for book in ["bystander", "slow"] {
    editor.submit(book, [chapter("only", passages: ["p"], cites: ["p"])])
  }

  var vanisher = Client(port)
  _ = vanisher.take_job()
  var plodder = Client(port)
  var job = plodder.take_job(), pass = 0
  while gist(plodder.report_pass(job, pass)) == "received" {
    job = plodder.take_job()
    pass += 1
  }

  if pass < 200_000 { panic("a full server only had room for {pass} passes") }
  check_is(plodder.report_pass(job, pass), "full")
  _ = editor.status("slow").at("trouble").item(0).at("refusal").text()

  _ = take vanisher
  editor.finish("bystander")

  // The slow book goes on once there's room.
  for book in fillers[1..] { editor.remove(book) }
  check_is(plodder.report_pass(job, pass), "received")
  editor.finish("slow")
}

fn main() {
  with_memory("256M", check_outlasts_reasons)
  with_memory("96M", check_outlasts_history)
}
