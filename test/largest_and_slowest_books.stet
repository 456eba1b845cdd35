// Runs the largest book and two revisions of it through the built server, with and without
// reservations, and then a very slow book.
import exec
import json { Json }
import net
import tasks
import ./helpers/built_server { with_server }
import ./helpers/client { Client }
import ./helpers/messages {
  Book, BookName, Chapter, Job, Report, Request, Revision, check_is, gist, max_request_size,
}

const chapter_count = 1_000
const passages_per_chapter = 100

data ChapterPages { start: Int, length: Int, blank: Int?, passages: Map<Text, Int> }
data Finished is Json { passes: Int, changed: List<Text>?, chapters: List<ChapterPages> }

// ## The workers

// Longer page numbers take more room.
fn length_with(references: [Int?]) -> Int {
  10 + references.sum(page => page.map(number => "{number}".size) else 0) / 25
}

// The slow book's first chapter grows by a page in each pass, until it has 5,000.
fn typeset(job: Job) -> Report {
  references = job.references.values()
  length = if job.book == "slow" and references is [page] {
    min(page else 1, 5_000)
  } else {
    length_with(references)
  }

  var passages = Map<Text, Int>()
  for at, name in job.passages { passages[name] = job.start + at % 10 }
  Report { job: job.job, length, passages }
}

// Does some jobs, and then takes one more and vanishes.
fn work_a_shift(port: net.Port) {
  var worker = Client(port)
  for jobs_left in reverse 0..50 {
    order = worker.call(:next)
    if gist(order) == "no_job" or jobs_left == 0 { return }
    report = typeset(order.root().decode<Job>())
    reply = gist(worker.call(:report(report)))
    if reply != "received" and reply != "stale" { panic("a report was refused") }
  }
}

fn work(port: net.Port) {
  while not tasks.is_canceled() {
    work_a_shift(port) catch e {
      if not tasks.is_canceled() { panic("a worker failed: {e}") }
    }
  }
}

// ## The editor

// It has the most chapters, citations and bytes that a book may.
fn largest_book(book: Str, reserved_pages: Int?) -> Book {
  var chapters = List.filled_by(chapter_count, at => Chapter {
    name: "chapter {at}",
    source: "word ".repeat(2_000),
    passages: List.filled_by(passages_per_chapter, i => "{at}.{i}"),
    cites: List.filled_by(passages_per_chapter, i => "{(at + 37 * i) % chapter_count}.{i}"),
    reserved_pages,
  })

  size = json.encode(Request.submit(Book { book, chapters })).size
  chapters[0].source.add("x".repeat(max_request_size - size))
  Book { book, chapters }
}

fn slow_book() -> Book {
  Book {
    book: "slow",
    chapters: [
      Chapter { name: "first", source: "", passages: [], cites: ["end"] },
      Chapter { name: "last", source: "", passages: ["end"], cites: [] },
    ],
  }
}

fn paginate(port: net.Port, book: Book) -> Finished {
  var editor = Client(port)
  editor.submit(book.book, book.chapters)
  wait_for(edit editor, book.book)
}

fn wait_for(edit editor: Client, book: Str) -> Finished {
  for _ in 0..10 {
    status = editor.call(:wait(BookName { book }))
    if gist(status) == "finished" { return status.root().decode<Finished>() }
  }

  panic("{book} didn't finish")
}

// Typesets the book once more with its final page numbers, which mustn't change anything.
fn check_agrees(book: Book, finished: Finished, first_page: Int = 1) {
  var pages = Map<Text, Int>(), start = first_page
  for chapter in finished.chapters {
    for name, page in chapter.passages { pages[name] = page }
  }

  for at, chapter in book.chapters {
    final = finished.chapters[at]
    if final.start != start { panic("{chapter.name} starts on the wrong page") }
    filled = length_with(chapter.cites.map(name => pages.get(name)))
    if final.length != (chapter.reserved_pages else filled) {
      panic("{chapter.name} has the wrong length")
    }

    if final.blank != chapter.reserved_pages.map(reserved => reserved - filled) {
      panic("{chapter.name} has the wrong number of blank pages")
    }

    for i, name in chapter.passages {
      if pages.get(name) != start + i % 10 { panic("{name} is on the wrong page") }
    }

    start += final.length
  }
}

fn revise(port: net.Port, revision: Revision) -> Finished {
  var editor = Client(port)
  check_is(editor.call(:revise(revision)), "revised")
  wait_for(edit editor, revision.book)
}

fn check_revisions(port: net.Port, book: Book) {
  var chapters = book.chapters.map(chapter => chapter.kept())
  chapters[500] = book.chapters[500].whole()
  typo = revise(port, Revision { book: book.book, revision: 1, first_page: 1, chapters })
  check_agrees(book, typo)
  if typo.passes != 1 or typo.changed != ["chapter 500"] { panic("a typo changed too much") }

  backward = Book { ..book, chapters: book.chapters.reversed() }
  chapters.reverse()
  moved = revise(port, Revision { book: book.book, revision: 2, first_page: 900_000, chapters })
  check_agrees(backward, moved, first_page: 900_000)
  if moved.changed != backward.chapters.map(chapter => chapter.name) {
    panic("a change was missed")
  }
}

fn edit_books(port: net.Port) {
  for book in [largest_book("largest", none), largest_book("roomiest", 100_000)] {
    check_agrees(book, paginate(port, book))
    check_revisions(port, book)
  }

  slow = paginate(port, slow_book())
  if slow.passes != 5_001 or slow.chapters[1].start != 5_001 { panic("the slow book ended early") }
}

fn main() {
  with_server(exec.Start {}, port => {
    tasks.cancel_when(() => edit_books(port), () => { _ = tasks.map_index(8, _ => work(port)) })
  })
}
