// Fills the built server until it refuses more, and checks that it finishes all that it took.
import json
import net
import ./helpers/built_server { with_memory }
import ./helpers/client { Client }
import ./helpers/messages { Chapter, GiveUp, Request, Revision, chapter, gist, max_request_size }

// ## The books

type Chapters = List<Chapter>

// As many passages as a book may cite.
fn most_passages(name_size: Size) -> List<Text> {
  List.filled_by(100_000, i => i.zero_pad(name_size))
}

// Each is nearly as large as a request may be, with its bulk in a different part of the replies.
fn large_books() -> List<Chapters> {
  long = most_passages(78)
  short = most_passages(5)
  [
    [chapter("source", source_size: 16_700_000)],
    [chapter("names", passages: long, cites: long)],
    [chapter("source and names", source_size: 15_000_000, passages: short, cites: short)],
    [chapter("index", cites: long), chapter("story", passages: long)],
  ]
}

// This one takes much more memory once it has been set.
fn dense_book() -> Chapters {
  names = most_passages(5)
  [chapter("dense", passages: names, cites: names)]
}

// This one takes little memory to hold, but much to check.
fn uncited_book() -> Chapters {
  [chapter("uncited", passages: List.filled_by(1_000_000, i => "{i}"))]
}

// ## The checks

// Whatever is submitted after a book mustn't take the room that it needs.
fn check_finishes_all(port: net.Port, first: Chapters, filler: Chapters) {
  var editor = Client(port)
  editor.submit("first", first)
  fillers = editor.fill(filler)
  thin = editor.fill()

  editor.finish("first")
  for book in fillers + thin { editor.finish(book) }
}

// Every revision moves the first page, so that each chapter has to be set again.
fn revise(edit editor: Client, revision: Int, entries: List<json.RawJson>) -> Text {
  request = Revision { book: "novel", revision, first_page: revision + 1, chapters: entries }
  gist(editor.call(:revise(request)))
}

// As the server fills up, a revision is either finished, or refused with nothing changed.
fn check_revises_until_full(port: net.Port, chapters: Chapters) {
  var editor = Client(port)
  editor.submit("novel", chapters)
  editor.finish("novel")

  var revision = 1, has_room = true
  while has_room {
    for entries in [chapters.map(part => part.kept()), chapters.map(part => part.whole())] {
      match revise(edit editor, revision, entries) {
        "revised" => revision += 1
        "full" => {}
        else => panic("a sound revision was refused")
      }

      editor.finish("novel")
      told = editor.status("novel")
      if told.at("chapters").item(0).at("start").int() != revision {
        panic("the wrong revision is held")
      }
    }

    has_room = editor.fill_and_finish(most: 24).size == 24
  }

  if revision == 1 { panic("an empty server refused a revision") }
  entries = chapters.map(part => part.whole())
  if revise(edit editor, revision, entries) != "full" {
    panic("a full server took a large revision")
  }

  if revise(edit editor, revision + 1, entries) != "out_of_date" { panic("`full` came first") }
  if revise(edit editor, revision, [chapter("absent").kept()]) != "bad_book" {
    panic("`full` came first")
  }
}

// A reason may fill a whole request, and none of the part that's cut out stays in memory.
fn check_takes_longest_reasons(port: net.Port) {
  var editor = Client(port)
  _ = editor.fill()

  for _ in 0..16 {
    job = editor.take_job()
    room = max_request_size - json.encode(Request.give_up(GiveUp { job: job.job, reason: "" })).size
    _ = editor.give_up(job, "a".repeat(room - 4_000) + "z".repeat(4_000))
    told = editor.status(job.book).at("reason").text()
    if told != "a".repeat(4_000) + "[...]" + "z".repeat(4_000) { panic("a reason was cut wrongly") }
  }
}

fn main() {
  with_memory("256M", check_takes_longest_reasons)
  with_memory("256M", port => check_revises_until_full(port, uncited_book()))
  for large in large_books() {
    with_memory("256M", port => check_revises_until_full(port, large))
    for filler in [large, dense_book()] {
      with_memory("256M", port => check_finishes_all(port, large, filler))
    }
  }
}
