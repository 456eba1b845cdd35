// The book for scenes about revisions and reservations, and a worker who sets it. A source is the
// chapter's length, or `x` if the worker is to give up, or `f` if its length flips with the page of
// `map`.
import json
import /src/main { with_server }
import /src/protocol { Name, Reply }
import ./clients { call, send, status }
import ./replies { submitted }
import ./requests

// ## Its chapters

pub const contents = `{"name":"contents","source":"2","cites":["map"]}`
pub const keep_contents = `{"keep":"contents"}`
pub const keep_text = `{"keep":"text"}`
pub const keep_maps = `{"keep":"maps"}`
pub const keep_all: List<Text> = [keep_contents, keep_text, keep_maps]

pub fn text_from(source: Str) -> Text {
  `{"name":"text","source":"` + source + `","passages":["storm"]}`
}

pub fn maps_from(source: Str) -> Text {
  `{"name":"maps","source":"` + source + `","passages":["map"]}`
}

// ## Its worker

// Takes the source as the chapter's length, and puts each passage on its last page. Returns the job
// in a few words.
pub fn do_job(worker: Str) -> Text {
  :job(order) = call(worker, requests.next) else panic("there's no job")
  if order.source == "x" {
    expect call(worker, requests.give_up(order.job, "no font")) == :received
  } else {
    length = match order.source {
      "f" => if order.references["map"] == 10 { 3 } else { 2 }
      else => order.source.to_int() else panic("a source is a length")
    }

    passages = Map.of(order.passages, name => (Text(name), order.start + length - 1))
    expect call(worker, requests.report(order.job, length, json.encode(passages))) == :received
  }

  var words = "{order.chapter} at {order.start}"
  for name, page in order.references { words.add(", {name} {json.encode(page).utf8_lossy()}") }
  for name in order.passages { words.add(", find {name}") }
  words
}

pub fn do_jobs() -> List<Text> {
  var jobs = List<Text>()
  while status("atlas").starts_with(`{"type":"working"`) { jobs.push(do_job("ann")) }
  jobs
}

// ## Its editor

pub fn submit_atlas(chapters: List<Text> = [contents, text_from("5"), maps_from("3")]) {
  expect send("editor", requests.submit("atlas", chapters)) == submitted
}

// Its chapters are at pages 1, 3 and 8, and `map` is on page 10.
pub fn with_finished_atlas(scenario: fn()) {
  with_server(() => {
    submit_atlas()
    _ = do_jobs()
    scenario()
  })
}

pub fn revise(revision: Int, entries: List<Text>, first_page: Int? = none) -> Text {
  send("editor", requests.revise("atlas", revision, entries, first_page))
}

pub fn expect_finished(passes: Int, changed: List<Name>, starts: List<Int>, passages: Str) {
  :finished(told) = json.decode<Reply>(status("atlas")) else panic("the atlas hasn't finished")
  expect told.passes == passes and told.changed == changed
  expect told.chapters.map(chapter => chapter.start) == starts
  pages = told.chapters.flat_map(chapter => chapter.passages.map((name, page) => "{name} {page}"))
  expect pages.join(", ") == passages
}
