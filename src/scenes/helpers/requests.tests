// Each request, as README.md gives it. They're written as text, and not by the server's own types,
// so that a slip in those shows, and so that a scene can spoil one.
import json

// Adds a field to a JSON object. The value is JSON too.
pub fn with_field(object: Str, name: Str, value: Str) -> Text {
  "{object[..object.size - 1]},\"{name}\":{value}}"
}

fn about_book(kind: Str, book: Str) -> Text { "\{\"type\":\"{kind}\",\"book\":{json.quote(book)}}" }

fn about_job(kind: Str, job: Int) -> Text { "\{\"type\":\"{kind}\",\"job\":{job}}" }

// ## From editors

// Each chapter is a JSON object.
fn with_text(request: Str, chapters: [Text], first_page: Int?) -> Text {
  whole = with_field(request, "chapters", "[" + chapters.join(",") + "]")
  if first_page is some(page) { with_field(whole, "first_page", "{page}") } else { whole }
}

pub fn submit(book: Str, chapters: List<Text>, first_page: Int? = none) -> Text {
  with_text(about_book("submit", book), chapters, first_page)
}

pub fn revise(book: Str, revision: Int, entries: List<Text>, first_page: Int? = none) -> Text {
  with_text(with_field(about_book("revise", book), "revision", "{revision}"), entries, first_page)
}

pub fn status(book: Str) -> Text { about_book("status", book) }

pub fn wait(book: Str) -> Text { about_book("wait", book) }

pub fn remove(book: Str) -> Text { about_book("remove", book) }

pub const list = `{"type":"list"}`

// ## From workers

pub const next = `{"type":"next"}`

pub fn heartbeat(job: Int) -> Text { about_job("heartbeat", job) }

// `passages` is a JSON object.
pub fn report(job: Int, length: Int, passages: Str? = none) -> Text {
  request = with_field(about_job("report", job), "length", "{length}")
  if passages is some(pages) { with_field(request, "passages", pages) } else { request }
}

pub fn give_up(job: Int, reason: Str) -> Text {
  with_field(about_job("give_up", job), "reason", json.quote(reason))
}
