// Workers who can't set a chapter, and the reason that the editor is told.
import json
import server/scenarios
import /src/main { with_server }
import ./helpers/books { novel, with_novel_handed_out }
import ./helpers/clients { give_up, next, report, send, status }
import ./helpers/replies { received, stale, submitted }
import ./helpers/requests

with scenarios

test "a worker that can't set a chapter stops the book, and the editor is told why" {
  with_server(() => {
    expect send("editor", novel) == submitted
    _ = next("ann")
    story = next("bob")
    expect send("ann", requests.give_up(1, "no font")) == received
    expect status("novel") == `{"type":"failed","chapter":"preface","reason":"no font"}`
    expect report("bob", story, 10, `{"storm":9}`) == stale
  })
}

fn expect_reason_told_as(reason: Str, told: Str) {
  with_novel_handed_out((preface, _) => {
    expect give_up("ann", preface, reason) == received
    expect status("novel")
      == `{"type":"failed","chapter":"preface","reason":` + json.quote(told) + "}"
  })
}

test "a long reason fails the book, and the editor gets its two ends" {
  expect_reason_told_as(
    "a".repeat(6_000) + "z".repeat(6_000),
    "a".repeat(4_000) + "[...]" + "z".repeat(4_000),
  )
}

test "a reason of 10,000 bytes is kept whole" {
  expect_reason_told_as("a".repeat(10_000), "a".repeat(10_000))
}

test "a long reason isn't cut inside a character" {
  expect_reason_told_as("€".repeat(4_000), "€".repeat(1_333) + "[...]" + "€".repeat(1_333))
}

data TypesettingLog { line: LogChars, size: LogSize }
type LogChars = List<Char> where 1 <= it.size <= 8
type LogSize = Int where 0 <= it <= 30_000

// Repeats the line, to make exactly `size` bytes.
fn TypesettingLog.text(self, size: Int) -> Text {
  var text = ""
  for at in 0..size {
    char = @line[at % @line.size]
    if text.size + char.utf8_size() > size { break }
    text.push_char(char)
  }

  text + ".".repeat(size - text.size)
}

// As many of these characters, from the first, as fit in 4,000 bytes.
fn those_that_fit(chars: [Char]) -> List<Char> {
  var kept = List<Char>(), size = 0
  for char in chars {
    size += char.utf8_size()
    if size > 4_000 { break }
    kept.push(char)
  }

  kept
}

fn plain_reason(reason: Str) -> Text {
  if reason.size <= 10_000 { return reason }
  var told = ""
  for char in those_that_fit(reason.char_list()) { told.push_char(char) }
  told.add("[...]")
  for char in reverse those_that_fit(reason.char_list().reversed()) { told.push_char(char) }
  told
}

test "whatever reason a worker gives, the book fails and the editor is told it" (
  log: TypesettingLog,
) {
  for size in [log.size, 10_000, 10_001] {
    expect_reason_told_as(log.text(size), plain_reason(log.text(size)))
  }
}
