// Parses every request that's over talk.stet's `small_request_size`. Only a report needs more care.
//
// A report may give pages for millions of passages that nobody cites, and reading them all would
// take many times its size. They'd only be ignored, so they're blanked out before it's read.
import fnv
import json { Json }
import ./protocol { Name, Refusal, Request }

const byte_order_mark = "\u{feff}"

data Typed is Json { type: Text }

// A member of a report's `passages`. It runs from the end of the one before, so it has their comma.
data Page { name: Str, value: Str, from: Int, to: Int }

// Like `protocol.parse`, but a report may lack pages for passages that aren't `cited`.
pub fn parse(body: [u8], cited: [Name]) -> Request fails Refusal {
  // Blanking doubles the time, so it's skipped if the cited pages could account for the size.
  is_bulky = body.size > cited.sum(name => name.size + 16)
  if is_bulky and blank_out(body, cited) is some(report) { return protocol.parse(report) }
  protocol.parse(body)
}

// Returns the report with spaces in place of those pages, or none for any other message. It's then
// read as it would have been, or refused with the same words, since every page that could be a
// mistake is left in.
fn blank_out(body: [u8], cited: [Name]) -> List<u8>? {
  text = try body.utf8()
  if json.try_decode<Typed>(text.trim_prefix(byte_order_mark))?.type != "report" { return none }

  repeated = repeated_hashes(text)
  names = Set.of(cited.map(name => name[..]))
  var blanked = List<u8>(), done = 0, follows_repeat = false
  blanked.reserve(body.size)
  each_page(text, page => {
    written = text[page.from..page.to]
    may_repeat = repeated.has(fnv.hash_32(page.name))

    // The first has the brace in place of a comma. A repeat is reported at the comma after it.
    is_ignored = written.trim_start().starts_with(",")
      and not names.has(page.name)
      and not (may_repeat or follows_repeat)
      and is_whole_number(page.value)
      and not json.has_lone_surrogate(written)
    follows_repeat = may_repeat
    if not is_ignored { return }

    // A refusal may give a line and a column, so those mustn't move.
    blanked.extend(body[done..page.from])
    for char in written.chars {
      blanked.push(if char == '\n' { '\n' } else { ' ' })
    }

    done = page.to
  })

  blanked.extend(body[done..])
  blanked
}

fn is_whole_number(value: Str) -> Bool {
  _ = json.decode_strict<Int>(value) catch _ { return false }
  true
}

// The hash of any name that's given twice is among these, and so are a few others.
fn repeated_hashes(report: Str) -> Set<u32> {
  var hashes = List<u32>(), repeated = Set<u32>()
  each_page(report, page => hashes.push(fnv.hash_32(page.name)))
  hashes.sort()
  for at in 1..hashes.size {
    if hashes[at] == hashes[at - 1] { repeated.add(hashes[at]) }
  }

  repeated
}

// The report has to be a well-formed object.
fn each_page(report: Str, visit: fn(Page)) {
  var fields = json.Parts.of(report.trim_prefix(byte_order_mark))
  while fields.next_member() is some((field, passages)) {
    if field != "passages" or not passages.starts_with("\{") { continue }
    end = report.size - fields.bytes_left()
    var pages = json.Parts.of(passages), from = end - passages.size
    while pages.next_member() is some((name, value)) {
      to = end - pages.bytes_left()
      visit(Page { name, value, from, to })
      from = to
    }
  }
}
