// The replies that scenes expect, byte for byte.
import json

pub const submitted = `{"type":"submitted"}`
pub const removed = `{"type":"removed"}`
pub const keep_going = `{"type":"keep_going"}`
pub const received = `{"type":"received"}`
pub const stale = `{"type":"stale"}`
pub const no_job = `{"type":"no_job"}`

pub fn submitted_at(revision: Int) -> Text { "\{\"type\":\"submitted\",\"revision\":{revision}}" }

pub fn revised(revision: Int, base: Int) -> Text {
  "\{\"type\":\"revised\",\"revision\":{revision},\"base\":{base}}"
}

pub fn troubled(turn: Str, trouble: Str) -> Text {
  `{"type":"working","pass":1,"chapter":"` + turn + `","trouble":[` + trouble + "]}"
}

pub fn refusal(reason: Str, detail: Str) -> Text {
  `{"type":"refused","reason":"` + reason + `","detail":` + json.quote(detail) + "}"
}

pub fn is_refusal(reply: Str, reason: Str) -> Bool {
  reply.starts_with(`{"type":"refused","reason":"` + reason + `"`)
}
