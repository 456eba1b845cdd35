const cited: List<Name> = ["a", "é"]

fn report_of(passages: Str) -> Text {
  `{"type":"report","job":1,"passages":` + passages + `,"length":2}`
}

test "pages for uncited passages are blanked out, apart from the first" {
  report = report_of(`{"x":1,"y":-2,"a":3 , "z" : 4,"\u00e9":5}`)
  expect blank_out(report, cited)?.utf8() == report_of(`{"x":1       ,"a":3          ,"\u00e9":5}`)
  expect blank_out(report.replace("report", "submit"), cited) is none
}

test "a page that isn't a whole number is left in, to be refused" {
  report = report_of(`{"a":1,"x":` + each("1.0", "1e2", "null") + "}")
  expect blank_out(report, cited)?.utf8() == report
}

// What the server makes of a message, leaving out the pages that it ignores.
fn reading(body: [u8]) -> Text {
  var request = protocol.parse(body) catch refusal { return refusal.detail }
  if edit request is :report(report) {
    report.passages.retain((name, _) => cited.any(it => it == name))
  }

  json.encode(request)
}

// "costarring" and "liquid" have the same hash.
const names: List<Text> = [
  "a",
  `\u0061`,
  "é",
  `\u00e9`,
  "x",
  "ü",
  `\u0078`,
  "",
  "costarring",
  "liquid",
  `\",`,
  `\ud800`,
  `\ufffd`,
  `\ud83d\ude00`,
  `\\ud800`,
  "}",
]

const odd_values: List<Text> = [
  "-0",
  "-7",
  "1.0",
  "1e2",
  "01",
  "9223372036854775807",
  "9223372036854775808",
  "null",
  `"1"`,
  "[1,2]",
  `{"a":1,"x":2}`,
  "",
]

const spaces: List<Text> = ["", "", " ", "\n", "\r\n\t "]

type Members = List<(u8, u8, [u8; 4])> where it.size <= 8
type Shape = plain | tag_last | marked | escaped_field | passages_twice | unknown_field | as_list

fn pick(choices: [Text], choice: u8) -> Str { choices[Int(choice) % choices.size] }

fn made_of(members: Members, shape: Shape) -> Text {
  written = members.map(((name, value, gaps)) => {
    [a, b, c, d] = gaps.map(gap => Text(pick(spaces, gap))) else panic("there are four")
    page: Text = if value % 8 == 7 { pick(odd_values, value / 8) } else { "{value}" }
    "{a}\"{pick(names, name)}\"{b}:{c}{page}{d}"
  })

  passages = "\{" + written.join(",") + "}"
  match shape {
    :plain => report_of(passages)
    :tag_last => ` { "passages" : ` + passages + ` , "length":2,"job":1,"type":"report"} `
    :marked => byte_order_mark + report_of(passages)
    :escaped_field => report_of(passages).replace("passages", `p\u0061ssages`)
    :passages_twice => report_of(passages + `,"passages":` + passages)
    :unknown_field => report_of(passages + `,"pages":` + passages)
    :as_list => report_of("[" + passages + "," + passages + "]")
  }
}

test "a report is read or refused just as it would have been with all its pages" (
  members: Members,
) {
  for shape in Shape.all {
    report = made_of(members, shape)
    if blank_out(report, cited) is some(blanked) {
      expect reading(blanked) == reading(report)
    } else {
      expect protocol.parse(report) fails Refusal { reason: :bad_message, .. }
    }
  }
}

test "so is one that has been damaged" (members: Members, at: u16, byte: u8?) {
  var report = copy made_of(members, :plain).bytes
  place = Int(at) % report.size
  if byte is some(other) { report[place] = other } else { _ = report.remove(place) }
  expect reading(blank_out(report, cited) else report) == reading(report)
}
