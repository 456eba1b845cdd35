// The small books that most scenes use.
import /src/main { with_server }
import ./clients { next, send }
import ./replies { submitted }
import ./requests

pub const pamphlet = requests.submit("pamphlet", [`{"name":"only","source":"Hi"}`])

pub const finished_pamphlet = `{"type":"finished","passes":1,"chapters":[`
  + `{"name":"only","start":1,"length":4,"passages":{}}]}`

// Its one chapter cites one of its own two passages.
pub const self_citing_chapter = `{"name":"one","source":"s","passages":["p","q"],"cites":["p"]}`

// The preface cites the storm in the story.
pub const novel = requests.submit("novel", [
  `{"name":"preface","source":"See the storm.","cites":["storm"],"estimated_length":2}`,
  `{"name":"story","source":"It rained.","passages":["storm"]}`,
])

// The scenario is given two jobs: ann has the preface at page 1, and bob has the story at page 3.
pub fn with_novel_handed_out(scenario: fn(Str, Str)) {
  with_server(lease: 2s, () => {
    expect send("editor", novel) == submitted
    preface = next("ann")
    story = next("bob")
    expect preface.contains(`"chapter":"preface","start":1,`)
    expect story.contains(`"chapter":"story","start":3,`)
    scenario(preface, story)
  })
}
