# Chapter pagination work dispatcher

A TCP coordinator that hands a book's chapters to typesetting workers until its page references
settle. It discards stale results, gives a vanished worker's chapter to another, and stops a book
whose layout cycles.

    stet build
    tmp/main --listen 127.0.0.1:7700 --lease 60s

`--lease` is how long a worker that has a job may be silent, and is 60s by default. Books are kept
in memory only, and there's no sign-in. With the server running, this plays an editor and three toy
workers, on one book that settles and one that never will:

    $ python3 examples/demo.py 7700
    {"type": "finished", "passes": 3, "chapters": [{"name": "preface", "start": 6, "length": 2, "passages": {}}, {"name": "story", "start": 8, "length": 2, "passages": {"storm": 8}}]}
    {"type": "flipping", "passes": 3, "period": 2, "chapters": ["preface"]}

## How a book settles
A *pass* gives each chapter a turn, in order, and skips those that already agree with the layout.
Workers set later chapters ahead of their turns. Such a result is held until its turn, and is
dropped if its starting page or references have moved by then. So a book ends the same way with
one worker or fifty.

When a pass ends with every chapter in agreement, the book is finished. When it ends with the same
layout as an earlier pass, the book is flipping. There's no limit on the number of passes.

In the first pass, a chapter isn't handed out until each earlier one has a length or an
`estimated_length`, and the earlier ones that it cites have been set. So without estimates, that
pass takes one chapter at a time. Later passes, and different books, run side by side.

## Messages
Each message is a JSON object, sent after its size in bytes as a 4-byte big-endian number. Each
request gets one reply, in order. Any connection may send any request.

### Editors
    {"type":"submit","book":"novel","first_page":1,"chapters":[
      {"name":"preface","source":"See the storm.","cites":["storm"],"estimated_length":2},
      {"name":"story","source":"It rained.","passages":["storm"]}]}

That's answered by `{"type":"submitted"}`. `passages` names the passages that are in a chapter, and
`cites` those whose pages it prints. `source` is passed to workers as it is, so it can be the text
or say where to find it. `first_page`, `passages`, `cites` and `estimated_length` are optional.

| Request | Reply |
|-|-|
| `{"type":"status","book":"novel"}` | One of the four below |
| `{"type":"wait","book":"novel"}` | The same, once the book has ended or 30 s have passed |
| `{"type":"list"}` | `{"type":"books","books":["novel"]}` |
| `{"type":"remove","book":"novel"}` | `{"type":"removed"}`, even if it hadn't ended |

    {"type":"working","pass":2,"chapter":"preface"}
    {"type":"finished","passes":3,"chapters":[
      {"name":"preface","start":1,"length":3,"passages":{}},
      {"name":"story","start":4,"length":10,"passages":{"storm":10}}]}
    {"type":"flipping","passes":3,"period":2,"chapters":["preface"]}
    {"type":"failed","chapter":"preface","reason":"no font"}

`working` names the chapter whose turn it is. `period` is the number of passes in the cycle.

### Workers
`{"type":"next"}` waits for a job, and is answered by `{"type":"no_job"}` after 30 s without one.

    {"type":"job","job":1,"book":"novel","chapter":"preface","start":1,
      "references":{"storm":null},"passages":[],"source":"See the storm."}
    {"type":"job","job":2,"book":"novel","chapter":"story","start":3,
      "references":{},"passages":["storm"],"source":"It rained."}

A reference is null until its chapter has been set, so print a placeholder. `passages` lists those
to report. Given the same job, a worker has to give the same result.

| Request | Reply |
|-|-|
| `{"type":"report","job":2,"length":10,"passages":{"storm":9}}` | `{"type":"received"}` or `{"type":"stale"}` |
| `{"type":"give_up","job":1,"reason":"no font"}` | The same. The book fails, unless the job's page numbers move before its turn |
| `{"type":"heartbeat","job":2}` | `{"type":"keep_going"}`, or `{"type":"stale"}` if the work can be abandoned |

A length is in pages, and a passage's page is the book's own page number, which has to be within
the chapter. A connection has one job at a time. The job goes back on offer if the connection
closes, sends `next` again, or is silent for the lease, which also closes it.

### Refusals
A refusal looks like `{"type":"refused","reason":"no_such_book","detail":"no book is named novel"}`.

| Reason | When |
|-|-|
| `bad_message` | It isn't a request, has an unknown field, or has a value out of range. The connection is closed |
| `bad_book` | Two chapters or two passages share a name, a citation leads nowhere, or there are too many |
| `book_exists`, `no_such_book` | The book's name is taken, or isn't known |
| `not_your_job` | This connection doesn't have that job |
| `bad_report` | A passage's page is missing or outside the chapter. The worker still has the job |
| `full` | The server has no room for another book or client |

A request may take 16 MiB, a name 200 bytes, and a `give_up` reason 10,000. A book may have 1,000
chapters and 100,000 citations, and start on any page from 1 to 1,000,000. A chapter may have
100,000 pages. The server holds up to 1,000 books.

## What's proved, and what's tested
Proved, for every book and whatever the workers report:
- A result enters the layout only if its starting page and references are the layout's current
  ones, and a job is handed out with the current ones.
- An editor is told that a book is finished only if each chapter was set to start right after the
  one before it, and with each reference equal to the page reported for its passage. A pass that
  ends that way finishes the book.
- Until a book ends, the chapter whose turn it is is on offer or with a worker. A job that the book
  still wants goes back on offer when it's given back.

Those proofs go by chapters' and passages' positions. These are only tested:
- Looking up their names, writing page numbers into messages, and pairing a report with the page
  numbers that its job was sent with.
- Spotting a cycle, naming its chapters, and ending the same way however the workers behave. These
  are compared with a plain one-typesetter model on generated books. Layouts are compared by SHA-256.
- Noticing a vanished worker, getting a job that's on offer to a worker, and races between clients,
  on a simulated network.
- The largest book, and one that takes 5,001 passes, on the built server with workers that keep
  vanishing.

## The code
src/layout.stet has the page numbers, pagination.stet the passes and jobs, and history.stet the
cycles. manuscript.stet and book.stet translate names, and state.stet holds the books. protocol.stet
has the messages, which talk.stet reads and passes to editors.stet and workers.stet. line.stet keeps
the workers who are waiting.
