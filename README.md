# Chapter pagination work dispatcher

A book that says "see page 214" is hard to typeset. A longer chapter moves the later ones, which
changes the page numbers that it prints, which can change its length again. This TCP server sends a
book's chapters out to be typeset, again and again, until nothing moves. If that will never happen,
it stops and names the chapters to blame.

It does no typesetting itself, and has two kinds of client. An *editor* submits a book and asks how
it ended. A *worker* is your own program, which typesets (or *sets*) one chapter at a time.

## Running it
    stet build
    tmp/main --listen 127.0.0.1:7700

Books are kept in memory only, so submit them again after a restart. There's no sign-in, and whoever
can reach the port may act as an editor or a worker, so listen on the team's own network. The exit
code is 2 for a bad option, and 1 for any other failure, such as a port that's taken.

With the server running, the demo plays an editor and a worker, and is a good start for your own.
Its preface prints the page of the storm in its story, in Roman numerals. Each line shows the page
numbers that the worker was given, and then what it reported.

    $ python3 examples/demo.py 7700
    steady, from page 6
      pass 1  preface  start 6, storm on ?    -> length 1
      pass 1  story    start 7                -> length 2, storm on 7
      pass 2  preface  start 6, storm on 7    -> length 2
      pass 2  story    start 8                -> length 2, storm on 8
      pass 3  preface  start 6, storm on 8    -> length 2
      finished after 3 passes: preface starts on 6, story starts on 8
    restless, from page 7
      pass 1  preface  start 7, storm on ?    -> length 1
      pass 1  story    start 8                -> length 2, storm on 8
      pass 2  preface  start 7, storm on 8    -> length 2
      pass 2  story    start 9                -> length 2, storm on 9
      pass 3  preface  start 7, storm on 9    -> length 1
      pass 3  story    start 8                -> length 2, storm on 8
      flipping after 3 passes: preface

The second book can never finish. Printing "viii" takes a second page, which pushes the storm to
page ix, and printing "ix" lets it back to page viii.

## How a book settles
A *passage* is a named place in a chapter, such as the storm. A chapter that prints a passage's page
*cites* it, and that page number is a *reference*. The *layout* is the server's current idea of how
long each chapter is and where each cited passage lies. A *job* asks a worker to set one chapter,
with the starting page and the references that the layout gives it.

A *pass* gives each chapter a turn, in order, and skips those that already agree with the layout.
Workers set later chapters ahead of their turns. Such a result is held until its turn, and is
dropped if its starting page or references have moved by then. So a book ends the same way with one
worker or fifty. A job is *stale* once its book no longer waits for it.

When a pass ends with every chapter in agreement, the book has *settled*. When it ends instead with
the same layout as an earlier pass, the book is *flipping*, and is stopped. Cycles are only judged
at the ends of passes. The chapters that are named are those whose length, or the place of a cited
passage within them, changes during the cycle, and not those that are only pushed about by others.

There's no limit on passes, tries or time. If a worker vanishes, its job is *lost*, and the chapter
is offered again, however often that happens. So a book that no worker can finish never ends, and
goes on taking workers from other books until its editor removes it or sends a new text.

## Messages
Each message is a JSON object, sent after its size in bytes as a 4-byte big-endian number. Each
request gets one reply, in order. Any connection may send any request.

### Submitting a book
    {"type":"submit","book":"novel","first_page":1,"chapters":[
      {"name":"preface","source":"See the storm.","cites":["storm"],"estimated_length":2},
      {"name":"story","source":"It rained.","passages":["storm"]}]}

That's answered by `{"type":"submitted"}`. `passages` names the passages that are in a chapter, and
`cites` those whose pages it prints. `source` is passed to workers as it is, so it can be the text
or say where to find it. `estimated_length` stands in for a chapter's length until it's set. You may
leave out `first_page`, `passages`, `cites` and `estimated_length`.

In the first pass, a chapter isn't handed out until each earlier one has a length or an estimate,
and the passages that it cites in earlier ones have pages. So without estimates, a new book's first
pass takes one chapter at a time. Later passes, and different books, run side by side.

### Working on a book
`{"type":"next"}` waits for a job, and is answered by `{"type":"no_job"}` after 30 s without one.

    {"type":"job","job":1,"book":"novel","chapter":"preface","start":1,
      "references":{"storm":null},"passages":[],"source":"See the storm."}
    {"type":"job","job":2,"book":"novel","chapter":"story","start":3,
      "references":{},"passages":["storm"],"source":"It rained."}

A reference is null until its passage has a page, so print a placeholder. `passages` lists those to
report. **Every worker has to give the same result for the same job,** and the server doesn't check.
Workers with different fonts or versions can get a sound book called flipping.

| Request | Reply |
|-|-|
| `{"type":"report","job":2,"length":10,"passages":{"storm":9}}` | `{"type":"received"}` or `{"type":"stale"}` |
| `{"type":"give_up","job":1,"reason":"no font"}` | The same. The book fails, unless the job's page numbers move before its turn |
| `{"type":"heartbeat","job":2}` | `{"type":"keep_going"}`, or `{"type":"stale"}` if the work can be abandoned |

A `report` gives the chapter's length in pages, and each passage's page in the book, which has to be
within the pages that the chapter fills. A result that's `received` may still be dropped before its
turn. A `give_up` says that the chapter can't be set. A reason of up to 10,000 bytes is kept whole,
and a longer one becomes its first 4,000 bytes, `[...]` and its last 4,000, with each part shortened
where needed so that no code point is split.

A connection has one job at a time, and may be silent for as long as its *lease*. That's 60 s,
unless you start the server with another, as in `--lease 5m`. A worker that needs longer sends a
`heartbeat` now and then, and is taken to be working for as long as it does. The job is lost if the
connection closes, sends `next` again, or is silent for the lease, which also closes it.

### Following a book
| Request | Reply |
|-|-|
| `{"type":"status","book":"novel"}` | One of the four below |
| `{"type":"wait","book":"novel"}` | The same, once the book has ended or 30 s have passed |
| `{"type":"list"}` | `{"type":"books","books":["novel"]}` |
| `{"type":"remove","book":"novel"}` | `{"type":"removed"}`, even if it hadn't ended |

    {"type":"working","pass":2,"chapter":"preface"}
    {"type":"finished","passes":3,"chapters":[
      {"name":"preface","start":1,"length":3,"passages":{}},
      {"name":"story","start":4,"length":10,"passages":{"storm":10}}]}
    {"type":"flipping","passes":3,"period":2,"chapters":["preface"]}
    {"type":"failed","chapter":"preface","reason":"no font"}

`working` names the chapter whose turn it is, and `period` is the number of passes in the cycle. A
`working` reply also has `trouble`, if any chapter has had a job lost or its worker refused. It
lists those chapters in order, whether or not it's their turn:

    {"type":"working","pass":1,"chapter":"preface","trouble":[
      {"chapter":"story","lost":3,"refusal":"there is no page for storm"}]}

`lost` counts the chapter's lost jobs. `refusal` is null, or says why the server last refused its
worker for a bad report, a bad message or want of memory for another pass, in the words that the
worker was sent. A job that was already stale counts for nothing. The entry stays when the chapter's
page numbers move, and goes when a `report` or a `give_up` for it is answered `received`. Trouble
doesn't end a `wait`.

### Reserving pages
    {"name":"contents","source":"2","cites":["map"],"reserved_pages":4}

A chapter may have a *reservation*, which is a whole number of pages from 1 to 100,000, and can't be
null. It takes that many pages of the book from the outset, in place of any estimate, so later
chapters needn't wait for it. Those that it doesn't fill are left blank, at its end. In `finished`,
such a chapter also has `blank`, even if that's 0:

    {"name":"contents","start":1,"length":4,"blank":2,"passages":{}}

How many of its pages it fills is no part of the layout when cycles are judged, so a spare page can
cure a chapter that flips. The places of its cited passages still count. Workers aren't told of a
reservation, and report the pages that they filled.

**A chapter has to fit its reservation in the end.** It may *overrun*, or fill more pages, on the
way, and its report is `received` as usual. But a book that settles with an overrun fails, and needs
more pages or less text. `overruns` lists every such chapter, in order, and `chapter` and `reason`
are about the first. No other failure has `overruns`.

    {"type":"failed","chapter":"text","reason":"the chapter fills 5 pages, but has 4 reserved",
      "overruns":[{"chapter":"text","filled":5,"reserved":4},
        {"chapter":"maps","filled":6,"reserved":3}]}

### Revising a book
An editor can replace a book with a new *revision*, whatever its status. The server then sends out
only the chapters that need it.

    {"type":"revise","book":"novel","revision":1,"chapters":[
      {"keep":"preface"},{"name":"story","source":"It poured.","passages":["storm"]}]}

`chapters` is the whole new book, in order, so those that are left out are dropped. An entry is a
chapter as in `submit`, or `keep` alone, which carries a current chapter over with its reservation
and all its passages, cited or not. To add, change or drop a reservation, give the chapter whole.
Without a `first_page`, the book keeps the latest revision's, whether or not that one finished.

A book begins at revision 1, and each accepted `revise` adds one. The request's `revision` has to be
the current one, so that editors can't overwrite each other unawares. A refusal changes nothing, and
is the first that applies of `bad_message`, `no_such_book`, `out_of_date`, `bad_book` and `full`.
Otherwise the reply is `{"type":"revised","revision":2,"base":1}`.

The *base* is the book's latest revision that finished, or null. A chapter is *unedited* if the base
has it and every revision since has kept it. One that's given whole is edited even if it looks the
same, since its source may be a file's name.

All of the book's jobs go stale, its trouble is cleared, and whatever unfinished revisions worked
out is forgotten. With no base, the book is set as if newly submitted. Otherwise it starts from the
base, matching chapters by name:
- Until it's set, a chapter that the base has, edited or not, has its length from there, blank pages
  and all, whatever its estimate. Its passages lie as far into it as they did there.
- Any other chapter has its estimate, or 0.
- A reservation takes the place of either length.
- A cited passage for which the base has no page in that same chapter is null until its chapter is
  set.

Passes are counted from 1 again, and only their ends count toward a cycle. An edited chapter has to
be set, and so does one that holds such a null passage. Any other goes to a worker only when its
start or references differ from those that it was last set with.

**A revision can end differently from the same book submitted afresh,** since it starts from other
page numbers. It may settle on another layout, or one of the two may flip or fail while the other
finishes.

From revision 2, all four statuses have `revision`. A `wait` that's under way carries on, and
answers for the newest revision. `finished` also has `changed`, the chapters to proofread again:

    {"type":"finished","passes":1,"revision":2,"changed":["story"],"chapters":[…]}

It names, in chapter order, each chapter that's edited, or whose final start or references differ
from the base's. Having been set again isn't enough. With no base, it names them all.

A book that has the name of a removed one begins at that book's last revision plus one, as in
`{"type":"submitted","revision":2}`, so that a `revise` that was meant for the removed book is
`out_of_date`. It takes nothing else from that book, and has no base. The server remembers the last
1,000 removals, until it's restarted.

### Refusals and limits
A refusal looks like `{"type":"refused","reason":"no_such_book","detail":"no book is named novel"}`.

| Reason | When |
|-|-|
| `bad_message` | It isn't a request, has an unknown field, or has a value out of range. The connection is closed |
| `bad_book` | Two chapters or two passages share a name, a citation leads nowhere, or there are too many. In a revision, also if `keep` names no current chapter, or the sources and names total over 16 MiB |
| `book_exists`, `no_such_book` | The book's name is taken, or isn't known |
| `out_of_date` | A `revise` doesn't give the book's current revision |
| `not_your_job` | This connection doesn't have that job |
| `bad_report` | A passage's page is missing or outside the chapter. The worker still has the job |
| `full` | The server has no room for another book, revision or client, or to read the request. A worker whose report is refused still has the job, unless the connection is closed |

A request may take 16 MiB, and a name 200 bytes. A book may have 1,000 chapters and 100,000
citations, and start on any page from 1 to 1,000,000. A chapter may have 100,000 pages. The server
holds up to 1,000 books.

## Memory
A book or a revision is only taken if there's memory to finish it and those already held, and to
take any report for them, however many uncited passages it gives. The limit is the container's or
the machine's, unless you set one, as in `STET_MEMORY=2G`. This is what an empty server needs:

| To accept and finish | Memory |
|-|-|
| The smallest book | 70 MB |
| A book with a source of 16 MiB | 128 MB |
| A book with up to 1,200,000 passages, with a report of them all | 256 MB |
| A book with 2,500,000 passages, which fill a request | 512 MB |

A revision needs room beside the one that it replaces, though they share the sources of kept
chapters. So a book whose 16 MiB are nearly all names may need 384 MB to be revised.

A request that there's no memory to read is `full`, and the connection stays open. But if there's no
room even for its bytes, it waits 30 to 60 s for some, and then the `full` closes the connection. A
large reply waits in the same way.

Two things can outgrow the memory that's set aside, and neither may use it up:
- **`give_up` reasons** that come ahead of their turns. With no memory to spare, a book holds only
  the first. A later chapter goes to a worker again if its turn comes, so the book ends the same
  way.
- **The history of a book's passes,** which takes about 60 bytes a pass until the book is removed or
  revised. There's always room for about 260,000 passes, among all the books held. Beyond that, and
  with no memory to spare, a book that needs more has its reports refused as `full`, and its
  `trouble` says so. It goes on once the editor has freed memory by removing books.

If there's no memory to give a lost job back at once, that's tried again every second.

## What's proved, and what's tested
These are proved for every book and any order of events, within the limits that follow the list. The
numbers are those of the rules in NOTES.md.
1. A result enters the layout only if its job's start and references are still the current ones, and
   only from the connection that has that job. A stale job stays stale, even for a new book of the
   same name, and a revision makes all of its book's jobs stale.
2. In a `finished` reply, each chapter starts right after the one before it. A worker set it with
   that start, and with the reply's pages for the passages that it cites. Only an unedited chapter
   can reuse a result from the base, and it has the same source, citations and reservation as there.
3. A book never goes on after a pass that ends with an earlier pass's layout, and is only called
   flipping after such a pass. Exactly the chapters that changed in between are named.
4. A book that settles is finished, unless it has an overrun, and then it fails. One that's called
   flipping would never have settled. The only other way to end is to fail by a `give_up` or a
   chapter of over 100,000 pages, for the page numbers that hold at that chapter's turn.
5. Until a book ends, the chapter whose turn it is is on offer, or with a connection that's on
   record. A book never waits for a job that has been reported. Once it's told that a job that it's
   waiting for is lost, that chapter is back on offer, and the book is in the queue for workers.
6. If a book is paginated twice, with the same base and edits if any, and ends both times, it ends
   the same way, with the same pages and after as many passes. Lost jobs, refused reports, reasons
   that are forgotten for lack of memory and how far an unfinished revision got make no difference.
7. Each book and revision starts with no `trouble`. A lost job or a refusal that the book is told of
   is recorded once, unless the job is stale, and a result that's taken clears its chapter's entry.
   Nothing else changes those entries, and a `working` reply has exactly them, in chapter order.
8. The base is the latest revision that finished. From revision 2, `changed` has just the chapters
   that are edited, or whose start or references differ from the base's, in order.
9. In a `finished` reply, a chapter with a reservation has exactly that `length`, and its `blank` is
   what its worker left unfilled. No chapter runs into the next, and any other has the length that
   its worker reported.
10. A `failed` reply has `overruns` exactly if the book settled with a chapter that doesn't fit. It
    names just those, in order, with each one's reservation and the length that its worker reported.
11. A new book has no base, and its revisions are later than those of every removed book of its name
    that's remembered. A removal is remembered until 1,000 more have been made.

It's also proved that a `give_up` reason of up to 10,000 bytes is kept whole, and that none is kept
at more than that.

Where those proofs stop:
- They take a worker's word for how a chapter came out. The server never sees the pages, and can't
  tell if a file that a kept source names has changed since the base.
- That a flipping book would never settle (4), and that a book ends the same way (6), hold
  only if a chapter always gets the same result for the same page numbers. That includes an unedited
  chapter's result from the base. The server doesn't check.
- Layouts are compared by SHA-256. So those same rules, and what 3 says of a book that's called
  flipping, assume that no two different layouts have the same hash.
- They're about requests once they have been read, and replies before they're written as JSON.
- They don't say that a book ever ends, or that a request is answered, and they say nothing of how
  much memory anything takes. A panic or a lack of memory could end a connection with no reply.

The rest is only tested. These tests run on a simulated network, and many use generated books:
- Books do end, as a plain model with one typesetter says, while workers race, vanish and give up.
  A `give_up` or a chapter of over 100,000 pages does fail its book.
- Options, frames and JSON are read rightly, even a large report with its uncited pages. Each
  request reaches the right book, and the right books and revisions are accepted.
- A `revise` is only accepted from an editor who has seen the book's current text. A kept chapter
  has all its passages, and no chapter is sent out needlessly or held back by a reservation.
- Replies have the right `revision`, `base` and `reason`, and a long reason is cut where it should
  be. A worker is rightly told `received`, `keep_going` or `stale`.
- A worker that vanishes, goes silent or stops reading is noticed, even when memory is short, and
  the other timeouts hold. Every lost job, `bad_report` and `bad_message` reaches its book. A
  waiting worker gets a job that's on offer, and clients who race get consistent answers.

These run on the built server:
- It finishes the largest book and two revisions of it, with and without reservations, and a book
  that takes 5,001 passes, with workers that keep vanishing.
- As it fills, each revision is finished or refused. Once it's full, it finishes the books that it
  took, answers the bulkiest requests of each kind, even all at once, and takes the reports and
  reasons among them. Neither reasons nor one book's passes keep its other books from ending.
- With no room for another client, it still serves those that it has.

## The code
| In src/ | What it has |
|-|-|
| main, talk | The options, and the loop that reads each connection's requests |
| protocol, large_requests | The messages, and how a large report is read in little memory |
| editors, workers, line | What each request does, and the line of workers who wait for a job |
| state, removals | The books, and the last revisions of those that were removed |
| book, manuscript, lineage | A book's replies and trouble, its checked text, and its base |
| pagination, layout | A book's passes and jobs, and its page numbers |
| history, shapes | Its earlier layouts, and the fingerprints by which a cycle is found |
| memory, room | How much memory things take, and whether there's room for them |
| answers, passes, endings, proofs/ | What only the proofs use. endings derives rules 4, 6 and 10 |

A module's own tests are beside it, and those in src/scenes/ run the whole server on a simulated
network. Their plain models are toys.tests and, for revisions, editions.tests. The scripts in test/
run the built server. To check everything, run `stet prove` and then `stet test --scripts`.
