# Chapter pagination work dispatcher

A TCP coordinator that hands a book's chapters to typesetting workers until its page references
settle. It discards stale results, gives a vanished worker's chapter to another, and stops a book
whose layout cycles. When a book is revised, it sends out only the chapters that need it.

    stet build
    tmp/main --listen 127.0.0.1:7700 --lease 60s

`--lease` is how long a worker that has a job may be silent, and is 60s by default. Books are kept
in memory only, so submit them again after a restart. There's no sign-in, and whoever can reach the
port may act as an editor or a worker, so listen on the team's own network.

With the server running, this plays an editor and three toy workers, on one book that settles and
one that never will:

    $ python3 examples/demo.py 7700
    {"type": "finished", "passes": 3, "chapters": [{"name": "preface", "start": 6, "length": 2, "passages": {}}, {"name": "story", "start": 8, "length": 2, "passages": {"storm": 8}}]}
    {"type": "flipping", "passes": 3, "period": 2, "chapters": ["preface"]}

## How a book settles
A *pass* gives each chapter a turn, in order, and skips those that already agree with the layout.
Workers set later chapters ahead of their turns. Such a result is held until its turn, and is
dropped if its starting page or references have moved by then. So a book ends the same way with
one worker or fifty.

When a pass ends with every chapter in agreement, the book has settled. It's then finished, unless a
chapter overruns its reservation. When a pass ends with the same layout as an earlier one, the book
is flipping. Cycles are only judged at the ends of passes. The chapters that are named are those
whose length, or the place of a cited passage within them, changes during the cycle. One that's only
pushed about by others isn't named.

There's no limit on passes, tries or time. A chapter is offered again however many workers it loses,
and a worker that sends heartbeats is taken to be working. So a book that no worker can finish stays
`working`, and goes on taking workers from other books, until the editor removes or revises it. Its
`trouble` shows the jobs that were lost or refused.

In the first pass, a chapter isn't handed out until each earlier one has a length, an
`estimated_length` or a reservation, and the passages that it cites in earlier ones have pages. So
without those, a new book's first pass takes one chapter at a time. Later passes, and different
books, run side by side.

## Messages
Each message is a JSON object, sent after its size in bytes as a 4-byte big-endian number. Each
request gets one reply, in order. Any connection may send any request.

### Editors
    {"type":"submit","book":"novel","first_page":1,"chapters":[
      {"name":"preface","source":"See the storm.","cites":["storm"],"estimated_length":2},
      {"name":"story","source":"It rained.","passages":["storm"]}]}

That's answered by `{"type":"submitted"}`. `passages` names the passages that are in a chapter, and
`cites` those whose pages it prints. `source` is passed to workers as it is, so it can be the text
or say where to find it. `first_page`, `passages`, `cites`, `estimated_length` and `reserved_pages`
are optional.

A book begins at revision 1, unless it has the name of one that was removed. It then begins at that
book's last revision plus one, as in `{"type":"submitted","revision":2}`, so that a `revise` that
was meant for the removed book is `out_of_date`. It takes nothing else from that book, and has no
base. The server remembers the last 1,000 removals, until it's restarted.

| Request | Reply |
|-|-|
| `{"type":"status","book":"novel"}` | One of the four below |
| `{"type":"wait","book":"novel"}` | The same, once the book has ended or 30 s have passed |
| `{"type":"list"}` | `{"type":"books","books":["novel"]}` |
| `{"type":"remove","book":"novel"}` | `{"type":"removed"}`, even if it hadn't ended |

    {"type":"working","pass":2,"chapter":"preface"}
    {"type":"finished","passes":3,"chapters":[
      {"name":"preface","start":1,"length":3,"passages":{}},
      {"name":"story","start":4,"length":10,"passages":{"storm":10}}]}
    {"type":"flipping","passes":3,"period":2,"chapters":["preface"]}
    {"type":"failed","chapter":"preface","reason":"no font"}

`working` names the chapter whose turn it is. `period` is the number of passes in the cycle.

A `working` reply also lists the chapters that are in trouble, if there are any, in chapter order:

    {"type":"working","pass":1,"chapter":"preface","trouble":[
      {"chapter":"story","lost":3,"refusal":"there is no page for storm"}]}

A chapter is listed once a job of it is lost or it has a `refusal`, whether or not it's that
chapter's turn. `lost` counts its jobs that went back on offer because the connection ended, the
lease ran out or the worker sent `next` again. `refusal` is null, or the `detail` of the latest
`bad_report` or `bad_message` that its worker was sent, or of a `full` for want of memory for
another pass. A job that was already stale counts for nothing. The entry stays when the chapter's
page numbers move, and goes when a `report` or a `give_up` for it is answered `received`. Trouble
doesn't end a `wait`.

### Reserving pages
    {"name":"contents","source":"2","cites":["map"],"reserved_pages":4}

`reserved_pages` is a whole number from 1 to 100,000, and can't be null. The chapter takes that many
pages of the book from the outset, in place of any estimate or length in the base. Those that it
doesn't fill are left blank, at its end. In `finished`, such a chapter also has `blank`, even if
that's 0:

    {"name":"contents","start":1,"length":4,"blank":2,"passages":{}}

How many of its pages it fills is no part of the layout when cycles are judged, so a spare page can
cure a chapter that flips. The places of its cited passages still count. Workers aren't told of a
reservation, and report the pages that they filled.

**A chapter has to fit its reservation in the end.** It may overrun on the way, and its report is
`received` as usual. But if the book settles with a chapter that would run past its pages, it fails.
`overruns` lists every such chapter, in order, and `chapter` and `reason` are about the first. No
other failure has `overruns`. Revise the book with more pages or less text.

    {"type":"failed","chapter":"text","reason":"the chapter fills 5 pages, but has 4 reserved",
      "overruns":[{"chapter":"text","filled":5,"reserved":4},
        {"chapter":"maps","filled":6,"reserved":3}]}

### Revising a book
    {"type":"revise","book":"novel","revision":1,"chapters":[
      {"keep":"preface"},{"name":"story","source":"It poured.","passages":["storm"]}]}

`chapters` is the whole new book, in order. An entry is a chapter as in `submit`, or `keep` alone,
which carries a current chapter over with its reservation and all its passages, cited or not. To
add, change or drop a reservation, give the chapter whole. Chapters that are left out are dropped.
`first_page` is optional, and otherwise stays. A book can be revised whatever its status, and a
refusal changes nothing.

Each accepted `revise` adds one to the book's revision. The request's `revision` has to be the
current one, so that editors can't overwrite each other unawares. The reply is

    {"type":"revised","revision":2,"base":1}

The *base* is the book's latest revision that finished, or null. A chapter is *unedited* if the base
has it and every revision since has kept it. One that's given whole is edited even if it looks the
same, since its source may be a file's name.

All of the book's jobs go stale, its trouble is cleared, and whatever unfinished revisions worked
out is forgotten. With no base, the book is set as if newly submitted. Otherwise it starts from the
base, matching chapters by name:
- Until it's set, a chapter that the base has, edited or not, has its length from there, blank pages
  and all, whatever its estimate. Its passages lie as far into it as they did there.
- Any other chapter has its estimate, or 0.
- A reservation takes the place of either length.
- A cited passage for which the base has no page in that same chapter is null until its chapter is
  set.

Passes are counted from 1 again, and only their ends count toward a cycle. An edited chapter has to
be set, and so does one that holds such a null passage. Any other goes to a worker only when its
start or references differ from those that it was last set with.

**A revision can end differently from the same book submitted afresh,** since it starts from other
page numbers. It may settle on another layout, or one of the two may flip or fail while the other
finishes.

From revision 2, all four statuses have `revision`. A `wait` that's under way carries on, and
answers for the newest revision. `finished` also has `changed`, the chapters to proofread again:

    {"type":"finished","passes":1,"revision":2,"changed":["story"],"chapters":[…]}

It names, in chapter order, each chapter that's edited, or whose final start or references differ
from the base's. Having been set again isn't enough. With no base, it names them all.

### Workers
`{"type":"next"}` waits for a job, and is answered by `{"type":"no_job"}` after 30 s without one.

    {"type":"job","job":1,"book":"novel","chapter":"preface","start":1,
      "references":{"storm":null},"passages":[],"source":"See the storm."}
    {"type":"job","job":2,"book":"novel","chapter":"story","start":3,
      "references":{},"passages":["storm"],"source":"It rained."}

A reference is null until its passage has a page, so print a placeholder. `passages` lists those to
report.

**Every worker has to give the same result for the same job,** and the server doesn't check. Workers
with different fonts or versions can get a sound book called flipping.

| Request | Reply |
|-|-|
| `{"type":"report","job":2,"length":10,"passages":{"storm":9}}` | `{"type":"received"}` or `{"type":"stale"}` |
| `{"type":"give_up","job":1,"reason":"no font"}` | The same. The book fails, unless the job's page numbers move before its turn |
| `{"type":"heartbeat","job":2}` | `{"type":"keep_going"}`, or `{"type":"stale"}` if the work can be abandoned |

A `give_up` reason of up to 10,000 bytes is kept whole. A longer one becomes its first 4,000 bytes,
`[...]` and its last 4,000, with each part shortened where needed so that no code point is split.

A length is in pages, and a passage's page is the book's own page number, which has to be within
the pages that the chapter fills. A connection has one job at a time. The job goes back on offer if
the connection closes, sends `next` again, or is silent for the lease, which also closes it.

### Refusals
A refusal looks like `{"type":"refused","reason":"no_such_book","detail":"no book is named novel"}`.

| Reason | When |
|-|-|
| `bad_message` | It isn't a request, has an unknown field, or has a value out of range. The connection is closed |
| `bad_book` | Two chapters or two passages share a name, a citation leads nowhere, or there are too many. In a revision, also if `keep` names no current chapter, or the sources and names total over 16 MiB |
| `book_exists`, `no_such_book` | The book's name is taken, or isn't known |
| `out_of_date` | A `revise` doesn't give the book's current revision |
| `not_your_job` | This connection doesn't have that job |
| `bad_report` | A passage's page is missing or outside the chapter. The worker still has the job |
| `full` | The server has no room for another book, revision or client, or to read the request. A worker whose report is refused still has the job, unless the connection is closed |

A `revise` gets the first that applies of `bad_message`, `no_such_book`, `out_of_date`, `bad_book`
and `full`.

A request may take 16 MiB, and a name 200 bytes. A book may have 1,000 chapters and 100,000
citations, and start on any page from 1 to 1,000,000. A chapter may have 100,000 pages. The server
holds up to 1,000 books.

### Memory
A book or a revision is only taken if there's memory to finish it and those already held, and to
take any report for them, however many uncited passages it gives. The limit is the container's or
the machine's, unless you set one, as in `STET_MEMORY=2G`. This is what an empty server needs:

| To accept and finish | Memory |
|-|-|
| The smallest book | 70 MB |
| A book with a source of 16 MiB | 128 MB |
| A book with up to 1,200,000 passages, with a report of them all | 256 MB |
| A book with 2,500,000 passages, which fill a request | 512 MB |

A revision needs room beside the one that it replaces, though they share the sources of kept
chapters. So a book whose 16 MiB are nearly all names may need 384 MB to be revised.

A request that there's no memory to read is `full`, and the connection stays open. But if there's no
room even for its bytes, it waits 30 to 60 s for some, and then the `full` closes the connection. A
large reply waits in the same way.

Two things can outgrow the memory that's set aside, and neither may use it up:
- **`give_up` reasons** that come ahead of their turns. With no memory to spare, a book holds only
  the first. A later chapter goes to a worker again if its turn comes, so the book ends the same
  way.
- **The history of a book's passes,** which takes about 60 bytes a pass until the book is removed or
  revised. There's always room for about 260,000 passes, among all the books held. Beyond that, and
  with no memory to spare, a book that needs more has its reports refused as `full`, and its
  `trouble` says so. It goes on once the editor has freed memory by removing books.

If there's no memory to give a lost job back at once, that's tried again every second.

## What's proved, and what's tested
These are proved for every book and any order of events, within the limits that follow the list. The
numbers are those of the rules in NOTES.md. A job is *stale* once its book no longer waits for it.
1. A result enters the layout only if the starting page and references that its job was sent with
   are the layout's current ones. A report counts only for the job that its connection has. No job
   id is used twice, and a stale job stays stale, even for a new book with the same name. Every job
   of a book that was handed out before a revision is stale after it.
2. An editor is told that a book is finished only if the pages in that reply agree. Each chapter
   starts right after the one before it. A worker set it with that start, and with the reply's pages
   for the passages that it cites. Each submitted citation leads to the passage that it names. In a
   revision, only an unedited chapter can reuse its result from the base, and it has the same
   source, citations and reservation as it had there.
3. A book never goes on after a pass that ends with an earlier pass's layout, and is only called
   flipping after such a pass. The chapters that are named are exactly those that changed in
   between, in the number of pages that they take or the place of a cited passage within them.
4. A pass that settles a book finishes it, unless a chapter then overruns its reservation. In that
   case the book fails, and the first such chapter is named. A book that's called flipping wouldn't
   have settled in any number of further passes. The only other way to end is to fail by a `give_up`
   or a chapter of over 100,000 pages, for the page numbers that hold at that chapter's turn.
5. Until a book ends, the chapter whose turn it is is on offer or handed out. A book never waits for
   a job that has already been reported. Once it's told that a job it's waiting for is lost, that
   chapter goes back on offer. A book is in the queue for workers exactly when it has a job on
   offer. Every job that a book is waiting for is on record, with a connection.
6. If a book is paginated twice, with the same base and edits if it has any, and ends both times, it
   ends the same way, with the same pages and after the same number of passes. That holds however
   many jobs are lost or reports refused, and neither of those ends a book, moves it on or changes
   its layout. How far an unfinished revision got makes no difference to what the next one starts
   from, or to how that one ends.
7. A book starts with no trouble, and so does each revision. A lost job adds one to its chapter's
   `lost`, just once. A refusal that it's told of replaces its chapter's `refusal`, and a result
   that's taken clears its chapter's entry. A stale job does none of these, and nothing else changes
   a book's trouble. A `working` reply has exactly those entries, in chapter order.
8. A revision's base is the latest that finished, and a chapter is unedited exactly when the base
   has it and every revision since has kept it. From revision 2, `changed` has just the chapters
   that are edited, or whose start or references differ from the base's, in order.
9. In a `finished` reply, a chapter that was sent or kept with a reservation has exactly that
   `length`. Its `blank` is the reservation less the length that a worker reported for its final
   start and references. That's never negative, so no chapter runs into the next. Any other chapter
   has the length that its worker reported, and no `blank`.
10. A `failed` reply has `overruns` exactly if the book settled with a chapter that doesn't fit. It
    names just those chapters, in order, each with its reservation and the length that a worker
    reported for its final start and references.
11. A book's revision is later than the last revision of every remembered book of its name. A
    removal is remembered until 1,000 more have been made. A new book begins one past the latest of
    those revisions, or at 1, and has no base.

It's also proved that a `give_up` reason of up to 10,000 bytes is kept whole, and that none is kept
at more than that. Forgetting reasons for lack of memory leaves a book with one at most, and rules 4
and 6 hold whenever that happens.

Where those proofs stop:
- They take a worker's word for how a chapter came out. The server never sees the pages, and can't
  tell if a file that a kept source names has changed since the base.
- That a flipping book would never settle (4), and that a book ends the same way (6), hold
  only if a chapter always gets the same result for the same page numbers. That includes an unedited
  chapter's result from the base. The server doesn't check.
- Layouts are compared by SHA-256. So those same rules, and what 3 says of a book that's called
  flipping, assume that no two different layouts have the same hash.
- They're about requests once they have been read, and replies before they're written as JSON.
- They don't say that a book ever ends, or that a request is answered, and they say nothing of how
  much memory anything takes. A panic or a lack of memory could end a connection with no reply.

These are only tested:
- Frames and JSON, passing each request to the right code and book, and which books and revisions
  are accepted.
- That a `revise` is only accepted from an editor who has seen the book's current text, in generated
  runs of submissions, removals and revisions.
- That a large report is read just as it would be with its uncited pages left in.
- That a kept chapter has all its passages, that no chapter is sent out needlessly, and the
  `revision` and `base` in replies. Generated runs of revisions, some of them cut short, are
  compared with a plain model, job by job if there's one worker.
- Whether a worker is answered `received`, `keep_going` or `stale`.
- That a `give_up`, or a chapter of over 100,000 pages, does fail its book. Where a long `give_up`
  reason is cut, and the `reason` that's given for an overrun.
- That later chapters go out before one with a reservation is set.
- That every lost job, `bad_report` and `bad_message` reaches its book. The `trouble` that an editor
  is sent is compared with the workers' own tally, after each move of a generated run. That a job
  that's lost while the state can't grow goes back on offer once it can.
- Noticing a worker that has vanished, gone silent or stopped reading, and the other timeouts.
  Getting a book that's in the queue to a waiting worker, and races between clients. These run on a
  simulated network.
- That books do end, and that the parts work together. Both one book's pagination and the whole
  server are compared with a plain one-typesetter model. Its books are generated, with several
  passages in a chapter and any first page, and the workers race, vanish and give up.
- The largest book and two revisions of it, with and without reservations, and a book that takes
  5,001 passes, on the built server with workers that keep vanishing.
- That a server which is filled until it has no memory for another book can finish those it took,
  and take a reason that fills a request. That as it fills, each revision is finished or refused.
  That one with no room for another client still serves those it has.
- That a full server answers the bulkiest requests of each kind, even all at once, and takes the
  reports among them. That neither reasons nor one book's passes keep its other books from ending.

## The code
src/layout.stet has the page numbers, pagination.stet the passes and jobs, and history.stet the
cycles, which it finds by the fingerprints in shapes.stet. manuscript.stet and book.stet translate
names, lineage.stet has what a revision takes from its base, book.stet also keeps the trouble, and
state.stet holds the books. protocol.stet has the messages, which talk.stet reads and passes to
editors.stet and workers.stet. line.stet keeps the workers who are waiting, and removals.stet the
last revisions of removed books. room.stet decides what there's memory for, and uncited.stet slims a
large report before it's read.

Three modules are only for proofs. answers.stet says what workers have reported, passes.stet says
what a pass is, and endings.stet derives rules 4, 6 and 10. The longer lemmas are in src/proofs/,
and the tests' models are toys.tests and, for revisions, editions.tests.
