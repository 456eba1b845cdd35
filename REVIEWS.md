# Reviews

## 2027-01-06, at 8c0c7b2
One small bug. No wrong page number, verdict or `changed` was found, and no book was left stuck.

### Bug: a full server resets a `submit` with very many passages, and doesn't answer `full`
- **Input.** Start the server with `STET_MEMORY=256M`. Submit one-chapter books with 4 MiB sources
  until one is refused as `full`, which is the 33rd. Then submit a book of 1,000 chapters with 900
  passages each, named `p0` to `p899999`, and no citations. That's 8.9 MB, and within every limit.
- **Right answer.** The refusal `full`, which README.md gives when there's no room for another book.
  The same chapters get it when they're sent as a `revise`, and an empty 256 MB server takes the book.
- **What it did.** It reset the connection with no reply, three times out of three, and logged
  `task stopped: Memory`. So the editor can't tell a full server from a crash. The other books were
  unharmed.
- **Also seen** with 700,000 passages on a full 512 MB server, 1,500,000 on a full 2 GB one, and
  900,000 on an empty 128 MB one. A book with 500,000 was always answered.

### For the owner to decide
Each of these was seen, and follows from README.md or NOTES.md, but could hurt a user.
1. **An editor can overwrite a book that another has just replaced.** A has `novel` at revision 1.
   B removes it, and submits a new `novel` with two chapters. A's `revise` of revision 1, with one
   chapter, is accepted, and B's text is gone. A new book begins at revision 1 again, so nothing is
   `out_of_date`.
2. **A chapter can miss its proofreading.** Revision 2 edits `one` and finishes. Revision 3 edits
   `two`. `changed` is now `["two"]`, and whoever didn't ask in between can't get revision 2's list.
3. **An overrun throws away a settled book's work.** This bears on the open question in NOTES.md. Of
   26 chapters, the last fills 5 pages with 4 reserved, so the book fails. Reserving 5 takes all 26
   jobs again, though no start moves, since a failed book isn't a base.
4. **A book that will never settle can take very long to stop.** One that grows by a page in each
   pass is `working` for about 100,000 passes. Five chapters that cycle with periods of 2, 3, 5, 7
   and 11 take 2,311.
5. **A malformed report doesn't tell the editor why.** A worker that writes `"length":2.0`, or null
   for a page, gets `bad_message`. `trouble` then shows a lost job with a null `refusal`, just as for
   a crash.
6. **A `wait` stretches a lease.** With a 2 s lease, a worker that sent three `wait`s for its own book
   and fell silent held its chapter for 92 s.

The owner has already accepted that there's no sign-in, that a restart loses the books, and that
workers who disagree can get a sound book called flipping.

### What was tried
All of it ran on the built server, over TCP.
- 4,000 random books of seven revisions each, against a model written for this review. They had
  reservations, estimates, empty chapters, passages that move between chapters, and chapters that
  are added, dropped and reordered. Half had one worker, and were compared job by job. Half had six
  who raced, left and sent bad reports, and some revisions were cut short. All agreed.
- Bad JSON, repeated and unknown fields, values at and past their limits, and names with NUL, quotes
  and emoji that were kept through a revision. A `revision` of 2^63 or more is `bad_message`, where
  NOTES.md has `out_of_date` for any whole number. That isn't counted as a bug.
- Workers who fall silent, stop within a frame or close one side, 800 waiting workers, leases from
  1 ms to 100,000 days, a shutdown during `wait` and `next`, and a report after a restart.
- 16 MiB sources of escaped characters, 2,390,000 passages, and a book of 1,000 chapters and 100,000
  citations. That one finished in under 5 s, and was then revised 100 times within 256 MB.
- Full servers, with 12 editors sending huge books while 10 workers kept vanishing. `lost` added up,
  and every book finished.
- 30 editors who wait at once for an 8 MB status, within 256 MB. If they have closed their sending
  sides, 3 to 6 of them get `full`. That's the server library holding off callers, so it isn't
  counted either.

## 2027-01-06, a second review, at 226932e
The code is the same, so this looked where the first review didn't. Two bugs, both of which need a
server that's short of memory. No wrong page number or verdict was found.

### Bug: once `give_up` reasons have used up the memory, a lost worker holds its book up for good
- **Input.** Start the server with `STET_MEMORY=256M`.
  1. Submit and finish 30 one-chapter books with 4 MiB sources.
  2. Submit six books of 1,000 chapters, `c0` to `c999`, each with the source `1` and an
     `estimated_length` of 1. All are accepted.
  3. Have 24 workers take a job each, which is `c0` to `c3` of every book, and send heartbeats.
  4. Have another answer every job with a `give_up` of 10,000 bytes. After about 4,770 of those its
     connection is reset. Let it reconnect and go on, until that has happened ten times.
  5. Have the 24 report a length of 2, the last one first, and close. Nearly all of them are reset.
  6. Remove the 30 finished books, and have a new worker report a length of 2 for every job.
- **Right answer.** Each lost job goes back on offer and counts in `lost`, by rules 5 and 7 of
  NOTES.md. All six books then finish, since the `give_up`s were for starts that have moved.
  README.md does say that those reasons are outside the memory that's set aside, and that a lack of
  memory can end a connection. It doesn't say that the job may never be offered again.
- **What it did.** Four to six of the books stayed at `{"type":"working","pass":1,"chapter":"c0"}`,
  with no `trouble`, in six runs out of six. To an editor, that looks like a worker who's still busy.
  In three of the runs a worker went on asking for 90 s, which is past the lease, and got only
  `no_job`, while the server was using under 60 MB. In the other three, a `revise` that kept every
  chapter got the books to finish. The log has `cleanup failed: the cleanup of a
  ./src/workers.Lease didn't finish`.
- **Not seen** with 6 or 12 workers in step 3, or when the 24 closed without reporting.

### Bug: a full server can't take the report for a book that it has accepted
This one is small, and is much like the first review's.
- **Input.** With `STET_MEMORY=256M`, submit a book of one chapter that has the passages `p0` to
  `p1199999`, and cites `p0`. Take its job. Submit and finish one-chapter books with 1 MiB sources
  until one is refused as `full`, which is the 112th. Then report a length of 1, with page 1 for
  every passage. That's 14.5 MB.
- **Right answer.** `received`. NOTES.md says that a page for an uncited passage is ignored, and
  README.md that a book is only taken if there's memory to finish those already held. The same
  report is `received` if the server isn't full.
- **What it did.** It reset the connection and counted the job as lost, six times out of six. So such
  a worker never finishes the book. One that reports only `p0` does.
- **Not seen** with 900,000 passages, or on a full 1 GB server.

### For the owner to decide
Each of these was seen, and README.md allows it, but it could hurt a user.
1. **One broken worker can fail every book that it reaches.** Five sound workers had jobs, and a
   sixth gave up on each of its own with `disk full`. It failed 16 of the 20 books. A chapter that's
   given up on isn't tried on another worker, and `failed` doesn't say which worker it was.
2. **`changed` can leave out a chapter whose length has changed.** A kept chapter's source names a
   file, which has grown since the base. It's set again, since a passage of it is newly cited, and
   goes from 3 pages to 5. `finished` gives the new length, but the chapter isn't in `changed`.
3. **A `wait` can be answered for another book.** A waits for `novel`. B sends `remove` and a new
   `submit` together. A gets the new book's pages, with no sign that its own is gone. If B waits for
   `removed` before it submits, A gets `no_such_book`.
4. **A `give_up` whose log isn't UTF-8 doesn't fail the book.** One Latin-1 byte, or half of a
   surrogate pair, makes it `bad_message`. The chapter is offered again, and the editor sees a lost
   job with no reason. A report with null for an uncited passage goes the same way.
5. **A full server can refuse a revision that would free memory.** Replacing a book's one source, of
   200,000 bytes, with one byte got `full`.

### What was tried
All of it ran on the built server, over TCP. What isn't mentioned above went as it should.
- 1,683 sizes of a connection's first frame, up to 16 MiB, with some that begin like STUN, and some
  split within their first bytes. Sources that look like HTTP or a frame, or have every code point.
- Misspelled fields within a chapter, escaped and repeated `type`s, and `keep` with an empty field.
  16 MiB of nesting, of digits, of one field's name and of `keep` entries, and one citation repeated
  4,000,000 times. Each was answered within a second.
- A server that was paused for 12 s, with a 1 s lease and 300 heartbeats waiting. No job was lost.
- 300 silent strangers, at a server with 128 file descriptors. It still served its editor, its worker
  and a newcomer.
- Filling and emptying a server five times, and then submitting and removing 100,000 books. It had
  just as much room afterward.
- 1,000 books of 30 chapters at once, which finished in 8 s, and a 1,001st. A book of 1,000 chapters
  whose first or last has all 100,000 citations, which finished in under a second.
