# Reviews

## 2027-01-06, at 8c0c7b2
One small bug. No wrong page number, verdict or `changed` was found, and no book was left stuck.

### Bug: a full server resets a `submit` with very many passages, and doesn't answer `full`
- **Input.** Start the server with `STET_MEMORY=256M`. Submit one-chapter books with 4 MiB sources
  until one is refused as `full`, which is the 33rd. Then submit a book of 1,000 chapters with 900
  passages each, named `p0` to `p899999`, and no citations. That's 8.9 MB, and within every limit.
- **Right answer.** The refusal `full`, which README.md gives when there's no room for another book.
  The same chapters get it when they're sent as a `revise`, and an empty 256 MB server takes the book.
- **What it did.** It reset the connection with no reply, three times out of three, and logged
  `task stopped: Memory`. So the editor can't tell a full server from a crash. The other books were
  unharmed.
- **Also seen** with 700,000 passages on a full 512 MB server, 1,500,000 on a full 2 GB one, and
  900,000 on an empty 128 MB one. A book with 500,000 was always answered.

### For the owner to decide
Each of these was seen, and follows from README.md or NOTES.md, but could hurt a user.
1. **An editor can overwrite a book that another has just replaced.** A has `novel` at revision 1.
   B removes it, and submits a new `novel` with two chapters. A's `revise` of revision 1, with one
   chapter, is accepted, and B's text is gone. A new book begins at revision 1 again, so nothing is
   `out_of_date`.
2. **A chapter can miss its proofreading.** Revision 2 edits `one` and finishes. Revision 3 edits
   `two`. `changed` is now `["two"]`, and whoever didn't ask in between can't get revision 2's list.
3. **An overrun throws away a settled book's work.** This bears on the open question in NOTES.md. Of
   26 chapters, the last fills 5 pages with 4 reserved, so the book fails. Reserving 5 takes all 26
   jobs again, though no start moves, since a failed book isn't a base.
4. **A book that will never settle can take very long to stop.** One that grows by a page in each
   pass is `working` for about 100,000 passes. Five chapters that cycle with periods of 2, 3, 5, 7
   and 11 take 2,311.
5. **A malformed report doesn't tell the editor why.** A worker that writes `"length":2.0`, or null
   for a page, gets `bad_message`. `trouble` then shows a lost job with a null `refusal`, just as for
   a crash.
6. **A `wait` stretches a lease.** With a 2 s lease, a worker that sent three `wait`s for its own book
   and fell silent held its chapter for 92 s.

The owner has already accepted that there's no sign-in, that a restart loses the books, and that
workers who disagree can get a sound book called flipping.

### What was tried
All of it ran on the built server, over TCP.
- 4,000 random books of seven revisions each, against a model written for this review. They had
  reservations, estimates, empty chapters, passages that move between chapters, and chapters that
  are added, dropped and reordered. Half had one worker, and were compared job by job. Half had six
  who raced, left and sent bad reports, and some revisions were cut short. All agreed.
- Bad JSON, repeated and unknown fields, values at and past their limits, and names with NUL, quotes
  and emoji that were kept through a revision. A `revision` of 2^63 or more is `bad_message`, where
  NOTES.md has `out_of_date` for any whole number. That isn't counted as a bug.
- Workers who fall silent, stop within a frame or close one side, 800 waiting workers, leases from
  1 ms to 100,000 days, a shutdown during `wait` and `next`, and a report after a restart.
- 16 MiB sources of escaped characters, 2,390,000 passages, and a book of 1,000 chapters and 100,000
  citations. That one finished in under 5 s, and was then revised 100 times within 256 MB.
- Full servers, with 12 editors sending huge books while 10 workers kept vanishing. `lost` added up,
  and every book finished.
- 30 editors who wait at once for an 8 MB status, within 256 MB. If they have closed their sending
  sides, 3 to 6 of them get `full`. That's the server library holding off callers, so it isn't
  counted either.
