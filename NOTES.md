# Notes

## Rules that must always hold
README.md and the comments on claims refer to these by number.

1. A result that was based on an outdated starting page, outdated references or a replaced source
   never enters the layout.
2. In a finished book, every chapter was set from its current source, with its final start and
   references. Each starts right after the one before it, and every reference shows the page that
   its passage is really on.
3. A book whose layout cycles is stopped, and exactly the chapters that keep flipping are named.
4. A book that's only slow to settle gets to finish, however many passes it takes.
5. However short of memory the server is, a worker that vanishes never holds a book up for good. Its
   chapter goes to another.
6. How a book ends doesn't depend on how many workers there are, which of them answers first, how
   much trouble it has, or how far an earlier revision got without finishing.
7. A chapter's `lost` is exactly the number of its wanted jobs that have been lost since a result
   for it was last answered `received`, or since the book was submitted or revised.
8. `changed` names exactly the edited chapters, and those whose start or references differ from the
   base's.
9. In a finished book, a chapter with a reservation has exactly that `length`, and its `blank` is
   exactly the pages left unfilled when it was set with its final start and references.
10. `overruns` names exactly the chapters that don't fit, with the pages that each filled for its
    final start and references.
11. While the server remembers a removal, no `revise` that was meant for the removed book is
    accepted for a later one of its name.

## Other rules
- A book that keeps growing never cycles. It fails once a chapter is reported at over 100,000 pages,
  even one with a reservation. That `report` is `received`, so it clears its chapter's trouble.
- A chapter may have no pages, but then no cited passage can be in it.
- A chapter may cite itself, and a repeated citation counts once.
- A passage that nobody cites is left out of jobs and of the finished book. A page that's reported
  for one is ignored.
- Until a shifted chapter is set again, its passages are taken to have moved with it.
- A book stays until it's removed. The removed book's jobs are stale. Removing one name again and
  again counts each time toward the 1,000 removals that are remembered.
- A `revise` with no chapters or over 1,000 is a `bad_message`, as such a `submit` is. Any whole
  number but the current `revision` is `out_of_date`.
- A revised book's 16 MiB count the names of its chapters, of all their passages, cited or not, and
  of their citations. A repeated citation counts once, and the book's own name doesn't count.
- A request that there's no memory even to read or check is `full`, though it may also be a bad
  message, a bad book or out of date.
- The base has pages only for the passages that it cites, whatever an earlier revision knew.
- Books take turns at the workers, and waiting workers are served in the order that they asked.
- Any request renews a worker's lease, which runs from the reply. A worker that stops reading a
  large job for that long loses it, as a silent one does.
- A job that goes back on offer counts in `lost` even if its worker never read it.
- A worker that closes just its sending side has left. An editor that does so is still answered.
- A client with no job is disconnected after 10 minutes of silence, and any client if one request
  takes over a minute to arrive.
- A shutdown answers `next` with `no_job`, and `wait` with the book's status.
