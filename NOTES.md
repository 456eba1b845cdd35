# Notes

## Open questions
- **Should books survive a restart?** The spec doesn't say so, and they don't. The editor submits
  the book again, and gets the same pages.
- **Who may connect?** The spec has no sign-in, so whoever can reach the port may act as an editor
  or a worker. Listen on the team's own network.
- **Which "earlier state" counts as a cycle?** If results entered as they arrived, a layout could
  come back to an earlier state by an accident of timing, and still settle. So results enter in
  chapter order, one pass over the book after another, and the layouts at the ends of passes are
  compared. This takes a worker to give the same result whenever it's given the same job.
- **Which chapters "keep flipping"?** Those whose length, or the place of a cited passage within
  them, changes during the cycle. One that's only pushed back and forth by others isn't named.
- **Might two workers set the same job differently,** say with different versions of a font? Nothing
  notices, and a book that would settle can then be called flipping. The server could set a cycle
  once more before it says so, which costs more passes and would catch only some cases.
- **Should a chapter that no worker can finish fail its book?** It may crash each worker, draw a
  report or a `give_up` that's always refused, or hang one that goes on sending heartbeats. The book
  then stays `working` until it's removed, and the editor isn't told why. A limit on tries or time
  would end it, but could also fail a sound book whose workers are slow or keep restarting.
- **Should there be a limit on passes?** There's none, so that a slow book gets to finish. But a
  book that grows by a page in each pass takes 100,000 of them to fail, and six chapters that flip
  with different periods can take 30,000 to repeat together. Each pass keeps about 60 bytes until
  the book is removed, and no memory is set aside for that.

## Rules that must always hold
1. A result that was based on an outdated starting page or outdated references never enters the
   layout.
2. In a finished book, each chapter starts right after the one before it, and every reference shows
   the page that its passage is really on.
3. A book whose layout cycles is stopped, and exactly the chapters that keep flipping are named.
4. A book that's only slow to settle gets to finish, however many passes it takes.
5. A worker that vanishes never holds a book up for good. Its chapter goes to another.
6. How a book ends doesn't depend on how many workers there are, or on which of them answers first.
7. A chapter's `lost` is exactly the number of its wanted jobs that have been lost since a result
   for it was last answered `received`, or since the book was submitted.
8. However much trouble a book has, it ends as it would have with none.

## Other rules
- A book that keeps growing never cycles. It fails once a chapter is reported at over 100,000 pages.
- A chapter may have no pages, but then no cited passage can be in it.
- A chapter may cite itself, and a repeated citation counts once.
- A passage that nobody cites is left out of jobs and of the finished book. A page that's reported
  for one is ignored.
- Until a shifted chapter is set again, its passages are taken to have moved with it.
- `received` doesn't mean that a result has entered the layout. It may still be dropped.
- A book stays until it's removed. To change one, remove it and submit it again. The removed book's
  jobs are stale.
- Books take turns at the workers, and waiting workers are served in the order that they asked.
- Any request renews a worker's lease, which runs from the reply. A chapter is offered again however
  many workers it has lost.
- A worker that closes just its sending side has left. An editor that does so is still answered.
- A worker that stops reading a large job for as long as the lease loses it, as a silent one does.
- A client with no job is disconnected after 10 minutes of silence, and any client if one request
  takes over a minute to arrive.
- A shutdown answers `next` with `no_job`, and `wait` with the book's status.
