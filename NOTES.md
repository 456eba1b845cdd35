# Notes

## Open questions
- **Should books survive a restart?** The spec doesn't say so, and they don't. The editor submits
  the book again, and gets the same pages.
- **Who may connect?** The spec has no sign-in, so whoever can reach the port may act as an editor
  or a worker. Listen on the team's own network.
- **Which "earlier state" counts as a cycle?** If results entered as they arrived, a layout could
  come back to an earlier state by an accident of timing, and still settle. So results enter in
  chapter order, one pass over the book after another, and the layouts at the ends of passes are
  compared. This takes a worker to give the same result whenever it's given the same job.
- **Which chapters "keep flipping"?** Those whose length, or the place of a cited passage within
  them, changes during the cycle. One that's only pushed back and forth by others isn't named.

## Rules that must always hold
1. A result that was based on an outdated starting page or outdated references never enters the
   layout.
2. In a finished book, each chapter starts right after the one before it, and every reference shows
   the page that its passage is really on.
3. A book whose layout cycles is stopped, and exactly the chapters that keep flipping are named.
4. A book that's only slow to settle gets to finish, however many passes it takes.
5. A worker that vanishes never holds a book up for good. Its chapter goes to another.
6. How a book ends doesn't depend on how many workers there are, or on which of them answers first.
