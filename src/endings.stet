// What follows from a pagination's claims, if workers give the same result for the same job.
part proofs/endings

import ./answers { Answer, are_consistent, is_all_reported }
import ./book { Book }
import ./history { Cycle, changes, changing }
import ./layout { Basis, Layout }
import ./pagination { Pagination }
import ./passes { are_passes, are_same_book, is_basis_at_turn, is_pass_so_far }
import ./protocol { Revision }
import ./shapes { break_sha256, have_same_shapes, shape_at }

// **Rule 4.** A book that's called flipping wasn't just slow. If one plain typesetter were to go
// through any number of passes, with no check for cycles, none of them would settle it.
pub proof fn flipping_book_never_settles(book: Pagination, layouts: [Layout], answers: [Answer]) {
  require book.verdict is some(:flipping(_)), not has_broken_sha256(book)
  require are_passes(layouts, answers), are_same_book(book.layout, layouts[0])
  require are_consistent(book.answers, answers)
  claim every pass in 1..layouts.size { not layouts[pass].adds_up() }

  if book.verdict is some(:flipping(cycle)) {
    seen = book.history.layouts + [book.layout]
    earlier = book.pass - cycle.period

    // Each of the typesetter's passes repeats one of the book's, and none of those settled it.
    prove every pass in 1..layouts.size { not layouts[pass].adds_up() } by {
      passes_go_round(seen, book.answers, earlier, layouts, answers, pass)
      same_in_print(seen[place_in_cycle(pass, earlier, book.pass)], layouts[pass])
    }
  }
}

// **Rule 6.** If a book is paginated twice, by any workers in any order, it ends the same way.
pub proof fn book_ends_the_same_way(a: Pagination, b: Pagination) {
  require are_same_book(a.layout, b.layout), are_consistent(a.answers, b.answers)
  require a.verdict is not none, b.verdict is not none
  require not has_broken_sha256(a), not has_broken_sha256(b)
  claim a.verdict == b.verdict and a.pass == b.pass and a.layout.settings == b.layout.settings

  book_gets_no_further(a, b)
  book_gets_no_further(b, a)
  same_so_far(a, b)
  same_verdict(a, b)
}

// **Rule 6.** Nor can other workers take it past the turn at which it ended.
pub proof fn book_gets_no_further(ended: Pagination, other: Pagination) {
  require are_same_book(ended.layout, other.layout), are_consistent(ended.answers, other.answers)
  require ended.verdict is not none, not has_broken_sha256(ended)
  claim other.pass < ended.pass or (other.pass == ended.pass and other.turn <= ended.turn)

  if has_caught_up(other, ended) {
    same_so_far(ended, other)
    if ended.verdict is some(:finished) {
      same_in_print(ended.layout, layout_in(other, ended.pass))
    }

    if ended.verdict is some(:failed(_, _)) { fails_at_same_turn(ended, other) }
    if ended.verdict is some(:flipping(_)) { flips_in_same_pass(ended, other) }
  }
}

// **Rule 6.** However far a revision got without finishing, a request makes the same draft of it.
pub proof fn progress_is_forgotten(a: Book, b: Book, request: Revision) {
  require identical(a.manuscript, b.manuscript), identical(a.lineage, b.lineage)
  require a.pagination.verdict is not some(:finished), b.pagination.verdict is not some(:finished)
  require request.revision == a.lineage.revision
  claim if a.draft(request) returns for_a and b.draft(request) returns for_b {
    identical(for_a, for_b)
  }
}

// **Rule 6.** And two books that are made from the same draft end the same way.
pub proof fn revision_ends_the_same_way(a: Book, b: Book) {
  require identical(a.manuscript, b.manuscript), identical(a.lineage, b.lineage)
  require are_consistent(a.pagination.answers, b.pagination.answers)
  require a.pagination.verdict is not none, b.pagination.verdict is not none
  require not has_broken_sha256(a.pagination), not has_broken_sha256(b.pagination)
  claim a.pagination.verdict == b.pagination.verdict
    and a.pagination.pass == b.pagination.pass
    and a.pagination.layout.settings == b.pagination.layout.settings

  book_ends_the_same_way(a.pagination, b.pagination)
}

spec fn has_broken_sha256(book: Pagination) -> Bool {
  any earlier in book.history.layouts { break_sha256(earlier, book.layout) }
}
