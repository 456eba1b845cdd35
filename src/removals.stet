// The latest removals, so that a new book doesn't reuse the revisions of one that had its name.

const max_removals = 1_000

// `revision` is the book's last.
pub data Removal { book: Text, revision: Int }

// This isn't a Table, since a change that adds rows is stopped when memory is short, which is just
// when a removal has to work.
pub type Removals { pub readonly latest: Frozen<List<Removal>> = Frozen.of([]) }

pub fn Removals.new() -> Removals { Removals {} }

pub fn Removals.add(edit self, take removal: Removal) {
  claim @latest.value == (old @latest.value).last_items(999) + [old removal]

  var latest = copy @latest.last_items(max_removals - 1)
  latest.push(removal)
  @latest = Frozen.of(latest)
}

// The revision that a book with this name begins at.
pub fn Removals.first_revision(self, book: Str) -> Int {
  claim every removal in @latest.value { removal.book != book or removal.revision < result }
  claim result == 1
    or any removal in @latest.value { removal.book == book and removal.revision == result - 1 }

  var first = 1
  for removal in @latest.value {
    if removal.book == book { first = max(first, removal.revision + 1) }
  }

  first
}
