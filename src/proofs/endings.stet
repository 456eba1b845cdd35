// The shapes that a pass begins with decide its first job, and so its first setting, and so on.
part of endings

// ## One pass

proof fn same_shapes_same_pages(a: Layout, b: Layout) {
  require are_same_book(a, b), have_same_shapes(a, b), a.settings.size > 0
  claim a.starts == b.starts
  claim every passage: layout.Passage { a.current_page(passage) == b.current_page(passage) }

  passes.chapters_move_together(a, b, 0, a.settings.size - 1)
}

// Two passes, and the layouts that they began with.
spec data Pair { a_before: Layout, a: Layout, b_before: Layout, b: Layout }

spec fn Pair.began_alike(self) -> Bool {
  are_same_book(@a_before, @b_before)
    and are_same_book(@a_before, @a)
    and are_same_book(@b_before, @b)
    and have_same_shapes(@a_before, @b_before)
}

spec fn Pair.is_alike_before(self, turn: Int) -> Bool {
  every chapter in 0..turn { @a.settings.get(chapter) == @b.settings.get(chapter) }
}

proof fn same_job(pair: Pair, turn: Int, for_a: Basis, for_b: Basis) {
  require pair.began_alike(), pair.is_alike_before(turn)
  require is_basis_at_turn(for_a, turn, pair.a_before, pair.a)
  require is_basis_at_turn(for_b, turn, pair.b_before, pair.b)
  claim for_a == for_b

  same_shapes_same_pages(pair.a_before, pair.b_before)
  passes.chapters_move_together(pair.a, pair.b, 0, turn)
}

proof fn same_turns(
  pair: Pair,
  a_answers: [Answer],
  b_answers: [Answer],
  a_turn: Int,
  b_turn: Int,
  count: Int,
) {
  require pair.began_alike(), are_consistent(a_answers, b_answers)
  require is_pass_so_far(pair.a_before, pair.a, a_turn), is_all_reported(a_answers, pair.a)
  require is_pass_so_far(pair.b_before, pair.b, b_turn), is_all_reported(b_answers, pair.b)
  require count <= a_turn <= b_turn <= pair.a.settings.size
  claim pair.is_alike_before(count)

  if count > 0 {
    turn = count - 1
    same_turns(pair, a_answers, b_answers, a_turn, b_turn, turn)
    if pair.a.settings[turn] is some(in_a) and pair.b.settings[turn] is some(in_b) {
      same_job(pair, turn, in_a.basis, in_b.basis)
    }
  }
}

proof fn same_in_print(a: Layout, b: Layout) {
  require are_same_book(a, b), a.settings == b.settings
  claim a.adds_up() == b.adds_up()
}

// ## Many passes

spec fn are_passes_of_one_book(
  a: [Layout],
  a_answers: [Answer],
  b: [Layout],
  b_answers: [Answer],
) -> Bool {
  are_passes(a, a_answers)
    and are_passes(b, b_answers)
    and are_same_book(a[0], b[0])
    and are_consistent(a_answers, b_answers)
}

proof fn same_next_pass(
  a: [Layout],
  a_answers: [Answer],
  in_a: Int,
  b: [Layout],
  b_answers: [Answer],
  in_b: Int,
) {
  require are_passes_of_one_book(a, a_answers, b, b_answers)
  require 0 <= in_a < a.size - 1, 0 <= in_b < b.size - 1, have_same_shapes(a[in_a], b[in_b])
  claim a[in_a + 1].settings == b[in_b + 1].settings

  pair = Pair { a_before: a[in_a], a: a[in_a + 1], b_before: b[in_b], b: b[in_b + 1] }
  count = a[0].settings.size
  same_turns(pair, a_answers, b_answers, count, count, count)
}

// The pass that a later one repeats, if pass `last` ended as pass `earlier` did.
spec fn place_in_cycle(pass: Int, earlier: Int, last: Int) -> Int {
  require 0 <= earlier < last
  claim if pass <= 0 { result == 0 } else { 1 <= result <= last }

  if pass <= 0 { return 0 }
  previous = place_in_cycle(pass - 1, earlier, last)
  if previous == last { earlier + 1 } else { previous + 1 }
}

proof fn passes_go_round(
  a: [Layout],
  a_answers: [Answer],
  earlier: Int,
  b: [Layout],
  b_answers: [Answer],
  pass: Int,
) {
  require are_passes_of_one_book(a, a_answers, b, b_answers), 0 <= pass < b.size
  require 0 <= earlier < a.size - 1, have_same_shapes(a[earlier], a[a.size - 1])
  claim a[place_in_cycle(pass, earlier, a.size - 1)].settings == b[pass].settings

  if pass > 0 {
    passes_go_round(a, a_answers, earlier, b, b_answers, pass - 1)
    same_next_pass(
      a,
      a_answers,
      place_in_cycle(pass, earlier, a.size - 1) - 1,
      b,
      b_answers,
      pass - 1,
    )
  }
}

proof fn same_passes(
  a: [Layout],
  a_answers: [Answer],
  b: [Layout],
  b_answers: [Answer],
  last: Int,
) {
  require are_passes_of_one_book(a, a_answers, b, b_answers), 0 <= last < min(a.size, b.size)
  claim every pass in 0..=last { a[pass].settings == b[pass].settings }

  if last > 0 {
    same_passes(a, a_answers, b, b_answers, last - 1)
    same_next_pass(a, a_answers, last - 1, b, b_answers, last - 1)
  }
}

// ## Two paginations

spec fn has_caught_up(b: Pagination, a: Pagination) -> Bool {
  b.pass > a.pass or (b.pass == a.pass and b.turn >= a.turn)
}

// The latest layout that a book had in this pass.
spec fn layout_in(book: Pagination, pass: Int) -> Layout {
  book.history.layouts.get(pass) else book.layout
}

// Whether `b` has been through all that `a` has.
spec fn has_followed(b: Pagination, a: Pagination) -> Bool {
  are_same_book(a.layout, b.layout)
    and has_caught_up(b, a)
    and every pass in 0..a.pass {
      a.history.layouts[pass].settings == b.history.layouts[pass].settings
    }
    and latest_passes(a, b).began_alike()
    and latest_passes(a, b).is_alike_before(a.turn)
}

spec fn latest_passes(a: Pagination, b: Pagination) -> Pair {
  Pair {
    a_before: layout_in(a, a.pass - 1),
    a: a.layout,
    b_before: layout_in(b, a.pass - 1),
    b: layout_in(b, a.pass),
  }
}

spec fn turns_in(book: Pagination, pass: Int) -> Int {
  if pass == book.pass { book.turn } else { book.layout.settings.size }
}

proof fn same_so_far(a: Pagination, b: Pagination) {
  require are_same_book(a.layout, b.layout),
    are_consistent(a.answers, b.answers),
    has_caught_up(b, a)
  claim has_followed(b, a)
  claim if a.turn == turns_in(b, a.pass) { a.layout.settings == layout_in(b, a.pass).settings }

  same_passes(a.history.layouts, a.answers, b.history.layouts, b.answers, a.pass - 1)
  same_turns(latest_passes(a, b), a.answers, b.answers, a.turn, turns_in(b, a.pass), a.turn)
}

proof fn fails_at_same_turn(a: Pagination, b: Pagination) {
  require has_followed(b, a), are_consistent(a.answers, b.answers), a.verdict is some(:failed(_, _))
  claim b.pass == a.pass and b.turn == a.turn

  pair = latest_passes(a, b)
  prove is_pass_so_far(pair.b_before, pair.b, turns_in(b, a.pass))
    and is_all_reported(b.answers, pair.b)
  if a.turn < turns_in(b, a.pass) and pair.b.settings[a.turn] is some(setting) {
    prove every basis: Basis {
      if a.layout.is_up_to_date(a.turn, basis) { basis == setting.basis }
    } by {
      passes.turn_has_current_basis(basis, a.turn, pair.a_before, pair.a)
      same_job(pair, a.turn, basis, setting.basis)
    }
  }
}

proof fn flips_in_same_pass(a: Pagination, b: Pagination) {
  require has_followed(b, a), a.verdict is some(:flipping(_)), not has_broken_sha256(a)
  claim b.pass == a.pass

  if a.verdict is some(:flipping(cycle)) and b.pass > a.pass {
    earlier = a.pass - cycle.period
    prove 1 <= earlier < a.pass and have_same_shapes(a.history.layouts[earlier], a.layout)
    prove have_same_shapes(b.history.layouts[..a.pass][earlier], b.history.layouts[a.pass])
  }
}

proof fn same_verdict(a: Pagination, b: Pagination) {
  require has_followed(b, a), are_consistent(a.answers, b.answers)
  require a.pass == b.pass, a.turn == b.turn, a.layout.settings == b.layout.settings
  require a.verdict is not none, b.verdict is not none
  require not has_broken_sha256(a), not has_broken_sha256(b)
  claim a.verdict == b.verdict

  // If one of them has settled, so has the other.
  same_in_print(a.layout, b.layout)
  if a.verdict is some(:failed(_, one)) and b.verdict is some(:failed(_, other)) {
    same_shapes_same_pages(a.layout, b.layout)
    prove every x: Basis {
      every y: Basis {
        if a.layout.is_up_to_date(a.turn, x) and b.layout.is_up_to_date(a.turn, y) { x == y }
      }
    }

    prove one == other
  }

  if a.verdict is some(:flipping(one)) and b.verdict is some(:flipping(other)) {
    same_cycle(a, b, one, other)
  }
}

proof fn same_cycle(a: Pagination, b: Pagination, one: Cycle, other: Cycle) {
  require has_followed(b, a), a.pass == b.pass, a.layout.settings == b.layout.settings
  require a.verdict == :flipping(one), b.verdict == :flipping(other)
  require not has_broken_sha256(a), not has_broken_sha256(b)
  claim one == other

  layouts = a.history.layouts
  x = a.pass - one.period
  y = a.pass - other.period
  prove 1 <= x < a.pass and have_same_shapes(layouts[x], a.layout)
  prove 1 <= y < a.pass and have_same_shapes(b.history.layouts[y], b.layout)
  prove have_same_shapes(layouts[min(x, y)], layouts[max(x, y)])

  // But the later of those was new when it was recorded.
  prove history.is_new(layouts[..max(x, y)], layouts[max(x, y)])

  // No two recorded passes ended alike, so both cycles go back to the same one.
  prove x == y
  same_chapters_change(a, b, x, a.layout.settings.size)
}

proof fn same_chapters_change(a: Pagination, b: Pagination, since: Int, count: Int) {
  require has_followed(b, a), a.pass == b.pass, a.layout.settings == b.layout.settings
  claim changing(count, a.history.layouts, since, a.layout)
    == changing(count, b.history.layouts, since, b.layout)

  if count > 0 {
    last = count - 1
    same_chapters_change(a, b, since, last)
    prove changes(last, a.history.layouts, since, a.layout)
      == changes(last, b.history.layouts, since, b.layout)
  }
}
