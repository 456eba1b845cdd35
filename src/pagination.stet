// Takes one book through passes until it settles, or is seen to cycle.
//
// A pass gives each chapter a turn, in order. A chapter that agrees with the layout is skipped, and
// any other waits for a worker's result. Workers may set later chapters ahead of their turns, but
// those results are held until then, and dropped if the layout moves under them. So the layout goes
// through the same states whatever the workers' number and speed.
import shared_state { Visitor }
import ./answers { Answer, inherited_answers, is_all_reported, was_given_up, was_reported }
import ./history { Cycle, History, is_cycle, is_new }
import ./layout { Basis, Layout, Length, Outline, Setting }
import ./passes { are_passes, are_same_book, is_pass_so_far }
import ./shapes { shape }

pub type JobId = distinct Int

// What's being done about a chapter whose turn is still to come in this pass.
type Slot =
  | idle
  | needs_worker
  | out(JobId, Frozen<Basis>)
  | held(Frozen<Setting>)
  | failed(Frozen<Basis>, Frozen<Text>)
  | put_off(Frozen<Basis>)  // It failed, but the reason is forgotten. It's tried again at its turn.

pub type Verdict =
  | finished
  | flipping(Cycle)
  | failed(chapter: Size, reason: Text)
  | overrun(chapter: Size)  // The book settled, but this chapter doesn't fit its reservation.

pub type Pagination {
  pub readonly layout: Layout,
  pub readonly pass: Int = 1,
  pub readonly turn: Size = 0,
  pub readonly verdict: Verdict? = none,
  slots: List<Slot>,
  pub readonly history: History,

  // The settings that were inherited, and all that `report` has taken.
  pub readonly answers: ProofOnly<List<Answer>>,
}
  // **Rule 1.** Each setting is just as a worker reported it, with its job's page numbers. So those
  // are the numbers that `Layout.enter` found to be up to date.
  claim is_all_reported(@answers, @layout)
  claim every chapter, slot in @slots {
    match slot {
      :idle | :needs_worker | :out(_, _) | :put_off(_) => true
      :held(setting) => was_reported(@answers, chapter, setting.value)
      :failed(basis, reason) => @answers.has(:gave_up(chapter, basis.value, reason.value))
    }
  }

  // **Rule 6.** The layout only goes through the states that one plain typesetter's would.
  claim are_passes(@history.layouts, @answers)
  claim @history.layouts.last() is some(before)
    and are_same_book(before, @layout)
    and is_pass_so_far(before, @layout, @turn)

  // **Rule 6.** A stale `give_up` never fails a book, and nor does one ahead of its turn.
  claim if @verdict is some(:failed(chapter, reason)) {
    chapter == @turn and @turn < @slots.size and was_given_up(@answers, @layout, chapter, reason)
  }

  // **Rule 2.** A book is never called finished unless it would be right in print.
  claim if @verdict is some(:finished) { @turn == @slots.size and @layout.is_right_in_print() }

  // **Rule 4.** An overrun only stops a book that has settled, so it's one that would have lasted.
  claim if @verdict is some(:overrun(chapter)) {
    @turn == @slots.size and @layout.adds_up() and @layout.is_first_overrun(chapter)
  }

  // **Rule 4.** It never goes on after a pass that has settled it.
  claim every pass in 1..@history.layouts.size { not @history.layouts[pass].adds_up() }

  // **Rule 3.** A book never goes on after a pass that ends with an earlier pass's layout.
  claim every pass, ended in @history.layouts { is_new(@history.layouts[..pass], ended) }

  // **Rules 3 and 4.** It's only called flipping after such a pass, which hasn't settled it, and
  // exactly the chapters that flip are named.
  claim if @verdict is some(:flipping(cycle)) {
    @turn == @slots.size and not @layout.adds_up() and is_cycle(cycle, @history.layouts, @layout)
  }

  claim @pass >= 1 and @pass == @history.layouts.size and @history.leads_to(@layout)
  claim @turn <= @slots.size and @slots.size == @layout.settings.size
  claim every chapter in 0..@turn { @layout.settings.get(chapter) is some(some(_)) }
  claim every method { are_same_book(@layout, old @layout) }
  claim every method except [report] { @answers == old @answers }

  // **Rules 1 and 5.** Only `hand_out` sends a job out. So no other call can revive one that has
  // gone stale, or leave a chapter waiting for a job that was never sent out for it.
  claim every method except [hand_out] {
    every chapter, slot in @slots {
      if slot is :out(id, _) { (old self).is_out(chapter, id) }
    }
  }

  // A verdict is final.
  claim every method {
    if old @verdict is not none {
      @verdict == old @verdict and @pass == old @pass and identical(@layout, old @layout)
    }
  }

// **Rule 5.** A book is never left waiting for nothing. Until it has a verdict, the chapter whose
// turn it is is either on offer or with a worker.
pub spec fn Pagination.is_attended(self) -> Bool {
  @verdict is not none or @slots.get(@turn) is some(:needs_worker | :out(_, _))
}

pub fn Pagination.new(first_page: Int, take outlines: List<Outline>) -> Pagination {
  claim result.is_attended()
    and result.answers == inherited_answers(old outlines, (old outlines).size)
  claim every id: JobId { not result.awaits(id) }
  claim result.layout.first_page == first_page and result.layout.outlines.value == old outlines

  layout = Layout(first_page, outlines)
  var pagination = Pagination {
    slots: List.filled(layout.chapter_count(), Slot.idle),
    history: History(layout),
    answers: proof_only(inherited_answers(layout.outlines.value, layout.outlines.size)),
    layout,
  }

  pagination.advance()
  pagination
}

pub fn Pagination.visit_tables(edit self, edit visitor: Visitor) {
  claim identical(@slots, old @slots)

  @history.visit_tables(edit visitor)
}

// ## Jobs

// Only `hand_out` makes one, and nothing can change its page numbers.
pub type Job {
  pub readonly id: JobId,
  pub readonly chapter: Size,
  pub readonly basis: Frozen<Basis>,
}

// What came of a job. `pages` has the page that each of the chapter's cited passages landed on.
pub type Outcome = typeset(length: Length, pages: List<Int>) | failed(reason: Text)

pub spec fn Job.answer(self, outcome: Outcome) -> Answer {
  match outcome {
    :typeset(length, pages) => :typeset(@chapter, Setting { basis: @basis.value, length, pages })
    :failed(reason) => :gave_up(@chapter, @basis.value, reason)
  }
}

pub fn Pagination.needs_worker(self) -> Bool {
  // The claim about the workers' queue goes by this, so it mustn't overlook a chapter.
  claim result == any slot in @slots { slot is :needs_worker }

  @slots.any(slot => slot is :needs_worker)
}

pub spec fn Pagination.is_on_offer(self, chapter: Size) -> Bool {
  @slots.get(chapter) is some(:needs_worker)
}

// Hands out the chapter whose turn is soonest. No earlier job may have had this `id`.
pub fn Pagination.hand_out(edit self, id: JobId) -> Job? {
  // A worker is given the page numbers that hold now.
  claim if result is some(job) { @layout.is_up_to_date(job.chapter, job.basis.value) }
  claim (result is not none) == (old self).needs_worker()
  claim if result is some(job) { job.id == id and @wants(job) }
  claim every other: JobId {
    if @awaits(other) { other == id or (old self).awaits(other) }
  }

  // **Rule 5.** No other chapter starts to wait for a worker's result.
  claim every chapter, slot in @slots {
    if slot is :out(sent, _) and not (old self).is_out(chapter, sent) {
      result is some(job) and job.chapter == chapter
    }
  }

  claim if (old self).is_attended() { @is_attended() }

  chapter = try @slots.find_where(slot => slot is :needs_worker)
  basis = Frozen.of(@layout.basis(chapter))
  @slots[chapter] = :out(id, basis)
  Job { id, chapter, basis }
}

// A job stops being wanted once it has been reported or given back, or its page numbers move.
pub fn Pagination.wants(self, job: Job) -> Bool {
  claim if result { @awaits(job.id) }

  @is_out(job.chapter, job.id)
}

pub spec fn Pagination.awaits(self, id: JobId) -> Bool {
  opaque
  any slot in @slots { slot is :out(latest, _) and latest == id }
}

pub fn Pagination.is_out(self, chapter: Size, id: JobId) -> Bool {
  // The claims about `give_back` and `report` go by this, so it mustn't disown a job.
  claim result == (chapter < @slots.size and @slots[chapter] is :out(sent, _) and sent == id)

  @slots.get(chapter) is some(:out(latest, _)) and latest == id
}

// Lets another worker have the job's chapter. It's safe to repeat.
pub fn Pagination.give_back(edit self, chapter: Size, id: JobId) {
  // **Rule 5.** If the book was counting on this job, it now asks for another worker for that
  // very chapter.
  claim if (old self).is_out(chapter, id) { @needs_worker() and @is_on_offer(chapter) }
  claim if not (old self).is_out(chapter, id) { identical(self, old self) }
  claim if (old self).is_attended() { @is_attended() }

  if @is_out(chapter, id) { @slots[chapter] = :needs_worker }
}

// Returns false if the result is stale.
pub fn Pagination.report(edit self, job: Job, take outcome: Outcome) -> Bool {
  claim result == (old self).wants(job)
  claim if result { @answers == old @answers + [job.answer(old outcome)] }
  claim if not result { identical(self, old self) }
  claim if (old self).is_attended() { @is_attended() }

  // **Rule 5.** Its worker has done with it, so the book mustn't go on waiting for it.
  claim not @wants(job)

  if not @wants(job) { return false }
  @answers = proof_only(@answers + [job.answer(outcome)])
  @slots[job.chapter] = match take outcome {
    :typeset(length, pages) => :held(Frozen.of(Setting { basis: job.basis.value, length, pages }))
    :failed(reason) => :failed(job.basis, Frozen.of(reason))
  }

  if job.chapter == @turn { @advance() }
  true
}

// Frees the reasons that are held, apart from the one whose turn is soonest. If that one lasts, it
// ends the book, so the others are seldom needed.
pub fn Pagination.forget_later_reasons(edit self) {
  claim every later, slot in @slots {
    if slot is :failed(_, _) {
      every earlier in 0..later { @slots[earlier] is not :failed(_, _) }
    }
  }

  claim @needs_worker() == (old self).needs_worker()
  claim if (old self).is_attended() { @is_attended() }

  first = @slots.find_where(slot => slot is :failed(_, _)) else return
  for chapter in first + 1..@slots.size {
    if @slots[chapter] is :failed(basis, _) { @slots[chapter] = :put_off(basis) }
  }
}

// ## Passes

// Takes turns until one has to wait for a worker, or the book has a verdict.
fn Pagination.advance(edit self) {
  claim @is_attended()

  while @verdict is none {
    if @turn == @slots.size {
      @end_pass()
    } else if not @take_turn() {
      // A failure waits for its turn too, since it may be down to page numbers that won't last.
      if @slots[@turn] is :failed(_, reason) and @is_slot_current(@turn) {
        return @stop_for_failure(reason.value)
      }

      return @plan_jobs()
    }
  }
}

// Returns false if the chapter has to be set again, and no up-to-date result is held for it.
fn Pagination.take_turn(edit self) -> Bool {
  proved require @verdict is none and @turn < @slots.size
  claim if not result {
    identical(self, old self)
      and not @layout.agrees(@turn)
      and (@slots[@turn] is not :held(_) or not @is_slot_current(@turn))
  }

  spec was = @layout
  if not @layout.agrees(@turn) {
    :held(setting) = @slots[@turn] else return false
    before = shape(@layout, @turn)
    if not @layout.enter(@turn, setting) { return false }
    @history.record_turn(@pass, @turn, before, proof_only(was), @layout)
  }

  proof passes.turn_extends_pass(@history.layouts[@pass - 1], was, @layout, @turn)
  @slots[@turn] = :idle
  @turn += 1
  true
}

fn Pagination.stop_for_failure(edit self, take reason: Text) {
  proved require @verdict is none and was_given_up(@answers, @layout, @turn, reason)

  @verdict = :failed(@turn, reason)
  @slots = List.filled(@slots.size, Slot.idle)
}

fn Pagination.end_pass(edit self) {
  proved require @verdict is none and @turn == @slots.size

  // A book that would be right in print is finished, whatever its history.
  claim if @layout.is_right_in_print() { @verdict is some(:finished) }

  if @layout.is_settled() {
    // An overrun isn't judged any sooner, since other page numbers may yet shorten the chapter.
    @verdict = if @layout.first_overrun() is some(chapter) { :overrun(chapter) } else { :finished }
  } else if @history.record_pass(@pass, @layout) is some(cycle) {
    @verdict = :flipping(cycle)
  } else {
    @pass += 1
    @turn = 0
  }
}

// Drops the jobs and results that the layout has outdated, and marks the chapters to hand out. It
// leaves out a chapter whose job would be sure to go stale, as can happen in the first pass.
fn Pagination.plan_jobs(edit self) {
  proved require @turn < @slots.size and not @layout.agrees(@turn)
  proved require @slots[@turn] is not (:held(_) | :failed(_, _)) or not @is_slot_current(@turn)
  claim @is_attended()

  var is_start_known = true
  for chapter in @turn..@slots.size {
    invariant if chapter == @turn {
      is_start_known and identical(self, old self)
    } else {
      @is_attended()
    }

    if not @is_slot_current(chapter) {
      is_worth_setting = is_start_known
        and not @layout.agrees(chapter)
        and not @layout.cites_earlier_unplaced_passage(chapter)
      @slots[chapter] = if is_worth_setting { :needs_worker } else { :idle }
    }

    if not @layout.has_length_to_go_by(chapter) { is_start_known = false }
  }
}

fn Pagination.is_slot_current(self, chapter: Size) -> Bool {
  match @slots[chapter] {
    :idle | :needs_worker => false
    :out(_, basis) | :failed(basis, _) => basis.value == @layout.basis(chapter)
    :held(setting) => setting.basis == @layout.basis(chapter)
    :put_off(basis) => chapter != @turn and basis.value == @layout.basis(chapter)
  }
}
