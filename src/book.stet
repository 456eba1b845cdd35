// One book on the server, as of its latest revision. This module keeps its trouble, drafts its next
// revision, and makes its statuses and jobs. Messages go by names and a pagination by positions, so
// it also translates between them.
import shared_state { Table, Visitor }
import ./answers { was_reported }
import ./layout { Length, Setting }
import ./lineage { Lineage }
import ./manuscript { Manuscript, by_name, is_by_name }
import ./memory
import ./pagination { Job, JobId, Outcome, Pagination }
import ./protocol {
  Chapter, ChapterPages, ChapterTrouble, Entry, JobOrder, Name, Overrun, Refusal, Reply, Report,
  Revision,
}

// What has gone wrong with a chapter's wanted jobs since a result for it was last received.
pub data Trouble { lost: Int = 0, refusal: Text? = none }

pub type Book {
  pub readonly manuscript: Frozen<Manuscript>,
  pub readonly lineage: Frozen<Lineage>,
  pub readonly pagination: Pagination,
  pub readonly largest_reply_memory: Int,

  // This is only for the editor to read. It's kept out of the pagination, which mustn't go by it.
  pub readonly troubles: Table<Size, Trouble> = Table(),
}
  claim @pagination.layout.first_page == @manuscript.first_page
    and @lineage.are_outlines_for(@manuscript.value, @pagination.layout.outlines.value)

  // **Rules 1 and 2.** Only an unedited chapter inherits a setting, and its source is still the
  // base's.
  claim @lineage.fits(@manuscript.value)
  claim @pagination.is_attended()
  claim every method {
    identical(@manuscript, old @manuscript) and identical(@lineage, old @lineage)
  }

  // **Rules 1 and 5.** Only `hand_out` sends a job out.
  claim every method except [hand_out] {
    every chapter: Size {
      every id: JobId {
        if @pagination.is_out(chapter, id) { (old @pagination).is_out(chapter, id) }
      }
    }
  }

  // **Rule 7.** Only these three change a book's trouble, and each of them claims how.
  claim every method except [give_back, note_refusal, report] {
    every chapter: Size { @troubles.get(chapter) == (old @troubles).get(chapter) }
  }

pub fn Book.new(take manuscript: Frozen<Manuscript>, take lineage: Frozen<Lineage>) -> Book {
  proved require lineage.fits(manuscript.value)
  claim every chapter: Size { not result.troubles.has(chapter) }
  claim every chapter: Size {
    every id: JobId { not result.pagination.is_out(chapter, id) }
  }

  Book {
    pagination: Pagination(manuscript.first_page, lineage.outlines(manuscript.value)),
    largest_reply_memory: memory.for_any_reply(manuscript.value),
    manuscript,
    lineage,
  }
}

pub fn Book.visit_tables(edit self, edit visitor: Visitor) {
  claim @pagination.needs_worker() == (old @pagination).needs_worker()

  @pagination.visit_tables(edit visitor)
  @troubles.visit(edit visitor)
}

// ## For editors

// All that a book's next revision is made from.
pub type Draft {
  pub readonly manuscript: Frozen<Manuscript>,
  pub readonly lineage: Frozen<Lineage>,
}
  claim @lineage.fits(@manuscript.value)

pub fn Book.check_is_at(self, revision: Int) fails Refusal {
  if revision != @lineage.revision {
    fail Refusal { reason: :out_of_date, detail: "the book is at revision {@lineage.revision}" }
  }
}

pub fn Book.draft(self, take request: Revision) -> Draft fails Refusal {
  require request.revision == @lineage.revision
  claim if succeeds {
    result.manuscript.is_revision_of(@manuscript.value, old request)
      and @is_followed_by(result.lineage.value, (old request).chapters)
  }

  lineage = if @pagination.verdict is some(:finished) {
    @lineage.rebased(@manuscript.value, @pagination.layout).next(request.chapters)
  } else {
    @lineage.next(request.chapters)
  }

  Draft { manuscript: Frozen.of(@manuscript.revised(request)), lineage: Frozen.of(lineage) }
}

// Page numbers are only shown once they're final.
pub fn Book.status(self) -> Reply {
  // **Rule 2.** An editor is only told that a book is finished if it would be right in print, and
  // so are the page numbers that they're sent.
  claim if result is :finished(_) { @pagination.layout.is_right_in_print() }
  claim if result is :finished(told) { @are_final_pages(told.chapters) } by {
    if result is :finished(told) { pages_are_final(self, told.chapters) }
  }

  // **Rule 8.**
  claim if result is :finished(told) {
    match told.changed {
      none => @lineage.revision <= 1
      some(names) => @lineage.revision > 1
        and @lineage.are_changed(
          names, @manuscript.value, @pagination.layout, @manuscript.chapters.size,
        )
    }
  }

  // **Rule 10.** A book that fails by an overrun tells of them all, and no other failure has any.
  claim if result is :failed(told) {
    match told.overruns {
      none => @pagination.verdict is not some(:overrun(_))
      some(overruns) => @pagination.verdict is some(:overrun(_))
        and @pagination.layout.adds_up()
        and @are_all_overruns(overruns, @manuscript.chapters.size)
    }
  }

  claim @is_told_by(result)
  claim if result is :working(told) { @is_all_trouble(told.trouble, @manuscript.chapters.size) }

  chapters = @manuscript.chapters
  pass = @pagination.pass
  revision = protocol.told_revision(@lineage.revision)
  match @pagination.verdict {
    none => :working(protocol.Working {
      pass,
      chapter: chapters[@pagination.turn].name,
      revision,
      trouble: @trouble_by_name(),
    })
    some(:finished) => :finished(protocol.Finished {
      passes: pass,
      revision,
      changed: revision.map(_ => @lineage.changed(@manuscript.value, @pagination.layout)),
      chapters: @final_pages(),
    })
    some(:flipping(cycle)) => :flipping(protocol.Flipping {
      passes: pass,
      period: cycle.period,
      chapters: cycle.chapters.map(chapter => chapters[chapter].name),
      revision,
    })
    some(:failed(at, reason)) =>
      :failed(protocol.Failed { chapter: chapters[at].name, reason, revision })
    some(:overrun(at)) => :failed(protocol.Failed {
      chapter: chapters[at].name,
      reason: @overrun_reason(at),
      revision,
      overruns: @overruns(),
    })
  }
}

fn Book.overrun_reason(self, chapter: Size) -> Text {
  filled = @pagination.layout.settled_setting(chapter).length
  "the chapter fills {filled} pages, but has {@pagination.layout.lengths[chapter]} reserved"
}

fn Book.overruns(self) -> List<Overrun> {
  claim @are_all_overruns(result, @manuscript.chapters.size)

  var told = List<Overrun>()
  for at, chapter in @manuscript.chapters {
    reserved = chapter.reserved_pages else continue
    filled = @pagination.layout.settled_setting(at).length
    if filled > reserved {
      told.push(Overrun { chapter: chapter.name, filled, reserved })
    }
  }

  told
}

fn Book.trouble_by_name(self) -> List<ChapterTrouble> {
  claim @is_all_trouble(result, @manuscript.chapters.size)

  var told = List<ChapterTrouble>()
  for at, chapter in @manuscript.chapters {
    // The list is right for the chapters so far.
    invariant @is_all_trouble(told, at)

    trouble = @troubles.get(at) else continue
    told.push(ChapterTrouble {
      chapter: chapter.name,
      lost: trouble.lost,
      refusal: trouble.refusal,
    })
  }

  told
}

fn Book.final_pages(self) -> List<ChapterPages> {
  claim @are_pages_of_layout(result)

  List.filled_by(@manuscript.chapters.size, at => {
    chapter = @manuscript.chapters[at]
    setting = @pagination.layout.settled_setting(at)
    ChapterPages {
      name: chapter.name,
      start: setting.basis.start,
      length: @pagination.layout.lengths[at],
      blank: chapter.reserved_pages.map(reserved => reserved - setting.length),
      passages: by_name(chapter.passages, setting.pages),
    }
  })
}

// ## For workers

// A job, with the book that it's for.
pub type Assignment { pub readonly manuscript: Frozen<Manuscript>, pub readonly job: Job }

pub fn Book.hand_out(edit self, id: JobId) -> Assignment? {
  claim (result is not none) == (old @pagination).needs_worker()
  claim if result is some(assignment) {
    identical(assignment.manuscript, @manuscript)
      and assignment.job.id == id
      and @pagination.wants(assignment.job)
  }

  Assignment { manuscript: @manuscript, job: try @pagination.hand_out(id) }
}

pub fn Book.give_back(edit self, chapter: Size, id: JobId) {
  // **Rule 7.** A wanted job adds one to its chapter's count. Then it's stale, so it adds no more.
  claim not @pagination.is_out(chapter, id)
  claim every at: Size {
    if at == chapter and (old @pagination).is_out(chapter, id) {
      @troubles.get(at) is some(now)
        and now.lost == (old self).lost(at) + 1
        and now.refusal == (old self).refusal(at)
    } else {
      @troubles.get(at) == (old @troubles).get(at)
    }
  }

  // **Rule 6.** Losing a job neither ends a book nor moves it on.
  claim @pagination.verdict == old @pagination.verdict
    and @pagination.pass == old @pagination.pass
    and @pagination.turn == old @pagination.turn
    and identical(@pagination.layout, old @pagination.layout)

  if @pagination.is_out(chapter, id) { @troubles.get_or_insert(chapter, Trouble {}).lost += 1 }
  @pagination.give_back(chapter, id)
}

pub fn Book.note_refusal(edit self, job: Job, detail: Str) {
  claim every at: Size {
    if at == job.chapter and (old @pagination).wants(job) {
      @troubles.get(at) is some(now) and now.lost == (old self).lost(at) and now.refusal == detail
    } else {
      @troubles.get(at) == (old @troubles).get(at)
    }
  }

  // **Rule 6.**
  claim identical(@pagination, old @pagination)

  if @pagination.wants(job) {
    @troubles.get_or_insert(job.chapter, Trouble {}).refusal = detail
  }
}

// Returns false if the result is stale.
pub fn Book.report(edit self, job: Job, take outcome: Outcome) -> Bool {
  // **Rule 7.** A result that's received clears its own chapter's trouble, and no other's.
  claim every at: Size {
    @troubles.get(at) == if result and at == job.chapter { none } else { (old @troubles).get(at) }
  }

  was_wanted = @pagination.report(job, outcome)
  if was_wanted { @troubles.remove(job.chapter) }
  was_wanted
}

pub fn Book.forget_later_reasons(edit self) { @pagination.forget_later_reasons() }

pub fn Assignment.chapter(self) -> read Chapter { @manuscript.chapters[@job.chapter] }

pub fn Assignment.to_reply(self) -> Reply {
  // **Rule 1.** A worker is sent the page numbers that its result will be judged by.
  claim result is :job(order) and @is_sent_as(order)

  chapter = @chapter()
  :job(JobOrder {
    job: Int(@job.id),
    book: @manuscript.name,
    chapter: chapter.name,
    start: @job.basis.start,
    references: by_name(chapter.cites, @job.basis.references),
    passages: chapter.passages,
    source: chapter.source,
  })
}

pub fn Assignment.outcome_of(self, report: Report) -> Outcome fails Refusal {
  claim if succeeds { @is_reported_as(result, report) }

  // Only a report that leaves out a cited passage, or puts one outside the chapter, is refused.
  claim succeeds
    == (report.length > layout.max_length or every name in @chapter().passages {
      report.passages.get(name) is some(page)
        and @job.basis.start <= page < @job.basis.start + report.length
    })

  // A book that keeps growing never cycles, so this is what ends it.
  length = Length.of(report.length)
    else return :failed("the chapter is over {layout.max_length} pages long")
  :typeset(length, @pages_in(report))
}

// Returns the pages of the chapter's cited passages, in order. A worker may report others too.
fn Assignment.pages_in(self, report: Report) -> List<Int> fails Refusal {
  @chapter().passages.map(name => {
    page = report.passages.get(name)
      else fail Refusal { reason: :bad_report, detail: "there is no page for {name}" }
    if page < @job.basis.start or page - @job.basis.start >= report.length {
      fail Refusal {
        reason: :bad_report,
        detail: "page {page}, for {name}, is outside the chapter",
      }
    }

    page
  })
}

// ## What the claims mean

// This is what an editor would check. The chapters follow on from the book's first page, and each
// is as a worker set it, given that start and the pages that this same list has for its citations.
// Each fits the pages that it's given, so none runs into the next.
spec fn Book.are_final_pages(self, told: [ChapterPages]) -> Bool {
  told.size == @manuscript.chapters.size and every at, chapter in @manuscript.chapters {
    told[at].start
        == if at == 0 { @manuscript.first_page } else { told[at - 1].start + told[at - 1].length }
      and @pagination.layout.settings[at] is some(setting)
      and was_reported(@pagination.answers, at, setting.value)
      and are_pages_of(told[at], chapter, setting.value)
      and setting.length <= told[at].length
      and every index, name in chapter.cites {
        setting.basis.references.get(index) is some(some(page))
          and is_only_page_for(name, page, told)
      }
  }
}

spec fn is_only_page_for(name: Name, page: Int, told: [ChapterPages]) -> Bool {
  any pages in told { pages.passages.has(name) } and every pages in told {
    not pages.passages.has(name) or pages.passages.get(name) == page
  }
}

spec fn Book.are_pages_of_layout(self, told: [ChapterPages]) -> Bool {
  told.size == @manuscript.chapters.size and every at, chapter in @manuscript.chapters {
    @pagination.layout.settings[at] is some(setting)
      and are_pages_of(told[at], chapter, setting.value)
  }
}

spec fn are_pages_of(pages: ChapterPages, chapter: Chapter, setting: Setting) -> Bool {
  pages.name == chapter.name
    and pages.start == setting.basis.start
    and is_by_name(pages.passages, chapter.passages, setting.pages)
    and match chapter.reserved_pages {
      none => pages.length == setting.length and pages.blank is none

      // **Rule 9.**
      some(reserved) => pages.length == reserved
        and pages.blank is some(blank)
        and setting.length + blank == reserved
    }
}

// Whether this reply gives the book's verdict, or says that it has none yet.
spec fn Book.is_told_by(self, reply: Reply) -> Bool {
  names = @manuscript.chapters.map(chapter => chapter.name)
  pass = @pagination.pass
  match @pagination.verdict {
    none =>
      reply is :working(told) and told.pass == pass and names.get(@pagination.turn) == told.chapter
    some(:finished) => reply is :finished(told) and told.passes == pass
    some(:flipping(cycle)) => reply is :flipping(told)
      and told.passes == pass
      and told.period == cycle.period
      and told.chapters.size == cycle.chapters.size
      and every at, name in told.chapters { names.get(cycle.chapters[at]) == name }
    some(:failed(at, reason)) =>
      reply is :failed(told) and names.get(at) == told.chapter and told.reason == reason
    some(:overrun(at)) => reply is :failed(told) and names.get(at) == told.chapter
  }
}

// The next revision's base is this one if it has finished, and otherwise this one's base. A chapter
// is unedited if that base has it, and every revision since has kept it.
spec fn Book.is_followed_by(self, next: Lineage, entries: [Entry]) -> Bool {
  next.revision == @lineage.revision + 1
    and if @pagination.verdict is some(:finished) {
      next.base == @lineage.revision
        and next.has_as_base(@manuscript.value, @pagination.layout)
        and every name: Name {
          next.is_unedited(name) == (next.has_in_base(name) and entries.has(:keep(name)))
        }
    } else {
      next.has_same_base(@lineage.value) and every name: Name {
        next.is_unedited(name) == (@lineage.is_unedited(name) and entries.has(:keep(name)))
      }
    }
}

spec fn Book.lost(self, chapter: Size) -> Int { @troubles.get(chapter)?.lost else 0 }

spec fn Book.refusal(self, chapter: Size) -> Text? { (try @troubles.get(chapter)).refusal }

// Whether this has an entry for just those of the first `count` chapters that have trouble, in
// order.
spec fn Book.is_all_trouble(self, told: [ChapterTrouble], count: Int) -> Bool {
  troubled =
    range_list(0, count).filter(at => Size.of(at) is some(chapter) and @troubles.has(chapter))
  told.size == troubled.size and every index, entry in told {
    Size.of(troubled[index]) is some(at)
      and @manuscript.chapters.get(at)?.name == entry.chapter
      and entry.lost == @lost(at)
      and entry.refusal == @refusal(at)
  }
}

// Whether this has an entry for just those of the first `count` chapters that don't fit, in order,
// with the pages that a worker reported for each.
spec fn Book.are_all_overruns(self, told: [Overrun], count: Int) -> Bool {
  overrunning = range_list(0, count).filter(at => @pagination.layout.overruns(at))
  told.size == overrunning.size and every index, entry in told {
    at = overrunning[index]
    @manuscript.chapters.get(at) is some(chapter)
      and @pagination.layout.settings.get(at) is some(some(setting))
      and was_reported(@pagination.answers, at, setting.value)
      and entry.chapter == chapter.name
      and entry.filled == setting.length
      and chapter.reserved_pages is some(reserved)
      and entry.reserved == reserved
  }
}

pub spec fn Assignment.is_sent_as(self, order: JobOrder) -> Bool {
  chapter = @manuscript.chapters.get(@job.chapter) else return false
  order.job == Int(@job.id)
    and order.book == @manuscript.name
    and order.chapter == chapter.name
    and order.start == @job.basis.start
    and is_by_name(order.references, chapter.cites, @job.basis.references)
    and order.passages == chapter.passages
    and order.source == chapter.source
}

pub spec fn Assignment.is_reported_as(self, outcome: Outcome, report: Report) -> Bool {
  :typeset(length, pages) = outcome else return report.length > layout.max_length
  chapter = @manuscript.chapters.get(@job.chapter) else return false
  length == report.length
    and pages.size == chapter.passages.size
    and every at, name in chapter.passages { report.passages.get(name) == pages[at] }
}

proof fn pages_are_final(book: Book, told: [ChapterPages]) {
  require book.pagination.layout.is_right_in_print(), book.are_pages_of_layout(told)
  claim book.are_final_pages(told)

  prove every at, chapter in book.manuscript.chapters {
    every index, name in chapter.passages {
      book.pagination.layout.settings[at] is some(setting)
        and is_only_page_for(name, setting.pages[index], told)
    }
  }
}
