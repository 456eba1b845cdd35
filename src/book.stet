// One book on the server. Messages go by names and a pagination by positions, and this module
// translates between them.
import shared_state { Visitor }
import ./layout { Length }
import ./manuscript { Manuscript }
import ./pagination { Job, JobId, Outcome, Pagination }
import ./protocol { Chapter, Name, Refusal, Reply, Report }

pub type Book { pub readonly manuscript: Frozen<Manuscript>, pub pagination: Pagination }

pub fn Book.new(take manuscript: Frozen<Manuscript>) -> Book {
  Book { pagination: Pagination(manuscript.first_page, manuscript.outlines), manuscript }
}

pub fn Book.visit_tables(edit self, edit visitor: Visitor) {
  @pagination.visit_tables(edit visitor)
}

// Roughly the most bytes that a book's settings, jobs and held results take.
pub fn working_memory(manuscript: Manuscript) -> Int {
  64 * manuscript.citation_count + 512 * manuscript.chapters.size
}

// ## For editors

// Page numbers are only shown once they're final.
pub fn Book.status(self) -> Reply {
  // **Rule 2.** An editor is only told that a book is finished if it would be right in print.
  claim if result is :finished(_) { @pagination.layout.is_right_in_print() }

  chapters = @manuscript.chapters
  pass = @pagination.pass
  match @pagination.verdict {
    none => :working(protocol.Working { pass, chapter: chapters[@pagination.turn].name })
    some(:finished) => :finished(protocol.Finished { passes: pass, chapters: @final_pages() })
    some(:flipping(cycle)) => :flipping(protocol.Flipping {
      passes: pass,
      period: cycle.period,
      chapters: cycle.chapters.map(chapter => chapters[chapter].name),
    })
    some(:failed(at, reason)) => :failed(protocol.Failed { chapter: chapters[at].name, reason })
  }
}

// Roughly the bytes that it takes to build and send the status.
pub fn Book.status_memory(self) -> Int {
  if @pagination.verdict is not some(:finished) { return 0 }
  @manuscript.chapters.sum(chapter => reply_memory(chapter.passages))
}

// A reply is held as values, as JSON and as a frame, and each name has a page beside it.
fn reply_memory(names: [Name], text: Str = "") -> Int {
  4 * (text.size + names.sum(name => name.size + 32))
}

fn Book.final_pages(self) -> List<protocol.ChapterPages> {
  List.filled_by(@manuscript.chapters.size, at => {
    chapter = @manuscript.chapters[at]
    setting = @pagination.layout.settings[at] else panic("a finished book has every chapter set")
    protocol.ChapterPages {
      name: chapter.name,
      start: setting.basis.start,
      length: setting.length,
      passages: by_name(chapter.passages, setting.pages),
    }
  })
}

fn by_name<T: Copy + Owned>(names: [Name], values: [T]) -> Map<Text, T> {
  require names.size == values.size

  var map = Map<Text, T>()
  for at, name in names { map[name] = values[at] }
  map
}

// ## For workers

// A job, with the book that it's for.
pub data Assignment { manuscript: Frozen<Manuscript>, job: Job }

pub fn Book.hand_out(edit self, id: JobId) -> Assignment? {
  Assignment { manuscript: @manuscript, job: try @pagination.hand_out(id) }
}

fn Assignment.chapter(self) -> read Chapter { @manuscript.chapters[@job.chapter] }

pub fn Assignment.to_reply(self) -> Reply {
  chapter = @chapter()
  :job(protocol.JobOrder {
    job: Int(@job.id),
    book: @manuscript.name,
    chapter: chapter.name,
    start: @job.basis.start,
    references: by_name(chapter.cites, @job.basis.references),
    passages: chapter.passages,
    source: chapter.source,
  })
}

// Roughly the bytes that it takes to build and send the job.
pub fn Assignment.job_memory(self) -> Int {
  chapter = @chapter()
  reply_memory(chapter.cites, chapter.source) + reply_memory(chapter.passages)
}

pub fn Assignment.outcome_of(self, report: Report) -> Outcome fails Refusal {
  // A book that keeps growing never cycles, so this is what ends it.
  length = Length.of(report.length)
    else return :failed("the chapter is over {layout.max_length} pages long")
  :typeset(length, @pages_in(report))
}

// Returns the pages of the chapter's cited passages, in order. A worker may report others too.
fn Assignment.pages_in(self, report: Report) -> List<Int> fails Refusal {
  @chapter().passages.map(name => {
    page = report.passages.get(name)
      else fail Refusal { reason: :bad_report, detail: "there is no page for {name}" }
    if page < @job.basis.start or page - @job.basis.start >= report.length {
      fail Refusal {
        reason: :bad_report,
        detail: "page {page}, for {name}, is outside the chapter",
      }
    }

    page
  })
}
