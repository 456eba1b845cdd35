// Puts the made-up books of toys.tests into messages, and says what an editor has to be told of
// each, by that file's plain model. It shares only the messages with the server.
import json
import server/scenarios { close }
import /src/protocol { Chapter, JobOrder, Name, Reply }
import /src/toys { Printed, ToyBook, ToyPassage, ToyShape, excuse }
import ./clients { call }
import ./requests

fn name_of(passage: ToyPassage) -> Name { "{passage.chapter}.{passage.index}" }

fn passages_in(chapter: Size) -> List<ToyPassage> {
  List.filled_by(3, index => ToyPassage { chapter, index })
}

fn is_cited(toy: ToyBook, passage: ToyPassage) -> Bool {
  List.filled_by(toy.chapters.size, at => toy.cited_by(at)).any(cited => cited.has(passage))
}

fn pages_by_name(passages: [ToyPassage], start: Int, shape: ToyShape) -> Map<Text, Int> {
  Map.of(passages, passage => (Text(name_of(passage)), start + shape.offsets[passage.index]))
}

// The server refuses a cited passage that's outside its chapter, and ignores one that isn't cited.
// So this lengthens the chapters to hold the first kind, and keeps the second kind still.
pub fn fit_to_print(drawn: ToyBook) -> ToyBook {
  var toy = copy drawn
  for at in 0..toy.chapters.size {
    for edit shape in toy.chapters[at].shapes {
      for passage in passages_in(at) {
        edit offset = shape.offsets[passage.index]
        offset = if is_cited(drawn, passage) { offset % 3 } else { 0 }
        if is_cited(drawn, passage) { shape.length = max(shape.length, offset + 1) }
      }
    }
  }

  toy
}

pub fn submission(book: Name, toy: ToyBook) -> Text {
  chapters = List.filled_by(toy.chapters.size, at => Chapter {
    name: "chapter {at}",
    source: Frozen.of("{at}"),
    passages: passages_in(at).map(name_of),
    cites: toy.cited_by(at).map(name_of),
    estimated_length: some(toy.chapters[at].estimate.map(pages => pages)),
    reserved_pages: toy.chapters[at].reserved.map(pages => pages),
  })

  requests.submit(book, chapters.map(chapter => json.encode(chapter)), toy.first_page)
}

pub fn answer(toy: ToyBook, order: JobOrder) -> Text {
  at = order.source.to_int() else panic("a toy's source is its position")
  references = toy.cited_by(at).map(passage => order.references[name_of(passage)])
  shape = toy.chapters[at].typeset(order.start, references)
    else return requests.give_up(order.job, excuse(order.start, references))
  passages = pages_by_name(passages_in(at).reversed(), order.start, shape)
  requests.report(order.job, shape.length, json.encode(passages))
}

pub fn plain_status(toy: ToyBook, revision: Int? = none) -> Reply {
  toys.Ending { passes, verdict } = toy.plain_ending()
  match verdict {
    :finished(printed) => :finished(protocol.Finished {
      passes,
      revision,
      changed: revision.map(_ => List.filled_by(printed.size, at => Name("chapter {at}"))),
      chapters: List.filled_by(printed.size, at => {
        Printed { start, shape, .. } = printed[at]
        cited = passages_in(at).filter(passage => is_cited(toy, passage))
        passages = pages_by_name(cited, start, shape)
        blank = toy.chapters[at].reserved.map(pages => pages - shape.length)
        length = shape.length + (blank else 0)
        protocol.ChapterPages { name: "chapter {at}", start, length, blank, passages }
      }),
    })
    :flipping(period, flips) => {
      :flipping(protocol.Flipping {
        passes,
        period,
        chapters: flips.map(at => "chapter {at}"),
        revision,
      })
    }
    :failed(at, reason) => :failed(protocol.Failed { chapter: "chapter {at}", reason, revision })
    :overrun(all) => :failed(protocol.Failed {
      chapter: "chapter {all[0].chapter}",
      reason: "the chapter fills {all[0].filled} pages, but has {all[0].reserved} reserved",
      revision,
      overruns: all.map(it => protocol.Overrun {
        chapter: "chapter {it.chapter}",
        filled: it.filled,
        reserved: it.reserved,
      }),
    })
  }
}

// Works until there are no more jobs, and vanishes with one after every `stamina` that it does.
pub fn work(worker: Str, books: Map<Name, ToyBook>, stamina: Int) {
  var taken = 0
  while call(worker, requests.next) is :job(order) {
    taken += 1
    if taken % (stamina + 1) == 0 {
      close(worker)
    } else {
      expect call(worker, answer(books[order.book], order)) is :received | :stale
    }
  }
}
