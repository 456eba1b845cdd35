// A connection to the built server, which may act as an editor, a worker or both.
import json
import net
import server/listener
import ./messages { Book, BookName, Chapter, GiveUp, Job, Report, Request, chapter, check_is, gist }

// Dropping one closes its connection.
pub type Client { socket: net.Conn, connection: listener.Connection, fillers_sent: Int = 0 }

pub fn Client.new(port: net.Port) -> Client {
  socket = net.connect("127.0.0.1", port)
  Client { connection: listener.wrap_outgoing(socket.id(), 60s), socket }
}

// ## Any request

pub fn Client.call(edit self, request: Request) -> json.Doc {
  @send(request)
  @receive()
}

pub fn Client.send(edit self, request: Request) { @send_text(json.encode(request)) }

// For a request that no encoder would write.
pub fn Client.send_text(edit self, request: Str) {
  @connection.send(concat([u32(request.size).be_bytes(), request]))
  @connection.flush()
}

pub fn Client.stop_sending(self) { Net.shutdown(@socket.id()) }

pub fn Client.receive(edit self) -> json.Doc {
  size = @connection.read_exact(4).be32(0) else panic("four bytes were read")
  json.parse(@connection.read_exact(size))
}

// ## As an editor

// Returns false if the server is full.
pub fn Client.try_submit(edit self, book: Str, chapters: List<Chapter>) -> Bool {
  reply = @call(:submit(Book { book, chapters }))
  if gist(reply) == "full" { return false }
  check_is(reply, "submitted")
  true
}

pub fn Client.submit(edit self, book: Str, chapters: List<Chapter>) {
  if not @try_submit(book, chapters) { panic("the server had no room for {book}") }
}

pub fn Client.status(edit self, book: Str) -> json.Doc { @call(:status(BookName { book })) }

pub fn Client.remove(edit self, book: Str) {
  check_is(@call(:remove(BookName { book })), "removed")
}

// ## As a worker

pub fn Client.take_job(edit self) -> Job {
  order = @call(:next)
  check_is(order, "job")
  order.root().decode<Job>()
}

// Every passage is put on one page, which is `offset` pages into the chapter.
pub fn Client.report(edit self, job: Job, length: Int, offset: Int = 0) -> json.Doc {
  passages = Map.of(job.passages, name => (name, job.start + offset))
  @call(:report(Report { job: job.job, length, passages }))
}

// For a book that's slow to settle. No two passes end alike.
pub fn Client.report_pass(edit self, job: Job, pass: Int) -> json.Doc {
  @report(job, 1_000 + pass / 1_000, offset: pass % 1_000)
}

pub fn Client.give_up(edit self, job: Job, reason: Str) -> json.Doc {
  @call(:give_up(GiveUp { job: job.job, reason }))
}

// ## As both

// Does whatever jobs come, of any book, until this one has finished.
pub fn Client.finish(edit self, book: Str) {
  loop {
    match gist(@status(book)) {
      "finished" => return
      "working" => check_is(@report(@take_job(), 1), "received")
      else => panic("{book} didn't finish")
    }
  }
}

// ## Filling the server

// Little but a source, so that it's quick to finish. By default it's thin enough to take up
// whatever room larger books leave.
pub fn plain_book(source_size: Size = 1_000_000) -> List<Chapter> { [chapter("only", source_size)] }

// Submits copies of a book until one is refused. Returns the names of those that were taken.
pub fn Client.fill(edit self, chapters: List<Chapter> = plain_book()) -> List<Text> {
  var books = List<Text>()
  while @submit_filler(chapters) is some(book) { books.push(book) }
  books
}

// Like `fill`, but finishes each copy before the next, and stops at `most` of them.
pub fn Client.fill_and_finish(
  edit self,
  chapters: List<Chapter> = plain_book(),
  most: Int = 1_000,
) -> List<Text> {
  var books = List<Text>()
  while books.size < most and @submit_filler(chapters) is some(book) {
    @finish(book)
    books.push(book)
  }

  books
}

fn Client.submit_filler(edit self, chapters: List<Chapter>) -> Text? {
  @fillers_sent += 1
  book = "filler {@fillers_sent}"
  if @try_submit(book, chapters) { book } else { none }
}
