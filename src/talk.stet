// Handles one connection: it reads each request, carries it out, and sends the reply.
import net
import tasks
import server/listener
import ./editors
import ./large_requests
import ./protocol { Name, Refusal, Reply, Report, Request, max_request_size }
import ./room
import ./workers { ShortReason, Worker }

const idle_timeout = 10m  // for a client that has no job

// The listener reads this much without reserving memory, so it's taken to be safe to parse too.
// That spares everyday requests the cost of a task of their own.
const small_request_size = 64 << 10

pub const options: listener.Options = listener.Options {
  idle_timeout,
  shutdown_timeout: 4s,
  request_read_timeout: 60s,
  files_per_connection: 0,
  limits: tasks.Limits { cpu: :per_slice(10s), memory: 32 * max_request_size },
}

// A worker that has a job is disconnected, and so loses it, once it has been silent for `lease`.
pub fn handle_connection(edit connection: listener.Connection, lease: Duration) {
  var worker = Worker()
  loop {
    connection.mark_idle()  // A shutdown doesn't wait for a connection that is between requests.
    reply = answer_next(edit connection, edit worker) catch Refusal(refusal) {
      Reply.refused(refusal)
    }

    // A bad message closes the connection, since the client may be speaking some other protocol.
    if reply is :refused(refusal) and refusal.reason is :bad_message {
      worker.dismiss(refusal)
      return connection.send(reply.to_frame())
    }

    connection.idle_timeout = if worker.has_job() { lease } else { idle_timeout }
    connection.write_timeout = if worker.has_job() { lease } else { none }
    connection.send(reply.to_frame())
  }
}

fn answer_next(edit connection: listener.Connection, edit worker: Worker) -> Reply {
  body = read_frame(edit connection)
  match take take_in(body, worker.passages_to_report()) {
    :answered(reply) => reply
    :status(book) => editors.status(edit connection, book)
    :wait(book) => editors.wait(edit connection, book, () => worker.leave())
    :list => editors.list()
    :remove(book) => editors.remove(book)
    :next => worker.next_job(edit connection)
    :heartbeat(job) => worker.heartbeat(job)
    :report(report) => worker.report(report)
    :give_up(job, reason) => worker.give_up(job, reason)
  }
}

fn read_frame(edit connection: listener.Connection) -> List<u8> {
  size = connection.read_exact(4).be32(0) else panic("four bytes were read")
  if size > max_request_size {
    fail Refusal { reason: :bad_message, detail: "the message is too large" }
  }

  connection.read_exact(size)
}

// What's left to do about a request once its bulk has been dealt with. This takes little memory.
type Remainder =
  | answered(Reply)
  | status(book: Name)
  | wait(book: Name)
  | list
  | remove(book: Name)
  | next
  | heartbeat(job: Int)
  | report(Report)
  | give_up(job: Int, reason: ShortReason)

// Parses a request and deals with its bulk. If that might run out of memory, it's done in one
// `room.attempt`, so that the client is told `full`. `cited` are the passages that a report needs.
fn take_in(body: [u8], cited: [Name]) -> Remainder {
  if body.size > small_request_size {
    return room.attempt(() => handle_bulk(large_requests.parse(body, cited)))
  }

  // Even a small revision may keep a great deal.
  request = protocol.parse(body)
  if request is :revise(_) {
    room.attempt(() => handle_bulk(request))
  } else {
    handle_bulk(request)
  }
}

// This may run in a task of its own, so it can't have the connection, and its result is copied out.
fn handle_bulk(take request: Request) -> Remainder {
  match take request {
    :submit(submission) => :answered(editors.submit(submission))
    :revise(revision) => :answered(editors.revise(revision))
    :status(about) => :status(about.book)
    :wait(about) => :wait(about.book)
    :list => :list
    :remove(about) => :remove(about.book)
    :next => :next
    :heartbeat(beat) => :heartbeat(beat.job)
    :report(report) => :report(report)
    :give_up(notice) => :give_up(notice.job, ShortReason(notice.reason))
  }
}

// The listener calls this whenever a connection ends, unless handle_connection returned normally.
pub fn send_goodbye(socket: net.Conn, reason: listener.EndReason) {
  refusal = match reason {
    :full | :too_long => Refusal { reason: :full, detail: "the server is too busy" }
    :draining | :idle | :stopped(_) | :closed | :aborted => return
  }

  _ = Net.write(socket, Reply.refused(refusal).to_frame())
}
