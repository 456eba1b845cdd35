// Handles one connection: it reads each request, carries it out, and sends the reply.
import net
import tasks
import server/listener
import ./editors
import ./protocol { Name, Refusal, Reply, Request, max_request_size }
import ./room
import ./uncited
import ./workers { Worker }

const idle_timeout = 10m  // for a client that has no job
const small_request_size = 64 << 10

pub const options: listener.Options = listener.Options {
  idle_timeout,
  shutdown_timeout: 4s,
  request_read_timeout: 60s,
  files_per_connection: 0,
  limits: tasks.Limits { cpu: :per_slice(10s), memory: 32 * max_request_size },
}

// A worker that has a job is disconnected, and so loses it, once it has been silent for `lease`.
pub fn handle_connection(edit connection: listener.Connection, lease: Duration) {
  var worker = Worker()
  loop {
    connection.mark_idle()  // A shutdown doesn't wait for a connection that is between requests.
    reply = answer_next(edit connection, edit worker) catch Refusal(refusal) {
      Reply.refused(refusal)
    }

    // A bad message closes the connection, since the client may be speaking some other protocol.
    if reply is :refused(refusal) and refusal.reason is :bad_message {
      worker.dismiss(refusal)
      return connection.send(reply.to_frame())
    }

    connection.idle_timeout = if worker.has_job() { lease } else { idle_timeout }
    connection.write_timeout = if worker.has_job() { lease } else { none }
    connection.send(reply.to_frame())
  }
}

fn answer_next(edit connection: listener.Connection, edit worker: Worker) -> Reply {
  body = read_frame(edit connection)
  if body.size <= small_request_size {
    return respond(edit connection, edit worker, protocol.parse(body))
  }

  match take room.attempt(() => digest(body, worker.passages_to_report())) {
    :answered(reply) => reply
    :slimmed(request) => respond(edit connection, edit worker, request)
  }
}

type Digested = answered(Reply) | slimmed(Request)

// Does all of a large request's work that takes much memory, and returns little.
fn digest(body: [u8], cited: [Name]) -> Digested {
  match take uncited.parse_without(body, cited) {
    :submit(submission) => :answered(editors.submit(submission))
    :revise(revision) => :answered(editors.revise(revision))
    :give_up(notice) => :slimmed(:give_up(protocol.GiveUp {
      job: notice.job,
      reason: workers.shortened(notice.reason),
    }))
    other => :slimmed(other)
  }
}

fn read_frame(edit connection: listener.Connection) -> List<u8> {
  size = connection.read_exact(4).be32(0) else panic("four bytes were read")
  if size > max_request_size {
    fail Refusal { reason: :bad_message, detail: "the message is too large" }
  }

  connection.read_exact(size)
}

fn respond(
  edit connection: listener.Connection,
  edit worker: Worker,
  take request: Request,
) -> Reply {
  match take request {
    :submit(submission) => editors.submit(submission)
    :revise(revision) => room.attempt(() => editors.revise(revision))  // It may keep a great deal.
    :status(about) => editors.status(edit connection, about.book)
    :wait(about) => editors.wait(edit connection, about.book, () => worker.leave())
    :list => editors.list()
    :remove(about) => editors.remove(about.book)
    :next => worker.next_job(edit connection)
    :heartbeat(beat) => worker.heartbeat(beat.job)
    :report(report) => worker.report(report)
    :give_up(notice) => worker.give_up(notice.job, notice.reason)
  }
}

// The listener calls this whenever a connection ends, unless handle_connection returned normally.
pub fn send_goodbye(socket: net.Conn, reason: listener.EndReason) {
  refusal = match reason {
    :full | :too_long => Refusal { reason: :full, detail: "the server is too busy" }
    :draining | :idle | :stopped(_) | :closed | :aborted => return
  }

  _ = Net.write(socket, Reply.refused(refusal).to_frame())
}
