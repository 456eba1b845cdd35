// Handles one connection: it reads each request, carries it out, and sends the reply.
import net
import tasks
import server/listener
import ./editors
import ./protocol { Refusal, Reply, Request, max_request_size }
import ./workers { Worker }

const idle_timeout = 10m  // for a client that has no job

pub const options: listener.Options = listener.Options {
  idle_timeout,
  shutdown_timeout: 4s,
  request_read_timeout: 60s,
  files_per_connection: 0,
  limits: tasks.Limits { cpu: :per_slice(10s), memory: 32 * max_request_size },
}

// A worker that has a job is disconnected, and so loses it, once it has been silent for `lease`.
pub fn handle_connection(edit connection: listener.Connection, lease: Duration) {
  var worker = Worker()
  loop {
    connection.mark_idle()  // A shutdown doesn't wait for a connection that is between requests.

    // A bad message closes the connection, since the client may be speaking some other protocol.
    request = protocol.parse(read_frame(edit connection)) catch Refusal(refusal) {
      worker.dismiss(refusal)
      return connection.send(Reply.refused(refusal).to_frame())
    }

    reply = respond(edit connection, edit worker, request) catch Refusal(refusal) {
      Reply.refused(refusal)
    }

    connection.idle_timeout = if worker.has_job() { lease } else { idle_timeout }
    connection.write_timeout = if worker.has_job() { lease } else { none }
    connection.send(reply.to_frame())
  }
}

fn read_frame(edit connection: listener.Connection) -> List<u8> {
  size = connection.read_exact(4).be32(0) else panic("four bytes were read")
  if size > max_request_size {
    fail Refusal { reason: :bad_message, detail: "the message is too large" }
  }

  connection.read_exact(size)
}

fn respond(
  edit connection: listener.Connection,
  edit worker: Worker,
  take request: Request,
) -> Reply {
  match take request {
    :submit(submission) => editors.submit(submission)
    :revise(revision) => editors.revise(revision)
    :status(about) => editors.status(edit connection, about.book)
    :wait(about) => editors.wait(edit connection, about.book, () => worker.leave())
    :list => editors.list()
    :remove(about) => editors.remove(about.book)
    :next => worker.next_job(edit connection)
    :heartbeat(beat) => worker.heartbeat(beat.job)
    :report(report) => worker.report(report)
    :give_up(notice) => worker.give_up(notice.job, notice.reason)
  }
}

// The listener calls this whenever a connection ends, unless handle_connection returned normally.
pub fn send_goodbye(socket: net.Conn, reason: listener.EndReason) {
  refusal = match reason {
    :full | :too_long => Refusal { reason: :full, detail: "the server is too busy" }
    :draining | :idle | :stopped(_) | :closed | :aborted => return
  }

  _ = Net.write(socket, Reply.refused(refusal).to_frame())
}
