// paginator --listen HOST:PORT [--lease TIME]
//
// Hands a book's chapters to typesetting workers until its page references settle. README.md
// describes the messages.

import cli
import net
import tasks
import server/listener
import ./line { Line }
import ./pagination { Pagination }
import ./state { Shared }
import ./talk
import ./workers { Worker }

// A book only hears what workers have really said, and these two claim that it's about their job.
claim never uses Pagination.report except [Worker.report, Worker.give_up]

data Options is cli.Cli {
  listen: net.Address,    // where editors and workers connect
  lease: Duration = 60s,  // how long a worker that has a job may be silent
}

// The exit code is 2 for a bad option, and 1 for any other failure.
fn main() {
  Options { listen: address, lease } = cli.read<Options>("paginator")
  if lease <= 0s {
    fail cli.invalid("paginator", "--lease has to be more than 0s")
  }

  with Shared = state.new(), Line = line.new() {
    has_listened = listener.serve(
      address.host,
      address.port,
      talk.options,
      port => Console.line("listening on {address.line_with_port(port)}"),
      connection => talk.handle_connection(edit connection, lease),
      talk.send_goodbye,
      background: workers.reclaim_lost_jobs,
    )
    if not has_listened { tasks.quit(1) }
  }
}
