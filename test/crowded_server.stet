// Checks that the built server still serves the clients it has when it has no room for another.
import exec
import net
import tasks
import ./helpers/built_server { with_server }
import ./helpers/client { Client }
import ./helpers/messages { BookName, chapter, check_is, gist }

const max_files = 128

// Connects until a client is refused, and returns the connections that were taken.
fn crowd(port: net.Port) -> List<Client> {
  var taken = List<Client>()
  while taken.size < max_files {
    var newcomer = Client(port)
    reply = newcomer.call(:list)
    if gist(reply) == "full" { return taken }
    check_is(reply, "books")
    taken.push(newcomer)
  }

  panic("no client was refused")
}

// An editor who has stopped sending, as a pipe into `nc` does, is still told how its book ends. And
// a crowd takes neither its place nor the worker's.
fn check_clients(port: net.Port) {
  var editor = Client(port)
  editor.submit("pamphlet", [chapter("only")])

  var worker = Client(port)
  job = worker.take_job()

  others = crowd(port)
  editor.send(:wait(BookName { book: "pamphlet" }))
  editor.stop_sending()
  _ = tasks.sleep(200ms)

  check_is(worker.report(job, 4), "received")
  check_is(editor.receive(), "finished")
  if others.size < max_files / 2 { panic("only {others.size} clients were taken") }
}

fn main() {
  limit = exec.ResourceLimit { resource: :files, soft: max_files, hard: max_files }
  with_server(exec.Start { limits: [limit] }, check_clients)
}
