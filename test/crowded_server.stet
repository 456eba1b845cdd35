// Checks the built server with clients that a simulation can't play.
import exec
import json
import net
import tasks
import server/listener
import ./helpers/built_server { with_server }
import ./helpers/client { call, receive, send }

const max_files = 128
const pamphlet = `{"type":"submit","book":"pamphlet","chapters":[{"name":"only","source":"Hi"}]}`

fn check_type(reply: json.Doc, expected: Str) {
  actual = reply.at("type").text()
  if actual != expected { panic("expected {expected}, but got {actual}") }
}

// Connects until a client is refused, and returns the connections that were taken.
fn crowd(port: net.Port) -> List<net.Conn> {
  var sockets = List<net.Conn>()
  while sockets.size < max_files {
    socket = net.connect("127.0.0.1", port)
    var connection = listener.wrap_outgoing(socket.id(), 60s)
    reply = call(edit connection, `{"type":"list"}`)
    if reply.at("type").text() == "refused" {
      if reply.at("reason").text() != "full" { panic("a client was refused for another reason") }
      return sockets
    }

    sockets.push(socket)
  }

  panic("no client was refused")
}

// An editor who has stopped sending, as a pipe into `nc` does, is still told how its book ends. And
// a crowd takes neither its place nor the worker's.
fn check_clients(port: net.Port) {
  editor_socket = net.connect("127.0.0.1", port)
  var editor = listener.wrap_outgoing(editor_socket.id(), 60s)
  check_type(call(edit editor, pamphlet), "submitted")

  worker_socket = net.connect("127.0.0.1", port)
  var worker = listener.wrap_outgoing(worker_socket.id(), 60s)
  check_type(call(edit worker, `{"type":"next"}`), "job")

  others = crowd(port)
  send(edit editor, `{"type":"wait","book":"pamphlet"}`)
  Net.shutdown(editor_socket.id())
  _ = tasks.sleep(200ms)

  check_type(call(edit worker, `{"type":"report","job":1,"length":4}`), "received")
  check_type(receive(edit editor), "finished")
  if others.size < max_files / 2 { panic("only {others.size} clients were taken") }
}

fn main() {
  limit = exec.ResourceLimit { resource: :files, soft: max_files, hard: max_files }
  with_server(exec.Start { limits: [limit] }, check_clients)
}
