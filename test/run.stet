// Checks the built server, for what a simulation can't show: real sockets, speed and memory.
// It runs with the program's path in PROGRAM and a free port in PORT.
import exec
import json
import net
import settings
import server/listener

fn call(edit connection: listener.Connection, request: Str) -> json.Doc {
  connection.send(concat([u32(request.size).be_bytes(), request]))
  size = connection.read_exact(4).be32(0) else panic("four bytes were read")
  json.parse(connection.read_exact(size))
}

fn main() {
  program = Env.get("PROGRAM") else panic("PROGRAM isn't set")
  port = settings.port("PORT") else panic("PORT isn't set")
  command = exec.any_program(program, ["--listen", "127.0.0.1:{port}"])
  :started(server) = exec.start(command, exec.Start { output: :pipe, error: :inherit })
    else panic("the server didn't start")
  if Exec.stream(server, :output)?.next() is none { panic("the server didn't start") }

  socket = net.connect("127.0.0.1", port)
  var editor = listener.wrap_outgoing(socket.id(), 60s)
  reply = call(edit editor, `{"type":"submit","book":"b","chapters":[{"name":"a","source":""}]}`)
  if reply.at("type").text() != "submitted" { panic("the book was refused") }

  if exec.stop(server, :term, 10s) is not :exited(0) { panic("the server didn't stop cleanly") }
}
