// Runs the built server for as long as a script needs it.
import exec
import net
import settings

// A script runs with the program's path in PROGRAM and a free port in PORT.
pub fn with_server<E>(start: exec.Start, script: fn(net.Port) fails E) {
  program = Env.get("PROGRAM") else panic("PROGRAM isn't set")
  port = settings.port("PORT") else panic("PORT isn't set")
  command = exec.any_program(program, ["--listen", "127.0.0.1:{port}"])
  :started(server) = exec.start(command, exec.Start { ..start, output: :pipe, error: :inherit })
    else panic("the server didn't start")
  if Exec.stream(server, :output)?.next() is none { panic("the server didn't start") }

  script(port)

  if exec.stop(server, :term, 10s) is not :exited(0) { panic("the server didn't stop cleanly") }
}

pub fn with_memory<E>(limit: Setting, script: fn(net.Port) fails E) {
  with_server(exec.Start { settings: [exec.EnvVar { name: "STET_MEMORY", value: limit }] }, script)
}
