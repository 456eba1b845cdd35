// A scene runs the real main on a simulated network and clock, so a wait takes no time and a race
// can be repeated. Those here are about starting and stopping. The rest are in scenes/.
import server/scenarios { checkpoint, run_command, send_sigterm }
import ./scenes/helpers/books { pamphlet }
import ./scenes/helpers/clients { send }
import ./scenes/helpers/replies { submitted }

with scenarios

// With no `lease`, the server has its default one.
pub fn with_server(lease: Duration? = none, scenario: fn()) {
  var arguments: List<Text> = ["--listen", "127.0.0.1:8090"]
  if lease is some(time) { arguments += ["--lease", "{time}"] }
  scenarios.run(main, settings: arguments.map(argument => argument[..]), scenario)
}

test "a lease of no time, or no address, is a bad option" {
  scenarios.run(main, autostart: false, () => {
    no_lease = run_command("--listen 127.0.0.1:8090 --lease 0s")
    expect no_lease.exit_code == 2 and no_lease.stderr.contains("--lease has to be more than 0s")
    expect run_command("").exit_code == 2
  })
}

test "a server exits with 1 if its port is taken, and the one that has it carries on" {
  with_server(() => {
    expect run_command("--listen 127.0.0.1:8090").exit_code == 1
    expect send("editor", pamphlet) == submitted
  })
}

test "a shutdown doesn't wait for an idle client" {
  with_server(() => {
    expect send("editor", pamphlet) == submitted
    since = checkpoint()
    send_sigterm()
    expect since.exit_codes() == [0]
    expect checkpoint().at - since.at < 1000
  })
}
