// These tests run the real main on a simulated network, disk and clock.
import server/scenarios { checkpoint, power_loss, send_sigterm, set_disk_fault, start, write_bytes }

with scenarios

fn with_server(scenario: fn()) {
  scenarios.run(main, settings: ["--console", "8090"], scenario)
}

// Sends a line on the named connection, which stays open, and returns the reply.
fn ask(line: Str, connection: Str = "master") -> Text {
  write_bytes(connection, "{line}\n", 10s).bytes().utf8_lossy().trim_end()
}

test "a curve survives a power failure" {
  with_server(() => {
    expect ask("curve porcelain") == "error: there's no such curve"
    expect ask("curve porcelain 1000=0 1300=60.5") == "ok"
    power_loss()
    start([])
    expect ask("curve porcelain", "later") == "1000.00=0.000\n1300.00=60.500\nok"
  })
}

test "a command that can't be saved says so" {
  with_server(() => {
    set_disk_fault(:full)
    expect ask("curve porcelain 1000=0 1300=60") == "error: that wasn't saved"
    expect ask("curve porcelain") == "error: there's no such curve"
  })
}

test "a line that isn't a command closes the connection, and the lines after it aren't run" {
  with_server(() => {
    reply = write_bytes("stranger", "HELLO\ncurve c 0=0 1=1\n", 1s)
    expect reply.bytes() == "error: that isn't a command\n"
    expect reply.is_closed()
    expect ask("curve c") == "error: there's no such curve"
  })
}

test "a shutdown doesn't wait for an idle client" {
  with_server(() => {
    expect ask("help").ends_with("help\nok")
    since = checkpoint()
    send_sigterm()
    expect since.exit_codes() == [0] and checkpoint().at - since.at < 1000
  })
}
