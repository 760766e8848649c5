// Handles one of the kiln master's connections. A command gets its reply only once it's on disk.
import error
import net
import server/listener
import server/rules
import ./protocol { Command }
import ./refusal { Refusal }
import ./reports
import ./state { database, State }

const max_line_size = 16_384

pub const options: listener.Options = listener.Options { idle_timeout: 12h, shutdown_timeout: 4s }

pub fn handle_connection(edit connection: listener.Connection) {
  loop {
    connection.mark_idle()  // A shutdown doesn't wait for a connection that is between requests.
    line = connection.read_line(max_line_size)
    if line.trim().is_empty() { continue }
    reply = respond(line) catch e {
      match e {
        Refusal(reason) => {
          connection.send("error: {reason.message}\n")

          // The client may be speaking another protocol, so its later lines mustn't be run.
          if reason is :unknown_command { return }
        }
        error.Error(failure) => {
          Log.line("can't save a command: {failure}")
          outcome = if failure.had_no_effect() { "wasn't" } else { "may not have been" }
          connection.send("error: that {outcome} saved\n")
        }
      }

      continue
    }

    connection.send((reply + ["ok\n"]).join("\n"))
  }
}

pub fn send_goodbye(socket: net.Conn, reason: listener.EndReason) {
  match reason {
    :full => _ = Net.write(socket, "error: there are too many connections\n")
    :too_long => _ = Net.write(socket, "error: that line is too long\n")
    :draining | :idle | :stopped(_) | :closed | :aborted => {}
  }
}

fn respond(line: [u8]) -> List<Text> {
  match protocol.parse(line) {
    :query(query) => reports.answer(database.state(), query, Clock.now())
    :command(command) => {
      database.change(rules.no_caller(), (state, tx) => run(edit state, command, tx.now))
      []
    }
  }
}

fn run(edit state: State, command: Command, now: Moment) {
  match command {
    :set_curve(name, curve) => state.set_curve(name, curve)
    :start(start) => state.start(start, now)
    :replace(placement) => state.replace_probe(placement)
    :set_offset(probe, offset) => state.set_offset(probe, offset)
    :set_targets(settings) => state.set_targets(settings)
    :copy_targets(from, periods) => state.copy_targets(from, periods)
    :finish => state.finish(now)
    :favorite(name) => state.choose_favorite(name)
    :forget(name) => state.forget(name)
  }
}
