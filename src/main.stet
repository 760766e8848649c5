// heatwork --console PORT [--data DIR]
//
// Collects a kiln's probe readings, and tells the kiln master how each shelf is maturing.
import cli
import net
import system
import tasks
import server/listener
import server/saved_state
import ./state { database }
import ./talk

data Options is cli.Cli {
  console: net.Port,  // the TCP port where the kiln master connects, on this machine
  data: cli.File?,    // the folder that holds the firings (data by default)
}

// The console has no sign-in, so only this machine can reach it.
fn serve_console(port: net.Port) {
  has_listened = listener.serve(
    "127.0.0.1",
    port,
    talk.options,
    number => Console.line("console on 127.0.0.1:{number}"),
    connection => talk.handle_connection(edit connection),
    talk.send_goodbye,
  )
  if not has_listened { tasks.quit(1) }
}

// The exit code is 2 for a bad option, 3 if the data is in use, 4 if it's damaged, and 1 for any
// other failure.
fn main() {
  system.private_file_modes()  // so that this machine's other users can't read what it saves
  options = cli.read<Options>("heatwork")
  data: Path = options.data?.path() else "data"
  with saved_state.Store = database.open_in(data, saved_state.Options {}) {
    database.upkeep().run(() => serve_console(options.console))
  }
}
