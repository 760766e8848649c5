// heatwork --probes HOST:PORT --console PORT [--data DIR]
//
// Collects a kiln's probe readings, and tells the kiln master how each shelf is maturing.
import cli
import net
import system
import tasks
import server/listener
import server/saved_state
import ./collector
import ./state { database }
import ./talk

data Options is cli.Cli {
  probes: net.Address,  // where the probes send their datagrams
  console: net.Port,    // the TCP port where the kiln master connects, on this machine
  data: cli.File?,      // the folder that holds the firings (data by default)
}

// The console has no sign-in, so only this machine can reach it.
fn serve_console(port: net.Port) -> Bool {
  listener.serve(
    "127.0.0.1",
    port,
    talk.options,
    number => Console.line("console on 127.0.0.1:{number}"),
    connection => talk.handle_connection(edit connection),
    talk.send_goodbye,
  )
}

// Returns false if it stopped for any reason but SIGTERM.
fn serve(socket: net.Socket, console: net.Port) -> Bool {
  tasks.cancel_when(
    () => {
      has_listened = serve_console(console)
      has_listened and not tasks.is_canceled()
    },
    () => {
      collector.serve(socket)
      if not tasks.is_canceled() { Log.line("the probes' socket failed") }
    },
  )
}

// The exit code is 2 for a bad option, 3 if the data is in use, 4 if it's damaged, and 1 for any
// other failure.
fn main() {
  system.private_file_modes()  // so that this machine's other users can't read what it saves
  options = cli.read<Options>("heatwork")
  data: Path = options.data?.path() else "data"
  with saved_state.Store = database.open_in(data, saved_state.Options {}) {
    socket = net.listen_udp(options.probes.host, options.probes.port)
    if not database.upkeep().run(() => serve(socket, options.console)) { tasks.quit(1) }
  }
}
