// Receives the probes' datagrams, and answers each one once it's on disk.
import net
import tasks
import server/rules
import ./datagram { Answer, Datagram }
import ./state { database }

const max_datagram_size = 512

// The readings that arrive during one save share the next.
const max_batch_size = 64

data Arrival { sender: net.Peer, datagram: Datagram }

// Runs until it's canceled or the socket fails. There's only one worker, so that a probe's readings
// are counted in the order that they came.
pub fn serve(socket: net.Socket) {
  tasks.workers<List<Arrival>>(
    max_tasks: 1,
    limits: tasks.request_limits,
    () => next_batch(socket),
    batch => handle_batch(socket, batch),
  )
}

fn next_batch(socket: net.Socket) -> tasks.Next<List<Arrival>> {
  var batch = List<Arrival>(), bytes = List<u8>()
  match Udp.receive(socket, edit bytes, max_datagram_size) {
    :ok(_, sender) => add_if_reading(edit batch, sender, bytes)
    :refused | :timed_out => return :not_yet
    :closed | :canceled | :malformed => return :done
  }

  for _ in 1..max_batch_size {
    bytes.clear()
    :ok(_, sender) = Udp.receive_now(socket, edit bytes, max_datagram_size) else break
    add_if_reading(edit batch, sender, bytes)
  }

  if batch.is_empty() { :not_yet } else { :ok(batch) }
}

fn add_if_reading(edit batch: List<Arrival>, sender: net.Peer, bytes: [u8]) {
  if datagram.parse(bytes) is some(parsed) { batch.push(Arrival { sender, datagram: parsed }) }
}

fn handle_batch(socket: net.Socket, batch: [Arrival]) {
  datagrams = batch.map(arrival => arrival.datagram)
  answers = database.change(
    rules.no_caller(),
    (state, tx) => state.record_all(datagrams, tx.now),
  ) catch e {
    Log.line("can't save {batch.size} readings: {e}")
    List.filled(batch.size, Answer.retry)
  }

  // A reply that isn't sent is like one that's lost, and the probe may send its reading again.
  for index, arrival in batch {
    _ = Udp.reply(socket, arrival.sender, arrival.datagram.reply(answers[index]))
  }
}
