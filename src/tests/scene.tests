// Helpers for scenes, which run the real main on a simulated network, disk and clock.
import server/scenarios { checkpoint, move_clock, write_bytes }
import ../samples { lit_at }
import ../units { Degrees }

// ## The console

// Sends a line on the named connection, which stays open, and returns the reply.
pub fn ask(line: Str, connection: Str = "master") -> Text {
  write_bytes(connection, "{line}\n", 10s).bytes().utf8_lossy().trim_end()
}

// The points of the curves that the tests fire by.
pub const straight = "1000=0 1800=800"  // one more unit an hour for each degree over 1000
pub const porcelain = "1000=0 1100=1 1200=8 1300=70 1400=450"
pub const level = "1000=0 1200=60 1400=60"
pub const stepped = "1000=0 1100=30 1150=30 1200=60 1400=60"

// Starts a firing at `lit_at`, on a curve that's saved as `k`.
pub fn light(
  name: Str,
  points: Str,
  placements: Str = "top=p1 middle=p2 bottom=p3",
  connection: Str = "master",
) {
  expect ask("curve k {points}", connection) == "ok"
  expect ask("start {name} k 2020-03-01T00:00:00Z {placements}", connection) == "ok"
}

// Finishes the firing with the server's clock set to this long after `lit_at`.
pub fn finish_after(time: Duration) {
  back = Duration.from_ms(checkpoint().at - 1000 * lit_at) - time
  move_clock(-back)
  expect ask("finish") == "ok"
  move_clock(back)
}

// ## Its replies

pub fn unpadded(line: Str) -> Text { line.words().list().join(" ") }

// The first line of a reply that begins with this word.
pub fn row(reply: Str, first_word: Str) -> Text {
  unpadded(reply.lines().first_where(it => it.starts_with("{first_word} ")) else "")
}

// The rows of a reply that's just a table, without its heading.
pub fn rows(reply: Str) -> List<Text> {
  reply.trim_suffix("\nok").lines()[1..].map(it => unpadded(it))
}

pub table Subject | words: Str {
  failures        | " failed at "
  spoilage        | "a stuck probe's"
  silence         | " no reading "
}

pub fn lines_about(subject: Subject, reply: Str) -> List<Text> {
  reply.lines().filter(it => it.contains(subject.words)).map(it => Text(it))
}

// The lines of `ready` between its heading and those from `status`, without their padding.
pub fn ready(connection: Str = "master") -> List<Text> {
  lines = ask("ready", connection).lines().map(line => unpadded(line))
  expect lines[1] == "shelf at heatwork target of-target due state"
  from_status = ask("status", connection).lines().size - 5
  lines[2..lines.size - from_status]
}

pub const spoiled = "a stuck probe's readings were counted"

// ## The probes

pub fn send_datagram(text: Str, sender: Str = "probes") -> Text {
  write_bytes(sender, text, 1s).bytes().utf8_lossy().trim_end()
}

// Returns just the answer's word.
pub fn send(probe: Str, minute: Int, temperature: Str, sender: Str = "probes") -> Text {
  send_datagram("{probe} {lit_at + 60 * minute} {temperature}", sender).cut(' ').0
}

pub fn send_tenths(probe: Str, minute: Int, tenths: Int, sender: Str = "probes") -> Text {
  send(probe, minute, "{Degrees.units(10 * tenths)}", sender)
}

// A tick is 10 seconds.
pub fn send_at_tick(probe: Str, tick: Int, tenths: Int) -> Text {
  send_datagram("{probe} {lit_at + 10 * tick} {Degrees.units(10 * tenths)}").cut(' ').0
}

// Sends a reading every two minutes, both ends included. They flicker, as a real probe's do.
pub fn ramp(probe: Str, first_minute: Int, last_minute: Int, from: Int, to: Int) {
  for minute in first_minute..=last_minute by 2 {
    degrees = from + (to - from) * (minute - first_minute) / (last_minute - first_minute)
    expect send(probe, minute, "{degrees}.0{minute / 2 % 2}") == "ok"
  }
}

// Each minute, both ends included, the probes send in turn, unless they have nothing to send. Every
// answer has to be `ok`, except that a probe that's `failing` has to fail, and then stay failed.
pub fn burn(
  probes: Str,
  first_minute: Int,
  last_minute: Int,
  tenths_at: fn(Str, Int) -> Int?,
  failing: Str = "",
  sender: Str = "probes",
) {
  var failed = ""
  for minute in first_minute..=last_minute {
    for probe in probes.words() {
      answer = send_tenths(probe, minute, tenths_at(probe, minute) else continue, sender)
      if probe == failing and answer == "failed" { failed = probe }
      expect answer == if probe == failed { "failed" } else { "ok" }
    }
  }

  expect failed == failing
}

// ## What they read, in tenths of a degree

pub fn climbing(minute: Int) -> Int { 220 + 30 * minute }

pub fn cooling(minute: Int, from: Int = 12_500) -> Int { from - 30 * minute }

// What p1, p2 and p3 read in this minute, if they flicker at these tenths of a degree.
pub fn flickering(probe: Str, minute: Int, top: Int = 12_500, bottom: Int = 11_200) -> Int {
  minute % 2 + match probe {
    "p1" => top
    "p3" => bottom
    else => 12_500
  }
}

pub fn dead_top(probe: Str, minute: Int) -> Int {
  if probe == "p1" { 220 + minute % 2 } else { climbing(minute) }
}

// Top's probe sticks while the kiln cools from these tenths of a degree, and a spare takes over.
pub fn cool_with_top_stuck(from: Int = 12_500) {
  burn("p1 p2 p3", 0, 35, failing: "p1", tenths_at: (probe, it) => {
    if probe == "p1" { from + it % 2 } else { cooling(it, from) }
  })

  expect ask("replace top=p4") == "ok"
  burn("p4 p2 p3", 36, 60, (_, it) => cooling(it, from))
}
