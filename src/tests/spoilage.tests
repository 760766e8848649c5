// Shelves whose heatwork has a stuck probe's readings in it.
import server/scenarios { power_loss, start, udp_connect_to }
import ../main { with_server }
import ./plain { Burst, plain_work, Sent, Span, still_stretch }
import ./rig { flicker, Rig }
import ./scene {
  ask, burn, climbing, cool_with_top_stuck, cooling, dead_top, light, lines_about, porcelain, row,
  send, spoiled,
}

with scenarios

fn expect_top_spoiled(others: Str) {
  reply = ask("lag")
  expect row(reply, "top") == "top - - left out: {spoiled}"
  for shelf in ["middle", "bottom"] { expect row(reply, shelf) == "{shelf} {others}" }
  expect lines_about(:spoilage, ask("status"))
    == ["top has a stuck probe's readings in its heatwork"]
}

test "sound shelves don't lag behind what a stuck probe read" {
  with_server(() => {
    light("spring", porcelain)
    cool_with_top_stuck()
    expect_top_spoiled("9.16 100% keeps pace")
    expect row(ask("status"), "top").starts_with("top p4 1:00 1070.00 19.88..25.50 ")
  })
}

test "a good firing isn't behind what a stuck probe read in the favorite" {
  with_server(() => {
    light("spring", porcelain)
    cool_with_top_stuck()
    expect ask("finish") == "ok" and ask("favorite spring") == "ok"
    power_loss()
    start([])

    udp_connect_to("again", 8091)
    expect ask("start summer k 2020-03-01T00:00:00Z top=p1 middle=p2 bottom=p3", "later") == "ok"
    burn("p1 p2 p3", 0, 60, (_, it) => cooling(it), sender: "again")
    reply = ask("compare", "later")
    expect row(reply, "top") == "top - - - - left out: in the favorite, {spoiled}"
    for shelf in ["middle", "bottom"] {
      expect row(reply, shelf) == "{shelf} 1:00 9.16 9.16 100% level"
    }

    expect ask("finish", "later") == "ok" and ask("favorite summer", "later") == "ok"
    expect row(ask("compare spring", "later"), "top") == "top - - - - left out: {spoiled}"
  })
}

fn peak(minute: Int) -> Int { min(11_000 + 15 * minute, 12_800 - 30 * (minute - 120)) }

test "a shelf doesn't lag because its probe stuck low" {
  with_server(() => {
    light("spring", porcelain)
    burn("p1 p2 p3", 0, 118, failing: "p1", tenths_at: (probe, it) => {
      if probe == "p1" and it >= 80 { 12_200 + it % 2 } else { peak(it) }
    })

    expect ask("replace top=p4") == "ok"
    burn("p4 p2 p3", 119, 180, (_, it) => peak(it))
    expect_top_spoiled("51.23 100% keeps pace")
  })
}

test "a shelf rejoins if its dead probe was found before the kiln did any heatwork" {
  with_server(() => {
    light("spring", porcelain)
    burn("p1 p2 p3", 0, 35, dead_top, failing: "p1")
    expect ask("replace top=p4") == "ok"
    burn("p4 p2 p3", 36, 420, (_, it) => climbing(it))
    for shelf in ["top", "middle", "bottom"] {
      expect row(ask("lag"), shelf) == "{shelf} 18.01 100% keeps pace"
    }

    expect lines_about(:spoilage, ask("status")).is_empty()
  })
}

test "it also rejoins if the spare only comes once the kiln is hot" {
  with_server(() => {
    light("spring", porcelain)
    burn("p1 p2 p3", 0, 359, dead_top, failing: "p1")
    expect ask("replace top=p4") == "ok"
    burn("p4 p2 p3", 360, 420, (_, it) => climbing(it))
    expect row(ask("lag"), "top") == "top 17.72..1838.44 98..10208% keeps pace"
    expect lines_about(:spoilage, ask("status")).is_empty()
  })
}

test "a hot shelf rejoins after a probe that only repeated itself, jumped or read out of range" {
  with_server(() => {
    tenths = each(cooling(10), 250, 19_000)
    light("spring", porcelain)
    burn("p1 p2 p3", 0, 25, failing: "p1", tenths_at: (probe, it) => {
      if probe == "p1" and it > 10 { tenths } else { cooling(it) }
    })

    expect ask("replace top=p4") == "ok"
    burn("p4 p2 p3", 26, 30, (_, it) => cooling(it))
    expect not ask("lag").contains("left out") and lines_about(:spoilage, ask("status")).is_empty()
  })
}

test "a spoiled shelf stays out, whatever becomes of its spares" {
  with_server(() => {
    light("spring", porcelain)
    cool_with_top_stuck()
    burn("p2 p3", 61, 90, (_, it) => cooling(it))
    expect row(ask("lag"), "top") == "top - - left out: {spoiled}"

    expect send("p4", 90, "-999") == "failed"
    expect row(ask("lag"), "top") == "top - - left out: its probe failed"
    expect lines_about(:spoilage, ask("status")).size == 1

    expect ask("replace top=p5") == "ok"
    expect row(ask("lag"), "top") == "top - - left out: {spoiled}"
    burn("p5 p2 p3", 91, 100, (_, it) => cooling(it))
    expect row(ask("lag"), "top") == "top - - left out: {spoiled}"
  })
}

fn Rig.spoiled_lines(self) -> List<Text> {
  status = @ask(:status(none))
  status.filter(it => it.contains("a stuck probe's"))
}

test "a gain at just the high end of another shelf's gap is enough to spoil a shelf" {
  var rig = Rig()
  rig.send_all(1, 0, 30, minute => 9000 - 30 * minute)
  rig.send_all(0, 0, 29, flicker)
  expect rig.send(0, 30, 9000) == :failed

  // Halfway through, the gap's margin is 85 degrees.
  tenths = each(9150, 9151)
  expect rig.send(2, 0, 9000) == :ok and rig.send(2, 30, tenths) == :ok
  expect rig.spoiled_lines().size == if tenths == 9151 { 1 } else { 0 }
}

// ## Late readings

test "late readings spoil a shelf that had rejoined" {
  with_server(() => {
    light("spring", porcelain)
    burn("p1", 0, 400, (_, it) => 220 + it % 2)
    burn("p2 p3", 0, 60, (_, it) => climbing(it))
    expect ask("replace top=p4") == "ok"
    burn("p4", 401, 420, (_, it) => climbing(it))
    expect row(ask("lag"), "top") == "top 13.05 - no other shelf to compare with"

    burn("p2 p3", 61, 420, (_, it) => climbing(it))
    expect_top_spoiled("18.01 100% keeps pace")
  })
}

test "late readings from a shelf's first stuck stretch spoil it after a second" {
  var rig = Rig()
  rig.send_all(1, 0, 100, minute => 9000 - 30 * minute)
  for (probe, first) in [(0, 0), (3, 60)] {
    rig.send_all(probe, first, first + 29, flicker)
    expect rig.send(probe, first + 30, 9000) == :failed
    rig.replace(0, probe + 3)
  }

  expect rig.spoiled_lines().is_empty()
  rig.send_all(2, 0, 1, minute => 11_000 + minute)
  expect rig.spoiled_lines() == ["0 has a stuck probe's readings in its heatwork"]
}

type Warm = Int where 8000 <= it <= 12_000  // in tenths, around where the curve begins
type Slope = Int where 20 <= it <= 40       // in tenths of a degree, each minute

// All three shelves really climb or cool like this.
data Kiln { from: Warm, slope: Slope, is_cooling: Bool }

// A probe sends nothing for some minutes after this one.
data Outage { after: Span, minutes: Span }

fn Kiln.tenths_at(self, minute: Int) -> Int {
  @from + minute * (if @is_cooling { -@slope } else { @slope })
}

fn log_around(outage: Outage, last: Int, tenths_at: fn(Int) -> Int) -> List<Sent> {
  List
    .filled_by(last + 1, minute => Sent { minute, tenths: tenths_at(minute) })
    .filter(it => it.minute <= outage.after or it.minute > outage.after + outage.minutes)
}

// Whether the shelf may have been over 1000 degrees at any second between these two minutes.
fn gains_between(trusted: [Sent], first: Int, last: Int) -> Bool {
  for index in 1..trusted.size {
    (from, to) = (trusted[index - 1], trusted[index])
    seconds = 60 * (to.minute - from.minute)
    for second in 1..=seconds {
      if not (60 * first < 60 * from.minute + second <= 60 * last) { continue }
      warmest = if seconds > 120 {
        10 * max(from.tenths, to.tenths) + 1000 + 500 * min(second, seconds - second) / 60
      } else {
        10 * from.tenths + 10 * (to.tenths - from.tenths) * second / seconds
      }

      if plain_work(warmest) > 0 { return true }
    }
  }

  false
}

// `stuck` has the first and last minutes of shelf 0's stuck stretch, if it has had one.
fn Rig.expect_spoiled_by(self, stuck: (Int, Int)?, trusted: [List<Sent>]) -> Bool {
  lines = @spoiled_lines()
  is_spoiled = lines == ["0 has a stuck probe's readings in its heatwork"]
  expect is_spoiled or lines.is_empty()

  // It has to be if there was a gain in the stretch, and may be if there was one in its periods.
  (first, last) = stuck else (0, 0)
  expect is_spoiled or not gains_between(trusted[0].filter(it => it.minute <= last), first, last)
  expect is_spoiled or not trusted[1..].any(it => gains_between(it, first, last))
  expect not is_spoiled or trusted.any(it => gains_between(it, first / 5 * 5, last.round_up(5)))

  lag = @ask(:lag(none))
  if is_spoiled {
    expect lag[2].contains("left out: ") and not lag.any(it => it.ends_with(" lags"))
  } else {
    expect not lag.any(it => it.contains("a stuck probe's"))
  }

  is_spoiled
}

test "in whatever order the readings come, a shelf is left out if a stuck stretch hid heatwork" (
  kiln: Kiln,
  dead_at: Warm,
  dead_for: Span,
  outages: [Outage; 3],
  bursts: [Burst],
) {
  var rig = Rig(), trusted = List.filled(3, List<Sent>()), sent = [0; 3]
  var logs = List.filled_by(3, shelf => log_around(outages[shelf], 150, it => kiln.tenths_at(it)))
  logs[0] = log_around(outages[0], 30 + dead_for, it => dead_at + it % 2)
  var stuck: (Int, Int)? = none, is_spoiled = false, has_spare = false
  turns = bursts.first_items(8).map(it => (Int(it.probe), Int(it.count)))
  for (shelf, count) in turns + [(1, 40), (0, 151), (2, 151), (0, 151), (1, 151)] {
    for it in logs[shelf][sent[shelf]..].first_items(count) {
      sent[shelf] += 1
      answer = rig.send(if shelf == 0 and has_spare { 3 } else { shelf }, it.minute, it.tenths)
      if answer == :failed { break }
      expect answer == :ok
      trusted[shelf].push(it)
    }

    // The dead probe is replaced when it's set aside, or has sent all that it will.
    if not has_spare and (sent[0] == logs[0].size or rig.firing().has_failed("0")) {
      rig.replace(0, 3)
      has_spare = true
      if not rig.firing().has_failed("0") { return }
      last = logs[0][sent[0] - 1].minute
      stuck = (still_stretch(logs[0][..sent[0]])[0].minute, last)
      logs[0] = log_around(outages[1], 150, it => kiln.tenths_at(it)).filter(it => it.minute > last)
      sent[0] = 0
    }

    was_spoiled = is_spoiled
    is_spoiled = rig.expect_spoiled_by(stuck, trusted)
    expect is_spoiled or not was_spoiled
  }

  rig.finish()
  rig.state.choose_favorite("f")
  expect rig.expect_spoiled_by(stuck, trusted) == is_spoiled
  compared = rig.ask(:compare(none))
  if is_spoiled { expect compared[2].contains("left out: ") }
}
