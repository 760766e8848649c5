// The warnings about a short curve, and about shelves whose readings stopped.
import server/scenarios { power_loss, start, wait }
import ../main { with_server }
import ../reports
import ../samples { lit_at }
import ../state { finish_without_time }
import ./rig { Rig }
import ./scene {
  ask, burn, finish_after, light, lines_about, porcelain, ramp, row, rows, send, send_at_tick,
  send_datagram, straight,
}

with scenarios

test "the status warns of a quiet probe, and of a shelf that's hotter than the curve" {
  with_server(() => {
    expect ask("curve short 1000=0 1200=50") == "ok"
    expect ask("start spring short top=p1 bottom=p2") == "ok"
    expect send_datagram("p1 now 1200") == "ok now" and send_datagram("p2 now 1200") == "ok now"
    expect ask("status").starts_with("spring, burning, ") and ask("status").lines().size == 5

    wait(3m)
    expect send_datagram("p1 now 1200.01") == "ok now"
    expect ask("status").lines()[4..] == [
      "top went above the curve's last point, so its heatwork may be too low",
      "bottom has had no reading for 0:03",
      "ok",
    ]
  })
}

test "only the status warns of a short curve, and an offset for a shelf's name does nothing" {
  with_server(() => {
    light("f", "1000=0 1200=60", "top=p1 bottom=p2")
    expect ask("offset top=8") == "ok"
    burn("p1 p2", 0, 30, (probe, it) => it % 2 + if probe == "p1" { 13_000 } else { 12_100 })
    expect rows(ask("lag"))[1..] == ["top 30.00 100% keeps pace", "bottom 30.00 100% keeps pace"]

    status = ask("status")
    expect row(status, "top") == "top p1 0:30 1300.00 30.00 0:00 1300.10"
    expect rows(status)[3..5] == ["top", "bottom"].map(
      it => "{it} went above the curve's last point, so its heatwork may be too low"
    )

    expect rows(ask("offset")) == ["top +8.00"]
  })
}

// ## Silence before the finish

test "a finished firing's status still points out a gap that never ended" {
  with_server(() => {
    light("spring", straight, "top=p1 bottom=p2")
    ramp("p1", 0, 10, 1100, 1110)
    last = each(12, 13, 100)
    for minute in 0..=last { expect send("p2", minute, "{1100 + minute}") == "ok" }
    finish_after(1m * last)
    expect ask("status").lines()[4..] == match last {
      12 => ["ok"]
      13 => ["top had no reading for the last 0:03, so its heatwork may be too low", "ok"]
      else => ["top had no reading for the last 1:30, so its heatwork may be too low", "ok"]
    }
  })
}

test "compare points out a total that's short because its readings stopped early" {
  with_server(() => {
    light("spring", straight, "top=p1 bottom=p2")
    ramp("p1", 0, 10, 1200, 1200)
    ramp("p2", 0, 20, 1200, 1200)
    finish_after(20m)
    expect ask("favorite spring") == "ok"
    light("summer", straight, "top=p1 bottom=p2")
    ramp("p1", 0, 20, 1200, 1200)
    ramp("p2", 0, 16, 1200, 1200)

    own = "bottom had no reading for the last 0:04, so its heatwork may be too low"
    earlier = "top had no reading for the last 0:10, so its heatwork may be too low"
    expect row(ask("compare"), "top") == "top 0:10 33.33 33.33 200% level"
    expect ask("compare").lines()[10..] == ["in the favorite, {earlier}", "ok"]
    finish_after(20m)
    expect ask("compare").lines()[10..] == [own, "in the favorite, {earlier}", "ok"]
  })
}

fn both_silent_for(time: Str) -> List<Text> {
  ["top", "bottom"].map(
    it => "{it} had no reading for the last {time}, so its heatwork may be too low"
  )
}

test "a finished firing says so if every probe went silent, also as the favorite" {
  with_server(() => {
    light("spring", porcelain, "top=p1 bottom=p2")
    burn("p1 p2", 0, 60, (_, it) => 12_500 + it % 2)
    finish_after(5h)
    power_loss()
    start([])

    status = ask("status", "later")
    expect row(status, "top") == "top p1 1:00 1250.00 39.03 0:00 1250.10"
    expect lines_about(:silence, status) == both_silent_for("4:00")

    for line in ["favorite spring", "start summer k top=p1 bottom=p2"] {
      expect ask(line, "later") == "ok"
    }

    expect lines_about(:silence, ask("compare", "later"))
      == both_silent_for("4:00").map(it => "in the favorite, {it}")
  })
}

test "a kiln that went silent before it did any heatwork hasn't cooled" {
  with_server(() => {
    light("spring", porcelain, "top=p1 bottom=p2")
    burn("p1 p2", 0, 60, (_, it) => 9000 + it % 2)
    finish_after(5h)
    expect lines_about(:silence, ask("status")) == both_silent_for("4:00")
  })
}

test "the last readings may be 2 minutes before the finish, and no more" {
  with_server(() => {
    light("spring", porcelain, "top=p1 bottom=p2")
    burn("p1 p2", 0, 60, (_, it) => 12_500 + it % 2)
    quiet = each(120s, 121s)
    finish_after(1h + quiet)
    expect lines_about(:silence, ask("status"))
      == if quiet == 120s { [] } else { both_silent_for("0:02") }
  })
}

test "a kiln that has cooled may be silent until the finish" {
  with_server(() => {
    light("spring", porcelain, "top=p1 bottom=p2")
    burn("p1 p2", 0, 60, (_, it) => 12_500 + it % 2)
    burn("p1 p2", 61, 130, (_, it) => 12_500 - 50 * (it - 60))
    finish_after(5h)
    expect lines_about(:silence, ask("status")).is_empty()
  })
}

test "a shelf hasn't cooled if a gap leaves it unsure that it had any heatwork" {
  with_server(() => {
    light("spring", porcelain, "top=p1 bottom=p2")
    for probe in ["p1", "p2"] {
      expect [send(probe, 0, "1050"), send(probe, 7, "1000")] == ["ok", "ok"]
    }

    finish_after(10m)
    expect row(ask("status"), "top").starts_with("top p1 0:07 1000.00 0.00..")
    expect lines_about(:silence, ask("status")) == both_silent_for("0:03")
  })
}

test "a firing that was finished before the server kept the time only goes by the other shelves" {
  var rig = Rig()
  for probe, last in [10, 18, 20] { rig.send_all(probe, 0, last, it => 12_000 + it) }
  finish_without_time(edit rig.state)
  status = reports.answer(rig.state, :status(none), Moment.from_seconds(lit_at) + 5h)
  expect status[5..] == ["0 had no reading for the last 0:10, so its heatwork may be too low"]
}

// How a shelf's readings end. The two that are `maybe` have a range that starts at nothing.
type Ending =
  | unheard
  | unfired
  | maybe_fired
  | hot
  | repeating
  | maybe_cooled
  | nearly_cooled
  | cooled
  | broken

type Tick = Int where 40 <= it <= 80  // of 10 seconds each

// Each reading's tick and tenths of a degree, if the last that's believed is at this tick.
fn Ending.readings(self, last: Int) -> List<(Int, Int)> {
  match self {
    :unheard => []
    :unfired => [(last, 200)]
    :maybe_fired => [(last, 9990)]
    :hot => [(last, 12_000)]
    :repeating => [(last - 12, 12_000), (last, 12_000)]
    :maybe_cooled => [(0, 10_500), (last, 10_000)]
    :nearly_cooled => [(0, 10_500), (6, 10_490), (last, 10_001)]
    :cooled => [(0, 10_500), (6, 10_490), (last, 10_000)]
    :broken => [(last, 12_000), (last + 1, -9990)]
  }
}

test "however a firing's readings end, just the shelves that may be short of heatwork are named" (
  shelves: [(Ending, Tick); 3],
  finished_at: Tick,
) {
  with_server(() => {
    light("spring", porcelain, "0=0 1=1 2=2")
    for shelf, (ending, last) in shelves {
      for (tick, tenths) in ending.readings(last) {
        expect send_at_tick("{shelf}", tick, tenths) == if tenths < 0 { "failed" } else { "ok" }
      }
    }

    finish_after(10s * finished_at)
    ends = shelves.map(((ending, last)) => if ending is :unheard { 0 } else { Int(last) })
    var expected = List<Text>()
    for shelf, (ending, _) in shelves {
      others = ends.max() else 0
      missed = (if ending is :cooled { others } else { max(others, finished_at) }) - ends[shelf]
      if ending is :broken or missed <= 12 { continue }
      time = "0:{(missed / 6).zero_pad(2)}"
      expected.push("{shelf} had no reading for the last {time}, so its heatwork may be too low")
    }

    expect lines_about(:silence, ask("status")) == expected and ask("favorite spring") == "ok"
    expect lines_about(:silence, ask("compare"))
      == expected + expected.map(it => "in the favorite, {it}")
  })
}
