import ./heatwork { Mark, period }
import ./samples { straight_curve }
import ./units { Celsius }

type Index = Int where 0 <= it <= 1
type Seconds = Int where -30 <= it <= 400
type Change = Int where -60 <= it <= 60
type Event = reading(Index, Seconds, Change) | repeats(Index) | spare(Index)

type Run {
  firing: Firing,
  history: History = History(),
  marks: List<Mark> = [],
  clock: Int = 0,
  temperatures: [Int; 2] = [1200; 2],
}

fn Run.keep(edit self, earned: NewMarks) {
  if earned.shelf != "0" { return }
  expect earned.first == @marks.size
  @marks.extend(earned.marks)
}

fn Run.send(edit self, shelf: Index, seconds: Int) {
  @clock = max(@clock + seconds, 0)
  probe = @firing.shelves[shelf].probe.name
  earned = @firing.record(
    edit @history,
    probe,
    Elapsed(@clock),
    Degrees(@temperatures[shelf]),
  ) catch answer {
    expect answer is :old | :failed
    return
  }

  for it in earned.readings { expect @history.ends(shelf, it.at, it.at) == (it, it) }
  @keep(earned)
}

test "whatever the probes do, marks come in order and heatwork only grows" (events: [Event]) {
  placements = [Placement { shelf: "0", probe: "a" }, Placement { shelf: "1", probe: "b" }]
  var run = Run { firing: Firing(Moment.epoch(), straight_curve(), placements) }
  for number, event in events {
    before = copy run.firing
    match event {
      :reading(shelf, seconds, change) => {
        run.temperatures[shelf] += change
        run.send(shelf, seconds)
      }
      :repeats(shelf) => {
        for _ in 0..5 { run.send(shelf, 100) }
      }
      :spare(shelf) => run.firing.replace_probe(edit run.history, Placement {
        shelf: Name("{shelf}"),
        probe: Name("s{number}"),
      })
    }

    expect run.firing.has_reached(before)
    expect before.failures().all(failure => run.firing.failures().has(failure))
  }

  for earned in run.firing.finish(Moment.epoch()) { run.keep(earned) }
  expect run.marks.size == run.firing.shelves[0].tally.counted_to() / period
  for i in 1..run.marks.size {
    expect run.marks[i].heatwork.has_reached(run.marks[i - 1].heatwork)
  }
}

test "a firing that has lost heatwork or a shelf hasn't reached its earlier self" {
  earlier = Firing(Moment.epoch(), straight_curve(), [Placement { shelf: "top", probe: "a" }])
  var later = copy earlier, history = History()
  _ = later.record(edit history, "a", 60, 1200)
  expect later.has_reached(earlier) and not earlier.has_reached(later)
  expect not Firing(Moment.epoch(), straight_curve(), []).has_reached(earlier)
}

test "a broken wire's reading fails the probe, even if it's the first" {
  var firing = Firing(Moment.epoch(), straight_curve(), [Placement { shelf: "top", probe: "a" }])
  var history = History()
  degrees = each<Degrees>(-999, -50.01, 1800.01, Degrees.units(Int.min_value()))
  expect firing.record(edit history, "a", 0, degrees).readings.is_empty()
  expect firing.failures() == [Failure { probe: "a", at: 0, fault: :impossible(degrees) }]
}
