import ./firing { Placement }
import ./history { History }
import ./samples { exactly, range, straight_curve }
import ./units { Degrees, Elapsed, Name }

expect pace(exactly(899), exactly(1000)) == :lags
expect pace(exactly(900), exactly(1000)) == :keeps_pace
expect pace(exactly(0), exactly(0)) == :keeps_pace
expect pace(range(500, 899), range(1000, 2000)) == :lags
expect pace(range(500, 900), exactly(1000)) == :unsure
expect pace(exactly(1000), range(900, 1200)) == :unsure

data Trace { degrees: Int, minutes: Int, then_fails: Bool = false }

// Each shelf stays at one temperature, give or take a hundredth.
fn compare(traces: [Trace]) -> (Int, Text) {
  names = List.filled_by(traces.size, index => Name("{index}"))
  placements = names.map(name => Placement { shelf: name, probe: name })
  var firing = Firing(Moment.epoch(), straight_curve(), placements), marks = List<List<Mark>>()
  var history = History()
  for index, it in traces {
    var earned = List<Mark>()
    for minute in 0..it.minutes + 1 {
      degrees = Degrees(it.degrees) + Degrees.units(minute % 2)
      earned.extend(firing.record(edit history, names[index], Elapsed(60 * minute), degrees).marks)
    }

    if it.then_fails {
      _ = firing.record(edit history, names[index], Elapsed(60 * it.minutes + 1), -999)
    }

    marks.push(earned)
  }

  comparison = between_shelves(firing, marks)
  words = comparison.standings.map(it => match it {
    :excluded(reason) => reason.name
    :too_early => "too_early"
    :alone(_) => "alone"
    :compared(own, rival) => pace(own, rival).name
  })

  (comparison.periods, words.join(" "))
}

const warm = Trace { degrees: 1200, minutes: 60 }

test "a cooler shelf lags" {
  expect compare([warm, Trace { ..warm, degrees: 1185 }, Trace { ..warm, degrees: 1175 }])
    == (12, "keeps_pace keeps_pace lags")
}

test "a shelf whose readings are only late doesn't lag" {
  expect compare([warm, Trace { ..warm, minutes: 40 }]) == (8, "keeps_pace keeps_pace")
}

test "a shelf that has gone silent doesn't hold up the others" {
  expect compare([warm, warm, Trace { ..warm, minutes: 39 }])
    == (12, "keeps_pace keeps_pace silent")
}

test "a failed probe neither makes the others lag nor holds them up" {
  broken = Trace { degrees: 1500, minutes: each(3, 50, 60), then_fails: true }
  expect compare([broken, warm, warm]) == (12, "failed keeps_pace keeps_pace")
  expect compare([broken, warm]) == (12, "failed alone")
  expect compare([broken]) == (0, "failed")
}

test "there's nothing to compare before the first mark" {
  expect compare([Trace { ..warm, minutes: 4 }, Trace { ..warm, minutes: 9 }])
    == (0, "too_early too_early")
}
