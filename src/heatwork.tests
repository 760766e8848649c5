import ./samples { reading, straight_curve }

fn count(readings: [Reading]) -> (Tally, List<Mark>) {
  var tally = Tally(), marks = List<Mark>()
  for next in readings { marks.append(tally.add(straight_curve(), next)) }
  (tally, marks)
}

fn is_about(work: Work, units: F64) -> Bool { (F64(work) / 3_600_000.0 - units).abs() < 0.05 }

test "an hour at one temperature does that temperature's rate" {
  (tally, marks) = count(List.filled_by(61, minute => reading(minute, 1200)))
  expect tally.heatwork == Heatwork { low: 200 * 3_600_000, high: 200 * 3_600_000 }
  expect marks.size == 12 and marks.all(mark => mark.mean == 1200)
}

test "a climb does the area under the curve" {
  (tally, _) = count(List.filled_by(61, i => reading(2 * i, Celsius(900 + 4 * i))))

  // The last 70 minutes go from 0 to 140 units an hour.
  expect is_about(tally.heatwork.low, 70.0 * 70.0 / 60.0)
  expect tally.heatwork.high == tally.heatwork.low and tally.gap_seconds == 0
}

test "a gap gives a range, even between two equal readings" {
  (tally, marks) = count([reading(0, 1200), reading(60, 1200)])

  // The margin goes from 10 degrees to 160 and back, so on average it's 85.
  expect is_about(tally.heatwork.low, 115.0) and is_about(tally.heatwork.high, 285.0)
  expect tally.gap_seconds == 3600
  expect marks.size == 12 and marks.all(mark => mark.mean is none)
}

test "a gap begins just past two minutes" {
  seconds = each(120, 121)
  (tally, _) = count([reading(0, 1200), Reading { at: Elapsed(seconds), temperature: 1200 }])
  expect (tally.heatwork.low < tally.heatwork.high) == (seconds == 121)
}

test "only the periods that a gap touches lose their temperature" {
  (_, marks) = count([0, 2, 4, 5, 9, 11, 13, 15, 17, 19, 22, 24, 25].map(it => reading(it, 1100)))
  expect marks.map(mark => mark.mean is none) == [false, true, false, true, true]
}

test "a probe that starts late costs nothing in a cold kiln, and gives a range in a hot one" {
  (cold, _) = count([reading(120, 25)])
  expect cold.heatwork == Heatwork {}

  (hot, _) = count([reading(120, 1200)])
  expect hot.heatwork.low == 0 and hot.heatwork.high > 400 * 3_600_000
}

type Change = Int where -5 <= it <= 5
type Minute { degrees: Change, is_lost: Bool }

test "the range covers what would have been counted had no reading been lost" (minutes: [Minute]) {
  var temperature = 1200, sent: List<Reading> = [reading(0, 1200)], heard = copy sent
  for index, minute in minutes.first_items(100) {
    temperature += minute.degrees
    sent.push(reading(2 * (index + 1), Celsius(temperature)))
    if not minute.is_lost { heard.push(sent[index + 1]) }
  }

  (range, _) = count(heard)
  (exact, _) = count(sent.filter(it => it.at <= range.counted_to()))
  expect range.heatwork.low <= exact.heatwork.low <= range.heatwork.high
}
