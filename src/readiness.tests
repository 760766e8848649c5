import ./curve { PerHour }
import ./samples { exactly, range }

// It does 10 of work each second.
fn course(heatwork: Heatwork, target: Heatwork, at: Elapsed = 600) -> Course {
  Course { at, heatwork, rate: 0.01, target }
}

fn due(soonest: Int, latest: Int) -> Due { Due { soonest, latest } }

test "a shelf has reached its target from 100% through 110%" {
  found = [999, 1000, 1100, 1101].map(it => course(exactly(it), exactly(1000)).progress())
  expect found == [:short, :reached, :reached, :over]
}

test "a state has to be true of any two amounts in the ranges" {
  ranges = [(0, 899), (0, 900), (999, 5000), (1000, 5000), (1101, 5000)]
  found = ranges.map(((low, high)) => course(range(low, high), range(900, 1000)).progress())
  expect found == [:short, :unsure, :unsure, :reached, :over]
}

test "an exact time is rounded up" {
  expect course(exactly(0), exactly(600)).due() == due(11, 11)
  expect course(exactly(0), exactly(601)).due() == due(12, 12)
  expect course(exactly(0), exactly(300), at: 630).due() == due(11, 11)
  expect course(exactly(0), exactly(301), at: 630).due() == due(12, 12)
}

test "a range of times is rounded outward, and begins no sooner than the shelf's own minute" {
  expect course(range(0, 1), exactly(600)).due() == due(10, 11)
  expect course(exactly(0), range(600, 601)).due() == due(11, 12)
  expect course(range(0, 9000), exactly(1), at: 659).due() == due(10, 11)
}

test "no time is given for a shelf that's there, or might need over a day" {
  expect course(exactly(600), exactly(600)).due() is none
  expect course(range(0, 864_000), exactly(864_000)).due() == due(10, 1450)
  expect course(range(0, 864_000), exactly(864_001)).due() is none
  expect Course { ..course(exactly(0), exactly(1)), rate: 0 }.due() is none
}

test "a shelf is only over by some time if its low end would be" {
  expect not course(range(500, 9000), range(1, 1000)).is_over_by(11)
  expect course(range(501, 9000), range(1, 1000)).is_over_by(11)
}

test "a time that a shelf has already passed is judged by what it has now" {
  expect course(exactly(1101), exactly(1000)).is_over_by(5)
  expect not course(exactly(1100), exactly(1000)).is_over_by(5)
}

test "the kiln's time is the latest of each end" {
  wide = Readiness.counts(course(range(0, 1200), exactly(1800)))
  expect shut_off([wide]) == :if_held(due(11, 13))
  found = [600, 1200, 1800].map(it => shut_off([wide, :counts(course(exactly(0), exactly(it)))]))
  expect found == [:if_held(due(11, 13)), :if_held(due(12, 13)), :if_held(due(13, 13))]
}

// ## Against a plain version

type Small = Int where 0 <= it <= 3000
type Slow = Int where 0 <= it <= 4  // in work each second

// Each amount is exact unless it has a second end.
data Drawn { at: Small, rate: Slow, own: (Small, Small?), target: (Small, Small?) }

fn between(ends: (Small, Small?)) -> Heatwork {
  (one, other) = ends
  range(min(one, other else one), max(one, other else one))
}

fn Drawn.course(self) -> Course {
  Course { at: @at, heatwork: between(@own), rate: PerHour.units(@rate), target: between(@target) }
}

// Holds the shelf a minute at a time.
fn plain_due(it: Course) -> Due? {
  if it.heatwork.low >= it.target.high or it.rate == 0 { return none }
  var latest = 0, soonest = it.at / 60
  while it.heatwork.low + gain(it, latest) < it.target.high { latest += 1 }
  if it.heatwork.low == it.heatwork.high and it.target.low == it.target.high {
    return due(latest, latest)
  }

  while it.heatwork.high + gain(it, soonest + 1) <= it.target.low { soonest += 1 }
  due(soonest, latest)
}

fn gain(it: Course, minute: Int) -> Int {
  var work = 0
  for _ in it.at..60 * minute { work += it.rate.units }
  work
}

test "the times are those of holding each shelf a minute at a time" (drawn: [Drawn]) {
  courses = drawn.first_items(4).map(it => it.course())
  for it in courses { expect it.due() == plain_due(it) }

  found = shut_off([Readiness.no_target] + courses.map(it => Readiness.counts(it)))
  waiting = courses.filter(it => it.heatwork.low < it.target.high)
  dues = waiting.filter_map(it => plain_due(it))
  if courses.is_empty() or dues.size < waiting.size {
    expect found == :unknown
  } else if (dues.map(it => it.soonest).max(), dues.map(it => it.latest).max())
      is (some(soonest), some(latest)) {
    expect found == :if_held(due(soonest, latest))
    for it in courses {
      expect it.is_over_by(soonest)
        == (10 * (it.heatwork.low + gain(it, soonest)) > 11 * it.target.high)
    }
  } else {
    expect found == :now
  }
}
