import ./heatwork { Heatwork }

const unseen = -1

fn marks_of(means: [Int]) -> List<Mark> {
  means.map(it => Mark {
    heatwork: Heatwork {},
    mean: if it == unseen { none } else { Degrees(it) },
  })
}

fn outline(stages: [Stage]) -> Text {
  stages.map(it => "{it.trend.name} {it.end - it.first}").join(", ")
}

fn outline_of(means: [Int]) -> Text { outline(of_shelf(marks_of(means))) }

expect outline_of([]) == "" and outline_of([20]) == "unclear 1"

expect outline_of([1240, 1255, 1270, 1280, 1281, 1279, 1280, 1260, 1240])
  == "climb 3, hold 4, cooling 2"

test "a hold takes 20 minutes within 5 degrees" {
  expect outline_of([1280, 1282, 1284, 1285]) == "hold 4"
  expect outline_of([1280, 1282, 1284, 1286]) == "climb 4"
  expect outline_of([1280, 1281, 1282]) == "climb 3"
}

test "a slow climb isn't a hold" {
  expect outline_of(List.filled_by(60, at => 1000 + 2 * at)) == "climb 60"
}

test "an hour of stoking within 15 degrees is a hold" {
  expect outline_of(List.filled_by(12, at => 1280 + 15 * (at % 2))) == "hold 12"
  expect not outline_of(List.filled_by(12, at => 1280 + 16 * (at % 2))).contains("hold")
}

test "a gap splits a hold, and its two sides don't add up to one" {
  steady = List.filled(4, 1280)
  expect outline_of(steady + [unseen, unseen] + steady) == "hold 4, gap 2, hold 4"
  expect outline_of([1280, 1280, unseen, 1280, 1280]) == "unclear 2, gap 1, unclear 2"
}

test "a change across a gap gives neither side a direction" {
  expect outline_of([1000, 990, unseen, 1200, 1190]) == "cooling 2, gap 1, cooling 2"
}

// `count` means that begin at `from`, and change by `step` from each to the next.
fn line(from: Int, step: Int, count: Int) -> List<Int> {
  List.filled_by(count, at => from + step * at)
}

test "a slow cooling is a hold until it may have gone through more than 30 degrees" {
  expect outline_of(line(300, -1, 28)) == "hold 28"
  expect outline_of(line(300, -1, 29)) == "cooling 29"
}

test "the slow part of a climb or a cooling belongs to the rest of it, unless it's a soak" {
  expect outline_of(line(508, -1, 8) + line(500, -10, 10)) == "cooling 18"
  expect outline_of(line(500, -10, 10) + line(400, -1, 5)) == "cooling 15"
  expect outline_of(line(500, -10, 10) + line(400, -1, 8)) == "cooling 10, hold 8"
  expect outline_of(line(400, 10, 10) + line(500, 1, 5) + line(514, 10, 10)) == "climb 25"
  expect outline_of(line(400, 10, 10) + line(500, 1, 8) + line(517, 10, 10))
    == "climb 10, hold 8, climb 10"
}

test "a soak at the end of the readings is renamed if the shelf hasn't left it an hour later" {
  quick = line(400, 10, 10)
  expect outline_of(quick + line(500, 1, 28)) == "climb 21, hold 6, climb 11"
  expect outline_of(quick + line(500, 1, 29)) == "climb 39"
}

test "a gap doesn't turn the two halves of a slow cooling into holds" {
  expect outline_of(line(300, -1, 20) + [unseen] + line(279, -1, 20))
    == "cooling 20, gap 1, cooling 20"
}

test "a short slope between two holds isn't shared out between them" {
  expect outline_of(line(1200, 0, 12) + line(1203, 3, 9) + line(1230, 0, 12))
    == "hold 16, climb 1, hold 16"
}

test "a sharp peak isn't a hold" {
  step = each(1, 3, 5)
  up = line(1200, step, 40)
  expect outline_of(up + up.reversed()) == "climb 40, cooling 40"
}

test "a gentle peak is a soak" {
  up = line(1200, 2, 40)
  expect outline_of(up + up.reversed()) == "climb 37, hold 6, cooling 37"
}

test "the top of a peak isn't unclear" {
  expect outline_of(line(1200, 10, 6) + line(1240, -10, 5)) == "climb 5, cooling 6"
}

test "a slow climb that swings with the stoking is one climb" {
  expect outline_of(List.filled_by(80, at => 1200 + at / 2 + 8 * (at / 2 % 2))) == "climb 80"
}

test "a short hold that wavers is still a hold between two quick climbs" {
  expect outline_of(line(850, 10, 10) + [950, 951, 950, 952] + line(962, 10, 10))
    == "climb 10, hold 4, climb 10"
}

test "a drift that's too slow for a cooling is a new hold after each 30 degrees" {
  marks =
    List.filled_by(1300, at => Mark { heatwork: Heatwork {}, mean: 100 - Degrees.units(5 * at) })
  expected = "hold 601, cooling 1, hold 601, cooling 1, hold 96"
  expect outline(of_shelf(marks)) == expected and outline(of_kiln([marks])) == expected
  expect outline(of_shelf(marks[..605])) == "hold 601, cooling 4"
}

test "two level stretches are one hold only if they're within 30 degrees" {
  expect outline_of(line(1250, 0, 6) + line(1280, 0, 6)) == "hold 12"
  expect outline_of(line(1250, 0, 6) + line(1281, 0, 6)) == "hold 6, climb 1, hold 5"
}

test "the 30-degree limit takes one period from a soak, however little of it is left" {
  expect outline_of(line(1250, 0, 6) + line(1278, 0, 4) + line(1282, 0, 3))
    == "hold 10, climb 1, hold 2"
  expect outline_of(line(0, 0, 4) + line(26, 0, 2) + line(31, 0, 4)) == "hold 6, climb 1, hold 3"
}

test "the kiln follows most of its shelves, and has a gap only when they all do" {
  hot = marks_of([1290, 1290, 1290, 1290, unseen, unseen, unseen])
  cool = marks_of([1250, 1250, 1250, 1250, 1250, 1250, unseen])
  rising = marks_of([1100, 1110])
  expect outline(of_kiln([hot, cool, rising])) == "hold 6, gap 1"
  expect outline(of_kiln([cool, rising])) == "climb 2, hold 4, gap 1"
  expect of_kiln([[], []]).is_empty()
}

test "a shelf that's unclear has no vote, but keeps the kiln out of a gap" {
  level = marks_of([1280, 1280, 1280, 1280, unseen, unseen])
  patchy = marks_of([unseen, 1200, unseen, unseen, 1200, unseen])
  expect outline(of_kiln([patchy, patchy, level])) == "hold 4, unclear 1, gap 1"
}

type Mean = Int where unseen <= it <= 20

test "stages cover every period once, and a hold is never under 20 minutes" (means: [Mean]) {
  var covered = 0
  for stage in of_shelf(marks_of(means.map(it => Int(it)))) {
    expect stage.first == covered and stage.end > stage.first
    if stage.trend is :hold { expect stage.end - stage.first >= 4 }
    covered = stage.end
  }

  expect covered == means.size
}

test "the time in the stages is all of it, and a gap's is that with no temperature" (
  means: [Mean],
) {
  found = of_kiln([marks_of(means.map(it => Int(it)))])
  expect Trend.all.sum(trend => periods_in(found, trend)) == means.size
  expect periods_in(found, :gap) == means.count(it => it == unseen)
}

type Level = Int where 0 <= it <= 60
type Periods = Int where 1 <= it <= 6

test "after a wide hold, only the rest of a soak can be a short one" (levels: [(Level, Periods)]) {
  marks = marks_of(levels.flat_map(((level, periods)) => line(level, 0, periods)))
  soaking = soak.periods(marks)
  for stage in of_shelf(marks) {
    if stage.trend is :hold {
      expect stage.end - stage.first >= 4 or (soaking[stage.first - 1] and soaking[stage.first])
    }
  }
}

// ## Means between gaps

// In hundredths of a degree above 1250, or none for a period in a gap.
fn marks_above_1250(means: [Int?]) -> List<Mark> {
  means.map(mean => Mark {
    heatwork: Heatwork {},
    mean: mean.map(it => Degrees.units(125_000 + it)),
  })
}

test "a few means are part of a slope only if it goes right through them" {
  climb = line(1200, 2, 20) + [unseen]
  expect outline_of(climb + [1242, 1244, 1246]) == "climb 20, gap 1, climb 3"
  expect outline_of(climb + [1242, 1244, 1241]) == "climb 20, gap 1, unclear 3"
  expect outline_of(climb + [1242, 1241, unseen] + line(1250, 2, 20))
    == "climb 20, gap 1, unclear 2, gap 1, climb 20"
}

test "a few means beside a gap have a direction once they're over 5 degrees apart" {
  expect outline_of([unseen, 1280, 1282, 1285]) == "gap 1, unclear 3"
  expect outline_of([unseen, 1280, 1282, 1286]) == "gap 1, climb 3"
}

type Flicker = Int where 0 <= it <= 100

test "20 minutes or more of means within 1 degree never show a climb or a cooling" (
  first: [Flicker?; 4],
  rest: [Flicker?],
) {
  marks = marks_above_1250((first[..] + rest).map(mean => mean.map(it => Int(it))))
  expect of_shelf(marks).all(it => it.trend is :hold | :unclear | :gap)
}

type Waver = Int where 0 <= it <= 1000

// So little can't add up to a slope.
test "a few means beside a gap are unclear if they're within 5 degrees, and else go their way" (
  runs: [(Waver, Waver?, Waver?)],
) {
  seen = runs.map(((a, b, c)) => [some(a), b, c].filter_map(mean => mean.map(it => Int(it))))
  if seen.size < 2 { return }
  found = of_shelf(marks_above_1250(seen.map(run => run.map(it => some(it))).join([none])))
  expect found.filter(it => it.trend is not :gap).map(it => it.trend) == seen.map(run => {
    rise = run[run.size - 1] - run[0]
    is_level = every one in run { run.all(other => one - other <= 500) }
    if is_level or rise == 0 { Trend.unclear } else if rise > 0 { :climb } else { :cooling }
  })
}

type Gain = Int where 25 <= it <= 300  // in hundredths of a degree, each period

test "wherever its gaps are, a steady climb or cooling goes one way throughout" (
  is_up: Bool,
  gain: Gain,
  is_lost: [Bool; 12],
) {
  // The last two means are kept, since one alone at a slope's end shows no direction.
  size = 3100 / gain + 2
  means = List.filled_by(size, at => {
    if 0 < at < size - 2 and is_lost[at % 12] {
      none
    } else {
      some(at * if is_up { gain } else { -gain })
    }
  })

  way: Trend = if is_up { :climb } else { :cooling }
  expect of_shelf(marks_above_1250(means)).all(it => it.trend == way or it.trend is :gap)
}

// ## Whole schedules

// The means of a shelf that's read each minute, in tenths of a degree.
fn marks_from_minutes(tenths: [Int]) -> List<Mark> {
  List.filled_by((tenths.size - 1) / 5, at => Mark {
    heatwork: Heatwork {},
    mean: Degrees.units(tenths[5 * at..5 * at + 5].sum() + tenths[5 * at + 1..5 * at + 6].sum()),
  })
}

type TenthsPerHour = Int where 30 <= it <= 600
type Travel = Int where 301 <= it <= 600  // in tenths of a degree
type Minutes = Int where 0 <= it <= 240
type Rest = no_rest | level(Minutes) | stoked(Minutes)

// A steady climb or cooling, and what the shelf does when it gets there.
data Leg { is_up: Bool, pace: TenthsPerHour, travel: Travel, rest: Rest }

data Planned { trend: Trend, end_minute: Int }

type Schedule { tenths: List<Int> = [10_000], stages: List<Planned> = [], reached: Int = 10_000 }

fn Schedule.add(edit self, trend: Trend, minutes: Int, offset_at: fn(Int) -> Int) {
  for minute in 1..=minutes { @tenths.push(@reached + offset_at(minute)) }
  if @stages.last()?.trend == trend { _ = @stages.pop() }
  @stages.push(Planned { trend, end_minute: @tenths.size - 1 })
}

fn Schedule.slope(edit self, is_up: Bool, pace: Int, minutes: Int) {
  (sign, trend) = if is_up { (1, Trend.climb) } else { (-1, Trend.cooling) }
  @add(trend, minutes, minute => sign * pace * minute / 60)
  @reached += sign * pace * minutes / 60
}

fn Schedule.follow(edit self, leg: Leg) {
  @slope(leg.is_up, leg.pace, (60 * leg.travel).ceil_div(leg.pace))

  // The shortest holds are those that always take in enough whole periods.
  match leg.rest {
    :no_rest => {}
    :level(more) => @add(:hold, 25 + more, minute => minute % 2)
    :stoked(more) => @add(:hold, 65 + more, minute => 120 * (minute / 10 % 2) - 60)
  }
}

// Where a climb meets a cooling, the turn is a hold if it's gentle enough to be a soak.
fn Schedule.with_gentle_turns(self, soaking: [Bool]) -> List<Planned> {
  var planned = List<Planned>()
  for stage in @stages {
    if planned.last() is some(before) and before.trend is not :hold and stage.trend is not :hold {
      turn = before.end_minute
      if soaking[turn / 5 - 1..turn / 5 + 1].has(true) {
        planned.push(Planned { trend: :hold, end_minute: turn })
      }
    }

    planned.push(stage)
  }

  planned
}

fn Schedule.expect_found(self) {
  marks = marks_from_minutes(@tenths)
  found = of_shelf(marks)
  planned = @with_gentle_turns(soak.periods(marks))
  expect found.map(it => it.trend) == planned.map(it => it.trend)
  for index, stage in found {
    expect (5 * stage.end - planned[index].end_minute).abs() <= 60
  }
}

test "each steady climb, cooling and hold is one stage, to within an hour" (legs: [Leg]) {
  var schedule = Schedule {}
  for leg in legs.first_items(4) { schedule.follow(leg) }
  schedule.expect_found()
}

type BriskPace = Int where 300 <= it <= 3000  // in tenths of a degree an hour
type Drift = Int where -50 <= it <= 50        // in tenths of a degree, from start to end

// An hour and a half of a climb or cooling.
data Approach { is_up: Bool, pace: BriskPace }

// What its drift leaves of the 5 degrees can go to a swing, with a stoking every 20 minutes.
data Soak { more_minutes: Minutes, drift: Drift, is_stoked: Bool }

fn Schedule.approach(edit self, way: Approach) { @slope(way.is_up, way.pace, 90) }

fn Schedule.soak(edit self, kind: Soak) {
  minutes = 35 + kind.more_minutes
  swing = if kind.is_stoked { (50 - kind.drift.abs()) / 2 } else { 0 }
  @add(:hold, minutes, minute => kind.drift * minute / minutes + swing * (minute / 10 % 2 * 2 - 1))
  @reached += kind.drift
}

test "a soak is one hold, however it drifts or swings" (steps: [(Soak, Approach)], way: Approach) {
  var schedule = Schedule {}
  schedule.approach(way)
  for (kind, onward) in steps.first_items(3) {
    schedule.soak(kind)
    schedule.expect_found()
    schedule.approach(onward)
  }

  schedule.expect_found()
}

test "the stages beside a soak go the shelf's way" (way: Approach, kind: Soak, onward: Approach) {
  var schedule = Schedule {}
  schedule.approach(way)
  schedule.soak(kind)
  schedule.approach(onward)
  marks = marks_from_minutes(schedule.tenths)
  planned = schedule.stages.map(it => it.trend)

  // The readings can begin and end anywhere in the two approaches, so long as enough of the first
  // is seen for all of the steady stretch to be a soak.
  for early in 0..18 {
    for late in 0..18 {
      seen = marks[early..marks.size - late]
      if soak.periods(seen)[18 - early..marks.size - 18 - early].has(false) { continue }
      found = of_shelf(seen).map(it => it.trend)
      first = if found[0] is :hold { 1 } else { 0 }
      expect found == planned[first..] or found == planned[first..2]
    }
  }
}

test "the shortest stoked hold, and the shortest cooling after a peak, are both found" {
  var schedule = Schedule {}
  schedule.follow(Leg {
    is_up: false,
    pace: each(90, 139, 201),
    travel: each(301, 436),
    rest: :stoked(0),
  })

  schedule.follow(Leg { is_up: false, pace: 532, travel: 301, rest: :level(0) })
  schedule.follow(Leg { is_up: true, pace: 87, travel: each(497..505), rest: :no_rest })
  schedule.follow(Leg { is_up: false, pace: 565, travel: 301, rest: :no_rest })
  schedule.expect_found()
}
