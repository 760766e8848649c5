// Divides a firing into stages, from the mean temperature of each five-minute period.
import ./heatwork { Mark }
import ./slope { Direction, lies_within_1_degree, Step }
import ./soak { is_in_soak }
import ./steady
import ./units { Degrees }

// A period is unclear if it shows no direction and isn't part of a hold, as when it's alone between
// two gaps. Of the first three, an earlier one wins a tie between shelves.
pub type Trend = climb | cooling | hold | unclear | gap

// It covers the periods from `first` up to, but not including, `end`.
pub data Stage { trend: Trend, first: Size, end: Size }

// However slowly a shelf drifts, the means in one hold are never further apart than this.
const widest_hold: Degrees = 30

// How many periods on each side are looked at to tell a climb from a cooling.
const reach = 2

// ## Stages

pub fn of_shelf(marks: [Mark]) -> List<Stage> {
  claim covers_each_once(result, marks.size)
  claim every stage in result { is_faithful(stage, trends(marks)) }

  // The periods with no temperature, and no others, are in gap stages.
  claim every at, mark in marks {
    (mark.mean is none) == any stage in result { stage.trend is :gap and stage.has(at) }
  }

  claim every stage in result {
    stage.end <= marks.size
      and every at in stage.first..stage.end { (stage.trend is :gap) == (marks[at].mean is none) }
  }

  claim every stage in result {
    if stage.trend is :hold { stays_within_30_degrees(marks, stage.first, stage.end) }
  }

  // Each period of a soak is in a hold, or comes right after one that it would make too wide.
  claim every at in 0..marks.size {
    if is_in_soak(marks, at) {
      any stage in result {
        stage.trend is :hold
          and stage.first <= at <= stage.end
          and (at < stage.end or not stays_within_30_degrees(marks, stage.first, at + 1))
      }
    }
  }

  claim if is_level(marks) {
    every stage in result { stage.trend is :hold | :unclear | :gap }
  }

  divide(trends(marks))
}

// In each period, the kiln does what most of the shelves that were seen do. Averaging their
// temperatures would show a false climb or cooling whenever one dropped out.
pub fn of_kiln(shelves: [List<Mark>]) -> List<Stage> {
  claim covers_each_once(result, shelves.map(marks => marks.size).max() else 0)

  // The kiln is in a gap just when no shelf has a temperature, so that time is never in a hold.
  claim every stage in result {
    every at in stage.first..stage.end {
      (stage.trend is not :gap)
        == any marks in shelves { at < marks.size and marks[at].mean is not none }
    }
  }

  // Each shelf votes for the stage that `of_shelf` has it in.
  claim every stage in result {
    every at in stage.first..stage.end {
      wins_vote(stage.trend, shelves.map(marks => trends(marks)), at)
    }
  }

  by_shelf = shelves.map(marks => trends(marks))
  periods = shelves.map(marks => marks.size).max() else 0
  divide(List.filled_by(periods, at => commonest(by_shelf, at)))
}

pub fn periods_in(stages: [Stage], trend: Trend) -> Int {
  stages.filter(stage => stage.trend == trend).sum(stage => stage.end - stage.first)
}

// The mean of the shelves that have a temperature in this period.
pub fn mean_at(shelves: [List<Mark>], at: Int) -> Degrees? {
  seen = shelves.filter_map(marks => marks.get(at)?.mean)
  if seen.is_empty() { none } else { seen.sum().div(seen.size, :half_even) }
}

fn commonest(by_shelf: [List<Trend>], at: Size) -> Trend {
  claim wins_vote(result, by_shelf, at)
  claim (result is not :gap) == any shelf in by_shelf { at < shelf.size and shelf[at] is not :gap }

  var winner: Trend = if votes(by_shelf, at, :unclear) > 0 { :unclear } else { :gap }, most = 0
  for trend in [Trend.climb, :cooling, :hold] {
    count = votes(by_shelf, at, trend)
    if count > most {
      winner = trend
      most = count
    }
  }

  winner
}

fn votes(by_shelf: [List<Trend>], at: Size, trend: Trend) -> Int {
  by_shelf.count(shelf => at < shelf.size and shelf[at] == trend)
}

// Joins neighbors that have the same trend.
fn divide(periods: [Trend]) -> List<Stage> {
  claim every stage in result { is_faithful(stage, periods) }
  claim covers_each_once(result, periods.size)

  var stages = List<Stage>(), first = 0
  for at, trend in periods {
    invariant 0 <= first <= at and (first == at or at < periods.size)
    invariant every it in first..at { periods[it] == periods[at] }
    invariant covers_each_once(stages, first)

    if periods.get(at + 1) != trend {
      stages.push(Stage { trend, first, end: at + 1 })
      first = at + 1
    }
  }

  stages
}

// ## Each period's trend

fn trends(marks: [Mark]) -> List<Trend> {
  claim result.size == marks.size
  claim every at, trend in result { (trend is :gap) == (marks[at].mean is none) }
  claim has_narrow_holds(result, marks)
  claim every at in 0..marks.size {
    if is_in_soak(marks, at) { is_held_within_limit(result, marks, at) }
  }

  claim if is_level(marks) { shows_no_slope(result) }

  soaking = soak.periods(marks)
  end_wide_holds(marks, find_trends(marks, soaking), soaking)
}

// Steady stretches that follow one another can add up to any distance. So the period that would
// make a hold too wide is a climb or a cooling, and so is any after it that's too late for a new
// hold, unless it's in a soak.
fn end_wide_holds(marks: [Mark], found: [Trend], soaking: [Bool]) -> List<Trend> {
  require found.size == marks.size and soaking.size == marks.size
  proved require has_same_gaps(found, marks)
  claim result.size == marks.size and has_same_gaps(result, marks)
  claim has_narrow_holds(result, marks)
  claim every at, trend in found {
    if soaking[at] and trend is :hold { is_held_within_limit(result, marks, at) }
  }

  claim if is_level(marks) and shows_no_slope(found) { shows_no_slope(result) }

  spec var began = 0
  var ended = List<Trend>(), turn: Trend = :unclear, coolest: Degrees = 0, warmest: Degrees = 0
  for at, trend in found {
    invariant ended.size == at and turn is not :hold and turn is not :gap
    invariant if is_level(marks) and shows_no_slope(found) {
      turn is :unclear and shows_no_slope(ended)
    }

    invariant if at > 0 and ended[at - 1] is :hold {
      0 <= began < at
        and (began == 0 or ended[began - 1] is not :hold)
        and every it in began..at { marks[it].mean is some(seen) and coolest <= seen <= warmest }
        and (any it in began..at { marks[it].mean == coolest })
        and (any it in began..at { marks[it].mean == warmest })
        and (every it in began..at { ended[it] is :hold })
        and warmest - coolest <= 30
    }

    if trend is not :hold {
      ended.push(trend)
      continue
    }

    mean = marks[at].mean else panic("a hold has no gap")
    is_new = ended.last() != :hold
    spec began = if is_new { at } else { began }
    coolest = if is_new { mean } else { min(coolest, mean) }
    warmest = if is_new { mean } else { max(warmest, mean) }
    if warmest - coolest > widest_hold {
      turn = if mean == warmest { :climb } else { :cooling }
      ended.push(turn)
    } else if is_new and not soaking[at] and not has_room_for_hold(marks[at..], found[at..]) {
      ended.push(turn)
    } else {
      ended.push(:hold)
    }
  }

  ended
}

fn has_room_for_hold(marks: [Mark], found: [Trend]) -> Bool {
  shortest = steady.shortest_hold
  found.first_items(shortest).count(it => it is :hold) == shortest
    and steady.spread(marks[..shortest]) is some(degrees)
    and degrees <= widest_hold
}

// Each period goes by the first of these rules that applies to it. Only `end_wide_holds` can
// overrule that.
fn find_trends(marks: [Mark], soaking: [Bool]) -> List<Trend> {
  require soaking.size == marks.size
  proved require every at, is_soaking in soaking {
    if is_soaking { marks[at].mean is not none }
  }

  claim result.size == marks.size
  claim every at, trend in result {
    if soaking[at] { trend is :hold }
  }

  claim every at, trend in result { (trend is :gap) == (marks[at].mean is none) }
  claim if is_level(marks) { shows_no_slope(result) }

  steps = slope.steps(marks)
  stretches = steady.stretches(marks, steps)
  holding = steady.holds(stretches, marks.size)
  sloping = steady.slopes(stretches, steps, soaking)
  List.filled_by(marks.size, at => {
    if marks[at].mean is none { return Trend.gap }
    if soaking[at] or holding[at] { return :hold }
    if sloping[at] is some(direction) { return trend_of(direction) }
    if steady.is_brief(marks, steps, at) { return :unclear }
    local_trend(marks, at, steps[at])
  })
}

table trend_of(direction: Direction) -> Trend {
  :up   => :climb
  :down => :cooling
}

// What a period's near neighbors say of it. At a peak they can tie, and then its slope decides.
fn local_trend(marks: [Mark], at: Size, step: Step?) -> Trend {
  require at < marks.size
  claim (result is :gap) == (marks[at].mean is none)

  here = marks[at].mean else return :gap
  earlier = furthest_seen(marks, at, -1) else here
  later = furthest_seen(marks, at, 1) else here
  if later == earlier { return step.map(it => trend_of(it.direction)) else :unclear }
  if later > earlier { :climb } else { :cooling }
}

// The temperature up to `reach` periods away in one direction, without crossing a gap.
fn furthest_seen(marks: [Mark], at: Size, direction: Int) -> Degrees? {
  var found: Degrees? = none
  for distance in 1..=reach {
    found = marks.get(at + direction * distance)?.mean else break
  }

  found
}

// ## For the prover

// There are 20 minutes or more, and all of the means lie within 1 degree.
spec fn is_level(marks: [Mark]) -> Bool { marks.size >= 4 and lies_within_1_degree(marks) }

spec fn shows_no_slope(periods: [Trend]) -> Bool {
  every trend in periods { trend is :hold | :unclear | :gap }
}

spec fn Stage.has(self, at: Int) -> Bool { @first <= at < @end }

// The stages run in order from the first period to the last, and each period is in just one.
spec fn covers_each_once(stages: [Stage], periods: Int) -> Bool {
  (every stage in stages { stage.first < stage.end <= periods })
    and (every at in 0..periods {
      any stage in stages { stage.has(at) }
    })
    and every later in 0..stages.size {
      every earlier in 0..later { stages[earlier].end <= stages[later].first }
    }
}

spec fn stays_within_30_degrees(marks: [Mark], first: Int, end: Int) -> Bool {
  0 <= first and end <= marks.size and every one in first..end {
    every other in first..end {
      marks[one].mean is some(a) and marks[other].mean is some(b) and a - b <= 30
    }
  }
}

// A tie goes to a climb, and then to cooling. A shelf that's unclear or in a gap has no vote.
spec fn wins_vote(trend: Trend, by_shelf: [List<Trend>], at: Int) -> Bool {
  climbing = shelves_in(by_shelf, at, :climb)
  cooling = shelves_in(by_shelf, at, :cooling)
  holding = shelves_in(by_shelf, at, :hold)
  match trend {
    :climb => climbing > 0 and climbing >= cooling and climbing >= holding
    :cooling => cooling > climbing and cooling >= holding
    :hold => holding > climbing and holding > cooling
    :unclear | :gap => climbing + cooling + holding == 0
  }
}

spec fn shelves_in(by_shelf: [List<Trend>], at: Int, trend: Trend) -> Int {
  by_shelf.count(shelf => 0 <= at < shelf.size and shelf[at] == trend)
}

spec fn has_same_gaps(periods: [Trend], marks: [Mark]) -> Bool {
  periods.size <= marks.size
    and every at, trend in periods { (trend is :gap) == (marks[at].mean is none) }
}

// Two periods of a hold are only over 30 degrees apart if something else comes between them.
spec fn has_narrow_holds(periods: [Trend], marks: [Mark]) -> Bool {
  periods.size <= marks.size and every later in 0..periods.size {
    every earlier in 0..later {
      if every at in earlier..later + 1 { periods[at] is :hold } {
        marks[earlier].mean is some(a) and marks[later].mean is some(b) and -30 <= a - b <= 30
      }
    }
  }
}

// The period is in a hold, or is over 30 degrees from one in the hold that it follows.
spec fn is_held_within_limit(periods: [Trend], marks: [Mark], at: Int) -> Bool {
  0 <= at < periods.size <= marks.size
    and (periods[at] is :hold or any earlier in 0..at {
      (every it in earlier..at { periods[it] is :hold })
        and marks[earlier].mean is some(a)
        and marks[at].mean is some(b)
        and (a - b > 30 or b - a > 30)
    })
}

spec fn is_faithful(stage: Stage, periods: [Trend]) -> Bool {
  stage.first < stage.end <= periods.size
    and (every at in stage.first..stage.end { periods[at] == stage.trend })
    and (stage.first == 0 or periods[stage.first - 1] != stage.trend)
    and (stage.end == periods.size or periods[stage.end] != stage.trend)
}
