// Divides a firing into stages, from the mean temperature of each five-minute period.
import ./heatwork { Mark }
import ./units { Degrees }

// A period is unclear if it shows no direction and isn't part of a hold, as when it's alone between
// two gaps. Of the first three, an earlier one wins a tie between shelves.
pub type Trend = climb | cooling | hold | unclear | gap

// It covers the periods from `first` up to, but not including, `end`.
pub data Stage { trend: Trend, first: Size, end: Size }

// A hold is at least `periods` in a row that all lie within `spread`.
table Steadiness | periods: Int | spread: Degrees {
  tight          | 4            | 5
  stoked         | 12           | 15  // A wood kiln rises and falls with each stoking.
}

// How many periods on each side are looked at to tell a climb from a cooling.
const reach = 2

pub fn of_shelf(marks: [Mark]) -> List<Stage> {
  claim every stage in result {
    stage.end <= marks.size
      and every at in stage.first..stage.end { (stage.trend is :gap) == (marks[at].mean is none) }
  }

  claim every stage in result {
    if stage.trend is :hold { stays_within_30_degrees(marks, stage.first, stage.end) }
  }

  divide(trends(marks))
}

spec fn stays_within_30_degrees(marks: [Mark], first: Int, end: Int) -> Bool {
  0 <= first and end <= marks.size and every one in first..end {
    every other in first..end {
      marks[one].mean is some(a) and marks[other].mean is some(b) and a - b <= 30
    }
  }
}

// In each period, the kiln does what most of the shelves that were seen do. Averaging their
// temperatures would show a false climb or cooling whenever one dropped out.
pub fn of_kiln(shelves: [List<Mark>]) -> List<Stage> {
  claim every stage in result {
    every at in stage.first..stage.end {
      if stage.trend is :hold {
        any marks in shelves { at < marks.size and marks[at].mean is not none }
      }
    }
  }

  by_shelf = shelves.map(marks => trends(marks))
  periods = shelves.map(marks => marks.size).max() else 0
  divide(List.filled_by(periods, at => commonest(by_shelf, at)))
}

pub fn periods_in(stages: [Stage], trend: Trend) -> Int {
  stages.filter(stage => stage.trend == trend).sum(stage => stage.end - stage.first)
}

fn commonest(by_shelf: [List<Trend>], at: Size) -> Trend {
  claim if result is :hold {
    any shelf in by_shelf { at < shelf.size and shelf[at] is :hold }
  }

  var winner: Trend = if votes(by_shelf, at, :unclear) > 0 { :unclear } else { :gap }, most = 0
  for trend in [Trend.climb, :cooling, :hold] {
    count = votes(by_shelf, at, trend)
    if count > most {
      winner = trend
      most = count
    }
  }

  winner
}

fn votes(by_shelf: [List<Trend>], at: Size, trend: Trend) -> Int {
  by_shelf.count(shelf => at < shelf.size and shelf[at] == trend)
}

fn trends(marks: [Mark]) -> List<Trend> {
  claim result.size == marks.size
  claim every at, trend in result { (trend is :gap) == (marks[at].mean is none) }

  List.filled_by(marks.size, at => trend_at(marks, at))
}

fn trend_at(marks: [Mark], at: Size) -> Trend {
  require at < marks.size
  claim (result is :gap) == (marks[at].mean is none)

  here = marks[at].mean else return :gap
  if Steadiness.all.any(rule => is_in_hold(marks, at, rule)) { return :hold }
  earlier = furthest_seen(marks, at, -1) else here
  later = furthest_seen(marks, at, 1) else here
  if later > earlier { :climb } else if later < earlier { :cooling } else { :unclear }
}

fn is_in_hold(marks: [Mark], at: Size, rule: Steadiness) -> Bool {
  for first in max(at + 1 - rule.periods, 0)..min(at, marks.size - rule.periods) + 1 {
    if spread(marks[first..first + rule.periods]) is some(degrees) and degrees <= rule.spread {
      return true
    }
  }

  false
}

// From the coolest period to the warmest, or none if any of them was in a gap.
fn spread(marks: [Mark]) -> Degrees? {
  var coolest = try marks.first()?.mean, warmest = coolest
  for mark in marks {
    mean = try mark.mean
    coolest = min(coolest, mean)
    warmest = max(warmest, mean)
  }

  warmest - coolest
}

// The temperature up to `reach` periods away in one direction, without crossing a gap.
fn furthest_seen(marks: [Mark], at: Size, direction: Int) -> Degrees? {
  var found: Degrees? = none
  for distance in 1..=reach {
    found = marks.get(at + direction * distance)?.mean else break
  }

  found
}

// Joins neighbors that have the same trend.
fn divide(periods: [Trend]) -> List<Stage> {
  claim every stage in result { is_faithful(stage, periods) }

  var stages = List<Stage>(), first = 0
  for at, trend in periods {
    if periods.get(at + 1) != trend {
      stages.push(Stage { trend, first, end: at + 1 })
      first = at + 1
    }
  }

  stages
}

spec fn is_faithful(stage: Stage, periods: [Trend]) -> Bool {
  stage.end <= periods.size and every at in stage.first..stage.end { periods[at] == stage.trend }
}
