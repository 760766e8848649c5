// Compares heatwork between the shelves of a firing.
import ./firing { Firing }
import ./heatwork { Heatwork, Mark }
import ./shelf { Shelf }
import ./spoilage { is_spoiled }

// Heatwork is behind if it's less than this percentage of what it's compared with.
const lag_percent = 90

// A shelf that's this many seconds short of the furthest isn't waited for. It's longer than a
// working probe's repeats are held back.
const silent_after = 20 * 60

// It's unsure when the answer depends on what happened in a gap.
pub type Pace = lags | keeps_pace | unsure

pub fn pace(own: Heatwork, rival: Heatwork) -> Pace {
  claim (result is :lags) == (own.high * 10 < rival.low * 9)
  claim if result is not :lags { (result is :keeps_pace) == (own.low * 10 >= rival.high * 9) }

  if i128(own.high) * 100 < i128(rival.low) * lag_percent { return :lags }
  if i128(own.low) * 100 >= i128(rival.high) * lag_percent { :keeps_pace } else { :unsure }
}

// A verdict is only given if it's true of any two amounts in the ranges.
pub proof fn pace_holds_whatever_the_gaps_hid(own: Heatwork, rival: Heatwork, a: Int, b: Int) {
  require own.low <= a <= own.high and rival.low <= b <= rival.high
  claim if pace(own, rival) is :lags { a * 10 < b * 9 }
  claim if pace(own, rival) is :keeps_pace { a * 10 >= b * 9 }
}

// It's only unsure if the ranges have two amounts that lag, and two that keep pace.
pub proof fn unsure_only_if_a_gap_decides(own: Heatwork, rival: Heatwork) {
  require own.low <= own.high and rival.low <= rival.high
  claim if pace(own, rival) is :unsure {
    own.low * 10 < rival.high * 9
      and own.high * 10 >= rival.low * 9
      and (own.low < own.high or rival.low < rival.high)
  }
}

pub type Exclusion = failed | spoiled | silent

// `marks` has a list for each of the firing's shelves.
pub fn exclusion(firing: Firing, marks: [List<Mark>], index: Size) -> Exclusion? {
  require index < firing.shelves.size and marks.size == firing.shelves.size
  claim (result == :failed) == is_set_aside(firing.shelves[index])
  claim if result != :failed { (result == :spoiled) == is_spoiled(firing, marks, index) }
  claim (result is none) == is_compared(firing, marks, index)

  shelf = firing.shelves[index]
  if shelf.has_failed() or shelf.ends_stuck() { return :failed }
  if is_spoiled(firing, marks, index) { return :spoiled }
  if firing.length() - shelf.tally.counted_to() > silent_after { :silent } else { none }
}

// Its probe has failed, or the spare hasn't yet added anything to a stuck stretch.
spec fn is_set_aside(shelf: Shelf) -> Bool { shelf.probe.failure is not none or shelf.ends_stuck() }

// Its probe works, it isn't spoiled, and no shelf's trusted readings go on for over 20 minutes
// after its own.
pub spec fn is_compared(firing: Firing, marks: [List<Mark>], index: Size) -> Bool {
  require index < firing.shelves.size and marks.size == firing.shelves.size

  shelf = firing.shelves[index]
  not is_set_aside(shelf)
    and not is_spoiled(firing, marks, index)
    and every other in firing.shelves {
      (other.tally.latest?.at else 0) <= (shelf.tally.latest?.at else 0) + 20 * 60
    }
}

pub type Standing =
  | excluded(Exclusion)
  | too_early                                 // Some shelf hasn't reached its first mark.
  | alone(Heatwork)                           // No other shelf is left to compare it with.
  | compared(own: Heatwork, rival: Heatwork)  // The rival is the best of the other shelves.

// `standings` has one for each shelf, all taken at the end of the same number of `periods`.
pub data Comparison { periods: Size, standings: List<Standing> }

// `marks` has a list for each of the firing's shelves.
pub fn between_shelves(firing: Firing, marks: [List<Mark>]) -> Comparison {
  require marks.size == firing.shelves.size
  claim result.standings.size == marks.size
  claim every index, standing in result.standings {
    (standing is :excluded(:failed)) == is_set_aside(firing.shelves[index])
  }

  claim every index, standing in result.standings {
    (standing is not :excluded(_)) == is_compared(firing, marks, index)
  }

  // No verdict rests on a shelf that's spoiled, or whose last word was a stuck probe's.
  claim every index, standing in result.standings {
    if is_spoiled(firing, marks, index) or firing.shelves[index].ends_stuck() {
      standing is :excluded(_)
    }
  }

  // The moment is the latest that every shelf in the comparison has a mark for.
  claim every index, standing in result.standings {
    if standing is not :excluded(_) {
      result.periods <= marks[index].size
        and (standing is :too_early) == (result.periods == 0)
        and any other, it in result.standings {
          it is not :excluded(_) and marks[other].size == result.periods
        }
    }
  }

  // A shelf is only alone if all of the others are left out.
  claim every index, standing in result.standings {
    if standing is :alone(own) {
      own == marks[index][result.periods - 1].heatwork
        and every other, it in result.standings { other == index or it is :excluded(_) }
    }
  }

  // A shelf is measured against just the other shelves that are compared, at the same moment.
  claim every index, standing in result.standings {
    if standing is :compared(own, rival) {
      own == marks[index][result.periods - 1].heatwork
        and is_best_of_others(rival, result.standings, index)
    }
  }

  // A shelf lags just when some working shelf is ahead of it whatever the gaps hid.
  claim every index, standing in result.standings {
    if standing is :compared(own, rival) {
      (pace(own, rival) is :lags) == any other in 0..marks.size {
        other != index
          and is_compared(firing, marks, other)
          and own.high * 10 < marks[other][result.periods - 1].heatwork.low * 9
      }
    }
  }

  exclusions = List.filled_by(marks.size, index => exclusion(firing, marks, index))
  periods = common_periods(exclusions, marks)
  entries = List.filled_by(marks.size, index => entry(exclusions[index], marks[index], periods))
  Comparison { periods, standings: List.filled_by(entries.size, index => standing(entries, index)) }
}

fn Standing.own(self) -> Heatwork? {
  match self {
    :alone(own) | :compared(own, _) => own
    :excluded(_) | :too_early => none
  }
}

// Each end of `rival` is the highest that any of the other shelves has.
spec fn is_best_of_others(rival: Heatwork, standings: [Standing], index: Int) -> Bool {
  (any other, it in standings { other != index and it.own()?.low == rival.low })
    and (any other, it in standings { other != index and it.own()?.high == rival.high })
    and every other, it in standings {
      if other != index and it.own() is some(theirs) { rival.has_reached(theirs) }
    }
}

// The number of marks that every shelf in the comparison has.
fn common_periods(exclusions: [Exclusion?], marks: [List<Mark>]) -> Size {
  require exclusions.size == marks.size
  claim every index, reason in exclusions {
    if reason is none {
      result <= marks[index].size
        and any other, it in exclusions { it is none and marks[other].size == result }
    }
  }

  var sizes = List<Size>()
  for index, reason in exclusions {
    invariant every earlier in 0..index {
      if exclusions[earlier] is none { sizes.has(marks[earlier].size) }
    }

    invariant every size in sizes {
      any other, it in exclusions { it is none and marks[other].size == size }
    }

    if reason is none { sizes.push(marks[index].size) }
  }

  sizes.min() else 0
}

// How a shelf stands before the others are looked at.
fn entry(excluded: Exclusion?, marks: [Mark], periods: Size) -> Standing {
  if excluded is some(reason) { return :excluded(reason) }
  if periods == 0 { :too_early } else { :alone(marks[periods - 1].heatwork) }
}

fn standing(entries: [Standing], index: Size) -> Standing {
  require index < entries.size and entries[index] is not :compared(_, _)
  claim result.own() == entries[index].own()
  claim result is :compared(_, _) or result == entries[index]
  claim if result is :alone(_) {
    every other, it in entries { other == index or it.own() is none }
  }

  claim if result is :compared(_, rival) { is_best_of_others(rival, entries, index) }

  own = entries[index].own() else return entries[index]
  rival = best_of_others(entries, index) else return :alone(own)
  :compared(own, rival)
}

fn best_of_others(entries: [Standing], index: Size) -> Heatwork? {
  claim if result is some(rival) { is_best_of_others(rival, entries, index) }
  claim if result is none {
    every other, it in entries { other == index or it.own() is none }
  }

  var best: Heatwork? = none
  for other, it in entries {
    invariant if best is some(rival) {
      is_best_of_others(rival, entries[..other], index)
    } else {
      every earlier in 0..other { earlier == index or entries[earlier].own() is none }
    }

    if other == index { continue }
    heatwork = it.own() else continue
    so_far = best else heatwork
    best = Heatwork { low: max(so_far.low, heatwork.low), high: max(so_far.high, heatwork.high) }
  }

  best
}
