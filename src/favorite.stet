// Compares a firing with the favorite earlier one, shelf by shelf.
import ./comparison { Exclusion, exclusion, is_compared, pace }
import ./firing { Firing }
import ./heatwork { Heatwork, Mark }
import ./spoilage { is_spoiled }

pub type Verdict = behind | level | ahead | unsure

pub fn verdict(own: Heatwork, favorite: Heatwork) -> Verdict {
  match (pace(own, favorite), pace(favorite, own)) {
    (:lags, _) => :behind
    (_, :lags) => :ahead
    (:keeps_pace, :keeps_pace) => :level
    else => :unsure
  }
}

// A verdict is only given if it's true of any two amounts in the ranges.
pub proof fn verdict_holds_whatever_the_gaps_hid(
  own: Heatwork,
  favorite: Heatwork,
  a: Int,
  b: Int,
) {
  require own.low <= a <= own.high and favorite.low <= b <= favorite.high
  claim verdict(own, favorite) is :unsure or verdict(own, favorite) == exact_verdict(a, b)
}

// It's only unsure if the worst case and the best have different verdicts.
pub proof fn unsure_only_if_a_gap_decides(own: Heatwork, favorite: Heatwork) {
  require own.low <= own.high and favorite.low <= favorite.high
  claim (verdict(own, favorite) is :unsure)
    == (exact_verdict(own.low, favorite.high) != exact_verdict(own.high, favorite.low))
}

spec fn exact_verdict(own: Int, favorite: Int) -> Verdict {
  if own * 10 < favorite * 9 { :behind } else if favorite * 10 < own * 9 { :ahead } else { :level }
}

// `own` and `favorite` are from the same time after each start, the latest that both have a mark
// for.
pub data Matched {
  periods: Size,
  own: Heatwork,
  favorite: Heatwork,
  own_total: Heatwork,
  favorite_total: Heatwork,
}

pub type Match =
  | excluded(Exclusion)
  | excluded_in_favorite(Exclusion)
  | not_in_favorite
  | too_early
  | matched(Matched)

// Each firing's marks have a list for each of its shelves.
pub fn match_shelf(
  firing: Firing,
  favorite: Firing,
  index: Size,
  marks: [List<Mark>],
  favorite_marks: [List<Mark>],
) -> Match {
  require index < firing.shelves.size and marks.size == firing.shelves.size
  require favorite_marks.size == favorite.shelves.size
  spec own = firing.shelves[index]
  spec found = favorite.shelves.find_where(it => it.name == own.name)

  // No verdict rests on a failed probe or a spoiled shelf, in either firing.
  claim if result is :matched(_) {
    own.probe.failure is none
      and not own.ends_stuck()
      and not is_spoiled(firing, marks, index)
      and found is some(earlier)
      and favorite.shelves[earlier].probe.failure is none
      and not favorite.shelves[earlier].ends_stuck()
      and not is_spoiled(favorite, favorite_marks, earlier)
  }

  // A shelf is matched unless one of these reasons is true, and then the first of them is given.
  claim match result {
    :excluded(reason) => exclusion(firing, marks, index) == reason
    :not_in_favorite => is_compared(firing, marks, index) and found is none
    :excluded_in_favorite(reason) => is_compared(firing, marks, index)
      and found is some(earlier)
      and exclusion(favorite, favorite_marks, earlier) == reason
    :too_early | :matched(_) => is_compared(firing, marks, index)
      and found is some(earlier)
      and is_compared(favorite, favorite_marks, earlier)
      and (result is :too_early) == (marks[index].is_empty() or favorite_marks[earlier].is_empty())
  }

  // The two are taken at the same time after each start, the latest that both have reached.
  claim if result is :matched(it) {
    found is some(earlier)
      and it.periods == min(marks[index].size, favorite_marks[earlier].size)
      and it.own == marks[index][it.periods - 1].heatwork
      and it.favorite == favorite_marks[earlier][it.periods - 1].heatwork
      and it.own_total == own.tally.heatwork
      and it.favorite_total == favorite.shelves[earlier].tally.heatwork
  }

  shelf = firing.shelves[index]
  if exclusion(firing, marks, index) is some(reason) { return :excluded(reason) }
  counterpart =
    favorite.shelves.find_where(it => it.name == shelf.name) else return :not_in_favorite
  if exclusion(favorite, favorite_marks, counterpart) is some(reason) {
    return :excluded_in_favorite(reason)
  }

  periods = min(marks[index].size, favorite_marks[counterpart].size)
  if periods == 0 { return :too_early }
  :matched(Matched {
    periods,
    own: marks[index][periods - 1].heatwork,
    favorite: favorite_marks[counterpart][periods - 1].heatwork,
    own_total: shelf.tally.heatwork,
    favorite_total: favorite.shelves[counterpart].tally.heatwork,
  })
}

test "a firing is level with the favorite until either is 10% short of the other" {
  favorite = Heatwork { low: 900, high: 900 }
  ranges = [(809, 809), (810, 810), (1000, 1000), (1001, 1001), (809, 900), (900, 1001)]
  verdicts = ranges.map(((low, high)) => verdict(Heatwork { low, high }, favorite))
  expect verdicts == [:behind, :level, :level, :ahead, :unsure, :unsure]
}
