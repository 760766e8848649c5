// Compares a firing with the favorite earlier one, shelf by shelf.
import ./comparison { Exclusion, exclusion, is_compared, pace }
import ./firing { Firing }
import ./heatwork { Heatwork, Mark }
import ./units { Name }

pub type Verdict = behind | level | ahead | unsure

pub fn verdict(own: Heatwork, favorite: Heatwork) -> Verdict {
  match (pace(own, favorite), pace(favorite, own)) {
    (:lags, _) => :behind
    (_, :lags) => :ahead
    (:keeps_pace, :keeps_pace) => :level
    else => :unsure
  }
}

// A verdict is only given if it's true of any two amounts in the ranges.
pub proof fn verdict_holds_whatever_the_gaps_hid(
  own: Heatwork,
  favorite: Heatwork,
  a: Int,
  b: Int,
) {
  require own.low <= a <= own.high and favorite.low <= b <= favorite.high
  claim verdict(own, favorite) is :unsure or verdict(own, favorite) == exact_verdict(a, b)
}

// It's only unsure if the worst case and the best have different verdicts.
pub proof fn unsure_only_if_a_gap_decides(own: Heatwork, favorite: Heatwork) {
  require own.low <= own.high and favorite.low <= favorite.high
  claim (verdict(own, favorite) is :unsure)
    == (exact_verdict(own.low, favorite.high) != exact_verdict(own.high, favorite.low))
}

spec fn exact_verdict(own: Int, favorite: Int) -> Verdict {
  if own * 10 < favorite * 9 { :behind } else if favorite * 10 < own * 9 { :ahead } else { :level }
}

// `own` and `favorite` are from the same time after each start, the latest that both have a mark
// for.
pub data Matched {
  periods: Size,
  own: Heatwork,
  favorite: Heatwork,
  own_total: Heatwork,
  favorite_total: Heatwork,
}

pub type Match =
  | excluded(Exclusion)
  | excluded_in_favorite(Exclusion)
  | not_in_favorite
  | too_early
  | matched(Matched)

pub fn match_shelf(
  firing: Firing,
  favorite: Firing,
  name: Name,
  marks: [Mark],
  favorite_marks: [Mark],
) -> Match {
  claim if result is :matched(_) {
    firing.shelf(name) is some(own)
      and own.probe.failure is none
      and not own.ends_stuck()
      and favorite.shelf(name) is some(earlier)
      and earlier.probe.failure is none
      and not earlier.ends_stuck()
  }

  // A shelf is matched unless one of these reasons is true, and then the first of them is given.
  claim firing.shelf(name) is some(own) and match result {
    :excluded(reason) => exclusion(firing, own) == reason
    :not_in_favorite => is_compared(firing, own) and favorite.shelf(name) is none
    :excluded_in_favorite(reason) => is_compared(firing, own)
      and favorite.shelf(name) is some(earlier)
      and exclusion(favorite, earlier) == reason
    :too_early | :matched(_) => is_compared(firing, own)
      and favorite.shelf(name) is some(earlier)
      and is_compared(favorite, earlier)
      and (result is :too_early) == (marks.is_empty() or favorite_marks.is_empty())
  }

  // The two are taken at the same time after each start, the latest that both have reached.
  claim if result is :matched(it) {
    it.periods == min(marks.size, favorite_marks.size)
      and it.own == marks[it.periods - 1].heatwork
      and it.favorite == favorite_marks[it.periods - 1].heatwork
      and it.own_total == firing.shelf(name)?.tally.heatwork
      and it.favorite_total == favorite.shelf(name)?.tally.heatwork
  }

  shelf = firing.shelf(name) else panic("the shelf is one of the firing's")
  if exclusion(firing, shelf) is some(reason) { return :excluded(reason) }
  counterpart = favorite.shelf(name) else return :not_in_favorite
  if exclusion(favorite, counterpart) is some(reason) { return :excluded_in_favorite(reason) }
  periods = min(marks.size, favorite_marks.size)
  if periods == 0 { return :too_early }
  :matched(Matched {
    periods,
    own: marks[periods - 1].heatwork,
    favorite: favorite_marks[periods - 1].heatwork,
    own_total: shelf.tally.heatwork,
    favorite_total: counterpart.tally.heatwork,
  })
}

test "a firing is level with the favorite until either is 10% short of the other" {
  favorite = Heatwork { low: 900, high: 900 }
  ranges = [(809, 809), (810, 810), (1000, 1000), (1001, 1001), (809, 900), (900, 1001)]
  verdicts = ranges.map(((low, high)) => verdict(Heatwork { low, high }, favorite))
  expect verdicts == [:behind, :level, :level, :ahead, :unsure, :unsure]
}
