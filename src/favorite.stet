// Compares a firing with the favorite earlier one, shelf by shelf.
import ./comparison { Exclusion, exclusion, pace }
import ./firing { Firing }
import ./heatwork { Heatwork, Mark }
import ./units { Name }

pub type Verdict = behind | level | ahead | unsure

pub fn verdict(own: Heatwork, favorite: Heatwork) -> Verdict {
  match (pace(own, favorite), pace(favorite, own)) {
    (:lags, _) => :behind
    (_, :lags) => :ahead
    (:keeps_pace, :keeps_pace) => :level
    else => :unsure
  }
}

// `own` and `favorite` are from the same time after each start, the latest that both have a mark
// for.
pub data Matched {
  periods: Size,
  own: Heatwork,
  favorite: Heatwork,
  own_total: Heatwork,
  favorite_total: Heatwork,
}

pub type Match =
  | excluded(Exclusion)
  | excluded_in_favorite(Exclusion)
  | not_in_favorite
  | too_early
  | matched(Matched)

pub fn match_shelf(
  firing: Firing,
  favorite: Firing,
  name: Name,
  marks: [Mark],
  favorite_marks: [Mark],
) -> Match {
  claim if result is :matched(_) {
    firing.shelf(name) is some(own)
      and own.probe.failure is none
      and favorite.shelf(name) is some(earlier)
      and earlier.probe.failure is none
  }

  shelf = firing.shelf(name) else panic("the shelf is one of the firing's")
  if exclusion(firing, shelf) is some(reason) { return :excluded(reason) }
  counterpart = favorite.shelf(name) else return :not_in_favorite
  if exclusion(favorite, counterpart) is some(reason) { return :excluded_in_favorite(reason) }
  periods = min(marks.size, favorite_marks.size)
  if periods == 0 { return :too_early }
  :matched(Matched {
    periods,
    own: marks[periods - 1].heatwork,
    favorite: favorite_marks[periods - 1].heatwork,
    own_total: shelf.tally.heatwork,
    favorite_total: counterpart.tally.heatwork,
  })
}

test "a firing is level with the favorite until either is 10% short of the other" {
  favorite = Heatwork { low: 900, high: 900 }
  ranges = [(809, 809), (810, 810), (1000, 1000), (1001, 1001), (809, 900), (900, 1001)]
  verdicts = ranges.map(((low, high)) => verdict(Heatwork { low, high }, favorite))
  expect verdicts == [:behind, :level, :level, :ahead, :unsure, :unsure]
}
