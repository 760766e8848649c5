// A soak is a steady stretch that a shelf plainly arrives at and plainly leaves, so it needn't be
// level to be told from a slope.
import ./heatwork { Mark }
import ./slope { moves_after, moves_before, periods_per_hour }
import ./units { Degrees }

// A soak has at least `fewest_periods` that all lie within `widest`. The shelf is more than
// `least_move` away from it in the hour before, and again in the hour after.
const fewest_periods = 6
const widest: Degrees = 5
const least_move: Degrees = 20

// For each period, whether it's in a soak.
pub fn periods(marks: [Mark]) -> List<Bool> {
  var found = List.filled(marks.size, false)
  for first in 0..marks.size {
    end = longest_from(marks, first) else continue
    for at in first..end { found[at] = true }
  }

  found
}

// The end of the longest soak that begins with this period.
fn longest_from(marks: [Mark], first: Size) -> Size? {
  if not moves_before(marks, first, least_move) { return none }
  for last in reverse first + fewest_periods - 1..steady_end(marks, first) {
    is_too_new_to_tell = last + periods_per_hour >= marks.size
    if is_too_new_to_tell or moves_after(marks, last, least_move) { return last + 1 }
  }

  none
}

// The first period from `first` on that's in a gap, or that's too far from one of those before it.
fn steady_end(marks: [Mark], first: Size) -> Size {
  var coolest = marks[first].mean else return first, warmest = coolest
  for at in first..marks.size {
    mean = marks[at].mean else return at
    coolest = min(coolest, mean)
    warmest = max(warmest, mean)
    if warmest - coolest > widest { return at }
  }

  marks.size
}

// The rule as README.md gives it, for the periods from `first` up to, but not including, `end`.
pub spec fn is_soak(marks: [Mark], first: Int, end: Int) -> Bool {
  0 <= first
    and first + 6 <= end <= marks.size
    and lies_within_5_degrees(marks, first, end)
    and has_mean_far_from(marks, first - 12, first, first)
    and (end + 12 > marks.size or has_mean_far_from(marks, end, end + 12, end - 1))
}

pub spec fn is_in_soak(marks: [Mark], at: Int) -> Bool {
  any first in 0..at + 1 {
    any end in at + 1..marks.size + 1 { is_soak(marks, first, end) }
  }
}

spec fn lies_within_5_degrees(marks: [Mark], first: Int, end: Int) -> Bool {
  0 <= first and end <= marks.size and every one in first..end {
    every other in first..end {
      marks[one].mean is some(a) and marks[other].mean is some(b) and a - b <= 5
    }
  }
}

spec fn has_mean_far_from(marks: [Mark], first: Int, end: Int, here: Int) -> Bool {
  0 <= here < marks.size and any at in max(first, 0)..min(end, marks.size) {
    marks[at].mean is some(a) and marks[here].mean is some(b) and (a - b > 20 or b - a > 20)
  }
}
