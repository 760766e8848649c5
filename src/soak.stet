// A soak is a steady stretch that a shelf plainly arrives at and plainly leaves, so it needn't be
// level to be told from a slope.
import ./heatwork { Mark }
import ./slope { moves_after, moves_before, periods_per_hour }
import ./units { Degrees }

// A soak has at least `fewest_periods` that all lie within `widest`. The shelf is more than
// `least_move` away from it in the hour before, and again in the hour after.
const fewest_periods = 6
const widest: Degrees = 5
const least_move: Degrees = 20

// For each period, whether it's in a soak.
pub fn periods(marks: [Mark]) -> List<Bool> {
  claim result.size == marks.size
  claim every at, is_found in result { is_found == is_in_soak(marks, at) }

  var found = List.filled(marks.size, false)
  for first in 0..marks.size {
    invariant every at, is_found in found {
      if is_found { is_in_soak(marks, at) }
    }

    invariant every earlier in 0..first {
      every end in 0..marks.size + 1 {
        if is_soak(marks, earlier, end) {
          every at in earlier..end { found[at] }
        }
      }
    }

    end = longest_from(marks, first) else continue
    for at in first..end { found[at] = true }
  }

  found
}

// The end of the longest soak that begins with this period.
fn longest_from(marks: [Mark], first: Size) -> Size? {
  require first < marks.size
  claim if result is some(end) { is_soak(marks, first, end) }
  claim every end in 0..marks.size + 1 {
    if is_soak(marks, first, end) { result is some(longest) and end <= longest }
  }

  if not moves_before(marks, first, least_move) { return none }
  for last in reverse first + fewest_periods - 1..steady_end(marks, first) {
    is_too_new_to_tell = last + periods_per_hour >= marks.size
    if is_too_new_to_tell or moves_after(marks, last, least_move) { return last + 1 }
  }

  none
}

// The first period from `first` on that's in a gap, or that's too far from one of those before it.
fn steady_end(marks: [Mark], first: Size) -> Size {
  require first < marks.size
  claim first <= result <= marks.size and lies_within_5_degrees(marks, first, result)
  claim result == marks.size or not lies_within_5_degrees(marks, first, result + 1)

  var coolest = marks[first].mean else return first, warmest = coolest
  for at in first..marks.size {
    invariant every it in first..at { marks[it].mean is some(seen) and coolest <= seen <= warmest }
    invariant any it in first..max(at, first + 1) { marks[it].mean == coolest }
    invariant any it in first..max(at, first + 1) { marks[it].mean == warmest }

    mean = marks[at].mean else return at
    coolest = min(coolest, mean)
    warmest = max(warmest, mean)
    if warmest - coolest > widest { return at }
  }

  marks.size
}

// ## The rule as README.md gives it, for claims

// This is about the periods from `first` up to, but not including, `end`.
pub spec fn is_soak(marks: [Mark], first: Int, end: Int) -> Bool {
  0 <= first
    and first + 6 <= end <= marks.size
    and lies_within_5_degrees(marks, first, end)
    and has_mean_far_from(marks, first - 12, first, first)
    and (end + 12 > marks.size or has_mean_far_from(marks, end, end + 12, end - 1))
}

pub spec fn is_in_soak(marks: [Mark], at: Int) -> Bool {
  any first in 0..at + 1 {
    any end in at + 1..marks.size + 1 { is_soak(marks, first, end) }
  }
}

spec fn lies_within_5_degrees(marks: [Mark], first: Int, end: Int) -> Bool {
  0 <= first and end <= marks.size and every one in first..end {
    every other in first..end {
      marks[one].mean is some(a) and marks[other].mean is some(b) and a - b <= 5
    }
  }
}

spec fn has_mean_far_from(marks: [Mark], first: Int, end: Int, here: Int) -> Bool {
  0 <= here < marks.size and any at in max(first, 0)..min(end, marks.size) {
    marks[at].mean is some(a) and marks[here].mean is some(b) and (a - b > 20 or b - a > 20)
  }
}
