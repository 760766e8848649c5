// A soak is a steady stretch that a shelf plainly arrives at and plainly leaves, so it needn't be
// level to be told from a slope.
import ./heatwork { Mark }

// The rule as README.md gives it, for the periods from `first` up to, but not including, `end`.
pub spec fn is_soak(marks: [Mark], first: Int, end: Int) -> Bool {
  0 <= first
    and first + 6 <= end <= marks.size
    and lies_within_5_degrees(marks, first, end)
    and has_mean_far_from(marks, first - 12, first, first)
    and (end + 12 > marks.size or has_mean_far_from(marks, end, end + 12, end - 1))
}

pub spec fn is_in_soak(marks: [Mark], at: Int) -> Bool {
  any first in 0..at + 1 { any end in at + 1..marks.size + 1 { is_soak(marks, first, end) } }
}

spec fn lies_within_5_degrees(marks: [Mark], first: Int, end: Int) -> Bool {
  0 <= first and end <= marks.size and every one in first..end {
    every other in first..end {
      marks[one].mean is some(a) and marks[other].mean is some(b) and a - b <= 5
    }
  }
}

spec fn has_mean_far_from(marks: [Mark], first: Int, end: Int, here: Int) -> Bool {
  0 <= here < marks.size and any at in max(first, 0)..min(end, marks.size) {
    marks[at].mean is some(a) and marks[here].mean is some(b) and (a - b > 20 or b - a > 20)
  }
}
