// Follows a shelf's climbs and coolings from end to end. Any 20 minutes of a slow one look like a
// hold, so only its whole length shows what it is.
import ./heatwork { Mark }
import ./units { Degrees }

pub table Direction | sign: Int {
  up                | 1
  down              | -1
}

// A slope gains at least this much for each period, which is 1.2 degrees an hour.
const least_gain: Degrees = 0.1

// A slope goes through more than `least_travel`. The means can miss a period and a half at each
// end, so that's added at its average pace, if they show more than a swing of stoking could.
const least_travel: Degrees = 30
const missed_periods = 3
const least_seen: Degrees = 20

// Stoking or noise can keep a slope from gaining for up to this many periods.
const longest_wait = 6

// A shelf is moving quickly if it gets further than `quick_move` within an hour.
const quick_move: Degrees = 30
pub const periods_per_hour = 12

// A slope's way from one period to the next. The middle two are those on either side of the period
// where it has gone through half of its degrees.
pub data Step { direction: Direction, is_middle: Bool }

// For each period, the step to the next, or none if that's in no slope.
pub fn steps(marks: [Mark]) -> List<Step?> {
  claim result.size == marks.size
  claim if lies_within_1_degree(marks) { result.all(it => it is none) }

  var found = List.filled<Step?>(marks.size, none)
  for direction in Direction.all {
    var first = 0
    while first < marks.size {
      last = follow(marks, first, direction)
      if gain(marks, first, last, direction) is some(travel) and is_far(travel, last - first) {
        var middle = first
        while (gain(marks, first, middle, direction) else 0) * 2 < travel { middle += 1 }
        for at in first..last {
          found[at] = Step { direction, is_middle: at + 1 == middle or at == middle }
        }
      }

      first = last + 1
    }
  }

  // The two periods on either side of a sharp peak can have the same mean.
  for at in 1..marks.size - 1 {
    is_level = gain(marks, at, at + 1, :up) is some(rise) and rise.abs() < least_gain
    if is_level and found[at + 1] is not none { found[at] = found[at] else found[at - 1] }
  }

  found
}

fn is_far(travel: Degrees, periods: Int) -> Bool {
  travel > least_seen and travel * (periods + missed_periods) > least_travel * periods
}

pub type QuickSides = neither | one | both

// Whether the shelf moves quickly before these periods, and after them.
pub fn quick_sides(marks: [Mark], first: Size, last: Size) -> QuickSides {
  match (moves_before(marks, first, quick_move), moves_after(marks, last, quick_move)) {
    (true, true) => :both
    (false, false) => :neither
    else => :one
  }
}

// Whether some mean in the hour before a period is more than `distance` from its own.
pub fn moves_before(marks: [Mark], at: Size, distance: Degrees) -> Bool {
  any_far_from(marks[at], marks[..at].last_items(periods_per_hour), distance)
}

pub fn moves_after(marks: [Mark], at: Size, distance: Degrees) -> Bool {
  any_far_from(marks[at], marks[at + 1..].first_items(periods_per_hour), distance)
}

fn any_far_from(here: Mark, nearby: [Mark], distance: Degrees) -> Bool {
  mean = here.mean else return false
  nearby.any(it => it.mean is some(other) and (other - mean).abs() > distance)
}

// Returns the furthest period that the shelf keeps gaining to. A slope never begins with a wait,
// which would take the end of a hold.
fn follow(marks: [Mark], first: Size, direction: Direction) -> Size {
  var last = gain_at_once(marks, first, direction) else return first
  loop {
    last = gain_at_once(marks, last, direction)
      else gain_after_wait(marks, last, direction)
      else return last
  }
}

// The next period that was seen, if it has gained. So a slope carries on across a gap.
fn gain_at_once(marks: [Mark], from: Size, direction: Direction) -> Size? {
  if marks[from].mean is none { return none }
  to = from + 1 + try marks[from + 1..].find_where(it => it.mean is not none)
  if has_gained(marks, from, to, direction) { to } else { none }
}

fn gain_after_wait(marks: [Mark], from: Size, direction: Direction) -> Size? {
  for to in from + 2..min(from + longest_wait + 1, marks.size) {
    if marks[to - 1].mean is none { break }
    if has_gained(marks, from, to, direction) {
      // Between two quick stretches, a wait is a real pause.
      return if quick_sides(marks, from, to - 1) is :both { none } else { to }
    }
  }

  none
}

fn has_gained(marks: [Mark], from: Size, to: Size, direction: Direction) -> Bool {
  gain(marks, from, to, direction) is some(degrees) and degrees >= least_gain * (to - from)
}

fn gain(marks: [Mark], from: Size, to: Size, direction: Direction) -> Degrees? {
  ((try marks[to].mean) - (try marks[from].mean)) * direction.sign
}

// ## For the prover

// All of the means lie within 1 degree.
pub spec fn lies_within_1_degree(marks: [Mark]) -> Bool {
  every one in marks {
    every other in marks {
      if one.mean is some(a) and other.mean is some(b) { a - b <= 1 }
    }
  }
}
