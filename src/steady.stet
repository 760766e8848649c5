// Finds the steady stretches in a shelf's means, and tells those that are holds from those that are
// just part of a slow climb or cooling.
import ./heatwork { Mark }
import ./slope { Direction, lies_within_1_degree, QuickSides, Step }
import ./units { Degrees }

// A stretch is steady if it has `periods` in a row that all lie within `spread`.
table Steadiness | periods: Int | spread: Degrees {
  tight          | 4            | 5
  stoked         | 12           | 15  // A wood kiln swings with each stoking.
}

pub const shortest_hold = Steadiness.tight.periods

// Means that are this close only differ by a probe's flicker. No slope is so level, though one may
// wait that long and carry on.
const level_within: Degrees = 0.1

// How many of the steps in a steady stretch have to be in no slope, for it to be a hold. A quick
// climb or cooling runs on into the first swing of a hold, so beside one it takes fewer.
table free_steps_for_hold(kind: Steadiness, quick: QuickSides) -> Int {
  :tight  | :neither => 2
  :stoked | :neither => 4
  _       | :one     => 2
  _       | :both    => 1
}

// It covers the periods from `first` up to, but not including, `end`. It's a hold, unless it's just
// part of a `slope`.
pub data Stretch { first: Size, end: Size, slope: Direction? }

// These overlap. The tight ones come first, and each kind is in order of time.
pub fn stretches(marks: [Mark], steps: [Step?]) -> List<Stretch> {
  require steps.size == marks.size
  claim if steps.all(it => it is none) { result.all(it => it.slope is none) }
  claim every first in 0..marks.size {
    if lies_within_1_degree(marks) and has_no_gap(marks, first, first + 4) {
      any it in result { it.first == first and it.end == first + 4 }
    }
  }

  of_kind(marks, steps, :tight) + of_kind(marks, steps, :stoked)
}

fn of_kind(marks: [Mark], steps: [Step?], kind: Steadiness) -> List<Stretch> {
  require steps.size == marks.size
  claim if steps.all(it => it is none) { result.all(it => it.slope is none) }
  claim every first in 0..marks.size {
    if lies_within_1_degree(marks) and has_no_gap(marks, first, first + kind.periods) {
      any it in result { it.first == first and it.end == first + kind.periods }
    }
  }

  var found = List<Stretch>()
  for first in 0..marks.size - kind.periods + 1 {
    end = first + kind.periods
    degrees = spread(marks[first..end]) else continue
    if degrees > kind.spread { continue }
    sloping = if degrees <= level_within { none } else { slope_of(marks, steps, first, kind) }
    found.push(Stretch { first, end, slope: sloping })
  }

  found
}

// The slope that a steady stretch is just part of, or none if it's a hold.
fn slope_of(marks: [Mark], steps: [Step?], first: Size, kind: Steadiness) -> Direction? {
  last = first + kind.periods - 1
  own = steps[first..last]
  direction = try (try own.last_where(it => it is not none))?.direction

  // The holds at the two ends of a short slope mustn't meet.
  if own.any(it => it?.is_middle == true) { return direction }

  enough = free_steps_for_hold(kind, slope.quick_sides(marks, first, last))
  if own.count(it => it is none) >= enough { none } else { direction }
}

// For each period, whether any stretch that it's in is a hold.
pub fn holds(found: [Stretch], periods: Size) -> List<Bool> {
  claim result.size == periods
  claim every at, is_holding in result {
    is_holding == any it in found { it.slope is none and it.first <= at < it.end }
  }

  var holding = List.filled(periods, false)
  for stretch in found {
    if stretch.slope is not none { continue }
    for at in stretch.first..stretch.end { holding[at] = true }
  }

  holding
}

// For each period, which way it goes if it's in a stretch that's part of a slope. That's the way of
// its own step, or else of the last such stretch.
pub fn slopes(found: [Stretch], steps: [Step?], soaking: [Bool]) -> List<Direction?> {
  claim result.size == steps.size
  claim if found.all(it => it.slope is none) { result.all(it => it is none) }

  var sloping = List.filled<Direction?>(steps.size, none)
  for stretch in found {
    direction = stretch.slope else continue
    for at in stretch.first..stretch.end {
      // A slope doesn't carry on through a soak to a period that has no step of its own.
      if steps[at] is none and soaking[stretch.first..stretch.end].has(true) { continue }
      sloping[at] = steps[at]?.direction else direction
    }
  }

  sloping
}

// Whether a period is one of a few steady ones that a gap keeps from being a hold, and no slope
// goes right through them.
pub fn is_brief(marks: [Mark], steps: [Step?], at: Size) -> Bool {
  require at < marks.size and steps.size == marks.size
  claim if result { marks[at].mean is not none }
  claim if marks.size >= 4
      and lies_within_1_degree(marks)
      and steps.all(it => it is none)
      and marks[at].mean is not none {
    result
      or (any first in max(0, at - 3)..at + 1 { has_no_gap(marks, first, first + 4) })
      or (marks.get(at - 1)?.mean is none and marks.get(at + 1)?.mean is none)
  }

  kind = Steadiness.tight
  var first = at, end = at + 1
  while end - first < kind.periods and first > 0 and marks[first - 1].mean is not none {
    first -= 1
  }

  while end - first < kind.periods and end < marks.size and marks[end].mean is not none { end += 1 }
  if end - first == kind.periods or end - first == marks.size { return false }
  spread(marks[first..end]) is some(degrees)
    and degrees <= kind.spread
    and steps[first..end - 1].any(it => it is none)
}

// From the coolest period to the warmest, or none if any of them was in a gap.
pub fn spread(marks: [Mark]) -> Degrees? {
  claim (result is none) == (marks.is_empty() or any mark in marks { mark.mean is none })
  claim if result is some(degrees) and lies_within_1_degree(marks) { degrees <= 1 }

  var coolest = try marks.first()?.mean, warmest = coolest
  for mark in marks {
    invariant marks.any(it => it.mean == coolest) and marks.any(it => it.mean == warmest)

    mean = try mark.mean
    coolest = min(coolest, mean)
    warmest = max(warmest, mean)
  }

  warmest - coolest
}

// ## For the prover

pub spec fn has_no_gap(marks: [Mark], first: Int, end: Int) -> Bool {
  0 <= first and end <= marks.size and every at in first..end { marks[at].mean is not none }
}
