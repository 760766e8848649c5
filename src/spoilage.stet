// Finds the shelves whose heatwork is wrong because a stuck probe's readings were counted. It's
// worked out afresh from the marks, so the order that the readings came in doesn't matter.
part proofs/spoilage

import ./firing { Firing }
import ./heatwork { Heatwork, Mark, period, rises_between }
import ./shelf { Shelf, StuckStretch }

// Whether any shelf gained heatwork in one of this shelf's stuck stretches. `marks` has a list for
// each of the firing's shelves.
pub fn is_spoiled(firing: Firing, marks: [List<Mark>], index: Size) -> Bool {
  require index < firing.shelves.size and marks.size == firing.shelves.size

  // A stretch has no gap, so its own shelf's two ends rise together. If only the high one did,
  // that's from a gap beside it, such as the wait for a spare.
  firing.shelves[index].stuck_stretches.any(stretch => {
    any other, shelf in firing.shelves {
      gained = gains(shelf, marks[other], stretch)
      gained.low or (gained.high and other != index)
    }
  })
}

data Gains { low: Bool, high: Bool }

// Which ends of the shelf's heatwork rose in the periods that the stretch touches.
fn gains(shelf: Shelf, marks: [Mark], stretch: StuckStretch) -> Gains {
  claim if rises_between(Heatwork {}, marks, shelf.tally.heatwork) {
    result.low == any number in 0..marks.size + 1 {
      touches(stretch, number) and work_in(shelf, marks, number).0 > 0
    }
  }

  claim if rises_between(Heatwork {}, marks, shelf.tally.heatwork) {
    result.high == any number in 0..marks.size + 1 {
      touches(stretch, number) and work_in(shelf, marks, number).1 > 0
    }
  }

  before = total_after(shelf, marks, stretch.from / period)
  after = total_after(shelf, marks, stretch.to.ceil_div(period))
  proof a_rise_is_in_some_period(shelf, marks, stretch.from / period, stretch.to.ceil_div(period))
  Gains { low: after.low > before.low, high: after.high > before.high }
}

// The shelf's heatwork after this many periods, or all that it has if it hasn't got that far.
fn total_after(shelf: Shelf, marks: [Mark], periods: Size) -> Heatwork {
  if periods == 0 { return Heatwork {} }
  if periods <= marks.size { marks[periods - 1].heatwork } else { shelf.tally.heatwork }
}

// ## For the prover

spec fn touches(stretch: StuckStretch, number: Int) -> Bool {
  300 * number < stretch.to and stretch.from < 300 * (number + 1)
}

// What each end of the shelf's heatwork gained in one period, which may be the unfinished one.
spec fn work_in(shelf: Shelf, marks: [Mark], number: Int) -> (Int, Int) {
  began = marks.get(number - 1)?.heatwork else Heatwork {}
  ended = marks.get(number)?.heatwork else shelf.tally.heatwork
  (ended.low - began.low, ended.high - began.high)
}
