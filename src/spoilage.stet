// Finds the shelves whose heatwork is wrong because a stuck probe's readings were counted. It's
// worked out afresh from the marks, so the order that the readings came in doesn't matter.
import ./firing { Firing }
import ./heatwork { Heatwork, Mark, period }
import ./shelf { Shelf, StuckStretch }

// Whether any shelf gained heatwork in the periods that a stuck stretch on this one touches.
// `marks` has a list for each of the firing's shelves.
pub fn is_spoiled(firing: Firing, marks: [List<Mark>], index: Size) -> Bool {
  require index < firing.shelves.size and marks.size == firing.shelves.size

  firing.shelves[index].stuck_stretches.any(stretch => {
    any other, shelf in firing.shelves {
      before = total_after(shelf, marks[other], stretch.from / period)
      after = total_after(shelf, marks[other], stretch.to.ceil_div(period))

      // A stretch has no gap, so its own shelf's two ends rise together. If only the high one did,
      // that's from a gap beside it, such as the wait for a spare.
      after.low > before.low or (other != index and after.high > before.high)
    }
  })
}

// The shelf's heatwork after this many periods, or all that it has if it hasn't got that far.
fn total_after(shelf: Shelf, marks: [Mark], periods: Size) -> Heatwork {
  if periods == 0 { return Heatwork {} }
  if periods <= marks.size { marks[periods - 1].heatwork } else { shelf.tally.heatwork }
}
