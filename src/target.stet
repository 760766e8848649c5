// A target is the heatwork that a shelf of the burning firing should have at shut-off.
import ./firing { Firing }
import ./heatwork { Heatwork, Mark, Units, work_per_hundredth }
import ./spoilage { is_spoiled }
import ./units { Name }

pub type Amount = Units where 0.01 <= it <= 1_000_000_000

// With no amount, it clears the shelf's target.
pub data Setting { shelf: Name, amount: Amount? }

pub fn of_amount(amount: Amount) -> Heatwork {
  claim result.low == 36_000 * amount.units and result.high == result.low

  work = amount.units * work_per_hundredth
  Heatwork { low: work, high: work }
}

// What the shelf with this name had in an earlier firing after some periods, if that makes a
// target. `marks` has a list for each of that firing's shelves.
pub fn copied(earlier: Firing, marks: [List<Mark>], shelf: Name, periods: Size) -> Heatwork? {
  require marks.size == earlier.shelves.size
  spec found = earlier.shelves.find_where(it => it.name == shelf)
  claim (result is not none)
    == (found is some(index)
      and not is_spoiled(earlier, marks, index)
      and 1 <= periods <= marks[index].size
      and marks[index][periods - 1].heatwork.high > 0)
  claim if result is some(target) {
    found is some(index) and target == marks[index][periods - 1].heatwork
  }

  index = try earlier.shelves.find_where(it => it.name == shelf)

  // It isn't enough to ask who's left out of a comparison, since a later failure doesn't matter.
  if is_spoiled(earlier, marks, index) { return none }
  mark = try marks[index].get(periods - 1)
  if mark.heatwork.high > 0 { mark.heatwork } else { none }
}
