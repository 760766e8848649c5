// A target is the heatwork that a shelf of the burning firing should have at shut-off.
import ./heatwork { Heatwork, Units, work_per_hundredth }
import ./units { Name }

pub type Amount = Units where 0.01 <= it <= 1_000_000_000

// With no amount, it clears the shelf's target.
pub data Setting { shelf: Name, amount: Amount? }

pub fn of_amount(amount: Amount) -> Heatwork {
  work = amount.units * work_per_hundredth
  Heatwork { low: work, high: work }
}
