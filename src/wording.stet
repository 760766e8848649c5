// How times, heatwork and tables are written for the kiln master.
import time
import unicode
import ./heatwork { Heatwork, Units, work_per_hundredth }
import ./units { Degrees }

// For a whole number of seconds.
pub fn timestamp(moment: Moment) -> Text { time.format(moment).replace(".000Z", "Z") }

// Hours and minutes, as in 12:05.
pub fn hours(seconds: Int) -> Text { "{seconds / 3600}:{(seconds / 60 % 60).zero_pad(2)}" }

pub fn signed(degrees: Degrees) -> Text {
  if degrees < 0 { "{degrees}" } else { "+{degrees}" }
}

// A range is rounded outward, so that it still covers the truth and never looks exact.
pub fn amount(heatwork: Heatwork) -> Text {
  // An hour at a rate of 1.000 is 3,600,000 of Work, and is shown as 1.00.
  claim if heatwork.low == heatwork.high {
    any shown: Units {
      result == "{shown}" and rounds_down(shown.units, heatwork.low, 36_000)
    }
  }

  claim if heatwork.low < heatwork.high {
    any low: Units {
      any high: Units {
        result == "{low}..{high}"
          and low < high
          and rounds_down(low.units, heatwork.low, 36_000)
          and rounds_up(high.units, heatwork.high, 36_000)
      }
    }
  }

  low = Units.units(heatwork.low / work_per_hundredth)
  prove rounds_down(low.units, heatwork.low, 36_000)
  if heatwork.low == heatwork.high { return "{low}" }
  high = Units.units(heatwork.high.ceil_div(work_per_hundredth))
  prove rounds_up(high.units, heatwork.high, 36_000)
  "{low}..{high}"
}

// One amount as a percentage of another, or "-" if that may be nothing.
pub fn share(part: Heatwork, whole: Heatwork) -> Text {
  spec is_exact = part.low == part.high and whole.low == whole.high
  claim if whole.low == 0 { result == "-" }
  claim if whole.low > 0 and is_exact {
    any shown: Int {
      result == "{shown}%" and rounds_down(shown, 100 * part.low, whole.low)
    }
  }

  // The range covers any two amounts, and its ends differ unless the part is certainly nothing.
  claim if 0 < whole.low <= whole.high and part.low <= part.high and not is_exact {
    any low: Int {
      any high: Int {
        result == "{low}..{high}%"
          and (low < high or part.high == 0)
          and rounds_down(low, 100 * part.low, whole.high)
          and rounds_up(high, 100 * part.high, whole.low)
      }
    }
  }

  if whole.low == 0 { return "-" }
  low = part.low * 100 / whole.high
  if part.low == part.high and whole.low == whole.high { return "{low}%" }
  "{low}..{(part.high * 100).ceil_div(whole.low)}%"
}

// Whether `steps` is the most whole steps that don't pass `exact`.
spec fn rounds_down(steps: Int, exact: Int, step: Int) -> Bool {
  steps * step <= exact < (steps + 1) * step
}

spec fn rounds_up(steps: Int, exact: Int, step: Int) -> Bool {
  (steps - 1) * step < exact <= steps * step
}

// Lines up rows under a heading, whose words are the columns' titles.
pub fn columns(heading: Str, rows: [List<Text>]) -> List<Text> {
  titles = heading.words().map(word => Text(word))
  unicode.format_table([titles] + rows, []).lines().map(line => Text(line))
}

expect hours(0) == "0:00" and hours(26 * 3600 + 5 * 60 + 59) == "26:05"
expect amount(Heatwork { low: 5_400_001, high: 5_400_001 }) == "1.50"
expect amount(Heatwork { low: 5_400_000, high: 5_400_001 }) == "1.50..1.51"
expect share(Heatwork { low: 899, high: 899 }, Heatwork { low: 1000, high: 1000 }) == "89%"
expect share(Heatwork { low: 10, high: 20 }, Heatwork { low: 30, high: 40 }) == "25..67%"
expect share(Heatwork { low: 10, high: 20 }, Heatwork { low: 0, high: 40 }) == "-"
expect share(Heatwork { low: 0, high: 0 }, Heatwork { low: 30, high: 40 }) == "0..0%"
