// How times, heatwork and tables are written for the kiln master.
import time
import unicode
import ./heatwork { Heatwork }

// For a whole number of seconds.
pub fn timestamp(moment: Moment) -> Text { time.format(moment).replace(".000Z", "Z") }

// Hours and minutes, as in 12:05.
pub fn hours(seconds: Int) -> Text { "{seconds / 3600}:{(seconds / 60 % 60).zero_pad(2)}" }

type Units = Decimal(2)

const work_per_hundredth = 10 * 3600

// A range is rounded outward, so that it still covers the truth and never looks exact.
pub fn amount(heatwork: Heatwork) -> Text {
  low = Units.units(heatwork.low / work_per_hundredth)
  if heatwork.low == heatwork.high { return "{low}" }
  "{low}..{Units.units(heatwork.high.ceil_div(work_per_hundredth))}"
}

// Lines up rows under a heading, whose words are the columns' titles.
pub fn columns(heading: Str, rows: [List<Text>]) -> List<Text> {
  titles = heading.words().map(word => Text(word))
  unicode.format_table([titles] + rows, []).lines().map(line => Text(line))
}

expect hours(0) == "0:00" and hours(26 * 3600 + 5 * 60 + 59) == "26:05"
expect amount(Heatwork { low: 5_400_001, high: 5_400_001 }) == "1.50"
expect amount(Heatwork { low: 5_400_000, high: 5_400_001 }) == "1.50..1.51"
