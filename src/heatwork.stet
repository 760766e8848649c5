// Adds up one shelf's heatwork from the readings that are trusted.
import server/store
import ./curve { Curve, hotter_never_does_less }
import ./units { Celsius, Degrees, Elapsed, Reading }

// Readings that are more seconds apart than this have a gap between them.
pub const longest_step = 120

// In a gap, a shelf is taken to stay within `swing` of the readings on either side, plus
// `drift_per_minute` for each minute from the nearer one.
const swing: Degrees = 10
const drift_per_minute: Degrees = 5

// Every shelf gets a mark at the end of each period of this many seconds. So marks with the same
// number can be compared, between shelves and between firings.
pub const period = 300

// A curve's rate, in its smallest steps, times seconds. Sums of these are exact.
pub type Work = Int where it >= 0

// The two ends are the same unless there has been a gap.
pub data Heatwork { low: Work = 0, high: Work = 0 }

pub fn Heatwork.has_reached(self, earlier: Heatwork) -> Bool {
  @low >= earlier.low and @high >= earlier.high
}

pub data Mark {
  heatwork: Heatwork,  // the total at the end of the period
  mean: Degrees?,      // the period's temperature, or none if any of it was in a gap
}

// The temperatures that a shelf may have had at one moment.
data Band { low: Degrees, high: Degrees }

pub type Tally {
  pub readonly latest: Reading? = none,
  pub readonly heatwork: Heatwork = Heatwork {},
  pub readonly peak: Celsius? = none,
  pub readonly gap_seconds: Int = 0,
  pub readonly last_gap_ended: Elapsed = 0,
  period_sum: Degrees = 0,  // of the temperature at each second that was seen since the last mark
}

pub Tally is store.Row

pub fn Tally.new() -> Tally { Tally {} }

// The time up to which heatwork has been counted.
pub fn Tally.counted_to(self) -> Elapsed { @latest?.at else 0 }

pub fn Tally.mark_count(self) -> Int { @counted_to() / period }

// Counts each second up to a reading, and returns a mark for each period that ended.
pub fn Tally.add(edit self, curve: Curve, reading: Reading) -> List<Mark> {
  require reading.at >= @counted_to()
  spec began = (old self).counted_to()
  spec seconds = reading.at - began
  spec before = old @heatwork

  claim @heatwork.has_reached(before)
  claim @latest == reading and result.size == reading.at / period - began / period

  // Without a gap, the range gets no wider.
  claim if seconds <= 120 { @heatwork.high - before.high == @heatwork.low - before.low }

  // A gap's range covers a shelf that spent all of it 10 degrees outside the readings, either way.
  claim if seconds > 120 and old @latest is some(previous) {
    coolest = min(previous.temperature, reading.temperature) - 10
    warmest = max(previous.temperature, reading.temperature) + 10
    @heatwork.low - before.low <= seconds * curve.rate_at(coolest).units
      and @heatwork.high - before.high >= seconds * curve.rate_at(warmest).units
  }

  // No period that a gap touches has a temperature, including the one that's still open.
  claim @last_gap_ended == if seconds > 120 { reading.at } else { old @last_gap_ended }
  claim every index, mark in result {
    if @last_gap_ended > (began / period + index) * period { mark.mean is none }
  }

  is_gap = reading.at - @counted_to() > longest_step
  if is_gap { @last_gap_ended = reading.at }

  // If the first reading comes late, all that's known is that the kiln began cold.
  from = @latest else Reading { at: 0, temperature: if is_gap { 0 } else { reading.temperature } }
  var marks = List<Mark>()
  for second in from.at + 1..reading.at + 1 {
    spec done = second - 1 - began
    spec coolest = min(from.temperature, reading.temperature) - swing
    spec warmest = max(from.temperature, reading.temperature) + swing

    invariant if is_gap {
      @heatwork.low - before.low <= done * curve.rate_at(coolest).units
    }

    invariant if is_gap {
      @heatwork.high - before.high >= done * curve.rate_at(warmest).units
    }

    if is_gap {
      band = band_in_gap(from, reading, second)
      proof hotter_never_does_less(curve, band.low, coolest)
      proof hotter_never_does_less(curve, warmest, band.high)
      @count_second(curve, band)
      @gap_seconds += 1
    } else {
      temperature = interpolate(from, reading, second)
      @count_second(curve, Band { low: temperature, high: temperature })
      @period_sum += temperature
    }

    if second % period == 0 { marks.push(@end_period(second)) }
  }

  @latest = reading
  @peak = max(@peak else reading.temperature, reading.temperature)
  marks
}

fn Tally.count_second(edit self, curve: Curve, band: Band) {
  @heatwork.low += curve.rate_at(band.low).units
  @heatwork.high += curve.rate_at(band.high).units
}

fn Tally.end_period(edit self, now: Elapsed) -> Mark {
  mean = replace(edit @period_sum, 0).div(period, :half_even)
  Mark { heatwork: @heatwork, mean: if @last_gap_ended > now - period { none } else { mean } }
}

fn interpolate(from: Reading, to: Reading, second: Elapsed) -> Degrees {
  require from.at < second <= to.at

  rise = (to.temperature - from.temperature).units
  from.temperature + Degrees.units(rise * (second - from.at) / (to.at - from.at))
}

fn band_in_gap(from: Reading, to: Reading, second: Elapsed) -> Band {
  require from.at < second <= to.at

  seconds_from_nearer = min(second - from.at, to.at - second)
  margin = swing + Degrees.units(drift_per_minute.units * seconds_from_nearer / 60)
  Band {
    low: min(from.temperature, to.temperature) - margin,
    high: max(from.temperature, to.temperature) + margin,
  }
}
