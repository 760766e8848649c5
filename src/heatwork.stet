// Adds up one shelf's heatwork from the readings that are trusted.
import server/store
import ./band { Band }
import ./curve { Curve, hotter_never_does_less }
import ./units { Celsius, Degrees, Elapsed, Reading }

// Readings that are more seconds apart than this have a gap between them.
pub const longest_interval = 120

// In a gap, a shelf is taken to stay within `swing` of the readings on either side, plus
// `drift_per_minute` for each minute from the nearer one.
const swing: Degrees = 10
const drift_per_minute: Degrees = 5

// Every shelf gets a mark at the end of each period of this many seconds. So marks with the same
// number can be compared, between shelves and between firings.
pub const period = 300

// A curve's rate, in its smallest steps, times seconds. Sums of these are exact.
pub type Work = Int where it >= 0

// Heatwork as the kiln master reads and types it.
pub type Units = Decimal(2)

pub const work_per_hundredth = 10 * 3600

// The two ends are the same unless there has been a gap.
pub data Heatwork { low: Work = 0, high: Work = 0 }

pub Heatwork is store.Row

pub fn Heatwork.has_reached(self, earlier: Heatwork) -> Bool {
  @low >= earlier.low and @high >= earlier.high
}

pub data Mark {
  heatwork: Heatwork,  // the total at the end of the period
  mean: Degrees?,      // the period's temperature, or none if any of it was in a gap
}

pub type Tally {
  pub readonly latest: Reading? = none,
  pub readonly heatwork: Heatwork = Heatwork {},
  pub readonly peak: Celsius? = none,
  pub readonly gap_seconds: Int = 0,
  pub readonly last_gap_ended: Elapsed = 0,
  period_sum: Degrees = 0,  // of the temperature at each second that was seen since the last mark
}
  claim every method { @heatwork.follows(old @heatwork) }

pub Tally is store.Row

pub fn Tally.new() -> Tally { Tally {} }

// The time up to which heatwork has been counted.
pub fn Tally.counted_to(self) -> Elapsed { @latest?.at else 0 }

pub fn Tally.mark_count(self) -> Int { @counted_to() / period }

// Counts each second up to a reading, and returns a mark for each period that ended.
pub fn Tally.add(edit self, curve: Curve, reading: Reading) -> List<Mark> {
  require reading.at >= @counted_to()
  spec began = (old self).counted_to()
  spec seconds = reading.at - began
  spec before = old @heatwork

  claim @heatwork.has_reached(before)
  claim @latest == reading and result.size == reading.at / period - began / period

  // The total and each mark have the work of every second up to their own moment.
  spec leg = Leg.of(old @latest, reading)
  claim leg.adds_up(curve, before, reading.at, @heatwork)
  claim every index, mark in result {
    leg.adds_up(curve, before, (began / 300 + index + 1) * 300, mark.heatwork)
  }

  claim rises_between(before, result, @heatwork)

  // Without a gap, the range gets no wider.
  claim if seconds <= 120 { @heatwork.high - before.high == @heatwork.low - before.low }

  // A gap's range covers a shelf that spent all of it 10 degrees outside the readings, either way.
  claim if seconds > 120 and old @latest is some(previous) {
    coolest = min(previous.temperature, reading.temperature) - 10
    warmest = max(previous.temperature, reading.temperature) + 10
    @heatwork.low - before.low <= seconds * curve.rate_at(coolest).units
      and @heatwork.high - before.high >= seconds * curve.rate_at(warmest).units
  }

  // A period has a temperature unless a gap touches it, which also goes for the one that's open.
  claim @last_gap_ended == if seconds > 120 { reading.at } else { old @last_gap_ended }
  claim every index, mark in result {
    (mark.mean is none) == (@last_gap_ended > (began / 300 + index) * 300)
  }

  // That temperature is the mean of its 300 seconds, to the nearest hundredth.
  spec carried = old @period_sum.units
  claim every index, mark in result {
    if mark.mean is some(mean) {
      -150 <= 300 * mean.units - carried - leg.seen_sum((began / 300 + index + 1) * 300) <= 150
    }
  }

  claim @period_sum.units
      + (if result.is_empty() { 0 } else { carried + leg.seen_sum(reading.at / 300 * 300) })
    == carried + leg.seen_sum(reading.at)

  is_gap = reading.at - @counted_to() > longest_interval
  if is_gap { @last_gap_ended = reading.at }

  // If the first reading comes late, all that's known is that the kiln began cold.
  from = @latest else Reading { at: 0, temperature: if is_gap { 0 } else { reading.temperature } }
  var marks = List<Mark>()
  for second in from.at + 1..reading.at + 1 {
    spec done = second - 1 - began
    spec coolest = min(from.temperature, reading.temperature) - swing
    spec warmest = max(from.temperature, reading.temperature) + swing

    invariant if is_gap {
      @heatwork.low - before.low <= done * curve.rate_at(coolest).units
    }

    invariant if is_gap {
      @heatwork.high - before.high >= done * curve.rate_at(warmest).units
    }

    invariant leg.adds_up(curve, before, second - 1, @heatwork)
    invariant marks.size == (second - 1) / 300 - began / 300
    invariant every index, mark in marks {
      leg.adds_up(curve, before, (began / 300 + index + 1) * 300, mark.heatwork)
    }

    invariant @period_sum.units
        + (if marks.is_empty() { 0 } else { carried + leg.seen_sum((second - 1) / 300 * 300) })
      == carried + leg.seen_sum(second - 1)

    if is_gap {
      band = band_in_gap(from, reading, second)
      proof hotter_never_does_less(curve, band.low, coolest)
      proof hotter_never_does_less(curve, warmest, band.high)
      @count_second(curve, band)
      @gap_seconds += 1
    } else {
      temperature = interpolate(from, reading, second)
      @count_second(curve, Band.only(temperature))
      @period_sum += temperature
    }

    if second % period == 0 { marks.push(@end_period(second)) }
  }

  @latest = reading
  @peak = max(@peak else reading.temperature, reading.temperature)
  marks
}

fn Tally.count_second(edit self, curve: Curve, band: Band) {
  proved require band.low <= band.high

  proof hotter_never_does_less(curve, band.low, band.high)
  @heatwork.low += curve.rate_at(band.low).units
  @heatwork.high += curve.rate_at(band.high).units
}

fn Tally.end_period(edit self, now: Elapsed) -> Mark {
  mean = replace(edit @period_sum, 0).div(period, :half_even)
  Mark { heatwork: @heatwork, mean: if @last_gap_ended > now - period { none } else { mean } }
}

fn interpolate(from: Reading, to: Reading, second: Elapsed) -> Degrees {
  require from.at < second <= to.at

  rise = (to.temperature - from.temperature).units
  from.temperature + Degrees.units(rise * (second - from.at) / (to.at - from.at))
}

// The temperatures that a shelf may have had at one second of a gap.
fn band_in_gap(from: Reading, to: Reading, second: Elapsed) -> Band {
  require from.at < second <= to.at

  seconds_from_nearer = min(second - from.at, to.at - second)
  margin = swing + Degrees.units(drift_per_minute.units * seconds_from_nearer / 60)
  Band.only(from.temperature).joined(Band.only(to.temperature)).widened_by(margin)
}

// ## The rules as README.md gives them, for claims

// Neither end has fallen, and the range is no narrower. So what a gap made unsure stays unsure.
pub spec fn Heatwork.follows(self, earlier: Heatwork) -> Bool {
  @low >= earlier.low and @high - @low >= earlier.high - earlier.low
}

// The marks lead from one total to another, and each follows all that came before it.
pub spec fn rises_between(before: Heatwork, marks: [Mark], after: Heatwork) -> Bool {
  after.follows(before)
    and (every mark in marks {
      mark.heatwork.follows(before) and after.follows(mark.heatwork)
    })
    and every later in 0..marks.size {
      every earlier in 0..later { marks[later].heatwork.follows(marks[earlier].heatwork) }
    }
}

// The time from one trusted reading to the next. Its temperatures are in hundredths of a degree.
pub spec data Leg { began: Int, ended: Int, from: Int, to: Int }

pub spec fn Leg.of(previous: Reading?, next: Reading) -> Leg {
  to = next.temperature.units
  from = previous?.temperature.units else if next.at > 120 { 0 } else { to }
  Leg { began: previous?.at else 0, ended: next.at, from, to }
}

spec fn Leg.is_gap(self) -> Bool { @ended - @began > 120 }

spec fn Leg.on_line(self, second: Int) -> Int {
  if second >= @ended or second <= @began { return @to }
  @from + (@to - @from) * (second - @began) / (@ended - @began)
}

spec fn Leg.margin(self, second: Int) -> Int {
  1000 + 500 * min(second - @began, @ended - second) / 60
}

spec fn Leg.coolest(self, second: Int) -> Int {
  if @is_gap() { min(@from, @to) - @margin(second) } else { @on_line(second) }
}

spec fn Leg.warmest(self, second: Int) -> Int {
  if @is_gap() { max(@from, @to) + @margin(second) } else { @on_line(second) }
}

// The least and the most work of the leg's seconds, up to and including `until`.
pub spec fn Leg.least(self, curve: Curve, until: Int) -> Int {
  decreases until - @began

  if until <= @began { 0 } else { @least(curve, until - 1) + curve.exact_rate(@coolest(until)) }
}

pub spec fn Leg.most(self, curve: Curve, until: Int) -> Int {
  decreases until - @began

  if until <= @began { 0 } else { @most(curve, until - 1) + curve.exact_rate(@warmest(until)) }
}

spec fn Leg.adds_up(self, curve: Curve, before: Heatwork, until: Int, total: Heatwork) -> Bool {
  total.low == before.low + @least(curve, until) and total.high == before.high + @most(curve, until)
}

// The sum of the temperatures of the seconds that were seen, up to and including `until`.
spec fn Leg.seen_sum(self, until: Int) -> Int {
  decreases until - @began

  if until <= @began or @is_gap() { 0 } else { @seen_sum(until - 1) + @on_line(until) }
}
