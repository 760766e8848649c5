// Finds a probe that stays still, give or take a flicker, while the other shelves move away from
// it.
import server/store
import ./heatwork { longest_step }
import ./history { History }
import ./units { Degrees, Elapsed, Reading }

// A probe is stuck if it has stayed within `widest_flicker` for `still_for` seconds, and most of
// the other shelves have got more than `left_by` further from it.
const widest_flicker: Degrees = 1
const still_for = 30 * 60
const left_by: Degrees = 50

// Late readings are looked at minute by minute, or at about this many moments if that's fewer.
// Otherwise a backlog of days could hold up every other write for minutes.
const most_looks = 288

// The readings from `first` up to the probe's latest.
data Stretch { first: Reading, low: Degrees, high: Degrees }

fn Stretch.with_reading(self, reading: Reading) -> Stretch? {
  low = min(@low, reading.temperature)
  high = max(@high, reading.temperature)
  if high - low <= widest_flicker { Stretch { first: @first, low, high } } else { none }
}

data Span { from: Elapsed, to: Elapsed }

pub type Stillness {
  // The longest comes first. If a reading ends it, the next that can take the reading carries on.
  stretches: List<Stretch> = [],
  heard_at: Elapsed = 0,
  late: Span? = none,  // the other shelves' readings that have arrived since, and aren't newer
}

pub Stillness is store.Row

pub fn Stillness.new() -> Stillness { Stillness {} }

pub fn Stillness.add(edit self, reading: Reading) {
  if reading.at - @heard_at > longest_step { @stretches.clear() }
  @stretches = @stretches.filter_map(it => it.with_reading(reading))
  @stretches.push(Stretch { first: reading, low: reading.temperature, high: reading.temperature })

  // Those with the same bounds will end together, so only the longest matters.
  @stretches.dedup_by(it => (it.low.units, it.high.units))
  @heard_at = reading.at
  @late = none
}

pub fn Stillness.note_other_shelf(edit self, at: Elapsed) {
  if at > @heard_at { return }
  span = @late else Span { from: at, to: at }
  @late = Span { from: min(span.from, at), to: max(span.to, at) }
}

// If this next reading shows that the probe on `shelf` is stuck, returns when its stretch began.
// `others` are the other working shelves.
pub fn Stillness.stuck_since(
  self,
  reading: Reading,
  history: History,
  shelf: Int,
  others: [Int],
) -> Elapsed? {
  if reading.at - @heard_at > longest_step { return none }
  first = (try @stretches.first_where(it => it.with_reading(reading) is not none)).first
  if reading.at - first.at < still_for { return none }
  if is_left_behind(first, reading, history, others) { return first.at }

  // Late readings may show that the others left it for a while, and have come back.
  span = try @late
  from = max(span.from, first.at + still_for)
  stride = max(60, (span.to - from) / most_looks)
  for look in 0..(span.to - from).floor_div(stride) + 1 {
    at = from + look * stride
    (_, own) = history.ends(shelf, first.at, at) else continue
    if is_left_behind(first, Reading { ..own, at: Elapsed(at) }, history, others) {
      return first.at
    }
  }

  none
}

fn is_left_behind(first: Reading, last: Reading, history: History, others: [Int]) -> Bool {
  seen = others.filter_map(other => history.ends(other, first.at, last.at))
  gone = seen.count(((then, now)) => distance(now, last) - distance(then, first) > left_by)
  2 * gone > seen.size
}

fn distance(one: Reading, other: Reading) -> Degrees { (one.temperature - other.temperature).abs() }
