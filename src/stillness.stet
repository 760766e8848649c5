// Finds a probe that stays still, give or take a flicker, while the other shelves move away from
// it. It goes by what the probe sent, so a change of offset doesn't end a stretch.
part stillness/late, proofs/stillness

import server/store
import ./heatwork { longest_interval }
import ./history { History, Movement }
import ./units { Celsius, coldest, Degrees, Elapsed, Heard, hottest, widest_flicker }

// A probe is stuck if it has stayed within `widest_flicker` for `still_for` seconds, and most of
// the other shelves have got more than `left_by` further from it.
const still_for = 30 * 60
const left_by: Degrees = 50

// When a stretch began, and what the probe sent then.
pub data Start { at: Elapsed, sent: Celsius }

Start is store.Row { sent as "temperature" }

// What the probe has sent, from `first` up to its latest reading.
data Stretch { first: Start, low: Degrees, high: Degrees }

fn Stretch.of(heard: Heard) -> Stretch {
  require coldest <= heard.sent <= hottest

  Stretch { first: Start { at: heard.at, sent: heard.sent }, low: heard.sent, high: heard.sent }
}

fn Stretch.with_reading(self, heard: Heard) -> Stretch? {
  low = min(@low, heard.sent)
  high = max(@high, heard.sent)
  if high - low <= widest_flicker { Stretch { first: @first, low, high } } else { none }
}

data Span { from: Elapsed, to: Elapsed }

pub type Stillness {
  // The longest comes first. If a reading ends it, the next that can take the reading carries on.
  stretches: List<Stretch> = [],
  heard_at: Elapsed = 0,
  late: Span? = none,  // the other shelves' readings that have arrived since, and aren't newer
}

pub Stillness is store.Row

pub fn Stillness.new() -> Stillness {
  claim result.describes([])

  Stillness {}
}

// The time of the latest reading that it was given.
pub fn Stillness.latest_at(self) -> Elapsed? {
  claim every own: List<Heard> {
    if @describes(own) { result == own.last()?.at }
  } by {
    if own.last() is some(last) {
      prove stays_in(own, own.size - 1, last.sent.units, last.sent.units + 100)
    }
  }

  if @stretches.is_empty() { none } else { @heard_at }
}

pub fn Stillness.add(edit self, heard: Heard) {
  claim every own: List<Heard> {
    if (old self).describes(own) and heard.at >= old @heard_at { @describes(own + [heard]) }
  } by {
    adding_keeps_it_true(old self, self, own, heard)
  }

  if heard.at - @heard_at > longest_interval { @stretches.clear() }
  spec unbroken = @stretches
  @stretches = @stretches.filter_map(it => it.with_reading(heard))
  prove @stretches == widened(unbroken, heard)
  @stretches.push(Stretch.of(heard))

  // Those with the same bounds will end together, so only the longest matters.
  @stretches.dedup_by(it => (it.low.units, it.high.units))
  @heard_at = heard.at
  @late = none
}

pub fn Stillness.note_other_shelf(edit self, at: Elapsed) {
  claim every own: List<Heard> { @describes(own) == (old self).describes(own) }

  // No late reading is left out of the span that the next judgment looks back over.
  claim if at <= @heard_at { @late is some(span) and span.from <= at <= span.to }
  claim if old @late is some(was) {
    @late is some(span) and span.from <= was.from and span.to >= was.to
  }

  if at > @heard_at { return }
  span = @late else Span { from: at, to: at }
  @late = Span { from: min(span.from, at), to: max(span.to, at) }
}

// The earliest reading from which the probe has been still, if this one comes next.
pub fn Stillness.stretch_start(self, heard: Heard) -> Start? {
  claim every own: List<Heard> {
    if @describes(own) and result is some(start) {
      any first in 0..own.size { start.is_of(own[first]) and is_still(own + [heard], first) }
    }
  } by {
    a_stretch_that_takes_it_is_still(self, own, heard)
  }

  claim every own: List<Heard> {
    every first in 0..own.size {
      if @describes(own) and is_still(own + [heard], first) {
        result is some(start) and start.at <= own[first].at
      }
    }
  } by {
    some_stretch_takes_it(self, own, heard)
  }

  if heard.at - @heard_at > longest_interval { return none }
  @stretches.first_where(it => it.with_reading(heard) is not none)?.first
}

// If this next reading shows that the probe on `shelf` is stuck, returns when its stretch began.
// `others` are the other working shelves.
pub fn Stillness.stuck_since(
  self,
  heard: Heard,
  history: History,
  shelf: Int,
  others: [Int],
) -> Elapsed? {
  // A probe that has been still for 30 minutes is always found once most of the others have left.
  claim if @stretch_start(heard) is some(first) and heard.at - first.at >= 30 * 60 {
    own = Movement { then: first.sent + heard.offset(), now: heard.temperature }
    if most_have_left(own, first.at, heard.at, history, others) { result == first.at }
  }

  // No other is, unless late readings show that most had left it at some time after 30 minutes.
  claim if result is some(since) {
    @stretch_start(heard) is some(first)
      and since == first.at
      and heard.at - first.at >= 30 * 60
      and (most_have_left(
        Movement { then: first.sent + heard.offset(), now: heard.temperature },
        first.at,
        heard.at,
        history,
        others,
      )
        or (@late is some(span) and any at in max(span.from, first.at + 30 * 60)..span.to + 1 {
          history.movement(shelf, first.at, at) is some(own)
            and most_have_left(own, first.at, at, history, others)
        }))
  }

  first = try @stretch_start(heard)
  if heard.at - first.at < still_for { return none }
  so_far = Movement { then: first.sent + heard.offset(), now: heard.temperature }
  if is_left_behind(so_far, first.at, heard.at, history, others) { return first.at }

  // Late readings may show that the others left it for a while, and have come back.
  span = try @late
  from = max(span.from, first.at + still_for)
  stride = max(60, (span.to - from) / most_looks)
  if was_left_behind(shelf, first.at, from, span.to, stride, history, others) {
    first.at
  } else {
    none
  }
}

// `own` is the still probe's movement between those two times.
fn is_left_behind(own: Movement, from: Int, to: Int, history: History, others: [Int]) -> Bool {
  claim result == most_have_left(own, from, to, history, others)

  seen = others.filter_map(other => history.movement(other, from, to))
  gone = seen.count(it => (it.now - own.now).abs() - (it.then - own.then).abs() > left_by)
  2 * gone > seen.size
}

// ## The rule as README.md gives it, for claims

// Over half of the other shelves that have readings in the stretch are over 50 degrees further off.
spec fn most_have_left(own: Movement, from: Int, to: Int, history: History, others: [Int]) -> Bool {
  seen = others.filter_map(other => history.movement(other, from, to))
  gone = seen.count(it => apart(it.now, own.now) > apart(it.then, own.then) + 5000)
  gone > seen.size - gone
}

spec fn apart(one: Degrees, other: Degrees) -> Int { max(one, other).units - min(one, other).units }

spec fn Start.is_of(self, heard: Heard) -> Bool { @at == heard.at and @sent == heard.sent }

// From `first` on, the readings have no gap, and some band that's 1 degree wide has them all.
spec fn is_still(own: [Heard], first: Int) -> Bool {
  any floor: Int { stays_in(own, first, floor, floor + 100) }
}

spec fn stays_in(own: [Heard], first: Int, low: Int, high: Int) -> Bool {
  0 <= first < own.size
    and (every at in first..own.size { low <= own[at].sent.units <= high })
    and every at in first + 1..own.size { own[at].at - own[at - 1].at <= 120 }
}

// Whether this is a true summary of `own`, which are all of the readings that it has been given.
pub spec fn Stillness.describes(self, own: [Heard]) -> Bool {
  @heard_at == (own.last()?.at else 0)
    and are_longest_first(@stretches)
    and (every stretch in @stretches { stretch.first.at <= @heard_at and stretch.fits(own) })
    and every first in 0..own.size {
      every floor: Int {
        if stays_in(own, first, floor, floor + 100) {
          has_stretch(@stretches, own[first].at, floor)
        }
      }
    }
}
