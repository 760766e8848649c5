// Searches the other shelves' late readings for a time when they had left a still probe.
part of stillness

// Late readings are looked at minute by minute, or at about this many moments if that's fewer.
// Otherwise a backlog of days could hold up every other write for minutes.
const most_looks = 288

// So few looks are quicker to take than to rule out by halves.
const few_looks = 8

// Whether most of the others had left a probe that's been still from `since`, at one of the times
// that are `stride` apart from `from` through `to`. Slow probes keep that span hours long at each
// reading of a backlog, so as much of it as can be is ruled out at once.
fn was_left_behind(
  shelf: Int,
  since: Int,
  from: Int,
  to: Int,
  stride: Int,
  history: History,
  others: [Int],
) -> Bool {
  require stride > 0
  decreases to - from
  claim if result {
    any at in from..to + 1 {
      history.movement(shelf, since, at) is some(own)
        and most_have_left(own, since, at, history, others)
    }
  }

  if to < from or not may_be_left_behind(shelf, since, from, to, history, others) { return false }
  looks = (to - from) / stride + 1
  if looks > few_looks {
    middle = from + looks / 2 * stride

    // allow(deep-input): each call has half of the looks, and there are only some hundreds.
    return was_left_behind(shelf, since, from, middle - stride, stride, history, others)
      or was_left_behind(shelf, since, middle, to, stride, history, others)
  }

  for look in 0..looks {
    at = from + look * stride
    own = history.movement(shelf, since, at) else continue
    if is_left_behind(own, since, at, history, others) { return true }
  }

  false
}

// This is only false if the probe wasn't left behind at any time from `from` through `to`, so it's
// safe to skip them all. That isn't proved, but stillness.tests compares the search with a look at
// every minute. Here's why it holds.
//
// - An envelope covers a shelf's movement to each of those times. The still probe's own `now` is
//   within a flicker of its `then`, which has had the same changes of offset.
// - So no shelf can have got further away than the most that it may be from the probe now, less the
//   least that it may have been then. If that's too little, it hadn't gone at any of the times.
// - Such a shelf only votes against once it has a reading. So it has only certainly `stayed` at all
//   of the times if it had one by `from`.
// - At each time, then, at most `may_have_gone` shelves had gone, and at least `stayed` hadn't.
//   That leaves no majority unless the first is larger, which it can't be once half have stayed.
fn may_be_left_behind(
  shelf: Int,
  since: Int,
  from: Int,
  to: Int,
  history: History,
  others: [Int],
) -> Bool {
  own_then = history.envelope(shelf, since, from, to)?.then else return false
  own_now = own_then.widened_by(widest_flicker)
  var may_have_gone = 0, stayed = 0
  for other in others {
    seen = history.envelope(other, since, from, to) else continue
    if seen.now.furthest_from(own_now) - seen.then.nearest_to(own_then) > left_by {
      may_have_gone += 1
    } else if seen.first_at <= from {
      stayed += 1
      if 2 * stayed >= others.size { return false }
    }
  }

  may_have_gone > stayed
}
