// The proofs about a still probe take the history's word for what the other shelves read.
import ./units { Celsius, Elapsed }

type ShelfNumber = Int where 0 <= it <= 1

// Times are in ticks of 100 seconds, so that they often meet each other and the end of a period.
type Ticks = Int where 1 <= it <= 7

type Change =
  | add(ShelfNumber, Ticks)
  | add_two(ShelfNumber, Ticks)
  | change_offset(ShelfNumber, Ticks)
  | add_spare(ShelfNumber, Ticks)
  | forget_last(ShelfNumber, Ticks)
  | forget_within(ShelfNumber, low: Ticks, width: Ticks)

// A change of offset, or with no `added`, the first reading of a new probe.
data Event { at: Int, added: Degrees? }

fn plain_as_of(reading: Reading, events: [Event], until: Int) -> Degrees {
  var degrees = Degrees(reading.temperature)
  for it in events.filter(it => reading.at < it.at <= until) { degrees += it.added else break }
  degrees
}

fn expect_same_ends(
  history: History,
  shelf: ShelfNumber,
  readings: [Reading],
  events: [Event],
  until: Int,
) {
  expect history.latest(shelf) == readings.last()
  expect history.has_moved(shelf) == (readings.size > 1)
  for from in 0..=until by 100 {
    for to in [from, from + 99, from + 100, from + 700, until] {
      inside = readings.filter(it => from <= it.at <= to)
      expected = if inside.is_empty() { none } else { some((inside[0], inside[inside.size - 1])) }
      expect history.ends(shelf, from, to) == expected
      expect history.movement(shelf, from, to) == expected.map(((first, last)) => Movement {
        then: plain_as_of(first, events, last.at),
        now: last.temperature,
      })

      // This envelope is from the start, or from this span's.
      since = if from % 200 == 0 { 0 } else { from }
      envelope = history.envelope(shelf, since, from, to)
      for at in [from, (from + to) / 2, to].filter(it => from <= it <= to) {
        moved = history.movement(shelf, since, at)
        expect (moved is not none) == (envelope is some(it) and it.first_at <= at)
        if (moved, envelope) is (some(Movement { then, now }), some(it)) {
          expect it.then.low <= then <= it.then.high and it.now.low <= now <= it.now.high
        }
      }
    }
  }
}

test "the history agrees with a plain list of each shelf's readings" (changes: [Change]) {
  var history = History(), plain = List.filled(2, List<Reading>()), until = 0
  var events = List.filled(2, List<Event>())
  for number, change in changes.first_items(12) {
    match change {
      :add(shelf, ticks) | :add_two(shelf, ticks) => {
        first = (plain[shelf].last()?.at else -100) + 100 * ticks
        count = if change is :add_two(_, _) { 2 } else { 1 }
        readings = List.filled_by(count, it => Reading {
          at: Elapsed(first + 100 * it),
          temperature: Celsius(number * 7 % 12 * 4),
        })

        history.add(shelf, readings)
        plain[shelf].extend(readings)
        until = max(until, first + 200)
      }
      :change_offset(shelf, ticks) | :add_spare(shelf, ticks) => {
        at = max(plain[shelf].last()?.at else 0, events[shelf].last()?.at else 0) + 100 * ticks
        added = if change is :change_offset(_, _) { some(Degrees(4 * (ticks - 3))) } else { none }
        match added {
          some(degrees) => history.add_offset_change(shelf, at, degrees)
          none => history.add_stint(shelf, at, Name("{number}"), Offset(Degrees(ticks)))
        }

        events[shelf].push(Event { at, added })
      }
      :forget_last(shelf, ticks) => {
        from = max((plain[shelf].last()?.at else 0) - 100 * (ticks - 1), 0)
        history.forget_from(shelf, from)
        plain[shelf].retain(it => it.at < from)
        events[shelf].retain(it => it.at < from)
      }
      :forget_within(shelf, low, width) => {
        (coolest, warmest) = (Celsius(4 * (low - 1)), Celsius(4 * (low + width - 2)))
        history.forget_last_within(shelf, Band { low: coolest, high: warmest })
        while plain[shelf].last() is some(last)
            and coolest <= plain_as_of(last, events[shelf], longest_firing) <= warmest {
          _ = plain[shelf].pop()
        }

        events[shelf].retain(it => it.at <= (plain[shelf].last()?.at else -1))
      }
    }

    for shelf in 0..2 {
      expect_same_ends(history, shelf, plain[shelf], events[shelf], until)
    }
  }

  history.clear()
  for shelf in 0..2 { expect_same_ends(history, shelf, [], [], until) }
  expect history.offset_changes.size() == 0
    and history.stints.size() == 0
    and history.bands.size() == 0
}

test "readings that were saved before the server kept bands could be anywhere" {
  var history = History()
  history.add(0, [Reading { at: 0, temperature: 900 }, Reading { at: 60, temperature: 990 }])
  history.bands.clear()
  history.add(0, [Reading { at: 120, temperature: 901 }])
  expect history.envelope(0, 0, 60, 120)?.now == Band { low: -50, high: 1800 }
  expect history.envelope(0, 0, 120, 120)?.now == Band { low: 901, high: 901 }
}
