// Why a few stretches are enough to know how long a probe has been still.
part of stillness

spec fn are_longest_first(stretches: [Stretch]) -> Bool {
  every later in 0..stretches.size {
    every earlier in 0..later { stretches[earlier].first.at <= stretches[later].first.at }
  }
}

spec fn Stretch.fits(self, own: [Reading]) -> Bool {
  @high.units - @low.units <= 100 and any first in 0..own.size {
    own[first] == @first and stays_in(own, first, @low.units, @high.units)
  }
}

// Some stretch goes back at least to `since`, and lies in the degree above `floor`.
spec fn has_stretch(stretches: [Stretch], since: Int, floor: Int) -> Bool {
  any stretch in stretches {
    stretch.first.at <= since and floor <= stretch.low.units and stretch.high.units <= floor + 100
  }
}

spec fn Stretch.takes(self, reading: Reading) -> Bool {
  max(@high, reading.temperature).units - min(@low, reading.temperature).units <= 100
}

spec fn Stretch.widened(self, reading: Reading) -> Stretch {
  Stretch {
    first: @first,
    low: min(@low, reading.temperature),
    high: max(@high, reading.temperature),
  }
}

spec fn widened(stretches: [Stretch], reading: Reading) -> [Stretch] {
  claim every it in result {
    any was in stretches { was.takes(reading) and it == was.widened(reading) }
  }

  claim every was in stretches {
    if was.takes(reading) { result.has(was.widened(reading)) }
  }

  claim if are_longest_first(stretches) { are_longest_first(result) }

  last = stretches.last() else return []
  rest = widened(stretches[..stretches.size - 1], reading)
  if last.takes(reading) { rest + [last.widened(reading)] } else { rest }
}

spec fn merged(stretches: [Stretch]) -> [Stretch] {
  stretches.deduped_by(it => (it.low.units, it.high.units))
}

spec fn carried_on(before: Stillness, reading: Reading) -> [Stretch] {
  fresh = Stretch { first: reading, low: reading.temperature, high: reading.temperature }
  if reading.at - before.heard_at > 120 {
    [fresh]
  } else {
    widened(before.stretches, reading) + [fresh]
  }
}

spec fn next_stretches(before: Stillness, reading: Reading) -> [Stretch] {
  merged(carried_on(before, reading))
}

proof fn merging_keeps_the_longest(stretches: [Stretch]) {
  require are_longest_first(stretches)
  claim every kept in merged(stretches) { stretches.has(kept) }
  claim are_longest_first(merged(stretches))
  claim every it in stretches {
    any kept in merged(stretches) {
      kept.first.at <= it.first.at and kept.low == it.low and kept.high == it.high
    }
  }

  if not stretches.is_empty() { merging_keeps_the_longest(stretches[..stretches.size - 1]) }
}

proof fn widened_still_fits(stretch: Stretch, own: [Reading], reading: Reading) {
  require stretch.fits(own) and stretch.takes(reading)
  require reading.at - (own.last()?.at else 0) <= 120

  spec wider = stretch.widened(reading)
  claim wider.fits(own + [reading])
  claim any first in 0..own.size {
    own[first] == stretch.first and is_still(own + [reading], first)
  }
}

proof fn a_stretch_that_takes_it_is_still(before: Stillness, own: [Reading], reading: Reading) {
  claim every stretch in before.stretches {
    if before.describes(own) and stretch.takes(reading) and reading.at - before.heard_at <= 120 {
      any first in 0..own.size {
        own[first] == stretch.first and is_still(own + [reading], first)
      }
    }
  } by {
    widened_still_fits(stretch, own, reading)
  }
}

proof fn band_has_stretch(
  before: Stillness,
  own: [Reading],
  reading: Reading,
  first: Int,
  floor: Int,
) {
  require before.describes(own) and 0 <= first < own.size
  require -0x8000_0000_0000_0000 <= floor <= 0x7fff_ffff_ffff_ffff
  require stays_in(own + [reading], first, floor, floor + 100)
  claim reading.at - before.heard_at <= 120
  claim any it in before.stretches { it.takes(reading) and it.first.at <= own[first].at }
  claim has_stretch(widened(before.stretches, reading), own[first].at, floor)

  prove has_stretch(before.stretches, own[first].at, floor)
}

proof fn some_stretch_takes_it(before: Stillness, own: [Reading], reading: Reading) {
  claim every first in 0..own.size {
    every floor: Int {
      if before.describes(own) and stays_in(own + [reading], first, floor, floor + 100) {
        reading.at - before.heard_at <= 120
          and any it in before.stretches { it.takes(reading) and it.first.at <= own[first].at }
      }
    }
  }
}

proof fn adding_keeps_it_true(
  before: Stillness,
  after: Stillness,
  own: [Reading],
  reading: Reading,
) {
  require before.describes(own) and reading.at >= before.heard_at
  require after.heard_at == reading.at and after.stretches == next_stretches(before, reading)
  claim after.describes(own + [reading])

  spec longer = own + [reading]
  spec carried = carried_on(before, reading)

  // Each stretch that carries on is really still, and merging drops only the shorter of two alike.
  prove every it in carried { it.first.at <= reading.at and it.fits(longer) }
  merging_keeps_the_longest(carried)

  // Any band that holds the newest readings held those before this one, so it has a stretch.
  prove every first in 0..longer.size {
    every floor: Int {
      if stays_in(longer, first, floor, floor + 100) {
        has_stretch(after.stretches, longer[first].at, floor)
      }
    }
  } by {
    if first < own.size { band_has_stretch(before, own, reading, first, floor) }
  }
}
