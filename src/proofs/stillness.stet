// Why a few stretches are enough to know how long a probe has been still.
part of stillness

spec fn are_longest_first(stretches: [Stretch]) -> Bool {
  every later in 0..stretches.size {
    every earlier in 0..later { stretches[earlier].first.at <= stretches[later].first.at }
  }
}

spec fn Stretch.fits(self, own: [Heard]) -> Bool {
  @high.units - @low.units <= 100 and any first in 0..own.size {
    @first.is_of(own[first]) and stays_in(own, first, @low.units, @high.units)
  }
}

// Some stretch goes back at least to `since`, and lies in the degree above `floor`.
spec fn has_stretch(stretches: [Stretch], since: Int, floor: Int) -> Bool {
  any stretch in stretches {
    stretch.first.at <= since and floor <= stretch.low.units and stretch.high.units <= floor + 100
  }
}

spec fn Stretch.takes(self, heard: Heard) -> Bool {
  max(@high, heard.sent).units - min(@low, heard.sent).units <= 100
}

spec fn Stretch.widened(self, heard: Heard) -> Stretch {
  Stretch { first: @first, low: min(@low, heard.sent), high: max(@high, heard.sent) }
}

spec fn widened(stretches: [Stretch], heard: Heard) -> [Stretch] {
  claim every it in result {
    any was in stretches { was.takes(heard) and it == was.widened(heard) }
  }

  claim every was in stretches {
    if was.takes(heard) { result.has(was.widened(heard)) }
  }

  claim if are_longest_first(stretches) { are_longest_first(result) }

  last = stretches.last() else return []
  rest = widened(stretches[..stretches.size - 1], heard)
  if last.takes(heard) { rest + [last.widened(heard)] } else { rest }
}

spec fn merged(stretches: [Stretch]) -> [Stretch] {
  stretches.deduped_by(it => (it.low.units, it.high.units))
}

spec fn carried_on(before: Stillness, heard: Heard) -> [Stretch] {
  require -50 <= heard.sent <= 1800

  fresh = Stretch.of(heard)
  if heard.at - before.heard_at > 120 {
    [fresh]
  } else {
    widened(before.stretches, heard) + [fresh]
  }
}

spec fn next_stretches(before: Stillness, heard: Heard) -> [Stretch] {
  require -50 <= heard.sent <= 1800

  merged(carried_on(before, heard))
}

proof fn merging_keeps_the_longest(stretches: [Stretch]) {
  require are_longest_first(stretches)
  claim every kept in merged(stretches) { stretches.has(kept) }
  claim are_longest_first(merged(stretches))
  claim every it in stretches {
    any kept in merged(stretches) {
      kept.first.at <= it.first.at and kept.low == it.low and kept.high == it.high
    }
  }

  if not stretches.is_empty() { merging_keeps_the_longest(stretches[..stretches.size - 1]) }
}

proof fn widened_still_fits(stretch: Stretch, own: [Heard], heard: Heard) {
  require stretch.fits(own) and stretch.takes(heard)
  require heard.at - (own.last()?.at else 0) <= 120

  spec wider = stretch.widened(heard)
  claim wider.fits(own + [heard])
  claim any first in 0..own.size {
    stretch.first.is_of(own[first]) and is_still(own + [heard], first)
  }
}

proof fn a_stretch_that_takes_it_is_still(before: Stillness, own: [Heard], heard: Heard) {
  claim every stretch in before.stretches {
    if before.describes(own) and stretch.takes(heard) and heard.at - before.heard_at <= 120 {
      any first in 0..own.size {
        stretch.first.is_of(own[first]) and is_still(own + [heard], first)
      }
    }
  } by {
    widened_still_fits(stretch, own, heard)
  }
}

proof fn band_has_stretch(before: Stillness, own: [Heard], heard: Heard, first: Int, floor: Int) {
  require before.describes(own) and 0 <= first < own.size
  require -0x8000_0000_0000_0000 <= floor <= 0x7fff_ffff_ffff_ffff
  require stays_in(own + [heard], first, floor, floor + 100)
  claim heard.at - before.heard_at <= 120
  claim any it in before.stretches { it.takes(heard) and it.first.at <= own[first].at }
  claim has_stretch(widened(before.stretches, heard), own[first].at, floor)

  prove has_stretch(before.stretches, own[first].at, floor)
}

proof fn some_stretch_takes_it(before: Stillness, own: [Heard], heard: Heard) {
  claim every first in 0..own.size {
    every floor: Int {
      if before.describes(own) and stays_in(own + [heard], first, floor, floor + 100) {
        heard.at - before.heard_at <= 120
          and any it in before.stretches { it.takes(heard) and it.first.at <= own[first].at }
      }
    }
  }
}

proof fn adding_keeps_it_true(before: Stillness, after: Stillness, own: [Heard], heard: Heard) {
  require before.describes(own) and heard.at >= before.heard_at and -50 <= heard.sent <= 1800
  require after.heard_at == heard.at and after.stretches == next_stretches(before, heard)
  claim after.describes(own + [heard])

  spec longer = own + [heard]
  spec carried = carried_on(before, heard)

  // Each stretch that carries on is really still, and merging drops only the shorter of two alike.
  prove every it in carried { it.first.at <= heard.at and it.fits(longer) }
  merging_keeps_the_longest(carried)

  // Any band that holds the newest readings held those before this one, so it has a stretch.
  prove every first in 0..longer.size {
    every floor: Int {
      if stays_in(longer, first, floor, floor + 100) {
        has_stretch(after.stretches, longer[first].at, floor)
      }
    }
  } by {
    if first < own.size { band_has_stretch(before, own, heard, first, floor) }
  }
}
