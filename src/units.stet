// The values that the other modules have in common.

pub type Degrees = Decimal(2)

// A temperature that a kiln's probe can really have.
pub type Celsius = Degrees where coldest <= it <= hottest

pub const coldest: Degrees = -50
pub const hottest: Degrees = 1800

// A dead probe's readings are taken to wander by no more than this.
pub const widest_flicker: Degrees = 1

// What's added to the readings of a probe that reads high or low.
pub type Offset = Degrees where -50 <= it <= 50

// Seconds since the firing began.
pub type Elapsed = Int where 0 <= it <= longest_firing

pub const longest_firing = 14 * 24 * 60 * 60

// The name of a curve, a firing, a shelf or a probe.
pub type Name = Text where 1 <= it.size <= 64 and is_one_word(it)

fn is_one_word(text: Str) -> Bool {
  text.char_list().all(c => not (c.is_space() or c.is_unsafe_to_print() or c == '='))
}

expect Name.of("上层-2") is not none
expect Name.of(each("", "a b", "a=b", "a\u{1b}[2J", "a".repeat(65))) is none

// ## Readings

// A temperature that a shelf had. It's always as corrected by its probe's offset.
pub data Reading { at: Elapsed, temperature: Celsius }

// One of a probe's readings, both as it was sent and as it was corrected. A probe's own readings
// are compared by `sent`, so that a change of offset isn't a move.
pub data Heard { at: Elapsed, sent: Degrees, temperature: Celsius }

pub fn Heard.reading(self) -> Reading { Reading { at: @at, temperature: @temperature } }

pub fn Heard.offset(self) -> Offset {
  claim @sent.units + result.units == @temperature.units

  Offset(@temperature - @sent)
}

// One that's out of range has the first of its two figures that's outside.
pub type Corrected = in_range(Heard) | out_of_range(Degrees)

pub fn correct(at: Elapsed, sent: Degrees, offset: Offset) -> Corrected {
  spec is_real = -50 <= sent <= 1800
  spec sum = sent.units + offset.units
  claim (result is :in_range(_)) == (is_real and -5000 <= sum <= 180_000)
  claim match result {
    :in_range(heard) => heard.at == at and heard.sent == sent and heard.temperature.units == sum
    :out_of_range(degrees) => degrees.units == if is_real { sum } else { sent.units }
  }

  if Celsius.of(sent) is none { return :out_of_range(sent) }
  temperature = Celsius.of(sent + offset) else return :out_of_range(sent + offset)
  :in_range(Heard { at, sent, temperature })
}

expect correct(60, 1790, 10) == :in_range(Heard { at: 60, sent: 1790, temperature: 1800 })
expect correct(0, -40, -10.01) == :out_of_range(-50.01)
expect correct(0, -50.01, 10) == :out_of_range(-50.01)

test "correcting a reading that's far out of range doesn't overflow" {
  sent = Degrees.units(each(Int.min_value(), Int.max_value()))
  expect correct(0, sent, each<Offset>(-50, 50)) == :out_of_range(sent)
}
