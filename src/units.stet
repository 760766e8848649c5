// The values that the other modules have in common.

pub type Degrees = Decimal(2)

// A temperature that a kiln's probe can really have.
pub type Celsius = Degrees where coldest <= it <= hottest

pub const coldest: Degrees = -50
pub const hottest: Degrees = 1800

// What's added to the readings of a probe that reads high or low.
pub type Offset = Degrees where -50 <= it <= 50

// A reading that's out of range as it was sent is left that way, so that it still fails its probe.
pub fn corrected(sent: Degrees, offset: Offset) -> Degrees {
  claim result.units == sent.units + (if -50 <= sent <= 1800 { offset.units } else { 0 })

  if Celsius.of(sent) is none { sent } else { sent + offset }
}

// Seconds since the firing began.
pub type Elapsed = Int where 0 <= it <= longest_firing

pub const longest_firing = 14 * 24 * 60 * 60

pub data Reading { at: Elapsed, temperature: Celsius }

// The name of a curve, a firing, a shelf or a probe.
pub type Name = Text where 1 <= it.size <= 64 and is_one_word(it)

fn is_one_word(text: Str) -> Bool {
  text.char_list().all(c => not (c.is_space() or c.is_unsafe_to_print() or c == '='))
}

expect Name.of("上层-2") is not none
expect Name.of(each("", "a b", "a=b", "a\u{1b}[2J", "a".repeat(65))) is none

expect corrected(-40, -10.01) == -50.01 and corrected(-50.01, 10) == -50.01
expect corrected(Degrees.units(Int.max_value()), 50) == Degrees.units(Int.max_value())
