// Decides which of a probe's readings can be trusted, and when the probe has failed.
import server/store
import ./heatwork { longest_step }
import ./stillness { Stillness }
import ./units { Celsius, Degrees, Elapsed, Name, Reading }

// From one reading to the next, a real shelf moves by at most `largest_swing`, plus
// `fastest_per_minute` for each minute between them.
const largest_swing: Degrees = 30
const fastest_per_minute: Degrees = 20

// In a lit kiln, a working probe never repeats itself exactly for this many seconds.
pub const stuck_after = 15 * 60

pub type Fault = stuck(Celsius) | jumped(from: Celsius, to: Celsius) | impossible(Degrees)
pub data Failure { probe: Name, at: Elapsed, fault: Fault }

pub type Probe {
  pub readonly name: Name,
  pub readonly latest: Reading? = none,
  pub readonly failure: Failure? = none,

  // Heatwork can't be taken back, so repeats wait here until the probe shows that it can still
  // move.
  held: List<Reading> = [],
  repeating_for: Int = 0,  // in seconds
  pub readonly stillness: Stillness = Stillness(),
}

pub Probe is store.Row

// A spare starts from its shelf's last trusted reading, so that its first one is checked too.
pub fn Probe.new(name: Name, latest: Reading? = none) -> Probe { Probe { name, latest } }

// Returns the readings that can now be trusted, oldest first. `is_left_behind` is the verdict of
// `Stillness.stuck_since` on this reading.
pub fn Probe.check(
  edit self,
  at: Elapsed,
  degrees: Degrees,
  is_lit: Bool,
  is_left_behind: Bool = false,
) -> List<Reading> {
  require @failure is none
  require if @latest is some(previous) { at > previous.at }
  claim @name == old @name
  claim if @failure is some(failure) { failure.probe == @name and result.is_empty() }

  claim if is_left_behind { @failure is not none }

  // A jump always fails the probe. A reading that moves believably only does if it's left behind.
  claim if old @latest is some(previous)
      and -50 <= degrees <= 1800
      and degrees != previous.temperature {
    hundredths = (degrees.units - previous.temperature.units).abs()
    is_too_far = 60 * (hundredths - 3000) > 2000 * (at - previous.at)
    (@failure is not none) == (is_too_far or is_left_behind)
  }

  temperature = Celsius.of(degrees) else return @set_aside(at, :impossible(degrees))
  if is_left_behind { return @set_aside(at, :stuck(temperature)) }
  reading = Reading { at, temperature }
  @stillness.add(reading)
  if @latest is some(previous) {
    if is_jump(previous, reading) {
      return @set_aside(at, :jumped(previous.temperature, temperature))
    }

    if is_lit and temperature == previous.temperature { return @hold_back(previous, reading) }
  }

  @latest = reading
  @release() + [reading]
}

pub fn Probe.note_other_shelf(edit self, at: Elapsed) { @stillness.note_other_shelf(at) }

// Gives up the readings that were waiting.
pub fn Probe.release(edit self) -> List<Reading> {
  @repeating_for = 0
  replace(edit @held, [])
}

fn is_jump(from: Reading, to: Reading) -> Bool {
  beyond_swing = (to.temperature - from.temperature).abs() - largest_swing
  beyond_swing * 60 > fastest_per_minute * (to.at - from.at)
}

fn Probe.hold_back(edit self, previous: Reading, repeat: Reading) -> List<Reading> {
  // A gap counts as just one step, since the probe may have moved and come back meanwhile.
  @repeating_for += min(repeat.at - previous.at, longest_step)
  if @repeating_for >= stuck_after { return @set_aside(repeat.at, :stuck(repeat.temperature)) }

  // A repeat between two others adds nothing, unless leaving it out would make a gap.
  if @held.size >= 2 and repeat.at - @held[@held.size - 2].at <= longest_step { _ = @held.pop() }
  @held.push(repeat)
  @latest = repeat
  []
}

fn Probe.set_aside(edit self, at: Elapsed, fault: Fault) -> List<Reading> {
  @failure = Failure { probe: @name, at, fault }
  @held.clear()
  []
}
