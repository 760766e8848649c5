// Decides which of a probe's readings can be trusted, and when the probe has failed.
import server/store
import ./heatwork { longest_step }
import ./stillness { Stillness }
import ./units { Celsius, corrected, Degrees, Elapsed, Name, Offset, Reading }

// Between two readings, a real shelf moves by at most `largest_swing`, plus `fastest_per_minute`
// for each minute between them. A reading is checked against the one before it, and against all of
// its probe's own from the last `looks_back` seconds.
const largest_swing: Degrees = 30
const fastest_per_minute: Degrees = 20
pub const looks_back = 60

// In a lit kiln, a working probe never repeats itself exactly for this many seconds.
pub const stuck_after = 15 * 60

pub type Fault = stuck(Celsius) | jumped(from: Celsius, to: Celsius) | impossible(Degrees)
pub data Failure { probe: Name, at: Elapsed, fault: Fault }

// One of a probe's own readings, as it was sent and as it was corrected.
pub data Heard { at: Elapsed, sent: Degrees, temperature: Celsius }

pub type Probe {
  pub readonly name: Name,
  pub readonly latest: Reading? = none,
  pub readonly failure: Failure? = none,

  // Heatwork can't be taken back, so repeats wait here until the probe shows that it can still
  // move.
  held: List<Reading> = [],
  repeating_for: Int = 0,  // in seconds
  pub readonly stillness: Stillness = Stillness(),
  pub readonly offset: Offset = 0,  // that was added to its latest reading on this shelf
  earlier: List<Heard> = [],        // those of its last minute that still matter
}

pub Probe is store.Row

// A spare starts from its shelf's last sound reading, so that its first one is checked too.
// It only has `earlier` ones if it has been on this shelf before.
pub fn Probe.new(name: Name, latest: Reading? = none, take earlier: List<Heard> = []) -> Probe {
  claim if earlier.is_empty() { result.has_heard([]) }

  Probe { name, latest, earlier }
}

// Whether it has had a reading believed on this shelf. Until then, `latest` is an earlier probe's.
pub fn Probe.has_read(self) -> Bool { @stillness.latest_at() is not none }

// The step in its corrected readings if the next one has this offset. That isn't a move.
pub fn Probe.step_to(self, offset: Offset) -> Degrees {
  if @has_read() { offset - @offset } else { 0 }
}

// Its own readings on this shelf that a later one may be checked against, oldest first.
pub fn Probe.last_minute(self) -> List<Heard> {
  latest = @latest else return @earlier
  if not @has_read() { return @earlier }
  sent = latest.temperature - @offset
  @earlier + [Heard { at: latest.at, sent, temperature: latest.temperature }]
}

// Returns the corrected readings that can now be trusted, oldest first. `is_left_behind` is the
// verdict of `Stillness.stuck_since` on this reading. One that another probe vouches for isn't a
// jump from the shelf's last.
pub fn Probe.check(
  edit self,
  at: Elapsed,
  sent: Degrees,
  is_lit: Bool,
  is_left_behind: Bool = false,
  is_vouched_for: Bool = false,
  offset: Offset = 0,
) -> List<Reading> {
  require @failure is none
  require if @latest is some(previous) { at > previous.at }
  spec degrees = corrected(sent, offset)
  spec moved = (old self).moved_by(sent, offset)
  claim @name == old @name
  claim if @failure is some(failure) { failure.probe == @name and result.is_empty() }

  claim if is_left_behind { @failure is not none }

  // A jump from the latest fails the probe unless it's vouched for, and one from its own last
  // minute always does. Any other move only does if it's left behind.
  spec has_run_away = (old self).runs_away(at, sent)
  claim if old @latest is some(previous)
      and -50 <= degrees <= 1800
      and moved is some(hundredths)
      and hundredths != 0 {
    is_too_far = 60 * (hundredths - 3000) > 2000 * (at - previous.at)
    (@failure is not none)
      == ((is_too_far and not is_vouched_for) or has_run_away or is_left_behind)
  }

  claim (@failure is not none)
    == (is_left_behind or (old self).is_faulty(at, sent, offset, is_lit, is_vouched_for))
  claim if not (-50 <= degrees <= 1800) { @failure?.fault == :impossible(degrees) }

  // The time that it has repeated itself starts again whenever it moves, or the kiln isn't lit.
  spec is_repeat = moved == 0 and -50 <= degrees <= 1800
  spec repeated_for = if is_lit and is_repeat and old @latest is some(previous) {
    old @repeating_for + min(at - previous.at, 120)
  } else {
    0
  }

  claim if @failure is some(failure) {
    failure.at == at
      and @held.is_empty()
      and (not is_repeat or has_run_away or failure.fault is :stuck(_))
  } else {
    @repeating_for == repeated_for
      and @latest?.at == at
      and @latest?.temperature == degrees
      and @offset == offset
      and (is_vouched_for or not @runs_away(at, sent))
  }

  // A repeat waits. Any other reading that's believed is trusted at once, after those that waited.
  claim if @failure is none and @latest is some(reading) {
    if is_lit and is_repeat {
      result.is_empty() and waits_after(old @held, reading, @held)
    } else {
      result == old @held + [reading] and @held.is_empty()
    }
  }

  // Each reading that's believed goes toward the probe's still stretch, as it was sent.
  claim every own: List<Reading> {
    if @failure is none and (old @stillness).describes(own) and at >= (own.last()?.at else 0) {
      Celsius.of(sent) is some(temperature)
        and @stillness.describes(own + [Reading { at, temperature }])
    }
  }

  // What little it keeps of `own`, its readings as they were sent, finds just the jumps that all of
  // them would. So no reading is believed that's over 50 degrees from one in the minute before.
  claim every own: List<Reading> {
    if (old self).has_heard(own) and (own.is_empty() or not is_vouched_for) {
      (not has_run_away or any it in own { is_recent_jump(it, at, sent) })
        and if @failure is none {
          Celsius.of(sent) is some(temperature)
            and @has_heard(own + [Reading { at, temperature }])
            and (every it in own { not is_recent_jump(it, at, sent) })
            and every it in own { at - it.at > 60 or -50 <= sent - it.temperature <= 50 }
        }
    }
  }

  as_sent = Celsius.of(sent) else return @set_aside(at, :impossible(sent))
  temperature = Celsius.of(sent + offset) else return @set_aside(at, :impossible(sent + offset))
  if is_left_behind { return @set_aside(at, :stuck(temperature)) }
  reading = Reading { at, temperature }
  step = @step_to(offset)
  jumped_from = @jumped_from(at, as_sent, temperature - step, is_vouched_for)
  @earlier = @last_minute().filter(it => it.matters_after(at, as_sent))
  @offset = offset
  @stillness.add(Reading { at, temperature: as_sent })
  if jumped_from is some(from) { return @set_aside(at, :jumped(from, temperature)) }
  if is_lit and @latest is some(previous) and temperature - step == previous.temperature {
    return @hold_back(previous, reading)
  }

  @latest = reading
  @release() + [reading]
}

// The latest reading that this one is too far from. `moved_to` is what it's corrected to, less any
// step that a change of offset made.
fn Probe.jumped_from(
  self,
  at: Elapsed,
  sent: Celsius,
  moved_to: Degrees,
  is_vouched_for: Bool,
) -> Celsius? {
  if @latest is some(previous)
      and not is_vouched_for
      and is_jump(moved_to - previous.temperature, at - previous.at) {
    return previous.temperature
  }

  @earlier.last_where(
    it => at - it.at <= looks_back and is_jump(sent - it.sent, at - it.at)
  )?.temperature
}

pub fn Probe.note_other_shelf(edit self, at: Elapsed) { @stillness.note_other_shelf(at) }

// For a probe that's found to be stuck after its latest reading was believed.
pub fn Probe.set_aside_as_stuck(edit self) {
  require @failure is none and @latest is not none
  claim @name == old @name and @held.is_empty() and @failure?.probe == @name

  latest = @latest else panic("a stuck probe has a reading")
  _ = @set_aside(latest.at, :stuck(latest.temperature))
}

// Gives up the readings that were waiting.
pub fn Probe.release(edit self) -> List<Reading> {
  @repeating_for = 0
  replace(edit @held, [])
}

fn is_jump(change: Degrees, seconds: Int) -> Bool {
  (change.abs() - largest_swing) * 60 > fastest_per_minute * seconds
}

// If the probe has since moved no faster than a shelf can, whatever is a jump from this reading is
// one from the newer reading too. So a sound probe seldom has any earlier ones to save.
fn Heard.matters_after(self, at: Elapsed, sent: Celsius) -> Bool {
  at - @at < looks_back and (sent - @sent).abs() * 60 > fastest_per_minute * (at - @at)
}

fn Probe.hold_back(edit self, previous: Reading, repeat: Reading) -> List<Reading> {
  // A gap counts as just one step, since the probe may have moved and come back meanwhile.
  @repeating_for += min(repeat.at - previous.at, longest_step)
  if @repeating_for >= stuck_after { return @set_aside(repeat.at, :stuck(repeat.temperature)) }

  // A repeat between two others adds nothing, unless leaving it out would make a gap, or would
  // move a change of offset.
  if @held.last_items(2) is [earlier, last]
      and repeat.at - earlier.at <= longest_step
      and earlier.temperature == last.temperature
      and last.temperature == repeat.temperature {
    _ = @held.pop()
  }

  @held.push(repeat)
  @latest = repeat
  []
}

fn Probe.set_aside(edit self, at: Elapsed, fault: Fault) -> List<Reading> {
  @failure = Failure { probe: @name, at, fault }
  @held.clear()
  []
}

// ## For the prover

pub spec fn Probe.waiting(self) -> [Reading] { @held }

// Nothing that it has read, or that's waiting, has changed.
pub spec fn Probe.has_same_readings(self, earlier: Probe) -> Bool {
  self == Probe { ..earlier, stillness: @stillness } and every own: List<Reading> {
    @stillness.describes(own) == earlier.stillness.describes(own)
  }
}

// How many hundredths this reading is from the latest. A probe's own two readings are compared as
// they were sent. A spare's first is compared with its shelf's last, as they're both corrected.
pub spec fn Probe.moved_by(self, sent: Degrees, offset: Offset) -> Int? {
  previous = try @latest
  if @has_read() {
    (sent.units - (previous.temperature.units - @offset.units)).abs()
  } else {
    (sent.units + offset.units - previous.temperature.units).abs()
  }
}

// Whether this is a true summary of `own`, which are all of its readings as they were sent. Each
// that could still be jumped from is kept, or has a newer one that stands for it.
pub spec fn Probe.has_heard(self, own: [Reading]) -> Bool {
  last = own.last() else return not @has_read() and @earlier.is_empty()
  @has_read()
    and @latest is some(latest)
    and latest.at == last.at
    and latest.temperature.units - @offset.units == last.temperature.units
    and (every kept in @earlier {
      any it in own { it.at == kept.at and it.temperature == kept.sent }
    })
    and every it in own {
      it.at <= last.at
        and (last.at - it.at >= 60
          or stands_for(it, last.at, last.temperature)
          or any kept in @earlier { stands_for(it, kept.at, kept.sent) })
    }
}

spec fn stands_for(older: Reading, at: Int, sent: Degrees) -> Bool {
  60 * (sent.units - older.temperature.units).abs() <= 2000 * (at - older.at)
}

spec fn is_recent_jump(from: Reading, at: Int, sent: Degrees) -> Bool {
  at - from.at <= 60
    and 60 * ((sent.units - from.temperature.units).abs() - 3000) > 2000 * (at - from.at)
}

// This reading is a jump from one of its own that came before the latest, and within 60 seconds.
spec fn Probe.runs_away(self, at: Int, sent: Degrees) -> Bool {
  any it in @earlier {
    at - it.at <= 60 and 60 * ((sent.units - it.sent.units).abs() - 3000) > 2000 * (at - it.at)
  }
}

// This reading can't be real, is a jump, or makes 15 minutes of repeats. A gap counts as 2 of them.
pub spec fn Probe.is_faulty(
  self,
  at: Int,
  sent: Degrees,
  offset: Offset,
  is_lit: Bool,
  is_vouched_for: Bool,
) -> Bool {
  if not (-50 <= sent <= 1800 and -5000 <= sent.units + offset.units <= 180_000) { return true }
  if @runs_away(at, sent) { return true }
  previous = @latest else return false
  moved = @moved_by(sent, offset) else return false
  if moved == 0 {
    return is_lit and @repeating_for + min(at - previous.at, 120) >= 15 * 60
  }

  not is_vouched_for and 60 * (moved - 3000) > 2000 * (at - previous.at)
}

// A repeat goes after those that are waiting. It only displaces the last if that makes no gap, and
// the three have one temperature.
spec fn waits_after(before: [Reading], repeat: Reading, after: [Reading]) -> Bool {
  if after == before + [repeat] { return true }
  before.size >= 2
    and repeat.at - before[before.size - 2].at <= 120
    and before[before.size - 2..].all(it => it.temperature == repeat.temperature)
    and after == before[..before.size - 1] + [repeat]
}

// A probe that has just moved goes on to repeat itself at these times, in a lit kiln and with no
// gap. It's set aside if and only if that lasts 15 minutes, and none of the repeats is trusted.
// That's so whichever offset each repeat has, of those that keep it in range.
pub fn is_stuck_after_15_minutes(
  take probe: Probe,
  moved: Reading,
  times: [Elapsed],
  offsets: [Offset],
) -> Bool {
  proved require probe.failure is none and probe.repeating_for == 0 and probe.latest?.at == moved.at
  proved require probe.latest?.temperature == moved.temperature + probe.offset
  proved require not probe.runs_away(moved.at, moved.temperature)  // It was believed.
  proved require probe.has_read() or (probe.offset == 0 and offsets.all(it => it == 0))
  proved require offsets.size == times.size
    and every offset in offsets { -50 <= moved.temperature + offset <= 1800 }
  proved require every index, at in times {
    0 < at - (if index == 0 { moved.at } else { times[index - 1] }) <= 120
  }

  claim result

  for index, at in times {
    spec previous = if index == 0 { moved.at } else { times[index - 1] }

    invariant probe.failure is none and probe.latest?.at == previous
    invariant probe.latest?.temperature == moved.temperature + probe.offset
    invariant probe.has_read() or (probe.offset == 0 and offsets.all(it => it == 0))
    invariant not probe.runs_away(previous, moved.temperature)
    invariant probe.repeating_for == previous - moved.at

    trusted = probe.check(at, moved.temperature, true, offset: offsets[index])
    is_due = at - moved.at >= 15 * 60
    if not trusted.is_empty() or (probe.failure is not none) != is_due { return false }
    if is_due { break }
  }

  true
}
