// Decides which of a probe's readings can be trusted, and when the probe has failed.
import server/store
import ./heatwork { longest_interval }
import ./stillness { Stillness }
import ./units { Celsius, correct, Degrees, Elapsed, Heard, Name, Offset, Reading }

// Between two readings, a real shelf moves by at most `largest_swing`, plus `fastest_per_minute`
// for each minute between them. A reading is checked against the one before it, and against all of
// its probe's own from the last `looks_back` seconds.
const largest_swing: Degrees = 30
const fastest_per_minute: Degrees = 20
pub const looks_back = 60

// In a lit kiln, a working probe never repeats itself exactly for this many seconds.
pub const stuck_after = 15 * 60

pub type Fault = stuck(Celsius) | jumped(from: Celsius, to: Celsius) | impossible(Degrees)
pub data Failure { probe: Name, at: Elapsed, fault: Fault }

// What the rest of the kiln shows about one of a probe's readings.
pub data Evidence {
  is_lit: Bool,
  // the start of its still stretch, if the other shelves have left it
  stuck_since: Elapsed? = none,
  is_vouched_for: Bool = false,  // If so, it isn't a jump from the shelf's last reading.
}

pub type Probe {
  pub readonly name: Name,
  pub readonly latest: Reading? = none,
  pub readonly failure: Failure? = none,

  // Heatwork can't be taken back, so repeats wait here until the probe shows that it can still
  // move.
  held: List<Reading> = [],
  repeating_for: Int = 0,  // in seconds
  pub readonly stillness: Stillness = Stillness(),
  pub readonly offset: Offset = 0,  // that was added to its latest reading on this shelf
  earlier: List<Heard> = [],        // those of its last minute that still matter
}

pub Probe is store.Row

// Only a spare begins with any readings, as shelf/spares.stet explains.
pub fn Probe.new(name: Name, latest: Reading? = none, take earlier: List<Heard> = []) -> Probe {
  claim if earlier.is_empty() { result.has_heard([]) }

  Probe { name, latest, earlier }
}

// Whether it has had a reading believed on this shelf. Until then, `latest` is an earlier probe's.
pub fn Probe.has_read(self) -> Bool { @stillness.latest_at() is not none }

// Its latest reading on this shelf, unless it hasn't had one.
pub fn Probe.own_latest(self) -> Heard? {
  claim (result is not none) == (@has_read() and @latest is not none)
  claim if result is some(heard) { @has_as_latest(heard) }

  latest = try @latest
  if not @has_read() { return none }

  // The saved form of that reading is `latest` and `offset`.
  Heard { at: latest.at, sent: latest.temperature - @offset, temperature: latest.temperature }
}

// Its own readings on this shelf that a later one may be checked against, oldest first.
pub fn Probe.last_minute(self) -> List<Heard> {
  latest = @own_latest() else return @earlier
  @earlier + [latest]
}

// Returns the readings that can now be trusted, oldest first.
pub fn Probe.check(edit self, heard: Heard, evidence: Evidence) -> List<Reading> {
  require @failure is none
  require if @latest is some(previous) { heard.at > previous.at }
  claim @name == old @name
  claim if @failure is some(failure) { failure.probe == @name and result.is_empty() }
  claim (@failure is not none)
    == (evidence.stuck_since is not none
      or (old self).is_faulty(heard, evidence.is_lit, evidence.is_vouched_for))

  // The time that it has repeated itself starts again whenever it moves, or the kiln isn't lit.
  spec has_run_away = (old self).runs_away(heard.at, heard.sent)
  spec is_repeat = (old self).moved_by(heard) == 0
  spec repeated_for = if evidence.is_lit and is_repeat and old @latest is some(previous) {
    old @repeating_for + min(heard.at - previous.at, 120)
  } else {
    0
  }

  claim if @failure is some(failure) {
    failure.at == heard.at
      and @held.is_empty()
      and (not is_repeat or has_run_away or failure.fault is :stuck(_))
  } else {
    @repeating_for == repeated_for
      and @has_as_latest(heard)
      and (evidence.is_vouched_for or not @runs_away(heard.at, heard.sent))
  }

  // A repeat waits. Any other reading that's believed is trusted at once, after those that waited.
  claim if @failure is none and @latest is some(reading) {
    if evidence.is_lit and is_repeat {
      result.is_empty() and waits_after(old @held, reading, @held)
    } else {
      result == old @held + [reading] and @held.is_empty()
    }
  }

  // Each reading that's believed goes toward the probe's still stretch.
  claim every own: List<Heard> {
    if @failure is none
        and (old @stillness).describes(own)
        and heard.at >= (own.last()?.at else 0) {
      @stillness.describes(own + [heard])
    }
  }

  // What little it keeps of `own`, which are all of its readings, finds just the jumps that they
  // would. So no reading is believed that's over 50 degrees from one in the minute before.
  claim every own: List<Heard> {
    if (old self).has_heard(own) and (own.is_empty() or not evidence.is_vouched_for) {
      (not has_run_away or any it in own { is_recent_jump(it, heard.at, heard.sent) })
        and if @failure is none {
          @has_heard(own + [heard])
            and (every it in own { not is_recent_jump(it, heard.at, heard.sent) })
            and every it in own {
              heard.at - it.at > 60 or -5000 <= heard.sent.units - it.sent.units <= 5000
            }
        }
    }
  }

  if evidence.stuck_since is not none { return @set_aside(heard.at, :stuck(heard.temperature)) }
  has_repeated = @change_to(heard) == 0
  jumped_from = @jumped_from(heard, evidence.is_vouched_for)
  @earlier = @last_minute().filter(it => matters_after(it, heard))
  @offset = heard.offset()
  @stillness.add(heard)
  if jumped_from is some(from) {
    return @set_aside(heard.at, :jumped(from, heard.temperature))
  }

  if evidence.is_lit and has_repeated and @latest is some(previous) {
    return @hold_back(previous, heard.reading())
  }

  @latest = heard.reading()
  @release() + [heard.reading()]
}

// How far this reading is above the latest. A spare's first can only be compared with its shelf's
// last as they were both corrected.
fn Probe.change_to(self, heard: Heard) -> Degrees? {
  if @own_latest() is some(own) { return heard.sent - own.sent }
  heard.temperature - (try @latest).temperature
}

// The latest reading that this one is too far from.
fn Probe.jumped_from(self, heard: Heard, is_vouched_for: Bool) -> Celsius? {
  if not is_vouched_for
      and @latest is some(previous)
      and @change_to(heard) is some(change)
      and is_jump(change, heard.at - previous.at) {
    return previous.temperature
  }

  @earlier.last_where(
    it => heard.at - it.at <= looks_back and is_jump(heard.sent - it.sent, heard.at - it.at)
  )?.temperature
}

pub fn Probe.note_other_shelf(edit self, at: Elapsed) { @stillness.note_other_shelf(at) }

// Drops the repeats that were waiting, and so has no readings to return.
pub fn Probe.set_aside(edit self, at: Elapsed, fault: Fault) -> List<Reading> {
  claim @name == old @name and @failure == Failure { probe: @name, at, fault }
  claim result.is_empty() and @held.is_empty()

  @failure = Failure { probe: @name, at, fault }
  @held.clear()
  []
}

// For a probe that's found to be stuck after its latest reading was believed.
pub fn Probe.set_aside_as_stuck(edit self) {
  require @failure is none and @latest is not none
  claim @name == old @name and @held.is_empty() and @failure?.probe == @name

  latest = @latest else panic("a stuck probe has a reading")
  _ = @set_aside(latest.at, :stuck(latest.temperature))
}

// Gives up the readings that were waiting.
pub fn Probe.release(edit self) -> List<Reading> {
  @repeating_for = 0
  replace(edit @held, [])
}

fn is_jump(change: Degrees, seconds: Int) -> Bool {
  (change.abs() - largest_swing) * 60 > fastest_per_minute * seconds
}

// If the probe has since moved no faster than a shelf can, whatever is a jump from the older
// reading is one from the newer too. So a sound probe seldom has any earlier ones to save.
fn matters_after(older: Heard, newer: Heard) -> Bool {
  seconds = newer.at - older.at
  seconds < looks_back and (newer.sent - older.sent).abs() * 60 > fastest_per_minute * seconds
}

fn Probe.hold_back(edit self, previous: Reading, repeat: Reading) -> List<Reading> {
  // A gap counts as just one interval, since the probe may have moved and come back meanwhile.
  @repeating_for += min(repeat.at - previous.at, longest_interval)
  if @repeating_for >= stuck_after { return @set_aside(repeat.at, :stuck(repeat.temperature)) }

  // A repeat between two others adds nothing, unless leaving it out would make a gap, or would
  // move a change of offset.
  if @held.last_items(2) is [earlier, last]
      and repeat.at - earlier.at <= longest_interval
      and earlier.temperature == last.temperature
      and last.temperature == repeat.temperature {
    _ = @held.pop()
  }

  @held.push(repeat)
  @latest = repeat
  []
}

// ## For the prover

pub spec fn Probe.waiting(self) -> [Reading] { @held }

// Nothing that it has read, or that's waiting, has changed.
pub spec fn Probe.has_same_readings(self, earlier: Probe) -> Bool {
  self == Probe { ..earlier, stillness: @stillness } and every own: List<Heard> {
    @stillness.describes(own) == earlier.stillness.describes(own)
  }
}

// Its latest reading is this one, with the offset that was added to it.
pub spec fn Probe.has_as_latest(self, heard: Heard) -> Bool {
  @latest?.at == heard.at
    and @latest?.temperature == heard.temperature
    and @offset.units == heard.temperature.units - heard.sent.units
}

// How many hundredths this reading is from the latest. A probe's own two readings are compared as
// they were sent. A spare's first is compared with its shelf's last, as they're both corrected.
pub spec fn Probe.moved_by(self, heard: Heard) -> Int? {
  previous = try @latest
  if @has_read() {
    (heard.sent.units - (previous.temperature.units - @offset.units)).abs()
  } else {
    (heard.temperature.units - previous.temperature.units).abs()
  }
}

// Whether this is a true summary of `own`, which are all of its readings. Each that could still be
// jumped from is kept, or has a newer one that stands for it.
pub spec fn Probe.has_heard(self, own: [Heard]) -> Bool {
  last = own.last() else return not @has_read() and @earlier.is_empty()
  @has_read()
    and @latest is some(latest)
    and latest.at == last.at
    and latest.temperature.units - @offset.units == last.sent.units
    and (every kept in @earlier {
      any it in own { it.at == kept.at and it.sent == kept.sent }
    })
    and every it in own {
      it.at <= last.at
        and (last.at - it.at >= 60
          or stands_for(it, last.at, last.sent)
          or any kept in @earlier { stands_for(it, kept.at, kept.sent) })
    }
}

spec fn stands_for(older: Heard, at: Int, sent: Degrees) -> Bool {
  60 * (sent.units - older.sent.units).abs() <= 2000 * (at - older.at)
}

spec fn is_recent_jump(from: Heard, at: Int, sent: Degrees) -> Bool {
  at - from.at <= 60 and 60 * ((sent.units - from.sent.units).abs() - 3000) > 2000 * (at - from.at)
}

// This reading is a jump from one of its own that came before the latest, and within 60 seconds.
spec fn Probe.runs_away(self, at: Int, sent: Degrees) -> Bool {
  any it in @earlier {
    at - it.at <= 60 and 60 * ((sent.units - it.sent.units).abs() - 3000) > 2000 * (at - it.at)
  }
}

// This reading is a jump, or makes 15 minutes of repeats. A gap counts as 2 of them.
pub spec fn Probe.is_faulty(self, heard: Heard, is_lit: Bool, is_vouched_for: Bool) -> Bool {
  if @runs_away(heard.at, heard.sent) { return true }
  previous = @latest else return false
  moved = @moved_by(heard) else return false
  if moved == 0 {
    return is_lit and @repeating_for + min(heard.at - previous.at, 120) >= 15 * 60
  }

  not is_vouched_for and 60 * (moved - 3000) > 2000 * (heard.at - previous.at)
}

// A repeat goes after those that are waiting. It only displaces the last if that makes no gap, and
// the three have one temperature.
spec fn waits_after(before: [Reading], repeat: Reading, after: [Reading]) -> Bool {
  if after == before + [repeat] { return true }
  before.size >= 2
    and repeat.at - before[before.size - 2].at <= 120
    and before[before.size - 2..].all(it => it.temperature == repeat.temperature)
    and after == before[..before.size - 1] + [repeat]
}

// A probe that has just moved goes on to repeat itself at these times, in a lit kiln and with no
// gap. It's set aside if and only if that lasts 15 minutes, and none of the repeats is trusted.
// That's so whichever offset each repeat has, of those that keep it in range.
pub fn is_stuck_after_15_minutes(
  take probe: Probe,
  moved_at: Elapsed,
  sent: Celsius,
  times: [Elapsed],
  offsets: [Offset],
) -> Bool {
  proved require probe.failure is none and probe.repeating_for == 0 and probe.latest?.at == moved_at
  proved require probe.latest?.temperature == sent + probe.offset
  proved require not probe.runs_away(moved_at, sent)  // It was believed.
  proved require probe.has_read() or (probe.offset == 0 and offsets.all(it => it == 0))
  proved require offsets.size == times.size
    and every offset in offsets { -50 <= sent + offset <= 1800 }
  proved require every index, at in times {
    0 < at - (if index == 0 { moved_at } else { times[index - 1] }) <= 120
  }

  claim result

  for index, at in times {
    spec previous = if index == 0 { moved_at } else { times[index - 1] }

    invariant probe.failure is none and probe.latest?.at == previous
    invariant probe.latest?.temperature == sent + probe.offset
    invariant probe.has_read() or (probe.offset == 0 and offsets.all(it => it == 0))
    invariant not probe.runs_away(previous, sent)
    invariant probe.repeating_for == previous - moved_at

    :in_range(repeat) = correct(at, sent, offsets[index]) else return false
    trusted = probe.check(repeat, Evidence { is_lit: true })
    is_due = at - moved_at >= 15 * 60
    if not trusted.is_empty() or (probe.failure is not none) != is_due { return false }
    if is_due { break }
  }

  true
}
