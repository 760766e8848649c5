// Generated firings for the rig, and the plain readings of the rules that several subjects share.
import ../heatwork { Heatwork, Mark }
import ../probe { Fault }
import ../units { Degrees, Reading }
import ./rig { Correction, Rig, ShelfNumber }

// ## What three probes send

pub type Change = Int where -40 <= it <= 40  // in tenths of a degree, each minute
pub type Minutes = Int where 1 <= it <= 45
pub type Wait = Int where 1 <= it <= 7   // in minutes
pub type Span = Int where 0 <= it <= 90  // in minutes
pub type Tenths = Int where 0 <= it <= 13_000

pub data Sent { minute: Int, tenths: Int }

pub type Motion = still | creeps | moves(Change) | silent

// How far a shelf moves in this minute, or none if its probe sends nothing.
pub fn Motion.change(self, minute: Int) -> Int? {
  match self {
    :still => 0
    :creeps => if minute % 4 == 0 { 1 } else { 0 }
    :moves(change) => change
    :silent => none
  }
}

pub data Phase { minutes: Minutes, top: Motion, middle: Motion, bottom: Motion }

// What a probe reads, never the same twice in a row.
pub fn log_of(probe: Int, phases: [Phase]) -> List<Sent> {
  var log = List<Sent>(), level = 9000 + 300 * probe
  motions = phases.flat_map(it => List.filled(it.minutes, [it.top, it.middle, it.bottom][probe]))
  for minute, motion in motions {
    level += motion.change(minute) else continue
    log.push(Sent { minute, tenths: if log.last()?.tenths == level { level + 1 } else { level } })
  }

  log
}

// A probe's next few readings, sent together.
pub data Burst { probe: ShelfNumber, count: Minutes }

// ## The rules, read plainly

// The readings since the probe last had a gap, or strayed by more than a degree.
pub fn still_stretch(own: [Sent]) -> [Sent] {
  var first = own.size - 1, low = own[first].tenths, high = low
  while first > 0 and own[first].minute - own[first - 1].minute <= 2 {
    low = min(low, own[first - 1].tenths)
    high = max(high, own[first - 1].tenths)
    if high - low > 10 { break }
    first -= 1
  }

  own[first..]
}

pub fn agree(one: Sent, other: Sent) -> Bool {
  (one.tenths - other.tenths).abs() <= 500 and (one.minute - other.minute).abs() <= 5
}

// What `straight_curve` does in a second, at a temperature in hundredths of a degree.
pub fn plain_work(hundredths: Int) -> Int { 10 * (hundredths - 100_000).clamp(0, 80_000) }

// The marks for these trusted readings, of which the first is at the start.
pub fn plain_marks(trusted: [Sent]) -> List<Mark> {
  var marks = List<Mark>(), total = Heatwork {}, seen = List<Int>()
  for index in 1..trusted.size {
    (from, to) = (10 * trusted[index - 1].tenths, 10 * trusted[index].tenths)
    seconds = 60 * (trusted[index].minute - trusted[index - 1].minute)
    for second in 1..=seconds {
      if seconds > 120 {
        margin = 1000 + 500 * min(second, seconds - second) / 60
        total.low += plain_work(min(from, to) - margin)
        total.high += plain_work(max(from, to) + margin)
      } else {
        hundredths = from + (to - from) * second / seconds
        total.low += plain_work(hundredths)
        total.high += plain_work(hundredths)
        seen.push(hundredths)
      }

      if (60 * trusted[index - 1].minute + second) % 300 == 0 {
        mean = Degrees.units(seen.sum()).div(300, :half_even)
        marks.push(Mark { heatwork: total, mean: if seen.size == 300 { mean } else { none } })
        seen.clear()
      }
    }
  }

  marks
}

// ## One shelf whose probes send often

pub type Seconds = Int where 1 <= it <= 70
pub type Stride = Int where 1 <= it <= 350  // in tenths of a degree
pub type Count = Int where 1 <= it <= 8

// What happens on shelf 0. A probe that's swapped off may come back.
pub type Turn =
  | rises(Stride, Seconds, Count)
  | falls(Stride, Seconds, Count)
  | pauses
  | corrected(Correction)
  | swapped

pub data Played { probe: Int, second: Int, tenths: Int, offset: Int }

pub fn Played.shown(self) -> Degrees { Degrees.units(10 * (@tenths + @offset)) }

// Plays the turns until a probe fails, and returns the readings that were answered `ok`. `check`
// gets each reading, any fault, the shelf's last trusted one if this is the first since a swap, and
// those that were `ok` before it.
pub fn play_turns(
  edit rig: Rig,
  turns: [Turn],
  check: fn(Played, Fault?, Reading?, [Played]),
) -> List<Played> {
  var believed = List<Played>(), offsets = [0; 4], inherited: Reading? = none
  var probe = 0, second = 0, tenths = 9000
  for turn in turns.first_items(12) {
    (change, seconds, count) = match turn {
      :rises(stride, wait, times) => (Int(stride), Int(wait), Int(times))
      :falls(stride, wait, times) => (-stride, Int(wait), Int(times))
      :pauses => (0, 10, 3)
      :corrected(error) => {
        rig.correct_by(probe, error)
        offsets[probe] = error
        continue
      }
      :swapped => {
        probe = 3 - probe
        rig.replace(0, probe)
        inherited = rig.firing().shelves[0].tally.latest
        continue
      }
    }

    for _ in 0..count {
      second += seconds
      tenths += change
      if not (0 <= tenths <= 17_500) { return believed }
      played = Played { probe, second, tenths, offset: offsets[probe] }
      answer = rig.send_at(probe, second, tenths)
      fault = rig.firing().failures().first()?.fault
      expect answer == if fault is none { :ok } else { :failed }
      check(played, fault, inherited.take(), believed)
      if answer == :failed { return believed }
      believed.push(played)
    }
  }

  believed
}
