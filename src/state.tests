// Tests of the rules on every change. The tests of each subject are in src/tests/.
import ./probe { Fault }
import ./samples { lit_at }
import ./tests/plain {
  agree, Burst, Change, log_of, Phase, plain_marks, play_turns, Sent, still_stretch, Tenths, Turn,
  Wait,
}
import ./tests/rig { flicker, name_of, Rig, ShelfNumber }
import ./units { Celsius, Degrees }

// Other modules' tests can't reach State's private fields.
pub fn empty_state() -> State { State {} }

pub fn history_of(state: State) -> read History { state.history }

pub fn finish_without_time(edit state: State) { state.burning = none }

fn is_stuck_at(minute: Int, stretch: [Sent], others: [List<Sent>]) -> Bool {
  began = stretch[0]
  now = stretch.last_where(it => it.minute <= minute) else return false
  var counted = 0, gone = 0
  for other in others {
    seen = other.filter(it => began.minute <= it.minute <= minute)
    last = seen.last() else continue
    counted += 1
    if (last.tenths - now.tenths).abs() - (seen[0].tenths - began.tenths).abs() > 500 { gone += 1 }
  }

  minute - began.minute >= 30 and 2 * gone > counted
}

test "a still probe is set aside just when most other shelves have left it" (phases: [Phase]) {
  var rig = Rig(), minute = 0, levels = [9000, 9300, 8400]
  var trusted = List.filled(3, List<Sent>()), has_failed = [false; 3]
  for phase in phases.first_items(4) {
    for _ in 0..phase.minutes {
      for probe, motion in [phase.top, phase.middle, phase.bottom] {
        if has_failed[probe] { continue }
        levels[probe] += motion.change(minute) else continue

        // No reading repeats the last, so the rule for repeats never applies.
        var tenths = levels[probe]
        if trusted[probe].last()?.tenths == tenths { tenths += 1 }
        trusted[probe].push(Sent { minute, tenths })

        var others = List<List<Sent>>()
        for other in 0..3 {
          if other != probe and not has_failed[other] { others.push(trusted[other]) }
        }

        // Some of the others' readings for the last minute came after this probe's.
        stretch = still_stretch(trusted[probe])
        is_due = is_stuck_at(minute, stretch, others)
        may_be_due = stretch.size > 1
          and (is_stuck_at(minute - 1, stretch, others) or is_stuck_at(minute - 2, stretch, others))
        answer = rig.send(probe, minute, tenths)
        expect answer == (if is_due { :failed } else { :ok }) or (may_be_due and answer == :failed)
        has_failed[probe] = answer == :failed
        expect rig.firing().has_failed(name_of(probe)) == has_failed[probe]
      }

      minute += 1
    }
  }
}

test "in whatever order the readings come, no probe ends up stuck and unnamed" (
  phases: [Phase],
  bursts: [Burst],
  is_replaced: Bool,
) {
  var rig = Rig(), sent = [0; 3]
  logs = List.filled_by(3, probe => log_of(probe, phases.first_items(4)))
  turns = bursts.map(it => (Int(it.probe), Int(it.count))) + [(0, 180), (1, 180), (2, 180)]
  for (probe, count) in turns {
    for it in logs[probe][sent[probe]..].first_items(count) {
      expect rig.send(probe, it.minute, it.tenths) is :ok | :failed
      sent[probe] += 1
    }
  }

  if is_replaced { rig.replace(0, 3) } else { rig.finish() }

  // A shelf whose probe has failed is no evidence against the first.
  firing = rig.firing()
  if firing.has_failed("1") or firing.has_failed("2") { return }
  last = logs[0].last() else return
  if is_stuck_at(last.minute, still_stretch(logs[0]), logs[1..]) { expect firing.has_failed("0") }
  if firing.failures().first() is some(failure) {
    stretch = still_stretch(logs[0].filter(it => 60 * it.minute <= failure.at))
    expect 60 * stretch[0].minute <= failure.at - 30 * 60
  }
}

test "it takes 30 minutes within a degree, and more than 50 degrees" {
  var rig = Rig()
  swing = each(10, 11)
  moved = each(500, 501)
  rig.send_all(1, 0, 30, minute => 9000 + moved * min(minute, 2) / 2 - minute % 2)
  rig.send_all(0, 0, 29, minute => 9000 - swing * (minute % 2))
  expect rig.send(0, 30, 9000) == if swing == 10 and moved == 501 { :failed } else { :ok }
}

test "a probe whose own readings are late is judged by the others' at the same time" {
  var rig = Rig()
  for other in [1, 2] { rig.send_all(other, 0, 200, minute => 9000 + 10 * minute) }
  rig.send_all(0, 0, 50, flicker)
  expect rig.send(0, 51, flicker(51)) == :failed
}

test "when the others' readings are late, a probe is set aside at its next reading" {
  var rig = Rig()
  rig.send_all(0, 0, 120, flicker)

  // They go 60 degrees away, and then may come back.
  back = each(0, 20)
  for other in [1, 2] {
    rig.send_all(other, 0, 120, minute => 9000 + 10 * minute - back * max(minute - 60, 0))
  }

  expect rig.send(0, 121, flicker(121)) == :failed
}

test "late readings give a probe away even if the others had left it for just one minute" {
  var rig = Rig()
  rig.send_all(0, 0, 120, flicker)

  // They peak at 50.1 degrees away, or at 50. Before 30 minutes, neither counts.
  peak_at = each(28, 30, 32, 76, 118)
  height = each(500, 501)
  for other in [1, 2] {
    rig.send_all(other, 0, 120, minute => {
      9000 + max(height - 100 * (minute - peak_at).abs(), minute % 2)
    })
  }

  is_stuck = height == 501 and peak_at >= 30
  expect rig.send(0, 121, flicker(121)) == if is_stuck { :failed } else { :ok }
}

test "the last firing's readings say nothing about this one's probes" {
  var rig = Rig()
  rig.send_all(1, 0, 40, minute => 9000 + 30 * minute)
  rig.fire_again(["0", "1"])
  rig.send_all(0, 0, 40, flicker)
}

type Cold = Int where 0 <= it <= 999  // in tenths of a degree

test "in whatever order they send, a frozen probe can't make a cold kiln's seem stuck" (
  frozen_at: Tenths,
  resting_at: Cold,
  bursts: [Burst],
) {
  var rig = Rig(), sent = [0; 3]
  for burst in bursts.first_items(12) {
    for _ in 0..burst.count {
      is_frozen = burst.probe == 0
      tenths = if is_frozen { frozen_at } else { resting_at }
      answer = rig.send(burst.probe, sent[burst.probe], tenths)
      expect answer == if is_frozen and tenths >= 1000 and sent[0] >= 15 { :failed } else { :ok }
      sent[burst.probe] += 1
    }
  }
}

test "a hot probe shows that the kiln is lit as soon as it has moved" {
  var rig = Rig()
  for minute in 0..=19 {
    expect rig.send(1, minute, if minute < 5 { 9000 } else { flicker(minute) }) == :ok
    expect rig.send(0, minute, 220) == if minute < 19 { :ok } else { :failed }
  }
}

test "a probe's clock may be a minute ahead, and no more" {
  var rig = Rig()
  datagrams =
    [61, 60].map(it => Datagram { probe: "0", unix_seconds: lit_at + it, temperature: 20 })
  expect rig.state.record_all(datagrams, Moment.from_seconds(lit_at)) == [:ahead, :ok]
}

type Event =
  | reads(ShelfNumber, Wait, Change)
  | repeats(ShelfNumber, Wait)
  | breaks(ShelfNumber)
  | spare(ShelfNumber)

// `waiting` are the repeats that come after `trusted`. `sound` leaves out what was found stuck.
data PlainShelf {
  probe: Int,
  trusted: List<Sent>,
  sound: List<Sent>,
  waiting: List<Sent> = [],
  has_failed: Bool = false,
  has_read: Bool = true,     // whether its probe has sent anything
  has_trusted: Bool = true,  // whether the last of `trusted` is its probe's
}

// `latest` has each working probe's latest trusted reading.
fn PlainShelf.send(edit self, edit rig: Rig, wait: Int, change: Int, latest: [Sent]) {
  last = @waiting.last() else @trusted[@trusted.size - 1]
  sent = Sent { minute: last.minute + wait, tenths: last.tenths + change }
  if not @has_failed { @judge(sent, latest) }
  expect rig.send(@probe, sent.minute, sent.tenths) == if @has_failed { :failed } else { :ok }
  expect rig.send(@probe, sent.minute, sent.tenths) == if @has_failed { :failed } else { :old }
}

fn PlainShelf.judge(edit self, sent: Sent, latest: [Sent]) {
  previous = @waiting.last() else @sound.last() else sent
  is_repeat = previous != sent and previous.tenths == sent.tenths
  @waiting.push(sent)

  var repeated_for = 0, since = @sound.last()?.minute else sent.minute
  for it in @waiting {
    repeated_for += min(it.minute - since, 2)
    since = it.minute
  }

  is_stuck = is_repeat and repeated_for >= 15
  is_jump = (sent.tenths - previous.tenths).abs() > 300 + 200 * (sent.minute - previous.minute)
  is_vouched_for = not @has_read and latest.any(it => agree(it, sent))
  @has_read = true
  @has_failed = is_stuck or (is_jump and not is_vouched_for) or sent.tenths < -500
  if @has_failed { @waiting.clear() }
  while is_stuck and @sound.last() is some(it) and (it.tenths - sent.tenths).abs() <= 10 {
    _ = @sound.pop()
  }

  if not is_repeat {
    @has_trusted = true
    @sound.extend(@waiting)
    @trusted.append(replace(edit @waiting, []))
  }
}

// A jump, or a reading that's out of range if a spare has no recent one to jump from.
fn PlainShelf.break_down(edit self, edit rig: Rig, latest: [Sent]) {
  @send(edit rig, 1, if @sound.last() == @trusted.last() { 501 } else { -15_000 }, latest)
}

// So few events can't take a shelf 50 degrees from another, so the rule for a still probe is idle.
test "each shelf's saved marks are those of its trusted readings" (events: [Event]) {
  var rig = Rig()
  var shelves = List.filled_by(3, probe => {
    first = Sent { minute: 0, tenths: 11_000 + 1000 * probe }
    PlainShelf { probe, trusted: [first], sound: [first] }
  })

  for shelf in shelves {
    expect rig.send(shelf.probe, 0, shelf.trusted[0].tenths) == :ok
  }

  for number, event in events.first_items(12) {
    working = shelves.filter(it => it.has_trusted and not it.has_failed)
    latest = working.filter_map(it => it.trusted.last())
    match event {
      :reads(shelf, wait, change) => shelves[shelf].send(edit rig, wait, change, latest)
      :repeats(shelf, wait) => for _ in 0..6 { shelves[shelf].send(edit rig, wait, 0, latest) }
      :breaks(shelf) => {
        shelves[shelf].break_down(edit rig, latest)

        // A jump that's vouched for does take its shelf that far, so it's the last event.
        if not shelves[shelf].has_failed { break }
      }
      :spare(shelf) => {
        rig.replace(shelf, 3 + number)
        shelves[shelf] = PlainShelf {
          ..shelves[shelf],
          probe: 3 + number,
          waiting: [],
          has_failed: false,
          has_read: false,
          has_trusted: false,
        }
      }
    }
  }

  for index, shelf in shelves {
    expect rig.state.marks_of("f", name_of(index)) == plain_marks(shelf.trusted)
  }

  rig.finish()
  for index, shelf in shelves {
    expect rig.state.marks_of("f", name_of(index)) == plain_marks(shelf.trusted + shelf.waiting)
  }
}

test "a day's marks come back in order, and apart from those of a shelf with a longer name" {
  var rig = Rig(["top", "top2"])
  days =
    [1440, 30].map(it => [Sent { minute: 0, tenths: 12_000 }, Sent { minute: it, tenths: 13_000 }])
  for probe, day in days {
    for sent in day { expect rig.send(probe, sent.minute, sent.tenths) == :ok }
  }

  expect rig.state.marks_of("f", "top") == plain_marks(days[0])
  expect rig.state.marks_of("f", "top2") == plain_marks(days[1])
}

fn is_too_far(tenths: Int, seconds: Int) -> Bool { 6 * tenths.abs() > 1800 + 20 * seconds }

test "no trusted probe has moved over 50 degrees within a minute on its shelf" (turns: [Turn]) {
  var rig = Rig()
  _ = play_turns(edit rig, turns, (now, fault, _, believed) => {
    for it in believed.filter(it => it.probe == now.probe and now.second - it.second <= 60) {
      expect fault is not none or (now.tenths - it.tenths).abs() <= 500
    }
  })
}

test "a reading is a jump from the latest that it's too far from, and from no other" (
  turns: [Turn],
) {
  var rig = Rig()
  _ = play_turns(edit rig, turns, (now, fault, inherited, believed) => {
    var from: Degrees? = none
    for index, it in believed {
      is_previous = index == believed.size - 1 and inherited is none
      is_checked = it.probe == now.probe and (is_previous or now.second - it.second <= 60)
      if is_checked and is_too_far(now.tenths - it.tenths, now.second - it.second) {
        from = it.shown()
      }
    }

    if inherited is some(it)
        and is_too_far((now.shown() - it.temperature).units / 10, now.second - it.at) {
      from = it.temperature
    }

    expect fault == from.map(it => Fault.jumped(Celsius(it), Celsius(now.shown())))
  })
}

test "a probe that's put back is checked against its own last minute, even if it's vouched for" {
  var rig = Rig()
  expect [rig.send_at(0, 0, 9000), rig.send_at(0, 10, 9300), rig.send_at(1, 10, 9600)] == [:ok; 3]
  for probe in [3, 0] { rig.replace(0, probe) }

  second = each(60, 61)
  expect rig.send_at(0, second, 9600) == if second == 60 { :failed } else { :ok }
}

// No command breaks a rule, so only these tests would notice if one were weakened.
fn is_allowed(before: Rig, after: Rig) -> Bool {
  var tx = saved_state.fake_tx("", Moment.epoch())
  saved_state.run_rules(before.state, after.state, edit tx)
  tx.broken_rule is none
}

test "a change that loses heatwork, or forgets a failed probe, isn't saved" {
  before = Rig()
  var after = copy before
  expect after.send(0, 1, each(12_000, -9990)) is :ok | :failed
  expect is_allowed(before, after) and not is_allowed(after, before)
}

test "a probe that a spare has replaced can't be forgotten either" {
  var failed = Rig(), sound = Rig()
  expect failed.send(0, 0, -9990) == :failed
  before = copy failed
  failed.replace(0, 3)
  sound.replace(0, 3)
  expect is_allowed(before, failed)
  expect not is_allowed(before, sound) and not is_allowed(failed, sound)
}
