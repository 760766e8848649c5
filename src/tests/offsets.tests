// Offsets, which correct a probe that reads high or low.
import tasks
import server/scenarios { power_loss, start, udp_connect_to }
import ../history { Movement }
import ../main { with_server }
import ../refusal { Refusal }
import ../state { history_of }
import ./plain { log_of, Phase, plain_marks, play_turns, Sent, Span, Turn }
import ./rig { Correction, flicker, Rig, ShelfNumber }
import ./scene {
  ask, burn, flickering, light, lines_about, porcelain, ready, row, rows, send, send_tenths,
  stepped, unpadded,
}

with scenarios

// ## Setting them

// The rows of `offset`, without their padding.
fn offsets(connection: Str = "master") -> List<Text> {
  reply = ask("offset", connection)
  expect unpadded(reply.lines()[0]) == "probe offset" and reply.ends_with("\nok")
  rows(reply)
}

fn set_offsets(words: Str) {
  for word in words.words() { expect ask("offset {word}") == "ok" }
}

test "offsets are listed by name with no firing, and zero clears one" {
  with_server(() => {
    expect ask("help").contains("offset [PROBE=DEGREES]") and offsets().is_empty()
    set_offsets("p2=-0.5 p10=+3 p1=7 p1=50")
    expect offsets() == ["p1 +50.00", "p10 +3.00", "p2 -0.50"]
    set_offsets("p1=0 p9=0")
    expect offsets() == ["p10 +3.00", "p2 -0.50"]

    power_loss()
    start([])
    expect offsets("later") == ["p10 +3.00", "p2 -0.50"]
  })
}

test "an offset that's refused changes nothing, and the connection stays open" {
  with_server(() => {
    set_offsets("p2=-0.5 p10=+3")
    for words in ["p2=50.01", "p2=-50.01", "p2=1.234", "p2=warm", "p2", "p2=1 p3=1"] {
      reason: Refusal = if words.has(' ') { :bad_arguments } else { :bad_offset }
      expect ask("offset {words}") == "error: {reason.message}"
      expect offsets() == ["p10 +3.00", "p2 -0.50"]
    }
  })
}

test "an offset that's set while readings arrive is added to each of them once or not at all" {
  with_server(() => {
    light("one", stepped)
    for probe in ["p1", "p2"] { udp_connect_to(probe, 8091) }
    replies = simulate(only: [], () => tasks.map_index(4, i => match i {
      0 | 1 => send("p{i + 1}", 0, "1200", "p{i + 1}")
      2 => ask("offset p1=10", "first")
      else => ask("offset p3=-10", "second")
    }))

    expect replies.all(it => it == "ok") and offsets() == ["p1 +10.00", "p3 -10.00"]
    expect row(ask("status"), "top").words().list()[3] is "1200.00" | "1210.00"
    expect row(ask("status"), "middle").words().list()[3] == "1200.00"
  })
}

// ## Corrected readings

test "an offset lasts through a restart and a finish, and a later one leaves that firing alone" {
  with_server(() => {
    set_offsets("p3=40")
    light("one", stepped)
    power_loss()
    start([])
    burn("p1 p2 p3", 0, 30, (probe, it) => flickering(probe, it, bottom: 11_600))
    status = ask("status", "later")
    expect row(status, "bottom") == "bottom p3 0:30 1200.00 30.00 0:00 1200.10"
    expect row(status, "top") == "top p1 0:30 1250.00 30.00 0:00 1250.10"
    expect row(ask("lag", "later"), "bottom") == "bottom 30.00 100% keeps pace"
    expect row(ask("stages one bottom", "later"), "hold") == "hold 0:00 0:30 1200 1200"

    expect ask("finish", "later") == "ok" and offsets("later") == ["p3 +40.00"]
    for line in ["favorite one", "offset p3=-40"] { expect ask(line, "later") == "ok" }
    expect ask("status one", "later").lines()[1..5] == status.lines()[1..5]
    light("two", stepped, connection: "later")
    burn("p1 p2 p3", 0, 30, (probe, it) => flickering(probe, it, bottom: 11_600))
    expect ask("target one 0:30", "later") == "ok"
    expect ready("later")[2] == "bottom 0:30 15.00 30.00 50% 1:00 short"
    expect row(ask("compare", "later"), "bottom") == "bottom 0:30 15.00 30.00 50% behind"
  })
}

test "an offset that's set during a firing only corrects the readings that arrive afterward" {
  with_server(() => {
    light("one", stepped)
    burn("p1 p2 p3", 0, 30, (probe, it) => flickering(probe, it, bottom: 11_200 + 10 * it - it % 2))
    set_offsets("p3=-20")
    expect row(ask("status"), "bottom") == "bottom p3 0:30 1150.00 15.00 0:00 1150.00"
    expect send("p3", 30, "1150.0") == "old"
    burn(
      "p1 p2 p3",
      31,
      50,
      (probe, it) => flickering(probe, it, bottom: 11_200 + 10 * it - it % 2),
    )
    expect row(ask("status"), "bottom") == "bottom p3 0:50 1150.00 25.00 0:00 1150.00"
  })
}

test "an offset goes with its probe, and not with the shelf" {
  with_server(() => {
    set_offsets("p1=10 p4=-20.25")
    light("one", stepped)
    burn("p1 p2 p3", 0, 15, (probe, it) => flickering(probe, it, top: 12_400, bottom: 12_500))
    expect ask("replace top=p4") == "ok"
    for minute in 16..=30 {
      expect send("p4", minute, if minute % 2 == 0 { "1270.25" } else { "1270.35" }) == "ok"
      burn("p2 p3", minute, minute, (_, it) => 12_500 + it % 2)
    }

    expect row(ask("status"), "top") == "top p4 0:30 1250.00 30.00 0:00 1250.10"
    expect offsets() == ["p1 +10.00", "p4 -20.25"]

    expect ask("replace bottom=p1") == "ok" and send("p1", 31, "1241") == "ok"
    expect row(ask("status"), "bottom") == "bottom p1 0:31 1251.00 31.00 0:00 1251.00"
  })
}

test "a reading that's out of range as sent or once corrected fails its probe" {
  with_server(() => {
    set_offsets("p1=20 p2=-20 p3=20")
    light("one", stepped)
    expect send("p1", 0, "1790.0") == "failed" and send("p2", 0, "1805.0") == "failed"
    expect send("p3", 0, "1780.0") == "ok"
    expect row(ask("status"), "bottom") == "bottom p3 0:00 1800.00 0.00 0:00 1800.00"
    expect lines_about(:failures, ask("status")) == [
      "probe p1 failed at 0:00: read 1810.00, which is out of range",
      "probe p2 failed at 0:00: read 1805.00, which is out of range",
    ]
  })
}

test "probes with the right offsets give the same firing as accurate ones" (
  phases: [Phase],
  errors: [Correction; 6],
  is_replaced: [Bool; 3],
) {
  var plain = Rig()
  plain.fire_again(["0", "1", "2"])
  plain.state.choose_favorite("f")
  var drifted = copy plain
  for probe, tenths in errors { drifted.correct_by(probe, tenths) }

  logs = List.filled_by(3, shelf => log_of(shelf, phases.first_items(3)))
  for is_late in [false, true] {
    for shelf, log in logs {
      probe = if is_late and is_replaced[shelf] { shelf + 3 } else { shelf }
      if probe != shelf {
        plain.replace(shelf, probe)
        drifted.replace(shelf, probe)
      }

      for it in log.filter(it => (it.minute > 40) == is_late) {
        tenths = it.tenths + 2000
        expect drifted.send(probe, it.minute, tenths - errors[probe])
          == plain.send(probe, it.minute, tenths)
      }
    }
  }

  expect drifted.other_reports() == plain.other_reports()
}

data TimedCorrection { probe: ShelfNumber, minute: Span, tenths: Correction }

// No reading here is a repeat, so each that's answered `ok` is counted at once.
test "each reading counts with the offset that its probe had, and no later one changes that" (
  phases: [Phase],
  corrections: [TimedCorrection],
) {
  var rig = Rig(), offsets = [0; 3]
  var trusted = List.filled(3, List<Sent>())
  logs = List.filled_by(3, probe => log_of(probe, phases.first_items(2)))
  for minute in 0..90 {
    for it in corrections.filter(it => it.minute == minute) {
      before = (rig.firing(), rig.state.marks_by_shelf("f"))
      rig.correct_by(it.probe, it.tenths)
      offsets[it.probe] = it.tenths
      expect (rig.firing(), rig.state.marks_by_shelf("f")) == before
    }

    for probe, log in logs {
      tenths = if minute == 0 {
        10_900
      } else {
        (log.first_where(it => it.minute == minute)?.tenths else continue) + 2000 - 300 * probe
      }

      if rig.send(probe, minute, tenths) == :ok {
        trusted[probe].push(Sent { minute, tenths: tenths + offsets[probe] })
      }
    }
  }

  expect rig.state.marks_by_shelf("f") == trusted.map(it => plain_marks(it))
}

// ## A change isn't a move

test "a change of offset isn't a jump, and doesn't hide one" {
  with_server(() => {
    set_offsets("p1=-50 p2=50")
    light("one", stepped)
    burn("p1 p2 p3", 0, 10, (probe, it) => flickering(probe, it))
    set_offsets("p1=50 p2=-10")
    power_loss()
    start([])
    expect send("p1", 11, "1250.1") == "ok" and send("p2", 11, "1301") == "failed"
    expect send("p1", 12, "1250") == "ok"
    status = ask("status", "later")
    expect row(status, "top") == "top p1 0:12 1300.00 12.00 0:00 1300.10"
    expect lines_about(:failures, status)
      == ["probe p2 failed at 0:11: jumped from 1300.00 to 1291.00"]
  })
}

test "a probe that repeats itself is still stuck after a change of offset, and none of that counts" {
  with_server(() => {
    light("one", stepped)
    burn("p1", 0, 10, (_, _) => 12_500)
    set_offsets("p1=8")
    burn("p1", 11, 14, (_, _) => 12_500)
    expect send("p1", 15, "1250") == "failed"
    expect row(ask("status"), "top") == "top p1 0:00 1250.00 0.00 0:00 1250.00"
    expect lines_about(:failures, ask("status")) == ["probe p1 failed at 0:15: stuck at 1258.00"]
  })
}

test "a change of its offset doesn't end a dead probe's still stretch" {
  var rig = Rig()
  for other in [1, 2] { rig.send_all(other, 0, 30, minute => 9000 + 30 * minute) }
  rig.send_all(0, 0, 19, flicker)
  rig.correct_by(0, each<Correction>(-80, 80))
  rig.send_all(0, 20, 29, flicker)
  expect rig.send(0, 30, 9000) == :failed
  expect rig.firing().shelves[0].stuck_stretches.map(it => it.from) == [0]
}

test "no change of offset leaves a sound probe behind in a hold" {
  var rig = Rig()
  changed = each<List<Int>>([0], [1, 2])
  levels = List.filled_by(3, probe => if changed.has(probe) { 300 } else { 0 })
  for probe in changed { rig.correct_by(probe, -300) }
  for probe in 0..3 {
    rig.send_all(probe, 0, 10, it => flicker(it) + levels[probe])
  }

  for probe in changed { rig.correct_by(probe, 300) }

  // The readings of the last two are late for the first.
  for probe in 0..3 {
    rig.send_all(probe, 11, 40, it => flicker(it) + levels[probe])
  }

  rig.finish()
  expect rig.firing().failures().is_empty()
}

// The shelves are far apart and never move toward each other, so only their moves matter.
test "however their offsets change, the same probes fail at the same readings" (
  phases: [Phase],
  corrections: [TimedCorrection],
  flickers: [Bool; 3],
) {
  var plain = Rig(), changed = Rig()
  var minute = 0, levels = [6000, 9000, 12_000]
  for phase in phases.first_items(2) {
    for _ in 0..phase.minutes {
      for it in corrections {
        if it.minute == minute { changed.correct_by(it.probe, it.tenths) }
      }

      for probe, motion in [phase.top, phase.middle, phase.bottom] {
        levels[probe] += (probe - 1) * (motion.change(minute) else continue).abs()
        tenths = levels[probe] + if flickers[probe] { minute % 2 } else { 0 }
        expect changed.send(probe, minute, tenths) == plain.send(probe, minute, tenths)
      }

      minute += 1
    }
  }

  plain.finish()
  changed.finish()
  for index, shelf in changed.firing().shelves {
    expect shelf.stuck_stretches == plain.firing().shelves[index].stuck_stretches
  }
}

// ## A change only shifts its own probe

// Bottom flickers at 1200 until its spare comes, which reads 30 degrees low and is corrected after
// two readings. Then that moves by a degree a minute toward `last`. Top flickers at `top`.
fn fire_with_late_offset(top: Int, last: Int, minutes: Int) {
  light("spring", porcelain, "top=p1 bottom=p2")
  expect ask("target top=40 bottom=3") == "ok"
  for minute in 0..=minutes {
    if minute == 11 { expect ask("replace bottom=p4") == "ok" }
    if minute == 13 { set_offsets("p4=30") }
    moved = (last - 11_700).clamp(-10 * max(minute - 15, 0), 10 * max(minute - 15, 0))
    (probe, tenths) = if minute <= 10 { ("p2", 12_000) } else { ("p4", 11_700 + moved) }
    expect send_tenths("p1", minute, top + minute % 2) is "ok" | "failed"
    expect send_tenths(probe, minute, tenths + minute % 2) == "ok"
  }
}

test "correcting a spare doesn't get another shelf's sound probe set aside" {
  with_server(() => {
    fire_with_late_offset(12_300, 11_450, 60)
    reply = ask("ready")
    expect lines_about(:failures, reply).is_empty()
    expect row(reply, "top") == "top 1:00 26.63 40.00 66% 1:31 short"
    expect row(reply, "if") == "if held, shut off at 1:31"
  })
}

test "correcting a spare doesn't hide another shelf's dead probe" {
  with_server(() => {
    fire_with_late_offset(11_700, 12_400, 90)
    reply = ask("lag")
    expect row(reply, "top") == "top - - left out: its probe failed"
    expect lines_about(:failures, reply) == ["probe p1 failed at 1:06: stuck at 1170.00"]
  })
}

test "a spare isn't checked against a stuck probe's readings from before a change of offset" {
  var rig = Rig()
  rig.send_all(0, 0, 10, flicker)
  rig.correct_by(0, 80)
  rig.send_all(0, 11, 24, _ => 9000)
  expect rig.send(0, 25, 9000) == :failed
  rig.replace(0, 3)
  expect rig.send(3, 26, 14_000) == :ok
}

test "a change of offset among repeats that were dropped isn't held against the spare" {
  var rig = Rig()
  rig.correct_by(1, -500)
  rig.send_all(1, 0, 0, _ => 9500)
  rig.correct_by(1, 500)
  rig.send_all(1, 10, 10, _ => 9500)
  rig.replace(1, 3)
  rig.send_all(3, 1, 40, flicker)
  rig.send_all(0, 0, 40, flicker)
}

test "a stuck spare's offset doesn't make the last probe's readings look like its repeats" {
  var rig = Rig()
  rig.send_all(0, 0, 10, flicker)
  rig.replace(0, 3)
  rig.send_all(3, 11, 11, _ => 9005)
  rig.correct_by(3, 300)
  rig.send_all(3, 12, 25, _ => 9005)
  expect rig.send(3, 26, 9005) == :failed

  // So the next spare still has a sound reading to be checked against.
  rig.replace(0, 4)
  expect rig.send(4, 27, 250) == :failed
}

test "a probe's offset shifts its own earlier readings, and never another probe's" (turns: [Turn]) {
  var rig = Rig()
  believed = play_turns(edit rig, turns, (_, _, _, _) => {})

  // Repeats that are waiting, or were dropped, aren't there.
  trusted = believed.filter(it => history_of(rig.state).ends(0, it.second, it.second) is not none)
  for index, first in trusted {
    var then = copy first
    for last in trusted[index..] {
      if last.probe == first.probe { then.offset = last.offset }
      expect history_of(rig.state).movement(0, first.second, last.second)
        == Movement { then: then.shown(), now: last.shown() }
    }
  }
}
