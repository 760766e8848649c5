// Probes that repeat themselves, or that stay still while the other shelves move away.
import server/scenarios
import ../main { with_server }
import ./plain { Burst, log_of, Phase, Sent, still_stretch, Tenths }
import ./rig { flicker, name_of, Rig }
import ./scene { ask, burn, dead_top, light, lines_about, porcelain, row, send, straight }

with scenarios

// ## Repeats

test "a probe that stays at room temperature is stuck once another shows that the kiln is lit" {
  with_server(() => {
    light("spring", straight, "top=p1 bottom=p2")
    for minute in 0..=26 by 2 {
      expect send("p1", minute, "{minute * 10}") == "ok"
      expect send("p2", minute, "20") == if minute < 24 { "ok" } else { "failed" }
    }

    expect ask("status").contains("probe p2 failed at 0:24: stuck at 20.00\n")
  })
}

test "a probe that's stuck hot doesn't take the sound ones in a cold kiln with it" {
  with_server(() => {
    light("spring", straight, "top=p1 middle=p2 bottom=p3")
    for minute in 0..=20 {
      expect [send("p1", minute, "20"), send("p2", minute, "20.3")] == ["ok", "ok"]
      expect send("p3", minute, "1110") == if minute < 15 { "ok" } else { "failed" }
    }

    expect lines_about(:failures, ask("status")) == ["probe p3 failed at 0:15: stuck at 1110.00"]
  })
}

test "repeats that are still waiting are counted when the firing is finished" {
  with_server(() => {
    light("spring", straight, "top=p1")
    for minute in 0..=6 by 2 { expect send("p1", minute, "1100") == "ok" }
    expect row(ask("status"), "top").starts_with("top p1 0:00 1100.00 0.00 ")
    expect ask("finish") == "ok"
    expect row(ask("status"), "top").starts_with("top p1 0:06 1100.00 10.00 ")
  })
}

type Cold = Int where 0 <= it <= 999  // in tenths of a degree

test "in whatever order they send, a frozen probe can't make a cold kiln's seem stuck" (
  frozen_at: Tenths,
  resting_at: Cold,
  bursts: [Burst],
) {
  var rig = Rig(), sent = [0; 3]
  for burst in bursts.first_items(12) {
    for _ in 0..burst.count {
      is_frozen = burst.probe == 0
      tenths = if is_frozen { frozen_at } else { resting_at }
      answer = rig.send(burst.probe, sent[burst.probe], tenths)
      expect answer == if is_frozen and tenths >= 1000 and sent[0] >= 15 { :failed } else { :ok }
      sent[burst.probe] += 1
    }
  }
}

test "a hot probe shows that the kiln is lit as soon as it has moved" {
  var rig = Rig()
  for minute in 0..=19 {
    expect rig.send(1, minute, if minute < 5 { 9000 } else { flicker(minute) }) == :ok
    expect rig.send(0, minute, 220) == if minute < 19 { :ok } else { :failed }
  }
}

// ## Still probes

test "a dead probe whose last digit flickers is named, and its shelf doesn't lag" {
  with_server(() => {
    light("spring", porcelain)
    burn("p1 p2 p3", 0, 420, dead_top, failing: "p1")
    reply = ask("lag")
    expect row(reply, "top") == "top - - left out: its probe failed"
    expect row(reply, "middle") == "middle 18.01 100% keeps pace"
    expect row(reply, "bottom") == "bottom 18.01 100% keeps pace"
    expect lines_about(:failures, reply) == ["probe p1 failed at 0:30: stuck at 22.00"]
  })
}

test "a still probe isn't stuck if only half of the other shelves move away" {
  with_server(() => {
    light("spring", porcelain)
    burn("p1 p2 p3", 0, 120, (probe, it) => 11_100 + if probe == "p2" { 10 * it } else { it % 2 })
    reply = ask("lag")
    expect row(reply, "top") == "top 3.40 21% lags" and lines_about(:failures, reply).is_empty()
    expect row(reply, "bottom") == "bottom 3.40 21% lags"
  })
}

test "a still probe isn't stuck if the other shelf is catching up with it" {
  with_server(() => {
    light("spring", porcelain, "top=p1 middle=p2")
    burn("p1 p2", 0, 160, (probe, it) => if probe == "p1" { 9500 + it % 2 } else { 8700 + 5 * it })
  })
}

test "it takes 30 minutes within a degree, and more than 50 degrees" {
  var rig = Rig()
  swing = each(10, 11)
  moved = each(500, 501)
  rig.send_all(1, 0, 30, minute => 9000 + moved * min(minute, 2) / 2 - minute % 2)
  rig.send_all(0, 0, 29, minute => 9000 - swing * (minute % 2))
  expect rig.send(0, 30, 9000) == if swing == 10 and moved == 501 { :failed } else { :ok }
}

test "the last firing's readings say nothing about this one's probes" {
  var rig = Rig()
  rig.send_all(1, 0, 40, minute => 9000 + 30 * minute)
  rig.fire_again(["0", "1"])
  rig.send_all(0, 0, 40, flicker)
}

fn is_stuck_at(minute: Int, stretch: [Sent], others: [List<Sent>]) -> Bool {
  began = stretch[0]
  now = stretch.last_where(it => it.minute <= minute) else return false
  var counted = 0, gone = 0
  for other in others {
    seen = other.filter(it => began.minute <= it.minute <= minute)
    last = seen.last() else continue
    counted += 1
    if (last.tenths - now.tenths).abs() - (seen[0].tenths - began.tenths).abs() > 500 { gone += 1 }
  }

  minute - began.minute >= 30 and 2 * gone > counted
}

test "a still probe is set aside just when most other shelves have left it" (phases: [Phase]) {
  var rig = Rig(), minute = 0, levels = [9000, 9300, 8400]
  var trusted = List.filled(3, List<Sent>()), has_failed = [false; 3]
  for phase in phases.first_items(4) {
    for _ in 0..phase.minutes {
      for probe, motion in [phase.top, phase.middle, phase.bottom] {
        if has_failed[probe] { continue }
        levels[probe] += motion.change(minute) else continue

        // No reading repeats the last, so the rule for repeats never applies.
        var tenths = levels[probe]
        if trusted[probe].last()?.tenths == tenths { tenths += 1 }
        trusted[probe].push(Sent { minute, tenths })

        var others = List<List<Sent>>()
        for other in 0..3 {
          if other != probe and not has_failed[other] { others.push(trusted[other]) }
        }

        // Some of the others' readings for the last minute came after this probe's.
        stretch = still_stretch(trusted[probe])
        is_due = is_stuck_at(minute, stretch, others)
        may_be_due = stretch.size > 1
          and (is_stuck_at(minute - 1, stretch, others) or is_stuck_at(minute - 2, stretch, others))
        answer = rig.send(probe, minute, tenths)
        expect answer == (if is_due { :failed } else { :ok }) or (may_be_due and answer == :failed)
        has_failed[probe] = answer == :failed
        expect rig.firing().has_failed(name_of(probe)) == has_failed[probe]
      }

      minute += 1
    }
  }
}

// ## Late readings

test "a dead probe is named even if all of its readings came before the other shelves'" {
  with_server(() => {
    light("spring", porcelain)
    for probe in ["p1", "p2", "p3"] { burn(probe, 0, 60, dead_top) }
    expect ask(each("finish", "replace top=p4")) == "ok"
    expect lines_about(:failures, ask("lag")) == ["probe p1 failed at 1:00: stuck at 22.00"]
  })
}

test "a probe whose own readings are late is judged by the others' at the same time" {
  var rig = Rig()
  for other in [1, 2] { rig.send_all(other, 0, 200, minute => 9000 + 10 * minute) }
  rig.send_all(0, 0, 50, flicker)
  expect rig.send(0, 51, flicker(51)) == :failed
}

test "when the others' readings are late, a probe is set aside at its next reading" {
  var rig = Rig()
  rig.send_all(0, 0, 120, flicker)

  // They go 60 degrees away, and then may come back.
  back = each(0, 20)
  for other in [1, 2] {
    rig.send_all(other, 0, 120, minute => 9000 + 10 * minute - back * max(minute - 60, 0))
  }

  expect rig.send(0, 121, flicker(121)) == :failed
}

test "late readings give a probe away even if the others had left it for just one minute" {
  var rig = Rig()
  rig.send_all(0, 0, 120, flicker)

  // They peak at 50.1 degrees away, or at 50. Before 30 minutes, neither counts.
  peak_at = each(28, 30, 32, 76, 118)
  height = each(500, 501)
  for other in [1, 2] {
    rig.send_all(other, 0, 120, minute => {
      9000 + max(height - 100 * (minute - peak_at).abs(), minute % 2)
    })
  }

  is_stuck = height == 501 and peak_at >= 30
  expect rig.send(0, 121, flicker(121)) == if is_stuck { :failed } else { :ok }
}

test "in whatever order the readings come, no probe ends up stuck and unnamed" (
  phases: [Phase],
  bursts: [Burst],
  is_replaced: Bool,
) {
  var rig = Rig(), sent = [0; 3]
  logs = List.filled_by(3, probe => log_of(probe, phases.first_items(4)))
  turns = bursts.map(it => (Int(it.probe), Int(it.count))) + [(0, 180), (1, 180), (2, 180)]
  for (probe, count) in turns {
    for it in logs[probe][sent[probe]..].first_items(count) {
      expect rig.send(probe, it.minute, it.tenths) is :ok | :failed
      sent[probe] += 1
    }
  }

  if is_replaced { rig.replace(0, 3) } else { rig.finish() }

  // A shelf whose probe has failed is no evidence against the first.
  firing = rig.firing()
  if firing.has_failed("1") or firing.has_failed("2") { return }
  last = logs[0].last() else return
  if is_stuck_at(last.minute, still_stretch(logs[0]), logs[1..]) { expect firing.has_failed("0") }
  if firing.failures().first() is some(failure) {
    stretch = still_stretch(logs[0].filter(it => 60 * it.minute <= failure.at))
    expect 60 * stretch[0].minute <= failure.at - 30 * 60
  }
}
