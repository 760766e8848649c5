// Probes that `replace` puts on a shelf, and what they take over from the last.
import server/scenarios { kill, power_loss, start, udp_connect_to }
import ../datagram { Datagram }
import ../main { with_server }
import ../samples { lit_at }
import ../state { history_of }
import ../units { Degrees }
import ./plain { agree, Sent, Span, Tenths, Wait }
import ./rig { flicker, Rig }
import ./scene {
  ask, burn, dead_top, level, light, lines_about, porcelain, ramp, row, rows, send, straight,
}

with scenarios

test "a spare probe carries on from the failed one, with a gap between them" {
  with_server(() => {
    light("spring", straight, "top=p1 bottom=p2")
    expect [send("p1", 0, "1119"), send("p1", 2, "1121"), send("p1", 3, "20")]
      == ["ok", "ok", "failed"]
    expect ask("replace top=p2") == "error: a probe can be on only one shelf"
    expect ask("replace side=p3") == "error: there's no such shelf"
    expect ask("replace top=p3") == "ok"
    expect ask("replace bottom=p1") == "error: that probe has already failed in this firing"

    expect [send("p1", 13, "1120"), send("p3", 2, "1120"), send("p3", 14, "1120")]
      == ["failed", "old", "ok"]
    status = ask("status")
    expect row(status, "top").starts_with("top p3 0:14 1120.00 23.00..33.20 0:12")
    expect status.contains("probe p1 failed at 0:03")
  })
}

test "a failed probe is still named after a spare, a power failure and the finish" {
  with_server(() => {
    light("spring", straight, "top=p1 bottom=p2")
    expect [send("p1", 0, "1200"), send("p1", 1, "20")] == ["ok", "failed"]
    expect ask("replace top=p3") == "ok"
    ramp("p3", 2, 10, 1200, 1200)
    ramp("p2", 0, 10, 1200, 1200)
    power_loss()
    start([])

    udp_connect_to("again", 8091)
    expect send("p1", 11, "1200", "again") == "failed"
    expect ask("finish", "later") == "ok" and ask("favorite spring", "later") == "ok"
    expect row(ask("lag", "later"), "top") == "top 33.33 100% keeps pace"
    failure = "probe p1 failed at 0:01: jumped from 1200.00 to 20.00"
    for question in ["status", "lag"] {
      expect lines_about(:failures, ask(question, "later")) == [failure]
    }

    expect lines_about(:failures, ask("compare", "later"))
      == [failure, "in the favorite, {failure}"]
  })
}

test "a corrected spare, the targets and another shelf's waiting repeats all survive a kill" {
  with_server(() => {
    light("f", level, "top=p1 bottom=p2")
    burn("p1 p2", 0, 10, (_, it) => 12_500 + it % 2)
    for line in ["replace bottom=p4", "offset p4=20", "target top=30 bottom=30"] {
      expect ask(line) == "ok"
    }

    burn("p1 p4", 11, 25, (probe, it) => {
      if probe == "p4" { 12_300 + it % 2 } else if it <= 20 { 12_500 + it % 2 } else { 12_500 }
    })

    expect row(ask("ready"), "top") == "top 0:20 20.00 30.00 66% 0:30 short"
    kill()
    start([])

    expect send("p1", 26, "1250.1") == "ok" and send("p4", 26, "1230.0") == "ok"
    expect rows(ask("ready", "later"))[1..4] == [
      "top 0:26 26.00 30.00 86% 0:30 short",
      "bottom 0:26 26.00 30.00 86% 0:30 short",
      "if held, shut off at 0:30",
    ]
  })
}

test "a spare whose first reading is a jump adds nothing to its shelf" {
  with_server(() => {
    light("spring", straight, "top=p1")
    expect [send("p1", 0, "1119"), send("p1", 2, "1121")] == ["ok", "ok"]
    expect ask("replace top=p2") == "ok"
    expect send("p2", 4, "1700") == "failed"
    expect row(ask("status"), "top") == "top p2 0:02 1121.00 4.00 0:00 1121.00"
  })
}

test "256 failed probes can be replaced and are all remembered, and the next stays on its shelf" {
  var rig = Rig()
  expect rig.send(0, 0, -9990) == :failed
  for spare in 3..259 {
    rig.replace(0, spare)
    expect rig.send(spare, 0, -9990) == :failed
  }

  expect rig.replace(0, 259) fails :too_many_failures
  expect rig.firing().failures().size == 257 and rig.send(0, 1, 200) == :failed
}

// ## Probes that are moved

test "a reading that's sent again after its probe has moved doesn't count for the new shelf" {
  with_server(() => {
    light("spring", straight, "top=p1 bottom=p2")
    expect [send("p2", 0, "1100"), send("p1", 0, "1119"), send("p1", 2, "1121")]
      == ["ok", "ok", "ok"]
    expect ask("replace top=p3") == "ok" and ask("replace bottom=p1") == "ok"
    expect send("p1", each(1, 2), "1121") == "old"
    expect row(ask("status"), "bottom").starts_with("bottom p1 0:00 1100.00 0.00 ")
    expect send("p1", 3, "1101") == "ok"
  })
}

test "a probe's own readings stay old wherever it's moved, and its shelves' don't follow it" {
  var rig = Rig()
  expect rig.send(0, 0, 9000) == :ok and rig.send(1, 5, 9000) == :ok

  // Probe 0 passes through shelf 1 without a reading, and ends up on shelf 2.
  for (shelf, probe) in [(0, 3), (1, 0), (1, 4), (2, 0)] { rig.replace(shelf, probe) }

  expect rig.send(0, 0, 9000) == :old and rig.send(0, 1, 9001) == :ok
}

// ## After a stuck probe

test "a spare isn't checked for a jump against the reading that a probe kept repeating" {
  with_server(() => {
    light("spring", straight, "top=p1 bottom=p2")
    ramp("p1", 0, 10, 1150, 1160)

    // It dies in an outage, which is long enough for any reading to be believed.
    for minute in 70..=85 {
      expect send("p2", minute, "{1150 + minute}") == "ok"
      expect send("p1", minute, "0") == if minute < 85 { "ok" } else { "failed" }
    }

    expect ask("replace top=p3") == "ok"
    expect send("p3", 90, "1240") == "ok"
    expect lines_about(:failures, ask("status")) == ["probe p1 failed at 1:25: stuck at 0.00"]
  })
}

test "a spare isn't checked for a jump against a flickering probe's readings" {
  with_server(() => {
    light("spring", porcelain)
    burn("p1 p2 p3", 0, 35, dead_top, failing: "p1")
    expect ask("replace top=p4") == "ok"
    expect send("p4", 36, each("130.0", "900.0")) == "ok"
    expect lines_about(:failures, ask("status")) == ["probe p1 failed at 0:30: stuck at 22.00"]
  })
}

test "a stuck probe's shelf is still left out while its spare has sent nothing" {
  with_server(() => {
    light("spring", porcelain)
    burn("p1 p2 p3", 0, 35, failing: "p1", tenths_at: (probe, it) => {
      if probe == "p1" { 12_500 + it % 2 } else { 12_000 - 20 * it }
    })

    before = ask("lag")
    expect row(before, "middle") == "middle 3.23 100% keeps pace"
    expect ask("replace top=p4") == "ok"
    expect ask("lag") == before

    expect ask("finish") == "ok" and ask("favorite spring") == "ok"
    expect ask("lag") == before
    expect row(ask("compare"), "top") == "top - - - - left out: its probe failed"
  })
}

test "a stuck probe's shelf rejoins the comparison at its spare's first reading" {
  with_server(() => {
    light("spring", porcelain)
    burn("p1 p2 p3", 0, 35, dead_top, failing: "p1")
    expect ask("replace top=p4") == "ok" and send("p4", 36, "130.0") == "ok"
    expect row(ask("lag"), "top") == "top 0.00 - keeps pace"
  })
}

// Probe 0 is set aside at 0:30.
fn with_dead_probe() -> Rig {
  var rig = Rig()
  for other in [1, 2] { rig.send_all(other, 0, 30, minute => 9000 + 30 * minute) }
  rig.send_all(0, 0, 29, flicker)
  expect rig.send(0, 30, 9000) == :failed
  rig
}

test "jumps are checked again once a spare has given a reading, and not before" {
  var rig = with_dead_probe()
  rig.replace(0, 3)
  rig.replace(0, 4)
  expect rig.send(4, 29, 9900) == :old and rig.send(4, 30, 9900) == :ok
  rig.replace(0, 5)
  expect rig.send(5, 31, 9000) == :failed
}

test "a spare's difference from the stuck readings doesn't count against a sound probe" {
  var rig = Rig()
  rig.send_all(1, 0, 30, minute => 9000 + 30 * minute)
  rig.send_all(0, 0, 29, flicker)
  expect rig.send(0, 30, 9000) == :failed
  rig.replace(0, 3)
  rig.send_all(3, 30, 40, minute => 9900 + minute)
  rig.send_all(2, 0, 40, flicker)
}

// A probe works, may fall silent, flickers at some reading and then repeats it.
data Death { works_for: Span, silent_for: Span, flickers_for: Span, tenths: Tenths }

// Plays it until the probe is set aside, and returns the next minute.
fn Rig.play(edit self, death: Death, has_neighbor: Bool, truth_at: fn(Int) -> Int) -> Int {
  dead_from = death.works_for + death.silent_for
  for minute in 0..300 {
    if has_neighbor { expect @send(1, minute, truth_at(minute)) == :ok }
    if death.works_for <= minute < dead_from { continue }
    wobble = if minute < dead_from + death.flickers_for { minute % 2 } else { 0 }
    tenths = if minute < dead_from { truth_at(minute) } else { death.tenths + wobble }
    if @send(0, minute, tenths) == :failed { return minute + 1 }
  }

  300
}

test "what a stuck probe read is never held against a sound one" (
  death: Death,
  has_neighbor: Bool,
) {
  var rig = Rig()
  minute = rig.play(death, has_neighbor, it => 9000 + 20 * it)
  if rig.firing().failures().first()?.fault is not some(:stuck(_)) { return }
  rig.replace(0, 3)
  expect rig.send(3, minute, 9000 + 20 * minute) == :ok

  // Nor are its readings kept as evidence against a still probe on another shelf.
  dead_from = death.works_for + death.silent_for
  expect history_of(rig.state).ends(0, 60 * dead_from, 60 * (minute - 1)) is none
}

test "a cold spare is still refused after a probe that froze at a true reading" {
  var rig = Rig()
  death = Death { works_for: 30, silent_for: 0, flickers_for: 0, tenths: 9600 }
  minute = rig.play(death, each(false, true), it => 9000 + 20 * it)
  rig.replace(0, 3)
  expect rig.send(3, minute, 250) == :failed
}

// ## Vouching

fn rising(minute: Int) -> Int { 11_000 + 10 * minute }

test "a spare that agrees with the other shelves isn't set aside for a jump from a false reading" {
  with_server(() => {
    light("spring", porcelain)
    burn("p1 p2 p3", 0, 30, (_, it) => rising(it))
    burn("p2 p3", 31, 89, (_, it) => rising(it))
    for (minute, degrees, answer) in [(90, "0.0", "ok"), (91, "1191.0", "failed")] {
      expect send("p1", minute, degrees) == answer
      burn("p2 p3", minute, minute, (_, it) => rising(it))
    }

    burn("p2 p3", 92, 95, (_, it) => rising(it))
    expect ask("replace top=p4") == "ok"
    first = each("1196.0", "1145.0", "1144.9")
    var failures: List<Text> = ["probe p1 failed at 1:31: jumped from 0.00 to 1191.00"]
    if first == "1144.9" {
      failures.push("probe p4 failed at 1:36: jumped from 0.00 to 1144.90")
    }

    expect send("p4", 96, first) == if first == "1144.9" { "failed" } else { "ok" }
    expect lines_about(:failures, ask("status")) == failures
  })
}

test "a cold spare that only agrees with the probe that failed is still set aside" {
  with_server(() => {
    light("spring", porcelain)
    burn("p1 p2 p3", 0, 31, failing: "p1", tenths_at: (probe, it) => {
      if probe == "p1" and it == 31 { 250 } else { rising(it) }
    })

    expect ask("replace top=p4") == "ok"
    expect send("p4", 32, "25.0") == "failed"
    expect lines_about(:failures, ask("status"))[1]
      == "probe p4 failed at 0:32: jumped from 1130.00 to 25.00"
  })
}

type Delay = Int where -7 <= it <= 7      // in minutes
type Apart = Int where -700 <= it <= 700  // in tenths of a degree
type Fate = works | repeats | breaks | gets_spare | spare_repeats | spare_reads

// Another shelf has one reading, this far from the spare's first. Its fate comes a minute later.
data Neighbor { delay: Delay, apart: Apart, fate: Fate }

// Returns the latest trusted reading of the probe that ends up on the shelf, if that's working.
fn Rig.play_neighbor(edit self, shelf: Int, sent: Sent, fate: Fate) -> Sent? {
  expect @send(shelf, sent.minute, sent.tenths) == :ok
  spare = shelf + 3
  if fate is :gets_spare | :spare_repeats | :spare_reads { @replace(shelf, spare) }

  match fate {
    :works | :gets_spare => {}
    :repeats => expect @send(shelf, sent.minute + 1, sent.tenths) == :ok
    :breaks => expect @send(shelf, sent.minute + 1, -9990) == :failed
    :spare_repeats => expect @send(spare, sent.minute + 1, sent.tenths) == :ok
    :spare_reads => expect @send(spare, sent.minute + 1, sent.tenths + 1) == :ok
  }

  match fate {
    :works | :repeats => sent
    :spare_reads => Sent { minute: sent.minute + 1, tenths: sent.tenths + 1 }
    :breaks | :gets_spare | :spare_repeats => none
  }
}

test "a spare is set aside just when it's a jump and agrees with no other working probe" (
  last: Tenths,
  wait: Wait,
  has_broken: Bool,
  neighbors: [Neighbor; 2],
) {
  var rig = Rig(), agrees = false
  first = Sent { minute: 20, tenths: 9000 }
  expect rig.send(0, first.minute - wait, last) == :ok
  if has_broken { expect rig.send(0, first.minute, -9990) == :failed }
  rig.replace(0, 3)
  for index, it in neighbors {
    sent = Sent { minute: first.minute + it.delay, tenths: first.tenths + it.apart }
    trusted = rig.play_neighbor(index + 1, sent, it.fate) else continue
    if agree(trusted, first) { agrees = true }
  }

  is_jump = (first.tenths - last).abs() > 300 + 200 * wait
  expect rig.send(3, first.minute, first.tenths)
    == if is_jump and not agrees { :failed } else { :ok }
}

test "another probe vouches for a spare within 50 degrees and 5 minutes, and no further" {
  var rig = Rig()
  seconds = each(-301, -300, 300, 301)
  apart = each<Degrees>(-50.01, -50, 50, 50.01)
  expect rig.send(0, 9, 0) == :ok
  rig.replace(0, 3)
  other = Datagram { probe: "1", unix_seconds: lit_at + 600 + seconds, temperature: apart + 900 }
  expect rig.state.record_all([other], Moment.from_seconds(lit_at + 3600)) == [:ok]
  is_near = seconds.abs() == 300 and apart.abs() == 50
  expect rig.send(3, 10, 9000) == if is_near { :ok } else { :failed }
}

test "only a spare's first reading is vouched for, and never if it's out of range" {
  var rig = Rig()
  expect [rig.send(0, 0, 0), rig.send(1, 1, 9000), rig.send(2, 1, 17_900)] == [:ok; 3]
  rig.replace(0, 3)
  expect rig.send(3, 1, 9000) == :ok and rig.send(3, 2, 17_900) == :failed
  rig.replace(0, 4)
  expect rig.send(4, 3, 18_001) == :failed
}
