import ./samples { reading }

fn Probe.send(
  edit self,
  at: Elapsed,
  sent: Degrees,
  is_lit: Bool = true,
  offset: Offset = 0,
) -> List<Reading> {
  :in_range(heard) = correct(at, sent, offset) else panic("it's in range")
  @check(heard, Evidence { is_lit })
}

fn probe_at(temperature: Celsius) -> Probe {
  var probe = Probe("p1")
  expect probe.send(0, temperature) == [reading(0, temperature)]
  probe
}

test "a probe may move 50 degrees in a minute, and no more" {
  var probe = probe_at(1000)
  to = each<Celsius>(949.99, 950, 1050, 1050.01)
  trusted = probe.send(60, to)
  if 950 <= to <= 1050 {
    expect probe.failure is none and trusted == [reading(1, to)]
  } else {
    expect probe.failure == Failure { probe: "p1", at: 60, fault: :jumped(1000, to) }
  }
}

test "a large change across a long gap isn't a jump" {
  var probe = probe_at(1300)
  expect probe.send(3600, 700) == [reading(60, 700)]
}

test "a probe is stuck after 15 minutes, and none of its repeats were trusted" {
  var probe = probe_at(1280)
  for second in 1..900 { expect probe.send(second, 1280).is_empty() }
  expect probe.failure is none and probe.held.size < 20
  expect probe.send(900, 1280).is_empty()
  expect probe.failure?.fault == :stuck(1280)
  expect probe.release().is_empty()
}

test "repeats are trusted once the probe moves, with no gap between them" {
  var probe = probe_at(1280)
  for second in 1..899 { _ = probe.send(second, 1280) }
  trusted = [reading(0, 1280)] + probe.send(899, 1280.1)
  expect trusted.last() == Reading { at: 899, temperature: 1280.1 }
  for i in 1..trusted.size { expect 0 < trusted[i].at - trusted[i - 1].at <= 120 }

  expect probe.send(1000, 1280.1).is_empty() and probe.failure is none
}

test "a probe may repeat itself all day in a kiln that isn't lit" {
  var probe = probe_at(20)
  for minute in 1..1440 {
    expect probe.send(60 * minute, 20, is_lit: false) == [reading(minute, 20)]
  }
}

test "the same reading on both sides of a gap isn't stuck, unless that keeps happening" {
  var probe = probe_at(1280)
  for hour in 1..=8 {
    expect probe.failure is none
    _ = probe.send(3600 * hour, 1280)
  }

  expect probe.failure?.fault == :stuck(1280)
}

test "each waiting repeat keeps the offset that it arrived with" {
  var probe = probe_at(1280)
  for second in 10..=100 by 10 {
    expect probe.send(second, 1280, offset: if second <= 50 { 0 } else { 8 }).is_empty()
  }

  trusted = probe.send(110, 1281, offset: -1).map(it => "{it.at}={it.temperature}")
  expect trusted == ["10=1280.00", "50=1280.00", "60=1288.00", "100=1288.00", "110=1280.00"]
}

test "a move that a change of offset cancels isn't a repeat" {
  var probe = probe_at(1280)
  expect probe.send(60, 1281, offset: -1) == [reading(1, 1280)]
}

test "a spare's first reading is corrected before it's checked against its shelf's last" {
  var spare = Probe("p4", reading(0, 1000))
  sent = each<Degrees>(999.99, 1000, 1100, 1100.01)
  _ = spare.send(60, sent, offset: -50)
  expect (spare.failure is none) == (1000 <= sent <= 1100)
}

test "a jump is from the latest reading that it's too far from, even if that's a waiting repeat" {
  var probe = probe_at(1280)
  for second in [10, 20, 30] { expect probe.send(second, 1280, offset: 8).is_empty() }
  expect probe.send(40, 1300).size == 3
  expect probe.send(50, 1320, offset: -1).is_empty()
  expect probe.failure?.fault == :jumped(1288, 1319)
}

test "a probe's own readings are looked back on for 60 seconds, and no longer" {
  var probe = probe_at(1000)
  at = each(60, 61)
  _ = probe.send(30, 1030)
  _ = probe.send(at, 1060)
  expect probe.failure?.fault == if at == 60 { some(Fault.jumped(1000, 1060)) } else { none }
}

test "a probe that climbs by 20 degrees a minute has no earlier readings to save" {
  var probe = probe_at(1000)
  for step in 1..=10 { _ = probe.send(15 * step, Degrees(1000 + 5 * step)) }
  expect probe.failure is none and probe.earlier.is_empty()
}
