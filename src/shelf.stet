// One shelf in one firing: its probe, and the heatwork that has been counted from it.
part shelf/spares

import server/store
import ./curve { Curve }
import ./heatwork { Heatwork, Leg, Mark, rises_between, Tally }
import ./probe { Evidence, Failure, looks_back, Probe }
import ./units { Degrees, Elapsed, Heard, longest_firing, Name, Reading }

// The still stretch of a probe that the other shelves left, up to the reading that it failed at.
pub data StuckStretch { from: Elapsed, to: Elapsed }

pub type Shelf {
  pub readonly name: Name,
  pub readonly probe: Probe,
  pub readonly tally: Tally,
  is_latest_stuck: Bool = false,  // This and the last two are kept by shelf/spares.stet.
  pub readonly stuck_stretches: List<StuckStretch> = [],
  is_latest_inherited: Bool = false,
  last_minutes: Map<Name, List<Heard>> = Map(),  // by probe
}
  claim every method {
    @name == old @name and @tally.heatwork.has_reached(old @tally.heatwork)
  }

pub Shelf is store.Row

// The marks that a shelf has just earned, and the number of the first. They're numbered from 0.
// `readings` are those that were counted.
pub data NewMarks { shelf: Name, first: Int, marks: List<Mark>, readings: List<Reading> }

pub fn Shelf.new(name: Name, probe: Name) -> Shelf {
  Shelf { name, probe: Probe(probe), tally: Tally() }
}

pub fn Shelf.has_failed(self) -> Bool { @probe.failure is not none }

// The time of the shelf's latest reading, whether or not that has been counted yet.
pub fn Shelf.heard_at(self) -> Elapsed? {
  counted = @tally.latest else return @probe.latest?.at
  max(counted.at, @probe.latest?.at else 0)
}

// Whether a reading from this time would come after all that the shelf has had.
pub fn Shelf.is_new(self, at: Elapsed) -> Bool {
  claim result == (at > (@probe.latest?.at else -1) and at > (@tally.latest?.at else -1))

  latest = @heard_at() else return true
  at > latest
}

pub fn Shelf.record(edit self, curve: Curve, heard: Heard, evidence: Evidence) -> NewMarks {
  require not @has_failed() and @is_new(heard.at)

  // The reading that gives a probe away adds nothing.
  claim if @has_failed() { @tally == old @tally }

  claim if evidence.stuck_since is not none { @is_latest_stuck }
  claim @has_noted(old self, evidence.stuck_since, heard.at)
  claim @has_failed()
    == (evidence.stuck_since is not none
      or (old @probe).is_faulty(heard, evidence.is_lit, evidence.is_vouched_for))
  claim @probe.name == old @probe.name
  claim if @probe.failure is some(failure) {
    failure.probe == @probe.name
  } else {
    not @is_new(heard.at) and @probe.has_as_latest(heard)
  }

  claim result.shelf == @name and result.accounts_for(curve, old @tally, @tally)

  // Unless it's a repeat that has to wait, a believed reading is counted, after all that waited.
  claim if not @has_failed() and @probe.latest is some(reading) {
    if evidence.is_lit and (old @probe).moved_by(heard) == 0 {
      result.readings.is_empty() and @probe.waiting().last() == reading
    } else {
      result.readings == (old @probe).waiting() + [reading]
    }
  }

  if evidence.stuck_since is some(from) { @note_stuck(StuckStretch { from, to: heard.at }) }
  @count(curve, @probe.check(heard, evidence))
}

pub fn Shelf.record_out_of_range(
  edit self,
  curve: Curve,
  at: Elapsed,
  degrees: Degrees,
) -> NewMarks {
  require not @has_failed()
  claim @tally == old @tally and @stuck_stretches == old @stuck_stretches
  claim @probe.name == old @probe.name and @probe.waiting().is_empty()
  claim @probe.failure == Failure { probe: @probe.name, at, fault: :impossible(degrees) }
  claim result.shelf == @name and result.accounts_for(curve, old @tally, @tally)

  @count(curve, @probe.set_aside(at, :impossible(degrees)))
}

pub fn Shelf.set_aside_as_stuck(edit self, stretch: StuckStretch) {
  require not @has_failed() and @probe.latest is not none
  claim @tally == old @tally and @probe.name == old @probe.name
  claim @probe.failure?.probe == @probe.name and @is_latest_stuck
  claim @has_noted(old self, stretch.from, stretch.to)

  @note_stuck(stretch)
  @probe.set_aside_as_stuck()
}

pub fn Shelf.note_other_shelf(edit self, at: Elapsed) {
  claim @tally == old @tally and @probe.has_same_readings(old @probe)

  @probe.note_other_shelf(at)
}

// Counts the repeats that were still waiting when the firing ended, since they never became a
// fault.
pub fn Shelf.finish(edit self, curve: Curve) -> NewMarks {
  claim result.shelf == @name and result.accounts_for(curve, old @tally, @tally)
  claim result.readings == (old @probe).waiting()

  @count(curve, @probe.release())
}

fn Shelf.count(edit self, curve: Curve, trusted: [Reading]) -> NewMarks {
  claim result.shelf == @name and result.readings == trusted
  claim result.accounts_for(curve, old @tally, @tally)

  spec before = @tally
  var earned = NewMarks { shelf: @name, first: @tally.mark_count(), marks: [], readings: trusted }
  for done, reading in trusted {
    invariant @tally.latest == latest_of(before.latest, trusted[..done])
    invariant earned.first + earned.marks.size == @tally.counted_to() / 300
    invariant rises_between(before.heatwork, earned.marks, @tally.heatwork)
    invariant every until in @tally.counted_to()..longest_firing + 1 {
      is_total(curve, before, trusted[..done], until, @tally.heatwork)
    }

    invariant every index, mark in earned.marks {
      is_total(curve, before, trusted[..done], (earned.first + index + 1) * 300, mark.heatwork)
    }

    earned.marks.append(@tally.add(curve, reading))
  }

  if not trusted.is_empty() { @note_trusted() }
  earned
}

// ## For the prover

// It has the stuck stretches that it had, and then one from `since` to `to` if there's a `since`.
pub spec fn Shelf.has_noted(self, earlier: Shelf, since: Elapsed?, to: Elapsed) -> Bool {
  from = since else return @stuck_stretches == earlier.stuck_stretches
  @stuck_stretches == earlier.stuck_stretches + [StuckStretch { from, to }]
}

// There's one mark for each period that these readings ended. It has the heatwork of every second
// up to its own moment, as the total has up to the last reading.
pub spec fn NewMarks.accounts_for(self, curve: Curve, before: Tally, after: Tally) -> Bool {
  @leads(before, after)
    and after.latest == latest_of(before.latest, @readings)
    and is_total(curve, before, @readings, after.counted_to(), after.heatwork)
    and every index, mark in @marks {
      is_total(curve, before, @readings, (@first + index + 1) * 300, mark.heatwork)
    }
}

// The marks carry on from those that the shelf had, with none missing, and never fall.
pub spec fn NewMarks.leads(self, before: Tally, after: Tally) -> Bool {
  @first == before.counted_to() / 300
    and @first + @marks.size == after.counted_to() / 300
    and rises_between(before.heatwork, @marks, after.heatwork)
}

spec fn latest_of(previous: Reading?, readings: [Reading]) -> Reading? {
  readings.last() else previous
}

spec fn is_total(
  curve: Curve,
  before: Tally,
  readings: [Reading],
  until: Int,
  total: Heatwork,
) -> Bool {
  (least, most) = work_of(curve, before.latest, readings, until)
  total.low == before.heatwork.low + least and total.high == before.heatwork.high + most
}

spec fn work_of(curve: Curve, previous: Reading?, readings: [Reading], until: Int) -> (Int, Int) {
  last = readings.last() else return (0, 0)
  earlier = readings[..readings.size - 1]
  (least, most) = work_of(curve, previous, earlier, until)
  leg = Leg.of(latest_of(previous, earlier), last)
  (least + leg.least(curve, min(until, last.at)), most + leg.most(curve, min(until, last.at)))
}
