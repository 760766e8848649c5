// One shelf in one firing: its probe, and the heatwork that has been counted from it.
import server/store
import ./curve { Curve }
import ./heatwork { Mark, Tally }
import ./probe { Probe }
import ./units { Degrees, Elapsed, Name, Reading }

pub type Shelf {
  pub readonly name: Name,
  pub readonly probe: Probe,
  pub readonly tally: Tally,
  is_latest_stuck: Bool = false,  // whether the tally ends with readings that proved to be stuck
}
  claim every method {
    @name == old @name and @tally.heatwork.has_reached(old @tally.heatwork)
  }

pub Shelf is store.Row

// The marks that a shelf has just earned, and the number of the first. They're numbered from 0.
// `readings` are those that were counted.
pub data NewMarks { shelf: Name, first: Int, marks: List<Mark>, readings: List<Reading> }

pub fn Shelf.new(name: Name, probe: Name) -> Shelf {
  Shelf { name, probe: Probe(probe), tally: Tally() }
}

pub fn Shelf.has_failed(self) -> Bool { @probe.failure is not none }

// The time of the shelf's latest reading, whether or not that has been counted yet.
pub fn Shelf.heard_at(self) -> Elapsed? { @probe.latest?.at else @tally.latest?.at }

// Whether a reading from this time would come after all that the shelf has had.
pub fn Shelf.is_new(self, at: Elapsed) -> Bool {
  latest = @heard_at() else return true
  at > latest
}

pub fn Shelf.record(
  edit self,
  curve: Curve,
  at: Elapsed,
  degrees: Degrees,
  is_lit: Bool,
  is_left_behind: Bool,
) -> NewMarks {
  require not @has_failed() and @is_new(at)

  // The reading that gives a probe away adds nothing.
  claim if @has_failed() { @tally == old @tally }

  claim @has_failed() == (is_left_behind or (old @probe).is_faulty(at, degrees, is_lit))
  claim @probe.name == old @probe.name
  claim if @probe.failure is some(failure) { failure.probe == @probe.name } else { not @is_new(at) }

  if is_left_behind { @is_latest_stuck = true }
  @count(curve, @probe.check(at, degrees, is_lit, is_left_behind))
}

pub fn Shelf.note_other_shelf(edit self, at: Elapsed) { @probe.note_other_shelf(at) }

// The old probe's waiting repeats are dropped, since nothing can vouch for them now.
pub fn Shelf.replace_probe(edit self, probe: Name) {
  @probe = Probe(probe, if @is_latest_stuck { none } else { @tally.latest })
}

// Counts the repeats that were still waiting when the firing ended, since they never became a
// fault.
pub fn Shelf.finish(edit self, curve: Curve) -> NewMarks { @count(curve, @probe.release()) }

fn Shelf.count(edit self, curve: Curve, trusted: [Reading]) -> NewMarks {
  var earned = NewMarks { shelf: @name, first: @tally.mark_count(), marks: [], readings: trusted }
  for reading in trusted { earned.marks.append(@tally.add(curve, reading)) }
  if not trusted.is_empty() { @is_latest_stuck = false }
  earned
}
