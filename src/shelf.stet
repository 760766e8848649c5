// One shelf in one firing: its probe, and the heatwork that has been counted from it.
import server/store
import ./curve { Curve }
import ./heatwork { Mark, Tally }
import ./probe { Probe }
import ./units { Degrees, Elapsed, Name, Reading }

pub type Shelf { pub readonly name: Name, pub readonly probe: Probe, pub readonly tally: Tally }
  claim every method {
    @name == old @name and @tally.heatwork.has_reached(old @tally.heatwork)
  }

pub Shelf is store.Row

// The marks that a shelf has just earned, and the number of the first. They're numbered from 0.
pub data NewMarks { shelf: Name, first: Int, marks: List<Mark> }

pub fn Shelf.new(name: Name, probe: Name) -> Shelf {
  Shelf { name, probe: Probe(probe), tally: Tally() }
}

pub fn Shelf.has_failed(self) -> Bool { @probe.failure is not none }

// Whether a reading from this time would come after all that the shelf has had.
pub fn Shelf.is_new(self, at: Elapsed) -> Bool {
  latest = @probe.latest else return true
  at > latest.at
}

pub fn Shelf.record(
  edit self,
  curve: Curve,
  at: Elapsed,
  degrees: Degrees,
  is_lit: Bool,
) -> NewMarks {
  require not @has_failed() and @is_new(at)

  // The reading that gives a probe away adds nothing.
  claim if @has_failed() { @tally == old @tally }

  @count(curve, @probe.check(at, degrees, is_lit))
}

// The old probe's waiting repeats are dropped, since nothing can vouch for them now.
pub fn Shelf.replace_probe(edit self, probe: Name) { @probe = Probe(probe, @tally.latest) }

// Counts the repeats that were still waiting when the firing ended, since they never became a
// fault.
pub fn Shelf.finish(edit self, curve: Curve) -> NewMarks { @count(curve, @probe.release()) }

fn Shelf.count(edit self, curve: Curve, trusted: [Reading]) -> NewMarks {
  var earned = NewMarks { shelf: @name, first: @tally.mark_count(), marks: [] }
  for reading in trusted { earned.marks.append(@tally.add(curve, reading)) }
  earned
}
