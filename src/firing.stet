// One firing of the kiln, and its shelves.
import server/store
import ./curve { Curve }
import ./datagram { Answer }
import ./heatwork { Mark, Tally }
import ./refusal { Refusal }
import ./units { Elapsed, Name, Reading }

const max_shelves = 64

pub data Placement { shelf: Name, probe: Name }

pub type Shelf { pub readonly name: Name, pub readonly probe: Name, pub readonly tally: Tally }

pub Shelf is store.Row

pub type Firing {
  pub readonly started: Moment,
  // a copy, so that a later change to the curve leaves this firing alone
  pub readonly curve: Curve,
  pub readonly shelves: List<Shelf>,
}

pub Firing is store.Row

pub fn Firing.new(started: Moment, take curve: Curve, placements: [Placement]) -> Firing {
  if placements.size > max_shelves { fail Refusal.too_many_shelves }
  if Set.of(placements.map(it => it.shelf)).size < placements.size { fail Refusal.shelf_twice }
  if Set.of(placements.map(it => it.probe)).size < placements.size { fail Refusal.probe_in_use }
  shelves = placements.map(it => Shelf { name: it.shelf, probe: it.probe, tally: Tally() })
  Firing { started, curve, shelves }
}

// The time up to which the furthest shelf has been counted.
pub fn Firing.length(self) -> Elapsed { @shelves.map(it => it.tally.counted_to()).max() else 0 }

// The marks that a shelf has just earned, and the number of the first. They're numbered from 0.
pub data NewMarks { shelf: Name, first: Int, marks: List<Mark> }

pub fn Firing.record(edit self, probe: Name, reading: Reading) -> NewMarks fails Answer {
  edit shelf = @shelves.first_where(it => it.probe == probe) else fail :unknown
  if shelf.tally.latest is some(latest) and reading.at <= latest.at { fail :old }
  first = shelf.tally.mark_count()
  NewMarks { shelf: shelf.name, first, marks: shelf.tally.add(@curve, reading) }
}
