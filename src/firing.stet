// One firing of the kiln, and its shelves.
import server/store
import ./curve { Curve }
import ./datagram { Answer }
import ./history { History }
import ./probe { Failure, stuck_after }
import ./refusal { Refusal }
import ./shelf { NewMarks, Shelf }
import ./units { Celsius, Degrees, Elapsed, Name, Reading }

const max_shelves = 64
const max_replaced = 256

// A kiln that's cooler than this may rest at one temperature, so no probe in it is taken to be
// stuck.
const lit_from: Degrees = 100

pub data Placement { shelf: Name, probe: Name }

pub type Firing {
  pub readonly started: Moment,
  // a copy, so that a later change to the curve leaves this firing alone
  pub readonly curve: Curve,
  pub readonly shelves: List<Shelf>,
  replaced: List<Failure> = [],  // of the failed probes that are no longer on a shelf
}
  claim every method { @has_reached(old self) }

pub Firing is store.Row

pub fn Firing.new(started: Moment, take curve: Curve, placements: [Placement]) -> Firing {
  if placements.size > max_shelves { fail Refusal.too_many_shelves }
  if Set.of(placements.map(it => it.shelf)).size < placements.size { fail Refusal.shelf_twice }
  if Set.of(placements.map(it => it.probe)).size < placements.size { fail Refusal.probe_in_use }
  shelves = placements.map(it => Shelf(it.shelf, it.probe))
  Firing { started, curve, shelves }
}

// Whether every shelf of an earlier moment is still here, with at least the heatwork that it had.
pub fn Firing.has_reached(self, earlier: Firing) -> Bool {
  @shelves.size == earlier.shelves.size and every index, shelf in @shelves {
    shelf.name == earlier.shelves[index].name
      and shelf.tally.heatwork.has_reached(earlier.shelves[index].tally.heatwork)
  }
}

pub fn Firing.shelf(self, name: Name) -> read Shelf? {
  claim (result is not none) == any shelf in @shelves { shelf.name == name }
  claim if result is some(found) { found.name == name and @shelves.has(found) }

  @shelves.first_where(it => it.name == name)
}

// The time up to which the furthest shelf has been counted.
pub fn Firing.length(self) -> Elapsed { @shelves.map(it => it.tally.counted_to()).max() else 0 }

pub fn Firing.record(
  edit self,
  edit history: History,
  probe: Name,
  at: Elapsed,
  degrees: Degrees,
) -> NewMarks fails Answer {
  if @has_failed(probe) { fail :failed }
  is_lit = degrees >= lit_from or @is_lit_around(at)
  index = @shelves.find_where(it => it.probe.name == probe) else fail :unknown
  if not @shelves[index].is_new(at) { fail :old }
  stuck_since = @stuck_since(history, index, at, degrees)
  earned = @shelves[index].record(@curve, at, degrees, is_lit, stuck_since is not none)

  // Stuck readings mustn't be evidence against another probe, once a spare has taken over.
  if stuck_since is some(since) { history.forget_from(index, since) }
  history.add(index, earned.readings)
  for other, edit shelf in @shelves {
    if other == index { continue }
    for reading in earned.readings { shelf.note_other_shelf(reading.at) }
  }

  earned
}

fn Firing.stuck_since(
  self,
  history: History,
  index: Size,
  at: Elapsed,
  degrees: Degrees,
) -> Elapsed? {
  reading = Reading { at, temperature: try Celsius.of(degrees) }
  var others = List<Int>()
  for other, shelf in @shelves {
    if other != index and not shelf.has_failed() { others.push(other) }
  }

  @shelves[index].probe.stillness.stuck_since(reading, history, index, others)
}

// This is what gives away a probe that's stuck at room temperature.
fn Firing.is_lit_around(self, at: Elapsed) -> Bool {
  @shelves.any(shelf => {
    latest = shelf.probe.latest else return false
    not shelf.has_failed()
      and latest.temperature >= lit_from
      and (at - latest.at).abs() <= stuck_after
  })
}

pub fn Firing.has_failed(self, probe: Name) -> Bool { @failures().any(it => it.probe == probe) }

pub fn Firing.failures(self) -> List<Failure> {
  (@replaced + @shelves.filter_map(it => it.probe.failure)).sorted_by(it => it.at)
}

pub fn Firing.replace_probe(edit self, placement: Placement) {
  if @has_failed(placement.probe) { fail Refusal.probe_failed }
  if @shelves.any(it => it.probe.name == placement.probe) { fail Refusal.probe_in_use }
  edit shelf =
    @shelves.first_where(it => it.name == placement.shelf) else fail Refusal.no_such_shelf
  if shelf.probe.failure is some(failure) {
    if @replaced.size >= max_replaced { fail Refusal.too_many_failures }
    @replaced.push(failure)
  }

  shelf.replace_probe(placement.probe)
}

pub fn Firing.finish(edit self) -> List<NewMarks> {
  var earned = List<NewMarks>()
  for edit shelf in @shelves { earned.push(shelf.finish(@curve)) }
  earned
}
