// Drives the saved state directly, with no server, which is quick enough for many generated
// firings. Shelves and probes are known by number, and temperatures are in tenths of a degree.
import ../datagram { Answer, Datagram }
import ../firing { Firing, Placement }
import ../protocol { Query, Start }
import ../reports
import ../samples { lit_at, straight_curve }
import ../state { empty_state, State }
import ../units { Degrees, Name, Offset }

pub type ShelfNumber = Int where 0 <= it <= 2
pub type Correction = Int where -500 <= it <= 500  // an offset, in tenths of a degree

pub data Rig { state: State }

// Starts the firing `f` on `straight_curve`. Each shelf's probe has the shelf's position as its
// name.
pub fn Rig.new(shelves: [Name] = ["0", "1", "2"]) -> Rig {
  var rig = Rig { state: empty_state() }
  rig.state.set_curve("c", straight_curve())
  rig.start("f", List.filled_by(shelves.size, it => Placement {
    shelf: shelves[it],
    probe: name_of(it),
  }))

  rig
}

pub fn name_of(number: Int) -> Name { Name("{number}") }

fn Rig.start(edit self, name: Name, placements: [Placement]) {
  @state.start(Start { name, curve: "c", since: none, placements }, Moment.from_seconds(lit_at))
}

pub fn Rig.finish(edit self) { @state.finish(Moment.from_seconds(lit_at)) }

// Finishes the firing, and starts `g`, whose probes are named after these shelves.
pub fn Rig.fire_again(edit self, shelves: [Name]) {
  @finish()
  @start("g", shelves.map(it => Placement { shelf: it, probe: it }))
}

pub fn Rig.replace(edit self, shelf: Int, probe: Int) {
  @state.replace_probe(Placement { shelf: name_of(shelf), probe: name_of(probe) })
}

pub fn Rig.correct_by(edit self, probe: Int, tenths: Correction) {
  @state.set_offset(name_of(probe), Offset(Degrees.units(10 * tenths)))
}

pub fn Rig.send_at(edit self, probe: Int, second: Int, tenths: Int) -> Answer {
  time = lit_at + second
  temperature = Degrees.units(10 * tenths)
  datagram = Datagram { probe: name_of(probe), unix_seconds: time, temperature }
  @state.record_all([datagram], Moment.from_seconds(time))[0]
}

pub fn Rig.send(edit self, probe: Int, minute: Int, tenths: Int) -> Answer {
  @send_at(probe, 60 * minute, tenths)
}

// Sends a reading each minute, both ends included.
pub fn Rig.send_all(edit self, probe: Int, first: Int, last: Int, tenths_at: fn(Int) -> Int) {
  for minute in first..=last { expect @send(probe, minute, tenths_at(minute)) == :ok }
}

pub fn flicker(minute: Int) -> Int { 9000 + minute % 2 }

// The first firing.
pub fn Rig.firing(self) -> Firing { @state.firing("f") }

pub fn Rig.ask(self, query: Query) -> List<Text> {
  reports.answer(@state, query, Moment.from_seconds(lit_at))
}

// Every answer about the latest firing, apart from `ready`.
pub fn Rig.other_reports(self) -> List<Text> {
  queries: List<Query> = [:status(none), :lag(none), :compare(none), :stages(none, none)]
  queries.flat_map(it => @ask(it))
}
