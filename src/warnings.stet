// Decides what the kiln master is warned of, and which answers have which warnings.
import ./firing { Firing }
import ./heatwork { longest_interval, Mark }
import ./probe { Failure }
import ./shelf { Shelf }
import ./spoilage { is_spoiled }
import ./state { State }
import ./units { Name }

pub type Warning =
  | failed(Failure)
  | spoiled(shelf: Name)
  | above_curve(shelf: Name)
  | quiet(shelf: Name, seconds: Int)     // in a firing that's burning
  | last_gap(shelf: Name, seconds: Int)  // in one that's finished

// `ready` has these too.
pub fn for_status(state: State, name: Name, now: Moment) -> List<Warning> {
  claim if succeeds { has_failures(result, state.firing(name)) }
  claim if succeeds and state.burning != name { has_last_gaps(result, state.firing(name)) }
  claim if succeeds and state.marks_by_shelf(name) returns marks {
    has_spoiled(result, state.firing(name), marks)
  }

  firing = state.firing(name)
  is_burning = state.burning == name
  failures(firing)
    + spoiled_shelves(state, name)
    + firing.shelves.filter_map(shelf => above_curve(firing, shelf))
    + (if is_burning { quiet_shelves(firing, now) } else { [] })
    + last_gaps(firing, is_burning)
}

// This is for either of the two firings.
pub fn for_compare(state: State, name: Name) -> List<Warning> {
  claim if succeeds { has_failures(result, state.firing(name)) }
  claim if succeeds and state.burning != name { has_last_gaps(result, state.firing(name)) }

  firing = state.firing(name)
  failures(firing) + last_gaps(firing, state.burning == name)
}

// `lag` has no others.
pub fn failures(firing: Firing) -> List<Warning> {
  claim has_failures(result, firing)

  firing.failures().map(it => Warning.failed(it))
}

fn spoiled_shelves(state: State, name: Name) -> List<Warning> {
  claim if succeeds and state.marks_by_shelf(name) returns marks {
    has_spoiled(result, state.firing(name), marks)
  }

  firing = state.firing(name)

  // Nothing else in a status needs the marks, and a long firing has many.
  if firing.shelves.all(it => it.stuck_stretches.is_empty()) { return [] }
  marks = state.marks_by_shelf(name)
  var found = List<Warning>()
  for index, shelf in firing.shelves {
    if is_spoiled(firing, marks, index) { found.push(:spoiled(shelf.name)) }
  }

  found
}

fn above_curve(firing: Firing, shelf: Shelf) -> Warning? {
  if (try shelf.tally.peak) > firing.curve.top() { :above_curve(shelf.name) } else { none }
}

// A gap only gets its range when it ends, so one that's still open has to be pointed out.
fn quiet_shelves(firing: Firing, now: Moment) -> List<Warning> {
  firing.shelves.filter_map(shelf => {
    quiet_for = (now - firing.started).seconds() - (shelf.heard_at() else 0)
    if shelf.has_failed() or quiet_for <= longest_interval { return none }
    Warning.quiet(shelf.name, quiet_for)
  })
}

// A gap that never ended went on until the finish, or until another shelf's last reading if that's
// later. Once a shelf has cooled, its probe may be switched off before the finish.
fn last_gaps(firing: Firing, is_burning: Bool) -> List<Warning> {
  claim is_burning or has_last_gaps(result, firing)

  if is_burning { return [] }
  finished_at = firing.finished.map(it => (it - firing.started).seconds()) else 0
  firing.shelves.filter_map(shelf => {
    until = if has_cooled(firing, shelf) {
      firing.length()
    } else {
      max(firing.length(), finished_at)
    }

    missed = until - shelf.tally.counted_to()
    if shelf.has_failed() or missed <= longest_interval { return none }
    Warning.last_gap(shelf.name, missed)
  })
}

// If a gap leaves it unsure whether the shelf had any heatwork, it may still have been climbing.
fn has_cooled(firing: Firing, shelf: Shelf) -> Bool {
  shelf.tally.heatwork.low > 0
    and shelf.tally.latest is some(last)
    and firing.curve.rate_at(last.temperature) == 0
}

// ## The rules as README.md gives them, for claims

spec fn has_failures(found: [Warning], firing: Firing) -> Bool {
  every failure: Failure { not firing.remembers(failure) or found.has(:failed(failure)) }
}

spec fn has_spoiled(found: [Warning], firing: Firing, marks: [List<Mark>]) -> Bool {
  marks.size == firing.shelves.size and every index, shelf in firing.shelves {
    not is_spoiled(firing, marks, index) or found.has(:spoiled(shelf.name))
  }
}

spec fn has_last_gaps(found: [Warning], firing: Firing) -> Bool {
  every shelf in firing.shelves {
    if last_gap_of(firing, shelf) is some(missed) {
      any it in found {
        it is :last_gap(name, seconds) and name == shelf.name and seconds == missed
      }
    }
  }
}

// How long another shelf outlasted this working one, if that's over 2 minutes. The finish counts as
// one, unless the shelf certainly had some heatwork and was gaining no more.
pub spec fn last_gap_of(firing: Firing, shelf: Shelf) -> Int? {
  is_done = shelf.tally.heatwork.low > 0
    and shelf.tally.latest is some(last)
    and firing.curve.exact_rate(last.temperature.units) == 0
  by_clock = if not is_done and firing.finished is some(finished) {
    (finished - firing.started).seconds()
  } else {
    0
  }

  missed = max(firing.length(), by_clock) - shelf.tally.counted_to()
  if shelf.has_failed() or missed <= 120 { none } else { missed }
}
