// One firing of the kiln, and its shelves.
import server/store
import ./band { Band }
import ./curve { Curve }
import ./datagram { Answer }
import ./heatwork { Heatwork }
import ./history { History }
import ./probe { Evidence, Failure, stuck_after }
import ./refusal { Refusal }
import ./shelf { NewMarks, Shelf, StuckStretch }
import ./stillness { widest_flicker }
import ./units { correct, Degrees, Elapsed, Heard, Name, Offset }

const max_shelves = 64
const max_replaced = 256

// A kiln that's cooler than this may rest at one temperature, so no probe in it is taken to be
// stuck.
const lit_from: Degrees = 100

// A working probe vouches for a spare's first reading if its own latest is this close to it, in
// degrees and in seconds.
const agrees_within: Degrees = 50
const agrees_for = 5 * 60

pub data Placement { shelf: Name, probe: Name }

pub type Firing {
  pub readonly started: Moment,
  // a copy, so that a later change to the curve leaves this firing alone
  pub readonly curve: Curve,
  pub readonly shelves: List<Shelf>,
  replaced: List<Failure> = [],  // of the failed probes that are no longer on a shelf
  // when each probe that was taken off a shelf had last given a reading
  taken_off: Map<Name, Elapsed> = Map(),
  // none while it burns, or if it was finished before the server kept this
  pub readonly finished: Moment? = none,
}
  claim every method {
    @has_reached(old self) and @curve == old @curve and @started == old @started
  }
  claim every method { @keeps_failures_of(old self) }
  claim every method { @keeps_stuck_stretches_of(old self) }

pub Firing is store.Row

pub fn Firing.new(started: Moment, take curve: Curve, placements: [Placement]) -> Firing {
  claim if succeeds {
    every shelf in result.shelves {
      shelf.tally.latest is none and shelf.tally.heatwork == Heatwork {}
    }
  }

  if placements.size > max_shelves { fail Refusal.too_many_shelves }
  if Set.of(placements.map(it => it.shelf)).size < placements.size { fail Refusal.shelf_twice }
  if Set.of(placements.map(it => it.probe)).size < placements.size { fail Refusal.probe_in_use }
  shelves = placements.map(it => Shelf(it.shelf, it.probe))
  Firing { started, curve, shelves }
}

// Whether every shelf of an earlier moment is still here, with at least the heatwork that it had.
pub fn Firing.has_reached(self, earlier: Firing) -> Bool {
  @shelves.size == earlier.shelves.size and every index, shelf in @shelves {
    shelf.name == earlier.shelves[index].name
      and shelf.tally.heatwork.has_reached(earlier.shelves[index].tally.heatwork)
  }
}

// Whether every failure of an earlier moment is still on record, just as it was.
pub fn Firing.keeps_failures_of(self, earlier: Firing) -> Bool {
  earlier.replaced.all(failure => @remembers(failure)) and earlier.shelves.all(shelf => {
    failure = shelf.probe.failure else return true
    @remembers(failure)
  })
}

pub spec fn Firing.keeps_stuck_stretches_of(self, earlier: Firing) -> Bool {
  @shelves.size == earlier.shelves.size and every index, shelf in earlier.shelves {
    every stretch in shelf.stuck_stretches { @shelves[index].stuck_stretches.has(stretch) }
  }
}

pub fn Firing.remembers(self, failure: Failure) -> Bool {
  @replaced.has(failure) or @shelves.any(shelf => shelf.probe.failure == failure)
}

pub fn Firing.shelf(self, name: Name) -> read Shelf? {
  claim (result is not none) == any shelf in @shelves { shelf.name == name }
  claim if result is some(found) { found.name == name and @shelves.has(found) }

  @shelves.first_where(it => it.name == name)
}

// The time up to which the furthest shelf has been counted.
pub fn Firing.length(self) -> Elapsed { @shelves.map(it => it.tally.counted_to()).max() else 0 }

pub fn Firing.record(
  edit self,
  edit history: History,
  probe: Name,
  at: Elapsed,
  sent: Degrees,
  offset: Offset = 0,
) -> NewMarks fails Answer {
  spec before = old self
  spec found = before.shelves.find_where(it => it.probe.name == probe)
  spec corrected = correct(at, sent, offset)

  // A new reading from a working probe is always taken, and any other changes nothing.
  claim succeeds
    == (not before.has_set_aside(probe)
      and found is some(index)
      and before.shelves[index].is_new(at)
      and at > (before.taken_off.get(probe) else -1))
  claim if fails { self == before }
  claim if fails reason {
    reason is :old | :unknown or (reason is :failed and before.has_set_aside(probe))
  }

  // The probe is set aside just when a rule says so. Otherwise, the same reading is now old.
  claim if succeeds and found is some(index) and corrected is :in_range(heard) {
    is_hot = heard.temperature >= 100 or before.has_hot_probe_around(old history, at)
    is_agreed = not before.shelves[index].probe.has_read() and before.another_agrees(index, heard)
    @shelves[index].has_failed()
      == (before.shelves[index].probe.is_faulty(heard, is_hot, is_agreed)
        or before.stuck_since(old history, index, heard) is not none)
  }

  claim if succeeds and found is some(index) and corrected is :out_of_range(degrees) {
    @shelves[index].probe.failure == Failure { probe, at, fault: :impossible(degrees) }
  }

  claim if succeeds and found is some(index) {
    if @shelves[index].has_failed() {
      @has_set_aside(probe)
    } else {
      not @shelves[index].is_new(at)
        and @shelves[index].probe.name == probe
        and corrected is :in_range(heard)
        and @shelves[index].probe.has_as_latest(heard)
    }
  }

  claim if succeeds and found is some(index) {
    result.shelf == @shelves[index].name
      and result.accounts_for(@curve, before.shelves[index].tally, @shelves[index].tally)
  }

  // A shelf gains a stuck stretch just when this reading shows that its probe was left behind.
  claim if succeeds {
    every index, shelf in before.shelves {
      since = if index == found and corrected is :in_range(heard) {
        before.stuck_since(old history, index, heard)
      } else {
        none
      }

      @shelves[index].has_noted(shelf, since, at)
    }
  }

  // No other shelf gains heatwork from it, and no other probe is set aside, brought back or reset.
  claim every index, shelf in before.shelves {
    index == found
      or (@shelves[index].tally == shelf.tally
        and @shelves[index].probe.has_same_readings(shelf.probe))
  }

  if @has_failed(probe) { fail :failed }
  index = @shelves.find_where(it => it.probe.name == probe) else fail :unknown
  if not @shelves[index].is_new(at) { fail :old }
  if @taken_off.get(probe) is some(latest) and at <= latest { fail :old }
  heard = match correct(at, sent, offset) {
    :in_range(it) => it
    :out_of_range(degrees) => return @shelves[index].record_out_of_range(@curve, at, degrees)
  }

  evidence = Evidence {
    is_lit: heard.temperature >= lit_from or @is_lit_around(history, at),
    stuck_since: @stuck_since(history, index, heard),
    is_vouched_for: @vouches_for_spare(index, heard),
  }

  if @shelves[index].probe.has_read() {
    history.add_offset_change(index, at, offset - @shelves[index].probe.offset)
  } else {
    history.add_stint(index, at, probe, offset)
  }

  earned = @shelves[index].record(@curve, heard, evidence)

  // Stuck readings mustn't be evidence against another probe, once a spare has taken over.
  if evidence.stuck_since is some(since) {
    history.forget_from(index, since)
  } else if @shelves[index].probe.failure?.fault is some(:stuck(repeated)) {
    history.forget_last_within(index, Band.only(repeated).widened_by(widest_flicker))
  }

  history.add(index, earned.readings)
  for other, edit shelf in @shelves {
    if other == index { continue }
    for reading in earned.readings { shelf.note_other_shelf(reading.at) }
  }

  earned
}

// The other shelves' readings may have come since a probe's latest. So one that will send no more
// is judged again, at that reading.
pub fn Firing.judge_again(edit self, edit history: History, name: Name) {
  claim every index, shelf in @shelves { shelf.tally == old @shelves[index].tally }

  // That shelf's probe is set aside just when the rule for a still one says so, and no other is.
  spec before = old self
  spec found = before.shelves.find_where(it => it.name == name)
  claim every index, shelf in before.shelves {
    @shelves[index].has_failed()
      == (shelf.has_failed()
        or (index == found
          and shelf.probe.own_latest() is some(latest)
          and before.stuck_since(old history, index, latest) is not none))
  }

  claim every index, shelf in before.shelves {
    if index == found and not shelf.has_failed() and shelf.probe.own_latest() is some(latest) {
      @shelves[index].has_noted(shelf, before.stuck_since(old history, index, latest), latest.at)
    } else {
      @shelves[index].stuck_stretches == shelf.stuck_stretches
    }
  }

  index = @shelves.find_where(it => it.name == name) else return
  if @shelves[index].has_failed() { return }
  latest = @shelves[index].probe.own_latest() else return
  since = @stuck_since(history, index, latest) else return
  @shelves[index].set_aside_as_stuck(StuckStretch { from: since, to: latest.at })
  history.forget_from(index, since)
}

fn Firing.stuck_since(self, history: History, index: Size, heard: Heard) -> Elapsed? {
  require index < @shelves.size

  // The probe is measured against all of the other working shelves, and no failed one.
  spec working =
    range_list(0, @shelves.size).filter(it => it != index and @shelves[it].probe.failure is none)
  claim result == @shelves[index].probe.stillness.stuck_since(heard, history, index, working)

  var others = List<Int>()
  for other, shelf in @shelves {
    invariant others
      == range_list(0, other).filter(it => it != index and @shelves[it].probe.failure is none)

    if other != index and not shelf.has_failed() { others.push(other) }
  }

  @shelves[index].probe.stillness.stuck_since(heard, history, index, others)
}

// This is what gives away a probe that's stuck at room temperature. A hot probe that has never
// moved may be the stuck one, and its shelf has just one trusted reading until it does.
fn Firing.is_lit_around(self, history: History, at: Elapsed) -> Bool {
  claim result == @has_hot_probe_around(history, at)

  any index, shelf in @shelves {
    not shelf.has_failed()
      and shelf.probe.latest is some(latest)
      and latest.temperature >= lit_from
      and (at - latest.at).abs() <= stuck_after
      and history.has_moved(index)
  }
}

// Some working probe's latest reading is 100 degrees or more, and within 15 minutes of this time,
// and its shelf has had more than one that's trusted.
spec fn Firing.has_hot_probe_around(self, history: History, at: Int) -> Bool {
  any index, shelf in @shelves {
    shelf.probe.failure is none
      and shelf.probe.latest is some(latest)
      and latest.temperature >= 100
      and at - 15 * 60 <= latest.at <= at + 15 * 60
      and history.has_moved(index)
  }
}

// The reading that a spare's first is checked against may be the false one.
fn Firing.vouches_for_spare(self, index: Size, heard: Heard) -> Bool {
  require index < @shelves.size
  claim result == (not @shelves[index].probe.has_read() and @another_agrees(index, heard))

  not @shelves[index].probe.has_read() and @shelves.any(shelf => {
    shelf.own_latest() is some(latest)
      and (heard.temperature - latest.temperature).abs() <= agrees_within
      and (heard.at - latest.at).abs() <= agrees_for
  })
}

// Another working probe's latest trusted reading is within 50 degrees and 5 minutes of this one.
spec fn Firing.another_agrees(self, index: Int, heard: Heard) -> Bool {
  any other, shelf in @shelves {
    other != index
      and shelf.probe.failure is none
      and shelf.own_latest() is some(latest)
      and -5000 <= heard.temperature.units - latest.temperature.units <= 5000
      and -300 <= heard.at - latest.at <= 300
  }
}

pub fn Firing.has_failed(self, probe: Name) -> Bool {
  claim result == @has_set_aside(probe)

  @failures().any(it => it.probe == probe)
}

pub spec fn Firing.has_set_aside(self, probe: Name) -> Bool {
  (any failure in @replaced { failure.probe == probe })
    or any shelf in @shelves { shelf.probe.failure?.probe == probe }
}

pub fn Firing.failures(self) -> List<Failure> {
  claim every failure: Failure { result.has(failure) == @remembers(failure) }

  (@replaced + @shelves.filter_map(it => it.probe.failure)).sorted_by(it => it.at)
}

pub fn Firing.replace_probe(edit self, edit history: History, placement: Placement) {
  // A probe that has failed can't be put back, on any shelf.
  claim if (old self).has_set_aside(placement.probe) { fails }
  claim if fails { self == old self }
  claim every index, shelf in @shelves {
    shelf.tally == old @shelves[index].tally
      and shelf.ends_stuck() == old @shelves[index].ends_stuck()
  }

  // The spare starts out working, so that its shelf can rejoin the comparison.
  claim if succeeds {
    any shelf in @shelves {
      shelf.name == placement.shelf
        and shelf.probe.name == placement.probe
        and shelf.probe.failure is none
        and shelf.probe.stillness.describes([])
    }
  }

  if @has_failed(placement.probe) { fail Refusal.probe_failed }
  if @shelves.any(it => it.probe.name == placement.probe) { fail Refusal.probe_in_use }
  index = @shelves.find_where(it => it.name == placement.shelf) else fail Refusal.no_such_shelf
  edit shelf = @shelves[index]
  if shelf.probe.failure is some(failure) {
    if @replaced.size >= max_replaced { fail Refusal.too_many_failures }
    @replaced.push(failure)
  }

  // If the old probe goes on another shelf, what it has already sent mustn't count again there.
  if shelf.probe.stillness.latest_at() is some(at) { @taken_off[shelf.probe.name] = at }
  last_sound = history.latest(index)
  shelf.replace_probe(placement.probe, last_sound)

  // A change of offset goes with the readings that had it, if those were never trusted.
  history.forget_from(index, last_sound.map(it => it.at + 1) else 0)
}

pub fn Firing.finish(edit self, now: Moment) -> List<NewMarks> {
  claim @finished == now
  claim result.size == @shelves.size and every index, shelf in @shelves {
    result[index].shelf == shelf.name
      and result[index].readings == old @shelves[index].probe.waiting()
      and result[index].accounts_for(@curve, old @shelves[index].tally, shelf.tally)
  }

  @finished = now
  var earned = List<NewMarks>()
  for edit shelf in @shelves { earned.push(shelf.finish(@curve)) }
  earned
}
