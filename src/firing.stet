// One firing of the kiln, and its shelves.
import server/store
import ./curve { Curve }
import ./datagram { Answer }
import ./evidence { another_agrees, has_hot_probe_around, stuck_since }
import ./heatwork { Heatwork }
import ./history { Entry, History, Outcome }
import ./probe { Evidence, Failure }
import ./refusal { Refusal }
import ./shelf { has_already_sent, NewMarks, Shelf, StuckStretch, TakenOff }
import ./units { correct, Degrees, Elapsed, Name, Offset, Reading }

const max_shelves = 64
const max_replaced = 256

pub data Placement { shelf: Name, probe: Name }

pub type Firing {
  pub readonly started: Moment,
  // a copy, so that a later change to the curve leaves this firing alone
  pub readonly curve: Curve,
  pub readonly shelves: List<Shelf>,
  replaced: List<Failure> = [],  // of the failed probes that are no longer on a shelf
  taken_off: TakenOff = Map(),
  // none while it burns, or if it was finished before the server kept this
  pub readonly finished: Moment? = none,
}
  claim every method {
    @has_reached(old self) and @curve == old @curve and @started == old @started
  }
  claim every method { @keeps_failures_of(old self) }
  claim every method { @keeps_stuck_stretches_of(old self) }

pub Firing is store.Row

pub fn Firing.new(started: Moment, take curve: Curve, placements: [Placement]) -> Firing {
  claim if succeeds {
    every shelf in result.shelves {
      shelf.tally.latest is none and shelf.tally.heatwork == Heatwork {}
    }
  }

  if placements.size > max_shelves { fail Refusal.too_many_shelves }
  if Set.of(placements.map(it => it.shelf)).size < placements.size { fail Refusal.shelf_twice }
  if Set.of(placements.map(it => it.probe)).size < placements.size { fail Refusal.probe_in_use }
  shelves = placements.map(it => Shelf(it.shelf, it.probe))
  Firing { started, curve, shelves }
}

// Whether every shelf of an earlier moment is still here, with at least the heatwork that it had.
pub fn Firing.has_reached(self, earlier: Firing) -> Bool {
  @shelves.size == earlier.shelves.size and every index, shelf in @shelves {
    shelf.name == earlier.shelves[index].name
      and shelf.tally.heatwork.has_reached(earlier.shelves[index].tally.heatwork)
  }
}

// Whether every failure of an earlier moment is still on record, just as it was.
pub fn Firing.keeps_failures_of(self, earlier: Firing) -> Bool {
  earlier.replaced.all(failure => @remembers(failure)) and earlier.shelves.all(shelf => {
    failure = shelf.probe.failure else return true
    @remembers(failure)
  })
}

pub fn Firing.remembers(self, failure: Failure) -> Bool {
  @replaced.has(failure) or @shelves.any(shelf => shelf.probe.failure == failure)
}

pub fn Firing.shelf(self, name: Name) -> read Shelf? {
  claim (result is not none) == any shelf in @shelves { shelf.name == name }
  claim if result is some(found) { found.name == name and @shelves.has(found) }

  @shelves.first_where(it => it.name == name)
}

// The time up to which the furthest shelf has been counted.
pub fn Firing.length(self) -> Elapsed { @shelves.map(it => it.tally.counted_to()).max() else 0 }

// Judges a reading and counts it, unless it's refused.
pub fn Firing.record(
  edit self,
  edit history: History,
  probe: Name,
  at: Elapsed,
  sent: Degrees,
  offset: Offset = 0,
) -> NewMarks fails Answer {
  spec before = old self
  spec found = before.shelves.find_where(it => it.probe.name == probe)
  spec corrected = correct(at, sent, offset)

  // A new reading from a working probe is always taken, and any other changes nothing.
  claim succeeds
    == (not before.has_set_aside(probe)
      and found is some(index)
      and before.shelves[index].is_new(at)
      and at > (before.taken_off.get(probe) else -1))
  claim if fails { self == before }
  claim if fails reason {
    reason is :old | :unknown or (reason is :failed and before.has_set_aside(probe))
  }

  // The probe is set aside just when a rule says so. Otherwise, the same reading is now old.
  claim if succeeds and found is some(index) and corrected is :in_range(heard) {
    is_hot = heard.temperature >= 100 or has_hot_probe_around(before.shelves, old history, at)
    is_agreed =
      not before.shelves[index].probe.has_read() and another_agrees(before.shelves, index, heard)
    @shelves[index].has_failed()
      == (before.shelves[index].probe.is_faulty(heard, is_hot, is_agreed)
        or stuck_since(before.shelves, old history, index, heard) is not none)
  }

  claim if succeeds and found is some(index) and corrected is :out_of_range(degrees) {
    @shelves[index].probe.failure == Failure { probe, at, fault: :impossible(degrees) }
  }

  claim if succeeds and found is some(index) {
    if @shelves[index].has_failed() {
      @has_set_aside(probe)
    } else {
      not @shelves[index].is_new(at)
        and @shelves[index].probe.name == probe
        and corrected is :in_range(heard)
        and @shelves[index].probe.has_as_latest(heard)
    }
  }

  claim if succeeds and found is some(index) {
    result.shelf == @shelves[index].name
      and result.accounts_for(@curve, before.shelves[index].tally, @shelves[index].tally)
  }

  // A shelf gains a stuck stretch just when this reading shows that its probe was left behind.
  claim if succeeds {
    every index, shelf in before.shelves {
      since = if index == found and corrected is :in_range(heard) {
        stuck_since(before.shelves, old history, index, heard)
      } else {
        none
      }

      @shelves[index].has_noted(shelf, since, at)
    }
  }

  // No other shelf gains heatwork from it, and no other probe is set aside, brought back or reset.
  claim every index, shelf in before.shelves {
    index == found
      or (@shelves[index].tally == shelf.tally
        and @shelves[index].probe.has_same_readings(shelf.probe))
  }

  index = @shelf_that_takes(probe, at)
  heard = match correct(at, sent, offset) {
    :in_range(it) => it
    :out_of_range(degrees) => return @shelves[index].record_out_of_range(@curve, at, degrees)
  }

  // These two are about the kiln as it was before this reading.
  shown = evidence.about(@shelves, history, index, heard)
  last_offset = @shelves[index].probe.own_latest()?.offset()

  earned = @shelves[index].record(@curve, heard, shown)
  outcome = outcome_of(shown, @shelves[index], earned.readings)
  history.record(index, Entry { probe, heard, last_offset, outcome })
  tell_other_shelves(edit @shelves, index, earned.readings)
  earned
}

// The position of the shelf that a probe's reading from this time counts for, unless it's refused.
fn Firing.shelf_that_takes(self, probe: Name, at: Elapsed) -> Size fails Answer {
  if @has_failed(probe) { fail :failed }
  index = @shelves.find_where(it => it.probe.name == probe) else fail :unknown
  if not @shelves[index].is_new(at) or has_already_sent(@taken_off, probe, at) { fail :old }
  index
}

fn outcome_of(shown: Evidence, shelf: Shelf, trusted: [Reading]) -> Outcome {
  if shown.stuck_since is some(since) { return :left_behind(since) }
  if shelf.probe.failure?.fault is some(:stuck(repeated)) { return :stuck_repeating(repeated) }
  :trusted(trusted)
}

// A probe that has already read past these readings will look back at them when it's next judged.
fn tell_other_shelves(edit shelves: [Shelf], index: Size, trusted: [Reading]) {
  for other, edit shelf in shelves {
    if other == index { continue }
    for reading in trusted { shelf.note_other_shelf(reading.at) }
  }
}

// The other shelves' readings may have come since a probe's latest. So one that will send no more
// is judged again, at that reading.
pub fn Firing.judge_again(edit self, edit history: History, name: Name) {
  claim every index, shelf in @shelves { shelf.tally == old @shelves[index].tally }

  // That shelf's probe is set aside just when the rule for a still one says so, and no other is.
  spec before = old self
  spec found = before.shelves.find_where(it => it.name == name)
  claim every index, shelf in before.shelves {
    @shelves[index].has_failed()
      == (shelf.has_failed()
        or (index == found
          and shelf.probe.own_latest() is some(latest)
          and stuck_since(before.shelves, old history, index, latest) is not none))
  }

  claim every index, shelf in before.shelves {
    if index == found and not shelf.has_failed() and shelf.probe.own_latest() is some(latest) {
      @shelves[index].has_noted(
        shelf,
        stuck_since(before.shelves, old history, index, latest),
        latest.at,
      )
    } else {
      @shelves[index].stuck_stretches == shelf.stuck_stretches
    }
  }

  index = @shelves.find_where(it => it.name == name) else return
  if @shelves[index].has_failed() { return }
  latest = @shelves[index].probe.own_latest() else return
  since = stuck_since(@shelves, history, index, latest) else return
  @shelves[index].set_aside_as_stuck(StuckStretch { from: since, to: latest.at })
  history.note_left_behind(index, since)
}

pub fn Firing.has_failed(self, probe: Name) -> Bool {
  claim result == @has_set_aside(probe)

  @failures().any(it => it.probe == probe)
}

pub fn Firing.failures(self) -> List<Failure> {
  claim every failure: Failure { result.has(failure) == @remembers(failure) }

  (@replaced + @shelves.filter_map(it => it.probe.failure)).sorted_by(it => it.at)
}

pub fn Firing.replace_probe(edit self, edit history: History, placement: Placement) {
  // A probe that has failed can't be put back, on any shelf.
  claim if (old self).has_set_aside(placement.probe) { fails }
  claim if fails { self == old self }
  claim every index, shelf in @shelves {
    shelf.tally == old @shelves[index].tally
      and shelf.ends_stuck() == old @shelves[index].ends_stuck()
  }

  // The spare starts out working, so that its shelf can rejoin the comparison.
  claim if succeeds {
    any shelf in @shelves {
      shelf.name == placement.shelf
        and shelf.probe.name == placement.probe
        and shelf.probe.failure is none
        and shelf.probe.stillness.describes([])
    }
  }

  if @has_failed(placement.probe) { fail Refusal.probe_failed }
  if @shelves.any(it => it.probe.name == placement.probe) { fail Refusal.probe_in_use }
  index = @shelves.find_where(it => it.name == placement.shelf) else fail Refusal.no_such_shelf
  edit shelf = @shelves[index]
  if shelf.probe.failure is some(failure) {
    if @replaced.size >= max_replaced { fail Refusal.too_many_failures }
    @replaced.push(failure)
  }

  last_sound = history.note_replaced(index)
  shelf.replace_probe(edit @taken_off, placement.probe, last_sound)
}

pub fn Firing.finish(edit self, now: Moment) -> List<NewMarks> {
  claim @finished == now
  claim result.size == @shelves.size and every index, shelf in @shelves {
    result[index].shelf == shelf.name
      and result[index].readings == old @shelves[index].probe.waiting()
      and result[index].accounts_for(@curve, old @shelves[index].tally, shelf.tally)
  }

  @finished = now
  var earned = List<NewMarks>()
  for edit shelf in @shelves { earned.push(shelf.finish(@curve)) }
  earned
}

// ## For the prover

pub spec fn Firing.keeps_stuck_stretches_of(self, earlier: Firing) -> Bool {
  @shelves.size == earlier.shelves.size and every index, shelf in earlier.shelves {
    every stretch in shelf.stuck_stretches { @shelves[index].stuck_stretches.has(stretch) }
  }
}

pub spec fn Firing.has_set_aside(self, probe: Name) -> Bool {
  (any failure in @replaced { failure.probe == probe })
    or any shelf in @shelves { shelf.probe.failure?.probe == probe }
}
