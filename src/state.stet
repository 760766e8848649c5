// The stored data, and the rules that every change to it has to follow.
part proofs/state

import server/saved_state
import server/store
import ./curve { Curve }
import ./datagram { Answer, Datagram }
import ./firing { Firing, Placement }
import ./heatwork { Heatwork, Mark, Tally }
import ./history { History }
import ./protocol { Start }
import ./refusal { Refusal }
import ./shelf { NewMarks }
import ./target { Setting }
import ./units { Elapsed, Name, Offset }

// How many seconds a probe's clock may be ahead of ours. A reading from far in the future would
// make all the true ones that follow it look old.
const clock_tolerance = 60

type Marks = store.Table<(Name, Name, Int), Mark>

pub type State {
  curves: store.Table<Name, Curve> = store.Table(),
  pub readonly firings: store.Table<Name, Firing> = store.Table(),
  marks: store.Table<(Name, Name, Int), Mark> = store.Table(),  // by firing, shelf and number
  history: History = History(),
  pub readonly burning: Name? = none,  // the firing that readings go to
  pub readonly favorite: Name? = none,
  latest: Name? = none,  // the firing that was started last
  targets: store.Table<Name, Heatwork> = store.Table(),  // of the burning firing, by shelf
  pub readonly offsets: store.Table<Name, Offset> = store.Table(),  // by probe, and never 0
}

pub State is store.Tables

pub const database = saved_state.Database<State>.new()

pub State is saved_state.Stored {
  // This runs after every change, and nothing is saved if a rule is broken.
  fn rules(before: State, after: State, edit tx: saved_state.Tx) {
    never_falls = after.firings.all_changes(before.firings, (_, earlier, later) => {
      if (earlier, later) is (some(was), some(now)) { now.has_reached(was) } else { true }
    })

    kept_never_falls = tx.keeps_rule("a shelf's heatwork never goes down", never_falls)
    proved require kept_never_falls

    stays_failed = after.firings.all_changes(before.firings, (_, earlier, later) => {
      if (earlier, later) is (some(was), some(now)) { now.keeps_failures_of(was) } else { true }
    })

    kept_stays_failed = tx.keeps_rule("a failed probe stays on record", stays_failed)
    proved require kept_stays_failed

    // This one is only proved, and isn't tested as the server runs.
    if not tx.skips_proof {
      proved require if before.has_all_marks() { after.has_all_marks() }
    }
  }
}

// Each shelf has a saved mark for every period that it has finished. They never fall, and none is
// ahead of the shelf's total.
spec fn State.has_all_marks(self) -> Bool {
  every name: Name {
    if @firings.row(name) is some(firing) {
      every shelf in firing.shelves { has_marks_up_to(@marks, name, shelf.name, shelf.tally) }
    }
  }
}

spec fn has_marks_up_to(marks: Marks, firing: Name, shelf: Name, tally: Tally) -> Bool {
  tally.heatwork.low <= tally.heatwork.high and every number in 0..tally.counted_to() / 300 {
    marks.row((firing, shelf, number)) is some(mark)
      and mark.heatwork.low <= mark.heatwork.high
      and tally.heatwork.follows(mark.heatwork)
      and (number == 0
        or (marks.row((firing, shelf, number - 1)) is some(last)
          and mark.heatwork.follows(last.heatwork)))
  }
}

pub proof fn a_new_state_has_all_marks() { claim State {}.has_all_marks() }

// ## Curves

pub fn State.curve(self, name: Name) -> Curve { @curves.get(name) else fail Refusal.no_such_curve }

pub fn State.set_curve(edit self, name: Name, take curve: Curve) {
  claim identical(@firings, old @firings)

  @curves.put(name, curve)
}

// ## Firings

pub fn State.firing(self, name: Name) -> Firing {
  @firings.get(name) else fail Refusal.no_such_firing
}

pub fn State.named_or_latest(self, name: Name?) -> Name {
  name else @latest else fail Refusal.no_such_firing
}

pub fn State.start(edit self, start: Start, now: Moment) {
  claim identical(@offsets, old @offsets)
  claim @has_reached(old self)
  claim if (old self).has_all_marks() { @has_all_marks() }

  if @burning is not none { fail Refusal.still_burning }
  if @firings.has(start.name) { fail Refusal.name_in_use }
  since = start.since else now
  if since > now { fail Refusal.bad_start }

  // Probes tell the time in whole seconds.
  started = Moment.from_seconds(since.seconds())
  @firings.insert(start.name, Firing(started, @curve(start.curve), start.placements))
  @burning = start.name
  @latest = start.name
}

pub fn State.replace_probe(edit self, placement: Placement) {
  claim identical(@targets, old @targets) and identical(@offsets, old @offsets)
  claim @has_reached(old self)
  claim if (old self).has_all_marks() { @has_all_marks() }

  name = @burning else fail Refusal.not_burning
  var firing = @firing(name)
  firing.judge_again(edit @history, placement.shelf)
  firing.replace_probe(edit @history, placement)
  @firings.put(name, firing)
}

pub fn State.finish(edit self, now: Moment) {
  claim identical(@offsets, old @offsets)
  claim if succeeds {
    every shelf: Name { @target(shelf) is none }
  }

  claim @has_reached(old self)
  claim if (old self).has_all_marks() { @has_all_marks() }

  name = @burning else fail Refusal.not_burning
  var firing = @firing(name)
  for shelf in firing.shelves.map(it => it.name) { firing.judge_again(edit @history, shelf) }

  spec unfinished = firing
  by_shelf = firing.finish(now)
  for earned in by_shelf { @save_marks(name, earned) }

  prove every index, shelf in firing.shelves {
    if (old self).has_all_marks() { has_marks_up_to(@marks, name, shelf.name, shelf.tally) }
  } by {
    saving_adds_marks(
      old @marks,
      @marks,
      name,
      by_shelf[index],
      unfinished.shelves[index].tally,
      shelf.tally,
    )
  }

  @firings.put(name, firing)
  @history.clear()
  @targets.clear()
  @burning = none
}

pub fn State.choose_favorite(edit self, name: Name) {
  claim identical(@firings, old @firings)

  if not @firings.has(name) { fail Refusal.no_such_firing }
  if @burning == name { fail Refusal.still_burning }
  @favorite = name
}

pub fn State.forget(edit self, name: Name) {
  claim identical(@targets, old @targets) and identical(@offsets, old @offsets)
  claim every other: Name {
    other == name or @firings.row(other) == (old @firings).row(other)
  }

  claim if (old self).has_all_marks() { @has_all_marks() }

  if not @firings.has(name) { fail Refusal.no_such_firing }
  if @burning == name { fail Refusal.still_burning }
  if @favorite == name { fail Refusal.is_favorite }
  for key in @marks.all().under(name).keys() {
    invariant every other: (Name, Name, Int) {
      other.0 == name or @marks.row(other) == (old @marks).row(other)
    }

    @marks.remove(key)
  }

  @firings.remove(name)
  if @latest == name { @latest = none }
}

// ## Targets

pub fn State.target(self, shelf: Name) -> Heatwork? { @targets.get(shelf) }

spec fn State.differs_only_in_targets(self, earlier: State) -> Bool {
  identical(self, State { ..earlier, targets: @targets })
}

pub fn State.set_targets(edit self, settings: [Setting]) {
  claim @differs_only_in_targets(old self)
  claim if fails { identical(self, old self) }
  claim if succeeds {
    every setting in settings {
      @target(setting.shelf) == setting.amount.map(it => target.of_amount(it))
    }
  }

  claim every shelf: Name {
    settings.any(it => it.shelf == shelf) or @target(shelf) == (old self).target(shelf)
  }

  name = @burning else fail Refusal.not_burning
  firing = @firing(name)
  if settings.any(it => firing.shelf(it.shelf) is none) { fail Refusal.no_such_shelf }
  if Set.of(settings.map(it => it.shelf)).size < settings.size { fail Refusal.shelf_twice }
  for setting in settings {
    match setting.amount {
      some(amount) => @targets.put(setting.shelf, target.of_amount(amount))
      none => @targets.remove(setting.shelf)
    }
  }
}

// Replaces every target with what the finished firing's shelves had after this many periods.
pub fn State.copy_targets(edit self, from: Name, periods: Size) {
  claim @differs_only_in_targets(old self)
  claim if fails { identical(self, old self) }

  // Each shelf has just what that firing gives it, and so never a spoiled shelf's heatwork.
  claim if succeeds and @burning is some(name) and (old self).marks_by_shelf(from) returns marks {
    every shelf in @firing(name).shelves {
      @target(shelf.name) == target.copied(@firing(from), marks, shelf.name, periods)
    }
  }

  name = @burning else fail Refusal.not_burning
  if from == name { fail Refusal.not_finished }
  firing = @firing(name)
  earlier = @firing(from)
  if firing.curve != earlier.curve { fail Refusal.target_curve }
  marks = @marks_by_shelf(from)
  copies = firing.shelves.map(shelf => target.copied(earlier, marks, shelf.name, periods))
  if copies.all(it => it is none) { fail Refusal.nothing_to_copy }
  @targets.clear()
  for index, shelf in firing.shelves {
    invariant every done in 0..index { @target(firing.shelves[done].name) == copies[done] }
    invariant every other: Name {
      @target(other) is none or @target(other) == target.copied(earlier, marks, other, periods)
    }

    @targets.put(shelf.name, copies[index] else continue)
  }
}

// ## Offsets

fn State.offset(self, probe: Name) -> Offset { @offsets.get(probe) else 0 }

pub fn State.set_offset(edit self, probe: Name, offset: Offset) {
  // Nothing that's counted or waiting changes, in any firing, and nor does another probe's offset.
  claim identical(self, State { ..old self, offsets: @offsets })
  claim every name: Name {
    @offset(name) == if name == probe { offset } else { (old self).offset(name) }
  }

  if offset == 0 { @offsets.remove(probe) } else { @offsets.put(probe, offset) }
}

// ## Readings

spec fn State.has_reached(self, earlier: State) -> Bool {
  every name: Name {
    if earlier.firings.get(name) is some(was) {
      @firings.get(name) is some(now)
        and now.has_reached(was)
        and now.keeps_failures_of(was)
        and now.keeps_stuck_stretches_of(was)
    }
  }
}

pub fn State.record_all(edit self, datagrams: [Datagram], now: Moment) -> List<Answer> {
  claim identical(@targets, old @targets) and identical(@offsets, old @offsets)
  claim @has_reached(old self)
  claim if (old self).has_all_marks() { @has_all_marks() }

  var answers = List<Answer>()
  for datagram in datagrams { answers.push(@record(datagram, now)) }

  answers
}

fn State.record(edit self, datagram: Datagram, now: Moment) -> Answer {
  claim @has_reached(old self)
  claim if (old self).has_all_marks() { @has_all_marks() }

  // Only a reading that's answered `ok` or `failed` changes anything.
  claim result is :ok | :failed
    or (identical(@firings, old @firings) and identical(@marks, old @marks))

  // After `ok`, the saved firing has this very reading as its probe's latest, with that probe's
  // offset added once. So a copy is old.
  claim if result is :ok {
    @burning is some(name)
      and @firings.row(name) is some(firing)
      and not firing.has_set_aside(datagram.probe)
      and any shelf in firing.shelves {
        shelf.probe.name == datagram.probe
          and shelf.probe.latest is some(latest)
          and latest.temperature == datagram.temperature + (old self).offset(datagram.probe)
          and shelf.probe.offset == (old self).offset(datagram.probe)
          and -50 <= datagram.temperature <= 1800
          and firing.started.seconds() + latest.at == (datagram.unix_seconds else now.seconds())
      }
  }

  claim if result is :failed {
    @burning is some(name)
      and @firings.row(name) is some(firing)
      and firing.has_set_aside(datagram.probe)
  }

  name = @burning else return :idle
  var firing = @firings.get(name) else panic("the firing that's burning is stored")
  taken = datagram.unix_seconds else now.seconds()
  if taken > now.seconds() + clock_tolerance { return :ahead }
  if taken < firing.started.seconds() { return :old }
  at = Elapsed.of(taken - firing.started.seconds()) else return :overdue

  offset = @offset(datagram.probe)
  earned = firing.record(
    edit @history,
    datagram.probe,
    at,
    datagram.temperature,
    offset,
  ) catch reason {
    return reason
  }

  answer: Answer = if firing.has_failed(datagram.probe) { :failed } else { :ok }
  @firings.put(name, firing)
  @save_marks(name, earned)
  answer
}

pub fn State.marks_of(self, firing: Name, shelf: Name) -> List<Mark> {
  @marks.all().under((firing, shelf)).values()
}

pub fn State.marks_by_shelf(self, name: Name) -> List<List<Mark>> {
  @firing(name).shelves.map(shelf => @marks_of(name, shelf.name))
}

fn State.save_marks(edit self, firing: Name, earned: NewMarks) {
  claim keeps_rows(@marks, old @marks) and has_saved(@marks, firing, earned)

  for index, mark in earned.marks {
    @marks.insert((firing, earned.shelf, earned.first + index), mark)
  }
}
