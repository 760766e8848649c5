// The stored data, and the rules that every change to it has to follow.
import server/saved_state
import server/store
import ./curve { Curve }
import ./firing { Firing }
import ./protocol { Start }
import ./refusal { Refusal }
import ./units { Name }

pub type State {
  curves: store.Table<Name, Curve> = store.Table(),
  pub readonly firings: store.Table<Name, Firing> = store.Table(),
  pub readonly burning: Name? = none,  // the firing that readings go to
  latest: Name? = none,                // the firing that was started last
}

pub State is store.Tables

pub const database = saved_state.Database<State>.new()

pub State is saved_state.Stored {
  fn rules(_before: State, _after: State, edit _tx: saved_state.Tx) {}
}

// ## Curves

pub fn State.curve(self, name: Name) -> Curve { @curves.get(name) else fail Refusal.no_such_curve }

pub fn State.set_curve(edit self, name: Name, take curve: Curve) { @curves.put(name, curve) }

// ## Firings

pub fn State.firing(self, name: Name) -> Firing {
  @firings.get(name) else fail Refusal.no_such_firing
}

pub fn State.named_or_latest(self, name: Name?) -> Name {
  name else @latest else fail Refusal.no_such_firing
}

pub fn State.start(edit self, start: Start, now: Moment) {
  if @burning is not none { fail Refusal.still_burning }
  if @firings.has(start.name) { fail Refusal.name_in_use }
  since = start.since else now
  if since > now { fail Refusal.bad_start }

  // Probes tell the time in whole seconds.
  started = Moment.from_seconds(since.seconds())
  @firings.insert(start.name, Firing(started, @curve(start.curve), start.placements))
  @burning = start.name
  @latest = start.name
}

pub fn State.finish(edit self) {
  if @burning is none { fail Refusal.not_burning }
  @burning = none
}
