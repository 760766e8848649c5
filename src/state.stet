// The stored data, and the rules that every change to it has to follow.
import server/saved_state
import server/store
import ./curve { Curve }
import ./refusal { Refusal }
import ./units { Name }

pub type State { curves: store.Table<Name, Curve> = store.Table() }

pub State is store.Tables

pub const database = saved_state.Database<State>.new()

pub State is saved_state.Stored {
  fn rules(_before: State, _after: State, edit _tx: saved_state.Tx) {}
}

pub fn State.curve(self, name: Name) -> Curve { @curves.get(name) else fail Refusal.no_such_curve }

pub fn State.set_curve(edit self, name: Name, take curve: Curve) { @curves.put(name, curve) }
