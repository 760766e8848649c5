// Tests of the rules on every change. The tests of each subject are in src/tests/.
import ./tests/rig { Rig }

// Other modules' tests can't reach State's private fields.
pub fn empty_state() -> State { State {} }

pub fn history_of(state: State) -> read History { state.history }

pub fn finish_without_time(edit state: State) { state.burning = none }

// No command breaks a rule, so only these tests would notice if one were weakened.
fn is_allowed(before: Rig, after: Rig) -> Bool {
  var tx = saved_state.fake_tx("", Moment.epoch())
  saved_state.run_rules(before.state, after.state, edit tx)
  tx.broken_rule is none
}

test "a change that loses heatwork, or forgets a failed probe, isn't saved" {
  before = Rig()
  var after = copy before
  expect after.send(0, 1, each(12_000, -9990)) is :ok | :failed
  expect is_allowed(before, after) and not is_allowed(after, before)
}

test "a probe that a spare has replaced can't be forgotten either" {
  var failed = Rig(), sound = Rig()
  expect failed.send(0, 0, -9990) == :failed
  before = copy failed
  failed.replace(0, 3)
  sound.replace(0, 3)
  expect is_allowed(before, failed)
  expect not is_allowed(before, sound) and not is_allowed(failed, sound)
}
