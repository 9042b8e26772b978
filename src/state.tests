// These break the rules on purpose, so that it's noticed if one is weakened.

// Returns whether the rules allow `change`, in a store that has one revision of the plan "a".
fn is_allowed(change: fn(edit State)) -> Bool {
  var before = State {}
  before.files.insert(("a", 1), "first")
  var after = copy before, tx = saved_state.fake_tx("", Moment.epoch())
  change(edit after)
  saved_state.run_rules(before, after, edit tx)
  tx.broken_rule is none
}

test "a file can be added, but never changed or removed" {
  expect is_allowed(state => state.files.put(("a", 2), "second"))
  expect not is_allowed(state => state.files.put(("a", 1), "second"))
  expect not is_allowed(state => state.files.remove(("a", 1)))
}
