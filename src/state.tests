// These break the rules on purpose, so that it's noticed if one is weakened.
import ./samples { device, hub, plan_of }
import ./tree { Tree }

fn revision_named(name: Str) -> Revision {
  summary = Summary.of(name, Report.of(Tree.of(plan_of([device("x", "root")]))))
  Revision { uploaded: Moment.epoch(), summary }
}

// Returns whether the rules allow `change`, in a store that has one revision of the plan "a".
fn is_allowed(change: fn(edit State)) -> Bool {
  var before = State {}
  _ = before.add_revision("a", revision_named("first"), "first")
  var after = copy before, tx = saved_state.fake_tx("", Moment.epoch())
  change(edit after)
  saved_state.run_rules(before, after, edit tx)
  tx.broken_rule is none
}

test "a file can be added, but never changed or removed" {
  expect is_allowed(state => state.files.put(("a", 2), "second"))
  expect not is_allowed(state => state.files.put(("a", 1), "second"))
  expect not is_allowed(state => state.files.remove(("a", 1)))
}

test "a revision can be added, but never changed or removed, and nor is its plan" {
  second = revision_named("second")
  expect is_allowed(state => { _ = state.add_revision("a", second, "second") })
  expect not is_allowed(state => state.revisions.put(("a", 1), second))
  expect not is_allowed(state => state.revisions.remove(("a", 1)))
  expect not is_allowed(state => state.plans.remove("a"))
}

test "a summary counts each kind of violation" {
  parts = [hub("a", "root"), device("x", "a", 1, cable_mm: 90), device("y", "a", 2)]
  bus = Bus { budget_ps: 100, tier_limit: 0, cable_ps_per_m: 1_000 }
  expect Summary.of("p", Report.of(Tree.of(plan_of(parts, bus))))
    == Summary { name: "p", bus, is_accepted: false, paths_over_budget: 1, paths_too_deep: 2 }
}
