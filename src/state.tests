// These break the rules on purpose, so that it's noticed if one is weakened.
import ./samples { device, example, hub, plan_of }
import ./tree { Tree }

fn upload_named(name: Str) -> Upload {
  Upload.of(example.replace("Test bench", name), seed: 1) catch _ { panic("the example is a tree") }
}

fn new_row() -> Text { packing.pack("new", seed: 1) }

pub fn revision_named(name: Str) -> Revision {
  Revision { uploaded: Moment.epoch(), summary: upload_named(name).summary }
}

// Returns the rule that `change` breaks, in a store that has two revisions of the plan "a". The
// first one's file isn't packed.
fn rule_broken_by(change: fn(edit State)) -> Text {
  var before = State {}
  for name in ["first", "second"] {
    _ = before.add_revision("a", upload_named(name), Moment.epoch())
  }

  before.files.put(("a", 1), "plain")
  var after = copy before, tx = saved_state.fake_tx("", Moment.epoch())
  change(edit after)
  saved_state.run_rules(before, after, edit tx)
  tx.broken_rule.map(name => "{name}") else "none"
}

const loses_nothing = "a revision is never changed or removed"
const counts_up = "a plan's number goes up by one, to a stored revision"
const adds_whole_revisions = "a revision is added with its file, as its plan's latest"
const packs_files = "a file is packed when it's saved"

// Stores a revision and its file, and leaves the plan's number as it is.
fn State.put_rows(edit self, id: Str, number: Int) {
  @revisions.put((id, number), revision_named("new"))
  @files.put((id, number), new_row())
}

test "a revision can be added to a plan, or start one" {
  id = each("a", "b")
  expect rule_broken_by(state => {
    _ = state.add_revision(id, upload_named("new"), Moment.epoch())
  }) == "none"
}

test "a file is never changed or removed" {
  number = each(1, 2)
  expect rule_broken_by(state => state.files.put(("a", number), new_row())) == loses_nothing
  expect rule_broken_by(state => state.files.remove(("a", number))) == loses_nothing
}

test "a plain file may be packed, but only with the same text" {
  (file, rule) = each(("plain", "none"), ("other", loses_nothing))
  expect rule_broken_by(state => state.files.put(("a", 1), packing.pack(file, seed: 1))) == rule
}

test "a revision is never changed or removed, and nor is its plan" {
  expect rule_broken_by(state => state.revisions.put(("a", 1), revision_named("new")))
    == loses_nothing
  expect rule_broken_by(state => state.revisions.remove(("a", 1))) == loses_nothing
  expect rule_broken_by(state => state.plans.remove("a")) == loses_nothing
}

test "a plan's number can't go down, or name a revision that isn't stored" {
  (id, number) = each(("a", 1), ("a", 0), ("a", 3), ("b", 0), ("b", 1))
  expect rule_broken_by(state => state.plans.put(id, number)) == counts_up
}

test "a plan's numbers start at 1, and skip none" {
  (id, number) = each(("a", 4), ("b", 0), ("b", 2))
  expect rule_broken_by(state => {
    state.put_rows(id, number)
    state.plans.put(id, number)
  }) == counts_up
}

test "a file isn't stored without its revision, or a revision without its file or its plan" {
  expect rule_broken_by(state => state.files.put(("a", 3), new_row())) == adds_whole_revisions
  expect rule_broken_by(state => state.put_rows("a", 3)) == adds_whole_revisions
  expect rule_broken_by(state => state.put_rows("b", 1)) == adds_whole_revisions
  expect rule_broken_by(state => {
    state.revisions.put(("a", 3), revision_named("new"))
    state.plans.put("a", 3)
  }) == adds_whole_revisions
}

test "a plain file isn't saved" {
  expect rule_broken_by(state => {
    state.put_rows("a", 3)
    state.plans.put("a", 3)
    state.files.put(("a", 3), example)
  }) == packs_files
}

test "a summary counts each kind of violation" {
  parts = [hub("a", "root"), device("x", "a", 1, cable_mm: 90), device("y", "a", 2)]
  bus = Bus { budget_ps: 100, tier_limit: 0, cable_ps_per_m: 1_000 }
  expect Summary.of("p", Report.of(Tree.of(plan_of(parts, bus))))
    == Summary { name: "p", bus, is_accepted: false, paths_over_budget: 1, paths_too_deep: 2 }
}

test "an upload has its own file's summary, and a file that isn't a tree makes none" {
  bus = Bus { budget_ps: 73_000, tier_limit: 2, cable_ps_per_m: 5_200 }
  file = example.replace("70000", "73000")
  summary = Summary {
    name: "Test bench",
    bus,
    is_accepted: false,
    paths_over_budget: 1,
    paths_too_deep: 2,
  }

  expect Upload.of(file, seed: 1) == Upload { row: packing.pack(file, seed: 1), summary }
  expect Upload.of(each("", example.replace(`"port": 3`, `"port": 2`)), seed: 1) fails _
}

fn is_on_disk<K: store.SavedKey, V: Copy + Owned + store.DiskRow>(
  _: store.Table<K, V, store.OnDisk>,
) -> Bool {
  true
}

// Nothing is ever deleted, so a table in memory would one day leave no room for reports. This
// doesn't compile if State has such a table, or a field that isn't named here.
test "every table is on disk" {
  State { plans, revisions, files, packing_progress: _ } = State {}
  expect is_on_disk(plans) and is_on_disk(revisions) and is_on_disk(files)
}
