// The stored data, and the rules that every change to it has to pass.
import server/saved_state { Tx }
import server/store
import ./plan { Bus }
import ./report { Report }

// What the lists show of a revision, so that they needn't read its file.
pub data Summary {
  name: Text,
  bus: Bus,
  is_accepted: Bool,
  paths_over_budget: Int,
  paths_too_deep: Int,
}

pub fn Summary.of(name: Str, report: Report) -> Summary {
  Summary {
    name,
    bus: report.tree.bus,
    is_accepted: report.is_accepted(),
    paths_over_budget: report.over_budget.size,
    paths_too_deep: report.too_deep.size,
  }
}

pub data Revision { uploaded: Moment, summary: Summary }

pub type State {
  // The number of each plan's latest revision, by the plan's id. A plan's first revision is 1.
  pub plans: store.Table<Text, Int> = store.Table(),

  // These two are by plan id and revision number. A file is kept just as it was uploaded.
  pub revisions: store.Table<(Text, Int), Revision> = store.Table(),
  pub files: store.Table<(Text, Int), Text> = store.Table(),
}

pub State is store.Tables

pub const database = saved_state.Database<State>.new()

// Returns the new revision's number. If there's no plan with this id, this starts one.
pub fn State.add_revision(edit self, id: Str, take revision: Revision, file: Str) -> Int {
  number = (@plans.get(id) else 0) + 1
  @plans.put(id, number)
  @revisions.insert((id, number), revision)
  @files.insert((id, number), file)
  number
}

pub State is saved_state.Stored {
  fn rules(before: State, after: State, edit tx: Tx) {
    State { plans, revisions, files } = after

    nothing_is_lost = plans.all_changes(before.plans, (_, _, latest) => latest is not none)
      and revisions.all_old_rows(before.revisions, _ => false)
      and files.all_old_rows(before.files, _ => false)

    is_kept = tx.keeps_rule("a revision is never changed or removed", nothing_is_lost)
    proved require is_kept
  }
}
