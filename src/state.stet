// The stored data, and the rules that every change to it has to pass.
import server/saved_state { Tx }
import server/store
import ./packing
import ./plan { Bus }
import ./plan_file
import ./report { Report }

// What the lists show of a revision, so that they needn't read its file.
pub data Summary {
  name: Text,
  bus: Bus,
  is_accepted: Bool,
  paths_over_budget: Int,
  paths_too_deep: Int,
}

fn Summary.of(name: Str, report: Report) -> Summary {
  Summary {
    name,
    bus: report.tree.bus,
    is_accepted: report.is_accepted(),
    paths_over_budget: report.over_budget.size,
    paths_too_deep: report.too_deep.size,
  }
}

// The summary that says what the file's report says, or none if the file isn't a tree. Only claims
// call this.
fn summary_of(file: Str) -> Summary? {
  claim (result is none) == plan_file.check(file) fails
  claim if result is some(summary) {
    plan_file.check(file) returns checked
      and summary.name == checked.name
      and summary.bus == checked.report.tree.bus
      and summary.paths_over_budget == checked.report.over_budget.size
      and summary.paths_too_deep == checked.report.too_deep.size
      and summary.is_accepted == checked.report.is_accepted()
  }

  checked = plan_file.check(file) catch _ { return none }
  Summary.of(checked.name, checked.report)
}

// A file that's fit to be stored. Checking and packing one is slow, so it's done before the change
// begins.
pub type Upload { row: Text, summary: Summary }
  claim packing.is_packed(@row)
  claim packing.unpack(@row) is some(file) and summary_of(file) == @summary

pub fn Upload.of(file: Str, seed: u64) -> Upload {
  claim succeeds == plan_file.check(file) succeeds
  claim if succeeds { packing.unpack(result.row) == file }

  checked = plan_file.check(file)
  Upload { row: packing.pack(file, seed), summary: Summary.of(checked.name, checked.report) }
}

pub data Revision { uploaded: Moment, summary: Summary }

// How far src/upgrade.stet has got with packing an earlier release's files, in the order of their
// keys.
pub type Progress = through(plan_id: Text, number: Int) | finished

// The tables are on disk, since nothing is ever deleted from them.
pub type State {
  // The number of each plan's latest revision, by the plan's id. A plan's first revision is 1.
  pub plans: store.Table<Text, Int, store.OnDisk> = store.Table(),

  // These two are by plan id and revision number. A file's row unpacks to what was uploaded.
  pub revisions: store.Table<(Text, Int), Revision, store.OnDisk> = store.Table(),
  pub files: store.Table<(Text, Int), Text, store.OnDisk> = store.Table(),

  pub packing_progress: Progress = :through("", 0),
}

pub State is store.Tables

pub const database = saved_state.Database<State>.new()

// Returns the new revision's number. If there's no plan with this id, this starts one.
pub fn State.add_revision(edit self, id: Str, upload: Upload, now: Moment) -> Int {
  claim @plans.row(id) == result and @files.row((id, result)) == upload.row
  claim @revisions.row((id, result)) is some(added) and added.summary == upload.summary

  number = (@plans.get(id) else 0) + 1
  @plans.put(id, number)
  @revisions.insert((id, number), Revision { uploaded: now, summary: upload.summary })
  @files.insert((id, number), upload.row)
  number
}

pub State is saved_state.Stored {
  fn rules(before: State, after: State, edit tx: Tx) {
    loses_nothing =
      tx.keeps_rule("a revision is never changed or removed", after.loses_nothing(before))
    proved require loses_nothing

    counts_up =
      tx.keeps_rule("a plan's number goes up by one, to a stored revision", after.counts_up(before))
    proved require counts_up

    adds_whole_revisions = tx.keeps_rule(
      "a revision is added with its file, as its plan's latest",
      after.adds_whole_revisions(before),
    )
    proved require adds_whole_revisions

    packs_files = tx.keeps_rule("a file is packed when it's saved", after.packs_files(before))
    proved require packs_files

    // These two are only proved, since checking them would hold up every other writer.
    if not tx.skips_proof {
      proved require if before.has_no_gaps() { after.has_no_gaps() }
      proved require after.adds_true_summaries(before)
    }
  }
}

// The rules that are checked at each change are `inline`, since the prover has to see into them to
// follow the upgrade's loop.

inline fn State.loses_nothing(self, before: State) -> Bool {
  // Every field is named, so that a new table can't be left out of this rule by mistake.
  State { plans, revisions, files, packing_progress: _ } = self

  plans.all_changes(before.plans, (_, _, latest) => latest is not none)
    and revisions.all_old_rows(before.revisions, _ => false)
    and files.all_changes(before.files, (_, was, saved) => {
      // The one edit that's allowed is to pack a plain file.
      file = was else return true
      not packing.is_packed(file) and saved is some(row) and packing.unpack(row) == file
    })
}

inline fn State.counts_up(self, before: State) -> Bool {
  @plans.all_changes(before.plans, (id, was, latest) => {
    number = (was else 0) + 1
    latest == number and @revisions.has((id, number))
  })
}

inline fn State.adds_whole_revisions(self, before: State) -> Bool {
  @files.all_changes(before.files, (key, _, _) => @revisions.has(key))
    and @revisions.all_changes(before.revisions, (key, _, _) => {
      @files.has(key) and @plans.get(key.0) == key.1
    })
}

inline fn State.packs_files(self, before: State) -> Bool {
  @files.all_changes(before.files, (_, _, saved) => saved is some(row) and packing.is_packed(row))
}

// Each plan has the revisions from 1 to its latest, each with a file, and nothing else is stored.
spec fn State.has_no_gaps(self) -> Bool {
  (every id: Text { (@plans.row(id) else 1) >= 1 }) and every key: (Text, Int) {
    is_in_range = 1 <= key.1 <= (@plans.row(key.0) else 0)
    (@revisions.row(key) is not none) == is_in_range
      and (@files.row(key) is not none) == is_in_range
  }
}

pub proof fn new_store_has_no_gaps() { claim State {}.has_no_gaps() }

// Each new revision has the summary of its own file.
spec fn State.adds_true_summaries(self, before: State) -> Bool {
  every key: (Text, Int) {
    if before.revisions.row(key) is none and @revisions.row(key) is some(added) {
      @files.row(key) is some(row)
        and packing.unpack(row) is some(file)
        and summary_of(file) == added.summary
    }
  }
}
