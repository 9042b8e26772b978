// Brings the data of a release that didn't pack its files up to date.
import backoff
import tasks
import server/rules
import server/saved_state_disk
import ./packing
import ./state { State, database }

// A batch is one change's share of the files, which it holds in memory until it's saved.
const files_per_batch = 200
const bytes_per_batch = 2_000_000

// Call this before serving, since the store may briefly take a few hundred MB to be rid of the old
// rows. If it's cut short, every file is still readable, and the next start goes on from there.
pub fn pack_plain_files() {
  if database.state().packing_progress is :finished { return }
  Log.line("packing any files that an earlier release stored")
  pack_and_erase() catch e {
    Log.line("couldn't finish packing the files, so the next start will try again: {e}")
  }
}

fn pack_and_erase() {
  saved_state_disk.run_engine(() => {
    while save_next_batch() {}
  })

  // Beside a merge of the old rows, this would be stopped for want of memory.
  database.erase_removed_data()
  database.change(rules.no_caller(), (state, _) => state.packing_progress = :finished)
}

// Reading a damaged row stops its task, which mustn't be the whole server. A task can also be
// stopped while a merge has the memory, so it's tried again.
fn save_next_batch() -> Bool {
  backoff.retry_any_failure(max_attempts: 8, attempt: () => tasks.isolated(() => {
    database.change(rules.no_caller(), (state, _) => pack_next_batch(edit state))
  }))
}

// Packs any plain files among the next few. Returns false if there were no more to look at.
fn pack_next_batch(edit state: State) -> Bool {
  :through(plan_id, number) = state.packing_progress else return false
  keys = state.revisions.all().after((plan_id, number)).limit(files_per_batch).keys()
  var bytes = 0
  for key in keys {
    row = state.files.get(key) else panic("a revision has its file")
    if not packing.is_packed(row) { state.files.put(key, packing.pack(row, packing.new_seed())) }
    state.packing_progress = :through(key.0, key.1)
    bytes += row.size
    if bytes >= bytes_per_batch { break }
  }

  not keys.is_empty()
}
