// Brings the data of a release that didn't pack its files up to date.
import backoff
import tasks
import server/rules
import server/saved_state_disk
import ./state { database }

// Call this before serving, since the store may briefly take a few hundred MB to be rid of the old
// rows. If it's cut short, every file is still readable, and the next start goes on from there.
pub fn pack_plain_files() {
  if database.state().packing_progress is :finished { return }
  Log.line("packing any files that an earlier release stored")
  pack_and_erase() catch e {
    Log.line("couldn't finish packing the files, so the next start will try again: {e}")
  }
}

fn pack_and_erase() {
  saved_state_disk.run_engine(() => {
    while pack_next_files() {}
  })

  // Beside a merge of the old rows, this would be stopped for want of memory.
  database.erase_removed_data()
  database.change(rules.no_caller(), (state, _) => state.packing_progress = :finished)
}

// Reading a damaged row stops its task, which mustn't be the whole server. A task can also be
// stopped while a merge has the memory, so it's tried again.
fn pack_next_files() -> Bool {
  backoff.retry_any_failure(max_attempts: 8, attempt: () => tasks.isolated(() => {
    database.change(rules.no_caller(), (state, _) => state.pack_next_files())
  }))
}
