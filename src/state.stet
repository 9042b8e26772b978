// The stored data, and the rules that every change to it has to pass.
import server/saved_state { Tx }
import server/store

pub type State {
  // Each file as it was uploaded, by its plan's id and its revision number.
  pub files: store.Table<(Text, Int), Text> = store.Table(),
}

pub State is store.Tables

pub const database = saved_state.Database<State>.new()

pub State is saved_state.Stored {
  fn rules(before: State, after: State, edit tx: Tx) {
    State { files } = after

    files_are_kept = files.all_old_rows(before.files, _ => false)
    tx.guard_rule("a revision is never changed or removed", files_are_kept)
  }
}
