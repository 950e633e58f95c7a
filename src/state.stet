// The stored data, and the rules that every change to it has to pass.
import server/saved_state { Tx }
import server/store
import ./batch { Batch }

// A batch's key is its reference, which is also what the bank knows it by.
pub type State { pub batches: store.Table<Text, Batch> = store.Table() }
pub State is store.Tables

pub const database = saved_state.Database<State>.new()

pub State is saved_state.Stored {
  keeps_members = true

  fn rules(before: State, after: State, edit tx: Tx) {
    // A new table won't compile until it's listed here.
    State { batches } = after

    none_removed = batches.all_changes(before.batches, (_, _, now) => now is not none)
    kept_batches = tx.keeps_rule("a batch is never removed", none_removed)
    proved require kept_batches
  }
}
