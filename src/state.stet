// The stored data, and the rules that every change to it has to pass.
import server/saved_state { Tx }
import server/store
import ./batch { Batch }
import ./duty { Duty }

pub type State {
  // By reference, which is also what the bank knows a batch by.
  pub batches: store.Table<Text, Batch> = store.Table(),
  // By member's id. Everyone but an admin has a row.
  pub duties: store.Table<Text, List<Duty>> = store.Table(),
}

pub State is store.Tables

pub const admin_role = 1

pub fn State.has_duty(self, member_id: Str, duty: Duty) -> Bool {
  @duties.get(member_id) is some(duties) and duties.has(duty)
}

pub const database = saved_state.Database<State>.new()

pub State is saved_state.Stored {
  keeps_members = true

  fn rules(before: State, after: State, edit tx: Tx) {
    // A new table won't compile until it's listed here.
    State { batches, duties } = after

    by_admin = duties.all_changes(before.duties, (_, _, _) => tx.role >= admin_role)
    tx.guard_rule("only an admin gives or takes a duty", by_admin)

    none_removed = batches.all_changes(before.batches, (_, _, now) => now is not none)
    kept_batches = tx.keeps_rule("a batch is never removed", none_removed)
    proved require kept_batches
  }
}
