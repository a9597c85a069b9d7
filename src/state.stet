// The stored data, and the rules that every change to it has to pass.
import server/saved_state { Tx }
import server/store
import ./batch { Batch }

pub type State { pub batches: store.Table<Text, Batch> = store.Table() }
pub State is store.Tables

pub const database = saved_state.Database<State>.new()

pub State is saved_state.Stored {
  keeps_members = true

  fn rules(before: State, after: State, edit tx: Tx) {
    // A new table won't compile until it's listed here.
    State { batches } = after

    is_own = batches.all_new_values(before.batches, batch => batch.supplier, id => id == tx.user_id)
    tx.guard_rule("a batch belongs to the supplier who sent it", is_own)
  }
}
