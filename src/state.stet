// The stored data, and the rules that every change to it has to pass.
import server/saved_state { Tx }
import server/store
import ./batch { Batch }
import ./row { Name, Row }

// A row is found by its batch's id and its number.
pub type RowKey = (Text, Int)

// A batch is listed under its supplier, and under "" with everyone else's.
pub data BatchIndexes { listed: store.Index<Text> }

pub BatchIndexes is store.Indexes<Text, Batch> {
  fn add_keys(edit self, _id: Text, batch: Batch) {
    @listed.add(batch.supplier)
    @listed.add("")
  }
}

pub type State {
  pub columns: List<Name> = [],
  pub batches: store.Table<Text, Batch, store.InMemory, BatchIndexes> = store.Table(),
  pub rows: store.Table<RowKey, Row> = store.Table(),
}

pub State is store.Tables

pub const database = saved_state.Database<State>.new()

pub State is saved_state.Stored {
  keeps_members = true

  fn rules(before: State, after: State, edit tx: Tx) {
    // A new table won't compile until it's listed here.
    State { columns, batches, rows: _ } = after

    // Rows are stored without their columns' names.
    same_columns = columns == before.columns or before.batches.size() == 0
    tx.guard_rule("the columns don't change once there's a batch", same_columns)

    is_own = batches.all_new_values(before.batches, batch => batch.supplier, id => id == tx.user_id)
    tx.guard_rule("a batch belongs to the supplier who sent it", is_own)
  }
}
