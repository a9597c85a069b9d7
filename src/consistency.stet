// How the tables agree with each other. It's proved that a new server starts out this way, and that
// every change keeps it so.
part of state

spec fn State.is_consistent(self) -> Bool {
  @rows_match_counts() and @rows_fill_columns() and @marks_match_counts() and @main_table_is_exact()
}

pub proof fn new_state_is_consistent() { claim State {}.is_consistent() }

// A batch's rows are numbered from 1 to its `row_count`, and there's no row without a batch.
spec fn State.rows_match_counts(self) -> Bool {
  every key: RowKey {
    (@rows.row(key) is not none)
      == (@batches.row(key.0) is some(found) and 1 <= key.1 <= found.row_count)
  }
}

spec fn State.rows_fill_columns(self) -> Bool {
  every key: RowKey {
    if @rows.row(key) is some(typed) { typed.values.size == @columns.size }
  }
}

// The errors that a verdict counts are those of the saved marks, and no others.
spec fn State.marks_match_counts(self) -> Bool {
  every key: RowKey {
    @counts_as_wrong(key) == @marks.row(key).map(made => made.finding is not :correct)
  }
}

// The main table has the rows of the accepted batches, with their corrections, and nothing else.
spec fn State.main_table_is_exact(self) -> Bool {
  every key: RowKey {
    if @is_accepted(key.0) and @rows.row(key) is not none {
      @is_imported(key)
    } else {
      @main_table.row(key) is none
    }
  }
}
