// How the tables agree with each other. It's proved that a new server starts out this way, and that
// every change keeps it so.
part of state

pub spec fn State.is_consistent(self) -> Bool {
  @rows_match_counts()
    and @rows_fill_columns()
    and @marks_match_counts()
    and @main_table_is_exact()
    and @originals_cover_rows()
    and @originals_have_rows()
    and @references_differ()
    and @rescues_are_of_rejections()
}

pub proof fn new_state_is_consistent() { claim State {}.is_consistent() }

// A batch's rows are numbered from 1 to its `row_count`, and there's no row without a batch.
spec fn State.rows_match_counts(self) -> Bool {
  every key: RowKey {
    (@rows.row(key) is not none)
      == (@batches.row(key.0) is some(found) and 1 <= key.1 <= found.row_count)
  }
}

spec fn State.rows_fill_columns(self) -> Bool {
  every key: RowKey {
    if @rows.row(key) is some(typed) { typed.values.size == @columns.size }
  }
}

// The errors that a verdict counts are those of the saved marks, and no others.
spec fn State.marks_match_counts(self) -> Bool {
  every key: RowKey {
    @counts_as_wrong(key) == @marks.row(key).map(made => made.finding is not :correct)
  }
}

// Only a rejected batch has a rescue, and only a rescue's rows have its marks.
spec fn State.rescues_are_of_rejections(self) -> Bool {
  every id: Text {
    if @rescues.row(id) is some(found) { @is_rejected(id, found.supplier) }
  }
    and every key: RowKey {
      if @rescue_marks.row(key) is not none { @rescues.row(key.0) is not none }
    }
}

// The main table has the rows of the accepted batches and the imported rescues, with their
// corrections, and nothing else.
spec fn State.main_table_is_exact(self) -> Bool {
  every key: RowKey {
    if @belongs_in_table(key.0) and @rows.row(key) is not none {
      @is_imported(key)
    } else {
      @main_table.row(key) is none
    }
  }
}

// Whether there's such a row, and it names this original when it's this supplier's.
pub spec fn State.refers_to(self, key: RowKey, supplier_id: Str, original: Original) -> Bool {
  @rows.row(key) is some(typed) and original.0 == supplier_id and original.1 == typed.reference
}

// A row holds its original until its batch is rejected, or is accepted without it.
pub spec fn State.holds(self, key: RowKey, original: Original) -> Bool {
  @batches.row(key.0) is some(found)
    and @refers_to(key, found.supplier, original)
    and match found.verdict() {
      none => true
      some(:accepted) => @marks.row(key)?.finding is not some(:no_original)
      some(:rejected) => false
    }
}

// Every original that a row holds is listed under its batch, so no two batches hold the same one.
pub spec fn State.originals_cover_rows(self) -> Bool {
  every key: RowKey {
    every original: Original {
      if @holds(key, original) { @originals.row(original) == some(key.0) }
    }
  }
}

// No original is listed unless a row holds it, so a supplier is never refused one that's free.
pub spec fn State.originals_have_rows(self) -> Bool {
  every original: Original {
    if @originals.row(original) is some(id) {
      any key: RowKey { key.0 == id and @holds(key, original) }
    }
  }
}

// No batch has the same reference twice.
pub spec fn State.references_differ(self) -> Bool {
  every a: RowKey {
    every b: RowKey {
      if a.0 == b.0 and a.1 != b.1 and @rows.row(a) is some(one) and @rows.row(b) is some(other) {
        one.reference != other.reference
      }
    }
  }
}

// Whether `after` has the same rows, and has freed just the originals of those that stopped holding
// them, as a verdict does.
pub spec fn only_frees(before: State, after: State) -> Bool {
  identical(after.rows, before.rows)
    and every key: RowKey {
      every original: Original {
        if after.holds(key, original) { before.holds(key, original) }
      }
    }
    and every key: RowKey {
      every original: Original {
        if before.holds(key, original) and not after.holds(key, original) {
          after.originals.row(original) is none
        }
      }
    }
    and every original: Original {
      after.originals.row(original) == before.originals.row(original) or any key: RowKey {
        before.holds(key, original) and not after.holds(key, original)
      }
    }
}

pub proof fn freeing_keeps_originals(before: State, after: State) {
  require only_frees(before, after)
  claim if before.is_consistent() { after.originals_cover_rows() }
  claim if before.is_consistent() { after.originals_have_rows() }
}
