// How the tables agree with each other. It's proved that a new server starts out this way, and that
// every change keeps it so.
part of state

pub spec fn State.is_consistent(self) -> Bool {
  @rows_match_counts()
    and @rows_fill_columns()
    and @marks_match_counts()
    and @main_table_is_exact()
    and @originals_cover_rows()
    and @originals_have_rows()
    and @references_differ()
    and @rescues_are_of_rejections()
    and @rescue_marks_have_rescues()
}

pub proof fn new_state_is_consistent() { claim State {}.is_consistent() }

// A batch's rows are numbered from 1 to its `row_count`, and there's no row without a batch.
spec fn State.rows_match_counts(self) -> Bool {
  every key: RowKey {
    (@rows.row(key) is not none)
      == (@batches.row(key.0) is some(found) and 1 <= key.1 <= found.row_count)
  }
}

spec fn State.rows_fill_columns(self) -> Bool {
  every key: RowKey {
    if @rows.row(key) is some(typed) { typed.values.size == @columns.size }
  }
}

// The errors that a verdict counts are those of the saved marks, and no others.
spec fn State.marks_match_counts(self) -> Bool {
  every key: RowKey {
    @counts_as_wrong(key) == @marks.row(key).map(made => made.finding is not :correct)
  }
}

pub spec fn State.rescues_are_of_rejections(self) -> Bool {
  every id: Text {
    if @rescues.row(id) is some(found) { @is_rejected(id, found.supplier) }
  }
}

// Only a rescue has rescue marks, and one that's carried stands for a saved mark with its outcome.
spec fn State.rescue_marks_have_rescues(self) -> Bool {
  every key: RowKey {
    if @rescue_marks.row(key) is some(checked) {
      @rescues.row(key.0) is not none
        and if checked is :carried(outcome) {
          @marks.row(key) is some(made) and made.finding.outcome() == outcome
        }
    }
  }
}

// The main table has the rows of the accepted batches and the imported rescues, with their
// corrections, and nothing else.
spec fn State.main_table_is_exact(self) -> Bool {
  every key: RowKey {
    if @belongs_in_table(key.0) and @rows.row(key) is not none {
      @is_imported(key)
    } else {
      @main_table.row(key) is none
    }
  }
}

// Whether there's such a row, and it names this original when it's this supplier's.
pub spec fn State.refers_to(self, key: RowKey, supplier_id: Str, original: Original) -> Bool {
  @rows.row(key) is some(typed) and original.0 == supplier_id and original.1 == typed.reference
}

// A row holds its original until its batch is rejected, or is accepted without it. It holds it
// again from the start of a rescue, until that's abandoned, or is imported without it.
pub spec fn State.holds(self, key: RowKey, original: Original) -> Bool {
  @batches.row(key.0) is some(found)
    and @refers_to(key, found.supplier, original)
    and match found.verdict() {
      none => true
      some(:accepted) => @marks.row(key)?.finding is not some(:no_original)
      some(:rejected) => match @phase_of(key.0) {
        none | some(:abandoned) => false
        some(:checking) => true
        some(:imported) => @rescue_outcome(key) is not some(:no_original)
      }
    }
}

// Every original that a row holds is listed under its batch, so no two batches hold the same one.
pub spec fn State.originals_cover_rows(self) -> Bool {
  every key: RowKey {
    every original: Original {
      if @holds(key, original) { @originals.row(original) == some(key.0) }
    }
  }
}

// No original is listed unless a row holds it, so a supplier is never refused one that's free.
pub spec fn State.originals_have_rows(self) -> Bool {
  every original: Original {
    if @originals.row(original) is some(id) {
      any key: RowKey { key.0 == id and @holds(key, original) }
    }
  }
}

// No batch has the same reference twice.
pub spec fn State.references_differ(self) -> Bool {
  every a: RowKey {
    every b: RowKey {
      if a.0 == b.0 and a.1 != b.1 and @rows.row(a) is some(one) and @rows.row(b) is some(other) {
        one.reference != other.reference
      }
    }
  }
}

// Until the end of its inspection or its rescue, each of the batch's rows holds its original.
pub spec fn State.held_before_ending(self, id: Str, key: RowKey, original: Original) -> Bool {
  if key.0 == id {
    @batches.row(id) is some(found) and @refers_to(key, found.supplier, original)
  } else {
    @holds(key, original)
  }
}

// Whether the batch's ending is saved, but the originals are still listed as they were before it.
pub spec fn State.is_about_to_free(self, id: Str, ending: Ending) -> Bool {
  @references_differ()
    and @rescues_are_of_rejections()
    and @rescues.has(id) == (ending.source is :rescue)
    and every key: RowKey {
      every original: Original {
        if @held_before_ending(id, key, original) { @originals.row(original) == some(key.0) }
      }
    }
    and every original: Original {
      if @originals.row(original) is some(holder) {
        any key: RowKey { key.0 == holder and @held_before_ending(id, key, original) }
      }
    }
}

// Whether `after` has the same rows, and has freed just the originals of those that stopped holding
// them at the batch's ending.
pub spec fn only_frees(before: State, after: State, id: Str) -> Bool {
  identical(after.rows, before.rows)
    and every key: RowKey {
      every original: Original {
        if after.holds(key, original) { before.held_before_ending(id, key, original) }
      }
    }
    and every key: RowKey {
      every original: Original {
        if before.held_before_ending(id, key, original) and not after.holds(key, original) {
          after.originals.row(original) is none
        }
      }
    }
    and every original: Original {
      after.originals.row(original) == before.originals.row(original) or any key: RowKey {
        before.held_before_ending(id, key, original) and not after.holds(key, original)
      }
    }
}

pub proof fn freeing_keeps_originals(before: State, after: State, id: Str, ending: Ending) {
  require if before.is_about_to_free(id, ending) { only_frees(before, after, id) }
  claim if before.is_about_to_free(id, ending) { after.originals_cover_rows() }
  claim if before.is_about_to_free(id, ending) { after.originals_have_rows() }
}

// No supplier's reference is in the main table twice.
pub proof fn no_original_is_imported_twice(state: State, a: RowKey, b: RowKey, original: Original) {
  require state.is_consistent()
  require state.main_table.row(a) is some(one) and one.row.reference == original.1
  require state.main_table.row(b) is some(other) and other.row.reference == original.1
  require state.batches.row(a.0)?.supplier == some(original.0)
  require state.batches.row(b.0)?.supplier == some(original.0)
  claim a == b

  prove state.holds(a, original) and state.holds(b, original)
}

// A rejected batch's row is only in the main table once its rescue is imported. It then has a saved
// mark, and is shown with just that mark's values.
pub proof fn rescued_rows_follow_marks(state: State, key: RowKey, imported: ImportedRow) {
  require state.is_consistent() and state.main_table.row(key) == some(imported)
  require state.batches.row(key.0) is some(found) and found.status() is :rejected

  spec mark = match state.rescue_marks.row(key) {
    none => none
    some(:carried(_)) => state.marks.row(key)
    some(:made(made)) => some(made)
  }

  claim state.rescues.row(key.0)?.phase == some(:imported)
  claim state.rows.row(key) is some(typed) and match mark?.finding {
    none | some(:no_original) => false
    some(:correct) => state.table_row(key, imported) == typed
    some(:corrected(values)) => state.table_row(key, imported) == Row { ..typed, values }
  }
}
