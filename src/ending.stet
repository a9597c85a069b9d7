// What the end of an inspection or a rescue does to the other tables.
import ./originals
import ./row { Row }
import ./state {
  Ending, freeing_keeps_originals, ImportedRow, MarkKey, Original, RowKey, Source, State,
}

// Call this in the change that saves the ending, so that it's never left half done. The rows that
// don't join the main table give up their references, so the supplier can rework them and send them
// again.
pub fn carry_out(edit state: State, supplier_id: Str, id: Str, ending: Ending) {
  proved require state.ending_of(id, ending.source) == some(ending)
    and state.batches.row(id) is some(found)
    and found.supplier == supplier_id
  claim if (old state).is_about_to_free(id, ending) {
    state.originals_cover_rows() and state.originals_have_rows()
  }

  claim state.lists_marks_of(old state, id, ending.source)
  claim if ending is :abandoned and state.references_differ() {
    state.has_cleared_rows(supplier_id, id)
  }

  left_out = if ending.imports {
    import_rows(edit state, supplier_id, id)
  } else {
    state.rows.keys_in(:under(id))
  }

  originals.free(edit state, supplier_id, left_out)
  list_marks(edit state, id, ending.source)

  prove if ending is :abandoned and state.references_differ() {
    every key: RowKey {
      if key.0 == id and state.rechecked_row(key) is some(marked) {
        is_latest(state, MarkKey { row: key, source: :rescue })
          and (state.known_errors.row((supplier_id, marked.reference)) is none
            or state.was_cleared_by_rescue(supplier_id, marked))
      }
    }
  }

  // The rows that no longer hold their originals are just the ones that were freed.
  prove if (old state).is_about_to_free(id, ending) {
    every key: RowKey {
      every original: Original {
        ((old state).held_before_ending(id, key, original) and not state.holds(key, original))
          == (left_out.has(key) and state.refers_to(key, supplier_id, original))
      }
    }
  }

  proof freeing_keeps_originals(old state, state, id, ending)
}

// Adds a batch's rows to the main table. Returns those that are left out for having no original.
fn import_rows(edit state: State, supplier_id: Str, id: Str) -> List<RowKey> {
  require state.belongs_in_table(id)
  claim identical(state, State { ..old state, main_table: state.main_table })
  claim every key: RowKey {
    identical(state.main_table.row(key), (old state).main_table.row(key))
      or (key.0 == id
        and (old state).main_table.row(key) is none
        and state.is_imported(key)
        and state.main_table.row(key) is some(imported)
        and imported.supplier == supplier_id)
  }

  claim every key: RowKey {
    if key.0 == id and state.rows.row(key) is not none and (old state).main_table.row(key) is none {
      state.is_imported(key)
    }
  }

  claim every key: RowKey {
    result.has(key) == (key.0 == id and state.rows.row(key) is not none and is_missing(state, key))
  }

  keys = state.rows.keys_in(:under(id))
  var left_out = List<RowKey>()
  for done, key in keys {
    invariant every earlier in keys[..done] {
      if (old state).main_table.row(earlier) is none { state.is_imported(earlier) }
    }

    invariant every other: RowKey {
      left_out.has(other) == (keys[..done].has(other) and is_missing(state, other))
    }

    row = row_to_store(state, key) else {
      left_out.push(key)
      continue
    }

    position = state.main_table.size() + 1
    state.main_table.insert(key, ImportedRow { position, supplier: supplier_id, row })

    // Without this step, the first invariant takes a long search.
    prove state.is_imported(key)
  }

  left_out
}

// Returns none if the row has no original. Such a row isn't read here, since freeing it reads it.
fn row_to_store(state: State, key: RowKey) -> Row? {
  if state.rescues.has(key.0) {
    outcome = state.rescue_outcome(key) else panic("every row of an imported rescue is marked")
    return if outcome is :no_original { none } else { Row { ..typed_row(state, key), values: [] } }
  }

  match state.marks.get(key)?.finding {
    none | some(:correct) => typed_row(state, key)
    some(:corrected(values)) => Row { ..typed_row(state, key), values }
    some(:no_original) => none
  }
}

fn typed_row(state: State, key: RowKey) -> Row {
  state.rows.get(key) else panic("the key was just listed")
}

// Whether an inspector found that the row has no original.
spec fn is_missing(state: State, key: RowKey) -> Bool {
  if state.rescues.has(key.0) {
    state.rescue_outcome(key) is some(:no_original)
  } else {
    state.marks.row(key)?.finding is some(:no_original)
  }
}

// Lists the inspection's or the rescue's marks in their originals' known errors.
fn list_marks(edit state: State, id: Str, source: Source) {
  claim identical(state, State { ..old state, known_errors: state.known_errors })
  claim every row: RowKey {
    if row.0 == id { is_listed(old state, state, MarkKey { row, source }) }
  }

  claim if state.references_differ() {
    every original: Original {
      state.known_errors.row(original) == (old state).known_errors.row(original)
        or any row: RowKey {
          row.0 == id and has_gained(old state, state, original, MarkKey { row, source })
        }
    }
  }

  claim if state.references_differ() {
    every row: RowKey {
      if row.0 == id { is_latest(state, MarkKey { row, source }) }
    }
  }

  rows = state.marked_rows(id, source)
  prove every row in rows { row.0 == id }
  prove every row: RowKey {
    if row.0 == id and state.effect_at(MarkKey { row, source }) is not none { rows.has(row) }
  }

  for done, row in rows {
    invariant every original: Original {
      if (old state).known_errors.has(original) { state.known_errors.has(original) }
    }

    invariant if state.references_differ() {
      every earlier in rows[..done] { is_latest(state, MarkKey { row: earlier, source }) }
    }

    invariant if state.references_differ() {
      every original: Original {
        state.known_errors.row(original) == (old state).known_errors.row(original)
          or any earlier in rows[..done] {
            has_gained(old state, state, original, MarkKey { row: earlier, source })
          }
      }
    }

    invariant every earlier in rows[..done] {
      is_listed(old state, state, MarkKey { row: earlier, source })
    }

    key = MarkKey { row, source }
    effect = state.effect_at(key) else continue
    original = state.original_of(row) else continue
    if not state.would_list(effect, original) { continue }

    // No earlier row has this original, so nothing has been added to it yet.
    prove every earlier in rows[..done] { earlier.0 == row.0 and earlier.1 != row.1 }
    prove if state.references_differ() {
      every earlier in rows[..done] { state.original_of(earlier) != some(original) }
    }

    prove if state.references_differ() {
      state.known_errors.row(original) == (old state).known_errors.row(original)
    }

    state.known_errors.put(original, state.listed_marks(original) + [key])
  }
}

// Whether the mark is on its original's list, if it should be.
spec fn is_listed(before: State, after: State, key: MarkKey) -> Bool {
  if after.effect_at(key) is some(effect) and after.original_of(key.row) is some(original) {
    after.listed_marks(original).has(key)
      or (effect is :overrules and before.known_errors.row(original) is none)
  }
}

// Whether the mark has an effect on this original, and is the only one that was added to its list.
spec fn has_gained(before: State, after: State, original: Original, key: MarkKey) -> Bool {
  before.effect_at(key) is not none
    and before.original_of(key.row) == some(original)
    and after.known_errors.row(original) is some(keys)
    and keys == before.listed_marks(original) + [key]
}

// Whether the mark comes last on its original's list, if it has an effect and there is a list.
spec fn is_latest(state: State, key: MarkKey) -> Bool {
  if state.effect_at(key) is not none
      and state.original_of(key.row) is some(original)
      and state.known_errors.row(original) is some(keys) {
    keys.last() == some(key)
  }
}
