// What the end of an inspection or a rescue does to the other tables.
import ./state { MarkKey, Original, RowKey, Source, State }

// Lists the marks of a batch that has just got its verdict, or whose rescue has just ended, in
// their originals' known errors.
pub fn list_marks(edit state: State, id: Str, source: Source) {
  claim identical(state, State { ..old state, known_errors: state.known_errors })
  claim every row: RowKey {
    if row.0 == id { is_listed(old state, state, MarkKey { row, source }) }
  }

  claim if state.references_differ() {
    every original: Original {
      state.known_errors.row(original) == (old state).known_errors.row(original)
        or any row: RowKey {
          row.0 == id and has_gained(old state, state, original, MarkKey { row, source })
        }
    }
  }

  claim if state.references_differ() {
    every row: RowKey {
      if row.0 == id { is_latest(state, MarkKey { row, source }) }
    }
  }

  rows = state.marked_rows(id, source)
  prove every row in rows { row.0 == id }
  prove every row: RowKey {
    if row.0 == id and state.effect_at(MarkKey { row, source }) is not none { rows.has(row) }
  }

  for done, row in rows {
    invariant every original: Original {
      if (old state).known_errors.has(original) { state.known_errors.has(original) }
    }

    invariant if state.references_differ() {
      every earlier in rows[..done] { is_latest(state, MarkKey { row: earlier, source }) }
    }

    invariant if state.references_differ() {
      every original: Original {
        state.known_errors.row(original) == (old state).known_errors.row(original)
          or any earlier in rows[..done] {
            has_gained(old state, state, original, MarkKey { row: earlier, source })
          }
      }
    }

    invariant every earlier in rows[..done] {
      is_listed(old state, state, MarkKey { row: earlier, source })
    }

    key = MarkKey { row, source }
    effect = state.effect_at(key) else continue
    original = state.original_of(row) else continue
    if not state.would_list(effect, original) { continue }

    // No earlier row has this original, so nothing has been added to it yet.
    prove every earlier in rows[..done] { earlier.0 == row.0 and earlier.1 != row.1 }
    prove if state.references_differ() {
      every earlier in rows[..done] { state.original_of(earlier) != some(original) }
    }

    prove if state.references_differ() {
      state.known_errors.row(original) == (old state).known_errors.row(original)
    }

    state.known_errors.put(original, state.listed_marks(original) + [key])
  }
}

// Whether the mark is on its original's list, if it should be.
spec fn is_listed(before: State, after: State, key: MarkKey) -> Bool {
  if after.effect_at(key) is some(effect) and after.original_of(key.row) is some(original) {
    after.listed_marks(original).has(key) or not before.would_list(effect, original)
  }
}

// Whether the mark has an effect on this original, and is the only one that was added to its list.
pub spec fn has_gained(before: State, after: State, original: Original, key: MarkKey) -> Bool {
  before.effect_at(key) is not none
    and before.original_of(key.row) == some(original)
    and after.known_errors.row(original) is some(keys)
    and keys == before.listed_marks(original) + [key]
}

// Whether the mark comes last on its original's list, if it has an effect and there is a list.
pub spec fn is_latest(state: State, key: MarkKey) -> Bool {
  if state.effect_at(key) is not none
      and state.original_of(key.row) is some(original)
      and state.known_errors.row(original) is some(keys) {
    keys.last() == some(key)
  }
}
