// What's proved of known_errors.stet, in words that don't share its code.
part of state

// An ending and the rules on it both go by `effect_at` and `original_of`, so no rule would notice a
// slip in one.
pub proof fn effects_follow_marks(state: State, key: RowKey, typed: Row, found: Batch) {
  require state.batches.row(key.0) == some(found) and state.rows.row(key) == some(typed)

  spec in_sample = state.marks.row(key) is some(made) and match found.verdict() {
    none => false
    some(:accepted) => made.finding is :no_original
    some(:rejected) => made.finding is not :correct
  }

  spec in_rescue = state.rescue_marks.row(key) is some(:made(made))
    and match state.rescues.row(key.0)?.phase {
      none | some(:checking) => false
      some(:imported) => made.finding is :no_original
      some(:abandoned) => true
    }

  claim match state.effect_at(MarkKey { row: key, source: :sample }) {
    none => not in_sample
    some(effect) => in_sample and effect is :adds
  }

  claim match state.effect_at(MarkKey { row: key, source: :rescue }) {
    none => not in_rescue
    some(effect) =>
      in_rescue and (effect is :overrules) == (state.rescue_outcome(key) is some(:correct))
  }

  claim state.original_of(key) is some(original)
    and original.0 == found.supplier
    and original.1 == typed.reference
}

// The start of a rescue and the rules on it both go by `carried_outcome` and `carried_row`, so no
// rule would notice a slip in one.
pub proof fn carrying_follows_marks(state: State, key: RowKey, typed: Row, supplier_id: Str) {
  require state.is_rejected(key.0, supplier_id) and state.rows.row(key) == some(typed)

  spec finding = state.marks.row(key)?.finding
  spec is_known = state.known_errors.row((supplier_id, typed.reference)) is some(keys)
    and keys.find(MarkKey { row: key, source: :sample }) is some(at)
    and (state.objection_to(supplier_id, typed) is not none
      or every later in at..keys.size { keys[later].source is :sample })
  claim if state.carried_outcome(key) returns outcome and state.carried_row(key) returns carried {
    match finding {
      some(:correct) => outcome is some(:correct) and carried == some(typed)
      some(:corrected(values)) if is_known =>
        outcome is some(:wrong) and carried == some(Row { ..typed, values })
      some(:no_original) if is_known => outcome is some(:no_original) and carried is none
      else => outcome is none and carried == some(typed)
    }
  }
}

// Whether the latest mark that's listed for the row's reference is an error that a rescue found in
// just such a row.
pub spec fn State.was_faulted_by_rescue(self, supplier_id: Str, sent: Row) -> Bool {
  @known_errors.row((supplier_id, sent.reference)) is some(keys)
    and keys.last() is some(key)
    and key.source is :rescue
    and @rows.row(key.row)?.values == some(sent.values)
    and @rescue_marks.row(key.row) is some(:made(made))
    and match made.finding {
      :correct => false
      :corrected(values) => values.size == sent.values.size and values != sent.values
      :no_original => true
    }
}

// Whether the latest mark that's listed for the row's reference is a rescue's, and left just these
// values.
pub spec fn State.was_cleared_by_rescue(self, supplier_id: Str, sent: Row) -> Bool {
  @known_errors.row((supplier_id, sent.reference)) is some(keys)
    and keys.last() is some(key)
    and key.source is :rescue
    and @rechecked_row(key.row)?.values == some(sent.values)
}

// Whether each row that was marked during the rescue has no known errors, or else the last word on
// them is a rescue's.
pub spec fn State.has_cleared_rows(self, supplier_id: Str, id: Str) -> Bool {
  every key: RowKey {
    if key.0 == id and @rechecked_row(key) is some(marked) {
      @known_errors.row((supplier_id, marked.reference)) is none
        or @was_cleared_by_rescue(supplier_id, marked)
    }
  }
}
