// What the tables say about rescues, for the routes and the rules alike.
part of state

pub fn State.phase_of(self, id: Str) -> Phase? { @rescues.read(id, found => found.phase) }

pub fn State.is_checking(self, id: Str) -> Bool { @phase_of(id) is some(:checking) }

pub fn State.is_rejected(self, id: Str, supplier_id: Str) -> Bool {
  @batches.read(id, found => found.status() is :rejected and found.supplier == supplier_id)
    else false
}

fn starts_rescue(before: State, after: State, id: Str) -> Bool {
  not before.rescues.has(id) and after.rescues.has(id)
}

// Returns the outcome of the sample's mark on this row, if a rescue that starts now carries it
// over.
pub fn State.carried_outcome(self, key: RowKey) -> Outcome? {
  outcome = try @marks.read(key, made => made.finding.outcome())
  if outcome is :correct { return outcome }
  sampled = MarkKey { row: key, source: :sample }
  original = try @error_left_by(sampled)
  keys = @errors_of(original)

  // It's no longer a known error after a waiver, or once a rescue has found the row right as typed.
  is_overruled = keys[try keys.find(sampled)..].any(later => later.source is :rescue)
    and @objection_to(original.0, try @rows.get(key)) is none
  if is_overruled { none } else { outcome }
}

// Returns the row with any corrections that a rescue would carry over, or none if it would carry
// `no_original`.
pub fn State.carried_row(self, key: RowKey) -> Row? {
  typed = try @rows.get(key)
  if @carried_outcome(key) is none { return typed }
  try @marks.read(key, made => made.finding.applied_to(typed))
}

// The start of a rescue and the rules on it both go by those two, so no rule would notice a slip.
pub proof fn carrying_follows_marks(state: State, key: RowKey, typed: Row, supplier_id: Str) {
  require state.is_rejected(key.0, supplier_id) and state.rows.row(key) == some(typed)

  spec finding = state.marks.row(key)?.finding
  spec is_known = state.known_errors.row((supplier_id, typed.reference)) is some(keys)
    and keys.find(MarkKey { row: key, source: :sample }) is some(at)
    and (state.objection_to(supplier_id, typed) is not none
      or every later in at..keys.size { keys[later].source is :sample })
  claim if state.carried_outcome(key) returns outcome and state.carried_row(key) returns carried {
    match finding {
      some(:correct) => outcome is some(:correct) and carried == some(typed)
      some(:corrected(values)) if is_known =>
        outcome is some(:wrong) and carried == some(Row { ..typed, values })
      some(:no_original) if is_known => outcome is some(:no_original) and carried is none
      else => outcome is none and carried == some(typed)
    }
  }
}

// Unlike `rescue_mark`, this doesn't copy the corrections.
pub fn State.rescue_outcome(self, key: RowKey) -> Outcome? {
  @rescue_marks.read(key, checked => checked.outcome())
}

// Returns the mark that the row has in its batch's rescue, whether it was carried or made there.
pub fn State.rescue_mark(self, key: RowKey) -> Mark? {
  match try @rescue_marks.get(key) {
    :carried(_) => @marks.get(key) else panic("a mark is never removed")
    :made(made) => made
  }
}

// Returns the row with its rescue's corrections, or none if it's unmarked or has no original.
pub fn State.rescued_row(self, key: RowKey) -> Row? {
  typed = try @rows.get(key)
  (try @rescue_mark(key)).finding.applied_to(typed)
}

// The same, but none if its mark was only carried.
pub fn State.rechecked_row(self, key: RowKey) -> Row? {
  :made(made) = try @rescue_marks.get(key) else return none
  made.finding.applied_to(try @rows.get(key))
}

// Returns whether each row that was marked during the rescue passes the known errors, as marked.
pub fn State.honors_rescue(self, supplier_id: Str, id: Str) -> Bool {
  claim if @has_cleared_rows(supplier_id, id) { result }

  for key in @rescue_marks.keys_in(:under(id)) {
    if @objection_to(supplier_id, @rechecked_row(key) else continue) is not none { return false }
  }

  true
}

// Whether each such row has no known errors, or else the last word on them is a rescue's.
pub spec fn State.has_cleared_rows(self, supplier_id: Str, id: Str) -> Bool {
  every key: RowKey {
    if key.0 == id and @rechecked_row(key) is some(marked) {
      @known_errors.row((supplier_id, marked.reference)) is none
        or @was_cleared_by_rescue(supplier_id, marked)
    }
  }
}

// The end of a rescue and the rules on it both go by `error_left_by`, so this says what it leaves.
pub proof fn endings_leave_errors(state: State, key: RowKey, typed: Row, found: Batch) {
  require state.batches.row(key.0) == some(found) and state.rows.row(key) == some(typed)

  spec is_left = state.rescue_marks.row(key) is some(:made(made))
    and match state.rescues.row(key.0)?.phase {
      none | some(:checking) => false
      some(:imported) => made.finding is :no_original
      some(:abandoned) => true
    }

  claim match state.error_left_by(MarkKey { row: key, source: :rescue }) {
    none => not is_left
    some(original) => is_left and original.0 == found.supplier and original.1 == typed.reference
  }
}

// Whether the latest known error for the row's reference is one that a rescue found in just such a
// row.
pub spec fn State.was_faulted_by_rescue(self, supplier_id: Str, sent: Row) -> Bool {
  @known_errors.row((supplier_id, sent.reference)) is some(keys)
    and keys.last() is some(key)
    and key.source is :rescue
    and @rows.row(key.row)?.values == some(sent.values)
    and @rescue_marks.row(key.row) is some(:made(made))
    and match made.finding {
      :correct => false
      :corrected(values) => values.size == sent.values.size and values != sent.values
      :no_original => true
    }
}

// Whether the latest mark in the known errors for the row's reference is a rescue's, and left just
// these values.
pub spec fn State.was_cleared_by_rescue(self, supplier_id: Str, sent: Row) -> Bool {
  @known_errors.row((supplier_id, sent.reference)) is some(keys)
    and keys.last() is some(key)
    and key.source is :rescue
    and @rechecked_row(key.row)?.values == some(sent.values)
}
