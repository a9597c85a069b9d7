// Which marks add a known error, which overrule the earlier ones, and which carry over to a rescue.
// An original's known errors are stored as a list of marks, and objection.stet compares a later row
// with those.
part of state

// What a mark does to its original's known errors.
pub type Effect = adds | overrules | overrules_and_adds

// A mark only has an effect once its inspection or its rescue has ended. Corrections that reach the
// main table have none, since there's no need to hold a later row to them.
table effect_of(ending: Ending, outcome: Outcome) -> Effect? {
  _                      | :no_original => :adds
  :accepted or :imported | _            => none
  :rejected              | :wrong       => :adds
  :rejected              | :correct     => none
  :abandoned             | :wrong       => :overrules_and_adds
  :abandoned             | :correct     => :overrules
}

// Returns the effect of a saved mark. One that a rescue only carried over has none there.
pub fn State.effect_at(self, key: MarkKey) -> Effect? {
  ending = try @ending_of(key.row.0, key.source)
  outcome = match key.source {
    :sample => try @marks.read(key.row, made => made.finding.outcome())
    :rescue => try (try @rescue_marks.read(key.row, checked => checked.outcome_if_made()))
  }

  effect_of(ending, outcome)
}

// Returns whether a mark with this effect goes on the original's list. One that only overrules is
// left off if there's no list, or every later upload of its row would have to read it.
pub fn State.would_list(self, effect: Effect, original: Original) -> Bool {
  effect is not :overrules or @known_errors.has(original)
}

pub fn State.listed_marks(self, original: Original) -> List<MarkKey> {
  @known_errors.get(original) else []
}

fn State.read_listed(self, key: MarkKey) -> ListedMark {
  typed = @rows.get(key.row)?.values else panic("a frozen batch keeps its rows")
  finding = @finding_of(key) else panic("a mark is never removed")

  // An import lists nothing that an abandonment wouldn't, so this needn't read how a rescue ended.
  overrules = key.source is :rescue
    and effect_of(:abandoned, finding.outcome()) is some(:overrules | :overrules_and_adds)
  ListedMark { typed, finding, overrules }
}

fn State.finding_of(self, key: MarkKey) -> Finding? {
  match key.source {
    :sample => @marks.get(key.row)?.finding
    :rescue => @rescue_mark(key.row)?.finding
  }
}

// Returns false if the original has no listed marks, or they leave nothing to hold a row to.
pub fn State.any_error_stands(self, original: Original) -> Bool {
  objection.any_error_stands(@listed_marks(original).map(key => @read_listed(key)))
}

// Returns why the supplier's known errors rule this row out, if they do.
pub fn State.objection_to(self, supplier_id: Str, sent: Row) -> Objection? {
  // A row that a rescue found wrong can't come back as it was, whatever its sample found.
  claim if @was_faulted_by_rescue(supplier_id, sent) { result is not none }

  // A row that a rescue found right can come back, whatever was known before.
  claim if @was_cleared_by_rescue(supplier_id, sent) { result is none }

  keys = try @known_errors.get((supplier_id, sent.reference))
  objection.find(keys.map(key => @read_listed(key)), sent.values)
}

// Fails with 409 for the first row that goes against one of the supplier's known errors.
pub fn State.check_known_errors(self, supplier_id: Str, rows: [Row]) {
  claim succeeds == every typed in rows { @objection_to(supplier_id, typed) is none }

  for at, typed in rows { @check_known_errors_at(supplier_id, at, typed) }
}

// The same for one row, which the refusal names as `rows[at]`.
pub fn State.check_known_errors_at(self, supplier_id: Str, at: Int, typed: Row) {
  claim succeeds == (@objection_to(supplier_id, typed) is none)

  (reason, field): (error.Sentence, Str) = match @objection_to(supplier_id, typed) {
    none => return
    some(:no_original) => ("was found to have no original", "reference")
    some(:uncorrected) => ("must have the corrections that an inspector made", "values")
  }

  fail error.with_field(error.conflict(reason, code: "known_error"), "rows[{at}].{field}")
}

// Returns the outcome of the sample's mark on this row, if a rescue that starts now carries it
// over. A `correct` mark always carries over, and an error does while it's still a known error.
pub fn State.carried_outcome(self, key: RowKey) -> Outcome? {
  outcome = try @marks.read(key, made => made.finding.outcome())
  if outcome is :correct { return outcome }
  original = try @original_of(key)
  keys = @listed_marks(original)

  // It's no longer a known error after a waiver, or once a rescue has found the row right as typed.
  at = try keys.find(MarkKey { row: key, source: :sample })
  is_overruled = keys[at..].any(later => later.source is :rescue)
    and @objection_to(original.0, try @rows.get(key)) is none
  if is_overruled { none } else { outcome }
}

// Returns the row with any corrections that a rescue would carry over, or none if it would carry
// `no_original`.
pub fn State.carried_row(self, key: RowKey) -> Row? {
  typed = try @rows.get(key)
  if @carried_outcome(key) is none { return typed }
  try @marks.read(key, made => made.finding.applied_to(typed))
}
