// What holds of known errors.
part of state

// How they come and go.
fn check_known_error_rules(before: State, after: State, edit tx: Tx) {
  verdicts_list_marks = after.batches.all_changes(before.batches, (id, _, _) => {
    after.lists_marks_of(before, id, :sample)
  })

  rescues_list_marks = after.rescues.all_changes(before.rescues, (id, _, _) => {
    after.lists_marks_of(before, id, :rescue)
  })

  endings_list_marks = verdicts_list_marks and rescues_list_marks
  kept_endings_list_marks =
    tx.keeps_rule("each verdict and rescue leaves its known errors", endings_list_marks)
  proved require kept_endings_list_marks

  only_endings_add = after.known_errors.all_changes(before.known_errors, (original, _, later) => {
    keys = later else return true
    key = keys.last() else return false
    keys == before.listed_marks(original) + [key]
      and before.ending_of(key.row.0, key.source) is none
      and after.effect_at(key) is not none
      and after.original_of(key.row) == some(original)
  })

  tx.guard_rule(
    "known errors are only added to, by the verdict or rescue that leaves them",
    only_endings_add,
  )

  if not tx.skips_proof {
    proved require if before.is_consistent() { only_endings_add }
  }

  only_manager_removes = after.known_errors.all_changes(before.known_errors, (_, _, later) => {
    later is not none or tx.role >= Role.manager.rank
  })

  tx.guard_rule("only a manager removes known errors", only_manager_removes)
}

// Which rows have to pass the known errors.
fn check_objection_rules(before: State, after: State, edit tx: Tx) {
  new_rows_pass = after.rows.all_changes(before.rows, ((id, _), _, later) => {
    saved = later else return true
    after.batches.read(id, found => before.objection_to(found.supplier, saved)) is some(none)
  })

  kept_new_rows_pass = tx.keeps_rule("no row is taken in against a known error", new_rows_pass)
  proved require kept_new_rows_pass

  rescued_rows_pass = after.rescues.all_changes(before.rescues, (id, earlier, later) => {
    started = later else return true
    earlier is not none or after.rows.keys_in(:under(id)).all(key => {
      before.objection_to(started.supplier, before.carried_row(key) else return true) is none
    })
  })

  kept_rescued_rows_pass =
    tx.keeps_rule("no rescue starts against a known error", rescued_rows_pass)
  proved require kept_rescued_rows_pass

  rechecked_rows_pass = after.rescues.all_changes(before.rescues, (id, _, later) => {
    ended = later else return true
    ended.phase is not :abandoned or after.passes_rechecked_rows(ended.supplier, id)
  })

  tx.guard_rule(
    "no known error refuses a row as an abandoned rescue marked it",
    rechecked_rows_pass,
  )
  if not tx.skips_proof {
    proved require if before.is_consistent() { rechecked_rows_pass }
  }
}

// Returns whether each mark that the end of the batch's inspection or its rescue should list is
// listed. `before` is from before that end.
pub fn State.lists_marks_of(self, before: State, id: Str, source: Source) -> Bool {
  @ending_of(id, source) is none or @marked_rows(id, source).all(row => {
    key = MarkKey { row, source }
    effect = @effect_at(key) else return true
    original = @original_of(row) else return true
    @listed_marks(original).has(key) or not before.would_list(effect, original)
  })
}

// Returns whether each row that was marked during the rescue passes the known errors, as marked.
pub fn State.passes_rechecked_rows(self, supplier_id: Str, id: Str) -> Bool {
  claim if @has_cleared_rows(supplier_id, id) { result }

  for key in @rescue_marks.keys_in(:under(id)) {
    if @objection_to(supplier_id, @rechecked_row(key) else continue) is not none { return false }
  }

  true
}
