// What holds of marks, in a sample and in a rescue.
part of state

fn check_sample_mark_rules(before: State, after: State, edit tx: Tx) {
  decided_batches_stay = after.batches.all_changes(before.batches, (_, earlier, later) => {
    batch.keeps_verdict(earlier, later)
  })

  verdict_is_final = decided_batches_stay
    and after.marks.all_changes(before.marks, ((id, _), _, _) => not before.is_decided(id))
  kept_verdict_is_final =
    tx.keeps_rule("a verdict is final, and so are the marks behind it", verdict_is_final)
  proved require kept_verdict_is_final

  marks_are_counted = after.marks.all_changes(before.marks, (key, _, later) => {
    later is some(made) and after.counts_as_wrong(key) == some(made.finding.is_error())
  })

  kept_marks_are_counted = tx.keeps_rule("a mark is counted as it was made", marks_are_counted)
  proved require kept_marks_are_counted

  counts_have_marks = after.batches.all_changes(before.batches, (id, earlier, later) => {
    some(:drawn(now)) = later?.stage else return true
    if earlier?.stage is some(:drawn(was)) {
      after.has_marks_for(id, was.first_marks, now.first_marks)
        and after.has_marks_for(id, was.second_marks, now.second_marks)
    } else {
      now.first_marks.size == 0 and now.second_marks.size == 0
    }
  })

  kept_counts_have_marks =
    tx.keeps_rule("the counts only change with a saved mark", counts_have_marks)
  proved require kept_counts_have_marks

  marks_name_maker =
    after.marks.all_changes(before.marks, (_, _, later) => later?.inspector == some(tx.user_id))
  kept_marks_name_maker = tx.keeps_rule("a mark names whoever made it", marks_name_maker)
  proved require kept_marks_name_maker
}

// Who may make a mark of either kind, and who may change one.
fn check_marker_rules(before: State, after: State, edit tx: Tx) {
  is_staff = tx.role >= Role.inspector.rank
  staff_make_marks = after.marks.all_changes(before.marks, (_, _, _) => is_staff)
    and after.rescue_marks.all_changes(before.rescue_marks, (_, _, _) => is_staff)
  tx.guard_rule("a supplier never marks a row", staff_make_marks)

  may_change_mark = after.marks.all_old_rows(before.marks, earlier => {
    earlier.inspector == tx.user_id or tx.role >= Role.manager.rank
  })

  may_change_rescue_mark = after.rescue_marks.all_changes(before.rescue_marks, (key, _, _) => {
    earlier = before.rescue_mark(key) else return true
    earlier.inspector == tx.user_id or tx.role >= Role.manager.rank
  })

  tx.guard_rule(
    "only its inspector or a manager changes a mark",
    may_change_mark and may_change_rescue_mark,
  )
}

fn check_rescue_mark_rules(before: State, after: State, edit tx: Tx) {
  all_carried = after.rescues.all_changes(before.rescues, (id, earlier, _) => {
    earlier is not none or after.marks.keys_in(:under(id)).all(key => {
      outcome = before.carried_outcome(key) else return true
      after.rescue_outcome(key) == some(outcome)
    })
  })

  only_carried = after.rescue_marks.all_changes(before.rescue_marks, (key, _, later) => {
    some(:carried(outcome)) = later else return true
    starts_rescue(before, after, key.0) and before.carried_outcome(key) == some(outcome)
  })

  due_marks_carry_over = all_carried and only_carried
  kept_due_marks_carry_over =
    tx.keeps_rule("a rescue starts with just the marks that carry over", due_marks_carry_over)
  proved require kept_due_marks_carry_over

  marked_until_end = after.rescue_marks.all_changes(before.rescue_marks, (key, _, later) => {
    :made(made) = (later else return false) else return true
    before.is_checking(key.0)
      and after.is_checking(key.0)
      and after.rows.has(key)
      and made.inspector == tx.user_id
  })

  kept_marked_until_end = tx.keeps_rule(
    "a rescue's rows are marked until it ends, in the marker's name",
    marked_until_end,
  )
  proved require kept_marked_until_end
}

// Returns whether `later` drops none of the counts in `earlier`, and has a saved mark for each one
// that it adds or changes.
fn State.has_marks_for(self, id: Str, earlier: Marks, later: Marks) -> Bool {
  earlier.all((number, _) => later.has(number)) and later.all((number, is_wrong) => {
    earlier.get(number) == some(is_wrong)
      or (@marks.get((id, number)) is some(made) and made.finding.is_error() == is_wrong)
  })
}
