// What holds of a batch and its rows.
part of state

fn check_batch_rules(before: State, after: State, changed_rows: [RowKey], edit tx: Tx) {
  supplier_changes_batch = after.batches.all_changes(before.batches, (_, earlier, later) => {
    [earlier, later].all(
      version => version?.stage != some(:open) or version?.supplier == some(tx.user_id)
    )
  })

  tx.guard_rule("only its supplier changes an open batch", supplier_changes_batch)

  moves_forward = after.batches.all_changes(before.batches, (_, earlier, later) => {
    batch.may_become(earlier, later)
  })

  kept_moves_forward = tx.keeps_rule("a batch only moves forward", moves_forward)
  proved require kept_moves_forward

  frozen_rows_stay =
    after.rows.all_changes(before.rows, ((id, _), _, _) => not before.is_frozen(id))
  kept_frozen_rows_stay = tx.keeps_rule("a frozen batch's rows never change", frozen_rows_stay)
  proved require kept_frozen_rows_stay

  numbers_in_range =
    changed_rows.all(key => after.rows.has(key) == (1 <= key.1 <= after.row_count(key.0)))
  row_counts_agree = after.batches.all_changes(before.batches, (id, _, _) => {
    after.rows.count_under(id) == after.row_count(id)
  })

  tx.guard_rule(
    "a batch's rows are numbered from 1 to its row count",
    numbers_in_range and row_counts_agree,
  )

  // The rows of a batch that's withdrawn are covered by `supplier_changes_batch`.
  supplier_changes_rows = changed_rows.all(
    ((id, _)) => after.batches.read(id, found => found.supplier == tx.user_id) else true
  )
  tx.guard_rule("only its supplier changes a batch's rows", supplier_changes_rows)

  // Rows that were stored before this rule keep their references.
  references_are_visible = after.rows.all_changes(before.rows, (_, _, later) => {
    row.is_visible((later else return true).reference)
  })

  kept_references_are_visible = tx.keeps_rule(
    "no row is taken in with an invisible character in its reference",
    references_are_visible,
  )
  proved require kept_references_are_visible
}

fn State.row_count(self, id: Str) -> Int { @batches.read(id, found => Int(found.row_count)) else 0 }
