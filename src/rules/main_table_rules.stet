// What holds of the main table.
part of state

fn check_main_table_rules(before: State, after: State, edit tx: Tx) {
  gained_rows_belong = after.main_table.all_changes(before.main_table, (key, earlier, _) => {
    earlier is none and after.belongs_in_table(key.0) and after.is_imported(key)
  })

  kept_gained_rows_belong = tx.keeps_rule(
    "the main table only gains accepted or rescued rows, with their corrections",
    gained_rows_belong,
  )
  proved require kept_gained_rows_belong

  rows_name_supplier = after.main_table.all_changes(before.main_table, ((id, _), _, later) => {
    later?.supplier == after.batches.read(id, found => found.supplier)
  })

  kept_rows_name_supplier =
    tx.keeps_rule("an imported row names its batch's supplier", rows_name_supplier)
  proved require kept_rows_name_supplier

  gains_whole_batches = after.batches.all_changes(
    before.batches,
    (id, _, _) => after.is_fully_imported(id),
  )
    and after.rescues.all_changes(
      before.rescues,
      (id, _, later) => later?.phase != some(:imported) or after.is_fully_imported(id),
    )
  tx.guard_rule("all of an accepted or rescued batch joins the main table", gains_whole_batches)
}

// Returns whether each of the batch's rows is in the main table, if it should be.
fn State.is_fully_imported(self, id: Str) -> Bool {
  not @belongs_in_table(id) or @rows.keys_in(:under(id)).all(key => @is_imported(key))
}
