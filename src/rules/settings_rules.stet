// What holds of the columns and the tolerance.
part of state

fn check_settings_rules(before: State, after: State, edit tx: Tx) {
  // Rows are stored without their columns' names.
  columns_stay_fixed = after.columns == before.columns or before.batches.size() == 0
  tx.guard_rule("the columns don't change once there's a batch", columns_stay_fixed)

  same_settings = after.columns == before.columns and after.tolerance == before.tolerance
  tx.guard_rule(
    "only a manager changes the settings",
    same_settings or tx.role >= Role.manager.rank,
  )
}
