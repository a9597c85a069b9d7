// What holds of a rescue's start and end. Its marks are in mark_rules.stet, and what it may take in
// and leave behind is in known_error_rules.stet.
part of state

fn check_rescue_rules(before: State, after: State, edit tx: Tx) {
  starts_and_ends_once = after.rescues.all_changes(before.rescues, (id, earlier, later) => {
    changed = later else return false
    rescue.may_become(earlier?.phase, changed.phase) and match earlier {
      none => before.is_rejected(id, changed.supplier)
      some(started) => started.supplier == changed.supplier
    }
  })

  kept_starts_and_ends_once =
    tx.keeps_rule("a rescue is of a rejected batch, and starts and ends once", starts_and_ends_once)
  proved require kept_starts_and_ends_once

  manager_starts_and_ends =
    after.rescues.all_changes(before.rescues, (_, _, _) => tx.role >= Role.manager.rank)
  tx.guard_rule("only a manager starts or ends a rescue", manager_starts_and_ends)
}

fn starts_rescue(before: State, after: State, id: Str) -> Bool {
  not before.rescues.has(id) and after.rescues.has(id)
}
