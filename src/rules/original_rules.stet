// When an original may be taken or freed.
part of state

fn check_original_rules(before: State, after: State, edit tx: Tx) {
  // consistency.stet says just which originals are listed. To check that here would take reading
  // all of a batch's rows again.
  change_hands_in_time = after.originals.all_changes(before.originals, (_, earlier, later) => {
    if later is some(id) and not starts_rescue(before, after, id) {
      if after.is_frozen(id) or not after.batches.has(id) { return false }
    }

    holder = earlier else return true
    not before.is_frozen(holder)
      or (after.is_decided(holder) and not before.is_decided(holder))
      or (before.is_checking(holder) and not after.is_checking(holder))
  })

  tx.guard_rule(
    "originals only change hands while a batch is open, or by its verdict or its rescue",
    change_hands_in_time,
  )
}
