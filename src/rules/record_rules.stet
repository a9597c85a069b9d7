// What holds of a supplier's record.
part of state

fn check_record_rules(before: State, after: State, edit tx: Tx) {
  verdicts_are_recorded = after.batches.all_changes(before.batches, (_, _, later) => {
    changed = later else return true
    verdict = changed.recorded_verdict() else return true
    after.record_of(changed.supplier) == before.record_of(changed.supplier).after(verdict)
  })

  kept_verdicts_are_recorded = tx.keeps_rule(
    "each rejection and large acceptance goes on its supplier's record",
    verdicts_are_recorded,
  )
  proved require kept_verdicts_are_recorded

  records_follow_verdicts = after.records.all_changes(before.records, (supplier_id, _, _) => {
    new_verdicts = after.batches.total_change(before.batches, found => {
      if found.supplier == supplier_id and found.recorded_verdict() is not none { 1 } else { 0 }
    })

    new_verdicts == 1
  })

  kept_records_follow_verdicts = tx.keeps_rule(
    "a supplier's record only changes by one such verdict of theirs",
    records_follow_verdicts,
  )
  proved require kept_records_follow_verdicts
}
