// What holds of a batch's samples and their limits.
part of state

fn check_draw_rules(before: State, after: State, edit tx: Tx) {
  draw_stays_fixed = after.batches.all_changes(before.batches, (_, earlier, later) => {
    batch.keeps_draw(earlier, later)
  })

  kept_draw_stays_fixed =
    tx.keeps_rule("the samples and their limits never change", draw_stays_fixed)
  proved require kept_draw_stays_fixed

  draw_follows_plan = after.batches.all_changes(before.batches, (_, earlier, later) => {
    changed = later else return true
    :drawn(inspection) = changed.stage else return true
    earlier?.stage is some(:drawn(_)) or before.calls_for(inspection.draw, changed)
  })

  kept_draw_follows_plan = tx.keeps_rule(
    "a draw fits the batch, the tolerance and the supplier's record",
    draw_follows_plan,
  )
  proved require kept_draw_follows_plan
}

// Returns whether these samples and limits are ones that the batch should get, if it's drawn now.
fn State.calls_for(self, drawn: Draw, batch: Batch) -> Bool {
  tolerance = @tolerance else return false
  drawn.plan == plan.for_batch(batch.row_count, tolerance, @record_of(batch.supplier).strictness())
    and drawn.first.all(number => 1 <= number <= batch.row_count)
    and drawn.second.all(number => 1 <= number <= batch.row_count)
}
