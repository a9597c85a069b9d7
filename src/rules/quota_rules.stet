// What holds of how much a supplier has waiting.
part of state

fn check_quota_rules(after: State, changed_rows: [RowKey], edit tx: Tx) {
  // A supplier who's already over can still freeze, withdraw and be inspected.
  stays_within_quota =
    changed_rows.all(((id, _)) => not after.batches.has(id)) or after.is_within_quota(tx.user_id)
  tx.guard_rule("no delivery leaves its supplier over their quota", stays_within_quota)

  // A request may break this rule. It has a message, so the reply is 409 and not 500.
  waiting = after.batches.count_by(it => it.listed, (tx.user_id, "open"))
    + after.batches.count_by(it => it.listed, (tx.user_id, "frozen"))
  tx.guard_rule(
    "a supplier has at most 200 batches waiting",
    waiting <= 200,
    message: "You have too many batches waiting for inspection.",
  )
}

// What a supplier's batches that have no verdict yet may hold between them.
const quota_rows = 200_000
const quota_bytes = 50_000_000

pub fn State.is_within_quota(self, supplier_id: Str) -> Bool {
  ids = @batches.all_with_key(it => it.undecided, supplier_id).keys()
  ids.sum(id => @rows.count_under(id)) <= quota_rows
    and ids.sum(id => @rows.sum_by(it => it.bytes, id)) <= quota_bytes
}
