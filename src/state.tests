// These tests break each rule in `State.rules` on purpose. The routes never do, so nothing else
// would notice if a rule were weakened or removed.

// Returns the name of the rule that refuses this edit, or "" if it's allowed.
fn broken_by(before: State, user_id: Str, make_edit: fn(edit State)) -> Text {
  var after = copy before, tx = saved_state.fake_tx(user_id, Moment.epoch())
  make_edit(edit after)
  saved_state.run_rules(before, after, edit tx)
  if tx.broken_rule is some(rule) { "{rule.text()}" } else { "" }
}

const march = Batch { supplier: "acme", name: "March", uploaded_at: Moment.epoch(), row_count: 1 }

test "the columns don't change once there's a batch" {
  var before = State {}
  expect broken_by(before, "mia", state => { state.columns = ["amount"] }) == ""
  before.batches.put("b", march)
  expect broken_by(before, "mia", state => { state.columns = ["amount"] })
    == "the columns don't change once there's a batch"
}

test "a batch belongs to the supplier who sent it" {
  expect broken_by(State {}, "acme", state => state.batches.put("b", march)) == ""
  expect broken_by(State {}, "zenith", state => state.batches.put("b", march))
    == "a batch belongs to the supplier who sent it"
}
