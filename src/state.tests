// These tests break each rule in rules/ on purpose. The routes never do, so nothing else would
// notice if a rule were weakened or removed.
import random
import ./draw { Draw }
import ./inspection { Inspection }
import ./mark { Finding }
import ./row { Value }

// Returns the name of the rule that refuses this edit, or "" if it's allowed. Mia is a manager, and
// Ivy and Ian are inspectors.
fn broken_by(before: State, user_id: Str, make_edit: fn(edit State)) -> Text {
  rank = match user_id {
    "mia" => Role.manager.rank
    "ivy" | "ian" => Role.inspector.rank
    else => Role.supplier.rank
  }

  var after = copy before, tx = saved_state.fake_tx(user_id, Moment.epoch(), rank)
  make_edit(edit after)
  saved_state.run_rules(before, after, edit tx)
  if tx.broken_rule is some(rule) { "{rule.text()}" } else { "" }
}

const march = Batch { supplier: "acme", name: "March", uploaded_at: Moment.epoch(), row_count: 1 }

test "the columns don't change once there's a batch" {
  var before = State {}
  expect broken_by(before, "mia", state => { state.columns = ["amount"] }) == ""
  before.batches.put("b", march)
  expect broken_by(before, "mia", state => { state.columns = ["amount"] })
    == "the columns don't change once there's a batch"
}

test "only a manager changes the settings" {
  rule = "only a manager changes the settings"
  (user, broken) = each(("mia", ""), ("ivy", rule), ("acme", rule))
  expect broken_by(State {}, user, state => { state.tolerance = 100 }) == broken
  expect broken_by(State {}, user, state => { state.columns = ["amount"] }) == broken
}

const typed = Row { reference: "b-1", typist: "Tom", values: ["5"] }

fn add_row(edit state: State, id: Str, number: Int) {
  state.rows.put((id, number), Row { ..typed, reference: "{id}-{number}" })
  state.originals.put(("acme", "{id}-{number}"), id)
}

fn remove_row(edit state: State, number: Int) {
  state.rows.remove(("b", number))
  state.originals.remove(("acme", "b-{number}"))
}

fn add_batch(edit state: State, id: Str, added: Batch = march) {
  state.batches.put(id, added)
  for number in 1..=added.row_count { add_row(edit state, id, number) }
}

// A State that has one batch, "b", at this stage.
fn state_at(stage: batch.Stage, row_count: Int = 1) -> State {
  var state = State { columns: ["amount"], tolerance: 50 }
  add_batch(edit state, "b", Batch { ..march, stage, row_count })
  state
}

test "only its supplier changes an open batch" {
  rule = "only its supplier changes an open batch"
  expect broken_by(State {}, "acme", state => add_batch(edit state, "b")) == ""
  expect broken_by(State {}, "zenith", state => add_batch(edit state, "b")) == rule
  expect broken_by(state_at(:open), "zenith", state => state.batches.remove("b")) == rule
}

test "only its supplier changes a batch's rows" {
  (user, edited) = (each("zenith", "mia"), Row { ..typed, values: ["6"] })
  expect broken_by(state_at(:open), user, state => state.rows.put(("b", 1), edited))
    == "only its supplier changes a batch's rows"
}

test "a frozen batch isn't reopened, resized or removed" {
  (before, rule) = (state_at(:frozen), "a batch only moves forward")
  resized = Batch { ..march, stage: :frozen, row_count: 2 }
  expect broken_by(before, "acme", state => state.batches.put("b", march)) == rule
  expect broken_by(before, "acme", state => state.batches.put("b", resized)) == rule
  expect broken_by(before, "acme", state => state.batches.remove("b")) == rule
}

test "a frozen batch's rows aren't edited, added to or removed" {
  (stage, rule) =
    each((batch.Stage.open, ""), (batch.Stage.frozen, "a frozen batch's rows never change"))
  (before, edited) = (state_at(stage, row_count: 2), Row { ..typed, values: ["6"] })
  expect broken_by(before, "acme", state => state.rows.put(("b", 1), edited)) == rule

  // An open batch may gain or lose a row, but its count has to follow.
  first_broken = if stage is :open { needs_rows } else { rule }
  expect broken_by(before, "acme", state => add_row(edit state, "b", 3)) == first_broken
  expect broken_by(before, "acme", state => remove_row(edit state, 2)) == first_broken
}

const needs_rows = "a batch's rows are numbered from 1 to its row count"

test "a batch's rows are numbered from 1 to its row count" {
  (row_count, added, removed, rule) = each<(Int, Int?, Int?, Str)>(
    (3, some(3), none, ""),
    (1, none, some(2), ""),
    (3, none, none, needs_rows),
    (1, none, none, needs_rows),
    (3, some(4), none, needs_rows),
    (1, none, some(1), needs_rows),
    (2, some(0), some(2), needs_rows),
  )
  expect broken_by(state_at(:open, row_count: 2), "acme", state => {
    state.batches.put("b", Batch { ..march, row_count })
    if added is some(number) { add_row(edit state, "b", number) }
    if removed is some(number) { remove_row(edit state, number) }
  }) == rule
}

test "there's no batch without rows, and no row without a batch" {
  expect broken_by(State {}, "acme", state => state.batches.put("b", march)) == needs_rows
  expect broken_by(State {}, "acme", state => add_row(edit state, "b", 1)) == needs_rows
  expect broken_by(state_at(:open), "acme", state => state.batches.remove("b")) == needs_rows
}

test "a supplier has at most 200 batches waiting" {
  (count, refusal) = each((200, ""), (201, "You have too many batches waiting for inspection."))
  expect broken_by(State {}, "acme", state => for i in 0..count { add_batch(edit state, "{i}") })
    == refusal
}

// Adds a batch whose rows count as this many bytes in all.
fn add_bytes(edit state: State, id: Str, bytes: Int, added: Batch = march) {
  row_count = bytes.ceil_div(400_000)
  state.batches.put(id, Batch { ..added, row_count })
  for number in 1..=row_count {
    size = min(bytes - 400_000 * (number - 1), 400_000) - 3
    values = List.filled_by<Value>(100, at => "v".repeat((size - 4_000 * at).clamp(0, 4_000)))
    state.rows.put((id, number), Row { reference: "é", typist: "T", values })
  }
}

const needs_room = "no delivery leaves its supplier over their quota"

test "a supplier's quota counts their own batches, until the verdict" {
  (stage, supplier, bytes, rule) = each<(batch.Stage, Str, Int, Str)>(
    (:open, "acme", 10, ""),
    (:open, "acme", 11, needs_room),
    (:frozen, "acme", 11, needs_room),
    (marked(2, true), "acme", 11, needs_room),
    (marked(1, true), "acme", 11, ""),
    (marked(1, false), "acme", 11, ""),
    (:open, "zenith", 11, ""),
  )
  var before = State {}
  add_bytes(edit before, "big", 49_999_990, Batch { ..march, stage, supplier })
  expect broken_by(before, "acme", state => add_bytes(edit state, "c", bytes)) == rule
}

test "a supplier who's over their quota can do anything but deliver rows" {
  var before = state_at(:open, row_count: 2)
  add_bytes(edit before, "big", 50_000_000)
  expect broken_by(before, "acme", state => set_stage(edit state, :frozen)) == ""
  expect broken_by(before, "acme", state => {
    state.batches.remove("b")
    for number in 1..=2 { remove_row(edit state, number) }
  }) == ""

  // A replacement has to bring them within it.
  expect broken_by(before, "acme", state => {
    state.batches.put("b", march)
    remove_row(edit state, 2)
  }) == needs_room

  expect broken_by(before, "acme", state => add_bytes(edit state, "big", 49_900_000)) == ""

  set_stage(edit before, :frozen)
  expect broken_by_stage(before, drawn(2, 50)) == ""
  set_stage(edit before, drawn(2, 0))
  expect broken_by(before, "ivy", state => {
    set_stage(edit state, marked(2, false))
    put_mark(edit state, :correct)
  }) == ""
}

// The stage of a batch of `row_count` rows whose samples have just been drawn.
fn drawn(row_count: Int, tolerance: Tolerance, seed: Int = 1) -> batch.Stage {
  var rng = random.new(seed)
  typists = List.filled<Name>(row_count, "Tom")
  :drawn(Inspection(Draw(plan.for_batch(row_count, tolerance, :normal), typists, edit rng)))
}

fn set_stage(edit state: State, stage: batch.Stage) {
  expect state.batches.update("b", found => { found.stage = stage })
}

test "a sample is only drawn from a batch that's already frozen" {
  expect broken_by(state_at(:frozen), "ivy", state => set_stage(edit state, drawn(1, 50))) == ""
  expect broken_by(state_at(:open), "acme", state => set_stage(edit state, drawn(1, 50)))
    == "a batch only moves forward"
  expect broken_by(state_at(drawn(1, 50)), "ivy", state => set_stage(edit state, :frozen))
    == "a batch only moves forward"
}

test "the samples and their limits never change" {
  (before, after) = each((drawn(30, 50), drawn(30, 50, seed: 2)), (drawn(1, 50), drawn(1, 100)))
  expect broken_by(state_at(before), "ivy", state => set_stage(edit state, after))
    == "the samples and their limits never change"
}

test "a draw fits the batch, the tolerance and the supplier's record" {
  rule = "a draw fits the batch, the tolerance and the supplier's record"
  poor = Record { recent: [:rejected, :rejected] }
  var before = state_at(:frozen, row_count: 30)
  before.records.put("zenith", poor)
  expect broken_by_stage(before, drawn(30, 50)) == ""
  expect broken_by_stage(before, drawn(30, 100)) == rule
  expect broken_by_stage(before, drawn(5, 50)) == rule
  expect broken_by_stage(before, drawn(60, 50)) == rule  // The plan is right, but not the rows.
  expect broken_by_stage(State { ..copy before, tolerance: none }, drawn(30, 50)) == rule

  before.records.put("acme", poor)
  expect broken_by_stage(before, drawn(30, 50)) == rule
}

fn broken_by_stage(before: State, stage: batch.Stage) -> Text {
  broken_by(before, "ivy", state => set_stage(edit state, stage))
}

fn put_mark(edit state: State, finding: Finding, number: Int = 1, inspector: Str = "ivy") {
  state.marks.put(("b", number), Mark { finding, inspector, marked_at: Moment.epoch() })
}

// The stage of a batch that's inspected in full, once its first row is marked.
fn marked(row_count: Int, is_wrong: Bool) -> batch.Stage {
  var stage = drawn(row_count, 0)
  if edit stage is :drawn(inspection) { expect inspection.mark(1, is_wrong) }
  stage
}

test "a verdict is final, and so are the marks behind it" {
  (before, rule) = (state_at(marked(1, true)), "a verdict is final, and so are the marks behind it")
  expect broken_by(before, "ivy", state => set_stage(edit state, marked(1, false))) == rule
  expect broken_by(before, "ivy", state => put_mark(edit state, :no_original)) == rule
}

test "a mark is made by staff, and counted as it was made" {
  (before, rule) = (state_at(marked(2, false)), "a mark is counted as it was made")
  expect broken_by(before, "ivy", state => put_mark(edit state, :correct)) == ""
  expect broken_by(before, "ivy", state => put_mark(edit state, :no_original)) == rule
  expect broken_by(before, "ivy", state => put_mark(edit state, :correct, number: 2)) == rule
  expect broken_by(before, "acme", state => put_mark(edit state, :correct, inspector: "acme"))
    == "a supplier never marks a row"
}

test "a mark names whoever made it, and only they or a manager can change it" {
  var before = state_at(marked(2, true))
  put_mark(edit before, :corrected(["6"]))
  (user, named, rule) = each(
    ("ivy", "ivy", ""),
    ("mia", "mia", ""),
    ("mia", "ivy", "a mark names whoever made it"),
    ("ian", "ian", "only its inspector or a manager changes a mark"),
  )
  expect broken_by(before, user, state => put_mark(edit state, :no_original, inspector: named))
    == rule
}

const needs_mark = "the counts only change with a saved mark"

test "a count isn't added, changed or dropped without a mark" {
  (before, after) = each(
    (drawn(2, 0), marked(2, false)),
    (marked(2, true), marked(2, false)),
    (marked(2, true), drawn(2, 0)),
  )
  expect broken_by_stage(state_at(before), after) == needs_mark
}

test "there's no verdict without marks" {
  before = State { ..state_at(each(batch.Stage.frozen, drawn(1, 0))), tolerance: 0 }
  expect broken_by_stage(before, marked(1, each(true, false))) == needs_mark
}

test "the second sample's counts need marks too" {
  var stage = drawn(30, 50)
  :drawn(inspection) = edit stage else panic("it was just drawn")
  for at, number in inspection.draw.first.keys() { expect inspection.mark(number, at < 2) }
  (before, next) = (state_at(:drawn(inspection)), inspection.draw.second.keys()[0])
  expect inspection.mark(next, false)
  expect broken_by_stage(before, stage) == needs_mark
  expect broken_by(before, "ivy", state => {
    set_stage(edit state, stage)
    put_mark(edit state, :correct, next)
  }) == ""
}

fn import_as(edit state: State, amount: Str, supplier: Str = "acme") {
  row = Row { ..typed, values: [amount] }
  state.main_table.put(("b", 1), ImportedRow { position: 1, supplier, row })
}

// Accepts the batch's one row with its amount corrected from 5 to 6.
fn accept(edit state: State) {
  var stage = drawn(1, 100)
  if edit stage is :drawn(inspection) { expect inspection.mark(1, true) }
  set_stage(edit state, stage)
  put_mark(edit state, :corrected(["6"]))
}

test "the main table only gains accepted rows, with their corrections" {
  rule = "the main table only gains accepted or rescued rows, with their corrections"
  for stage in [drawn(1, 100), marked(1, true)] {
    expect broken_by(state_at(stage), "ivy", state => import_as(edit state, "5")) == rule
  }

  var before = state_at(drawn(1, 100))
  expect broken_by(before, "ivy", state => {
    accept(edit state)
    import_as(edit state, "6")
  }) == ""

  expect broken_by(before, "ivy", state => {
    accept(edit state)
    import_as(edit state, "5")
  }) == rule

  accept(edit before)
  import_as(edit before, "6")
  expect broken_by(before, "ivy", state => state.main_table.remove(("b", 1))) == rule
}

test "an imported row names its batch's supplier" {
  expect broken_by(state_at(drawn(1, 100)), "ivy", state => {
    accept(edit state)
    import_as(edit state, "6", supplier: "zenith")
  }) == "an imported row names its batch's supplier"
}

test "all of an accepted batch joins the main table" {
  expect broken_by(state_at(drawn(1, 100)), "ivy", state => accept(edit state))
    == "all of an accepted or rescued batch joins the main table"
}

fn sampled(id: Str) -> MarkKey { MarkKey { row: (id, 1), source: :sample } }

fn reject(edit state: State, finding: Finding = :no_original) {
  set_stage(edit state, marked(1, true))
  put_mark(edit state, finding)
  state.originals.remove(("acme", "b-1"))
  state.known_errors.put(("acme", "b-1"), [sampled("b")])
}

const needs_record = "each rejection and large acceptance goes on its supplier's record"

test "each rejection goes on its supplier's record" {
  expect broken_by(state_at(drawn(1, 0)), "ivy", state => reject(edit state)) == needs_record
}

const needs_verdict = "a supplier's record only changes by one such verdict of theirs"

test "an acceptance goes on its supplier's record just if its batch is large enough" {
  (row_count, is_recorded, rule) =
    each((8, false, ""), (8, true, needs_verdict), (9, true, ""), (9, false, needs_record))
  var stage = drawn(row_count, 50)
  expect broken_by(state_at(stage, row_count), "ivy", state => {
    for number in 1..=row_count {
      if edit stage is :drawn(inspection) { expect inspection.mark(number, false) }
      put_mark(edit state, :correct, number)
      row = Row { ..typed, reference: "b-{number}" }
      state.main_table.put(("b", number), ImportedRow { position: number, supplier: "acme", row })
    }

    set_stage(edit state, stage)
    if is_recorded { state.records.put("acme", Record { recent: [:accepted] }) }
  }) == rule
}

test "a record isn't wiped, padded or made up without a verdict" {
  var before = state_at(:frozen)
  before.records.put("acme", Record { recent: [:rejected] })
  padded = Record { recent: [:accepted, :rejected] }
  expect broken_by(before, "mia", state => state.records.remove("acme")) == needs_verdict
  for supplier in ["acme", "zenith"] {
    expect broken_by(before, "mia", state => state.records.put(supplier, padded)) == needs_verdict
  }
}

test "a verdict doesn't change another supplier's record" {
  (is_shared, rule) = each((false, ""), (true, needs_verdict))
  expect broken_by(state_at(drawn(1, 0)), "ivy", state => {
    reject(edit state)
    state.records.put("acme", Record { recent: [:rejected] })
    if is_shared { state.records.put("zenith", Record { recent: [:rejected] }) }
  }) == rule
}

// A State whose one row, "b-1" with the amount 5, has been rejected.
fn state_knowing(finding: Finding) -> State {
  var state = state_at(drawn(1, 0))
  reject(edit state, finding)
  state
}

test "no row is taken in against a known error" {
  rule = "no row is taken in against a known error"
  (finding, supplier, amount, broken) = each<(Finding, Str, Str, Str)>(
    (:corrected(["6"]), "acme", "6", ""),
    (:corrected(["6"]), "acme", "5", rule),
    (:corrected(["6"]), "acme", "7", rule),
    (:no_original, "acme", "5", rule),
    (:no_original, "zenith", "5", ""),
  )
  expect broken_by(state_knowing(finding), supplier, state => {
    state.batches.put("c", Batch { ..march, supplier })
    state.rows.put(("c", 1), Row { ..typed, values: [amount] })
  }) == broken
}

test "no row is taken in with an invisible character in its reference" {
  rule = "no row is taken in with an invisible character in its reference"
  (reference, broken) =
    each(("b 1", ""), ("b-1\u{200b}", rule), ("b\u{0}1", rule), ("b\u{a0}1", rule))
  var before = state_at(:open)
  sent = Row { ..typed, reference }
  expect broken_by(before, "acme", state => state.rows.put(("b", 1), sent)) == broken

  // One that's stored already can be frozen or withdrawn.
  before.rows.put(("b", 1), sent)
  expect broken_by(before, "acme", state => set_stage(edit state, :frozen)) == ""
  expect broken_by(before, "acme", state => {
    state.batches.remove("b")
    remove_row(edit state, 1)
  }) == ""
}

test "each verdict leaves its known errors" {
  finding = each(Finding.no_original, Finding.corrected(["6"]))
  expect broken_by(state_at(drawn(1, 0)), "ivy", state => {
    reject(edit state, finding)
    state.records.put("acme", Record { recent: [:rejected] })
    state.known_errors.remove(("acme", "b-1"))
  }) == "each verdict and rescue leaves its known errors"
}

const needs_error = "known errors are only added to, by the verdict or rescue that leaves them"

test "a known error isn't made up, emptied or put back after a waiver" {
  (original, keys) = each<(Original, List<MarkKey>)>(
    (("acme", "b-1"), []),
    (("acme", "b-1"), [sampled("b")]),
    (("acme", "b-2"), [sampled("b")]),
  )
  var before = state_at(each(marked(2, true), marked(1, true)))
  put_mark(edit before, :no_original)
  expect broken_by(before, "mia", state => state.known_errors.put(original, keys)) == needs_error
}

test "a verdict keeps the earlier known errors, and leaves none for another original" {
  (original, keys, rule) = each<(Original, List<MarkKey>, Str)>(
    (("acme", "b-1"), [sampled("a"), sampled("b")], ""),
    (("acme", "b-1"), [sampled("b")], needs_error),
    (("zenith", "b-1"), [sampled("b")], needs_error),
  )
  var before = state_at(drawn(1, 0))
  before.known_errors.put(("acme", "b-1"), [sampled("a")])
  expect broken_by(before, "ivy", state => {
    reject(edit state)
    state.records.put("acme", Record { recent: [:rejected] })
    state.known_errors.put(("acme", "b-1"), [sampled("a"), sampled("b")])
    state.known_errors.put(original, keys)
  }) == rule
}

test "only a manager removes known errors" {
  rule = "only a manager removes known errors"
  (user, broken) = each(("mia", ""), ("ivy", rule), ("acme", rule))
  before = state_knowing(:no_original)
  expect broken_by(before, user, state => state.known_errors.remove(("acme", "b-1"))) == broken
}

test "originals only change hands while a batch is open, or by its verdict or its rescue" {
  rule = "originals only change hands while a batch is open, or by its verdict or its rescue"
  before = state_at(each(batch.Stage.frozen, drawn(1, 0), marked(1, false)))
  expect broken_by(before, "acme", state => state.originals.put(("acme", "b-2"), "b")) == rule
  expect broken_by(before, "acme", state => state.originals.put(("acme", "c-1"), "c")) == rule
  expect broken_by(before, "acme", state => state.originals.remove(("acme", "b-1"))) == rule
}

fn put_rescue(edit state: State, phase: Phase = :checking, supplier: Str = "acme") {
  state.rescues.put("b", Rescue { supplier, phase })
}

fn start_rescue(edit state: State, outcome: Outcome) {
  put_rescue(edit state)
  state.rescue_marks.put(("b", 1), :carried(outcome))
  state.originals.put(("acme", "b-1"), "b")
}

const needs_rejection = "a rescue is of a rejected batch, and starts and ends once"

test "a rescue is of a rejected batch, and starts once" {
  for stage in [batch.Stage.open, :frozen, drawn(1, 0), marked(1, false)] {
    expect broken_by(state_at(stage), "mia", state => put_rescue(edit state)) == needs_rejection
  }

  var before = state_at(marked(1, true))
  expect broken_by(before, "mia", state => put_rescue(edit state)) == ""
  expect broken_by(before, "mia", state => put_rescue(edit state, :abandoned)) == needs_rejection
  expect broken_by(before, "mia", state => put_rescue(edit state, supplier: "zenith"))
    == needs_rejection
  put_rescue(edit before)
  expect broken_by(before, "mia", state => state.rescues.remove("b")) == needs_rejection
}

test "only a manager starts a rescue" {
  expect broken_by(state_at(marked(1, true)), each("ivy", "acme"), state => put_rescue(edit state))
    == "only a manager starts or ends a rescue"
}

test "a rescue starts with just the marks that carry over" {
  rule = "a rescue starts with just the marks that carry over"
  var before = state_knowing(:no_original)
  expect broken_by(before, "mia", state => start_rescue(edit state, :no_original)) == ""
  expect broken_by(before, "mia", state => start_rescue(edit state, :correct)) == rule
  expect broken_by(before, "mia", state => put_rescue(edit state)) == rule
  expect broken_by(before, "mia", state => state.rescue_marks.put(("b", 1), :carried(:no_original)))
    == rule

  before.known_errors.remove(("acme", "b-1"))
  expect broken_by(before, "mia", state => put_rescue(edit state)) == ""
  expect broken_by(before, "mia", state => start_rescue(edit state, :no_original)) == rule
}

test "no rescue starts against a known error" {
  (amount, rule) = each(("6", ""), ("7", "no rescue starts against a known error"))
  var before = state_knowing(:corrected(["6"]))
  before.rows.put(("c", 1), Row { ..typed, values: ["8"] })
  later = Mark { finding: :corrected([amount]), inspector: "ivy", marked_at: Moment.epoch() }
  before.marks.put(("c", 1), later)
  before.known_errors.put(("acme", "b-1"), [sampled("b"), sampled("c")])
  expect broken_by(before, "mia", state => start_rescue(edit state, :wrong)) == rule
}

// A State whose one row was rejected by Ivy, who corrected it to 6, and whose rescue has begun.
fn state_rescuing() -> State {
  var state = state_knowing(:corrected(["6"]))
  start_rescue(edit state, :wrong)
  state
}

fn put_rescue_mark(edit state: State, finding: Finding, number: Int = 1, inspector: Str = "ivy") {
  made = Mark { finding, inspector, marked_at: Moment.epoch() }
  state.rescue_marks.put(("b", number), :made(made))
}

const needs_checking = "a rescue's rows are marked until it ends, in the marker's name"

test "a rescue's mark names whoever made it, and only they or a manager can change it" {
  var before = state_rescuing()
  if each(false, true) { put_rescue_mark(edit before, :no_original) }
  (user, named, rule) = each(
    ("ivy", "ivy", ""),
    ("mia", "mia", ""),
    ("mia", "ivy", needs_checking),
    ("ian", "ian", "only its inspector or a manager changes a mark"),
    ("acme", "acme", "a supplier never marks a row"),
  )
  expect broken_by(before, user, state => put_rescue_mark(edit state, :correct, inspector: named))
    == rule
}

test "a rescue's marks are on its rows, are made while it's checking, and aren't removed" {
  var before = state_rescuing()
  expect broken_by(before, "ivy", state => put_rescue_mark(edit state, :correct, number: 2))
    == needs_checking
  expect broken_by(before, "ivy", state => state.rescue_marks.remove(("b", 1))) == needs_checking

  put_rescue(edit before, each(Phase.imported, Phase.abandoned))
  for unmarkable in [before, state_knowing(:no_original)] {
    expect broken_by(unmarkable, "ivy", state => put_rescue_mark(edit state, :correct))
      == needs_checking
  }
}

const rescued = MarkKey { row: ("b", 1), source: :rescue }

test "a rescue is ended by a manager, once" {
  var before = state_rescuing()
  expect broken_by(before, "mia", state => put_rescue(edit state, :abandoned)) == ""
  expect broken_by(before, "ivy", state => put_rescue(edit state, :abandoned))
    == "only a manager starts or ends a rescue"
  put_rescue(edit before, :abandoned)
  expect broken_by(before, "mia", state => put_rescue(edit state)) == needs_rejection
}

test "an abandoned rescue adds to the known errors just with a mark that was made during it" {
  (finding, keys, rule) = each<(Finding?, List<MarkKey>, Str)>(
    (some(:no_original), [sampled("b"), rescued], ""),
    (some(:corrected(["7"])), [sampled("b"), rescued], ""),
    (some(:corrected(["7"])), [sampled("b")], "each verdict and rescue leaves its known errors"),
    (some(:corrected(["7"])), [rescued], needs_error),
    (some(:correct), [sampled("b"), rescued], ""),
    (some(:correct), [sampled("b")], "each verdict and rescue leaves its known errors"),
    (none, [sampled("b"), rescued], needs_error),
  )
  var before = state_rescuing()
  if finding is some(found) { put_rescue_mark(edit before, found) }
  expect broken_by(before, "mia", state => {
    put_rescue(edit state, :abandoned)
    state.known_errors.put(("acme", "b-1"), keys)
  }) == rule
}

test "no known error refuses a row as an abandoned rescue marked it" {
  (keys, rule) = each<(List<MarkKey>, Str)>(
    ([sampled("b"), rescued], ""),
    ([rescued, sampled("b")], "no known error refuses a row as an abandoned rescue marked it"),
  )
  var before = state_rescuing()
  put_rescue_mark(edit before, each(Finding.correct, Finding.corrected(["7"])))
  before.known_errors.put(("acme", "b-1"), keys)
  expect broken_by(before, "mia", state => put_rescue(edit state, :abandoned)) == rule
}

test "a rescue only frees references and leaves known errors as it ends" {
  var before = state_rescuing()
  put_rescue_mark(edit before, :no_original)
  if each(false, true) { put_rescue(edit before, :abandoned) }
  expect broken_by(before, "mia", state => state.originals.remove(("acme", "b-1")))
    == "originals only change hands while a batch is open, or by its verdict or its rescue"
  expect broken_by(before, "mia", state => state.known_errors.put(("acme", "b-1"), [
    sampled("b"),
    rescued,
  ])) == needs_error
}

fn import_rescued(edit state: State, values: List<Value> = []) {
  state.main_table.put(("b", 1), ImportedRow {
    position: 1,
    supplier: "acme",
    row: Row { ..typed, values },
  })
}

test "a rescue's rows join the main table as it's imported, all at once and each with a mark" {
  only_rescued = "the main table only gains accepted or rescued rows, with their corrections"
  all_rescued = "all of an accepted or rescued batch joins the main table"
  (phase, outcome, values, rule) = each<(Phase, Outcome?, List<Value>?, Str)>(
    (:imported, some(:wrong), some([]), ""),
    (:imported, some(:no_original), none, ""),
    (:imported, some(:wrong), none, all_rescued),
    (:imported, none, none, all_rescued),
    (:imported, none, some([]), only_rescued),
    (:imported, some(:no_original), some([]), only_rescued),
    (:imported, some(:wrong), some(["5"]), only_rescued),
    (:checking, some(:wrong), some([]), only_rescued),
    (:abandoned, some(:wrong), some([]), only_rescued),
  )
  var before = state_at(marked(1, true))
  put_rescue(edit before)
  if outcome is some(carried) { start_rescue(edit before, carried) }
  expect broken_by(before, "mia", state => {
    put_rescue(edit state, phase)
    if values is some(stored) { import_rescued(edit state, stored) }
  }) == rule
}
