// The stored data, and the rules that every change to it has to pass.
part consistency, known_error_proofs, known_errors

import error
import server/saved_state { Tx }
import server/store
import ./batch { Batch }
import ./draw { Draw }
import ./inspection { Marks, Verdict }
import ./mark { Finding, Mark, Outcome }
import ./objection { ListedMark, Objection }
import ./plan { Tolerance }
import ./record { Record }
import ./rescue { Phase, Rescue, RescueMark }
import ./role { Role }
import ./row { Name, Row }

// A row is found by its batch's id and its number.
pub type RowKey = (Text, Int)

// A row can have a mark in its sample, and another that was made in its batch's rescue.
pub type Source = sample | rescue
pub data MarkKey { row: RowKey, source: Source }

// Before there were rescues, a row's key was enough.
pub MarkKey is store.Row {
  version = 2
  fn upgrade(take old: RowKey) -> MarkKey { MarkKey { row: old, source: :sample } }
}

// How a batch's inspection or its rescue can end. `imports` is whether its rows join the main
// table.
pub table Ending | source: Source | imports: Bool {
  accepted       | :sample        | true
  rejected       | :sample        | false
  imported       | :rescue        | true
  abandoned      | :rescue        | false
}

pub table Ending.of_verdict(verdict: Verdict) -> Ending {
  :accepted => :accepted
  :rejected => :rejected
}

pub table Ending.of_phase(phase: Phase) -> Ending? {
  :checking  => none
  :imported  => :imported
  :abandoned => :abandoned
}

// An original is named by a supplier's id and their reference to it.
pub type Original = (Text, Text)

// Batches are listed by supplier and by the name of their status. For either, "" stands for any.
// `undecided` has those with no verdict yet, by supplier.
pub data BatchIndexes { listed: store.Index<(Text, Text)>, undecided: store.Index<Text> }

pub BatchIndexes is store.Indexes<Text, Batch> {
  fn add_keys(edit self, _id: Text, batch: Batch) {
    status = batch.status().name
    @listed.add((batch.supplier, status))
    @listed.add((batch.supplier, ""))
    @listed.add(("", status))
    @listed.add(("", ""))
    if not batch.is_decided() { @undecided.add(batch.supplier) }
  }
}

// Totals the bytes in each batch, by its id. An index is rebuilt at each start, so unlike a saved
// count, it covers the rows that were stored before there was a quota.
pub data RowIndexes { bytes: store.Index<Text> }

pub RowIndexes is store.Indexes<RowKey, Row> {
  fn add_keys(edit self, key: RowKey, typed: Row) { @bytes.add_amount(key.0, typed.bytes()) }
}

pub type Rows = store.Table<RowKey, Row, store.InMemory, RowIndexes>

// Positions count from 1, in the order that rows joined the main table. A rescued row is stored
// with no values, since all of a batch's corrections could be too large for one change to save. So
// read a row through `State.table_row`.
pub data ImportedRow { position: Int, supplier: Text, row: Row }
pub data ImportedIndexes { position: store.Index<Int>, original: store.Index<(Text, Text)> }

pub ImportedIndexes is store.Indexes<RowKey, ImportedRow> {
  fn add_keys(edit self, _key: RowKey, imported: ImportedRow) {
    @position.add_unique(imported.position)
    @original.add_unique((imported.supplier, imported.row.reference))
  }
}

// Rescues are listed by supplier and by the name of their phase. "" stands for any supplier.
pub data RescueIndexes { listed: store.Index<(Text, Text)> }

pub RescueIndexes is store.Indexes<Text, Rescue> {
  fn add_keys(edit self, _id: Text, found: Rescue) {
    @listed.add((found.supplier, found.phase.name))
    @listed.add(("", found.phase.name))
  }
}

// The rows that each rescue has found to be errors, by its batch's id.
pub data RescueMarkIndexes { errors: store.Index<Text> }

pub RescueMarkIndexes is store.Indexes<RowKey, RescueMark> {
  fn add_keys(edit self, key: RowKey, checked: RescueMark) {
    if checked.outcome() is not :correct { @errors.add(key.0) }
  }
}

pub type RescueMarks = store.Table<RowKey, RescueMark, store.InMemory, RescueMarkIndexes>

pub type State {
  pub columns: List<Name> = [],
  pub tolerance: Tolerance? = none,
  pub batches: store.Table<Text, Batch, store.InMemory, BatchIndexes> = store.Table(),
  pub rows: Rows = store.Table(),

  // A batch's Inspection has only whether each row is wrong, so that it stays small.
  pub marks: store.Table<RowKey, Mark> = store.Table(),

  // The batch that has each original, by supplier and reference. Without this, a supplier could pad
  // a batch with copies of one good row, or get a second draw by sending the same rows again.
  pub originals: store.Table<(Text, Text), Text> = store.Table(),

  // The marks that each original's known errors come from, or are overruled by, oldest first. Those
  // marks and their rows never change, and copies of a batch's corrections could be too large to
  // save in one change.
  pub known_errors: store.Table<(Text, Text), List<MarkKey>> = store.Table(),
  pub records: store.Table<Text, Record> = store.Table(),  // by supplier
  pub main_table: store.Table<RowKey, ImportedRow, store.InMemory, ImportedIndexes> = store.Table(),

  // A rescue has its batch's id.
  pub rescues: store.Table<Text, Rescue, store.InMemory, RescueIndexes> = store.Table(),
  pub rescue_marks: RescueMarks = store.Table(),
}

pub State is store.Tables

pub fn State.record_of(self, supplier_id: Str) -> Record {
  @records.get(supplier_id) else Record {}
}

fn State.row_count(self, id: Str) -> Int { @batches.read(id, found => Int(found.row_count)) else 0 }

fn State.is_frozen(self, id: Str) -> Bool {
  @batches.read(id, found => found.stage is not :open) else false
}

fn State.is_decided(self, id: Str) -> Bool {
  @batches.read(id, found => found.is_decided()) else false
}

fn State.counts_as_wrong(self, key: RowKey) -> Bool? {
  found = try @batches.get(key.0)
  if found.stage is :drawn(inspection) { inspection.is_wrong(key.1) } else { none }
}

pub fn State.phase_of(self, id: Str) -> Phase? { @rescues.read(id, found => found.phase) }

pub fn State.is_checking(self, id: Str) -> Bool { @phase_of(id) is some(:checking) }

pub fn State.is_rejected(self, id: Str, supplier_id: Str) -> Bool {
  @batches.read(id, found => found.status() is :rejected and found.supplier == supplier_id)
    else false
}

fn starts_rescue(before: State, after: State, id: Str) -> Bool {
  not before.rescues.has(id) and after.rescues.has(id)
}

// Unlike `rescue_mark`, this doesn't copy the corrections.
pub fn State.rescue_outcome(self, key: RowKey) -> Outcome? {
  @rescue_marks.read(key, checked => checked.outcome())
}

// Returns the mark that the row has in its batch's rescue, whether it was carried or made there.
pub fn State.rescue_mark(self, key: RowKey) -> Mark? {
  match try @rescue_marks.get(key) {
    :carried(_) => @marks.get(key) else panic("a mark is never removed")
    :made(made) => made
  }
}

// Returns the row with its rescue's corrections, or none if it's unmarked or has no original.
pub fn State.rescued_row(self, key: RowKey) -> Row? {
  typed = try @rows.get(key)
  (try @rescue_mark(key)).finding.applied_to(typed)
}

// The same, but none if its mark was only carried.
pub fn State.rechecked_row(self, key: RowKey) -> Row? {
  :made(made) = try @rescue_marks.get(key) else return none
  made.finding.applied_to(try @rows.get(key))
}

// The row has to be there.
pub fn State.reference_of(self, key: RowKey) -> Name {
  @rows.read(key, typed => copy typed.reference) else panic("only a stored row is asked for")
}

pub fn State.original_of(self, key: RowKey) -> Original? {
  supplier_id = try @batches.read(key.0, found => copy found.supplier)
  @rows.read(key, typed => (supplier_id, copy typed.reference))
}

// Returns whether `later` drops none of the counts in `earlier`, and has a saved mark for each one
// that it adds or changes.
fn State.has_marks_for(self, id: Str, earlier: Marks, later: Marks) -> Bool {
  earlier.all((number, _) => later.has(number)) and later.all((number, is_wrong) => {
    earlier.get(number) == some(is_wrong)
      or (@marks.get((id, number)) is some(made) and made.finding.is_error() == is_wrong)
  })
}

// Returns whether the batch is accepted, or its rescue is imported. This is asked for each imported
// row, so it doesn't copy the batch as `get` would.
pub fn State.belongs_in_table(self, id: Str) -> Bool {
  @batches.read(id, found => found.status()) == some(:accepted) or @phase_of(id) is some(:imported)
}

// Returns whether the main table has this row as it should, if its batch belongs there.
pub fn State.is_imported(self, key: RowKey) -> Bool {
  typed = @rows.get(key) else return false
  if @rescues.has(key.0) {
    outcome = @rescue_outcome(key) else return false
    stored = @main_table.get(key) else return outcome is :no_original
    return outcome is not :no_original and stored.row == Row { ..typed, values: [] }
  }

  finding = @marks.get(key)?.finding else :correct
  imported = @main_table.get(key) else return finding is :no_original
  match finding {
    :correct => imported.row == typed
    :corrected(values) => imported.row == Row { ..typed, values }
    :no_original => false
  }
}

// Returns a row of the main table, with its values.
pub fn State.table_row(self, key: RowKey, imported: ImportedRow) -> Row {
  if not @rescues.has(key.0) { return imported.row }
  @rescued_row(key) else panic("a row with no original isn't imported")
}

// Returns whether each of the batch's rows is in the main table, if it should be.
fn State.is_whole(self, id: Str) -> Bool {
  not @belongs_in_table(id) or @rows.keys_in(:under(id)).all(key => @is_imported(key))
}

// Returns how the batch's inspection or its rescue ended, if it has.
pub fn State.ending_of(self, id: Str, source: Source) -> Ending? {
  match source {
    :sample => Ending.of_verdict(try (try @batches.read(id, found => found.verdict())))
    :rescue => Ending.of_phase(try @phase_of(id))
  }
}

// Returns the rows that are marked in the batch's inspection or in its rescue.
pub fn State.marked_rows(self, id: Str, source: Source) -> List<RowKey> {
  match source {
    :sample => @marks.keys_in(:under(id))
    :rescue => @rescue_marks.keys_in(:under(id))
  }
}

// Returns whether each mark that the end of the batch's inspection or its rescue should list is
// listed. `before` is from before that end.
pub fn State.lists_marks_of(self, before: State, id: Str, source: Source) -> Bool {
  @ending_of(id, source) is none or @marked_rows(id, source).all(row => {
    key = MarkKey { row, source }
    effect = @effect_at(key) else return true
    original = @original_of(row) else return true
    @listed_marks(original).has(key) or not before.would_list(effect, original)
  })
}

// Returns whether each row that was marked during the rescue passes the known errors, as marked.
pub fn State.honors_rescue(self, supplier_id: Str, id: Str) -> Bool {
  claim if @has_cleared_rows(supplier_id, id) { result }

  for key in @rescue_marks.keys_in(:under(id)) {
    if @objection_to(supplier_id, @rechecked_row(key) else continue) is not none { return false }
  }

  true
}

// What a supplier's batches that have no verdict yet may hold between them.
const quota_rows = 200_000
const quota_bytes = 50_000_000

pub fn State.is_within_quota(self, supplier_id: Str) -> Bool {
  ids = @batches.all_with_key(it => it.undecided, supplier_id).keys()
  ids.sum(id => @rows.count_under(id)) <= quota_rows
    and ids.sum(id => @rows.sum_by(it => it.bytes, id)) <= quota_bytes
}

// Returns whether these samples and limits are ones that the batch should get, if it's drawn now.
fn State.calls_for(self, drawn: Draw, batch: Batch) -> Bool {
  tolerance = @tolerance else return false
  drawn.plan == plan.for_batch(batch.row_count, tolerance, @record_of(batch.supplier).strictness())
    and drawn.first.all(number => 1 <= number <= batch.row_count)
    and drawn.second.all(number => 1 <= number <= batch.row_count)
}

// Each `all_changes` unpacks every changed row, so the rules that only need their keys share one.
fn changed_keys(rows: Rows, before: Rows) -> List<RowKey> {
  var keys = List<RowKey>()
  _ = rows.all_changes(before, (key, _, _) => {
    keys.push(key)
    true
  })

  keys
}

pub const database = saved_state.Database<State>.new()

pub State is saved_state.Stored {
  keeps_members = true

  fn rules(before: State, after: State, edit tx: Tx) {
    // A new table won't compile until it's listed here.
    State {
      columns,
      tolerance,
      batches,
      rows,
      marks,
      originals,
      known_errors,
      records,
      main_table,
      rescues,
      rescue_marks,
    } = after

    // Rows are stored without their columns' names.
    same_columns = columns == before.columns or before.batches.size() == 0
    tx.guard_rule("the columns don't change once there's a batch", same_columns)

    same_settings = columns == before.columns and tolerance == before.tolerance
    tx.guard_rule(
      "only a manager changes the settings",
      same_settings or tx.role >= Role.manager.rank,
    )

    is_own = batches.all_changes(before.batches, (_, earlier, later) => {
      [earlier, later].all(
        version => version?.stage != some(:open) or version?.supplier == some(tx.user_id)
      )
    })

    tx.guard_rule("only its supplier changes an open batch", is_own)

    in_order =
      batches.all_changes(before.batches, (_, earlier, later) => batch.may_become(earlier, later))
    kept_in_order = tx.keeps_rule("a batch only moves forward", in_order)
    proved require kept_in_order

    rows_are_frozen = rows.all_changes(before.rows, ((id, _), _, _) => not before.is_frozen(id))
    kept_rows_are_frozen = tx.keeps_rule("a frozen batch's rows never change", rows_are_frozen)
    proved require kept_rows_are_frozen

    changed_rows = changed_keys(rows, before.rows)
    is_numbered = changed_rows.all(key => rows.has(key) == (1 <= key.1 <= after.row_count(key.0)))
      and batches.all_changes(
        before.batches,
        (id, _, _) => rows.count_under(id) == after.row_count(id),
      )
    tx.guard_rule("a batch's rows are numbered from 1 to its row count", is_numbered)

    // The rows of a batch that's withdrawn are covered by `is_own`.
    are_own = changed_rows.all(
      ((id, _)) => batches.read(id, found => found.supplier == tx.user_id) else true
    )
    tx.guard_rule("only its supplier changes a batch's rows", are_own)

    // A supplier who's already over can still freeze, withdraw and be inspected.
    fits = changed_rows.all(((id, _)) => not batches.has(id)) or after.is_within_quota(tx.user_id)
    tx.guard_rule("no delivery leaves its supplier over their quota", fits)

    same_draw =
      batches.all_changes(before.batches, (_, earlier, later) => batch.keeps_draw(earlier, later))
    kept_same_draw = tx.keeps_rule("the samples and their limits never change", same_draw)
    proved require kept_same_draw

    is_planned = batches.all_changes(before.batches, (_, earlier, later) => {
      changed = later else return true
      :drawn(inspection) = changed.stage else return true
      earlier?.stage is some(:drawn(_)) or before.calls_for(inspection.draw, changed)
    })

    kept_is_planned =
      tx.keeps_rule("a draw fits the batch, the tolerance and the supplier's record", is_planned)
    proved require kept_is_planned

    is_final = batches.all_changes(
      before.batches,
      (_, earlier, later) => batch.keeps_verdict(earlier, later),
    ) and marks.all_changes(before.marks, ((id, _), _, _) => not before.is_decided(id))
    kept_is_final = tx.keeps_rule("a verdict is final, and so are the marks behind it", is_final)
    proved require kept_is_final

    is_counted = marks.all_changes(before.marks, (key, _, later) => {
      later is some(made) and after.counts_as_wrong(key) == some(made.finding.is_error())
    })

    kept_is_counted = tx.keeps_rule("a mark is counted as it was made", is_counted)
    proved require kept_is_counted

    is_marked = batches.all_changes(before.batches, (id, earlier, later) => {
      some(:drawn(now)) = later?.stage else return true
      if earlier?.stage is some(:drawn(was)) {
        after.has_marks_for(id, was.first_marks, now.first_marks)
          and after.has_marks_for(id, was.second_marks, now.second_marks)
      } else {
        now.first_marks.size == 0 and now.second_marks.size == 0
      }
    })

    kept_is_marked = tx.keeps_rule("the counts only change with a saved mark", is_marked)
    proved require kept_is_marked

    is_signed =
      marks.all_changes(before.marks, (_, _, later) => later?.inspector == some(tx.user_id))
    kept_is_signed = tx.keeps_rule("a mark names whoever made it", is_signed)
    proved require kept_is_signed

    by_staff = marks.all_changes(before.marks, (_, _, _) => tx.role >= Role.inspector.rank)
      and rescue_marks.all_changes(before.rescue_marks, (_, _, _) => tx.role >= Role.inspector.rank)
    tx.guard_rule("a supplier never marks a row", by_staff)

    is_own_mark = marks.all_old_rows(before.marks, earlier => {
      earlier.inspector == tx.user_id or tx.role >= Role.manager.rank
    })

    is_own_rescue_mark = rescue_marks.all_changes(before.rescue_marks, (key, _, _) => {
      earlier = before.rescue_mark(key) else return true
      earlier.inspector == tx.user_id or tx.role >= Role.manager.rank
    })

    tx.guard_rule(
      "only its inspector or a manager changes a mark",
      is_own_mark and is_own_rescue_mark,
    )

    only_accepted = main_table.all_changes(before.main_table, (key, earlier, _) => {
      earlier is none and after.belongs_in_table(key.0) and after.is_imported(key)
    })

    kept_only_accepted = tx.keeps_rule(
      "the main table only gains accepted or rescued rows, with their corrections",
      only_accepted,
    )
    proved require kept_only_accepted

    is_credited = main_table.all_changes(before.main_table, ((id, _), _, later) => {
      later?.supplier == batches.read(id, found => found.supplier)
    })

    kept_is_credited = tx.keeps_rule("an imported row names its batch's supplier", is_credited)
    proved require kept_is_credited

    is_whole = batches.all_changes(before.batches, (id, _, _) => after.is_whole(id))
      and rescues.all_changes(
        before.rescues,
        (id, _, later) => later?.phase != some(:imported) or after.is_whole(id),
      )
    tx.guard_rule("all of an accepted or rescued batch joins the main table", is_whole)

    is_recorded = batches.all_changes(before.batches, (_, _, later) => {
      changed = later else return true
      verdict = changed.recorded_verdict() else return true
      after.record_of(changed.supplier) == before.record_of(changed.supplier).after(verdict)
    })

    kept_is_recorded = tx.keeps_rule(
      "each rejection and large acceptance goes on its supplier's record",
      is_recorded,
    )
    proved require kept_is_recorded

    is_earned = records.all_changes(before.records, (supplier_id, _, _) => {
      new_verdicts = batches.total_change(before.batches, found => {
        if found.supplier == supplier_id and found.recorded_verdict() is not none { 1 } else { 0 }
      })

      new_verdicts == 1
    })

    kept_is_earned =
      tx.keeps_rule("a supplier's record only changes by one such verdict of theirs", is_earned)
    proved require kept_is_earned

    is_heeded = rows.all_changes(before.rows, ((id, _), _, later) => {
      saved = later else return true
      batches.read(id, found => before.objection_to(found.supplier, saved)) is some(none)
    })

    kept_is_heeded = tx.keeps_rule("no row is taken in against a known error", is_heeded)
    proved require kept_is_heeded

    // Rows that were stored before this rule keep their references.
    are_visible = rows.all_changes(before.rows, (_, _, later) => {
      row.is_visible((later else return true).reference)
    })

    kept_are_visible =
      tx.keeps_rule("no row is taken in with an invisible character in its reference", are_visible)
    proved require kept_are_visible

    are_left = batches.all_changes(
      before.batches,
      (id, _, _) => after.lists_marks_of(before, id, :sample),
    )
      and rescues.all_changes(
        before.rescues,
        (id, _, _) => after.lists_marks_of(before, id, :rescue),
      )
    kept_are_left = tx.keeps_rule("each verdict and rescue leaves its known errors", are_left)
    proved require kept_are_left

    are_found = known_errors.all_changes(before.known_errors, (original, _, later) => {
      keys = later else return true
      key = keys.last() else return false
      keys == before.listed_marks(original) + [key]
        and before.ending_of(key.row.0, key.source) is none
        and after.effect_at(key) is not none
        and after.original_of(key.row) == some(original)
    })

    tx.guard_rule(
      "known errors are only added to, by the verdict or rescue that leaves them",
      are_found,
    )

    are_waived = known_errors.all_changes(
      before.known_errors,
      (_, _, later) => later is not none or tx.role >= Role.manager.rank,
    )
    tx.guard_rule("only a manager removes known errors", are_waived)

    is_rescuable = rescues.all_changes(before.rescues, (id, earlier, later) => {
      changed = later else return false
      rescue.may_become(earlier?.phase, changed.phase) and match earlier {
        none => before.is_rejected(id, changed.supplier)
        some(started) => started.supplier == changed.supplier
      }
    })

    kept_is_rescuable =
      tx.keeps_rule("a rescue is of a rejected batch, and starts and ends once", is_rescuable)
    proved require kept_is_rescuable

    by_manager = rescues.all_changes(before.rescues, (_, _, _) => tx.role >= Role.manager.rank)
    tx.guard_rule("only a manager starts or ends a rescue", by_manager)

    all_carried = rescues.all_changes(before.rescues, (id, earlier, _) => {
      earlier is not none or marks.keys_in(:under(id)).all(key => {
        outcome = before.carried_outcome(key) else return true
        after.rescue_outcome(key) == some(outcome)
      })
    })

    only_carried = rescue_marks.all_changes(before.rescue_marks, (key, _, later) => {
      some(:carried(outcome)) = later else return true
      starts_rescue(before, after, key.0) and before.carried_outcome(key) == some(outcome)
    })

    is_carried = all_carried and only_carried
    kept_is_carried =
      tx.keeps_rule("a rescue starts with just the marks that carry over", is_carried)
    proved require kept_is_carried

    is_checking = rescue_marks.all_changes(before.rescue_marks, (key, _, later) => {
      :made(made) = (later else return false) else return true
      before.is_checking(key.0)
        and after.is_checking(key.0)
        and rows.has(key)
        and made.inspector == tx.user_id
    })

    kept_is_checking =
      tx.keeps_rule("a rescue's rows are marked until it ends, in the marker's name", is_checking)
    proved require kept_is_checking

    is_clear = rescues.all_changes(before.rescues, (id, earlier, later) => {
      started = later else return true
      earlier is not none or rows.keys_in(:under(id)).all(key => {
        before.objection_to(started.supplier, before.carried_row(key) else return true) is none
      })
    })

    kept_is_clear = tx.keeps_rule("no rescue starts against a known error", is_clear)
    proved require kept_is_clear

    are_honored = rescues.all_changes(before.rescues, (id, _, later) => {
      ended = later else return true
      ended.phase is not :abandoned or after.honors_rescue(ended.supplier, id)
    })

    tx.guard_rule("no known error refuses a row as an abandoned rescue marked it", are_honored)

    // consistency.stet says just which originals are listed. To check that here would take reading
    // all of a batch's rows again.
    is_timely = originals.all_changes(before.originals, (_, earlier, later) => {
      if later is some(id) and not starts_rescue(before, after, id) {
        if after.is_frozen(id) or not batches.has(id) { return false }
      }

      holder = earlier else return true
      not before.is_frozen(holder)
        or (after.is_decided(holder) and not before.is_decided(holder))
        or (before.is_checking(holder) and not after.is_checking(holder))
    })

    tx.guard_rule(
      "originals only change hands while a batch is open, or by its verdict or its rescue",
      is_timely,
    )

    // A request may break this rule. It has a message, so the reply is 409 and not 500.
    waiting = batches.count_by(it => it.listed, (tx.user_id, "open"))
      + batches.count_by(it => it.listed, (tx.user_id, "frozen"))
    tx.guard_rule(
      "a supplier has at most 200 batches waiting",
      waiting <= 200,
      message: "You have too many batches waiting for inspection.",
    )

    if not tx.skips_proof {
      proved require if before.is_consistent() { are_found }
      proved require if before.is_consistent() { are_honored }
      proved require if before.is_consistent() { after.rows_match_counts() }
      proved require if before.is_consistent() { after.rows_fill_columns() }
      proved require if before.is_consistent() { after.marks_match_counts() }
      proved require if before.is_consistent() { after.main_table_is_exact() }
      proved require if before.is_consistent() { after.originals_cover_rows() }
      proved require if before.is_consistent() { after.originals_have_rows() }
      proved require if before.is_consistent() { after.references_differ() }
      proved require if before.is_consistent() { after.rescues_are_of_rejections() }
      proved require if before.is_consistent() { after.rescue_marks_have_rescues() }

      // The lines above say which part a route breaks. This one covers a part that's added later.
      proved require if before.is_consistent() { after.is_consistent() }
    }
  }
}
