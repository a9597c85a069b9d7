// The stored data, and how it's read. Every change to it has to pass `State.rules`, which has a
// file in rules/ for each subject.
part consistency, known_error_proofs, known_errors
part rules/batch_rules, rules/draw_rules, rules/known_error_rules, rules/main_table_rules
part rules/mark_rules, rules/original_rules, rules/quota_rules, rules/record_rules
part rules/rescue_rules, rules/settings_rules

import error
import server/saved_state { Tx }
import server/store
import ./batch { Batch }
import ./draw { Draw }
import ./inspection { Marks, Verdict }
import ./mark { Finding, Mark, Outcome }
import ./objection { ListedMark, Objection }
import ./plan { Tolerance }
import ./record { Record }
import ./rescue { Phase, Rescue, RescueMark }
import ./role { Role }
import ./row { Name, Row }

// A row is found by its batch's id and its number.
pub type RowKey = (Text, Int)

// A row can have a mark in its sample, and another that was made in its batch's rescue.
pub type Source = sample | rescue
pub data MarkKey { row: RowKey, source: Source }

// Before there were rescues, a row's key was enough.
pub MarkKey is store.Row {
  version = 2
  fn upgrade(take old: RowKey) -> MarkKey { MarkKey { row: old, source: :sample } }
}

// How a batch's inspection or its rescue can end. `imports` is whether its rows join the main
// table.
pub table Ending | source: Source | imports: Bool {
  accepted       | :sample        | true
  rejected       | :sample        | false
  imported       | :rescue        | true
  abandoned      | :rescue        | false
}

pub table Ending.of_verdict(verdict: Verdict) -> Ending {
  :accepted => :accepted
  :rejected => :rejected
}

pub table Ending.of_phase(phase: Phase) -> Ending? {
  :checking  => none
  :imported  => :imported
  :abandoned => :abandoned
}

// An original is named by a supplier's id and their reference to it.
pub type Original = (Text, Text)

// Batches are listed by supplier and by the name of their status. For either, "" stands for any.
// `undecided` has those with no verdict yet, by supplier.
pub data BatchIndexes { listed: store.Index<(Text, Text)>, undecided: store.Index<Text> }

pub BatchIndexes is store.Indexes<Text, Batch> {
  fn add_keys(edit self, _id: Text, batch: Batch) {
    status = batch.status().name
    @listed.add((batch.supplier, status))
    @listed.add((batch.supplier, ""))
    @listed.add(("", status))
    @listed.add(("", ""))
    if not batch.is_decided() { @undecided.add(batch.supplier) }
  }
}

// Totals the bytes in each batch, by its id. An index is rebuilt at each start, so unlike a saved
// count, it covers the rows that were stored before there was a quota.
pub data RowIndexes { bytes: store.Index<Text> }

pub RowIndexes is store.Indexes<RowKey, Row> {
  fn add_keys(edit self, key: RowKey, typed: Row) { @bytes.add_amount(key.0, typed.bytes()) }
}

pub type Rows = store.Table<RowKey, Row, store.InMemory, RowIndexes>

// Positions count from 1, in the order that rows joined the main table. A rescued row is stored
// with no values, since all of a batch's corrections could be too large for one change to save. So
// read a row through `State.table_row`.
pub data ImportedRow { position: Int, supplier: Text, row: Row }
pub data ImportedIndexes { position: store.Index<Int>, original: store.Index<(Text, Text)> }

pub ImportedIndexes is store.Indexes<RowKey, ImportedRow> {
  fn add_keys(edit self, _key: RowKey, imported: ImportedRow) {
    @position.add_unique(imported.position)
    @original.add_unique((imported.supplier, imported.row.reference))
  }
}

// Rescues are listed by supplier and by the name of their phase. "" stands for any supplier.
pub data RescueIndexes { listed: store.Index<(Text, Text)> }

pub RescueIndexes is store.Indexes<Text, Rescue> {
  fn add_keys(edit self, _id: Text, found: Rescue) {
    @listed.add((found.supplier, found.phase.name))
    @listed.add(("", found.phase.name))
  }
}

// The rows that each rescue has found to be errors, by its batch's id.
pub data RescueMarkIndexes { errors: store.Index<Text> }

pub RescueMarkIndexes is store.Indexes<RowKey, RescueMark> {
  fn add_keys(edit self, key: RowKey, checked: RescueMark) {
    if checked.outcome() is not :correct { @errors.add(key.0) }
  }
}

pub type RescueMarks = store.Table<RowKey, RescueMark, store.InMemory, RescueMarkIndexes>

pub type State {
  pub columns: List<Name> = [],
  pub tolerance: Tolerance? = none,
  pub batches: store.Table<Text, Batch, store.InMemory, BatchIndexes> = store.Table(),
  pub rows: Rows = store.Table(),

  // A batch's Inspection has only whether each row is wrong, so that it stays small.
  pub marks: store.Table<RowKey, Mark> = store.Table(),

  // The batch that has each original, by supplier and reference. Without this, a supplier could pad
  // a batch with copies of one good row, or get a second draw by sending the same rows again.
  pub originals: store.Table<(Text, Text), Text> = store.Table(),

  // The marks that each original's known errors come from, or are overruled by, oldest first. Those
  // marks and their rows never change, and copies of a batch's corrections could be too large to
  // save in one change.
  pub known_errors: store.Table<(Text, Text), List<MarkKey>> = store.Table(),
  pub records: store.Table<Text, Record> = store.Table(),  // by supplier
  pub main_table: store.Table<RowKey, ImportedRow, store.InMemory, ImportedIndexes> = store.Table(),

  // A rescue has its batch's id.
  pub rescues: store.Table<Text, Rescue, store.InMemory, RescueIndexes> = store.Table(),
  pub rescue_marks: RescueMarks = store.Table(),
}

pub State is store.Tables

pub fn State.record_of(self, supplier_id: Str) -> Record {
  @records.get(supplier_id) else Record {}
}

fn State.is_frozen(self, id: Str) -> Bool {
  @batches.read(id, found => found.stage is not :open) else false
}

fn State.is_decided(self, id: Str) -> Bool {
  @batches.read(id, found => found.is_decided()) else false
}

fn State.counts_as_wrong(self, key: RowKey) -> Bool? {
  found = try @batches.get(key.0)
  if found.stage is :drawn(inspection) { inspection.is_wrong(key.1) } else { none }
}

pub fn State.phase_of(self, id: Str) -> Phase? { @rescues.read(id, found => found.phase) }

pub fn State.is_checking(self, id: Str) -> Bool { @phase_of(id) is some(:checking) }

pub fn State.is_rejected(self, id: Str, supplier_id: Str) -> Bool {
  @batches.read(id, found => found.status() is :rejected and found.supplier == supplier_id)
    else false
}

// Unlike `rescue_mark`, this doesn't copy the corrections.
pub fn State.rescue_outcome(self, key: RowKey) -> Outcome? {
  @rescue_marks.read(key, checked => checked.outcome())
}

// Returns the mark that the row has in its batch's rescue, whether it was carried or made there.
pub fn State.rescue_mark(self, key: RowKey) -> Mark? {
  match try @rescue_marks.get(key) {
    :carried(_) => @marks.get(key) else panic("a mark is never removed")
    :made(made) => made
  }
}

// Returns the row with its rescue's corrections, or none if it's unmarked or has no original.
pub fn State.rescued_row(self, key: RowKey) -> Row? {
  typed = try @rows.get(key)
  (try @rescue_mark(key)).finding.applied_to(typed)
}

// The same, but none if its mark was only carried.
pub fn State.rechecked_row(self, key: RowKey) -> Row? {
  :made(made) = try @rescue_marks.get(key) else return none
  made.finding.applied_to(try @rows.get(key))
}

// The row has to be there.
pub fn State.reference_of(self, key: RowKey) -> Name {
  @rows.read(key, typed => copy typed.reference) else panic("only a stored row is asked for")
}

pub fn State.original_of(self, key: RowKey) -> Original? {
  supplier_id = try @batches.read(key.0, found => copy found.supplier)
  @rows.read(key, typed => (supplier_id, copy typed.reference))
}

// Returns whether the batch is accepted, or its rescue is imported. This is asked for each imported
// row, so it doesn't copy the batch as `get` would.
pub fn State.belongs_in_table(self, id: Str) -> Bool {
  @batches.read(id, found => found.status()) == some(:accepted) or @phase_of(id) is some(:imported)
}

// Returns whether the main table has this row as it should, if its batch belongs there.
pub fn State.is_imported(self, key: RowKey) -> Bool {
  typed = @rows.get(key) else return false
  if @rescues.has(key.0) {
    outcome = @rescue_outcome(key) else return false
    stored = @main_table.get(key) else return outcome is :no_original
    return outcome is not :no_original and stored.row == Row { ..typed, values: [] }
  }

  finding = @marks.get(key)?.finding else :correct
  imported = @main_table.get(key) else return finding is :no_original
  match finding {
    :correct => imported.row == typed
    :corrected(values) => imported.row == Row { ..typed, values }
    :no_original => false
  }
}

// Returns a row of the main table, with its values.
pub fn State.table_row(self, key: RowKey, imported: ImportedRow) -> Row {
  if not @rescues.has(key.0) { return imported.row }
  @rescued_row(key) else panic("a row with no original isn't imported")
}

// Returns how the batch's inspection or its rescue ended, if it has.
pub fn State.ending_of(self, id: Str, source: Source) -> Ending? {
  match source {
    :sample => Ending.of_verdict(try (try @batches.read(id, found => found.verdict())))
    :rescue => Ending.of_phase(try @phase_of(id))
  }
}

// Returns the rows that are marked in the batch's inspection or in its rescue.
pub fn State.marked_rows(self, id: Str, source: Source) -> List<RowKey> {
  match source {
    :sample => @marks.keys_in(:under(id))
    :rescue => @rescue_marks.keys_in(:under(id))
  }
}

// Each `all_changes` unpacks every changed row, so the rules that only need their keys share one.
fn changed_keys(rows: Rows, before: Rows) -> List<RowKey> {
  var keys = List<RowKey>()
  _ = rows.all_changes(before, (key, _, _) => {
    keys.push(key)
    true
  })

  keys
}

pub const database = saved_state.Database<State>.new()

pub State is saved_state.Stored {
  keeps_members = true

  fn rules(before: State, after: State, edit tx: Tx) {
    // A new table won't compile until it's listed here. Give it rules too.
    State {
      columns: _,
      tolerance: _,
      batches: _,
      rows,
      marks: _,
      originals: _,
      known_errors: _,
      records: _,
      main_table: _,
      rescues: _,
      rescue_marks: _,
    } = after

    changed_rows = changed_keys(rows, before.rows)
    check_settings_rules(before, after, edit tx)
    check_batch_rules(before, after, changed_rows, edit tx)
    check_draw_rules(before, after, edit tx)
    check_rescue_rules(before, after, edit tx)
    check_sample_mark_rules(before, after, edit tx)
    check_marker_rules(before, after, edit tx)
    check_rescue_mark_rules(before, after, edit tx)
    check_main_table_rules(before, after, edit tx)
    check_record_rules(before, after, edit tx)
    check_known_error_rules(before, after, edit tx)
    check_objection_rules(before, after, edit tx)
    check_original_rules(before, after, edit tx)

    // Only the first broken rule is reported, and one of these gives 409, which would hide a bug.
    check_quota_rules(after, changed_rows, edit tx)

    if not tx.skips_proof {
      proved require if before.is_consistent() { after.rows_match_counts() }
      proved require if before.is_consistent() { after.rows_fill_columns() }
      proved require if before.is_consistent() { after.marks_match_counts() }
      proved require if before.is_consistent() { after.main_table_is_exact() }
      proved require if before.is_consistent() { after.originals_cover_rows() }
      proved require if before.is_consistent() { after.originals_have_rows() }
      proved require if before.is_consistent() { after.references_differ() }
      proved require if before.is_consistent() { after.rescues_are_of_rejections() }
      proved require if before.is_consistent() { after.rescue_marks_have_rescues() }

      // The lines above say which part a route breaks. This one covers a part that's added later.
      proved require if before.is_consistent() { after.is_consistent() }
    }
  }
}
