// Whether a row goes against an original's known errors, given the marks that are listed for it.
import ./mark { Finding }
import ./row { Value }

// A row's values as they were typed, what an inspector found, and whether that overrules the marks
// before it. known_errors.stet says which marks are listed, and which of them overrule.
pub data ListedMark { typed: List<Value>, finding: Finding, overrules: Bool }

fn ListedMark.corrects(self, column: Int) -> Bool {
  @finding is :corrected(right) and right.get(column) != @typed.get(column)
}

pub type Objection = no_original | uncorrected

// Returns why a row with these values can't be taken in, if it can't. `marks` is oldest first.
pub fn find(marks: [ListedMark], values: [Value]) -> Objection? {
  spec is_right = every column in 0..values.size { is_as_corrected(marks, column, values[column]) }
  claim (result is some(:no_original)) == is_missing(marks)
  claim (result is none) == (not is_missing(marks) and is_right)

  if has_no_original(marks) { return :no_original }
  for column, value in values {
    if not allows(marks, column, value) { return :uncorrected }
  }

  none
}

// Returns false if all that's left is a missing original that has turned up.
pub fn any_error_stands(marks: [ListedMark]) -> Bool {
  has_no_original(marks) or marks.any(found => found.finding is :corrected(_))
}

fn has_no_original(marks: [ListedMark]) -> Bool {
  claim result == is_missing(marks)

  for found in reverse marks {
    if found.finding is :no_original { return true }
    if found.overrules { return false }
  }

  false
}

fn allows(marks: [ListedMark], column: Int, value: Value) -> Bool {
  claim result == is_as_corrected(marks, column, value)

  if not marks.any(found => found.corrects(column)) { return true }
  latest = marks.last_where(found => found.overrules or found.corrects(column))
    else panic("one of them corrects it")
  if latest.finding is :corrected(right) { return right.get(column) == some(value) }
  latest.typed.get(column) == some(value)
}

// Whether the original was found to be missing, and nothing has overruled that since.
spec fn is_missing(marks: [ListedMark]) -> Bool {
  any at in 0..marks.size {
    marks[at].finding is :no_original
      and every later in at + 1..marks.size { not marks[later].overrules }
  }
}

// Whether `value` is the one that the latest mark to fix this column left there, if there is one.
spec fn is_as_corrected(marks: [ListedMark], column: Int, value: Value) -> Bool {
  every at in 0..marks.size {
    if fixes(marks, at, column)
        and every later in at + 1..marks.size { not fixes(marks, later, column) } {
      match marks[at].finding {
        :corrected(right) => right.get(column) == some(value)
        else => marks[at].typed.get(column) == some(value)
      }
    }
  }
}

// A mark fixes the columns that it corrects, and those whose earlier corrections it overrules.
spec fn fixes(marks: [ListedMark], at: Int, column: Int) -> Bool {
  changes(marks[at], column)
    or (marks[at].overrules and any earlier in 0..at { changes(marks[earlier], column) })
}

spec fn changes(found: ListedMark, column: Int) -> Bool {
  found.finding is :corrected(right) and right.get(column) != found.typed.get(column)
}

// A row that was just found wrong can't come back as it was. If that was its only error, it can
// come back as the inspector left it.
pub proof fn wrong_row_stays_out(marks: List<ListedMark>, latest: ListedMark, right: List<Value>) {
  require marks.last() == some(latest) and latest.finding == :corrected(right)
  require right.size == latest.typed.size and right != latest.typed
  claim find(marks, latest.typed) is not none
  claim if marks.size == 1 { find(marks, right) is none }
}
