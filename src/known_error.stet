// What a verdict leaves known about an original, and which later rows go against that.
import ./inspection { Verdict }
import ./mark { Finding }
import ./row { Value }

// An accepted batch's corrections are in the main table, so there's no need to hold a row to them.
pub table is_left_by(verdict: Verdict, finding: Finding) -> Bool {
  _         | :no_original  => true
  :rejected | :corrected(_) => true
  _         | _             => false
}

// A row's values as they were typed, and what an inspector found. A `correct` or `wrong` mark that
// was made in an abandoned rescue overrules the known errors before it.
pub data KnownError { typed: List<Value>, finding: Finding, overrules: Bool }

fn KnownError.corrects(self, column: Int) -> Bool {
  @finding is :corrected(right) and right.get(column) != @typed.get(column)
}

pub type Objection = no_original | uncorrected

// Returns why a row with these values can't be taken in, if it can't. `known` is oldest first.
pub fn objection(known: [KnownError], values: [Value]) -> Objection? {
  spec is_right = every column in 0..values.size { is_as_corrected(known, column, values[column]) }
  claim (result is some(:no_original)) == is_missing(known)
  claim (result is none) == (not is_missing(known) and is_right)

  if has_no_original(known) { return :no_original }
  for column, value in values {
    if not allows(known, column, value) { return :uncorrected }
  }

  none
}

// Returns false if all that's left is a missing original that has turned up.
pub fn any_stands(known: [KnownError]) -> Bool {
  has_no_original(known) or known.any(found => found.finding is :corrected(_))
}

fn has_no_original(known: [KnownError]) -> Bool {
  claim result == is_missing(known)

  for found in reverse known {
    if found.finding is :no_original { return true }
    if found.overrules { return false }
  }

  false
}

fn allows(known: [KnownError], column: Int, value: Value) -> Bool {
  claim result == is_as_corrected(known, column, value)

  if not known.any(found => found.corrects(column)) { return true }
  latest = known.last_where(found => found.overrules or found.corrects(column))
    else panic("one of them corrects it")
  if latest.finding is :corrected(right) { return right.get(column) == some(value) }
  latest.typed.get(column) == some(value)
}

// Whether the original was found to be missing, and nothing has overruled that since.
spec fn is_missing(known: [KnownError]) -> Bool {
  any at in 0..known.size {
    known[at].finding is :no_original
      and every later in at + 1..known.size { not known[later].overrules }
  }
}

// Whether `value` is the one that the latest mark to fix this column left there, if there is one.
spec fn is_as_corrected(known: [KnownError], column: Int, value: Value) -> Bool {
  every at in 0..known.size {
    if fixes(known, at, column)
        and every later in at + 1..known.size { not fixes(known, later, column) } {
      match known[at].finding {
        :corrected(right) => right.get(column) == some(value)
        else => known[at].typed.get(column) == some(value)
      }
    }
  }
}

// A mark fixes the columns that it corrects, and those whose earlier corrections it overrules.
spec fn fixes(known: [KnownError], at: Int, column: Int) -> Bool {
  changes(known[at], column)
    or (known[at].overrules and any earlier in 0..at { changes(known[earlier], column) })
}

spec fn changes(found: KnownError, column: Int) -> Bool {
  found.finding is :corrected(right) and right.get(column) != found.typed.get(column)
}

// A row that was just found wrong can't come back as it was. If that was its only error, it can
// come back as the inspector left it.
pub proof fn does_no_harm(known: List<KnownError>, latest: KnownError, right: List<Value>) {
  require known.last() == some(latest) and latest.finding == :corrected(right)
  require right.size == latest.typed.size and right != latest.typed
  claim objection(known, latest.typed) is not none
  claim if known.size == 1 { objection(known, right) is none }
}
