// What a verdict leaves known about an original, and which later rows go against that.
import ./inspection { Verdict }
import ./mark { Finding }
import ./row { Value }

// An accepted batch's corrections are in the main table, so there's no need to hold a row to them.
pub table is_left_by(verdict: Verdict, finding: Finding) -> Bool {
  _         | :no_original  => true
  :rejected | :corrected(_) => true
  _         | _             => false
}

// A row's values as they were typed, and what an inspector found.
pub data KnownError { typed: List<Value>, finding: Finding }

pub type Objection = no_original | uncorrected

// Returns why a row with these values can't be taken in, if it can't. `known` is oldest first.
pub fn objection(known: [KnownError], values: [Value]) -> Objection? {
  spec is_missing = any found in known { found.finding is :no_original }
  spec is_right = every column in 0..values.size { is_as_corrected(known, column, values[column]) }
  claim (result is some(:no_original)) == is_missing
  claim (result is none) == (not is_missing and is_right)

  if known.any(found => found.finding is :no_original) { return :no_original }
  for column, value in values {
    if not allows(known, column, value) { return :uncorrected }
  }

  none
}

fn allows(known: [KnownError], column: Int, value: Value) -> Bool {
  claim result == is_as_corrected(known, column, value)

  for found in reverse known {
    if found.finding is :corrected(right) and right.get(column) != found.typed.get(column) {
      return right.get(column) == some(value)
    }
  }

  true
}

// Whether `value` is the one in the latest correction to this column, if there is one.
spec fn is_as_corrected(known: [KnownError], column: Int, value: Value) -> Bool {
  every at in 0..known.size {
    if changes(known[at], column)
        and every later in at + 1..known.size { not changes(known[later], column) } {
      known[at].finding is :corrected(right) and right.get(column) == some(value)
    }
  }
}

spec fn changes(found: KnownError, column: Int) -> Bool {
  found.finding is :corrected(right) and right.get(column) != found.typed.get(column)
}

// A row that was just found wrong can't come back as it was. If that was its only error, it can
// come back as the inspector left it.
pub proof fn does_no_harm(known: List<KnownError>, latest: KnownError, right: List<Value>) {
  require known.last() == some(latest) and latest.finding == :corrected(right)
  require right.size == latest.typed.size and right != latest.typed
  claim objection(known, latest.typed) is not none
  claim if known.size == 1 { objection(known, right) is none }
}
