// What an inspector found on comparing a row with its original, in a sample or in a rescue.
import error
import json { Json }
import ./row { Name, Row, Value }

// `corrected` holds all of the row's values as they should be. `no_original` is for a row whose
// reference leads to nothing, so that there's nothing to correct it from.
pub type Finding = correct | corrected(List<Value>) | no_original

// A row is one error, however many of its values are wrong.
pub fn Finding.is_error(self) -> Bool { self is not :correct }

// Returns the row as it should be, or none if it has no original.
pub fn Finding.applied_to(self, typed: Row) -> Row? {
  match self {
    :correct => typed
    :corrected(values) => Row { ..typed, values }
    :no_original => none
  }
}

pub data Mark { finding: Finding, inspector: Text, marked_at: Moment }

pub type Outcome = correct | wrong | no_original

pub fn Finding.outcome(self) -> Outcome {
  match self {
    :correct => :correct
    :corrected(_) => :wrong
    :no_original => :no_original
  }
}

// A finding as it's sent and shown, with only the values that change.
pub data Report is Json { result: Outcome, corrections: Map<Text, Value> = Map() }

// Fails with 400 unless the corrections agree with the result, and are all to known columns.
pub fn Report.to_finding(self, typed: [Value], columns: [Name]) -> Finding {
  require typed.size == columns.size
  claim if succeeds { result.is_error() == (@result is not :correct) }
  claim if succeeds { (result is :no_original) == (@result is :no_original) }
  claim if succeeds and @result is :wrong {
    result is :corrected(values)
      and values.size == typed.size
      and every at in 0..typed.size { values[at] == (@corrections.get(columns[at]) else typed[at]) }
  }

  if @result is not :wrong {
    if not @corrections.is_empty() { fail bad_corrections("are only for a row that's wrong") }
    return if @result is :correct { :correct } else { :no_original }
  }

  if not @corrections.all((column, _) => Name.of(column) is some(name) and columns.has(name)) {
    fail bad_corrections("must be to the table's columns")
  }

  values = List.filled_by<Value>(typed.size, at => @corrections.get(columns[at]) else typed[at])
  if values == typed { fail bad_corrections("must change at least one value") }
  :corrected(values)
}

fn bad_corrections(reason: error.Sentence) -> error.Error {
  error.with_field(error.bad_request(reason), "corrections")
}

pub fn Finding.to_report(self, typed: [Value], columns: [Name]) -> Report {
  match self {
    :correct => Report { result: :correct }
    :no_original => Report { result: :no_original }
    :corrected(values) => {
      var corrections = Map<Text, Value>()
      for at, column in columns {
        if values[at] != typed[at] { corrections[column] = values[at] }
      }

      Report { result: :wrong, corrections }
    }
  }
}
