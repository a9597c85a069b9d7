// One typed row, and the columns that it has to fill.
import error
import json { Json }
import unicode

pub type Name = Text where 1 <= it.size <= max_name_bytes, it == it.trim()

// A name as a client may send it. A stored one may have a no-break space or the like at an end,
// since `trim` only knows ASCII's, so `Name` can't be made this strict without upgrading the data.
pub type SentName = Name where it == unicode.trim(it), "must have no space at either end"

// A reference as a supplier may send it. One with a character that nobody can see would pass for
// another original. This doesn't refine `Name`, whose message for a tab at an end wouldn't name it.
type SentReference = Text
  where 1 <= it.size <= max_name_bytes,
    not has_control(it), "must have no control character, such as a tab",
    not has_ignorable(it), "must have no invisible character, such as a zero-width space",
    not has_odd_space(it), "must have no white space but the plain space, U+0020",
    it == it.trim(), "must have no space at either end"

// Whether a person can see each of the text's characters, or else it's a plain space.
pub fn is_visible(text: Str) -> Bool {
  not (has_control(text) or has_ignorable(text) or has_odd_space(text))
}

fn has_control(text: Str) -> Bool { text.chars.any(c => unicode.category(c) is :control) }
fn has_ignorable(text: Str) -> Bool { text.chars.any(unicode.is_default_ignorable) }
fn has_odd_space(text: Str) -> Bool { text.chars.any(c => c.is_space() and c != ' ') }

pub type Value = Text where it.size <= max_value_bytes

const max_name_bytes = 200
const max_value_bytes = 4_000
pub const max_columns = 100
pub const max_rows = 10_000

// The limit on a body that has a name or a value for each column. JSON can take six bytes to escape
// one, and the seventh leaves room for punctuation and indentation.
pub const max_row_body = 7 * max_columns * (max_name_bytes + max_value_bytes)

// A row's place in its batch.
pub type RowNumber = Int where 1 <= it <= max_rows
pub type RowCount = Int where 1 <= it <= max_rows

// `reference` names the original that the row was typed from. `values` are in the columns' order.
pub data Row { reference: Name, typist: Name, values: List<Value> }

// What the row counts toward its supplier's quota. A Text's size is in bytes of UTF-8.
pub fn Row.bytes(self) -> Size {
  @reference.size + @typist.size + @values.sum(value => value.size)
}

// A row as a supplier sends it.
pub data SentRow is Json { reference: SentReference, typist: SentName, values: Map<Text, Value> }

// Returns the rows as they're stored. Fails with 400 if one doesn't have exactly these columns.
pub fn from_sent(sent: [SentRow], columns: [Name]) -> List<Row> {
  claim if succeeds { result.size == sent.size }
  claim if succeeds {
    every row in result {
      row.values.size == columns.size and is_visible(row.reference)
    }
  }

  var rows = List<Row>()
  for at, row in sent {
    values: List<Value> = columns.filter_map(column => row.values.get(column))
    if values.size != columns.size or row.values.size != columns.size {
      problem = error.bad_request("must have a value for each column, and no others")
      fail error.with_field(problem, "rows[{at}].values")
    }

    rows.push(Row { reference: row.reference, typist: row.typist, values })
  }

  rows
}

// Pairs each value with its column's name.
pub fn named(values: [Value], columns: [Name]) -> Map<Text, Text> {
  require values.size == columns.size

  var by_column = Map<Text, Text>()
  for at, column in columns { by_column[column] = values[at] }
  by_column
}
