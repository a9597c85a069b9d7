// How a batch's rows and marks are shared among its typists.
import unicode
import ./row { Name }

pub data Marked { number: Int, is_wrong: Bool }
pub data Counts { typist: Name, rows: Int = 0, marked: Int = 0, errors: Int = 0 }

// `typists` has the typist of each of the batch's rows, in order. Returns each typist's counts,
// with the most errors first, and then by whose first row is earlier.
pub fn count(typists: [Name], marks: [Marked]) -> List<Counts> {
  require every mark in marks { 1 <= mark.number <= typists.size }

  keys = typists.map(typist => unicode.name_key(typist))
  var by_key = Map<Text, Counts>()
  for at, key in keys {
    by_key.get_or_insert(key, Counts { typist: typists[at] }).rows += 1
  }

  for mark in marks {
    edit own = by_key[keys[mark.number - 1]]
    own.marked += 1
    if mark.is_wrong { own.errors += 1 }
  }

  // The sort is stable, and the Map is in the order of the typists' first rows.
  by_key.values().sorted_by(counts => -counts.errors)
}
