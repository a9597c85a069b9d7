// How a batch's rows and marks are shared among its typists.
import unicode
import ./row { Name }

pub data Marked { number: Int, is_wrong: Bool }
pub data Counts { typist: Name, rows: Int = 0, marked: Int = 0, errors: Int = 0 }

// `typists` has the typist of each of the batch's rows, in order. Returns each typist's counts,
// with the most errors first, and then by whose first row is earlier.
pub fn count(typists: [Name], marks: [Marked]) -> List<Counts> {
  require every mark in marks { 1 <= mark.number <= typists.size }

  // No row, mark or error is lost or counted twice.
  claim result.sum(counts => counts.rows) == typists.size
  claim result.sum(counts => counts.marked) == marks.size
  claim result.sum(counts => counts.errors) == marks.count(mark => mark.is_wrong)

  // Each typist is listed once, with just their own rows.
  claim every typist in typists {
    any counts in result { key_of(counts.typist) == key_of(typist) }
  }

  claim result.all_distinct(counts => key_of(counts.typist))
  claim every counts in result {
    counts.is_as_first(typists) and counts.are_own(typists, marks)
  }

  claim every at in 1..result.size { result[at - 1].errors >= result[at].errors }

  // The marks don't change how many typists there are, and a lone typist's counts are the totals.
  claim result.size == count_rows(typists).size
  claim if result is [only] {
    only.typist == typists[0]
      and only.rows == typists.size
      and only.marked == marks.size
      and only.errors == marks.count(mark => mark.is_wrong)
  }

  var by_key = count_rows(typists)
  for done, mark in marks {
    invariant by_key.values().sum(counts => counts.rows) == typists.size
    invariant by_key.values().sum(counts => counts.marked) == done
    invariant by_key.values().sum(counts => counts.errors)
      == marks[..done].count(made => made.is_wrong)
    invariant every typist in typists { by_key.has(key_of(typist)) }
    invariant every key, counts in by_key {
      key == key_of(counts.typist)
        and counts.is_as_first(typists)
        and counts.are_own(typists, marks[..done])
    }

    edit own = by_key[key_of(typists[mark.number - 1])]
    own.marked += 1
    if mark.is_wrong { own.errors += 1 }
  }

  // The sort is stable, and the Map is in the order of the typists' first rows.
  by_key.values().sorted_by(counts => -counts.errors)
}

// Two names are one typist just if they have the same key. A name doesn't tell its language, so i,
// I, ı and İ are all one letter.
pub fn key_of(typist: Name) -> Text {
  var key = "", is_on_i = false
  for c in unicode.nfd(unicode.name_key(typist)).chars {
    // İ is an i and then a dot by now, and another of its accents may come between them.
    if unicode.category(c) is not :nonspacing_mark { is_on_i = c is 'i' | 'ı' }
    match c {
      'ı' => key.push('i')
      '\u{307}' if is_on_i => {}
      else => key.push_char(if c.is_space() { ' ' } else { c })
    }
  }

  key
}

fn count_rows(typists: [Name]) -> Map<Text, Counts> {
  claim result.values().sum(counts => counts.rows) == typists.size
  claim result.values().sum(counts => counts.marked) == 0
  claim result.values().sum(counts => counts.errors) == 0
  claim every typist in typists { result.has(key_of(typist)) }
  claim every key, counts in result {
    key == key_of(counts.typist) and counts.is_as_first(typists) and counts.are_own(typists, [])
  }

  var by_key = Map<Text, Counts>()
  for done, typist in typists {
    invariant by_key.values().sum(counts => counts.rows) == done
    invariant by_key.values().sum(counts => counts.marked) == 0
    invariant by_key.values().sum(counts => counts.errors) == 0
    invariant every earlier in typists[..done] { by_key.has(key_of(earlier)) }
    invariant every key, counts in by_key {
      key == key_of(counts.typist)
        and counts.is_as_first(typists)
        and counts.are_own(typists[..done], [])
    }

    by_key.get_or_insert(key_of(typist), Counts { typist }).rows += 1
  }

  by_key
}

// Whether the name is spelled as in the typist's first row.
spec fn Counts.is_as_first(self, typists: [Name]) -> Bool {
  typists.find_where(typist => key_of(typist) == key_of(@typist)) is some(at)
    and typists[at] == @typist
}

spec fn Counts.has_row(self, typists: [Name], number: Int) -> Bool {
  typists.get(number - 1) is some(typist) and key_of(typist) == key_of(@typist)
}

spec fn Counts.are_own(self, typists: [Name], marks: [Marked]) -> Bool {
  @rows == typists.count(typist => key_of(typist) == key_of(@typist))
    and @marked == marks.count(mark => @has_row(typists, mark.number))
    and @errors == marks.count(mark => @has_row(typists, mark.number) and mark.is_wrong)
}
