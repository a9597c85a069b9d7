test "a typist's name is the same in any case, and is spelled as in their first row" {
  marks = [Marked { number: 5, is_wrong: true }, Marked { number: 4, is_wrong: false }]
  expect count(["Li", "Éva", "tom", "éva", "TOM", "Eva", "E\u{301}VA"], marks) == [
    Counts { typist: "tom", rows: 2, marked: 1, errors: 1 },
    Counts { typist: "Li", rows: 1 },
    Counts { typist: "Éva", rows: 3, marked: 1 },
    Counts { typist: "Eva", rows: 1 },
  ]
}

type Person = al | bo | cy | di | ed
data Typed { by: Person, is_upper: Bool, is_wrong: Bool? }

fn Typed.typist(self) -> Name {
  if @is_upper { @by.name.upper_ascii() } else { @by.name }
}

// Takes the ticket's words one at a time, with no Map and no sort.
fn plain_counts(rows: [Typed]) -> List<Counts> {
  var listed = List<Counts>()
  for errors in reverse 0..=rows.size {
    for at, first in rows {
      own = rows.filter(other => other.by == first.by)
      if rows[..at].any(earlier => earlier.by == first.by) { continue }
      if own.count(typed => typed.is_wrong == some(true)) != errors { continue }
      marked = own.count(typed => typed.is_wrong is not none)
      listed.push(Counts { typist: first.typist(), rows: own.size, marked, errors })
    }
  }

  listed
}

test "the counts agree with a plain model, whatever the order of marking" (
  rows: List<Typed>,
  is_backward: Bool,
) {
  var marks = List<Marked>()
  for at, typed in rows {
    if typed.is_wrong is some(is_wrong) { marks.push(Marked { number: at + 1, is_wrong }) }
  }

  if is_backward { marks.reverse() }
  expect count(rows.map(typed => typed.typist()), marks) == plain_counts(rows)
}
