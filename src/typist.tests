test "a typist's name is the same in any case, and is spelled as in their first row" {
  marks = [Marked { number: 5, is_wrong: true }, Marked { number: 4, is_wrong: false }]
  expect count(["Li", "Éva", "tom", "éva", "TOM", "Eva", "E\u{301}VA"], marks) == [
    Counts { typist: "tom", rows: 2, marked: 1, errors: 1 },
    Counts { typist: "Li", rows: 1 },
    Counts { typist: "Éva", rows: 3, marked: 1 },
    Counts { typist: "Eva", rows: 1 },
  ]
}

type Person = al | bo | cy | di | ed
data Typed { by: Person, is_upper: Bool, is_wrong: Bool? }

fn Typed.typist(self) -> Name {
  if @is_upper { @by.name.upper_ascii() } else { @by.name }
}

// Counts as README.md describes it, with no Map, no sort and none of typist.stet's code.
fn plain_counts(rows: [Typed]) -> List<Counts> {
  var listed = List<Counts>()
  for errors in reverse 0..=rows.size {
    for at, first in rows {
      own = rows.filter(other => other.by == first.by)
      if rows[..at].any(earlier => earlier.by == first.by) { continue }
      if own.count(typed => typed.is_wrong == some(true)) != errors { continue }
      marked = own.count(typed => typed.is_wrong is not none)
      listed.push(Counts { typist: first.typist(), rows: own.size, marked, errors })
    }
  }

  listed
}

test "the counts agree with a plain model, whatever the order of marking" (
  rows: List<Typed>,
  is_backward: Bool,
) {
  var marks = List<Marked>()
  for at, typed in rows {
    if typed.is_wrong is some(is_wrong) { marks.push(Marked { number: at + 1, is_wrong }) }
  }

  if is_backward { marks.reverse() }
  expect count(rows.map(typed => typed.typist()), marks) == plain_counts(rows)
}

type Letter = dotted_i | acute_i | low_dot_i | space | plain_e | acute_e | dotted_z | plain_z

// All of one letter's spellings are alike, and unlike any other's.
table spellings(letter: Letter) -> List<Text> {
  :dotted_i  => ["i", "I", "ı", "İ", "I\u{307}", "i\u{307}", "ı\u{307}", "İ\u{307}"]
  :acute_i   => ["í", "Í", "i\u{301}", "ı\u{301}", "İ\u{301}"]
  :low_dot_i => ["ị", "Ị", "ı\u{323}", "İ\u{323}", "ị\u{307}"]
  :space     => [" ", "\t", "\u{85}", "\u{a0}", "\u{2003}", "\u{2028}", "\u{202f}", "\u{3000}"]
  :plain_e   => ["e", "E"]
  :acute_e   => ["é", "É", "e\u{301}"]
  :dotted_z  => ["ż", "Ż", "z\u{307}"]
  :plain_z   => ["z", "Z"]
}

fn spelled(letters: [Letter], choice: Int) -> Name {
  "T{letters.map(letter => spellings(letter)[choice % spellings(letter).size]).join("")}m"
}

test "two names are one typist just if they have the same letters, however they're spelled" {
  // Each name of up to two of these letters is spelled eight times.
  var names: List<List<Letter>> = [[]]
  for first in Letter.all {
    names.push([first])
    for second in Letter.all { names.push([first, second]) }
  }

  typists = names.flat_map(letters => List.filled_by(8, choice => spelled(letters, choice)))
  expect count(typists, []) == names.map(letters => Counts { typist: spelled(letters, 0), rows: 8 })
}

test "names that differ only in case or in how an accent is written are one typist" {
  set_time_limit(2m)
  for code in 0..0x20000 {
    name = "i{Char.of(u32(code)) else continue}\u{307}m"
    for other in [unicode.upper(name), unicode.lower(name), unicode.nfd(name), unicode.nfc(name)] {
      if unicode.name_key(other) == unicode.name_key(name) { expect key_of(other) == key_of(name) }
    }
  }
}
