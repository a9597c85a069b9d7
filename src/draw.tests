import ./plan { Tolerance }

type Typist = Int where 0 <= it <= 9
type Run = Int where 1 <= it <= 150

fn draw_for(typists: [Name], tolerance: Tolerance, seed: Int) -> Draw {
  var rng = random.new(seed)
  Draw(plan.for_batch(typists.size, tolerance, :normal), typists, edit rng)
}

// Expects that each typist has their share of the sample, out of the rows that it could have had.
fn expect_shares(sample: Set<Int>, candidates: [Int], typists: [Name]) {
  for typist in Set.of(typists) {
    typed = candidates.count(number => typists[number - 1] == typist)
    drawn = sample.count(number => typists[number - 1] == typist)
    expect (drawn * candidates.size - typed * sample.size).abs() < candidates.size
  }
}

test "each typist gets their share of both samples, to within one row" (
  runs: List<(Typist, Run)>,
  tolerance: Tolerance,
  seed: Int,
) {
  var typists: List<Name> = ["typist 0"]
  for (typist, length) in runs.first_items(20) { typists.grow_by(length, "typist {typist}") }
  drawn = draw_for(typists, tolerance, seed)
  numbers = List.filled_by(typists.size, at => at + 1)
  expect_shares(drawn.first, numbers, typists)
  left = numbers.filter(number => not drawn.first.has(number))
  if not left.is_empty() { expect_shares(drawn.second, left, typists) }
}

test "a typist's name is the same in any case, and with any kind of i or space" {
  (one, other) = each<(Name, Name)>(
    ("Tom", "TOM"),
    ("Işık", "IŞIK"),
    ("İpek", "ipek"),
    ("Anna Li", "Anna\u{a0}Li"),
  )

  // They have a ninth of the rows, and so exactly one of a sample of nine. Beside these other
  // typists, two with five rows each would often get none or two.
  typists = List.filled_by<Name>(90, at => if at < 5 {
    one
  } else if at < 10 {
    other
  } else {
    "typist {at / 5}"
  })

  for seed in 0..100 {
    expect draw_for(typists, 50, seed).first.count(number => number <= 10) == 1
  }
}

test "every place in the line is taken for as many starts as the sample has rows" {
  (size, count) = each((1, 1), (7, 3), (12, 4), (12, 12), (13, 1))
  line = List.filled_by(size, at => at + 1)
  one_typist = List.filled(size, u64(0))
  var rng = random.new(1)
  for number in line {
    expect List
        .filled_by(size, start => take_evenly(line, one_typist, count, start, edit rng).0)
        .count(taken => taken.has(number))
      == count
  }
}

test "every row is as likely to be in each sample, however much its typist typed" {
  var typists = List<Name>()
  for at, length in [1, 1, 2, 3, 4, 7, 12] { typists.grow_by(length, "typist {at}") }
  draws = List.filled_by(10_000, seed => draw_for(typists, 50, seed))

  // Each sample has 9 of the 30 rows. 180 is four standard deviations.
  for number in 1..=30 {
    expect (draws.count(drawn => drawn.first.has(number)) - 3_000).abs() <= 180
    expect (draws.count(drawn => drawn.second.has(number)) - 3_000).abs() <= 180
  }
}

test "errors that are laid out to dodge the sample don't help a batch" {
  // A fifth of the rows are wrong, which is twice the tolerance, and a sample takes every fifth
  // row. Without shuffling, four in five samples would have no errors at all.
  rows_per_typist = each(1, 5, 225)
  typists = List.filled_by<Name>(225, at => "typist {(at / rows_per_typist).zero_pad(3)}")
  var lucky = 0
  for seed in 0..300 {
    if draw_for(typists, 10, seed).first.count(number => number % 5 == 0) <= 1 { lucky += 1 }
  }

  expect lucky <= 2
}

// Returns whether the batch would be accepted, if its first `wrong` rows are the wrong ones.
fn Draw.passes(self, wrong: Int) -> Bool {
  in_first = @first.count(number => number <= wrong)
  in_first <= @plan.first_limit
    or in_first + @second.count(number => number <= wrong) <= @plan.total_limit
}

test "however its typists are named, a batch over the tolerance seldom passes" {
  set_time_limit(2m)

  // 101 of 1,000 rows are wrong, the tolerance is 10%, and a sample takes about every 22nd row.
  // With one start for the whole line, careful typists of just under a step each would keep the
  // wrong rows at the same part of each step, and many samples would miss them all.
  (per_careless, per_careful) =
    each((1, 20), (1, 42), (1, 22), (2, 17), (1, 1), (11, 11), (101, 899))
  typists = List.filled_by<Name>(1_000, at => {
    if at < 101 { "careless {at / per_careless}" } else { "careful {(at - 101) / per_careful}" }
  })

  var passed = 0
  for seed in 0..1_000 {
    if draw_for(typists, 10, seed).passes(101) { passed += 1 }
  }

  expect passed <= 100
}
