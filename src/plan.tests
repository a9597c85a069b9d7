fn sizes_and_limits(plan: Plan) -> (Int, Int, Int, Int) {
  (plan.first_size, plan.second_size, plan.first_limit, plan.total_limit)
}

test "samples grow with strictness, and as the tolerance falls" {
  expect sizes_and_limits(for_batch(10_000, 2, :reduced)) == (185, 185, 1, 4)
  expect sizes_and_limits(for_batch(10_000, 2, :normal)) == (225, 225, 1, 4)
  expect sizes_and_limits(for_batch(10_000, 2, :tightened)) == (310, 310, 1, 4)
  expect sizes_and_limits(for_batch(10_000, 0.5, :normal)) == (900, 900, 1, 4)
}

test "samples are cut to fit a small batch" {
  expect sizes_and_limits(for_batch(226, 2, :normal)) == (225, 1, 1, 4)
  expect sizes_and_limits(for_batch(225, 2, :normal)) == (225, 0, 4, 4)
  expect sizes_and_limits(for_batch(149, 2, :normal)) == (149, 0, 2, 2)
  expect sizes_and_limits(for_batch(1, 2, :normal)) == (1, 0, 0, 0)
}

test "with no tolerance, every row is inspected and none may be wrong" {
  expect sizes_and_limits(for_batch(10_000, 0, each(Strictness.all))) == (10_000, 0, 0, 0)
}

// The chance of finding exactly `found` of the `wrong` rows among `rows`, in a random sample.
fn chance_of_finding(found: Int, sample: Int, wrong: Int, rows: Int) -> F64 {
  if found > min(wrong, sample) or sample - found > rows - wrong { return 0.0 }
  (
    ln_choose(wrong, found) + ln_choose(rows - wrong, sample - found) - ln_choose(rows, sample)
  ).exp()
}

fn ln_choose(n: Int, k: Int) -> F64 { ln_factorials[n] - ln_factorials[k] - ln_factorials[n - k] }

const ln_factorials = sum_logarithms()

// This is Kahan's summation, which keeps rounding errors from building up.
fn sum_logarithms() -> List<F64> {
  var sums: List<F64> = [0.0], excess = 0.0
  for n in 1..=row.max_rows {
    term = F64(n).ln() - excess
    sums.push(sums[n - 1] + term)
    excess = (sums[n] - sums[n - 1]) - term
  }

  sums
}

fn chance_of_acceptance(plan: Plan, wrong: Int, rows: Int) -> F64 {
  var total = 0.0
  for first in 0..=min(plan.total_limit, wrong) {
    chance = chance_of_finding(first, plan.first_size, wrong, rows)
    if first <= plan.first_limit {
      total += chance
      continue
    }

    for second in 0..=plan.total_limit - first {
      total += chance
        * chance_of_finding(second, plan.second_size, wrong - first, rows - plan.first_size)
    }
  }

  total
}

const usual_sizes: List<RowCount> = [1, 7, 50, 199, 226, 451, 1_000, 4_999, 10_000]
const usual_tolerances: List<Tolerance> = [0, 0.01, 0.1, 0.5, 1, 2, 3.33, 10, 50, 99.99]

test "a batch just over the tolerance seldom passes" {
  (strictness, risk) =
    each((Strictness.reduced, 0.2), (Strictness.normal, 0.1), (Strictness.tightened, 0.02))
  for rows in usual_sizes {
    for tolerance in usual_tolerances {
      wrong = tolerance.units * rows / 10_000 + 1
      expect chance_of_acceptance(for_batch(rows, tolerance, strictness), wrong, rows) <= risk
    }
  }
}

test "a batch at a quarter of the tolerance usually passes" {
  (strictness, odds) =
    each((Strictness.reduced, 0.95), (Strictness.normal, 0.9), (Strictness.tightened, 0.8))
  for rows in usual_sizes {
    for tolerance in usual_tolerances {
      wrong = tolerance.units * rows / 40_000

      // Here a sample of 6.2 rows is rounded up to 7, which is an eighth stricter.
      least = if tolerance == 99.99 and strictness is :tightened { 0.76 } else { odds }
      expect chance_of_acceptance(for_batch(rows, tolerance, strictness), wrong, rows) >= least
    }
  }
}

test "at 2%, the largest batch at a quarter of the tolerance passes as often as README.md says" {
  (strictness, percent) =
    each((Strictness.reduced, 97.0), (Strictness.normal, 94.0), (Strictness.tightened, 83.0))
  chance = chance_of_acceptance(for_batch(10_000, 2, strictness), 50, 10_000)
  expect (100.0 * chance).round() == percent
}

// README.md's table: the most that a batch over the tolerance passes, and the least that one at a
// quarter of it does, with a tolerance of up to 10% and with any.
table promised(strictness: Strictness) -> (F64, F64, F64) {
  :reduced   => (0.20, 0.96, 0.94)
  :normal    => (0.10, 0.93, 0.90)
  :tightened => (0.02, 0.82, 0.75)
}

fn expect_promised_chances(rows: RowCount, tolerance: Tolerance) {
  allowed = tolerance.units * rows / 10_000
  for strictness in Strictness.all {
    plan = for_batch(rows, tolerance, strictness)
    (risk, usual, worst) = promised(strictness)
    if allowed < rows { expect chance_of_acceptance(plan, allowed + 1, rows) <= risk }
    expect chance_of_acceptance(plan, allowed / 4, rows)
      >= if tolerance <= 10 { usual } else { worst }
  }
}

test "the promised chances hold at every tolerance, for the sizes that come closest to them" {
  hundredth: Tolerance = 0.01
  for units in 1..=10_000 {
    tolerance = hundredth * units

    // In the last of these, the wrong rows come as near to a quarter of the tolerance as they can.
    for rows in [9_999, 10_000, max(1, (units / 4 * 40_000).ceil_div(units))] {
      expect_promised_chances(rows, tolerance)
    }
  }
}

test "the promised chances hold at any size" (rows: RowCount, tolerance: Tolerance) {
  expect_promised_chances(rows, tolerance)
}

test "no batch is likelier to pass a stricter plan" (
  rows: RowCount,
  tolerance: Tolerance,
  errors: u8,
) {
  wrong = min(Int(errors), rows)
  chances = Strictness.all.map(
    level => chance_of_acceptance(for_batch(rows, tolerance, level), wrong, rows)
  )
  rounding = 1e-9
  expect chances[0] + rounding >= chances[1] and chances[1] + rounding >= chances[2]
}
