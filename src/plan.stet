// How many rows are inspected, and how many of them may be wrong.
//
// This is a double sampling plan, in which the tolerance is the share of wrong rows that should
// seldom get through. The limits on errors are small fixed counts, and the samples are made large
// enough that a batch over the tolerance is unlikely to stay within them.
import json { Json }
import ./row { RowCount }

// A percentage of a batch's rows. Its `units` are hundredths of a percent.
pub type Tolerance = Decimal(2) where 0 <= it <= 100

// Each sample is large enough to expect `errors_per_ten_samples` / 10 errors from a batch that's
// exactly at the tolerance. plan.tests checks the chances that these give.
pub table Strictness | errors_per_ten_samples: Int {
  reduced            | 37  // A batch over the tolerance passes at most 20% of the time.
  normal             | 45  // 10%
  tightened          | 62  // 2%
}

pub Strictness is Json

// A first sample with at most `first_limit` errors is accepted, and one with more than
// `total_limit` is rejected. Between those, the second sample is inspected too, and the batch is
// accepted if the two have at most `total_limit` errors together.
pub data Plan is Json {
  tolerance_percent: Tolerance,
  strictness: Strictness,
  first_size: RowCount,
  second_size: Size,
  first_limit: Size,
  total_limit: Size,
} where first_limit <= total_limit, second_size > 0 or first_limit == total_limit

pub fn for_batch(row_count: RowCount, tolerance: Tolerance, strictness: Strictness) -> Plan {
  claim result.tolerance_percent == tolerance and result.strictness == strictness
  claim result.first_size + result.second_size <= row_count

  // The first sample is the smallest that's large enough, or else the whole batch.
  claim result.first_size == row_count or is_large_enough(result.first_size, tolerance, strictness)
  claim not is_large_enough(result.first_size - 1, tolerance, strictness)
  claim result.second_size == min(result.first_size, row_count - result.first_size)
  claim if result.second_size > 0 { result.first_limit == 1 }
  claim result.total_limit == min(4, tolerance.units * row_count / 10_000)

  // Neither limit lets a batch pass when the share of wrong rows that was seen is over the
  // tolerance.
  claim result.first_limit * 10_000 <= tolerance.units * result.first_size
  claim result.total_limit * 10_000 <= tolerance.units * (result.first_size + result.second_size)

  first_size = sample_size(row_count, tolerance, strictness)
  second_size = min(first_size, row_count - first_size)

  // A small batch is inspected in full, and may not have four errors' worth of tolerance.
  total_limit = min(4, tolerance.units * row_count / 10_000)
  first_limit = if second_size == 0 { total_limit } else { 1 }
  Plan {
    tolerance_percent: tolerance,
    strictness,
    first_size,
    second_size,
    first_limit,
    total_limit,
  }
}

// README.md's sizes, which are 370, 450 or 620 divided by the tolerance.
pub spec fn is_large_enough(size: Int, tolerance: Tolerance, strictness: Strictness) -> Bool {
  size * tolerance.units
    >= 100 * match strictness {
      :reduced => 370
      :normal => 450
      :tightened => 620
    }
}

fn sample_size(row_count: RowCount, tolerance: Tolerance, strictness: Strictness) -> RowCount {
  if tolerance.units == 0 { return row_count }
  min(row_count, (strictness.errors_per_ten_samples * 1_000).ceil_div(tolerance.units))
}

// Returns how many rows an accepted batch needs, to go on its supplier's record. That's enough to
// fill a normal sample, or 1,000 if that's fewer.
pub fn rows_for_record(tolerance: Tolerance) -> RowCount {
  // A handful of rows never earns anything, and a supplier can always send a batch that does.
  claim 5 <= result <= 1_000

  min(1_000, sample_size(row.max_rows, tolerance, :normal))
}

// A stricter plan never inspects fewer rows, or allows more errors in all.
pub proof fn stricter_is_no_easier(
  rows: RowCount,
  tolerance: Tolerance,
  lax: Strictness,
  strict: Strictness,
) {
  require Int(lax) <= Int(strict)
  claim for_batch(rows, tolerance, lax).first_size <= for_batch(rows, tolerance, strict).first_size
  claim for_batch(rows, tolerance, lax).total_limit
    >= for_batch(rows, tolerance, strict).total_limit
}
