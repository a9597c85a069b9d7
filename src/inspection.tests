import random
import ./plan
import ./row { Name }

// With 18 rows or more, each sample has 9, and the limits are 1 and 4.
fn begin(row_count: Int) -> Inspection {
  var rng = random.new(1)
  Inspection(
    Draw(plan.for_batch(row_count, 50, :normal), List.filled<Name>(row_count, "Tom"), edit rng)
  )
}

fn Inspection.mark_all(edit self, numbers: List<Int>, wrong: Int) {
  for at, number in numbers { expect @mark(number, at < wrong) }
}

test "the first sample accepts, rejects or calls for the second" {
  (wrong, expected) = each(
    (0, Progress.decided(:accepted)),
    (1, Progress.decided(:accepted)),
    (2, Progress.marking(:second)),
    (4, Progress.marking(:second)),
    (5, Progress.decided(:rejected)),
  )
  var inspection = begin(30)
  inspection.mark_all(inspection.draw.first.keys(), wrong)
  expect inspection.progress == expected
}

test "the errors of both samples count together" {
  (first, second, verdict) = each(
    (2, 2, Verdict.accepted),
    (2, 3, Verdict.rejected),
    (4, 0, Verdict.accepted),
    (4, 1, Verdict.rejected),
  )
  var inspection = begin(30)
  inspection.mark_all(inspection.draw.first.keys(), first)
  inspection.mark_all(inspection.draw.second.keys(), second)
  expect inspection.progress == :decided(verdict)
}

test "a mark can be changed until its sample is complete" {
  var inspection = begin(30)
  numbers = inspection.draw.first.keys()
  inspection.mark_all(numbers[..8], 8)
  expect inspection.progress == :marking(:first)
  expect not inspection.mark(inspection.draw.second.keys()[0], false)
  inspection.mark_all(numbers, 0)
  expect inspection.progress == :decided(:accepted)
  expect not inspection.mark(numbers[0], true)
}

test "a batch that's inspected in full is decided at once" {
  (wrong, verdict) = each((2, Verdict.accepted), (3, Verdict.rejected))
  var inspection = begin(5)
  inspection.mark_all([1, 2, 3, 4, 5], wrong)
  expect inspection.progress == :decided(verdict)
}
