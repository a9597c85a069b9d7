// `history` has an A for each acceptance and an R for each rejection, oldest first.
fn strictness_after(history: Str) -> Strictness {
  var record = Record {}
  for letter in history.bytes {
    record = record.after(if letter == 'A' { :accepted } else { :rejected })
  }

  record.strictness()
}

test "a supplier starts at normal, and one rejection doesn't change that" {
  expect strictness_after(each("", "A", "R", "RAAAAR")) == :normal
}

test "two rejections tighten inspection until one of them is over five verdicts old" {
  expect strictness_after(each("RR", "RAAAR", "RRAAA", "AAAAAAAAAARR")) == :tightened
  expect strictness_after("RRAAAA") == :normal
}

test "ten acceptances in a row reduce inspection, until the next rejection" {
  expect strictness_after(each("AAAAAAAAAA", "RRAAAAAAAAAA")) == :reduced
  expect strictness_after(each("AAAAAAAAA", "RAAAAAAAAA", "AAAAAAAAAAR")) == :normal
}
