// Which of a batch's rows are inspected.
//
// The rows are lined up typist by typist, and a sample takes rows at even steps along that line,
// from a random start. So every row is equally likely to be drawn, however the supplier names its
// typists, and each typist gets their share of the sample to within one row.
import json { Json }
import random { Rng }
import unicode
import server/store
import ./plan { Plan }
import ./row { Name }

pub type Round = first | second
pub Round is Json

// The numbers of the rows in both samples. The second is drawn along with the first, whether or not
// it will be needed, so that nothing is left to chance once an inspection has begun.
pub type Draw {
  pub readonly plan: Plan,
  pub readonly first: Set<Int>,
  pub readonly second: Set<Int>,
}
  // No row is sampled twice, and neither sample is short.
  claim @first.size == @plan.first_size and @second.size == @plan.second_size
  claim every number in @first { not @second.has(number) }

pub Draw is Equal
pub Draw is store.Row

// `typists` has the typist of each of the batch's rows, in order.
pub fn Draw.new(plan: Plan, typists: [Name], edit rng: Rng) -> Draw {
  require plan.first_size + plan.second_size <= typists.size
  claim result.plan == plan
  claim every number in result.first { 1 <= number <= typists.size }
  claim every number in result.second { 1 <= number <= typists.size }

  line = line_up(typists, edit rng)
  (first, rest) = take_evenly(line, plan.first_size, rng.below(line.size))
  if plan.second_size == 0 { return Draw { plan, first, second: Set() } }
  (second, _) = take_evenly(rest, plan.second_size, rng.below(rest.size))
  Draw { plan, first, second }
}

// Returns none if the row is in neither sample.
pub fn Draw.round_of(self, number: Int) -> Round? {
  if @first.has(number) { :first } else if @second.has(number) { :second } else { none }
}

spec fn are_distinct(numbers: [Int]) -> Bool {
  every i in 0..numbers.size {
    every j in 0..i { numbers[i] != numbers[j] }
  }
}

// Returns the rows' numbers with each typist's together. Both the typists and their rows are in a
// random order, or a supplier could put its errors at the same steps as a sample takes, and have
// most samples miss them all.
fn line_up(typists: [Name], edit rng: Rng) -> List<Int> {
  claim result.size == typists.size and are_distinct(result)
  claim every number in result { 1 <= number <= typists.size }

  var typist_places = Map<Text, u64>()
  places = typists.map(typist => {
    (typist_places.get_or_insert(unicode.name_key(typist), rng.next()), rng.next())
  })

  var line = List.filled_by(typists.size, at => at + 1)
  line.sort_by(number => places[number - 1])
  line
}

// Takes `count` numbers at even steps along the line. Returns those, and the rest in their order.
// Each number is taken for exactly `count` of the possible starts.
fn take_evenly(line: [Int], count: Size, start: Size) -> (Set<Int>, List<Int>) {
  require count <= line.size, start < line.size
  proved require are_distinct(line)
  claim result.0.size == count and result.1.size == line.size - count
  claim are_distinct(result.1)
  claim every number in result.0 { line.has(number) }
  claim every number in result.1 { line.has(number) and not result.0.has(number) }

  var taken = Set<Int>(), rest = List<Int>(), credit: Int = start
  for at, number in line {
    invariant 0 <= credit < line.size and taken.size * line.size + credit == start + at * count
    invariant taken.size + rest.size == at and are_distinct(rest)
    invariant every earlier in taken { line[..at].has(earlier) }
    invariant every earlier in rest { line[..at].has(earlier) and not taken.has(earlier) }

    credit += count
    if credit >= line.size {
      credit -= line.size
      taken.add(number)
    } else {
      rest.push(number)
    }
  }

  (taken, rest)
}
