// Which of a batch's rows are inspected.
//
// The rows are lined up typist by typist, and a sample takes rows at even steps along that line,
// from a random start. So every row is equally likely to be drawn, however the supplier names its
// typists, and each typist gets their share of the sample to within one row.
import json { Json }
import random { Rng }
import server/store
import ./plan { Plan }
import ./row { Name }
import ./typist { key_of }

pub type Round = first | second
pub Round is Json

// The numbers of the rows in both samples. The second is drawn along with the first, whether or not
// it will be needed, so that nothing is left to chance once an inspection has begun.
pub type Draw {
  pub readonly plan: Plan,
  pub readonly first: Set<Int>,
  pub readonly second: Set<Int>,
}
  // No row is sampled twice, and neither sample is short.
  claim @first.size == @plan.first_size and @second.size == @plan.second_size
  claim every number in @first { not @second.has(number) }

pub Draw is Equal
pub Draw is store.Row

// `typists` has the typist of each of the batch's rows, in order.
pub fn Draw.new(plan: Plan, typists: [Name], edit rng: Rng) -> Draw {
  require plan.first_size + plan.second_size <= typists.size
  claim result.plan == plan
  claim every number in result.first { 1 <= number <= typists.size }
  claim every number in result.second { 1 <= number <= typists.size }

  turns = typist_turns(typists, edit rng)
  line = line_up(turns, edit rng)
  (first, rest) = take_evenly(line, turns, plan.first_size, rng.below(line.size), edit rng)
  if plan.second_size == 0 { return Draw { plan, first, second: Set() } }
  (second, _) = take_evenly(rest, turns, plan.second_size, rng.below(rest.size), edit rng)
  Draw { plan, first, second }
}

// Returns none if the row is in neither sample.
pub fn Draw.round_of(self, number: Int) -> Round? {
  if @first.has(number) { :first } else if @second.has(number) { :second } else { none }
}

spec fn are_distinct(numbers: [Int]) -> Bool {
  every i in 0..numbers.size {
    every j in 0..i { numbers[i] != numbers[j] }
  }
}

// Gives each typist a random turn in the line. Returns that of each row's typist.
fn typist_turns(typists: [Name], edit rng: Rng) -> List<u64> {
  claim result.size == typists.size

  var turns = Map<Text, u64>()
  typists.map(name => turns.get_or_insert(key_of(name), rng.next()))
}

// Returns the rows' numbers with each typist's together. Both the typists and their rows are in a
// random order, or a supplier could put its errors at the same steps as a sample takes, and have
// most samples miss them all.
fn line_up(turns: [u64], edit rng: Rng) -> List<Int> {
  claim result.size == turns.size and are_distinct(result)
  claim every number in result { 1 <= number <= turns.size }

  places = turns.map(turn => (turn, rng.next()))
  var line = List.filled_by(turns.size, at => at + 1)
  line.sort_by(number => places[number - 1])
  line
}

// Takes `count` numbers along the line, at even steps within each typist's rows. Returns those, and
// the rest in their order. Each number is taken for exactly `count` of the possible starts.
fn take_evenly(
  line: [Int],
  turns: [u64],
  count: Size,
  start: Size,
  edit rng: Rng,
) -> (Set<Int>, List<Int>) {
  require count <= line.size, start < line.size
  proved require are_distinct(line)
  claim result.0.size == count and result.1.size == line.size - count
  claim are_distinct(result.1)
  claim every number in result.0 { line.has(number) }
  claim every number in result.1 { line.has(number) and not result.0.has(number) }

  var taken = Set<Int>(), rest = List<Int>(), credit: Int = start
  for at, number in line {
    invariant 0 <= credit < line.size
    invariant 0 <= taken.size * line.size + credit - at * count < line.size
    invariant taken.size + rest.size == at and are_distinct(rest)
    invariant every earlier in taken { line[..at].has(earlier) }
    invariant every earlier in rest { line[..at].has(earlier) and not taken.has(earlier) }

    if at > 0 and turns[number - 1] != turns[line[at - 1] - 1] {
      credit = restart(credit, at * count % line.size, line.size, edit rng)
    }

    credit += count
    if credit >= line.size {
      credit -= line.size
      taken.add(number)
    } else {
      rest.push(number)
    }
  }

  (taken, rest)
}

// Returns the credit from a new start, chosen among those that would have taken as many rows so
// far. `from_zero` is the credit that a start of 0 would have by now. This is Chromy's sequential
// method.
//
// With one start for the whole line, a supplier could size its typists so that the wrong rows keep
// falling at the same part of each step, and most samples would miss them all.
fn restart(credit: Int, from_zero: Int, line_size: Int, edit rng: Rng) -> Int {
  require 0 <= credit < line_size, 0 <= from_zero < line_size
  claim 0 <= result < line_size and (result < from_zero) == (credit < from_zero)

  if credit < from_zero { rng.below(from_zero) } else { rng.between(from_zero, line_size - 1) }
}
