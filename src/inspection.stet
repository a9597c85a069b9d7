// How the marks on a batch's samples lead to a verdict.
import json { Json }
import server/store
import ./draw { Draw, Round }

pub type Verdict = accepted | rejected
pub type Progress = marking(Round) | decided(Verdict)

pub Verdict is Json

// Whether each row that has been marked is wrong, by the row's number.
pub type Marks = Map<Int, Bool>

// `progress` is stored because the rules on the main table ask for it once for each imported row.
pub type Inspection {
  pub readonly draw: Draw,
  pub readonly first_marks: Marks,
  pub readonly second_marks: Marks,
  pub readonly progress: Progress,
}
  claim @progress == judge(@draw, @first_marks, @second_marks)

  // Only sampled rows are marked, and the second sample only if the first didn't settle it.
  claim every number, _ in @first_marks { @draw.first.has(number) }
  claim every number, _ in @second_marks { @draw.second.has(number) }
  claim @second_marks.size == 0 or @draw.first.all(number => @first_marks.has(number))
  claim @second_marks.size == 0
    or @draw.plan.first_limit
      < @first_marks.count((_, is_wrong) => is_wrong)
      <= @draw.plan.total_limit

pub Inspection is Equal
pub Inspection is store.Row

pub fn Inspection.new(take draw: Draw) -> Inspection {
  claim result.draw == old draw and result.first_marks.size == 0 and result.second_marks.size == 0

  Inspection { draw, first_marks: Map(), second_marks: Map(), progress: :marking(:first) }
}

pub fn errors(marks: Marks) -> Int { marks.count((_, is_wrong) => is_wrong) }

// A sample is only judged once all of its rows are marked, so the order of marking doesn't matter.
fn judge(draw: Draw, first_marks: Marks, second_marks: Marks) -> Progress {
  spec first_is_marked = every number in draw.first { first_marks.has(number) }
  spec second_is_marked = every number in draw.second { second_marks.has(number) }
  spec in_first = first_marks.count((_, is_wrong) => is_wrong)
  spec in_all = in_first + second_marks.count((_, is_wrong) => is_wrong)
  spec is_doubtful = draw.plan.first_limit < in_first <= draw.plan.total_limit
  claim (result is :marking(:first)) == not first_is_marked
  claim (result is :marking(:second)) == (first_is_marked and is_doubtful and not second_is_marked)
  claim if result is :decided(verdict) {
    (verdict is :accepted)
      == if is_doubtful {
        in_all <= draw.plan.total_limit
      } else {
        in_first <= draw.plan.first_limit
      }
  }

  if not draw.first.all(number => first_marks.has(number)) { return :marking(:first) }
  first_errors = errors(first_marks)
  if first_errors <= draw.plan.first_limit { return :decided(:accepted) }
  if first_errors > draw.plan.total_limit { return :decided(:rejected) }
  if not draw.second.all(number => second_marks.has(number)) { return :marking(:second) }
  all_errors = first_errors + errors(second_marks)
  :decided(if all_errors <= draw.plan.total_limit { :accepted } else { :rejected })
}

pub proof fn verdict_is_within_limits(inspection: Inspection) {
  spec wrong_rows = inspection.first_marks.count((_, is_wrong) => is_wrong)
    + inspection.second_marks.count((_, is_wrong) => is_wrong)

  // No batch is accepted with more wrong rows than the plan allows, or rejected with none.
  claim if inspection.progress is :decided(:accepted) {
    wrong_rows <= inspection.draw.plan.total_limit
  }

  claim if inspection.progress is :decided(:rejected) { wrong_rows > 0 }

  // No batch is left waiting for a sample that has no rows.
  claim if inspection.progress is :marking(:second) { inspection.draw.second.size > 0 }
}

// Returns whether the first sample has called for the second, which may since have been marked.
pub fn Inspection.needs_second(self) -> Bool {
  @progress is :marking(:second) or @second_marks.size > 0
}

// Returns whether the row was marked as wrong, or none if it hasn't been marked.
pub fn Inspection.is_wrong(self, number: Int) -> Bool? {
  @first_marks.get(number) else @second_marks.get(number)
}

// Marks a row, or changes its mark. Returns false unless it's in the sample that's being marked.
pub fn Inspection.mark(edit self, number: Int, is_wrong: Bool) -> Bool {
  spec in_first = old @progress is :marking(:first) and (old @draw).first.has(number)
  spec in_second = old @progress is :marking(:second) and (old @draw).second.has(number)
  claim result == (in_first or in_second)
  claim identical(@draw, old @draw)
  claim if not result { identical(self, old self) }
  claim every other: Int {
    @first_marks.get(other)
      == if in_first and other == number { some(is_wrong) } else { (old @first_marks).get(other) }
  }

  claim every other: Int {
    @second_marks.get(other)
      == if in_second and other == number { some(is_wrong) } else { (old @second_marks).get(other) }
  }

  claim if result { @is_wrong(number) == some(is_wrong) }
  claim every other: Int {
    if other != number { @is_wrong(other) == (old self).is_wrong(other) }
  }

  match @progress {
    :marking(:first) if @draw.first.has(number) => @first_marks[number] = is_wrong
    :marking(:second) if @draw.second.has(number) => @second_marks[number] = is_wrong
    else => return false
  }

  @progress = judge(@draw, @first_marks, @second_marks)
  true
}
