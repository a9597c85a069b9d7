// A supplier's delivery of typed rows. The rows themselves are in a table of their own.
import json { Json }
import ./inspection { Inspection, Verdict }
import ./plan
import ./row { Name, RowCount }

pub type Stage = open | frozen | drawn(Inspection)

pub data Batch {
  supplier: Text,
  name: Name,
  uploaded_at: Moment,
  row_count: RowCount,
  stage: Stage = :open,
}

// Where a batch stands, as clients are told.
pub type Status = open | frozen | first_sample | second_sample | accepted | rejected
pub Status is Json

pub fn Batch.status(self) -> Status {
  match @stage {
    :open => :open
    :frozen => :frozen
    :drawn(inspection) => match inspection.progress {
      :marking(:first) => :first_sample
      :marking(:second) => :second_sample
      :decided(:accepted) => :accepted
      :decided(:rejected) => :rejected
    }
  }
}

pub fn Batch.verdict(self) -> Verdict? {
  :drawn(inspection) = @stage else return none
  if inspection.progress is :decided(verdict) { verdict } else { none }
}

pub fn Batch.is_decided(self) -> Bool { @verdict() is not none }

// Returns the verdict, if it's one that goes on the supplier's record.
pub fn Batch.recorded_verdict(self) -> Verdict? {
  spec is_large = @stage is :drawn(begun)
    and (@row_count >= 1_000
      or plan.is_large_enough(@row_count, begun.draw.plan.tolerance_percent, :normal))
  claim (result is some(:rejected)) == (@verdict() is some(:rejected))
  claim (result is some(:accepted)) == (@verdict() is some(:accepted) and is_large)

  :drawn(inspection) = @stage else return none
  is_small = @row_count < plan.rows_for_record(inspection.draw.plan.tolerance_percent)
  if is_small and @verdict() is some(:accepted) { none } else { @verdict() }
}

// The routes and the rules on the data both go by `status`, `verdict` and `is_decided`, so no rule
// would notice a slip in one.
pub proof fn outcome_follows_inspection(batch: Batch) {
  spec is_accepted = batch.stage is :drawn(begun) and begun.progress is :decided(:accepted)
  spec is_rejected = batch.stage is :drawn(begun) and begun.progress is :decided(:rejected)
  claim (batch.status() is :accepted) == is_accepted
    and (batch.status() is :rejected) == is_rejected
  claim (batch.verdict() is some(:accepted)) == is_accepted
  claim (batch.verdict() is some(:rejected)) == is_rejected
  claim batch.is_decided() == (is_accepted or is_rejected)
}

// Returns whether one change may take a batch from `before` to `after`, where none means that it
// doesn't exist.
pub fn may_become(before: Batch?, after: Batch?) -> Bool {
  earlier = before else return after is some(new) and new.stage is :open
  later = after else return earlier.stage is :open
  is_same_batch = later.supplier == earlier.supplier and later.row_count == earlier.row_count
  match earlier.stage {
    :open => later.supplier == earlier.supplier and later.stage is :open | :frozen
    :frozen => is_same_batch and later.stage is not :open
    :drawn(_) => is_same_batch and later.stage is :drawn(_)
  }
}

// Returns whether `after` still has whatever samples and plan `before` had.
pub fn keeps_draw(before: Batch?, after: Batch?) -> Bool {
  some(:drawn(earlier)) = before?.stage else return true
  after?.stage is some(:drawn(later)) and later.draw == earlier.draw
}

// Returns whether `after` is just as `before` was, if that had a verdict.
pub fn keeps_verdict(before: Batch?, after: Batch?) -> Bool {
  earlier = before else return true
  not earlier.is_decided() or after == before
}
