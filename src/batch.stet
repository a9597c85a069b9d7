// A supplier's delivery of typed rows. The rows themselves are in a table of their own.
import json { Json }
import ./row { Name, RowCount }

pub type Stage = open | frozen

pub data Batch {
  supplier: Text,
  name: Name,
  uploaded_at: Moment,
  row_count: RowCount,
  stage: Stage = :open,
}

// Where a batch stands, as clients are told.
pub type Status = open | frozen
pub Status is Json

pub fn Batch.status(self) -> Status {
  match @stage {
    :open => :open
    :frozen => :frozen
  }
}

// Returns whether one change may take a batch from `before` to `after`, where none means that it
// doesn't exist.
pub fn may_become(before: Batch?, after: Batch?) -> Bool {
  earlier = before else return after is some(new) and new.stage is :open
  later = after else return earlier.stage is :open
  match earlier.stage {
    :open => later.supplier == earlier.supplier
    :frozen => later == earlier
  }
}
