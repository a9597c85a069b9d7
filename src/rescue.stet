// A check of every row of a rejected batch. It's stored apart from the batch and its sample's
// marks, which never change after the verdict.
import json { Json }
import ./mark { Mark, Outcome }

pub type Phase = checking | imported | abandoned
pub Phase is Json

// Returns whether one change may take a rescue from `before` to `after`, where none means that it
// hasn't started.
pub table may_become(before: Phase?, after: Phase) -> Bool {
  none            | :checking               => true
  some(:checking) | :imported or :abandoned => true
  _               | _                       => false
}

// `supplier` is the batch's, and is repeated here so that their rescues can be listed.
pub data Rescue { supplier: Text, phase: Phase = :checking }

// `carried` stands for the sample's mark on the same row. Copies of a sample's corrections could be
// too large for one change to save.
pub type RescueMark = carried(Outcome) | made(Mark)

pub fn RescueMark.outcome_if_made(self) -> Outcome? {
  if self is :made(made) { made.finding.outcome() } else { none }
}

pub fn RescueMark.outcome(self) -> Outcome {
  match self {
    :carried(outcome) => outcome
    :made(made) => made.finding.outcome()
  }
}
