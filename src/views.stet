// How a batch, a row and a mark are shown, by whichever route shows them.
import format { Flat }
import json { Json }
import ./batch { Batch, Status }
import ./inspection { Inspection, Marks }
import ./mark { Mark, Outcome }
import ./plan { Plan }
import ./rescue { Phase }
import ./row { Name, Row, Value }
import ./state { State }

pub data BatchView is Json {
  id: Text,
  supplier: Text,
  name: Text,
  uploaded_at: Moment,
  rows: Int,
  status: Status,
  inspection: InspectionView?,
  rescue: RescueView?,
}

pub data InspectionView { plan: Plan, first_sample: Tally, second_sample: Tally? }
pub data Tally { marked: Int, errors: Int }
pub data RescueView { state: Phase, marked: Int, errors: Int }

fn tally(marks: Marks) -> Tally {
  Tally { marked: marks.size, errors: inspection.errors(marks) }
}

fn inspection_view(begun: Inspection) -> InspectionView {
  InspectionView {
    plan: begun.draw.plan,
    first_sample: tally(begun.first_marks),
    second_sample: if begun.needs_second() { tally(begun.second_marks) } else { none },
  }
}

fn rescue_view(state: State, id: Str) -> RescueView? {
  RescueView {
    state: try state.phase_of(id),
    marked: state.rescue_marks.count_under(id),
    errors: state.rescue_marks.count_by(it => it.errors, id),
  }
}

pub fn of_batch(state: State, id: Str, batch: Batch) -> BatchView {
  BatchView {
    id,
    supplier: batch.supplier,
    name: batch.name,
    uploaded_at: batch.uploaded_at,
    rows: batch.row_count,
    status: batch.status(),
    inspection: if batch.stage is :drawn(begun) { inspection_view(begun) } else { none },
    rescue: rescue_view(state, id),
  }
}

// What every list of rows shows of each. These are written among the fields of the list's item.
pub type RowView = Flat<RowFields>
pub data RowFields is Json { reference: Text, typist: Text, values: Map<Text, Text> }

pub fn of_row(shown: Row, columns: [Name]) -> RowView {
  values = row.named(shown.values, columns)
  Flat(RowFields { reference: shown.reference, typist: shown.typist, values })
}

pub data MarkView {
  result: Outcome,
  corrections: Map<Text, Value>,
  inspector: Text,
  marked_at: Moment,
}

pub fn of_mark(made: Mark, typed: [Value], columns: [Name]) -> MarkView {
  report = made.finding.to_report(typed, columns)
  MarkView {
    result: report.result,
    corrections: report.corrections,
    inspector: made.inspector,
    marked_at: made.marked_at,
  }
}
