// The routes for inspecting a batch.
import error
import json { Json }
import random
import server/http { Request, Response, SignedIn }
import server/verbs { Verbs }
import ../access { Inspector }
import ../batch { Batch }
import ../draw { Draw, Round }
import ../ending { carry_out }
import ../inspection { Inspection }
import ../mark { Mark, Report }
import ../paging { Listing, Wanted }
import ../plan
import ../row { Name, RowNumber }
import ../state { database, Ending, State }
import ../views { MarkView, RowView }
import ./route_limits { whole_batch }

pub fn add_routes(edit router: http.Router<Text>) {
  router.read("GET /batches/:id/sample", list_sample)
  router.with(whole_batch, group => group.write("POST /batches/:id/sample", draw_sample))
  router.with(http.Options { ..whole_batch, max_body: row.max_row_body }, group => {
    group.write("PUT /batches/:id/sample/:number", mark_row)
  })
}

// Asking again changes nothing, and gets the batch as it stands.
fn draw_sample(inspector: Inspector, request: Request, id: Str) -> Response {
  database.write(request, inspector.caller, (state, _) => {
    var batch = access.find_batch(state, inspector.caller, id)
    match batch.stage {
      :open => fail error.conflict("the supplier hasn't frozen the batch yet", code: "not_frozen")
      :frozen => {
        batch.stage = :drawn(begin_inspection(state, id, batch))
        state.batches.put(id, batch)
      }
      :drawn(_) => {}
    }

    http.json_of(200, views.of_batch(state, id, batch))
  })
}

fn begin_inspection(state: State, id: Str, batch: Batch) -> Inspection {
  tolerance = state.tolerance
    else fail error.conflict("the manager hasn't set the tolerance yet", code: "no_tolerance")
  var typists = List<Name>(), rng = random.new(Random.bytes(8).load_le64(0))
  for stored in state.rows.all().under(id) { typists.push(stored.value().typist) }
  if typists.size != batch.row_count { panic("a batch has as many rows as it says") }
  strictness = state.record_of(batch.supplier).strictness()
  Inspection(Draw(plan.for_batch(batch.row_count, tolerance, strictness), typists, edit rng))
}

fn inspection_of(batch: Batch) -> Inspection {
  :drawn(inspection) = batch.stage
    else fail error.conflict("the batch's sample hasn't been drawn yet", code: "not_drawn")
  inspection
}

pub data SampledRow is Json { row: Int, sample: Round, typed: RowView, mark: MarkView? }

fn list_sample(
  caller: SignedIn<Text>,
  request: Request,
  id: Str,
  wanted: Wanted,
) -> Listing<SampledRow> {
  database.read(request, state => sample_for(state, caller, id, wanted))
}

pub fn sample_for(
  state: State,
  caller: SignedIn<Text>,
  id: Str,
  wanted: Wanted,
) -> Listing<SampledRow> {
  inspection = inspection_of(access.find_batch_with_sample(state, caller, id))
  needs_second = inspection.needs_second()
  page = state.rows.all().under(id).page(wanted.from, wanted.limit, ((_, number), typed) => {
    sample = try inspection.draw.round_of(number)
    if sample is :second and not needs_second { return none }
    SampledRow {
      row: number,
      sample,
      typed: views.of_row(typed, state.columns),
      mark: state.marks.get((id, number))
        .map(made => views.of_mark(made, typed.values, state.columns)),
    }
  })

  paging.listing(page)
}

fn mark_row(
  inspector: Inspector,
  request: Request,
  id: Str,
  number: RowNumber,
  report: Report,
) -> Response {
  database.write(request, inspector.caller, (state, tx) => {
    var batch = access.find_batch(state, inspector.caller, id)
    var inspection = inspection_of(batch)
    typed = error.found(state.rows.get((id, number)))
    finding = report.to_finding(typed.values, state.columns)
    if state.marks.get((id, number)) is some(earlier) {
      // A repeat succeeds even after the verdict, so it's safe to retry a mark whose reply was
      // lost.
      if earlier.finding == finding { return http.json_of(200, views.of_batch(state, id, batch)) }
      access.check_may_change(inspector, earlier)
    }

    if not inspection.mark(number, finding.is_error()) {
      fail error.conflict("that row isn't in a sample that's being marked", code: "not_markable")
    }

    batch.stage = :drawn(inspection)
    save_mark(edit state, id, batch, number, Mark {
      finding,
      inspector: tx.user_id,
      marked_at: tx.now,
    })

    http.json_of(200, views.of_batch(state, id, batch))
  })
}

// Saves a mark, and the batch that counts it. A verdict is carried out in the same change, so it's
// never left half done.
fn save_mark(edit state: State, id: Str, batch: Batch, number: RowNumber, made: Mark) {
  proved require state.batches.row(id) is some(earlier)
    and earlier.supplier == batch.supplier
    and not earlier.is_decided()
  claim if (old state).is_consistent() {
    state.originals_cover_rows() and state.originals_have_rows()
  }

  claim state.batches.row(id) is some(saved) and identical(saved, batch)
  claim state.marks.row((id, number)) == some(made)
  claim state.lists_marks_of(old state, id, :sample)

  state.batches.put(id, batch)
  state.marks.put((id, number), made)
  if batch.recorded_verdict() is some(verdict) {
    state.records.put(batch.supplier, state.record_of(batch.supplier).after(verdict))
  }

  if batch.verdict() is some(verdict) {
    carry_out(edit state, batch.supplier, id, Ending.of_verdict(verdict))
  }
}
