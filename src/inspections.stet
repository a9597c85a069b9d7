// The routes for inspecting a batch.
import error
import json { Json }
import random
import server/http { Request, Response, SignedIn }
import server/verbs { Verbs }
import ./access { Inspector }
import ./batch { Batch }
import ./batches
import ./draw { Draw, Round }
import ./inspection { Inspection }
import ./paging { Listing, Wanted }
import ./plan
import ./row { Name }
import ./state { database, State }

pub fn add_routes(edit router: http.Router<Text>) {
  router.read("GET /batches/:id/sample", list_sample)
  router.with(batches.whole_batch, group => group.write("POST /batches/:id/sample", draw_sample))
}

// Asking again changes nothing, and gets the batch as it stands.
fn draw_sample(inspector: Inspector, request: Request, id: Str) -> Response {
  database.write(request, inspector.caller, (state, _) => {
    var batch = access.find_batch(state, inspector.caller, id)
    match batch.stage {
      :open => fail error.conflict("the supplier hasn't frozen the batch yet", code: "not_frozen")
      :frozen => {
        batch.stage = :drawn(begin_inspection(state, id, batch, Random.bytes(8).load_le64(0)))
        state.batches.put(id, batch)
      }
      :drawn(_) => {}
    }

    http.json_of(200, batches.view(id, batch))
  })
}

fn begin_inspection(state: State, id: Str, batch: Batch, seed: u64) -> Inspection {
  tolerance = state.tolerance
    else fail error.conflict("the manager hasn't set the tolerance yet", code: "no_tolerance")
  var typists = List<Name>(), rng = random.new(seed)
  for stored in state.rows.all().under(id) { typists.push(stored.value().typist) }
  Inspection(Draw(plan.for_batch(batch.row_count, tolerance, :normal), typists, edit rng))
}

fn inspection_of(batch: Batch) -> Inspection {
  :drawn(inspection) = batch.stage
    else fail error.conflict("the batch's sample hasn't been drawn yet", code: "not_drawn")
  inspection
}

data SampledRow is Json {
  row: Int,
  sample: Round,
  reference: Text,
  typist: Text,
  values: Map<Text, Text>,
}

fn list_sample(
  caller: SignedIn<Text>,
  request: Request,
  id: Str,
  wanted: Wanted,
) -> Listing<SampledRow> {
  database.read(request, state => {
    inspection = inspection_of(access.find_batch_with_sample(state, caller, id))
    needs_second = inspection.needs_second()
    page = state.rows.all().under(id).page(wanted.from, wanted.limit, ((_, number), typed) => {
      sample = try inspection.draw.round_of(number)
      if sample is :second and not needs_second { return none }
      values = row.named(typed.values, state.columns)
      SampledRow { row: number, sample, reference: typed.reference, typist: typed.typist, values }
    })

    paging.listing(page)
  })
}
