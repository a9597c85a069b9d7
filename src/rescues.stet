// The routes for rescuing a rejected batch.
import error
import server/http { Request, Response }
import server/verbs { Verbs }
import ./access { Manager }
import ./batches
import ./known_errors
import ./rescue { Rescue }
import ./state { database, State }

pub fn add_routes(edit router: http.Router<Text>) {
  router.with(batches.whole_batch, group => group.write("POST /batches/:id/rescue", start))
}

// Starting again changes nothing, and gets the batch as it stands.
fn start(manager: Manager, request: Request, id: Str) -> Response {
  database.write(request, manager, (state, _) => {
    batch = access.find_any_batch(state, manager, id)
    if batch.status() is not :rejected {
      fail error.conflict("only a rejected batch can be rescued", code: "not_rejected")
    }

    if not state.rescues.has(id) {
      carry_marks(edit state, id)
      check_known_errors(state, batch.supplier, id)
      take_back_originals(edit state, batch.supplier, id)
      state.rescues.insert(id, Rescue { supplier: batch.supplier })
    }

    http.json_of(200, batches.view(state, id, batch))
  })
}

fn carry_marks(edit state: State, id: Str) {
  keys = state.marks.keys_in(:under(id))
  for key in keys {
    outcome = state.carried_outcome(key) else continue
    state.rescue_marks.insert(key, :carried(outcome))
  }
}

// Fails with 409 for the first row that goes against a known error, even with its corrections.
fn check_known_errors(state: State, supplier_id: Str, id: Str) {
  keys = state.rows.keys_in(:under(id))
  for at, key in keys {
    known_errors.enforce_at(state, supplier_id, at, state.rescued_row(key) else continue)
  }
}

// Fails with 409 for the first row whose reference isn't free.
fn take_back_originals(edit state: State, supplier_id: Str, id: Str) {
  keys = state.rows.keys_in(:under(id))
  for at, key in keys {
    typed = state.rows.get(key) else panic("the key was just listed")
    batches.take_original(edit state, supplier_id, id, at, typed.reference)
  }
}
