// The route by which a manager waives a reference's known errors.
import error
import json { Json }
import server/http { Request, Response }
import server/verbs { Verbs }
import ../access { Manager }
import ../row { SentName }
import ../state { database }

pub fn add_routes(edit router: http.Router<Text>) {
  router.write("POST /suppliers/:id/waivers", waive)
}

data Waiver is Json { reference: SentName }

fn waive(manager: Manager, request: Request, id: Str, sent: Waiver) -> Response {
  database.write(request, manager, (state, _) => {
    if not state.any_error_stands((id, sent.reference)) { fail error.not_found() }
    state.known_errors.remove((id, sent.reference))
    http.empty(204)
  })
}
