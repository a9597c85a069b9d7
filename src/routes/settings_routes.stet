// The routes for what the manager decides.
import error
import json { Json }
import server/http { Request, Response, SignedIn }
import server/verbs { Verbs }
import ../access { Manager }
import ../plan { Tolerance }
import ../row { Name, SentName }
import ../state { database, State }

pub fn add_routes(edit router: http.Router<Text>) {
  router.read("GET /settings", show)
  router.write("PUT /settings/tolerance", set_tolerance)
  router.with(http.Options { max_body: row.max_row_body }, group => {
    group.write("PUT /settings/columns", set_columns)
  })
}

data SettingsView { columns: List<Name>, tolerance_percent: Tolerance? }
SettingsView is Json { writes_null = true }

fn view(state: State) -> SettingsView {
  SettingsView { columns: state.columns, tolerance_percent: state.tolerance }
}

fn show(_: SignedIn<Text>) -> SettingsView { view(database.state()) }

type Columns = List<SentName> where 1 <= it.size <= row.max_columns, "must have 1 to 100 names"
data NewColumns is Json { columns: Columns }

fn set_columns(manager: Manager, request: Request, sent: NewColumns) -> Response {
  if Set.of(sent.columns).size != sent.columns.size {
    fail error.with_field(error.bad_request("must not repeat a name"), "columns")
  }

  database.write(request, manager, (state, _) => {
    if state.batches.size() > 0 and sent.columns != state.columns {
      fail error.conflict("the columns can't change once there's a batch", code: "columns_fixed")
    }

    state.columns = sent.columns
    http.json_of(200, view(state))
  })
}

data NewTolerance is Json { tolerance_percent: Tolerance }

// Inspections that have begun keep the plans that they have.
fn set_tolerance(manager: Manager, request: Request, sent: NewTolerance) -> Response {
  database.write(request, manager, (state, _) => {
    state.tolerance = sent.tolerance_percent
    http.json_of(200, view(state))
  })
}
