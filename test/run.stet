// Takes the largest batch that's allowed through the built server, from its upload to the main
// table, with real sockets and files. It's run in an empty folder, with the program's path in
// PROGRAM, a free port in PORT, and its address in URL.
import exec
import json { Json }
import settings
import unix
import web

data Login is Json { name: Text, password: Text }
data Session is Json { token: Text }
data NewAccount is Json { name: Text, password: Text, role: Text }
data Created is Json { id: Text }
data Batch is Json { status: Text }
data SentRow is Json { reference: Text, typist: Text, values: Map<Text, Text> }
data ShownRow is Json { row: Int, values: Map<Text, Text> }
data Page is Json { items: List<ShownRow>, next: Text? }

const most_rows = 10_000
const most_columns = 100
const password = "a long password"

// Starts the server, and waits until it says that it's ready.
fn start() -> exec.Child {
  program = settings.program("PROGRAM") else panic("PROGRAM isn't set")
  options = exec.Start {
    output: :pipe,
    error: :inherit,
    overrides: exec.any_environment(),
    settings: [
      exec.EnvVar { name: "MANAGER_NAME", value: "mia" },
      exec.EnvVar { name: "MANAGER_PASSWORD", value: password },
    ],
  }

  :started(server) = exec.start(program, options) else panic("the server didn't start")
  if Exec.stream(server, :output)?.next() is none { panic("the server didn't start") }
  server
}

fn log_in(name: Str) -> web.Client {
  url = settings.url("URL") else panic("URL isn't set")
  var api = web.Client { site: web.site(url) }
  token = api.post_json<Session>("/login", json.encode(Login { name, password })).token
  api.auth = web.bearer_from_secret(copy token, url)
  api
}

fn hire(manager: web.Client, name: Str, role: Str) -> web.Client {
  _ = manager.post_json<Created>("/accounts", json.encode(NewAccount { name, password, role }))
  log_in(name)
}

fn put(api: web.Client, path: Url, body: Str) {
  _ = api.request(path, web.Request { method: "PUT", body: :bytes("application/json", body) })
}

fn read_all(api: web.Client, path: Url) -> List<ShownRow> {
  var rows = List<ShownRow>(), from = ""
  loop {
    page = api.get_json<Page>("{path}?limit=1000&from={from}")
    rows.extend(page.items)
    from = page.next else return rows
  }
}

// These come to nearly 10 MB of JSON.
fn largest_rows(columns: [Text]) -> List<SentRow> {
  values: Map<Text, Text> = Map.of(columns, column => (column, "1"))
  List.filled_by(most_rows, at => SentRow { reference: "{at}", typist: "typist {at % 40}", values })
}

fn main() {
  var server = start()
  manager = log_in("mia")
  (supplier, inspector) = (hire(manager, "acme", "supplier"), hire(manager, "ivy", "inspector"))
  columns = List.filled_by(most_columns, at => at.zero_pad(2))
  put(manager, "/settings/columns", json.object().put("columns", columns).finish())
  put(manager, "/settings/tolerance", `{"tolerance_percent":2}`)

  rows = largest_rows(columns)
  upload = json.object().put("name", "March").put("rows", rows).finish()
  id = supplier.post_json<Created>("/batches", upload).id
  put(supplier, "/batches/{id}/rows", json.object().put("rows", rows).finish())
  _ = supplier.post_json<Batch>("/batches/{id}/freeze", "\{}")
  _ = inspector.post_json<Batch>("/batches/{id}/sample", "\{}")
  sample = read_all(inspector, "/batches/{id}/sample")
  if sample.size != 225 { panic("the sample has the wrong size") }

  for at, sampled in sample {
    report = if at == 0 {
      `{"result":"wrong","corrections":{"00":"2"}}`
    } else {
      `{"result":"correct"}`
    }

    put(inspector, "/batches/{id}/sample/{sampled.row}", report)
  }

  // All of it is really on the disk.
  _ = exec.stop(server, :kill, 0s)
  server = start()
  if read_all(inspector, "/batches/{id}/sample") != sample { panic("the sample has changed") }
  imported = read_all(manager, "/table")
  if imported.size != most_rows { panic("the batch wasn't imported in full") }
  corrected = imported.filter(shown => shown.values["00"] == "2").map(shown => shown.row)
  if corrected != [sample[0].row] { panic("the correction is lost or misplaced") }

  // On Windows, :term is a kill.
  stopped = exec.stop(server, :term, 10s)
  if stopped is not :exited(0) and Process.system() is not :windows {
    panic("the server didn't stop cleanly")
  }
}
