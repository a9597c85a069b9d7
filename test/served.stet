// What the scripts need to run the built server. Each is run in an empty folder, with the program's
// path in PROGRAM, a free port in PORT, and its address in URL.
import exec
import json { Json }
import settings
import web

data Login is Json { name: Text, password: Text }
data Session is Json { token: Text }
data NewAccount is Json { name: Text, password: Text, role: Text }
pub data Created is Json { id: Text }
pub data SentRow is Json { reference: Text, typist: Text, values: Map<Text, Text> }

pub const most_rows = 10_000
pub const most_columns = 100
const password = "a long password"

// Starts the server, and waits until it says that it's ready.
pub fn start() -> exec.Child {
  program = settings.program("PROGRAM") else panic("PROGRAM isn't set")
  options = exec.Start {
    output: :pipe,
    error: :inherit,
    overrides: exec.any_environment(),
    settings: [
      exec.EnvVar { name: "MANAGER_NAME", value: "mia" },
      exec.EnvVar { name: "MANAGER_PASSWORD", value: password },
      exec.EnvVar { name: "STET_MEMORY", value: "1G" },
    ],
  }

  :started(server) = exec.start(program, options) else panic("the server didn't start")
  if Exec.stream(server, :output)?.next() is none { panic("the server didn't start") }
  server
}

pub fn log_in(name: Str) -> web.Client {
  url = settings.url("URL") else panic("URL isn't set")
  var api = web.Client { site: web.site(url) }
  token = api.post_json<Session>("/login", json.encode(Login { name, password })).token
  api.auth = web.bearer_from_secret(copy token, url)
  api
}

pub fn hire(manager: web.Client, name: Str, role: Str) -> web.Client {
  _ = manager.post_json<Created>("/accounts", json.encode(NewAccount { name, password, role }))
  log_in(name)
}

pub fn put(api: web.Client, path: Url, body: Str) {
  _ = api.request(path, web.Request { method: "PUT", body: :bytes("application/json", body) })
}

// These come to nearly 10 MB of JSON. Their references begin with `prefix`.
pub fn largest_rows(columns: [Text], prefix: Str = "") -> List<SentRow> {
  values: Map<Text, Text> = Map.of(columns, column => (column, "1"))
  List.filled_by(most_rows, at => SentRow {
    reference: "{prefix}{at}",
    typist: "typist {at % 40}",
    values,
  })
}

pub data ShownRow is Json { row: Int, values: Map<Text, Text> }
data Page is Json { items: List<ShownRow>, next: Text? }

pub fn read_all(api: web.Client, path: Url) -> List<ShownRow> {
  var rows = List<ShownRow>(), from = ""
  loop {
    page = api.get_json<Page>("{path}?limit=1000&from={from}")
    rows.extend(page.items)
    from = page.next else return rows
  }
}

pub data Typist { typist: Text, rows: Int, marked: Int, errors: Int }
data Typists is Json { typists: List<Typist> }

pub fn typists_of(api: web.Client, id: Str) -> List<Typist> {
  api.get_json<Typists>("/batches/{id}/typists").typists
}

pub fn upload_body(rows: [SentRow]) -> Text {
  json.object().put("name", "March").put("rows", rows).finish()
}
