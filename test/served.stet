// What the scripts need to run the built server. Each is run in an empty folder, with the program's
// path in PROGRAM, a free port in PORT, and its address in URL.
import exec
import json { Json }
import settings
import tasks
import unix
import web

data Login is Json { name: Text, password: Text }
data Session is Json { token: Text }
data NewAccount is Json { name: Text, password: Text, role: Text }
data Created is Json { id: Text }
data Batch is Json { status: Text }
pub data SentRow is Json { reference: Text, typist: Text, values: Map<Text, Text> }

pub const most_rows = 10_000
const most_columns = 100
const password = "a long password"

pub const correct = `{"result":"correct"}`

// The running server, with its manager and one supplier signed in.
pub type Service {
  server: exec.Child,
  pub manager: web.Client,
  pub supplier: web.Client,
  pub columns: List<Text>,
}

// Starts the server, and sets its tolerance and the columns "00", "01" and so on.
pub fn set_up(tolerance: Int = 2, column_count: Int = most_columns) -> Service {
  server = start()
  manager = log_in("mia")
  supplier = hire(manager, "acme", "supplier")
  columns = List.filled_by(column_count, at => at.zero_pad(2))
  put(manager, "/settings/columns", json.object().put("columns", columns).finish())
  put(manager, "/settings/tolerance", json.object().put("tolerance_percent", tolerance).finish())
  Service { server, manager, supplier, columns }
}

// Only what's really on the disk outlasts this.
pub fn Service.kill_and_restart(edit self) {
  _ = exec.stop(@server, :kill, 0s)
  @server = start()
}

pub fn Service.stop(edit self) {
  // On Windows, :term is a kill.
  stopped = exec.stop(@server, :term, 10s)
  if stopped is not :exited(0) and Process.system() is not :windows {
    panic("the server didn't stop cleanly")
  }
}

// Starts the server, and waits until it says that it's ready.
fn start() -> exec.Child {
  program = settings.program("PROGRAM") else panic("PROGRAM isn't set")
  options = exec.Start {
    output: :pipe,
    error: :inherit,
    overrides: exec.any_environment(),
    settings: [
      exec.EnvVar { name: "MANAGER_NAME", value: "mia" },
      exec.EnvVar { name: "MANAGER_PASSWORD", value: password },
      exec.EnvVar { name: "STET_MEMORY", value: "1G" },
    ],
  }

  :started(server) = exec.start(program, options) else panic("the server didn't start")
  if Exec.stream(server, :output)?.next() is none { panic("the server didn't start") }
  server
}

fn log_in(name: Str) -> web.Client {
  url = settings.url("URL") else panic("URL isn't set")
  var api = web.Client { site: web.site(url) }
  token = api.post_json<Session>("/login", json.encode(Login { name, password })).token
  api.auth = web.bearer_from_secret(copy token, url)
  api
}

pub fn hire(manager: web.Client, name: Str, role: Str) -> web.Client {
  _ = manager.post_json<Created>("/accounts", json.encode(NewAccount { name, password, role }))
  log_in(name)
}

pub fn put(api: web.Client, path: Url, body: Str) {
  _ = api.request(path, web.Request { method: "PUT", body: :bytes("application/json", body) })
}

pub fn upload_body(rows: [SentRow]) -> Text {
  json.object().put("name", "March").put("rows", rows).finish()
}

pub fn replacement_body(rows: [SentRow]) -> Text { json.object().put("rows", rows).finish() }

// Returns the new batch's id.
pub fn upload(supplier: web.Client, rows: [SentRow]) -> Text {
  supplier.post_json<Created>("/batches", upload_body(rows)).id
}

pub data Refusal is Json { error: Text, field: Text }

// Uploads rows that have to be refused.
pub fn refusal_of(supplier: web.Client, rows: [SentRow]) -> Refusal {
  request = web.Request { method: "POST", body: :bytes("application/json", upload_body(rows)) }
  :response(reply) = supplier.send("/batches", request) else panic("the upload got no reply")
  json.decode<Refusal>(reply.body)
}

// Sends a step that has no body, and whose reply is the batch.
pub fn post(api: web.Client, path: Url) { _ = api.post_json<Batch>(path, "\{}") }

pub fn status_of(api: web.Client, id: Str) -> Text { api.get_json<Batch>("/batches/{id}").status }

// Freezes an open batch, and has `inspector` draw its sample. Returns the sampled rows' numbers.
pub fn Service.draw(self, id: Str, inspector: web.Client) -> List<Int> {
  post(@supplier, "/batches/{id}/freeze")
  post(inspector, "/batches/{id}/sample")
  read_all(inspector, "/batches/{id}/sample").map(shown => shown.row)
}

// Uploads a batch, and has the manager draw its sample. Returns its id and the sampled rows'
// numbers.
pub fn Service.begin(self, rows: [SentRow]) -> (Text, List<Int>) {
  id = upload(@supplier, rows)
  (id, @draw(id, @manager))
}

// Has the manager give each of these rows the same mark in the batch's rescue, eight at a time.
pub fn Service.check_rows(self, id: Str, numbers: [Int], report: Str) {
  manager = @manager
  _ = tasks.map_index(8, first => {
    for at in first..numbers.size by 8 {
      put(manager, "/batches/{id}/rescue/{numbers[at]}", report)
    }
  })
}

pub fn every_row_but(numbers: [Int]) -> List<Int> {
  List.filled_by(most_rows, at => at + 1).filter(number => not numbers.has(number))
}

// These come to nearly 10 MB of JSON. Their references begin with `prefix`.
pub fn largest_rows(columns: [Text], prefix: Str = "") -> List<SentRow> {
  values: Map<Text, Text> = Map.of(columns, column => (column, "1"))
  List.filled_by(most_rows, at => SentRow {
    reference: "{prefix}{at}",
    typist: "typist {at % 40}",
    values,
  })
}

pub data ShownRow is Json { row: Int, values: Map<Text, Text> }
data Page is Json { items: List<ShownRow>, next: Text? }

pub fn read_all(api: web.Client, path: Url) -> List<ShownRow> {
  var rows = List<ShownRow>(), from = ""
  loop {
    page = api.get_json<Page>("{path}?limit=1000&from={from}")
    rows.extend(page.items)
    from = page.next else return rows
  }
}

pub data Typist { typist: Text, rows: Int, marked: Int, errors: Int }
data Typists is Json { typists: List<Typist> }

pub fn typists_of(api: web.Client, id: Str) -> List<Typist> {
  api.get_json<Typists>("/batches/{id}/typists").typists
}
