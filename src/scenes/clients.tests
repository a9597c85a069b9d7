// The people in the scenes, and the requests that they often send. A scene runs the real server on
// a simulated network, disk and clock.
import json { Json }
import server/scenarios { Reply, TestClient, anonymous, as_user }
import ../main
import ../row { SentRow }

const manager_settings: List<Text> = ["MANAGER_NAME=mia", "MANAGER_PASSWORD=mia password"]

pub fn with_server(scene: fn()) { scenarios.run(main.main, settings: manager_settings, scene) }

pub fn log_in(name: Str) -> TestClient {
  as_user(name)
    .with_login(anonymous().post("/login", "name={name}&password={name}+password", :form))
}

// Returns the new account's id.
pub fn add_account(manager: TestClient, name: Str, role: Str) -> Text {
  body = json.object().put("name", name).put("password", "{name} password").put("role", role)
  manager.post("/accounts", body.finish()).text_at("id")
}

pub fn hire(manager: TestClient, name: Str, role: Str) -> TestClient {
  _ = add_account(manager, name, role)
  log_in(name)
}

// Logs the manager in, and has her set the service up. At a tolerance of 50 a normal sample has 9
// rows.
pub fn set_up(tolerance: Str = "50") -> TestClient {
  mia = log_in("mia")
  expect mia.put("/settings/columns", `{"columns":["payee","amount"]}`).status() == 200
  expect set_tolerance(mia, tolerance).status() == 200
  mia
}

pub fn set_tolerance(manager: TestClient, percent: Str) -> Reply {
  manager.put("/settings/tolerance", "\{\"tolerance_percent\":{percent}}")
}

pub fn invoice(reference: Str, payee: Str, amount: Str, typist: Str = "Tom") -> SentRow {
  SentRow { reference, typist, values: Map.of_pairs([("payee", payee), ("amount", amount)]) }
}

// Returns the rows inv-1 and so on, each typed as Ann and 80.00.
pub fn invoices(row_count: Int, prefix: Str = "inv") -> List<SentRow> {
  typed_by(List.filled<Text>(row_count, "Tom"), prefix)
}

// The same, with one row for each of these typists.
pub fn typed_by(typists: [Text], prefix: Str = "inv") -> List<SentRow> {
  List.filled_by(typists.size, at => invoice("{prefix}-{at + 1}", "Ann", "80.00", typists[at]))
}

// These would show a mix-up of rows: three typists take turns, and row n has the amount n.
pub fn varied_invoices(row_count: Int, prefix: Str) -> List<SentRow> {
  List.filled_by(row_count, at => {
    invoice("{prefix}-{at + 1}", "payee of {prefix}", "{at + 1}", "typist {at % 3}")
  })
}

// The batch is named for the prefix of its first reference, so that it can be told from others.
pub fn upload_body(rows: [SentRow]) -> Text {
  name = if rows.first() is some(first) { first.reference.cut_last('-').0 } else { "empty" }
  json.object().put("name", name).put("rows", rows).finish()
}

pub fn replacement_body(rows: [SentRow]) -> Text { json.object().put("rows", rows).finish() }

pub fn send(supplier: TestClient, rows: [SentRow]) -> Reply {
  supplier.post("/batches", upload_body(rows))
}

pub fn send_instead(supplier: TestClient, path: Str, rows: [SentRow]) -> Reply {
  supplier.put("{path}/rows", replacement_body(rows))
}

// Sends rows that have to be taken in. Returns the new batch's path.
pub fn upload(supplier: TestClient, rows: [SentRow]) -> Text { path_of(send(supplier, rows)) }

// Uploads a batch and freezes it. Returns its path.
pub fn deliver(supplier: TestClient, rows: [SentRow]) -> Text {
  path = upload(supplier, rows)
  expect supplier.post("{path}/freeze", "").text_at("status") == "frozen"
  path
}

pub fn path_of(created: Reply) -> Text {
  expect created.status() == 201
  "/batches/{created.text_at("id")}"
}

// Returns the code of a 409, and then its field if it names one. Returns "" for a 200 or a 201, and
// expects nothing else.
pub fn conflict_in(reply: Reply) -> Text {
  if reply.status() is 200 | 201 { return "" }
  expect reply.status() == 409
  code = reply.text_at("error")
  if reply.body.contains(`"field"`) { "{code} {reply.text_at("field")}" } else { code }
}

// Returns the field that a 400 names.
pub fn fault_in(refusal: Reply) -> Text {
  expect refusal.status() == 400
  refusal.text_at("field")
}

// Returns the numbers of the rows in the batch's "first" or "second" sample.
pub fn sampled(client: TestClient, path: Str, round: Str) -> List<Int> {
  listed = client.get("{path}/sample?limit=1000")
  var numbers = List<Int>()
  for at in 0..listed.int_at("items.size") {
    if listed.text_at("items.{at}.sample") == round {
      numbers.push(listed.int_at("items.{at}.row"))
    }
  }

  numbers
}

pub data Team { manager: TestClient, inspector: TestClient, supplier: TestClient }

pub fn team(tolerance: Str = "50") -> Team {
  manager = set_up(tolerance)
  Team {
    manager,
    inspector: hire(manager, "ivy", "inspector"),
    supplier: hire(manager, "acme", "supplier"),
  }
}

// Returns the path of the supplier's record, once they have a batch.
pub fn Team.record(self) -> Text {
  "/suppliers/{@supplier.get("/batches?limit=1").text_at("items.0.supplier")}"
}

// Has `client` waive one of the supplier's references. Returns the reply's status.
pub fn Team.waive(self, client: TestClient, reference: Str) -> Int {
  client.post("{@record()}/waivers", json.object().put("reference", reference).finish()).status()
}

// Delivers a batch and draws its sample. Returns its path.
pub fn Team.begin(self, rows: [SentRow]) -> Text {
  path = deliver(@supplier, rows)
  expect @inspector.post("{path}/sample", "").text_at("status") == "first_sample"
  path
}

pub const correct = `{"result":"correct"}`
pub const wrong = `{"result":"wrong","corrections":{"amount":"fixed"}}`
pub const no_original = `{"result":"no_original"}`

pub fn correction(column: Str, value: Str) -> Text {
  corrections = json.object().put(column, value)
  json.object().put("result", "wrong").object("corrections", corrections).finish()
}

pub fn amount_is(value: Str) -> Text { correction("amount", value) }

// Freezes an open batch, draws its sample and makes these marks in order. Returns its status
// afterward.
pub fn Team.inspect(self, path: Str, marks: [(Int, Text)]) -> Text {
  expect @supplier.post("{path}/freeze", "").status() == 200
  expect @inspector.post("{path}/sample", "").status() == 200
  for (number, report) in marks {
    expect @inspector.put("{path}/sample/{number}", report).status() == 200
  }

  @inspector.get(path).text_at("status")
}

// Marks all of one sample, with `errors` rows wrong. Returns the batch's status afterward.
pub fn Team.mark_sample(self, path: Str, round: Str, errors: Int) -> Text {
  for at, number in sampled(@inspector, path, round) {
    report = if at < errors { wrong } else { correct }
    expect @inspector.put("{path}/sample/{number}", report).status() == 200
  }

  @inspector.get(path).text_at("status")
}

// Has a batch of these rows rejected by one mark for each of them. Returns its path.
pub fn Team.reject(self, rows: [SentRow], reports: [Text]) -> Text {
  path = upload(@supplier, rows)
  expect @inspect(path, List.filled_by(reports.size, at => (at + 1, reports[at]))) == "rejected"
  path
}

// Sends a manager's step of a rescue, which is "" for the start, "/import" or "/abandon".
pub fn Team.rescue(self, path: Str, step: Str = "") -> Reply {
  @manager.post("{path}/rescue{step}", "")
}

// Returns the state of the batch's rescue, and how many rows it has marked and wrong.
pub fn rescue_in(shown: Reply) -> (Text, Int, Int) {
  expect shown.status() == 200 and shown.text_at("status") == "rejected"
  (shown.text_at("rescue.state"), shown.int_at("rescue.marked"), shown.int_at("rescue.errors"))
}

// Returns the number in `field` of each item of a list, from all of its pages. `query` ends with a
// "?" or an "&".
pub fn all_listed(client: TestClient, query: Str, field: Str = "row") -> List<Int> {
  var numbers = List<Int>(), from = ""
  loop {
    page = client.get("{query}from={from}")
    for at in 0..page.int_at("items.size") { numbers.push(page.int_at("items.{at}.{field}")) }
    if page.json_at("next") == "null" { return numbers }
    from = page.text_at("next")
  }
}

pub fn unmarked(client: TestClient, path: Str) -> List<Int> {
  all_listed(client, "{path}/rescue?unmarked=true&")
}

// Marks one row in a batch's rescue.
pub fn check_row(client: TestClient, path: Str, number: Int, report: Str) -> Reply {
  client.put("{path}/rescue/{number}", report)
}

// Returns the conflict that an upload of one row gets. If it's taken in, this withdraws it again,
// and returns "".
pub fn objection_to(supplier: TestClient, reference: Str, payee: Str, amount: Str) -> Text {
  reply = send(supplier, [invoice(reference, payee, amount)])
  conflict = conflict_in(reply)
  if conflict == "" { expect supplier.delete(path_of(reply)).status() == 204 }
  conflict
}

// Starts the batch's rescue, has the manager make these marks in order, and abandons it.
pub fn Team.abandon_with(self, path: Str, marks: [(Int, Text)]) {
  expect @rescue(path).status() == 200
  for (number, report) in marks {
    expect check_row(@manager, path, number, report).status() == 200
  }

  expect @rescue(path, "/abandon").status() == 200
}

// Has a batch of these rows rejected at a tolerance of 2, with 5 of its 225 sampled rows corrected
// to 8.00. Returns its path.
pub fn Team.reject_by_sample(self, rows: [SentRow]) -> Text {
  path = @begin(rows)
  first = sampled(@inspector, path, "first")
  marks = List.filled_by(225, at => (first[at], if at < 5 { amount_is("8.00") } else { correct }))
  expect @inspect(path, marks) == "rejected"
  path
}

// Returns the reference and the amount of each of the main table's first 1,000 rows.
pub fn Team.amounts(self) -> List<(Text, Text)> {
  items = json.decode<TablePage>(@manager.get("/table?limit=1000").body).items
  items.map(item => (item.reference, item.values["amount"]))
}

data TablePage is Json { items: List<SentRow> }

data ShownTypist { typist: Text, rows: Int, marked: Int, errors: Int }
data ShownTypists is Json { typists: List<ShownTypist> }

// Returns each of a batch's typists as "Tom 600/135/0", for their rows, marked rows and errors.
// Expects those to add up to the batch's own.
pub fn typists_in(client: TestClient, path: Str) -> List<Text> {
  reply = client.get("{path}/typists")
  expect reply.status() == 200
  (typists, batch) = (json.decode<ShownTypists>(reply.body).typists, client.get(path))
  expect typists.sum(one => one.rows) == batch.int_at("rows")
  expect typists.sum(one => one.marked) == total_in(batch, "marked")
  expect typists.sum(one => one.errors) == total_in(batch, "errors")
  typists.map(one => "{one.typist} {one.rows}/{one.marked}/{one.errors}")
}

fn total_in(batch: Reply, field: Str) -> Int {
  shown = json.parse(batch.body)
  if shown.at("rescue").at(field).opt_int() is some(total) { return total }
  ["first_sample", "second_sample"].sum(round => {
    shown.at("inspection").at(round).at(field).opt_int() else 0
  })
}
