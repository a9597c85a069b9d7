// Has the built server reject a batch whose corrections come to 68 MB, which is more than one
// change can save. The verdict still has to leave them all as known errors, and a rescue has to
// carry them over.
import exec
import json { Json }
import web
import ./served {
  Created, hire, largest_rows, log_in, most_columns, put, read_all, start, upload_body,
}

data Batch is Json { status: Text }
data Refusal is Json { error: Text, field: Text }

fn main() {
  var server = start()
  manager = log_in("mia")
  supplier = hire(manager, "acme", "supplier")
  columns = List.filled_by(most_columns, at => at.zero_pad(2))
  put(manager, "/settings/columns", json.object().put("columns", columns).finish())
  put(manager, "/settings/tolerance", `{"tolerance_percent":0}`)

  var rows = copy largest_rows(columns)[..170]
  id = supplier.post_json<Created>("/batches", upload_body(rows)).id
  _ = supplier.post_json<Batch>("/batches/{id}/freeze", "\{}")
  _ = manager.post_json<Batch>("/batches/{id}/sample", "\{}")
  right: Map<Text, Text> = Map.of(columns, column => (column, "2".repeat(4_000)))
  report = json.object().put("result", "wrong").put("corrections", right).finish()
  for number in 1..=rows.size { put(manager, "/batches/{id}/sample/{number}", report) }
  if manager.get_json<Batch>("/batches/{id}").status != "rejected" { panic("there's no verdict") }

  _ = exec.stop(server, :kill, 0s)
  server = start()
  for edit reworked in rows[..20] { reworked.values = right }
  request = web.Request { method: "POST", body: :bytes("application/json", upload_body(rows)) }
  :response(reply) = supplier.send("/batches", request) else panic("the upload got no reply")
  if json.decode<Refusal>(reply.body)
      != (Refusal { error: "known_error", field: "rows[20].values" }) {
    panic("a known error was missed")
  }

  resent = supplier.post_json<Created>("/batches", upload_body(rows[..20])).id
  _ = supplier.request("/batches/{resent}", web.Request { method: "DELETE" })

  _ = manager.post_json<Batch>("/batches/{id}/rescue", "\{}")
  _ = manager.post_json<Batch>("/batches/{id}/rescue/import", "\{}")
  if read_all(manager, "/table").map(shown => shown.values) != List.filled(rows.size, right) {
    panic("a carried correction wasn't imported")
  }

  _ = exec.stop(server, :term, 10s)
}
