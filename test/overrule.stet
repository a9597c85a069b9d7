// Has the built server abandon two rescues of the largest batch. Each overrules its sample, which
// found no originals, and the second also overrules what the first corrected in every row.
import exec
import json { Json }
import tasks
import web
import ./served {
  Created, SentRow, hire, largest_rows, log_in, most_columns, most_rows, put, read_all, start,
  upload_body,
}

data Batch is Json { status: Text }
data Refusal is Json { error: Text, field: Text }

// Has the rows rejected, marks each of them in a rescue with `report`, and abandons it.
fn abandon(manager: web.Client, supplier: web.Client, rows: [SentRow], report: Str) {
  id = supplier.post_json<Created>("/batches", upload_body(rows)).id
  _ = supplier.post_json<Batch>("/batches/{id}/freeze", "\{}")
  _ = manager.post_json<Batch>("/batches/{id}/sample", "\{}")
  for shown in read_all(manager, "/batches/{id}/sample") {
    put(manager, "/batches/{id}/sample/{shown.row}", `{"result":"no_original"}`)
  }

  _ = manager.post_json<Batch>("/batches/{id}/rescue", "\{}")
  _ = tasks.map_index(8, first => {
    for at in first..most_rows by 8 { put(manager, "/batches/{id}/rescue/{at + 1}", report) }
  })

  _ = manager.post_json<Batch>("/batches/{id}/rescue/abandon", "\{}")
}

fn main() {
  var server = start()
  manager = log_in("mia")
  supplier = hire(manager, "acme", "supplier")
  columns = List.filled_by(most_columns, at => at.zero_pad(2))
  put(manager, "/settings/columns", json.object().put("columns", columns).finish())
  put(manager, "/settings/tolerance", `{"tolerance_percent":2}`)

  var rows = largest_rows(columns)
  abandon(manager, supplier, rows, `{"result":"wrong","corrections":{"99":"2"}}`)
  for edit typed in rows { typed.values["99"] = "2" }
  abandon(manager, supplier, rows, `{"result":"wrong","corrections":{"99":"1"}}`)

  _ = exec.stop(server, :kill, 0s)
  server = start()
  for edit typed in rows[..most_rows - 1] { typed.values["99"] = "1" }
  request = web.Request { method: "POST", body: :bytes("application/json", upload_body(rows)) }
  :response(reply) = supplier.send("/batches", request) else panic("the upload got no reply")
  if json.decode<Refusal>(reply.body)
      != (Refusal { error: "known_error", field: "rows[9999].values" }) {
    panic("the last row isn't the first to be refused")
  }

  _ = supplier.post_json<Created>("/batches", upload_body(largest_rows(columns)))
  _ = exec.stop(server, :term, 10s)
}
