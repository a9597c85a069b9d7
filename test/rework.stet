// Has the built server reject a batch whose corrections come to 68 MB, which is more than one
// change can save. The verdict still has to leave them all as known errors, and a rescue has to
// carry them over.
import json
import web
import ./served { Refusal, largest_rows, post, put, read_all, refusal_of, status_of, upload }

fn main() {
  var service = served.set_up(tolerance: 0)
  (manager, supplier) = (copy service.manager, copy service.supplier)
  var rows = copy largest_rows(service.columns)[..170]
  (id, _) = service.begin(rows)
  right: Map<Text, Text> = Map.of(service.columns, column => (column, "2".repeat(4_000)))
  report = json.object().put("result", "wrong").put("corrections", right).finish()
  for number in 1..=rows.size { put(manager, "/batches/{id}/sample/{number}", report) }
  if status_of(manager, id) != "rejected" { panic("there's no verdict") }

  service.kill_and_restart()
  for edit reworked in rows[..20] { reworked.values = right }
  if refusal_of(supplier, rows) != (Refusal { error: "known_error", field: "rows[20].values" }) {
    panic("a known error was missed")
  }

  resent = upload(supplier, rows[..20])
  _ = supplier.request("/batches/{resent}", web.Request { method: "DELETE" })

  post(manager, "/batches/{id}/rescue")
  post(manager, "/batches/{id}/rescue/import")
  if read_all(manager, "/table").map(shown => shown.values) != List.filled(rows.size, right) {
    panic("a carried correction wasn't imported")
  }

  service.stop()
}
