// Sends the built server many of the largest batches at once. Each takes over 100 MB to read, so
// they don't all fit in its memory together.
import exec
import json
import tasks
import ./served { Created, hire, largest_rows, log_in, most_columns, put, start }

fn main() {
  server = start()
  manager = log_in("mia")
  supplier = hire(manager, "acme", "supplier")
  columns = List.filled_by(most_columns, at => at.zero_pad(2))
  put(manager, "/settings/columns", json.object().put("columns", columns).finish())

  uploads = List.filled_by(8, at => {
    json.object().put("name", "March").put("rows", largest_rows(columns, "{at}-")).finish()
  })

  _ = tasks.map(uploads, upload => supplier.post_json<Created>("/batches", upload))
  _ = exec.stop(server, :term, 10s)
}
