// Has the built server rescue the largest batch while its supplier's quota is full. The corrections
// come to 78 MB, which is more than one change can save, and the import still has to add every row.
import exec
import json { Json }
import tasks
import ./served {
  Created, hire, largest_rows, log_in, most_columns, most_rows, put, read_all, start, typists_of,
  upload_body,
}

data Rescue { state: Text, marked: Int, errors: Int }
data Batch is Json { rescue: Rescue? }

fn main() {
  var server = start()
  manager = log_in("mia")
  supplier = hire(manager, "acme", "supplier")
  columns = List.filled_by(most_columns, at => at.zero_pad(2))
  put(manager, "/settings/columns", json.object().put("columns", columns).finish())
  put(manager, "/settings/tolerance", `{"tolerance_percent":2}`)

  id = supplier.post_json<Created>("/batches", upload_body(largest_rows(columns))).id
  _ = supplier.post_json<Batch>("/batches/{id}/freeze", "\{}")
  _ = manager.post_json<Batch>("/batches/{id}/sample", "\{}")
  right = "2".repeat(4_000)
  corrections = json.object().put("00", right).put("99", right)
  report = json.object().put("result", "wrong").object("corrections", corrections).finish()
  sample = read_all(manager, "/batches/{id}/sample").map(shown => shown.row)
  for at, number in sample {
    put(
      manager,
      "/batches/{id}/sample/{number}",
      if at < 5 { report } else { `{"result":"correct"}` },
    )
  }

  for at in 0..20 {
    _ = supplier.post_json<Created>("/batches", upload_body(largest_rows(columns, "{at}-")))
  }

  _ = manager.post_json<Batch>("/batches/{id}/rescue", "\{}")
  left = List.filled_by(most_rows, at => at + 1).filter(number => not sample.has(number))
  _ = tasks.map_index(8, first => {
    for at in first..left.size by 8 { put(manager, "/batches/{id}/rescue/{left[at]}", report) }
  })

  ended = manager.post_json<Batch>("/batches/{id}/rescue/import", "\{}").rescue
  if ended != some(Rescue { state: "imported", marked: most_rows, errors: 9_780 }) {
    panic("the rescue wasn't imported")
  }

  _ = exec.stop(server, :kill, 0s)
  server = start()
  imported = read_all(manager, "/table")
  if imported.size != most_rows { panic("the batch wasn't imported in full") }
  for at, shown in imported {
    expected = if sample[5..].has(at + 1) { "1" } else { right }
    if shown.row != at + 1 or shown.values["99"] != expected or shown.values["50"] != "1" {
      panic("a row or a correction is lost or misplaced")
    }
  }

  typists = typists_of(supplier, id)
  if typists.size != 40
      or typists.any(one => one.rows != 250 or one.marked != 250)
      or typists.sum(one => one.errors) != 9_780 {
    panic("the typists' counts aren't the rescue's")
  }

  _ = exec.stop(server, :term, 10s)
}
