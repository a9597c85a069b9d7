// Takes the largest batch that's allowed through the built server, from its upload to the main
// table, with real sockets and files.
import exec
import json { Json }
import unix
import ./served {
  Created, hire, largest_rows, log_in, most_columns, most_rows, put, read_all, start,
}

data Batch is Json { status: Text }

fn main() {
  var server = start()
  manager = log_in("mia")
  (supplier, inspector) = (hire(manager, "acme", "supplier"), hire(manager, "ivy", "inspector"))
  columns = List.filled_by(most_columns, at => at.zero_pad(2))
  put(manager, "/settings/columns", json.object().put("columns", columns).finish())
  put(manager, "/settings/tolerance", `{"tolerance_percent":2}`)

  rows = largest_rows(columns)
  upload = json.object().put("name", "March").put("rows", rows).finish()
  id = supplier.post_json<Created>("/batches", upload).id
  put(supplier, "/batches/{id}/rows", json.object().put("rows", rows).finish())
  _ = supplier.post_json<Batch>("/batches/{id}/freeze", "\{}")
  _ = inspector.post_json<Batch>("/batches/{id}/sample", "\{}")
  sample = read_all(inspector, "/batches/{id}/sample")
  if sample.size != 225 { panic("the sample has the wrong size") }

  for at, sampled in sample {
    report = if at == 0 {
      `{"result":"wrong","corrections":{"00":"2"}}`
    } else {
      `{"result":"correct"}`
    }

    put(inspector, "/batches/{id}/sample/{sampled.row}", report)
  }

  // All of it is really on the disk.
  _ = exec.stop(server, :kill, 0s)
  server = start()
  if read_all(inspector, "/batches/{id}/sample") != sample { panic("the sample has changed") }
  imported = read_all(manager, "/table")
  if imported.size != most_rows { panic("the batch wasn't imported in full") }
  corrected = imported.filter(shown => shown.values["00"] == "2").map(shown => shown.row)
  if corrected != [sample[0].row] { panic("the correction is lost or misplaced") }

  // On Windows, :term is a kill.
  stopped = exec.stop(server, :term, 10s)
  if stopped is not :exited(0) and Process.system() is not :windows {
    panic("the server didn't stop cleanly")
  }
}
