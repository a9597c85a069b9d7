// Has the built server abandon two rescues of the largest batch. Each overrules its sample, which
// found no originals, and the second also overrules what the first corrected in every row.
import ./served {
  Refusal, SentRow, Service, every_row_but, largest_rows, most_rows, post, put, refusal_of, upload,
}

// Has the rows rejected, marks each of them in a rescue with `report`, and abandons it.
fn abandon(service: Service, rows: [SentRow], report: Str) {
  (id, sample) = service.begin(rows)
  for number in sample {
    put(service.manager, "/batches/{id}/sample/{number}", `{"result":"no_original"}`)
  }

  post(service.manager, "/batches/{id}/rescue")
  service.check_rows(id, every_row_but([]), report)
  post(service.manager, "/batches/{id}/rescue/abandon")
}

fn main() {
  var service = served.set_up()
  var rows = largest_rows(service.columns)
  abandon(service, rows, `{"result":"wrong","corrections":{"99":"2"}}`)
  for edit typed in rows { typed.values["99"] = "2" }
  abandon(service, rows, `{"result":"wrong","corrections":{"99":"1"}}`)

  service.kill_and_restart()
  for edit typed in rows[..most_rows - 1] { typed.values["99"] = "1" }
  if refusal_of(service.supplier, rows)
      != (Refusal { error: "known_error", field: "rows[9999].values" }) {
    panic("the last row isn't the first to be refused")
  }

  _ = upload(service.supplier, largest_rows(service.columns))
  service.stop()
}
