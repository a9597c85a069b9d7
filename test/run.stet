// Takes the largest batch that's allowed through the built server, from its upload to the main
// table, with real sockets and files.
import ./served { correct, hire, largest_rows, most_rows, put, read_all, replacement_body, upload }

fn main() {
  var service = served.set_up()
  inspector = hire(service.manager, "ivy", "inspector")
  rows = largest_rows(service.columns)
  id = upload(service.supplier, rows)
  put(service.supplier, "/batches/{id}/rows", replacement_body(rows))
  sample = service.draw(id, inspector)
  if sample.size != 225 { panic("the sample has the wrong size") }

  drawn = read_all(inspector, "/batches/{id}/sample")
  for at, number in sample {
    report = if at == 0 { `{"result":"wrong","corrections":{"00":"2"}}` } else { correct }
    put(inspector, "/batches/{id}/sample/{number}", report)
  }

  service.kill_and_restart()
  if read_all(inspector, "/batches/{id}/sample") != drawn { panic("the sample has changed") }
  imported = read_all(service.manager, "/table")
  if imported.size != most_rows { panic("the batch wasn't imported in full") }
  corrected = imported.filter(shown => shown.values["00"] == "2").map(shown => shown.row)
  if corrected != [sample[0]] { panic("the correction is lost or misplaced") }
  service.stop()
}
