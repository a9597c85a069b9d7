// Has the built server rescue the largest batch while its supplier's quota is full. The corrections
// come to 78 MB, which is more than one change can save, and the import still has to add every row.
import json { Json }
import ./served {
  correct, every_row_but, largest_rows, most_rows, post, put, read_all, typists_of, upload,
}

data Rescue { state: Text, marked: Int, errors: Int }
data Batch is Json { rescue: Rescue? }

fn main() {
  var service = served.set_up()
  (id, sample) = service.begin(largest_rows(service.columns))
  right = "2".repeat(4_000)
  corrections = json.object().put("00", right).put("99", right)
  report = json.object().put("result", "wrong").object("corrections", corrections).finish()
  for at, number in sample {
    put(service.manager, "/batches/{id}/sample/{number}", if at < 5 { report } else { correct })
  }

  for at in 0..20 {
    _ = upload(service.supplier, largest_rows(service.columns, "{at}-"))
  }

  post(service.manager, "/batches/{id}/rescue")
  service.check_rows(id, every_row_but(sample), report)
  ended = service.manager.post_json<Batch>("/batches/{id}/rescue/import", "\{}").rescue
  if ended != some(Rescue { state: "imported", marked: most_rows, errors: 9_780 }) {
    panic("the rescue wasn't imported")
  }

  service.kill_and_restart()
  imported = read_all(service.manager, "/table")
  if imported.size != most_rows { panic("the batch wasn't imported in full") }
  for at, shown in imported {
    expected = if sample[5..].has(at + 1) { "1" } else { right }
    if shown.row != at + 1 or shown.values["99"] != expected or shown.values["50"] != "1" {
      panic("a row or a correction is lost or misplaced")
    }
  }

  typists = typists_of(service.supplier, id)
  if typists.size != 40
      or typists.any(one => one.rows != 250 or one.marked != 250)
      or typists.sum(one => one.errors) != 9_780 {
    panic("the typists' counts aren't the rescue's")
  }

  service.stop()
}
