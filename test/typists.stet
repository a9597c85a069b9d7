// Has the built server list the most typists that a batch can have, each with the longest name, in
// one reply.
import exec
import json { Json }
import ./served {
  Created, SentRow, Typist, hire, log_in, most_rows, put, read_all, start, typists_of, upload_body,
}

data Batch is Json { status: Text }

fn main() {
  var server = start()
  manager = log_in("mia")
  supplier = hire(manager, "acme", "supplier")

  // With these names, 80 columns bring the upload to nearly 10 MB.
  columns = List.filled_by(80, at => at.zero_pad(2))
  put(manager, "/settings/columns", json.object().put("columns", columns).finish())
  put(manager, "/settings/tolerance", `{"tolerance_percent":2}`)
  values: Map<Text, Text> = Map.of(columns, column => (column, "1"))
  names = List.filled_by(most_rows, at => "É".repeat(98) + (most_rows - 1 - at).zero_pad(4))
  rows = List.filled_by(most_rows, at => SentRow { reference: "{at}", typist: names[at], values })

  id = supplier.post_json<Created>("/batches", upload_body(rows)).id
  _ = supplier.post_json<Batch>("/batches/{id}/freeze", "\{}")
  _ = manager.post_json<Batch>("/batches/{id}/sample", "\{}")
  sample = read_all(manager, "/batches/{id}/sample").map(shown => shown.row)
  wrong = [20, 60, 100, 140, 224].map(at => sample[at])
  for number in reverse sample {
    report = if wrong.has(number) {
      `{"result":"wrong","corrections":{"00":"2"}}`
    } else {
      `{"result":"correct"}`
    }

    put(manager, "/batches/{id}/sample/{number}", report)
  }

  if manager.get_json<Batch>("/batches/{id}").status != "rejected" { panic("it wasn't rejected") }
  others = List.filled_by(most_rows, at => at + 1).filter(number => not wrong.has(number))
  expected = (wrong + others).map(number => Typist {
    typist: names[number - 1],
    rows: 1,
    marked: if sample.has(number) { 1 } else { 0 },
    errors: if wrong.has(number) { 1 } else { 0 },
  })

  if typists_of(manager, id) != expected { panic("a typist is miscounted or misplaced") }
  _ = exec.stop(server, :term, 10s)
}
