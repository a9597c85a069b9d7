// Has the built server list the most typists that a batch can have, each with the longest name, in
// one reply.
import ./served { SentRow, Typist, correct, every_row_but, most_rows, put, status_of, typists_of }

fn main() {
  // With these names, 80 columns bring the upload to nearly 10 MB.
  var service = served.set_up(column_count: 80)
  values: Map<Text, Text> = Map.of(service.columns, column => (column, "1"))
  names = List.filled_by(most_rows, at => "É".repeat(98) + (most_rows - 1 - at).zero_pad(4))
  rows = List.filled_by(most_rows, at => SentRow { reference: "{at}", typist: names[at], values })

  (id, sample) = service.begin(rows)
  wrong = [20, 60, 100, 140, 224].map(at => sample[at])
  for number in reverse sample {
    report = if wrong.has(number) { `{"result":"wrong","corrections":{"00":"2"}}` } else { correct }
    put(service.manager, "/batches/{id}/sample/{number}", report)
  }

  if status_of(service.manager, id) != "rejected" { panic("it wasn't rejected") }
  expected = (wrong + every_row_but(wrong)).map(number => Typist {
    typist: names[number - 1],
    rows: 1,
    marked: if sample.has(number) { 1 } else { 0 },
    errors: if wrong.has(number) { 1 } else { 0 },
  })

  if typists_of(service.manager, id) != expected { panic("a typist is miscounted or misplaced") }
  service.stop()
}
