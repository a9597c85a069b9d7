// The routes by which a supplier delivers a batch.
import error
import json { Json }
import server/http { Created, Reply, Request, Response }
import server/verbs { Verbs }
import ./access { Supplier }
import ./batch { Batch }
import ./row { Name, RowCount, SentRow }
import ./state { database, State }

// The limits of a route that saves or removes a whole batch's rows.
pub const whole_batch = http.Options { cpu: 5s }

pub fn add_routes(edit router: http.Router<Text>) {
  router.with(http.Options { ..whole_batch, max_body: 10_000_000 }, group => {
    group.write("POST /batches", upload)
  })
}

data BatchView is Json { id: Text, name: Text, rows: Int }

type SentRows = List<SentRow> where 1 <= it.size <= row.max_rows, "must have 1 to 10,000 rows"
data Upload is Json { name: Name, rows: SentRows }

fn upload(supplier: Supplier, request: Request, sent: Upload) -> Response {
  database.write(request, supplier.caller, (state, tx) => {
    if state.columns.is_empty() {
      fail error.conflict("the manager hasn't set the columns yet", code: "no_columns")
    }

    id = tx.new_id()
    batch = Batch {
      supplier: tx.user_id,
      name: sent.name,
      uploaded_at: tx.now,
      row_count: sent.rows.size,
    }

    save_rows(edit state, id, sent.rows)
    state.batches.insert(id, batch)
    Created(BatchView { id, name: batch.name, rows: batch.row_count }).respond()
  })
}

fn save_rows(edit state: State, id: Str, sent: SentRows) {
  for at, typed in row.from_sent(sent, state.columns) { state.rows.insert((id, at + 1), typed) }
}
