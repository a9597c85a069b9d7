// The routes for delivering batches, and for reading them.
import error
import json { Json }
import server/http { Created, Reply, Request, Response, SignedIn }
import server/verbs { Verbs }
import ./access { Supplier }
import ./batch { Batch }
import ./paging { Listing, Wanted }
import ./row { Name, RowCount, SentRow }
import ./state { database, State }

// The limits of a route that saves or removes a whole batch's rows.
pub const whole_batch = http.Options { cpu: 5s }

pub fn add_routes(edit router: http.Router<Text>) {
  router.read("GET /batches", list)
  router.read("GET /batches/:id", show)
  router.read("GET /batches/:id/rows", list_rows)
  router.with(http.Options { ..whole_batch, max_body: 10_000_000 }, group => {
    group.write("POST /batches", upload)
  })
}

data BatchView is Json { id: Text, supplier: Text, name: Text, uploaded_at: Moment, rows: Int }

fn view(id: Str, batch: Batch) -> BatchView {
  BatchView {
    id,
    supplier: batch.supplier,
    name: batch.name,
    uploaded_at: batch.uploaded_at,
    rows: batch.row_count,
  }
}

fn list(caller: SignedIn<Text>, request: Request, wanted: Wanted) -> Listing<BatchView> {
  database.read(request, state => {
    listed = state.batches.all_with_key(it => it.listed, access.visible_supplier(caller))
    paging.listing(listed.page(wanted.from, wanted.limit, (id, batch) => view(id, batch)))
  })
}

fn show(caller: SignedIn<Text>, request: Request, id: Str) -> BatchView {
  database.read(request, state => view(id, access.find_batch(state, caller, id)))
}

data RowView is Json { row: Int, reference: Text, typist: Text, values: Map<Text, Text> }

fn list_rows(
  caller: SignedIn<Text>,
  request: Request,
  id: Str,
  wanted: Wanted,
) -> Listing<RowView> {
  database.read(request, state => {
    _ = access.find_batch(state, caller, id)
    page = state.rows.all().under(id).page(wanted.from, wanted.limit, ((_, number), typed) => {
      values = row.named(typed.values, state.columns)
      RowView { row: number, reference: typed.reference, typist: typed.typist, values }
    })

    paging.listing(page)
  })
}

type SentRows = List<SentRow> where 1 <= it.size <= row.max_rows, "must have 1 to 10,000 rows"
data Upload is Json { name: Name, rows: SentRows }

fn upload(supplier: Supplier, request: Request, sent: Upload) -> Response {
  database.write(request, supplier.caller, (state, tx) => {
    if state.columns.is_empty() {
      fail error.conflict("the manager hasn't set the columns yet", code: "no_columns")
    }

    id = tx.new_id()
    batch = Batch {
      supplier: tx.user_id,
      name: sent.name,
      uploaded_at: tx.now,
      row_count: sent.rows.size,
    }

    save_rows(edit state, id, sent.rows)
    state.batches.insert(id, batch)
    Created(view(id, batch)).respond()
  })
}

fn save_rows(edit state: State, id: Str, sent: SentRows) {
  for at, typed in row.from_sent(sent, state.columns) { state.rows.insert((id, at + 1), typed) }
}
