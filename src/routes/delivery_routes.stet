// The routes by which a supplier uploads, replaces, withdraws and freezes a batch.
import error
import json { Json }
import server/http { Created, Later, Reply, Request, Response }
import server/slots
import server/verbs { Verbs }
import ../access { Supplier }
import ../batch { Batch }
import ../originals
import ../row { Row, SentName, SentRow }
import ../state { database, Original, RowKey, State }
import ../views
import ./route_limits { whole_batch }

pub fn add_routes(edit router: http.Router<Text>) {
  router.write("POST /batches/:id/freeze", freeze)
  router.with(whole_batch, group => group.write("DELETE /batches/:id", withdraw))
  router.with(http.Options { ..whole_batch, max_body: 10_000_000, time_limit: 2m }, group => {
    group.write("POST /batches", upload)
    group.write("PUT /batches/:id/rows", replace_rows)
  })
}

type SentRows = List<SentRow> where 1 <= it.size <= row.max_rows, "must have 1 to 10,000 rows"

// A body of rows can take 15 times its size once it's read, so a few at once could fill the
// server's memory. `deliver` reads and saves one, and only one runs at a time.
fn in_turn(deliver: fn() -> Response fails error.Error) -> Response {
  slots.run_when_free("deliveries", () => 1, 1m, deliver) else fail error.new(503, code: "busy")
}

data Upload is Json { name: SentName, rows: SentRows }

fn upload(supplier: Supplier, request: Request, body: Later<Upload>) -> Response {
  in_turn(() => add_batch(supplier, request, body.read()))
}

fn add_batch(supplier: Supplier, request: Request, sent: Upload) -> Response {
  database.write(request, supplier.caller, (state, tx) => {
    if state.columns.is_empty() {
      fail error.conflict("the manager hasn't set the columns yet", code: "no_columns")
    }

    id = tx.new_id()
    batch = Batch {
      supplier: tx.user_id,
      name: sent.name,
      uploaded_at: tx.now,
      row_count: sent.rows.size,
    }

    rows = admitted(state, tx.user_id, sent.rows)
    save_rows(edit state, tx.user_id, id, rows)
    state.batches.insert(id, batch)
    check_quota(state, batch.supplier)
    Created(views.of_batch(state, id, batch)).respond()
  })
}

data Replacement is Json { rows: SentRows }

fn replace_rows(
  supplier: Supplier,
  request: Request,
  id: Str,
  body: Later<Replacement>,
) -> Response {
  in_turn(() => set_rows(supplier, request, id, body.read()))
}

fn set_rows(supplier: Supplier, request: Request, id: Str, sent: Replacement) -> Response {
  database.write(request, supplier.caller, (state, _) => {
    batch = Batch { ..open_batch(state, supplier, id), row_count: sent.rows.size }
    rows = admitted(state, batch.supplier, sent.rows)
    remove_batch(edit state, batch.supplier, id)
    save_rows(edit state, batch.supplier, id, rows)
    state.batches.put(id, batch)
    check_quota(state, batch.supplier)
    http.json_of(200, views.of_batch(state, id, batch))
  })
}

// Call this once the rows and their batch are in `state`. If it fails, none of that is saved.
fn check_quota(state: State, supplier_id: Str) {
  if not state.is_within_quota(supplier_id) {
    fail error.conflict("your batches with no verdict would hold too much", code: "over_quota")
  }
}

fn withdraw(supplier: Supplier, request: Request, id: Str) -> Response {
  database.write(request, supplier.caller, (state, _) => {
    batch = open_batch(state, supplier, id)
    remove_batch(edit state, batch.supplier, id)
    http.empty(204)
  })
}

fn remove_batch(edit state: State, supplier_id: Str, id: Str) {
  proved require state.batches.row(id) is some(found)
    and found.supplier == supplier_id
    and found.stage is :open
  claim if (old state).originals_cover_rows() { state.originals_cover_rows() }
  claim if (old state).originals_have_rows() { state.originals_have_rows() }

  // Each original that's freed was this batch's, so no other batch's row loses one.
  prove every key: RowKey {
    every original: Original {
      if key.0 == id and state.refers_to(key, supplier_id, original) { state.holds(key, original) }
    }
  }

  remove_rows(edit state, supplier_id, id)
  prove if (old state).originals_cover_rows() {
    every original: Original {
      state.originals.row(original) == (old state).originals.row(original)
        or (old state).originals.row(original) == some(id)
    }
  }

  state.batches.remove(id)
}

// Freezing a batch again changes nothing.
fn freeze(supplier: Supplier, request: Request, id: Str) -> Response {
  database.write(request, supplier.caller, (state, _) => {
    var batch = access.find_batch(state, supplier.caller, id)
    if batch.stage is :open {
      batch.stage = :frozen
      state.batches.put(id, batch)
    }

    http.json_of(200, views.of_batch(state, id, batch))
  })
}

fn open_batch(state: State, supplier: Supplier, id: Str) -> Batch {
  batch = access.find_batch(state, supplier.caller, id)
  if batch.stage is not :open { fail error.conflict("the batch is frozen", code: "frozen") }
  batch
}

fn remove_rows(edit state: State, supplier_id: Str, id: Str) {
  claim every key: RowKey {
    if key.0 == id {
      state.rows.row(key) is none
    } else {
      identical(state.rows.row(key), (old state).rows.row(key))
    }
  }

  keys = state.rows.keys_in(:under(id))
  originals.free(edit state, supplier_id, keys)

  // `remove_range` would unpack each row again, to return it.
  for key in keys {
    invariant every other: RowKey {
      identical(state.rows.row(other), (old state).rows.row(other))
        or (other.0 == id and state.rows.row(other) is none)
    }

    state.rows.remove(key)
  }
}

// Returns the rows as they're stored. Fails if one is malformed or has a known error.
fn admitted(state: State, supplier_id: Str, sent: SentRows) -> List<Row> {
  rows = row.from_sent(sent, state.columns)
  state.check_known_errors(supplier_id, rows)
  rows
}

fn save_rows(edit state: State, supplier_id: Str, id: Str, rows: [Row]) {
  proved require every typed in rows { typed.values.size == state.columns.size }

  // The references that are reserved are just those of the new rows.
  claim if succeeds {
    every key: RowKey {
      every original: Original {
        if key.0 == id and 1 <= key.1 <= rows.size and state.refers_to(key, supplier_id, original) {
          (old state).originals.row(original) is none and state.originals.row(original) == some(id)
        }
      }
    }
  }

  claim if succeeds {
    every original: Original {
      state.originals.row(original) == (old state).originals.row(original) or any key: RowKey {
        key.0 == id and 1 <= key.1 <= rows.size and state.refers_to(key, supplier_id, original)
      }
    }
  }

  originals.reserve(edit state, supplier_id, id, rows.map(typed => typed.reference))
  for at, typed in rows {
    invariant every key: RowKey {
      if key.0 == id and 1 <= key.1 <= at {
        state.rows.row(key) == some(rows[key.1 - 1])
      } else {
        identical(state.rows.row(key), (old state).rows.row(key))
      }
    }

    state.rows.insert((id, at + 1), typed)
  }
}
