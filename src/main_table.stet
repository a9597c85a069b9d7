// The main table, which accepted batches and imported rescues join.
import json { Json }
import server/http { Request }
import server/verbs { Verbs }
import ./access { Inspector }
import ./paging { Listing, Wanted }
import ./row { Row, Value }
import ./state { database, ImportedRow, Original, RowKey, State }
import ./views { RowView }

pub fn add_routes(edit router: http.Router<Text>) { router.read("GET /table", list) }

// Adds the rows of a batch that has just been accepted, or whose rescue has just become imported. A
// row with no original is left out, and its reference can be sent again after a waiver.
pub fn import_batch(edit state: State, supplier_id: Str, id: Str) {
  require state.belongs_in_table(id)
  claim identical(state, State {
    ..old state,
    originals: state.originals,
    main_table: state.main_table,
  })

  claim every key: RowKey {
    identical(state.main_table.row(key), (old state).main_table.row(key))
      or (key.0 == id
        and (old state).main_table.row(key) is none
        and state.is_imported(key)
        and state.main_table.row(key) is some(imported)
        and imported.supplier == supplier_id)
  }

  claim every key: RowKey {
    if key.0 == id and state.rows.row(key) is not none and (old state).main_table.row(key) is none {
      state.is_imported(key)
    }
  }

  claim every key: RowKey {
    every original: Original {
      if key.0 == id and is_missing(state, key, supplier_id, original) {
        state.originals.row(original) is none
      }
    }
  }

  claim every original: Original {
    state.originals.row(original) == (old state).originals.row(original) or any key: RowKey {
      key.0 == id and is_missing(state, key, supplier_id, original)
    }
  }

  keys = state.rows.keys_in(:under(id))
  for done, key in keys {
    invariant every earlier in keys[..done] {
      if (old state).main_table.row(earlier) is none { state.is_imported(earlier) }
    }

    invariant every earlier in keys[..done] {
      every original: Original {
        if is_missing(state, earlier, supplier_id, original) {
          state.originals.row(original) is none
        }
      }
    }

    typed = state.rows.get(key) else panic("the key was just listed")
    values = values_to_store(state, key, typed) else {
      state.originals.remove((supplier_id, typed.reference))
      continue
    }

    position = state.main_table.size() + 1
    state.main_table.insert(key, ImportedRow {
      position,
      supplier: supplier_id,
      row: Row { ..typed, values },
    })
  }
}

// Returns none if the row has no original.
fn values_to_store(state: State, key: RowKey, typed: Row) -> List<Value>? {
  if state.rescues.has(key.0) {
    outcome = state.rescue_outcome(key) else panic("every row of an imported rescue is marked")
    return if outcome is :no_original { none } else { some([]) }
  }

  match state.marks.get(key)?.finding {
    none | some(:correct) => typed.values
    some(:corrected(corrected)) => corrected
    some(:no_original) => none
  }
}

// Whether the row names this original, and an inspector found that there's no such thing.
pub spec fn is_missing(state: State, key: RowKey, supplier_id: Str, original: Original) -> Bool {
  state.refers_to(key, supplier_id, original)
    and if state.rescues.has(key.0) {
      state.rescue_outcome(key) is some(:no_original)
    } else {
      state.marks.row(key)?.finding is some(:no_original)
    }
}

data TableRow is Json { position: Int, supplier: Text, batch: Text, row: Int, corrected: RowView }

// A reader who has the rows up to some position can ask for just those after it.
data Since is http.Query { after: Int = 0 }

fn list(_: Inspector, request: Request, since: Since, wanted: Wanted) -> Listing<TableRow> {
  database.read(request, state => {
    rows = state.main_table.all_by(it => it.position).after(since.after)
    page = rows.page(wanted.from, wanted.limit, ((id, number), imported) => TableRow {
      position: imported.position,
      supplier: imported.supplier,
      batch: id,
      row: number,
      corrected: views.of_row(state.table_row((id, number), imported), state.columns),
    })

    paging.listing(page)
  })
}
