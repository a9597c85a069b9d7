// How known errors are left by a verdict or a rescue, enforced on later rows, and waived.
import error
import json { Json }
import server/http { Request, Response }
import server/verbs { Verbs }
import ./access { Manager }
import ./row { Row, SentName }
import ./state { database, MarkKey, Original, RowKey, Source, State }

pub fn add_routes(edit router: http.Router<Text>) {
  router.write("POST /suppliers/:id/waivers", waive)
}

// Adds the known errors of a batch that has just got its verdict, or whose rescue has just ended.
pub fn leave(edit state: State, id: Str, source: Source) {
  claim identical(state, State { ..old state, known_errors: state.known_errors })
  claim every row: RowKey {
    if row.0 == id and state.error_left_by(MarkKey { row, source }) is some(original) {
      state.errors_of(original).has(MarkKey { row, source })
        or (old state).has_nothing_to_overrule(MarkKey { row, source }, original)
    }
  }

  claim if state.references_differ() {
    every original: Original {
      state.known_errors.row(original) == (old state).known_errors.row(original)
        or any row: RowKey {
          row.0 == id and has_gained(old state, state, original, MarkKey { row, source })
        }
    }
  }

  claim if state.references_differ() {
    every row: RowKey {
      if row.0 == id { is_latest(state, MarkKey { row, source }) }
    }
  }

  rows = state.marked_rows(id, source)
  prove every row in rows { row.0 == id }
  prove every row: RowKey {
    if row.0 == id and state.error_left_by(MarkKey { row, source }) is not none { rows.has(row) }
  }

  for done, row in rows {
    invariant every original: Original {
      if (old state).known_errors.has(original) { state.known_errors.has(original) }
    }

    invariant if state.references_differ() {
      every earlier in rows[..done] { is_latest(state, MarkKey { row: earlier, source }) }
    }

    invariant if state.references_differ() {
      every original: Original {
        state.known_errors.row(original) == (old state).known_errors.row(original)
          or any earlier in rows[..done] {
            has_gained(old state, state, original, MarkKey { row: earlier, source })
          }
      }
    }

    invariant every earlier in rows[..done] {
      if state.error_left_by(MarkKey { row: earlier, source }) is some(original) {
        state.errors_of(original).has(MarkKey { row: earlier, source })
          or (old state).has_nothing_to_overrule(MarkKey { row: earlier, source }, original)
      }
    }

    key = MarkKey { row, source }
    original = state.error_left_by(key) else continue
    if state.has_nothing_to_overrule(key, original) { continue }

    // No earlier row has this original, so nothing has been added to it yet.
    prove every earlier in rows[..done] { earlier.0 == row.0 and earlier.1 != row.1 }
    prove if state.references_differ() {
      every earlier in rows[..done] {
        state.error_left_by(MarkKey { row: earlier, source }) != some(original)
      }
    }

    prove if state.references_differ() {
      state.known_errors.row(original) == (old state).known_errors.row(original)
    }

    state.known_errors.put(original, state.errors_of(original) + [key])
  }
}

// Whether the mark leaves a known error for this original, and that's the only one that was added.
pub spec fn has_gained(before: State, after: State, original: Original, key: MarkKey) -> Bool {
  before.error_left_by(key) == some(original)
    and after.known_errors.row(original) is some(keys)
    and keys == before.errors_of(original) + [key]
}

// Whether the mark comes last in its original's known errors, if it belongs there and there are
// any.
pub spec fn is_latest(state: State, key: MarkKey) -> Bool {
  if state.error_left_by(key) is some(original) and state.known_errors.row(original) is some(keys) {
    keys.last() == some(key)
  }
}

// Fails with 409 for the first row that goes against one of the supplier's known errors.
pub fn enforce(state: State, supplier_id: Str, rows: [Row]) {
  claim succeeds == every typed in rows { state.objection_to(supplier_id, typed) is none }

  for at, typed in rows { enforce_at(state, supplier_id, at, typed) }
}

// The same for one row, which the refusal names as `rows[at]`.
pub fn enforce_at(state: State, supplier_id: Str, at: Int, typed: Row) {
  claim succeeds == (state.objection_to(supplier_id, typed) is none)

  (reason, field): (error.Sentence, Str) = match state.objection_to(supplier_id, typed) {
    none => return
    some(:no_original) => ("was found to have no original", "reference")
    some(:uncorrected) => ("must have the corrections that an inspector made", "values")
  }

  fail error.with_field(error.conflict(reason, code: "known_error"), "rows[{at}].{field}")
}

data Waiver is Json { reference: SentName }

fn waive(manager: Manager, request: Request, id: Str, sent: Waiver) -> Response {
  database.write(request, manager, (state, _) => {
    if not state.has_known_errors((id, sent.reference)) { fail error.not_found() }
    state.known_errors.remove((id, sent.reference))
    http.empty(204)
  })
}
