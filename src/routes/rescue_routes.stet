// The routes for rescuing a rejected batch.
import error
import json { Json }
import server/http { Request, Response, SignedIn }
import server/verbs { Verbs }
import ../access { Inspector, Manager }
import ../ending { carry_out }
import ../mark { Mark, Report }
import ../originals
import ../paging { Listing, Wanted }
import ../rescue { Phase, Rescue }
import ../row { Name, RowNumber }
import ../state { database, Ending, Original, RowKey, State }
import ../views { MarkView, RowView }
import ./route_limits { whole_batch }

pub fn add_routes(edit router: http.Router<Text>) {
  router.read("GET /batches/:id/rescue", list_rows)
  router.with(whole_batch, group => {
    group.write("POST /batches/:id/rescue", start)
    group.write("POST /batches/:id/rescue/import", import_rows)
    group.write("POST /batches/:id/rescue/abandon", abandon)
  })

  router.with(http.Options { max_body: row.max_row_body }, group => {
    group.write("PUT /batches/:id/rescue/:number", mark_row)
  })
}

// Starting again changes nothing, and gets the batch as it stands.
fn start(manager: Manager, request: Request, id: Str) -> Response {
  database.write(request, manager, (state, _) => {
    batch = access.find_any_batch(state, manager, id)
    if batch.status() is not :rejected {
      fail error.conflict("only a rejected batch can be rescued", code: "not_rejected")
    }

    if state.phase_of(id) is some(phase) {
      check_not_over(phase)
    } else {
      save_start(edit state, batch.supplier, id)
    }

    http.json_of(200, views.of_batch(state, id, batch))
  })
}

// If this fails, none of it is saved.
fn save_start(edit state: State, supplier_id: Str, id: Str) {
  proved require state.is_rejected(id, supplier_id) and not state.rescues.has(id)
  claim if succeeds and (old state).is_consistent() {
    state.originals_cover_rows() and state.originals_have_rows()
  }

  check_carried_rows(state, supplier_id, id)
  carry_marks(edit state, id)
  originals.reserve(edit state, supplier_id, id, references_in(state, id))
  state.rescues.insert(id, Rescue { supplier: supplier_id })

  prove every key: RowKey {
    every original: Original {
      state.holds(key, original)
        == ((old state).holds(key, original)
          or (key.0 == id and state.refers_to(key, supplier_id, original)))
    }
  }
}

// Fails with 409 for the first row that goes against a known error, even with its corrections.
fn check_carried_rows(state: State, supplier_id: Str, id: Str) {
  claim if succeeds {
    every key: RowKey {
      if key.0 == id and state.carried_row(key) is some(corrected) {
        state.objection_to(supplier_id, corrected) is none
      }
    }
  }

  keys = state.rows.keys_in(:under(id))
  for at, key in keys {
    state.check_known_errors_at(supplier_id, at, state.carried_row(key) else continue)
  }
}

// Returns the references of the batch's rows, in order.
fn references_in(state: State, id: Str) -> List<Name> {
  claim every key: RowKey {
    if key.0 == id and state.rows.row(key) is some(typed) { result.has(typed.reference) }
  }

  claim every reference in result {
    any key: RowKey {
      key.0 == id and state.rows.row(key)?.reference == some(reference)
    }
  }

  state.rows.keys_in(:under(id)).map(key => state.reference_of(key))
}

fn carry_marks(edit state: State, id: Str) {
  claim identical(state, State { ..old state, rescue_marks: state.rescue_marks })
  claim every key: RowKey {
    if key.0 == id and (old state).carried_outcome(key) is some(outcome) {
      state.rescue_marks.row(key) == some(:carried(outcome))
        and (old state).rescue_marks.row(key) is none
    } else {
      identical(state.rescue_marks.row(key), (old state).rescue_marks.row(key))
    }
  }

  keys = state.marks.keys_in(:under(id))
  outcomes = keys.map(key => state.carried_outcome(key))
  for done, key in keys {
    invariant every other: RowKey {
      if keys[..done].has(other) and (old state).carried_outcome(other) is some(outcome) {
        state.rescue_marks.row(other) == some(:carried(outcome))
          and (old state).rescue_marks.row(other) is none
      } else {
        identical(state.rescue_marks.row(other), (old state).rescue_marks.row(other))
      }
    }

    outcome = outcomes[done] else continue
    state.rescue_marks.insert(key, :carried(outcome))
  }
}

// Fails with 409 if the batch has no rescue.
fn find_phase(state: State, id: Str) -> Phase {
  state.phase_of(id) else fail error.conflict("the batch has no rescue", code: "no_rescue")
}

fn check_not_over(phase: Phase) {
  if phase is not :checking {
    fail error.conflict("the rescue has ended", code: "rescue_over")
  }
}

pub data CheckedRow is Json { row: Int, typed: RowView, mark: MarkView? }

pub data Filter is http.Query { unmarked: Bool = false }

fn list_rows(
  caller: SignedIn<Text>,
  request: Request,
  id: Str,
  filter: Filter,
  wanted: Wanted,
) -> Listing<CheckedRow> {
  database.read(request, state => rows_for(state, caller, id, filter, wanted))
}

pub fn rows_for(
  state: State,
  caller: SignedIn<Text>,
  id: Str,
  filter: Filter,
  wanted: Wanted,
) -> Listing<CheckedRow> {
  _ = access.find_batch(state, caller, id)
  _ = find_phase(state, id)
  page = state.rows.all().under(id).page(wanted.from, wanted.limit, (key, typed) => {
    if filter.unmarked and state.rescue_marks.has(key) { return none }
    CheckedRow {
      row: key.1,
      typed: views.of_row(typed, state.columns),
      mark: state.rescue_mark(key).map(made => views.of_mark(made, typed.values, state.columns)),
    }
  })

  paging.listing(page)
}

fn mark_row(
  inspector: Inspector,
  request: Request,
  id: Str,
  number: RowNumber,
  report: Report,
) -> Response {
  database.write(request, inspector.caller, (state, tx) => {
    batch = access.find_batch(state, inspector.caller, id)
    phase = find_phase(state, id)
    typed = error.found(state.rows.get((id, number)))
    finding = report.to_finding(typed.values, state.columns)
    earlier = state.rescue_mark((id, number))

    // A repeat succeeds even after the end, so it's safe to retry a mark whose reply was lost.
    if earlier?.finding != some(finding) {
      check_not_over(phase)
      if earlier is some(replaced) { access.check_may_change(inspector, replaced) }
      made = Mark { finding, inspector: tx.user_id, marked_at: tx.now }
      state.rescue_marks.put((id, number), :made(made))
    }

    http.json_of(200, views.of_batch(state, id, batch))
  })
}

fn import_rows(manager: Manager, request: Request, id: Str) -> Response {
  end(manager, request, id, :imported)
}

fn abandon(manager: Manager, request: Request, id: Str) -> Response {
  end(manager, request, id, :abandoned)
}

type RescueEnding = Ending where it.source is :rescue

// Ending it the same way again changes nothing.
fn end(manager: Manager, request: Request, id: Str, ending: RescueEnding) -> Response {
  database.write(request, manager, (state, _) => {
    batch = access.find_any_batch(state, manager, id)
    phase = find_phase(state, id)
    if Ending.of_phase(phase) != some(ending) {
      check_not_over(phase)
      save_ending(edit state, batch.supplier, id, ending)
    }

    http.json_of(200, views.of_batch(state, id, batch))
  })
}

// Ends a rescue that's being checked, and carries that out in the same change.
fn save_ending(edit state: State, supplier_id: Str, id: Str, ending: RescueEnding) {
  proved require state.is_checking(id)
    and state.batches.row(id) is some(found)
    and found.supplier == supplier_id
  claim if (old state).is_consistent() {
    state.originals_cover_rows() and state.originals_have_rows()
  }

  claim if succeeds { state.lists_marks_of(old state, id, :rescue) }
  claim if succeeds and ending is :abandoned and (old state).is_consistent() {
    state.has_cleared_rows(supplier_id, id)
  }

  if ending.imports and not state.rows.keys_in(:under(id)).all(key => state.rescue_marks.has(key)) {
    fail error.conflict("some of the batch's rows have no mark", code: "unmarked")
  }

  phase: Phase = if ending.imports { :imported } else { :abandoned }
  _ = state.rescues.update(id, found => { found.phase = phase })
  carry_out(edit state, supplier_id, id, ending)
}
