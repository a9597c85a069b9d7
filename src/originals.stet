// Keeps the list of which batch has each original. consistency.stet says what it has to agree with.
import error
import ./row { Name }
import ./state { Original, RowKey, State }

// Lists the references of a batch's rows as that batch's. Fails with 409 for the first that isn't
// free, which the refusal names by its place in `references`.
pub fn reserve(edit state: State, supplier_id: Str, id: Str, references: [Name]) {
  claim identical(state, State { ..old state, originals: state.originals })
  claim if succeeds { has_reserved(old state, state, supplier_id, id, references) }

  for at, reference in references {
    invariant has_reserved(old state, state, supplier_id, id, references[..at])

    if state.originals.get((supplier_id, reference)) is some(holder) {
      problem = if holder == id {
        error.conflict("is repeated in this batch", code: "duplicate_reference")
      } else {
        error.conflict("is in another of your batches", code: "duplicate_reference")
      }

      fail error.with_field(problem, "rows[{at}].reference")
    }

    state.originals.insert((supplier_id, reference), id)
  }
}

// Whether these references all differ and were free, and now they alone have become the batch's.
pub spec fn has_reserved(
  before: State,
  after: State,
  supplier_id: Str,
  id: Str,
  references: [Name],
) -> Bool {
  every at in 0..references.size {
    every earlier in 0..at { references[earlier] != references[at] }
  }
    and every original: Original {
      if original.0 == supplier_id and any reference in references { reference == original.1 } {
        before.originals.row(original) is none and after.originals.row(original) == some(id)
      } else {
        after.originals.row(original) == before.originals.row(original)
      }
    }
}

// Frees the references of these rows for the supplier's other batches.
pub fn free(edit state: State, supplier_id: Str, keys: [RowKey]) {
  claim identical(state, State { ..old state, originals: state.originals })
  claim every key in keys {
    every original: Original {
      if state.refers_to(key, supplier_id, original) { state.originals.row(original) is none }
    }
  }

  claim every original: Original {
    state.originals.row(original) == (old state).originals.row(original)
      or any key in keys { state.refers_to(key, supplier_id, original) }
  }

  for done, key in keys {
    invariant every earlier in keys[..done] {
      every original: Original {
        if state.refers_to(earlier, supplier_id, original) { state.originals.row(original) is none }
      }
    }

    state.originals.remove((supplier_id, state.reference_of(key)))
  }
}
