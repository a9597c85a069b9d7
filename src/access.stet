// Who may do what. Handlers don't test the caller's role or identity themselves.
import error
import server/http { SignedIn }
import server/members
import server/verbs
import ./batch { Batch }
import ./mark { Mark }
import ./role { Role }
import ./state { State }

// main makes the managers the server's staff.
pub type Manager = http.Staff<Text>

// An inspector or a manager.
pub type Inspector = verbs.HasRole<Text, 1>

expect Role.inspector.rank == 1

// Higher ranks aren't admitted as suppliers, so nobody inspects their own work.
pub check Supplier { pub caller: SignedIn<Text> }

pub Supplier is verbs.Caller<Text> {
  checks = ["supplier"]
  fn admit(take by: SignedIn<Text>, _given: (), edit _db: verbs.NoDatabase) -> Supplier {
    if role.of_rank(by.role) is not :supplier {
      fail error.forbidden("only a supplier may do that")
    }

    Supplier { caller: by }
  }
}

// Whose batches the caller may see: "" for everyone's, and otherwise a supplier's id.
pub fn visible_supplier(caller: SignedIn<Text>) -> Text {
  if role.of_rank(caller.role) is :supplier { caller.id } else { "" }
}

// Every route that's about one batch finds it here, unless it's only for managers. Another
// supplier's gets 404, as if it didn't exist.
pub fn find_batch(state: State, caller: SignedIn<Text>, id: Str) -> Batch {
  claim if succeeds and caller.role == Role.supplier.rank { result.supplier == caller.id }

  found = error.found(state.batches.get(id))
  if role.of_rank(caller.role) is :supplier and found.supplier != caller.id {
    fail error.not_found()
  }

  found
}

// A manager sees every supplier's batches.
pub fn find_any_batch(state: State, _: Manager, id: Str) -> Batch {
  error.found(state.batches.get(id))
}

// A supplier may hold the originals, so they don't learn which rows are sampled until the verdict.
pub fn find_batch_with_sample(state: State, caller: SignedIn<Text>, id: Str) -> Batch {
  found = find_batch(state, caller, id)
  if role.of_rank(caller.role) is :supplier and not found.is_decided() {
    fail error.forbidden("a supplier sees the sample once there's a verdict")
  }

  found
}

// Marks that are counted by typist point to the sampled rows, and exactly so if each row has a
// typist of its own. They don't if there's just one typist, or if every row is sampled.
pub fn check_may_see_typists(caller: SignedIn<Text>, found: Batch, typist_count: Int) {
  :drawn(begun) = found.stage else return
  shows_sample = not begun.first_marks.is_empty()
    and typist_count > 1
    and begun.draw.plan.first_size != found.row_count
  if role.of_rank(caller.role) is :supplier and not found.is_decided() and shows_sample {
    fail error.forbidden("a supplier sees the typists' marks once there's a verdict")
  }
}

// One inspector can't undo another's corrections, as they might by taking the same row at once.
pub fn check_may_change(inspector: Inspector, earlier: Mark) {
  if earlier.inspector != inspector.caller.id
      and role.of_rank(inspector.caller.role) is not :manager {
    fail error.conflict("another inspector has marked that row", code: "already_marked")
  }
}

// Fails with 404 unless `id` is a supplier's, and the caller may see how they're doing.
pub fn find_supplier(accounts: members.Members, caller: SignedIn<Text>, id: Str) -> members.Member {
  if role.of_rank(caller.role) is :supplier and id != caller.id { fail error.not_found() }
  found = error.found(accounts.get(id))
  if role.of_rank(found.role) is not :supplier { fail error.not_found() }
  found
}
