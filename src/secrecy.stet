// Proves that a supplier can't read which rows are sampled, until the verdict. Nothing calls this
// code. main.tests tests the same of every route.
import error
import server/http { SignedIn }
import ./batch { Batch }
import ./inspection { Inspection, Marks }
import ./mark { Mark }
import ./paging { Wanted }
import ./role { Role }
import ./routes/batch_routes
import ./routes/inspection_routes
import ./routes/rescue_routes
import ./routes/typist_routes
import ./state { State }
import ./views

// A supplier may know the plan, which sample is being marked, and how many rows are marked and
// wrong.
fn looks_the_same(one: Inspection, other: Inspection) -> Bool {
  one.draw.plan == other.draw.plan
    and one.progress == other.progress
    and counts(one.first_marks) == counts(other.first_marks)
    and counts(one.second_marks) == counts(other.second_marks)
}

fn counts(marks: Marks) -> (Int, Int) { (marks.size, marks.count((_, is_wrong) => is_wrong)) }

// This view is also each item of GET /batches, and the reply to freezing a batch again.
pub proof fn views_agree(state: State, id: Str, found: Batch, other: Inspection) {
  require found.stage is :drawn(begun) and looks_the_same(begun, other)
  claim identical(
    views.of_batch(state, id, found),
    views.of_batch(state, id, Batch { ..found, stage: :drawn(other) }),
  )
}

// Other samples for the batch `id`, and another mark or none for one of its rows. Repeating this
// can change all of its marks.
pub data Swap { id: Text, other: Inspection, number: Int, mark: Mark? }

// Returns false, and does nothing, if the swap is one that the caller may notice.
fn Swap.make(self, edit state: State, caller: SignedIn<Text>) -> Bool {
  found = state.batches.get(@id) else return false
  is_hidden = caller.role == Role.supplier.rank
    and found.stage is :drawn(begun)
    and begun.progress is :marking(_)
    and looks_the_same(begun, @other)
  if not is_hidden { return false }

  state.batches.put(@id, Batch { ..found, stage: :drawn(@other) })
  match @mark {
    some(made) => state.marks.put((@id, @number), made)
    none => state.marks.remove((@id, @number))
  }

  true
}

// A refusal could give a row away too, so those are compared as well.
type Answer<T> = replied(T) | refused(error.Error)

fn answer<T>(reply: fn() -> T fails error.Error) -> Answer<T> {
  :replied(reply() catch refusal { return :refused(refusal) })
}

// GET /batches/:id
pub fn batch_keeps_secret(
  edit state: State,
  caller: SignedIn<Text>,
  id: Str,
  hidden: Swap,
) -> ProofOnly<Bool> fails nothing {
  claim result

  before = answer(() => batch_routes.batch_for(state, caller, id))
  if not hidden.make(edit state, caller) { return proof_only(true) }
  after = answer(() => batch_routes.batch_for(state, caller, id))
  proof_only(identical(before, after))
}

// GET /batches/:id/rows
pub fn rows_keep_secret(
  edit state: State,
  caller: SignedIn<Text>,
  id: Str,
  wanted: Wanted,
  hidden: Swap,
) -> ProofOnly<Bool> fails nothing {
  claim result

  before = answer(() => batch_routes.rows_for(state, caller, id, wanted))
  if not hidden.make(edit state, caller) { return proof_only(true) }
  after = answer(() => batch_routes.rows_for(state, caller, id, wanted))
  proof_only(identical(before, after))
}

// GET /batches/:id/sample, for the batch itself. A proof can't follow the walk over another's
// marks.
pub fn sample_keeps_secret(
  edit state: State,
  caller: SignedIn<Text>,
  wanted: Wanted,
  hidden: Swap,
) -> ProofOnly<Bool> fails nothing {
  claim result

  before = answer(() => inspection_routes.sample_for(state, caller, hidden.id, wanted))
  if not hidden.make(edit state, caller) { return proof_only(true) }
  after = answer(() => inspection_routes.sample_for(state, caller, hidden.id, wanted))
  proof_only(identical(before, after))
}

// GET /batches/:id/rescue, for the batch itself. It has no rescue until it's rejected.
pub fn rescue_keeps_secret(
  edit state: State,
  caller: SignedIn<Text>,
  filter: rescue_routes.Filter,
  wanted: Wanted,
  hidden: Swap,
) -> ProofOnly<Bool> fails nothing {
  claim if (old state).is_consistent() { result }

  before = answer(() => rescue_routes.rows_for(state, caller, hidden.id, filter, wanted))
  if not hidden.make(edit state, caller) { return proof_only(true) }
  after = answer(() => rescue_routes.rows_for(state, caller, hidden.id, filter, wanted))
  proof_only(identical(before, after))
}

// GET /batches/:id/typists, for the batch itself. If its first sample is all of its rows, there's
// no sample to hide, and the counts follow its marks.
pub fn typists_keep_secret(
  edit state: State,
  caller: SignedIn<Text>,
  hidden: Swap,
) -> ProofOnly<Bool> fails nothing {
  spec is_sampled_in_full = (old state).batches.row(hidden.id) is some(found)
    and hidden.other.draw.first.size == found.row_count
  claim if (old state).is_consistent() and not is_sampled_in_full { result }

  before = answer(() => typist_routes.typists_for(state, caller, hidden.id))
  if not hidden.make(edit state, caller) { return proof_only(true) }
  after = answer(() => typist_routes.typists_for(state, caller, hidden.id))
  proof_only(identical(before, after))
}
