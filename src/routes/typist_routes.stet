// The route that shows a batch's errors by typist.
import json { Json }
import server/http { Request, SignedIn }
import server/verbs { Verbs }
import ../access
import ../batch { Batch }
import ../inspection { Marks }
import ../row { Name, RowCount }
import ../state { database, Rows, State }
import ../typist { Counts, Marked }
import ./route_limits { whole_batch }

pub fn add_routes(edit router: http.Router<Text>) {
  router.with(whole_batch, group => group.read("GET /batches/:id/typists", list))
}

pub data TypistsView is Json { typists: List<Counts> }

fn list(caller: SignedIn<Text>, request: Request, id: Str) -> TypistsView {
  database.read(request, state => typists_for(state, caller, id))
}

pub fn typists_for(state: State, caller: SignedIn<Text>, id: Str) -> TypistsView {
  claim if succeeds { adds_up(result.typists, state, id) }

  found = access.find_batch(state, caller, id)
  marks = if state.rescues.has(id) { rescue_marks(state, id) } else { sample_marks(found) }
  typists = typist.count(names_in(state.rows, id, found.row_count), marks)
  access.check_may_see_typists(caller, found, typists.size)
  TypistsView { typists }
}

// Whether the counts add up to the batch's own.
spec fn adds_up(typists: [Counts], state: State, id: Str) -> Bool {
  found = state.batches.row(id) else return false
  marked = typists.sum(counts => counts.marked)
  errors = typists.sum(counts => counts.errors)
  typists.sum(counts => counts.rows) == found.row_count
    and if state.rescues.row(id) is not none {
      marked == state.rescue_marks.count_under(id)
        and errors == state.rescue_marks.keys_in(:under(id))
          .count(key => state.rescue_outcome(key) is not some(:correct))
    } else if found.stage is :drawn(begun) {
      marked == begun.first_marks.size + begun.second_marks.size
        and errors == inspection.errors(begun.first_marks) + inspection.errors(begun.second_marks)
    } else {
      marked == 0 and errors == 0
    }
}

// Returns the typist of each of the batch's rows, in order.
fn names_in(rows: Rows, id: Str, row_count: RowCount) -> List<Name> {
  List.filled_by(row_count, at => {
    rows.read((id, at + 1), typed => copy typed.typist)
      else panic("a batch has as many rows as it says")
  })
}

fn rescue_marks(state: State, id: Str) -> List<Marked> {
  state.marked_rows(id, :rescue).map(key => {
    outcome = state.rescue_outcome(key) else panic("the key was just listed")
    Marked { number: key.1, is_wrong: outcome is not :correct }
  })
}

fn sample_marks(found: Batch) -> List<Marked> {
  claim if found.stage is :drawn(begun) {
    result.size == begun.first_marks.size + begun.second_marks.size
      and result.count(mark => mark.is_wrong)
        == inspection.errors(begun.first_marks) + inspection.errors(begun.second_marks)
  }

  :drawn(begun) = found.stage else return []
  listed(begun.first_marks) + listed(begun.second_marks)
}

fn listed(marks: Marks) -> List<Marked> {
  marks.map((number, is_wrong) => Marked { number, is_wrong })
}
