// The routes for listing batches, and for reading one and its rows.
import json { Json }
import server/http { Request, SignedIn }
import server/verbs { Verbs }
import ../access
import ../batch { Status }
import ../paging { Listing, Wanted }
import ../rescue { Phase }
import ../role { Role }
import ../row { Name }
import ../state { database, Rows, State }
import ../views { BatchView, RowView }

pub fn add_routes(edit router: http.Router<Text>) {
  router.read("GET /batches", list)
  router.read("GET /batches/:id", show)
  router.read("GET /batches/:id/rows", list_rows)
}

data Filter is http.Query { status: Status?, rescue: Phase? }

fn list(
  caller: SignedIn<Text>,
  request: Request,
  filter: Filter,
  wanted: Wanted,
) -> Listing<BatchView> {
  database.read(request, state => list_for(state, caller, filter, wanted))
}

fn list_for(
  state: State,
  caller: SignedIn<Text>,
  filter: Filter,
  wanted: Wanted,
) -> Listing<BatchView> {
  spec is_listed_right = filter.rescue is none or state.rescues_are_of_rejections()
  claim if caller.role == Role.supplier.rank and caller.id != "" and is_listed_right {
    every item in result.items { item.supplier == caller.id }
  }

  ids = ids_for(state, access.visible_supplier(caller), filter, wanted)
  var items = List<BatchView>()
  for id in ids.items {
    items.push(
      state.batches.read(id, batch => views.of_batch(state, id, batch))
        else panic("it was just listed")
    )
  }

  Listing { items, next: ids.next }
}

// Returns a page of the supplier's batches, or of everyone's for "".
fn ids_for(state: State, supplier_id: Str, filter: Filter, wanted: Wanted) -> Listing<Text> {
  claim if supplier_id != "" and (filter.rescue is none or state.rescues_are_of_rejections()) {
    every id in result.items {
      state.batches.row(id) is some(batch) and batch.supplier == supplier_id
    }
  }

  if filter.rescue is some(phase) {
    // Only a rejected batch has a rescue.
    if (filter.status else :rejected) is not :rejected { return Listing { items: [], next: none } }
    rescued = state.rescues.all_with_key(it => it.listed, (supplier_id, phase.name))
    return paging.listing(rescued.page<Text>(wanted.from, wanted.limit, (id, _) => id))
  }

  listed = state.batches.all_with_key(it => it.listed, (supplier_id, filter.status?.name else ""))
  paging.listing(listed.page<Text>(wanted.from, wanted.limit, (id, _) => id))
}

fn show(caller: SignedIn<Text>, request: Request, id: Str) -> BatchView {
  database.read(request, state => batch_for(state, caller, id))
}

pub fn batch_for(state: State, caller: SignedIn<Text>, id: Str) -> BatchView {
  views.of_batch(state, id, access.find_batch(state, caller, id))
}

pub data BatchRow is Json { row: Int, typed: RowView }

fn list_rows(
  caller: SignedIn<Text>,
  request: Request,
  id: Str,
  wanted: Wanted,
) -> Listing<BatchRow> {
  database.read(request, state => rows_for(state, caller, id, wanted))
}

pub fn rows_for(
  state: State,
  caller: SignedIn<Text>,
  id: Str,
  wanted: Wanted,
) -> Listing<BatchRow> {
  _ = access.find_batch(state, caller, id)
  page_of_rows(state.rows, state.columns, id, wanted)
}

// This isn't given the whole State, so it can't tell which rows are sampled.
fn page_of_rows(rows: Rows, columns: [Name], id: Str, wanted: Wanted) -> Listing<BatchRow> {
  page = rows.all().under(id).page(wanted.from, wanted.limit, ((_, number), typed) => {
    BatchRow { row: number, typed: views.of_row(typed, columns) }
  })

  paging.listing(page)
}
