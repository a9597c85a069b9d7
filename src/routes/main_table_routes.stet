// The route that lists the main table.
import json { Json }
import server/http { Request }
import server/verbs { Verbs }
import ../access { Inspector }
import ../paging { Listing, Wanted }
import ../state { database }
import ../views { RowView }

pub fn add_routes(edit router: http.Router<Text>) { router.read("GET /table", list) }

data TableRow is Json { position: Int, supplier: Text, batch: Text, row: Int, corrected: RowView }

// A reader who has the rows up to some position can ask for just those after it.
data Since is http.Query { after: Int = 0 }

fn list(_: Inspector, request: Request, since: Since, wanted: Wanted) -> Listing<TableRow> {
  database.read(request, state => {
    rows = state.main_table.all_by(it => it.position).after(since.after)
    page = rows.page(wanted.from, wanted.limit, ((id, number), imported) => TableRow {
      position: imported.position,
      supplier: imported.supplier,
      batch: id,
      row: number,
      corrected: views.of_row(state.table_row((id, number), imported), state.columns),
    })

    paging.listing(page)
  })
}
