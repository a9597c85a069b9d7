// The route that shows how a supplier is doing.
import json { Json }
import server/http { SignedIn }
import server/verbs { Verbs }
import ../access
import ../inspection { Verdict }
import ../plan { Strictness }
import ../state { database }

pub fn add_routes(edit router: http.Router<Text>) { router.read("GET /suppliers/:id", show) }

data SupplierView is Json { id: Text, name: Text, recent: List<Verdict>, strictness: Strictness }

fn show(caller: SignedIn<Text>, id: Str) -> SupplierView {
  supplier = access.find_supplier(database.members(), caller, id)
  record = database.state().record_of(id)
  SupplierView { id, name: supplier.name, recent: record.recent, strictness: record.strictness() }
}
