// The routes by which a supplier delivers a batch.
import json { Json }
import server/http { Created, Reply, Request, Response }
import server/verbs { Verbs }
import ./access { Supplier }
import ./batch { Batch, Name }
import ./state { database }

pub fn add_routes(edit router: http.Router<Text>) { router.write("POST /batches", upload) }

data Upload is Json { name: Name }
data BatchView is Json { id: Text, name: Text }

fn upload(supplier: Supplier, request: Request, sent: Upload) -> Response {
  database.write(request, supplier.caller, (state, tx) => {
    id = tx.new_id()
    state.batches.insert(id, Batch { supplier: tx.user_id, name: sent.name, uploaded_at: tx.now })
    Created(BatchView { id, name: sent.name }).respond()
  })
}
