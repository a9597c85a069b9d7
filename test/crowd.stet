// Sends the built server many of the largest batches at once, in every way that a supplier can.
// Each takes over 100 MB to read, so they don't all fit in its memory together. Every one has to
// get the answer that it would get alone.
import json { Json }
import tasks
import web
import ./served { SentRow, hire, largest_rows, most_rows, replacement_body, upload, upload_body }

data Batch is Json { rows: Int }
data Page is Json { items: List<Batch> }

type Delivery = upload | replacement | malformed

// A request that's ready to send, and the status that it should get.
data Call { method: Text, path: Url, body: Text, status: u16 }

fn prepare(supplier: web.Client, delivery: Delivery, take rows: List<SentRow>) -> Call {
  match delivery {
    :upload => Call { method: "POST", path: "/batches", body: upload_body(rows), status: 201 }
    :replacement => {
      id = upload(supplier, rows[..1])
      Call { method: "PUT", path: "/batches/{id}/rows", body: replacement_body(rows), status: 200 }
    }
    :malformed => {
      rows[most_rows - 1].values.clear()
      Call { method: "POST", path: "/batches", body: upload_body(rows), status: 400 }
    }
  }
}

fn Call.send(self, supplier: web.Client) {
  request = web.Request { method: @method, body: :bytes("application/json", @body), timeout: 2m }
  :response(reply) = supplier.send(@path, request) else panic("a delivery got no reply")
  if reply.status != @status { panic("a delivery got the wrong status") }
}

fn main() {
  var service = served.set_up()
  suppliers = [copy service.supplier, hire(service.manager, "zenith", "supplier")]
  for round, delivery in Delivery.all {
    calls = List.filled_by(8, at => {
      prepare(suppliers[at % 2], delivery, largest_rows(service.columns, "{round}{at}-"))
    })

    _ = tasks.map_index(calls.size, at => calls[at].send(suppliers[at % 2]))
  }

  saved = service.manager.get_json<Page>("/batches").items
  if saved.map(batch => batch.rows) != List.filled(16, most_rows) { panic("a delivery is lost") }
  service.stop()
}
