// These scenes find every route by themselves. Those about one subject are in scenes/.
import server/access_test { Customer }
import server/request_search
import server/scenarios { Reply, TestClient, anonymous }
import server/two_worlds
import ./scenes/clients {
  Team, check_row, correct, deliver, hire, invoices, log_in, no_original, replacement_body, sampled,
  send, send_instead, set_tolerance, set_up, team, upload, varied_invoices, with_server, wrong,
}

with scenarios

// If one of the next two tests can't make a request work, send that route one here.
fn set_up_supplier(name: Str) -> Customer {
  mia = set_up()
  (supplier, inspector) = (hire(mia, name, "supplier"), hire(mia, "{name}-checker", "inspector"))
  open = upload(supplier, varied_invoices(2, "{name}-open"))
  _ = supplier.put(
    "{open}/rows",
    replacement_body(varied_invoices(2, "{name}-retyped")).replace("typist 0", "{name}-typist"),
  )
  _ = deliver(supplier, varied_invoices(2, "{name}-frozen"))
  staff = Team { manager: mia, inspector, supplier }
  begun = staff.begin(varied_invoices(3, "{name}-begun"))
  _ = inspector.put(
    "{begun}/sample/1",
    `{"result":"wrong","corrections":{"payee":"A","amount":"6"}}`,
  )
  _ = inspector.put("{begun}/sample/2", `{"result":"no_original"}`)
  _ = staff.mark_sample(staff.begin(varied_invoices(2, "{name}-accepted")), "first", 1)
  _ = staff.mark_sample(staff.begin(varied_invoices(1, "{name}-rejected")), "first", 1)
  _ = staff.mark_sample(staff.begin(varied_invoices(1, "{name}-waived")), "first", 1)
  _ = staff.waive(mia, "{name}-waived-1")
  checked = staff.reject(invoices(2, "{name}-checked"), [wrong, wrong])
  _ = staff.rescue(checked)
  _ = check_row(
    inspector,
    checked,
    1,
    `{"result":"wrong","corrections":{"payee":"A","amount":"6"}}`,
  )
  _ = check_row(inspector, checked, 2, no_original)
  for ending in ["import", "abandon"] {
    ended = staff.reject(invoices(1, "{name}-{ending}"), [wrong])
    for step in ["", "/{ending}"] { _ = staff.rescue(ended, step) }
  }

  spare = log_in(name)
  Customer {
    people: [supplier],
    staff: [mia, inspector],
    staff_only: [
      "/table",
      "/accounts/*",
      "PUT /settings/*",
      "POST PUT /batches/:id/sample/*",
      "POST PUT /batches/:id/rescue/*",
      "/suppliers/:id/waivers",
    ],
    refused: [
      (inspector, "/accounts/*"),
      (inspector, "PUT /settings/*"),
      (inspector, "POST /batches/:id/rescue/*"),
      (inspector, "/suppliers/:id/waivers"),
    ],
    leavers: [(spare, spare.new_request("POST", "/logout", ""))],
  }
}

test "each route keeps suppliers apart" {
  set_time_limit(5m)
  access_test.run(with_server, set_up_supplier)
}

// This sends thousands of generated requests, and fails if one breaks a rule in rules/, causes
// a panic or gets a 500.
test "no sequence of requests breaks a rule" (seed: request_search.Seed) {
  set_time_limit(5m)

  // The set-up uploads batches, after which the columns can't change.
  request_search.run(with_server, seed, set_up_supplier, except: ["PUT /settings/columns"])
}

test "a supplier can't tell that another has sent a batch" {
  set_time_limit(5m)
  two_worlds.run(with_server, worlds => {
    mia = set_up()
    (acme, zenith) = (hire(mia, "acme", "supplier"), hire(mia, "zenith", "supplier"))
    _ = worlds.secretly(
      owner: acme,
      outsiders: [zenith, anonymous()],
      () => send(acme, varied_invoices(2, "march")),
    )
    _ = send_instead(zenith, upload(zenith, invoices(1, "march")), varied_invoices(2, "march"))
  })
}

// Draws the samples of `to_draw` in order. Then marks `count` rows of the batch at `path`, two of
// them wrong, and one row of its second sample if that's called for.
fn inspect_partly(inspector: TestClient, to_draw: [Text], path: Str, count: Int) -> Reply {
  for frozen in to_draw { expect inspector.post("{frozen}/sample", "").status() == 200 }

  for at, number in sampled(inspector, path, "first").first_items(count) {
    report = if at < 2 { wrong } else { correct }
    expect inspector.put("{path}/sample/{number}", report).status() == 200
  }

  if sampled(inspector, path, "second").first() is some(number) {
    expect inspector.put("{path}/sample/{number}", no_original).status() == 200
  }

  inspector.get(path)
}

test "a supplier can't tell which rows are sampled, until the verdict" {
  set_time_limit(5m)
  (marked, status) = each((3, "first_sample"), (5, "second_sample"))
  two_worlds.run(with_server, worlds => {
    staff = team()
    _ = set_tolerance(staff.manager, "100")  // Each sample has 5 rows.
    march = deliver(staff.supplier, varied_invoices(11, "march"))
    decoy = deliver(staff.supplier, invoices(1, "decoy"))

    // Both worlds have the same random numbers, so the order of drawing decides March's sample.
    _ = worlds.secretly_either(
      owner: staff.inspector,
      outsiders: [staff.supplier],
      () => inspect_partly(staff.inspector, [march, decoy], march, marked),
      () => inspect_partly(staff.inspector, [decoy, march], march, marked),
    )
    expect staff.supplier.post("{march}/freeze", "").text_at("status") == status
    _ = send_instead(staff.supplier, march, invoices(1, "march"))
    _ = staff.supplier.delete(march)
    for number in 1..=11 {
      _ = staff.supplier.put("{march}/sample/{number}", correct)
      _ = check_row(staff.supplier, march, number, correct)
    }

    worlds.also_get(["/batches?status={status}", "{march}/rows?limit=4", "{march}/typists"])
  })
}
