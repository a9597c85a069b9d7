// Uploading, replacing, withdrawing, freezing and reading a batch.
import tasks
import server/scenarios { kill, start }
import ./clients {
  deliver, fault_in, hire, invoice, invoices, log_in, send, send_instead, set_up, team, typed_by,
  upload, upload_body, varied_invoices, with_server,
}

with scenarios

test "only a supplier uploads" {
  with_server(() => {
    mia = log_in("mia")
    for staff in [mia, hire(mia, "ivy", "inspector")] {
      expect send(staff, varied_invoices(3, "march")).status() == 403
    }
  })
}

test "an upload that's repeated after a crash makes one batch" {
  with_server(() => {
    acme = hire(set_up(), "acme", "supplier").with_header("idempotency-key", "k")
    id = send(acme, varied_invoices(3, "march")).text_at("id")
    kill()
    start([])
    expect send(acme, varied_invoices(3, "march")).text_at("id") == id
  })
}

test "an upload needs rows, and says which of them is malformed" {
  with_server(() => {
    acme = hire(set_up(), "acme", "supplier")
    expect send(acme, []).status() == 400
    misspelled = upload_body(varied_invoices(3, "march")).replace(`"amount":"2"`, `"amont":"2"`)
    expect acme.post("/batches", misspelled).text_at("field") == "rows[1].values"
    expect send(acme, varied_invoices(3, "march")).int_at("rows") == 3
  })
}

test "a name has at most 200 bytes, a value 4,000 and a batch 10,000 rows" {
  with_server(() => {
    acme = team("2").supplier
    name = "é".repeat(100)
    longest = upload_body([invoice(name, "é".repeat(2_000), "80.00", typist: name)])
    for (key, field) in [
      ("reference", "reference"),
      ("typist", "typist"),
      ("payee", "values.payee"),
    ] {
      longer = longest.replace("\"{key}\":\"", "\"{key}\":\"a")
      expect fault_in(acme.post("/batches", longer)) == "rows[0].{field}"
    }

    expect acme.post("/batches", longest).status() == 201
    expect fault_in(send(acme, invoices(10_001))) == "rows"
  })
}

test "a row with the wrong columns is only named if no row is malformed in another way" {
  with_server(() => {
    acme = team("2").supplier
    var rows = typed_by(["Tom", "Una"])
    _ = rows[0].values.swap_remove("amount")
    unnamed = upload_body(rows).replace(`"Una"`, `""`)
    expect fault_in(acme.post("/batches", unnamed)) == "rows[1].typist"
    expect fault_in(send(acme, rows)) == "rows[0].values"
  })
}

test "a supplier sees only their own batches, and staff see everyone's" {
  with_server(() => {
    mia = set_up()
    (acme, zenith) = (hire(mia, "acme", "supplier"), hire(mia, "zenith", "supplier"))
    march = upload(acme, varied_invoices(3, "march"))
    _ = upload(zenith, varied_invoices(3, "april"))
    expect zenith.get("/batches").int_at("items.size") == 1
    expect zenith.get(march).status() == 404 and zenith.get("{march}/rows").status() == 404
    for staff in [mia, hire(mia, "ivy", "inspector")] {
      expect staff.get("/batches").int_at("items.size") == 2
      expect staff.get(march).text_at("name") == "march"
    }
  })
}

test "an open batch can be replaced or withdrawn" {
  with_server(() => {
    acme = hire(set_up(), "acme", "supplier")
    march = upload(acme, varied_invoices(3, "march"))
    expect send_instead(acme, march, varied_invoices(2, "retyped")).int_at("rows") == 2
    rows = acme.get("{march}/rows")
    expect rows.int_at("items.size") == 2 and rows.text_at("items.0.reference") == "retyped-1"
    expect acme.delete(march).status() == 204
    expect acme.get(march).status() == 404
  })
}

test "a frozen batch can't be replaced or withdrawn" {
  with_server(() => {
    mia = set_up()
    acme = hire(mia, "acme", "supplier")
    march = deliver(acme, varied_invoices(3, "march"))
    _ = upload(acme, varied_invoices(3, "april"))
    rows = acme.get("{march}/rows").body
    expect send_instead(acme, march, varied_invoices(2, "retyped")).text_at("error") == "frozen"
    expect acme.delete(march).text_at("error") == "frozen"
    expect acme.post("{march}/freeze", "").text_at("status") == "frozen"
    expect acme.get("{march}/rows").body == rows

    waiting = mia.get("/batches?status=frozen")
    expect waiting.int_at("items.size") == 1 and waiting.text_at("items.0.name") == "march"
  })
}

test "rows that are replaced as the batch is frozen land before the freeze, or not at all" {
  with_server(() => {
    staff = team()
    march = upload(staff.supplier, varied_invoices(3, "march"))
    replies = simulate(only: [], () => tasks.map_index(2, i => {
      if i == 0 {
        staff.supplier.post("{march}/freeze", "")
      } else {
        send_instead(staff.supplier, march, varied_invoices(5, "late"))
      }
    }))

    frozen_rows = replies[0].int_at("rows")
    expect (replies[1].status(), frozen_rows) is (200, 5) | (409, 3)
    expect staff.inspector.get("{march}/rows").int_at("items.size") == frozen_rows
  })
}

// Returns a JSON object that gives each of `names`, which are quoted already, this value.
fn object_of(names: [Text], value: Str) -> Text {
  "\{{names.map(name => "{name}:{value}").join(",")}}"
}

// Quotes ASCII text in the longest way that JSON has.
fn escaped(text: Str) -> Text {
  `"` + text.bytes.map(byte => `\u` + byte.hex(4)).join("") + `"`
}

test "the largest columns, row and correction are taken, however their text is escaped" {
  longest_value = each(`"` + `\u044f`.repeat(2_000) + `"`, escaped("<".repeat(4_000)))
  with_server(() => {
    staff = team()
    names = List.filled_by(100, at => escaped(at.zero_pad(200)))
    columns = `{"columns":[` + names.join(",") + "]}"
    expect staff.manager.put("/settings/columns", columns).status() == 200

    values = object_of(names, escaped(">".repeat(4_000)))
    typed = "\{\"reference\":{names[0]},\"typist\":{names[0]},\"values\":{values}}"
    id = staff.supplier.post("/batches", "\{\"name\":{names[0]},\"rows\":[{typed}]}").text_at("id")
    _ = staff.supplier.post("/batches/{id}/freeze", "")
    _ = staff.inspector.post("/batches/{id}/sample", "")
    report = `{"result":"wrong","corrections":` + object_of(names, longest_value) + "}"
    expect staff.inspector.put("/batches/{id}/sample/1", report).status() == 200
  })
}
