// Starting a rescue, and listing and marking its rows.
import tasks
import server/scenarios { TestClient }
import ./clients {
  Team, all_listed, amount_is, check_row, conflict_in, correct, correction, deliver, fault_in, hire,
  invoice, invoices, no_original, rescue_in, send, team, unmarked, upload, with_server, wrong,
}

with scenarios

test "only a manager starts a rescue, and only of a rejected batch" {
  with_server(() => {
    staff = team("2")
    (acme, accepted) = (staff.supplier, staff.begin(invoices(1, "accepted")))
    expect staff.mark_sample(accepted, "first", 0) == "accepted"
    for path in [
      upload(acme, invoices(1, "a")),
      deliver(acme, invoices(1, "b")),
      staff.begin(invoices(1, "c")),
      accepted,
    ] {
      expect conflict_in(staff.rescue(path)) == "not_rejected"
    }

    expect staff.rescue("/batches/nothing").status() == 404
    path = staff.reject(invoices(3), [amount_is("8.00"), no_original, correct])
    for outsider in [acme, staff.inspector] {
      expect outsider.post("{path}/rescue", "").status() == 403
    }

    expect not acme.get(path).contains("rescue")
    started = staff.rescue(path)
    expect started.json_at("rescue") == `{"state":"checking","marked":3,"errors":2}`

    // Wherever the batch is shown, so is its rescue.
    for shown in [
      staff.rescue(path),
      acme.get(path),
      acme.post("{path}/freeze", ""),
      staff.inspector.post("{path}/sample", ""),
      staff.inspector.put("{path}/sample/3", correct),
    ] {
      expect shown.body == started.body
    }

    expect acme.get("/batches?status=rejected").json_at("items.0") == started.body
  })
}

test "a rescue takes back all of its references, and carries no mark that has been waived" {
  with_server(() => {
    staff = team("2")
    rows = invoices(4)
    path = staff.reject(rows, [amount_is("8.00"), no_original, correct, no_original])
    for reference in ["inv-1", "inv-2"] { expect staff.waive(staff.manager, reference) == 204 }
    expect rescue_in(staff.rescue(path)) == ("checking", 2, 1)
    expect staff.waive(staff.manager, "inv-4") == 204
    expect rescue_in(staff.rescue(path)) == ("checking", 2, 1)
    for typed in rows {
      expect conflict_in(send(staff.supplier, [typed])) == "duplicate_reference rows[0].reference"
    }
  })
}

test "a rescue doesn't start if a reference is taken, or a row goes against a known error" {
  with_server(() => {
    staff = team("2")
    rows = invoices(2)
    first = staff.reject(rows, [amount_is("8.00"), correct])
    second = upload(staff.supplier, rows[1..])
    expect conflict_in(staff.rescue(first)) == "duplicate_reference rows[1].reference"
    expect staff.inspect(second, [(1, amount_is("7.00"))]) == "rejected"
    expect conflict_in(staff.rescue(first)) == "known_error rows[1].values"
    expect not staff.manager.get(first).contains("rescue")
    expect send(staff.supplier, [invoice("inv-1", "Ann", "8.00")]).status() == 201

    // A known error is named even if an earlier row is a duplicate.
    expect conflict_in(staff.rescue(first)) == "known_error rows[1].values"
    expect rescue_in(staff.rescue(second)) == ("checking", 1, 1)
    expect rescue_in(staff.rescue(second, "/import")) == ("imported", 1, 1)
    expect staff.amounts() == [("inv-2", "7.00")]
  })
}

test "a carried correction has to pass what a later inspection found" {
  (later, field) = each((amount_is("80.00"), "values"), (no_original, "reference"))
  with_server(() => {
    staff = team("2")
    first = staff.reject(invoices(1), [amount_is("8.00")])
    _ = staff.reject([invoice("inv-1", "Ann", "8.00")], [later])
    expect conflict_in(staff.rescue(first)) == "known_error rows[0].{field}"

    // A known error that's left after a waiver doesn't bring the first mark back.
    expect staff.waive(staff.manager, "inv-1") == 204
    _ = staff.reject([invoice("inv-1", "Bo", "80.00")], [correction("payee", "Ann")])
    expect rescue_in(staff.rescue(first)) == ("checking", 0, 0)
  })
}

test "of a rescue's start and an upload of one of its rows, just one succeeds" {
  with_server(() => {
    staff = team("2")
    rows = invoices(2)
    path = staff.reject(rows, [wrong, correct])
    replies = simulate(only: [], () => tasks.map_index(2, i => {
      if i == 0 { staff.rescue(path) } else { send(staff.supplier, rows[1..]) }
    }))

    expect (replies[0].status(), replies[1].status()) is (200, 409) | (409, 201)
    for reply in replies {
      if reply.status() == 409 { expect reply.text_at("error") == "duplicate_reference" }
    }
  })
}

test "of two rescues that start together, just one takes a reference that they share" {
  with_server(() => {
    staff = team("2")
    paths = ["a", "b"].map(own => staff.reject(invoices(1, own) + invoices(1), [wrong, correct]))
    _ = simulate(only: [], () => tasks.map(paths, path => {
      _ = staff.rescue(path)
      staff.rescue(path, "/import")
    }))

    expect staff.amounts().map(((reference, _)) => reference) is ["a-1", "inv-1"] | ["b-1", "inv-1"]
  })
}

test "a rescue lists its rows as the sample does, for staff and its supplier" {
  with_server(() => {
    staff = team("2")
    path = staff.reject(invoices(4), [amount_is("8.00"), no_original, correct, no_original])
    sample = staff.supplier.get("{path}/sample")
    for listed in [
      path,
      staff.begin(invoices(1, "begun")),
      upload(staff.supplier, invoices(1, "open")),
    ] {
      expect conflict_in(staff.supplier.get("{listed}/rescue")) == "no_rescue"
    }

    expect staff.waive(staff.manager, "inv-2") == 204
    expect rescue_in(staff.rescue(path)) == ("checking", 3, 2)
    for client in [staff.supplier, staff.inspector, staff.manager] {
      listed = client.get("{path}/rescue")
      for item in ["items.0", "items.2", "items.3"] {
        expect listed.json_at(item) == sample.json_at(item).replace(`"sample":"first",`, "")
      }

      expect client.get("{path}/rescue?unmarked=true&limit=1").body
        == `{"items":[{"row":2,"reference":"inv-2","typist":"Tom",`
          + `"values":{"payee":"Ann","amount":"80.00"}}],"next":null}`
      expect all_listed(client, "{path}/rescue?unmarked=false&limit=3&") == [1, 2, 3, 4]
    }

    expect hire(staff.manager, "zenith", "supplier").get("{path}/rescue").status() == 404
  })
}

test "batches are listed by the state of their rescue" {
  with_server(() => {
    staff = team("2")
    others = Team { ..staff, supplier: hire(staff.manager, "zenith", "supplier") }
    _ = staff.reject(invoices(1, "left"), [wrong])
    for (owner, size) in [(staff, 2), (others, 3), (staff, 4)] {
      _ = owner.rescue(owner.reject(invoices(size, "{size}"), List.filled(size, wrong)))
    }

    // The batches are told apart by their sizes.
    lists: List<(TestClient, Str, List<Int>)> = [
      (staff.inspector, "rescue=checking", [2, 3, 4]),
      (staff.supplier, "rescue=checking", [2, 4]),
      (others.supplier, "rescue=checking&status=rejected", [3]),
      (staff.manager, "rescue=checking&status=accepted", []),
      (staff.manager, "rescue=imported", []),
      (staff.manager, "status=rejected", [1, 2, 3, 4]),
    ]
    for (client, query, sizes) in lists {
      expect all_listed(client, "/batches?{query}&limit=1&", "rows") == sizes
    }

    expect staff.manager.get("/batches?rescue=rejected").status() == 400
  })
}

test "a rescue's marks are checked as a sample's are" {
  with_server(() => {
    staff = team("2")
    (path, ivy) = (staff.reject(invoices(2), [wrong, correct]), staff.inspector)
    expect conflict_in(check_row(ivy, path, 1, correct)) == "no_rescue"
    _ = staff.rescue(path)
    expect check_row(staff.supplier, path, 1, correct).status() == 403
    for number in [0, 3, 10_001] { expect check_row(ivy, path, number, correct).status() == 404 }
    for bad in [amount_is("80.00"), correction("total", "1"), `{"result":"wrong"}`] {
      refusal = check_row(ivy, path, 1, bad)
      expect refusal.status() == 400 and refusal.text_at("field") == "corrections"
    }
  })
}

test "a rescue's mark with several faults is refused for the first, in a fixed order" {
  with_server(() => {
    staff = team("2")
    by_mia = Team { ..staff, inspector: staff.manager }
    path = by_mia.reject(invoices(2), [amount_is("8.00"), correct])
    (ivy, unknown) = (staff.inspector, correction("total", "1"))
    expect conflict_in(check_row(ivy, path, 3, unknown)) == "no_rescue"

    expect staff.rescue(path).status() == 200
    expect check_row(ivy, path, 3, unknown).status() == 404
    expect fault_in(check_row(ivy, path, 1, unknown)) == "corrections"
    expect conflict_in(check_row(ivy, path, 1, correct)) == "already_marked"

    expect staff.rescue(path, "/abandon").status() == 200
    expect check_row(ivy, path, 3, correct).status() == 404
    expect fault_in(check_row(ivy, path, 1, unknown)) == "corrections"
    expect conflict_in(check_row(ivy, path, 1, correct)) == "rescue_over"
  })
}

test "a rescue's mark, carried or not, is replaced by its inspector or a manager" {
  with_server(() => {
    staff = team("2")
    (ivy, ian) = (staff.inspector, hire(staff.manager, "ian", "inspector"))
    path = staff.reject(invoices(3), [amount_is("8.00"), no_original, correct])
    sample = ivy.get("{path}/sample").body
    expect staff.waive(staff.manager, "inv-2") == 204
    expect rescue_in(staff.rescue(path)) == ("checking", 2, 1) and unmarked(ivy, path) == [2]

    // Neither the last mark nor any number of errors ends it.
    expect rescue_in(check_row(ian, path, 2, wrong)) == ("checking", 3, 2)
    expect rescue_in(check_row(ivy, path, 3, no_original)) == ("checking", 3, 3)
    expect conflict_in(check_row(ivy, path, 2, correct)) == "already_marked"
    expect rescue_in(check_row(ian, path, 2, correct)) == ("checking", 3, 2)

    listed = ivy.get("{path}/rescue").body
    expect conflict_in(check_row(ian, path, 1, amount_is("9.00"))) == "already_marked"
    expect check_row(ian, path, 1, amount_is("8.00")).status() == 200
    expect ivy.get("{path}/rescue").body == listed

    expect check_row(staff.manager, path, 1, amount_is("9.00")).status() == 200
    expect conflict_in(check_row(ivy, path, 1, amount_is("8.00"))) == "already_marked"
    expect ivy.get("{path}/rescue").json_at("items.0.mark.corrections") == `{"amount":"9.00"}`
    expect ivy.get("{path}/sample").body == sample
  })
}
