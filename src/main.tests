// These tests run the real server on a simulated network, disk and clock.
import tasks
import server/access_test { Customer }
import server/request_search
import server/scenarios { Reply, TestClient, anonymous, kill, start }
import server/two_worlds
import ./scenes/clients {
  Team, all_listed, amount_is, check_row, conflict_in, correct, correction, deliver, hire, invoice,
  invoices, log_in, no_original, objection_to, replacement_body, rescue_in, sampled, send,
  send_instead, set_tolerance, set_up, team, typed_by, typists_in, unmarked, upload,
  varied_invoices, with_server, wrong,
}
import ./scenes/rescue_model { Amount, Moves }

with scenarios

test "only a manager starts a rescue, and only of a rejected batch" {
  with_server(() => {
    staff = team("2")
    (acme, accepted) = (staff.supplier, staff.begin(invoices(1, "accepted")))
    expect staff.mark_sample(accepted, "first", 0) == "accepted"
    for path in [
      upload(acme, invoices(1, "a")),
      deliver(acme, invoices(1, "b")),
      staff.begin(invoices(1, "c")),
      accepted,
    ] {
      expect conflict_in(staff.rescue(path)) == "not_rejected"
    }

    expect staff.rescue("/batches/nothing").status() == 404
    path = staff.reject(invoices(3), [amount_is("8.00"), no_original, correct])
    for outsider in [acme, staff.inspector] {
      expect outsider.post("{path}/rescue", "").status() == 403
    }

    expect not acme.get(path).contains("rescue")
    started = staff.rescue(path)
    expect started.json_at("rescue") == `{"state":"checking","marked":3,"errors":2}`

    // Wherever the batch is shown, so is its rescue.
    for shown in [
      staff.rescue(path),
      acme.get(path),
      acme.post("{path}/freeze", ""),
      staff.inspector.post("{path}/sample", ""),
      staff.inspector.put("{path}/sample/3", correct),
    ] {
      expect shown.body == started.body
    }

    expect acme.get("/batches?status=rejected").json_at("items.0") == started.body
  })
}

test "a rescue takes back all of its references, and carries no mark that has been waived" {
  with_server(() => {
    staff = team("2")
    rows = invoices(4)
    path = staff.reject(rows, [amount_is("8.00"), no_original, correct, no_original])
    for reference in ["inv-1", "inv-2"] { expect staff.waive(staff.manager, reference) == 204 }
    expect rescue_in(staff.rescue(path)) == ("checking", 2, 1)
    expect staff.waive(staff.manager, "inv-4") == 204
    expect rescue_in(staff.rescue(path)) == ("checking", 2, 1)
    for typed in rows {
      expect conflict_in(send(staff.supplier, [typed])) == "duplicate_reference rows[0].reference"
    }
  })
}

test "a rescue doesn't start if a reference is taken, or a row goes against a known error" {
  with_server(() => {
    staff = team("2")
    rows = invoices(2)
    first = staff.reject(rows, [amount_is("8.00"), correct])
    second = upload(staff.supplier, rows[1..])
    expect conflict_in(staff.rescue(first)) == "duplicate_reference rows[1].reference"
    expect staff.inspect(second, [(1, amount_is("7.00"))]) == "rejected"
    expect conflict_in(staff.rescue(first)) == "known_error rows[1].values"
    expect not staff.manager.get(first).contains("rescue")
    expect send(staff.supplier, [invoice("inv-1", "Ann", "8.00")]).status() == 201

    // A known error is named even if an earlier row is a duplicate.
    expect conflict_in(staff.rescue(first)) == "known_error rows[1].values"
    expect rescue_in(staff.rescue(second)) == ("checking", 1, 1)
    expect rescue_in(staff.rescue(second, "/import")) == ("imported", 1, 1)
    expect staff.amounts() == [("inv-2", "7.00")]
  })
}

test "a carried correction has to pass what a later inspection found" {
  (later, field) = each((amount_is("80.00"), "values"), (no_original, "reference"))
  with_server(() => {
    staff = team("2")
    first = staff.reject(invoices(1), [amount_is("8.00")])
    _ = staff.reject([invoice("inv-1", "Ann", "8.00")], [later])
    expect conflict_in(staff.rescue(first)) == "known_error rows[0].{field}"

    // A known error that's left after a waiver doesn't bring the first mark back.
    expect staff.waive(staff.manager, "inv-1") == 204
    _ = staff.reject([invoice("inv-1", "Bo", "80.00")], [correction("payee", "Ann")])
    expect rescue_in(staff.rescue(first)) == ("checking", 0, 0)
  })
}

test "of a rescue's start and an upload of one of its rows, just one succeeds" {
  with_server(() => {
    staff = team("2")
    rows = invoices(2)
    path = staff.reject(rows, [wrong, correct])
    replies = simulate(only: [], () => tasks.map_index(2, i => {
      if i == 0 { staff.rescue(path) } else { send(staff.supplier, rows[1..]) }
    }))

    expect (replies[0].status(), replies[1].status()) is (200, 409) | (409, 201)
    for reply in replies {
      if reply.status() == 409 { expect reply.text_at("error") == "duplicate_reference" }
    }
  })
}

test "a rescue lists its rows as the sample does, for staff and its supplier" {
  with_server(() => {
    staff = team("2")
    path = staff.reject(invoices(4), [amount_is("8.00"), no_original, correct, no_original])
    sample = staff.supplier.get("{path}/sample")
    for listed in [
      path,
      staff.begin(invoices(1, "begun")),
      upload(staff.supplier, invoices(1, "open")),
    ] {
      expect conflict_in(staff.supplier.get("{listed}/rescue")) == "no_rescue"
    }

    expect staff.waive(staff.manager, "inv-2") == 204
    expect rescue_in(staff.rescue(path)) == ("checking", 3, 2)
    for client in [staff.supplier, staff.inspector, staff.manager] {
      listed = client.get("{path}/rescue")
      for item in ["items.0", "items.2", "items.3"] {
        expect listed.json_at(item) == sample.json_at(item).replace(`"sample":"first",`, "")
      }

      expect client.get("{path}/rescue?unmarked=true&limit=1").body
        == `{"items":[{"row":2,"reference":"inv-2","typist":"Tom",`
          + `"values":{"payee":"Ann","amount":"80.00"}}],"next":null}`
      expect all_listed(client, "{path}/rescue?unmarked=false&limit=3&") == [1, 2, 3, 4]
    }

    expect hire(staff.manager, "zenith", "supplier").get("{path}/rescue").status() == 404
  })
}

test "batches are listed by the state of their rescue" {
  with_server(() => {
    staff = team("2")
    others = Team { ..staff, supplier: hire(staff.manager, "zenith", "supplier") }
    _ = staff.reject(invoices(1, "left"), [wrong])
    for (owner, size) in [(staff, 2), (others, 3), (staff, 4)] {
      _ = owner.rescue(owner.reject(invoices(size, "{size}"), List.filled(size, wrong)))
    }

    // The batches are told apart by their sizes.
    lists: List<(TestClient, Str, List<Int>)> = [
      (staff.inspector, "rescue=checking", [2, 3, 4]),
      (staff.supplier, "rescue=checking", [2, 4]),
      (others.supplier, "rescue=checking&status=rejected", [3]),
      (staff.manager, "rescue=checking&status=accepted", []),
      (staff.manager, "rescue=imported", []),
      (staff.manager, "status=rejected", [1, 2, 3, 4]),
    ]
    for (client, query, sizes) in lists {
      expect all_listed(client, "/batches?{query}&limit=1&", "rows") == sizes
    }

    expect staff.manager.get("/batches?rescue=rejected").status() == 400
  })
}

test "a rescue's marks are checked as a sample's are" {
  with_server(() => {
    staff = team("2")
    (path, ivy) = (staff.reject(invoices(2), [wrong, correct]), staff.inspector)
    expect conflict_in(check_row(ivy, path, 1, correct)) == "no_rescue"
    _ = staff.rescue(path)
    expect check_row(staff.supplier, path, 1, correct).status() == 403
    for number in [0, 3, 10_001] { expect check_row(ivy, path, number, correct).status() == 404 }
    for bad in [amount_is("80.00"), correction("total", "1"), `{"result":"wrong"}`] {
      refusal = check_row(ivy, path, 1, bad)
      expect refusal.status() == 400 and refusal.text_at("field") == "corrections"
    }
  })
}

test "a rescue's mark, carried or not, is replaced by its inspector or a manager" {
  with_server(() => {
    staff = team("2")
    (ivy, ian) = (staff.inspector, hire(staff.manager, "ian", "inspector"))
    path = staff.reject(invoices(3), [amount_is("8.00"), no_original, correct])
    sample = ivy.get("{path}/sample").body
    expect staff.waive(staff.manager, "inv-2") == 204
    expect rescue_in(staff.rescue(path)) == ("checking", 2, 1) and unmarked(ivy, path) == [2]

    // Neither the last mark nor any number of errors ends it.
    expect rescue_in(check_row(ian, path, 2, wrong)) == ("checking", 3, 2)
    expect rescue_in(check_row(ivy, path, 3, no_original)) == ("checking", 3, 3)
    expect conflict_in(check_row(ivy, path, 2, correct)) == "already_marked"
    expect rescue_in(check_row(ian, path, 2, correct)) == ("checking", 3, 2)

    listed = ivy.get("{path}/rescue").body
    expect conflict_in(check_row(ian, path, 1, amount_is("9.00"))) == "already_marked"
    expect check_row(ian, path, 1, amount_is("8.00")).status() == 200
    expect ivy.get("{path}/rescue").body == listed

    expect check_row(staff.manager, path, 1, amount_is("9.00")).status() == 200
    expect conflict_in(check_row(ivy, path, 1, amount_is("8.00"))) == "already_marked"
    expect ivy.get("{path}/rescue").json_at("items.0.mark.corrections") == `{"amount":"9.00"}`
    expect ivy.get("{path}/sample").body == sample
  })
}

test "an abandoned rescue imports nothing, and leaves what it found as known errors" {
  set_time_limit(2m)
  with_server(() => {
    staff = team("2")
    (acme, ivy, rows) = (staff.supplier, staff.inspector, invoices(1_000))
    path = staff.reject_by_sample(rows)
    for step in ["/abandon", "/import"] {
      expect conflict_in(staff.rescue(path, step)) == "no_rescue"
    }

    _ = staff.rescue(path)
    left = unmarked(ivy, path)
    for (at, report) in [(0, amount_is("7.00")), (1, no_original), (2, wrong), (2, correct)] {
      expect check_row(ivy, path, left[at], report).status() == 200
    }

    listed = acme.get("{path}/rescue?limit=1000").body
    for outsider in [acme, ivy] {
      expect outsider.post("{path}/rescue/abandon", "").status() == 403
    }

    expect rescue_in(staff.rescue(path, "/abandon")) == ("abandoned", 228, 7)
    expect ivy.get("/table").int_at("items.size") == 0
    kill()
    start([])

    expect conflict_in(send(acme, [rows[left[0] - 1]])) == "known_error rows[0].values"
    expect send(acme, [invoice("inv-{left[0]}", "Ann", "7.00")]).status() == 201
    expect conflict_in(send(acme, [rows[left[1] - 1]])) == "known_error rows[0].reference"
    expect send(acme, [rows[left[2] - 1]]).status() == 201

    // A repeat doesn't free the references that those uploads took.
    expect rescue_in(staff.rescue(path, "/abandon")) == ("abandoned", 228, 7)
    expect conflict_in(send(acme, [rows[left[2] - 1]])) == "duplicate_reference rows[0].reference"
    for step in ["", "/import"] {
      expect conflict_in(staff.rescue(path, step)) == "rescue_over"
    }

    for client in [ivy, hire(staff.manager, "ian", "inspector")] {
      expect conflict_in(check_row(client, path, left[3], correct)) == "rescue_over"
      expect conflict_in(check_row(client, path, left[1], correct)) == "rescue_over"
      expect check_row(client, path, left[1], no_original).status() == 200
    }

    expect acme.get("{path}/rescue?limit=1000").body == listed
    expect all_listed(acme, "/batches?rescue=abandoned&", "rows") == [1_000]
    expect all_listed(acme, "/batches?rescue=checking&", "rows") == []
  })
}

test "abandoning adds to the known errors or overrules them, and brings back none that was waived" {
  with_server(() => {
    staff = team("2")
    (acme, rows) = (staff.supplier, invoices(5))
    path = staff.reject(rows, List.filled(4, amount_is("8.00")) + [no_original])
    _ = staff.rescue(path)
    for (number, report) in [
      (1, amount_is("9.00")),
      (2, correct),
      (3, amount_is("8.00")),
      (5, wrong),
    ] {
      expect check_row(staff.inspector, path, number, report).status() == 200
    }

    for reference in ["inv-3", "inv-4"] { expect staff.waive(staff.manager, reference) == 204 }
    expect rescue_in(staff.rescue(path, "/abandon")) == ("abandoned", 5, 4)
    expect conflict_in(send(acme, [invoice("inv-1", "Ann", "8.00")]))
      == "known_error rows[0].values"
    expect conflict_in(send(acme, [invoice("inv-2", "Ann", "8.00")]))
      == "known_error rows[0].values"
    expect conflict_in(send(acme, [rows[4]])) == "known_error rows[0].values"
    reworked = [
      invoice("inv-1", "Ann", "9.00"),
      rows[1],
      rows[2],
      rows[3],
      invoice("inv-5", "Ann", "fixed"),
    ]
    expect send(acme, reworked).status() == 201
  })
}

test "the marks that were made in an abandoned rescue overrule earlier corrections" {
  with_server(() => {
    staff = team("2")
    acme = staff.supplier
    path = staff.reject(invoices(3), List.filled(3, amount_is("8.00")))
    sample = acme.get("{path}/sample").body
    staff.abandon_with(path, [(1, correct), (2, correction("payee", "Anna"))])
    kill()
    start([])

    expect objection_to(acme, "inv-1", "Ann", "8.00") == "known_error rows[0].values"
    expect objection_to(acme, "inv-1", "Bo", "80.00") == ""
    expect objection_to(acme, "inv-2", "Anna", "8.00") == "known_error rows[0].values"
    expect objection_to(acme, "inv-2", "Ann", "80.00") == "known_error rows[0].values"
    expect objection_to(acme, "inv-2", "Anna", "80.00") == ""
    expect objection_to(acme, "inv-3", "Ann", "80.00") == "known_error rows[0].values"
    expect objection_to(acme, "inv-3", "Ann", "8.00") == ""
    expect acme.get("{path}/sample").body == sample
  })
}

test "a row whose original turned up in an abandoned rescue can be sent again" {
  with_server(() => {
    staff = team("2")
    acme = staff.supplier
    _ = staff.reject(invoices(1), [amount_is("8.00")])
    rows = [invoice("inv-1", "Ann", "8.00")] + invoices(3)[1..]
    path = staff.reject(rows, List.filled<Text>(3, no_original))
    staff.abandon_with(path, [(1, correct), (2, correct), (3, correct), (3, no_original)])
    expect objection_to(acme, "inv-1", "Ann", "80.00") == "known_error rows[0].values"
    expect objection_to(acme, "inv-1", "Ann", "8.00") == ""
    expect objection_to(acme, "inv-2", "Bo", "5.00") == ""
    expect objection_to(acme, "inv-3", "Ann", "80.00") == "known_error rows[0].reference"

    // Only inv-2 has no known error left.
    expect rows.map(typed => staff.waive(staff.manager, typed.reference)) == [204, 404, 204]
  })
}

test "a later verdict overrules a rescue in turn, and a waiver forgets both" {
  with_server(() => {
    staff = team("2")
    acme = staff.supplier
    staff.abandon_with(staff.reject(invoices(1), [amount_is("8.00")]), [(1, correct)])
    _ = staff.reject(invoices(1), [amount_is("7.00")])
    for amount in ["80.00", "8.00"] {
      expect objection_to(acme, "inv-1", "Ann", amount) == "known_error rows[0].values"
    }

    expect objection_to(acme, "inv-1", "Ann", "7.00") == ""
    expect staff.waive(staff.manager, "inv-1") == 204
    expect objection_to(acme, "inv-1", "Ann", "6.00") == ""
  })
}

test "a correction that one rescue overruled doesn't stop another, whose row was right as typed" {
  (found, marked) = each((correct, 1), (amount_is("80.00"), 0))
  with_server(() => {
    staff = team("2")
    first = staff.reject(invoices(1), [amount_is("8.00")])
    second = staff.reject([invoice("inv-1", "Bo", "8.00")], [no_original])
    staff.abandon_with(second, [(1, found)])
    expect rescue_in(staff.rescue(first)) == ("checking", marked, marked)
  })
}

test "a rescue is imported once every row is marked, and leaves the verdict as it was" {
  set_time_limit(2m)
  with_server(() => {
    staff = team("2")
    (acme, ivy, rows) = (staff.supplier, staff.inspector, invoices(1_000))
    path = staff.reject_by_sample(rows)
    (sample, first) = (acme.get("{path}/sample?limit=1000").body, sampled(ivy, path, "first"))
    inspection = acme.get(path).json_at("inspection")
    for _ in 0..2 { expect rescue_in(staff.rescue(path)) == ("checking", 225, 5) }
    left = unmarked(ivy, path)
    expect left == List.filled_by(1_000, at => at + 1).filter(number => not first.has(number))
    expect conflict_in(send(acme, [rows[left[0] - 1]])) == "duplicate_reference rows[0].reference"

    for at, number in left {
      if at == 400 {
        kill()
        start([])
      }

      if at is 0 | 774 {
        expect conflict_in(staff.rescue(path, "/import")) == "unmarked"
      }

      report = if at < 10 { amount_is("8.00") } else if at == 10 { no_original } else { correct }
      expect check_row(ivy, path, number, report).status() == 200
    }

    expect rescue_in(acme.get(path)) == ("checking", 1_000, 16) and staff.amounts() == []
    for outsider in [acme, ivy] {
      expect outsider.post("{path}/rescue/import", "").status() == 403
    }

    var imported = List.filled_by<(Text, Text)>(1_000, at => ("inv-{at + 1}", "80.00"))
    for number in first[..5] + left[..10] { imported[number - 1].1 = "8.00" }
    _ = imported.remove(left[10] - 1)
    for _ in 0..2 {
      expect rescue_in(staff.rescue(path, "/import")) == ("imported", 1_000, 16)
      expect staff.amounts() == imported
    }

    for step in ["", "/abandon"] {
      expect conflict_in(staff.rescue(path, step)) == "rescue_over"
    }

    expect conflict_in(check_row(ivy, path, left[0], correct)) == "rescue_over"
    expect all_listed(acme, "/batches?rescue=imported&", "rows") == [1_000]
    expect acme.get(staff.record()).json_at("recent") == `["rejected"]`
    expect acme.get("{path}/sample?limit=1000").body == sample
    expect acme.get(path).json_at("inspection") == inspection

    missing = rows[left[10] - 1]
    expect conflict_in(send(acme, [missing])) == "known_error rows[0].reference"
    expect staff.waive(staff.manager, missing.reference) == 204
    expect send(acme, [missing]).status() == 201

    // An imported correction isn't a known error, as in an accepted batch.
    for number in [left[0], left[11]] {
      expect conflict_in(send(acme, [rows[number - 1]])) == "duplicate_reference rows[0].reference"
    }
  })
}

test "an import goes by the rescue's marks, even against a known error" {
  is_waived = each(true, false)
  with_server(() => {
    staff = team("2")
    path = staff.reject(invoices(3), [amount_is("8.00"), no_original, correct])
    sample = staff.supplier.get("{path}/sample").body
    expect staff.mark_sample(staff.begin(invoices(1, "march")), "first", 0) == "accepted"
    if is_waived { expect staff.waive(staff.manager, "inv-2") == 204 }
    _ = staff.rescue(path)
    expect check_row(staff.inspector, path, 2, correct).status() == 200
    expect check_row(staff.manager, path, 1, amount_is("9.00")).status() == 200
    expect rescue_in(staff.rescue(path, "/import")) == ("imported", 3, 1)
    expect staff.amounts()
      == [("march-1", "80.00"), ("inv-1", "9.00"), ("inv-2", "80.00"), ("inv-3", "80.00")]
    expect all_listed(staff.inspector, "/table?after=1&", "position") == [2, 3, 4]
    expect staff.supplier.get("{path}/sample").body == sample

    // The known errors are still there to be waived.
    expect staff.waive(staff.manager, "inv-1") == 204
    expect staff.waive(staff.manager, "inv-2") == if is_waived { 404 } else { 204 }
  })
}

test "an import leaves out a carried row with no original, even after a waiver, and frees it" {
  with_server(() => {
    staff = team("2")
    path = staff.reject(invoices(1), [no_original])
    _ = staff.rescue(path)
    expect staff.waive(staff.manager, "inv-1") == 204
    expect rescue_in(staff.rescue(path, "/import")) == ("imported", 1, 1) and staff.amounts() == []
    expect send(staff.supplier, invoices(1)).status() == 201
  })
}

test "of an import and an abandonment that arrive together, just one succeeds" {
  with_server(() => {
    staff = team("2")
    path = staff.reject(invoices(2), [wrong, correct])
    _ = staff.rescue(path)
    replies =
      simulate(only: [], () => tasks.map(["/import", "/abandon"], step => staff.rescue(path, step)))
    is_imported = replies[0].status() == 200
    (won, lost) = if is_imported { (replies[0], replies[1]) } else { (replies[1], replies[0]) }
    expect rescue_in(won).0 == if is_imported { "imported" } else { "abandoned" }
    expect conflict_in(lost) == "rescue_over"
    expect staff.amounts().size == if is_imported { 2 } else { 0 }
  })
}

test "of two rescues that start together, just one takes a reference that they share" {
  with_server(() => {
    staff = team("2")
    paths = ["a", "b"].map(own => staff.reject(invoices(1, own) + invoices(1), [wrong, correct]))
    _ = simulate(only: [], () => tasks.map(paths, path => {
      _ = staff.rescue(path)
      staff.rescue(path, "/import")
    }))

    expect staff.amounts().map(((reference, _)) => reference) is ["a-1", "inv-1"] | ["b-1", "inv-1"]
  })
}

test "whatever fails, a rescue is imported whole and once, with the marks as they stood" {
  set_time_limit(5m)
  with_server(() => {
    staff = team("2")
    path = staff.reject(invoices(2), [amount_is("8.00"), correct])
    _ = staff.rescue(path)
    replies = simulate(() => tasks.map_index(2, i => {
      if i == 0 {
        staff.rescue(path, "/import")
      } else {
        check_row(staff.inspector, path, 2, no_original)
      }
    }))

    (state, _, errors) = rescue_in(staff.manager.get(path))
    if replies[0].end is :status(200) { expect state == "imported" }
    if replies[1].end is :status(200) { expect errors == 2 }
    rows: List<(Text, Text)> = [("inv-1", "8.00"), ("inv-2", "80.00")]
    imported = rows[..3 - errors]
    expect staff.amounts() == if state == "imported" { imported } else { imported[..0] }

    // A manager who got no reply imports again.
    expect staff.rescue(path, "/import").status() == 200 and staff.amounts() == imported
    expect conflict_in(send(staff.supplier, invoices(2)[1..]))
      == if errors == 2 {
        "known_error rows[0].reference"
      } else {
        "duplicate_reference rows[0].reference"
      }
  })
}

test "rescues agree with a plain model" (typed: Amount, found: Amount?, moves: Moves) {
  set_time_limit(5m)
  with_server(() => rescue_model.compare(typed, found, moves))
}

const tom_and_una = List.filled<Text>(600, "Tom") + List.filled<Text>(400, "Una")

test "a batch's typists are counted from its upload to its verdict" {
  set_time_limit(2m)
  with_server(() => {
    staff = team("2")
    (acme, ivy, mia) = (staff.supplier, staff.inspector, staff.manager)
    (path, zenith) = (upload(acme, typed_by(tom_and_una)), hire(mia, "zenith", "supplier"))
    for _ in 0..2 {
      expect typists_in(acme, path) == ["Tom 600/0/0", "Una 400/0/0"]
      expect zenith.get("{path}/typists").status() == 404
      expect anonymous().get("{path}/typists").status() == 401
      expect acme.post("{path}/freeze", "").status() == 200
    }

    expect mia.get("/batches/nothing/typists").status() == 404
    expect staff.inspect(path, []) == "first_sample"
    first = sampled(ivy, path, "first")
    six = first.last_items(6)
    _ = staff.inspect(path, six.map(number => (number, wrong)))
    expect typists_in(ivy, path) == ["Una 400/6/6", "Tom 600/0/0"]
    _ = staff.inspect(path, [(six[0], correct)])
    expect typists_in(mia, path) == ["Una 400/6/5", "Tom 600/0/0"]
    expect staff.inspect(path, first[..219].map(number => (number, correct))) == "rejected"
    for _ in 0..2 {
      expect acme.get("{path}/typists").body
        == `{"typists":[{"typist":"Una","rows":400,"marked":90,"errors":5},`
          + `{"typist":"Tom","rows":600,"marked":135,"errors":0}]}`
      kill()
      start([])
    }
  })
}

test "a typist's counts cover both samples, and a row is one error" {
  set_time_limit(2m)
  with_server(() => {
    staff = team("2")
    path = upload(staff.supplier, typed_by(tom_and_una))
    _ = staff.inspect(path, [])
    first = sampled(staff.inspector, path, "first")
    twice_wrong = `{"result":"wrong","corrections":{"payee":"Bo","amount":"8.00"}}`
    _ = staff.inspect(path, [(first[0], twice_wrong), (first[1], no_original)])
    expect staff.inspect(path, first[2..].map(number => (number, correct))) == "second_sample"
    expect typists_in(staff.manager, path) == ["Tom 600/135/2", "Una 400/90/0"]

    second = sampled(staff.inspector, path, "second")
    _ = staff.inspect(path, [(second[224], wrong)])
    expect staff.inspect(path, second[..224].map(number => (number, correct))) == "accepted"
    expect typists_in(staff.supplier, path) == ["Tom 600/270/2", "Una 400/180/1"]
  })
}

test "an open batch's typists follow its rows" {
  with_server(() => {
    acme = team("2").supplier
    path = upload(acme, typed_by(["Li", "Éva", "tom", "éva", "TOM"]))
    expect typists_in(acme, path) == ["Li 1/0/0", "Éva 2/0/0", "tom 2/0/0"]
    expect send_instead(acme, path, typed_by(["TOM", "Li"])).status() == 200
    expect typists_in(acme, path) == ["TOM 1/0/0", "Li 1/0/0"]
    expect acme.delete(path).status() == 204
    expect acme.get("{path}/typists").status() == 404
  })
}

test "every kind of i is one letter in a typist's name, and every kind of space is one space" {
  (names, counts) = each<(List<Text>, List<Text>)>(
    (["Işık", "IŞIK", "Yıldız", "YILDIZ", "Yildiz"], ["Işık 2", "Yıldız 3"]),
    (["İpek", "ipek", "IPEK", "I\u{307}pek"], ["İpek 4"]),
    (
      ["Anna Li", "Anna\u{a0}Li", "AnnaLi", "Éva", "Eva", "Weiß", "Weiss", "Γιώργος", "ΓΙΩΡΓΟΣ"],
      ["Anna Li 2", "AnnaLi 1", "Éva 1", "Eva 1", "Weiß 2", "Γιώργος 1", "ΓΙΩΡΓΟΣ 1"],
    ),
  )
  with_server(() => {
    acme = team("2").supplier
    path = upload(acme, typed_by(names))
    expect typists_in(acme, path) == counts.map(shown => "{shown}/0/0")
  })
}

test "once a batch has a rescue, its typists' counts are of the rescue's marks" {
  ending = each("/import", "/abandon")
  with_server(() => {
    staff = team("2")
    acme = staff.supplier
    path = staff.reject(typed_by(["Tom", "Una", "Una"]), [wrong, no_original, correct])
    expect typists_in(acme, path) == ["Tom 1/1/1", "Una 2/2/1"]
    expect staff.waive(staff.manager, "inv-2") == 204
    expect typists_in(acme, path) == ["Tom 1/1/1", "Una 2/2/1"]
    expect staff.rescue(path).status() == 200
    expect typists_in(acme, path) == ["Tom 1/1/1", "Una 2/1/0"]
    for (number, report) in [(2, wrong), (1, correct)] {
      expect check_row(staff.manager, path, number, report).status() == 200
    }

    expect typists_in(acme, path) == ["Una 2/2/1", "Tom 1/1/0"]
    expect staff.rescue(path, ending).status() == 200
    expect typists_in(acme, path) == ["Una 2/2/1", "Tom 1/1/0"]
  })
}

test "a rescue that carries no mark has none to count, whatever another has" {
  with_server(() => {
    staff = team("2")
    (bare, other) =
      (staff.reject(invoices(1), [wrong]), staff.reject(typed_by(["Una"], "other"), [no_original]))
    expect staff.waive(staff.manager, "inv-1") == 204
    for path in [bare, other] { expect staff.rescue(path).status() == 200 }
    expect typists_in(staff.supplier, bare) == ["Tom 1/0/0"]
    expect typists_in(staff.supplier, other) == ["Una 1/1/1"]
  })
}

test "typists that are read as a rescue starts are counted wholly before it or after" {
  with_server(() => {
    staff = team("2")
    path = staff.reject(typed_by(["Tom", "Una"]), [wrong, wrong])
    expect staff.waive(staff.manager, "inv-1") == 204
    before = staff.supplier.get("{path}/typists").body
    replies = simulate(only: [], () => tasks.map_index(2, i => {
      if i == 0 { staff.rescue(path) } else { staff.supplier.get("{path}/typists") }
    }))

    expect typists_in(staff.supplier, path) == ["Una 1/1/1", "Tom 1/0/0"]
    expect [before, staff.supplier.get("{path}/typists").body].has(replies[1].body)
  })
}

test "a supplier waits for the verdict to see counts that would point to the sampled rows" {
  (errors, verdict) = each((0, "accepted"), (3, "rejected"))
  with_server(() => {
    staff = team()
    names = List.filled_by(18, at => "t{at}")
    path = upload(staff.supplier, typed_by(names))
    zenith = hire(staff.manager, "zenith", "supplier")
    expect staff.inspect(path, []) == "first_sample"
    expect typists_in(staff.supplier, path) == names.map(name => "{name} 1/0/0")

    for round in ["first", "second"] {
      for at, number in sampled(staff.inspector, path, round) {
        is_wrong = at < if round == "first" { 2 } else { errors }
        if staff.inspect(path, [(number, if is_wrong { wrong } else { correct })]) == verdict {
          break
        }

        expect staff.supplier.get("{path}/typists").status() == 403
        expect zenith.get("{path}/typists").status() == 404
      }
    }

    expect typists_in(staff.supplier, path).count(shown => shown.ends_with("1/1/1")) == 2 + errors
  })
}

test "a supplier sees counts during the marking if they say nothing of the sample" {
  with_server(() => {
    staff = team()
    alone = upload(staff.supplier, typed_by(List.filled<Text>(20, "Tom") + ["TOM"], "alone"))
    _ = staff.inspect(alone, [])
    expect staff.mark_sample(alone, "first", 2) == "second_sample"
    expect typists_in(staff.supplier, alone) == ["Tom 21/9/2"]

    // A sample has 9 rows, so only the first of these is inspected in full.
    whole = staff.begin(varied_invoices(9, "whole"))
    larger = staff.begin(varied_invoices(10, "larger"))
    expect staff.inspect(whole, [(2, wrong)]) == "first_sample"
    expect typists_in(staff.supplier, whole)
      == ["typist 1 3/1/1", "typist 0 3/0/0", "typist 2 3/0/0"]
    _ = staff.inspect(larger, [(sampled(staff.inspector, larger, "first")[0], wrong)])
    expect staff.supplier.get("{larger}/typists").status() == 403
  })
}

// The server saved this folder at 5361097, with a tolerance of 2. The zeros at the end of state.1
// are cut off. Its one supplier, Acme, has three batches:
// - one that's open, whose one row has a reference that ends in U+200B
// - one whose sample is drawn, typed by Işık, IŞIK, İpek and ipek, where row 2 has no original
// - one whose inv-1 was corrected from 80.00 to 8.00, and then marked correct in a rescue
const old_data: [(Str, [u8])] = embed "old_data/"

// `scene` is given the path of the batch that has this status.
fn with_old_batch(status: Str, scene: fn(Team, Str)) {
  settings: List<Str> = ["MANAGER_NAME=max", "MANAGER_PASSWORD=max password"]
  scenarios.run(main, settings: settings, files: old_data, () => {
    // A scene can't sign in with a password that the built server saved, so a new manager sets it.
    manager = log_in("max")
    id = manager.get("/batches").text_at("items.0.supplier")
    expect manager.put("/accounts/{id}/password", `{"password":"acme password"}`).status() == 204
    staff = Team { manager, inspector: hire(manager, "ian", "inspector"), supplier: log_in("acme") }

    scene(staff, "/batches/{staff.supplier.get("/batches?status={status}").text_at("items.0.id")}")
  })
}

test "a stored reference with an invisible character is inspected, waived and rescued as it is" {
  with_old_batch("open", (staff, path) => {
    reference = "inv-5\u{200b}"
    expect staff.inspect(path, [(1, amount_is("8.00"))]) == "rejected"
    expect staff.waive(staff.manager, reference) == 204
    expect rescue_in(staff.rescue(path)) == ("checking", 0, 0)
    expect check_row(staff.inspector, path, 1, correct).status() == 200
    expect rescue_in(staff.rescue(path, "/import")) == ("imported", 1, 0)
    imported = staff.manager.get("/table")
    expect imported.text_at("items.0.reference") == reference
    expect imported.text_at("items.0.values.amount") == "80.00"
  })
}

test "a stored rescue's mark overrules a stored known error" {
  with_old_batch("rejected", (staff, path) => {
    expect staff.rescue(path, "/abandon").status() == 200
    expect objection_to(staff.supplier, "inv-1", "Ann", "8.00") == "known_error rows[0].values"
    expect objection_to(staff.supplier, "inv-1", "Ann", "80.00") == ""
  })
}

test "a stored batch's Turkish typists are matched too" {
  with_old_batch("first_sample", (staff, path) => {
    expect typists_in(staff.manager, path) == ["Işık 2/1/1", "İpek 2/0/0"]
    expect sampled(staff.manager, path, "first") == [1, 2, 3, 4]
  })
}

// The next two tests find each route by themselves. If one of them can't make a request work, send
// that route one here.
fn set_up_supplier(name: Str) -> Customer {
  mia = set_up()
  (supplier, inspector) = (hire(mia, name, "supplier"), hire(mia, "{name}-checker", "inspector"))
  open = upload(supplier, varied_invoices(2, "{name}-open"))
  _ = supplier.put(
    "{open}/rows",
    replacement_body(varied_invoices(2, "{name}-retyped")).replace("typist 0", "{name}-typist"),
  )
  _ = deliver(supplier, varied_invoices(2, "{name}-frozen"))
  staff = Team { manager: mia, inspector, supplier }
  begun = staff.begin(varied_invoices(3, "{name}-begun"))
  _ = inspector.put(
    "{begun}/sample/1",
    `{"result":"wrong","corrections":{"payee":"A","amount":"6"}}`,
  )
  _ = inspector.put("{begun}/sample/2", `{"result":"no_original"}`)
  _ = staff.mark_sample(staff.begin(varied_invoices(2, "{name}-accepted")), "first", 1)
  _ = staff.mark_sample(staff.begin(varied_invoices(1, "{name}-rejected")), "first", 1)
  _ = staff.mark_sample(staff.begin(varied_invoices(1, "{name}-waived")), "first", 1)
  _ = staff.waive(mia, "{name}-waived-1")
  checked = staff.reject(invoices(2, "{name}-checked"), [wrong, wrong])
  _ = staff.rescue(checked)
  _ = check_row(
    inspector,
    checked,
    1,
    `{"result":"wrong","corrections":{"payee":"A","amount":"6"}}`,
  )
  _ = check_row(inspector, checked, 2, no_original)
  for ending in ["import", "abandon"] {
    ended = staff.reject(invoices(1, "{name}-{ending}"), [wrong])
    for step in ["", "/{ending}"] { _ = staff.rescue(ended, step) }
  }

  spare = log_in(name)
  Customer {
    people: [supplier],
    staff: [mia, inspector],
    staff_only: [
      "/table",
      "/accounts/*",
      "PUT /settings/*",
      "POST PUT /batches/:id/sample/*",
      "POST PUT /batches/:id/rescue/*",
      "/suppliers/:id/waivers",
    ],
    refused: [
      (inspector, "/accounts/*"),
      (inspector, "PUT /settings/*"),
      (inspector, "POST /batches/:id/rescue/*"),
      (inspector, "/suppliers/:id/waivers"),
    ],
    leavers: [(spare, spare.new_request("POST", "/logout", ""))],
  }
}

test "each route keeps suppliers apart" {
  set_time_limit(5m)
  access_test.run(with_server, set_up_supplier)
}

// This sends thousands of generated requests, and fails if one breaks a rule in state.stet, causes
// a panic or gets a 500.
test "no sequence of requests breaks a rule" (seed: request_search.Seed) {
  set_time_limit(5m)

  // The set-up uploads batches, after which the columns can't change.
  request_search.run(with_server, seed, set_up_supplier, except: ["PUT /settings/columns"])
}

test "a supplier can't tell that another has sent a batch" {
  set_time_limit(5m)
  two_worlds.run(with_server, worlds => {
    mia = set_up()
    (acme, zenith) = (hire(mia, "acme", "supplier"), hire(mia, "zenith", "supplier"))
    _ = worlds.secretly(
      owner: acme,
      outsiders: [zenith, anonymous()],
      () => send(acme, varied_invoices(2, "march")),
    )
    _ = send_instead(zenith, upload(zenith, invoices(1, "march")), varied_invoices(2, "march"))
  })
}

test "a supplier can't tell which rows are sampled, until the verdict" {
  set_time_limit(5m)
  (marked, status) = each((3, "first_sample"), (5, "second_sample"))
  two_worlds.run(with_server, worlds => {
    staff = team()
    _ = set_tolerance(staff.manager, "100")  // Each sample has 5 rows.
    march = deliver(staff.supplier, varied_invoices(11, "march"))
    decoy = deliver(staff.supplier, invoices(1, "decoy"))

    // Both worlds have the same random numbers, so the order of drawing decides March's sample.
    _ = worlds.secretly_either(
      owner: staff.inspector,
      outsiders: [staff.supplier],
      () => staff.inspect_partly([march, decoy], march, marked),
      () => staff.inspect_partly([decoy, march], march, marked),
    )
    expect staff.supplier.post("{march}/freeze", "").text_at("status") == status
    _ = send_instead(staff.supplier, march, invoices(1, "march"))
    _ = staff.supplier.delete(march)
    for number in 1..=11 {
      _ = staff.supplier.put("{march}/sample/{number}", correct)
      _ = check_row(staff.supplier, march, number, correct)
    }

    worlds.also_get(["/batches?status={status}", "{march}/rows?limit=4", "{march}/typists"])
  })
}
