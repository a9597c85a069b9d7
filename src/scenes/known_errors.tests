// The known errors that a verdict leaves, and waiving them.
import tasks
import server/scenarios { kill, start }
import ./clients {
  conflict_in, correct, correction, hire, invoice, invoices, no_original, send, send_instead, team,
  upload, varied_invoices, with_server, wrong,
}

with scenarios

test "a row that was corrected in a rejected batch only comes back with its corrections" {
  with_server(() => {
    staff = team("2")
    acme = staff.supplier
    first = upload(acme, [invoice("inv-2", "Ann", "80.00")])
    expect staff.inspect(first, [(1, correction("amount", "8.00"))]) == "rejected"
    kill()
    start([])

    open = upload(acme, varied_invoices(3, "open"))
    kept = acme.get("{open}/rows").body
    for amount in ["80.00", "8.50"] {
      rows = [invoice("inv-1", "Bo", "1.00"), invoice("inv-2", "Ann", amount)]
      expect conflict_in(send(acme, rows)) == "known_error rows[1].values"
      expect conflict_in(send_instead(acme, open, rows)) == "known_error rows[1].values"
    }

    expect acme.get("{open}/rows").body == kept and acme.get("/batches").int_at("items.size") == 2
    zenith = hire(staff.manager, "zenith", "supplier")
    expect send(zenith, [invoice("inv-2", "Ann", "80.00")]).status() == 201

    // A correction to another column is kept beside the first.
    second = upload(acme, [invoice("inv-2", "Anne", "8.00", typist: "Una")])
    expect staff.inspect(second, [(1, correction("payee", "Anna"))]) == "rejected"
    expect conflict_in(send(acme, [invoice("inv-2", "Anna", "80.00")]))
      == "known_error rows[0].values"
    expect conflict_in(send(acme, [invoice("inv-2", "Anne", "8.00")]))
      == "known_error rows[0].values"
    expect acme.delete(upload(acme, [invoice("inv-2", "Anna", "8.00")])).status() == 204
    expect conflict_in(send(acme, [invoice("inv-2", "Anna", "80.00")]))
      == "known_error rows[0].values"
  })
}

test "a reference with no original can't be sent again until a manager waives it" {
  (tolerance, verdict) = each(("50", "accepted"), ("2", "rejected"))
  with_server(() => {
    staff = team(tolerance)
    rows = [invoice("inv-8", "Ann", "1.00"), invoice("inv-9", "Bo", "2.00")]
    march = upload(staff.supplier, rows)
    expect staff.inspect(march, [(1, correct), (2, no_original)]) == verdict
    expect conflict_in(send(staff.supplier, rows[1..])) == "known_error rows[0].reference"

    shown = [march, "{march}/sample", staff.record(), "/table"]
    before = shown.map(path => staff.manager.get(path).body)
    for outsider in [staff.supplier, staff.inspector] {
      expect staff.waive(outsider, "inv-9") == 403
    }

    expect staff.waive(staff.manager, "inv-8") == 404
    expect staff.manager.post("/suppliers/nobody/waivers", `{"reference":"inv-9"}`).status() == 404
    expect staff.waive(staff.manager, "inv-9") == 204
    expect staff.waive(staff.manager, "inv-9") == 404

    // Repeating the mark that decided the batch doesn't bring the error back.
    expect staff.inspector.put("{march}/sample/2", no_original).status() == 200
    again = upload(staff.supplier, rows[1..])
    expect shown.map(path => staff.manager.get(path).body) == before
    expect staff.supplier.get("{march}/sample").text_at("items.1.mark.result") == "no_original"

    expect staff.inspect(again, [(1, no_original)]) == "rejected"
    expect conflict_in(send(staff.supplier, rows[1..])) == "known_error rows[0].reference"
  })
}

test "only the marks as they stood at the verdict leave known errors" {
  with_server(() => {
    staff = team("2")
    rows = varied_invoices(3, "march")
    march = upload(staff.supplier, rows)
    expect staff.inspect(march, [(1, wrong), (1, correct), (2, wrong), (3, correct)]) == "rejected"
    expect conflict_in(send(staff.supplier, rows)) == "known_error rows[1].values"
    expect send(staff.supplier, [rows[0], rows[2]]).status() == 201
  })
}

test "a later correction replaces an earlier one, and one that repeats the typed value isn't kept" {
  with_server(() => {
    staff = team("2")
    for (typed, right) in [("80.00", "8.00"), ("8.00", "0.80"), ("0.80", "80.00")] {
      path = upload(staff.supplier, [invoice("inv-2", "Ann", typed)])
      report = `{"result":"wrong","corrections":{"payee":"Ann","amount":"` + right + `"}}`
      expect staff.inspect(path, [(1, report)]) == "rejected"
      expect conflict_in(send(staff.supplier, [invoice("inv-2", "Ann", typed)]))
        == "known_error rows[0].values"
    }

    fixed = invoice("inv-2", "Bo", "80.00")
    expect send(staff.supplier, [fixed]).status() == 201

    // A known error is named even if an earlier row is a duplicate.
    expect conflict_in(send(staff.supplier, [fixed, invoice("inv-2", "Bo", "8.00")]))
      == "known_error rows[1].values"
  })
}

test "a wrong row that's resent as its batch is rejected is never taken in" {
  with_server(() => {
    staff = team("2")
    march = staff.begin(invoices(1, "march"))
    replies = simulate(only: [], () => tasks.map_index(2, i => {
      if i == 0 {
        staff.inspector.put("{march}/sample/1", wrong)
      } else {
        send(staff.supplier, invoices(1, "march"))
      }
    }))

    expect replies[0].text_at("status") == "rejected"
    expect replies[1].text_at("error") is "duplicate_reference" | "known_error"
  })
}
