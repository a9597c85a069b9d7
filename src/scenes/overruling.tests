// How the marks of an abandoned rescue overrule earlier known errors.
import server/scenarios { kill, start }
import ./clients {
  amount_is, check_row, conflict_in, correct, correction, invoice, invoices, no_original,
  objection_to, rescue_in, send, team, with_server, wrong,
}

with scenarios

test "abandoning adds to the known errors or overrules them, and brings back none that was waived" {
  with_server(() => {
    staff = team("2")
    (acme, rows) = (staff.supplier, invoices(5))
    path = staff.reject(rows, List.filled(4, amount_is("8.00")) + [no_original])
    _ = staff.rescue(path)
    for (number, report) in [
      (1, amount_is("9.00")),
      (2, correct),
      (3, amount_is("8.00")),
      (5, wrong),
    ] {
      expect check_row(staff.inspector, path, number, report).status() == 200
    }

    for reference in ["inv-3", "inv-4"] { expect staff.waive(staff.manager, reference) == 204 }
    expect rescue_in(staff.rescue(path, "/abandon")) == ("abandoned", 5, 4)
    expect conflict_in(send(acme, [invoice("inv-1", "Ann", "8.00")]))
      == "known_error rows[0].values"
    expect conflict_in(send(acme, [invoice("inv-2", "Ann", "8.00")]))
      == "known_error rows[0].values"
    expect conflict_in(send(acme, [rows[4]])) == "known_error rows[0].values"
    reworked = [
      invoice("inv-1", "Ann", "9.00"),
      rows[1],
      rows[2],
      rows[3],
      invoice("inv-5", "Ann", "fixed"),
    ]
    expect send(acme, reworked).status() == 201
  })
}

test "the marks that were made in an abandoned rescue overrule earlier corrections" {
  with_server(() => {
    staff = team("2")
    acme = staff.supplier
    path = staff.reject(invoices(3), List.filled(3, amount_is("8.00")))
    sample = acme.get("{path}/sample").body
    staff.abandon_with(path, [(1, correct), (2, correction("payee", "Anna"))])
    kill()
    start([])

    expect objection_to(acme, "inv-1", "Ann", "8.00") == "known_error rows[0].values"
    expect objection_to(acme, "inv-1", "Bo", "80.00") == ""
    expect objection_to(acme, "inv-2", "Anna", "8.00") == "known_error rows[0].values"
    expect objection_to(acme, "inv-2", "Ann", "80.00") == "known_error rows[0].values"
    expect objection_to(acme, "inv-2", "Anna", "80.00") == ""
    expect objection_to(acme, "inv-3", "Ann", "80.00") == "known_error rows[0].values"
    expect objection_to(acme, "inv-3", "Ann", "8.00") == ""
    expect acme.get("{path}/sample").body == sample
  })
}

test "a row whose original turned up in an abandoned rescue can be sent again" {
  with_server(() => {
    staff = team("2")
    acme = staff.supplier
    _ = staff.reject(invoices(1), [amount_is("8.00")])
    rows = [invoice("inv-1", "Ann", "8.00")] + invoices(3)[1..]
    path = staff.reject(rows, List.filled<Text>(3, no_original))
    staff.abandon_with(path, [(1, correct), (2, correct), (3, correct), (3, no_original)])
    expect objection_to(acme, "inv-1", "Ann", "80.00") == "known_error rows[0].values"
    expect objection_to(acme, "inv-1", "Ann", "8.00") == ""
    expect objection_to(acme, "inv-2", "Bo", "5.00") == ""
    expect objection_to(acme, "inv-3", "Ann", "80.00") == "known_error rows[0].reference"

    // Only inv-2 has no known error left.
    expect rows.map(typed => staff.waive(staff.manager, typed.reference)) == [204, 404, 204]
  })
}

test "a later verdict overrules a rescue in turn, and a waiver forgets both" {
  with_server(() => {
    staff = team("2")
    acme = staff.supplier
    staff.abandon_with(staff.reject(invoices(1), [amount_is("8.00")]), [(1, correct)])
    _ = staff.reject(invoices(1), [amount_is("7.00")])
    for amount in ["80.00", "8.00"] {
      expect objection_to(acme, "inv-1", "Ann", amount) == "known_error rows[0].values"
    }

    expect objection_to(acme, "inv-1", "Ann", "7.00") == ""
    expect staff.waive(staff.manager, "inv-1") == 204
    expect objection_to(acme, "inv-1", "Ann", "6.00") == ""
  })
}

test "a correction that one rescue overruled doesn't stop another, whose row was right as typed" {
  (found, marked) = each((correct, 1), (amount_is("80.00"), 0))
  with_server(() => {
    staff = team("2")
    first = staff.reject(invoices(1), [amount_is("8.00")])
    second = staff.reject([invoice("inv-1", "Bo", "8.00")], [no_original])
    staff.abandon_with(second, [(1, found)])
    expect rescue_in(staff.rescue(first)) == ("checking", marked, marked)
  })
}
