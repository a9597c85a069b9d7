// Which references and names a supplier may send.
import json
import server/scenarios { Reply, TestClient }
import ./clients {
  amount_is, conflict_in, hire, invoice, invoices, replacement_body, send, send_instead, set_up,
  team, upload, upload_body, varied_invoices, with_server,
}

with scenarios

test "a supplier can't send one original twice" {
  with_server(() => {
    mia = set_up()
    (acme, zenith) = (hire(mia, "acme", "supplier"), hire(mia, "zenith", "supplier"))
    padded = varied_invoices(2, "march") + invoices(1, "march")
    expect conflict_in(send(acme, padded)) == "duplicate_reference rows[2].reference"

    march = upload(acme, varied_invoices(3, "march"))
    expect send(acme, invoices(1, "march")).text_at("error") == "duplicate_reference"
    expect send(zenith, invoices(1, "march")).status() == 201

    // Rows that are replaced or withdrawn give up their originals.
    expect send_instead(acme, march, varied_invoices(2, "march")).status() == 200
    expect acme.delete(march).status() == 204
    expect send(acme, varied_invoices(3, "march")).status() == 201
  })
}

test "no name or reference has a space of any kind at either end" {
  with_server(() => {
    mia = set_up()
    acme = hire(mia, "acme", "supplier")
    march = upload(acme, invoices(1, "march"))
    for space in " \t\n\u{b}\u{85}\u{a0}\u{2003}\u{2028}\u{202f}\u{3000}".chars {
      for padded in ["march-1{space}", "{space}march-1", "{space}"] {
        for name in [`"april-1"`, `"Tom"`] {
          rows = replacement_body(invoices(1, "april")).replace(name, json.quote(padded))
          expect acme.put("{march}/rows", rows).status() == 400
        }

        for name in [`"april"`, `"april-1"`, `"Tom"`] {
          body = upload_body(invoices(1, "april")).replace(name, json.quote(padded))
          expect acme.post("/batches", body).status() == 400
        }

        expect mia.put("/settings/columns", "\{\"columns\":[{json.quote(padded)}]}").status() == 400
      }
    }

    // One in the middle is part of the name.
    late = upload_body(invoices(1, "april")).replace(`"april"`, json.quote("late\u{a0}april"))
    expect acme.post("/batches", late).status() == 201
  })
}

// Returns the replies to an upload of rows with these references, and to a replacement by them. The
// references need not be ones that a SentRow can hold.
fn send_both_ways(supplier: TestClient, open: Str, references: [Str]) -> List<Reply> {
  typed = json.encode(invoice("?", "Ann", "80.00"))
  rows = references.map(reference => typed.replace(`"?"`, json.quote(reference))).join(",")
  [
    supplier.post("/batches", "\{\"name\":\"invoices\",\"rows\":[{rows}]}"),
    supplier.put("{open}/rows", "\{\"rows\":[{rows}]}"),
  ]
}

test "a reference with an invisible character is refused, with a message that says so" {
  with_server(() => {
    staff = team("2")
    acme = staff.supplier
    _ = staff.reject([invoice("inv-0", "Ann", "80.00")], [amount_is("8.00")])
    open = upload(acme, varied_invoices(2, "open"))
    shown = ["/batches", "{open}/rows"]
    before = shown.map(path => acme.get(path).body)
    disguises: List<(Str, Str)> = [
      ("inv-0\u{200b}", "invisible character"),
      ("\u{feff}inv-0", "invisible character"),
      ("inv-0\u{0}", "control character"),
      ("inv\t-0", "control character"),
      ("inv-0\t", "control character"),
      ("inv\u{ad}-0", "invisible character"),
      ("inv\u{a0}-0", "white space"),
      ("inv\u{200d}-0", "invisible character"),
      ("inv\u{3164}-0", "invisible character"),
      ("\u{200b}", "invisible character"),
    ]
    for (reference, fault) in disguises {
      // It's named before the known error of a plain inv-0, and before a later row like it.
      for first in ["new", "inv-0"] {
        for refusal in send_both_ways(acme, open, [first, reference, "later\u{200b}"]) {
          expect refusal.status() == 400 and refusal.text_at("field") == "rows[1].reference"
          expect refusal.text_at("message").contains(fault)
        }
      }
    }

    expect shown.map(path => acme.get(path).body) == before
  })
}

test "a reference may be in any script, and a name or a value may have an invisible character" {
  with_server(() => {
    acme = team("2").supplier
    (typist, payee) = ("To\u{200c}m", "An\u{200c}n")
    others = ["INV 1", "reçu-1", "請求書-1"].map(reference => invoice(reference, "Ann", "80.00"))
    rows = [invoice("inv 1", payee, "80.00", typist)] + others
    shown = acme.get("{upload(acme, rows)}/rows")
    for at, sent in rows {
      expect shown.text_at("items.{at}.reference") == sent.reference
    }

    expect shown.text_at("items.0.typist") == typist
    expect shown.text_at("items.0.values.payee") == payee
  })
}
