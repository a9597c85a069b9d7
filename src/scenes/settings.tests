// The columns and the tolerance.
import json
import server/scenarios
import ./clients {
  conflict_in, fault_in, hire, invoices, log_in, send, set_tolerance, set_up, team, upload,
  varied_invoices, with_server,
}

with scenarios

test "the manager sets the columns before the first batch, and then they're fixed" {
  with_server(() => {
    mia = log_in("mia")
    acme = hire(mia, "acme", "supplier")
    expect send(acme, varied_invoices(3, "march")).text_at("error") == "no_columns"
    expect acme.put("/settings/columns", `{"columns":["a"]}`).status() == 403
    expect mia.put("/settings/columns", `{"columns":[]}`).status() == 400
    expect mia.put("/settings/columns", `{"columns":["a","a"]}`).status() == 400

    _ = set_up()
    expect acme.get("/settings").json_at("columns") == `["payee","amount"]`
    _ = upload(acme, varied_invoices(3, "march"))
    expect mia.put("/settings/columns", `{"columns":["a"]}`).text_at("error") == "columns_fixed"
  })
}

test "the columns can be set as they are at any time, and changed once the last batch is withdrawn" {
  with_server(() => {
    staff = team("2")
    (mia, open) = (staff.manager, upload(staff.supplier, invoices(1)))
    swapped = `{"columns":["amount","payee"]}`
    expect mia.put("/settings/columns", `{"columns":["payee","amount"]}`).status() == 200
    expect conflict_in(mia.put("/settings/columns", swapped)) == "columns_fixed"
    expect staff.supplier.delete(open).status() == 204
    expect mia.put("/settings/columns", swapped).status() == 200

    too_many = json.object().put("columns", List.filled_by(101, at => "{at}")).finish()
    expect fault_in(mia.put("/settings/columns", too_many)) == "columns"
    expect mia.get("/settings").json_at("columns") == `["amount","payee"]`
  })
}

test "the manager sets the tolerance, as a percentage" {
  with_server(() => {
    mia = log_in("mia")
    expect mia.get("/settings").json_at("tolerance_percent") == "null"
    for bad in ["-1", "100.01", "0.001"] { expect set_tolerance(mia, bad).status() == 400 }
    expect set_tolerance(hire(mia, "ivy", "inspector"), "2").status() == 403
    expect set_tolerance(mia, "1.5").json_at("tolerance_percent") == "1.50"
  })
}
