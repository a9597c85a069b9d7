// The columns and the tolerance.
import server/scenarios
import ./clients { hire, log_in, send, set_tolerance, set_up, upload, varied_invoices, with_server }

with scenarios

test "the manager sets the columns before the first batch, and then they're fixed" {
  with_server(() => {
    mia = log_in("mia")
    acme = hire(mia, "acme", "supplier")
    expect send(acme, varied_invoices(3, "march")).text_at("error") == "no_columns"
    expect acme.put("/settings/columns", `{"columns":["a"]}`).status() == 403
    expect mia.put("/settings/columns", `{"columns":[]}`).status() == 400
    expect mia.put("/settings/columns", `{"columns":["a","a"]}`).status() == 400

    _ = set_up()
    expect acme.get("/settings").json_at("columns") == `["payee","amount"]`
    _ = upload(acme, varied_invoices(3, "march"))
    expect mia.put("/settings/columns", `{"columns":["a"]}`).text_at("error") == "columns_fixed"
  })
}

test "the manager sets the tolerance, as a percentage" {
  with_server(() => {
    mia = log_in("mia")
    expect mia.get("/settings").json_at("tolerance_percent") == "null"
    for bad in ["-1", "100.01", "0.001"] { expect set_tolerance(mia, bad).status() == 400 }
    expect set_tolerance(hire(mia, "ivy", "inspector"), "2").status() == 403
    expect set_tolerance(mia, "1.5").json_at("tolerance_percent") == "1.50"
  })
}
