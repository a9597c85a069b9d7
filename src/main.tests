// These tests run the real server on a simulated network, disk and clock.
import server/scenarios { anonymous, kill, start }
import ./clients { add_account, hire, log_in }

with scenarios

fn with_server(scene: fn()) {
  scenarios.run(main, settings: clients.manager_settings, scene)
}

test "only a manager adds and lists accounts" {
  with_server(() => {
    mia = log_in("mia")
    (acme, ivy) = (hire(mia, "acme", "supplier"), hire(mia, "ivy", "inspector"))
    new = `{"name":"eve","password":"eve password","role":"manager"}`
    expect anonymous().post("/accounts", new).status() == 401
    for outsider in [acme, ivy] {
      expect outsider.post("/accounts", new).status() == 403
      expect outsider.get("/accounts").status() == 403
    }

    listed = mia.get("/accounts")
    expect listed.int_at("accounts.size") == 3
    for at, role in ["manager", "supplier", "inspector"] {
      expect listed.text_at("accounts.{at}.role") == role
    }
  })
}

test "a disabled account is shut out until it's enabled" {
  with_server(() => {
    mia = log_in("mia")
    id = add_account(mia, "max", "manager")
    session = log_in("max")
    expect mia.post("/accounts/{id}/disable", "").status() == 204
    expect session.get("/accounts").status() == 401
    expect anonymous().post("/login", "name=max&password=max+password", :form).status() == 403
    expect mia.post("/accounts/{id}/enable", "").status() == 204
    expect log_in("max").get("/accounts").status() == 200
  })
}

test "a member can replace the password that the manager chose" {
  with_server(() => {
    ivy = hire(log_in("mia"), "ivy", "inspector")
    change = `{"password":"ivy password","new_password":"only ivy knows"}`
    expect ivy.post("/password", change).status() == 200
    expect anonymous().post("/login", "name=ivy&password=ivy+password", :form).status() == 401
    expect anonymous().post("/login", "name=ivy&password=only+ivy+knows", :form).status() == 200
  })
}

test "only a supplier uploads" {
  with_server(() => {
    mia = log_in("mia")
    for staff in [mia, hire(mia, "ivy", "inspector")] {
      expect staff.post("/batches", `{"name":"March"}`).status() == 403
    }
  })
}

test "an upload that's repeated after a crash makes one batch" {
  with_server(() => {
    acme = hire(log_in("mia"), "acme", "supplier").with_header("idempotency-key", "k")
    id = acme.post("/batches", `{"name":"March"}`).text_at("id")
    kill()
    start([])
    expect acme.post("/batches", `{"name":"March"}`).text_at("id") == id
  })
}
