// Accounts, and signing in.
import server/scenarios { Reply, TestClient, anonymous }
import ./clients { add_account, hire, log_in, with_server }

with scenarios

test "only a manager adds and lists accounts" {
  with_server(() => {
    mia = log_in("mia")
    (acme, ivy) = (hire(mia, "acme", "supplier"), hire(mia, "ivy", "inspector"))
    new = `{"name":"eve","password":"eve password","role":"manager"}`
    expect anonymous().post("/accounts", new).status() == 401
    for outsider in [acme, ivy] {
      expect outsider.post("/accounts", new).status() == 403
      expect outsider.get("/accounts").status() == 403
    }

    listed = mia.get("/accounts")
    expect listed.int_at("accounts.size") == 3
    for at, role in ["manager", "supplier", "inspector"] {
      expect listed.text_at("accounts.{at}.role") == role
    }
  })
}

test "a disabled account is shut out until it's enabled" {
  with_server(() => {
    mia = log_in("mia")
    id = add_account(mia, "max", "manager")
    session = log_in("max")
    expect mia.post("/accounts/{id}/disable", "").status() == 204
    expect session.get("/accounts").status() == 401
    expect anonymous().post("/login", "name=max&password=max+password", :form).status() == 403
    expect mia.post("/accounts/{id}/enable", "").status() == 204
    expect log_in("max").get("/accounts").status() == 200
  })
}

test "a member can replace the password that the manager chose" {
  with_server(() => {
    ivy = hire(log_in("mia"), "ivy", "inspector")
    change = `{"password":"ivy password","new_password":"only ivy knows"}`
    expect ivy.post("/password", change).status() == 200
    expect anonymous().post("/login", "name=ivy&password=ivy+password", :form).status() == 401
    expect anonymous().post("/login", "name=ivy&password=only+ivy+knows", :form).status() == 200
  })
}

test "a manager can reset a forgotten password" {
  with_server(() => {
    mia = log_in("mia")
    id = add_account(mia, "acme", "supplier")
    session = log_in("acme")
    expect mia.put("/accounts/{id}/password", `{"password":"something new"}`).status() == 204
    expect session.get("/batches").status() == 401
    expect anonymous().post("/login", "name=acme&password=something+new", :form).status() == 200
  })
}

// Returns the replies to disabling an account, and to resetting its password.
fn disable_and_reset(manager: TestClient, id: Str) -> List<Reply> {
  [
    manager.post("/accounts/{id}/disable", ""),
    manager.put("/accounts/{id}/password", `{"password":"something new"}`),
  ]
}

test "a manager only disables an account, or resets its password, if they outrank it" {
  with_server(() => {
    mia = log_in("mia")
    mia_id = mia.get("/accounts").text_at("accounts.0.id")
    added = hire(mia, "max", "manager")
    (meg_id, acme_id) = (add_account(mia, "meg", "manager"), add_account(mia, "acme", "supplier"))
    for (manager, id) in [(added, mia_id), (added, meg_id), (mia, mia_id)] {
      for refusal in disable_and_reset(manager, id) {
        expect refusal.status() == 403 and refusal.text_at("error") == "outranked"
      }
    }

    for (manager, id) in [(added, acme_id), (mia, meg_id)] {
      expect disable_and_reset(manager, id).all(reply => reply.status() == 204)
    }
  })
}

test "the health check needs no account" {
  with_server(() => {
    reply = anonymous().get("/healthz")
    expect reply.status() == 200 and reply.body == "ok"
  })
}
