// These tests run the real server on a simulated network, disk and clock.
import server/scenarios { TestClient, anonymous, as_user, kill, start }

fn with_server(scene: fn()) { scenarios.run(main, scene) }

fn sign_up(name: Str) -> TestClient {
  as_user(name).with_login(anonymous().post("/join", "name={name}&password={name}+password", :form))
}

test "an upload that's repeated after a crash makes one batch" with scenarios {
  with_server(() => {
    acme = sign_up("acme").with_header("idempotency-key", "k")
    id = acme.post("/batches", `{"name":"March"}`).text_at("id")
    kill()
    start([])
    expect acme.post("/batches", `{"name":"March"}`).text_at("id") == id
  })
}
