// The people in the scenes of main.tests, and the requests that they often send.
import json
import server/scenarios { TestClient, anonymous, as_user }

pub const manager_settings: List<Text> = ["MANAGER_NAME=mia", "MANAGER_PASSWORD=mia password"]

pub fn log_in(name: Str) -> TestClient {
  as_user(name)
    .with_login(anonymous().post("/login", "name={name}&password={name}+password", :form))
}

// Returns the new account's id.
pub fn add_account(manager: TestClient, name: Str, role: Str) -> Text {
  body = json.object().put("name", name).put("password", "{name} password").put("role", role)
  manager.post("/accounts", body.finish()).text_at("id")
}

pub fn hire(manager: TestClient, name: Str, role: Str) -> TestClient {
  _ = add_account(manager, name, role)
  log_in(name)
}
