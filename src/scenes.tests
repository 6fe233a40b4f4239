// Steps that the scenes share. A scene runs the real server on a simulated network, disk and clock.
import json
import server/scenarios { TestClient, anonymous, as_user }
import ./main

pub fn with_server(scene: fn()) {
  scenarios.run(main.main, settings: ["ADMIN_NAME=owner", "ADMIN_PASSWORD=owner password"], scene)
}

pub fn signed_in(name: Str) -> TestClient {
  as_user(name)
    .with_login(anonymous().post("/login", "name={name}&password={name}+password", :form))
}

pub fn add_mast(staff: TestClient, id: Str) {
  body = json.object().put("id", id).put("place", "Market roof").finish()
  expect staff.post("/masts", body).status() == 201
}

pub data Account { id: Text, client: TestClient }

pub fn add_account(staff: TestClient, name: Str, role: Str) -> Account {
  body = json.object().put("name", name).put("password", "{name} password").put("role", role)
  id = staff.post("/accounts", body.finish()).text_at("id")
  Account { id, client: signed_in(name) }
}
