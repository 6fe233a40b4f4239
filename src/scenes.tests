// Steps that the scenes share. A scene runs the real server on a simulated network, disk and clock.
import json
import server/scenarios { TestClient, anonymous, as_user }
import ./main

pub fn with_server(scene: fn()) {
  scenarios.run(main.main, settings: ["ADMIN_NAME=owner", "ADMIN_PASSWORD=owner password"], scene)
}

pub fn log_in(name: Str) -> TestClient {
  as_user(name)
    .with_login(anonymous().post("/login", "name={name}&password={name}+password", :form))
}

pub fn add_mast(staff: TestClient, id: Str) {
  body = json.object().put("id", id).put("place", "Market roof").finish()
  expect staff.post("/masts", body).status() == 201
}
