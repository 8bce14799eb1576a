// Helpers for the tests that run the real server on a simulated network, disk and clock. Each scene
// starts on 2027-03-01, just after 09:00 UTC.
import json
import server/scenarios { TestClient, anonymous, as_user }
import ./main

pub fn with_server(scene: fn()) {
  scenarios.run(
    main.main,
    settings: ["COORDINATOR_NAME=tower", "COORDINATOR_PASSWORD=tower password"],
    scene,
  )
}

pub fn log_in(name: Str) -> TestClient {
  as_user(name)
    .with_login(anonymous().post("/login", "name={name}&password={name}+password", :form))
}

pub fn coordinator() -> TestClient { log_in("tower") }

pub fn new_agency(name: Str) -> TestClient {
  account = json.object().put("name", name).put("password", "{name} password").finish()
  expect coordinator().post("/agencies", account).status() == 201
  log_in(name)
}
