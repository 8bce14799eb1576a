// Helpers for the tests that run the real server on a simulated network, disk and clock. Each scene
// starts on 2027-03-01, just after 09:00 UTC.
import json
import server/scenarios { TestClient, anonymous, as_user }
import ./airstrip { Crew, Stand }
import ./main

pub fn with_server(scene: fn()) {
  scenarios.run(
    main.main,
    settings: ["COORDINATOR_NAME=tower", "COORDINATOR_PASSWORD=tower password"],
    scene,
  )
}

pub fn log_in(name: Str) -> TestClient {
  as_user(name)
    .with_login(anonymous().post("/login", "name={name}&password={name}+password", :form))
}

pub fn coordinator() -> TestClient { log_in("tower") }

pub fn new_agency(name: Str) -> TestClient {
  account = json.object().put("name", name).put("password", "{name} password").finish()
  expect coordinator().post("/agencies", account).status() == 201
  log_in(name)
}

// Three stands for any plane, and three crews that each unload 6,000 kg an hour. Only the red crew
// has a forklift.
pub fn day_form(opens: Str, closes: Str) -> Text {
  stands = [1, 2, 3].map(number => Stand { number, largest: :large })
  crews = [
    Crew { name: "red", kg_per_hour: 6_000, equipment: ["forklift"] },
    Crew { name: "green", kg_per_hour: 6_000 },
    Crew { name: "blue", kg_per_hour: 6_000 },
  ]

  hours = json.object().put("opens", opens).put("closes", closes)
  hours.put("stands", stands).put("crews", crews).finish()
}
