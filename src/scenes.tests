// Helpers for the tests that run the real server on a simulated network, disk and clock.
import json
import time
import server/scenarios { Reply, TestClient, anonymous, as_user }
import ./airstrip { Aircraft, Crew, Stand }
import ./booking { Arrival }
import ./flight { Report }
import ./main

pub const today = "2035-03-01"
pub const tomorrow = "2035-03-02"

// A time today, such as "12:30". The simulated clock starts years earlier.
pub fn at(clock: Str) -> Moment {
  time.parse("{today}T{clock}:00Z") else panic("that's a time")
}

// `wait` drops a fraction of a millisecond, which would stop just short of the time.
pub fn wait_until(clock: Str) {
  scenarios.wait((at(clock) - Clock.now()).round_up(1ms), jumps: 1)
}

pub fn with_server(scene: fn()) {
  scenarios.run(
    main.main,
    settings: ["COORDINATOR_NAME=tower", "COORDINATOR_PASSWORD=tower password"],
    scene,
  )
}

pub fn log_in(name: Str) -> TestClient {
  as_user(name)
    .with_login(anonymous().post("/login", "name={name}&password={name}+password", :form))
}

pub fn coordinator() -> TestClient { log_in("tower") }

pub fn new_agency(name: Str) -> TestClient {
  account = json.object().put("name", name).put("password", "{name} password").finish()
  expect coordinator().post("/agencies", account).status() == 201
  log_in(name)
}

pub data Airstrip { stands: List<Stand>, crews: List<Crew> }

// The stands are numbered from 1.
pub fn stands_of(sizes: [Aircraft]) -> List<Stand> {
  List.filled_by(sizes.size, i => Stand { number: i + 1, largest: sizes[i] })
}

// Each crew unloads 6,000 kg an hour, and only this one has a forklift.
pub const red = Crew { name: "red", kg_per_hour: 6_000, equipment: ["forklift"] }
const green = Crew { name: "green", kg_per_hour: 6_000 }
const blue = Crew { name: "blue", kg_per_hour: 6_000 }

pub const one_stand = Airstrip { stands: stands_of([:large]), crews: [red] }

pub const mixed_stands = Airstrip {
  stands: stands_of([:large, :medium, :small]),
  crews: [red, blue],
}

pub const equal_stands = Airstrip {
  stands: stands_of([:large, :large, :large]),
  crews: [red, green, blue],
}

pub fn day_form(opens: Str, closes: Str, airstrip: Airstrip = equal_stands) -> Text {
  hours = json.object().put("opens", opens).put("closes", closes)
  hours.put("stands", airstrip.stands).put("crews", airstrip.crews).finish()
}

// Opens that date from 06:00 to 18:00.
pub fn open_day(tower: TestClient, date: Str, airstrip: Airstrip) {
  form = day_form("{date}T06:00:00Z", "{date}T18:00:00Z", airstrip)
  expect tower.put("/days/{date}", form).status() == 200
}

// Opens those dates, and ranks four kinds of cargo. Returns the coordinator and the agencies Ann
// and Bo, just after 05:00.
pub fn open_airstrip(
  airstrip: Airstrip,
  dates: [Str] = [today, tomorrow],
) -> (TestClient, TestClient, TestClient) {
  wait_until("05:00")
  tower = coordinator()
  for date in dates { open_day(tower, date, airstrip) }
  for (kind, priority) in [
    ("tents", "routine"),
    ("rice", "important"),
    ("water", "urgent"),
    ("blood", "critical"),
  ] {
    ranking = json.object().put("priority", priority).finish()
    expect tower.put("/cargo/{kind}", ranking).status() == 200
  }

  (tower, new_agency("ann"), new_agency("bo"))
}

// A small plane, an hour away, that has to land at just that time. It stays for 70 minutes.
pub fn arrival(cargo: Str, landing: Str) -> Arrival {
  Arrival {
    callsign: "AID 1",
    aircraft: :small,
    cargo,
    kg: 6_000,
    flight_minutes: 60,
    date: time.date(at(landing)),
    land_from: at(landing),
    land_by: at(landing),
  }
}

pub fn request_arrival(agency: TestClient, wanted: Arrival) -> Reply {
  agency.post("/flights", json.encode(wanted))
}

// Books an `arrival`, and returns the flight's id.
pub fn book_at(agency: TestClient, cargo: Str, landing: Str) -> Text {
  request_arrival(agency, arrival(cargo, landing)).text_at("id")
}

pub fn report(client: TestClient, id: Str, status: Report) -> Reply {
  client.post("/flights/{id}/report", json.object().put("status", status).finish())
}

pub fn status_of(client: TestClient, id: Str) -> Text {
  client.get("/flights/{id}").text_at("status")
}

pub fn accept(client: TestClient, id: Str, offer: Int) -> Reply {
  client.post("/flights/{id}/accept", json.object().put("offer", offer).finish())
}
