// Helpers for the tests that run the real server on a simulated network, disk and clock.
import json
import time
import server/scenarios { Reply, TestClient, anonymous, as_user }
import ./airstrip { Aircraft, Crew, Stand }
import ./booking { Arrival }
import ./flight { Report }
import ./main
import ./outage_routes { OutageForm }

pub const today = "2035-03-01"
pub const tomorrow = "2035-03-02"

// A time today, such as "12:30". The simulated clock starts years earlier.
pub fn at(clock: Str) -> Moment {
  time.parse("{today}T{clock}:00Z") else panic("that's a time")
}

// `wait` drops a fraction of a millisecond, which would stop just short of the time.
pub fn wait_until(clock: Str) {
  scenarios.wait((at(clock) - Clock.now()).round_up(1ms), jumps: 1)
}

pub const server_settings = ["COORDINATOR_NAME=tower", "COORDINATOR_PASSWORD=tower password"]

// Starts the server at 05:00 today. If it were running while those years passed, each run would be
// longer, and a simulation would try fewer orders and faults.
pub fn with_server(scene: fn()) {
  scenarios.run(main.main, autostart: false, settings: server_settings, () => {
    wait_until("05:00")
    scenarios.start([])
    scene()
  })
}

pub fn log_in(name: Str) -> TestClient {
  as_user(name)
    .with_login(anonymous().post("/login", "name={name}&password={name}+password", :form))
}

pub fn coordinator() -> TestClient { log_in("tower") }

pub fn new_agency(name: Str) -> TestClient { add_agency(coordinator(), name) }

fn add_agency(tower: TestClient, name: Str) -> TestClient {
  account = json.object().put("name", name).put("password", "{name} password").finish()
  expect tower.post("/agencies", account).status() == 201
  log_in(name)
}

pub data Airstrip { stands: List<Stand>, crews: List<Crew> }

// The stands are numbered from 1.
pub fn stands_of(sizes: [Aircraft]) -> List<Stand> {
  List.filled_by(sizes.size, i => Stand { number: i + 1, largest: sizes[i] })
}

// Each crew unloads 6,000 kg an hour, and only this one has a forklift.
pub const red = Crew { name: "red", kg_per_hour: 6_000, equipment: ["forklift"] }
const green = Crew { name: "green", kg_per_hour: 6_000 }
const blue = Crew { name: "blue", kg_per_hour: 6_000 }

pub const one_stand = Airstrip { stands: stands_of([:large]), crews: [red] }

pub const mixed_stands = Airstrip {
  stands: stands_of([:large, :medium, :small]),
  crews: [red, blue],
}

pub const equal_stands = Airstrip {
  stands: stands_of([:large, :large, :large]),
  crews: [red, green, blue],
}

pub fn day_form(opens: Str, closes: Str, airstrip: Airstrip = equal_stands) -> Text {
  hours = json.object().put("opens", opens).put("closes", closes)
  hours.put("stands", airstrip.stands).put("crews", airstrip.crews).finish()
}

// Opens that date from 06:00 to 18:00.
pub fn open_day(tower: TestClient, date: Str, airstrip: Airstrip) {
  form = day_form("{date}T06:00:00Z", "{date}T18:00:00Z", airstrip)
  expect tower.put("/days/{date}", form).status() == 200
}

// Opens those dates, and ranks four kinds of cargo. Returns the coordinator and the agencies Ann
// and Bo.
pub fn open_airstrip(
  airstrip: Airstrip,
  dates: [Str] = [today, tomorrow],
) -> (TestClient, TestClient, TestClient) {
  tower = coordinator()
  for date in dates { open_day(tower, date, airstrip) }
  for (kind, priority) in [
    ("tents", "routine"),
    ("rice", "important"),
    ("water", "urgent"),
    ("blood", "critical"),
  ] {
    ranking = json.object().put("priority", priority).finish()
    expect tower.put("/cargo/{kind}", ranking).status() == 200
  }

  (tower, add_agency(tower, "ann"), add_agency(tower, "bo"))
}

// A flight for today that's an hour away. Its callsign is its cargo in capitals.
pub fn arrival(cargo: Str, aircraft: Aircraft, kg: Int, from: Str, latest: Str? = none) -> Arrival {
  Arrival {
    callsign: cargo.upper_ascii(),
    aircraft,
    cargo,
    kg,
    flight_minutes: 60,
    date: time.date(at(from)),
    land_from: at(from),
    land_by: latest.map(at),
  }
}

// An `arrival` that's so close that it can land at once.
pub fn nearby(cargo: Str, aircraft: Aircraft, kg: Int, from: Str, latest: Str? = none) -> Arrival {
  Arrival { ..arrival(cargo, aircraft, kg, from, latest), flight_minutes: 0 }
}

// A small `arrival` that has to land at just that time. It stays for 70 minutes.
pub fn landing_at(cargo: Str, clock: Str) -> Arrival { arrival(cargo, :small, 6_000, clock, clock) }

pub fn request_arrival(agency: TestClient, wanted: Arrival) -> Reply {
  agency.post("/flights", json.encode(wanted))
}

// Shows the time at that path as in "08:00", if it's on that date.
pub fn clock_at(reply: Reply, path: Str, date: Str = today) -> Text {
  reply.text_at(path).trim_prefix("{date}T").trim_suffix(":00Z")
}

// Describes the slot at that path, as in "stand 2 08:00-09:20".
fn visit_in(flight: Reply, slot: Str, date: Str) -> Text {
  times = ["start", "end"].map(edge => clock_at(flight, "{slot}.parking.{edge}", date))
  "stand {flight.int_at("{slot}.stand")} {times.join("-")}"
}

// Expects the flight to be given that visit today, and returns its id.
pub fn book(agency: TestClient, wanted: Arrival, visit: Str) -> Text {
  flight = request_arrival(agency, wanted)
  expect visit_in(flight, "booking", today) == visit
  flight.text_at("id")
}

// Books a `landing_at` on any stand, and returns the flight's id.
pub fn book_at(agency: TestClient, cargo: Str, clock: Str) -> Text {
  request_arrival(agency, landing_at(cargo, clock)).text_at("id")
}

pub fn report(client: TestClient, id: Str, status: Report) -> Reply {
  client.post("/flights/{id}/report", json.object().put("status", status).finish())
}

pub fn accept(client: TestClient, id: Str, offer: Int) -> Reply {
  client.post("/flights/{id}/accept", json.object().put("offer", offer).finish())
}

pub fn status_of(client: TestClient, id: Str) -> Text {
  client.get("/flights/{id}").text_at("status")
}

// Describes a flight, as in "offered stand 1 09:45-10:45 tomorrow, late".
pub fn standing_of(client: TestClient, id: Str) -> Text {
  flight = client.get("/flights/{id}")
  (status, date) = (flight.text_at("status"), flight.text_at("date"))
  if status == "displaced" { return status }
  if status != "offered" { return "{status} {visit_in(flight, "booking", date)}" }

  day = if date == today { "" } else if date == tomorrow { " tomorrow" } else { " later" }
  lateness = if json.decode<Bool>(flight.json_at("offer.late")) { ", late" } else { "" }
  "offered {visit_in(flight, "offer.slot", date)}{day}{lateness}"
}

pub fn blocked_on(client: TestClient, date: Str) -> Text {
  client.get("/days/{date}/schedule").json_at("blocked_stands")
}

pub fn runway_out(from: Str, until: Str) -> OutageForm {
  OutageForm { what: :runway, from: at(from), until: at(until), reason: "under water" }
}

pub fn stand_out(stand: Int, from: Str, until: Str) -> OutageForm {
  OutageForm { ..runway_out(from, until), what: :stand, stand }
}

pub fn crew_out(crew: Str, from: Str, until: Str) -> OutageForm {
  OutageForm { ..runway_out(from, until), what: :crew, crew, reason: "forklift broken" }
}

pub fn report_outage(client: TestClient, form: OutageForm) -> Reply {
  client.post("/outages", json.encode(form))
}

pub fn lift_outage(client: TestClient, outage: Reply) -> Int {
  client.delete("/outages/{outage.text_at("id")}").status()
}
