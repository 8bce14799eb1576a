// The airstrip of the owner's cases that have one large stand and one crew.
import json
import server/scenarios { TestClient }
import ./airstrip { Crew, Stand }
import ./booking { Arrival }
import ./outage_scenes { arrival }
import ./scenes { coordinator, new_agency, today, tomorrow, wait_until }

pub const large_stand = Stand { number: 1, largest: :large }
pub const red_crew = Crew { name: "red", kg_per_hour: 6_000 }

pub fn open_day(tower: TestClient, date: Str, stands: [Stand], crews: [Crew]) {
  hours = json.object().put("opens", "{date}T06:00:00Z").put("closes", "{date}T18:00:00Z")
  form = hours.put("stands", stands).put("crews", crews).finish()
  expect tower.put("/days/{date}", form).status() == 200
}

// Opens today and tomorrow, and returns the coordinator and an agency at 05:00.
pub fn open_airstrip() -> (TestClient, TestClient) {
  wait_until("05:00")
  tower = coordinator()
  for date in [today, tomorrow] { open_day(tower, date, [large_stand], [red_crew]) }
  expect tower.put("/cargo/tents", `{"priority":"routine"}`).status() == 200
  expect tower.put("/cargo/blood", `{"priority":"critical"}`).status() == 200
  (tower, new_agency("ann"))
}

// A large plane that's an hour away, and stays for 90 minutes.
pub fn large(cargo: Str, from: Str, latest: Str? = none) -> Arrival {
  Arrival { ..arrival(cargo, :large, 6_000, from, latest), flight_minutes: 60 }
}

pub fn small(cargo: Str, kg: Int, from: Str, latest: Str? = none) -> Arrival {
  Arrival { ..large(cargo, from, latest), aircraft: :small, kg }
}
