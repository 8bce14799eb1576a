// Tests of the whole server, which find each route by themselves.
import json
import time
import server/access_test { Customer }
import server/request_search
import server/scenarios { TestClient }
import ./booking { Arrival }
import ./outage_routes { OutageForm }
import ./scenes {
  accept, coordinator, day_form, landing_at, log_in, new_agency, report, request_arrival,
}

// These tests don't wait for `today`, so they run from when the simulated clock starts.
fn with_server(scene: fn()) { scenarios.run(main, settings: scenes.server_settings, scene) }

// That's two hours before this.
const first_landing = time.parse("2027-03-01T11:00:00Z") else panic("that's a time")

// Has one of the agency's flights displaced by another, and returns its id.
fn displace_a_flight(agency: TestClient, name: Str, landing: Moment) -> Text {
  tents = Arrival {
    ..landing_at("tents", "12:00"),
    callsign: name,
    kg: 500,
    date: time.date(landing),
    land_from: landing,
    land_by: none,
  }

  id = request_arrival(agency, tents).text_at("id")
  urgent = request_arrival(agency, Arrival { ..tents, cargo: "water", land_by: landing })
  expect urgent.text_at("displaced.0") == id
  id
}

// Creates one agency. If a test below can't make a route work, send that route a request here.
fn set_up_agency(name: Str) -> Customer {
  (tower, agency, spare) = (coordinator(), new_agency(name), log_in(name))

  // A reset ends every session, and the tests repeat it, so it's done to an account of its own.
  _ = new_agency("forgetful-{name}")
  _ = tower.put("/agencies/forgetful-{name}/password", `{"password":"a fresh start"}`)
  _ = tower.put("/cargo/tents", `{"priority":"routine"}`)
  _ = tower.put("/cargo/water", `{"priority":"urgent"}`)

  // Each agency starts on a new day, since the tests may have filled the earlier ones.
  landing = first_landing + 24h * tower.get("/days").int_at("items.size")
  date = time.date(landing)
  form = day_form("{date}T06:00:00Z", "{date}T18:00:00Z")

  // The tests can't shrink a stand under a flight, so each size is tried while the day is empty.
  for size in ["small", "medium", "large"] {
    expect tower.put("/days/{date}", form.replace(`:"large"`, ":\"{size}\"")).status() == 200
  }

  // This leaves one flight canceled, and one with an offer.
  id = displace_a_flight(agency, name, landing)
  expect accept(agency, id, 1).status() == 200 and report(agency, id, :canceled).status() == 200
  _ = displace_a_flight(agency, name, landing + 1h)

  // Then there's an outage of each kind, which leaves those flights as they are.
  flood = OutageForm { what: :runway, from: landing + 5h, until: landing + 6h, reason: "flood" }
  for outage in [
    flood,
    OutageForm { ..flood, what: :stand, stand: 3 },
    OutageForm { ..flood, what: :crew, crew: "red" },
  ] {
    expect tower.post("/outages", json.encode(outage)).status() == 201
  }

  Customer {
    people: [agency],
    staff: [tower],
    staff_only: [
      "PUT /cargo/:kind",
      "PUT /days/:date",
      "/agencies/*",
      "POST /outages",
      "DELETE /outages/:id",
    ],
    leavers: [(spare, spare.new_request("POST", "/logout", ""))],
  }
}

test "no agency can act for another, or for the coordinator" with scenarios {
  set_time_limit(5m)

  // Every agency may see every flight, day and outage.
  access_test.run(with_server, set_up_agency, [
    :shared("GET /flights/*"),
    :shared("GET /days/*"),
    :shared("GET /outages"),
  ])
}

// This fails if a generated request breaks a rule in state.stet, causes a panic or gets a 500.
test "no sequence of requests breaks a rule" (seed: request_search.Seed) with scenarios {
  set_time_limit(5m)
  request_search.run(with_server, seed, set_up_agency)
}
