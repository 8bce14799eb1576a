// Helpers for the tests of outages.
import json
import time
import server/scenarios { Reply, TestClient }
import ./airstrip { Aircraft }
import ./booking { Arrival }
import ./outage_routes { OutageForm }
import ./scenes { at, request_arrival, today, tomorrow }

// A flight for today, whose callsign is its cargo in capitals.
pub fn arrival(cargo: Str, aircraft: Aircraft, kg: Int, from: Str, latest: Str? = none) -> Arrival {
  Arrival {
    callsign: cargo.upper_ascii(),
    aircraft,
    cargo,
    kg,
    flight_minutes: 0,
    date: time.date(at(from)),
    land_from: at(from),
    land_by: latest.map(at),
  }
}

// Describes the slot at that path, as in "stand 2 08:00-09:20". It has to be on the flight's date.
fn visit_in(flight: Reply, slot: Str) -> Text {
  date = flight.text_at("date")
  times = ["start", "end"].map(edge => {
    "{flight.text_at("{slot}.parking.{edge}").trim_prefix("{date}T").trim_suffix(":00Z")}"
  })

  "stand {flight.int_at("{slot}.stand")} {times.join("-")}"
}

// Expects the flight to be given that visit, and returns its id.
pub fn book(agency: TestClient, wanted: Arrival, visit: Str) -> Text {
  flight = request_arrival(agency, wanted)
  expect visit_in(flight, "booking") == visit
  flight.text_at("id")
}

// Describes a flight, as in "offered stand 1 09:45-10:45 tomorrow, late".
pub fn standing_of(client: TestClient, id: Str) -> Text {
  flight = client.get("/flights/{id}")
  status = flight.text_at("status")
  if status == "displaced" { return status }
  if status != "offered" { return "{status} {visit_in(flight, "booking")}" }

  date = flight.text_at("date")
  day = if date == today { "" } else if date == tomorrow { " tomorrow" } else { " later" }
  lateness = if json.decode<Bool>(flight.json_at("offer.late")) { ", late" } else { "" }
  "offered {visit_in(flight, "offer.slot")}{day}{lateness}"
}

pub fn runway_out(from: Str, until: Str) -> OutageForm {
  OutageForm { what: :runway, from: at(from), until: at(until), reason: "under water" }
}

pub fn stand_out(stand: Int, from: Str, until: Str) -> OutageForm {
  OutageForm { ..runway_out(from, until), what: :stand, stand }
}

pub fn crew_out(crew: Str, from: Str, until: Str) -> OutageForm {
  OutageForm { ..runway_out(from, until), what: :crew, crew, reason: "forklift broken" }
}

pub fn report_outage(client: TestClient, form: OutageForm) -> Reply {
  client.post("/outages", json.encode(form))
}

pub fn lift_outage(client: TestClient, outage: Reply) -> Int {
  client.delete("/outages/{outage.text_at("id")}").status()
}
