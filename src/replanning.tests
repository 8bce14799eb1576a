import json
import server/scenarios { Reply, TestClient, kill, start }
import ./booking { Arrival }
import ./outage_routes { OutageForm }
import ./outage_scenes {
  arrival, at, book, crew_out, lift_outage, open_airstrip, report_outage, runway_out, stand_out,
  standing_of, today, wait_until,
}
import ./scenes { accept, report, with_server }

with scenarios

fn expect_impact(outage: Reply, displaced: [Text], at_risk: [Text]) {
  expect outage.status() == 201
  expect outage.json_at("displaced") == json.encode(displaced)
  expect outage.json_at("at_risk") == json.encode(at_risk)
}

test "a flight on a flooded stand is told why, and can accept another after a restart" {
  with_server(() => {
    (tower, ann) = open_airstrip()
    id = book(ann, arrival("tents", :medium, 6_000, "08:00"), "stand 2 08:00-09:20")
    outage = report_outage(tower, stand_out(2, "07:02", "11:58"))
    expect_impact(outage, displaced: [id], at_risk: [])
    expect standing_of(ann, id) == "offered stand 1 08:00-09:20"

    flight = ann.get("/flights/{id}")
    expect flight.text_at("displacements.0.by_outage") == outage.text_at("id")
    expect flight.json_at("displacements.0.needed") == `["stand"]`
      and not flight.contains("by_flight")
    expect flight.text_at("displacements.0.explanation")
      == "Your landing at {today}T08:00:00Z needed stand 2, which was reported out of use from "
        + "{today}T07:00:00Z until {today}T12:00:00Z: \"under water\"."

    kill()
    start([])
    expect ann.get("/outages").text_at("items.0.id") == outage.text_at("id")
    expect accept(ann, id, 1).status() == 200
    expect standing_of(ann, id) == "booked stand 1 08:00-09:20"
  })
}

// Returns the blood, the water and the tents.
fn book_a_morning(agency: TestClient) -> (Text, Text, Text) {
  (
    book(agency, arrival("blood", :medium, 3_000, "08:00", "08:30"), "stand 2 08:00-08:50"),
    book(agency, arrival("water", :large, 3_000, "08:10", "10:00"), "stand 1 08:10-09:10"),
    book(agency, arrival("tents", :large, 6_000, "09:10", "09:10"), "stand 1 09:10-10:40"),
  )
}

test "a replanned flight gets a late offer if an airborne one is in its way" {
  with_server(() => {
    (tower, ann) = open_airstrip()
    (blood, water, tents) = book_a_morning(ann)
    expect report(ann, water, :airborne).status() == 200
    expect_impact(report_outage(tower, stand_out(2, "06:00", "18:00")), [blood], at_risk: [])
    expect standing_of(ann, blood) == "offered stand 1 10:40-11:30, late"
    expect standing_of(ann, water) == "airborne stand 1 08:10-09:10"
    expect standing_of(ann, tents) == "booked stand 1 09:10-10:40"
  })
}

fn risks_on_schedule(client: TestClient) -> List<Text> {
  schedule = client.get("/days/{today}/schedule")
  List.filled_by(schedule.int_at("flights.size"), i => schedule.json_at("flights.{i}.at_risk"))
}

test "an airborne flight keeps its booking, and is at risk until the outage is lifted" {
  with_server(() => {
    (tower, ann) = open_airstrip()
    (blood, _, _) = book_a_morning(ann)
    expect report(ann, blood, :airborne).status() == 200
    outage = report_outage(tower, stand_out(2, "06:00", "18:00"))
    expect_impact(outage, displaced: [], at_risk: [blood])
    expect standing_of(ann, blood) == "airborne stand 2 08:00-08:50"
    expect ann.get("/flights/{blood}").json_at("at_risk") == "true"
    expect risks_on_schedule(ann) == ["true", "false", "false"]

    expect lift_outage(tower, outage) == 204
    expect ann.get("/flights/{blood}").json_at("at_risk") == "false"
    expect ann.get("/outages").json_at("items") == "[]" and lift_outage(tower, outage) == 404
  })
}

test "flights that have landed or were due to take off are at risk until they or the outage end" {
  with_server(() => {
    (tower, ann) = open_airstrip()
    far = Arrival { ..arrival("tents", :small, 500, "09:00"), flight_minutes: 120 }
    due = book(ann, far, "stand 3 09:00-09:15")
    waiting = book(ann, Arrival { ..far, land_from: at("09:15") }, "stand 3 09:15-09:30")
    landed = book(ann, arrival("tents", :medium, 500, "08:00"), "stand 2 08:00-08:25")
    expect report(ann, landed, :landed).status() == 200
    wait_until("07:00")
    outage = report_outage(tower, runway_out("06:00", "10:00"))
    expect_impact(outage, displaced: [waiting], at_risk: [landed, due])
    expect_impact(report_outage(tower, stand_out(2, "06:00", "10:00")), [], at_risk: [landed])
    expect risks_on_schedule(ann) == ["true", "true", "false"]

    expect report(ann, landed, :departed).json_at("at_risk") == "false"
    wait_until("10:00")
    expect ann.get("/flights/{due}").json_at("at_risk") == "false"
  })
}

test "the most urgent flight is first to be offered another day, and lifting moves nobody back" {
  with_server(() => {
    (tower, ann) = open_airstrip()
    pallets = Arrival { ..arrival("tents", :large, 6_000, "08:00"), equipment: ["forklift"] }
    tents = book(ann, pallets, "stand 1 08:00-09:30")
    urgent = Arrival { ..arrival("blood", :large, 3_000, "10:00"), equipment: ["forklift"] }
    blood = book(ann, urgent, "stand 1 10:00-11:00")
    broken = OutageForm { ..crew_out("red", "06:00", "10:00"), until: at("10:00") + 24h }
    outage = report_outage(tower, broken)
    expect_impact(outage, displaced: [blood, tents], at_risk: [])
    expect standing_of(ann, blood) == "offered stand 1 09:45-10:45 tomorrow, late"
    expect standing_of(ann, tents) == "offered stand 1 10:45-12:15 tomorrow, late"

    flights = ann.get("/flights").body
    expect lift_outage(tower, outage) == 204 and ann.get("/flights").body == flights
    renewed = ann.post("/flights/{tents}/offer", "")
    expect standing_of(ann, tents) == "offered stand 1 08:00-09:30"
    expect renewed.text_at("displacements.0.explanation").contains("forklift broken")
    expect renewed.json_at("displacements.0.needed") == `["crew"]`
  })
}

test "an offer is lost to an outage as a booking is, unless it has lapsed" {
  has_lapsed = each(false, true)
  with_server(() => {
    (tower, ann) = open_airstrip()
    id = book(ann, arrival("tents", :medium, 6_000, "08:00"), "stand 2 08:00-09:20")
    expect_impact(report_outage(tower, stand_out(2, "06:00", "12:00")), [id], at_risk: [])
    if has_lapsed { wait_until("08:00") }
    second = report_outage(tower, stand_out(1, "06:00", "18:00"))
    if has_lapsed {
      expect_impact(second, displaced: [], at_risk: [])
      expect standing_of(ann, id) == "displaced"
    } else {
      expect_impact(second, displaced: [id], at_risk: [])
      expect standing_of(ann, id) == "offered stand 2 12:00-13:20"
      expect accept(ann, id, 1).text_at("error") == "offer_changed"
    }
  })
}
