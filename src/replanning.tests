import json
import tasks
import server/scenarios { Reply, TestClient, kill, start }
import ./booking { Arrival }
import ./outage_routes { OutageForm }
import ./scenes {
  accept, at, book, crew_out, lift_outage, mixed_stands, nearby, open_airstrip, report,
  report_outage, request_arrival, runway_out, stand_out, standing_of, status_of, today, tomorrow,
  wait_until, with_server,
}

with scenarios

fn expect_impact(outage: Reply, displaced: [Text], at_risk: [Text]) {
  expect outage.status() == 201
  expect outage.json_at("displaced") == json.encode(displaced)
  expect outage.json_at("at_risk") == json.encode(at_risk)
}

test "a flight on a flooded stand is told why, and can accept another after a restart" {
  with_server(() => {
    (tower, ann, _) = open_airstrip(mixed_stands)
    id = book(ann, nearby("tents", :medium, 6_000, "08:00"), "stand 2 08:00-09:20")
    outage = report_outage(tower, stand_out(2, "07:02", "11:58"))
    expect_impact(outage, displaced: [id], at_risk: [])
    expect standing_of(ann, id) == "offered stand 1 08:00-09:20"

    flight = ann.get("/flights/{id}")
    expect flight.text_at("displacements.0.by_outage") == outage.text_at("id")
    expect flight.json_at("displacements.0.needed") == `["stand"]`
      and not flight.contains("by_flight")
    expect flight.text_at("displacements.0.explanation")
      == "Your landing at {today}T08:00:00Z needed stand 2, which was reported out of use from "
        + "{today}T07:00:00Z until {today}T12:00:00Z: \"under water\"."

    kill()
    start([])
    expect ann.get("/outages").text_at("items.0.id") == outage.text_at("id")
    expect accept(ann, id, 1).status() == 200
    expect standing_of(ann, id) == "booked stand 1 08:00-09:20"
  })
}

// Returns the blood, the rice and the tents.
fn book_a_morning(agency: TestClient) -> (Text, Text, Text) {
  (
    book(agency, nearby("blood", :medium, 3_000, "08:00", "08:30"), "stand 2 08:00-08:50"),
    book(agency, nearby("rice", :large, 3_000, "08:10", "10:00"), "stand 1 08:10-09:10"),
    book(agency, nearby("tents", :large, 6_000, "09:10", "09:10"), "stand 1 09:10-10:40"),
  )
}

test "a replanned flight displaces a less urgent one, which then takes its turn" {
  with_server(() => {
    (tower, ann, _) = open_airstrip(mixed_stands)
    (blood, rice, tents) = book_a_morning(ann)
    outage = report_outage(tower, stand_out(2, "06:00", "18:00"))
    expect_impact(outage, displaced: [blood, rice, tents], at_risk: [])
    expect standing_of(ann, blood) == "offered stand 1 08:00-08:50"
    expect standing_of(ann, rice) == "offered stand 1 08:50-09:50"
    expect standing_of(ann, tents) == "offered stand 1 09:50-11:20, late"

    expect ann.get("/flights/{blood}").text_at("displacements.0.by_outage") == outage.text_at("id")
    for (winner, callsign, loser) in [(blood, "BLOOD", rice), (rice, "RICE", tents)] {
      expect ann.get("/flights/{winner}").json_at("displaced") == json.encode([loser])
      flight = ann.get("/flights/{loser}")
      expect flight.text_at("displacements.0.by_flight") == winner
        and not flight.contains("by_outage")
      expect flight.text_at("displacements.0.explanation").starts_with("{callsign} of ann needed")
    }
  })
}

test "a replanned flight gets a late offer if an airborne one is in its way" {
  with_server(() => {
    (tower, ann, _) = open_airstrip(mixed_stands)
    (blood, rice, tents) = book_a_morning(ann)
    expect report(ann, rice, :airborne).status() == 200
    expect_impact(report_outage(tower, stand_out(2, "06:00", "18:00")), [blood], at_risk: [])
    expect standing_of(ann, blood) == "offered stand 1 10:40-11:30, late"
    expect standing_of(ann, rice) == "airborne stand 1 08:10-09:10"
    expect standing_of(ann, tents) == "booked stand 1 09:10-10:40"
  })
}

fn risks_on_schedule(client: TestClient) -> List<Text> {
  schedule = client.get("/days/{today}/schedule")
  List.filled_by(schedule.int_at("flights.size"), i => schedule.json_at("flights.{i}.at_risk"))
}

test "an airborne flight keeps its booking, and is at risk until the outage is lifted" {
  with_server(() => {
    (tower, ann, _) = open_airstrip(mixed_stands)
    (blood, _, _) = book_a_morning(ann)
    expect report(ann, blood, :airborne).status() == 200
    outage = report_outage(tower, stand_out(2, "06:00", "18:00"))
    expect_impact(outage, displaced: [], at_risk: [blood])
    expect standing_of(ann, blood) == "airborne stand 2 08:00-08:50"
    expect ann.get("/flights/{blood}").json_at("at_risk") == "true"
    expect risks_on_schedule(ann) == ["true", "false", "false"]

    expect lift_outage(tower, outage) == 204
    expect ann.get("/flights/{blood}").json_at("at_risk") == "false"
    expect ann.get("/outages").json_at("items") == "[]" and lift_outage(tower, outage) == 404
  })
}

test "flights that have landed or were due to take off are at risk until they or the outage end" {
  with_server(() => {
    (tower, ann, _) = open_airstrip(mixed_stands)
    far = Arrival { ..nearby("tents", :small, 500, "09:00"), flight_minutes: 120 }
    due = book(ann, far, "stand 3 09:00-09:15")
    waiting = book(ann, Arrival { ..far, land_from: at("09:15") }, "stand 3 09:15-09:30")
    landed = book(ann, nearby("tents", :medium, 500, "08:00"), "stand 2 08:00-08:25")
    expect report(ann, landed, :landed).status() == 200
    wait_until("07:00")
    outage = report_outage(tower, runway_out("06:00", "10:00"))
    expect_impact(outage, displaced: [waiting], at_risk: [landed, due])
    expect_impact(report_outage(tower, stand_out(2, "06:00", "10:00")), [], at_risk: [landed])
    expect risks_on_schedule(ann) == ["true", "true", "false"]

    expect report(ann, landed, :departed).json_at("at_risk") == "false"
    wait_until("10:00")
    expect ann.get("/flights/{due}").json_at("at_risk") == "false"
  })
}

test "the most urgent flight is first to be offered another day, and lifting moves nobody back" {
  with_server(() => {
    (tower, ann, _) = open_airstrip(mixed_stands)
    pallets = Arrival { ..nearby("tents", :large, 6_000, "08:00"), equipment: ["forklift"] }
    tents = book(ann, pallets, "stand 1 08:00-09:30")
    urgent = Arrival { ..nearby("blood", :large, 3_000, "10:00"), equipment: ["forklift"] }
    blood = book(ann, urgent, "stand 1 10:00-11:00")
    broken = OutageForm { ..crew_out("red", "06:00", "10:00"), until: at("10:00") + 24h }
    outage = report_outage(tower, broken)
    expect_impact(outage, displaced: [blood, tents], at_risk: [])
    expect standing_of(ann, blood) == "offered stand 1 09:45-10:45 tomorrow, late"
    expect standing_of(ann, tents) == "offered stand 1 10:45-12:15 tomorrow, late"

    flights = ann.get("/flights").body
    expect lift_outage(tower, outage) == 204 and ann.get("/flights").body == flights
    renewed = ann.post("/flights/{tents}/offer", "")
    expect standing_of(ann, tents) == "offered stand 1 08:00-09:30"
    expect renewed.text_at("displacements.0.explanation").contains("forklift broken")
    expect renewed.json_at("displacements.0.needed") == `["crew"]`
  })
}

test "an offer is lost to an outage as a booking is, unless it has lapsed" {
  has_lapsed = each(false, true)
  with_server(() => {
    (tower, ann, _) = open_airstrip(mixed_stands)
    id = book(ann, nearby("tents", :medium, 6_000, "08:00"), "stand 2 08:00-09:20")
    expect_impact(report_outage(tower, stand_out(2, "06:00", "12:00")), [id], at_risk: [])
    if has_lapsed { wait_until("08:00") }
    second = report_outage(tower, stand_out(1, "06:00", "18:00"))
    if has_lapsed {
      expect_impact(second, displaced: [], at_risk: [])
      expect standing_of(ann, id) == "displaced"
    } else {
      expect_impact(second, displaced: [id], at_risk: [])
      expect standing_of(ann, id) == "offered stand 2 12:00-13:20"
      expect accept(ann, id, 1).text_at("error") == "offer_changed"
    }
  })
}

test "a replanned flight displaces nobody for a slot that it would have no time to accept" {
  clock = each("07:59", "08:01")
  with_server(() => {
    (tower, ann, _) = open_airstrip(mixed_stands)
    _ = book(ann, nearby("tents", :medium, 500, "08:00"), "stand 2 08:00-08:25")
    tents = book(ann, nearby("tents", :large, 6_000, "08:40"), "stand 1 08:40-10:10")
    urgent = Arrival { ..nearby("blood", :medium, 3_000, "08:25"), unloaded_by: at("09:10") }
    blood = book(ann, urgent, "stand 2 08:25-09:15")
    wait_until(clock)
    outage = report_outage(tower, stand_out(2, "08:25", "18:00"))
    if clock == "07:59" {
      expect_impact(outage, displaced: [blood, tents], at_risk: [])
      expect standing_of(ann, blood) == "offered stand 1 08:30-09:20"
    } else {
      expect_impact(outage, displaced: [blood], at_risk: [])
      expect standing_of(ann, blood) == "offered stand 1 10:10-11:00, late"
    }
  })
}

test "a flight that joins the turns goes before an equally urgent one that asked later" {
  with_server(() => {
    (tower, ann, _) = open_airstrip(mixed_stands)
    first = book(ann, nearby("tents", :large, 3_000, "08:30"), "stand 1 08:30-09:30")
    blood = book(ann, nearby("blood", :medium, 500, "08:45", "08:45"), "stand 2 08:45-09:10")
    second = book(ann, nearby("tents", :medium, 500, "09:30"), "stand 2 09:30-09:55")
    outage = report_outage(tower, stand_out(2, "06:00", "18:00"))
    expect_impact(outage, displaced: [blood, first, second], at_risk: [])
    expect standing_of(ann, first) == "offered stand 1 09:10-10:10"
    expect standing_of(ann, second) == "offered stand 1 10:10-10:35"
  })
}

test "a flight that had no offer at its turn gets the room that a later turn frees" {
  with_server(() => {
    (tower, ann, _) = open_airstrip(mixed_stands)
    closure = OutageForm { ..runway_out("12:00", "18:00"), until: at("18:00") + 24h }
    expect_impact(report_outage(tower, closure), displaced: [], at_risk: [])
    blood = book(ann, nearby("blood", :medium, 500, "06:00", "06:00"), "stand 2 06:00-06:25")
    tents = book(ann, nearby("tents", :large, 30_000, "06:25"), "stand 1 06:25-11:55")
    rice = book(ann, nearby("rice", :medium, 500, "09:00", "09:00"), "stand 2 09:00-09:25")

    // It's too late for the blood to make its deadline, so it can't displace the tents itself.
    wait_until("05:44")
    outage = report_outage(tower, stand_out(2, "06:00", "18:00"))
    expect_impact(outage, displaced: [blood, rice, tents], at_risk: [])
    expect standing_of(ann, blood) == "offered stand 1 06:15-06:40, late"
    expect standing_of(ann, rice) == "offered stand 1 09:00-09:25"
    expect standing_of(ann, tents) == "displaced"
  })
}

test "a flight that makes way twice for the same one is listed by it once" {
  with_server(() => {
    (tower, ann, _) = open_airstrip(mixed_stands)
    expect report_outage(tower, runway_out("10:00", "11:00")).status() == 201
    tents = book(ann, nearby("tents", :large, 3_000, "08:30"), "stand 1 08:30-09:30")
    blood = book(ann, nearby("blood", :large, 3_000, "08:00", "09:00"), "stand 1 08:00-09:00")
    outage = report_outage(tower, runway_out("08:00", "08:30"))
    expect_impact(outage, displaced: [blood, tents], at_risk: [])
    expect ann.get("/flights/{blood}").json_at("displaced") == json.encode([tents])
    expect ann.get("/flights/{tents}").int_at("displacements.size") == 2
  })
}

test "when a take-off, a request and an outage come at once, only a plane in the air is at risk" {
  with_server(() => {
    (tower, ann, _) = open_airstrip(mixed_stands)
    id = book(ann, nearby("tents", :medium, 6_000, "08:00"), "stand 2 08:00-09:20")
    replies = simulate(only: [], () => tasks.map_index(3, i => match i {
      0 => report(ann, id, :airborne)
      1 => request_arrival(ann, nearby("rice", :medium, 500, "12:00"))
      else => report_outage(tower, stand_out(2, "06:00", "18:00"))
    }))

    outcome = "{replies[0].status()} {status_of(ann, id)} {risks_on_schedule(ann).join(" ")}"
    expect outcome is "200 airborne true false" | "409 offered false false"
    expect standing_of(ann, replies[1].text_at("id")) is "booked stand 1 12:00-12:25"
      | "offered stand 1 12:00-12:25"
  })
}

test "whatever fails, an outage and its replanning are saved together, and only once" {
  set_time_limit(120s)
  with_server(() => {
    (tower, ann, _) = open_airstrip(mixed_stands)
    (blood, rice, tents) = book_a_morning(ann)
    (retrying, flood) =
      (tower.with_header("idempotency-key", "flood"), stand_out(2, "06:00", "18:00"))
    first = simulate(() => report_outage(retrying, flood))

    is_saved = ann.get("/outages").int_at("items.size") == 1
    if first.end is :status(201) { expect is_saved }
    for id in [blood, rice, tents] {
      expect status_of(ann, id) == if is_saved { "offered" } else { "booked" }
    }

    expect_impact(report_outage(retrying, flood), displaced: [blood, rice, tents], at_risk: [])
    expect ann.get("/outages").int_at("items.size") == 1
  })
}
