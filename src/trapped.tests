// Planes that have landed, and can't leave on time because the runway is out.
import server/scenarios { TestClient }
import ./outage_routes { OutageForm }
import ./scenes {
  accept, arrival, at, blocked_on, book, crew_out, lift_outage, one_stand, open_airstrip, report,
  report_outage, request_arrival, runway_out, stand_out, standing_of, today, tomorrow, wait_until,
  with_server,
}

with scenarios

// Has a plane that's to leave at 09:15 reported landed at 08:30. Returns the coordinator, its
// agency and its id.
fn land_a_plane() -> (TestClient, TestClient, Text) {
  (tower, ann, _) = open_airstrip(one_stand)
  id = book(ann, arrival("tents", :large, 6_000, "08:00"), "stand 1 08:00-09:30")
  wait_until("08:30")
  expect report(ann, id, :landed).status() == 200
  (tower, ann, id)
}

test "a trapped plane keeps its stand until 45 minutes after the outage, unless that's lifted" {
  with_server(() => {
    (tower, ann, _) = land_a_plane()
    next = book(ann, arrival("tents", :large, 6_000, "10:30"), "stand 1 10:30-12:00")
    outage = report_outage(tower, runway_out("08:30", "12:00"))
    expect standing_of(ann, next) == "offered stand 1 12:45-14:15"
    expect blocked_on(ann, today) == "[1]"
    refusal = request_arrival(ann, arrival("blood", :small, 500, "12:00", "12:30"))
    expect refusal.status() == 409 and refusal.text_at("error") == "no_room"

    expect lift_outage(tower, outage) == 204 and blocked_on(ann, today) == "[]"
    expect ann.post("/flights/{next}/offer", "").status() == 200
    expect standing_of(ann, next) == "offered stand 1 10:30-12:00"
  })
}

test "of the outages that a plane's departure meets, the last to end counts" {
  with_server(() => {
    (tower, ann, id) = land_a_plane()
    for (from, until) in [
      ("09:00", "10:00"),
      ("09:25", "11:00"),
      ("08:30", "10:30"),
      ("09:30", "11:30"),
    ] {
      expect report_outage(tower, runway_out(from, until)).status() == 201
    }

    _ = book(ann, arrival("tents", :small, 500, "10:00"), "stand 1 11:45-12:00")
    expect report(ann, id, :departed).status() == 200
    _ = book(ann, arrival("tents", :small, 500, "10:00"), "stand 1 11:30-11:45")
  })
}

test "a plane isn't trapped by an outage that leaves it the runway to depart" {
  with_server(() => {
    (tower, ann, id) = land_a_plane()
    for form in [
      runway_out("08:00", "09:15"),
      stand_out(1, "08:00", "09:30"),
      crew_out("red", "08:00", "09:30"),
    ] {
      expect report_outage(tower, form).text_at("at_risk.0") == id
    }

    expect blocked_on(ann, today) == "[]"
  })
}

test "a trapped plane stops an offer of its stand being accepted, but takes no booking away" {
  with_server(() => {
    (tower, ann, _) = land_a_plane()
    tents = book(ann, arrival("tents", :small, 500, "12:00"), "stand 1 12:00-12:15")
    blood = book(ann, arrival("blood", :small, 500, "12:00", "12:00"), "stand 1 12:00-12:15")
    expect report_outage(tower, runway_out("08:30", "12:00")).json_at("displaced") == "[]"
    expect accept(ann, tents, 1).text_at("error") == "stand_blocked"
    expect standing_of(ann, blood) == "booked stand 1 12:00-12:15"
  })
}

test "a trapped plane blocks only the next day to close, and all of it once it's overdue" {
  with_server(() => {
    (tower, ann, _) = land_a_plane()
    overnight = OutageForm { ..runway_out("08:30", "12:00"), until: at("06:00") + 24h }
    expect report_outage(tower, overnight).status() == 201
    expect blocked_on(ann, today) == "[1]" and blocked_on(ann, tomorrow) == "[]"
    expect request_arrival(ann, arrival("blood", :large, 6_000, "14:00")).text_at("error")
      == "no_room"
    wait_until("09:30")
    expect request_arrival(ann, arrival("blood", :large, 6_000, "14:00")).text_at("error")
      == "no_stand"
  })
}
