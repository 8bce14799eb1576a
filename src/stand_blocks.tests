// Stands that are blocked by overdue, early, extra and trapped planes, in that order.
import json
import server/scenarios { TestClient }
import ./booking { Arrival }
import ./flight { Report }
import ./outage_routes { OutageForm }
import ./scenes {
  Airstrip, accept, arrival, at, blocked_on, book, book_at, crew_out, equal_stands, landing_at,
  lift_outage, mixed_stands, nearby, one_stand, open_airstrip, report, report_outage,
  request_arrival, runway_out, stand_out, standing_of, stands_of, status_of, today, tomorrow,
  wait_until, with_server,
}

with scenarios

test "nobody is given the stand of a plane that's overdue, until it leaves" {
  with_server(() => {
    (tower, ann, bo) = open_airstrip(equal_stands)
    late = book_at(ann, "tents", "10:30")
    expect report(ann, late, :airborne).status() == 200
    wait_until("11:40")
    expect request_arrival(bo, landing_at("tents", "13:00")).int_at("booking.stand") == 2
    expect report(tower, late, :landed).status() == 200
    expect request_arrival(bo, landing_at("tents", "14:30")).int_at("booking.stand") == 2
    expect report(tower, late, :departed).status() == 200
    expect request_arrival(bo, landing_at("tents", "16:00")).int_at("booking.stand") == 1
  })
}

test "a flight that's left airborne blocks its stand only until its day closes" {
  with_server(() => {
    (_, ann, _) = open_airstrip(mixed_stands)
    id = book(ann, nearby("tents", :small, 500, "06:00"), "stand 3 06:00-06:15")
    wait_until("06:14")
    expect report(ann, id, :airborne).status() == 200
    for clock in ["06:15", "17:59"] {
      wait_until(clock)
      expect blocked_on(ann, today) == "[3]"
    }

    wait_until("18:00")
    expect blocked_on(ann, tomorrow) == "[]" and status_of(ann, id) == "airborne"
    news: Report = each(:landed, :diverted)
    expect report(ann, id, news).status() == 200
    expect blocked_on(ann, tomorrow) == if news is :landed { "[3]" } else { "[]" }
  })
}

test "a plane that's stuck overnight blocks its stand the next day" {
  with_server(() => {
    (tower, ann, bo) = open_airstrip(equal_stands)
    expect report(tower, book_at(ann, "tents", "10:30"), :landed).status() == 200
    noon = at("12:00") + 24h
    next_day = Arrival { ..landing_at("tents", "12:00"), date: time.date(noon), land_by: none }
    wait_until("12:00")
    expect request_arrival(bo, next_day).int_at("booking.stand") == 1
    wait_until("18:00")
    expect request_arrival(bo, Arrival { ..next_day, land_from: noon }).int_at("booking.stand") == 2
  })
}

test "an offer of a stand that has since been blocked has to be renewed" {
  with_server(() => {
    (tower, ann, bo) = open_airstrip(equal_stands)
    (_, stuck) = (book_at(bo, "tents", "10:30"), book_at(bo, "tents", "10:35"))
    (id, _) = (book_at(ann, "tents", "15:00"), book_at(bo, "blood", "15:00"))
    expect report(tower, stuck, :landed).int_at("booking.stand") == 2
    wait_until("12:00")
    expect accept(ann, id, 1).text_at("error") == "stand_blocked"
    expect ann.post("/flights/{id}/offer", "").status() == 200
    expect accept(ann, id, 2).int_at("booking.stand") == 3
  })
}

test "a plane that lands early blocks its stand until its booking begins" {
  with_server(() => {
    (tower, ann, bo) = open_airstrip(equal_stands)
    expect report(tower, book_at(ann, "tents", "14:00"), :landed).status() == 200
    expect request_arrival(bo, landing_at("tents", "11:00")).int_at("booking.stand") == 2
    wait_until("14:00")
    expect request_arrival(bo, landing_at("tents", "16:00")).int_at("booking.stand") == 1
  })
}

test "an early plane blocks its stand only against slots before its own" {
  with_server(() => {
    (_, ann, _) = open_airstrip(mixed_stands)
    early = book(ann, nearby("tents", :large, 3_000, "08:00"), "stand 1 08:00-09:00")
    later = book(ann, nearby("tents", :medium, 6_000, "14:00"), "stand 2 14:00-15:20")
    expect report(ann, early, :landed).status() == 200
    expect blocked_on(ann, today) == "[1]" and blocked_on(ann, tomorrow) == "[]"
    urgent = book(ann, nearby("blood", :medium, 500, "14:10", "14:10"), "stand 1 14:10-14:35")
    expect ann.get("/flights/{urgent}").json_at("displaced") == "[]"
    expect status_of(ann, later) == "booked"

    at_dawn = nearby("blood", :large, 500, "06:30", "07:00")
    refusal = request_arrival(ann, at_dawn)
    expect refusal.status() == 409 and refusal.text_at("error") == "no_room"
    expect request_arrival(ann, Arrival { ..at_dawn, unloaded_by: at("06:35") }).text_at("error")
      == "no_time"
    _ = book(ann, Arrival { ..at_dawn, land_by: none }, "stand 1 09:00-09:35")
  })
}

test "an early plane's stand can be offered and accepted after its slot, but not before" {
  with_server(() => {
    (_, ann, _) = open_airstrip(mixed_stands)
    early = book(ann, nearby("tents", :large, 3_000, "08:00"), "stand 1 08:00-09:00")
    id = book(ann, nearby("tents", :large, 500, "06:30"), "stand 1 06:30-07:05")
    urgent = book(ann, nearby("blood", :large, 500, "06:30", "06:30"), "stand 1 06:30-07:05")
    expect report(ann, early, :landed).status() == 200
    expect accept(ann, id, 1).text_at("error") == "stand_blocked"
    expect ann.post("/flights/{id}/offer", "").text_at("offer.slot.landing.start")
      == "{today}T09:00:00Z"
    expect accept(ann, id, 2).int_at("booking.stand") == 1 and status_of(ann, urgent) == "booked"
  })
}

test "a stand with an overdue plane is blocked all day, even if it has an early one too" {
  with_server(() => {
    (_, ann, _) = open_airstrip(mixed_stands)
    stuck = book(ann, nearby("tents", :large, 500, "06:00"), "stand 1 06:00-06:35")
    early = book(ann, nearby("tents", :large, 3_000, "08:00"), "stand 1 08:00-09:00")
    wait_until("06:35")
    for id in [stuck, early] { expect report(ann, id, :landed).status() == 200 }
    expect request_arrival(ann, nearby("blood", :large, 500, "14:00", "15:00")).text_at("error")
      == "no_stand"
  })
}

test "a second plane for one stand blocks another, until one of them leaves" {
  with_server(() => {
    // The largest stand comes last here, so that it isn't also the one with the lowest number.
    stands = stands_of([:small, :medium, :large])
    (_, ann, _) = open_airstrip(Airstrip { ..equal_stands, stands })
    stuck = book(ann, nearby("tents", :small, 500, "06:00"), "stand 1 06:00-06:15")
    next = book(ann, nearby("tents", :small, 6_000, "06:15"), "stand 1 06:15-07:25")
    wait_until("06:16")
    for id in [stuck, next] { expect report(ann, id, :landed).status() == 200 }
    expect blocked_on(ann, today) == "[1,3]" and blocked_on(ann, tomorrow) == "[]"
    wanted = nearby("tents", :small, 3_000, "06:20", "06:30")
    _ = book(ann, wanted, "stand 2 06:20-07:00")
    refusal = request_arrival(ann, wanted)
    expect refusal.status() == 409 and refusal.text_at("error") == "no_room"
    expect request_arrival(ann, nearby("blood", :large, 500, "14:00", "15:00")).text_at("error")
      == "no_stand"

    expect report(ann, stuck, :departed).status() == 200
    expect blocked_on(ann, today) == "[]"
    _ = book(ann, wanted, "stand 3 06:25-07:05")
  })
}

test "each extra plane blocks the lowest of equal stands, and takes no booking away" {
  with_server(() => {
    (tower, ann, _) = open_airstrip(equal_stands)
    ids = ["10:30", "12:00", "13:30", "15:00"].map(landing => book_at(ann, "tents", landing))
    beside = request_arrival(ann, landing_at("tents", "10:35"))
    expect beside.int_at("booking.stand") == 2
    for place, blocked in ["[1]", "[1,2]", "[1,2,3]", "[1,2,3]"] {
      expect report(tower, ids[place], :landed).int_at("booking.stand") == 1
      expect blocked_on(ann, today) == blocked
    }

    expect ann.get("/flights/{beside.text_at("id")}").body == beside.body
  })
}

test "an extra plane isn't put on a stand that has a plane, or is blocked already" {
  with_server(() => {
    (tower, ann, _) = open_airstrip(equal_stands)
    ids = ["10:30", "12:00"].map(landing => book_at(ann, "tents", landing))
    is_overdue = each(false, true)
    beside = book_at(ann, "tents", "10:35")
    expect report(ann, beside, if is_overdue { :airborne } else { :landed }).int_at("booking.stand")
      == 2
    wait_until(if is_overdue { "11:45" } else { "10:35" })
    for id in ids {
      expect report(tower, id, :landed).int_at("booking.stand") == 1
    }

    expect blocked_on(ann, today) == if is_overdue { "[1,2,3]" } else { "[1,3]" }
  })
}

test "an extra plane isn't guessed to be on a stand while that's out" {
  from = each("05:00", "05:30")
  with_server(() => {
    (tower, ann, _) = open_airstrip(mixed_stands)
    first = book(ann, nearby("tents", :small, 500, "06:00"), "stand 3 06:00-06:15")
    second = book(ann, nearby("tents", :small, 500, "06:15"), "stand 3 06:15-06:30")
    for id in [first, second] { expect report(ann, id, :landed).status() == 200 }
    expect blocked_on(ann, today) == "[1,3]"

    expect report_outage(tower, stand_out(1, from, "18:00")).status() == 201
    expect blocked_on(ann, today) == if from == "05:00" { "[2,3]" } else { "[1,3]" }
    wait_until("05:30")
    expect blocked_on(ann, today) == "[2,3]"
    wait_until("18:00")
    expect blocked_on(ann, tomorrow) == "[1,3]"
  })
}

// Has a plane that's to leave at 09:15 reported landed at 08:30. Returns the coordinator, its
// agency and its id.
fn land_a_plane() -> (TestClient, TestClient, Text) {
  (tower, ann, _) = open_airstrip(one_stand)
  id = book(ann, arrival("tents", :large, 6_000, "08:00"), "stand 1 08:00-09:30")
  wait_until("08:30")
  expect report(ann, id, :landed).status() == 200
  (tower, ann, id)
}

test "a trapped plane keeps its stand until 45 minutes after the outage, unless that's lifted" {
  with_server(() => {
    (tower, ann, _) = land_a_plane()
    next = book(ann, arrival("tents", :large, 6_000, "10:30"), "stand 1 10:30-12:00")
    outage = report_outage(tower, runway_out("08:30", "12:00"))
    expect standing_of(ann, next) == "offered stand 1 12:45-14:15"
    expect blocked_on(ann, today) == "[1]"
    refusal = request_arrival(ann, arrival("blood", :small, 500, "12:00", "12:30"))
    expect refusal.status() == 409 and refusal.text_at("error") == "no_room"

    expect lift_outage(tower, outage) == 204 and blocked_on(ann, today) == "[]"
    expect ann.post("/flights/{next}/offer", "").status() == 200
    expect standing_of(ann, next) == "offered stand 1 10:30-12:00"
  })
}

test "of the outages that a plane's departure meets, the last to end counts" {
  with_server(() => {
    (tower, ann, id) = land_a_plane()
    for (from, until) in [
      ("09:00", "10:00"),
      ("09:25", "11:00"),
      ("08:30", "10:30"),
      ("09:30", "11:30"),
    ] {
      expect report_outage(tower, runway_out(from, until)).status() == 201
    }

    _ = book(ann, arrival("tents", :small, 500, "10:00"), "stand 1 11:45-12:00")
    expect report(ann, id, :departed).status() == 200
    _ = book(ann, arrival("tents", :small, 500, "10:00"), "stand 1 11:30-11:45")
  })
}

test "a plane isn't trapped by an outage that leaves it the runway to depart" {
  with_server(() => {
    (tower, ann, id) = land_a_plane()
    for form in [
      runway_out("08:00", "09:15"),
      stand_out(1, "08:00", "09:30"),
      crew_out("red", "08:00", "09:30"),
    ] {
      expect report_outage(tower, form).text_at("at_risk.0") == id
    }

    expect blocked_on(ann, today) == "[]"
  })
}

test "a trapped plane stops an offer of its stand being accepted, but takes no booking away" {
  with_server(() => {
    (tower, ann, _) = land_a_plane()
    tents = book(ann, arrival("tents", :small, 500, "12:00"), "stand 1 12:00-12:15")
    blood = book(ann, arrival("blood", :small, 500, "12:00", "12:00"), "stand 1 12:00-12:15")
    expect report_outage(tower, runway_out("08:30", "12:00")).json_at("displaced") == "[]"
    expect accept(ann, tents, 1).text_at("error") == "stand_blocked"
    expect standing_of(ann, blood) == "booked stand 1 12:00-12:15"
  })
}

test "a trapped plane blocks only the next day to close, and all of it once it's overdue" {
  with_server(() => {
    (tower, ann, _) = land_a_plane()
    overnight = OutageForm { ..runway_out("08:30", "12:00"), until: at("06:00") + 24h }
    expect report_outage(tower, overnight).status() == 201
    expect blocked_on(ann, today) == "[1]" and blocked_on(ann, tomorrow) == "[]"
    expect request_arrival(ann, arrival("blood", :large, 6_000, "14:00")).text_at("error")
      == "no_room"
    wait_until("09:30")
    expect request_arrival(ann, arrival("blood", :large, 6_000, "14:00")).text_at("error")
      == "no_stand"
  })
}

test "a trapped plane's block ignores a later outage that its departure doesn't meet" {
  with_server(() => {
    (tower, ann, _) = land_a_plane()
    next = book(ann, arrival("tents", :large, 6_000, "10:30"), "stand 1 10:30-12:00")
    expect report_outage(tower, runway_out("08:30", "12:00")).status() == 201
    expect standing_of(ann, next) == "offered stand 1 12:45-14:15"

    later = report_outage(tower, runway_out("12:00", "15:00"))
    expect later.json_at("displaced") == json.encode([next]) and later.json_at("at_risk") == "[]"
    expect standing_of(ann, next) == "offered stand 1 15:00-16:30"
    expect ann.get("/flights/{next}").int_at("offer.number") == 2
  })
}
