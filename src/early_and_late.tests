// Planes that run early or late.
import server/scenarios { Reply, TestClient }
import ./booking { Arrival }
import ./flight { Report }
import ./scenes {
  Airstrip, accept, at, blocked_on, book, equal_stands, mixed_stands, nearby, open_airstrip, report,
  request_arrival, stands_of, status_of, today, tomorrow, wait_until, with_server,
}

with scenarios

fn book_first_flight(agency: TestClient) -> Text {
  book(agency, nearby("tents", :small, 500, "06:00"), "stand 3 06:00-06:15")
}

test "a take-off is refused once the slot is over, but a landing is still believed" {
  with_server(() => {
    (tower, ann, bo) = open_airstrip(mixed_stands)
    id = book_first_flight(ann)
    booked = ann.get("/flights/{id}").body
    wait_until("06:15")
    expect report(bo, id, :airborne).status() == 403
    for sender in [ann, tower] {
      refusal = report(sender, id, :airborne)
      expect refusal.status() == 409 and refusal.text_at("error") == "slot_over"
      expect refusal.contains("cancel it and ask again")
    }

    expect ann.get("/flights/{id}").body == booked and status_of(ann, id) == "booked"
    expect report(ann, id, :landed).status() == 200
    expect report(ann, id, :airborne).text_at("error") == "wrong_status"
  })
}

test "a flight that's left airborne blocks its stand only until its day closes" {
  with_server(() => {
    (_, ann, _) = open_airstrip(mixed_stands)
    id = book_first_flight(ann)
    wait_until("06:14")
    expect report(ann, id, :airborne).status() == 200
    for clock in ["06:15", "17:59"] {
      wait_until(clock)
      expect blocked_on(ann, today) == "[3]"
    }

    wait_until("18:00")
    expect blocked_on(ann, tomorrow) == "[]" and status_of(ann, id) == "airborne"
    news: Report = each(:landed, :diverted)
    expect report(ann, id, news).status() == 200
    expect blocked_on(ann, tomorrow) == if news is :landed { "[3]" } else { "[]" }
  })
}

test "an early plane blocks its stand only against slots before its own" {
  with_server(() => {
    (_, ann, _) = open_airstrip(mixed_stands)
    early = book(ann, nearby("tents", :large, 3_000, "08:00"), "stand 1 08:00-09:00")
    later = book(ann, nearby("tents", :medium, 6_000, "14:00"), "stand 2 14:00-15:20")
    expect report(ann, early, :landed).status() == 200
    expect blocked_on(ann, today) == "[1]" and blocked_on(ann, tomorrow) == "[]"
    urgent = book(ann, nearby("blood", :medium, 500, "14:10", "14:10"), "stand 1 14:10-14:35")
    expect ann.get("/flights/{urgent}").json_at("displaced") == "[]"
    expect status_of(ann, later) == "booked"

    at_dawn = nearby("blood", :large, 500, "06:30", "07:00")
    refusal = request_arrival(ann, at_dawn)
    expect refusal.status() == 409 and refusal.text_at("error") == "no_room"
    expect request_arrival(ann, Arrival { ..at_dawn, unloaded_by: at("06:35") }).text_at("error")
      == "no_time"
    _ = book(ann, Arrival { ..at_dawn, land_by: none }, "stand 1 09:00-09:35")
  })
}

test "an early plane's stand can be offered and accepted after its slot, but not before" {
  with_server(() => {
    (_, ann, _) = open_airstrip(mixed_stands)
    early = book(ann, nearby("tents", :large, 3_000, "08:00"), "stand 1 08:00-09:00")
    id = book(ann, nearby("tents", :large, 500, "06:30"), "stand 1 06:30-07:05")
    urgent = book(ann, nearby("blood", :large, 500, "06:30", "06:30"), "stand 1 06:30-07:05")
    expect report(ann, early, :landed).status() == 200
    expect accept(ann, id, 1).text_at("error") == "stand_blocked"
    expect ann.post("/flights/{id}/offer", "").text_at("offer.slot.landing.start")
      == "{today}T09:00:00Z"
    expect accept(ann, id, 2).int_at("booking.stand") == 1 and status_of(ann, urgent) == "booked"
  })
}

test "a stand with an overdue plane is blocked all day, even if it has an early one too" {
  with_server(() => {
    (_, ann, _) = open_airstrip(mixed_stands)
    stuck = book(ann, nearby("tents", :large, 500, "06:00"), "stand 1 06:00-06:35")
    early = book(ann, nearby("tents", :large, 3_000, "08:00"), "stand 1 08:00-09:00")
    wait_until("06:35")
    for id in [stuck, early] { expect report(ann, id, :landed).status() == 200 }
    expect request_arrival(ann, nearby("blood", :large, 500, "14:00", "15:00")).text_at("error")
      == "no_stand"
  })
}

test "a second plane for one stand blocks another, until one of them leaves" {
  with_server(() => {
    // The largest stand comes last here, so that it isn't also the one with the lowest number.
    stands = stands_of([:small, :medium, :large])
    (_, ann, _) = open_airstrip(Airstrip { ..equal_stands, stands })
    stuck = book(ann, nearby("tents", :small, 500, "06:00"), "stand 1 06:00-06:15")
    next = book(ann, nearby("tents", :small, 6_000, "06:15"), "stand 1 06:15-07:25")
    wait_until("06:16")
    for id in [stuck, next] { expect report(ann, id, :landed).status() == 200 }
    expect blocked_on(ann, today) == "[1,3]" and blocked_on(ann, tomorrow) == "[]"
    wanted = nearby("tents", :small, 3_000, "06:20", "06:30")
    _ = book(ann, wanted, "stand 2 06:20-07:00")
    refusal = request_arrival(ann, wanted)
    expect refusal.status() == 409 and refusal.text_at("error") == "no_room"
    expect request_arrival(ann, nearby("blood", :large, 500, "14:00", "15:00")).text_at("error")
      == "no_stand"

    expect report(ann, stuck, :departed).status() == 200
    expect blocked_on(ann, today) == "[]"
    _ = book(ann, wanted, "stand 3 06:25-07:05")
  })
}
