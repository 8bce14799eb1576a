// Planes that run early or late.
import time
import server/scenarios { Reply, TestClient }
import ./airstrip { Aircraft }
import ./booking { Arrival }
import ./flight { Report }
import ./scenes {
  Airstrip, accept, at, equal_stands, mixed_stands, open_airstrip, report, request_arrival,
  stands_of, status_of, today, tomorrow, wait_until, with_server,
}

with scenarios

fn tents(aircraft: Aircraft, kg: Int, from: Str) -> Arrival {
  Arrival {
    callsign: "AID 1",
    aircraft,
    cargo: "tents",
    kg,
    flight_minutes: 0,
    date: time.date(at(from)),
    land_from: at(from),
  }
}

fn blood(aircraft: Aircraft, from: Str, until: Str) -> Arrival {
  Arrival { ..tents(aircraft, 500, from), cargo: "blood", land_by: at(until) }
}

// Expects the flight to be given that stand for those times, and returns its id.
fn book(agency: TestClient, wanted: Arrival, stand: Int, from: Str, until: Str) -> Text {
  flight = request_arrival(agency, wanted)
  expect flight.int_at("booking.stand") == stand
  expect flight.text_at("booking.parking.start") == "{today}T{from}:00Z"
  expect flight.text_at("booking.parking.end") == "{today}T{until}:00Z"
  flight.text_at("id")
}

fn book_first_flight(agency: TestClient) -> Text {
  book(agency, tents(:small, 500, "06:00"), 3, "06:00", "06:15")
}

fn blocked_on(client: TestClient, date: Str) -> Text {
  client.get("/days/{date}/schedule").json_at("blocked_stands")
}

test "a take-off is refused once the slot is over, but a landing is still believed" {
  with_server(() => {
    (tower, ann, bo) = open_airstrip(mixed_stands)
    id = book_first_flight(ann)
    booked = ann.get("/flights/{id}").body
    wait_until("06:15")
    expect report(bo, id, :airborne).status() == 403
    for sender in [ann, tower] {
      refusal = report(sender, id, :airborne)
      expect refusal.status() == 409 and refusal.text_at("error") == "slot_over"
      expect refusal.contains("cancel it and ask again")
    }

    expect ann.get("/flights/{id}").body == booked and status_of(ann, id) == "booked"
    expect report(ann, id, :landed).status() == 200
    expect report(ann, id, :airborne).text_at("error") == "wrong_status"
  })
}

test "a flight that's left airborne blocks its stand only until its day closes" {
  with_server(() => {
    (_, ann, _) = open_airstrip(mixed_stands)
    id = book_first_flight(ann)
    wait_until("06:14")
    expect report(ann, id, :airborne).status() == 200
    for clock in ["06:15", "17:59"] {
      wait_until(clock)
      expect blocked_on(ann, today) == "[3]"
    }

    wait_until("18:00")
    expect blocked_on(ann, tomorrow) == "[]" and status_of(ann, id) == "airborne"
    news: Report = each(:landed, :diverted)
    expect report(ann, id, news).status() == 200
    expect blocked_on(ann, tomorrow) == if news is :landed { "[3]" } else { "[]" }
  })
}

test "an early plane blocks its stand only against slots before its own" {
  with_server(() => {
    (_, ann, _) = open_airstrip(mixed_stands)
    early = book(ann, tents(:large, 3_000, "08:00"), 1, "08:00", "09:00")
    later = book(ann, tents(:medium, 6_000, "14:00"), 2, "14:00", "15:20")
    expect report(ann, early, :landed).status() == 200
    expect blocked_on(ann, today) == "[1]" and blocked_on(ann, tomorrow) == "[]"
    urgent = book(ann, blood(:medium, "14:10", "14:10"), 1, "14:10", "14:35")
    expect ann.get("/flights/{urgent}").json_at("displaced") == "[]"
    expect status_of(ann, later) == "booked"

    at_dawn = blood(:large, "06:30", "07:00")
    refusal = request_arrival(ann, at_dawn)
    expect refusal.status() == 409 and refusal.text_at("error") == "no_room"
    expect request_arrival(ann, Arrival { ..at_dawn, unloaded_by: at("06:35") }).text_at("error")
      == "no_time"
    _ = book(ann, Arrival { ..at_dawn, land_by: none }, 1, "09:00", "09:35")
  })
}

test "an early plane's stand can be offered and accepted after its slot, but not before" {
  with_server(() => {
    (_, ann, _) = open_airstrip(mixed_stands)
    early = book(ann, tents(:large, 3_000, "08:00"), 1, "08:00", "09:00")
    id = book(ann, tents(:large, 500, "06:30"), 1, "06:30", "07:05")
    urgent = book(ann, blood(:large, "06:30", "06:30"), 1, "06:30", "07:05")
    expect report(ann, early, :landed).status() == 200
    expect accept(ann, id, 1).text_at("error") == "stand_blocked"
    expect ann.post("/flights/{id}/offer", "").text_at("offer.slot.landing.start")
      == "{today}T09:00:00Z"
    expect accept(ann, id, 2).int_at("booking.stand") == 1 and status_of(ann, urgent) == "booked"
  })
}

test "a stand with an overdue plane is blocked all day, even if it has an early one too" {
  with_server(() => {
    (_, ann, _) = open_airstrip(mixed_stands)
    stuck = book(ann, tents(:large, 500, "06:00"), 1, "06:00", "06:35")
    early = book(ann, tents(:large, 3_000, "08:00"), 1, "08:00", "09:00")
    wait_until("06:35")
    for id in [stuck, early] { expect report(ann, id, :landed).status() == 200 }
    expect request_arrival(ann, blood(:large, "14:00", "15:00")).text_at("error") == "no_stand"
  })
}

test "a second plane for one stand blocks another, until one of them leaves" {
  with_server(() => {
    // The largest stand comes last here, so that it isn't also the one with the lowest number.
    stands = stands_of([:small, :medium, :large])
    (_, ann, _) = open_airstrip(Airstrip { ..equal_stands, stands })
    stuck = book(ann, tents(:small, 500, "06:00"), 1, "06:00", "06:15")
    next = book(ann, tents(:small, 6_000, "06:15"), 1, "06:15", "07:25")
    wait_until("06:16")
    for id in [stuck, next] { expect report(ann, id, :landed).status() == 200 }
    expect blocked_on(ann, today) == "[1,3]" and blocked_on(ann, tomorrow) == "[]"
    wanted = Arrival { ..tents(:small, 3_000, "06:20"), land_by: at("06:30") }
    _ = book(ann, wanted, 2, "06:20", "07:00")
    refusal = request_arrival(ann, wanted)
    expect refusal.status() == 409 and refusal.text_at("error") == "no_room"
    expect request_arrival(ann, blood(:large, "14:00", "15:00")).text_at("error") == "no_stand"

    expect report(ann, stuck, :departed).status() == 200
    expect blocked_on(ann, today) == "[]"
    _ = book(ann, wanted, 3, "06:25", "07:05")
  })
}
