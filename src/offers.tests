import json
import tasks
import server/scenarios { kill, start }
import ./airstrip { Day }
import ./booking { Arrival }
import ./samples { day_with, flight_of, visit }
import ./scenes {
  Airstrip, accept, arrival, at, book, book_at, crew_out, day_form, equal_stands, landing_at,
  one_stand, open_airstrip, open_day, report, report_outage, request_arrival, runway_out,
  standing_of, stands_of, status_of, today, tomorrow, wait_until, with_server,
}
import ./ticks { Span }

with scenarios

test "a displaced flight is offered the next free slot, which is kept for it through a crash" {
  with_server(() => {
    (_, ann, bo) = open_airstrip(equal_stands)
    id = book_at(ann, "tents", "12:00")
    _ = book_at(bo, "blood", "12:00")
    kill()
    start([])

    flight = ann.get("/flights/{id}")
    expect flight.text_at("offer.slot.landing.start") == "{today}T12:05:00Z"
    expect flight.text_at("offer.accept_before") == "{today}T11:05:00Z"
    expect request_arrival(bo, landing_at("tents", "12:05")).text_at("error") == "no_room"

    expect accept(bo, id, 1).status() == 403
    expect accept(ann, id, 1).json_at("booking") == flight.json_at("offer.slot")
    expect accept(ann, id, 1).text_at("error") == "wrong_status"
  })
}

test "the more urgent of two displaced flights gets the earlier offer" {
  with_server(() => {
    (_, ann, bo) = open_airstrip(equal_stands)
    (tents, water) = (book_at(ann, "tents", "12:00"), book_at(ann, "water", "12:05"))
    _ = request_arrival(bo, Arrival { ..landing_at("blood", "12:00"), aircraft: :medium })
    expect ann.get("/flights/{water}").text_at("offer.slot.landing.start") == "{today}T12:10:00Z"
    expect ann.get("/flights/{tents}").text_at("offer.slot.landing.start") == "{today}T12:15:00Z"
  })
}

test "an offer leaves half an hour to answer, and then lapses" {
  with_server(() => {
    (_, ann, bo) = open_airstrip(equal_stands)
    wait_until("09:01")
    id = book_at(ann, "tents", "10:05")
    _ = book_at(bo, "blood", "10:05")
    expect ann.get("/flights/{id}").text_at("offer.accept_before") == "{today}T09:35:00Z"

    wait_until("09:35")
    expect status_of(ann, id) == "displaced"
    expect accept(ann, id, 1).text_at("error") == "wrong_status"
    close = request_arrival(bo, Arrival { ..landing_at("tents", "10:35"), flight_minutes: 20 })
    expect close.status() == 201

    // The slot is someone else's now, so the offer mustn't come back.
    scenarios.move_clock(-10m)
    expect accept(ann, id, 1).text_at("error") == "wrong_status"
  })
}

test "a displaced flight is offered a slot that's on time, if one is free" {
  unloaded_by = each(none, some(at("09:45")), some(at("09:30")))
  with_server(() => {
    (_, ann, _) = open_airstrip(Airstrip { ..one_stand, stands: stands_of([:large, :small]) })
    tents = Arrival { ..arrival("tents", :small, 3_000, "08:00", "08:30"), unloaded_by }
    id = book(ann, tents, "stand 2 08:00-08:40")
    _ = book(ann, arrival("blood", :large, 6_000, "08:00", "08:00"), "stand 1 08:00-09:30")
    expect standing_of(ann, id)
      == if unloaded_by == at("09:30") {
        "offered stand 2 09:10-09:50, late"
      } else {
        "offered stand 2 08:30-09:50"
      }
  })
}

test "a renewed offer is still on time, while that leaves half an hour to answer" {
  with_server(() => {
    (tower, ann, _) = open_airstrip(one_stand)
    id = book(ann, arrival("blood", :large, 6_000, "08:00", "08:00"), "stand 1 08:00-09:30")
    expect report_outage(tower, crew_out("red", "08:00", "10:00")).status() == 201
    expect standing_of(ann, id) == "offered stand 1 08:00-11:15"
    expect ann.post("/flights/{id}/offer", "").int_at("offer.number") == 2
    expect standing_of(ann, id) == "offered stand 1 08:00-11:15"

    wait_until("06:31")
    expect ann.post("/flights/{id}/offer", "").int_at("offer.number") == 3
    expect standing_of(ann, id) == "offered stand 1 09:45-11:15, late"
  })
}

test "an offer is late only if it misses a deadline" {
  (land_by, unloaded_by) = (each("12:04", "12:05"), each("13:09", "13:10"))
  with_server(() => {
    (_, ann, bo) = open_airstrip(equal_stands)
    tents = Arrival {
      ..landing_at("tents", "12:00"),
      land_by: at(land_by),
      unloaded_by: at(unloaded_by),
    }

    id = request_arrival(ann, tents).text_at("id")
    _ = book_at(bo, "blood", "12:00")

    flight = ann.get("/flights/{id}")
    expect flight.text_at("offer.slot.landing.start") == "{today}T12:05:00Z"
    expect flight.text_at("offer.slot.unloading.end") == "{today}T13:10:00Z"
    expect flight.json_at("offer.late") == "{land_by == "12:04" or unloaded_by == "13:09"}"
  })
}

test "an offer on another day is late, even for a flight that didn't save its date" {
  (first, second) = (time.date(Moment.epoch()), time.date(Moment.epoch() + 24h))
  var state = State {}
  state.days.put(first, day_with(1, 1))
  state.days.put(second, Day { ..day_with(1, 1), daylight: Span { start: 288, end: 388 } })
  flight = Flight { ..flight_of("ann", "tents", :displaced), date_asked: each(none, some(first)) }
  expect not is_late(state, flight, visit(90, 100))
  expect is_late(state, Flight { ..flight, date: second }, visit(288, 298))
}

test "an offer is on time if it can be, even for a flight that didn't save its date" {
  first = time.date(Moment.epoch())
  var state = State {}
  state.priorities.put("tents", :routine)
  state.days.put(first, day_with(2, 1))
  state.flights.put("busy", flight_of("bo", "tents", :booked(visit(0, 10))))
  flight = Flight { ..flight_of("ann", "tents", :displaced), date_asked: each(none, some(first)) }
  state.flights.put("moved", Flight { ..flight, land_by: 3 })
  make_offers(edit state, ["moved"], Moment.epoch() - 1h)
  expect state.flight("moved").status is :offered(slot) and slot.landing.start == 3
}

test "a declined offer frees its slot" {
  with_server(() => {
    (_, ann, bo) = open_airstrip(equal_stands)
    id = book_at(ann, "tents", "12:00")
    _ = book_at(bo, "blood", "12:00")
    expect report(ann, id, :canceled).status() == 200
    expect request_arrival(bo, landing_at("tents", "12:05")).status() == 201
  })
}

test "if today is full, a flight can have an offer once another day is open" {
  with_server(() => {
    (tower, ann, bo) = open_airstrip(equal_stands, dates: [today])
    id = book_at(ann, "tents", "16:50")
    expect ann.post("/flights/{id}/offer", "").text_at("error") == "wrong_status"
    _ = book_at(bo, "blood", "16:50")
    expect status_of(ann, id) == "displaced"
    expect ann.post("/flights/{id}/offer", "").text_at("error") == "no_room"

    open_day(tower, "2035-03-03", equal_stands)
    flight = ann.post("/flights/{id}/offer", "")
    expect flight.text_at("date") == "2035-03-03"
    expect flight.text_at("offer.slot.landing.start") == "2035-03-03T06:00:00Z"
  })
}

test "an offer can be displaced in turn, and its agency can't accept the new one unseen" {
  with_server(() => {
    (_, ann, bo) = open_airstrip(equal_stands)
    id = book_at(ann, "tents", "12:00")
    _ = (book_at(bo, "blood", "12:00"), book_at(bo, "blood", "12:05"))
    expect ann.get("/flights/{id}").int_at("displacements.size") == 2
    expect accept(ann, id, 1).text_at("error") == "offer_changed"
    expect accept(ann, id, 2).text_at("booking.landing.start") == "{today}T12:10:00Z"
  })
}

test "a day that now opens earlier has room for an offer, but the day before isn't searched" {
  land_from = each(none, some(at("06:00")), some(at("06:00") + 24h))
  with_server(() => {
    (tower, ann, bo) = open_airstrip(equal_stands, dates: [today])
    form = day_form("{tomorrow}T16:50:00Z", "{tomorrow}T18:00:00Z")
    expect tower.put("/days/{tomorrow}", form).status() == 200
    date = time.date(at("12:00") + 24h)
    tents = Arrival { ..landing_at("tents", "12:00"), date, land_from, land_by: none }
    id = request_arrival(ann, tents).text_at("id")

    open_day(tower, tomorrow, equal_stands)
    _ = request_arrival(bo, Arrival { ..tents, cargo: "blood", land_from: at("16:50") + 24h })
    expect ann.get("/flights/{id}").text_at("offer.slot.landing.start") == "{tomorrow}T06:00:00Z"
  })
}

test "days are searched in the order of their hours, even if their dates say otherwise" {
  with_server(() => {
    (tower, ann, bo) = open_airstrip(equal_stands, dates: [today])
    for (date, opens, closes) in [(tomorrow, "10", "12"), ("2035-03-03", "06", "08")] {
      form = day_form("2035-03-03T{opens}:00:00Z", "2035-03-03T{closes}:00:00Z")
      expect tower.put("/days/{date}", form).status() == 200
    }

    (id, _) = (book_at(ann, "tents", "16:50"), book_at(bo, "blood", "16:50"))
    expect ann.get("/flights/{id}").text_at("offer.slot.landing.start") == "2035-03-03T06:00:00Z"
  })
}

test "an offer may be on the seventh open day, but not the eighth" {
  roomy = each(7, 8)
  with_server(() => {
    (tower, ann, bo) = open_airstrip(equal_stands, dates: [today])
    for day in 2..roomy {
      date = "2035-03-0{day}"
      expect tower.put("/days/{date}", day_form("{date}T06:00:00Z", "{date}T06:30:00Z")).status()
        == 200
    }

    open_day(tower, "2035-04-01", equal_stands)
    (id, _) = (book_at(ann, "tents", "16:50"), book_at(bo, "blood", "16:50"))
    expect status_of(ann, id) == if roomy == 7 { "offered" } else { "displaced" }
  })
}

test "when an offer is accepted just as an urgent flight takes it, the flight ends with a new one" {
  with_server(() => {
    (_, ann, bo) = open_airstrip(equal_stands)
    (id, _) = (book_at(ann, "tents", "12:00"), book_at(bo, "blood", "12:00"))
    replies = simulate(only: [], () => tasks.map_index(2, i => {
      if i == 0 { accept(ann, id, 1) } else { request_arrival(bo, landing_at("blood", "12:05")) }
    }))

    expect replies[0].status() == 200 or replies[0].text_at("error") == "offer_changed"
    expect replies[1].text_at("displaced.0") == id
    flight = ann.get("/flights/{id}")
    expect flight.int_at("offer.number") == 2 and flight.int_at("displacements.size") == 2
  })
}

test "urgent cargo that gets no offer can still displace a flight by asking for another date" {
  with_server(() => {
    (tower, ann, _) = open_airstrip(one_stand)
    id = book(ann, arrival("blood", :large, 6_000, "08:00"), "stand 1 08:00-09:30")
    dawn = at("06:00") + 24h
    tents = Arrival { ..arrival("tents", :large, 6_000, "06:00"), date: time.date(dawn) }
    full_day = List.filled_by(8, _ => request_arrival(ann, tents).text_at("id"))
    expect report_outage(tower, runway_out("06:00", "18:00")).status() == 201
    expect status_of(ann, id) == "displaced"
    refusal = ann.post("/flights/{id}/offer", "")
    expect refusal.status() == 409 and refusal.text_at("error") == "no_room"

    again = request_arrival(ann, Arrival { ..tents, cargo: "blood", land_by: dawn })
    expect again.text_at("booking.parking.start") == "{tomorrow}T06:00:00Z"
    expect again.text_at("booking.parking.end") == "{tomorrow}T07:30:00Z"
    expect again.json_at("displaced") == json.encode([full_day[0]])
  })
}
