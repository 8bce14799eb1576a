import json
import tasks
import server/scenarios { Reply, TestClient }
import ./airstrip { Crew }
import ./booking { Arrival }
import ./scenes {
  Airstrip, arrival, at, book, book_at, clock_at, equal_stands, landing_at, nearby, one_stand,
  open_airstrip, red, report, request_arrival, standing_of, stands_of, status_of, today, wait_until,
  with_server,
}

with scenarios

test "urgent cargo takes one of three full stands, and that flight is told why" {
  with_server(() => {
    (_, ann, bo) = open_airstrip(equal_stands)
    ids = ["12:00", "12:05", "12:10"].map(landing => book_at(ann, "tents", landing))
    expect report(ann, ids[0], :airborne).status() == 200

    urgent = request_arrival(bo, Arrival { ..landing_at("blood", "12:30"), callsign: "MED 7" })
    expect ids.map(id => status_of(ann, id)) == ["airborne", "offered", "booked"]
    expect urgent.json_at("displaced") == json.encode([ids[1]])

    flight = ann.get("/flights/{ids[1]}")
    expect not flight.contains(`"booking"`)
    expect flight.text_at("displacements.0.by_flight") == urgent.text_at("id")
    expect flight.text_at("displacements.0.explanation")
      == "MED 7 of bo needed stand 2 and crew blue for its blood (critical), which outranks your "
        + "tents (routine). It had no room while you kept your landing at {today}T12:05:00Z."
  })
}

test "an explanation lists each thing that was needed" {
  with_server(() => {
    (_, ann, _) = open_airstrip(one_stand)
    id = book(ann, arrival("tents", :large, 6_000, "08:00"), "stand 1 08:00-09:30")
    _ = book(ann, arrival("blood", :large, 6_000, "08:00", "08:00"), "stand 1 08:00-09:30")
    expect standing_of(ann, id) == "offered stand 1 09:30-11:00"

    flight = ann.get("/flights/{id}")
    expect flight.json_at("displacements.0.needed") == `["runway","stand","crew"]`
    expect flight.text_at("displacements.0.explanation")
      .contains("needed the runway and stand 1 and crew red for its")
  })
}

test "an airborne flight keeps its slot, as does one of equal or higher priority" {
  with_server(() => {
    (_, ann, bo) = open_airstrip(equal_stands)
    expect report(ann, book_at(ann, "tents", "12:00"), :airborne).status() == 200
    _ = (book_at(ann, "water", "14:00"), book_at(ann, "blood", "16:00"))
    for landing in ["12:00", "14:00", "16:00"] {
      expect request_arrival(bo, landing_at("water", landing)).text_at("error") == "no_room"
    }
  })
}

test "a flight that was due to take off is safe, even if nobody has reported it" {
  with_server(() => {
    (_, ann, bo) = open_airstrip(equal_stands)
    _ = (book_at(ann, "tents", "12:00"), book_at(ann, "tents", "12:05"))
    wait_until("11:00")
    close = Arrival { ..landing_at("blood", "12:00"), flight_minutes: 30 }
    expect request_arrival(bo, close).text_at("error") == "no_room"
    expect request_arrival(bo, landing_at("blood", "12:05")).int_at("displaced.size") == 1
  })
}

test "a new priority protects flights that are already booked" {
  with_server(() => {
    (tower, ann, bo) = open_airstrip(equal_stands)
    _ = book_at(ann, "tents", "12:00")
    expect tower.put("/cargo/tents", `{"priority":"urgent"}`).status() == 200
    expect request_arrival(bo, landing_at("water", "12:00")).text_at("error") == "no_room"
  })
}

test "when a flight takes off just as an urgent one asks for its slot, only one of them gets it" {
  with_server(() => {
    (_, ann, bo) = open_airstrip(equal_stands)
    id = book_at(ann, "tents", "12:00")
    replies = simulate(only: [], () => tasks.map_index(2, i => {
      if i == 0 {
        report(ann, id, :airborne)
      } else {
        request_arrival(bo, landing_at("blood", "12:00"))
      }
    }))

    outcome = "{replies[0].status()} {replies[1].status()} {status_of(ann, id)}"
    expect outcome is "200 409 airborne" | "409 201 offered"
  })
}

test "whatever fails, a booking and its displacement are saved together, and only once" {
  set_time_limit(120s)
  with_server(() => {
    (_, ann, bo) = open_airstrip(equal_stands)
    id = book_at(ann, "tents", "12:00")
    retrying = bo.with_header("idempotency-key", "blood-1")
    first = simulate(() => request_arrival(retrying, landing_at("blood", "12:00")))

    is_saved = bo.get("/flights?mine=true").int_at("items.size") == 1
    if first.end is :status(201) { expect is_saved }
    expect status_of(ann, id) == if is_saved { "offered" } else { "booked" }

    expect request_arrival(retrying, landing_at("blood", "12:00")).text_at("displaced.0") == id
    expect bo.get("/flights").int_at("items.size") == 2
  })
}

const two_stands = Airstrip { stands: stands_of([:large, :medium]), crews: [red] }

fn blood(from: Str, deadline: Str?) -> Arrival {
  Arrival { ..nearby("blood", :large, 6_000, from), unloaded_by: deadline.map(at) }
}

// Describes the flight's "booking" or its "offer.slot".
fn timetable_in(flight: Reply, slot: Str) -> Text {
  "lands {clock_at(flight, "{slot}.landing.start")} on {flight.int_at("{slot}.stand")}, "
    + "{flight.text_at("{slot}.crew")} {clock_at(flight, "{slot}.unloading.start")}-"
    + "{clock_at(flight, "{slot}.unloading.end")}, "
    + "leaves {clock_at(flight, "{slot}.departure.start")}"
}

fn booking_of(flight: Reply) -> Text { timetable_in(flight, "booking") }

fn offer_to(flight: Reply) -> Text { timetable_in(flight, "offer.slot") }

// Checks that `urgent` displaced that flight alone, and returns the flight as it is now.
fn only_displaced(agency: TestClient, flight: Reply, urgent: Reply) -> Reply {
  id = flight.text_at("id")
  expect urgent.json_at("displaced") == json.encode([id])
  agency.get("/flights/{id}")
}

test "urgent cargo waits on its stand for the runway, if that has it unloaded sooner" {
  is_airborne = each(false, true)
  with_server(() => {
    (_, ann, _) = open_airstrip(two_stands)
    a = request_arrival(ann, nearby("tents", :small, 1_000, "07:30"))
    b = request_arrival(ann, nearby("tents", :large, 9_000, "06:45"))
    expect booking_of(a) == "lands 07:30 on 2, red 07:35-07:45, leaves 07:45"
    expect booking_of(b) == "lands 07:15 on 1, red 07:45-09:15, leaves 09:15"
    if is_airborne {
      expect report(ann, a.text_at("id"), :airborne).status() == 200
    }

    urgent = request_arrival(ann, blood("06:15", "10:00"))
    expect booking_of(urgent) == "lands 06:15 on 1, red 06:30-07:30, leaves 07:50"
    displaced = only_displaced(ann, b, urgent)
    expect offer_to(displaced) == "lands 08:05 on 1, red 08:20-09:50, leaves 09:50"

    // The crew is done with the blood before it would have begun on the tents.
    expect displaced.json_at("displacements.0.needed") == `["stand"]`
  })
}

test "urgent cargo gets the faster crew, if the flights that stay leave it free" {
  with_server(() => {
    slow = Crew { name: "blue", kg_per_hour: 3_000 }
    (_, ann, _) = open_airstrip(Airstrip { ..two_stands, crews: [red, slow] })
    a = request_arrival(ann, nearby("tents", :small, 1_000, "07:30"))
    b = request_arrival(ann, nearby("tents", :medium, 3_000, "07:00"))
    expect booking_of(a) == "lands 07:30 on 2, red 07:35-07:45, leaves 07:45"
    expect booking_of(b) == "lands 07:00 on 1, blue 07:10-08:10, leaves 08:10"

    urgent = request_arrival(ann, blood("06:15", "08:30"))
    expect booking_of(urgent) == "lands 06:15 on 1, red 06:30-07:30, leaves 07:50"
    displaced = only_displaced(ann, b, urgent)
    expect offer_to(displaced) == "lands 08:05 on 2, red 08:15-08:45, leaves 08:45"
    expect displaced.text_at("displacements.0.explanation").contains("needed stand 1 for its blood")
  })
}

test "urgent cargo waits on its stand for a crew, if that has it unloaded sooner" {
  with_server(() => {
    (_, ann, _) = open_airstrip(two_stands)
    a = request_arrival(ann, nearby("tents", :small, 1_000, "06:45"))
    b = request_arrival(ann, nearby("tents", :large, 6_000, "06:00"))
    c = request_arrival(ann, nearby("tents", :medium, 2_000, "07:00"))
    expect booking_of(a) == "lands 06:45 on 2, red 06:50-07:00, leaves 07:00"
    expect booking_of(b) == "lands 06:30 on 1, red 07:00-08:00, leaves 08:00"
    expect booking_of(c) == "lands 07:50 on 2, red 08:00-08:20, leaves 08:20"

    urgent = request_arrival(ann, blood("06:00", "09:30"))
    expect booking_of(urgent) == "lands 06:30 on 1, red 07:00-08:00, leaves 08:00"
    displaced = only_displaced(ann, b, urgent)
    expect offer_to(displaced) == "lands 08:30 on 1, red 08:45-09:45, leaves 09:45"
  })
}

test "urgent cargo with no deadline takes a later slot, and displaces nobody" {
  with_server(() => {
    (_, ann, _) = open_airstrip(two_stands)
    expect request_arrival(ann, nearby("tents", :small, 1_000, "07:30")).status() == 201
    expect request_arrival(ann, nearby("tents", :large, 9_000, "06:45")).status() == 201

    urgent = request_arrival(ann, blood("06:15", none))
    expect booking_of(urgent) == "lands 09:30 on 1, red 09:45-10:45, leaves 10:45"
    expect urgent.int_at("displaced.size") == 0
  })
}

test "a second flight of water isn't displaced while tents could go instead" {
  with_server(() => {
    (_, ann, _) = open_airstrip(two_stands)
    ids = [("water", "06:00"), ("water", "07:00"), ("tents", "08:00")].map(((cargo, from)) => {
      request_arrival(ann, nearby(cargo, :large, 3_000, from)).text_at("id")
    })

    urgent = request_arrival(ann, blood("06:00", "08:15"))
    expect urgent.json_at("displaced") == json.encode([ids[1], ids[2]])
    expect booking_of(urgent) == "lands 07:00 on 1, red 07:15-08:15, leaves 08:15"
  })
}
