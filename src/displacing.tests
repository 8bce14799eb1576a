import json
import tasks
import server/scenarios
import ./booking { Arrival }
import ./scenes {
  arrival, at, book_at, open_airstrip, report, request_arrival, status_of, wait_until, with_server,
}

with scenarios

test "urgent cargo takes one of three full stands, and that flight is told why" {
  with_server(() => {
    (_, ann, bo) = open_airstrip()
    ids = ["12:00", "12:05", "12:10"].map(landing => book_at(ann, "tents", landing))
    expect report(ann, ids[0], :airborne).status() == 200

    urgent = request_arrival(bo, Arrival { ..arrival("blood", "12:30"), callsign: "MED 7" })
    expect ids.map(id => status_of(ann, id)) == ["airborne", "offered", "booked"]
    expect urgent.json_at("displaced") == json.encode([ids[1]])

    flight = ann.get("/flights/{ids[1]}")
    expect not flight.contains(`"booking"`)
    expect flight.text_at("displacements.0.by_flight") == urgent.text_at("id")
    expect flight.text_at("displacements.0.explanation")
      == "MED 7 of bo needed stand 2 and crew blue for its blood (critical), which outranks your "
        + "tents (routine). It had no room while you kept your landing at 2027-03-01T12:05:00Z."
  })
}

test "an airborne flight keeps its slot, as does one of equal or higher priority" {
  with_server(() => {
    (_, ann, bo) = open_airstrip()
    expect report(ann, book_at(ann, "tents", "12:00"), :airborne).status() == 200
    _ = (book_at(ann, "water", "14:00"), book_at(ann, "blood", "16:00"))
    for landing in ["12:00", "14:00", "16:00"] {
      expect request_arrival(bo, arrival("water", landing)).text_at("error") == "no_room"
    }
  })
}

test "a flight that was due to take off is safe, even if nobody has reported it" {
  with_server(() => {
    (_, ann, bo) = open_airstrip()
    _ = (book_at(ann, "tents", "12:00"), book_at(ann, "tents", "12:05"))
    wait_until("11:00")
    nearby = Arrival { ..arrival("blood", "12:00"), flight_minutes: 30 }
    expect request_arrival(bo, nearby).text_at("error") == "no_room"
    expect request_arrival(bo, arrival("blood", "12:05")).int_at("displaced.size") == 1
  })
}

test "a new priority protects flights that are already booked" {
  with_server(() => {
    (tower, ann, bo) = open_airstrip()
    _ = book_at(ann, "tents", "12:00")
    expect tower.put("/cargo/tents", `{"priority":"urgent"}`).status() == 200
    expect request_arrival(bo, arrival("water", "12:00")).text_at("error") == "no_room"
  })
}

test "when a flight takes off just as an urgent one asks for its slot, only one of them gets it" {
  with_server(() => {
    (_, ann, bo) = open_airstrip()
    id = book_at(ann, "tents", "12:00")
    replies = simulate(only: [], () => tasks.map_index(2, i => {
      if i == 0 {
        report(ann, id, :airborne)
      } else {
        request_arrival(bo, arrival("blood", "12:00"))
      }
    }))

    outcome = "{replies[0].status()} {replies[1].status()} {status_of(ann, id)}"
    expect outcome is "200 409 airborne" | "409 201 offered"
  })
}

test "whatever fails, a booking and its displacement are saved together, and only once" {
  set_time_limit(120s)
  with_server(() => {
    (_, ann, bo) = open_airstrip()
    id = book_at(ann, "tents", "12:00")
    retrying = bo.with_header("idempotency-key", "blood-1")
    first = simulate(() => request_arrival(retrying, arrival("blood", "12:00")))

    is_saved = bo.get("/flights?mine=true").int_at("items.size") == 1
    if first.end is :status(201) { expect is_saved }
    expect status_of(ann, id) == if is_saved { "offered" } else { "booked" }

    expect request_arrival(retrying, arrival("blood", "12:00")).text_at("displaced.0") == id
    expect bo.get("/flights").int_at("items.size") == 2
  })
}
