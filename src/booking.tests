import tasks
import server/scenarios
import ./airstrip { Crew }
import ./scenes {
  Airstrip, arrival, at, day_form, equal_stands, landing_at, one_stand, open_airstrip,
  report_outage, request_arrival, runway_out, today, wait_until, with_server,
}

with scenarios

test "a landing, a stand, unloading and a departure are booked together" {
  with_server(() => {
    (_, ann, bo) = open_airstrip(equal_stands)
    pallets = Arrival { ..landing_at("tents", "12:00"), aircraft: :large, equipment: ["forklift"] }
    flight = bo.get("/flights/{request_arrival(ann, pallets).text_at("id")}")
    expect flight.text_at("agency") == "ann" and flight.text_at("booking.crew") == "red"
    for (part, start, end) in [
      ("landing", "12:00", "12:15"),
      ("unloading", "12:15", "13:15"),
      ("departure", "13:15", "13:30"),
      ("parking", "12:00", "13:30"),
    ] {
      expect flight.text_at("booking.{part}.start") == "{today}T{start}:00Z"
      expect flight.text_at("booking.{part}.end") == "{today}T{end}:00Z"
    }
  })
}

test "no landing is sooner than the plane can get there" {
  with_server(() => {
    (_, ann, _) = open_airstrip(equal_stands)
    wait_until("09:01")
    flight = request_arrival(ann, Arrival { ..landing_at("tents", "06:00"), land_by: none })
    expect flight.text_at("booking.landing.start") == "{today}T10:05:00Z"
  })
}

test "a refusal says what was wrong" {
  with_server(() => {
    (_, ann, _) = open_airstrip(equal_stands, dates: [today])
    wait_until("09:01")
    noon = landing_at("tents", "12:00")
    expect request_arrival(ann, noon).status() == 201
    for (wanted, code) in [
      (Arrival { ..noon, cargo: "pianos" }, "unknown_cargo"),
      (Arrival { ..noon, date: time.date(at("12:00") + 24h) }, "closed"),
      (Arrival { ..noon, equipment: ["crane"] }, "no_crew"),
      (Arrival { ..noon, unloaded_by: at("13:04") }, "no_time"),
      (Arrival { ..noon, land_from: time.parse("9999-12-31T23:59:59Z") }, "no_time"),
      (landing_at("tents", "17:00"), "no_time"),
      (landing_at("tents", "08:00"), "no_time"),
      (noon, "no_room"),
    ] {
      expect request_arrival(ann, wanted).text_at("error") == code
    }
  })
}

test "a refusal for lack of room says whether flights or an outage are in the way" {
  with_server(() => {
    (tower, ann, _) = open_airstrip(one_stand)
    expect request_arrival(ann, arrival("tents", :large, 6_000, "08:00")).status() == 201
    expect report_outage(tower, runway_out("12:00", "14:00")).status() == 201
    for (clock, message) in [
      ("08:00", "those times are taken by flights that this one can't displace"),
      ("12:00", "an outage leaves no room within those times"),
    ] {
      refusal = request_arrival(ann, arrival("tents", :large, 6_000, clock, clock))
      expect refusal.status() == 409 and refusal.text_at("error") == "no_room"
      expect refusal.text_at("message") == message
    }
  })
}

fn equipment_list(size: Int) -> Text { json.encode(List.filled_by(size, i => "item-{i}")) }

test "a request is considered up to each limit, and is malformed past it" {
  with_server(() => {
    (_, ann, _) = open_airstrip(one_stand)
    form = json.encode(arrival("tents", :large, 6_000, "08:00"))
    expect ann.post("/flights", form.replace("TENTS", "x".repeat(64))).status() == 201
    for (usual, changed, status, code) in [
      (`"kg":6000`, `"kg":1000000`, 409, "no_time"),
      (`"flight_minutes":60`, `"flight_minutes":1440`, 409, "no_time"),
      ("[]", equipment_list(20), 409, "no_crew"),
      ("TENTS", "x".repeat(65), 400, "bad_request"),
      ("TENTS", "  ", 400, "bad_request"),
      (`"kg":6000`, `"kg":0`, 400, "bad_request"),
      (`"kg":6000`, `"kg":1000001`, 400, "bad_request"),
      (`"flight_minutes":60`, `"flight_minutes":1441`, 400, "bad_request"),
      ("[]", equipment_list(21), 400, "bad_request"),
    ] {
      refusal = ann.post("/flights", form.replace(usual, changed))
      expect refusal.status() == status and refusal.text_at("error") == code
    }
  })
}

test "a plane that no stand can take is refused" {
  with_server(() => {
    (tower, ann, _) = open_airstrip(equal_stands)
    form = day_form("{today}T06:00:00Z", "{today}T18:00:00Z")
    expect tower.put("/days/{today}", form.replace(`:"large"`, `:"medium"`)).status() == 200
    large = Arrival { ..landing_at("blood", "12:00"), aircraft: :large }
    expect request_arrival(ann, large).text_at("error") == "no_stand"
  })
}

test "equipment that a crew lists twice counts once" {
  with_server(() => {
    crews: List<Crew> = [
      Crew { name: "a", kg_per_hour: 6_000, equipment: ["forklift", "forklift", "forklift"] },
      Crew { name: "b", kg_per_hour: 6_000, equipment: ["forklift", "fridge"] },
    ]

    (_, ann, _) = open_airstrip(Airstrip { ..one_stand, crews })
    expect request_arrival(ann, arrival("tents", :large, 6_000, "08:00")).text_at("booking.crew")
      == "a"
  })
}

test "when five planes ask at once for the same half hour, three get stands" {
  with_server(() => {
    (_, ann, bo) = open_airstrip(equal_stands)
    wanted = Arrival { ..landing_at("tents", "12:00"), land_by: at("12:30") }
    replies = simulate(only: [], () => {
      tasks.map_index(5, i => request_arrival(if i % 2 == 0 { ann } else { bo }, wanted))
    })

    booked = replies.filter(reply => reply.status() != 409)
    expect booked.map(reply => reply.int_at("booking.stand")).sorted() == [1, 2, 3]
  })
}
