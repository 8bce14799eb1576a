import time
import server/scenarios
import ./booking { Arrival }
import ./scenes {
  at, book, crew_out, lift_outage, mixed_stands, nearby, open_airstrip, open_day, report_outage,
  request_arrival, runway_out, stand_out, standing_of, today, wait_until, with_server,
}

with scenarios

test "outages are rounded outward, and listed newest first until they end or are lifted" {
  with_server(() => {
    (tower, ann, _) = open_airstrip(mixed_stands)
    stand = report_outage(tower, stand_out(2, "07:02", "11:58"))
    crew = report_outage(tower, crew_out("red", "04:00", "08:00"))
    runway = report_outage(tower, runway_out("07:00", "09:00"))
    expect stand.status() == 201 and stand.text_at("reason") == "under water"
    expect stand.text_at("from") == "{today}T07:00:00Z"
    expect stand.text_at("until") == "{today}T12:00:00Z"

    first = ann.get("/outages?limit=2")
    expect first.text_at("items.0.what") == "runway" and first.text_at("items.1.crew") == "red"
    last = ann.get("/outages?limit=2&from={first.text_at("next")}")
    expect last.int_at("items.0.stand") == 2 and last.json_at("next") == "null"

    expect lift_outage(tower, runway) == 204 and lift_outage(tower, runway) == 404
    wait_until("07:59")
    expect ann.get("/outages").text_at("items.0.id") == crew.text_at("id")
    wait_until("08:00")
    expect ann.get("/outages").json_at("items") == last.json_at("items")
    expect lift_outage(tower, crew) == 204
  })
}

test "a report that's refused changes nothing" {
  with_server(() => {
    (tower, ann, _) = open_airstrip(mixed_stands)
    id = book(ann, nearby("tents", :medium, 6_000, "08:00"), "stand 2 08:00-09:20")
    all_day = runway_out("06:00", "18:00")
    expect report_outage(ann, all_day).status() == 403
    for (form, code) in [
      (runway_out("09:02", "09:02"), "bad_hours"),
      (runway_out("03:00", "04:00"), "bad_hours"),
      (OutageForm { ..all_day, until: at("06:01") + 24h * 7 }, "bad_hours"),
      (crew_out("green", "06:00", "18:00"), "unknown_crew"),
      (
        OutageForm { ..crew_out("red", "18:00", "19:00"), until: at("06:00") + 24h },
        "unknown_crew",
      ),
      (OutageForm { ..all_day, what: :stand }, "bad_request"),
      (OutageForm { ..all_day, what: :crew }, "bad_request"),
      (OutageForm { ..all_day, stand: 2 }, "bad_request"),
      (OutageForm { ..all_day, what: :stand, stand: 2, crew: "red" }, "bad_request"),
    ] {
      refusal = report_outage(tower, form)
      expect refusal.status() == 400 and refusal.text_at("error") == code
    }

    for reason in ["", "x".repeat(201)] {
      expect tower.post("/outages", json.encode(all_day).replace("under water", reason)).status()
        == 400
    }

    expect ann.get("/outages").json_at("items") == "[]"
    expect standing_of(ann, id) == "booked stand 2 08:00-09:20"

    expect lift_outage(ann, report_outage(tower, runway_out("12:00", "13:00"))) == 403
    expect ann.get("/outages").int_at("items.size") == 1
  })
}

test "an outage's hours are judged as they're sent, and may be at the end of the calendar" {
  with_server(() => {
    (tower, _, _) = open_airstrip(mixed_stands)
    wait_until("05:02")
    expect report_outage(tower, runway_out("04:00", "05:01")).text_at("error") == "bad_hours"
    for until in [at("06:01") + 24h * 7, time.parse("9999-12-31T23:55:00Z") else panic("a time")] {
      week = OutageForm { what: :runway, from: until - 24h * 7, until, reason: "x".repeat(200) }
      expect report_outage(tower, week).status() == 201
    }
  })
}

test "an outage can't be rounded into the year 10000" {
  with_server(() => {
    (tower, _, _) = open_airstrip(mixed_stands)
    from = time.parse("9999-12-31T23:00:00Z") else panic("a time")
    refusal =
      report_outage(tower, OutageForm { what: :runway, from, until: from + 58m, reason: "mud" })
    expect refusal.status() == 400 and refusal.text_at("error") == "bad_hours"
  })
}

test "a plane may be parked while the runway is out, but nothing lands or leaves" {
  with_server(() => {
    (tower, ann, _) = open_airstrip(mixed_stands)
    id = book(ann, nearby("tents", :medium, 6_000, "08:00"), "stand 2 08:00-09:20")
    expect report_outage(tower, runway_out("08:10", "09:10")).json_at("displaced") == "[]"
    expect standing_of(ann, id) == "booked stand 2 08:00-09:20"

    refusal = request_arrival(ann, nearby("blood", :small, 500, "08:10", "09:00"))
    expect refusal.status() == 409 and refusal.text_at("error") == "no_room"
    waiting = book(ann, nearby("tents", :small, 3_000, "07:45"), "stand 3 07:45-09:25")
    flight = ann.get("/flights/{waiting}")
    expect flight.text_at("booking.crew") == "red"
    expect flight.text_at("booking.unloading.start") == "{today}T07:50:00Z"
    expect flight.text_at("booking.unloading.end") == "{today}T08:20:00Z"
  })
}

test "an outage keeps requests out of a day that's opened later, until it's lifted" {
  form = each(
    runway_out("06:00", "18:00"),
    stand_out(1, "06:00", "18:00"),
    crew_out("red", "06:00", "18:00"),
  )
  with_server(() => {
    (tower, ann, _) = open_airstrip(mixed_stands)
    until = at("18:00") + 48h
    outage = report_outage(tower, OutageForm { ..form, until })
    open_day(tower, "{time.date(until)}", mixed_stands)
    blood = Arrival {
      ..nearby("blood", :large, 500, "08:00"),
      equipment: ["forklift"],
      date: time.date(until),
    }

    expect request_arrival(ann, blood).text_at("error") == "no_room"
    expect lift_outage(tower, outage) == 204
    expect request_arrival(ann, blood).status() == 201
  })
}

test "an offer keeps clear of outages that overlap" {
  with_server(() => {
    (tower, ann, _) = open_airstrip(mixed_stands)
    id = book(ann, nearby("tents", :large, 3_000, "08:00"), "stand 1 08:00-09:00")
    for (from, until) in [("09:00", "11:00"), ("10:00", "12:00")] {
      expect report_outage(tower, stand_out(1, from, until)).status() == 201
    }

    _ = book(ann, nearby("blood", :large, 3_000, "08:00", "11:00"), "stand 1 08:00-09:00")
    expect standing_of(ann, id) == "offered stand 1 12:00-13:00"
  })
}
