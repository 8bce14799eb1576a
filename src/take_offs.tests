// Take-offs that are refused, and those that are taken back.
import tasks
import server/scenarios { TestClient, kill, start }
import ./booking { Arrival }
import ./flight { Report }
import ./scenes {
  arrival, blocked_on, book, crew_out, lift_outage, log_in, mixed_stands, nearby, one_stand,
  open_airstrip, report, report_outage, request_arrival, runway_out, stand_out, standing_of,
  status_of, today, wait_until, with_server,
}

with scenarios

test "a take-off is refused once the slot is over, but a landing is still believed" {
  with_server(() => {
    (tower, ann, bo) = open_airstrip(mixed_stands)
    id = book(ann, nearby("tents", :small, 500, "06:00"), "stand 3 06:00-06:15")
    booked = ann.get("/flights/{id}").body
    wait_until("06:15")
    expect report(bo, id, :airborne).status() == 403
    for sender in [ann, tower] {
      refusal = report(sender, id, :airborne)
      expect refusal.status() == 409 and refusal.text_at("error") == "slot_over"
      expect refusal.contains("cancel it and ask again")
    }

    expect ann.get("/flights/{id}").body == booked and status_of(ann, id) == "booked"
    expect report(ann, id, :landed).status() == 200
    expect report(ann, id, :airborne).text_at("error") == "wrong_status"
  })
}

test "a take-off into an outage is refused, until that's lifted" {
  form = each(
    runway_out("07:00", "12:00"),
    stand_out(1, "09:25", "12:00"),
    crew_out("red", "08:30", "08:35"),
  )

  with_server(() => {
    (tower, ann, _) = open_airstrip(one_stand)
    id = book(ann, arrival("tents", :large, 6_000, "08:00"), "stand 1 08:00-09:30")
    wait_until("07:01")
    outage = report_outage(tower, form)
    booked = ann.get("/flights/{id}")
    for client in [ann, tower] {
      refusal = report(client, id, :airborne)
      expect refusal.status() == 409 and refusal.text_at("error") == "at_risk"
      expect refusal.contains("cancel it and ask again")
        and refusal.contains("call the coordinator")
    }

    expect ann.get("/flights/{id}").body == booked.body and booked.text_at("status") == "booked"
    expect lift_outage(tower, outage) == 204 and report(ann, id, :airborne).status() == 200
  })
}

test "a flight that's at risk gets a take-off's other refusals first, and takes other reports" {
  news: Report = each(:landed, :diverted, :canceled)
  with_server(() => {
    (tower, ann, bo) = open_airstrip(one_stand)
    id = book(ann, arrival("tents", :large, 6_000, "08:00"), "stand 1 08:00-09:30")
    wait_until("09:30")
    expect report_outage(tower, runway_out("07:00", "12:00")).text_at("at_risk.0") == id
    expect report(bo, id, :airborne).status() == 403
    expect report(ann, id, :airborne).text_at("error") == "slot_over"
    expect report(ann, id, news).status() == 200
    expect report(ann, id, :airborne).text_at("error") == "wrong_status"
  })
}

// Has some tents reported airborne at 05:00, two hours before they're due to take off. Returns
// the coordinator, their agency and their id.
fn report_by_mistake() -> (TestClient, TestClient, Text) {
  (tower, ann, _) = open_airstrip(one_stand)
  id = book(ann, arrival("tents", :large, 6_000, "08:00"), "stand 1 08:00-09:30")
  expect report(ann, id, :airborne).status() == 200
  (tower, ann, id)
}

fn blood() -> Arrival { arrival("blood", :small, 500, "08:00", "08:00") }

// Expects the take-back to get a 409 and to change nothing, and returns its `error`.
fn refusal_of(client: TestClient, id: Str) -> Text {
  flights = client.get("/flights").body
  reply = report(client, id, :booked)
  expect reply.status() == 409 and client.get("/flights").body == flights
  reply.text_at("error")
}

test "a take-off that's taken back leaves the same booking, across a restart and again" {
  with_server(() => {
    (_, ann, id) = report_by_mistake()
    booking = ann.get("/flights/{id}").json_at("booking")
    reply = report(ann, id, :booked)
    expect reply.status() == 200 and reply.text_at("status") == "booked"
    expect reply.json_at("booking") == booking and reply.json_at("displacements") == "[]"

    kill()
    start([])
    expect ann.get("/flights?status=booked").text_at("items.0.id") == id
    expect ann.get("/flights?status=airborne").json_at("items") == "[]"
    expect report(ann, id, :airborne).status() == 200
    expect report(ann, id, :booked).body == reply.body
  })
}

test "a flight can be canceled once the coordinator has taken back its take-off" {
  with_server(() => {
    (tower, ann, id) = report_by_mistake()
    refused = report(ann, id, :canceled)
    expect refused.status() == 409 and refused.text_at("error") == "wrong_status"
    expect report(tower, id, :booked).status() == 200
    expect report(ann, id, :canceled).status() == 200
    expect ann.get("/days/{today}/schedule").json_at("flights") == "[]"
  })
}

test "a flight can be displaced once its take-off is taken back, which accepts no offer" {
  with_server(() => {
    (_, ann, id) = report_by_mistake()
    refused = request_arrival(ann, blood())
    expect refused.status() == 409 and refused.text_at("error") == "no_room"
    expect report(ann, id, :booked).status() == 200
    urgent = book(ann, blood(), "stand 1 08:00-08:15")

    flight = ann.get("/flights/{id}")
    expect flight.text_at("displacements.0.by_flight") == urgent
    expect flight.text_at("displacements.0.explanation").starts_with("BLOOD of ann needed")
    expect refusal_of(ann, id) == "wrong_status"
    expect standing_of(ann, id) == "offered stand 1 08:15-09:45"
  })
}

test "nobody takes back a take-off from the moment that it's due" {
  with_server(() => {
    (tower, ann, id) = report_by_mistake()
    wait_until("06:59")
    scenarios.wait(59s)
    expect report(ann, id, :booked).status() == 200
    expect report(ann, id, :airborne).status() == 200

    wait_until("07:00")
    for client in [ann, tower] { expect refusal_of(client, id) == "too_late" }
    expect status_of(ann, id) == "airborne"
  })
}

test "an agency can't take back another's take-off" {
  with_server(() => {
    (_, ann, id) = report_by_mistake()
    expect report(log_in("bo"), id, :booked).status() == 403
    expect status_of(ann, id) == "airborne"
  })
}

test "only an airborne flight has a take-off to take back, whatever the time" {
  with_server(() => {
    (_, ann, id) = report_by_mistake()
    expect report(ann, id, :booked).status() == 200
    expect refusal_of(ann, id) == "wrong_status"

    wait_until("08:00")
    expect refusal_of(ann, id) == "wrong_status"
    expect report(ann, id, :landed).status() == 200
    expect refusal_of(ann, id) == "wrong_status"
  })
}

test "when two take-backs and urgent cargo come at once, one take-back counts" {
  with_server(() => {
    (tower, ann, id) = report_by_mistake()
    replies = simulate(only: [], () => tasks.map_index(3, i => match i {
      0 => report(ann, id, :booked)
      1 => report(tower, id, :booked)
      else => request_arrival(ann, blood())
    }))

    expect replies[..2].map(reply => reply.status()).sorted() == [200, 409]
    expect "{replies[2].status()} {standing_of(ann, id)}" is "409 booked stand 1 08:00-09:30"
      | "201 offered stand 1 08:15-09:45"
  })
}

test "a take-off isn't taken back into an outage, until that's lifted" {
  form = each(
    runway_out("09:25", "10:00"),
    stand_out(1, "06:00", "08:05"),
    crew_out("red", "08:30", "08:35"),
  )

  with_server(() => {
    (tower, ann, id) = report_by_mistake()
    outage = report_outage(tower, form)
    for client in [ann, tower] { expect refusal_of(client, id) == "at_risk" }

    // This is how the coordinator has it replanned.
    expect lift_outage(tower, outage) == 204 and report(tower, id, :booked).status() == 200
    expect report_outage(tower, form).text_at("displaced.0") == id
    expect status_of(ann, id) == "offered"
  })
}

test "an outage that the slot doesn't meet stops no take-back" {
  with_server(() => {
    (tower, ann, id) = report_by_mistake()
    for form in [runway_out("08:15", "09:15"), stand_out(1, "09:30", "12:00")] {
      expect report_outage(tower, form).status() == 201
    }

    expect report(ann, id, :booked).status() == 200
  })
}

test "a flight that's at risk gets a take-back's other refusals first" {
  with_server(() => {
    (tower, ann, id) = report_by_mistake()
    expect report_outage(tower, runway_out("06:00", "12:00")).text_at("at_risk.0") == id
    wait_until("07:00")
    expect refusal_of(ann, id) == "too_late"
    expect report(ann, id, :landed).status() == 200
    expect refusal_of(ann, id) == "wrong_status"
  })
}

test "when a take-back and an outage come at once, no plane on the ground is left at risk" {
  with_server(() => {
    (tower, ann, id) = report_by_mistake()
    replies = simulate(only: [], () => tasks.map_index(2, i => match i {
      0 => report(ann, id, :booked)
      else => report_outage(tower, stand_out(1, "06:00", "12:00"))
    }))

    expect "{replies[0].status()} {standing_of(ann, id)}" is "409 airborne stand 1 08:00-09:30"
      | "200 offered stand 1 12:00-13:30"
  })
}

test "a flight on a blocked stand keeps its booking as its take-off is taken back" {
  with_server(() => {
    (_, ann, id) = report_by_mistake()
    early = book(ann, nearby("tents", :small, 500, "12:00"), "stand 1 12:00-12:15")
    expect report(ann, early, :landed).status() == 200
    expect blocked_on(ann, today) == "[1]"
    expect report(ann, id, :booked).status() == 200
    expect standing_of(ann, id) == "booked stand 1 08:00-09:30"
  })
}
