// The owner's cases of planes that run early or late, on an airstrip with a stand of each size.
import json
import time
import server/scenarios { Reply, TestClient }
import ./airstrip { Aircraft, Crew, Stand }
import ./booking { Arrival }
import ./flight { Report }
import ./scenes { coordinator, new_agency, report, request_arrival, status_of, with_server }

with scenarios

const today = "2035-03-01"
const tomorrow = "2035-03-02"

fn at(clock: Str) -> Moment {
  time.parse("{today}T{clock}:00Z") else panic("that's a time")
}

fn wait_until(clock: Str) {
  scenarios.wait((at(clock) - Clock.now()).round_up(1ms), jumps: 1)
}

// Opens today and tomorrow from 06:00 to 18:00, and returns an agency at 05:55.
fn open_airstrip() -> TestClient {
  wait_until("05:55")
  tower = coordinator()
  stands = Aircraft.all.map(size => Stand { number: size.rank + 1, largest: size })
  crews = ["red", "green", "blue"].map(name => Crew { name, kg_per_hour: 6_000 })
  for date in [today, tomorrow] {
    hours = json.object().put("opens", "{date}T06:00:00Z").put("closes", "{date}T18:00:00Z")
    form = hours.put("stands", stands).put("crews", crews).finish()
    expect tower.put("/days/{date}", form).status() == 200
  }

  expect tower.put("/cargo/tents", `{"priority":"routine"}`).status() == 200
  expect tower.put("/cargo/blood", `{"priority":"critical"}`).status() == 200
  new_agency("ann")
}

fn tents(aircraft: Aircraft, kg: Int, from: Str) -> Arrival {
  Arrival {
    callsign: "AID 1",
    aircraft,
    cargo: "tents",
    kg,
    flight_minutes: 0,
    date: time.date(at(from)),
    land_from: at(from),
  }
}

// Expects the flight to be given that stand for those times, and returns its id.
fn book(agency: TestClient, wanted: Arrival, stand: Int, from: Str, until: Str) -> Text {
  flight = request_arrival(agency, wanted)
  expect flight.int_at("booking.stand") == stand
  expect flight.text_at("booking.parking.start") == "{today}T{from}:00Z"
  expect flight.text_at("booking.parking.end") == "{today}T{until}:00Z"
  flight.text_at("id")
}

fn book_first_flight(agency: TestClient) -> Text {
  book(agency, tents(:small, 500, "06:00"), 1, "06:00", "06:15")
}

fn blocked_on(client: TestClient, date: Str) -> Text {
  client.get("/days/{date}/schedule").json_at("blocked_stands")
}

test "a take-off is refused once the slot is over, but a landing is still believed" {
  with_server(() => {
    ann = open_airstrip()
    id = book_first_flight(ann)
    booked = ann.get("/flights/{id}").body
    wait_until("06:15")
    expect report(new_agency("bo"), id, :airborne).status() == 403
    for sender in [ann, coordinator()] {
      refusal = report(sender, id, :airborne)
      expect refusal.status() == 409 and refusal.text_at("error") == "slot_over"
      expect refusal.contains("cancel it and ask again")
    }

    expect ann.get("/flights/{id}").body == booked and status_of(ann, id) == "booked"
    expect report(ann, id, :landed).status() == 200
    expect report(ann, id, :airborne).text_at("error") == "wrong_status"
  })
}

test "a flight that's left airborne blocks its stand only until its day closes" {
  with_server(() => {
    ann = open_airstrip()
    id = book_first_flight(ann)
    wait_until("06:14")
    expect report(ann, id, :airborne).status() == 200
    for clock in ["06:15", "17:59"] {
      wait_until(clock)
      expect blocked_on(ann, today) == "[1]"
    }

    wait_until("18:00")
    expect blocked_on(ann, tomorrow) == "[]" and status_of(ann, id) == "airborne"
    news: Report = each(:landed, :diverted)
    expect report(ann, id, news).status() == 200
    expect blocked_on(ann, tomorrow) == if news is :landed { "[1]" } else { "[]" }
  })
}
