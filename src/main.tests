// Tests of the whole server, which find each route by themselves.
import server/access_test { Customer }
import server/request_search
import server/scenarios
import ./booking { Arrival }
import ./scenes { arrival, coordinator, log_in, new_agency, open_day, request_arrival, with_server }

// Creates one agency. If a test below can't make a route work, send that route a request here.
fn set_up_agency(name: Str) -> Customer {
  (tower, agency, spare) = (coordinator(), new_agency(name), log_in(name))
  _ = tower.put("/cargo/tents", `{"priority":"routine"}`)
  open_day(tower, "2027-03-01")
  _ = request_arrival(agency, Arrival {
    ..arrival("tents", "11:00"),
    callsign: name,
    land_by: none,
  })

  Customer {
    people: [agency],
    staff: [tower],
    staff_only: ["PUT /cargo/:kind", "PUT /days/:date", "/agencies/*"],
    leavers: [(spare, spare.new_request("POST", "/logout", ""))],
  }
}

test "no agency can act for another, or for the coordinator" with scenarios {
  set_time_limit(5m)

  // Every agency may see every flight.
  access_test.run(with_server, set_up_agency, [:shared("GET /flights/:id")])
}

// This fails if a generated request breaks a rule in state.stet, causes a panic or gets a 500.
test "no sequence of requests breaks a rule" (seed: request_search.Seed) with scenarios {
  request_search.run(with_server, seed, set_up_agency)
}
