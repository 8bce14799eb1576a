// These tests break each rule in `State.rules` on purpose. The routes never do, so nothing else
// would notice if a rule were weakened or removed.
import ./flight { Displacement, Status }
import ./samples { day_with, need_for, visit }

const today = time.date(Moment.epoch())

fn flight_of(agency: Str, cargo: Str, status: Status) -> Flight {
  load = need_for(100, 0, 0).load
  Flight {
    agency,
    agency_name: agency,
    callsign: "AID 1",
    cargo,
    load,
    flying_time: 0s,
    land_from: 0,
    date: today,
    status,
  }
}

// Returns the rule that refuses this edit by `user`, or none if it's allowed. At the start, Ann has
// two flights of tents, one "waiting" and one "flying".
fn broken_rule(user: Str, make_edit: fn(edit State)) -> Text? {
  var before = State {}
  before.priorities.put("tents", :routine)
  before.priorities.put("blood", :critical)
  before.days.put(today, day_with(1, 1))
  before.flights.put("waiting", flight_of("ann", "tents", :booked(visit(10, 20))))
  before.flights.put("flying", flight_of("ann", "tents", :airborne(visit(20, 30))))

  role = if user == "coordinator" { access.coordinator_role } else { 0 }
  var after = copy before, tx = saved_state.fake_tx(user, Moment.epoch(), role)
  make_edit(edit after)
  saved_state.run_rules(before, after, edit tx)
  tx.broken_rule.map(rule => "{rule.text()}")
}

fn set_status(edit state: State, id: Str, status: Status) {
  state.flights.put(id, Flight { ..state.flight(id), status })
}

// Gives a flight's slot to a new one of Bo's, with no questions asked.
fn displace(edit state: State, id: Str, cargo: Str) {
  lost = state.flight(id).held_slot() else panic("it has a slot")
  why = Displacement {
    at: Moment.epoch(),
    lost,
    priority: :routine,
    by_flight: "new",
    by_priority: :critical,
    needed: [],
  }

  state.flights.put("new", flight_of("bo", cargo, :booked(lost)))
  state.flights.put(id, Flight { ..state.flight(id), status: :displaced, displacements: [why] })
}

test "only the coordinator sets priorities and days" {
  expect broken_rule("coordinator", state => state.priorities.put("tents", :urgent)) is none
  expect broken_rule("ann", state => state.priorities.put("tents", :urgent))
    == "only the coordinator sets priorities"
  expect broken_rule("ann", state => state.days.put(today, day_with(3, 3)))
    == "only the coordinator sets days"
}

test "only its agency or the coordinator changes a flight" {
  rule = "only its agency or the coordinator changes a flight"
  expect broken_rule(
    each("ann", "coordinator"),
    state => set_status(edit state, "waiting", :diverted),
  ) is none
  expect broken_rule("bo", state => set_status(edit state, "waiting", :diverted)) == rule
  expect broken_rule("bo", state => state.flights.put("new", flight_of("ann", "tents", :diverted)))
    == rule
  expect broken_rule("ann", state => state.flights.remove("waiting")) == "flights are never removed"
}

test "a slot can't clash, end after dark, or use a stand that isn't there" {
  slot = each(visit(30, 40), visit(29, 40), visit(95, 101), visit(30, 40, stand: 2))
  broken =
    broken_rule("bo", state => state.flights.put("new", flight_of("bo", "tents", :booked(slot))))
  expect broken
    == if slot == visit(30, 40) {
      none
    } else {
      some("a slot is a whole visit, and in nobody's way")
    }
}

test "only a less urgent flight on the ground is displaced, and never silently" {
  rule = "a booking is lost only to a more urgent one, with an explanation"
  expect broken_rule("bo", state => displace(edit state, "waiting", "blood")) is none
  expect broken_rule("bo", state => displace(edit state, "flying", "blood"))
    == "an airborne flight is never displaced"
  expect broken_rule("bo", state => displace(edit state, "waiting", "tents")) == rule
  expect broken_rule("bo", state => set_status(edit state, "waiting", :displaced)) == rule
}

test "an agency has at most 100,000 flights" {
  set_time_limit(120s)
  count = each(100_000, 100_001)
  broken = broken_rule(
    "bo",
    state => for i in 0..count {
      state.flights.put("{i}", flight_of("bo", "tents", :diverted))
    },
  )
  expect (broken is none) == (count == 100_000)
}

test "a day can't be shortened or removed under a flight" {
  rule = "a change to a day strands no flight"
  expect broken_rule("coordinator", state => state.days.put(today, day_with(1, 1, 30))) is none
  expect broken_rule("coordinator", state => state.days.put(today, day_with(1, 1, 29))) == rule
  expect broken_rule("coordinator", state => state.days.remove(today)) == rule
}
