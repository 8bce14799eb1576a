// These tests break each rule in `State.rules` on purpose. The routes never do, so nothing else
// would notice if a rule were weakened or removed.
import tasks
import ./flight { Displacement, Status }
import ./samples { day_with, flight_of, visit }
import ./ticks { Span }

const today = time.date(Moment.epoch())

// Returns the rule that refuses this edit by `user`, or none if it's allowed. At the start, Ann has
// four flights of tents, which are "waiting", "flying", "offered" and "gone".
fn broken_rule(user: Str, make_edit: fn(edit State), time: Duration = 0s) -> Text? {
  var before = State {}
  before.priorities.put("tents", :routine)
  before.priorities.put("blood", :critical)
  before.days.put(today, day_with(1, 1))
  before.flights.put("waiting", flight_of("ann", "tents", :booked(visit(10, 20))))
  before.flights.put("flying", flight_of("ann", "tents", :airborne(visit(20, 30))))
  before.flights.put("offered", flight_of("ann", "tents", :offered(visit(50, 60))))
  before.flights.put("gone", flight_of("ann", "tents", :departed(visit(0, 10))))

  role = if user == "coordinator" { access.coordinator_role } else { 0 }
  var after = copy before, tx = saved_state.fake_tx(user, Moment.epoch() + time, role)
  make_edit(edit after)
  saved_state.run_rules(before, after, edit tx)
  tx.broken_rule.map(rule => "{rule.text()}")
}

fn set_status(edit state: State, id: Str, status: Status) {
  state.flights.put(id, Flight { ..state.flight(id), status })
}

fn lost_to_blood(lost: Slot) -> Displacement {
  Displacement {
    at: Moment.epoch(),
    lost,
    priority: :routine,
    cause: :flight("new", :critical),
    needed: [],
  }
}

// Gives a flight's slot to a new one of Bo's, with no questions asked.
fn displace(edit state: State, id: Str, cargo: Str) {
  lost = state.flight(id).held_slot() else panic("it has a slot")
  why = lost_to_blood(lost)
  state.flights.put("new", flight_of("bo", cargo, :booked(lost)))
  state.flights.put(id, Flight { ..state.flight(id), status: :displaced, displacements: [why] })
}

test "only the coordinator sets priorities and days" {
  expect broken_rule("coordinator", state => state.priorities.put("tents", :urgent)) is none
  expect broken_rule("ann", state => state.priorities.put("tents", :urgent))
    == "only the coordinator sets priorities"
  expect broken_rule("ann", state => state.days.put(today, day_with(3, 3)))
    == "only the coordinator sets days"
}

fn flood(start: Int, end: Int) -> Outage {
  Outage { what: :stand(1), span: Span { start, end }, reason: "flood" }
}

test "only the coordinator reports outages" {
  expect broken_rule("coordinator", state => state.outages.put("flood", flood(70, 80))) is none
  expect broken_rule("ann", state => state.outages.put("flood", flood(70, 80)))
    == "only the coordinator reports or lifts outages"
}

test "neither a booking nor an offer is given a slot that meets an outage" {
  slot = each(visit(60, 70), visit(61, 71))
  status = each(Status.booked(slot), Status.offered(slot))
  broken = broken_rule("coordinator", state => {
    state.outages.put("flood", flood(70, 80))
    state.flights.put("new", flight_of("coordinator", "blood", status))
  })

  rule = "no flight is given a slot that meets an outage"
  expect broken == if slot == visit(60, 70) { none } else { some(rule) }
}

test "only its agency or the coordinator changes a flight" {
  rule = "only its agency or the coordinator changes a flight"
  expect broken_rule(
    each("ann", "coordinator"),
    state => set_status(edit state, "waiting", :diverted),
  ) is none
  expect broken_rule("bo", state => set_status(edit state, "waiting", :diverted)) == rule
  expect broken_rule("bo", state => state.flights.put("new", flight_of("ann", "tents", :diverted)))
    == rule
  expect broken_rule("ann", state => state.flights.remove("waiting")) == "flights are never removed"
}

test "a slot can't clash, end after dark, or use a stand that isn't there" {
  slot = each(visit(30, 40), visit(29, 40), visit(95, 101), visit(30, 40, stand: 2))
  broken =
    broken_rule("bo", state => state.flights.put("new", flight_of("bo", "tents", :booked(slot))))
  expect broken
    == if slot == visit(30, 40) {
      none
    } else {
      some("a slot is a whole visit, and in nobody's way")
    }
}

const airborne_rule = "an airborne flight is never displaced"
const urgency_rule = "a slot is lost only to an outage or a more urgent flight, with an explanation"

test "only a less urgent flight on the ground is displaced, and never silently" {
  id = each("waiting", "offered")
  expect broken_rule("bo", state => displace(edit state, id, "blood")) is none
  expect broken_rule("bo", state => displace(edit state, "flying", "blood")) == airborne_rule
  expect broken_rule("bo", state => displace(edit state, id, "tents")) == urgency_rule
  expect broken_rule("bo", state => set_status(edit state, id, :displaced)) == urgency_rule
}

test "a booking is safe from the moment that it's due to take off" {
  expect broken_rule("bo", state => displace(edit state, "waiting", "blood"), 30m - 1ms) is none
  expect broken_rule("bo", state => displace(edit state, "waiting", "blood"), 30m) == airborne_rule
}

test "a flight can take off until its slot is over" {
  time = each(100m - 1ms, 100m)
  expect broken_rule(
    "ann",
    state => set_status(edit state, "waiting", :airborne(visit(10, 20))),
    time,
  ) == if time < 100m { none } else { some("no flight takes off for a slot that's over") }
}

test "a flight can't take off into an outage" {
  start = each(19, 20)
  broken = broken_rule("coordinator", time: 30m, make_edit: state => {
    state.outages.put("flood", flood(start, 30))
    set_status(edit state, "waiting", :airborne(visit(10, 20)))
  })

  expect broken == if start == 20 { none } else { some("no flight takes off to be at risk") }
}

test "a take-off is taken back only by its agency or the coordinator, and before it's due" {
  (user, booking) = (each("ann", "coordinator"), Status.booked(visit(20, 30)))
  expect broken_rule(user, state => set_status(edit state, "flying", booking), 80m - 1ms) is none
  expect broken_rule(user, state => set_status(edit state, "flying", booking), 80m)
    == "a flight's stages come in order"
  expect broken_rule(user, state => set_status(edit state, "flying", :booked(visit(30, 40))))
    == airborne_rule
  expect broken_rule("bo", state => set_status(edit state, "flying", booking))
    == "only its agency or the coordinator changes a flight"
}

test "a booking can't be turned into an offer of the same slot" {
  expect broken_rule("bo", state => set_status(edit state, "waiting", :offered(visit(10, 20))))
    == urgency_rule
  expect broken_rule("ann", state => set_status(edit state, "flying", :offered(visit(20, 30))))
    == airborne_rule
}

test "an offer is withdrawn only once it has lapsed, and accepted only before" {
  time = each(230m - 1ms, 230m)
  withdrawal = broken_rule("bo", state => set_status(edit state, "offered", :displaced), time)
  acceptance =
    broken_rule("ann", state => set_status(edit state, "offered", :booked(visit(50, 60))), time)
  expect (withdrawal is none) == (time == 230m) and (acceptance is none) == (time < 230m)
}

test "an agency can renew its own offer, but not to hand the slot to a new flight" {
  renewed = Status.offered(visit(60, 70))
  expect broken_rule("ann", state => set_status(edit state, "offered", renewed)) is none
  expect broken_rule("bo", state => set_status(edit state, "offered", renewed)) == urgency_rule
  handover = broken_rule("ann", state => {
    set_status(edit state, "offered", renewed)
    state.flights.put("new", flight_of("ann", "tents", :booked(visit(50, 60))))
  })

  expect handover == urgency_rule
}

test "an explanation has to be true" {
  slip = each(0..4)
  broken = broken_rule("bo", state => {
    displace(edit state, "waiting", "blood")
    _ = state.flights.update("waiting", flight => match slip {
      0 => flight.displacements[0].lost = visit(10, 19)
      1 => flight.displacements[0].cause = :flight("flying", :critical)
      2 => flight.displacements[0].cause = :flight("new", :urgent)
      else => flight.displacements[0].priority = :important
    })
  })

  expect broken == urgency_rule
}

// Saves an outage, and has it take that flight's slot.
fn wash_out(edit state: State, id: Str, outage: Outage) {
  lost = state.flight(id).held_slot() else panic("it has a slot")
  priority = state.priority_of(state.flight(id))
  why = Displacement { ..lost_to_blood(lost), priority, cause: :outage("flood", outage) }
  state.outages.put("flood", outage)
  state.flights.put(id, Flight { ..state.flight(id), status: :displaced, displacements: [why] })
}

test "an outage takes the slots that meet it, unless their flights count as airborne" {
  rule = "only a flight that counts as airborne stays in an outage's way"
  (id, outage) = each(("waiting", flood(19, 20)), ("offered", flood(49, 51)))
  expect broken_rule("coordinator", state => wash_out(edit state, id, outage)) is none
  expect broken_rule("coordinator", state => state.outages.put("flood", outage)) == rule
  expect broken_rule("coordinator", state => state.outages.put("flood", flood(0, 30)), 30m) is none
  expect broken_rule("coordinator", state => wash_out(edit state, "flying", flood(20, 30)))
    == airborne_rule
}

test "an outage is blamed only if it's real and in the way, and moves no offer in silence" {
  slip = each(0..4)
  broken = broken_rule("coordinator", state => {
    wash_out(edit state, "offered", if slip == 0 { flood(60, 70) } else { flood(50, 60) })
    match slip {
      0 => {}
      1 => state.outages.remove("flood")
      2 => state.outages.put("flood", Outage { ..flood(50, 60), reason: "fire" })
      else => state.flights.put("offered", flight_of("ann", "tents", :offered(visit(60, 70))))
    }
  })

  expect broken == urgency_rule
}

test "an offer displaces a flight only if its own flight is being replanned" {
  is_replanned = each(true, false)
  var before = State {}
  before.priorities.put("tents", :routine)
  before.priorities.put("blood", :critical)
  before.days.put(today, day_with(1, 1))
  before.flights.put(
    "new",
    flight_of("bo", "blood", if is_replanned { :booked(visit(70, 80)) } else { :displaced }),
  )
  before.flights.put("waiting", flight_of("ann", "tents", :booked(visit(10, 20))))

  var after = copy before
  displace(edit after, "waiting", "blood")
  after.flights.put("new", before.flight("new"))
  after.outages.put("flood", flood(70, 80))
  if is_replanned { wash_out(edit after, "new", flood(70, 80)) }
  set_status(edit after, "new", :offered(visit(10, 20)))

  var tx = saved_state.fake_tx("coordinator", Moment.epoch(), access.coordinator_role)
  saved_state.run_rules(before, after, edit tx)
  expect tx.broken_rule.map(rule => "{rule.text()}")
    == if is_replanned { none } else { some(urgency_rule) }
}

test "a flight can't skip a stage, come back once it's gone, or change its cargo" {
  for (id, status) in [
    ("waiting", Status.departed(visit(10, 20))),
    ("flying", :canceled(by: "ann")),
    ("gone", :displaced),
    ("gone", :booked(visit(0, 10))),
  ] {
    expect broken_rule("ann", state => set_status(edit state, id, status))
      == "a flight's stages come in order"
  }

  boastful = Flight { ..flight_of("ann", "tents", :diverted), displaced: ["gone"] }
  expect broken_rule("ann", state => state.flights.put("waiting", boastful))
    == "a flight's request never changes"

  relabeled = flight_of("ann", "blood", :diverted)
  expect broken_rule("ann", state => state.flights.put("waiting", relabeled))
    == "a flight's request never changes"
}

test "an agency has at most 100,000 flights" {
  set_time_limit(120s)
  count = each(100_000, 100_001)
  broken = broken_rule(
    "bo",
    state => for i in 0..count {
      state.flights.put("{i}", flight_of("bo", "tents", :diverted))
    },
  )
  expect (broken is none) == (count == 100_000)
}

test "a day can't be shortened or removed under a flight" {
  rule = "a change to a day strands no flight"
  expect broken_rule("coordinator", state => state.days.put(today, day_with(1, 1, 60))) is none
  expect broken_rule("coordinator", state => state.days.put(today, day_with(1, 1, 59))) == rule
  expect broken_rule("coordinator", state => state.days.put(today, day_with(1, 1, 29))) == rule
  expect broken_rule("coordinator", state => state.days.remove(today)) == rule
}

test "a day that's over can't be removed, and nor can a kind of cargo" {
  rule = "days and kinds of cargo are never removed"
  expect broken_rule("coordinator", state => state.days.remove(today), 24h) == rule
  expect broken_rule("coordinator", state => state.priorities.remove("blood")) == rule
}

test "two dates can't have the same hours" {
  tomorrow = time.date(Moment.epoch() + 24h)
  expect broken_rule("coordinator", state => state.days.put(tomorrow, day_with(1, 1)))
    == "days don't overlap"
}

test "neither a day nor an outage is saved with hours that can't be shown" {
  (rule, span) = ("hours can be shown as they're saved", Span { start: -900_000_000, end: 0 })
  (yesterday, day) = (time.date(Moment.epoch() - 24h), Day { ..day_with(1, 1), daylight: span })
  expect broken_rule("coordinator", state => state.days.put(yesterday, day)) == rule
  expect broken_rule("coordinator", state => state.outages.put("flood", flood(70, 900_000_000)))
    == rule
}

// It's the time that matters, but memory is what can be measured exactly.
test "checking a new slot doesn't copy the explanations of the day's other flights" {
  var before = State {}
  before.days.put(today, day_with(1, 1, 288))
  for at in 0..95 {
    slot = visit(3 * at, 3 * at + 3)
    displacements = List.filled(1_000, lost_to_blood(slot))
    before.flights.put("{at}", Flight { ..flight_of("ann", "tents", :booked(slot)), displacements })
  }

  var after = copy before
  after.flights.put("new", flight_of("bo", "blood", :booked(visit(285, 288))))
  is_allowed = tasks.isolated(limits: tasks.Limits { memory: 2_000_000 }, () => {
    var tx = saved_state.fake_tx("bo", Moment.epoch(), 0)
    flight_rules.guard(before, after, edit tx)
    tx.broken_rule is none
  })

  expect is_allowed
}
