// Runs generated mornings through the booking code, and judges each request against a slow model.
// The model is written from the spec, tries every possible visit, and uses none of the planner.
import time
import server/members { Member }
import ./airstrip { Aircraft, Crew, Day, Stand }
import ./booking { Arrival }
import ./cargo { Priority }
import ./flight { Flight }
import ./slots { Load, Need, Slot, Window }
import ./slow_search { Busy }
import ./state { State }
import ./ticks { Span }

const closes = 24
const today = time.date(Moment.epoch())

// Each kind of cargo is named for its priority, and these are in rising order.
const kinds = ["routine", "important", "urgent", "critical"]

type Few = Int where 0 <= it <= 3

// A request. One in four, whose `flies` is 3, takes off as soon as it has a slot.
data Ask {
  aircraft: Aircraft,
  kind: Few,
  extra_tons: Few,
  needs_forklift: Bool,
  from: Few,
  leeway: Few,
  flies: Few,
}

const day = Day {
  daylight: Span { start: 0, end: closes },
  stands: [
    Stand { number: 1, largest: :large },
    Stand { number: 2, largest: :large },
    Stand { number: 3, largest: :small },
  ],
  crews: [
    Crew { name: "fast", kg_per_hour: 12_000, equipment: ["forklift"] },
    Crew { name: "slow", kg_per_hour: 6_000 },
  ],
}

fn new_state() -> State {
  var state = State {}
  for priority in Priority.all { state.priorities.put(priority.name, priority) }
  state.days.put(today, day)
  state
}

fn Ask.arrival(self) -> Arrival {
  Arrival {
    callsign: "AID 1",
    aircraft: @aircraft,
    cargo: kinds[@kind],
    kg: 1_000 * (1 + @extra_tons),
    equipment: if @needs_forklift { ["forklift"] } else { [] },
    flight_minutes: 0,
    date: today,
    land_from: Moment.epoch() + 5m * (2 * @from),
    land_by: Moment.epoch() + 5m * (2 * @from + @leeway),
  }
}

fn Ask.need(self, leeway: Int) -> Need {
  Arrival { aircraft, kg, equipment, .. } = @arrival()
  window = Window { land_from: 2 * @from, land_by: 2 * @from + leeway, unloaded_by: closes }
  Need { load: Load { aircraft, kg, equipment }, window }
}

fn slot_of(flight: Flight) -> Slot? {
  if flight.status is :booked(slot) | :airborne(slot) | :offered(slot) { slot } else { none }
}

fn busy_with(flights: [Flight]) -> Busy { Busy.of(flights.filter_map(slot_of)) }

// Sends the last of the requests. A flight's id is its place among them.
fn judge_request(edit state: State, asks: [Ask]) {
  (ask, id) = (asks[asks.size - 1], "{asks.size - 1}")
  before = state.flights.all().to_list()
  is_booked = {
    _ = booking.book(
      edit state,
      id,
      Member { id: "ann", name: "ann", role: 0 },
      ask.arrival(),
      Moment.epoch() - 1h,
    )
    true
  } catch _ {
    false
  }

  var immovable = List<Flight>(), kept = List<Flight>(), moved = List<(Text, Flight)>()
  for (other, was) in before {
    is_immovable = was.status is :airborne(_) or kinds[ask.kind..].has(was.cargo)
    is_kept = state.flight(other) == was
    expect is_kept or (is_booked and not is_immovable)
    if is_immovable { immovable.push(was) }
    if is_kept { kept.push(was) } else { moved.push((other, was)) }
  }

  need = ask.need(ask.leeway)
  expect is_booked == busy_with(immovable).has_room(day, need)
  if is_booked {
    expect state.flight(id).status is :booked(slot)
      and busy_with(kept).best_visits(day, need).has(slot)
  }

  after = busy_with(state.flights.all().values())
  for (other, was) in moved {
    expect not busy_with(kept + [was]).has_room(day, need)

    flight = state.flight(other)
    expect flight.displacements.last()?.cause is some(:flight(urgent, _)) and urgent == id
    its_ask = asks[other.to_int() else panic("an id is a number")]
    (on_time, any_time) = (its_ask.need(its_ask.leeway), its_ask.need(closes))
    if flight.status is :offered(slot) {
      others = busy_with(state.flights.all().to_list().filter(it => it.0 != other).map(it => it.1))
      its_need = if others.has_room(day, on_time) { on_time } else { any_time }
      expect others.best_visits(day, its_need).has(slot)
    } else {
      expect flight.status is :displaced and not after.has_room(day, any_time)
    }
  }
}

test "whatever is asked for, bookings, displacements and offers follow the spec" (asks: [Ask; 10]) {
  var state = new_state()
  for at, ask in asks {
    judge_request(edit state, asks[..=at])
    if ask.flies == 3
        and state.flights.get("{at}") is some(flight)
        and flight.status is :booked(slot) {
      state.flights.put("{at}", Flight { ..flight, status: :airborne(slot) })
    }
  }
}

test "a flight that displaces another takes the fast crew, and then waits for the runway" {
  routine = Ask {
    aircraft: :small,
    kind: 0,
    extra_tons: 0,
    needs_forklift: false,
    from: 0,
    leeway: 0,
    flies: 0,
  }

  asks = [routine, Ask { ..routine, aircraft: :medium, kind: 1 }, Ask { ..routine, kind: 2 }]
  var state = new_state()
  for at in 0..asks.size { judge_request(edit state, asks[..=at]) }
  slot = slot_of(state.flight("2")) else panic("it was booked")
  expect slot.unloading.end == 2 and slot.departure.end - slot.landing.start == 4
  expect slot.stand != 3 and slot.crew == "fast"
}
