// Runs generated mornings through the booking code, and judges each request against a slow model.
// The model is written from the spec, tries every possible visit, and uses none of the planner.
import time
import server/members { Member }
import ./airstrip { Aircraft, Crew, Day, Stand }
import ./booking { Arrival }
import ./cargo { Priority }
import ./flight { Flight }
import ./state { State }
import ./ticks { Span }

const closes = 24
const today = time.date(Moment.epoch())

// Each kind of cargo is named for its priority, and these are in rising order.
const kinds = ["routine", "important", "urgent", "critical"]

type Few = Int where 0 <= it <= 3

// A request. One in four, whose `flies` is 3, takes off as soon as it has a slot.
data Ask {
  aircraft: Aircraft,
  kind: Few,
  extra_tons: Few,
  needs_forklift: Bool,
  from: Few,
  leeway: Few,
  flies: Few,
}

fn new_state() -> State {
  var state = State {}
  for priority in Priority.all { state.priorities.put(priority.name, priority) }
  state.days.put(today, Day {
    daylight: Span { start: 0, end: closes },
    stands: [
      Stand { number: 1, largest: :large },
      Stand { number: 2, largest: :large },
      Stand { number: 3, largest: :small },
    ],
    crews: [
      Crew { name: "fast", kg_per_hour: 12_000, equipment: ["forklift"] },
      Crew { name: "slow", kg_per_hour: 6_000 },
    ],
  })

  state
}

fn Ask.arrival(self) -> Arrival {
  Arrival {
    callsign: "AID 1",
    aircraft: @aircraft,
    cargo: kinds[@kind],
    kg: 1_000 * (1 + @extra_tons),
    equipment: if @needs_forklift { ["forklift"] } else { [] },
    flight_minutes: 0,
    date: today,
    land_from: Moment.epoch() + 5m * (2 * @from),
    land_by: Moment.epoch() + 5m * (2 * @from + @leeway),
  }
}

// Each tick at which the runway, a stand or a crew is in use.
data Busy { cells: Set<(Text, Int)> = Set() }

fn Busy.of(flights: [Flight]) -> Busy {
  var busy = Busy {}
  for slot in flights.filter_map(flight => flight.held_slot()) {
    busy.occupy("runway", slot.landing.start, slot.landing.end)
    busy.occupy("stand {slot.stand}", slot.landing.start, slot.departure.end)
    busy.occupy(slot.crew, slot.unloading.start, slot.unloading.end)
    busy.occupy("runway", slot.departure.start, slot.departure.end)
  }

  busy
}

fn Busy.occupy(edit self, what: Str, start: Int, end: Int) {
  expect @is_free(what, start, end)
  for tick in start..end { @cells.add((what, tick)) }
}

fn Busy.is_free(self, what: Str, start: Int, end: Int) -> Bool {
  for tick in start..end {
    if tick >= closes or @cells.has((what, tick)) { return false }
  }

  true
}

// When the cargo is off, how long the plane stays, whether its stand is a large one, and whether
// its crew has the forklift. Lower is better.
type Score = (Int, Int, Bool, Bool)

fn score_of(flight: Flight) -> Score? {
  slot = try flight.held_slot()
  (
    slot.unloading.end,
    slot.departure.end - slot.landing.start,
    slot.stand != 3,
    slot.crew == "fast",
  )
}

// Returns the score of the best free visit, if there's any.
fn Busy.best_score(self, ask: Ask, leeway: Int) -> Score? {
  on_runway = match ask.aircraft {
    :small => 1
    :medium => 2
    :large => 3
  }

  stands = ["stand 1", "stand 2", "stand 3"].filter(it => it != "stand 3" or ask.aircraft is :small)
  var scores = List<Score>()
  for (crew, work) in [("fast", 1 + ask.extra_tons), ("slow", 2 * (1 + ask.extra_tons))] {
    if ask.needs_forklift and crew == "slow" { continue }
    for lands in 2 * ask.from..=2 * ask.from + leeway {
      if not @is_free("runway", lands, lands + on_runway) { continue }
      for unloads in lands + on_runway..closes {
        if not @is_free(crew, unloads, unloads + work) { continue }
        for leaves in unloads + work..closes {
          gone = leaves + on_runway
          if not @is_free("runway", leaves, gone) { continue }
          for stand in stands.filter(it => @is_free(it, lands, gone)) {
            scores.push((unloads + work, gone - lands, stand != "stand 3", crew == "fast"))
          }
        }
      }
    }
  }

  scores.min()
}

fn Busy.has_room(self, ask: Ask, leeway: Int) -> Bool { @best_score(ask, leeway) is not none }

// Sends the last of the requests. A flight's id is its place among them.
fn judge_request(edit state: State, asks: [Ask]) {
  (ask, id) = (asks[asks.size - 1], "{asks.size - 1}")
  before = state.flights.all().to_list()
  is_booked = {
    _ = booking.book(
      edit state,
      id,
      Member { id: "ann", name: "ann", role: 0 },
      ask.arrival(),
      Moment.epoch() - 1h,
    )
    true
  } catch _ {
    false
  }

  var immovable = List<Flight>(), kept = List<Flight>(), moved = List<(Text, Flight)>()
  for (other, was) in before {
    is_immovable = was.status is :airborne(_) or kinds[ask.kind..].has(was.cargo)
    is_kept = state.flight(other) == was
    expect is_kept or (is_booked and not is_immovable)
    if is_immovable { immovable.push(was) }
    if is_kept { kept.push(was) } else { moved.push((other, was)) }
  }

  expect is_booked == Busy.of(immovable).has_room(ask, ask.leeway)
  if is_booked {
    expect score_of(state.flight(id)) == Busy.of(kept).best_score(ask, ask.leeway)
  }

  after = Busy.of(state.flights.all().values())
  for (other, was) in moved {
    expect not Busy.of(kept + [was]).has_room(ask, ask.leeway)

    flight = state.flight(other)
    expect flight.displacements.last()?.by_flight == id
    its_ask = asks[other.to_int() else panic("an id is a number")]
    expect flight.status is :offered(_)
      or (flight.status is :displaced and not after.has_room(its_ask, closes))
    others = state.flights.all().to_list().filter(it => it.0 != other).map(it => it.1)
    expect score_of(flight) == Busy.of(others).best_score(its_ask, closes)
  }
}

test "whatever is asked for, bookings, displacements and offers follow the spec" (asks: [Ask; 10]) {
  var state = new_state()
  for at, ask in asks {
    judge_request(edit state, asks[..=at])
    if ask.flies == 3
        and state.flights.get("{at}") is some(flight)
        and flight.status is :booked(slot) {
      state.flights.put("{at}", Flight { ..flight, status: :airborne(slot) })
    }
  }
}

test "a flight that displaces another takes the fast crew, and then waits for the runway" {
  routine = Ask {
    aircraft: :small,
    kind: 0,
    extra_tons: 0,
    needs_forklift: false,
    from: 0,
    leeway: 0,
    flies: 0,
  }

  asks = [routine, Ask { ..routine, aircraft: :medium, kind: 1 }, Ask { ..routine, kind: 2 }]
  var state = new_state()
  for at in 0..asks.size { judge_request(edit state, asks[..=at]) }
  expect score_of(state.flight("2")) == (2, 4, true, true)
}
