// Turns an agency's request into a booking.
import error
import json { Json }
import time { Date }
import server/members { Member }
import ./airstrip { Aircraft, Day, Equipment, Kilograms }
import ./cargo { Name }
import ./displacing
import ./flight { Flight }
import ./offers
import ./overstays
import ./planner
import ./slots { Load, Need, Slot, Window }
import ./state { State }
import ./ticks

pub type Callsign = Text where it.size <= 64 and not it.is_blank(), "must be 1 to 64 bytes"
pub type FlightMinutes = Int where 0 <= it <= 1_440

// A time that's left out is limited only by daylight.
pub data Arrival is Json {
  callsign: Callsign,
  aircraft: Aircraft,
  cargo: Name,
  kg: Kilograms,
  equipment: Equipment = [],
  flight_minutes: FlightMinutes,
  date: Date,
  land_from: Moment? = none,
  land_by: Moment? = none,
  unloaded_by: Moment? = none,
}

fn Arrival.flying_time(self) -> Duration { 1m * @flight_minutes }

fn Arrival.need(self, day: Day, now: Moment) -> Need {
  soonest = now + @flying_time()
  window = Window {
    land_from: ticks.at_or_after(max(@land_from else soonest, soonest)),
    land_by: @land_by.map(ticks.at_or_before) else day.daylight.end,
    unloaded_by: @unloaded_by.map(ticks.at_or_before) else day.daylight.end,
  }

  Need { load: Load { aircraft: @aircraft, kg: @kg, equipment: @equipment }, window }
}

// An offer that has lapsed is in nobody's way.
spec fn is_in_the_way(state: State, id: Str, slot: Slot, date: Date, now: Moment) -> Bool {
  flight = state.flights.row(id)?.as_of(now) else return false
  flight.date == date and flight.held_slot() is some(held) and slot.clashes(held)
}

spec fn may_displace(state: State, id: Str, arrival: Arrival, now: Moment) -> Bool {
  flight = state.flights.row(id) else return false
  theirs = state.priorities.row(flight.cargo) else return false
  ours = state.priorities.row(arrival.cargo) else return false
  not flight.has_taken_off(now) and theirs.rank < ours.rank
}

// Saves the new flight under `id`, and returns it.
pub fn book(edit state: State, id: Str, agency: Member, arrival: Arrival, now: Moment) -> Flight {
  claim if succeeds {
    (old state).flights.row(id) is none
      and state.flights.row(id) == result
      and result.status is :booked(_)
      and result.agency == agency.id
  }

  // Only less urgent flights on the ground are in its way. They're told why, and no others are
  // moved.
  claim if succeeds and result.status is :booked(chosen) {
    every other: Text {
      if is_in_the_way(old state, other, chosen, arrival.date, now) {
        may_displace(old state, other, arrival, now)
          and displacing.gave_way(other, id, old state, state)
      } else {
        other == id or state.flights.row(other) == (old state).flights.row(other)?.as_of(now)
      }
    }
  }

  claim if succeeds {
    every other: Text {
      state.flights.row(other) == (old state).flights.row(other) or state.is_well_placed(other)
    }
  }

  priority = state.priorities.get(arrival.cargo)
    else fail error.bad_request("the coordinator hasn't ranked that cargo", code: "unknown_cargo")
  planned = state.days.get(arrival.date)
    else fail error.conflict("the airstrip isn't open that day", code: "closed")
  day = overstays.usable_part(state, arrival.date, planned, now)
  need = arrival.need(day, now)
  offers.withdraw_lapsed(edit state, now)
  holds = state.holds_on(arrival.date, now)
  slot = planner.choose_slot(day, need, priority, holds) else fail refusal(day, need)
  in_the_way = holds.filter(hold => slot.clashes(hold.slot))
  flight = Flight {
    agency: agency.id,
    agency_name: agency.name,
    callsign: arrival.callsign,
    cargo: arrival.cargo,
    load: need.load,
    flying_time: arrival.flying_time(),
    land_from: need.window.land_from,
    date: arrival.date,
    status: :booked(slot),
    displaced: in_the_way.map(hold => hold.flight),
    date_asked: arrival.date,
  }

  state.flights.insert(id, flight)
  displacing.make_way(edit state, id, slot, in_the_way, now)
  flight
}

// Says why a request found no slot, so that the agency knows what to change.
fn refusal(day: Day, need: Need) -> error.Error {
  if not day.stands.any(stand => need.load.fits_on(stand)) {
    error.conflict("no stand for that aircraft is usable that day", code: "no_stand")
  } else if not day.crews.any(crew => need.load.can_use(crew)) {
    error.conflict("no crew can unload that cargo that day", code: "no_crew")
  } else if planner.best_free_slot(day, need, []) is none {
    error.conflict(
      "the flight can't arrive, unload and leave in daylight within those times",
      code: "no_time",
    )
  } else {
    error.conflict("those times are taken by flights that this one can't displace", code: "no_room")
  }
}
