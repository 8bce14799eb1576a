// Rules that look past the rows that a change edits. `State.rules` has them proved for every
// route, and they never run.
import time { Date }
import ./calendar
import ./flight { Flight }
import ./offers
import ./outages
import ./slot_requests { is_usable }
import ./slots { Load, Slot, is_on_ground, share_something_at }
import ./stand_blocks
import ./state { State }
import ./ticks { Tick }

// flight_rules.stet makes sure that a flight which is displaced gains an explanation.
pub spec fn displaced_get_offers(before: State, after: State, now: Moment) -> Bool {
  every id: Text {
    if before.flights.row(id) is some(was) and after.flights.row(id) is some(flight) {
      flight.displacements == was.displacements or offers.has_offer_if_room(flight, after, now)
    }
  }
}

// Rule 6, for late offers. It goes by the slots that are free once the whole change is made.
pub spec fn offers_are_on_time(before: State, after: State, now: Moment) -> Bool {
  every id: Text {
    before.flights.row(id) == after.flights.row(id) or offers.is_on_time_if_room(id, after, now)
  }
}

// That covers a new booking, a new offer and an acceptance. It goes by the blocks after the change,
// since a new outage can move the guess at where an extra plane parked. A flight whose take-off is
// taken back is given nothing, since it has held that slot all along.
pub spec fn avoids_blocked_stands(before: State, after: State, now: Moment) -> Bool {
  every id: Text {
    if after.flights.row(id) is some(flight) and flight.status is :booked(slot) | :offered(slot) {
      is_taken_back = flight.status is :booked(_)
        and before.flights.row(id) == Flight { ..flight, status: :airborne(slot) }
      before.flights.row(id) == flight
        or is_taken_back
        or not stand_blocks.is_blocked(after, flight.date, slot.stand, slot.landing.start, now)
    }
  }
}

// Rule 12, for the whole schedule.
pub spec fn only_airborne_are_at_risk(state: State, now: Moment) -> Bool {
  every id: Text {
    if state.flights.row(id) is some(flight) and flight.held_slot() is some(slot) {
      flight.counts_as_airborne(now) or not outages.is_hit(slot, state.outages, now)
    }
  }
}

pub proof fn new_state_risks_nobody(now: Moment) { claim only_airborne_are_at_risk(State {}, now) }

pub proof fn time_risks_nobody(state: State, now: Moment, later: Moment) {
  require only_airborne_are_at_risk(state, now) and now <= later
  claim only_airborne_are_at_risk(state, later)
}

spec fn is_over(slot: Slot, now: Moment) -> Bool {
  ticks.moment_of(max(max(slot.landing.end, slot.unloading.end), slot.departure.end)) <= now
}

// Rules 1 and 2, for the whole schedule and not just the flights that a change edits. A visit
// that's over is left out, since its day may have been changed.
spec fn all_are_well_placed(state: State, now: Moment) -> Bool {
  every id: Text {
    if state.flights.row(id) is some(flight) and flight.held_slot() is some(slot) {
      is_over(slot, now) or state.has_place_for(id, flight)
    }
  }
}

spec fn days_are_apart(state: State) -> Bool {
  every date: Date { state.is_apart(date) }
}

pub spec fn is_safe(state: State, now: Moment) -> Bool {
  all_are_well_placed(state, now) and days_are_apart(state)
}

pub proof fn new_state_is_safe(now: Moment) { claim is_safe(State {}, now) }

pub proof fn stays_safe_as_time_passes(state: State, now: Moment, later: Moment) {
  require is_safe(state, now) and now <= later
  claim is_safe(state, later)
}

// Whatever dates they're booked for, no two flights have the runway, a stand or a crew at once.
pub proof fn flights_share_nothing(state: State, now: Moment, tick: Tick, a: Text, b: Text) {
  require is_safe(state, now) and now < ticks.moment_of(tick) and a != b
  claim if state.flights.row(a)?.held_slot() is some(one)
      and state.flights.row(b)?.held_slot() is some(other) {
    not share_something_at(tick, one, other)
  }
}

pub proof fn at_most_three_on_ground(state: State, now: Moment, tick: Tick, ids: [Text; 4]) {
  require is_safe(state, now) and now < ticks.moment_of(tick)
  require every j in 0..4 {
    every i in 0..j { ids[i] != ids[j] }
  }

  claim not every i in 0..4 {
    state.flights.row(ids[i])?.held_slot() is some(slot) and is_on_ground(slot, tick)
  }

  flights_share_nothing(state, now, tick, ids[0], ids[1])
  flights_share_nothing(state, now, tick, ids[0], ids[2])
  flights_share_nothing(state, now, tick, ids[0], ids[3])
  flights_share_nothing(state, now, tick, ids[1], ids[2])
  flights_share_nothing(state, now, tick, ids[1], ids[3])
  flights_share_nothing(state, now, tick, ids[2], ids[3])
}

// The slot is today's, and could be given to a plane that landed at this moment.
spec fn is_free_now(state: State, date: Date, slot: Slot, now: Moment) -> Bool {
  slot.landing.start == ticks.at_or_before(now)
    and now < ticks.moment_of(slot.landing.start + 1)
    and calendar.closes_next(state.days, date, slot.landing.start)
    and state.is_clear(slot, date)
    and any load: Load { is_usable(state, date, slot, load, now) }
}

spec fn has_landed(state: State, id: Str) -> Bool {
  state.flights.row(id)?.status is some(:landed(_))
}

// Rule 11, for a plane's own stand, whether it's early, on time or overdue.
pub proof fn landed_plane_keeps_its_stand(state: State, date: Date, free: Slot, now: Moment) {
  require is_safe(state, now) and is_free_now(state, date, free, now)
  claim every id: Text { not stand_blocks.has_landed_for(free.stand, state, id) }

  // An early or overdue plane blocks the stand. One that's on time holds it, on today's schedule.
  spec tick = free.landing.start
  prove every id: Text {
    if state.flights.row(id) is some(flight)
        and flight.status is :landed(slot)
        and is_on_ground(slot, tick) {
      not is_over(slot, now) and flight.date == date
    }
  }
}

// Whichever stands they were booked for, two planes leave at most one free, and three leave none.
pub proof fn each_landed_plane_keeps_a_stand(
  state: State,
  date: Date,
  free: Slot,
  other: Slot,
  now: Moment,
  ids: [Text; 3],
) {
  require is_safe(state, now)
    and is_free_now(state, date, free, now)
    and is_free_now(state, date, other, now)
  require has_landed(state, ids[0]) and has_landed(state, ids[1]) and ids[0] != ids[1]
  claim other.stand == free.stand
  claim if has_landed(state, ids[2]) { ids[2] == ids[0] or ids[2] == ids[1] }

  landed_plane_keeps_its_stand(state, date, free, now)
  landed_plane_keeps_its_stand(state, date, other, now)
}

// On the next day to close, a trapped plane's stand isn't given to another before it has had the
// time to take off, after any outage that its departure meets.
pub proof fn trapped_plane_can_leave_first(
  state: State,
  date: Date,
  given: Slot,
  load: Load,
  now: Moment,
  id: Text,
  outage_id: Text,
) {
  require calendar.closes_next(state.days, date, ticks.at_or_before(now))
  require is_usable(state, date, given, load, now)
  claim if state.flights.row(id) is some(flight)
      and flight.status is :landed(slot)
      and slot.stand == given.stand
      and state.outages.row(outage_id) is some(outage)
      and outage.what is :runway
      and ticks.at_or_before(now) < outage.span.end
      and slot.departure.overlaps(outage.span) {
    outage.span.end + flight.load.aircraft.runway_ticks <= given.landing.start
  }
}
