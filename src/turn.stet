// One flight's turn, as a day is replanned. It may displace others as a new booking would.
import time { Date }
import ./calendar
import ./displacing
import ./flight { Cause, Flight }
import ./offers { request_of }
import ./planner { Hold }
import ./schedules { Schedule, Schedules }
import ./slot_requests {
  can_have, has_to_be_refused, is_best_left, is_in_the_way, may_displace, spares_all_it_can, suits,
}
import ./slots { Need, Slot, Window }
import ./stand_blocks
import ./state { State }

// Its request is the same, and it has either no slot or an offer, which others may have made way
// for.
pub spec fn is_replanned(was: Flight, flight: Flight) -> Bool {
  Flight { status, date, offers_made, displaced, displacements, .. } = flight
  flight == Flight { ..was, status, date, offers_made, displaced, displacements }
    and displaced.first_items(was.displaced.size) == was.displaced
    and (status is :offered(_) or (status is :displaced and displaced == was.displaced))
}

// Any offer that the flight has is one that it can use, and is in nobody's way.
pub spec fn is_sound(id: Str, state: State, now: Moment) -> Bool {
  flight = state.flights.row(id) else return false
  flight.status is :displaced
    or (flight.status is :offered(_)
      and state.is_well_placed(id)
      and offers.has_offer_if_room(flight, state, now))
}

// The flight had no slot to lose, and all that can have changed is that it has an offer.
pub spec fn only_gained(id: Str, before: State, after: State) -> Bool {
  was = before.flights.row(id) else return false
  flight = after.flights.row(id) else return false
  was.status is :displaced
    and is_replanned(was, flight)
    and flight.displacements == was.displacements
}

pub spec fn is_among(id: Str, holds: [Hold]) -> Bool {
  any hold in holds { hold.flight == id }
}

pub spec fn rank_of(id: Str, state: State) -> Int? {
  state.priorities.row((try state.flights.row(id)).cargo)?.rank
}

pub spec fn are_waiting(holds: [Hold], state: State) -> Bool {
  every hold in holds {
    state.flights.row(hold.flight)?.status == :displaced
      and rank_of(hold.flight, state) == hold.priority.rank
  }
}

// The flight may have gained an offer, and nobody else has changed but those who made way for that.
pub spec fn took_turn(id: Str, moved: [Hold], before: State, after: State, now: Moment) -> Bool {
  flight = after.flights.row(id) else return false
  gave_way = every hold in moved {
    displacing.gave_way(hold.flight, id, before, after)
      and before.is_true_hold(hold, now)
      and may_displace(before, hold.flight, flight.cargo, now)
      and flight.status is :offered(slot)
      and slot.clashes(hold.slot)
  }

  only_gained(id, before, after) and are_waiting(moved, after) and gave_way and every other: Text {
    other == id or is_among(other, moved) or after.flights.row(other) == before.flights.row(other)
  }
}

// If the flight's offer is late, each slot that wouldn't be has a flight in its way that it can't
// displace. No later turn is more urgent, so this still holds when the replanning ends.
pub spec fn is_on_time_if_allowed(id: Str, state: State, now: Moment) -> Bool {
  opaque
  flight = state.flights.row(id) else return true
  asked = flight.date_asked else return true
  not offers.has_late_offer(flight, asked) or every slot: Slot {
    if suits(slot, request_of(flight, asked, state, now), state, now) {
      any other: Text {
        other != id
          and is_in_the_way(state, other, slot, asked)
          and not may_displace(state, other, flight.cargo, now)
      }
    }
  }
}

// Makes the flight an offer if it can, and returns the holds that were in that offer's way.
pub fn take_turn(edit state: State, edit schedules: Schedules, id: Str, now: Moment) -> List<Hold> {
  proved require schedules.are_current(state, now)
  claim schedules.are_current(state, now)
  claim took_turn(id, result, old state, state, now) and is_sound(id, state, now)
  claim is_on_time_if_allowed(id, state, now)

  // It gets what a new booking would, and displaces nobody if that would be refused.
  spec before = old state
  claim if before.flights.row(id) is some(was) and was.date_asked is some(asked) {
    request = request_of(was, asked, before, now)
    if has_to_be_refused(request, before, now) {
      result.is_empty()
    } else {
      state.slot_held(id, asked) is some(chosen)
        and can_have(chosen, request, before, now)
        and spares_all_it_can(chosen, request, before, now)
        and is_best_left(chosen, request, before, now)
    }
  }

  flight = state.flight(id)
  date = calendar.date_asked(state.days, flight)
  schedule = schedules.on(date, state, now)
  slot = slot_for_request(state, flight, date, schedule, now) else {
    offers.make_offer(edit state, edit schedules, id, now)
    return []
  }

  offer_by_displacing(edit state, edit schedules, id, date, slot, now)
}

// Returns the slot that the flight's request would get now, if it had to leave time to answer.
fn slot_for_request(
  state: State,
  flight: Flight,
  date: Date,
  schedule: Schedule,
  now: Moment,
) -> Slot? {
  proved require schedule.is_current(state, date, now)
  spec request = request_of(flight, date, state, now)
  claim if result is some(chosen) {
    can_have(chosen, request, state, now)
  } else {
    has_to_be_refused(request, state, now)
  }

  claim if result is some(chosen) { spares_all_it_can(chosen, request, state, now) }
  claim if result is some(chosen) { is_best_left(chosen, request, state, now) }

  Schedule { day, holds, .. } = schedule
  need = offers.need_as_asked(flight, schedule, state, now)

  // The planner is told just what was asked for, and just who is in the way.
  prove every it: Slot { it.meets(need, day) == suits(it, request, state, now) }
  prove every hold in holds {
    every it: Slot {
      it.clashes(hold.slot) == is_in_the_way(state, hold.flight, it, date)
    }
  }

  chosen = try planner.choose_slot(day, need, state.priority_of(flight), holds)
  proof slot_requests.planner_spares_all_it_can(chosen, day, need, holds, request, state, now)
  chosen
}

// Offers the flight that slot, and returns the holds that it took to free it.
fn offer_by_displacing(
  edit state: State,
  edit schedules: Schedules,
  id: Str,
  date: Date,
  slot: Slot,
  now: Moment,
) -> List<Hold> {
  proved require state.flights.row(id) is some(it)
    and can_have(slot, request_of(it, date, state, now), state, now)
  proved require schedules.are_current(state, now)
  claim schedules.are_current(state, now)
  claim took_turn(id, result, old state, state, now) and is_sound(id, state, now)
  claim state.slot_held(id, date) == slot
  claim stand_blocks.have_same_blocks(old state, state, now)
  claim every other: Text {
    every day: Date {
      day == date or state.slot_held(other, day) == (old state).slot_held(other, day)
    }
  }

  flight = state.flight(id)
  if flight.status is not :displaced { panic("only a flight with no slot is offered one") }
  in_the_way = schedules.on(date, state, now).holds.filter(hold => slot.clashes(hold.slot))
  cause = Cause.flight(id, state.priority_of(flight))
  displacing.take_slots(edit state, in_the_way, cause, now, lost => slot.needs_from(lost))

  made_way = in_the_way.map(hold => hold.flight).filter(other => not flight.displaced.has(other))
  displaced = flight.displaced + made_way
  state.flights.put(id, Flight { ..flight.with_offer(date, slot), displaced })
  proof stand_blocks.blocks_follow_flights_under_way(old state, state, now)
  schedules.add_offer(id, proof_only(old state), state, now)
  in_the_way
}
