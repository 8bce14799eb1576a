// The terms in which the claims say which slot a flight gets, and whom it displaces. They're the
// same for a new booking and for a flight's turn after an outage. None of this runs.
import time { Date }
import ./airstrip { Day }
import ./outages
import ./planner { Hold }
import ./slots { Load, Need, Slot }
import ./stand_blocks
import ./state { State }
import ./ticks { micros_at }

// Every booking and offer is a whole visit that day, and is clear of blocked stands and outages.
pub spec fn is_usable(state: State, date: Date, slot: Slot, load: Load, now: Moment) -> Bool {
  day = state.days.row(date) else return false
  slot.serves(load, day)
    and not stand_blocks.is_blocked(state, date, slot.stand, slot.landing.start, now)
    and not outages.is_hit(slot, state.outages, now)
}

// The times are in microseconds, so that a new flight's are judged before they're rounded.
pub spec data SlotRequest {
  date: Date,
  cargo: Text,
  load: Load,
  land_from: Int,
  land_by: Int?,
  unloaded_by: Int?,
}

pub spec fn SlotRequest.is_in_time(self, slot: Slot) -> Bool {
  (lands, unloaded) = (micros_at(slot.landing.start), micros_at(slot.unloading.end))
  lands >= @land_from
    and not (@land_by is some(latest) and lands > latest)
    and not (@unloaded_by is some(deadline) and unloaded > deadline)
}

// The slot would do, if no other flight were in the way.
pub spec fn suits(slot: Slot, request: SlotRequest, state: State, now: Moment) -> Bool {
  request.is_in_time(slot) and is_usable(state, request.date, slot, request.load, now)
}

// An offer that has lapsed would count, so those are withdrawn before a slot is chosen.
pub spec fn is_in_the_way(state: State, id: Str, slot: Slot, date: Date) -> Bool {
  state.slot_held(id, date) is some(held) and slot.clashes(held)
}

// Rules 3 and 4.
pub spec fn may_displace(state: State, id: Str, cargo: Str, now: Moment) -> Bool {
  flight = state.flights.row(id) else return false
  theirs = state.priorities.row(flight.cargo) else return false
  ours = state.priorities.row(cargo) else return false
  not flight.counts_as_airborne(now) and theirs.rank < ours.rank
}

// The slot would do, and each flight in its way may be displaced.
pub spec fn can_have(slot: Slot, request: SlotRequest, state: State, now: Moment) -> Bool {
  suits(slot, request, state, now) and every other: Text {
    if is_in_the_way(state, other, slot, request.date) {
      may_displace(state, other, request.cargo, now)
    }
  }
}

pub spec fn has_to_be_refused(request: SlotRequest, state: State, now: Moment) -> Bool {
  every slot: Slot { not can_have(slot, request, state, now) }
}

// Rule 5: a slot that spared one of the flights in the way of `chosen` would need another to go,
// which that one couldn't have displaced.
pub spec fn spares_all_it_can(
  chosen: Slot,
  request: SlotRequest,
  state: State,
  now: Moment,
) -> Bool {
  opaque
  date = request.date
  every loser: Text {
    if is_in_the_way(state, loser, chosen, date) and state.flights.row(loser) is some(it) {
      every slot: Slot {
        if suits(slot, request, state, now) and not is_in_the_way(state, loser, slot, date) {
          any other: Text {
            is_in_the_way(state, other, slot, date)
              and not is_in_the_way(state, other, chosen, date)
              and not may_displace(state, other, it.cargo, now)
          }
        }
      }
    }
  }
}

// Rule 8: each better slot has a flight in its way that stays.
pub spec fn is_best_left(chosen: Slot, request: SlotRequest, state: State, now: Moment) -> Bool {
  opaque
  date = request.date
  day = state.days.row(date) else return false
  every slot: Slot {
    if suits(slot, request, state, now) and slot.is_better_than(chosen, day) {
      any other: Text {
        is_in_the_way(state, other, slot, date) and not is_in_the_way(state, other, chosen, date)
      }
    }
  }
}

// What the planner proves of its holds is true of the stored flights.
pub proof fn planner_spares_all_it_can(
  chosen: Slot,
  day: Day,
  need: Need,
  holds: [Hold],
  request: SlotRequest,
  state: State,
  now: Moment,
) {
  require every it: Slot { it.meets(need, day) == suits(it, request, state, now) }
  require state.has_holds(holds, request.date)
  require every hold in holds { state.is_true_hold(hold, now) }
  require every hold in holds {
    if chosen.clashes(hold.slot) { planner.has_to_go(hold, chosen, day, need, holds) }
  }

  claim spares_all_it_can(chosen, request, state, now)
}
