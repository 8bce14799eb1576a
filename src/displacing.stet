// What happens to the flights that are in the way of an urgent one, or of an outage.
import ./flight { Cause, Displacement, Flight }
import ./offers
import ./planner { Hold }
import ./slots { Resource, Slot }
import ./state { State }

// The flight has lost its slot, and has a true explanation. It may have an offer too.
pub spec fn lost_slot(id: Str, cause: Cause, before: State, after: State) -> Bool {
  was = before.flights.row(id) else return false
  flight = after.flights.row(id) else return false
  Flight { status, date, offers_made, displacements, .. } = flight
  why = displacements.last() else return false
  status is :displaced | :offered(_)
    and flight == Flight { ..was, status, date, offers_made, displacements }
    and displacements == was.displacements + [why]
    and why.cause == cause
    and was.held_slot() == why.lost
    and before.priorities.row(was.cargo) == why.priority
}

pub spec fn gave_way(id: Str, urgent_id: Str, before: State, after: State) -> Bool {
  urgent = after.flights.row(urgent_id) else return false
  priority = before.priorities.row(urgent.cargo) else return false
  lost_slot(id, :flight(urgent_id, priority), before, after)
}

// Takes away the holds that clash with `slot`, which the flight `urgent_id` has just been given.
pub fn make_way(edit state: State, urgent_id: Str, slot: Slot, in_the_way: [Hold], now: Moment) {
  proved require every hold in in_the_way { state.is_true_hold(hold, now) }
  claim every hold in in_the_way { gave_way(hold.flight, urgent_id, old state, state) }
  claim every id: Text {
    state.flights.row(id) == (old state).flights.row(id)
      or any hold in in_the_way { hold.flight == id }
  }

  claim every hold in in_the_way { state.is_well_placed(hold.flight) }
  claim every hold in in_the_way { offers.is_on_time_if_room(hold.flight, state, now) }
  claim every hold in in_the_way {
    state.flights.row(hold.flight) is some(it) and offers.has_offer_if_room(it, state, now)
  }

  cause = Cause.flight(urgent_id, state.priority_of(state.flight(urgent_id)))
  take_slots(edit state, in_the_way, cause, now, lost => slot.needs_from(lost))

  // All of their slots are free by now. The most urgent chooses first, and then whoever asked
  // first.
  in_turn = in_the_way.sorted_by(hold => -hold.priority.rank).map(hold => hold.flight)
  offers.make_offers(edit state, in_turn, now)
}

// `needed` says which parts of a lost slot were in the way.
pub fn take_slots(
  edit state: State,
  in_the_way: [Hold],
  cause: Cause,
  now: Moment,
  needed: pure fn(Slot) -> List<Resource>,
) {
  proved require every hold in in_the_way { state.is_true_hold(hold, now) }
  claim every hold in in_the_way {
    lost_slot(hold.flight, cause, old state, state)
      and state.flights.row(hold.flight)?.status == :displaced
  }

  claim every id: Text {
    state.flights.row(id) == (old state).flights.row(id)
      or any hold in in_the_way { hold.flight == id }
  }

  for at, hold in in_the_way {
    invariant every done in in_the_way[..at] {
      lost_slot(done.flight, cause, old state, state)
        and state.flights.row(done.flight)?.status == :displaced
    }

    invariant every id: Text {
      state.flights.row(id) == (old state).flights.row(id)
        or any done in in_the_way[..at] { done.flight == id }
    }

    var flight = state.flight(hold.flight)
    if flight.status is :displaced { panic("a flight has only one hold") }
    flight.status = :displaced
    flight.displacements.push(Displacement {
      at: now,
      lost: hold.slot,
      priority: hold.priority,
      cause,
      needed: needed(hold.slot),
    })

    state.flights.put(hold.flight, flight)
  }
}
