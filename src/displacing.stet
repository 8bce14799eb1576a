// What happens to the flights that are in an urgent one's way.
import ./flight { Displacement, Flight }
import ./offers
import ./planner { Hold }
import ./slots { Resource, Slot }
import ./state { State }

// Takes away the holds that clash with `slot`, which the flight `urgent_id` has just been given.
pub fn make_way(edit state: State, urgent_id: Str, slot: Slot, in_the_way: [Hold], now: Moment) {
  urgent = state.flight(urgent_id)
  for hold in in_the_way {
    var flight = state.flight(hold.flight)
    flight.status = :displaced
    flight.displacements.push(Displacement {
      at: now,
      lost: hold.slot,
      priority: hold.priority,
      by_flight: urgent_id,
      by_priority: state.priority_of(urgent),
      needed: Resource.all.filter(resource => slot.competes_for(resource, hold.slot)),
    })

    state.flights.put(hold.flight, flight)
  }

  // All of their slots are free by now. The most urgent chooses first, and then whoever asked
  // first.
  in_turn = in_the_way.sorted_by(hold => -hold.priority.rank).map(hold => hold.flight)
  offers.make_offers(edit state, in_turn, now)
}
