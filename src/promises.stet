// Rules that would take too long to check at each change. `State.rules` has them proved for every
// route, and they never run.
import ./offers
import ./overstays
import ./state { State }

// flight_rules.stet makes sure that a flight which is displaced gains an explanation.
pub spec fn displaced_get_offers(before: State, after: State, now: Moment) -> Bool {
  every id: Text {
    if before.flights.row(id) is some(was) and after.flights.row(id) is some(flight) {
      flight.displacements == was.displacements or offers.has_offer_if_room(flight, after, now)
    }
  }
}

// That covers a new booking, a new offer and an acceptance.
pub spec fn avoids_blocked_stands(before: State, after: State, now: Moment) -> Bool {
  every id: Text {
    if after.flights.row(id) is some(flight) and flight.status is :booked(slot) | :offered(slot) {
      before.flights.row(id) == flight
        or not overstays.is_blocked(before, flight.date, slot.stand, now)
    }
  }
}
