// What every change to a flight has to pass, whichever route made it. The planner's choice is
// proved, and these catch a slip in the code that feeds it or saves its answer.
import server/saved_state { Tx }
import ./access
import ./flight { Flight }
import ./state { State }

const max_flights_per_agency = 100_000

pub fn guard(before: State, after: State, edit tx: Tx) {
  (flights, earlier) = (after.flights, before.flights)
  tx.guard_rule(
    "flights are never removed",
    flights.all_changes(earlier, (_, _, new) => new is not none),
  )

  spares_airborne = all_edits(before, after, (was, flight) => {
    not was.has_taken_off(tx.now) or keeps_slot(was, flight) or has_ended(flight)
  })

  tx.guard_rule("an airborne flight is never displaced", spares_airborne)

  is_allowed = flights.all_new_values(earlier, flight => flight.agency, id => id == tx.user_id)
    and all_edits(
      before,
      after,
      (was, flight) => access.may_change(tx, was) or is_only_displaced(was, flight),
    )
  tx.guard_rule("only its agency or the coordinator changes a flight", is_allowed)

  tx.guard_rule(
    "a slot is a whole visit, and in nobody's way",
    flights.all_changes(earlier, (id, was, new) => {
      flight = new else return true
      (was is some(it) and keeps_slot(it, flight)) or has_sound_slot(after, id, flight)
    }),
  )

  is_outranked = all_edits(before, after, (was, flight) => {
    was.status is not :booked(_)
      or keeps_slot(was, flight)
      or has_ended(flight)
      or made_way(was, flight, before, after)
  })

  tx.guard_rule("a booking is lost only to a more urgent one, with an explanation", is_outranked)

  tx.guard_rule(
    "an agency keeps to its quota",
    flights.count_by(it => it.agency, tx.user_id) <= max_flights_per_agency,
    message: "You have too many flights.",
  )
}

fn all_edits(before: State, after: State, rule: fn(Flight, Flight) -> Bool) -> Bool {
  after.flights.all_changes(
    before.flights,
    (_, was, new) => rule(was else return true, new else return true),
  )
}

fn keeps_slot(was: Flight, flight: Flight) -> Bool {
  flight.held_slot() == was.held_slot() and flight.date == was.date and flight.load == was.load
}

fn has_ended(flight: Flight) -> Bool { flight.status is :departed(_) | :diverted | :canceled(_) }

fn is_only_displaced(was: Flight, flight: Flight) -> Bool {
  Flight { status, date, offers_made, displacements, .. } = flight
  was.status is :booked(_) | :offered(_)
    and status is :displaced | :offered(_)
    and flight == Flight { ..was, status, date, offers_made, displacements }
}

fn has_sound_slot(state: State, id: Str, flight: Flight) -> Bool {
  slot = flight.held_slot() else return true
  day = state.days.get(flight.date) else return false
  slot.serves(flight.load, day)
    and state.slots_on(flight.date)
      .all(((other_id, _, other)) => other_id == id or not slot.clashes(other))
}

// The flight's newest explanation names a new and more urgent flight that needed its slot.
fn made_way(was: Flight, flight: Flight, before: State, after: State) -> Bool {
  why = flight.displacements.last() else return false
  urgent = after.flights.get(why.by_flight) else return false
  was.held_slot() == why.lost
    and not before.flights.has(why.by_flight)
    and after.priority_of(urgent).rank > after.priority_of(was).rank
    and urgent.held_slot() is some(slot)
    and slot.clashes(why.lost)
}
