// What every change to a flight has to pass, whichever route made it. All but the quota are
// also proved for every route.
import server/saved_state { Tx }
import ./access
import ./flight { Flight }
import ./outages
import ./slots { Slot }
import ./state { State }
import ./ticks

const max_flights_per_agency = 100_000

pub fn guard(before: State, after: State, edit tx: Tx) {
  (flights, earlier) = (after.flights, before.flights)
  removes_none = flights.all_changes(earlier, (_, _, new) => new is not none)
  kept_flights = tx.keeps_rule("flights are never removed", removes_none)
  proved require kept_flights

  spares_airborne = all_edits(before, after, (was, flight) => {
    not is_under_way(was, tx.now) or keeps_slot(was, flight) or has_ended(flight)
  })

  kept_airborne = tx.keeps_rule("an airborne flight is never displaced", spares_airborne)
  proved require kept_airborne

  is_allowed = flights.all_new_values(earlier, flight => flight.agency, id => id == tx.user_id)
    and all_edits(
      before,
      after,
      (was, flight) => access.may_change(tx, was) or is_only_displaced(was, flight),
    )
  kept_access = tx.keeps_rule("only its agency or the coordinator changes a flight", is_allowed)
  proved require kept_access

  are_slots_sound = flights.all_changes(earlier, (id, was, new) => {
    flight = new else return true
    (was is some(it) and keeps_slot(it, flight)) or has_sound_slot(after, id, flight)
  })

  kept_slots = tx.keeps_rule("a slot is a whole visit, and in nobody's way", are_slots_sound)
  proved require kept_slots

  listed = outages.listed(after.outages, tx.now)
  avoids_outages = flights.all_changes(earlier, (_, was, new) => {
    flight = new else return true
    slot = flight.held_slot() else return true
    (was is some(it) and keeps_slot(it, flight)) or not slot.runs_into_any(listed)
  })

  kept_clear = tx.keeps_rule("no flight is given a slot that meets an outage", avoids_outages)
  proved require kept_clear

  are_cleared = after.outages.all_changes(before.outages, (_, _, new) => {
    hit = outages.holds_meeting(new else return true, after, tx.now)
    hit.all(hold => is_under_way(after.flight(hold.flight), tx.now))
  })

  kept_outages =
    tx.keeps_rule("only a flight that's under way stays in an outage's way", are_cleared)
  proved require kept_outages

  adds_nothing = flights.all_changes(earlier, (_, was, _) => was is not none)
    and after.outages.all_changes(before.outages, (_, was, _) => was is not none)
  is_outranked = all_edits(before, after, (was, flight) => {
    is_renewed = adds_nothing and access.may_change(tx, was) and flight.status is :offered(_)
    was.status is not :booked(_) | :offered(_)
      or (was.status is :offered(slot) and (is_due_off(was, slot, tx.now) or is_renewed))
      or keeps_slot(was, flight)
      or has_ended(flight)
      or made_way(was, flight, before, after)
  })

  kept_urgency = tx.keeps_rule(
    "a slot is lost only to an outage or a more urgent flight, with an explanation",
    is_outranked,
  )
  proved require kept_urgency

  is_in_order = all_edits(before, after, (was, flight) => is_next_stage(was, flight, tx.now))
  kept_stages = tx.keeps_rule("a flight's stages come in order", is_in_order)
  proved require kept_stages

  is_in_time = flights.all_changes(earlier, (_, _, new) => {
    flight = new else return true
    :airborne(slot) = flight.status else return true
    tx.now < ticks.moment_of(slot.departure.end)
  })

  kept_takeoffs = tx.keeps_rule("no flight takes off for a slot that's over", is_in_time)
  proved require kept_takeoffs

  is_safe_to_go = flights.all_changes(earlier, (_, _, new) => {
    flight = new else return true
    flight.status is not :airborne(_) or not outages.is_at_risk(flight, after, tx.now)
  })

  kept_grounded = tx.keeps_rule("no flight takes off to be at risk", is_safe_to_go)
  proved require kept_grounded

  is_replan = adds_outage(before, after)
  keeps_requests = all_edits(before, after, (was, flight) => keeps_request(was, flight, is_replan))
  kept_requests = tx.keeps_rule("a flight's request never changes", keeps_requests)
  proved require kept_requests

  tx.guard_rule(
    "an agency keeps to its quota",
    flights.count_by(it => it.agency, tx.user_id) <= max_flights_per_agency,
    message: "You have too many flights.",
  )
}

fn all_edits(before: State, after: State, rule: fn(Flight, Flight) -> Bool) -> Bool {
  after.flights.all_changes(
    before.flights,
    (_, was, new) => rule(was else return true, new else return true),
  )
}

fn adds_outage(before: State, after: State) -> Bool { after.outages.size() > before.outages.size() }

// The routes have their own test of this. It's written again so that one slip can't change both.
fn is_due_off(flight: Flight, slot: Slot, now: Moment) -> Bool {
  ticks.moment_of(slot.landing.start) - flight.flying_time <= now
}

fn is_under_way(flight: Flight, now: Moment) -> Bool {
  flight.status is :airborne(_) | :landed(_)
    or (flight.status is :booked(slot) and is_due_off(flight, slot, now))
}

// Only its stage has changed. A booking that's turned into an offer hasn't been kept.
fn keeps_slot(was: Flight, flight: Flight) -> Bool {
  flight == Flight { ..was, status: flight.status }
    and flight.held_slot() == was.held_slot()
    and flight.status is not :offered(_)
}

fn has_ended(flight: Flight) -> Bool { flight.status is :departed(_) | :diverted | :canceled(_) }

// The list of those that made way for it can grow, but only at its turn after an outage.
fn keeps_request(was: Flight, flight: Flight, is_replan: Bool) -> Bool {
  Flight { status, date, offers_made, displaced, displacements, .. } = flight
  took_turn = is_replan and displacements != was.displacements and status is :offered(_)
  flight == Flight { ..was, status, date, offers_made, displaced, displacements }
    and (displaced == was.displaced
      or (took_turn and displaced.first_items(was.displaced.size) == was.displaced))
}

fn is_only_displaced(was: Flight, flight: Flight) -> Bool {
  was.status is :booked(_) | :offered(_) and flight.status is :displaced | :offered(_)
}

fn is_next_stage(was: Flight, flight: Flight, now: Moment) -> Bool {
  match flight.status {
    :booked(slot) => (was.status == :offered(slot) or was.status == :airborne(slot))
      and not is_due_off(was, slot, now)
    :airborne(slot) => was.status == :booked(slot)
    :landed(slot) => was.status == :booked(slot) or was.status == :airborne(slot)
    :departed(slot) => was.status == :landed(slot)
    :diverted => was.status is :booked(_) | :airborne(_)
    :displaced | :offered(_) | :canceled(_) => was.status is :booked(_) | :displaced | :offered(_)
  }
}

fn has_sound_slot(state: State, id: Str, flight: Flight) -> Bool {
  claim if state.flights.row(id) == flight { result == state.is_well_placed(id) }

  slot = flight.held_slot() else return true
  day = state.days.get(flight.date) else return false
  slot.serves(flight.load, day)
    and state.slots_on(flight.date)
      .all(((other_id, other)) => other_id == id or not slot.clashes(other))
}

// The flight has gained an explanation, which names a new outage that its slot met, or a more
// urgent flight that needed it.
fn made_way(was: Flight, flight: Flight, before: State, after: State) -> Bool {
  why = flight.displacements.last() else return false
  is_true = match why.cause {
    :outage(id, outage) =>
      not before.outages.has(id) and after.outages.get(id) == outage and why.lost.runs_into(outage)
    :flight(id, priority) => {
      urgent = after.flights.get(id) else return false
      before.priorities.get(urgent.cargo) == priority
        and priority.rank > why.priority.rank
        and slot_taken(id, urgent, before, after) is some(slot)
        and slot.clashes(why.lost)
    }
  }

  is_true
    and flight.displacements == was.displacements + [why]
    and was.held_slot() == why.lost
    and before.priorities.get(was.cargo) == why.priority
}

// Only two slots may displace anyone: a new flight's booking, and the offer to a flight that has
// lost its own slot as an outage is reported.
fn slot_taken(id: Str, urgent: Flight, before: State, after: State) -> Slot? {
  match (before.flights.get(id), urgent.status) {
    (none, :booked(slot)) => slot
    (some(was), :offered(slot))
      if urgent.displacements != was.displacements and adds_outage(before, after) => slot
    else => none
  }
}
