// What every change to a flight has to pass, whichever route made it. All but the quota are
// also proved for every route.
import server/saved_state { Tx }
import ./access
import ./flight { Flight }
import ./outages
import ./risks
import ./slots { Slot }
import ./state { State }
import ./ticks

const max_flights_per_agency = 100_000

// The numbers are those of the rules in NOTES.md. Only the first that a change breaks is reported.
pub fn guard(before: State, after: State, edit tx: Tx) {
  now = tx.now
  kept_flights = tx.keeps_rule("flights are never removed", removes_no_flight(before, after))
  proved require kept_flights

  kept_rule_3 =
    tx.keeps_rule("an airborne flight is never displaced", spares_airborne(before, after, now))
  proved require kept_rule_3

  kept_rule_7 = tx.keeps_rule(
    "only its agency or the coordinator changes a flight",
    is_allowed(before, after, tx),
  )
  proved require kept_rule_7

  kept_rules_1_and_2 =
    tx.keeps_rule("a slot is a whole visit, and in nobody's way", gives_sound_slots(before, after))
  proved require kept_rules_1_and_2

  kept_rule_12_for_slots = tx.keeps_rule(
    "no flight is given a slot that meets an outage",
    new_slots_avoid_outages(before, after, now),
  )
  proved require kept_rule_12_for_slots

  kept_rule_12_for_outages = tx.keeps_rule(
    "only a flight that counts as airborne stays in an outage's way",
    new_outages_clear_their_way(before, after, now),
  )
  proved require kept_rule_12_for_outages

  kept_rule_4 = tx.keeps_rule(
    "a slot is lost only to an outage or a more urgent flight, with an explanation",
    slots_are_lost_fairly(before, after, tx),
  )
  proved require kept_rule_4

  kept_stages =
    tx.keeps_rule("a flight's stages come in order", stages_are_in_order(before, after, now))
  proved require kept_stages

  kept_rule_9_for_time = tx.keeps_rule(
    "no flight takes off for a slot that's over",
    take_offs_are_in_time(before, after, now),
  )
  proved require kept_rule_9_for_time

  kept_rule_9_for_risk =
    tx.keeps_rule("no flight takes off to be at risk", take_offs_are_safe(before, after, now))
  proved require kept_rule_9_for_risk

  kept_requests =
    tx.keeps_rule("a flight's request never changes", requests_are_unchanged(before, after))
  proved require kept_requests

  tx.guard_rule(
    "an agency keeps to its quota",
    after.flights.count_by(it => it.agency, tx.user_id) <= max_flights_per_agency,
    message: "You have too many flights.",
  )
}

// Rules 1 and 2.
fn gives_sound_slots(before: State, after: State) -> Bool {
  after.flights.all_changes(before.flights, (id, was, new) => {
    flight = new else return true
    (was is some(it) and keeps_slot(it, flight)) or has_sound_slot(after, id, flight)
  })
}

fn has_sound_slot(state: State, id: Str, flight: Flight) -> Bool {
  claim if state.flights.row(id) == flight { result == state.is_well_placed(id) }

  slot = flight.held_slot() else return true
  day = state.days.get(flight.date) else return false
  slot.serves(flight.load, day)
    and state.slots_on(flight.date)
      .all(((other_id, other)) => other_id == id or not slot.clashes(other))
}

// Rule 3.
fn spares_airborne(before: State, after: State, now: Moment) -> Bool {
  all_edits(before, after, (was, flight) => {
    not counts_as_airborne(was, now) or keeps_slot(was, flight) or has_ended(flight)
  })
}

// Rule 4, and the explanation of rule 6. promises.stet has that rule's offers.
fn slots_are_lost_fairly(before: State, after: State, tx: Tx) -> Bool {
  adds_nothing = after.flights.all_changes(before.flights, (_, was, _) => was is not none)
    and after.outages.all_changes(before.outages, (_, was, _) => was is not none)
  all_edits(before, after, (was, flight) => {
    is_renewed = adds_nothing and access.may_change(tx, was) and flight.status is :offered(_)
    was.status is not :booked(_) | :offered(_)
      or (was.status is :offered(slot) and (is_due_off(was, slot, tx.now) or is_renewed))
      or keeps_slot(was, flight)
      or has_ended(flight)
      or made_way(was, flight, before, after)
  })
}

// The flight has gained an explanation, which names a new outage that its slot met, or a more
// urgent flight that needed it.
fn made_way(was: Flight, flight: Flight, before: State, after: State) -> Bool {
  why = flight.displacements.last() else return false
  is_true = match why.cause {
    :outage(id, outage) =>
      not before.outages.has(id) and after.outages.get(id) == outage and why.lost.runs_into(outage)
    :flight(id, priority) => {
      urgent = after.flights.get(id) else return false
      before.priorities.get(urgent.cargo) == priority
        and priority.rank > why.priority.rank
        and slot_taken(id, urgent, before, after) is some(slot)
        and slot.clashes(why.lost)
    }
  }

  is_true
    and flight.displacements == was.displacements + [why]
    and was.held_slot() == why.lost
    and before.priorities.get(was.cargo) == why.priority
}

// Only two slots may displace anyone: a new flight's booking, and the offer to a flight that has
// lost its own slot as an outage is reported.
fn slot_taken(id: Str, urgent: Flight, before: State, after: State) -> Slot? {
  match (before.flights.get(id), urgent.status) {
    (none, :booked(slot)) => slot
    (some(was), :offered(slot))
      if urgent.displacements != was.displacements and adds_outage(before, after) => slot
    else => none
  }
}

// Rule 7.
fn is_allowed(before: State, after: State, tx: Tx) -> Bool {
  after.flights.all_new_values(before.flights, flight => flight.agency, id => id == tx.user_id)
    and all_edits(before, after, (was, flight) => {
      access.may_change(tx, was) or is_only_displaced(was, flight)
    })
}

fn is_only_displaced(was: Flight, flight: Flight) -> Bool {
  was.status is :booked(_) | :offered(_) and flight.status is :displaced | :offered(_)
}

// Rule 9, for a slot that's over.
fn take_offs_are_in_time(before: State, after: State, now: Moment) -> Bool {
  after.flights.all_changes(before.flights, (_, _, new) => {
    flight = new else return true
    :airborne(slot) = flight.status else return true
    now < ticks.moment_of(slot.departure.end)
  })
}

// Rule 9, for a flight that would be at risk.
fn take_offs_are_safe(before: State, after: State, now: Moment) -> Bool {
  after.flights.all_changes(before.flights, (_, _, new) => {
    flight = new else return true
    flight.status is not :airborne(_) or not risks.is_at_risk(flight, after, now)
  })
}

// This has the rest of rule 9, since a flight can't go back to `booked` once it's due to take off.
fn stages_are_in_order(before: State, after: State, now: Moment) -> Bool {
  all_edits(before, after, (was, flight) => is_next_stage(was, flight, now))
}

fn is_next_stage(was: Flight, flight: Flight, now: Moment) -> Bool {
  match flight.status {
    :booked(slot) => (was.status == :offered(slot) or was.status == :airborne(slot))
      and not is_due_off(was, slot, now)
    :airborne(slot) => was.status == :booked(slot)
    :landed(slot) => was.status == :booked(slot) or was.status == :airborne(slot)
    :departed(slot) => was.status == :landed(slot)
    :diverted => was.status is :booked(_) | :airborne(_)
    :displaced | :offered(_) | :canceled(_) => was.status is :booked(_) | :displaced | :offered(_)
  }
}

// Rule 12, as a slot is given.
fn new_slots_avoid_outages(before: State, after: State, now: Moment) -> Bool {
  listed = outages.listed(after.outages, now)
  after.flights.all_changes(before.flights, (_, was, new) => {
    flight = new else return true
    slot = flight.held_slot() else return true
    (was is some(it) and keeps_slot(it, flight)) or not slot.runs_into_any(listed)
  })
}

// Rule 12, as an outage is reported.
fn new_outages_clear_their_way(before: State, after: State, now: Moment) -> Bool {
  after.outages.all_changes(before.outages, (_, _, new) => {
    hit = outages.holds_meeting(new else return true, after, now)
    hit.all(hold => counts_as_airborne(after.flight(hold.flight), now))
  })
}

// The rules above would miss a flight that was removed, or whose request was changed.
fn removes_no_flight(before: State, after: State) -> Bool {
  after.flights.all_changes(before.flights, (_, _, new) => new is not none)
}

fn requests_are_unchanged(before: State, after: State) -> Bool {
  is_replan = adds_outage(before, after)
  all_edits(before, after, (was, flight) => keeps_request(was, flight, is_replan))
}

// The list of those that made way for it can grow, but only at its turn after an outage.
fn keeps_request(was: Flight, flight: Flight, is_replan: Bool) -> Bool {
  Flight { status, date, offers_made, displaced, displacements, .. } = flight
  took_turn = is_replan and displacements != was.displacements and status is :offered(_)
  flight == Flight { ..was, status, date, offers_made, displaced, displacements }
    and (displaced == was.displaced
      or (took_turn and displaced.first_items(was.displaced.size) == was.displaced))
}

fn all_edits(before: State, after: State, rule: fn(Flight, Flight) -> Bool) -> Bool {
  after.flights.all_changes(
    before.flights,
    (_, was, new) => rule(was else return true, new else return true),
  )
}

fn adds_outage(before: State, after: State) -> Bool { after.outages.size() > before.outages.size() }

// The routes have their own test of this. It's written again so that one slip can't change both.
fn is_due_off(flight: Flight, slot: Slot, now: Moment) -> Bool {
  ticks.moment_of(slot.landing.start) - flight.flying_time <= now
}

fn counts_as_airborne(flight: Flight, now: Moment) -> Bool {
  flight.status is :airborne(_) | :landed(_)
    or (flight.status is :booked(slot) and is_due_off(flight, slot, now))
}

// Only its stage has changed. A booking that's turned into an offer hasn't been kept.
fn keeps_slot(was: Flight, flight: Flight) -> Bool {
  flight == Flight { ..was, status: flight.status }
    and flight.held_slot() == was.held_slot()
    and flight.status is not :offered(_)
}

fn has_ended(flight: Flight) -> Bool { flight.status is :departed(_) | :diverted | :canceled(_) }
