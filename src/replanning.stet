// What happens to the flights that are in a new outage's way.
import time { Date }
import ./calendar
import ./displacing
import ./flight { Cause, Flight }
import ./offers { Schedule }
import ./outages
import ./planner { Hold }
import ./slots { Need, Outage, Slot, Window, resource_of }
import ./state { State }

// The flights that lost their slots, in their turns, and those that kept one, in order of landing.
pub data Impact { displaced: List<Text>, at_risk: List<Text> }

// Saves the outage under `id`, and replans the flights that meet it.
pub fn add_outage(edit state: State, id: Str, outage: Outage, now: Moment) -> Impact {
  offers.withdraw_lapsed(edit state, now)
  state.outages.insert(id, outage)
  hit = outages.holds_meeting(outage, state, now)
  in_the_way = hit.filter(hold => not hold.is_airborne)
  displacing.take_slots(edit state, in_the_way, :outage(id, outage), now, _ => [
    resource_of(outage.what),
  ])

  displaced = take_turns(edit state, in_the_way, now)

  // A later turn may have displaced a long visit for a short one, and so left room.
  left_out = displaced.filter(flight => state.flight(flight).status is :displaced)
  offers.make_offers(edit state, left_out, now)

  at_risk = hit.filter(hold => hold.is_airborne).sorted_by(hold => hold.slot.landing.start)
  Impact { displaced, at_risk: at_risk.map(hold => hold.flight) }
}

// Gives a turn to each flight that has lost one of these holds, and to those that they displace.
// Returns them in that order, which is the most urgent first, and then whoever asked first.
fn take_turns(edit state: State, lost: [Hold], now: Moment) -> List<Text> {
  var waiting = copy lost, turns = List<Text>(), schedules = Map<Date, Schedule>()
  while waiting.find_min_by(hold => (-hold.priority.rank, hold.flight[..])) is some(next) {
    id = waiting.remove(next).flight
    waiting.append(take_turn(edit state, edit schedules, id, now))
    turns.push(id)
  }

  turns
}

// Makes the flight an offer if it can, and returns the holds that were in that offer's way.
fn take_turn(
  edit state: State,
  edit schedules: Map<Date, Schedule>,
  id: Str,
  now: Moment,
) -> List<Hold> {
  flight = state.flight(id)
  date = calendar.date_asked(state.days, flight)
  schedule = schedules.get_or_insert_by(date, () => Schedule(state, date, now))
  slot = slot_for_request(state, flight, date, schedule, now) else {
    offers.make_offer(edit state, edit schedules, id, now)
    return []
  }

  in_the_way = offer_by_displacing(edit state, id, date, slot, now)
  schedules[date].holds = state.holds_on(date, now)
  in_the_way
}

// Returns the slot that the flight's request would get now, if it had to leave time to answer.
fn slot_for_request(
  state: State,
  flight: Flight,
  date: Date,
  schedule: Schedule,
  now: Moment,
) -> Slot? {
  Schedule { day, blocks, .. } = schedule
  window = Window {
    land_from: offers.earliest_offer(state, flight, now),
    land_by: flight.land_by else day.daylight.end,
    unloaded_by: flight.unloaded_by else day.daylight.end,
  }

  need = Need { load: flight.load, window, blocks, outages: schedule.outages }
  planner.choose_slot(day, need, state.priority_of(flight), state.holds_on(date, now))
}

// Offers the flight that slot, and returns the holds that it took to free it.
fn offer_by_displacing(
  edit state: State,
  id: Str,
  date: Date,
  slot: Slot,
  now: Moment,
) -> List<Hold> {
  flight = state.flight(id)
  if flight.status is not :displaced { panic("only a flight with no slot is offered one") }
  in_the_way = state.holds_on(date, now).filter(hold => slot.clashes(hold.slot))
  cause = Cause.flight(id, state.priority_of(flight))
  displacing.take_slots(edit state, in_the_way, cause, now, lost => slot.needs_from(lost))

  made_way = in_the_way.map(hold => hold.flight).filter(other => not flight.displaced.has(other))
  displaced = flight.displaced + made_way
  state.flights.put(id, Flight { ..flight.with_offer(date, slot), displaced })
  in_the_way
}
