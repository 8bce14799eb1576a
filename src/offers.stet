// Replacement slots for displaced flights. An offer holds its slot, so that two flights aren't
// offered the same one.
import time { Date }
import ./calendar
import ./flight { Flight }
import ./planner
import ./schedules { Schedule, Schedules }
import ./slot_requests { SlotRequest, is_in_the_way, is_usable, suits }
import ./slots { Need, Slot, Window }
import ./stand_blocks
import ./state { State }
import ./ticks { Tick, micros_at }

const time_to_answer = 30m
const days_searched = 7

spec fn first_tick_for(flight: Flight, state: State, now: Moment) -> Tick {
  ready = max(flight.land_from, ticks.at_or_after(now + 30m + flight.flying_time))
  if flight.date_asked is some(date) and state.days.row(date) is some(day) {
    max(ready, day.daylight.start)
  } else {
    ready
  }
}

// The slot would do as this flight's replacement, if no other flight were in the way.
pub spec fn can_replace(flight: Flight, date: Date, slot: Slot, state: State, now: Moment) -> Bool {
  first_tick_for(flight, state, now) <= slot.landing.start
    and is_usable(state, date, slot, flight.load, now)
}

// Only the first seven open days count.
spec fn has_no_room(flight: Flight, date: Date, state: State, now: Moment) -> Bool {
  not calendar.is_among_next(7, state.days, date, first_tick_for(flight, state, now))
    or every slot: Slot {
      not (can_replace(flight, date, slot, state, now) and state.is_clear(slot, date))
    }
}

// Rule 6: the flight has an offer that it can use, or there's no room for one.
pub spec fn has_offer_if_room(flight: Flight, state: State, now: Moment) -> Bool {
  if flight.status is :offered(slot) {
    can_replace(flight, flight.date, slot, state, now)
  } else {
    every date: Date { has_no_room(flight, date, state, now) }
  }
}

spec fn meets_deadlines(slot: Slot, flight: Flight) -> Bool {
  not (flight.land_by is some(latest) and slot.landing.start > latest)
    and not (flight.unloaded_by is some(deadline) and slot.unloading.end > deadline)
}

// What a displaced flight asks for on that date, if it has to leave time to answer.
pub spec fn request_of(flight: Flight, date: Date, state: State, now: Moment) -> SlotRequest {
  SlotRequest {
    date,
    cargo: flight.cargo,
    load: flight.load,
    land_from: micros_at(first_tick_for(flight, state, now)),
    land_by: if flight.land_by is some(latest) { micros_at(latest) } else { none },
    unloaded_by: if flight.unloaded_by is some(deadline) { micros_at(deadline) } else { none },
  }
}

pub spec fn has_late_offer(flight: Flight, asked: Date) -> Bool {
  flight.status is :offered(slot) and not (flight.date == asked and meets_deadlines(slot, flight))
}

// Rule 6: if the flight's offer is late, another flight is in the way of each slot that wouldn't
// be.
pub spec fn is_on_time_if_room(id: Str, state: State, now: Moment) -> Bool {
  opaque
  flight = state.flights.row(id) else return true
  asked = flight.date_asked else return true
  not has_late_offer(flight, asked) or every slot: Slot {
    if suits(slot, request_of(flight, asked, state, now), state, now) {
      any other: Text { other != id and is_in_the_way(state, other, slot, asked) }
    }
  }
}

// A flight isn't offered a day before the one that it asked for, whose hours may have changed
// since.
fn earliest_offer(state: State, flight: Flight, now: Moment) -> Tick {
  claim result == first_tick_for(flight, state, now)

  earliest = max(flight.land_from, ticks.at_or_after(now + time_to_answer + flight.flying_time))
  day = state.day(flight.date_asked else return earliest)
  max(earliest, day.daylight.start)
}

// What the flight's request needs on that day, if it has to leave time to answer.
pub fn need_as_asked(flight: Flight, schedule: Schedule, state: State, now: Moment) -> Need {
  closes = schedule.day.daylight.end
  window = Window {
    land_from: earliest_offer(state, flight, now),
    land_by: flight.land_by else closes,
    unloaded_by: flight.unloaded_by else closes,
  }

  schedule.need(flight.load, window)
}

spec fn has_no_room_on_time(flight: Flight, asked: Date, state: State, now: Moment) -> Bool {
  opaque
  every slot: Slot {
    not (suits(slot, request_of(flight, asked, state, now), state, now)
      and state.is_clear(slot, asked))
  }
}

// Returns a free slot that's on time, or else the next one that's free.
fn find_offer(
  state: State,
  edit schedules: Schedules,
  flight: Flight,
  now: Moment,
) -> (Date, Slot)? {
  proved require schedules.are_current(state, now)
  claim schedules.are_current(state, now)
  claim if result is some((date, slot)) {
    state.is_clear(slot, date) and can_replace(flight, date, slot, state, now)
  } else {
    every date: Date { has_no_room(flight, date, state, now) }
  }

  claim if result is some((date, slot)) and flight.date_asked is some(asked) {
    (date == asked and meets_deadlines(slot, flight))
      or has_no_room_on_time(flight, asked, state, now)
  }

  if find_on_time(state, edit schedules, flight, now) is some(found) { return found }
  find_next_free(state, edit schedules, flight, now)
}

// Returns the best free slot that meets the flight's date and deadlines.
fn find_on_time(
  state: State,
  edit schedules: Schedules,
  flight: Flight,
  now: Moment,
) -> (Date, Slot)? {
  proved require schedules.are_current(state, now)
  claim schedules.are_current(state, now)
  claim if result is some((date, slot)) {
    state.is_clear(slot, date) and suits(slot, request_of(flight, date, state, now), state, now)
  }

  claim if flight.date_asked is some(asked) {
    if result is some((date, _)) {
      date == asked
    } else {
      has_no_room_on_time(flight, asked, state, now)
    }
  }

  date = calendar.date_asked(state.days, flight)
  schedule = schedules.on(date, state, now)
  need = need_as_asked(flight, schedule, state, now)
  (date, try planner.best_free_slot(schedule.day, need, schedule.holds))
}

// Returns the best free slot on the first day that has one.
fn find_next_free(
  state: State,
  edit schedules: Schedules,
  flight: Flight,
  now: Moment,
) -> (Date, Slot)? {
  proved require schedules.are_current(state, now)
  claim schedules.are_current(state, now)
  claim if result is some((date, slot)) {
    state.is_clear(slot, date) and can_replace(flight, date, slot, state, now)
  } else {
    every date: Date { has_no_room(flight, date, state, now) }
  }

  land_from = earliest_offer(state, flight, now)
  dates = calendar.next_dates(state.days, land_from, days_searched)
  for at, date in dates {
    invariant every tried in dates[..at] { has_no_room(flight, tried, state, now) }
    invariant schedules.are_current(state, now)

    schedule = schedules.on(date, state, now)
    closes = schedule.day.daylight.end
    need = schedule.need(flight.load, Window { land_from, land_by: closes, unloaded_by: closes })
    if planner.best_free_slot(schedule.day, need, schedule.holds) is some(slot) {
      return (date, slot)
    }
  }

  none
}

// Returns whether that slot, on the flight's `date`, misses the date or a deadline that it asked
// for.
pub fn is_late(state: State, flight: Flight, slot: Slot) -> Bool {
  claim if flight.date_asked is some(asked) and flight.status == :offered(slot) {
    result == has_late_offer(flight, asked)
  }

  flight.date != calendar.date_asked(state.days, flight)
    or (flight.land_by is some(latest) and slot.landing.start > latest)
    or (flight.unloaded_by is some(deadline) and slot.unloading.end > deadline)
}

// The flight was displaced, and all that has changed is that it has its next offer.
pub spec fn got_offer(before: State, after: State, id: Str) -> Bool {
  was = before.flights.row(id) else return false
  flight = after.flights.row(id) else return false
  Flight { date, status, offers_made, .. } = flight
  was.status is :displaced
    and status is :offered(_)
    and offers_made == was.offers_made + 1
    and flight == Flight { ..was, date, status, offers_made }
}

// Offers each of these displaced flights in turn a free slot, which is on time if any is.
pub fn make_offers(edit state: State, ids: [Text], now: Moment) {
  claim every id in ids {
    state.flights.row(id) is some(it) and has_offer_if_room(it, state, now)
  }

  claim every id: Text {
    state.flights.row(id) == (old state).flights.row(id)
      or (ids.has(id) and got_offer(old state, state, id))
  }

  claim every id: Text {
    if (old state).is_well_placed(id) { state.is_well_placed(id) }
  }

  claim every id: Text {
    if ids.has(id) or is_on_time_if_room(id, old state, now) { is_on_time_if_room(id, state, now) }
  }

  claim stand_blocks.have_same_blocks(old state, state, now)

  var schedules = Schedules()
  for at, id in ids {
    // Later offers only take room away, so a flight that found none needn't look again.
    invariant every done in ids[..at] {
      state.flights.row(done) is some(it) and has_offer_if_room(it, state, now)
    }

    invariant every other: Text {
      if ids[..at].has(other) or is_on_time_if_room(other, old state, now) {
        is_on_time_if_room(other, state, now)
      }
    }

    invariant schedules.are_current(state, now)
    invariant stand_blocks.have_same_blocks(old state, state, now)
    invariant every other: Text {
      if (old state).is_well_placed(other) { state.is_well_placed(other) }
    }

    invariant every other: Text {
      state.flights.row(other) == (old state).flights.row(other)
        or (ids.has(other) and got_offer(old state, state, other))
    }

    make_offer(edit state, edit schedules, id, now)
  }
}

// Saves the slot that `find_offer` finds for the flight, if there is one.
pub fn make_offer(edit state: State, edit schedules: Schedules, id: Str, now: Moment) {
  proved require schedules.are_current(state, now)
  claim schedules.are_current(state, now)
  claim state.flights.row(id) is some(it) and has_offer_if_room(it, state, now)
  claim is_on_time_if_room(id, state, now)
  claim every other: Text {
    if is_on_time_if_room(other, old state, now) { is_on_time_if_room(other, state, now) }
  }

  claim every other: Text {
    state.flights.row(other) == (old state).flights.row(other)
      or (other == id and got_offer(old state, state, id) and state.is_well_placed(id))
  }

  claim stand_blocks.have_same_blocks(old state, state, now)

  flight = state.flight(id)
  if flight.status is not :displaced { panic("only a flight with no slot is offered one") }
  (date, slot) = find_offer(state, edit schedules, flight, now) else return
  state.flights.put(id, flight.with_offer(date, slot))
  proof stand_blocks.blocks_follow_flights_under_way(old state, state, now)
  schedules.add_offer(id, proof_only(old state), state, now)
  proof offer_frees_nothing_on_time(id, old state, state, now)
}

// An offer only takes room away, so whoever had none on time before it still has none.
proof fn offer_frees_nothing_on_time(id: Text, before: State, after: State, now: Moment) {
  require identical(before.days, after.days) and identical(before.outages, after.outages)
  require stand_blocks.have_same_blocks(before, after, now) and got_offer(before, after, id)
  require every other: Text {
    other == id or after.flights.row(other) == before.flights.row(other)
  }

  claim every other: Text {
    if other != id and is_on_time_if_room(other, before, now) {
      is_on_time_if_room(other, after, now)
    }
  }

  claim if before.flights.row(id) is some(was)
      and was.date_asked is some(asked)
      and has_no_room_on_time(was, asked, before, now) {
    is_on_time_if_room(id, after, now)
  }
}

pub spec fn none_have_lapsed(state: State, now: Moment) -> Bool {
  opaque
  every id: Text { state.flights.row(id)?.as_of(now) == state.flights.row(id) }
}

// Call this before giving out slots. The lapse has to be saved, or an offer whose slot had gone to
// someone else would come back if the clock were set back.
pub fn withdraw_lapsed(edit state: State, now: Moment) {
  claim every id: Text {
    state.flights.row(id) == (old state).flights.row(id)?.as_of(now)
  }

  claim none_have_lapsed(state, now)
  claim every id: Text {
    if (old state).is_well_placed(id) { state.is_well_placed(id) }
  }

  lapsed = state.flights.all_by(it => it.offer_lapses).through(now).keys()
  prove every id: Text {
    if state.flights.row(id) is some(flight)
        and flight.status is :offered(slot)
        and flight.takeoff_for(slot) <= now {
      lapsed.has(id)
    }
  }

  for at, id in lapsed {
    invariant every other: Text {
      was = (old state).flights.row(other)
      state.flights.row(other) == if lapsed[..at].has(other) { was?.as_of(now) } else { was }
    }

    state.flights.put(id, state.flight(id).as_of(now))
  }
}
