// A plane that's there outside its booking, as when it breaks down, still fills its stand.
import time { Date }
import ./airstrip { Day }
import ./calendar
import ./flight { Flight }
import ./slots { Load, Slot }
import ./state { Days, State }
import ./ticks { Tick }

spec fn is_overdue_on(stand: Int, flight: Flight, days: Days, tick: Int) -> Bool {
  :landed(slot) | :airborne(slot) = flight.status else return false
  slot.stand == stand
    and slot.departure.end <= tick
    and (flight.status is :landed(_) or calendar.is_open_after(days, flight.date, tick))
}

// The plane is on that stand already, and its booking begins after `tick`.
spec fn is_early_on(stand: Int, flight: Flight, tick: Int) -> Bool {
  flight.status is :landed(slot) and slot.stand == stand and tick < slot.landing.start
}

// That stand can't be given out for a slot that begins at `start`.
pub spec fn is_blocked(state: State, date: Date, stand: Int, start: Int, now: Moment) -> Bool {
  tick = ticks.at_or_before(now)
  calendar.closes_next(state.days, date, tick) and any id: Text {
    state.flights.row(id) is some(flight)
      and (is_overdue_on(stand, flight, state.days, tick)
        or is_early_on(stand, flight, max(tick, start)))
  }
}

fn stand_blocked_by(state: State, flight: Flight, now: Tick) -> Int? {
  claim every stand: Int {
    (result == stand)
      == (is_overdue_on(stand, flight, state.days, now) or is_early_on(stand, flight, now))
  }

  match flight.status {
    :landed(slot) if now < slot.landing.start or slot.departure.end <= now => slot.stand

    // Nothing stays in the air after its day closes, so by then it has just been forgotten.
    :airborne(slot) if slot.departure.end <= now < state.day(flight.date).daylight.end => slot.stand
    else => none
  }
}

// Nobody knows when such a plane will leave, so its stand is out of use until the airstrip next
// closes. Blocking later days too would displace next week's flights for a few minutes' delay.
pub fn blocked_stands(state: State, date: Date, now: Moment) -> List<Int> {
  claim every stand: Int {
    result.has(stand) == is_blocked(state, date, stand, ticks.at_or_before(now), now)
  }

  tick = ticks.at_or_before(now)
  if not calendar.is_next_to_close(state, date, tick) { return [] }
  under_way = state.flights.all_by(it => it.under_way).to_list()
  prove every id: Text {
    if state.flights.row(id) is some(flight) and flight.status is :airborne(_) | :landed(_) {
      any row in under_way { row.0 == id }
    }
  }

  stands = under_way.filter_map(((_, flight)) => stand_blocked_by(state, flight, tick))
  prove every (_, flight) in under_way {
    every stand: Int {
      if is_overdue_on(stand, flight, state.days, tick) or is_early_on(stand, flight, tick) {
        stands.has(stand)
      }
    }
  }

  Set.of(stands).keys().sorted()
}

pub spec fn is_usable(state: State, date: Date, slot: Slot, load: Load, now: Moment) -> Bool {
  day = state.days.row(date) else return false
  slot.serves(load, day) and not is_blocked(state, date, slot.stand, slot.landing.start, now)
}

pub spec fn is_usable_part(part: Day, state: State, date: Date, now: Moment) -> Bool {
  every slot: Slot {
    every load: Load {
      slot.serves(load, part) == is_usable(state, date, slot, load, now)
    }
  }
}

// Returns the day as new bookings and offers find it.
pub fn usable_part(state: State, date: Date, day: Day, now: Moment) -> Day {
  proved require state.days.row(date) == day
  claim is_usable_part(result, state, date, now)

  // The slots that are left rank as they did.
  claim result.crews == day.crews and every slot: Slot {
    if not is_blocked(state, date, slot.stand, slot.landing.start, now) {
      slots.stand_size(slot, result) == slots.stand_size(slot, day)
    }
  }

  blocked = blocked_stands(state, date, now)
  usable = Day { ..day, stands: day.stands.filter(stand => not blocked.has(stand.number)) }
  prove every slot: Slot {
    every load: Load {
      slot.serves(load, usable) == (slot.serves(load, day) and not blocked.has(slot.stand))
    }
  }

  usable
}
