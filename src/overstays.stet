// A plane that's there outside its booking, as when it breaks down, still fills its stand.
import time { Date }
import ./airstrip { Day }
import ./flight { Flight }
import ./slots { Load, Slot }
import ./state { State }
import ./ticks { Tick }

fn stand_blocked_by(flight: Flight, now: Tick) -> Int? {
  match flight.status {
    :landed(slot) if now < slot.landing.start => slot.stand
    :landed(slot) | :airborne(slot) if slot.departure.end <= now => slot.stand
    else => none
  }
}

// Nobody knows when such a plane will leave, so its stand is out of use until the airstrip next
// closes. Blocking later days too would displace next week's flights for a few minutes' delay.
pub fn blocked_stands(state: State, date: Date, now: Moment) -> List<Int> {
  tick = ticks.at_or_before(now)
  if not state.days_from(tick, 1).any(((current, _)) => current == date) { return [] }
  under_way = state.flights.all_by(it => it.under_way).values()
  Set.of(under_way.filter_map(flight => stand_blocked_by(flight, tick))).keys().sorted()
}

pub spec fn is_usable(state: State, date: Date, slot: Slot, load: Load, _now: Moment) -> Bool {
  state.days.row(date) is some(day) and slot.serves(load, day)
}

pub spec fn is_usable_part(part: Day, state: State, date: Date, _now: Moment) -> Bool {
  day = state.days.row(date) else return false
  part.daylight == day.daylight
    and part.crews == day.crews
    and every stand in part.stands { day.stands.has(stand) }
}

// Returns the day as new bookings and offers find it.
pub fn usable_part(state: State, date: Date, day: Day, now: Moment) -> Day {
  proved require state.days.row(date) == day
  claim is_usable_part(result, state, date, now)

  blocked = blocked_stands(state, date, now)
  Day { ..day, stands: day.stands.filter(stand => not blocked.has(stand.number)) }
}
