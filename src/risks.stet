// Which flights an outage puts at risk, and so leaves for the coordinator to deal with.
import ./calendar
import ./flight { Flight }
import ./outages
import ./slots { Outage }
import ./state { Days, State }
import ./ticks { Tick }

// The plane has missed its landing, and could still arrive that day to find the runway closed.
pub spec fn may_land_late_in(outage: Outage, flight: Flight, days: Days, now: Moment) -> Bool {
  :airborne(slot) = flight.status else return false
  outage.what is :runway and any arrives: Tick {
    slot.landing.end <= ticks.at_or_before(now) <= arrives
      and calendar.is_open_after(days, flight.date, arrives)
      and outage.span.start <= arrives < outage.span.end
  }
}

pub fn is_at_risk(flight: Flight, state: State, now: Moment) -> Bool {
  // The routes and the rules both call this, so only these claims would notice a risk that it
  // missed.
  claim if flight.held_slot() is some(slot) and outages.is_hit(slot, state.outages, now) { result }
  claim every id: Text {
    if state.outages.row(id) is some(it) and may_land_late_in(it, flight, state.days, now) {
      result
    }
  }

  slot = flight.held_slot() else return false
  found = outages.listed(state.outages, now)
  slot.runs_into_any(found) or found.any(it => shuts_out_late_plane(it, flight, state.days, now))
}

// A plane that's still in the air after its landing might arrive at any time until its day closes.
fn shuts_out_late_plane(outage: Outage, flight: Flight, days: Days, now: Moment) -> Bool {
  :airborne(slot) = flight.status else return false
  now_tick = ticks.at_or_before(now)
  if outage.what is not :runway or now_tick < slot.landing.end { return false }
  closes = days.read(flight.date, day => day.daylight.end) else panic("days aren't removed")
  now_tick < closes and outage.span.start < closes
}

spec fn is_risked_by(outage: Outage, id: Str, state: State, now: Moment) -> Bool {
  flight = state.flights.row(id) else return false
  slot = flight.held_slot() else return false
  slot.runs_into(outage) or may_land_late_in(outage, flight, state.days, now)
}

// Returns the flights that this one outage puts at risk, in the order of their booked landings.
pub fn flights_risked_by(outage: Outage, state: State, now: Moment) -> List<Text> {
  claim every id: Text {
    if is_risked_by(outage, id, state, now) { result.has(id) }
  }

  risked = state.slots_where((flight, slot) => {
    shuts_out_late_plane(outage, flight, state.days, now) or slot.runs_into(outage)
  })

  // They're all found before they're sorted.
  prove every id: Text {
    if is_risked_by(outage, id, state, now) {
      any found in risked { found.0 == id }
    }
  }

  risked.sorted_by(((_, slot)) => slot.landing.start).map(((id, _)) => id)
}
