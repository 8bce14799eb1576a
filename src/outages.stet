// Which outages are in force, which slots meet them, and which flights they put at risk.
import ./airstrip { Day }
import ./calendar
import ./flight { Flight }
import ./planner { Hold }
import ./slots { Load, Outage, Slot }
import ./state { Days, Outages, State }
import ./ticks { Span, Tick }

// The slot meets an outage that hasn't ended or been lifted.
pub spec fn is_hit(slot: Slot, outages: Outages, now: Moment) -> Bool {
  any id: Text {
    outages.row(id) is some(outage)
      and ticks.at_or_before(now) < outage.span.end
      and slot.runs_into(outage)
  }
}

pub fn listed(outages: Outages, now: Moment) -> List<Outage> {
  claim every slot: Slot { slot.runs_into_any(result) == is_hit(slot, outages, now) }

  outages.all_by(it => it.ends).after(ticks.at_or_before(now)).keys().map(id => {
    outages.get(id) else panic("the index has only stored outages")
  })
}

// These keep out each of that day's slots that meets an outage, and no others.
pub spec fn are_true_outages(found: [Outage], outages: Outages, day: Day, now: Moment) -> Bool {
  every slot: Slot {
    every load: Load {
      if slot.serves(load, day) { slot.runs_into_any(found) == is_hit(slot, outages, now) }
    }
  }
}

pub fn during(day: Day, outages: Outages, now: Moment) -> List<Outage> {
  claim are_true_outages(result, outages, day, now)

  listed(outages, now).filter(outage => outage.span.overlaps(day.daylight))
}

pub spec fn has_stand_out(stand: Int, outages: Outages, now_tick: Int) -> Bool {
  any id: Text {
    outages.row(id) is some(outage)
      and outage.what is :stand(number)
      and number == stand
      and outage.span.start <= now_tick < outage.span.end
  }
}

pub fn is_stand_out(stand: Int, outages: Outages, now_tick: Tick) -> Bool {
  claim result == has_stand_out(stand, outages, now_tick)

  to_end = outages.all_by(it => it.ends).after(now_tick).values()
  to_end.any(
    outage => outage.what is :stand(number) and number == stand and outage.span.start <= now_tick
  )
}

// That departure meets a listed runway outage, and `start` is sooner than 45 minutes after its end.
pub spec fn is_trapped_at(start: Int, departure: Span, outages: Outages, now_tick: Int) -> Bool {
  any id: Text {
    outages.row(id) is some(outage)
      and now_tick < outage.span.end
      and outage.what is :runway
      and departure.overlaps(outage.span)
      and 5 * (start - outage.span.end) < 45
  }
}

spec fn closure_of(id: Str, outages: Outages, now_tick: Int) -> Span? {
  outage = try outages.row(id)
  if outage.what is :runway and now_tick < outage.span.end { outage.span } else { none }
}

// These are the times of the listed runway outages, and of no others.
pub spec fn are_runway_closures(spans: [Span], outages: Outages, now_tick: Int) -> Bool {
  are_listed = every span in spans {
    any id: Text { closure_of(id, outages, now_tick) == span }
  }

  are_listed and every id: Text {
    if closure_of(id, outages, now_tick) is some(span) { spans.has(span) }
  }
}

pub fn runway_closures(outages: Outages, now_tick: Tick) -> List<Span> {
  claim are_runway_closures(result, outages, now_tick)

  ids = outages.all_by(it => it.ends).after(now_tick).keys()

  // The index leaves out those that have ended.
  prove every id in ids { outages.row(id) is some(it) and now_tick < it.span.end }
  ids.filter_map(id => {
    outage = outages.get(id) else panic("the index has only stored outages")
    if outage.what is :runway { outage.span } else { none }
  })
}

// This goes by the slots' own times, since a day's hours may have changed after a visit on it.
pub fn holds_meeting(outage: Outage, state: State, now: Moment) -> List<Hold> {
  claim every hold in result {
    state.is_true_hold(hold, now) and hold.slot.runs_into(outage)
  }

  claim every id: Text {
    if state.flights.row(id)?.held_slot() is some(slot) and slot.runs_into(outage) {
      any hold in result { hold.flight == id }
    }
  }

  state.flights.all_by(it => it.holding_on).keys().filter_map(id => {
    some(some(slot)) = state.flights.read(id, flight => flight.held_slot())
      else panic("the index has only flights with slots")
    if slot.runs_into(outage) { state.hold_of(id, state.flight(id), slot, now) } else { none }
  })
}

// The plane has missed its landing, and could still arrive that day to find the runway closed.
pub spec fn may_land_late_in(outage: Outage, flight: Flight, days: Days, now: Moment) -> Bool {
  :airborne(slot) = flight.status else return false
  outage.what is :runway and any arrives: Tick {
    slot.landing.end <= ticks.at_or_before(now) <= arrives
      and calendar.is_open_after(days, flight.date, arrives)
      and outage.span.start <= arrives < outage.span.end
  }
}

pub fn is_at_risk(flight: Flight, state: State, now: Moment) -> Bool {
  // The routes and the rules both call this, so only these claims would notice a risk that it
  // missed.
  claim if flight.held_slot() is some(slot) and is_hit(slot, state.outages, now) { result }
  claim every id: Text {
    if state.outages.row(id) is some(it) and may_land_late_in(it, flight, state.days, now) {
      result
    }
  }

  slot = flight.held_slot() else return false
  found = listed(state.outages, now)
  slot.runs_into_any(found) or found.any(it => shuts_out_late_plane(it, flight, state.days, now))
}

// A plane that's still in the air after its landing might arrive at any time until its day closes.
fn shuts_out_late_plane(outage: Outage, flight: Flight, days: Days, now: Moment) -> Bool {
  :airborne(slot) = flight.status else return false
  now_tick = ticks.at_or_before(now)
  if outage.what is not :runway or now_tick < slot.landing.end { return false }
  closes = days.read(flight.date, day => day.daylight.end) else panic("days aren't removed")
  now_tick < closes and outage.span.start < closes
}

spec fn is_risked_by(outage: Outage, id: Str, state: State, now: Moment) -> Bool {
  flight = state.flights.row(id) else return false
  slot = flight.held_slot() else return false
  slot.runs_into(outage) or may_land_late_in(outage, flight, state.days, now)
}

// Returns the flights that this one outage puts at risk, in the order of their booked landings.
pub fn flights_risked_by(outage: Outage, state: State, now: Moment) -> List<Text> {
  claim every id: Text {
    if is_risked_by(outage, id, state, now) { result.has(id) }
  }

  landings = state.flights.all_by(it => it.holding_on).keys().filter_map(id => {
    some((some(slot), is_shut_out)) = state.flights.read(id, flight => {
      (flight.held_slot(), shuts_out_late_plane(outage, flight, state.days, now))
    }) else panic("the index has only flights with slots")

    if is_shut_out or slot.runs_into(outage) { (id, slot.landing.start) } else { none }
  })

  // They're all found before they're sorted.
  prove every id: Text {
    if is_risked_by(outage, id, state, now) {
      any found in landings { found.0 == id }
    }
  }

  landings.sorted_by(((_, lands)) => lands).map(((id, _)) => id)
}
