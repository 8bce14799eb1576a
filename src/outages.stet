// Which outages are in force, which slots meet them, and which flights they put at risk.
import ./airstrip { Day }
import ./calendar
import ./flight { Flight }
import ./planner { Hold }
import ./slots { Load, Outage, Slot }
import ./state { Days, Outages, State }
import ./ticks { Tick }

// The slot meets an outage that hasn't ended or been lifted.
pub spec fn is_hit(slot: Slot, outages: Outages, now: Moment) -> Bool {
  any id: Text {
    outages.row(id) is some(outage)
      and ticks.at_or_before(now) < outage.span.end
      and slot.runs_into(outage)
  }
}

pub fn listed(outages: Outages, now: Moment) -> List<Outage> {
  claim every slot: Slot { slot.runs_into_any(result) == is_hit(slot, outages, now) }

  outages.all_by(it => it.ends).after(ticks.at_or_before(now)).keys().map(id => {
    outages.get(id) else panic("the index has only stored outages")
  })
}

// These keep out each of that day's slots that meets an outage, and no others.
pub spec fn are_true_outages(found: [Outage], outages: Outages, day: Day, now: Moment) -> Bool {
  every slot: Slot {
    every load: Load {
      if slot.serves(load, day) { slot.runs_into_any(found) == is_hit(slot, outages, now) }
    }
  }
}

pub fn during(day: Day, outages: Outages, now: Moment) -> List<Outage> {
  claim are_true_outages(result, outages, day, now)

  listed(outages, now).filter(outage => outage.span.overlaps(day.daylight))
}

pub spec fn has_stand_out(stand: Int, outages: Outages, tick: Int) -> Bool {
  any id: Text {
    outages.row(id) is some(outage)
      and outage.what is :stand(number)
      and number == stand
      and outage.span.start <= tick < outage.span.end
  }
}

pub fn is_stand_out(stand: Int, outages: Outages, tick: Tick) -> Bool {
  claim result == has_stand_out(stand, outages, tick)

  to_end = outages.all_by(it => it.ends).after(tick).values()
  to_end.any(
    outage => outage.what is :stand(number) and number == stand and outage.span.start <= tick
  )
}

// This goes by the slots' own times, since a day's hours may have changed after a visit on it.
pub fn holds_meeting(outage: Outage, state: State, now: Moment) -> List<Hold> {
  claim every hold in result {
    state.is_true_hold(hold, now) and hold.slot.runs_into(outage)
  }

  claim every id: Text {
    if state.flights.row(id)?.held_slot() is some(slot) and slot.runs_into(outage) {
      any hold in result { hold.flight == id }
    }
  }

  state.flights.all_by(it => it.holding_on).keys().filter_map(id => {
    some(some(slot)) = state.flights.read(id, flight => flight.held_slot())
      else panic("the index has only flights with slots")
    if slot.runs_into(outage) { state.hold_of(id, state.flight(id), slot, now) } else { none }
  })
}

// The plane has missed its landing, and could still arrive that day to find the runway closed.
pub spec fn may_land_late_in(outage: Outage, flight: Flight, days: Days, now: Moment) -> Bool {
  :airborne(slot) = flight.status else return false
  outage.what is :runway and any arrives: Tick {
    slot.landing.end <= ticks.at_or_before(now) <= arrives
      and calendar.is_open_after(days, flight.date, arrives)
      and outage.span.start <= arrives < outage.span.end
  }
}

pub fn is_at_risk(flight: Flight, state: State, now: Moment) -> Bool {
  // The routes and the rules both call this, so only these claims would notice a risk that it
  // missed.
  claim if flight.held_slot() is some(slot) and is_hit(slot, state.outages, now) { result }
  claim every id: Text {
    if state.outages.row(id) is some(it) and may_land_late_in(it, flight, state.days, now) {
      result
    }
  }

  flight.held_slot() is some(slot) and slot.runs_into_any(listed(state.outages, now))
}
