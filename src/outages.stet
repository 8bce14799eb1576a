// Which outages are in force, and which slots meet them.
import ./airstrip { Day }
import ./planner { Hold }
import ./slots { Load, Outage, Slot }
import ./state { Outages, State }
import ./ticks { Span, Tick }

// The slot meets an outage that hasn't ended or been lifted.
pub spec fn is_hit(slot: Slot, outages: Outages, now: Moment) -> Bool {
  any id: Text {
    outages.row(id) is some(outage)
      and ticks.at_or_before(now) < outage.span.end
      and slot.runs_into(outage)
  }
}

pub fn listed(outages: Outages, now: Moment) -> List<Outage> {
  claim every slot: Slot { slot.runs_into_any(result) == is_hit(slot, outages, now) }

  outages.all_by(it => it.ends).after(ticks.at_or_before(now)).keys().map(id => {
    outages.get(id) else panic("the index has only stored outages")
  })
}

// These keep out each of that day's slots that meets an outage, and no others.
pub spec fn are_true_outages(found: [Outage], outages: Outages, day: Day, now: Moment) -> Bool {
  every slot: Slot {
    every load: Load {
      if slot.serves(load, day) { slot.runs_into_any(found) == is_hit(slot, outages, now) }
    }
  }
}

pub fn during(day: Day, outages: Outages, now: Moment) -> List<Outage> {
  claim are_true_outages(result, outages, day, now)

  listed(outages, now).filter(outage => outage.span.overlaps(day.daylight))
}

pub spec fn has_stand_out(stand: Int, outages: Outages, now_tick: Int) -> Bool {
  any id: Text {
    outages.row(id) is some(outage)
      and outage.what is :stand(number)
      and number == stand
      and outage.span.start <= now_tick < outage.span.end
  }
}

pub fn is_stand_out(stand: Int, outages: Outages, now_tick: Tick) -> Bool {
  claim result == has_stand_out(stand, outages, now_tick)

  to_end = outages.all_by(it => it.ends).after(now_tick).values()
  to_end.any(
    outage => outage.what is :stand(number) and number == stand and outage.span.start <= now_tick
  )
}

spec fn closure_of(id: Str, outages: Outages, now_tick: Int) -> Span? {
  outage = try outages.row(id)
  if outage.what is :runway and now_tick < outage.span.end { outage.span } else { none }
}

// These are the times of the listed runway outages, and of no others.
pub spec fn are_runway_closures(spans: [Span], outages: Outages, now_tick: Int) -> Bool {
  are_listed = every span in spans {
    any id: Text { closure_of(id, outages, now_tick) == span }
  }

  are_listed and every id: Text {
    if closure_of(id, outages, now_tick) is some(span) { spans.has(span) }
  }
}

pub fn runway_closures(outages: Outages, now_tick: Tick) -> List<Span> {
  claim are_runway_closures(result, outages, now_tick)

  ids = outages.all_by(it => it.ends).after(now_tick).keys()

  // The index leaves out those that have ended.
  prove every id in ids { outages.row(id) is some(it) and now_tick < it.span.end }
  ids.filter_map(id => {
    outage = outages.get(id) else panic("the index has only stored outages")
    if outage.what is :runway { outage.span } else { none }
  })
}

// This goes by the slots' own times, since a day's hours may have changed after a visit on it.
pub fn holds_meeting(outage: Outage, state: State, now: Moment) -> List<Hold> {
  claim every hold in result {
    state.is_true_hold(hold, now) and hold.slot.runs_into(outage)
  }

  claim every id: Text {
    if state.flights.row(id)?.held_slot() is some(slot) and slot.runs_into(outage) {
      any hold in result { hold.flight == id }
    }
  }

  state.flights.all_by(it => it.holding_on).keys().filter_map(id => {
    some(some(slot)) = state.flights.read(id, flight => flight.held_slot())
      else panic("the index has only flights with slots")
    if slot.runs_into(outage) { state.hold_of(id, state.flight(id), slot, now) } else { none }
  })
}
