// Which outages are in force, and which slots meet them.
import ./airstrip { Day }
import ./planner { Hold }
import ./slots { Load, Outage, Slot }
import ./state { Outages, State }
import ./ticks

// The slot meets an outage that hasn't ended or been lifted.
pub spec fn is_hit(slot: Slot, outages: Outages, now: Moment) -> Bool {
  any id: Text {
    outages.row(id) is some(outage)
      and ticks.at_or_before(now) < outage.span.end
      and slot.runs_into(outage)
  }
}

// These are the outages that haven't ended or been lifted, and no others.
pub spec fn are_listed(found: [Outage], outages: Outages, now_tick: Int) -> Bool {
  are_stored = every outage in found {
    now_tick < outage.span.end and any id: Text { outages.row(id) == outage }
  }

  are_stored and every id: Text {
    if outages.row(id) is some(outage) and now_tick < outage.span.end { found.has(outage) }
  }
}

pub fn listed(outages: Outages, now: Moment) -> List<Outage> {
  claim are_listed(result, outages, ticks.at_or_before(now))
  claim every slot: Slot { slot.runs_into_any(result) == is_hit(slot, outages, now) }

  outages.all_by(it => it.ends).after(ticks.at_or_before(now)).keys().map(id => {
    outages.get(id) else panic("the index has only stored outages")
  })
}

// These keep out each of that day's slots that meets an outage, and no others.
pub spec fn are_true_outages(found: [Outage], outages: Outages, day: Day, now: Moment) -> Bool {
  every slot: Slot {
    every load: Load {
      if slot.serves(load, day) { slot.runs_into_any(found) == is_hit(slot, outages, now) }
    }
  }
}

pub fn during(day: Day, outages: Outages, now: Moment) -> List<Outage> {
  claim are_true_outages(result, outages, day, now)

  listed(outages, now).filter(outage => outage.span.overlaps(day.daylight))
}

// This goes by the slots' own times, since a day's hours may have changed after a visit on it.
pub fn holds_meeting(outage: Outage, state: State, now: Moment) -> List<Hold> {
  claim every hold in result {
    state.is_true_hold(hold, now) and hold.slot.runs_into(outage)
  }

  claim every id: Text {
    if state.flights.row(id)?.held_slot() is some(slot) and slot.runs_into(outage) {
      any hold in result { hold.flight == id }
    }
  }

  met = state.slots_where((_, slot) => slot.runs_into(outage))
  met.map(((id, slot)) => state.hold_of(id, state.flight(id), slot, now))
}
