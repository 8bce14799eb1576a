// Finds room for one more flight among slots that are already taken, and around any outages.
import ./airstrip { Crew, Day, StandNumber }
import ./slots { Facility, Load, Need, Outage, Slot, is_kept_off }
import ./ticks { Span, Tick }

// The slot gives the flight all that it needs, and is in nobody's way.
pub spec fn is_room(slot: Slot, day: Day, need: Need, taken: [Slot]) -> Bool {
  slot.meets(need, day) and every other in taken { not slot.clashes(other) }
}

spec fn is_gap(busy: [Span], start: Int, end: Int) -> Bool {
  every span in busy { end <= span.start or span.end <= start }
}

spec fn in_order(busy: [Span]) -> Bool {
  every i in 0..busy.size {
    every j in i..busy.size { busy[i].start <= busy[j].start }
  }
}

// Returns the earliest free span of that length which starts at `from` or later.
fn first_gap(busy: [Span], from: Tick, length: Int) -> Span {
  proved require in_order(busy)
  claim from <= result.start and result.end == result.start + length
  claim is_gap(busy, result.start, result.end)
  claim every earlier in from..result.start { not is_gap(busy, earlier, earlier + length) }

  var start = from
  for at, span in busy {
    // One pass is enough, since `start` is past every span so far.
    invariant from <= start and every passed in busy[..at] { passed.end <= start }

    // It has skipped no gap on the way.
    invariant every earlier in from..start { not is_gap(busy, earlier, earlier + length) }

    if start + length <= span.start { break }
    start = max(start, span.end)
  }

  Span { start, end: start + length }
}

spec fn is_in_service(what: Facility, start: Int, end: Int, outages: [Outage]) -> Bool {
  every outage in outages {
    outage.what != what or end <= outage.span.start or outage.span.end <= start
  }
}

fn times_out(what: Facility, outages: [Outage]) -> List<Span> {
  claim every span: Span {
    is_gap(result, span.start, span.end) == is_in_service(what, span.start, span.end, outages)
  }

  outages.filter_map(outage => if outage.what == what { outage.span } else { none })
}

fn runway_times(taken: [Slot], outages: [Outage]) -> List<Span> {
  claim in_order(result)
  claim every span: Span {
    is_gap(result, span.start, span.end)
      == (is_in_service(:runway, span.start, span.end, outages)
        and every other in taken { not other.uses_runway_in(span) })
  }

  in_use = taken.map(slot => slot.landing) + taken.map(slot => slot.departure)
  (in_use + times_out(:runway, outages)).sorted_by(span => span.start)
}

fn crew_times(taken: [Slot], outages: [Outage], crew: Crew) -> List<Span> {
  claim in_order(result)
  claim every span: Span {
    is_gap(result, span.start, span.end)
      == (is_in_service(:crew(crew.name), span.start, span.end, outages) and every other in taken {
        not (other.crew == crew.name and span.overlaps(other.unloading))
      })
  }

  at_work = taken.filter(slot => slot.crew == crew.name).map(slot => slot.unloading)
  (at_work + times_out(:crew(crew.name), outages)).sorted_by(span => span.start)
}

// A free landing and a stand to go to, which the plane would have to be gone from by `leave_by`.
data Opening { landing: Span, stand: StandNumber, leave_by: Tick }

spec fn is_vacant(stand: Int, start: Int, end: Int, taken: [Slot]) -> Bool {
  every other in taken {
    other.stand != stand or other.departure.end <= start or end <= other.landing.start
  }
}

spec fn is_open(opening: Opening, day: Day, need: Need, taken: [Slot]) -> Bool {
  landing = opening.landing
  max(need.window.land_from, day.daylight.start) <= landing.start <= need.window.land_by
    and landing.end == landing.start + need.load.aircraft.runway_ticks
    and opening.leave_by <= day.daylight.end
    and day.stands.any(stand => stand.number == opening.stand and need.load.fits_on(stand))
    and not is_kept_off(opening.stand, landing.start, need.blocks)
    and is_vacant(opening.stand, landing.start, opening.leave_by, taken)
    and is_in_service(:stand(opening.stand), landing.start, opening.leave_by, need.outages)
    and is_in_service(:runway, landing.start, landing.end, need.outages)
    and every other in taken { not other.uses_runway_in(landing) }
}

spec fn is_within(slot: Slot, opening: Opening) -> Bool {
  slot.landing == opening.landing
    and slot.stand == opening.stand
    and slot.departure.end <= opening.leave_by
}

// The result is `start` or earlier if a plane is on the stand then.
fn vacant_until(stand: Int, start: Tick, closes: Tick, taken: [Slot]) -> Tick {
  claim every end: Tick {
    (end <= result) == (end <= closes and is_vacant(stand, start, end, taken))
  }

  var until = closes
  for other in taken {
    if other.stand == stand and start < other.departure.end {
      until = min(until, other.landing.start)
    }
  }

  until
}

// The result is `start` or earlier if it's out then.
fn in_service_until(what: Facility, start: Tick, limit: Tick, outages: [Outage]) -> Tick {
  claim every end: Tick {
    (end <= result) == (end <= limit and is_in_service(what, start, end, outages))
  }

  var until = limit
  for outage in outages {
    if outage.what == what and start < outage.span.end { until = min(until, outage.span.start) }
  }

  until
}

fn find_openings(day: Day, need: Need, taken: [Slot]) -> List<Opening> {
  claim every opening in result { is_open(opening, day, need, taken) }
  claim every slot: Slot {
    if is_room(slot, day, need, taken) {
      any opening in result { is_within(slot, opening) }
    }
  }

  window = need.window
  (first, last) = (max(window.land_from, day.daylight.start), min(window.land_by, day.daylight.end))
  var found = List<Opening>()
  for start in first..last + 1 {
    invariant every slot: Slot {
      if is_room(slot, day, need, taken) and slot.landing.start < start {
        any opening in found { is_within(slot, opening) }
      }
    }

    found.append(openings_at(start, day, need, taken))
  }

  found
}

fn openings_at(start: Tick, day: Day, need: Need, taken: [Slot]) -> List<Opening> {
  proved require max(need.window.land_from, day.daylight.start) <= start <= need.window.land_by
  claim every opening in result { is_open(opening, day, need, taken) }
  claim every slot: Slot {
    if is_room(slot, day, need, taken) and slot.landing.start == start {
      any opening in result { is_within(slot, opening) }
    }
  }

  landing = Span { start, end: start + need.load.aircraft.runway_ticks }
  if taken.any(other => other.uses_runway_in(landing)) { return [] }
  if in_service_until(:runway, start, landing.end, need.outages) < landing.end { return [] }
  var found = List<Opening>()
  for at, stand in day.stands {
    // Each stand so far has its opening.
    invariant every slot: Slot {
      if is_room(slot, day, need, taken)
          and slot.landing == landing
          and any tried in day.stands[..at] {
            tried.number == slot.stand and need.load.fits_on(tried)
          } {
        any opening in found { is_within(slot, opening) }
      }
    }

    if not need.load.fits_on(stand) or is_kept_off(stand.number, start, need.blocks) { continue }
    vacant = vacant_until(stand.number, start, day.daylight.end, taken)
    leave_by = in_service_until(:stand(stand.number), start, vacant, need.outages)

    // No free visit that lands then can stay on this stand any longer.
    prove every slot: Slot {
      if is_room(slot, day, need, taken)
          and slot.landing == landing
          and slot.stand == stand.number {
        is_vacant(stand.number, start, slot.departure.end, taken)
          and is_in_service(:stand(stand.number), start, slot.departure.end, need.outages)
          and slot.departure.end <= vacant
          and slot.departure.end <= leave_by
      }
    }

    found.push(Opening { landing, stand: stand.number, leave_by })
  }

  found
}

// The same landing, stand and crew, with the cargo off and the plane gone at least as soon.
pub spec fn is_as_quick(visit: Slot, other: Slot) -> Bool {
  visit.landing == other.landing
    and visit.stand == other.stand
    and visit.crew == other.crew
    and visit.unloading.end <= other.unloading.end
    and visit.departure.end <= other.departure.end
}

// Returns the shortest free visit for each crew, landing time and stand that has one.
pub fn free_slots(day: Day, need: Need, taken: [Slot]) -> List<Slot> {
  claim every slot in result { is_room(slot, day, need, taken) }

  // A free slot is left out only for a quicker one, so if there's any room at all, some is found.
  claim every slot: Slot {
    if is_room(slot, day, need, taken) {
      any visit in result { is_as_quick(visit, slot) }
    }
  }

  openings = find_openings(day, need, taken)
  var found = List<Slot>()
  for at, crew in day.crews {
    invariant every slot: Slot {
      if is_room(slot, day, need, taken)
          and any tried in day.crews[..at] { slot.is_unloaded_by(tried, need.load) } {
        any visit in found { is_as_quick(visit, slot) }
      }
    }

    if need.load.can_use(crew) {
      found.append(slots_with_crew(crew, openings, day, need, taken))
    }
  }

  found
}

// A plane waits on its stand if the crew or the runway is busy. Doing each step as early as it can
// be done leaves the stand soonest, so no other timing could work where this one doesn't.
fn slots_with_crew(
  crew: Crew,
  openings: [Opening],
  day: Day,
  need: Need,
  taken: [Slot],
) -> List<Slot> {
  proved require day.crews.has(crew) and need.load.can_use(crew)
  proved require every opening in openings { is_open(opening, day, need, taken) }
  claim every slot in result { is_room(slot, day, need, taken) }
  claim every slot: Slot {
    if is_room(slot, day, need, taken)
        and slot.is_unloaded_by(crew, need.load)
        and any opening in openings { is_within(slot, opening) } {
      any visit in result { is_as_quick(visit, slot) }
    }
  }

  Need { load, window, outages, blocks: _ } = need
  (runway, crew_busy) = (runway_times(taken, outages), crew_times(taken, outages, crew))
  (on_runway, to_unload) = (load.aircraft.runway_ticks, load.unloading_ticks(crew))
  var found = List<Slot>()
  for at, opening in openings {
    // Each opening so far has given its quickest visit.
    invariant every slot: Slot {
      if is_room(slot, day, need, taken)
          and slot.is_unloaded_by(crew, load)
          and any tried in openings[..at] { is_within(slot, tried) } {
        any visit in found { is_as_quick(visit, slot) }
      }
    }

    // On a busy day, this rules out nearly every opening without a search.
    Opening { landing, stand, leave_by } = opening
    if landing.end + to_unload + on_runway > leave_by { continue }

    unloading = first_gap(crew_busy, landing.end, to_unload)
    departure = first_gap(runway, unloading.end, on_runway)
    prove every slot: Slot {
      if is_room(slot, day, need, taken)
          and slot.is_unloaded_by(crew, load)
          and is_within(slot, opening) {
        unloading.end <= slot.unloading.end and departure.end <= slot.departure.end
      }
    }

    if unloading.end <= window.unloaded_by and departure.end <= leave_by {
      found.push(Slot { landing, stand, crew: copy crew.name, unloading, departure })
    }
  }

  found
}
