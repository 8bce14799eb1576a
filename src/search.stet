// Finds room for one more flight among slots that are already taken.
import ./airstrip { Crew, Day, Stand }
import ./slots { Load, Need, Slot }
import ./ticks { Span, Tick }

// The slot gives the flight all that it needs, and is in nobody's way.
pub spec fn is_room(slot: Slot, day: Day, need: Need, taken: [Slot]) -> Bool {
  slot.meets(need, day) and every other in taken { not slot.clashes(other) }
}

spec fn is_gap(busy: [Span], start: Int, end: Int) -> Bool {
  every span in busy { end <= span.start or span.end <= start }
}

spec fn in_order(busy: [Span]) -> Bool {
  every i in 0..busy.size {
    every j in i..busy.size { busy[i].start <= busy[j].start }
  }
}

// Returns the earliest free span of that length which starts at `from` or later.
fn first_gap(busy: [Span], from: Tick, length: Int) -> Span {
  proved require in_order(busy)
  claim from <= result.start and result.end == result.start + length
  claim is_gap(busy, result.start, result.end)
  claim every earlier in from..result.start { not is_gap(busy, earlier, earlier + length) }

  var start = from
  for at, span in busy {
    invariant from <= start and every passed in busy[..at] { passed.end <= start }
    invariant every earlier in from..start { not is_gap(busy, earlier, earlier + length) }

    if start + length <= span.start { break }
    start = max(start, span.end)
  }

  Span { start, end: start + length }
}

fn runway_times(taken: [Slot]) -> List<Span> {
  claim in_order(result)
  claim every span: Span {
    is_gap(result, span.start, span.end) == every other in taken { not other.uses_runway_in(span) }
  }

  (taken.map(slot => slot.landing) + taken.map(slot => slot.departure)).sorted_by(
    span => span.start
  )
}

fn crew_times(taken: [Slot], crew: Crew) -> List<Span> {
  claim in_order(result)
  claim every span: Span {
    is_gap(result, span.start, span.end) == every other in taken {
      not (other.crew == crew.name and span.overlaps(other.unloading))
    }
  }

  taken
    .filter(slot => slot.crew == crew.name)
    .map(slot => slot.unloading)
    .sorted_by(span => span.start)
}

// Returns the shortest free visit for each crew, landing time and stand that has one.
pub fn free_slots(day: Day, need: Need, taken: [Slot]) -> List<Slot> {
  claim every slot in result { is_room(slot, day, need, taken) }

  // If there's any room at all, some is found.
  claim every slot: Slot {
    if is_room(slot, day, need, taken) { not result.is_empty() }
  }

  var found = List<Slot>()
  for at, crew in day.crews {
    invariant every slot in found { is_room(slot, day, need, taken) }
    invariant every slot: Slot {
      if is_room(slot, day, need, taken) and found.is_empty() {
        every tried in day.crews[..at] { not slot.is_unloaded_by(tried, need.load) }
      }
    }

    if need.load.can_use(crew) { found.append(slots_with_crew(crew, day, need, taken)) }
  }

  found
}

// A plane waits on its stand if the crew or the runway is busy. Doing each step as early as it can
// be done leaves the stand soonest, so no other timing could work where this one doesn't.
fn slots_with_crew(crew: Crew, day: Day, need: Need, taken: [Slot]) -> List<Slot> {
  proved require day.crews.has(crew) and need.load.can_use(crew)
  claim every slot in result { is_room(slot, day, need, taken) }
  claim every slot: Slot {
    if is_room(slot, day, need, taken) and slot.is_unloaded_by(crew, need.load) {
      not result.is_empty()
    }
  }

  Need { load, window } = need
  (runway, crew_busy) = (runway_times(taken), crew_times(taken, crew))
  (on_runway, to_unload) = (load.aircraft.runway_ticks, load.unloading_ticks(crew))
  (first, last) = (max(window.land_from, day.daylight.start), min(window.land_by, day.daylight.end))
  var found = List<Slot>()
  for start in first..last + 1 {
    invariant every slot in found { is_room(slot, day, need, taken) }
    invariant every slot: Slot {
      if is_room(slot, day, need, taken) and slot.is_unloaded_by(crew, load) and found.is_empty() {
        start <= slot.landing.start
      }
    }

    landing = first_gap(runway, start, on_runway)
    if landing.start != start { continue }
    unloading = first_gap(crew_busy, landing.end, to_unload)
    departure = first_gap(runway, unloading.end, on_runway)
    prove every slot: Slot {
      if is_room(slot, day, need, taken)
          and slot.is_unloaded_by(crew, load)
          and slot.landing.start == start {
        unloading.end <= slot.unloading.end and departure.end <= slot.departure.end
      }
    }

    if unloading.end > window.unloaded_by or departure.end > day.daylight.end { continue }
    found.append(
      day.stands
        .filter(stand => load.fits_on(stand))
        .map(stand => Slot { landing, stand: stand.number, crew: crew.name, unloading, departure })
        .filter(slot => not taken.any(other => slot.competes_for(:stand, other)))
    )
  }

  found
}
