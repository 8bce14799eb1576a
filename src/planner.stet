// Chooses a flight's slot. The flights that it displaces are those whose slots clash with that one.
import ./airstrip { Day }
import ./cargo { Priority }
import ./search { free_slots, is_as_quick }
import ./slots { Need, Slot }

// A slot that some flight already has. One that has landed counts as airborne too.
pub data Hold { flight: Text, slot: Slot, priority: Priority, is_airborne: Bool }

spec fn is_below(rank: Int, hold: Hold) -> Bool {
  not hold.is_airborne and hold.priority.rank < rank
}

// The slot would do for the new flight, and only flights on the ground with a lower rank are in its
// way.
spec fn takes_only_below(rank: Int, slot: Slot, day: Day, need: Need, holds: [Hold]) -> Bool {
  slot.meets(need, day) and every hold in holds {
    if slot.clashes(hold.slot) { is_below(rank, hold) }
  }
}

// If `displaced` were put back among the flights that `chosen` leaves alone, there would be no
// room, even if every less urgent flight on the ground went in its place.
spec fn has_to_go(displaced: Hold, chosen: Slot, day: Day, need: Need, holds: [Hold]) -> Bool {
  every slot: Slot {
    if slot.meets(need, day) and not slot.clashes(displaced.slot) {
      any kept in holds {
        slot.clashes(kept.slot)
          and not chosen.clashes(kept.slot)
          and not is_below(displaced.priority.rank, kept)
      }
    }
  }
}

// The slot would do for the new flight, and is clear of every flight that `chosen` leaves alone.
spec fn is_alternative(slot: Slot, chosen: Slot, day: Day, need: Need, holds: [Hold]) -> Bool {
  slot.meets(need, day) and every hold in holds {
    if slot.clashes(hold.slot) { chosen.clashes(hold.slot) }
  }
}

pub fn choose_slot(day: Day, need: Need, priority: Priority, holds: [Hold]) -> Slot? {
  claim if result is some(chosen) { chosen.meets(need, day) }

  // Airborne flights, and those of equal or higher priority, are never displaced.
  claim if result is some(chosen) { takes_only_below(priority.rank, chosen, day, need, holds) }

  // A flight is displaced only if putting it back would make the booking impossible, whichever less
  // urgent flights gave way.
  claim if result is some(chosen) {
    every hold in holds {
      if chosen.clashes(hold.slot) { has_to_go(hold, chosen, day, need, holds) }
    }
  }

  // Nobody is displaced if there's a free slot, or one that only costs less urgent flights theirs.
  claim if result is some(chosen) {
    every hold in holds {
      if chosen.clashes(hold.slot) {
        every slot: Slot {
          not takes_only_below(hold.priority.rank, slot, day, need, holds)
        }
      }
    }
  }

  // No slot that's free among the flights that stay is better.
  claim if result is some(chosen) {
    every slot: Slot {
      if is_alternative(slot, chosen, day, need, holds) { not slot.is_better_than(chosen, day) }
    }
  }

  // Whatever counts as better, the cargo is never unloaded later than it need be.
  claim if result is some(chosen) {
    every slot: Slot {
      if is_alternative(slot, chosen, day, need, holds) {
        chosen.unloading.end <= slot.unloading.end
      }
    }
  }

  // A flight is turned away only if no room can be made for it.
  claim if result is none {
    every slot: Slot { not takes_only_below(priority.rank, slot, day, need, holds) }
  }

  if best_free_slot(day, need, holds) is some(slot) { return slot }

  // Each round lets flights of one more rank give way.
  for rank in 1..priority.rank + 1 {
    invariant every slot: Slot { not takes_only_below(rank - 1, slot, day, need, holds) }

    staying = holds.filter(hold => hold.is_airborne or hold.priority.rank >= rank)
    least_harmful = slots_around(staying, day, need)
      .min_by(slot => (holds.count(hold => slot.clashes(hold.slot)), preference(slot, day)))
    if least_harmful is some(slot) {
      return best_alternative(put_flights_back(slot, day, need, holds), day, need, holds)
    }
  }

  none
}

// Tries putting each displaced flight back, the most urgent first, and moves the new one to suit.
// That only takes room away, so a flight that couldn't go back needn't be tried again.
fn put_flights_back(proposed: Slot, day: Day, need: Need, holds: [Hold]) -> Slot {
  proved require proposed.meets(need, day)
  claim result.meets(need, day)
  claim every hold in holds {
    if result.clashes(hold.slot) {
      proposed.clashes(hold.slot) and has_to_go(hold, result, day, need, holds)
    }
  }

  by_urgency = holds.sorted_by(hold => -hold.priority.rank)
  var chosen = copy proposed
  for at, returning in by_urgency {
    invariant chosen.meets(need, day)

    // Moving the new flight never displaces anyone else.
    invariant every hold in holds {
      if chosen.clashes(hold.slot) { proposed.clashes(hold.slot) }
    }

    invariant every tried in by_urgency[..at] {
      if chosen.clashes(tried.slot) { has_to_go(tried, chosen, day, need, holds) }
    }

    if not chosen.clashes(returning.slot) { continue }
    staying = holds.filter(hold => hold == returning or not chosen.clashes(hold.slot))
    if best_free_slot(day, need, staying) is some(slot) { chosen = slot }
  }

  chosen
}

// `proposed` settles who is displaced, but it was timed as if other flights might go too. So a slot
// that waits for one of those, or fits around it, may be better.
fn best_alternative(proposed: Slot, day: Day, need: Need, holds: [Hold]) -> Slot {
  proved require proposed.meets(need, day)
  claim is_alternative(result, proposed, day, need, holds)
  claim every slot: Slot {
    if is_alternative(slot, proposed, day, need, holds) { not slot.is_better_than(result, day) }
  }

  staying = holds.filter(hold => not proposed.clashes(hold.slot))
  best_free_slot(day, need, staying) else panic("the proposed slot is free among them")
}

// Returns the best slot that displaces nobody.
pub fn best_free_slot(day: Day, need: Need, holds: [Hold]) -> Slot? {
  claim if result is some(slot) { is_free(slot, day, need, holds) }
  claim if result is some(best) {
    every slot: Slot {
      if is_free(slot, day, need, holds) { not slot.is_better_than(best, day) }
    }
  }

  claim if result is none {
    every slot: Slot { not is_free(slot, day, need, holds) }
  }

  slots_around(holds, day, need).min_by(slot => preference(slot, day))
}

spec fn is_free(slot: Slot, day: Day, need: Need, holds: [Hold]) -> Bool {
  slot.meets(need, day) and every hold in holds { not slot.clashes(hold.slot) }
}

fn slots_around(holds: [Hold], day: Day, need: Need) -> List<Slot> {
  claim every slot in result { is_free(slot, day, need, holds) }
  claim every slot: Slot {
    if is_free(slot, day, need, holds) {
      any visit in result { is_as_quick(visit, slot) }
    }
  }

  free_slots(day, need, holds.map(hold => hold.slot))
}

// Lower is better. The cargo should be off soonest, and then the stay should be shortest. After
// that, large stands and well equipped crews are saved for flights that need them.
fn preference(slot: Slot, day: Day) -> (Int, i128, Int, Int) {
  proved require day.stands.any(stand => stand.number == slot.stand)
  proved require day.crews.any(crew => crew.name == slot.crew)
  claim never panics  // A claim that compares every possible slot would say nothing if this could.

  stand = day.stands.first_where(it => it.number == slot.stand) else panic("it's that day's stand")
  crew = day.crews.first_where(it => it.name == slot.crew) else panic("it's that day's crew")
  (slot.unloading.end, slot.parking().length(), stand.largest.rank, crew.equipment.size)
}
