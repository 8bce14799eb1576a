// Chooses a flight's slot. The flights that it displaces are those whose slots clash with that one.
import ./airstrip { Day }
import ./cargo { Priority }
import ./search { free_slots, is_as_quick }
import ./slots { Need, Slot }

// A slot that some flight already has.
pub data Hold { flight: Text, slot: Slot, priority: Priority, counts_as_airborne: Bool }

fn Hold.gives_way_to(self, rank: Int) -> Bool { not @counts_as_airborne and @priority.rank < rank }

// The claims have their own test, so that one slip can't change both.
spec fn is_below(rank: Int, hold: Hold) -> Bool {
  not hold.counts_as_airborne and hold.priority.rank < rank
}

// The slot would do for the new flight, and only flights on the ground with a lower rank are in its
// way.
spec fn takes_only_below(rank: Int, slot: Slot, day: Day, need: Need, holds: [Hold]) -> Bool {
  slot.meets(need, day) and every hold in holds {
    if slot.clashes(hold.slot) { is_below(rank, hold) }
  }
}

// If `displaced` were put back among the flights that `chosen` leaves alone, there would be no
// room, even if every less urgent flight on the ground went in its place.
pub spec fn has_to_go(displaced: Hold, chosen: Slot, day: Day, need: Need, holds: [Hold]) -> Bool {
  every slot: Slot {
    if slot.meets(need, day) and not slot.clashes(displaced.slot) {
      any kept in holds {
        slot.clashes(kept.slot)
          and not chosen.clashes(kept.slot)
          and not is_below(displaced.priority.rank, kept)
      }
    }
  }
}

// The slot would do for the new flight, and is clear of every flight that `chosen` leaves alone.
spec fn is_alternative(slot: Slot, chosen: Slot, day: Day, need: Need, holds: [Hold]) -> Bool {
  slot.meets(need, day) and every hold in holds {
    if slot.clashes(hold.slot) { chosen.clashes(hold.slot) }
  }
}

pub fn choose_slot(day: Day, need: Need, priority: Priority, holds: [Hold]) -> Slot? {
  claim if result is some(chosen) { chosen.meets(need, day) }

  // Airborne flights, and those of equal or higher priority, are never displaced.
  claim if result is some(chosen) { takes_only_below(priority.rank, chosen, day, need, holds) }

  // A flight is displaced only if putting it back would make the booking impossible, whichever less
  // urgent flights gave way.
  claim if result is some(chosen) {
    every hold in holds {
      if chosen.clashes(hold.slot) { has_to_go(hold, chosen, day, need, holds) }
    }
  }

  // Nobody is displaced if there's a free slot, or one that only costs less urgent flights theirs.
  claim if result is some(chosen) {
    every hold in holds {
      if chosen.clashes(hold.slot) {
        every slot: Slot {
          not takes_only_below(hold.priority.rank, slot, day, need, holds)
        }
      }
    }
  }

  // No slot that's free among the flights that stay is better.
  claim if result is some(chosen) {
    every slot: Slot {
      if is_alternative(slot, chosen, day, need, holds) { not slot.is_better_than(chosen, day) }
    }
  }

  // Whatever counts as better, the cargo is never unloaded later than it need be.
  claim if result is some(chosen) {
    every slot: Slot {
      if is_alternative(slot, chosen, day, need, holds) {
        chosen.unloading.end <= slot.unloading.end
      }
    }
  }

  // A flight is turned away only if no room can be made for it.
  claim if result is none {
    every slot: Slot { not takes_only_below(priority.rank, slot, day, need, holds) }
  }

  if best_free_slot(day, need, holds) is some(slot) { return slot }

  // Each round lets flights of one more rank give way.
  for rank in 1..priority.rank + 1 {
    invariant every slot: Slot { not takes_only_below(rank - 1, slot, day, need, holds) }

    staying = holds.filter(hold => not hold.gives_way_to(rank))
    if least_harmful_slot(day, need, staying, holds) is some(slot) {
      return best_alternative(put_flights_back(slot, day, need, holds), day, need, holds)
    }
  }

  none
}

// Chooses among the quickest slots that are clear of `staying`.
fn least_harmful_slot(day: Day, need: Need, staying: [Hold], holds: [Hold]) -> Slot? {
  claim if result is some(slot) {
    is_free(slot, day, need, staying)
  } else {
    every slot: Slot { not is_free(slot, day, need, staying) }
  }

  found = slots_around(staying, day, need)
  if found.is_empty() { return none }
  kinds = kinds_by_crew(day)
  found.min_by(slot => (harm(slot, holds), preference(slot, day, kinds)))
}

// Counts the flights in the slot's way at each priority, the most urgent first. So in a comparison,
// one flight outweighs any number of less urgent ones.
fn harm(slot: Slot, holds: [Hold]) -> List<Int> {
  var counts = List.filled(Priority.all.size, 0)
  for hold in holds {
    if slot.clashes(hold.slot) { counts[hold.priority.rank] += 1 }
  }

  counts.reversed()
}

// The flight is in the way of `proposed`, or could go in place of one that is.
spec fn may_have_to_go(hold: Hold, proposed: Slot, holds: [Hold]) -> Bool {
  proposed.clashes(hold.slot) or any other in holds {
    proposed.clashes(other.slot) and is_below(other.priority.rank, hold)
  }
}

// Tries putting each displaced flight back, the most urgent first, and moves the new one to suit.
// That may displace less urgent flights, whose turn is still to come. It gives a flight that
// couldn't go back no more room than it was tried with, so one pass is enough.
fn put_flights_back(proposed: Slot, day: Day, need: Need, holds: [Hold]) -> Slot {
  proved require proposed.meets(need, day)
  claim result.meets(need, day)
  claim every hold in holds {
    if result.clashes(hold.slot) {
      may_have_to_go(hold, proposed, holds) and has_to_go(hold, result, day, need, holds)
    }
  }

  by_urgency = holds.sorted_by(hold => -hold.priority.rank)
  var chosen = copy proposed
  for at, returning in by_urgency {
    invariant chosen.meets(need, day)

    invariant every hold in holds {
      if chosen.clashes(hold.slot) { may_have_to_go(hold, proposed, holds) }
    }

    invariant every tried in by_urgency[..at] {
      if chosen.clashes(tried.slot) { has_to_go(tried, chosen, day, need, holds) }
    }

    if not chosen.clashes(returning.slot) { continue }
    staying = holds.filter(hold => {
      hold == returning
        or not (chosen.clashes(hold.slot) or hold.gives_way_to(returning.priority.rank))
    })

    if least_harmful_slot(day, need, staying, holds) is some(slot) {
      // Any flight that's newly displaced is less urgent than all that have been tried.
      prove every tried in by_urgency[..at] {
        every hold in holds {
          if slot.clashes(hold.slot) {
            chosen.clashes(hold.slot) or is_below(tried.priority.rank, hold)
          }
        }
      }

      chosen = slot
    }
  }

  chosen
}

// `proposed` settles who is displaced, but it was timed as if other flights might go too. So a slot
// that waits for one of those, or fits around it, may be better.
fn best_alternative(proposed: Slot, day: Day, need: Need, holds: [Hold]) -> Slot {
  proved require proposed.meets(need, day)
  claim is_alternative(result, proposed, day, need, holds)
  claim every slot: Slot {
    if is_alternative(slot, proposed, day, need, holds) { not slot.is_better_than(result, day) }
  }

  staying = holds.filter(hold => not proposed.clashes(hold.slot))
  best_free_slot(day, need, staying) else panic("the proposed slot is free among them")
}

// Returns the best slot that displaces nobody.
pub fn best_free_slot(day: Day, need: Need, holds: [Hold]) -> Slot? {
  claim if result is some(slot) { is_free(slot, day, need, holds) }
  claim if result is some(best) {
    every slot: Slot {
      if is_free(slot, day, need, holds) { not slot.is_better_than(best, day) }
    }
  }

  claim if result is none {
    every slot: Slot { not is_free(slot, day, need, holds) }
  }

  found = slots_around(holds, day, need)
  if found.is_empty() { return none }
  kinds = kinds_by_crew(day)
  found.min_by(slot => preference(slot, day, kinds))
}

spec fn is_free(slot: Slot, day: Day, need: Need, holds: [Hold]) -> Bool {
  slot.meets(need, day) and every hold in holds { not slot.clashes(hold.slot) }
}

fn slots_around(holds: [Hold], day: Day, need: Need) -> List<Slot> {
  claim every slot in result { is_free(slot, day, need, holds) }
  claim every slot: Slot {
    if is_free(slot, day, need, holds) {
      any visit in result { is_as_quick(visit, slot) }
    }
  }

  free_slots(day, need, holds.map(hold => hold.slot))
}

spec fn are_kinds_by_crew(kinds: [Int], day: Day) -> Bool {
  kinds.size == day.crews.size
    and every at, crew in day.crews { kinds[at] == Set.of(crew.equipment).size }
}

// Counts each crew's kinds of equipment. That's slow, so a search does it once, if it finds any
// slots.
fn kinds_by_crew(day: Day) -> List<Int> {
  claim are_kinds_by_crew(result, day)

  day.crews.map(crew => Set.of(crew.equipment).size)
}

// Lower is better. The cargo should be off soonest, and then the stay should be shortest. After
// that, large stands and well equipped crews are saved for flights that need them.
fn preference(slot: Slot, day: Day, kinds: [Int]) -> (Int, i128, Int, Int) {
  proved require are_kinds_by_crew(kinds, day)
  proved require day.stands.any(stand => stand.number == slot.stand)
  proved require day.crews.any(crew => crew.name == slot.crew)
  claim result.3 == slots.crew_kinds(slot.crew, day)
  claim never panics  // A claim that compares every possible slot would say nothing if this could.

  stand = day.stands.first_where(it => it.number == slot.stand) else panic("it's that day's stand")
  crew_at = day.crews.find_where(it => it.name == slot.crew) else panic("it's that day's crew")
  (slot.unloading.end, slot.parking().length(), stand.largest.rank, kinds[crew_at])
}
