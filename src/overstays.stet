// A plane that's there outside its booking, as when it breaks down, still fills its stand.
import time { Date }
import ./airstrip { Day, Stand, StandNumber }
import ./calendar
import ./flight { Flight }
import ./slots { Block, Load, Slot }
import ./state { Days, State }
import ./ticks { Tick }

spec fn is_overdue_on(stand: Int, flight: Flight, days: Days, tick: Int) -> Bool {
  :landed(slot) | :airborne(slot) = flight.status else return false
  slot.stand == stand
    and slot.departure.end <= tick
    and (flight.status is :landed(_) or calendar.is_open_after(days, flight.date, tick))
}

spec fn has_overdue(state: State, stand: Int, tick: Int) -> Bool {
  any id: Text {
    state.flights.row(id) is some(flight) and is_overdue_on(stand, flight, state.days, tick)
  }
}

// A plane is on that stand already, and its booking begins after `tick`.
spec fn has_early(state: State, stand: Int, tick: Int) -> Bool {
  any id: Text {
    state.flights.row(id)?.status is some(:landed(slot))
      and slot.stand == stand
      and tick < slot.landing.start
  }
}

pub spec fn has_landed_for(stand: Int, state: State, id: Str) -> Bool {
  state.flights.row(id)?.status is some(:landed(slot)) and slot.stand == stand
}

// Counts up to three, which is enough to fill the airstrip.
spec fn planes_for(stand: Int, state: State) -> Int {
  has_one = any a: Text { has_landed_for(stand, state, a) }
  has_two = any a: Text {
    has_landed_for(stand, state, a) and any b: Text { has_landed_for(stand, state, b) and a != b }
  }

  has_three = any a: Text {
    has_landed_for(stand, state, a) and any b: Text {
      has_landed_for(stand, state, b)
        and a != b
        and any c: Text { has_landed_for(stand, state, c) and a != c and b != c }
    }
  }

  if has_three { 3 } else if has_two { 2 } else if has_one { 1 } else { 0 }
}

spec fn is_spare(state: State, stand: Int, tick: Int) -> Bool {
  planes_for(stand, state) == 0 and not has_overdue(state, stand, tick)
}

spec fn is_first_spare(state: State, day: Day, stand: Stand, tick: Int) -> Bool {
  every other in day.stands {
    not is_spare(state, other.number, tick)
      or other.largest.rank < stand.largest.rank
      or (other.largest == stand.largest and stand.number <= other.number)
  }
}

// A stand's second plane takes the first spare stand, and its third takes the only other. If two
// stands have a second plane, at most one is spare.
spec fn has_extra_plane(state: State, date: Date, number: Int, tick: Int) -> Bool {
  day = state.days.row(date) else return false
  most = max(planes_for(1, state), max(planes_for(2, state), planes_for(3, state)))
  is_spare(state, number, tick) and any stand in day.stands {
    stand.number == number
      and (most == 3 or (most == 2 and is_first_spare(state, day, stand, tick)))
  }
}

// That stand can't be given out for a slot that begins at `start`.
pub spec fn is_blocked(state: State, date: Date, stand: Int, start: Int, now: Moment) -> Bool {
  tick = ticks.at_or_before(now)
  calendar.closes_next(state.days, date, tick)
    and (has_overdue(state, stand, tick)
      or has_early(state, stand, max(tick, start))
      or has_extra_plane(state, date, stand, tick))
}

pub spec fn is_usable(state: State, date: Date, slot: Slot, load: Load, now: Moment) -> Bool {
  day = state.days.row(date) else return false
  slot.serves(load, day) and not is_blocked(state, date, slot.stand, slot.landing.start, now)
}

// These keep out every slot that's blocked, and no others.
pub spec fn are_true_blocks(blocks: [Block], state: State, date: Date, now: Moment) -> Bool {
  every stand: StandNumber {
    every start: Tick {
      slots.is_kept_off(stand, start, blocks) == is_blocked(state, date, stand, start, now)
    }
  }
}

// Returns one block for each stand that has any, in the order of their numbers. Only the next day
// to close has them, or next week's flights would be displaced for a few minutes' delay.
pub fn blocks_on(state: State, date: Date, now: Moment) -> List<Block> {
  claim are_true_blocks(result, state, date, now)

  tick = ticks.at_or_before(now)
  if not calendar.is_next_to_close(state, date, tick) { return [] }
  under_way = state.flights.all_by(it => it.under_way).to_list()
  prove are_under_way(under_way, state)

  var blocks = List<Block>()
  for stand in 1..4 {
    invariant every other: StandNumber {
      every start: Tick {
        slots.is_kept_off(other, start, blocks)
          == (other < stand and is_blocked(state, date, other, start, now))
      }
    }

    occupancy = occupancy_of(stand, under_way, state, tick)
    if occupancy.has_overdue {
      blocks.push(Block { stand, until: none })  // Nobody knows when it will leave.
    } else if tick < occupancy.early_until {
      blocks.push(Block { stand, until: occupancy.early_until })
    }
  }

  blocks
}

// What the reports say of one stand. If it has no early plane, `early_until` is now.
data Occupancy { has_overdue: Bool, early_until: Tick }

spec fn are_under_way(rows: [(Text, Flight)], state: State) -> Bool {
  are_stored = every (id, flight) in rows { state.flights.row(id) == flight }
  are_stored and every id: Text {
    if state.flights.row(id) is some(flight) and flight.status is :airborne(_) | :landed(_) {
      any row in rows { row.0 == id }
    }
  }
}

fn occupancy_of(stand: Int, under_way: [(Text, Flight)], state: State, now: Tick) -> Occupancy {
  proved require are_under_way(under_way, state)
  claim result.has_overdue == has_overdue(state, stand, now)
  claim now <= result.early_until and every start: Tick {
    if now <= start {
      (start < result.early_until) == has_early(state, stand, start)
    }
  }

  var early_until = now
  for at, (_, flight) in under_way {
    invariant every (_, seen) in under_way[..at] {
      if seen.status is :landed(slot) and slot.stand == stand { slot.landing.start <= early_until }
    }

    if flight.status is :landed(slot) and slot.stand == stand {
      early_until = max(early_until, slot.landing.start)
    }
  }

  Occupancy {
    has_overdue: under_way.any(((_, flight)) => overdue_stand(state, flight, now) == stand),
    early_until,
  }
}

fn overdue_stand(state: State, flight: Flight, now: Tick) -> Int? {
  claim every stand: Int {
    (result == stand) == is_overdue_on(stand, flight, state.days, now)
  }

  match flight.status {
    :landed(slot) if slot.departure.end <= now => slot.stand

    // Nothing stays in the air after its day closes, so by then it has just been forgotten.
    :airborne(slot) if slot.departure.end <= now < state.day(flight.date).daylight.end => slot.stand
    else => none
  }
}
