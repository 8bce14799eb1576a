// Which stands are blocked, and until when. A plane blocks one when it's there outside its booking:
// it's early, overdue, trapped by an outage of the runway, or an extra plane whose stand was taken.
import time { Date }
import ./airstrip { Day, Stand, StandNumber }
import ./calendar
import ./flight { Flight }
import ./outages
import ./slots { Block, Outage, Slot }
import ./state { Days, Outages, State }
import ./ticks { Span, Tick, tick_minutes }

// A trapped plane is given no new departure, so this is a guess.
const ticks_to_leave = 45 / tick_minutes

spec fn is_overdue_on(stand: Int, flight: Flight, days: Days, now_tick: Int) -> Bool {
  :landed(slot) | :airborne(slot) = flight.status else return false
  slot.stand == stand
    and slot.departure.end <= now_tick
    and (flight.status is :landed(_) or calendar.is_open_after(days, flight.date, now_tick))
}

spec fn has_overdue(state: State, stand: Int, now_tick: Int) -> Bool {
  any id: Text {
    state.flights.row(id) is some(flight) and is_overdue_on(stand, flight, state.days, now_tick)
  }
}

// A plane is on that stand already, and its booking begins after `start`.
spec fn has_early(state: State, stand: Int, start: Int) -> Bool {
  any id: Text {
    state.flights.row(id)?.status is some(:landed(slot))
      and slot.stand == stand
      and start < slot.landing.start
  }
}

// That departure meets a listed runway outage, and `start` is sooner than 45 minutes after its end.
spec fn is_trapped_at(start: Int, departure: Span, outages: Outages, now_tick: Int) -> Bool {
  any id: Text {
    outages.row(id) is some(outage)
      and now_tick < outage.span.end
      and outage.what is :runway
      and departure.overlaps(outage.span)
      and 5 * (start - outage.span.end) < 45
  }
}

// A plane is on that stand, and an outage may keep it there until after `start`.
spec fn has_trapped(state: State, stand: Int, start: Int, now_tick: Int) -> Bool {
  any id: Text {
    state.flights.row(id)?.status is some(:landed(slot))
      and slot.stand == stand
      and is_trapped_at(start, slot.departure, state.outages, now_tick)
  }
}

pub spec fn has_landed_for(stand: Int, state: State, id: Str) -> Bool {
  state.flights.row(id)?.status is some(:landed(slot)) and slot.stand == stand
}

// Counts up to three, which is enough to fill the airstrip.
spec fn planes_for(stand: Int, state: State) -> Int {
  opaque
  has_one = any a: Text { has_landed_for(stand, state, a) }
  has_two = any a: Text {
    has_landed_for(stand, state, a) and any b: Text { has_landed_for(stand, state, b) and a != b }
  }

  has_three = any a: Text {
    has_landed_for(stand, state, a) and any b: Text {
      has_landed_for(stand, state, b)
        and a != b
        and any c: Text { has_landed_for(stand, state, c) and a != c and b != c }
    }
  }

  if has_three { 3 } else if has_two { 2 } else if has_one { 1 } else { 0 }
}

spec fn has_stand_out(stand: Int, outages: Outages, now_tick: Int) -> Bool {
  any id: Text {
    outages.row(id) is some(outage)
      and outage.what is :stand(number)
      and number == stand
      and outage.span.start <= now_tick < outage.span.end
  }
}

spec fn is_spare(state: State, stand: Int, now_tick: Int) -> Bool {
  planes_for(stand, state) == 0
    and not has_overdue(state, stand, now_tick)
    and not has_stand_out(stand, state.outages, now_tick)
}

spec fn is_first_spare(state: State, day: Day, stand: Stand, now_tick: Int) -> Bool {
  every other in day.stands {
    not is_spare(state, other.number, now_tick)
      or other.largest.rank < stand.largest.rank
      or (other.largest == stand.largest and stand.number <= other.number)
  }
}

// A stand's second plane takes the first spare stand, and its third takes the only other. If two
// stands have a second plane, at most one is spare.
spec fn has_extra_plane(state: State, date: Date, number: Int, now_tick: Int) -> Bool {
  day = state.days.row(date) else return false
  most = max(planes_for(1, state), max(planes_for(2, state), planes_for(3, state)))
  is_spare(state, number, now_tick) and any stand in day.stands {
    stand.number == number
      and (most == 3 or (most == 2 and is_first_spare(state, day, stand, now_tick)))
  }
}

// That stand can't be given out for a slot that begins at `start`.
pub spec fn is_blocked(state: State, date: Date, stand: Int, start: Int, now: Moment) -> Bool {
  opaque
  now_tick = ticks.at_or_before(now)
  calendar.closes_next(state.days, date, now_tick)
    and (has_overdue(state, stand, now_tick)
      or has_early(state, stand, max(now_tick, start))
      or has_trapped(state, stand, max(now_tick, start), now_tick)
      or has_extra_plane(state, date, stand, now_tick))
}

pub spec fn have_same_blocks(before: State, after: State, now: Moment) -> Bool {
  every date: Date {
    every stand: StandNumber {
      every start: Tick {
        is_blocked(before, date, stand, start, now) == is_blocked(after, date, stand, start, now)
      }
    }
  }
}

// This goes by reports alone, so it leaves out a flight that only counts as airborne.
spec fn is_under_way(state: State, id: Str) -> Bool {
  state.flights.row(id) is some(flight) and flight.status is :airborne(_) | :landed(_)
}

// Bookings and offers neither add a block nor lift one, since they leave these flights alone.
pub proof fn blocks_follow_flights_under_way(before: State, after: State, now: Moment) {
  require identical(before.days, after.days) and identical(before.outages, after.outages)
  require every id: Text {
    if is_under_way(before, id) or is_under_way(after, id) {
      before.flights.row(id) == after.flights.row(id)
    }
  }

  claim have_same_blocks(before, after, now)

  spec now_tick = ticks.at_or_before(now)
  prove every stand: Int {
    every id: Text {
      has_landed_for(stand, before, id) == has_landed_for(stand, after, id)
    }
  }

  prove every stand: Int { planes_for(stand, before) == planes_for(stand, after) }
  prove every stand: Int {
    has_overdue(before, stand, now_tick) == has_overdue(after, stand, now_tick)
  }
}

// These keep out every slot that's blocked, and no others.
pub spec fn are_true_blocks(blocks: [Block], state: State, date: Date, now: Moment) -> Bool {
  every stand: StandNumber {
    every start: Tick {
      slots.is_kept_off(stand, start, blocks) == is_blocked(state, date, stand, start, now)
    }
  }
}

// Returns one block for each stand that has any, in the order of their numbers. Only the next day
// to close has them, or next week's flights would be displaced for a few minutes' delay.
pub fn blocks_on(state: State, date: Date, now: Moment) -> List<Block> {
  claim are_true_blocks(result, state, date, now)

  now_tick = ticks.at_or_before(now)
  if not calendar.is_next_to_close(state, date, now_tick) { return [] }
  occupancies = occupancies_at(state, outages.listed(state.outages, now), now_tick)
  prove every stand: StandNumber {
    occupancies[stand - 1].is_spare() == is_spare(state, stand, now_tick)
  }

  guessed = stands_of_extra_planes(state.day(date), occupancies)
  prove every stand: StandNumber {
    guessed.has(stand) == has_extra_plane(state, date, stand, now_tick)
  }

  var blocks = List<Block>()
  for stand in 1..4 {
    invariant every other: StandNumber {
      every start: Tick {
        slots.is_kept_off(other, start, blocks)
          == (other < stand and is_blocked(state, date, other, start, now))
      }
    }

    occupancy = occupancies[stand - 1]
    if occupancy.has_overdue or guessed.has(stand) {
      blocks.push(Block { stand, until: none })  // Nobody knows when it will leave.
    } else if now_tick < occupancy.kept_until {
      blocks.push(Block { stand, until: occupancy.kept_until })
    }
  }

  blocks
}

// What the reports say of one stand. If it has no early or trapped plane, `kept_until` is now.
data Occupancy { landed: Size, has_overdue: Bool, is_out: Bool, kept_until: Tick }

spec fn Occupancy.is_true(self, state: State, stand: Int, now_tick: Int) -> Bool {
  min(@landed, 3) == planes_for(stand, state)
    and @has_overdue == has_overdue(state, stand, now_tick)
    and @is_out == has_stand_out(stand, state.outages, now_tick)
    and every start: Tick {
      if now_tick <= start {
        (start < @kept_until)
          == (has_early(state, stand, start) or has_trapped(state, stand, start, now_tick))
      }
    }
}

fn Occupancy.is_spare(self) -> Bool { @landed == 0 and not @has_overdue and not @is_out }

// Nobody reports where a plane parked when its own stand was taken, so this is a guess.
fn stands_of_extra_planes(day: Day, occupancies: [Occupancy; 3]) -> List<StandNumber> {
  spare = day.stands.filter(stand => occupancies[stand.number - 1].is_spare())
  first = spare.min_by(stand => (-stand.largest.rank, stand.number)) else return []

  // Only the most crowded stand matters, since if two have planes then at most one is spare.
  match max(occupancies[0].landed, max(occupancies[1].landed, occupancies[2].landed)) {
    0 | 1 => []
    2 => [first.number]
    else => spare.map(stand => stand.number)  // There are at most two.
  }
}

spec fn are_under_way(rows: [(Text, Flight)], state: State) -> Bool {
  are_stored = every (id, flight) in rows { state.flights.row(id) == flight }
  are_stored and every id: Text {
    if is_under_way(state, id) {
      any row in rows { row.0 == id }
    }
  }
}

fn occupancies_at(state: State, listed: [Outage], now_tick: Tick) -> [Occupancy; 3] {
  proved require outages.are_listed(listed, state.outages, now_tick)
  claim every stand: StandNumber { result[stand - 1].is_true(state, stand, now_tick) }

  rows = state.flights.all_by(it => it.under_way).to_list()
  [
    occupancy_of(1, rows, listed, state, now_tick),
    occupancy_of(2, rows, listed, state, now_tick),
    occupancy_of(3, rows, listed, state, now_tick),
  ]
}

fn occupancy_of(
  stand: Int,
  under_way: [(Text, Flight)],
  listed: [Outage],
  state: State,
  now_tick: Tick,
) -> Occupancy {
  proved require are_under_way(under_way, state)
  proved require outages.are_listed(listed, state.outages, now_tick)
  claim result.is_true(state, stand, now_tick)

  closures = listed.filter_map(it => if it.what is :runway { it.span } else { none })
  var landed = Set<Text>(), kept_until = now_tick
  for at, (id, flight) in under_way {
    invariant every other: Text {
      landed.has(other)
        == (has_landed_for(stand, state, other) and any row in under_way[..at] { row.0 == other })
    }

    invariant every start: Tick {
      if now_tick <= start {
        (start < kept_until) == any (_, seen) in under_way[..at] {
          seen.status is :landed(slot)
            and slot.stand == stand
            and (start < slot.landing.start
              or is_trapped_at(start, slot.departure, state.outages, now_tick))
        }
      }
    }

    if flight.status is :landed(slot) and slot.stand == stand {
      landed.add(id)
      kept_until = max(kept_until, max(slot.landing.start, trapped_until(slot, closures, now_tick)))
    }
  }

  proof planes_are_counted(landed, stand, state)
  Occupancy {
    landed: landed.size,
    has_overdue: under_way.any(((_, flight)) => overdue_stand(state, flight, now_tick) == stand),
    is_out: listed.any(
      it => it.what is :stand(number) and number == stand and it.span.start <= now_tick
    ),
    kept_until,
  }
}

proof fn planes_are_counted(landed: Set<Text>, stand: Int, state: State) {
  require every id: Text { landed.has(id) == has_landed_for(stand, state, id) }
  claim min(landed.size, 3) == planes_for(stand, state)
}

// The result is `now_tick` if its departure meets none of those closures of the runway.
fn trapped_until(slot: Slot, closures: [Span], now_tick: Tick) -> Tick {
  claim every start: Tick {
    if now_tick <= start {
      (start < result) == any span in closures {
        slot.departure.overlaps(span) and 5 * (start - span.end) < 45
      }
    }
  }

  met = closures.filter(span => slot.departure.overlaps(span))
  last = met.max_by(span => span.end) else return now_tick
  last.end + ticks_to_leave
}

fn overdue_stand(state: State, flight: Flight, now_tick: Tick) -> Int? {
  claim every stand: Int {
    (result == stand) == is_overdue_on(stand, flight, state.days, now_tick)
  }

  match flight.status {
    :landed(slot) if slot.departure.end <= now_tick => slot.stand

    // Nothing stays in the air after its day closes, so by then it has just been forgotten.
    :airborne(slot) if slot.departure.end <= now_tick < state.day(flight.date).daylight.end =>
      slot.stand
    else => none
  }
}
