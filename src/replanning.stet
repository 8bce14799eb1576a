// What happens to the flights that are in a new outage's way.
import ./displacing
import ./offers
import ./outages
import ./planner { Hold }
import ./risks
import ./schedules { Schedules }
import ./slots { Outage, resource_of }
import ./stand_blocks
import ./state { State, others_stay_well_placed }
import ./ticks
import ./turn {
  are_waiting, is_among, is_on_time_if_allowed, is_replanned, is_sound, only_gained, rank_of,
  take_turn, took_turn,
}

// The flights that lost their slots, in their turns, and those at risk, in order of landing.
pub data Impact { displaced: List<Text>, at_risk: List<Text> }

// The flight didn't count as airborne, and has lost its slot and gained one explanation.
spec fn lost_its_slot(id: Str, before: State, after: State, now: Moment) -> Bool {
  was = before.flights.row(id) else return false
  flight = after.flights.row(id) else return false
  why = flight.displacements.last() else return false
  is_replanned(was, flight)
    and was.status is :booked(_) | :offered(_)
    and not was.counts_as_airborne(now)
    and flight.displacements == was.displacements + [why]
    and was.held_slot() == why.lost
    and before.priorities.row(was.cargo) == why.priority
}

// The flight was told of a more urgent one in `turns`, whose offer does take part of its slot.
spec fn was_outranked(id: Str, turns: [Text], before: State, after: State, now: Moment) -> Bool {
  flight = after.flights.row(id) else return false
  why = flight.displacements.last() else return false
  :flight(urgent_id, priority) = why.cause else return false
  urgent = after.flights.row(urgent_id) else return false
  lost_its_slot(id, before, after, now)
    and turns.has(urgent_id)
    and before.priorities.row(urgent.cargo) == priority
    and why.priority.rank < priority.rank
    and urgent.status is :offered(slot)
    and slot.clashes(why.lost)
}

spec fn is_caught(id: Str, outage: Outage, state: State) -> Bool {
  state.flights.row(id)?.held_slot() is some(slot) and slot.runs_into(outage)
}

// Its latest explanation names that outage, which its slot met, or a flight that outranked it.
spec fn is_told_the_truth(
  id: Str,
  outage_id: Text,
  outage: Outage,
  turns: [Text],
  before: State,
  after: State,
  now: Moment,
) -> Bool {
  flight = after.flights.row(id) else return false
  why = flight.displacements.last() else return false
  if why.cause is :outage(named, quoted) {
    named == outage_id and quoted == outage and why.lost.runs_into(outage)
  } else {
    was_outranked(id, turns, before, after, now)
  }
}

// Saves the outage under `id`, and replans the flights that meet it.
pub fn add_outage(edit state: State, id: Str, outage: Outage, now: Moment) -> Impact {
  proved require ticks.at_or_before(now) < outage.span.end
  spec before = old state
  claim before.outages.row(id) is none and state.outages.row(id) == outage
  claim state.outages.size() == before.outages.size() + 1
  claim every other: Text {
    other == id or state.outages.row(other) == before.outages.row(other)
  }

  // Rules 3 and 4. Only the flights that are listed change, and each is told the truth.
  claim every other: Text {
    if result.displaced.has(other) {
      lost_its_slot(other, before, state, now)
    } else {
      state.flights.row(other) == before.flights.row(other)?.as_of(now)
    }
  }

  claim every other in result.displaced {
    is_told_the_truth(other, id, outage, result.displaced, before, state, now)
  }

  // Rule 12.
  claim every other in result.displaced {
    if state.flights.row(other)?.held_slot() is some(slot) {
      not outages.is_hit(slot, state.outages, now)
    }
  }

  claim every other: Text {
    if is_caught(other, outage, state) {
      result.at_risk.has(other)
        and state.flights.row(other) is some(it)
        and it.counts_as_airborne(now)
    }
  }

  // The coordinator hears of every late plane that has to be diverted.
  claim every other: Text {
    if state.flights.row(other) is some(it)
        and risks.may_land_late_in(outage, it, state.days, now) {
      result.at_risk.has(other)
    }
  }

  // Rules 1, 2 and 6.
  claim every other in result.displaced {
    state.is_well_placed(other)
      and state.flights.row(other) is some(it)
      and offers.has_offer_if_room(it, state, now)
  }

  claim every other: Text {
    if before.is_well_placed(other) { state.is_well_placed(other) }
  }

  // Rule 6. Each offer is on time, if there's room for that.
  claim every other in result.displaced { offers.is_on_time_if_room(other, state, now) }

  offers.withdraw_lapsed(edit state, now)
  state.outages.insert(id, outage)
  in_the_way = outages.holds_meeting(outage, state, now).filter(hold => not hold.counts_as_airborne)
  resource = resource_of(outage.what)
  displacing.take_slots(edit state, in_the_way, :outage(id, outage), now, _ => [resource])

  displaced = take_turns(edit state, in_the_way, now)

  // The last look only adds offers, so it leaves these explanations true.
  prove every other in displaced {
    is_told_the_truth(other, id, outage, displaced, before, state, now)
  }

  look_again(edit state, displaced, now)
  proof others_stay_well_placed(before, state)
  Impact { displaced, at_risk: risks.flights_risked_by(outage, state, now) }
}

// The flight is one of those that began the turns, or lost its slot to one of the turns so far.
spec fn is_accounted_for(
  id: Str,
  lost: [Hold],
  turns: [Text],
  before: State,
  after: State,
  now: Moment,
) -> Bool {
  if is_among(id, lost) {
    only_gained(id, before, after)
  } else {
    was_outranked(id, turns, before, after, now)
  }
}

// Gives a turn to each flight that has lost one of these holds, and to those that they displace.
// Returns them in that order, which is the most urgent first, and then whoever asked first.
fn take_turns(edit state: State, lost: [Hold], now: Moment) -> List<Text> {
  proved require are_waiting(lost, state)
  spec start = old state
  claim every hold in lost { result.has(hold.flight) }
  claim every id: Text {
    result.has(id) or state.flights.row(id) == start.flights.row(id)
  }

  claim every id in result { is_sound(id, state, now) }
  claim every id in result { offers.is_on_time_if_room(id, state, now) }
  claim every id in result { is_accounted_for(id, lost, result, start, state, now) }

  var waiting = copy lost, turns = List<Text>(), schedules = Schedules()
  while waiting.find_min_by(hold => (-hold.priority.rank, hold.flight[..])) is some(next) {
    invariant schedules.are_current(state, now)
    invariant every id in turns { is_on_time_if_allowed(id, state, now) }
    invariant every hold in lost { turns.has(hold.flight) or is_among(hold.flight, waiting) }
    invariant every id: Text {
      if turns.has(id) or is_among(id, waiting) {
        is_sound(id, state, now) and is_accounted_for(id, lost, turns, start, state, now)
      } else {
        state.flights.row(id) == start.flights.row(id)
      }
    }

    // No turn is more urgent than an earlier one, so none takes an offer that has just been made.
    invariant every hold in waiting {
      (turns.has(hold.flight) or state.flights.row(hold.flight)?.status == :displaced)
        and rank_of(hold.flight, state) == hold.priority.rank
        and every id in turns {
          rank_of(id, state) is some(rank) and hold.priority.rank <= rank
        }
    }

    spec before = state
    id = waiting.remove(next).flight
    moved = take_turn(edit state, edit schedules, id, now)
    proof turn_keeps_offers_sound(id, moved, before, state, now)
    proof turn_frees_nothing_on_time(id, moved, turns, before, state, now)
    proof turn_keeps_accounts(id, moved, lost, turns, start, before, state, now)
    waiting.append(moved)
    turns.push(id)
  }

  turns
}

// A later turn may have displaced a long visit for a short one, and so left room.
fn look_again(edit state: State, turns: [Text], now: Moment) {
  proved require every id in turns { is_sound(id, state, now) }
  claim every id in turns {
    is_sound(id, state, now)
      and state.flights.row(id) is some(it)
      and offers.has_offer_if_room(it, state, now)
  }

  claim every id: Text {
    state.flights.row(id) == (old state).flights.row(id)
      or (turns.has(id) and offers.got_offer(old state, state, id))
  }

  claim every id: Text {
    if offers.is_on_time_if_room(id, old state, now) { offers.is_on_time_if_room(id, state, now) }
  }

  left_out = turns.filter(id => state.flights.get(id)?.status == :displaced)
  offers.make_offers(edit state, left_out, now)
}

proof fn turn_keeps_offers_sound(
  id: Text,
  moved: [Hold],
  before: State,
  after: State,
  now: Moment,
) {
  require identical(before.days, after.days) and identical(before.outages, after.outages)
  require took_turn(id, moved, before, after, now) and is_sound(id, after, now)
  claim every other: Text {
    if is_sound(other, before, now) or is_among(other, moved) { is_sound(other, after, now) }
  }

  others_stay_well_placed(before, after)
  stand_blocks.blocks_follow_flights_under_way(before, after, now)
}

// A turn displaces only flights that the earlier turns could have displaced themselves.
proof fn turn_frees_nothing_on_time(
  id: Text,
  moved: [Hold],
  turns: [Text],
  before: State,
  after: State,
  now: Moment,
) {
  require identical(before.days, after.days) and identical(before.outages, after.outages)
  require identical(before.priorities, after.priorities)
  require took_turn(id, moved, before, after, now) and is_on_time_if_allowed(id, after, now)
  require every other in turns {
    is_on_time_if_allowed(other, before, now)
      and rank_of(other, before) is some(rank)
      and rank_of(id, before) is some(own)
      and own <= rank
  }

  claim every other in turns { is_on_time_if_allowed(other, after, now) }

  stand_blocks.blocks_follow_flights_under_way(before, after, now)
}

proof fn turn_keeps_accounts(
  id: Text,
  moved: [Hold],
  lost: [Hold],
  turns: [Text],
  start: State,
  before: State,
  after: State,
  now: Moment,
) {
  require identical(start.priorities, before.priorities)
    and identical(before.priorities, after.priorities)
  require took_turn(id, moved, before, after, now)
  require every hold in moved {
    not turns.has(hold.flight)
      and not is_among(hold.flight, lost)
      and before.flights.row(hold.flight) == start.flights.row(hold.flight)
  }

  claim every other: Text {
    if is_accounted_for(other, lost, turns, start, before, now) or is_among(other, moved) {
      is_accounted_for(other, lost, turns + [id], start, after, now)
    }
  }
}
