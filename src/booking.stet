// Turns an agency's request into a booking.
import error
import json { Json }
import time { Date }
import server/members { Member }
import ./airstrip { Aircraft, Day, Equipment, Kilograms }
import ./cargo { Name }
import ./displacing
import ./flight { Flight }
import ./offers
import ./outages
import ./plain_text { has_control_char }
import ./planner
import ./slot_requests {
  SlotRequest, has_to_be_refused, is_best_left, is_in_the_way, may_displace, spares_all_it_can,
  suits,
}
import ./slots { Block, Load, Need, Outage, Slot, Window }
import ./stand_blocks
import ./state { State, others_stay_well_placed }
import ./ticks

pub type Callsign = Text
  where it.size <= 64 and not it.is_blank() and not has_control_char(it),
    "must be 1 to 64 bytes, with no control characters"

pub type FlightMinutes = Int where 0 <= it <= 1_440

// A time that's left out is limited only by daylight.
pub data Arrival is Json {
  callsign: Callsign,
  aircraft: Aircraft,
  cargo: Name,
  kg: Kilograms,
  equipment: Equipment = [],
  flight_minutes: FlightMinutes,
  date: Date,
  land_from: Moment? = none,
  land_by: Moment? = none,
  unloaded_by: Moment? = none,
}

fn Arrival.flying_time(self) -> Duration { 1m * @flight_minutes }

spec fn Arrival.load(self) -> Load { Load { aircraft: @aircraft, kg: @kg, equipment: @equipment } }

spec fn Arrival.request(self, now: Moment) -> SlotRequest {
  soonest = now + 1m * @flight_minutes
  SlotRequest {
    date: @date,
    cargo: @cargo,
    load: @load(),
    land_from: max(soonest, @land_from else soonest).micros(),
    land_by: @land_by?.micros(),
    unloaded_by: @unloaded_by?.micros(),
  }
}

fn Arrival.need(
  self,
  day: Day,
  take blocks: List<Block>,
  take lost: List<Outage>,
  now: Moment,
) -> Need {
  claim result.load == @load()
  claim every slot: Slot {
    slot.meets(result, day)
      == (slot.serves(@load(), day)
        and @request(now).is_in_time(slot)
        and not slots.is_kept_off(slot.stand, slot.landing.start, blocks)
        and not slot.runs_into_any(lost))
  }

  soonest = now + @flying_time()
  window = Window {
    land_from: ticks.at_or_after(max(@land_from else soonest, soonest)),
    land_by: @land_by.map(ticks.at_or_before) else day.daylight.end,
    unloaded_by: @unloaded_by.map(ticks.at_or_before) else day.daylight.end,
  }

  load = Load { aircraft: @aircraft, kg: @kg, equipment: @equipment }
  Need { load, window, blocks, outages: lost }
}

// Saves the new flight under `id`, and returns it.
pub fn book(edit state: State, id: Str, agency: Member, arrival: Arrival, now: Moment) -> Flight {
  proved require offers.none_have_lapsed(state, now)
  spec before = old state
  spec date = arrival.date
  spec request = arrival.request(now)

  // It saves the flight that was asked for, with a slot that suits it.
  claim if succeeds {
    before.flights.row(id) is none
      and state.flights.row(id) == result
      and (result.agency, result.cargo, result.date) == (agency.id, arrival.cargo, date)
      and result.load == arrival.load()
      and result.flying_time == 1m * arrival.flight_minutes
      and result.status is :booked(chosen)
      and suits(chosen, request, before, now)
  }

  // Rules 1 and 2, for the booking and for the offers.
  claim if succeeds {
    every other: Text {
      state.flights.row(other) == before.flights.row(other) or state.is_well_placed(other)
    }
  }

  // They go on holding for the flights that were already there.
  claim if succeeds {
    every other: Text {
      if before.is_well_placed(other) { state.is_well_placed(other) }
    }
  }

  // Rules 3 and 4. The flights in its way are displaced and told why, and no others are.
  claim if succeeds and result.status is :booked(chosen) {
    every other: Text {
      if is_in_the_way(before, other, chosen, date) {
        may_displace(before, other, arrival.cargo, now)
          and displacing.gave_way(other, id, before, state)
      } else {
        other == id or state.flights.row(other) == before.flights.row(other)
      }
    }
  }

  // Rules 5 and 8. None of them could be put back, and no slot among those that stay is better.
  claim if succeeds and result.status is :booked(chosen) {
    spares_all_it_can(chosen, request, before, now) and is_best_left(chosen, request, before, now)
  }

  // If it's displaced later, its offers will go by what it asked for.
  claim if succeeds {
    soonest = now + 1m * arrival.flight_minutes
    result.date_asked == date
      and result.land_from == ticks.at_or_after(max(soonest, arrival.land_from else soonest))
      and result.land_by == arrival.land_by.map(ticks.at_or_before)
      and result.unloaded_by == arrival.unloaded_by.map(ticks.at_or_before)
  }

  // Rule 6. Each displaced flight has an offer, if there's room for one.
  claim if succeeds and result.status is :booked(chosen) {
    every other: Text {
      if is_in_the_way(before, other, chosen, date) {
        state.flights.row(other) is some(it) and offers.has_offer_if_room(it, state, now)
      }
    }
  }

  // Rule 6. It's on time, if there's room for that.
  claim if succeeds {
    every other: Text {
      state.flights.row(other) == before.flights.row(other)
        or offers.is_on_time_if_room(other, state, now)
    }
  }

  // Those offers go by the same blocks as the booking.
  claim if succeeds { stand_blocks.have_same_blocks(before, state, now) }

  // Ranked cargo is refused only if every slot that would do has a flight in its way that has to
  // stay.
  claim if fails and before.priorities.row(arrival.cargo) is not none {
    has_to_be_refused(request, before, now)
  }

  priority = state.priorities.get(arrival.cargo)
    else fail error.bad_request("the coordinator hasn't ranked that cargo", code: "unknown_cargo")
  day = state.days.get(arrival.date)
    else fail error.conflict("the airstrip isn't open that day", code: "closed")
  blocks = stand_blocks.blocks_on(state, arrival.date, now)
  need = arrival.need(day, blocks, outages.during(day, state.outages, now), now)
  holds = state.holds_on(arrival.date, now)

  // The planner is told just what was asked for, and just who is in the way.
  prove every it: Slot { it.meets(need, day) == suits(it, request, before, now) }
  prove every hold in holds {
    every it: Slot {
      it.clashes(hold.slot) == is_in_the_way(before, hold.flight, it, date)
    }
  }

  // Nobody is left out.
  prove every other: Text {
    every it: Slot {
      if is_in_the_way(before, other, it, date) {
        any hold in holds { hold.flight == other }
      }
    }
  }

  slot = planner.choose_slot(day, need, priority, holds) else fail refusal(day, need)
  proof slot_requests.planner_spares_all_it_can(slot, day, need, holds, request, before, now)
  in_the_way = holds.filter(hold => slot.clashes(hold.slot))
  flight = Flight {
    agency: agency.id,
    agency_name: agency.name,
    callsign: arrival.callsign,
    cargo: arrival.cargo,
    load: need.load,
    flying_time: arrival.flying_time(),
    land_from: need.window.land_from,
    date: arrival.date,
    status: :booked(slot),
    displaced: in_the_way.map(hold => hold.flight),
    date_asked: arrival.date,
    land_by: arrival.land_by.map(ticks.at_or_before),
    unloaded_by: arrival.unloaded_by.map(ticks.at_or_before),
  }

  state.flights.insert(id, flight)
  displacing.make_way(edit state, id, slot, in_the_way, now)

  // The flights in its way have gone, and their offers are clear of it.
  prove state.flights.row(id) == flight
  prove state.slot_held(id, date) == slot
  prove every hold in in_the_way {
    if state.slot_held(hold.flight, date) is some(held) { not held.clashes(slot) }
  }

  // The rest were never in its way.
  prove every other: Text {
    if is_in_the_way(before, other, slot, date) {
      any hold in in_the_way { hold.flight == other }
    }
  }

  proof others_stay_well_placed(before, state)
  proof stand_blocks.blocks_follow_flights_under_way(before, state, now)
  flight
}

// Says why a request found no slot, so that the agency knows what to change.
fn refusal(day: Day, need: Need) -> error.Error {
  // An early or trapped plane, or an outage, is in the way, and not something that the day lacks.
  all_day = need.blocks.filter(block => block.until is none)
  usable = day.stands.filter(stand => not all_day.any(block => block.stand == stand.number))
  if not usable.any(stand => need.load.fits_on(stand)) {
    error.conflict("no stand for that aircraft is usable that day", code: "no_stand")
  } else if not day.crews.any(crew => need.load.can_use(crew)) {
    error.conflict("no crew can unload that cargo that day", code: "no_crew")
  } else if planner.best_free_slot(day, Need { ..need, blocks: all_day, outages: [] }, []) is none {
    error.conflict(
      "the flight can't arrive, unload and leave in daylight within those times",
      code: "no_time",
    )
  } else if planner.best_free_slot(day, Need { ..need, blocks: all_day }, []) is none {
    error.conflict("an outage leaves no room within those times", code: "no_room")
  } else {
    error.conflict("those times are taken by flights that this one can't displace", code: "no_room")
  }
}
