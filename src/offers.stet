// Replacement slots for displaced flights. An offer holds its slot, so that two flights aren't
// offered the same one.
import ./flight { Flight }
import ./overstays
import ./planner
import ./slots { Need, Window }
import ./state { State }
import ./ticks

const time_to_answer = 30m
const days_searched = 7

// Offers a displaced flight the earliest free slot. Returns false if there's none.
pub fn make_offer(edit state: State, id: Str, now: Moment) -> Bool {
  flight = state.flight(id)
  land_from = max(flight.land_from, ticks.at_or_after(now + time_to_answer + flight.flying_time))
  for (date, planned) in state.days_from(land_from, days_searched) {
    day = overstays.usable_part(state, date, planned, now)
    window = Window { land_from, land_by: day.daylight.end, unloaded_by: day.daylight.end }
    need = Need { load: copy flight.load, window }
    slot = planner.best_free_slot(day, need, state.holds_on(date, now)) else continue
    state.flights.put(id, Flight {
      ..flight,
      date,
      status: :offered(slot),
      offers_made: flight.offers_made + 1,
    })

    return true
  }

  false
}

// Call this before giving out slots. The lapse has to be saved, or an offer whose slot had gone to
// someone else would come back if the clock were set back.
pub fn withdraw_lapsed(edit state: State, now: Moment) {
  for id in state.flights.all_by(it => it.offer_lapses).through(now).keys() {
    state.flights.put(id, state.flight(id).as_of(now))
  }
}
