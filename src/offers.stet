// Replacement slots for displaced flights. An offer holds its slot, so that two flights aren't
// offered the same one.
import time { Date }
import ./airstrip { Day }
import ./flight { Flight }
import ./overstays
import ./planner { Hold }
import ./slots { Need, Window }
import ./state { State }
import ./ticks { Tick }

const time_to_answer = 30m
const days_searched = 7

// A day's usable part, and the slots that are held on it.
data Schedule { day: Day, holds: List<Hold> }

// A flight isn't offered a day before the one that it asked for, whose hours may have changed
// since.
fn earliest_offer(state: State, flight: Flight, now: Moment) -> Tick {
  earliest = max(flight.land_from, ticks.at_or_after(now + time_to_answer + flight.flying_time))
  day = state.days.get(flight.date_asked else return earliest) else panic("days aren't removed")
  max(earliest, day.daylight.start)
}

// Offers each of these displaced flights in turn the earliest free slot, if there is one.
pub fn make_offers(edit state: State, ids: [Text], now: Moment) {
  // A hundred flights may search the same week, so each day is read only once.
  var schedules = Map<Date, Schedule>()
  for id in ids {
    flight = state.flight(id)
    land_from = earliest_offer(state, flight, now)
    for (date, day) in state.days_from(land_from, days_searched) {
      edit schedule = schedules.get_or_insert_by(date, () => {
        Schedule {
          day: overstays.usable_part(state, date, day, now),
          holds: state.holds_on(date, now),
        }
      })

      window = Window { land_from, land_by: day.daylight.end, unloaded_by: day.daylight.end }
      need = Need { load: copy flight.load, window }
      slot = planner.best_free_slot(schedule.day, need, schedule.holds) else continue
      offered = Flight {
        ..flight,
        date,
        status: :offered(slot),
        offers_made: flight.offers_made + 1,
      }

      schedule.holds.push(state.hold_of(id, offered, slot, now))
      state.flights.put(id, offered)
      break
    }
  }
}

// Call this before giving out slots. The lapse has to be saved, or an offer whose slot had gone to
// someone else would come back if the clock were set back.
pub fn withdraw_lapsed(edit state: State, now: Moment) {
  for id in state.flights.all_by(it => it.offer_lapses).through(now).keys() {
    state.flights.put(id, state.flight(id).as_of(now))
  }
}
