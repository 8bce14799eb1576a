import time
import ./samples { day_with, flight_of, visit }

test "a schedule that's kept up to date is just what the store would give, in the same order" {
  (date, now) = (time.date(Moment.epoch()), Moment.epoch() - 1h)
  var state = State {}
  state.priorities.put("tents", :routine)
  state.days.put(date, day_with(1, 1))
  for at, id in ["b", "d", "f"] {
    state.flights.put(id, flight_of("ann", "tents", :booked(visit(10 * at, 10 * at + 10))))
  }

  var kept = Schedules()
  expect kept.on(date, state, now).holds.size == 3

  (id, displaces) = (each("a", "c", "e", "g"), each(false, true))
  state.flights.put(id, flight_of("bo", "tents", :displaced))
  before = copy state
  slot = if displaces { visit(12, 18) } else { visit(40, 50) }
  if displaces {
    state.flights.put("d", flight_of("ann", "tents", :displaced))
  }

  state.flights.put(id, flight_of("bo", "tents", :offered(slot)))
  kept.add_offer(id, proof_only(before), state, now)
  expect kept.on(date, state, now) == Schedule(state, date, now)
}
