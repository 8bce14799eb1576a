// Which of the airstrip's days come next.
import time { Date }
import ./flight { Flight }
import ./state { Days, State }
import ./ticks { Tick }

pub spec fn is_open_after(days: Days, date: Date, tick: Int) -> Bool {
  days.row(date) is some(day) and tick < day.daylight.end
}

spec fn closes_before(days: Days, date: Date, other: Date) -> Bool {
  days.row(date) is some(day) and is_open_after(days, other, day.daylight.end)
}

pub spec fn closes_next(days: Days, date: Date, tick: Int) -> Bool {
  is_open_after(days, date, tick) and every other: Date {
    not (is_open_after(days, other, tick) and closes_before(days, other, date))
  }
}

pub fn is_next_to_close(state: State, date: Date, tick: Tick) -> Bool {
  claim result == closes_next(state.days, date, tick)

  next = dates_from(state.days, tick, 1).first() else return false
  state.day(next).daylight.end == state.day(date).daylight.end
}

// The oldest flights didn't save their date, but their `land_from` was within its hours.
pub fn date_asked(days: Days, flight: Flight) -> Date {
  claim if flight.date_asked is some(date) { result == date }

  flight.date_asked else dates_from(days, flight.land_from, 1).first() else flight.date
}

// Returns the first `count` days that haven't closed by that time. They're in the order of their
// hours, which the coordinator can set out of step with their dates.
fn dates_from(days: Days, tick: Tick, count: Size) -> List<Date> {
  claim result.size <= count and every date in result { is_open_after(days, date, tick) }
  claim every j in 0..result.size {
    every i in 0..j { not closes_before(days, result[j], result[i]) }
  }

  claim every date: Date {
    if is_open_after(days, date, tick) and not result.has(date) {
      result.size == count and every found in result { not closes_before(days, date, found) }
    }
  }

  days.all_by(it => it.closes).after(tick).limit(count).keys()
}

spec fn are_ahead_of(date: Date, others: List<Date>, days: Days, tick: Int) -> Bool {
  are_distinct = every j in 0..others.size {
    every i in 0..j { others[i] != others[j] }
  }

  are_distinct and every other in others {
    other != date and is_open_after(days, other, tick) and not closes_before(days, date, other)
  }
}

// That day hasn't closed by `tick`, and nor are there `count` others to close first.
pub spec fn is_among_next(count: Int, days: Days, date: Date, tick: Int) -> Bool {
  opaque
  is_open_after(days, date, tick) and every others: List<Date> {
    others.size != count or not are_ahead_of(date, others, days, tick)
  }
}

// The store doesn't tell a proof that a walk by index gives each day once, so this checks it.
pub fn next_dates(days: Days, tick: Tick, count: Size) -> List<Date> {
  claim every date: Date {
    if is_among_next(count, days, date, tick) { result.has(date) }
  }

  dates = dates_from(days, tick, count)
  are_distinct = every j in 0..dates.size {
    every i in 0..j { dates[i] != dates[j] }
  }

  if not are_distinct { panic("the index has each day once") }
  prove every date: Date {
    if is_open_after(days, date, tick) and not dates.has(date) {
      are_ahead_of(date, dates, days, tick)
    }
  }

  dates
}
