// The coordinator's daylight hours, stands and crews for each day.
import error
import json { Json }
import time { Date, Timestamp }
import server/http { Request, Response, SignedIn, Staff }
import server/verbs { Verbs }
import ./airstrip { Crews, Day, Stands }
import ./offers
import ./paging { Page, PageSize }
import ./state { database }
import ./ticks { Span, timestamp }

pub fn add_routes(edit router: http.Router<Text>) {
  router.read("GET /days", list)
  router.read("GET /days/:date", show)
  router.write("PUT /days/:date", set_day)
}

data DayView is Json {
  date: Date,
  opens: Timestamp,
  closes: Timestamp,
  stands: Stands,
  crews: Crews,
}

fn view(date: Date, day: Day) -> DayView {
  Day { daylight, stands, crews } = day
  DayView { date, opens: timestamp(daylight.start), closes: timestamp(daylight.end), stands, crews }
}

data Wanted is http.Query { from: Text = "", limit: PageSize = 50 }

fn list(_: SignedIn<Text>, request: Request, wanted: Wanted) -> Page<DayView> {
  database.read(request, state => {
    page =
      state.days.all().reversed().page(wanted.from, wanted.limit, (date, day) => view(date, day))
    Page { items: page.items, next: page.next }
  })
}

fn show(_: SignedIn<Text>, request: Request, date: Date) -> DayView {
  database.read(request, state => view(date, error.found(state.days.get(date))))
}

data DayForm is Json { opens: Moment, closes: Moment, stands: Stands, crews: Crews }

fn DayForm.to_day(self, date: Date) -> Day {
  daylight = Span { start: ticks.at_or_after(@opens), end: ticks.at_or_before(@closes) }
  error.check(
    daylight.start < daylight.end,
    "a day has to open before it closes",
    code: "bad_hours",
  )
  error.check(@closes - @opens <= 24h, "a day lasts at most 24 hours", code: "bad_hours")

  // The date is the local one, and time zones run from 14 hours ahead of UTC to 12 behind.
  midnight = date.start_of_day()
  is_on_date = midnight - 14h <= @opens and @closes <= midnight + 24h + 12h
  error.check(is_on_date, "those hours aren't on that date in any time zone", code: "bad_hours")
  error.check(daylight.can_be_shown(), "a day has to be in the years 0 to 9999", code: "bad_hours")
  Day { daylight, stands: @stands, crews: @crews }
}

data InUse is Json {
  error: Text = "in_use",
  message: Text = "these flights depend on something that the change takes away",
  flights: List<Text>,
}

fn set_day(caller: Staff<Text>, request: Request, date: Date, form: DayForm) -> Response {
  database.write(request, caller, (state, tx) => {
    day = form.to_day(date)
    offers.withdraw_lapsed(edit state, tx.now)
    stranded = state.stranded_by(date, day, tx.now)
    if not stranded.is_empty() {
      return http.json(409, json.encode(InUse { flights: stranded }))
    }

    state.days.put(date, day)
    if state.overlaps_another_day(date) {
      fail error.conflict("Those hours overlap another day's.")
    }

    http.json_of(200, view(date, day))
  })
}
