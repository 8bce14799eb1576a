// Lists of flights, which the coordinator and every agency see alike.
import error
import json { Json }
import time { Date }
import server/http { Request, SignedIn }
import server/verbs { Verbs }
import ./airstrip { StandNumber }
import ./flight { Stage, stage_of }
import ./flight_view { FlightView }
import ./paging { Page, PageSize }
import ./stand_blocks
import ./state { database }

pub fn add_routes(edit router: http.Router<Text>) {
  router.read("GET /flights", list)
  router.read("GET /days/:date/schedule", schedule)
}

data Wanted is http.Query {
  mine: Bool = false,
  status: List<Stage> = [],
  from: Text = "",
  limit: PageSize = 50,
}

fn list(caller: SignedIn<Text>, request: Request, wanted: Wanted) -> Page<FlightView> {
  now = Clock.now()
  database.read(request, state => {
    page = state.flights.all().reversed().page(wanted.from, wanted.limit, (id, flight) => {
      is_wanted = (not wanted.mine or flight.agency == caller.id)
        and (wanted.status.is_empty() or wanted.status.has(stage_of(flight.as_of(now).status)))
      if is_wanted { some(FlightView(state, id, flight, now)) } else { none }
    })

    Page { items: page.items, next: page.next }
  })
}

data ScheduleView is Json { blocked_stands: List<StandNumber>, flights: List<FlightView> }

// The flights that hold a slot that day, in the order that they land.
fn schedule(_: SignedIn<Text>, request: Request, date: Date) -> ScheduleView {
  now = Clock.now()
  database.read(request, state => {
    if not state.days.has(date) { fail error.not_found() }
    flights = state.slots_on(date)
      .filter(((id, _)) => state.flight(id).as_of(now).held_slot() is not none)
      .sorted_by(((_, slot)) => slot.landing.start)
      .map(((id, _)) => FlightView(state, id, state.flight(id), now))
    blocked_stands = stand_blocks.blocks_on(state, date, now).map(block => block.stand)
    ScheduleView { blocked_stands, flights }
  })
}
