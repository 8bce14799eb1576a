// Requesting flights, and following them.
import error
import json { Json }
import server/http { Created, Reply, Request, Response, SignedIn }
import server/members { Member }
import server/saved_state { Tx }
import server/verbs { Verbs }
import ./access
import ./booking { Arrival }
import ./flight { Flight, Report, stage_of }
import ./flight_view { FlightView }
import ./offers
import ./outages
import ./risks
import ./slots
import ./stand_blocks
import ./state { State, database, others_stay_well_placed }
import ./ticks

pub fn add_routes(edit router: http.Router<Text>) {
  router.write("POST /flights", book)
  router.read("GET /flights/:id", show)
  router.write("POST /flights/:id/report", take_report)
  router.write("POST /flights/:id/accept", accept_offer)
  router.write("POST /flights/:id/offer", renew_offer)
}

fn member_for(tx: Tx) -> Member {
  claim result.id == tx.user_id

  tx.members.get(tx.user_id) else panic("members aren't removed")
}

fn book(caller: SignedIn<Text>, request: Request, arrival: Arrival) -> Response {
  database.write(request, caller, (state, tx) => {
    id = tx.new_id()
    offers.withdraw_lapsed(edit state, tx.now)
    flight = booking.book(edit state, id, member_for(tx), arrival, tx.now)
    Created(FlightView(state, id, flight, tx.now)).respond()
  })
}

fn show(_: SignedIn<Text>, request: Request, id: Str) -> FlightView {
  now = Clock.now()
  database.read(request, state => FlightView(state, id, error.found(state.flights.get(id)), now))
}

fn own_flight(state: State, tx: Tx, id: Str) -> Flight {
  flight = error.found(state.flights.get(id))
  if not access.may_change(tx, flight) { fail error.forbidden("that's another agency's flight") }
  flight.as_of(tx.now)
}

fn wrong_status(flight: Flight) -> error.Error {
  error.conflict(
    "that isn't possible for a flight that's {stage_of(flight.status)}",
    code: "wrong_status",
  )
}

fn respond_with(state: State, id: Str, now: Moment) -> Response {
  http.json_of(200, FlightView(state, id, state.flight(id), now))
}

data News is Json { status: Report }

fn take_report(caller: SignedIn<Text>, request: Request, id: Str, news: News) -> Response {
  database.write(request, caller, (state, tx) => {
    flight = own_flight(state, tx, id)
    status = flight.status.after(news.status, member_for(tx).name) else fail wrong_status(flight)
    if status is :airborne(slot) and ticks.moment_of(slot.departure.end) <= tx.now {
      fail error.conflict(
        "that flight's slot is over, so cancel it and ask again",
        code: "slot_over",
      )
    }

    if status is :booked(slot) and flight.takeoff_for(slot) <= tx.now {
      fail error.conflict(
        "that flight was due to take off, so its report can't be taken back",
        code: "too_late",
      )
    }

    // Only a flight that counts as airborne may keep a slot that meets an outage.
    if status is :booked(slot) and slot.runs_into_any(outages.listed(state.outages, tx.now)) {
      fail error.conflict(
        "that flight's slot meets an outage, so ask the coordinator to have it replanned",
        code: "at_risk",
      )
    }

    reported = Flight { ..flight, status }
    if status is :airborne(_) and risks.is_at_risk(reported, state, tx.now) {
      fail error.conflict(
        "an outage puts that flight at risk, so cancel it and ask again, or call the coordinator if it has left",
        code: "at_risk",
      )
    }

    state.flights.put(id, reported)
    respond_with(state, id, tx.now)
  })
}

// An acceptance names its offer, which may have been replaced since the agency read it.
data Acceptance is Json { offer: Int }

fn accept_offer(
  caller: SignedIn<Text>,
  request: Request,
  id: Str,
  accepted: Acceptance,
) -> Response {
  database.write(request, caller, (state, tx) => {
    flight = own_flight(state, tx, id)
    :offered(slot) = flight.status else fail wrong_status(flight)
    if accepted.offer != flight.offers_made {
      fail error.conflict("that isn't the flight's latest offer", code: "offer_changed")
    }

    blocks = stand_blocks.blocks_on(state, flight.date, tx.now)
    if slots.is_kept_off(slot.stand, slot.landing.start, blocks) {
      fail error.conflict(
        "another plane is blocking that stand, so ask for a new offer",
        code: "stand_blocked",
      )
    }

    spec before = state
    state.flights.put(id, Flight { ..flight, status: :booked(slot) })
    proof stand_blocks.blocks_follow_flights_under_way(before, state, tx.now)
    respond_with(state, id, tx.now)
  })
}

// If this fails, the change is undone, so the flight keeps any offer that it had.
fn renew_offer(caller: SignedIn<Text>, request: Request, id: Str) -> Response {
  database.write(request, caller, (state, tx) => {
    flight = own_flight(state, tx, id)
    if flight.status is not :displaced | :offered(_) { fail wrong_status(flight) }
    spec before = state
    state.flights.put(id, Flight { ..flight, status: :displaced })
    offers.withdraw_lapsed(edit state, tx.now)
    offers.make_offers(edit state, [id], tx.now)
    proof others_stay_well_placed(before, state)
    proof stand_blocks.blocks_follow_flights_under_way(before, state, tx.now)
    if state.flight(id).status is :displaced {
      fail error.conflict("there's no free slot to offer", code: "no_room")
    }

    respond_with(state, id, tx.now)
  })
}
