// Requesting flights, and following them.
import error
import json { Json }
import server/http { Created, Reply, Request, Response, SignedIn }
import server/members { Member }
import server/saved_state { Tx }
import server/verbs { Verbs }
import ./access
import ./booking { Arrival }
import ./flight { Flight, Report, stage_of }
import ./flight_view { FlightView }
import ./state { State, database }

pub fn add_routes(edit router: http.Router<Text>) {
  router.write("POST /flights", book)
  router.read("GET /flights/:id", show)
  router.write("POST /flights/:id/report", take_report)
}

fn member_for(tx: Tx) -> Member {
  tx.members.get(tx.user_id) else panic("members aren't removed")
}

fn book(caller: SignedIn<Text>, request: Request, arrival: Arrival) -> Response {
  database.write(request, caller, (state, tx) => {
    id = tx.new_id()
    flight = booking.book(edit state, id, member_for(tx), arrival, tx.now)
    Created(FlightView(state, id, flight)).respond()
  })
}

fn show(_: SignedIn<Text>, request: Request, id: Str) -> FlightView {
  database.read(request, state => FlightView(state, id, error.found(state.flights.get(id))))
}

fn own_flight(state: State, tx: Tx, id: Str) -> Flight {
  flight = error.found(state.flights.get(id))
  if not access.may_change(tx, flight) { fail error.forbidden("that's another agency's flight") }
  flight
}

fn wrong_status(flight: Flight) -> error.Error {
  error.conflict(
    "that isn't possible for a flight that's {stage_of(flight.status)}",
    code: "wrong_status",
  )
}

fn save(edit state: State, id: Str, flight: Flight) -> Response {
  state.flights.put(id, flight)
  http.json_of(200, FlightView(state, id, flight))
}

data News is Json { status: Report }

fn take_report(caller: SignedIn<Text>, request: Request, id: Str, news: News) -> Response {
  database.write(request, caller, (state, tx) => {
    flight = own_flight(state, tx, id)
    status = flight.status.after(news.status, member_for(tx).name) else fail wrong_status(flight)
    save(edit state, id, Flight { ..flight, status })
  })
}
