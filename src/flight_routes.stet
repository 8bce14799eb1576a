// Requesting flights, and following them.
import error
import server/http { Created, Reply, Request, Response, SignedIn }
import server/members { Member }
import server/saved_state { Tx }
import server/verbs { Verbs }
import ./booking { Arrival }
import ./flight_view { FlightView }
import ./state { database }

pub fn add_routes(edit router: http.Router<Text>) {
  router.write("POST /flights", book)
  router.read("GET /flights/:id", show)
}

fn member_for(tx: Tx) -> Member {
  tx.members.get(tx.user_id) else panic("members aren't removed")
}

fn book(caller: SignedIn<Text>, request: Request, arrival: Arrival) -> Response {
  database.write(request, caller, (state, tx) => {
    id = tx.new_id()
    flight = booking.book(edit state, id, member_for(tx), arrival, tx.now)
    Created(FlightView(state, id, flight)).respond()
  })
}

fn show(_: SignedIn<Text>, request: Request, id: Str) -> FlightView {
  database.read(request, state => FlightView(state, id, error.found(state.flights.get(id))))
}
