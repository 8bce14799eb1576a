// Who may do what. The coordinator runs the airstrip, and every other member is an agency. Any of
// them may read everything.
import server/saved_state { Tx }
import ./flight { Flight }

// This is the first coordinator's. Each later one's is higher.
pub const coordinator_role = 1

pub fn is_coordinator(role: Int) -> Bool { role >= coordinator_role }

pub fn may_change(tx: Tx, flight: Flight) -> Bool {
  // The routes and the rules both call this. An agency's role is 0.
  claim if tx.role == 0 { result == (flight.agency == tx.user_id) }
  claim if tx.role >= coordinator_role { result }

  flight.agency == tx.user_id or is_coordinator(tx.role)
}
