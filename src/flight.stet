// A flight, and the stages that it goes through.
import time { Date }
import ./slots { Load, Slot }

pub type Status = booked(Slot)

pub data Flight {
  agency: Text,  // a member's id
  agency_name: Text,
  callsign: Text,
  cargo: Text,
  load: Load,
  flying_time: Duration,  // from its take-off to the airstrip
  date: Date,             // the day of its latest slot
  status: Status,
}

// The slot that's kept for this flight, and that others have to stay clear of.
pub fn Flight.held_slot(self) -> Slot? {
  match @status {
    :booked(slot) => slot
  }
}
