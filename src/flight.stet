// A flight, and the stages that it goes through.
import json { Json }
import time { Date }
import server/store
import ./cargo { Priority }
import ./slots { Load, Outage, Resource, Slot }
import ./ticks { Tick }

pub type Status =
  | booked(Slot)
  | airborne(Slot)
  | landed(Slot)
  | departed(Slot)
  | displaced
  | offered(Slot)
  | diverted
  | canceled(by: Text)

// A status without its details.
pub type Stage = booked | airborne | landed | departed | displaced | offered | diverted | canceled
pub Stage is Json

pub table stage_of(status: Status) -> Stage {
  :booked(_)   => :booked
  :airborne(_) => :airborne
  :landed(_)   => :landed
  :departed(_) => :departed
  :displaced   => :displaced
  :offered(_)  => :offered
  :diverted    => :diverted
  :canceled(_) => :canceled
}

// An outage is copied here, so that it can still be explained once it has been lifted.
pub type Cause = flight(id: Text, priority: Priority) | outage(id: Text, outage: Outage)

// Why a flight lost a slot. The priorities are as they were at the time.
pub data Displacement {
  at: Moment,
  lost: Slot,
  priority: Priority,
  cause: Cause,
  needed: List<Resource>,
}

pub Displacement is store.Row {
  version = 2

  fn upgrade(take saved: DisplacementV1) -> Displacement {
    DisplacementV1 { at, lost, priority, by_flight, by_priority, needed } = take saved
    Displacement { at, lost, priority, cause: :flight(by_flight, by_priority), needed }
  }
}

// This is how one was saved before there were outages.
data DisplacementV1 {
  at: Moment,
  lost: Slot,
  priority: Priority,
  by_flight: Text,
  by_priority: Priority,
  needed: List<Resource>,
}

pub DisplacementV1 is store.Row

pub data Flight {
  agency: Text,  // a member's id
  agency_name: Text,
  callsign: Text,
  cargo: Text,
  load: Load,
  flying_time: Duration,  // from its take-off to the airstrip
  land_from: Tick,        // the earliest landing that it asked for
  date: Date,             // the day of its latest slot
  status: Status,
  offers_made: Int = 0,  // This is also the number of its latest offer.
  displaced: List<Text> = [],  // the flights that made way for this one
  displacements: List<Displacement> = [],  // the times that it made way itself
  date_asked: Date? = none,  // Older flights have that day's opening in `land_from` instead.
  land_by: Tick? = none,
  unloaded_by: Tick? = none,
}

// The slot that's kept for this flight, and that others have to stay clear of.
pub fn Flight.held_slot(self) -> Slot? {
  // The code and the rules both call this, so only this claim would notice a slip in it.
  claim if @status is :offered(slot) | :booked(slot) | :airborne(slot) | :landed(slot) {
    result == slot
  } else {
    result is none
  }

  match @status {
    :booked(slot) | :airborne(slot) | :landed(slot) | :offered(slot) => slot
    :departed(_) | :displaced | :diverted | :canceled(_) => none
  }
}

// When the flight has to take off to land in that slot.
pub fn Flight.takeoff_for(self, slot: Slot) -> Moment {
  ticks.moment_of(slot.landing.start) - @flying_time
}

spec fn Flight.is_due_off(self, slot: Slot, now: Moment) -> Bool {
  ticks.moment_of(slot.landing.start) - @flying_time <= now
}

// Reports get lost after a flood, so a flight that was due to take off is taken to have done so.
// One that has landed counts too, since it can't be displaced either.
pub fn Flight.counts_as_airborne(self, now: Moment) -> Bool {
  // A booking's claims call this and `as_of`, so each needs claims of its own.
  claim if @status is :booked(slot) { result == @is_due_off(slot, now) }
  claim if @status is :airborne(_) | :landed(_) { result }
  claim if @status is :offered(_) { not result }

  match @status {
    :booked(slot) => now >= @takeoff_for(slot)
    :airborne(_) | :landed(_) | :departed(_) | :diverted => true
    :displaced | :offered(_) | :canceled(_) => false
  }
}

// An offer lapses when the flight would have had to take off.
pub fn Flight.as_of(self, now: Moment) -> Flight {
  claim result == Flight { ..self, status: result.status }
  claim if @status is :offered(slot) and @is_due_off(slot, now) {
    result.status is :displaced
  } else {
    result.status == @status
  }

  has_lapsed = @status is :offered(slot) and now >= @takeoff_for(slot)
  if has_lapsed { Flight { ..self, status: :displaced } } else { self }
}

pub fn Flight.with_offer(self, date: Date, slot: Slot) -> Flight {
  Flight { ..self, date, status: :offered(slot), offers_made: @offers_made + 1 }
}

// `booked` takes back an `airborne` that was reported by mistake.
pub type Report = booked | airborne | landed | departed | diverted | canceled
pub Report is Json

// Returns the status that the report leads to, or none if it can't follow this one.
pub fn Status.after(self, report: Report, reporter: Str) -> Status? {
  match (self, report) {
    (:airborne(slot), :booked) => :booked(slot)
    (:booked(slot), :airborne) => :airborne(slot)
    (:booked(slot) | :airborne(slot), :landed) => :landed(slot)
    (:landed(slot), :departed) => :departed(slot)
    (:booked(_) | :airborne(_), :diverted) => :diverted
    (:booked(_) | :displaced | :offered(_), :canceled) => :canceled(by: reporter)
    else => none
  }
}
