// A flight as clients see it.
import json { Json }
import time { Date, Timestamp }
import ./airstrip { Aircraft, Equipment }
import ./cargo { Priority }
import ./flight { Flight, Stage, stage_of }
import ./slots { Slot }
import ./state { State }
import ./ticks { Span, timestamp }

pub data Period { start: Timestamp, end: Timestamp }

fn period(span: Span) -> Period {
  Period { start: timestamp(span.start), end: timestamp(span.end) }
}

pub data SlotView {
  landing: Period,
  stand: Int,
  parking: Period,
  crew: Text,
  unloading: Period,
  departure: Period,
}

fn SlotView.new(slot: Slot) -> SlotView {
  SlotView {
    landing: period(slot.landing),
    stand: slot.stand,
    parking: period(slot.parking()),
    crew: slot.crew,
    unloading: period(slot.unloading),
    departure: period(slot.departure),
  }
}

pub data FlightView is Json {
  id: Text,
  agency: Text,
  callsign: Text,
  aircraft: Aircraft,
  cargo: Text,
  priority: Priority,
  kg: Int,
  equipment: Equipment,
  date: Date,
  status: Stage,
  booking: SlotView? = none,
  canceled_by: Text? = none,
}

pub fn FlightView.new(state: State, id: Str, flight: Flight) -> FlightView {
  var view = FlightView {
    id,
    agency: flight.agency_name,
    callsign: flight.callsign,
    aircraft: flight.load.aircraft,
    cargo: flight.cargo,
    priority: state.priority_of(flight),
    kg: flight.load.kg,
    equipment: flight.load.equipment,
    date: flight.date,
    status: stage_of(flight.status),
  }

  match flight.status {
    :booked(slot) | :airborne(slot) | :landed(slot) | :departed(slot) =>
      view.booking = SlotView(slot)
    :canceled(by) => view.canceled_by = by
    :diverted => {}
  }

  view
}
