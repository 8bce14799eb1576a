// A flight as clients see it.
import json { Json }
import time { Date, Timestamp }
import ./airstrip { Aircraft, Equipment }
import ./cargo { Priority }
import ./flight { Displacement, Flight, Stage, stage_of }
import ./offers
import ./outages
import ./risks
import ./slots { Outage, Resource, Slot }
import ./state { State }
import ./ticks { Span, timestamp }

pub data Period { start: Timestamp, end: Timestamp }

fn period(span: Span) -> Period {
  Period { start: timestamp(span.start), end: timestamp(span.end) }
}

pub data SlotView {
  landing: Period,
  stand: Int,
  parking: Period,
  crew: Text,
  unloading: Period,
  departure: Period,
}

fn SlotView.new(slot: Slot) -> SlotView {
  SlotView {
    landing: period(slot.landing),
    stand: slot.stand,
    parking: period(slot.parking()),
    crew: slot.crew,
    unloading: period(slot.unloading),
    departure: period(slot.departure),
  }
}

pub data DisplacementView {
  at: Timestamp,
  by_flight: Text?,
  by_outage: Text?,
  lost: SlotView,
  needed: List<Resource>,
  explanation: Text,
}

fn DisplacementView.new(
  state: State,
  flight: Flight,
  displacement: Displacement,
) -> DisplacementView {
  Displacement { at, lost, cause, needed, priority: _ } = displacement
  DisplacementView {
    at: Timestamp.of(at),
    by_flight: if cause is :flight(id, _) { id } else { none },
    by_outage: if cause is :outage(id, _) { id } else { none },
    lost: SlotView(lost),
    needed,
    explanation: explain(state, flight, displacement),
  }
}

fn explain(state: State, flight: Flight, displacement: Displacement) -> Text {
  Displacement { lost, priority, cause, needed, at: _ } = displacement
  resources = needed.map(resource => describe(resource, lost)).join(" and ")
  landing = timestamp(lost.landing.start)
  match cause {
    :flight(id, by_priority) => {
      urgent = state.flight(id)
      "{urgent.callsign} of {urgent.agency_name} needed {resources} for its {urgent.cargo} "
        + "({by_priority.name}), which outranks your {flight.cargo} ({priority.name}). "
        + "It had no room while you kept your landing at {landing}."
    }
    :outage(_, Outage { span, reason, .. }) =>
      "Your landing at {landing} needed {resources}, which was reported out of use from "
        + "{timestamp(span.start)} until {timestamp(span.end)}: \"{reason}\"."
  }
}

fn describe(resource: Resource, slot: Slot) -> Text {
  match resource {
    :runway => "the runway"
    :stand => "stand {slot.stand}"
    :crew => "crew {slot.crew}"
  }
}

pub data OfferView { number: Int, accept_before: Timestamp, late: Bool, slot: SlotView }

pub data FlightView is Json {
  id: Text,
  agency: Text,
  callsign: Text,
  aircraft: Aircraft,
  cargo: Text,
  priority: Priority,
  kg: Int,
  equipment: Equipment,
  date: Date,
  status: Stage,
  at_risk: Bool,
  booking: SlotView? = none,
  offer: OfferView? = none,
  canceled_by: Text? = none,
  displaced: List<Text>,
  displacements: List<DisplacementView>,
}

pub fn FlightView.new(state: State, id: Str, stored: Flight, now: Moment) -> FlightView {
  flight = stored.as_of(now)
  var view = FlightView {
    id,
    agency: flight.agency_name,
    callsign: flight.callsign,
    aircraft: flight.load.aircraft,
    cargo: flight.cargo,
    priority: state.priority_of(flight),
    kg: flight.load.kg,
    equipment: flight.load.equipment,
    date: flight.date,
    status: stage_of(flight.status),
    at_risk: risks.is_at_risk(flight, state, now),
    displaced: flight.displaced,
    displacements: flight.displacements.map(it => DisplacementView(state, flight, it)),
  }

  match flight.status {
    :booked(slot) | :airborne(slot) | :landed(slot) | :departed(slot) =>
      view.booking = SlotView(slot)
    :offered(slot) => {
      accept_before = Timestamp.of(flight.takeoff_for(slot))
      late = offers.is_late(state, flight, slot)
      view.offer = OfferView {
        number: flight.offers_made,
        accept_before,
        late,
        slot: SlotView(slot),
      }
    }
    :canceled(by) => view.canceled_by = by
    :displaced | :diverted => {}
  }

  view
}
