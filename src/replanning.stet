// What happens to the flights that are in a new outage's way.
import ./displacing
import ./offers
import ./outages
import ./slots { Outage, resource_of }
import ./state { State }

// The flights that lost their slots, in their turns, and those that kept one, in order of landing.
pub data Impact { displaced: List<Text>, at_risk: List<Text> }

// Saves the outage under `id`, and replans the flights that meet it.
pub fn add_outage(edit state: State, id: Str, outage: Outage, now: Moment) -> Impact {
  offers.withdraw_lapsed(edit state, now)
  state.outages.insert(id, outage)
  hit = outages.holds_meeting(outage, state, now)
  in_the_way = hit.filter(hold => not hold.is_airborne)
  displacing.take_slots(edit state, in_the_way, :outage(id, outage), now, _ => [
    resource_of(outage.what),
  ])

  displaced =
    in_the_way.sorted_by(hold => (-hold.priority.rank, hold.flight)).map(hold => hold.flight)
  offers.make_offers(edit state, displaced, now)
  at_risk = hit.filter(hold => hold.is_airborne).sorted_by(hold => hold.slot.landing.start)
  Impact { displaced, at_risk: at_risk.map(hold => hold.flight) }
}
