// What a search for offers reads of each day. A hundred flights may search the same week in one
// change, so each day is read only once, and is then kept up to date.
import time { Date }
import ./airstrip { Day }
import ./outages
import ./planner { Hold }
import ./slot_requests { is_in_the_way }
import ./slots { Block, Load, Need, Outage, Window }
import ./stand_blocks
import ./state { State }

// A day, its blocked stands, its outages, and the slots that are held on it.
pub data Schedule { day: Day, blocks: List<Block>, outages: List<Outage>, holds: List<Hold> }

// What was read earlier in the change is still true.
pub spec fn Schedule.is_current(self, state: State, date: Date, now: Moment) -> Bool {
  state.days.row(date) == @day
    and stand_blocks.are_true_blocks(@blocks, state, date, now)
    and outages.are_true_outages(@outages, state.outages, @day, now)
    and state.has_holds(@holds, date)
    and every hold in @holds { state.is_true_hold(hold, now) }
}

fn Schedule.new(state: State, date: Date, now: Moment) -> Schedule {
  claim result.is_current(state, date, now)

  day = state.day(date)
  Schedule {
    day,
    blocks: stand_blocks.blocks_on(state, date, now),
    outages: outages.during(day, state.outages, now),
    holds: state.holds_on(date, now),
  }
}

pub fn Schedule.need(self, load: Load, window: Window) -> Need {
  Need { load, window, blocks: @blocks, outages: @outages }
}

pub type Schedules { by_date: Map<Date, Schedule> }

pub fn Schedules.new() -> Schedules { Schedules { by_date: Map() } }

pub spec fn Schedules.are_current(self, state: State, now: Moment) -> Bool {
  every date: Date {
    if @by_date.get(date) is some(schedule) { schedule.is_current(state, date, now) }
  }
}

// Returns that date's schedule, which is read from the store the first time.
pub fn Schedules.on(edit self, date: Date, state: State, now: Moment) -> edit Schedule {
  @by_date.get_or_insert_by(date, () => Schedule(state, date, now))
}

// That flight has gained an offer, those in its way have no slots, and nothing else has changed.
pub spec fn is_only_new_offer(id: Str, before: State, after: State) -> Bool {
  flight = after.flights.row(id) else return false
  :offered(slot) = flight.status else return false
  identical(before.days, after.days)
    and identical(before.outages, after.outages)
    and identical(before.priorities, after.priorities)
    and before.flights.row(id)?.status == :displaced
    and every other: Text {
      if is_in_the_way(before, other, slot, flight.date) {
        after.flights.row(other)?.status == :displaced
      } else {
        other == id or after.flights.row(other) == before.flights.row(other)
      }
    }
}

// Call this once an offer is saved. It takes the place of any holds that were in its way.
pub fn Schedules.add_offer(
  edit self,
  id: Str,
  before: ProofOnly<State>,
  state: State,
  now: Moment,
) {
  proved require @are_current(before, now) and stand_blocks.have_same_blocks(before, state, now)
  proved require is_only_new_offer(id, before, state)
  claim @are_current(state, now)

  flight = state.flight(id)
  :offered(slot) = flight.status else panic("its offer has just been saved")
  edit schedule = @by_date.get(flight.date) else return  // It will be read with the offer in it.
  replace_holds(edit schedule.holds, state.hold_of(id, flight, slot, now))
}

fn replace_holds(edit holds: List<Hold>, offer: Hold) {
  claim holds.has(offer)
  claim every hold in old holds { offer.slot.clashes(hold.slot) or holds.has(hold) }
  claim every hold in holds {
    hold == offer or ((old holds).has(hold) and not offer.slot.clashes(hold.slot))
  }

  holds.retain(hold => not offer.slot.clashes(hold.slot))

  // They stay in the store's order, which decides who is spared among equally urgent flights.
  holds.insert(holds.count(hold => hold.flight < offer.flight), offer)
}
