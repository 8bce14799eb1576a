// The stored data, and the rules that every change to it has to pass.
import time { Date }
import server/saved_state { Tx }
import server/store
import ./access
import ./airstrip { Day }
import ./cargo { Priority }
import ./flight { Flight }
import ./flight_rules
import ./planner { Hold }
import ./promises
import ./slots { Outage, Slot }
import ./ticks { Tick }

pub data FlightIndexes {
  holding_on: store.Index<Date>,
  offer_lapses: store.Index<Moment>,
  under_way: store.Index<Date>,
  agency: store.Index<Text>,
}

pub FlightIndexes is store.Indexes<Text, Flight> {
  fn add_keys(edit self, _id: Text, flight: Flight) {
    @agency.add(flight.agency)
    if flight.held_slot() is not none { @holding_on.add(flight.date) }
    if flight.status is :airborne(_) | :landed(_) { @under_way.add(flight.date) }
    if flight.status is :offered(slot) { @offer_lapses.add(flight.takeoff_for(slot)) }
  }
}

pub data DayIndexes { closes: store.Index<Tick> }

pub DayIndexes is store.Indexes<Date, Day> {
  fn add_keys(edit self, _date: Date, day: Day) { @closes.add(day.daylight.end) }
}

pub type Days = store.Table<Date, Day, store.InMemory, DayIndexes>

pub data OutageIndexes { ends: store.Index<Tick> }

pub OutageIndexes is store.Indexes<Text, Outage> {
  fn add_keys(edit self, _id: Text, outage: Outage) { @ends.add(outage.span.end) }
}

pub type Outages = store.Table<Text, Outage, store.InMemory, OutageIndexes>

pub type State {
  pub priorities: store.Table<Text, Priority> = store.Table(),  // by kind of cargo
  pub days: Days = store.Table(),
  pub flights: store.Table<Text, Flight, store.InMemory, FlightIndexes> = store.Table(),
  pub outages: Outages = store.Table(),  // Lifting one removes it.
}

pub State is store.Tables

pub const database = saved_state.Database<State>.new()

// For an id that came from the store, and not from a client.
pub fn State.flight(self, id: Str) -> Flight {
  @flights.get(id) else panic("flights aren't removed")
}

pub fn State.day(self, date: Date) -> Day { @days.get(date) else panic("days aren't removed") }

// A flight doesn't store its priority, so a new ranking applies to those that are already booked.
pub fn State.priority_of(self, flight: Flight) -> Priority {
  @priorities.get(flight.cargo) else panic("kinds of cargo aren't removed")
}

// The slot that's kept for that flight on that day, if there is one.
pub fn State.slot_held(self, id: Str, date: Date) -> Slot? {
  flight = try @flights.get(id)
  if flight.date == date { flight.held_slot() } else { none }
}

// Any slot that the flight holds is a whole visit, and in nobody's way.
pub spec fn State.is_well_placed(self, id: Str) -> Bool {
  flight = @flights.row(id) else return true
  @has_place_for(id, flight)
}

pub spec fn State.has_place_for(self, id: Str, flight: Flight) -> Bool {
  slot = flight.held_slot() else return true
  day = @days.row(flight.date) else return false
  slot.serves(flight.load, day) and every other: Text {
    if other != id and @slot_held(other, flight.date) is some(held) { not slot.clashes(held) }
  }
}

// If the flights that changed are clear of the rest, the rest are clear of them.
pub proof fn others_stay_well_placed(before: State, after: State) {
  require identical(before.days, after.days)
  require every id: Text {
    after.flights.row(id) == before.flights.row(id) or after.is_well_placed(id)
  }

  claim every id: Text {
    if before.is_well_placed(id) { after.is_well_placed(id) }
  }

  prove every a: Slot {
    every b: Slot { a.clashes(b) == b.clashes(a) }
  }
}

pub spec fn State.is_clear(self, slot: Slot, date: Date) -> Bool {
  every id: Text {
    if @slot_held(id, date) is some(held) { not slot.clashes(held) }
  }
}

// Returns each slot that's held that day, with its flight's id. The rules call this once for every
// flight that a change moves, so it mustn't copy the flights, whose explanations pile up.
pub fn State.slots_on(self, date: Date) -> List<(Text, Slot)> {
  claim every (id, slot) in result { @slot_held(id, date) == slot }
  claim every id: Text {
    if @slot_held(id, date) is not none {
      any found in result { found.0 == id }
    }
  }

  @flights.all_with_key(it => it.holding_on, date).keys().map(id => {
    some(some(slot)) = @flights.read(id, flight => flight.held_slot())
      else panic("the index has only flights with slots")
    (id, slot)
  })
}

// Returns the slots of every date that `is_wanted` picks, with their flights' ids. It doesn't copy
// the flights either.
pub fn State.slots_where(self, is_wanted: pure fn(Flight, Slot) -> Bool) -> List<(Text, Slot)> {
  claim every (id, slot) in result {
    @flights.row(id) is some(flight) and flight.held_slot() == slot and is_wanted(flight, slot)
  }

  claim every id: Text {
    if @flights.row(id) is some(flight)
        and flight.held_slot() is some(slot)
        and is_wanted(flight, slot) {
      any found in result { found.0 == id }
    }
  }

  @flights.all_by(it => it.holding_on).keys().filter_map(id => {
    wanted = @flights.read(id, flight => {
      slot = flight.held_slot() else panic("the index has only flights with slots")
      if is_wanted(flight, slot) { some(slot) } else { none }
    }) else panic("the index has only stored flights")

    (id, try wanted)
  })
}

// The hold tells the planner the truth about its flight.
pub spec fn State.is_true_hold(self, hold: Hold, now: Moment) -> Bool {
  flight = @flights.row(hold.flight) else return false
  flight.held_slot() == hold.slot
    and @priorities.row(flight.cargo) == hold.priority
    and flight.counts_as_airborne(now) == hold.counts_as_airborne
}

// These are all of the slots that are held that day, and no others.
pub spec fn State.has_holds(self, holds: [Hold], date: Date) -> Bool {
  are_held = every hold in holds { @slot_held(hold.flight, date) == hold.slot }
  are_held and every id: Text {
    if @slot_held(id, date) is not none {
      any hold in holds { hold.flight == id }
    }
  }
}

pub fn State.holds_on(self, date: Date, now: Moment) -> List<Hold> {
  claim @has_holds(result, date) and every hold in result { @is_true_hold(hold, now) }

  @slots_on(date).map(((id, slot)) => @hold_of(id, @flight(id), slot, now))
}

pub fn State.hold_of(self, id: Str, flight: Flight, slot: Slot, now: Moment) -> Hold {
  Hold {
    flight: id,
    slot,
    priority: @priority_of(flight),
    counts_as_airborne: flight.counts_as_airborne(now),
  }
}

// Returns the ids of the flights whose visit isn't over, and which couldn't be served if that date
// had `day`.
pub fn State.stranded_by(self, date: Date, day: Day?, now: Moment) -> List<Text> {
  claim result.is_empty() == every id: Text {
    if @flights.row(id) is some(flight) and @slot_held(id, date) is some(slot) {
      ticks.moment_of(slot.departure.end) <= now
        or (day is some(open) and slot.serves(flight.load, open))
    }
  }

  visits = @slots_on(date).map(((id, slot)) => (id, slot, @flight(id).load))
  visits.filter_map(((id, slot, load)) => {
    is_served = day is some(open) and slot.serves(load, open)
    if is_served or ticks.moment_of(slot.departure.end) <= now { none } else { id }
  })
}

pub spec fn State.is_apart(self, date: Date) -> Bool {
  day = @days.row(date) else return true
  every other: Date {
    if other != date and @days.row(other) is some(it) {
      it.daylight.end <= day.daylight.start or day.daylight.end <= it.daylight.start
    }
  }
}

pub fn State.overlaps_another_day(self, date: Date) -> Bool {
  claim result == not @is_apart(date)

  day = @days.get(date) else return false
  for other in @days.all() {
    if other.key() != date and other.value().daylight.overlaps(day.daylight) { return true }
  }

  false
}

pub State is saved_state.Stored {
  keeps_members = true

  // This runs after every change, whichever route made it. If a rule is broken, nothing is saved.
  fn rules(before: State, after: State, edit tx: Tx) {
    // A new table won't compile until it's listed here.
    State { priorities, days, outages, flights: _ } = after
    flight_rules.guard(before, after, edit tx)

    by_coordinator = access.is_coordinator(tx.role)
    kept_priorities = tx.keeps_rule(
      "only the coordinator sets priorities",
      priorities.all_changes(before.priorities, (_, _, _) => by_coordinator),
    )
    proved require kept_priorities

    kept_days = tx.keeps_rule(
      "only the coordinator sets days",
      days.all_changes(before.days, (_, _, _) => by_coordinator),
    )
    proved require kept_days

    kept_outages = tx.keeps_rule(
      "only the coordinator reports or lifts outages",
      outages.all_changes(before.outages, (_, _, _) => by_coordinator),
    )
    proved require kept_outages

    kept_visits = tx.keeps_rule(
      "a change to a day strands no flight",
      days.all_changes(
        before.days,
        (date, _, day) => after.stranded_by(date, day, tx.now).is_empty(),
      ),
    )
    proved require kept_visits

    removes_none = days.all_changes(before.days, (_, _, new) => new is not none)
      and priorities.all_changes(before.priorities, (_, _, new) => new is not none)
    kept_rows = tx.keeps_rule("days and kinds of cargo are never removed", removes_none)
    proved require kept_rows

    // Each day is planned by itself, which is only safe if no two share a time.
    are_apart = days.all_changes(before.days, (date, _, _) => not after.overlaps_another_day(date))
    kept_apart = tx.keeps_rule("days don't overlap", are_apart)
    proved require kept_apart

    are_shown = days.all_new_values(before.days, day => day.daylight, span => span.can_be_shown())
      and outages.all_new_values(before.outages, outage => outage.span, span => span.can_be_shown())
    kept_shown = tx.keeps_rule("hours can be shown as they're saved", are_shown)
    proved require kept_shown

    // Only the tests that break a rule on purpose skip proofs, as package.stet makes sure.
    if not tx.skips_proof {
      proved require promises.displaced_get_offers(before, after, tx.now)
      proved require promises.offers_are_on_time(before, after, tx.now)
      proved require promises.avoids_blocked_stands(before, after, tx.now)
      proved require if promises.is_safe(before, tx.now) { promises.is_safe(after, tx.now) }
      proved require if promises.only_airborne_are_at_risk(before, tx.now) {
        promises.only_airborne_are_at_risk(after, tx.now)
      }
    }
  }
}
