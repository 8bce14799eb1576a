// A slow model of all of the rules in NOTES.md, which calls none of the program's functions. Where
// the rules leave the server a choice, the model is told what it chose, and judges that.
// three_days.tests runs the two side by side.
import time { Date }
import ./airstrip { Day }
import ./cargo { Priority }
import ./flight { Report, Stage }
import ./slots { Load, Need, Slot, Window }
import ./slow_search { Busy }

// A flight. It's known by its place in `Model.plans`.
pub data Plan {
  cargo: Text,
  load: Load,
  minutes: Int,  // in the air
  window: Window,
  date_asked: Date,
  date: Date,
  stage: Stage = :displaced,
  slot: Slot? = none,  // It has none once it has given it up.
  offers: Int = 0,
  displaced: List<Int> = [],
  displaced_by: List<Culprit> = [],
}

pub fn Plan.is_on_time(self) -> Bool {
  slot = @slot else return false
  @date == @date_asked
    and slot.landing.start <= @window.land_by
    and slot.unloading.end <= @window.unloaded_by
}

pub type Culprit = flight(Int) | outage(id: Text)

// An outage, in ticks. `what` is as `Busy.fill` takes it.
pub data Closure { id: Text, what: Text, start: Int, end: Int }

fn Closure.meets(self, plan: Plan) -> Bool {
  slot = plan.slot else return false
  var busy = Busy {}
  busy.fill(@what, max(@start, slot.landing.start), min(@end, slot.departure.end))
  not busy.is_clear_of(slot)
}

pub data Model {
  minute: Int,  // The time is partway through this minute, counted from 1970.
  days: Map<Date, Day> = Map(),
  priorities: Map<Text, Priority> = Map(),
  plans: List<Plan> = [],
  closures: List<Closure> = [],  // those that haven't ended or been lifted
}

table urgency_of(priority: Priority) -> Int {
  :routine   => 1
  :important => 2
  :urgent    => 3
  :critical  => 4
}

fn Model.urgency(self, plan: Plan) -> Int { urgency_of(@priorities[plan.cargo]) }

fn Model.first_tick_in(self, minutes: Int) -> Int { (@minute + minutes) / 5 + 1 }

fn Model.is_due_off(self, plan: Plan) -> Bool {
  plan.slot is some(slot) and slot.landing.start < @first_tick_in(plan.minutes)
}

fn Model.stays_at(self, level: Int, plan: Plan) -> Bool {
  plan.stage is :airborne | :landed or @is_due_off(plan) or @urgency(plan) >= level
}

fn Model.busy(self, date: Date, counts: fn(Plan) -> Bool) -> Busy {
  plans = @plans.filter(plan => plan.date == date and counts(plan))
  var busy = Busy.of(plans.filter_map(plan => plan.slot))
  daylight = @days[date].daylight
  for slot in @early_slots(date) {
    busy.fill("stand {slot.stand}", daylight.start, slot.landing.start)
  }

  for (stand, until) in @traps(date) {
    busy.fill("stand {stand}", daylight.start, min(until, daylight.end))
  }

  for closure in @closures {
    busy.fill(closure.what, max(closure.start, daylight.start), min(closure.end, daylight.end))
  }

  busy
}

fn Model.open_dates(self, tick: Int) -> List<Date> {
  @days.keys().filter(it => tick < @days[it].daylight.end).sorted_by(it => @days[it].daylight.end)
}

fn Model.closes_next(self, date: Date) -> Bool { @open_dates(@minute / 5).first() == date }

fn Model.landed_slots(self) -> List<Slot> {
  @plans.filter(plan => plan.stage is :landed).filter_map(plan => plan.slot)
}

// The bookings of the early planes that matter on that date.
fn Model.early_slots(self, date: Date) -> List<Slot> {
  @landed_slots().filter(slot => @closes_next(date) and @minute / 5 < slot.landing.start)
}

// Each stand whose plane an outage traps, as it matters on that date, and when that lets it go.
fn Model.traps(self, date: Date) -> List<(Int, Int)> {
  var traps = List<(Int, Int)>()
  for slot in @landed_slots() {
    for it in @closures {
      is_met =
        it.what == "runway" and it.start < slot.departure.end and slot.departure.start < it.end
      if is_met and @closes_next(date) { traps.push((slot.stand, it.end + 45 / 5)) }
    }
  }

  traps
}

fn Model.has_overdue(self, stand: Int) -> Bool {
  now_tick = @minute / 5
  @plans.any(plan => {
    slot = plan.slot else return false
    is_expected = plan.stage is :airborne and @open_dates(now_tick).has(plan.date)
    slot.stand == stand
      and (plan.stage is :landed or is_expected)
      and now_tick >= slot.departure.end
  })
}

fn Model.is_out_now(self, stand: Int) -> Bool {
  @closures.any(it => it.what == "stand {stand}" and it.start <= @minute / 5)
}

// Parks the planes one at a time, and returns where those that found their own stand taken went.
fn Model.guessed_stands(self, date: Date) -> List<Int> {
  own = @landed_slots().map(slot => slot.stand)
  var guessed = List<Int>()
  for at, stand in own {
    if not own[..at].has(stand) { continue }
    left = @days[date].stands.filter(
      it => not (own.has(it.number)
        or guessed.has(it.number)
        or @has_overdue(it.number)
        or @is_out_now(it.number))
    )
    if left.max_by(it => (slow_search.size_of(it.largest), -it.number)) is some(best) {
      guessed.push(best.number)
    }
  }

  guessed
}

fn Model.is_blocked_all_day(self, date: Date, stand: Int) -> Bool {
  @closes_next(date) and (@has_overdue(stand) or @guessed_stands(date).has(stand))
}

pub fn Model.is_blocked(self, date: Date, stand: Int) -> Bool {
  @is_blocked_all_day(date, stand)
    or @early_slots(date).any(slot => slot.stand == stand)
    or @traps(date).any(it => it.0 == stand)
}

fn Model.usable(self, date: Date) -> Day {
  Day {
    ..@days[date],
    stands: @days[date].stands.filter(it => not @is_blocked_all_day(date, it.number)),
  }
}

fn Model.give_up(edit self, at: Int, stage: Stage) {
  @plans[at] = Plan { ..@plans[at], stage, slot: none }
}

pub fn Model.wait(edit self, minutes: Int) {
  @minute += minutes
  tick = @minute / 5
  @closures.retain(it => tick < it.end)
  for at in 0..@plans.size {
    if @plans[at].stage is :offered and @is_due_off(@plans[at]) { @give_up(at, :displaced) }
  }
}

fn Model.need(self, plan: Plan, minutes_to_answer: Int = 0) -> Need {
  land_from = max(plan.window.land_from, @first_tick_in(minutes_to_answer + plan.minutes))
  Need { load: plan.load, window: Window { ..plan.window, land_from } }
}

// The `error` that a request should get if it's refused.
pub fn Model.refusal(self, plan: Plan) -> Text {
  day = @usable(plan.date)
  if slow_search.stands_for(plan.load, day).is_empty() { return "no_stand" }
  if slow_search.crews_for(plan.load, day).is_empty() { return "no_crew" }
  if Busy.of([]).has_room(day, @need(plan)) { "no_room" } else { "no_time" }
}

// Judges the slot that the server gave a request, if any, and returns the flights in its way.
fn Model.judge(self, plan: Plan, need: Need, given: Slot?) -> List<Int> {
  day = @usable(plan.date)

  // Each level lets more flights give way, and the lowest that makes room has to be used.
  lowest = [1, 2, 3, 4].filter(level => level <= @urgency(plan)).first_where(level => {
    @busy(plan.date, other => @stays_at(level, other)).has_room(day, need)
  })

  expect (given is none) == (lowest is none)
  (slot, level) = (given else return [], lowest else return [])
  var moved = List<Int>()
  for at, other in @plans {
    if other.slot is some(held) and not Busy.of([held]).is_clear_of(slot) { moved.push(at) }
  }

  lost = moved.map(at => @plans[at].slot)
  expect @busy(plan.date, other => not lost.has(other.slot)).best_visits(day, need).has(slot)
  for at in moved {
    loser = @plans[at]
    expect loser.stage is :booked | :offered and not @is_due_off(loser) and @urgency(loser) < level

    // It couldn't be put back, even if less urgent flights went in its place.
    put_back = @busy(plan.date, other => {
      other == loser or (not lost.has(other.slot) and @stays_at(@urgency(loser), other))
    })

    expect not put_back.has_room(day, need)
  }

  moved
}

fn Model.displace(edit self, moved: [Int], culprit: Culprit) {
  for at in moved {
    @give_up(at, :displaced)
    @plans[at].displaced_by.push(culprit)
    if culprit is :flight(urgent) { @plans[urgent].displaced.push_unique(at) }
  }
}

fn Model.in_turn(self, flights: [Int]) -> List<Int> {
  flights.sorted_by(at => (-@urgency(@plans[at]), at))
}

// Returns the flights that the request displaces, in the order that they're owed offers.
pub fn Model.book(edit self, plan: Plan, given: Slot?) -> List<Int> {
  moved = @judge(plan, @need(plan), given)
  if given is none { return [] }
  @plans.push(Plan { ..plan, stage: :booked, slot: given })
  @displace(moved, :flight(@plans.size - 1))
  @in_turn(moved)
}

// Returns the day for an ordinary offer, and the visits that tie for the best. They're on time if
// any can be, and otherwise on the first day with room.
fn Model.best_offers(self, plan: Plan) -> (Date, List<Slot>)? {
  on_time = @busy(plan.date_asked, other => other != plan)
    .best_visits(@usable(plan.date_asked), @need(plan, minutes_to_answer: 30))
  if not on_time.is_empty() { return (plan.date_asked, on_time) }

  asked_from = max(plan.window.land_from, @days[plan.date_asked].daylight.start)
  land_from = max(asked_from, @first_tick_in(30 + plan.minutes))
  window = Window { land_from, land_by: Int.max_value(), unloaded_by: Int.max_value() }
  for date in @open_dates(land_from).first_items(7) {
    others = @busy(date, other => other != plan)
    best = others.best_visits(@usable(date), Need { load: plan.load, window })
    if not best.is_empty() { return (date, best) }
  }

  none
}

fn Model.save_offer(edit self, at: Int, date: Date, slot: Slot?) {
  @plans[at] = Plan { ..@plans[at], date, stage: :offered, slot, offers: @plans[at].offers + 1 }
}

// Judges the slot that the server offered a flight, if any.
pub fn Model.offer(edit self, at: Int, given: Slot?) {
  if @best_offers(@plans[at]) is some((date, best)) {
    expect given is some(slot) and best.has(slot)
    @save_offer(at, date, given)
  } else {
    expect given is none
  }
}

// Returns the flights that it displaces. `given` is the slot that it had once all the turns were
// over, so if there's no room for it yet, that's left to be judged later.
fn Model.take_turn(edit self, at: Int, given: Slot?) -> List<Int> {
  request = Plan { ..@plans[at], date: @plans[at].date_asked }
  need = @need(request, minutes_to_answer: 30)
  immovable = @busy(request.date, other => @stays_at(@urgency(request), other))
  if not immovable.has_room(@usable(request.date), need) {
    if @best_offers(@plans[at]) is not none { @offer(at, given) }
    return []
  }

  moved = @judge(request, need, given)
  @displace(moved, :flight(at))
  @save_offer(at, request.date, given)
  moved
}

fn Model.endangers(self, closure: Closure, plan: Plan) -> Bool {
  (now_tick, closes) = (@minute / 5, @days[plan.date].daylight.end)
  is_late =
    plan.stage is :airborne and plan.slot is some(slot) and slot.landing.end <= now_tick < closes
  closure.meets(plan) or (is_late and closure.what == "runway" and closure.start < closes)
}

// The flights whose slots meet it or that may land late into it, in the order of their landings.
pub fn Model.caught_by(self, closure: Closure) -> List<Int> {
  List
    .filled_by(@plans.size, at => at)
    .filter(at => @endangers(closure, @plans[at]))
    .sorted_by(at => @plans[at].slot?.landing.start else panic("it has a slot"))
}

pub fn Model.is_at_risk(self, plan: Plan) -> Bool { @closures.any(it => @endangers(it, plan)) }

// Judges the slot that each flight has after that report. Returns who lost one, in their turns.
pub fn Model.close(edit self, closure: Closure, given: [Slot?]) -> List<Int> {
  @closures.push(closure)
  var waiting = @caught_by(closure)
    .filter(at => @plans[at].stage is :booked | :offered and not @is_due_off(@plans[at]))
  @displace(waiting, :outage(closure.id))
  var turns = List<Int>()
  while not waiting.is_empty() {
    waiting = @in_turn(waiting)
    at = waiting.remove(0)
    turns.push(at)
    waiting.append(@take_turn(at, given[at]))
  }

  for at in turns {
    if @plans[at].stage is :displaced { @offer(at, given[at]) }
  }

  turns
}

// This and the functions below return whether the server should agree.
pub fn Model.accept(edit self, at: Int, offer: Int) -> Bool {
  Plan { stage, offers, date, slot, .. } = @plans[at]
  is_open = stage is :offered
    and offer == offers
    and slot is some(it)
    and not @is_blocked_all_day(date, it.stand)
    and @busy(date, _ => false).is_clear_of(it)
  if is_open { @plans[at].stage = :booked }
  is_open
}

pub fn Model.report(edit self, at: Int, report: Report) -> Bool {
  stage = @plans[at].stage
  is_over = @plans[at].slot is some(slot) and slot.departure.end <= @minute / 5
  is_committed = @is_due_off(@plans[at]) or @is_at_risk(@plans[at])
  would_be_at_risk = @is_at_risk(Plan { ..@plans[at], stage: :airborne })
  match report {
    :booked if stage is :airborne and not is_committed => @plans[at].stage = :booked
    :airborne if stage is :booked and not is_over and not would_be_at_risk =>
      @plans[at].stage = :airborne
    :landed if stage is :booked | :airborne => @plans[at].stage = :landed
    :departed if stage is :landed => @give_up(at, :departed)
    :diverted if stage is :booked | :airborne => @give_up(at, :diverted)
    :canceled if stage is :booked | :displaced | :offered => @give_up(at, :canceled)
    else => return false
  }

  true
}

pub fn Model.set_day(edit self, date: Date, day: Day) -> Bool {
  for plan in @plans {
    slot = plan.slot else continue
    is_over = slot.departure.end <= @minute / 5
    if plan.date == date and not is_over and not slow_search.is_possible(slot, day, plan.load) {
      return false
    }
  }

  @days[date] = day
  true
}
