// Runs the real server through three short, crowded days of generated events, and compares it with
// whole_model.tests after each one.
import json
import random { Rng }
import time { Date }
import server/scenarios { Reply, TestClient, kill, start }
import ./airstrip { Aircraft, Crew, Day, Stand }
import ./booking { Arrival }
import ./cargo { Name, Priority }
import ./flight { Report, Stage }
import ./flight_view { FlightView, Period }
import ./outage_routes { OutageForm }
import ./paging { Page }
import ./scenes {
  accept, at, coordinator, new_agency, report, request_arrival, wait_until, with_server,
}
import ./slots { Load, Resource, Slot, Window }
import ./ticks { Span }
import ./whole_model { Closure, Culprit, Model, Plan }

with scenarios

const kinds = ["tents", "rice", "water", "blood"]

// `flights` is the server's list, in the order of the model's plans.
type Run {
  rng: Rng,
  tower: TestClient,
  agencies: Map<Text, TestClient>,
  model: Model,
  flights: List<FlightView> = [],
}

fn minute_of(moment: Moment) -> Int { moment.seconds() / 60 }

fn time_at(minute: Int) -> Moment { Moment.epoch() + 1m * minute }

fn span_of(period: Period) -> Span {
  Span { start: minute_of(period.start.moment()) / 5, end: minute_of(period.end.moment()) / 5 }
}

fn slot_of(flight: FlightView) -> Slot? {
  if flight.status is :departed { return none }
  slot = try (flight.booking else flight.offer?.slot)
  Slot {
    landing: span_of(slot.landing),
    stand: slot.stand,
    crew: slot.crew,
    unloading: span_of(slot.unloading),
    departure: span_of(slot.departure),
  }
}

// Returns the slot in a reply that has that status, or none for a 409.
fn slot_given(reply: Reply, status: Int) -> Slot? {
  if reply.status() == 409 { return none }
  expect reply.status() == status
  slot_of(json.decode<FlightView>(reply.body))
}

fn Run.pick<T: Copy + Owned>(edit self, choices: [T]) -> T { choices[@rng.below(choices.size)] }

fn Run.is_one_in(edit self, odds: Int) -> Bool { @rng.below(odds) == 0 }

fn Run.read_flights(edit self) {
  @flights = json.decode<Page<FlightView>>(@tower.get("/flights?limit=200").body).items.reversed()
}

// Returns ten o'clock on one of the three days, which is usually the next to close.
fn Run.some_morning(edit self) -> Moment {
  next = (@model.minute - minute_of(at("11:30"))).ceil_div(1_440)
  at("10:00") + 24h * if @is_one_in(6) { @rng.below(3) } else { min(next, 2) }
}

fn Run.set_day(edit self, morning: Moment) {
  (opens, closes) = (morning - 30m * @rng.below(2), morning + 90m + 30m * @rng.below(2))
  var stands = [1, 2, 3].map(number => Stand { number, largest: @pick(Aircraft.all) })
  stands[@rng.below(3)].largest = :large
  if @is_one_in(4) { stands.remove(@rng.below(3)) }
  forklifts = List.filled_by(1 + @rng.below(3), _ => Name("forklift"))
  crews: List<Crew> = [
    Crew { name: "red", kg_per_hour: @pick([12_000, 9_000]), equipment: ["forklift", "crane"] },
    Crew { name: "blue", kg_per_hour: @pick([12_000, 7_000]), equipment: forklifts },
  ]

  daylight = Span { start: minute_of(opens) / 5, end: minute_of(closes) / 5 }
  is_set = @model.set_day(time.date(morning), Day { daylight, stands, crews })
  hours = json.object().put("opens", opens - 2m).put("closes", closes + 2m)
  form = hours.put("stands", stands).put("crews", crews).finish()
  expect @tower.put("/days/{time.date(morning)}", form).status() == if is_set { 200 } else { 409 }
}

fn Run.rank(edit self, kind: Str, priority: Priority) {
  @model.priorities[kind] = priority
  expect @tower.put("/cargo/{kind}", json.object().put("priority", priority).finish()).status()
    == 200
}

fn Run.some_arrival(edit self) -> Arrival {
  from = @some_morning() + 1m * (@rng.below(100) - 30)
  Arrival {
    callsign: "AID 1",
    aircraft: @pick(Aircraft.all),
    cargo: kinds[@rng.below(4)],
    kg: 500 + @rng.below(3_500),
    equipment: ["forklift", "crane"].first_items(@rng.below(3)).map(item => "{item}"),
    flight_minutes: @pick([0, 7, 20, 45]),
    date: time.date(from),
    land_from: if @is_one_in(6) { none } else { from },
    land_by: if @is_one_in(3) { none } else { from + 1m * (4 + @rng.below(20)) },
    unloaded_by: if @is_one_in(2) { none } else { from + 1m * (25 + @rng.below(40)) },
  }
}

fn Run.book(edit self) {
  wanted = @some_arrival()
  Arrival { aircraft, cargo, kg, equipment, date, .. } = wanted
  window = Window {
    land_from: wanted.land_from.map(it => (minute_of(it) + 4) / 5) else 0,
    land_by: wanted.land_by.map(it => minute_of(it) / 5) else Int.max_value(),
    unloaded_by: wanted.unloaded_by.map(it => minute_of(it) / 5) else Int.max_value(),
  }

  load = Load { aircraft, kg, equipment }
  plan = Plan { cargo, load, minutes: wanted.flight_minutes, window, date_asked: date, date }

  reply = request_arrival(@pick(@agencies.values()), wanted)
  if reply.status() == 409 { expect reply.text_at("error") == @model.refusal(plan) }

  moved = @model.book(plan, slot_given(reply, 201))
  @read_flights()
  for flight in moved { @model.offer(flight, slot_of(@flights[flight])) }
}

// Picks a flight, which is usually in one of those stages, and someone who may change it. First the
// other agency tries the same request.
fn Run.send(
  edit self,
  stages: [Stage],
  request: fn(TestClient, FlightView) -> Reply,
) -> (Int, Reply)? {
  suited = @flights.filter(flight => stages.has(flight.status))
  choices = if @is_one_in(5) { copy @flights } else { suited }
  if choices.is_empty() { return none }
  flight = @pick(choices)
  for name, agency in @agencies {
    if name != flight.agency { expect request(agency, flight).status() == 403 }
  }

  sender = if @is_one_in(3) { @tower } else { @agencies[flight.agency] }
  (try @flights.find(flight), request(sender, flight))
}

fn Run.accept(edit self) {
  offer = @pick([1, 1, 2])
  (flight, reply) = @send([:offered], (client, it) => accept(client, it.id, offer)) else return
  expect reply.status() == if @model.accept(flight, offer) { 200 } else { 409 }
}

fn Run.renew(edit self) {
  (flight, reply) = @send(
    [:displaced, :offered],
    (client, it) => client.post("/flights/{it.id}/offer", ""),
  ) else return
  if @model.plans[flight].stage is :displaced | :offered {
    @model.offer(flight, slot_given(reply, 200))
  } else {
    expect reply.text_at("error") == "wrong_status"
  }
}

fn Run.report(edit self, stages: [Stage], news: Report) {
  (flight, reply) = @send(stages, (client, it) => report(client, it.id, news)) else return
  expect reply.status() == if @model.report(flight, news) { 200 } else { 409 }
}

fn Run.ids_of(self, places: [Int]) -> Text { json.encode(places.map(place => @flights[place].id)) }

fn Run.report_outage(edit self) {
  from = @some_morning() + 1m * (@rng.below(150) - 60)
  until = from + 1m * (1 + @rng.below(60)) + if @is_one_in(8) { 24h } else { 0s }
  var form = OutageForm { what: @pick(Resource.all), from, until, reason: "flood" }
  if form.what is :stand { form.stand = 1 + @rng.below(3) }
  if form.what is :crew {
    form.crew = if @is_one_in(2) { "red" } else { "blue" }
  }

  @send_outage(form)
}

fn Run.send_outage(edit self, form: OutageForm) {
  OutageForm { from, until, .. } = form
  reply = @tower.post("/outages", json.encode(form))
  if minute_of(until) <= @model.minute {
    expect reply.text_at("error") == "bad_hours"
    return
  }

  (start, end) = (minute_of(from) / 5, (minute_of(until) + 4) / 5)
  is_by_day = @model.days.any((_, day) => start < day.daylight.end and day.daylight.start < end)
  if form.what is :crew and not is_by_day {
    expect reply.text_at("error") == "unknown_crew"
    return
  }

  what = form.crew else form.stand.map(number => "stand {number}") else "runway"
  closure = Closure { id: reply.text_at("id"), what, start, end }
  @read_flights()
  turns = @model.close(closure, @flights.map(slot_of))
  expect reply.json_at("displaced") == @ids_of(turns)
  expect reply.json_at("at_risk") == @ids_of(@model.caught_by(closure))
}

fn Run.lift_outage(edit self) {
  if @model.closures.is_empty() { return }
  closure = @model.closures.remove(@rng.below(@model.closures.size))
  expect @tower.delete("/outages/{closure.id}").status() == 204
}

// Each request takes a moment, so this stops well inside the model's minute.
fn Run.wait(edit self, minutes: Int) {
  @model.wait(minutes)
  scenarios.wait(time_at(@model.minute) + 10s - Clock.now(), jumps: 1)
}

// Reports that are picked at random seldom take back a take-off, and hardly ever after an outage.
fn Run.take_off_by_mistake(edit self) {
  @report([:booked], :airborne)
  if @is_one_in(2) { @report_outage() }
  @read_flights()
  @report([:airborne], :booked)
}

// Nor do they often close the runway just as a plane that has landed is to leave.
fn Run.trap_a_plane(edit self) {
  @report([:booked, :airborne], :landed)
  landed = @model.plans.filter(plan => plan.stage is :landed).filter_map(plan => plan.slot)
  if landed.is_empty() { return }
  from = time_at(5 * @pick(landed).departure.start + @rng.below(20) - 10)
  until = from + 1m * (1 + @rng.below(20))
  @send_outage(OutageForm { what: :runway, from, until, reason: "flood" })
}

fn Run.step(edit self) {
  match @rng.below(51) {
    0..=17 => @book()
    18..=20 => @accept()
    21..=23 => @renew()
    24..=29 => @report([:booked, :offered, :airborne, :landed], @pick(Report.all))
    30..=34 =>
      @wait(if @model.minute % 1_440 > 11 * 60 + 30 { 21 * 60 } else { 1 + @rng.below(50) })
    35..=37 => @set_day(@some_morning())
    38 => @rank(kinds[@rng.below(4)], @pick(Priority.all))
    39..=43 => @report_outage()
    44..=45 => @lift_outage()
    46..=48 => @take_off_by_mistake()
    49 => @trap_a_plane()
    else => {
      kill()
      start([])
    }
  }
}

// Its `by_flight` and its `by_outage`.
fn Run.names_of(self, culprit: Culprit) -> (Text?, Text?) {
  match culprit {
    :flight(place) => (@flights[place].id, none)
    :outage(id) => (none, id)
  }
}

fn Run.compare(edit self) {
  @read_flights()
  expect @flights.size == @model.plans.size
  for place, plan in @model.plans {
    flight = @flights[place]
    expect (flight.status, flight.date, slot_of(flight)) == (plan.stage, plan.date, plan.slot)
    expect flight.displacements.map(it => (it.by_flight, it.by_outage))
      == plan.displaced_by.map(it => @names_of(it))
    expect json.encode(flight.displaced) == @ids_of(plan.displaced)
    expect flight.at_risk == @model.is_at_risk(plan)
    if flight.offer is some(offer) {
      expect (offer.number, offer.late) == (plan.offers, not plan.is_on_time())
    }
  }

  listed = @tower.get("/outages")
  expect List.filled_by(listed.int_at("items.size"), i => listed.text_at("items.{i}.id"))
    == @model.closures.map(it => it.id).reversed()

  date = time.date(@some_morning())
  expect @tower.get("/days/{date}/schedule").json_at("blocked_stands")
    == json.encode([1, 2, 3].filter(stand => @model.is_blocked(date, stand)))
  expect minute_of(Clock.now()) == @model.minute
}

test "whatever happens over three days, the server does as the model says" (seed: u64) {
  set_time_limit(120s)
  with_server(() => {
    wait_until("09:00")
    var run = Run {
      rng: random.new(seed),
      tower: coordinator(),
      agencies: Map.of(["ann", "bo"], name => ("{name}", new_agency(name))),
      model: Model { minute: minute_of(at("09:00")) },
    }

    run.wait(1)
    for place, priority in Priority.all { run.rank(kinds[place], priority) }
    for day in 0..3 { run.set_day(at("10:00") + 24h * day) }
    for _ in 0..120 {
      run.step()
      run.compare()
    }
  })
}
