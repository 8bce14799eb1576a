// The coordinator's reports that the runway, a stand or a crew is out of use.
import error
import format { Flat }
import json { Json }
import time { Timestamp }
import server/http { Created, Reply, Request, Response, SignedIn, Staff }
import server/verbs { Verbs }
import ./airstrip { StandNumber }
import ./cargo { Name }
import ./paging { Page, PageSize }
import ./plain_text { has_control_char }
import ./replanning { Impact }
import ./slots { Facility, Outage, Resource, resource_of }
import ./state { State, database }
import ./ticks { Span, timestamp }

pub fn add_routes(edit router: http.Router<Text>) {
  router.read("GET /outages", list)
  router.write("DELETE /outages/:id", lift)

  // A full week has a thousand flights to replan, and they have to be saved in one change.
  router.with(http.Options { cpu: 30s }, group => group.write("POST /outages", report))
}

data OutageView is Json {
  id: Text,
  what: Resource,
  stand: Int?,
  crew: Text?,
  from: Timestamp,
  until: Timestamp,
  reason: Text,
}

fn view(id: Str, outage: Outage) -> OutageView {
  Outage { what, span, reason } = outage
  OutageView {
    id,
    what: resource_of(what),
    stand: if what is :stand(number) { number } else { none },
    crew: if what is :crew(name) { name } else { none },
    from: timestamp(span.start),
    until: timestamp(span.end),
    reason,
  }
}

data Wanted is http.Query { from: Text = "", limit: PageSize = 50 }

fn list(_: SignedIn<Text>, request: Request, wanted: Wanted) -> Page<OutageView> {
  now_tick = ticks.at_or_before(Clock.now())
  database.read(request, state => {
    page = state.outages.all().reversed().page(wanted.from, wanted.limit, (id, outage) => {
      if now_tick < outage.span.end { some(view(id, outage)) } else { none }
    })

    Page { items: page.items, next: page.next }
  })
}

pub type Reason = Text
  where 1 <= it.size <= 200 and not has_control_char(it),
    "must be 1 to 200 bytes, with no control characters"

pub data OutageForm is Json {
  what: Resource,
  stand: StandNumber? = none,
  crew: Name? = none,
  from: Moment,
  until: Moment,
  reason: Reason,
}

fn OutageForm.to_outage(self, state: State, now: Moment) -> Outage {
  what: Facility = match (@what, @stand, @crew) {
    (:runway, none, none) => :runway
    (:stand, some(number), none) => :stand(number)
    (:crew, none, some(name)) => :crew(name)
    else => fail error.bad_request("give a stand or a crew just when that's what is out")
  }

  error.check(@from < @until, "an outage has to begin before it ends", code: "bad_hours")
  error.check(now < @until, "that outage is already over", code: "bad_hours")
  error.check(@until - @from <= 24h * 7, "an outage lasts at most seven days", code: "bad_hours")
  span = Span { start: ticks.at_or_before(@from), end: ticks.at_or_after(@until) }
  error.check(span.can_be_shown(), "an outage has to be in the years 0 to 9999", code: "bad_hours")
  if what is :crew(name) and not is_on_duty(state, name, span) {
    fail error.bad_request("no day in those hours lists that crew", code: "unknown_crew")
  }

  Outage { what, span, reason: @reason }
}

fn is_on_duty(state: State, name: Str, span: Span) -> Bool {
  days = state.days.all_by(it => it.closes).after(span.start).values()
  days.any(day => day.daylight.overlaps(span) and day.crews.any(crew => crew.name == name))
}

data Reported is Json { outage: Flat<OutageView>, displaced: List<Text>, at_risk: List<Text> }

fn report(caller: Staff<Text>, request: Request, form: OutageForm) -> Response {
  database.write(request, caller, (state, tx) => {
    (id, outage) = (tx.new_id(), form.to_outage(state, tx.now))
    Impact { displaced, at_risk } = replanning.add_outage(edit state, id, outage, tx.now)
    Created(Reported { outage: Flat(view(id, outage)), displaced, at_risk }).respond()
  })
}

fn lift(caller: Staff<Text>, request: Request, id: Str) -> Response {
  database.write(request, caller, (state, _) => {
    if not state.outages.has(id) { fail error.not_found() }
    state.outages.remove(id)
    http.empty(204)
  })
}
