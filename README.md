# Relief Airstrip Slots

After a flood, several charities fly supplies to an airstrip that has one runway and three parking
stands. This HTTP service books their flights, so that no plane is given a landing without a stand, a
crew to unload it and a time to leave. Those four together are a flight's *slot*.

A *coordinator* sets each day's hours, stands and crews, and says which cargo is most urgent.
*Agencies* ask for slots. When urgent cargo has no room, a few less urgent flights are *displaced*.
Each is told why, and is *offered* another slot. When the runway, a stand or a crew is lost, the
coordinator reports an *outage*, and the flights that needed it are replanned.

Read the [limits](#limits) before you rely on it. [NOTES.md](NOTES.md) has the finer rules.

## A first booking

Build the server and start it, with a name and a password for the coordinator. It listens on
`HOST`:`PORT` (127.0.0.1:8080), and keeps its data in the folder `DATA` (data).

    stet build
    COORDINATOR_NAME=tower COORDINATOR_PASSWORD='a long password' tmp/main

Run the rest in another shell. First the coordinator opens a day, ranks some cargo and adds an agency.
Each reply repeats what was saved.

```sh
field() { grep -o "\"$1\":\"[^\"]*" | head -n 1 | cut -d '"' -f 4; }
log_in() { curl -s 127.0.0.1:8080/login -d "name=$1&password=$2" | field token; }
send() { curl -s -w '\n' -H "Authorization: Bearer $1" -X "$2" "127.0.0.1:8080$3" --json "$4"; }
get() { curl -s -w '\n' -H "Authorization: Bearer $1" "127.0.0.1:8080$2"; }

TOWER=$(log_in tower 'a long password')
send "$TOWER" PUT /days/2035-03-01 '{"opens": "2035-03-01T06:00:00Z", "closes": "2035-03-01T18:00:00Z",
  "stands": [{"number": 1, "largest": "large"}, {"number": 2, "largest": "small"}],
  "crews": [{"name": "red", "kg_per_hour": 6000, "equipment": ["forklift"]}]}'
send "$TOWER" PUT /cargo/tents '{"priority": "routine"}'
send "$TOWER" PUT /cargo/blood '{"priority": "critical"}'
send "$TOWER" POST /agencies '{"name": "airaid", "password": "another long one"}'
```

The agency books a flight of tents, and keeps its id.

```sh
AGENCY=$(log_in airaid 'another long one')
TENTS=$(send "$AGENCY" POST /flights '{"callsign": "AID 1", "aircraft": "large", "cargo": "tents",
  "kg": 9000, "equipment": ["forklift"], "flight_minutes": 90, "date": "2035-03-01"}' | field id)
get "$AGENCY" "/flights/$TENTS"
```

The flight's `status` is `booked`, and this is its `booking`.

```json
{
  "landing": {"start": "2035-03-01T06:00:00Z", "end": "2035-03-01T06:15:00Z"},
  "stand": 1,
  "parking": {"start": "2035-03-01T06:00:00Z", "end": "2035-03-01T08:00:00Z"},
  "crew": "red",
  "unloading": {"start": "2035-03-01T06:15:00Z", "end": "2035-03-01T07:45:00Z"},
  "departure": {"start": "2035-03-01T07:45:00Z", "end": "2035-03-01T08:00:00Z"}
}
```

Next it books some blood, which has to be unloaded by 06:30, and lists its flights that need attention.

```sh
send "$AGENCY" POST /flights '{"callsign": "MED 7", "aircraft": "small", "cargo": "blood",
  "kg": 200, "flight_minutes": 40, "date": "2035-03-01", "unloaded_by": "2035-03-01T06:30:00Z"}'
get "$AGENCY" '/flights?mine=true&status=offered&status=displaced&status=canceled'
```

The blood gets stand 2 from 06:00 to 06:15, and its `displaced` has the tents' id. The list shows the
tents as `offered`. Their `offer` has the `number` 1, and a `slot` on stand 1 from 06:15 to 08:15. Its
`accept_before` is 04:45, when they would have to take off. Their `displacements` has this
`explanation`:

> MED 7 of airaid needed the runway for its blood (critical), which outranks your tents (routine). It
> had no room while you kept your landing at 2035-03-01T06:00:00Z.

The agency accepts the offer, and then reports the flight as it takes off, lands and leaves. Reports
are believed however early they come, so you can send these now.

```sh
send "$AGENCY" POST "/flights/$TENTS/accept" '{"offer": 1}'
send "$AGENCY" POST "/flights/$TENTS/report" '{"status": "airborne"}'
send "$AGENCY" POST "/flights/$TENTS/report" '{"status": "landed"}'
send "$AGENCY" POST "/flights/$TENTS/report" '{"status": "departed"}'
```

Each reply is the flight, with the offered slot as its `booking`. Its `status` is `booked`, `airborne`,
`landed` and then `departed`, which frees the slot.

## Flights

A request has a `callsign`, an `aircraft` (`small`, `medium` or `large`), a kind of `cargo`, its `kg`,
a `date`, and the `flight_minutes` that it takes to get there. It may add the `equipment` that its
crew needs, and the times `land_from`, `land_by` and `unloaded_by`. Give urgent cargo a deadline, since
it displaces nobody while any slot within its times is free. A refusal's `error` is `unknown_cargo`,
`closed`, `no_stand`, `no_crew`, `no_time` or `no_room`.

An offer is the best free slot that meets the flight's date and times, or else the next free slot. It
shows `late` if it misses the date or a deadline. It leaves at least 30 minutes to answer, and lapses at
`accept_before`, when the flight would have to take off. A flight whose offer has lapsed, or which got
none, is `displaced` until it asks for another, even if room comes free. To decline an offer, cancel
the flight.

A booked flight is *due to take off* `flight_minutes` before its landing begins. It *counts as airborne*
from then on, or once it's reported so, and can no longer be displaced.

A report of `airborne` is refused if the flight has no booking. Once the booking's departure has ended,
it gets 409 `slot_over`, and the agency should cancel the flight and ask again. Otherwise, if the
flight would then show `at_risk`, it gets 409 `at_risk`. The agency should do the same, or call the
coordinator if the plane has left.

To take back an `airborne` that was sent by mistake, report `booked`. The flight keeps its booking, and
can be canceled, displaced or reported `airborne` like any other. A refusal is a 409 that changes
nothing, and its `error` is the first of these that applies:
- It's `wrong_status` if the flight isn't `airborne`.
- It's `too_late` once the flight is due to take off.
- It's `at_risk` while the slot meets an outage. To have the flight replanned, the coordinator lifts
  each such outage, takes back the report, and reports the outages again.

A plane that may be there outside its slot *blocks* a stand, which then isn't given out. The day's
schedule lists those stands, and NOTES.md says how long each kind of block lasts.

## Outages

```sh
send "$TOWER" POST /outages '{"what": "stand", "stand": 2, "from": "2035-03-01T06:00:00Z",
  "until": "2035-03-01T12:00:00Z", "reason": "under water"}'
```

`what` is `runway`, `stand` with a `stand` number, or `crew` with a `crew` name. A refusal's `error` is
`bad_hours`, `unknown_crew` or, for other faults, `bad_request`. An outage is *listed* until it ends or
is lifted.

Bookings and offers that meet the outage lose their slots, and gain a displacement with `by_outage`
in place of `by_flight`. The most urgent first, each is offered what its request would get now, which
may displace less urgent flights, or else the next free slot. The reply's `displaced` lists all who
lost slots. Here that's the blood, which is offered stand 1 from 06:00 to 06:15.

The flights in the reply's `at_risk` are left for the coordinator to deal with. They have landed or
count as airborne, so they keep their bookings, and show `at_risk` until they give them up or the
outage is over. Lifting an outage moves nobody back, but a flight that hasn't accepted its offer can
ask for a new one.

## Routes

| Route | Who | What it does |
|-|-|-|
| `GET /healthz` | anyone | Answers 200 while the server is up |
| `POST /login` | anyone | Trades `name` and `password` for a `token` |
| `POST /logout` | any account | Ends that token |
| `PUT /password` | any account | Takes `old_password` and `password`, and returns a new `token` |
| `POST /agencies` | coordinator | Adds an agency, with a `name` and a `password` |
| `PUT /agencies/:name/password` | coordinator | Resets an agency's or an earlier coordinator's `password`, and signs it out |
| `PUT /cargo/:kind` | coordinator | Sets a `priority`: `routine`, `important`, `urgent` or `critical` |
| `PUT /days/:date` | coordinator | Sets a local date's `opens`, `closes`, `stands` and `crews` |
| `GET /cargo`, `/days`, `/days/:date` | any account | Show what the coordinator has set |
| `GET /days/:date/schedule` | any account | Lists the flights that hold slots, and any blocked stands |
| `POST /flights` | any account | Books a flight |
| `GET /flights`, `/flights/:id` | any account | Show flights, newest first. Filter by `mine` and `status` |
| `POST /flights/:id/report` | its agency, coordinator | Sets `status`: `airborne`, `landed`, `departed`, `diverted` or `canceled`, or `booked` to take back `airborne` |
| `POST /flights/:id/accept` | its agency, coordinator | Accepts an offer by its number, as in `{"offer": 1}` |
| `POST /flights/:id/offer` | its agency, coordinator | Finds a displaced flight a new offer |
| `POST /outages` | coordinator | Reports an outage, and replans the flights in its way |
| `DELETE /outages/:id` | coordinator | Lifts one |
| `GET /outages` | any account | Lists those that haven't ended or been lifted, newest first |

Every route needs a token, except for logging in and `/healthz`. Lists come in pages, so pass a reply's
`next` as `?from=`, with a `limit` from 1 to 200. Send an `idempotency-key` header to make a write safe
to retry. Times are RFC 3339, with any offset in a request and UTC in a reply.

## Shutting out a coordinator

Take these steps after a handover, or if a password is stolen.
1. Restart the server with a `COORDINATOR_NAME` that no account has, and its `COORDINATOR_PASSWORD`. A
   name that's taken adds nobody, and changes no password.
2. Log in as that new coordinator, and reset the old one's password, which signs it out:
   ```sh
   RELIEF=$(log_in relief 'the new password')
   send "$RELIEF" PUT /agencies/tower/password '{"password": "one that nobody is told"}'
   ```
3. After a theft, check the outages, days and priorities. Reset the agencies' passwords too, since the
   thief could have set those, or added an agency.

A coordinator can reset only those who were added earlier, and gets 403 for any other. Those that
earlier builds added are all equals, so it takes a new one to shut out any of them.

## Limits

### For agencies
- Nothing is pushed to agencies, so they should poll the list in the example. It needs
  `status=canceled` too, since the coordinator can cancel their flights.
- A take-off is accepted onto a blocked stand, or too late to land in daylight. So check the booking's
  times in the reply, and the schedule's `blocked_stands`.
- A mistaken `landed` can't be taken back. Report `departed`, and ask again.
- An offer keeps to the flight's first request, and displaces nobody except as an outage is replanned.
  So canceling and asking again, perhaps for another date, can get displaced urgent cargo a better slot
  than its offer, or one where it has none.
- Asking for a new offer in the last 30 minutes before `accept_before` can lose one that's on time.

### For the coordinator
- A booking doesn't promise that the stand will be empty. Flights that are already booked onto a
  blocked stand keep their bookings, so they can still find the airstrip full.
- Stands are blocked only on the next day to close, so tomorrow's can still be booked until today
  closes.
- A forgotten report blocks a stand. A flight that's still `landed` after its slot does so day after
  day, and one that's still `airborne` does until its own day closes.
  `GET /flights?status=airborne&status=landed` finds such flights.
- Nobody reports where a plane really parks. So while several are `landed` for one stand, the service
  guesses that the extra ones are on the largest stands that are left.
- A plane that lands for a stand that's out blocks no other. The coordinator can report the stand that
  it really uses as out.
- A plane is *trapped* if it's reported `landed`, and its booked departure meets a listed runway outage.
  It's given no new departure, so the coordinator has to fit it in between the other flights.
- A trapped plane's block ignores outages that its booked departure doesn't meet, and doesn't reach
  tomorrow until today closes. So if the runway is reported out until 12:00, and then from 12:00 until
  15:00, its stand can be given out from 15:00 while it's still there.
- A flight that's still reported `airborne` once its booked landing has ended might land at any time.
  So until its day closes, it's `at_risk` while any listed runway outage begins before that closing.

### For whoever runs the server
- Don't set the server's clock back. It's trusted, so a flight that was due to take off, and hasn't
  been reported `airborne`, could be displaced while it's in the air.
- Take a backup before you upgrade. Older data loads, but a build from before outages can't open it
  once this one has saved a flight or an outage.
- Other writes wait while an outage is replanned, which takes a second or two for a full week.

### Sizes
- A day lasts at most 24 hours and has at most 10 crews. An outage lasts at most seven days.
- A flight has from 1 to 1,000,000 kg, and at most 1,440 `flight_minutes`. A list of equipment has at
  most 20 items, and an agency has at most 100,000 flights.
- A callsign is 1 to 64 bytes and can't be blank, and an outage's `reason` is 1 to 200 bytes. Neither
  can have a control character.
- Names of cargo, crews and equipment are 1 to 64 lower-case letters, digits, `-` and `_`.

## What is proved, and what is only tested

`stet prove` checks the proofs, and `stet test --scripts` runs the tests. The numbers below are those
of the rules in [NOTES.md](NOTES.md). The proofs are about bookings and reports, and not about where
planes really are. A plane that isn't overdue or trapped is expected to leave on time.

**These are proved for every route,** including any that's added later, and checked before each save:
- (1, 2) A new booking or offer has a landing, a stand that takes the plane until its departure, and
  a crew with the equipment and the time to unload it. It's all in daylight, and shares no runway
  time, stand or crew with another flight that day. Days don't overlap, and a change to one takes
  nothing from a visit whose booked time isn't over.
- (3) A flight that has landed or counts as airborne keeps its slot until it's reported departed,
  diverted or canceled, or its take-off is taken back.
- (7, 9) A take-off is taken back only by the flight's agency or the coordinator, and only before
  the flight is due to take off. That leaves it the same slot, and changes nothing else about it.
- (4, 6) A booking or an offer is lost only to a new outage that it meets, or to a more urgent flight
  that takes part of it. That flight is new, or has lost its own slot as an outage is reported. An
  explanation is saved that names the cause. The exceptions are a flight that's ended by a report,
  an offer that has lapsed, and one that its agency or the coordinator has renewed.
- (7) Apart from displacement and lapses, only its agency or the coordinator changes a flight. Only
  the coordinator sets days and priorities, and (12) reports or lifts outages.
- (9) No flight becomes `airborne` once its booked departure has ended, or if it would then be at
  risk.
- (12) No flight is given a slot that meets a listed outage, and only a flight that has landed or
  counts as airborne keeps one that meets a new outage.
- No day or outage is given hours that a reply can't show exactly.
- Once a flight is saved, its stages come in order but for a take-back, and its request never
  changes. No flight, day or kind of cargo is removed.

**These are proved for every route,** with no check at run time:
- (6) As a flight is displaced, it gets an offer if a slot is free that leaves 30 minutes to answer,
  in the first seven open days from its earliest landing.
- (6) No offer is made `late` while a free slot would be on time and leave 30 minutes to answer. For
  flights from the first builds, which didn't save the date that was asked for, that's only tested.
- (11) No booking or offer is given a stand that's blocked for its slot, by a trapped plane or any
  other, and no offer is accepted on one. A take-back doesn't count, since the flight has held its
  stand all along.
- (1, 2) Starting from an empty store, every slot that isn't over is a whole visit. At no time to
  come do two flights, of any dates, have the runway, a stand or a crew, and four are never booked
  on the ground. This supposes that the clock isn't set back to before the end of a visit whose day
  has since been changed.
- (11) While a plane is reported landed, its stand isn't free. Two such planes leave at most one
  stand free, and three leave none, whichever stands they were booked for. This is proved only for a
  landing right now, and supposes the same of the clock.
- (12) So long as the clock isn't set back, every flight whose slot meets a listed outage has landed
  or counts as airborne. So no take-off is taken back into an outage.

**These are proved of what the booking code saves,** for any request and any stored data, once lapsed
offers are withdrawn. A route that booked flights some other way would need its own claims.
- The flight has the load and the date that were asked for, and its slot is within its times.
- (5) Just the flights in its way are displaced. If any one of them were put back, no slot would do,
  even if less urgent flights went in its place.
- (8) No slot that's free among the flights that stay is better: by when the cargo is off, and then
  the stay, the stand's size and the crew's equipment.
- Ranked cargo is refused only if every slot that would do has a flight in its way that can't be
  displaced.
- (10) These rules, and the one about offers, consider every slot that would suit the flight, except
  those that meet an outage or are blocked by the rules in NOTES.md.

**These are proved of a flight's turn after an outage,** except for flights from the first builds, which
didn't save the date that was asked for:
- If a usable slot is within its date and times, leaves 30 minutes to answer, and has only flights
  that it may displace in the way, it's offered such a slot. Otherwise it displaces nobody.
- (5, 8) That slot spares all the flights that it can and is the best one left, just as a new
  booking's is, on the schedule as it stands at that turn. A later turn can free room that would
  have spared one of them.

**It's proved of the code that chooses a slot,** but not of what's saved, that a flight isn't displaced
if displacing only flights less urgent than it would make room.

**It's proved of the code that finds who is at risk,** for a flight or an outage's reply, that it misses
no flight whose slot meets the outage, and no late plane that could arrive that day to a closed runway.
That it flags nobody else is only tested.

The proofs take the store's word for what its tables and indexes return, and the sign-in library's
for who is calling. They don't rule out a panic or a time limit, which fails the request and saves
nothing. They rely on three facts that are **checked on every call:** no flight is listed twice among
those in a slot's or an outage's way, only a displaced flight is given an offer, and no day is listed
twice in a search. An agency's limit of 100,000 flights is **only checked at run time.**

**These are only tested:**
- An offer of a free slot is the best one, is never past the seventh open day, and goes to the most
  urgent flight first.
- Each flight that's displaced by an outage's report gets a turn as above, in the right order, and
  still has that turn's offer when the replanning ends.
- The right outages are accepted, and their times are rounded correctly. A flight shows the right
  `late`, `at_risk` and `displaced`.
- The routes pass on what was asked, agree to a fair report, take-back, acceptance, renewal or change
  to a day, and show what was saved. These, the offers and the outages are compared with a slow model,
  through three days of generated events on the whole server.
- The set of displaced flights is small. It isn't always the smallest or the least urgent possible,
  since a plane that waited on its stand might displace a different set.
- An explanation has the right wording and the right list of what was needed, and is kept afterward.
- A coordinator can shut out only earlier ones, and control characters and oversized requests are
  refused.
- A refusal gives the right reason, and lists and accounts work as this page says. Simultaneous requests
  and crashes leave the bookings whole.
