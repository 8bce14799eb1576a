# Relief Airstrip Slots

An HTTP service that books aid flights into an airstrip with one runway and three parking stands.
Each booking is a landing, a stand, an unloading crew and a departure. When urgent cargo has no
room, a few less urgent flights are displaced, told why and offered other slots. When the runway, a
stand or a crew is lost, one report replans the flights that needed it.
[NOTES.md](NOTES.md) has the finer rules.

## Running it

    stet build
    COORDINATOR_NAME=tower COORDINATOR_PASSWORD='a long password' tmp/main

It listens on `HOST`:`PORT` (127.0.0.1:8080), and keeps its data in the folder `DATA` (data). In
another shell, the coordinator opens a day, ranks some cargo and adds an agency:

```sh
log_in() {
  curl -s 127.0.0.1:8080/login -d "name=$1&password=$2" | sed 's/.*"token":"\([^"]*\)".*/\1/'
}
send() { curl -s -w '\n' -H "Authorization: Bearer $1" -X "$2" "127.0.0.1:8080$3" --json "$4"; }

TOWER=$(log_in tower 'a long password')
send "$TOWER" PUT /days/2035-03-01 '{"opens": "2035-03-01T06:00:00Z", "closes": "2035-03-01T18:00:00Z",
  "stands": [{"number": 1, "largest": "large"}, {"number": 2, "largest": "small"}],
  "crews": [{"name": "red", "kg_per_hour": 6000, "equipment": ["forklift"]}]}'
send "$TOWER" PUT /cargo/tents '{"priority": "routine"}'
send "$TOWER" PUT /cargo/blood '{"priority": "critical"}'
send "$TOWER" POST /agencies '{"name": "airaid", "password": "another long one"}'
```

The agency books some tents, displaces them with blood, and reads the explanation and the offer:

```sh
AGENCY=$(log_in airaid 'another long one')
send "$AGENCY" POST /flights '{"callsign": "AID 1", "aircraft": "large", "cargo": "tents",
  "kg": 9000, "equipment": ["forklift"], "flight_minutes": 90, "date": "2035-03-01"}'
send "$AGENCY" POST /flights '{"callsign": "MED 7", "aircraft": "small", "cargo": "blood",
  "kg": 200, "flight_minutes": 40, "date": "2035-03-01", "unloaded_by": "2035-03-01T06:30:00Z"}'
curl -H "Authorization: Bearer $AGENCY" '127.0.0.1:8080/flights?mine=true&status=offered&status=displaced'
```

Nothing is pushed to agencies, so they should poll that last list, and report `airborne` as a plane
leaves. That report is refused if the flight has no booking. Once the booking's departure has ended,
it gets 409 `slot_over`, and the agency should cancel the flight and ask again. Otherwise, if the
flight would then show `at_risk`, it gets 409 `at_risk`. The agency should do the same, or call the
coordinator if the plane has left. Any other take-off is accepted, however late, so check the
booking's times in the reply.

An offer is the best free slot that meets the flight's date and times, and leaves 30 minutes to
answer. If there's none, it's the next free slot, and shows `late`. So asking for a new offer in the
last 30 minutes before `accept_before` can lose one that's on time.

**To take back an `airborne` that was reported by mistake,** the agency or the coordinator sends
`{"status": "booked"}` to `POST /flights/:id/report`. The flight is `booked` again with the booking
that it had, and can be canceled, displaced or reported `airborne` like any other. A refusal is a 409
that changes nothing, and its `error` is the first of these that applies:
- `wrong_status`, if the flight isn't `airborne`.
- `too_late`, once it's due to take off, which is `flight_minutes` before its booked landing begins.
- `at_risk`, while its slot meets an outage. To have it replanned, the coordinator lifts each such
  outage, takes back the report, and reports the outages again.

**Report `landed` and `departed` too.** A flight that's still `landed` after its slot blocks its
stand day after day, and one that's still `airborne` does until its own day closes.
`GET /flights?status=airborne&status=landed` finds such flights. A plane that has landed early
blocks its stand only against slots that begin before its own. Stands are blocked only on the next
day to close, so tomorrow's can still be booked until today closes.

**Where an extra plane parks is a guess,** since nobody reports it. While several planes are `landed`
for one stand, each beyond the first blocks the largest stand that's left, all day. Flights that
are already booked keep their bookings, so they can still find the airstrip full.

**Don't set the server's clock back.** It's trusted, so a flight that was due to take off, and hasn't
been reported `airborne`, could be displaced while it's in the air.

**Take a backup before you upgrade.** Older data loads, but a build from before outages can't open it
once this one has saved a flight or an outage.

## Shutting out a coordinator

After a handover or a stolen password:
1. Restart the server with a `COORDINATOR_NAME` that no account has, and its `COORDINATOR_PASSWORD`. A
   name that's taken adds nobody, and changes no password.
2. Log in as that new coordinator, and reset the old one's password, which signs it out:
   ```sh
   RELIEF=$(log_in relief 'the new password')
   send "$RELIEF" PUT /agencies/tower/password '{"password": "one that nobody is told"}'
   ```
3. After a theft, check the outages, days and priorities. Reset the agencies' passwords too, since the
   thief could have set those, or added an agency.

A coordinator can reset only those who were added earlier, and gets 403 for any other. Those that
earlier builds added are all equals, so it takes a new one to shut out any of them.

## Outages

```sh
send "$TOWER" POST /outages '{"what": "stand", "stand": 2, "from": "2035-03-01T06:00:00Z",
  "until": "2035-03-01T12:00:00Z", "reason": "under water"}'
```

`what` is `runway`, `stand` with a `stand` number, or `crew` with a `crew` name. The `reason` is 1 to
200 bytes, with no control characters. A refusal's `error` is `bad_hours`, `unknown_crew` or, for other
faults, `bad_request`.

Bookings and offers that meet the outage lose their slots, and gain a displacement with `by_outage`
in place of `by_flight`. The most urgent first, each is offered what its request would get now, which
may displace less urgent flights, or else the next free slot. Any offer shows `late` if it misses the
date or a deadline. The reply's `displaced` lists all who lost slots.

**The flights in the reply's `at_risk` are left for the coordinator to deal with.** They have landed or
count as airborne, so they keep their bookings, and show `at_risk` until they give them up or the
outage is over. Lifting an outage moves nobody back, but a flight that hasn't accepted its offer can
ask for a new one.

**When a late plane will land is a guess.** A flight that's still reported `airborne` once its booked
landing has ended might land at any time. So until its day closes, it's also `at_risk` while any listed
runway outage begins before that closing. Such an outage's reply lists it, by its booked landing.

**So is when a trapped plane will leave.** That's one which is reported `landed`, and whose booked
departure meets a listed runway outage. It blocks its stand against slots that begin sooner than 45
minutes after the last such outage ends. **It's given no new departure,** so no runway time is kept for
it, and the coordinator has to fit it in between the other flights.

Other writes wait while an outage is replanned, which takes a second or two for a full week.

## Routes

| Route | Who | What it does |
|-|-|-|
| `POST /login`, `POST /logout` | everyone | Trades `name` and `password` for a `token`, and ends it |
| `PUT /password` | everyone | Takes `old_password` and `password`, and returns a new `token` |
| `POST /agencies` | coordinator | Adds an agency, with a `name` and a `password` |
| `PUT /agencies/:name/password` | coordinator | Resets an agency's or an earlier coordinator's `password`, and signs it out |
| `PUT /cargo/:kind` | coordinator | Sets a `priority`: `routine`, `important`, `urgent` or `critical` |
| `PUT /days/:date` | coordinator | Sets a local date's `opens`, `closes`, `stands` and `crews` |
| `GET /cargo`, `/days`, `/days/:date` | everyone | Show what the coordinator has set |
| `GET /days/:date/schedule` | everyone | Lists the flights that hold slots, and any blocked stands |
| `POST /flights` | everyone | Books a flight, as below |
| `GET /flights`, `/flights/:id` | everyone | Show flights, newest first. Filter by `mine` and `status` |
| `POST /flights/:id/report` | its agency, coordinator | Sets `status`: `airborne`, `landed`, `departed`, `diverted` or `canceled`, or `booked` to take back `airborne` |
| `POST /flights/:id/accept` | its agency, coordinator | Accepts an offer by its number, as in `{"offer": 1}` |
| `POST /flights/:id/offer` | its agency, coordinator | Finds a displaced flight a new offer |
| `POST /outages` | coordinator | Reports an outage, and replans the flights in its way |
| `DELETE /outages/:id` | coordinator | Lifts one |
| `GET /outages` | everyone | Lists those that haven't ended or been lifted, newest first |

Only logging in needs no token. Lists come in pages: pass `next` as `?from=`, with a `limit` of up
to 200. Send an `idempotency-key` header to make a write safe to retry. Times are RFC 3339, with any
offset in a request and UTC in a reply.

A flight has a `callsign`, an `aircraft` (`small`, `medium` or `large`), a kind of `cargo`, its `kg`,
a `date`, and the `flight_minutes` that it takes to get there. It may add the `equipment` that its
crew needs, and the times `land_from`, `land_by` and `unloaded_by`. **Give urgent cargo a deadline,**
since it displaces nobody while any slot within its times is free. A refusal's `error` is
`unknown_cargo`, `closed`, `no_stand`, `no_crew`, `no_time` or `no_room`.

## How sure it is

The numbers are those of the rules in [NOTES.md](NOTES.md). A flight *counts as airborne* if it's
reported so, or is booked and was due to take off. An outage is *listed* until it ends or is lifted.

**The proofs are about bookings, and don't promise that a stand will be empty when a plane arrives.**
Early, overdue, trapped and extra planes block stands only on the next day to close, and flights that
are already booked keep those stands. A plane that isn't overdue or trapped is expected to leave on
time.

**Proved for every route,** including any that's added later, and checked again before each save:
- (1, 2) A new booking or offer has a landing, a stand that takes the plane until its departure, and
  a crew with the equipment and the time to unload it. It's all in daylight, and shares no runway
  time, stand or crew with another flight that day. Days don't overlap, and a change to one takes
  nothing from a visit whose booked time isn't over.
- (3) A flight that has landed or counts as airborne keeps its slot until it's reported departed,
  diverted or canceled, or its take-off is taken back.
- (7, 9) A take-off is taken back only by the flight's agency or the coordinator, and only before
  the flight is due to take off. That leaves it the same slot, and changes nothing else about it.
- (4, 6) A booking or an offer is lost only to a new outage that it meets, or to a more urgent flight
  that takes part of it. That flight is new, or has lost its own slot as an outage is reported. An
  explanation is saved that names the cause. The exceptions are a flight that's ended by a report,
  an offer that has lapsed, and one that its agency or the coordinator has renewed.
- (7) Apart from displacement and lapses, only its agency or the coordinator changes a flight. Only
  the coordinator sets days and priorities, and (12) reports or lifts outages.
- (9) No flight becomes `airborne` once its booked departure has ended, or if it would then be at
  risk.
- (12) No flight is given a slot that meets a listed outage, and only a flight that has landed or
  counts as airborne keeps one that meets a new outage.
- No day or outage is given hours that a reply can't show exactly.
- Once a flight is saved, its stages come in order but for a take-back, and its request never
  changes. No flight, day or kind of cargo is removed.

**Proved for every route,** with no check at run time:
- (6) As a flight is displaced, it gets an offer if a slot is free that leaves 30 minutes to answer,
  in the first seven open days from its earliest landing.
- (6) No offer is made `late` while a free slot would be on time and leave 30 minutes to answer. For
  flights from the first builds, which didn't save the date that was asked for, that's only tested.
- (11) No booking or offer is given a stand that's blocked for its slot, by a trapped plane or any
  other, and no offer is accepted on one. A take-back doesn't count, since the flight has held its
  stand all along.
- (1, 2) Starting from an empty store, every slot that isn't over is a whole visit. At no time to
  come do two flights, of any dates, have the runway, a stand or a crew, and four are never booked
  on the ground. This supposes that the clock isn't set back to before the end of a visit whose day
  has since been changed.
- (11) While a plane is reported landed, its stand isn't free. Two such planes leave at most one
  stand free, and three leave none, whichever stands they were booked for. This is proved only for a
  landing right now, and supposes the same of the clock.
- (12) So long as the clock isn't set back, every flight whose slot meets a listed outage has landed
  or counts as airborne. So no take-off is taken back into an outage.

**Proved of what the booking code saves,** for any request and any stored data. A route that booked
flights some other way would need its own claims.
- The flight has the load and the date that were asked for, and its slot is within its times.
- (5) Just the flights in its way are displaced. If any one of them were put back, no slot would do,
  even if less urgent flights went in its place.
- (8) No slot that's free among the flights that stay is better: by when the cargo is off, and then
  the stay, the stand's size and the crew's equipment.
- Ranked cargo is refused only if every slot that would do has a flight in its way that can't be
  displaced.
- (10) These rules, and the one about offers, consider every slot that would suit the flight, except
  those that meet an outage or are blocked by the rules in NOTES.md.

**Proved of a flight's turn after an outage,** except for flights from the first builds, which didn't
save the date that was asked for:
- If a usable slot is within its date and times, leaves 30 minutes to answer, and has only flights
  that it may displace in the way, it's offered such a slot. Otherwise it displaces nobody.
- (5, 8) That slot spares all the flights that it can and is the best one left, just as a new
  booking's is, on the schedule as it stands at that turn. A later turn can free room that would
  have spared one of them.

**Proved of the code that chooses a slot,** but not of what's saved: a flight isn't displaced if
displacing only flights less urgent than it would make room.

**Proved of the code that finds who is at risk,** for a flight or an outage's reply: it misses no
flight whose slot meets the outage, and no late plane that could arrive that day to a closed runway.
That it flags nobody else is only tested.

The proofs take the store's word for what its tables and indexes return, and the sign-in library's
for who is calling. They don't rule out a panic or a time limit, which fails the request and saves
nothing. They rely on three facts that are **checked on every call:** no flight is listed twice among
those in a slot's or an outage's way, only a displaced flight is given an offer, and no day is listed
twice in a search. An agency's limit of 100,000 flights is **only checked at run time.**

**Only tested:**
- That an offer of a free slot is the best one, is never past the seventh open day, and goes to the
  most urgent flight first.
- That each flight displaced by an outage's report gets a turn as above, in the right order, and
  still has that turn's offer when the replanning ends.
- Which outages are accepted, how their times are rounded, and what a flight shows as `late`,
  `at_risk` and `displaced`.
- That the routes pass on what was asked, agree to a fair report, take-back, acceptance, renewal or
  change to a day, and show what was saved. These, the offers and the outages are compared with a
  slow model, through three days of generated events on the whole server.
- That the set of displaced flights is small. It isn't always the smallest or the least urgent
  possible, since a plane that waited on its stand might displace a different set.
- An explanation's wording, its list of what was needed, and that it's kept afterward.
- Which coordinator can shut out which, and that control characters are refused.
- The reason given for a refusal, lists, accounts, simultaneous requests and crashes.
