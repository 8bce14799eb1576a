# Relief Airstrip Slots

An HTTP service that books aid flights into an airstrip with one runway and three parking stands.
Each booking is a landing, a stand, an unloading crew and a departure. When urgent cargo has no
room, a few less urgent flights are displaced, told why and offered other slots.
[NOTES.md](NOTES.md) has the finer rules, and the open questions.

## Running it

    stet build
    COORDINATOR_NAME=tower COORDINATOR_PASSWORD='a long password' tmp/main

It listens on `HOST`:`PORT` (127.0.0.1:8080), and keeps its data in the folder `DATA` (data). In
another shell, the coordinator opens a day, ranks some cargo and adds an agency:

```sh
log_in() {
  curl -s 127.0.0.1:8080/login -d "name=$1&password=$2" | sed 's/.*"token":"\([^"]*\)".*/\1/'
}
send() { curl -s -w '\n' -H "Authorization: Bearer $1" -X "$2" "127.0.0.1:8080$3" --json "$4"; }

TOWER=$(log_in tower 'a long password')
send "$TOWER" PUT /days/2035-03-01 '{"opens": "2035-03-01T06:00:00Z", "closes": "2035-03-01T18:00:00Z",
  "stands": [{"number": 1, "largest": "large"}, {"number": 2, "largest": "small"}],
  "crews": [{"name": "red", "kg_per_hour": 6000, "equipment": ["forklift"]}]}'
send "$TOWER" PUT /cargo/tents '{"priority": "routine"}'
send "$TOWER" PUT /cargo/blood '{"priority": "critical"}'
send "$TOWER" POST /agencies '{"name": "airaid", "password": "another long one"}'
```

The agency books some tents, displaces them with blood, and reads the explanation and the offer:

```sh
AGENCY=$(log_in airaid 'another long one')
send "$AGENCY" POST /flights '{"callsign": "AID 1", "aircraft": "large", "cargo": "tents",
  "kg": 9000, "equipment": ["forklift"], "flight_minutes": 90, "date": "2035-03-01"}'
send "$AGENCY" POST /flights '{"callsign": "MED 7", "aircraft": "small", "cargo": "blood",
  "kg": 200, "flight_minutes": 40, "date": "2035-03-01", "unloaded_by": "2035-03-01T06:30:00Z"}'
curl -H "Authorization: Bearer $AGENCY" '127.0.0.1:8080/flights?mine=true&status=offered&status=displaced'
```

Nothing is pushed to agencies, so they should poll that last list, and report `airborne` as a plane
leaves. That report is refused if the flight has lost its booking.

## Routes

| Route | Who | What it does |
|-|-|-|
| `POST /login`, `POST /logout` | everyone | Trades `name` and `password` for a `token`, and ends it |
| `PUT /password` | everyone | Takes `old_password` and `password`, and returns a new `token` |
| `POST /agencies` | coordinator | Adds an agency, with a `name` and a `password` |
| `PUT /agencies/:name/password` | coordinator | Resets its `password`, and signs it out |
| `PUT /cargo/:kind` | coordinator | Sets a `priority`: `routine`, `important`, `urgent` or `critical` |
| `PUT /days/:date` | coordinator | Sets a local date's `opens`, `closes`, `stands` and `crews` |
| `GET /cargo`, `/days`, `/days/:date` | everyone | Show what the coordinator has set |
| `GET /days/:date/schedule` | everyone | Lists the flights that hold slots, and any blocked stands |
| `POST /flights` | everyone | Books a flight, as below |
| `GET /flights`, `/flights/:id` | everyone | Show flights, newest first. Filter by `mine` and `status` |
| `POST /flights/:id/report` | its agency, coordinator | Sets `status`: `airborne`, `landed`, `departed`, `diverted` or `canceled` |
| `POST /flights/:id/accept` | its agency, coordinator | Accepts an offer by its number, as in `{"offer": 1}` |
| `POST /flights/:id/offer` | its agency, coordinator | Finds a displaced flight a new offer |

Only logging in needs no token. Lists come in pages: pass `next` as `?from=`, with a `limit` of up
to 200. Send an `idempotency-key` header to make a write safe to retry. Times are RFC 3339, with any
offset in a request and UTC in a reply.

A flight has a `callsign`, an `aircraft` (`small`, `medium` or `large`), a kind of `cargo`, its `kg`,
a `date`, and the `flight_minutes` that it takes to get there. It may add the `equipment` that its
crew needs, and the times `land_from`, `land_by` and `unloaded_by`. **Give urgent cargo a deadline,**
since it displaces nobody while any slot within its times is free. A refusal's `error` is
`unknown_cargo`, `closed`, `no_stand`, `no_crew`, `no_time` or `no_room`.

## How sure it is

**Proved,** of the planner's choice, for any day and any flights that it's told of:
- A slot has a landing, a stand until the departure, and a crew for long enough to unload. It's all
  in daylight, and within the times asked for.
- It shares no runway time, stand or crew with a flight that stays. Slots that are apart in that way
  never put four planes on the ground.
- It displaces no flight that's marked as airborne, and none of equal or higher priority.
- If any one displaced flight were put back, no slot at all would do for the urgent one.
- A flight isn't displaced if there's a free slot, or one that only displaces flights below it.
- No slot that's free among the flights that stay has the cargo off sooner, or ranks better in the
  planner's order of preference.
- No slot is found only if none can be had by those rules.

**Checked on every change,** before it's saved: a new slot is whole and clashes with no other, an
airborne flight isn't displaced, a booking is lost only to a more urgent one that its explanation
names, a change to a day strands no flight, and the caller has the right to make the change.

**Only tested:** which stands and crews suit a flight, that a tie goes to the shortest stay, the
smallest stand and then the least equipped crew, and the code that tells the planner of the stored
flights and saves its answer. Those are compared with a slow model on generated requests.
Offers, reports, blocked stands, accounts, simultaneous requests and crashes are only tested too.
The set of displaced flights is kept small, but isn't always the smallest possible.
