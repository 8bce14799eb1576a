# Notes

## Rules that must always hold
1. No flight is given a landing without a stand until its departure, a crew that can unload it and
   the runway to leave by, all in daylight.
2. No two flights are given the runway, a stand or a crew at the same time, so there are never more
   than three planes booked on the ground.
3. An airborne flight is never displaced.
4. A flight is displaced only by an outage that its slot meets, or by a more urgent flight that's new
   or being replanned. It's never displaced by one of equal or lower priority.
5. A flight is displaced only if putting it back would make the urgent booking impossible. Putting
   it back means giving it exactly the booking that it had. Impossible means that no time in the
   whole window works, on any stand, with any crew, even if the plane waits on its stand. For a
   flight that's replanned, this is judged at its turn.
6. A displaced flight is told of the outage or the flight that took its slot, and is offered a
   replacement if there's room for one. No offer is made `late` while a free slot would be on time
   and leave 30 minutes to answer.
7. Apart from displacement, only a flight's own agency or the coordinator can change it, which
   includes taking back its take-off.
8. No new booking, whether or not it displaces anyone, gets a worse slot than one that's free among
   the flights that stay.
9. No take-off is accepted once the slot's departure has ended, or if the flight would then be
   `at_risk`. None is taken back once the flight is due to take off.
10. No flight is displaced or refused because of a block that the rules below, and README.md's limits,
    don't call for.
11. Each plane that's reported landed keeps one stand from being given out while it's there, as far
    as the stands go. No booking or offer is given a stand that a trapped plane, or any other, blocks.
12. No flight is given a slot that meets an outage, and only a flight that had landed or counted as
    airborne keeps one. A slot meets an outage if it uses that thing during it: the runway to land
    or depart, the stand to park, or the crew to unload. Only the coordinator reports or lifts one.

## Other rules
These are the ones that neither SPEC.md nor README.md gives.

### Slots
- Time moves in steps of five minutes. Daylight and a request's times are rounded inward, and an
  outage's outward. A day or an outage that's then outside the years 0 to 9999 in UTC gets `bad_hours`.
- A landing or a departure holds the runway for 5, 10 or 15 minutes, by the aircraft's size.
- A stand is held from the start of the landing to the end of the departure, and never overnight.
- One crew unloads a flight, without a break. The plane may wait on its stand for it, or to leave.
- The best slot has the cargo off soonest, and then the shortest stay, the smallest stand and the
  crew with the fewest kinds of equipment. No landing is sooner than `flight_minutes` from now.
- A request that only other flights, outages, or an early or trapped plane keep out gets `no_room`. Its
  message blames an outage if it would have no room even on an empty airstrip. It gets `no_stand` if
  every stand that would take it is blocked all day.

### Displacing
- Who is displaced is settled first. The urgent flight then gets the slot that it would if they had
  never been booked, and their explanations and offers go by that slot.
- Other bookings aren't reshuffled to make room. A booking's times, stand and crew are a promise.
- Two routine flights are displaced before one important one. No flight is displaced if any number
  of less urgent ones could go in its place, whoever else has to go too.
- Urgent cargo waits on its stand to spare a flight outright, or to displace less urgent ones in its
  place. It needn't wait so as to displace a different, smaller set.
- There's no limit on how often an agency displaces flights. A flight's `displaced` lists each flight
  once, however often that one has made way for it.
- An explanation's `needed` is in the order runway, stand and crew.
- A new cargo priority also applies to flights that are already booked, but moves none by itself.

### Offers
- An offer, new or renewed, that can't be on time is the best free slot from the flight's `land_from`
  on, in the first seven open days. It's never before the day that the flight asked for opens, by that
  day's hours as they are now.
- Every offer holds its slot as a booking does, and can be displaced like one. Accepting it isn't a
  new booking. It gives exactly that slot, even if a better one has come free since.
- Flights that were saved before deadlines were kept have none. The oldest of them didn't keep their
  date either, so it's taken to be the first day to close after their earliest landing.

### Reports
- An agency's word on its cargo is trusted. Apart from rules 9 and 12, so are its reports, however
  early or late.
- A flight can be canceled until it's reported airborne, and diverted until it's reported landed.
  Either frees its slot.
- A take-off can be taken back any number of times, even on a blocked stand, and no record is kept.
  That moves nobody else, and undoes nothing that was decided while the flight counted as airborne.

### Blocks
A block holds against bookings, offers and acceptances, whatever their priority. An acceptance gets
`stand_blocked`. The schedule lists the stand while any of these planes blocks it.
- An *overdue* plane is still reported landed or airborne after its slot, and blocks its stand for the
  whole day. One that's airborne stops counting once the day of its booking closes, by that day's
  hours as they are now. It keeps its status, and can still be reported landed or diverted.
- An *early* plane is reported landed before its slot, and blocks its stand against slots that begin
  before its own.
- A *trapped* plane blocks its stand against slots that begin sooner than 45 minutes after the end of
  the last outage that traps it, even in that outage's own replanning. Once it's overdue too, it
  blocks the whole day.
- An *extra* plane is each beyond the first that's reported landed for one stand, and blocks one more
  for the whole day. That's chosen among the day's stands that aren't blocked already, aren't out at
  this moment and have no plane reported landed: the largest, and then the lowest number. There may be
  none left. A plane that's alone on a stand which the day doesn't list blocks no other.

### Outages
- An outage's length is judged as it's sent, and it has to end after now. It may have begun already,
  may overlap others, and applies to days that are opened later. Its stand needn't be listed by any
  day, but its crew has to be, by a day that's open during some of it. One that has ended can still be
  lifted.
- The flights that meet a new outage all lose their slots at once. Of equally urgent ones, whoever asked
  first has the first turn, and any flights that a turn displaces join the turns. Those that are left
  with no offer look once more after the last turn, in the same order. Flights that were displaced
  before the outage don't.
- A late plane's risk goes by its day's hours as they are now. A plane that's stuck on a stand after
  its slot isn't `at_risk` when the stand is out. The reply to an outage's report lists only the
  flights which that outage puts at risk, late planes included, in the order of their booked landings.

### Days, accounts and text
- A change to a day is refused while flights depend on a crew, a stand or daylight that it takes
  away. The refusal lists them, and the coordinator has to cancel or divert them first.
- Which day is first or next goes by the days' hours, even if their dates are in another order.
- A flight's details can't be edited, so its agency cancels it and asks again.
- A coordinator can book flights too, and is then their `agency`.
- The `role` in a login's reply is 0 for an agency and 1 for the first coordinator. Each new
  coordinator's is higher, which matters only for whose password it can reset.
- The control characters are U+0000 to U+001F and U+007F to U+009F. A callsign or a reason that was
  saved with one is shown as it is.
