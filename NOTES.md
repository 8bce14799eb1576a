# Notes

## Open questions
- **Should a landed plane block another stand if the day doesn't list its own?** Taken as no, since
  it's still on a stand of its own. So if a plane is stuck on stand 3, and the next day lists only
  stands 1 and 2, both are given out. The same goes for a plane that lands a day early.

## Rules that must always hold
1. No flight is given a landing without a stand until its departure, a crew that can unload it and
   the runway to leave by, all in daylight.
2. No two flights are given the runway, a stand or a crew at the same time, so there are never more
   than three planes booked on the ground.
3. An airborne flight is never displaced.
4. A flight is never displaced by one of equal or lower priority.
5. A flight is displaced only if putting it back would make the urgent booking impossible. Putting
   it back means giving it exactly the booking that it had. Impossible means that no time in the
   whole window works, on any stand, with any crew, even if the plane waits on its stand.
6. A displaced flight is told why, and is offered a replacement if there's room for one.
7. Apart from displacement, only a flight's own agency or the coordinator can change it.
8. No new booking, whether or not it displaces anyone, gets a worse slot than one that's free among
   the flights that stay.
9. No take-off is accepted for a slot whose departure has ended.
10. No flight is displaced or refused because of a block that the rules below don't call for.
11. Each plane that's reported landed keeps one stand from being given out while it's there, as far
    as the stands go.

## Other rules
- Time moves in steps of five minutes. Daylight and a request's times are rounded inward.
- A landing or a departure holds the runway for 5, 10 or 15 minutes, by the aircraft's size.
- A stand is held from the start of the landing to the end of the departure, and never overnight.
- One crew unloads a flight, without a break. The plane may wait on its stand for it, or to leave.
- The best slot has the cargo off soonest, and then the shortest stay, the smallest stand and the
  least equipped crew. No landing is sooner than `flight_minutes` from now.
- Who is displaced is settled first. The urgent flight then gets the slot that it would if they had
  never been booked, and their explanations and offers go by that slot.
- Other bookings aren't reshuffled to make room. A booking's times, stand and crew are a promise.
- Two routine flights are displaced before one important one. No flight is displaced if any number
  of less urgent ones could go in its place, whoever else has to go too.
- Urgent cargo waits on its stand to spare a flight outright, or to displace less urgent ones in its
  place. It needn't wait so as to displace a different, smaller set.
- There's no limit on how often an agency displaces flights, and every explanation is kept.
- An agency's word on its cargo is trusted. Apart from rule 9, so are its reports, however early or
  late. Only the coordinator makes accounts, and every agency sees every flight.
- A booked flight counts as airborne once it's reported so, or was due to take off.
- The clock is trusted, even if it's set back.
- A new cargo priority also applies to flights that are already booked, but moves none by itself.
- A flight can be canceled until it's reported airborne, and diverted until it's reported landed.
  Those and a departure free its slot. Canceling is also how to decline an offer.
- An offer is the best free slot from the flight's `land_from` on, in the first seven open days, and
  may miss its deadlines. It's never before the day that the flight asked for opens, by that day's
  hours as they are now. The most urgent displaced flight gets the first one.
- An offer displaces nobody. It holds its slot as a booking does, and can be displaced like one.
- An offer leaves at least 30 minutes to answer, and lapses when the flight would have to take off.
  A flight whose offer has lapsed, or which got none, is `displaced` until it asks for another,
  even if room comes free.
- Accepting an offer isn't a new booking. It gives exactly the offered slot, even if a better one
  has come free since.
- A plane is overdue if it's still reported landed or airborne after its slot. One that's airborne
  stops counting once the day of its booking closes, by that day's hours as they are now. It keeps
  its status, and can still be reported landed or diverted.
- Stands are blocked only on the next day to close. An overdue plane blocks its stand for all of that
  day. One that has landed early blocks it against slots that begin before its own booked landing,
  and the schedule lists the stand as blocked until then.
- While several planes are reported landed for one stand, each beyond the first blocks one more
  stand, as an overdue plane would. It's chosen among that day's stands that aren't blocked already
  and have no plane reported landed: the largest, and then the lowest number. There may be none left.
- A block holds against bookings, offers and acceptances, whatever their priority.
- A request that only an early plane keeps out gets `no_room`. It gets `no_stand` if every stand that
  would take it is blocked all day. Accepting an offer that any block keeps out gets `stand_blocked`.
- Flights that are already booked onto a blocked stand keep their bookings.
- A change to a day is refused while flights depend on a crew, a stand or daylight that it takes
  away. The refusal lists them, and the coordinator has to cancel or divert them first.
- Which day is first or next goes by the days' hours, even if their dates are in another order.
- A flight's aircraft, cargo and other details can't be edited. Its agency cancels it and asks again.
- Days can't overlap, and each lasts at most 24 hours. Days, cargo kinds and flights are never deleted.
- Names of cargo, crews and equipment are up to 64 lower-case letters, digits, `-` and `_`.
- There are at most 10 crews a day, 20 items in a list of equipment, 1,000,000 kg and 24 hours in
  the air for a flight, and 100,000 flights for an agency.
