# Notes

## Rules that must always hold
1. No flight is given a landing without a stand until its departure, a crew that can unload it and
   the runway to leave by, all in daylight.
2. No two flights are given the runway, a stand or a crew at the same time, so there are never more
   than three planes booked on the ground.
3. An airborne flight is never displaced.
4. A flight is displaced only by an outage that its slot meets, or by a more urgent flight that's new
   or being replanned. It's never displaced by one of equal or lower priority.
5. A flight is displaced only if putting it back would make the urgent booking impossible. Putting
   it back means giving it exactly the booking that it had. Impossible means that no time in the
   whole window works, on any stand, with any crew, even if the plane waits on its stand. For a
   flight that's replanned, this is judged at its turn.
6. A displaced flight is told of the outage or the flight that took its slot, and is offered a
   replacement if there's room for one. No offer is made `late` while a free slot would be on time
   and leave 30 minutes to answer.
7. Apart from displacement, only a flight's own agency or the coordinator can change it, which
   includes taking back its take-off.
8. No new booking, whether or not it displaces anyone, gets a worse slot than one that's free among
   the flights that stay.
9. No take-off is accepted once the slot's departure has ended, or if the flight would then be
   `at_risk`. None is taken back once the flight is due to take off.
10. No flight is displaced or refused because of a block that the rules below don't call for.
11. Each plane that's reported landed keeps one stand from being given out while it's there, as far
    as the stands go. No booking or offer is given a stand that a trapped plane, or any other, blocks.
12. No flight is given a slot that meets an outage, and only a flight that had landed or counted as
    airborne keeps one. A slot meets an outage if it uses that thing during it: the runway to land
    or depart, the stand to park, or the crew to unload. Only the coordinator reports or lifts one.

## Other rules
- Time moves in steps of five minutes. Daylight and a request's times are rounded inward, and an
  outage's outward. A day or an outage that's then outside the years 0 to 9999 in UTC gets `bad_hours`.
- A landing or a departure holds the runway for 5, 10 or 15 minutes, by the aircraft's size.
- A stand is held from the start of the landing to the end of the departure, and never overnight.
- One crew unloads a flight, without a break. The plane may wait on its stand for it, or to leave.
- The best slot has the cargo off soonest, and then the shortest stay, the smallest stand and the
  crew with the fewest kinds of equipment. No landing is sooner than `flight_minutes` from now.
- Who is displaced is settled first. The urgent flight then gets the slot that it would if they had
  never been booked, and their explanations and offers go by that slot.
- Other bookings aren't reshuffled to make room. A booking's times, stand and crew are a promise.
- Two routine flights are displaced before one important one. No flight is displaced if any number
  of less urgent ones could go in its place, whoever else has to go too.
- Urgent cargo waits on its stand to spare a flight outright, or to displace less urgent ones in its
  place. It needn't wait so as to displace a different, smaller set.
- There's no limit on how often an agency displaces flights, and every explanation is kept.
- An agency's word on its cargo is trusted. Apart from rules 9 and 12, so are its reports,
  however early or late. Only the coordinator makes accounts, and every agency sees every flight.
- The `role` in a login's reply is 0 for an agency and 1 for the first coordinator. Each new
  coordinator's is higher, which matters only for whose password it can reset.
- A booked flight counts as airborne while it's reported so, or once it was due to take off.
- A take-off can be taken back any number of times, and no record is kept. That moves nobody else,
  and undoes nothing that was decided while the flight counted as airborne.
- The clock is trusted, even if it's set back.
- A new cargo priority also applies to flights that are already booked, but moves none by itself.
- A flight can be canceled until it's reported airborne, or again once that's taken back, and diverted
  until it's reported landed. Those and a departure free its slot. Canceling is also how to decline
  an offer.
- An offer, new or renewed, is the best free slot that meets the flight's date and times. If there's
  none, it's the best free slot from its `land_from` on, in the first seven open days. It's never
  before the day that the flight asked for opens, by that day's hours as they are now. The most
  urgent displaced flight gets the first one.
- Such an ordinary offer displaces nobody. Every offer holds its slot as a booking does, and can be
  displaced like one.
- An offer is `late` if it misses the date, `land_by` or `unloaded_by` that was asked for. Flights
  that were saved before deadlines were kept have none. The oldest of them didn't keep their date
  either, so it's taken to be the first day to close after their earliest landing.
- An offer leaves at least 30 minutes to answer, and lapses when the flight would have to take off.
  A flight whose offer has lapsed, or which got none, is `displaced` until it asks for another,
  even if room comes free.
- Accepting an offer isn't a new booking. It gives exactly the offered slot, even if a better one
  has come free since.
- A plane is overdue if it's still reported landed or airborne after its slot. One that's airborne
  stops counting once the day of its booking closes, by that day's hours as they are now. It keeps
  its status, and can still be reported landed or diverted.
- Stands are blocked only on the next day to close. An overdue plane blocks its stand for all of that
  day. One that has landed early blocks it against slots that begin before its own booked landing,
  and the schedule lists the stand as blocked until then.
- A plane is trapped if it's reported landed, and its booked departure meets a runway outage that
  hasn't ended or been lifted. It blocks its stand against slots that begin sooner than 45 minutes
  after the last such outage ends, even in that outage's own replanning. The schedule lists the stand
  as blocked. Outages that its departure doesn't meet don't count. Once the plane is overdue too, it
  blocks the whole day.
- While several planes are reported landed for one stand, each beyond the first blocks one more
  stand, as an overdue plane would. It's chosen among that day's stands that aren't blocked already,
  aren't out at this moment and have no plane reported landed: the largest, and then the lowest
  number. There may be none left.
- A plane that's alone on a stand which the day doesn't list blocks no other.
- A block holds against bookings, offers and acceptances, whatever their priority.
- A request that only an early or trapped plane keeps out gets `no_room`. It gets `no_stand` if every
  stand that would take it is blocked all day. Accepting an offer that any block keeps out gets
  `stand_blocked`.
- Flights that are already booked onto a blocked stand keep their bookings, as does one whose
  take-off is taken back.
- An outage lasts at most seven days as it's sent, and has to end after now. It may have begun
  already, may overlap others, and applies to days that are opened later. Its stand needn't be listed
  by any day, but its crew has to be, by a day that's open during some of it.
- A request that only outages keep out gets `no_room`.
- The bookings and offers that meet a new outage all lose their slots at once, unless rule 12 lets
  them stay. They take turns, the most urgent first, and then whoever asked first. Each is offered
  the slot that its request would get now, with 30 minutes to answer, and any flights that this
  displaces join the turns. If the request would be refused, it gets an ordinary offer. Those that
  are left with none look once more after the last turn, in the same order. Flights that were
  displaced before the outage don't.
- A flight's `displaced` lists each flight once, however often that one has made way for it.
- A flight is `at_risk` while it holds a slot that meets an outage which hasn't ended or been lifted.
  So is one that's reported airborne after its booked landing has ended, until its day closes, while
  such an outage of the runway begins before then. That goes by the day's hours as they are now. A
  plane that's stuck on a stand after its slot isn't flagged when the stand is out. The reply to an
  outage's report lists only the flights which that outage puts at risk.
- Lifting an outage moves nobody back. One that has ended can still be lifted.
- A change to a day is refused while flights depend on a crew, a stand or daylight that it takes
  away. The refusal lists them, and the coordinator has to cancel or divert them first.
- Which day is first or next goes by the days' hours, even if their dates are in another order.
- A flight's aircraft, cargo and other details can't be edited. Its agency cancels it and asks again.
- Days can't overlap, and each lasts at most 24 hours. Days, cargo kinds and flights are never deleted.
- Names of cargo, crews and equipment are up to 64 lower-case letters, digits, `-` and `_`.
- A callsign or an outage's reason can't have a control character, U+0000 to U+001F or U+007F to
  U+009F. One that was saved with such a character is shown as it is.
- There are at most 10 crews a day, 20 items in a list of equipment, 1,000,000 kg and 24 hours in
  the air for a flight, and 100,000 flights for an agency.
