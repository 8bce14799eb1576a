# Notes

## Open questions
- **May other bookings be shuffled to make room?** Taken as no. A booking's times, stand and crew
  are a promise, so "putting a flight back" means giving it exactly the booking that it had.
- **What makes the urgent booking "impossible"?** Taken strictly: no time in its whole window works,
  on any stand, with any crew, even if the plane waits on its stand.
- **Is it better to displace one important flight or two routine ones?** Taken as the two routine
  ones, since the important flight could ask again and displace them anyway.
- **Who checks that the cargo is what an agency says?** Nobody. So only the coordinator makes
  accounts, and every agency can see every flight.

## Rules that must always hold
1. No flight is given a landing without a stand until its departure, a crew that can unload it and
   the runway to leave by, all in daylight.
2. No two flights are given the runway, a stand or a crew at the same time, so there are never more
   than three planes booked on the ground.
3. An airborne flight is never displaced.
4. A flight is never displaced by one of equal or lower priority.
5. A flight is displaced only if putting it back would make the urgent booking impossible.
6. A displaced flight is told why, and is offered a replacement if there's room for one.
7. Apart from displacement, only a flight's own agency or the coordinator can change it.
