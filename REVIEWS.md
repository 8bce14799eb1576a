# Reviews

## 8 January 2027, at 24c4746

**No bug was found.** Some cases that NOTES.md allows could hurt a user, and are listed below.

### What was tried
On the built server, unless it says otherwise:
- 7,200 random steps of bookings, outages, take-backs, acceptances, renewals, new priorities and
  kills, beside a brute-force search that was written for this review. The two agreed on every
  refusal, the best slots, rule 5, the order of 524 turns, `late` and `at_risk`.
- A take-back a second before the take-off is due, and as it's due. Two take-backs at once with an
  urgent booking or an outage, 150 times.
- Strangers, another agency, a repeated `idempotency-key` across a restart, odd names and callsigns,
  misspelt fields, time offsets, the years 0 and 9999, and README.md's commands.
- A kill in the middle of replanning, which saved none of it. Data from builds a933eb9 and 164322c,
  which loads and replans. A data file that's cut short loses what was cut, and the log says so.
- The largest sizes. Displacing 140 flights takes 0.1 s, and replanning a full week up to 1.7 s. With
  100,000 flights, a poll takes 0.07 s and a restart 0.4 s, and the agency's next flight is refused.
- Cases 3, 4 and the clock below, in tests on a simulated clock that weren't committed.

### For the owner to decide
The worst come first. Unless a case says otherwise, 1 and 2 March are open from 06:00 to 18:00, with
stand 1 (large) and crew red (6,000 kg an hour). Flights are for 1 March, large, with 6,000 kg and
`flight_minutes` 60. Tents are routine, and blood is critical. "From" is `land_from`, "by" is
`land_by`, and "at" is both.

1. **An offer can miss `land_by` though a free slot would meet it.** Add stand 2 (small). Book tents
   (small, 3,000 kg, from 08:00, by 08:30), and then blood at 08:00. The tents are offered
   09:10–09:50, `late`. Canceled and asked for again, they get 08:30–09:50, with the cargo off just
   as soon. Asking for a new offer can also lose a good one. Book blood at 08:00, and report red out
   from 08:00 to 10:00. It's offered 08:00–11:15, on time. `POST /flights/:id/offer` replaces that
   with 09:45–11:15, `late`. Should an offer try the flight's own times first?
2. **A take-back is refused `at_risk`, and the way round can cost another flight its booking.** This
   is the open question in NOTES.md. Book blood (from 08:00, by 10:00) and tents (from 10:30), and
   report the blood `airborne`. Report the runway out from 08:00 to 09:15, and from 09:15 to 10:30.
   The take-back gets 409, where the ticket has 200. Follow README.md: lift both, take it back, and
   report both again. The blood displaces the tents for a slot that the second outage then takes
   away, and ends up at 12:15. Replanned around the whole closure at once, it gets 12:00, and the
   tents keep their booking. Should the take-back be accepted, and the flight replanned?
3. **The stand of a plane that an outage traps is given out.** Book tents from 08:00 and from 10:00.
   At 08:30 report the first `landed`, and the runway out until 12:00. That plane is `at_risk`, and
   can't be gone before 12:15. Yet the second is offered its stand from 12:00, accepts, and is
   reported `airborne`, with `at_risk` false. Should the stand be kept until the plane can leave?
4. **A plane on the ground blocks nothing tomorrow until today closes.** Tents for 08:00–09:30 are
   still `landed` at 17:55. A request then gets their stand for 06:00 on 2 March, and its take-off
   is accepted next morning with no warning, while the stand is blocked. Likewise, a plane that has
   landed early for 12:00 on 2 March doesn't stop its stand being booked for 06:00 that day. Should
   a flight that's booked onto a blocked stand be warned?
5. **A mistaken `landed` can't be taken back.** Book tents from 14:00, and report them `landed`.
   `booked`, `canceled` and `diverted` all get `wrong_status`, and blood (by 10:00) gets `no_room` on
   an empty airstrip. Only `departed` is left, which loses the booking. Should there be a way back?
6. **The 30 minutes to answer can make blood late.** Add stand 2 (large). Book blood to land at a
   time just under 75 minutes from now, and report its stand out. It's offered stand 2, 20 minutes
   `late`. Canceled and asked for again, it gets stand 2 on time. Should it be offered that at once?
7. **An outage can displace a flight that, in the end, needn't have gone.** Use stands 1 (large),
   2 (small) and 3 (large), and three crews. Book tents C (24,000 kg, at 07:00), tents A (small, at
   08:00), blood (small, 500 kg, at 08:20) and blood (500 kg, at 10:00). Report stand 3 out all day.
   The first blood displaces A, and the second displaces C, which frees stand 1 at 08:20. So A could
   have stayed, as SPEC.md asks. Is judging rule 5 at each turn still what's wanted?

Two gaps that the owner has already accepted are as README.md says. A booked flight's take-off is
accepted while three planes are on the ground. Setting the clock back from 07:05 to 06:55 lets a
take-off that was due at 07:00 be taken back, and the flight displaced.
