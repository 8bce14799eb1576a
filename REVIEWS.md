# Reviews

## 8 January 2027, at 24c4746

**No bug was found.** Some cases that NOTES.md allows could hurt a user, and are listed below.

### What was tried
On the built server, unless it says otherwise:
- 7,200 random steps of bookings, outages, take-backs, acceptances, renewals, new priorities and
  kills, beside a brute-force search that was written for this review. The two agreed on every
  refusal, the best slots, rule 5, the order of 524 turns, `late` and `at_risk`.
- A take-back a second before the take-off is due, and as it's due. Two take-backs at once with an
  urgent booking or an outage, 150 times.
- Strangers, another agency, a repeated `idempotency-key` across a restart, odd names and callsigns,
  misspelt fields, time offsets, the years 0 and 9999, and README.md's commands.
- A kill in the middle of replanning, which saved none of it. Data from builds a933eb9 and 164322c,
  which loads and replans. A data file that's cut short loses what was cut, and the log says so.
- The largest sizes. Displacing 140 flights takes 0.1 s, and replanning a full week up to 1.7 s. With
  100,000 flights, a poll takes 0.07 s and a restart 0.4 s, and the agency's next flight is refused.
- Cases 3, 4 and the clock below, in tests on a simulated clock that weren't committed.

### For the owner to decide
The worst come first. Unless a case says otherwise, 1 and 2 March are open from 06:00 to 18:00, with
stand 1 (large) and crew red (6,000 kg an hour). Flights are for 1 March, large, with 6,000 kg and
`flight_minutes` 60. Tents are routine, and blood is critical. "From" is `land_from`, "by" is
`land_by`, and "at" is both.

1. **An offer can miss `land_by` though a free slot would meet it.** Add stand 2 (small). Book tents
   (small, 3,000 kg, from 08:00, by 08:30), and then blood at 08:00. The tents are offered
   09:10–09:50, `late`. Canceled and asked for again, they get 08:30–09:50, with the cargo off just
   as soon. Asking for a new offer can also lose a good one. Book blood at 08:00, and report red out
   from 08:00 to 10:00. It's offered 08:00–11:15, on time. `POST /flights/:id/offer` replaces that
   with 09:45–11:15, `late`. Should an offer try the flight's own times first?
2. **A take-back is refused `at_risk`, and the way round can cost another flight its booking.** This
   is the open question in NOTES.md. Book blood (from 08:00, by 10:00) and tents (from 10:30), and
   report the blood `airborne`. Report the runway out from 08:00 to 09:15, and from 09:15 to 10:30.
   The take-back gets 409, where the ticket has 200. Follow README.md: lift both, take it back, and
   report both again. The blood displaces the tents for a slot that the second outage then takes
   away, and ends up at 12:15. Replanned around the whole closure at once, it gets 12:00, and the
   tents keep their booking. Should the take-back be accepted, and the flight replanned?
3. **The stand of a plane that an outage traps is given out.** Book tents from 08:00 and from 10:00.
   At 08:30 report the first `landed`, and the runway out until 12:00. That plane is `at_risk`, and
   can't be gone before 12:15. Yet the second is offered its stand from 12:00, accepts, and is
   reported `airborne`, with `at_risk` false. Should the stand be kept until the plane can leave?
4. **A plane on the ground blocks nothing tomorrow until today closes.** Tents for 08:00–09:30 are
   still `landed` at 17:55. A request then gets their stand for 06:00 on 2 March, and its take-off
   is accepted next morning with no warning, while the stand is blocked. Likewise, a plane that has
   landed early for 12:00 on 2 March doesn't stop its stand being booked for 06:00 that day. Should
   a flight that's booked onto a blocked stand be warned?
5. **A mistaken `landed` can't be taken back.** Book tents from 14:00, and report them `landed`.
   `booked`, `canceled` and `diverted` all get `wrong_status`, and blood (by 10:00) gets `no_room` on
   an empty airstrip. Only `departed` is left, which loses the booking. Should there be a way back?
6. **The 30 minutes to answer can make blood late.** Add stand 2 (large). Book blood to land at a
   time just under 75 minutes from now, and report its stand out. It's offered stand 2, 20 minutes
   `late`. Canceled and asked for again, it gets stand 2 on time. Should it be offered that at once?
7. **An outage can displace a flight that, in the end, needn't have gone.** Use stands 1 (large),
   2 (small) and 3 (large), and three crews. Book tents C (24,000 kg, at 07:00), tents A (small, at
   08:00), blood (small, 500 kg, at 08:20) and blood (500 kg, at 10:00). Report stand 3 out all day.
   The first blood displaces A, and the second displaces C, which frees stand 1 at 08:20. So A could
   have stayed, as SPEC.md asks. Is judging rule 5 at each turn still what's wanted?

Two gaps that the owner has already accepted are as README.md says. A booked flight's take-off is
accepted while three planes are on the ground. Setting the clock back from 07:05 to 06:55 lets a
take-off that was due at 07:00 be taken back, and the flight displaced.

## 8 January 2027, a second review, at 61d683e

**No bug was found.** This review looked where the first didn't, and adds eight cases for the owner.

### What was tried
All on the built server:
- 12,600 random requests, six at a time, with changes to days among the bookings, reports and
  outages, in four time zones. After each six, a separate check of rules 1, 2 and 12, the
  explanations, the schedules and the paged lists found nothing wrong. Kills lost nothing.
- Logging out, changing and resetting passwords, and odd passwords. A reset that raced with logins
  and a change of password shut the agency out all 25 times.
- One `idempotency-key` from two agencies, with another body, after a new login, and eight at once.
  Bad queries and cursors, JSON of the wrong types, and lifting outages while paging through them.
- The data folder reached through a link, opened by two servers, removed or replaced while in use,
  with a byte changed, and with no room to grow. The link works, and each fault stops the start or
  the write with an error.
- A full week of mixed priorities, replanned 80 times, in up to 2 s where it was timed. Displacing
  96 flights onto a day with 1,000 outages takes 0.3 s.

### For the owner to decide
The worst come first. The set-up is the first review's, and the numbers go on from it. Cases 8 to 11
were run on the real clock, at other times of day with the same intervals.

8. **A take-off is accepted for a runway that's known to be closed.** Book tents from 08:00. Just
   after 07:00, while they're still `booked`, report the runway out until 12:00. They count as
   airborne, so they keep their booking, and the list that README.md has agencies poll is empty.
   The agency then reports `airborne`, and gets 200 with the same times. Its only warning is `at_risk`
   in that reply, which README.md doesn't tell it to check. Should that take-off be refused?
9. **A plane that's late, and still in the air, isn't `at_risk` when the runway closes.** Book tents
   (small) from 08:00, and report them `airborne`. At 08:05 they haven't landed. Report the runway out
   from 08:05 to 09:00. The reply's `at_risk` is empty, and the flight's is false, so nobody is told
   to divert it. Once such a plane's whole slot is over, closing its day early gets 200 too. Should
   an outage's reply list every plane that's still to land?
10. **A plane that lands for a flooded stand blocks no other.** Add stand 2 (large). Book tents from
    08:00, report them `airborne`, and report stand 1 out all day. At 08:00 report them `landed`. They
    can only be on stand 2, yet `blocked_stands` is empty, and a new flight (`flight_minutes` 15, by
    08:30) gets stand 2 from 08:30. Should it count as an extra plane?
11. **A take-off is accepted that can only land after dark.** Book tents (small, 500 kg) from 17:45,
    and report them `airborne` just after 17:00. That gets 200, though they're an hour away. README.md
    does say to check the times. Should `slot_over` go by when the plane would arrive?
12. **Displaced blood can get no offer while tents keep their slots.** Book blood, and fill 2 March
    with eight flights of tents. Report the runway out for all of 1 March. The blood is `displaced`,
    and asking for an offer gets `no_room`, though a new request for 2 March gets 06:00. The same
    happens with no tents, if nine days are open and the runway is out for the first seven, though
    the eighth is empty. Should the refusal say to ask again for another date?
13. **Sixteen flights can be displaced where one would do.** Open the day with only stand 2 (small).
    Book 18 flights of tents (small, 500 kg) and then one more (small, 30,000 kg), all from 08:15.
    Add stand 1, and book blood (24,000 kg) at 08:00. It displaces 16. Without the last flight it
    displaces none, and is unloaded at 16:40 in place of 12:25. The owner has accepted the rule behind
    this. Is it still wanted at that size, when SPEC.md asks for a small set?
14. **A former coordinator can't be shut out.** Restart with another `COORDINATOR_NAME` and password,
    as after a handover or a stolen password. The old token still sets priorities, and the new
    coordinator's `PUT /agencies/tower/password` gets 403 `outranked`. Should there be a way?
15. **An agency that polls doesn't see that the coordinator has canceled its flight.** Book tents from
    14:00. To close the day at 12:00, the coordinator has to cancel them. The list that README.md has
    agencies poll stays empty, so they find out when `airborne` is refused. Should that list have
    `status=canceled` too?
