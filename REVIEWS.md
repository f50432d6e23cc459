# Reviews

## 2027-01-09, at 4c2b16e (after canceled trips)

One bug, and six gaps for the owner to decide.

### Bug: a fault seen on a bus that's waiting to start its trip is confirmed on another bus

Bus 101's block has 7a (route 7: A 09:00, D 09:30), 9a (route 9: D 09:40, E 09:50) and 9c (route 9:
E 10:00, D 10:10). Bus 102 has 9b (route 9: D 09:32, E 09:42, F 09:52). Both run on time, so 101
stands at D from 09:30. A rider boards it there, and finds its ramp broken.

- **With a cancellation.** The rider reports `ramp_broken` on route 9 at D, seen at 09:36, with the
  default five minutes. It's uncertain on 101 and 102. At 09:38 a dispatcher cancels 9a, as they
  might for that very ramp. The report becomes `identified` on 102. E's board shows the ramp as
  `confirmed` on 102 and shows nothing on 101's trip 9c, and `GET /buses/101` has no faults.
- **With none.** The same report, seen at 09:33, is `identified` on 102 from the start, and E's
  board is the same. A delay of 0 with `held` at 9a's first stop doesn't change that.

The right answer in both is uncertain on 101 and 102. The stored timetable has 101 at D, nobody is
late or early, and all that the rider and the dispatcher said is true. SPEC.md says that a report
that could describe two buses confirms neither, and so do NOTES.md's rules 1 and 10. Rule 4 says
that the ramp follows 101. As it is, someone who needs a ramp avoids 102 and waits for 101.

NOTES.md's finer rules do give the program's answers, since a call only fits from its `arrives`. So
they conflict with the rules that must always hold. Open question 2 comes near the first case, but
takes the bus to be early, and doesn't say that the report is then confirmed on another.

### For the owner to decide

README.md or NOTES.md names each of these, and each was seen on the built server.

1. **A cancellation can't be dated back** (open question 1). A 09:00 trip that never ran is canceled
   at 09:05. A ramp reported at its first stop at 09:02 is then confirmed on its bus, for the rest
   of that bus's day. An `at` in the cancellation's body gets 200, and is ignored.
2. **A later delay can make a canceled trip cast doubt again.** Take the ticket's buses. Trip 7a is
   30 minutes late from A, and is canceled at 09:20, before it has started. To put 9a back on time,
   the dispatcher sets 7a's delay to 0. Ann's report goes from identified on 102 to uncertain, and
   Bob's from unmatched to confirmed on 101, which never left.
3. **A canceled trip that was held casts doubt until the hold would have ended.** With 7a held at A
   for two hours and then canceled, a report from A about the next bus is uncertain on both.
4. **A report from just before a canceled call loses its bus** (open question 2). README.md says to
   enter a delay or a departure. A departure only works with an `at` before the cancellation. One
   without `at` gets 200, and the report stays on the wrong bus.
5. **A flood stops more than delays**, which are all that README.md's Limits names. With 25,000
   rough reports from 50 addresses on a very busy route, cancellations, swaps and departures for
   the trips that they fit got 422 too. At 20,000 each took about 1.9 s of its 2 s.
6. **Older rules that can still hurt.** A repair clears a rough report of a bus that came after it.
   A corrected swap still stops a late one. A swap that names a stop behind the bus makes a later
   report from there uncertain on the spare. A note vanishes as its rider's name becomes free.

### What was tried, and found right

- 214 random days of 45 events through the built server, against a new model written from NOTES.md.
  They had loops, ties, holds, departures, allowances, cancellations, swaps, repairs and
  withdrawals. Every report and block, and one board, were compared after each event. Late swaps
  that cross a newer one were only tried by hand.
- Strangers and riders on the dispatchers' routes, a dismissed dispatcher, another rider's report,
  cursor and idempotency key, and a rider's name given as ADMIN_NAME.
- Races: one key sent 32 times, the daily quota, eight blocks for one bus, and leaving while
  posting.
- A kill during posts and cancellations, and then retries: none was lost or doubled. A second server
  on the same data is refused. So is a journal that's cut short, except after a kill, when the
  store warns and drops the torn end.
- 36 odd ids in each kind of path, odd notes, and the edges of times, years, visits and limits.
- Four of the largest blocks with 100 swaps each. A city of 800 buses for five days (3.2 million
  calls, 20,000 reports) took about 600 MB and restarted in 3 s. Its boards and dispatchers'
  changes each took under 0.4 s.
- In a simulation, four days' downtime: the blocks and the crowding expired, and the ramp stayed
  with its bus until it was repaired.
