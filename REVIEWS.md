# Reviews

## 2027-01-09, at 4c2b16e (after canceled trips)

One bug, and six gaps for the owner to decide.

### Bug: a fault seen on a bus that's waiting to start its trip is confirmed on another bus

Bus 101's block has 7a (route 7: A 09:00, D 09:30), 9a (route 9: D 09:40, E 09:50) and 9c (route 9:
E 10:00, D 10:10). Bus 102 has 9b (route 9: D 09:32, E 09:42, F 09:52). Both run on time, so 101
stands at D from 09:30. A rider boards it there, and finds its ramp broken.

- **With a cancellation.** The rider reports `ramp_broken` on route 9 at D, seen at 09:36, with the
  default five minutes. It's uncertain on 101 and 102. At 09:38 a dispatcher cancels 9a, as they
  might for that very ramp. The report becomes `identified` on 102. E's board shows the ramp as
  `confirmed` on 102 and shows nothing on 101's trip 9c, and `GET /buses/101` has no faults.
- **With none.** The same report, seen at 09:33, is `identified` on 102 from the start, and E's
  board is the same. A delay of 0 with `held` at 9a's first stop doesn't change that.

The right answer in both is uncertain on 101 and 102. The stored timetable has 101 at D, nobody is
late or early, and all that the rider and the dispatcher said is true. SPEC.md says that a report
that could describe two buses confirms neither, and so do NOTES.md's rules 1 and 10. Rule 4 says
that the ramp follows 101. As it is, someone who needs a ramp avoids 102 and waits for 101.

NOTES.md's finer rules do give the program's answers, since a call only fits from its `arrives`. So
they conflict with the rules that must always hold. Open question 2 comes near the first case, but
takes the bus to be early, and doesn't say that the report is then confirmed on another.

### For the owner to decide

README.md or NOTES.md names each of these, and each was seen on the built server.

1. **A cancellation can't be dated back** (open question 1). A 09:00 trip that never ran is canceled
   at 09:05. A ramp reported at its first stop at 09:02 is then confirmed on its bus, for the rest
   of that bus's day. An `at` in the cancellation's body gets 200, and is ignored.
2. **A later delay can make a canceled trip cast doubt again.** Take the ticket's buses. Trip 7a is
   30 minutes late from A, and is canceled at 09:20, before it has started. To put 9a back on time,
   the dispatcher sets 7a's delay to 0. Ann's report goes from identified on 102 to uncertain, and
   Bob's from unmatched to confirmed on 101, which never left.
3. **A canceled trip that was held casts doubt until the hold would have ended.** With 7a held at A
   for two hours and then canceled, a report from A about the next bus is uncertain on both.
4. **A report from just before a canceled call loses its bus** (open question 2). README.md says to
   enter a delay or a departure. A departure only works with an `at` before the cancellation. One
   without `at` gets 200, and the report stays on the wrong bus.
5. **A flood stops more than delays**, which are all that README.md's Limits names. With 25,000
   rough reports from 50 addresses on a very busy route, cancellations, swaps and departures for
   the trips that they fit got 422 too. At 20,000 each took about 1.9 s of its 2 s.
6. **Older rules that can still hurt.** A repair clears a rough report of a bus that came after it.
   A corrected swap still stops a late one. A swap that names a stop behind the bus makes a later
   report from there uncertain on the spare. A note vanishes as its rider's name becomes free.

### What was tried, and found right

- 214 random days of 45 events through the built server, against a new model written from NOTES.md.
  They had loops, ties, holds, departures, allowances, cancellations, swaps, repairs and
  withdrawals. Every report and block, and one board, were compared after each event. Late swaps
  that cross a newer one were only tried by hand.
- Strangers and riders on the dispatchers' routes, a dismissed dispatcher, another rider's report,
  cursor and idempotency key, and a rider's name given as ADMIN_NAME.
- Races: one key sent 32 times, the daily quota, eight blocks for one bus, and leaving while
  posting.
- A kill during posts and cancellations, and then retries: none was lost or doubled. A second server
  on the same data is refused. So is a journal that's cut short, except after a kill, when the
  store warns and drops the torn end.
- 36 odd ids in each kind of path, odd notes, and the edges of times, years, visits and limits.
- Four of the largest blocks with 100 swaps each. A city of 800 buses for five days (3.2 million
  calls, 20,000 reports) took about 600 MB and restarted in 3 s. Its boards and dispatchers'
  changes each took under 0.4 s.
- In a simulation, four days' downtime: the blocks and the crowding expired, and the ramp stayed
  with its bus until it was repaired.

## 2027-01-09, at 4ee1eae (a second look)

No new bug, and eight more gaps for the owner to decide. No code has changed since the review above,
so its bug and its gaps still stand.

### For the owner to decide

Each was seen on the built server, except for 6, which was in a simulation. Bus 101 has 7a (route 7:
A 09:00, B 09:10, C 09:20, D 09:30) and then 9a (route 9: D 09:40, E 09:50, F 10:00). Bus 102 has 7b,
ten minutes behind 7a. Reports are of a broken ramp. The first three follow NOTES.md's finer rules,
but confirm it on the wrong bus though nobody said anything false, which reads against rule 10.

1. **Lateness carries over to a spare that starts on time.** Trip 7a is 30 late from A, so 9a is
   swapped to 103 from D. It's then expected at 10:00, though 103 leaves at 09:40. A report at D at
   09:40 is confirmed on the route 9 bus of 09:36. A delay of 0 mends it, if someone remembers.
2. **A departure before the expected time is accepted, and the bus stays due.** Trip 7a is 10 late
   from A, and makes that up. The dispatcher enters that it left C by 09:20. At 09:21, C's board
   still has it coming at 09:30, and a report at C at 09:20 is confirmed on the bus of 09:16.
3. **Ending a hold with a plain delay erases the wait.** Trip 7a is held at B for 20 minutes, and a
   report there at 09:18 is uncertain on 101 and 102. The bus leaves at 09:27, and the dispatcher
   enters 17 from B, without `held`. The report is then confirmed on 102. The same happens if they
   only now get round to entering that it was 2 late from A.
4. **An old delay outweighs a newer one on the trip before.** Trip 9a is 2 late from D, and then 7a
   is 40 late from B. Bus 101 reaches D at 10:10, but D's board has it leaving at 09:42.
5. **Swaps that are all true can get 200 and undo each other.** In each of these, 104 should end up
   with 9a, and 103 does, so the boards would show the wrong bus's faults:
   - One request has the moves 9a from D to 104, and 7a from B to 103. The other order works.
     Nothing says that the order of `moves` matters.
   - B goes to 104 at 09:15, and then the swap before it, B to 103 at 09:10, is entered late.
   - Release 9ae4c92 or an older one saved a swap of 7a from C to 104. After the upgrade, the swap
     before it, B to 103, is entered late. Bus 104 keeps the rest of 7a, but loses 9a.
6. **A repair can hide a real fault for good.** One that's entered for the wrong bus can't be taken
   back, and posting the same sighting again shows nothing. And after a repair at 09:19, with the
   clock then set back to 09:10, a new report gets 201 and `identified`, and is never shown.
7. **One address can flood the boards, given days.** README.md's Limits says that it takes many. But
   an address may post 14,400 reports a day, and faults stay until they're repaired. I posted such
   totals from several addresses, as rough faults on a route of 20 buses. A board with `limit=20`
   took 0.3 s at 15,000 and 1.4 s at 60,000. There, with 32 readers, 9 of 42 reads got 500 or 504.
8. **Nobody can remove an admin, or change a password.** Restarting with a new ADMIN_PASSWORD leaves
   the old one working. A second admin gets 403 for dismissing the first. So an admin who has left
   the company keeps all of their rights, unless their account is deleted with their own login.

Two smaller things touch on privacy. A report's public `id` begins with the moment that it was
posted, whatever its `seen_at`. And after a rider leaves, a dispatcher who repeats an earlier repair
under its `Idempotency-Key` is sent the erased note again.

### What was tried, and found right

- Late swaps that cross newer ones: 400 days of two to six swaps and exchanges at different stops,
  with true times, entered in any order and sometimes twice. Every call's bus, and the buses of
  3,200 reports, agreed with where the buses had really been.
- Data from five older releases, one for each earlier layout, after a clean stop and after a kill.
  The views, sessions, roles and idempotency keys were kept, and no trip was canceled. Swaps, delays
  and cancellations then worked, but for the last case of 5. Each old release refused to start on
  data with a cancellation, and left it whole.
- A disk that takes no more, with DATA reached through a link. Posts got 507, and after a restart
  and retries, none was lost or doubled.
- The limit for one address, from 16 callers at once, and behind a proxy with a forged
  X-Forwarded-For or many addresses of one IPv6 network. Each got just 600.
- Unknown, repeated and null fields, times with no zone, odd queries and odd riders' names.
- A report whose match became final as the server ran, and README.md's example.
- In a simulation, the clock set five days ahead and back. That removed the day's blocks, but the
  ramp showed again once its block was published again.
