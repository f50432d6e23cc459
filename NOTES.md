# Notes

## What must always hold
1. A report that could describe two buses is uncertain on both, and confirms neither, even if one
   of them is held at the stop, or is waiting there between trips.
2. My report is matched with every bus that fits what I said, and no other, even if the delay is
   only reported after I post.
3. I'm only told that a bus is packed for a few stops after it was seen, and never on its next trip.
4. I'm told about a broken ramp wherever that bus goes next, until it's cleared or withdrawn.
5. When buses are swapped, a fault stays with the physical bus.
6. Only dispatchers change timetables, delays, buses and repairs. No other rider can change or
   remove my report, or learn that it's mine. There's one exception: if I leave, someone who knows
   my name may link it to a note that vanishes.
7. A report that was accepted isn't lost in a crash, and a retry doesn't post it twice.
8. Marking a delay as held never loses a report a bus that the same delay, unmarked, would give it.
9. Once I've removed all the reports that a block lists, it can be withdrawn, if nothing else has
   changed.
10. If my bus is late by no more than its allowance, and what the dispatchers and I said is true, my
    report is never confirmed on another bus. README.md's Limits has the exceptions.
11. A report keeps every bus that it would have with no allowance, and a board's `buses` lists the
    same ones.
12. Setting an allowance never changes the match of a report that was seen at or before its `at`.
13. I'm never shown a canceled trip on a board.
14. Canceling a trip changes no other trip's times or bus.
15. Once a trip is put back, each report whose match isn't final has the buses that it would have if
    the trip had never been canceled.
16. Canceling a trip never takes a bus from a report whose window had begun.
17. The order of a swap's moves never changes which bus runs a call.

## Other rules that a user would notice
Reports
- One report that fits only one bus is confirmed, with no need for a second rider.
- A report's time may be up to 12 hours ago. One up to two minutes ahead is taken as now. The same
  goes for the `at` of a swap, a repair, an allowance or a departure.
- A report fits a call if its window touches any moment from `arrives` to `latest`, ends included.
  A bus that fits only by its allowance is a candidate like any other. Canceled trips are below.
- A report that fits no bus is kept and shown nowhere. One whose route never calls at its stop in
  the stored timetables is refused.
- Delays, departures, new blocks, canceling a trip or putting it back, and backdated swaps and
  allowances can change a report's match for 12 hours after the bus was seen. Then it's final.
- Only dispatchers' facts narrow a match. Another rider's report, or a repair of one candidate,
  never does.
- Where a bus ends one trip and starts another, a fault can be identified though crowding is
  uncertain. On a loop, crowding is confirmed only at the stops that follow both possible calls.
- A rider may have posted 100 reports in the last 24 hours, not counting withdrawn ones. A note has
  at most 280 characters, and is public. A new one is refused if it has a character in U+0000–001F
  or U+007F–009F other than tab, line feed and carriage return. Such notes in older data stay.
- One address may post 600 reports at once, and gets ten back each minute. Withdrawn ones count.
- When a rider deletes their account, their notes are erased and their reports stay.

Accounts
- Anyone can sign up. A dispatcher can't ban a rider, or remove reports in bulk.
- The last admin can't delete their account. To add another, start the server with a new ADMIN_NAME.

Boards
- A bus is in `buses` until a minute after its expected time, and then in `overdue` until a minute
  after its `latest`. It's in neither at its trip's last stop.
- `overdue` is in the order of `buses`, and `route` filters it. `limit` doesn't, but it keeps only
  the 20 with the latest expected times.
- Crowding isn't shown at the stop where it was seen.
- A condition quotes its confirmed reports first, and then the newest.

Delays
- A delay is from 60 minutes early to 720 late. It replaces what was said about the rest of its
  trip. If a bus makes up time, it's no longer due at the stops behind it.
- Lateness carries over to the block's next trips, less each layover, until a stop that has its own
  report. It does so even after a swap, so report a delay of 0 if a fresh bus starts on time.
- If a trip starts at the stop where its block's previous trip ends, the bus waits there. It arrives
  when that trip is expected to end, but at most 30 minutes before the call's scheduled time, and
  never after it leaves. Marking it held, a swap or a cancellation doesn't move that time.
- Reports fit a wait as they fit a hold, and go by the bus that's down to leave. That includes
  crowding, since a bus can fill up before it leaves. A block that an older version saved gains its
  waits at its next delay.
- Any other held bus arrives as late as it was at the stop before, or at a trip's first stop as late
  as the previous trip made it, but never after it leaves.
- Boards, later stops and the test for a bus in two places go by a held bus's leaving time.
- A later delay from a held stop keeps the hold, with the new leaving time, unless its `held` is
  false. One from an earlier stop of its trip ends the hold. One from farther along leaves it,
  though making up time can cut it short. A trip may have several holds.

Allowances and departures
- A route's allowance is 0 to 30 minutes, and starts at 0. One is in force from its `at` on, that
  moment included, and replaces what was said about those times. Earlier times keep theirs.
- It lasts until it's changed, and covers blocks that are published later. While no stored trip has
  the route it's kept, but reading or setting it gets 404.
- A call's `latest` is its expected time, plus its route's allowance at that expected time.
  Allowances don't add up along a trip or a block. Carried-over lateness and the test for a bus in
  two places go by expected times.
- A departure is refused if its time is before its call's expected time. One that's stored stays,
  even if an older version saved it, or a delay that doesn't cancel it makes its call later.
- A departure cuts the `latest` of its call, and of each earlier one of its trip, to its `at`, but
  never to before that call's expected time. It moves no expected time, and still counts if the
  allowance is changed afterward.
- Another departure for the same call replaces it. A later delay from that stop, or an earlier stop
  of its trip, cancels it. One from farther along, or on another trip, leaves it.

Cancellations
- A trip is canceled from the moment that the dispatcher says so, which can't be dated back.
  Repeating that keeps the first moment, and putting the trip back forgets it.
- A canceled trip takes up none of the places in `buses` or `overdue`.
- A report whose window begins at or before that moment is matched as if the trip weren't canceled,
  even if it's posted afterward.
- No other report fits a call that the bus hadn't reached by that moment. It had reached one if the
  call's `arrives` is at or before it, or a departure from there or farther along is dated before
  it. A delay or a departure that's entered afterward counts too.
- A call that the bus had reached still fits those reports, but its allowance ends at that moment. A
  bus that was held there, or was waiting to start the trip, fits until its expected time.
- A canceled trip keeps its id and its times, `latest` included. It takes delays, departures and
  swaps, and none puts it back. It counts for carried-over lateness, for the test for a bus in two
  places, and for whether a route exists or calls at a stop.

Swaps and repairs
- A swap lasts to the end of the block, and overrides one that was planned for later in it.
- A swap that's entered late only lasts until the stop of a newer one, farther along, that's still
  in force or was corrected from beyond the late one's stop. It overrides a newer one that covers
  its own stop, which is how to correct a mistake.
- So a swap that has been corrected still stops a late one. Enter C to 103 at 09:10, correct that to
  09:00, and then enter B to 102 at 09:03: bus 103 keeps C. To give it to 102, enter 102 from C.
- Crowding stays with the trip, since the passengers change buses too.
- A fault that's posted after a swap is uncertain on both buses if it was seen where they changed
  in the middle of a trip, or if it may have been seen before the swap, given the rider's slack, at
  a stop that the swap covers. After several swaps, it's uncertain on each bus that was down to
  reach or leave the stop from the earliest that the rider may have looked until they posted.
- A swap covers its stop even if the bus passed it long before. If a swap at 09:35 names the stop of
  09:00, a fault from 09:00 that's posted after 09:35 is uncertain on both buses.
- A block or a swap is refused if its bus would be on two blocks at a time that's still to come. A
  delay is never refused for that.
- A swap has at most 4 moves, and a trip at most 100 swaps.
- A repair clears what was seen up to its time, even if that's posted later. It goes by the time
  that the rider gave, so "about 09:00" is cleared by a repair at 09:01, even if the bus came at
  09:03.
- Only a dispatcher clears a fault. Riders can't report that a ramp works again.
- Swaps, repairs and reports are compared by the server's clock. If it's set back, then until it
  catches up, what's entered counts as older than what came before.

Blocks
- Dispatchers publish each vehicle's day with full dates and times. There is no weekly calendar.
- A block has up to 100 trips, each of 2 to 200 calls, in order of time. An id has 1 to 64 bytes,
  with no slash, backslash or ASCII control character, and isn't "." or "..". Stored blocks and
  trips can't share ids, so put the date in.
- A block with a time outside the years 0001 to 9998 in UTC gets 422 `out_of_range`, even if it's
  also out of order. One that's already stored stays.
- Each id in a new block, and a swap's bus, has to be reachable by URL. So no part of it that
  semicolons set off is "." or "..", and it isn't U+FFFD alone. Such ids in older data stay.
- A block can't be withdrawn while a crowding report, or a fault whose match isn't final, is on it.
  It lists exactly those reports to dispatchers, each once, with the last one posted first.
- A block is removed 72 hours after its scheduled end, and a report 24 hours after it's posted. A
  fault's report stays until it's cleared on every bus that it may be about, and up to a day more.
