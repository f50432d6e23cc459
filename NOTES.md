# Notes

There are no open questions about the spec. README.md explains the words that are used here.

## What must always hold
1. A report that could describe two buses is uncertain on both, and confirms neither, even if one
   of them is held or waiting at the stop.
2. My report is matched with every bus that fits what I said, and no other, even if the delay is
   only entered after I post.
3. I'm only told that a bus is packed for a few stops after it was seen, and never on its next trip.
4. I'm told about a fault wherever that physical bus goes next, even after a swap, until it's
   cleared or withdrawn.
5. If my bus is late by no more than its allowance, and what the dispatchers and I said is true, my
   report is never confirmed on another bus. README.md's Limits has the exceptions.
6. Only dispatchers change timetables, delays, buses and repairs. No other rider can change or
   remove my report, or learn that it's mine. README.md's Limits has the one exception.
7. A report that was accepted isn't lost in a crash, and a retry doesn't post it twice.
8. A report never loses a bus because a delay is marked as held, or its route has an allowance.
9. An allowance never changes which buses are in a board's `buses`. Setting one never changes the
   match of a report that was seen at or before its `at`.
10. A report whose window begins at or before a cancellation is matched as if the trip weren't
    canceled, even if it's posted afterward. So is each open report, once the trip is put back.
11. A canceled trip is never on a board, and takes up none of its places. Canceling it changes no
    other trip's times or bus.
12. The order in which a swap's moves are listed never changes which bus runs a call.
13. Once I've removed all the reports that a block lists, it can be withdrawn, if nothing else has
    changed.

## Other rules that a user would notice
Reports
- One report that fits only one bus is confirmed, with no need for a second rider.
- A report's time may be up to 12 hours ago. One up to two minutes ahead is taken as now. The same
  goes for the `at` of a swap, a repair, an allowance or a departure.
- A report that fits no bus is kept and shown nowhere. One whose route never calls at its stop in
  the stored timetables is refused.
- Only dispatchers' facts narrow a match. Another rider's report, or a repair of one candidate,
  never does.
- Where a bus ends one trip and starts another, a fault can be identified though crowding is
  uncertain. On a loop, crowding is confirmed only at the stops that follow both possible calls.
- A rider may have posted 100 reports in the last 24 hours, not counting withdrawn ones. One address
  may post 600 at once, counting withdrawn ones, and gets ten back each minute.
- A note has at most 280 characters, and is public. A new one is refused if it has a character in
  U+0000–001F or U+007F–009F other than tab, line feed and carriage return.
- A report is removed 24 hours after it's posted. A fault's report stays until it's cleared on every
  bus that it may be about, and up to a day more.

Accounts
- When a rider deletes their account, their reports stay.
- The last admin can't delete their account. To add another, start the server with a new ADMIN_NAME.

Boards
- A bus is in `buses` until a minute after its expected time, and then in `overdue` until a minute
  after its `latest`. It's in neither at its trip's last stop.
- `overdue` is in the order of `buses`, and `route` filters it. `limit` doesn't, but it keeps only
  the 20 with the latest expected times.
- Crowding isn't shown at the stop where it was seen.
- A bus's conditions are in the order in which README.md lists the kinds. Each quotes its confirmed
  reports first, and then the newest.

Delays and holds
- A delay is from 60 minutes early to 720 late. It replaces what was said about the rest of its
  trip. If a bus makes up time, it's no longer due at the stops behind it.
- Lateness carries over to the block's next trips, less each layover, until a stop that has its own
  delay. That goes by expected times, so allowances don't add up along a trip or a block.
- A held bus arrives as late as it was at the stop before, or at a trip's first stop as late as the
  previous trip made it. But where it waits, a hold doesn't move its arrival, and nor does a swap or
  a cancellation. No bus arrives after it leaves.
- A later delay ends a hold if it's from an earlier stop of the trip, or from the held stop with
  `held` false. One from farther along leaves it, though making up time can cut it short. A trip may
  have several holds.

Allowances and departures
- A route's allowance starts at 0. One is in force from its `at` on, that moment included, and
  replaces what was said about those times. A call gets the one in force at its expected time.
- An allowance covers blocks that are published later. While no stored trip has the route it's kept,
  but reading or setting it gets 404.
- A departure cuts the `latest` of its call, and of each earlier one of its trip, to its `at`, but
  never to before that call's expected time. It moves no expected time, and still counts if the
  allowance is changed afterward.
- Another departure for the same call replaces it. A later delay from that stop, or an earlier stop
  of its trip, cancels it. Any other delay leaves it, even one that makes its call later.

Cancellations
- Repeating a cancellation keeps its first moment, and putting the trip back forgets it.
- A report whose window begins after that moment fits only a call that the bus had reached by then.
  It had reached one if the call's `arrives` is at or before that moment, or a departure from there
  or farther along is dated before it. A delay or a departure that's entered afterward counts too.
- Such a call fits those reports only until its expected time, as when the bus is held or waiting.
- A canceled trip keeps its id and its times, `latest` included. It takes delays, departures and
  swaps, and none puts it back. It counts for carried-over lateness, for the test for a bus in two
  places, and for whether a route exists or calls at a stop.

Swaps and repairs
- A swap overrides one that was planned for later in its block.
- A swap that's entered late only lasts until the stop of a newer one, farther along, that's still
  in force or was corrected from beyond the late one's stop. It overrides a newer one that covers
  its own stop, which is how to correct a mistake.
- So a swap that has been corrected still stops a late one. Enter C to 103 at 09:10, correct that to
  09:00, and then enter B to 102 at 09:03: bus 103 keeps C. To give it to 102, enter 102 from C.
- Crowding stays with the trip, since the passengers change buses too.
- A fault is about each bus that was down to reach or leave its call, from the start of its window
  until it was posted. At a trip's first call, and so during a wait, only the bus that's down to
  leave counts. So a fault is uncertain on both buses if it was seen where they changed in the
  middle of a trip, or if its window began before a swap that covers its stop and it's posted after.
- A swap covers its stop even if the bus passed it long before. If a swap at 09:35 names the stop of
  09:00, a fault from 09:00 that's posted after 09:35 is uncertain on both buses.
- A block or a swap is refused if its bus would be on two blocks at a time that's still to come,
  going by expected times. A delay is never refused for that.
- A swap has at most 4 moves, and a trip at most 100 swaps.
- A repair clears what was seen up to its time, even if that's posted later. It goes by the time
  that the rider gave, so "about 09:00" is cleared by a repair at 09:01, even if the bus came at
  09:03.
- Swaps, repairs and reports are compared by the server's clock. If it's set back, then until it
  catches up, what's entered counts as older than what came before.

Blocks
- Dispatchers publish each vehicle's day with full dates and times. There is no weekly calendar.
- A block has up to 100 trips, each of 2 to 200 calls, in order of time. One with a time outside the
  years 0001 to 9998 in UTC gets 422 `out_of_range`, even if it's also out of order.
- An id has 1 to 64 bytes, with no slash, backslash or ASCII control character, and isn't "." or
  "..". A URL has to reach each id in a new block, and a swap's bus, so no part of one that
  semicolons set off is "." or "..", and it isn't U+FFFD alone. Stored blocks and trips can't share
  ids, so put the date in.
- A block can't be withdrawn while a crowding report, or a fault whose match isn't final, is on it.
  It lists exactly those reports to dispatchers, each once, with the last one posted first.
- A block is removed 72 hours after its scheduled end.

Data from an older release
- Its notes, ids, times and departures are kept, even if they would now be refused.
- A block that has no waits gains them at its next delay, and a report keeps its old match until a
  dispatcher changes a trip that fits it.
