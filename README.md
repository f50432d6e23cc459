# Word From the Bus Ahead

An HTTP service that works out which bus a rider's post is about, and shows it to the people waiting
farther along that vehicle's day. Crowding fades after five stops and ends with the trip. A fault,
such as a broken ramp, follows the physical bus until a dispatcher clears it. A report that fits two
buses is shown as uncertain on both. NOTES.md has the finer rules, and the open questions.

## Running it

    stet build
    ADMIN_NAME=admin ADMIN_PASSWORD='a long password' tmp/main

It listens on 127.0.0.1:8080 and saves its data in data/. HOST, PORT and DATA change those.
Behind a proxy, set STET_BEHIND_PROXY=https, or all riders will share one address's limits. In
another shell, with GNU date, publish a bus's day, report its ramp, and look farther down the line:

    api=127.0.0.1:8080
    token() { sed 's/.*"token":"\([^"]*\)".*/\1/'; }
    call() { echo "{\"stop\": \"$1\", \"at\": \"$(date -u -d "$2 min" +%FT%TZ)\"}"; }
    admin=$(curl -s $api/login --json '{"name": "admin", "password": "a long password"}' | token)
    ann=$(curl -s $api/join --json '{"name": "ann", "password": "another long one"}' | token)

    curl $api/blocks --oauth2-bearer $admin --json '{"id": "mon-12", "bus": "101", "trips": [
      {"id": "mon-7a", "route": "7", "calls": ['"$(call mill 0), $(call square 10)"']},
      {"id": "mon-9a", "route": "9", "calls": ['"$(call square 15), $(call pier 25)"']}]}'
    curl $api/reports --oauth2-bearer $ann --json '{"kind": "ramp_broken", "route": "7", "stop": "mill"}'
    curl $api/stops/square/buses

The board shows bus 101 on route 9, with `"kind":"ramp_broken","status":"confirmed"`.

## The API

Bodies are JSON, times are RFC 3339, and a field marked ? may be left out. Send the token from /join
or /login as a bearer token. A write that repeats an `Idempotency-Key` header is only made once. If
its reply was too large to keep, the repeat gets 409 `already_done`. A refusal has an `error` code and a `message`.
Percent-encode an id in a path, including any `;`.

| Who | Route | Takes | Does |
|-|-|-|-|
| Anyone | `GET /stops/:stop/buses` | `route?`, `limit?` (3, up to 20) | Lists the next `buses`, those that are `overdue`, and each one's conditions |
| | `POST /join`, `POST /login` | `name`, `password` | Returns a token |
| Rider | `POST /reports` | `kind`, `route`, `stop`, `seen_at?` (now), `give_or_take_minutes?` (5, up to 30), `note?` | Returns its `candidates`, and a `status` of `identified`, `uncertain` or `unmatched` |
| | `GET /reports` | `from?` (the last page's `next`), `limit?` | Lists their own reports |
| | `GET`, `DELETE /reports/:id` | | Shows or withdraws one. A dispatcher may do so for anyone's |
| | `POST /logout`, `DELETE /me` | `password`, to delete ten minutes or more after logging in | Ends the session, or the account |
| Dispatcher | `POST /blocks` | `id`, `bus`, `trips: [{id, route, calls: [{stop, at}]}]` | Publishes a block, which is one vehicle's day |
| | `GET`, `DELETE /blocks/:id` | | Shows its expected times and buses, or withdraws it |
| | `GET /blocks/:id/reports` | `from?`, `limit?` | Lists the reports that stop its withdrawal, as `GET /reports` does, naming no rider |
| | `POST /delays` | `trip`, `from_stop`, `visit?`, `minutes_late`, `held?` | Makes a trip late from the first stop that it reaches late, or if `held`, from the stop where it waits. Leaving out `held` keeps any hold at that stop |
| | `POST /departures` | `trip`, `from_stop`, `visit?`, `at?` | Says that the bus had left that stop by then. A time before it's expected to leave gets 422 `before_expected`, so enter a delay first |
| | `PUT`, `DELETE /trips/:id/cancellation` | | Cancels one trip, or puts it back. Returns the block, in which each trip has `canceled` |
| | `PUT`, `GET /routes/:route/allowance` | `minutes` (0 to 30) and `at?`, to set it | Sets or shows how much later than expected the route's buses may be |
| | `POST /swaps` | `moves: [{trip, from_stop, visit?, bus}]`, `at?` | Gives the rest of a block to another bus. Two moves exchange a pair. Those on one block take effect in the order of their calls, and two from the same call get 422 `duplicate_move` |
| | `GET /buses/:id` | | Shows a physical bus's faults |
| | `POST /buses/:id/repairs` | `kind`, `at?` | Clears that kind of fault |
| Admin | `PUT`, `DELETE /dispatchers/:name` | | Appoints or dismisses a dispatcher. The admin is one too |

A `kind` is `packed`, `ramp_broken`, `announcements_broken` or `air_conditioning_broken`. `visit`
counts from 1, and is for a trip that calls at a stop twice. `at` is for something that's entered
after it happened. A condition has its `kind`, a `status` of `confirmed` or `uncertain`, the number
of riders that it's `confirmed_by`, a `report_count`, and up to five of its `reports`.
A call's `expected` time is when the bus leaves. In a block's view it also has `arrives`, which is
the same unless the bus is held there, or is waiting to start a trip where its last one ended. Such
a wait begins when that trip is expected to end, and at most 30 minutes before the scheduled start.
A report fits the whole of a hold or a wait.

## Buses that are a little late

A route's allowance covers lateness that nobody has reported. Each call has a `latest`, on boards
and in a block's view, which is its expected time plus the allowance. A report fits the call until
then, and a board keeps the bus in `overdue` for a minute more. A later bus still needs a delay.

An allowance makes more reports uncertain on a frequent route, since the bus ahead may fit too. A
rider who posts as the bus comes should send one minute of slack, as `"give_or_take_minutes": 1`.
A dispatcher can settle a doubt by asking the driver and entering a departure, which cuts `latest`.

## Canceled trips

A canceled trip leaves the boards. A report whose window had begun by then is matched as if the trip
weren't canceled, so a ramp that was reported on it follows the bus to its next trip. A later report
only fits a call where the bus was being held or was waiting. So cancel a trip well before it's due
to start, if you can: a cancellation can't be dated back.

## Limits

- A spare inherits the lateness of the bus that it replaces, until a delay of 0 is entered.
- A trip's own delay outweighs a newer one on the trip before.
- A bus that's early, or is waiting other than as described above, is found only by the rider's
  slack. With any of these three, a report can miss its bus and be confirmed on another.
- A repair can't be taken back.
- An admin can't be dismissed, or a password changed.
- Many addresses can flood a route, and so can one address over days. Sign-up is open, and a
  dispatcher can't ban a rider or remove reports in bulk. An estimated 17,000 open reports on one
  trip of a very busy route, or 50,000 on an ordinary one, get its delays refused. A flood can also
  stop cancellations, swaps and departures, and boards slow down too.
  A long allowance can halve those numbers. One that's dated back matches all of the route's later
  reports again, and is refused at an estimated 6,000 on a very busy route, or 60,000 on an ordinary
  one. It can still be set from now on.
- Someone who knows a rider's name may link it to a note that vanishes. A rider's notes are erased
  when they leave, and /join accepts their name again from then on.

## What's proved

A report is *open* for 12 hours after the sighting, and then its match is final. Its *window* is the
time that the rider gave, plus or minus their slack.

The proofs only know where a bus is from the timetable and what dispatchers have entered. They take
it to be at a stop from that call's `arrives` until its `latest`, or less if the trip is canceled.
So they don't cover the first three cases under Limits.

For every route and job, including any that's added later:

- An open report is matched with every stored call that fits its route, stop and window, and no
  other. Its buses are those that were down to reach or leave those calls, at any time from the
  start of its window until it was posted.
- A final match never changes.
- Giving a rougher time, posting later, or the route's having an allowance never loses a report a
  bus.
- An open report isn't confirmed on another bus if the rider saw their own between its `arrives` and
  the end of its allowance. That needs what the rider and the dispatchers said to be true, and the
  trip not to have been canceled before the rider saw it.
- Only a dispatcher changes an allowance or a trip that hasn't expired, or records a repair. A
  repair is never undone, or dated in the future.
- No rider forges or rewrites another's report. Only its rider or a dispatcher removes one, until
  it's due for cleanup. A fault isn't cleaned up while a bus still shows it.

The rest is proved of the functions that the routes call.

Boards
- A bus on a board shows each kind of condition for which a stored report applies to it, and no
  other. The condition is confirmed just if one of those reports is.
- Crowding applies to exactly the next five stops of a trip on which it may have been seen.
- A fault applies to exactly the buses that it may be about, on any trip, until each is repaired.
- An open report whose window fits two buses on different trips is uncertain, and is about both,
  even if one of them is held, or is waiting between trips. That leaves out a wait that hadn't begun
  when its trip was canceled, unless the report's window had.
- A report that's uncertain or unmatched is confirmed nowhere, and uncertain reports never add up to
  a confirmed condition.
- A fault that's confirmed on one bus is shown on no other. Crowding that's confirmed on one trip is
  shown on no other.

Swaps
- A swap gives the new bus the rest of the block. For one that's entered late, that's proved only up
  to where a newer swap from farther along applies. The newer swap keeps the calls that it had,
  unless an older version saved it.
- However a swap's moves are listed, they're put in the same order, which is that of their calls.
  That fails just if two are from the same call. That the route makes them in that order is only
  tested.
- A swap doesn't change a stored report's buses, unless it's dated before that report was posted.

Delays, departures and allowances
- After a delay, a block's expected times are those that NOTES.md describes, and its stops, schedule
  and buses are as they were. If the schedule is in order, the trip is exactly as late as the
  dispatcher said from that stop on, no trip's times run backward, and no call is over an hour early
  or 12 hours late.
- A delay ends its trip's departures from its stop on, and its holds beyond that stop, and no
  others. A hold at its own stop ends just if `held` is false. Each bus that's still held, or is
  waiting between trips, arrives when NOTES.md says.
- A new block has its waits between trips, as does any block after a delay. No departure, swap or
  cancellation moves one.
- Marking a delay as held changes at most that call's arrival, and never loses a report a bus.
- A call's `latest` is its expected time plus the allowance at that time. A departure from there or
  farther along the trip cuts it, but never to before the expected time.
- A departure replaces the one for its own call, and changes nothing else on its trip. None is
  entered with a time before that call's expected time, so the call's `latest` is then no later.
- Setting an allowance changes it for just that route, from its `at` on. It changes no trip, and no
  stored report that was seen at or before its `at`.

Cancellations
- Neither of a board's lists has a canceled trip.
- Canceling a trip, or putting it back, changes no other trip, and nothing else about its own.
  Repeating either changes no trip or report. No delay, departure or swap puts a trip back.
- A report whose window had begun when a trip was canceled is matched as if it hadn't been, and
  canceling it leaves each such stored report with the same buses.
- A trip fits no other report if it was canceled before its bus was due to arrive at any stop, and
  no departure is dated before that. This goes by its present times, which a later delay can move.
- Once a trip is put back, each open report has the buses that it would have with the same
  timetable and allowances, and that trip never canceled.

Withdrawing a block
- It's refused just if a report is found for the block's list. Once those reports are removed it can
  be withdrawn, then or later, if nothing else has changed.

Privacy
- Given the reports that apply to a bus, its conditions are the same whoever posted them, except
  that `confirmed_by` counts each rider once.
- A rider who asks to see another's report gets the same refusal as for one that doesn't exist.

Where the proofs stop:

- They trust Stet's store and its indexes, and sign-in to say who's calling and in what role.
- The rules about who may change what use the same checks as the routes do for "a dispatcher" and
  "the report's own rider". Those checks, in src/access.stet, are only tested.
- The proof about matches shows that they stay right if they start right, as they do on a new
  server, and if the clock isn't set back. Nothing checks that of data from an older version, whose
  reports keep their old match until a dispatcher changes a trip that fits them, and whose blocks
  have no waits until their next delay.
- They don't say that a request is accepted, that the right trip, stop and time are read from it, or
  that the reply sends what was worked out. Tests cover those.

## What's checked at run time, or only tested

The rules for every route and job are also checked at every saved change, except for those about
which buses an open report is matched with. Their proofs rely on three checks that are made at run
time: that what cleanup removes is due, that a block it removes is too old for any open report to
fit, and that a note that's erased belongs to the rider who's leaving.

These are only tested:

- which of the other trips a board lists in `buses` and `overdue`, that a canceled one takes up no
  place there, and that an allowance leaves `buses` alone
- that a canceled trip still counts for whether a route exists or calls at a stop
- each condition's `report_count` and choice of quotes
- where a late swap meets a newer one from farther along, which bus was down for the farther calls
  after the late one's date, and which has any of them that the newer swap no longer had
- the order and the pages of a block's list of reports
- a dispatcher's view of a block, a bus or an allowance, and the time that's saved for a repair
- that a bus isn't put in two places, and that crowding holds its block after its match is final
- who can read what, and that no other reply tells whose a report is. Those tests run a scene twice,
  with different riders, and compare all that the others are sent. Timing isn't compared, and
  Limits, above, has the one exception.
- that an admin is always left
- that a URL reaches each new id, and that a new block's times stay within RFC 3339
- which characters a new note may have
- quotas and other limits, erasing notes, when cleanup happens, and crashes, retries and races

One test compares every board and report with a plain model over generated days, with late and
withdrawn blocks, withdrawn reports, holds, waits, allowances, departures, trips that are canceled
and put back, swaps of two moves, and matches that become final. It compares each block's arrivals,
`latest` times, canceled trips and list of reports too. test/run.py runs the largest inputs through
the built server, and floods a busy route from one address.
