# Word From the Bus Ahead

This HTTP service tells people at a bus stop what riders have said about the buses that are coming.
A rider reports that a bus is packed, or that its ramp is broken, knowing only the route, the stop
and roughly when. The service works out which bus that was, from the timetable and from what
dispatchers have entered, and shows the report at the stops ahead.

Crowding fades after five stops, and ends with the trip. A fault, such as a broken ramp, follows the
physical bus until a dispatcher clears it. A report that could describe two buses is shown as
uncertain on both.

## Running it

    stet build
    ADMIN_NAME=admin ADMIN_PASSWORD='a long password' tmp/main

It prints `ready 8080`, listens on 127.0.0.1:8080 and saves its data in data/. HOST, PORT and DATA
change those. Behind a proxy, set STET_BEHIND_PROXY=https, or all riders will share one address's
limits.

Run this in another shell, with GNU date. It publishes two trips for bus 101, reports a broken ramp
on the first, and asks what's coming at the stop where the second begins.

    api=127.0.0.1:8080
    token() { sed 's/.*"token":"\([^"]*\)".*/\1/'; }
    call() { echo "{\"stop\": \"$1\", \"at\": \"$(date -u -d "$2 min" +%FT%TZ)\"}"; }
    admin=$(curl -s $api/login --json '{"name": "admin", "password": "a long password"}' | token)
    ann=$(curl -s $api/join --json '{"name": "ann", "password": "another long one"}' | token)

    curl -s $api/blocks -o /dev/null -w '%{http_code}\n' --oauth2-bearer $admin --json '{
      "id": "mon-12", "bus": "101", "trips": [
        {"id": "mon-7a", "route": "7", "calls": ['"$(call mill 0), $(call square 10)"']},
        {"id": "mon-9a", "route": "9", "calls": ['"$(call square 15), $(call pier 25)"']}]}'
    curl -s $api/reports -w '\n' --oauth2-bearer $ann \
      --json '{"kind": "ramp_broken", "route": "7", "stop": "mill"}'
    curl -s $api/stops/square/buses -w '\n'

It prints three lines, which are wrapped here. Your ids and times will differ.

    201

    {"id":"0664a127f57570abc8bb42699110386c","kind":"ramp_broken","route":"7","stop":"mill",
     "seen_at":"2027-01-09T11:13:03.174Z","give_or_take_minutes":5,"note":"",
     "status":"identified","candidates":[{"trip":"mon-7a","bus":"101"}]}

    {"stop":"square","buses":[{"trip":"mon-9a","route":"9","destination":"pier","bus":"101",
     "scheduled":"2027-01-09T11:28:03.000Z","expected":"2027-01-09T11:28:03.000Z",
     "latest":"2027-01-09T11:28:03.000Z","conditions":[{"kind":"ramp_broken","status":"confirmed",
     "confirmed_by":1,"report_count":1,"reports":[{"id":"0664a127f57570abc8bb42699110386c",
     "status":"confirmed","route":"7","stop":"mill","seen_at":"2027-01-09T11:13:03.174Z",
     "note":""}]}]}],"overdue":[]}

The rider named no bus, but the service identified 101, and its ramp has followed it onto route 9.

## How a report finds its bus

A *block* is one vehicle's day, and is made of *trips*. A *call* is a trip's visit to one stop. A
stop's *board* lists its next buses, each with its *conditions*, which are its reports grouped by
kind.

A report's *window* is the time that the rider gave, plus or minus their `give_or_take_minutes`. The
report *fits* a call on its route and at its stop if that window touches any moment from the call's
`arrives` to its `latest`, ends included. Each bus that fits is a candidate. The report is *open*
for 12 hours after the bus was seen, and a dispatcher's news can change its candidates during that
time. Its match is then *final*.

A call has three times besides the scheduled one.

- `expected` is when the bus leaves, given the *delays* that dispatchers have entered.
- `arrives` is the same, unless the bus is held or waiting. It's *held* if a dispatcher says that
  it's being kept at the stop. It *waits* if it starts a trip at the stop where its last one ended.
  A wait begins when that trip is expected to end, and at most 30 minutes before the scheduled
  start. Crowding fits a wait just as a fault does, since a bus can fill up before it leaves.
- `latest` is `expected` plus the route's *allowance*, which covers lateness that nobody has
  entered. A *departure*, which is a dispatcher's word that the bus has left, cuts it short.

An allowance makes more reports uncertain on a frequent route, since the bus ahead may fit too. So a
rider who posts as the bus comes should send a `give_or_take_minutes` of 1. A dispatcher can settle
a doubt by asking the driver and entering a departure.

A canceled trip fits fewer reports. NOTES.md has that rule, and the other finer ones.

## The API

Bodies are JSON, times are RFC 3339, and a field marked ? may be left out. Send the token from /join
or /login as a bearer token. A write that repeats an `Idempotency-Key` header is only made once. If
its reply was too large to keep, the repeat gets 409 `already_done`. A refusal has an `error` code
and a `message`. Percent-encode an id in a path, including any `;`.

| Who | Request | Takes | Does |
|-|-|-|-|
| Anyone | `GET /stops/:stop/buses` | `route?`, `limit?` (3, up to 20) | Lists the next `buses`, those that are `overdue`, and each one's conditions |
| | `POST /join`, `POST /login` | `name`, `password` | Returns a token |
| | `GET /healthz` | | Answers 200 and `ok` while the server is up |
| Rider | `POST /reports` | `kind`, `route`, `stop`, `seen_at?` (now), `give_or_take_minutes?` (5, up to 30), `note?` | Returns its `candidates`, and a `status` of `identified`, `uncertain` or `unmatched` |
| | `GET /reports` | `from?` (the last page's `next`), `limit?` | Lists their own reports |
| | `GET`, `DELETE /reports/:id` | | Shows or withdraws one. A dispatcher may do so for anyone's |
| | `POST /logout`, `DELETE /me` | `password`, to delete ten minutes or more after logging in | Ends the session, or the account |
| Dispatcher | `POST /blocks` | `id`, `bus`, `trips: [{id, route, calls: [{stop, at}]}]` | Publishes a block, which is one vehicle's day |
| | `GET`, `DELETE /blocks/:id` | | Shows its expected times and buses, or withdraws it |
| | `GET /blocks/:id/reports` | `from?`, `limit?` | Lists the reports that stop its withdrawal, as `GET /reports` does, naming no rider |
| | `POST /delays` | `trip`, `from_stop`, `visit?`, `minutes_late`, `held?` | Makes a trip late from the first stop that it reaches late, or if `held`, from the stop where it's kept. Leaving out `held` keeps any hold at that stop |
| | `POST /departures` | `trip`, `from_stop`, `visit?`, `at?` | Says that the bus had left that stop by then. A time before it's expected to leave gets 422 `before_expected`, so enter a delay first |
| | `PUT`, `DELETE /trips/:id/cancellation` | | Cancels one trip, or puts it back. Returns the block, in which each trip has `canceled` |
| | `PUT`, `GET /routes/:route/allowance` | `minutes` (0 to 30) and `at?`, to set it | Sets or shows how much later than expected the route's buses may be |
| | `POST /swaps` | `moves: [{trip, from_stop, visit?, bus}]`, `at?` | Gives the rest of a block to another bus. Two moves exchange a pair. Those on one block take effect in the order of their calls, and two from the same call get 422 `duplicate_move` |
| | `GET /buses/:id` | | Shows a physical bus's faults |
| | `POST /buses/:id/repairs` | `kind`, `at?` | Clears that kind of fault |
| Admin | `PUT`, `DELETE /dispatchers/:name` | | Appoints or dismisses a dispatcher. The admin is one too |

A `kind` is `packed`, `ramp_broken`, `announcements_broken` or `air_conditioning_broken`. `visit`
counts from 1, and is for a trip that calls at a stop twice. `at` is for something that's entered
after it happened. A condition has its `kind`, a `status` of `confirmed` or `uncertain`, the number
of riders that it's `confirmed_by`, a `report_count`, and up to five of its `reports`. Boards give
each call's `expected` and `latest`, and a block's view also has its `arrives`.

## Limits

- A report can miss its bus, and be confirmed on another, in three ways.
  - A spare inherits the lateness of the bus that it replaces, until a delay of 0 is entered.
  - A trip's own delay outweighs a newer one on the trip before.
  - A bus that's early, or is waiting other than as described above, is found only if the rider's
    window is wide enough.
- A cancellation can't be dated back, so cancel a trip well before it's due to start, if you can.
- A repair can't be taken back.
- An admin can't be dismissed, and a password can't be changed.
- Many addresses can flood a route, and so can one address over days. Sign-up is open, and a
  dispatcher can't ban a rider or remove reports in bulk. An estimated 17,000 open reports on one
  trip of a very busy route, or 50,000 on an ordinary one, get its delays refused. A flood can also
  stop cancellations, swaps and departures, and boards slow down too.
  A long allowance can halve those numbers. One that's dated back matches all of the route's later
  reports again, and is refused at an estimated 6,000 on a very busy route, or 60,000 on an ordinary
  one. It can still be set from now on.
- Someone who knows a rider's name may link it to a note that vanishes. A rider's notes are erased
  when they leave, and /join accepts their name again from then on.
- This release opens an older one's data, but going back afterward takes a backup.

## What's proved, and what's only tested

`stet prove` checks the proofs, and `stet test --scripts` runs the tests. These are the main things
that are proved.

- An open report is matched with every stored call that fits it, and no other, whatever is entered
  afterward. A final match never changes.
- An open report that fits two buses on different trips is uncertain, and is about both. An
  uncertain report is confirmed nowhere, and many of them never add up to a confirmed condition.
- Crowding is shown at exactly the next five stops of a trip on which it may have been seen. A fault
  is shown on exactly the buses that it may be about, on any trip, until each is repaired.
- A swap doesn't change a stored report's buses, unless it's dated before that report was posted.
- Only a dispatcher changes an allowance or a trip that hasn't expired, or records a repair. No
  rider forges or rewrites another's report, or removes one before it's due for cleanup.

These are the main things that are only tested.

- Each request is read correctly and is accepted when it should be, and its reply sends what was
  worked out.
- A board lists the right buses, and each condition has the right `report_count` and quotes.
- Each caller can read only what they should, and no reply tells whose a report is. Timing isn't
  compared, and Limits has the one exception.
- An accepted report survives a crash, a retry doesn't post it twice, and races do no harm.
- A bus isn't put in two places, an admin is always left, quotas and other limits apply, and notes
  and old data are erased on time.

Four tests compare every board, report and block with a plain model over generated days.
test/run.py runs the largest inputs through the built server, and floods a busy route.

### What else is proved

`stet prove --list-claims` gives each of these exactly, along with some smaller ones.

- A report never loses a bus by giving a rougher time or being posted later, or because a delay is
  marked as held or its route has an allowance.
- If a rider saw their bus between its `arrives` and the end of its allowance, their open report
  isn't confirmed on another. That needs what everyone said to be true, and the trip not to have
  been canceled before they saw it.
- After a delay, a block's times are those that this page and NOTES.md describe, and so is each
  call's `latest`.
- Setting an allowance changes no trip, and no stored report that was seen at or before its `at`.
- No board shows a canceled trip, and canceling one changes no other. A report whose window had
  begun is matched as if the trip weren't canceled, and so is each open report once it's put back.
- A swap gives the new bus the rest of the block, as far as any newer swap from farther along.
  However its moves are listed, they're sorted into the same order. That they're then made in that
  order is only tested, and so is part of what happens where a late swap meets a newer one.
- A block's withdrawal is refused just if its list has a report, and removing those frees it. That
  crowding is still listed once its match is final is only tested, as are the list's pages.
- A fault isn't cleaned up while a bus still shows it, and a repair is never undone.
- Given the reports that apply to a bus, its conditions are the same whoever posted them, except
  that `confirmed_by` counts each rider once. Asking for another rider's report gets the same
  refusal as asking for one that doesn't exist.

### Where the proofs stop

- They only know where a bus is from the timetable and what dispatchers have entered, so they don't
  cover the first item under Limits.
- Matches, and who may change what, are proved for every request and job, including any that's added
  later. The rest is proved of the functions that today's requests call.
- They trust Stet's store and sign-in. The checks in src/access.stet for "a dispatcher" and "the
  report's own rider" are only tested.
- They rely on three checks that are made at run time: that what cleanup removes is due, that no
  open report can fit a block that it removes, and that an erased note is the leaving rider's.
- Matches are proved to stay right if they start right, as on a new server, and the clock isn't set
  back. Nothing checks that of an older release's data, and converting its calls is only tested.
