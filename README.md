# Word From the Bus Ahead

An HTTP service that works out which bus a rider's post is about, and shows it to the people waiting
farther along that vehicle's day. Crowding fades after five stops and ends with the trip. A fault,
such as a broken ramp, follows the physical bus until a dispatcher clears it. A report that fits two
buses is shown as uncertain on both. NOTES.md has the finer rules, and the open questions.

## Running it

    stet build
    ADMIN_NAME=admin ADMIN_PASSWORD='a long password' tmp/main

It listens on 127.0.0.1:8080 and saves its data in data/. HOST, PORT and DATA change those. In
another shell, with GNU date, publish a bus's day, report its ramp, and look farther down the line:

    api=127.0.0.1:8080
    token() { sed 's/.*"token":"\([^"]*\)".*/\1/'; }
    call() { echo "{\"stop\": \"$1\", \"at\": \"$(date -u -d "$2 min" +%FT%TZ)\"}"; }
    admin=$(curl -s $api/login --json '{"name": "admin", "password": "a long password"}' | token)
    ann=$(curl -s $api/join --json '{"name": "ann", "password": "another long one"}' | token)

    curl $api/blocks --oauth2-bearer $admin --json '{"id": "mon-12", "bus": "101", "trips": [
      {"id": "mon-7a", "route": "7", "calls": ['"$(call mill 0), $(call square 10)"']},
      {"id": "mon-9a", "route": "9", "calls": ['"$(call square 15), $(call pier 25)"']}]}'
    curl $api/reports --oauth2-bearer $ann --json '{"kind": "ramp_broken", "route": "7", "stop": "mill"}'
    curl $api/stops/square/buses

The board shows bus 101 on route 9, with `"kind":"ramp_broken","status":"confirmed"`.

## The API

Bodies are JSON, times are RFC 3339, and a field marked ? may be left out. Send the token from /join
or /login as a bearer token. A write that repeats an `Idempotency-Key` header is only made once. A
refusal has an `error` code and a `message`.

| Who | Route | Takes | Does |
|-|-|-|-|
| Anyone | `GET /stops/:stop/buses` | `route?`, `limit?` (3, up to 20) | Lists the next buses, and each one's conditions |
| | `POST /join`, `POST /login` | `name`, `password` | Returns a token |
| Rider | `POST /reports` | `kind`, `route`, `stop`, `seen_at?` (now), `give_or_take_minutes?` (5, up to 30), `note?` | Returns its `candidates`, and a `status` of `identified`, `uncertain` or `unmatched` |
| | `GET /reports` | `from?` (the last page's `next`), `limit?` | Lists their own reports |
| | `GET`, `DELETE /reports/:id` | | Shows or withdraws one. A dispatcher may do so for anyone's |
| | `POST /logout`, `DELETE /me` | `password`, to delete ten minutes or more after logging in | Ends the session, or the account |
| Dispatcher | `POST /blocks` | `id`, `bus`, `trips: [{id, route, calls: [{stop, at}]}]` | Publishes a block, which is one vehicle's day |
| | `GET`, `DELETE /blocks/:id` | | Shows its expected times and buses, or withdraws it |
| | `POST /delays` | `trip`, `from_stop`, `visit?`, `minutes_late` | Makes a trip late from the first stop that it reaches late |
| | `POST /swaps` | `moves: [{trip, from_stop, visit?, bus}]`, `at?` | Gives the rest of a block to another bus. Two moves exchange a pair |
| | `GET /buses/:id` | | Shows a physical bus's faults |
| | `POST /buses/:id/repairs` | `kind`, `at?` | Clears that kind of fault |
| Admin | `PUT`, `DELETE /dispatchers/:name` | | Appoints or dismisses a dispatcher. The admin is one too |

A `kind` is `packed`, `ramp_broken`, `announcements_broken` or `air_conditioning_broken`. `visit`
counts from 1, and is for a trip that calls at a stop twice. `at` is for something that's entered
after it happened. A condition has its `kind`, a `status` of `confirmed` or `uncertain`, the number
of riders that it's `confirmed_by`, a `report_count`, and up to five of its `reports`.

## What's proved

- Among the trips that it's compared with, a report is matched with every call that fits its route,
  stop and time, and no other.
- A report that's confirmed on one bus is shown on no other. For crowding, read "trip" for "bus". A
  report that's uncertain or unmatched is confirmed nowhere, and uncertain reports never add up to a
  confirmed condition.
- Crowding applies to exactly the next five stops of a trip on which it may have been seen.
- A fault applies to exactly the buses that it may be about, on any trip, until each is repaired.
- A swap gives the rest of the block to the new bus. Unless it's dated before a report was posted,
  it doesn't change which buses that report's rider is taken to have seen at a call.

Those are about the functions that decide. Fetching the right trips, reports and repairs for them is
only tested.

## What's checked at run time, or only tested

Every saved change is checked for these: only a dispatcher changes a trip or records a repair, no
rider forges, rewrites or removes another's report, and cleanup never removes an open fault.

The rest is only tested: expected times after a delay, matching again when news comes in, which
buses count as seen around a swap, a bus not being in two places, the count of confirming riders,
who can read what, cleanup, and crashes, retries and races. One test compares the boards with a
plain model over generated days, and test/run.py runs the largest inputs through the built server.
