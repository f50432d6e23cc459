// Dispatchers see and set a bus route's allowance here. The proofs at the end say what an allowance
// does for a report.
import error
import json { Json }
import server/http { Request, Response, Staff }
import server/verbs { Verbs }
import ./allowance { Allowance, Minutes }
import ./matching { explains, fits }
import ./names { Name }
import ./reach
import ./recent
import ./rematching
import ./report { Candidate, Report }
import ./search
import ./state { database, is_explained, is_matched, State, TripKey }
import ./timetable { Trip }

pub fn add_routes(edit router: http.Router<Text>) {
  router.read("GET /routes/:route/allowance", show_allowance)
  router.write("PUT /routes/:route/allowance", set_allowance)
}

data AllowanceView is Json { route: Text, minutes: Int }

fn view(state: State, route: Str) -> AllowanceView {
  AllowanceView { route, minutes: state.allowance(route).present_minutes() }
}

fn check_known(state: State, route: Str) {
  if state.trips.all_by(it => it.on_road).under(route).count() == 0 {
    fail error.not_found("that route has no trips")
  }
}

fn show_allowance(_: Staff<Text>, request: Request, route: Name) -> AllowanceView {
  database.read(request, state => {
    check_known(state, route)
    view(state, route)
  })
}

data NewAllowance is Json { minutes: Minutes, at: Moment? = none }

fn set_allowance(
  caller: Staff<Text>,
  request: Request,
  route: Name,
  new: NewAllowance,
) -> Response {
  database.write(request, caller, (state, tx) => {
    check_known(state, route)
    since = recent.time_or_now(new.at, tx.now)
    save_allowance(edit state, route, new.minutes, since, tx.now)
    http.json_of(200, view(state, route))
  })
}

// Sets a route's allowance, and matches again each report that it may matter to.
fn save_allowance(edit state: State, route: Str, minutes: Minutes, since: Moment, now: Moment) {
  claim if (old state).is_all_matched(now) { state.is_all_matched(now) }
  claim every other: Text, time: Moment {
    state.allowance(other).minutes_at(time)
      == if other == route and time >= since {
        minutes
      } else {
        (old state).allowance(other).minutes_at(time)
      }
  }

  // No trip changes, and those alone decide which are in a board's `buses`.
  claim identical(state.trips, (old state).trips)

  // No report that was seen by then changes.
  claim every id: Text {
    if (old state).reports.row(id) is some(report) and report.sighting.seen_at <= since {
      state.reports.row(id) == some(report)
    }
  }

  var changed = state.allowance(route)
  changed.set(minutes, since)
  state.allowances.put(route, changed)
  prove every report: Report, seen: Candidate {
    if report.sighting.route != route or report.sighting.earliest() <= since {
      is_explained(state.trips, state.allowances, report, seen)
        == is_explained(state.trips, (old state).allowances, report, seen)
    }
  } by {
    if report.sighting.earliest() <= since {
      later_allowance_has_no_say(
        report,
        state.allowance(route),
        (old state).allowance(route),
        since,
      )
    }
  }

  rematching.match_again(edit state, search.reports_after(state, route, since), now)
}

// A window that has begun by `since` reaches a call that's expected from then on with any allowance
// or with none. So only the allowance before that time matters to it.
proof fn later_allowance_has_no_say(
  report: Report,
  one: Allowance,
  other: Allowance,
  since: Moment,
) {
  require report.sighting.earliest() <= since
  require every time: Moment {
    if time < since { one.minutes_at(time) == other.minutes_at(time) }
  }

  claim every trip: Trip, index: Int {
    fits(report.sighting, trip, one, index) == fits(report.sighting, trip, other, index)
  }
}

// An allowance loses a report no bus, whatever departures have been entered.
pub proof fn allowance_loses_no_bus(
  report: Report,
  trip: Trip,
  allowance: Allowance,
  seen: Candidate,
) {
  claim if explains(report, Trip { ..trip, departed: [] }, Allowance {}, seen) {
    explains(report, trip, allowance, seen)
  }
}

// A rider sees a bus at some time in their window. It's late by no more than its allowance, and no
// dispatcher has wrongly said that it had gone, or canceled its trip before then. Their report is
// then confirmed on no other bus.
pub proof fn late_bus_is_never_mistaken(
  state: State,
  report: Report,
  key: TripKey,
  trip: Trip,
  call: Size,
  time: Moment,
) {
  require is_matched(state.trips, state.allowances, report), state.trips.row(key) == some(trip)
  require call < trip.calls.size

  spec (said, at_stop) = (report.sighting, trip.calls[call])
  spec allowed = 1m * state.allowance(trip.route).minutes_at(at_stop.expected)

  require said.route == trip.route and said.stop == at_stop.stop
  require said.earliest() <= time <= said.latest() and time <= report.posted_at
  require at_stop.arrives() <= time <= at_stop.expected + allowed
  require every left in trip.departed { left.call < call or time <= left.by }
  require time <= (trip.canceled_at else time)

  spec bus = trip.bus_as_of(call, time)
  claim report.candidates.has(Candidate { trip: trip.id, call, bus })
  claim every shown: reach.Boarding, repaired: Moment? {
    if reach.standing(report, shown, repaired) == some(:confirmed) {
      if report.kind is :packed { shown.trip == trip.id } else { shown.bus == bus }
    }
  }
}
