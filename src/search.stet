// Uses the indexes to find the trips that fit a report, and the reports that fit a trip.
import ./allowance { Allowance }
import ./matching
import ./names { Name }
import ./report { Candidate, Report, Sighting, slot_of, slots_between }
import ./state { is_explained, State, TripKey }
import ./timetable { Call, Trip }

// Returns whether any stored trip of this route calls at this stop.
pub fn serves(state: State, route: Str, stop: Str) -> Bool {
  state.trips.all_by(it => it.route_boarding).under((stop, route)).count() > 0
    or state.trips.all_by(it => it.no_boarding).under((stop, route)).count() > 0
}

// Returns a report's candidates among all the stored trips.
pub fn candidates_for(state: State, report: Report) -> List<Candidate> {
  claim every seen: Candidate {
    result.has(seen) == is_explained(state.trips, state.allowances, report, seen)
  }

  allowance = state.allowance(report.sighting.route)
  matching.candidates(report, trips_near(state, report.sighting, allowance), allowance)
}

// Returns the trips of the sighting's route that may be at its stop within its window.
fn trips_near(state: State, sighting: Sighting, allowance: Allowance) -> List<Trip> {
  claim every key: TripKey, index: Size {
    if state.trips.row(key) is some(trip) and matching.fits(sighting, trip, allowance, index) {
      result.has(trip)
    }
  }

  claim every trip in result {
    any key: TripKey { state.trips.row(key) == some(trip) }
  }

  // The index has expected times, and a bus that was expected before the window may be late.
  from = sighting.earliest() - allowance.bound()
  var keys = List<TripKey>()
  slots = slots_between(from, sighting.latest())
  for index, slot in slots {
    invariant every key: TripKey, at: Size {
      if state.trips.row(key) is some(trip)
          and matching.fits(sighting, trip, allowance, at)
          and slots[..index].has(slot_of(first_moment_at(trip.calls[at], from))) {
        keys.has(key)
      }
    }

    keys += trips_on_road(state, sighting.route, slot)
  }

  keys.sort()
  keys.dedup()
  prove every key: TripKey, at: Size {
    if state.trips.row(key) is some(trip) and matching.fits(sighting, trip, allowance, at) {
      keys.has(key)
    }
  }

  keys.filter_map(key => trip_if_near(state, key, sighting, allowance))
}

// For a bus that's expected to leave at or after `from`, the first moment since then at the stop.
spec fn first_moment_at(call: Call, from: Moment) -> Moment { max(from, call.arrives()) }

fn trips_on_road(state: State, route: Name, slot: Int) -> List<TripKey> {
  claim every key: TripKey, at: Size, time: Moment {
    if state.trips.row(key) is some(trip)
        and trip.route == route
        and at < trip.calls.size
        and trip.calls[at].arrives() <= time <= trip.calls[at].expected
        and slot_of(time) == slot {
      result.has(key)
    }
  }

  state.trips.all_with_key(it => it.on_road, (route, slot)).keys()
}

// Most of a route's trips are elsewhere on it, so this looks before it copies one.
fn trip_if_near(state: State, key: TripKey, sighting: Sighting, allowance: Allowance) -> Trip? {
  claim result is none or result == state.trips.row(key)
  claim every at: Size {
    if state.trips.row(key) is some(trip) and matching.fits(sighting, trip, allowance, at) {
      result is not none
    }
  }

  is_near = state.trips.read(key, trip => matching.is_near(sighting, trip, allowance))
    else panic("an index only has stored rows")
  if is_near { state.trips.get(key) } else { none }
}

// Adds the id of each report that fits one of the trip's calls.
pub fn add_reports_near(edit ids: Set<Text>, state: State, trip: Trip) {
  claim every id: Text {
    if (old ids).has(id) { ids.has(id) }
  }

  claim every id: Text, index: Size {
    if state.reports.row(id) is some(report)
        and matching.fits(report.sighting, trip, state.allowance(trip.route), index) {
      ids.has(id)
    }
  }

  claim every id: Text {
    if ids.has(id) and not (old ids).has(id) {
      state.reports.row(id) is some(report) and any index: Size {
        matching.fits(report.sighting, trip, state.allowance(trip.route), index)
      }
    }
  }

  allowance = state.allowance(trip.route)
  for index, call in trip.calls {
    invariant every id: Text, done: Size {
      if done < index
          and state.reports.row(id) is some(report)
          and matching.fits(report.sighting, trip, allowance, done) {
        ids.has(id)
      }
    }

    ids.extend(reports_near(state, trip.route, call, trip.last_window_start(index, allowance)))
  }
}

// Returns the ids of the reports that could be about this call, and whose windows begin by `until`.
fn reports_near(state: State, route: Name, call: Call, until: Moment) -> List<Text> {
  claim every id: Text {
    result.has(id)
      == (state.reports.row(id) is some(report)
        and report.sighting.route == route
        and report.sighting.could_be_at(call, until))
  }

  var ids = List<Text>()
  slots = slots_between(call.arrives(), max(call.arrives(), until))
  for index, slot in slots {
    invariant every id: Text {
      if state.reports.row(id) is some(report)
          and report.sighting.route == route
          and report.sighting.could_be_at(call, until)
          and slots[..index].has(slot_of(report.sighting.meets(call))) {
        ids.has(id)
      }
    }

    ids += state.reports.all_with_key(it => it.sighting, (route, call.stop, slot)).keys()
  }

  ids.sort()
  ids.dedup()
  prove every id: Text {
    if state.reports.row(id) is some(report)
        and report.sighting.route == route
        and report.sighting.could_be_at(call, until) {
      ids.has(id)
    }
  }

  ids.retain(
    id => state.reports.read(
      id,
      report => report.sighting.route == route and report.sighting.could_be_at(call, until),
    ) == some(true)
  )
  ids
}

// Returns the ids of a route's reports whose whole window is after this time.
pub fn reports_after(state: State, route: Str, time: Moment) -> List<Text> {
  claim every id: Text {
    result.has(id)
      == (state.reports.row(id) is some(report)
        and report.sighting.route == route
        and report.sighting.earliest() > time)
  }

  state.reports.all_with_key(it => it.route, route).keys().filter(id => {
    state.reports.read(
      id,
      report => report.sighting.route == route and report.sighting.earliest() > time,
    ) == some(true)
  })
}
