// Keeps reports matched as the facts change. A rider often posts before a dispatcher has heard
// that the bus is late.
import ./matching
import ./report
import ./state { State }
import ./timetable { Trip }

// Saves a block's trips, and matches again each report that they could fit, or could before.
pub fn save_block(edit state: State, id: Str, block: [Trip], now: Moment) {
  var affected = Set<Text>()
  for position, trip in block {
    saved = state.trips.get((id, position))
    if saved == some(trip) { continue }
    if saved is some(before) { add_reports_near(edit affected, state, before) }
    add_reports_near(edit affected, state, trip)
    state.trips.put((id, position), trip)
  }

  for report_id in affected {
    var post = state.reports.get(report_id) else panic("an index only has stored rows")
    if post.is_settled(now) { continue }
    candidates = matching.candidates(post, state.trips_near(post.sighting))
    if candidates != post.candidates {
      post.candidates = candidates
      state.reports.put(report_id, post)
    }
  }
}

// Returns whether a report depends on this trip. A fault whose match is final needs only its bus.
pub fn has_reports(state: State, trip: Trip, now: Moment) -> Bool {
  if state.reports.count_by(it => it.crowded_trip, trip.id) > 0 { return true }
  var near = Set<Text>()
  add_reports_near(edit near, state, trip)
  near.any(id => {
    post = state.reports.get(id) else panic("an index only has stored rows")
    not post.is_settled(now) and post.candidates.any(seen => seen.trip == trip.id)
  })
}

fn add_reports_near(edit ids: Set<Text>, state: State, trip: Trip) {
  claim every id: Text {
    if (old ids).has(id) { ids.has(id) }
  }

  claim every id: Text, index: Size {
    if state.reports.row(id) is some(post) and matching.fits(post.sighting, trip, index) {
      ids.has(id)
    }
  }

  for at, call in trip.calls {
    invariant every id: Text, index: Size {
      if index < at
          and state.reports.row(id) is some(post)
          and matching.fits(post.sighting, trip, index) {
        ids.has(id)
      }
    }

    ids.extend(state.reports_near(trip.route, call))
  }
}
