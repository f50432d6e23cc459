// Keeps reports matched as the facts change. A rider often posts before a dispatcher has heard
// that the bus is late.
import ./matching
import ./report { Candidate, Report }
import ./state { is_explained, is_matched, State, TripKey, Trips }
import ./timetable { Trip }

// Saves a block's trips, and matches again each report that they could fit, or could before.
pub fn save_block(edit state: State, id: Str, block: [Trip], now: Moment) {
  claim if (old state).is_all_matched(now) { state.is_all_matched(now) }
  claim every key: TripKey {
    state.trips.row(key)
      == if key.0 == id and 0 <= key.1 < block.size {
        some(block[key.1])
      } else {
        (old state).trips.row(key)
      }
  }

  claim every report_id: Text {
    (before, after) = ((old state).reports.row(report_id), state.reports.row(report_id))
    after == before or is_rematched(before, after, state.trips, true, now)
  }

  affected = put_trips(edit state, id, block)
  match_again(edit state, affected.keys(), now)
}

// Returns the ids of the reports that the change may matter to.
fn put_trips(edit state: State, id: Str, block: [Trip]) -> Set<Text> {
  claim identical(state, State { ..old state, trips: state.trips })
  claim every key: TripKey {
    state.trips.row(key)
      == if key.0 == id and 0 <= key.1 < block.size {
        some(block[key.1])
      } else {
        (old state).trips.row(key)
      }
  }

  claim every report_id: Text {
    if state.reports.row(report_id) is some(post) and not result.has(report_id) {
      every seen: Candidate {
        is_explained(state.trips, post, seen) == is_explained((old state).trips, post, seen)
      }
    }
  }

  var affected = Set<Text>()
  for position, trip in block { put_trip(edit state, (id, position), trip, edit affected) }

  affected
}

fn put_trip(edit state: State, key: TripKey, trip: Trip, edit affected: Set<Text>) {
  claim identical(state, State { ..old state, trips: state.trips })
  claim every other: TripKey {
    state.trips.row(other) == if other == key { some(trip) } else { (old state).trips.row(other) }
  }

  claim every id: Text {
    if (old affected).has(id) { affected.has(id) }
  }

  claim every id: Text {
    if state.reports.row(id) is some(post) and not affected.has(id) {
      every seen: Candidate {
        is_explained(state.trips, post, seen) == is_explained((old state).trips, post, seen)
      }
    }
  }

  saved = state.trips.get(key)
  if saved == some(trip) { return }
  if saved is some(before) { add_reports_near(edit affected, state, before) }
  add_reports_near(edit affected, state, trip)
  state.trips.put(key, trip)
}

fn match_again(edit state: State, ids: [Text], now: Moment) {
  claim identical(state, State { ..old state, reports: state.reports })
  claim every id: Text {
    is_rematched((old state).reports.row(id), state.reports.row(id), state.trips, ids.has(id), now)
  }

  for done, id in ids {
    invariant every other: Text {
      is_rematched(
        (old state).reports.row(other),
        state.reports.row(other),
        state.trips,
        ids[..done].has(other),
        now,
      )
    }

    var post = state.reports.get(id) else panic("an index only has stored rows")
    if post.is_settled(now) { continue }
    candidates = state.candidates_for(post)
    if candidates != post.candidates {
      post.candidates = candidates
      state.reports.put(id, post)
    }
  }
}

// A report that's due gets new candidates unless its match is final. Nothing else about it changes.
pub spec fn is_rematched(
  before: Report?,
  after: Report?,
  trips: Trips,
  is_due: Bool,
  now: Moment,
) -> Bool {
  if before is some(was) and is_due and not was.is_settled(now) {
    after is some(post)
      and post == Report { ..was, candidates: post.candidates }
      and is_matched(trips, post)
  } else {
    after == before
  }
}

// Removes a block, unless a report depends on it. Returns whether it did.
pub fn withdraw_block(edit state: State, id: Str, now: Moment) -> Bool {
  claim if (old state).is_all_matched(now) { state.is_all_matched(now) }

  trips = state.trips.all().under(id).values()
  if trips.any(trip => has_reports(state, trip, now)) { return false }
  _ = state.trips.remove_range(:under(id))
  true
}

// Returns whether a report depends on this trip. A fault whose match is final needs only its bus.
fn has_reports(state: State, trip: Trip, now: Moment) -> Bool {
  claim every id: Text, seen: Candidate {
    if state.reports.row(id) is some(post)
        and not post.is_settled(now)
        and post.candidates.has(seen)
        and matching.explains(post, trip, seen) {
      result
    }
  }

  if state.reports.count_by(it => it.crowded_trip, trip.id) > 0 { return true }
  var near = Set<Text>()
  add_reports_near(edit near, state, trip)
  near.any(id => {
    post = state.reports.get(id) else panic("an index only has stored rows")
    not post.is_settled(now) and post.candidates.any(seen => seen.trip == trip.id)
  })
}

fn add_reports_near(edit ids: Set<Text>, state: State, trip: Trip) {
  claim every id: Text {
    if (old ids).has(id) { ids.has(id) }
  }

  claim every id: Text, index: Size {
    if state.reports.row(id) is some(post) and matching.fits(post.sighting, trip, index) {
      ids.has(id)
    }
  }

  for call in trip.calls { ids.extend(state.reports_near(trip.route, call)) }
}
