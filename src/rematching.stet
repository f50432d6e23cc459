// Keeps reports matched as the facts change. A rider often posts before a dispatcher has heard
// that the bus is late.
import ./report { Candidate, Report }
import ./search
import ./state { Allowances, is_explained, is_matched, State, TripKey, Trips }
import ./times
import ./timetable { Trip }

// Saves a block's trips, and matches again each report that they could fit, or could before.
pub fn save_block(edit state: State, id: Str, block: [Trip], now: Moment) {
  // Only a block that an older version saved may lack its waits between trips.
  proved require times.has_right_arrivals(block) or not times.has_right_arrivals(state.block(id))

  claim if (old state).is_all_matched(now) { state.is_all_matched(now) }
  claim every key: TripKey {
    state.trips.row(key)
      == if key.0 == id and 0 <= key.1 < block.size {
        some(block[key.1])
      } else {
        (old state).trips.row(key)
      }
  }

  claim every report_id: Text {
    (before, after) = ((old state).reports.row(report_id), state.reports.row(report_id))
    after == before or is_rematched(before, after, state.trips, state.allowances, true, now)
  }

  affected = put_trips(edit state, id, block)
  match_again(edit state, affected.keys(), now)
}

// Does the same for one stored trip.
pub fn save_trip(edit state: State, key: TripKey, trip: Trip, now: Moment) {
  // A call's times depend on the rest of its block, so only `save_block` may change them.
  proved require state.trips.row(key) is some(saved) and saved.calls == trip.calls

  var affected = Set<Text>()
  put_trip(edit state, key, trip, edit affected)
  match_again(edit state, affected.keys(), now)
}

// Returns the ids of the reports that the change may matter to.
fn put_trips(edit state: State, id: Str, block: [Trip]) -> Set<Text> {
  claim identical(state, State { ..old state, trips: state.trips })
  claim every key: TripKey {
    state.trips.row(key)
      == if key.0 == id and 0 <= key.1 < block.size {
        some(block[key.1])
      } else {
        (old state).trips.row(key)
      }
  }

  claim every report_id: Text {
    if state.reports.row(report_id) is some(report) and not result.has(report_id) {
      every seen: Candidate {
        is_explained(state.trips, state.allowances, report, seen)
          == is_explained((old state).trips, (old state).allowances, report, seen)
      }
    }
  }

  var affected = Set<Text>()
  for position, trip in block { put_trip(edit state, (id, position), trip, edit affected) }

  affected
}

fn put_trip(edit state: State, key: TripKey, trip: Trip, edit affected: Set<Text>) {
  claim identical(state, State { ..old state, trips: state.trips })
  claim every other: TripKey {
    state.trips.row(other) == if other == key { some(trip) } else { (old state).trips.row(other) }
  }

  claim every id: Text {
    if (old affected).has(id) { affected.has(id) }
  }

  claim if (old state).trips.row(key) == some(trip) { identical(affected, old affected) }

  claim every id: Text {
    if state.reports.row(id) is some(report) and not affected.has(id) {
      every seen: Candidate {
        is_explained(state.trips, state.allowances, report, seen)
          == is_explained((old state).trips, (old state).allowances, report, seen)
      }
    }
  }

  saved = state.trips.get(key)
  if saved == some(trip) { return }
  if saved is some(before) { search.add_reports_near(edit affected, state, before) }
  search.add_reports_near(edit affected, state, trip)
  state.trips.put(key, trip)
}

// Works out the candidates of each of these reports again, unless its match is final.
pub fn match_again(edit state: State, ids: [Text], now: Moment) {
  claim identical(state, State { ..old state, reports: state.reports })
  claim every id: Text {
    is_rematched(
      (old state).reports.row(id),
      state.reports.row(id),
      state.trips,
      state.allowances,
      ids.has(id),
      now,
    )
  }

  for done, id in ids {
    invariant every other: Text {
      is_rematched(
        (old state).reports.row(other),
        state.reports.row(other),
        state.trips,
        state.allowances,
        ids[..done].has(other),
        now,
      )
    }

    var report = state.reports.get(id) else panic("an index only has stored rows")
    if report.is_final(now) { continue }
    candidates = search.candidates_for(state, report)
    if candidates != report.candidates {
      report.candidates = candidates
      state.reports.put(id, report)
    }
  }
}

// A report that's due gets new candidates unless its match is final. Nothing else about it changes.
pub spec fn is_rematched(
  before: Report?,
  after: Report?,
  trips: Trips,
  allowances: Allowances,
  is_due: Bool,
  now: Moment,
) -> Bool {
  if before is some(was) and is_due and not was.is_final(now) {
    after is some(report)
      and report == Report { ..was, candidates: report.candidates }
      and is_matched(trips, allowances, report)
  } else {
    after == before
  }
}
