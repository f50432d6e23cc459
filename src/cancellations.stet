// A dispatcher can cancel one trip of a block, and put it back.
import error
import server/http { Request, Response, Staff }
import server/verbs { Verbs }
import ./allowance { Allowance }
import ./blocks
import ./matching { explains }
import ./names { Name }
import ./rematching
import ./report { Candidate, Report }
import ./state { database, State, TripKey }
import ./timetable { Trip }

pub fn add_routes(edit router: http.Router<Text>) {
  router.write("PUT /trips/:id/cancellation", cancel_trip)
  router.write("DELETE /trips/:id/cancellation", put_trip_back)
}

fn cancel_trip(caller: Staff<Text>, request: Request, id: Name) -> Response {
  set_canceled(caller, request, id, is_canceled: true)
}

fn put_trip_back(caller: Staff<Text>, request: Request, id: Name) -> Response {
  set_canceled(caller, request, id, is_canceled: false)
}

fn set_canceled(
  caller: Staff<Text>,
  request: Request,
  trip_id: Str,
  is_canceled: Bool,
) -> Response {
  database.write(request, caller, (state, tx) => {
    (key, _) = error.found(state.trips.find(it => it.id, trip_id))
    save_cancellation(edit state, key, is_canceled, tx.now)
    http.json_of(200, blocks.view(state, key.0))
  })
}

// Cancels a stored trip or puts it back, and matches again each report that it may matter to.
fn save_cancellation(edit state: State, key: TripKey, is_canceled: Bool, now: Moment) {
  claim if (old state).is_all_matched(now) { state.is_all_matched(now) }

  // No other trip changes, and this one keeps its times and its buses.
  claim every other: TripKey {
    if other != key { state.trips.row(other) == (old state).trips.row(other) }
  }

  // It's canceled from the first time that it was asked for, and putting it back leaves no trace.
  claim (old state).trips.row(key) is some(was)
    and state.trips.row(key) == some(Trip {
      ..was,
      canceled_at: if not is_canceled {
        none
      } else if was.is_canceled() {
        was.canceled_at
      } else {
        some(now)
      },
    })

  // Canceling leaves each stored report whose window had begun with the buses that it had.
  claim if is_canceled and (old state).is_all_matched(now) {
    every id: Text, seen: Candidate {
      if (old state).reports.row(id) is some(was) and was.sighting.earliest() <= now {
        state.reports.row(id) is some(report)
          and report.candidates.has(seen) == was.candidates.has(seen)
      }
    }
  }

  // A repeat changes nothing.
  claim if (old state).trips.row(key) is some(was) and was.is_canceled() == is_canceled {
    every id: Text { state.reports.row(id) == (old state).reports.row(id) }
  }

  var trip = state.trips.get(key) else panic("the trip is stored")
  trip.canceled_at = if is_canceled { trip.canceled_at else now } else { none }
  rematching.save_trip(edit state, key, trip, now)
}

// Once a trip is put back, each open report has the buses that it has in another history, whose
// timetable differs only in that the trip was never canceled.
pub fn putting_back_undoes_a_cancellation(
  edit state: State,
  never_canceled: State,
  key: TripKey,
  now: Moment,
) -> ProofOnly<Bool> {
  claim result

  spec is_twin = state.is_all_matched(now)
    and never_canceled.is_all_matched(now)
    and identical(state.allowances, never_canceled.allowances)
    and every other: TripKey {
      never_canceled.trips.row(other)
        == if other == key and state.trips.row(key) is some(trip) {
          some(Trip { ..trip, canceled_at: none })
        } else {
          state.trips.row(other)
        }
    }

  save_cancellation(edit state, key, is_canceled: false, now)
  spec is_same = every id: Text, seen: Candidate {
    if state.reports.row(id) is some(report)
        and never_canceled.reports.row(id) is some(twin)
        and twin == Report { ..report, candidates: twin.candidates }
        and not report.is_final(now) {
      report.candidates.has(seen) == twin.candidates.has(seen)
    }
  }

  proof_only(not is_twin or is_same)
}

// A cancellation has no say in a report whose window had begun, whenever that's posted. So it
// doesn't hide a fault that was really seen, or confirm it on another bus.
pub proof fn canceling_keeps_what_was_seen(
  report: Report,
  trip: Trip,
  allowance: Allowance,
  seen: Candidate,
  canceled_at: Moment,
) {
  require report.sighting.earliest() <= canceled_at
  claim explains(report, Trip { ..trip, canceled_at }, allowance, seen)
    == explains(report, Trip { ..trip, canceled_at: none }, allowance, seen)
}

// A trip that's canceled before its bus has reached any stop is matched with no report whose window
// begins after that.
pub proof fn dropped_trip_casts_no_doubt(report: Report, trip: Trip, allowance: Allowance) {
  require trip.canceled_at is some(time)
    and time < report.sighting.earliest()
    and (every call in trip.calls { time < call.arrives() })
    and every left in trip.departed { time <= left.by }

  claim every seen: Candidate { not explains(report, trip, allowance, seen) }
}
