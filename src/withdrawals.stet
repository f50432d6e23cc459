// A dispatcher can withdraw a block that was published by mistake, unless a report depends on it.
import error
import server/http { Request, Response, Staff }
import server/verbs { Verbs }
import ./allowance { Allowance }
import ./matching
import ./names { Name }
import ./report { Candidate, Report }
import ./search
import ./state { database, State, TripKey }
import ./timetable { Trip }

pub fn add_routes(edit router: http.Router<Text>) { router.write("DELETE /blocks/:id", withdraw) }

// A block that riders have reported on can't be withdrawn. A fault would lose its bus, or an
// uncertain report would be confirmed on the bus that was left.
fn withdraw(caller: Staff<Text>, request: Request, id: Name) -> Response {
  database.write(request, caller, (state, tx) => {
    if not state.trips.has((id, 0)) { fail error.not_found() }
    if not withdraw_block(edit state, id, tx.now) {
      fail error.conflict("riders have reported on that block", code: "has_reports")
    }

    http.empty(204)
  })
}

// Removes a block, unless a report depends on it. Returns whether it did.
fn withdraw_block(edit state: State, id: Str, now: Moment) -> Bool {
  claim if (old state).is_all_matched(now) { state.is_all_matched(now) }
  claim result == not any report_id: Text { stops_withdrawal(old state, report_id, id, now) }

  for trip in trips_of(state, id) {
    if reports_on_trip(state, trip, now).first() is some(found) {
      prove stops_withdrawal(state, found, id, now)
      return false
    }
  }

  prove every report_id: Text { not stops_withdrawal(state, report_id, id, now) }
  prove every report_id: Text, key: TripKey, seen: Candidate {
    if state.reports.row(report_id) is some(report)
        and not report.is_final(now)
        and report.candidates.has(seen)
        and key.0 == id
        and state.trips.row(key) is some(trip) {
      not matching.explains(report, trip, state.allowance(trip.route), seen)
    }
  }

  _ = state.trips.remove_range(:under(id))
  true
}

// Returns the ids of the reports that keep a block from being withdrawn.
pub fn reports_on_block(state: State, id: Str, now: Moment) -> Set<Text> {
  claim every report_id: Text {
    result.has(report_id) == stops_withdrawal(state, report_id, id, now)
  }

  Set.of(trips_of(state, id).flat_map(trip => reports_on_trip(state, trip, now)))
}

fn trips_of(state: State, block_id: Str) -> List<Trip> {
  claim every trip: Trip {
    result.has(trip)
      == any key: TripKey { key.0 == block_id and state.trips.row(key) == some(trip) }
  }

  state.trips.all().under(block_id).values()
}

// Whether this report keeps the block from being withdrawn.
pub spec fn stops_withdrawal(state: State, report_id: Text, block_id: Str, now: Moment) -> Bool {
  state.reports.row(report_id) is some(report) and any key: TripKey {
    key.0 == block_id
      and state.trips.row(key) is some(trip)
      and depends_on(report, trip, state.allowance(trip.route), now)
  }
}

// A fault whose match is final needs only its bus.
spec fn depends_on(report: Report, trip: Trip, allowance: Allowance, now: Moment) -> Bool {
  (any seen in report.candidates { seen.trip == trip.id })
    and (report.kind is :packed
      or (now < report.sighting.seen_at + 12h
        and any index: Size { matching.fits(report.sighting, trip, allowance, index) }))
}

// An id may come twice.
fn reports_on_trip(state: State, trip: Trip, now: Moment) -> List<Text> {
  claim every id: Text {
    result.has(id)
      == (state.reports.row(id) is some(report)
        and depends_on(report, trip, state.allowance(trip.route), now))
  }

  var near = Set<Text>()
  search.add_reports_near(edit near, state, trip)
  open = near.keys().filter(id => {
    report = state.reports.get(id) else panic("an index only has stored rows")
    not report.is_final(now) and report.candidates.any(seen => seen.trip == trip.id)
  })

  open + state.reports.all_with_key(it => it.crowded_trip, trip.id).keys()
}

// Once the reports that a block lists are removed, it can be withdrawn, then or at any later time.
pub fn removing_its_reports_frees_a_block(
  edit state: State,
  id: Str,
  listed_at: Moment,
  now: Moment,
) -> ProofOnly<Bool> {
  require listed_at <= now
  claim result

  for report_id in reports_on_block(state, id, listed_at).keys() { state.reports.remove(report_id) }
  is_withdrawn = withdraw_block(edit state, id, now)
  proof_only(is_withdrawn)
}
