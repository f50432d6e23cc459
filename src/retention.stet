// Removes old timetables and reports, so that the store doesn't grow without end.
import server/http
import server/jobs
import server/saved_state { Tx }
import ./allowance
import ./report { max_slack, open_for }
import ./state { database, State, TripKey }

// How long a block is kept after its scheduled end. It has to outlast the longest delay and the
// life of a crowding report, or a report that's matched again could lose one of its candidates.
pub const block_life = 72h

// How long a report is kept after it's posted. A fault is then looked at again this often.
pub const report_life = 24h

pub fn add_jobs(edit router: http.Router<Text>) {
  router.background(() => jobs.when_due(database, s => s.trips.times(it => it.expiry), drop_block))
  router.background(() => jobs.when_due(database, s => s.reports.times(it => it.review), review))
}

fn drop_block(edit state: State, edit tx: Tx, first_trip: TripKey) {
  trips = state.trips.all().under(first_trip.0).values()
  if trips.any(trip => trip.kept_until > tx.now) { panic("a block's trips are all due together") }

  last_fit = tx.now - open_for - 1m * (max_slack + allowance.max_minutes)
  if trips.any(trip => trip.calls.any(call => call.expected > last_fit)) {
    panic("a block is kept until no open report can fit it")
  }

  _ = state.trips.remove_range(:under(first_trip.0))
}

fn review(edit state: State, edit tx: Tx, id: Str) {
  var report = state.reports.get(id) else panic("a row that's due is there")
  if report.kept_until > tx.now { panic("only a report that's due is reviewed") }
  if state.is_open_fault(report) {
    report.kept_until = tx.now + report_life
    state.reports.put(id, report)
  } else {
    state.reports.remove(id)
  }
}
