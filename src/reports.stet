// Riders post reports here, see what became of them, and withdraw them.
// Dispatchers find and remove reports here too.
import error
import json { Json }
import server/http { Created, Request, Response, SignedIn, Staff }
import server/rate
import server/store
import server/verbs { Verbs }
import ./access
import ./names { Name }
import ./recent
import ./report { Kind, Match, NewNote, Report, Sighting, Slack }
import ./retention
import ./search
import ./state { database, State }
import ./withdrawals

const max_reports_per_day = 100

// Accounts cost nothing, and each report adds to the work of a delay and of a board. Many riders
// may share an address, as on a bus's wifi, so this is well above one rider's quota.
const reports_per_address = rate.Rate { name: "reports", n: 600, per: 1h, burst: 600 }

pub fn add_routes(edit router: http.Router<Text>) {
  router.write("POST /reports", create)
  router.read("GET /reports", list)
  router.read("GET /reports/:id", show)
  router.write("DELETE /reports/:id", withdraw)
  router.read("GET /blocks/:id/reports", list_for_block)
}

data CandidateView is Json { trip: Text, bus: Text }

data ReportView is Json {
  id: Text,
  kind: Kind,
  route: Text,
  stop: Text,
  seen_at: Moment,
  give_or_take_minutes: Int,
  note: Text,
  status: Match,
  candidates: List<CandidateView>,
}

fn view(id: Str, report: Report) -> ReportView {
  Sighting { route, stop, seen_at, give_or_take_minutes } = report.sighting
  var candidates = List<CandidateView>()
  for each in report.candidates {
    _ = candidates.push_unique(CandidateView { trip: each.trip, bus: each.bus })
  }

  (kind, note, status) = (report.kind, report.note, report.match_status())
  ReportView { id, kind, route, stop, seen_at, give_or_take_minutes, note, status, candidates }
}

data NewReport is Json {
  kind: Kind,
  route: Name,
  stop: Name,
  seen_at: Moment? = none,
  give_or_take_minutes: Slack = 5,
  note: NewNote = "",
}

// Only a new report counts, so that a phone which keeps retrying doesn't shut out its neighbors.
fn create(caller: SignedIn<Text>, request: Request, new: NewReport) -> Response {
  address = "{request.source()}"
  receipt = rate.try_charge(reports_per_address, address, 1)
    else fail rate.over_limit_error(reports_per_address, address)

  response = save(caller, request, new) catch refusal {
    rate.refund(reports_per_address, take receipt)
    fail refusal
  }

  if response.is_repeat {
    rate.refund(reports_per_address, take receipt)
  } else {
    rate.commit(take receipt)
  }

  response
}

// A report that fits no bus is saved too, since a late bus's delay may not have been reported yet.
fn save(caller: SignedIn<Text>, request: Request, new: NewReport) -> Response {
  database.write(request, caller, (state, tx) => {
    seen_at = recent.time_or_now(new.seen_at, tx.now)
    check_quota(state, tx.user_id, tx.now)
    if not search.serves(state, new.route, new.stop) {
      fail error.new(422, "that route doesn't call at that stop", code: "not_on_route")
    }

    NewReport { kind, route, stop, give_or_take_minutes, note, .. } = new
    sighting = Sighting { route, stop, seen_at, give_or_take_minutes }
    kept_until = tx.now + retention.report_life
    var report = Report { rider: tx.user_id, posted_at: tx.now, kind, note, sighting, kept_until }
    report.candidates = search.candidates_for(state, report)
    id = tx.new_id()
    state.reports.insert(id, report)
    Created(view(id, report)).respond()
  })
}

fn check_quota(state: State, rider: Str, now: Moment) {
  today = state.reports.all_by(it => it.rider).under(rider).after((rider, now - 24h))
  if today.count() >= max_reports_per_day {
    fail error.new(429, "you have posted too many reports today", code: "too_many_reports")
  }
}

fn show(caller: SignedIn<Text>, request: Request, id: Str) -> ReportView {
  database.read(request, state => view(id, access.report_for(caller, state.reports.get(id))))
}

// A dispatcher may remove anyone's report, such as an abusive one.
fn withdraw(caller: SignedIn<Text>, request: Request, id: Str) -> Response {
  database.write(request, caller, (state, tx) => {
    report = error.found(state.reports.get(id))
    if not access.manages(tx, report) { fail error.not_found() }
    state.reports.remove(id)
    http.empty(204)
  })
}

type PageSize = Int where 1 <= it <= 200
data Wanted is http.Query { from: Text = "", limit: PageSize = 50 }
data ReportsView is Json { reports: List<ReportView>, next: Text? }

// Lists the caller's own reports, newest first.
fn list(caller: SignedIn<Text>, request: Request, wanted: Wanted) -> ReportsView {
  database.read(request, state => {
    own = state.reports.all_by(it => it.rider).under(caller.id).reversed()
    page = own.page(wanted.from, wanted.limit, (id, report) => view(id, report))
    ReportsView { reports: page.items, next: page.next }
  })
}

// Lists the reports that keep a block from being withdrawn, newest first.
fn list_for_block(_: Staff<Text>, request: Request, id: Name, wanted: Wanted) -> ReportsView {
  now = Clock.now()
  database.read(request, state => {
    if not state.trips.has((id, 0)) { fail error.not_found() }

    // No index has just these reports, so a scratch table orders them and makes the cursors.
    var found: store.Table<(Text, Moment, Text), Text> = store.Table()
    for report_id in withdrawals.reports_on_block(state, id, now) {
      posted_at =
        state.reports.read(report_id, report => report.posted_at) else panic("it was just found")

      // allow(lost-edit): this table is only for paging
      found.insert((id, posted_at, report_id), report_id)
    }

    page = found.all().under(id).reversed().page(wanted.from, wanted.limit, (_, report_id) => {
      state.reports.read(report_id, report => view(report_id, report))
    })

    ReportsView { reports: page.items, next: page.next }
  })
}
