// These tests break each rule in `State.rules` on purpose. The routes never do, so nothing else
// would notice if a rule were weakened or removed.
import ./samples

fn sample_trip(id: Str) -> Trip { samples.trip(id, "101", "AB", 0) }

fn anns_report() -> Report {
  Report { ..samples.seen(:ramp_broken, "A", 0), note: "stuck" }
}

// Returns whether the rules let this user make an edit. Only "dee" is a dispatcher.
fn is_allowed(user_id: Str, make_edit: fn(edit State), at: Int = 0) -> Bool {
  var before = State {}
  before.trips.insert(("early", 0), sample_trip("out"))
  before.repairs.insert(("103", Kind.ramp_broken.name), samples.minute(5))
  before.reports.insert("r", anns_report())
  before.reports.insert("open", Report {
    ..anns_report(),
    candidates: [samples.candidate("out", 0, "101")],
  })

  role = if user_id == "dee" { access.dispatcher_role } else { 0 }
  var after = copy before, tx = saved_state.fake_tx(user_id, samples.minute(at), role)
  make_edit(edit after)
  saved_state.run_rules(before, after, edit tx)
  tx.broken_rule is none
}

test "only a dispatcher changes a trip" {
  user = each("dee", "ann", "")
  may = user == "dee"
  expect is_allowed(user, state => state.trips.insert(("late", 0), sample_trip("new"))) == may
  expect is_allowed(user, state => state.trips.put(("early", 0), sample_trip("new"))) == may
  expect is_allowed(user, state => state.trips.remove(("early", 0))) == may
}

test "nobody posts as someone else, or rewrites a report" {
  user = each("dee", "ann", "bo", "")
  expect is_allowed(user, state => state.reports.insert("new", anns_report())) == (user == "ann")
  expect not is_allowed(user, state => state.reports.put("r", Report {
    ..anns_report(),
    note: "x",
  }))
}

test "only a dispatcher's change moves a report to another bus" {
  user = each("dee", "ann", "")
  moved = Report { ..anns_report(), candidates: [samples.candidate("out", 0, "102")] }
  expect is_allowed(user, state => state.reports.put("r", moved)) == (user == "dee")
}

test "only a dispatcher clears a fault" {
  user = each("dee", "ann", "")
  key = ("101", Kind.ramp_broken.name)
  expect is_allowed(user, state => state.repairs.put(key, Moment.epoch())) == (user == "dee")
}

test "only a dispatcher changes an allowance" {
  user = each("dee", "ann", "")
  expect is_allowed(user, state => state.allowances.put("7", Allowance {})) == (user == "dee")
}

test "only its rider or a dispatcher removes a report, and only its rider erases its note" {
  user = each("dee", "ann", "bo", "")
  expect is_allowed(user, state => state.reports.remove("r")) == (user == "ann" or user == "dee")
  erased = Report { ..anns_report(), note: "" }
  expect is_allowed(user, state => state.reports.put("r", erased)) == (user == "ann")
}

test "what has expired can be removed, unless it's an open fault" {
  expect is_allowed("", state => state.trips.remove(("early", 0)), at: 9999)
  expect is_allowed("", state => state.reports.remove("r"), at: 9999)
  expect not is_allowed("", state => state.reports.remove("open"), at: 9999)

  hurried = Report { ..anns_report(), kept_until: samples.minute(1) }
  expect not is_allowed("bo", state => state.reports.put("r", hurried))
}

test "not even a dispatcher moves a report whose match is final" {
  moved = Report { ..anns_report(), candidates: [samples.candidate("out", 0, "102")] }
  at = each(719, 720)
  expect is_allowed("dee", state => state.reports.put("r", moved), at) == (at == 719)
}

test "a repair's time only moves forward, and no later than now" {
  key = ("103", Kind.ramp_broken.name)
  time = each(4, 6, 10, 11)
  expect is_allowed("dee", state => state.repairs.put(key, samples.minute(time)), at: 10)
    == (5 < time <= 10)
  expect not is_allowed("dee", state => state.repairs.remove(key), at: 10)
}
