// What the public is told about a bus: its reports, grouped by kind. Nothing here names a rider.
part privacy

import json { Json }
import ./reach { Boarding, Notice, Standing }
import ./report { Kind, Report }
import ./state { State }

// A condition counts all of its reports, but quotes only this many.
const max_quoted = 5

pub data Quote { id: Text, status: Standing, route: Text, stop: Text, seen_at: Moment, note: Text }
pub Quote is Json

pub data Condition {
  kind: Kind,
  status: Standing,
  confirmed_by: Int,
  report_count: Int,
  reports: List<Quote>,
}

pub Condition is Json

pub fn on_boarding(state: State, boarding: Boarding) -> List<Condition> {
  claim is_shown_right(result, state, boarding)

  by_kind(notices_on(state, boarding))
}

// Whether the conditions say just what the stored reports do about this boarding.
pub spec fn is_shown_right(conditions: [Condition], state: State, boarding: Boarding) -> Bool {
  // Each report that applies is shown, and is shown as sure if it is.
  (every id: Text {
    if state.reports.row(id) is some(report)
        and standing_of(state, report, boarding) is some(standing) {
      any condition in conditions {
        condition.kind == report.kind and (standing is :uncertain or condition.status is :confirmed)
      }
    }
  })
    // Nothing is shown, or confirmed, without a report that stands so.
    and every condition in conditions {
      any id: Text {
        state.reports.row(id) is some(report)
          and report.kind == condition.kind
          and standing_of(state, report, boarding) == some(condition.status)
      }
    }
}

spec fn standing_of(state: State, report: Report, boarding: Boarding) -> Standing? {
  reach.standing(report, boarding, state.repairs.row((boarding.bus, report.kind.name)))
}

fn notices_on(state: State, boarding: Boarding) -> List<Notice> {
  claim every id: Text {
    if state.reports.row(id) is some(report)
        and standing_of(state, report, boarding) is some(standing) {
      result.has(Notice { id, report, standing })
    }
  }

  claim every notice in result {
    state.reports.row(notice.id) == some(notice.report)
      and standing_of(state, notice.report, boarding) == some(notice.standing)
  }

  crowding = state.reports.all_with_key(it => it.crowded_trip, boarding.trip).keys()
  faults = state.reports.all_with_key(it => it.faulty_bus, boarding.bus).keys()
  ids = crowding + faults
  prove every id: Text {
    if state.reports.row(id) is some(report) and standing_of(state, report, boarding) is not none {
      ids.has(id)
    }
  }

  var notices = List<Notice>()
  for done, id in ids {
    invariant every earlier in ids[..done] {
      if state.reports.row(earlier) is some(report)
          and standing_of(state, report, boarding) is some(standing) {
        notices.has(Notice { id: earlier, report, standing })
      }
    }

    report = state.reports.get(id) else panic("an index only has stored rows")
    standing =
      reach.standing(report, boarding, state.repaired(boarding.bus, report.kind)) else continue
    notices.push(Notice { id, report, standing })
  }

  notices
}

// Returns a bus's faults, whether or not it's in service.
pub fn on_bus(state: State, bus: Str) -> List<Condition> {
  var notices = List<Notice>()
  for (id, report) in take state.reports.all_with_key(it => it.faulty_bus, bus).to_list() {
    standing = reach.fault_standing(report, bus, state.repaired(bus, report.kind)) else continue
    notices.push(Notice { id, report, standing })
  }

  by_kind(notices)
}

fn by_kind(notices: [Notice]) -> List<Condition> {
  claim every notice in notices {
    any condition in result {
      condition.kind == notice.report.kind
        and (notice.standing is :uncertain or condition.status is :confirmed)
    }
  }

  claim every condition in result {
    any notice in notices {
      notice.report.kind == condition.kind and notice.standing == condition.status
    }
  }

  // A caller's proof sees only the claims, and privacy.stet needs to know how the result is made.
  claim result == Kind.all.filter_map(kind => condition_of(kind, notices))

  Kind.all.filter_map(kind => condition_of(kind, notices))
}

fn condition_of(kind: Kind, notices: [Notice]) -> Condition? {
  // No number of uncertain reports adds up to a confirmed condition.
  claim (result is not none) == any notice in notices { notice.report.kind == kind }
  claim if result is some(condition) {
    condition.kind == kind
      and (condition.status is :confirmed)
        == any notice in notices { notice.report.kind == kind and notice.standing is :confirmed }
  }

  // This is for privacy.stet too.
  claim result == summarize(kind, quotes_of(kind, notices), reach.confirming_riders(notices, kind))

  summarize(kind, quotes_of(kind, notices), reach.confirming_riders(notices, kind))
}

fn quotes_of(kind: Kind, notices: [Notice]) -> List<Quote> {
  claim result == notices.filter(notice => notice.report.kind == kind).map(notice => quote(notice))

  var quotes = List<Quote>()
  for notice in notices {
    if notice.report.kind == kind { quotes.push(quote(notice)) }
  }

  quotes
}

// This is given no riders, so the order of the quotes can't depend on them.
fn summarize(kind: Kind, take quotes: List<Quote>, confirmed_by: Int) -> Condition? {
  if quotes.is_empty() { return none }

  // Confirmed reports come first, and then the newest.
  quotes.sort_by(each => (each.status is :confirmed, each.seen_at))
  Condition {
    kind,
    status: if confirmed_by > 0 { :confirmed } else { :uncertain },
    confirmed_by,
    report_count: quotes.size,
    reports: quotes.last_items(max_quoted).reversed(),
  }
}

fn quote(notice: Notice) -> Quote {
  seen = notice.report.sighting
  Quote {
    id: notice.id,
    status: notice.standing,
    route: seen.route,
    stop: seen.stop,
    seen_at: seen.seen_at,
    note: notice.report.note,
  }
}
