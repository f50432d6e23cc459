// What the public is told about a bus: its reports, grouped by kind. Nothing here names a rider.
import json { Json }
import ./reach { Departure, Notice, Standing }
import ./report { Kind }
import ./state { State }

// A condition counts all of its reports, but quotes only this many.
const max_quoted = 5

pub data Quote { id: Text, status: Standing, route: Text, stop: Text, seen_at: Moment, note: Text }
pub Quote is Json

pub data Condition {
  kind: Kind,
  status: Standing,
  confirmed_by: Int,
  report_count: Int,
  reports: List<Quote>,
}

pub Condition is Json

pub fn on_departure(state: State, departure: Departure) -> List<Condition> {
  var notices = List<Notice>()
  crowding = state.reports.all_with_key(it => it.crowded_trip, departure.trip).to_list()
  faults = state.reports.all_with_key(it => it.faulty_bus, departure.bus).to_list()
  for (id, post) in take (crowding + faults) {
    standing =
      reach.standing(post, departure, state.repaired(departure.bus, post.kind)) else continue
    notices.push(Notice { id, post, standing })
  }

  by_kind(notices)
}

// Returns a bus's faults, whether or not it's in service.
pub fn on_bus(state: State, bus: Str) -> List<Condition> {
  var notices = List<Notice>()
  for (id, post) in take state.reports.all_with_key(it => it.faulty_bus, bus).to_list() {
    standing = reach.fault_standing(post, bus, state.repaired(bus, post.kind)) else continue
    notices.push(Notice { id, post, standing })
  }

  by_kind(notices)
}

fn by_kind(notices: [Notice]) -> List<Condition> {
  Kind.all.filter_map(kind => summarize(kind, notices.filter(notice => notice.post.kind == kind)))
}

fn summarize(kind: Kind, take notices: List<Notice>) -> Condition? {
  // No number of uncertain reports adds up to a confirmed condition.
  claim (result is none) == (old notices).is_empty()
  claim if result is some(condition) {
    (condition.status is :confirmed) == any notice in old notices { notice.standing is :confirmed }
  }

  if notices.is_empty() { return none }
  confirmed_by = reach.confirming_riders(notices)

  // Confirmed reports come first, and then the newest.
  notices.sort_by(notice => (notice.standing is :confirmed, notice.post.sighting.seen_at))
  Condition {
    kind,
    status: if confirmed_by > 0 { :confirmed } else { :uncertain },
    confirmed_by,
    report_count: notices.size,
    reports: notices.last_items(max_quoted).map(notice => quote(notice)).reversed(),
  }
}

fn quote(notice: Notice) -> Quote {
  seen = notice.post.sighting
  Quote {
    id: notice.id,
    status: notice.standing,
    route: seen.route,
    stop: seen.stop,
    seen_at: seen.seen_at,
    note: notice.post.note,
  }
}
