// What people who are waiting at a stop see: their next few buses, and the reports on each.
import json { Json }
import server/http { Anyone, Request }
import server/verbs { Verbs }
import ./allowance
import ./conditions { Condition }
import ./names { Name }
import ./reach { Boarding }
import ./state { database, State, TripKey }
import ./timetable { Trip }

// A bus stays on the board a little past its time, since it may still be at the stop.
const grace = 1m

const max_overdue = 20

pub fn add_routes(edit router: http.Router<Text>) { router.read("GET /stops/:stop/buses", show) }

type BusCount = Int where 1 <= it <= 20
data Wanted is http.Query { route: Name? = none, limit: BusCount = 3 }

data BusView is Json {
  trip: Text,
  route: Text,
  destination: Text,
  bus: Text,
  scheduled: Moment,
  expected: Moment,
  latest: Moment,
  conditions: List<Condition>,
}

data BoardView is Json { stop: Text, buses: List<BusView>, overdue: List<BusView> }

fn show(_: Anyone, request: Request, stop: Name, wanted: Wanted) -> BoardView {
  now = Clock.now()
  database.read(request, state => board_at(state, stop, wanted, now))
}

fn board_at(state: State, stop: Str, wanted: Wanted, now: Moment) -> BoardView {
  // Neither list shows a canceled trip.
  claim every bus in result.buses + result.overdue {
    any key: TripKey {
      state.trips.row(key) is some(trip) and trip.id == bus.trip and trip.canceled_at is none
    }
  }

  next = next_boardings(state, stop, wanted, now - grace)
  overdue = overdue_boardings(state, stop, wanted.route, now - grace)
  BoardView {
    stop,
    buses: next.map(((trip, index)) => view(state, trip, index)),
    overdue: overdue.map(((trip, index)) => view(state, trip, index)),
  }
}

spec fn is_running(state: State, trip: Trip) -> Bool {
  trip.canceled_at is none and any key: TripKey { state.trips.row(key) == some(trip) }
}

// Returns each boarding as a trip and the index of its call, soonest first.
fn next_boardings(state: State, stop: Str, wanted: Wanted, since: Moment) -> List<(Trip, Int)> {
  claim every boarding in result { is_running(state, boarding.0) }

  var found = List<(Trip, Int)>()
  for key in Set.of(next_trips(state, stop, wanted, since)) {
    invariant every boarding in found { is_running(state, boarding.0) }

    trip = state.trips.get(key) else panic("an index only has stored rows")
    for index, call in trip.boarding_calls() {
      if call.stop == stop and call.expected >= since { found.push((trip, index)) }
    }
  }

  found.sort_by(((trip, index)) => trip.calls[index].expected)
  found.truncate(wanted.limit)
  found
}

// A trip that passes the stop twice may be listed twice.
fn next_trips(state: State, stop: Str, wanted: Wanted, since: Moment) -> List<TripKey> {
  if wanted.route is some(route) {
    on_route = state.trips.all_by(it => it.route_boarding).under((stop, route))
    return on_route.from((stop, route, since)).limit(wanted.limit).keys()
  }

  at_stop = state.trips.all_by(it => it.boarding).under(stop)
  at_stop.from((stop, since)).limit(wanted.limit).keys()
}

// Returns the boardings that were expected before `since` but may still come, in the same form.
fn overdue_boardings(state: State, stop: Str, route: Name?, since: Moment) -> List<(Trip, Int)> {
  claim every boarding in result { is_running(state, boarding.0) }

  // A busy stop has many, so no trip is copied until it's chosen.
  var found = List<(Moment, TripKey, Int)>()
  for key in Set.of(recent_trips(state, stop, route, since)) {
    invariant every it in found { state.trips.row(it.1)?.canceled_at is none }

    calls = state.trips.read(key, trip => overdue_calls(state, trip, stop, since))
      else panic("an index only has stored rows")
    for (expected, index) in calls { found.push((expected, key, index)) }
  }

  found.sort_by(((expected, _, _)) => expected)
  found.last_items(max_overdue)
    .map(((_, key, index)) => { (state.trips.get(key) else panic("it was just read"), index) })
}

// Returns each call's expected time and its index.
fn overdue_calls(state: State, trip: Trip, stop: Str, since: Moment) -> List<(Moment, Int)> {
  claim if trip.canceled_at is not none { result.is_empty() }

  allowed = state.allowance(trip.route)
  var found = List<(Moment, Int)>()
  for index, call in trip.boarding_calls() {
    if call.stop == stop and call.expected < since <= trip.latest_at(index, allowed) {
      found.push((call.expected, index))
    }
  }

  found
}

// Returns the trips that were expected before `since`, by no more than the longest allowance.
fn recent_trips(state: State, stop: Str, route: Name?, since: Moment) -> List<TripKey> {
  from = since - 1m * allowance.max_minutes
  if route is some(name) {
    on_route = state.trips.all_by(it => it.route_boarding)
    return on_route.from((stop, name, from)).before((stop, name, since)).keys()
  }

  state.trips.all_by(it => it.boarding).from((stop, from)).before((stop, since)).keys()
}

fn view(state: State, trip: Trip, index: Int) -> BusView {
  require 0 <= index < trip.calls.size
  claim result.trip == trip.id and result.bus == trip.bus_at(index)
  claim conditions.is_shown_right(result.conditions, state, Boarding {
    trip: result.trip,
    call: index,
    bus: result.bus,
  })

  call = trip.calls[index]
  boarding = Boarding { trip: trip.id, call: index, bus: trip.bus_at(index) }
  BusView {
    trip: trip.id,
    route: trip.route,
    destination: trip.last_call().stop,
    bus: boarding.bus,
    scheduled: call.scheduled,
    expected: call.expected,
    latest: trip.latest_at(index, state.allowance(trip.route)),
    conditions: conditions.on_boarding(state, boarding),
  }
}
