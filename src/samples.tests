// Trips and reports for the tests that need no server. Times are in minutes.
import ./report { Candidate, Kind, Report, Sighting, Slack }
import ./timetable { Call, Trip }

pub fn minute(n: Int) -> Moment { Moment.epoch() + 1m * n }

// Returns a trip on route 7 that calls at a stop for each letter of `stops`, two minutes apart.
pub fn trip(id: Str, bus: Str, stops: Str, leaves: Int) -> Trip {
  var calls = List<Call>()
  for index, stop in stops.char_list() {
    time = minute(leaves + 2 * index)
    calls.push(Call { stop: "{stop}", scheduled: time, expected: time })
  }

  Trip { id, route: "7", planned_bus: bus, calls, kept_until: minute(9999) }
}

// Returns Ann's report about route 7, which she posts at once. It hasn't been matched.
pub fn seen(kind: Kind, stop: Str, at: Int, slack: Slack = 5) -> Report {
  sighting = Sighting { route: "7", stop, seen_at: minute(at), give_or_take_minutes: slack }
  Report { rider: "ann", posted_at: minute(at), kind, note: "", sighting, kept_until: minute(9999) }
}

pub fn candidate(trip_id: Str, call: Size, bus: Str) -> Candidate {
  Candidate { trip: trip_id, call, bus }
}

// Returns a block whose bus has a layover of four minutes before each of its later trips.
pub fn three_trips() -> List<Trip> {
  [("a", 0), ("b", 10), ("c", 20)].map(((id, leaves)) => trip(id, "101", "ABCD", leaves))
}
