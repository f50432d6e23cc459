// Works out which buses a report could be about. It never picks the likeliest: every bus that fits
// stays a candidate.
import ./report { Candidate, Report }
import ./timetable { Trip }

pub fn candidates(report: Report, trips: [Trip]) -> List<Candidate> {
  sighting = report.sighting
  var found = List<Candidate>()
  for trip in trips {
    if trip.route != sighting.route { continue }
    for index, call in trip.calls {
      if call.stop == sighting.stop and sighting.earliest() <= call.expected <= sighting.latest() {
        for bus in buses_seen(report, trip, index) {
          found.push(Candidate { trip: trip.id, call: index, bus })
        }
      }
    }
  }

  found
}

// Returns the physical buses that the rider may have seen at this call. A swap that's made after
// they posted has no say, which is what keeps a fault with its bus.
fn buses_seen(report: Report, trip: Trip, call: Int) -> List<Text> {
  var buses: List<Text> = [trip.bus_as_of(call, report.sighting.seen_at)]

  // The rider's time is rough, so a swap before they posted may have come before they looked.
  _ = buses.push_unique(trip.bus_as_of(call, report.posted_at))

  // Where passengers change buses in the middle of a trip, both are at the stop.
  if call > 0 {
    _ = buses.push_unique(trip.bus_as_of(call - 1, report.posted_at))
  }

  buses
}
