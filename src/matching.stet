// Works out which buses a report could be about. It never picks the likeliest: every bus that fits
// stays a candidate.
import ./report { Candidate, Report }
import ./timetable { Trip }

pub fn candidates(report: Report, trips: [Trip]) -> List<Candidate> {
  sighting = report.sighting
  var found = List<Candidate>()
  for trip in trips {
    if trip.route != sighting.route { continue }
    for index, call in trip.calls {
      if call.stop == sighting.stop and sighting.earliest() <= call.expected <= sighting.latest() {
        found.push(Candidate { trip: trip.id, call: index, bus: trip.planned_bus })
      }
    }
  }

  found
}
