// Works out which buses a report could be about. It never picks the likeliest: every bus that fits
// stays a candidate.
import ./report { Candidate, Report, Sighting }
import ./timetable { Trip }

pub fn candidates(report: Report, trips: [Trip]) -> List<Candidate> {
  // No call that fits is left out.
  claim every trip in trips {
    every index in 0..trip.calls.size {
      if fits(report.sighting, trip, index) {
        any seen in result {
          seen.trip == trip.id
            and seen.call == index
            and seen.bus == trip.bus_as_of(index, report.posted_at)
        }
      }
    }
  }

  // Nothing else is put in.
  claim every seen in result {
    any trip in trips {
      trip.id == seen.trip
        and fits(report.sighting, trip, seen.call)
        and buses_seen(report, trip, seen.call).has(seen.bus)
    }
  }

  sighting = report.sighting
  var found = List<Candidate>()
  for trip in trips {
    if trip.route != sighting.route { continue }
    for index, call in trip.calls {
      if call.stop == sighting.stop and sighting.earliest() <= call.expected <= sighting.latest() {
        for bus in buses_seen(report, trip, index) {
          found.push(Candidate { trip: trip.id, call: index, bus })
        }
      }
    }
  }

  found
}

spec fn fits(sighting: Sighting, trip: Trip, index: Int) -> Bool {
  0 <= index < trip.calls.size
    and trip.route == sighting.route
    and trip.calls[index].stop == sighting.stop
    and trip.calls[index].expected - sighting.seen_at <= 1m * sighting.give_or_take_minutes
    and sighting.seen_at - trip.calls[index].expected <= 1m * sighting.give_or_take_minutes
}

// Returns the physical buses that the rider may have seen at this call. A swap that's made after
// they posted has no say, which is what keeps a fault with its bus.
fn buses_seen(report: Report, trip: Trip, call: Int) -> List<Text> {
  var buses: List<Text> = [trip.bus_as_of(call, report.sighting.seen_at)]

  // The rider's time is rough, so a swap before they posted may have come before they looked.
  _ = buses.push_unique(trip.bus_as_of(call, report.posted_at))

  // Where passengers change buses in the middle of a trip, both are at the stop.
  if call > 0 {
    _ = buses.push_unique(trip.bus_as_of(call - 1, report.posted_at))
  }

  buses
}

// A report names the same buses after any swaps that are made once it's posted. `swap_bus` claims
// that it leaves a trip's past alone in this way.
pub proof fn later_swaps_move_nothing(report: Report, before: Trip, after: Trip, call: Size) {
  require report.sighting.seen_at <= report.posted_at
  require every index: Int, time: Moment {
    if time <= report.posted_at {
      after.bus_as_of(index, time) == before.bus_as_of(index, time)
    }
  }

  claim buses_seen(report, after, call) == buses_seen(report, before, call)
}
