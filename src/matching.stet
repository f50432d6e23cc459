// Works out which buses a report could be about. It never picks the likeliest: every bus that fits
// stays a candidate.
import ./allowance { Allowance }
import ./report { Candidate, Report, Sighting }
import ./times
import ./timetable { Trip }

// Here and below, the allowance is that of the report's route.
pub fn candidates(report: Report, trips: [Trip], allowance: Allowance) -> List<Candidate> {
  // No bus that fits is left out.
  claim every trip in trips {
    every seen: Candidate {
      if explains(report, trip, allowance, seen) { result.has(seen) }
    }
  }

  // Nothing else is put in.
  claim every seen in result {
    any trip in trips { explains(report, trip, allowance, seen) }
  }

  trips.flat_map(trip => candidates_on(report, trip, allowance))
}

fn candidates_on(report: Report, trip: Trip, allowance: Allowance) -> List<Candidate> {
  claim every seen: Candidate { result.has(seen) == explains(report, trip, allowance, seen) }

  sighting = report.sighting
  var found = List<Candidate>()
  if trip.route != sighting.route { return found }
  for index in 0..trip.calls.size {
    invariant every seen: Candidate {
      found.has(seen) == (seen.call < index and explains(report, trip, allowance, seen))
    }

    if could_be_at(sighting, trip, allowance, index) {
      buses = buses_seen(report, trip, index)
      found += buses.map(bus => Candidate { trip: trip.id, call: index, bus })
    }
  }

  found
}

// Returns whether the sighting could be at any of the trip's calls.
pub fn is_near(sighting: Sighting, trip: Trip, allowance: Allowance) -> Bool {
  claim every index: Size {
    if fits(sighting, trip, allowance, index) { result }
  }

  for index in 0..trip.calls.size {
    if could_be_at(sighting, trip, allowance, index) { return true }
  }

  false
}

// Most calls are at another stop, and need no latest time worked out.
fn could_be_at(sighting: Sighting, trip: Trip, allowance: Allowance, index: Size) -> Bool {
  call = trip.calls[index]
  call.stop == sighting.stop
    and sighting.could_be_at(call, trip.last_window_start(index, allowance))
}

// Whether the candidate is a call of this trip that fits the report, and a bus that was there.
pub spec fn explains(report: Report, trip: Trip, allowance: Allowance, seen: Candidate) -> Bool {
  seen.trip == trip.id
    and fits(report.sighting, trip, allowance, seen.call)
    and may_have_seen(report, trip, seen.call, seen.bus)
}

pub spec fn fits(sighting: Sighting, trip: Trip, allowance: Allowance, index: Int) -> Bool {
  0 <= index < trip.calls.size
    and trip.route == sighting.route
    and trip.calls[index].stop == sighting.stop
    and trip.calls[index].arrives() - sighting.seen_at <= 1m * sighting.give_or_take_minutes
    and sighting.seen_at - trip.latest_at(index, allowance) <= 1m * sighting.give_or_take_minutes
    and not timetable.is_called_off(
      trip,
      index,
      sighting.seen_at - 1m * sighting.give_or_take_minutes,
    )
}

// The rider's time is rough, so they may have looked at any time from the start of their window
// until they posted. The bus was then down to leave the call, or to bring the passengers to it,
// since both are at the stop where passengers change buses.
spec fn may_have_seen(report: Report, trip: Trip, call: Int, bus: Text) -> Bool {
  any time: Moment {
    report.sighting.seen_at - 1m * report.sighting.give_or_take_minutes <= time <= report.posted_at
      and (trip.bus_as_of(call, time) == bus
        or (call > 0 and trip.bus_as_of(call - 1, time) == bus))
  }
}

// Returns the physical buses that the rider may have seen at this call. A swap that's made after
// they posted has no say, which is what keeps a fault with its bus.
fn buses_seen(report: Report, trip: Trip, call: Size) -> List<Text> {
  claim every bus: Text { result.has(bus) == may_have_seen(report, trip, call, bus) }

  (from, until) = (report.sighting.earliest(), report.posted_at)
  leaving = trip.buses_between(call, from, until)
  arriving = trip.buses_between(max(call - 1, 0), from, until)
  var buses = List<Text>()
  for bus in take (leaving + arriving) { _ = buses.push_unique(bus) }
  buses
}

// A rider who takes longer to post never loses a bus by it.
pub proof fn posting_later_loses_no_bus(
  report: Report,
  later: Moment,
  trip: Trip,
  allowance: Allowance,
  seen: Candidate,
) {
  require report.posted_at <= later
  claim if explains(report, trip, allowance, seen) {
    explains(Report { ..report, posted_at: later }, trip, allowance, seen)
  }
}

// Nor does a rider who's less sure of the time. So a rough report is never confirmed on one bus if
// an exact one, at any time that the rider may have meant, would be about another.
pub proof fn rougher_time_loses_no_bus(
  report: Report,
  rough: Sighting,
  trip: Trip,
  allowance: Allowance,
  seen: Candidate,
) {
  require rough.route == report.sighting.route and rough.stop == report.sighting.stop
  require rough.earliest() <= report.sighting.earliest()
  require report.sighting.latest() <= rough.latest()
  claim if explains(report, trip, allowance, seen) {
    explains(Report { ..report, sighting: rough }, trip, allowance, seen)
  }
}

// A report that could describe two buses is uncertain, however long either was held at the stop.
pub proof fn two_buses_leave_a_doubt(
  report: Report,
  allowance: Allowance,
  one: Trip,
  one_call: Size,
  other: Trip,
  other_call: Size,
) {
  require is_there_for(report.sighting, one, allowance, one_call)
  require is_there_for(report.sighting, other, allowance, other_call)
  require every seen: Candidate {
    if explains(report, one, allowance, seen) or explains(report, other, allowance, seen) {
      report.candidates.has(seen)
    }
  }

  spec first = Candidate {
    trip: one.id,
    call: one_call,
    bus: one.bus_as_of(one_call, report.posted_at),
  }

  spec second = Candidate {
    trip: other.id,
    call: other_call,
    bus: other.bus_as_of(other_call, report.posted_at),
  }

  require report.sighting.seen_at <= report.posted_at,
    first.trip != second.trip,
    first.bus != second.bus

  claim report.candidates.has(first) and report.candidates.has(second)
  claim report.match_status() is :uncertain
}

// A bus that's waiting between trips is there for whoever may have looked during the wait, so
// `two_buses_leave_a_doubt` covers it. That's so even if the trip is canceled once it's waiting.
pub proof fn waiting_bus_is_there(
  sighting: Sighting,
  block: [Trip],
  index: Size,
  allowance: Allowance,
  time: Moment,
) {
  require times.has_right_arrivals(block), 0 < index < block.size

  spec (trip, ended, start) = (block[index], block[index - 1].last_call(), block[index].calls[0])

  require sighting.route == trip.route and sighting.stop == start.stop and start.stop == ended.stop
  require sighting.earliest() <= time <= sighting.latest()
  require max(ended.expected, start.scheduled - 30m) <= time <= start.expected
  require max(ended.expected, start.scheduled - 30m) <= (trip.canceled_at else time)

  claim is_there_for(sighting, trip, allowance, 0)
}

// Whether the bus may be at the rider's stop at some moment when they may have looked.
pub spec fn is_there_for(sighting: Sighting, trip: Trip, allowance: Allowance, index: Int) -> Bool {
  trip.route == sighting.route
    and trip.calls.get(index) is some(call)
    and call.stop == sighting.stop
    and any time: Moment {
      sighting.earliest() <= time <= sighting.latest()
        and call.arrives() <= time <= trip.latest_at(index, allowance)
        and not timetable.is_called_off(trip, index, time)
    }
}
