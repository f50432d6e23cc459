// Which bus a trip needs when. fleet.stet goes by that to keep a bus in one place.
import ./timetable { Trip }

// A time during which a bus is expected to be on one trip.
pub data Duty { bus: Text, from: Moment, until: Moment }

pub fn of(trip: Trip) -> List<Duty> {
  var found = List<Duty>(), first = 0
  for index in 1..trip.calls.size {
    bus = trip.bus_at(first)
    if index == trip.calls.size - 1 or trip.bus_at(index) != bus {
      found.push(Duty { bus, from: trip.calls[first].expected, until: trip.calls[index].expected })
      first = index
    }
  }

  found
}

// Returns whether both need the same bus at some time that's still to come.
pub fn Duty.clashes_with(self, other: Duty, now: Moment) -> Bool {
  @bus == other.bus and max(now, max(@from, other.from)) < min(@until, other.until)
}
