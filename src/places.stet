// Finds the call that a dispatcher means by a trip and a stop.
import error
import ./state { State }
import ./timetable { Place }

// Which of a trip's visits to a stop is meant, counting from 1. Only a loop needs it.
pub type Visit = Int where it >= 1

// Returns the id of the trip's block, and the place in it.
pub fn locate(state: State, trip_id: Str, stop: Str, visit: Visit?) -> (Text, Place) {
  ((block_id, position), trip) = state.trips.find(it => it.id, trip_id)
    else fail error.new(422, "there is no such trip", code: "unknown_trip")

  var visits = List<Int>()
  for index, call in trip.calls {
    if call.stop == stop { visits.push(index) }
  }

  if visits.size > 1 and visit is none {
    fail error.new(422, "the trip calls there more than once, so give a visit", code: "which_visit")
  }

  call = visits.get((visit else 1) - 1)
    else fail error.new(422, "the trip doesn't make that call", code: "not_on_trip")

  (block_id, Place { trip: position, call })
}
