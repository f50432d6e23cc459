// The routes by which dispatchers say how the day differs from the timetable.
import error
import json { Json }
import server/http { Request, Response, Staff }
import server/verbs { Verbs }
import ./blocks
import ./rematching
import ./state { database, State }
import ./timetable { MinutesLate, Name, Place }

pub fn add_routes(edit router: http.Router<Text>) { router.write("POST /delays", report_delay) }

// Which of a trip's visits to a stop is meant, counting from 1. Only a loop needs it.
type Visit = Int where it >= 1

// Returns the id of the trip's block, and the place in it.
fn locate(state: State, trip_id: Str, stop: Str, visit: Visit?) -> (Text, Place) {
  ((block_id, position), trip) = state.trips.find(it => it.id, trip_id)
    else fail error.new(422, "there is no such trip", code: "unknown_trip")

  var visits = List<Int>()
  for index, call in trip.calls {
    if call.stop == stop { visits.push(index) }
  }

  if visits.size > 1 and visit is none {
    fail error.new(422, "the trip calls there more than once, so give a visit", code: "which_visit")
  }

  call = visits.get((visit else 1) - 1)
    else fail error.new(422, "the trip doesn't make that call", code: "not_on_trip")

  (block_id, Place { trip: position, call })
}

data NewDelay is Json {
  trip: Name,
  from_stop: Name,
  visit: Visit? = none,
  minutes_late: MinutesLate,
}

fn report_delay(caller: Staff<Text>, request: Request, new: NewDelay) -> Response {
  database.write(request, caller, (state, tx) => {
    (id, place) = locate(state, new.trip, new.from_stop, new.visit)
    var block = state.block(id)
    timetable.report_delay(edit block, place, new.minutes_late)
    rematching.save_block(edit state, id, block, tx.now)
    http.json_of(200, blocks.view(state, id))
  })
}
