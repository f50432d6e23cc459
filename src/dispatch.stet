// The routes by which dispatchers say how the day differs from the timetable.
import error
import json { Json }
import server/http { Request, Response, Staff }
import server/verbs { Verbs }
import ./blocks
import ./places { locate, Visit }
import ./recent
import ./rematching
import ./state { database }
import ./timetable { Name }

pub fn add_routes(edit router: http.Router<Text>) {
  router.write("POST /departures", report_departure)
  router.write("PUT /trips/:id/cancellation", cancel_trip)
  router.write("DELETE /trips/:id/cancellation", put_trip_back)
}

data NewDeparture is Json { trip: Name, from_stop: Name, visit: Visit? = none, at: Moment? = none }

fn report_departure(caller: Staff<Text>, request: Request, new: NewDeparture) -> Response {
  database.write(request, caller, (state, tx) => {
    left_by = recent.time_or_now(new.at, tx.now)
    (id, place) = locate(state, new.trip, new.from_stop, new.visit)
    var block = state.block(id)
    if left_by < block[place.trip].calls[place.call].expected {
      fail error.new(
        422,
        "that's before the bus is expected to leave, so enter a delay first",
        code: "before_expected",
      )
    }

    block[place.trip].note_departure(place.call, left_by)
    rematching.save_block(edit state, id, block, tx.now)
    http.json_of(200, blocks.view(state, id))
  })
}

fn cancel_trip(caller: Staff<Text>, request: Request, id: Name) -> Response {
  set_canceled(caller, request, id, is_canceled: true)
}

fn put_trip_back(caller: Staff<Text>, request: Request, id: Name) -> Response {
  set_canceled(caller, request, id, is_canceled: false)
}

fn set_canceled(
  caller: Staff<Text>,
  request: Request,
  trip_id: Str,
  is_canceled: Bool,
) -> Response {
  database.write(request, caller, (state, tx) => {
    (key, _) = error.found(state.trips.find(it => it.id, trip_id))
    rematching.save_cancellation(edit state, key, is_canceled, tx.now)
    http.json_of(200, blocks.view(state, key.0))
  })
}
