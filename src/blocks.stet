// The routes by which dispatchers publish the timetable, one vehicle's day at a time.
import error
import json { Json }
import server/http { Created, Request, Response, Staff }
import server/verbs { Verbs }
import ./state { database, State }
import ./timetable { Call, Name, Trip }

pub fn add_routes(edit router: http.Router<Text>) {
  router.with(http.Options { max_body: 4 << 20 }, group => group.write("POST /blocks", publish))
}

type NewCalls = List<NewCall> where 2 <= it.size <= 200
type NewTrips = List<NewTrip> where 1 <= it.size <= 100

data NewCall is Json { stop: Name, at: Moment }
data NewTrip is Json { id: Name, route: Name, calls: NewCalls }
data NewBlock is Json { id: Name, bus: Name, trips: NewTrips }

data CallView is Json { stop: Text, scheduled: Moment }
data TripView is Json { id: Text, route: Text, calls: List<CallView> }
data BlockView is Json { id: Text, trips: List<TripView> }

fn view(state: State, id: Str) -> BlockView {
  trips = state.trips.all().under(id).values().map(trip => {
    calls = trip.calls.map(call => CallView { stop: call.stop, scheduled: call.scheduled })
    TripView { id: trip.id, route: trip.route, calls }
  })

  BlockView { id, trips }
}

fn publish(caller: Staff<Text>, request: Request, new: NewBlock) -> Response {
  block = new.trips.map(trip => {
    calls = trip.calls.map(call => Call { stop: call.stop, scheduled: call.at, expected: call.at })
    Trip { id: trip.id, route: trip.route, planned_bus: new.bus, calls }
  })

  error.check(timetable.is_in_order(block), "the times must be in order", code: "out_of_order")
  database.write(request, caller, (state, _) => {
    if state.trips.count_under(new.id) > 0 {
      fail error.conflict("there is already a block with that id", code: "block_exists")
    }

    for position, trip in block {
      if state.trips.has_conflict((new.id, position), trip) {
        fail error.conflict("there is already a trip with one of those ids", code: "trip_exists")
      }

      state.trips.insert((new.id, position), trip)
    }

    Created(view(state, new.id)).respond()
  })
}
