// Dispatchers publish the timetable here, one vehicle's day at a time.
import error
import json { Json }
import server/http { Created, Request, Response, Staff }
import server/verbs { Verbs }
import ./allowance { Allowance }
import ./fleet
import ./names { Name, NewName }
import ./rematching
import ./retention
import ./state { database, State }
import ./times
import ./timetable { Call, Trip }

pub fn add_routes(edit router: http.Router<Text>) {
  router.with(http.Options { max_body: 4 << 20 }, group => group.write("POST /blocks", publish))
  router.read("GET /blocks/:id", show)
}

type NewCalls = List<NewCall> where 2 <= it.size <= 200
type NewTrips = List<NewTrip> where 1 <= it.size <= 100

data NewCall is Json { stop: NewName, at: Moment }
data NewTrip is Json { id: NewName, route: NewName, calls: NewCalls }
data NewBlock is Json { id: NewName, bus: NewName, trips: NewTrips }

pub data CallView is Json {
  stop: Text,
  bus: Text,
  scheduled: Moment,
  arrives: Moment,
  expected: Moment,
  latest: Moment,
}

pub data TripView is Json { id: Text, route: Text, canceled: Bool, calls: List<CallView> }
pub data BlockView { id: Text, trips: List<TripView> }
pub BlockView is Json

pub fn view(state: State, id: Str) -> BlockView {
  BlockView { id, trips: state.block(id).map(trip => trip_view(trip, state.allowance(trip.route))) }
}

fn trip_view(trip: Trip, allowance: Allowance) -> TripView {
  var calls = List<CallView>()
  for index, call in trip.calls {
    Call { stop, scheduled, expected, .. } = call
    calls.push(CallView {
      stop,
      bus: trip.bus_at(index),
      scheduled,
      arrives: call.arrives(),
      expected,
      latest: trip.latest_at(index, allowance),
    })
  }

  TripView { id: trip.id, route: trip.route, canceled: trip.is_canceled(), calls }
}

fn show(_: Staff<Text>, request: Request, id: Name) -> BlockView {
  database.read(request, state => {
    if not state.trips.has((id, 0)) { fail error.not_found() }
    view(state, id)
  })
}

// RFC 3339 has a year to spare at each end, so no delay takes a call beyond what it can write.
const year_1 = Moment.from_seconds(-62_135_596_800)
const year_9999 = Moment.from_seconds(253_370_764_800)

fn is_in_range(time: Moment) -> Bool { year_1 <= time < year_9999 }

fn publish(caller: Staff<Text>, request: Request, new: NewBlock) -> Response {
  final_calls = new.trips[new.trips.size - 1].calls
  kept_until = final_calls[final_calls.size - 1].at + retention.block_life
  var block = new.trips.map(trip => {
    calls = trip.calls.map(call => Call { stop: call.stop, scheduled: call.at, expected: call.at })
    Trip { id: trip.id, route: trip.route, planned_bus: new.bus, calls, kept_until }
  })

  if block.any(trip => trip.calls.any(call => not is_in_range(call.scheduled))) {
    fail error.new(422, "the times must be in the years 0001 to 9998", code: "out_of_range")
  }

  error.check(times.is_in_order(block), "the times must be in order", code: "out_of_order")
  ids = Set.of(block.map(trip => trip.id))
  error.check(ids.size == block.size, "each trip needs its own id", code: "repeated_trip")
  times.work_out_block(edit block)
  database.write(request, caller, (state, tx) => {
    if state.trips.count_under(new.id) > 0 {
      fail error.conflict("there is already a block with that id", code: "block_exists")
    }

    if block.any(trip => state.trips.count_by(it => it.id, trip.id) > 0) {
      fail error.conflict("there is already a trip with one of those ids", code: "trip_exists")
    }

    rematching.save_block(edit state, new.id, block, tx.now)
    fleet.check_bus_is_free(state, new.bus, new.id, tx.now)
    Created(view(state, new.id)).respond()
  })
}
