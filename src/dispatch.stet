// The routes by which dispatchers say how the day differs from the timetable.
import error
import json { Json }
import server/http { Request, Response, Staff }
import server/verbs { Verbs }
import ./blocks
import ./fleet
import ./recent
import ./rematching
import ./state { database, State }
import ./timetable { MinutesLate, Name, Place }

const max_swaps_per_trip = 100

pub fn add_routes(edit router: http.Router<Text>) {
  router.write("POST /delays", report_delay)
  router.write("POST /swaps", make_swap)
}

// Which of a trip's visits to a stop is meant, counting from 1. Only a loop needs it.
type Visit = Int where it >= 1

// Returns the id of the trip's block, and the place in it.
fn locate(state: State, trip_id: Str, stop: Str, visit: Visit?) -> (Text, Place) {
  ((block_id, position), trip) = state.trips.find(it => it.id, trip_id)
    else fail error.new(422, "there is no such trip", code: "unknown_trip")

  var visits = List<Int>()
  for index, call in trip.calls {
    if call.stop == stop { visits.push(index) }
  }

  if visits.size > 1 and visit is none {
    fail error.new(422, "the trip calls there more than once, so give a visit", code: "which_visit")
  }

  call = visits.get((visit else 1) - 1)
    else fail error.new(422, "the trip doesn't make that call", code: "not_on_trip")

  (block_id, Place { trip: position, call })
}

data NewDelay is Json {
  trip: Name,
  from_stop: Name,
  visit: Visit? = none,
  minutes_late: MinutesLate,
}

fn report_delay(caller: Staff<Text>, request: Request, new: NewDelay) -> Response {
  database.write(request, caller, (state, tx) => {
    (id, place) = locate(state, new.trip, new.from_stop, new.visit)
    var block = state.block(id)
    timetable.report_delay(edit block, place, new.minutes_late)
    rematching.save_block(edit state, id, block, tx.now)
    http.json_of(200, blocks.view(state, id))
  })
}

data Move is Json { trip: Name, from_stop: Name, visit: Visit? = none, bus: Name }
type Moves = List<Move> where 1 <= it.size <= 4

// One move brings in a spare bus, and two exchange a pair. `at` is for a swap that's entered late.
data NewSwap is Json { moves: Moves, at: Moment? = none }
data Swapped is Json { blocks: List<blocks.BlockView> }

fn make_swap(caller: Staff<Text>, request: Request, new: NewSwap) -> Response {
  database.write(request, caller, (state, tx) => {
    since = recent.time_or_now(new.at, tx.now)
    var given = List<(Text, Text)>()
    for move in new.moves {
      (id, place) = locate(state, move.trip, move.from_stop, move.visit)
      var block = state.block(id)
      timetable.swap_bus(edit block, place, move.bus, since)
      if block.any(trip => trip.swaps.size > max_swaps_per_trip) {
        fail error.conflict("that block has had too many swaps", code: "too_many_swaps")
      }

      rematching.save_block(edit state, id, block, tx.now)
      given.push((id, move.bus))
    }

    // This waits for the last move, since a bus is on two blocks halfway through an exchange.
    for (id, bus) in given { fleet.check_bus_is_free(state, bus, id, tx.now) }
    changed = Set.of(given.map(((id, _)) => id))
    http.json_of(200, Swapped { blocks: changed.map(id => blocks.view(state, id)) })
  })
}
