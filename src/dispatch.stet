// The routes by which dispatchers say how the day differs from the timetable.
import error
import json { Json }
import server/http { Request, Response, Staff }
import server/verbs { Verbs }
import ./blocks
import ./fleet
import ./recent
import ./rematching
import ./state { database, State }
import ./swaps
import ./timetable { MinutesLate, Name, NewName, Place }

pub fn add_routes(edit router: http.Router<Text>) {
  router.write("POST /delays", report_delay)
  router.write("POST /departures", report_departure)
  router.write("POST /swaps", make_swap)
  router.write("PUT /trips/:id/cancellation", cancel_trip)
  router.write("DELETE /trips/:id/cancellation", put_trip_back)
}

// Which of a trip's visits to a stop is meant, counting from 1. Only a loop needs it.
type Visit = Int where it >= 1

// Returns the id of the trip's block, and the place in it.
fn locate(state: State, trip_id: Str, stop: Str, visit: Visit?) -> (Text, Place) {
  ((block_id, position), trip) = state.trips.find(it => it.id, trip_id)
    else fail error.new(422, "there is no such trip", code: "unknown_trip")

  var visits = List<Int>()
  for index, call in trip.calls {
    if call.stop == stop { visits.push(index) }
  }

  if visits.size > 1 and visit is none {
    fail error.new(422, "the trip calls there more than once, so give a visit", code: "which_visit")
  }

  call = visits.get((visit else 1) - 1)
    else fail error.new(422, "the trip doesn't make that call", code: "not_on_trip")

  (block_id, Place { trip: position, call })
}

data NewDelay is Json {
  trip: Name,
  from_stop: Name,
  visit: Visit? = none,
  minutes_late: MinutesLate,
  held: Bool?? = none,  // It may be left out, but not null.
}

fn report_delay(caller: Staff<Text>, request: Request, new: NewDelay) -> Response {
  held: Bool? = if new.held is some(sent) {
    error.check_field("held", sent, "is null")
  } else {
    none
  }

  database.write(request, caller, (state, tx) => {
    (id, place) = locate(state, new.trip, new.from_stop, new.visit)
    var block = state.block(id)
    timetable.enter_delay(edit block, place, new.minutes_late, held)
    rematching.save_block(edit state, id, block, tx.now)
    http.json_of(200, blocks.view(state, id))
  })
}

data NewDeparture is Json { trip: Name, from_stop: Name, visit: Visit? = none, at: Moment? = none }

fn report_departure(caller: Staff<Text>, request: Request, new: NewDeparture) -> Response {
  database.write(request, caller, (state, tx) => {
    left_by = recent.time_or_now(new.at, tx.now)
    (id, place) = locate(state, new.trip, new.from_stop, new.visit)
    var block = state.block(id)
    if left_by < block[place.trip].calls[place.call].expected {
      fail error.new(
        422,
        "that's before the bus is expected to leave, so enter a delay first",
        code: "before_expected",
      )
    }

    block[place.trip].note_departure(place.call, left_by)
    rematching.save_block(edit state, id, block, tx.now)
    http.json_of(200, blocks.view(state, id))
  })
}

fn cancel_trip(caller: Staff<Text>, request: Request, id: Name) -> Response {
  set_canceled(caller, request, id, is_canceled: true)
}

fn put_trip_back(caller: Staff<Text>, request: Request, id: Name) -> Response {
  set_canceled(caller, request, id, is_canceled: false)
}

fn set_canceled(
  caller: Staff<Text>,
  request: Request,
  trip_id: Str,
  is_canceled: Bool,
) -> Response {
  database.write(request, caller, (state, tx) => {
    (key, _) = error.found(state.trips.find(it => it.id, trip_id))
    rematching.save_cancellation(edit state, key, is_canceled, tx.now)
    http.json_of(200, blocks.view(state, key.0))
  })
}

data NewMove is Json { trip: Name, from_stop: Name, visit: Visit? = none, bus: NewName }
type Moves = List<NewMove> where 1 <= it.size <= 4

// One move brings in a spare bus, and two exchange a pair. `at` is for a swap that's entered late.
data NewSwap is Json { moves: Moves, at: Moment? = none }
data Swapped is Json { blocks: List<blocks.BlockView> }

fn make_swap(caller: Staff<Text>, request: Request, new: NewSwap) -> Response {
  database.write(request, caller, (state, tx) => {
    changed = make_moves(edit state, new, tx.now)
    http.json_of(200, Swapped { blocks: changed.map(id => blocks.view(state, id)) })
  })
}

// Returns the ids of the blocks that it changed.
fn make_moves(edit state: State, new: NewSwap, now: Moment) -> Set<Text> {
  // A fault stays with the physical bus: no report that was posted before the swap changes its
  // buses.
  claim if succeeds and (old state).is_all_matched(now) {
    state.is_all_matched(now)
      and swaps.keeps_earlier_reports(old state, state, min(new.at else now, now))
  }

  claim if succeeds { swaps.only_rematches(old state, state, now) }

  since = recent.time_or_now(new.at, now)
  listed = new.moves.map(move => {
    (block, from) = locate(state, move.trip, move.from_stop, move.visit)
    swaps.Move { block, from, bus: move.bus }
  })

  moves = swaps.in_order_of_calls(listed)
    else fail error.new(422, "two moves are from the same call", code: "duplicate_move")

  for move in moves {
    swaps.save_move(edit state, move.block, move.from, move.bus, since, now)
  }

  // This waits for the last move, since a bus is on two blocks halfway through an exchange.
  for move in moves { fleet.check_bus_is_free(state, move.bus, move.block, now) }
  Set.of(listed.map(move => move.block))
}
