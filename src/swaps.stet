// A swap gives the rest of a block to another bus. This follows one from its request down to the
// trips that it changes, and proves that it moves no earlier report to another bus.
import error
import json { Json }
import server/http { Request, Response, Staff }
import server/verbs { Verbs }
import ./blocks
import ./fleet
import ./names { Name, NewName }
import ./places { locate, Visit }
import ./recent
import ./rematching
import ./report { Candidate, Report }
import ./state { database, is_explained, State }
import ./timetable { Place, Swap, Trip }

const max_swaps_per_trip = 100

pub fn add_routes(edit router: http.Router<Text>) { router.write("POST /swaps", make_swap) }

data NewMove is Json { trip: Name, from_stop: Name, visit: Visit? = none, bus: NewName }
type Moves = List<NewMove> where 1 <= it.size <= 4

// One move brings in a spare bus, and two exchange a pair. `at` is for a swap that's entered late.
data NewSwap is Json { moves: Moves, at: Moment? = none }
data Swapped is Json { blocks: List<blocks.BlockView> }

fn make_swap(caller: Staff<Text>, request: Request, new: NewSwap) -> Response {
  database.write(request, caller, (state, tx) => {
    changed = make_moves(edit state, new, tx.now)
    http.json_of(200, Swapped { blocks: changed.map(id => blocks.view(state, id)) })
  })
}

// Returns the ids of the blocks that it changed.
fn make_moves(edit state: State, new: NewSwap, now: Moment) -> Set<Text> {
  // A fault stays with the physical bus: no report that was posted before the swap changes its
  // buses.
  claim if succeeds and (old state).is_all_matched(now) {
    state.is_all_matched(now) and keeps_earlier_reports(old state, state, min(new.at else now, now))
  }

  claim if succeeds { only_rematches(old state, state, now) }

  since = recent.time_or_now(new.at, now)
  listed = new.moves.map(move => {
    (block, from) = locate(state, move.trip, move.from_stop, move.visit)
    Move { block, from, bus: move.bus }
  })

  moves = in_order_of_calls(listed)
    else fail error.new(422, "two moves are from the same call", code: "duplicate_move")

  for move in moves {
    save_move(edit state, move.block, move.from, move.bus, since, now)
  }

  // This waits for the last move, since a bus is on two blocks halfway through an exchange.
  for move in moves { fleet.check_bus_is_free(state, move.bus, move.block, now) }
  Set.of(listed.map(move => move.block))
}

// A bus takes over a block from this place on.
data Move { block: Text, from: Place, bus: Name }

fn Move.start(self) -> (Text, Size, Size) { (@block, @from.trip, @from.call) }

// A move overrides what was planned for later in its block, so a swap's moves have to be made in
// the order of their calls. Returns none if two are from the same call.
fn in_order_of_calls(moves: [Move]) -> List<Move>? {
  claim (result is not none) == moves.all_distinct(move => move.start())
  claim if result is some(ordered) {
    is_permutation(ordered, moves) and ordered.strictly_sorted((a, b) => a.start() < b.start())
  }

  ordered = moves.sorted_by(move => move.start())
  for index in 1..ordered.size {
    if ordered[index - 1].start() == ordered[index].start() { return none }
  }

  ordered
}

// However a swap's moves are listed, the same ones are made in the same order.
pub proof fn listing_has_no_say(one: [Move], other: [Move]) {
  require is_permutation(one, other)
  claim in_order_of_calls(one) == in_order_of_calls(other)

  if in_order_of_calls(one) is some(ours) and in_order_of_calls(other) is some(theirs) {
    same_members_sorted(ours, theirs, (a, b) => a.start() < b.start())
  }
}

// Saves one move, and matches again each report that it may matter to.
fn save_move(edit state: State, id: Str, from: Place, bus: Name, since: Moment, now: Moment) {
  claim if succeeds and (old state).is_all_matched(now) {
    state.is_all_matched(now) and keeps_earlier_reports(old state, state, since)
  }

  claim if succeeds { only_rematches(old state, state, now) }

  // The new bus is saved as running the rest of the block, as far as where it was relieved.
  claim if succeeds {
    every position in 0..(old state).block(id).size {
      every call: Size {
        if (position, call) >= (from.trip, from.call)
            and not is_relieved((old state).block(id)[position], position, call, from, since) {
          state.trips.row((id, position)) is some(trip) and trip.bus_at(call) == bus
        }
      }
    }
  }

  var block = state.block(id)
  swap_bus(edit block, from, bus, since)
  if block.any(trip => trip.swaps.size > max_swaps_per_trip) {
    fail error.conflict("that block has had too many swaps", code: "too_many_swaps")
  }

  rematching.save_block(edit state, id, block, now)

  prove every report: Report, seen: Candidate {
    if report.posted_at <= since {
      is_explained(state.trips, state.allowances, report, seen)
        == is_explained((old state).trips, (old state).allowances, report, seen)
    }
  }
}

// Whether each report that was posted by this time is still there, and is about the same buses.
spec fn keeps_earlier_reports(before: State, after: State, time: Moment) -> Bool {
  every id: Text {
    if before.reports.row(id) is some(was) and was.posted_at <= time {
      after.reports.row(id) is some(report)
        and report == Report { ..was, candidates: report.candidates }
        and every seen: Candidate { report.candidates.has(seen) == was.candidates.has(seen) }
    }
  }
}

// Whether the reports are as they were, apart from the candidates of those that aren't final.
spec fn only_rematches(before: State, after: State, now: Moment) -> Bool {
  every id: Text {
    after.reports.row(id) == before.reports.row(id)
      or (before.reports.row(id) is some(was)
        and now < was.sighting.seen_at + 12h
        and after.reports.row(id) is some(report)
        and report == Report { ..was, candidates: report.candidates })
  }
}

// Gives the rest of a block to another bus. If that's entered late, a newer swap from farther along
// still stands, but one that covers the same place is taken to be a mistake, and is overridden.
pub fn swap_bus(edit block: List<Trip>, from: Place, bus: Name, since: Moment) {
  claim block.size == (old block).size
  claim every index, trip in block { trip == Trip { ..(old block)[index], swaps: trip.swaps } }

  // The new bus runs nothing before that place, and the rest of the block until it was relieved.
  claim every index in 0..block.size {
    every call: Size {
      if (index, call) < (from.trip, from.call) {
        block[index].bus_at(call) == (old block)[index].bus_at(call)
      } else if not is_relieved((old block)[index], index, call, from, since) {
        block[index].bus_at(call) == bus
      }
    }
  }

  // It does so from `since` on, and doesn't rewrite which bus was where before that.
  claim every index in 0..block.size {
    every call: Size, time: Moment {
      if time <= since or (index, call) < (from.trip, from.call) {
        block[index].bus_as_of(call, time) == (old block)[index].bus_as_of(call, time)
      } else if not is_relieved((old block)[index], index, call, from, since) {
        block[index].bus_as_of(call, time) == bus
      }
    }
  }

  // A swap that's entered late leaves a call with the bus that took over after it, farther along.
  claim every index in 0..block.size {
    every call: Size {
      if (old block)[index].swaps.last_where(it => it.from_call <= call) is some(other)
          and other.since > since
          and other.start is some(start)
          and (start.trip, start.call) > (from.trip, from.call) {
        block[index].bus_at(call) == other.bus
      }
    }
  }

  for index, edit trip in block {
    if index < from.trip { continue }
    from_call = if index == from.trip { from.call } else { 0 }
    add_swap(edit trip, Swap { from_call, bus, since, start: from })
  }
}

// Whether a swap that's newer, and starts farther along than `from`, covers this call of the trip
// at this index, or is overridden by one that does.
spec fn is_relieved(trip: Trip, index: Int, call: Int, from: Place, since: Moment) -> Bool {
  any position, other in trip.swaps {
    other.since > since
      and (other.from_call > (if index == from.trip { from.call } else { 0 })
        or (other.start is some(start) and (start.trip, start.call) > (from.trip, from.call)))
      and any later in position..trip.swaps.size { trip.swaps[later].from_call <= call }
  }
}

fn add_swap(edit trip: Trip, take change: Swap) {
  claim trip == Trip { ..old trip, swaps: trip.swaps }
  claim every call: Size {
    if call < change.from_call { trip.bus_at(call) == (old trip).bus_at(call) }
  }

  claim every call: Size, time: Moment {
    if call < change.from_call or time <= change.since {
      trip.bus_as_of(call, time) == (old trip).bus_as_of(call, time)
    }
  }

  claim if not (old trip).swaps.any(
    other => other.since > change.since and starts_beyond(other, change)
  ) {
    trip.swaps == (old trip).swaps + [change]
  }

  claim every call: Size {
    is_kept = any position, other in (old trip).swaps {
      other.since > change.since
        and starts_beyond(other, change)
        and any later in position..(old trip).swaps.size {
          (old trip).swaps[later].from_call <= call
        }
    }

    if call >= change.from_call and not is_kept {
      trip.bus_at(call) == change.bus and every time: Moment {
        if time > change.since { trip.bus_as_of(call, time) == change.bus }
      }
    }
  }

  claim every call: Size {
    if (old trip).swaps.last_where(it => it.from_call <= call) is some(other)
        and other.since > change.since
        and starts_beyond(other, change) {
      trip.bus_at(call) == other.bus
    }
  }

  // It goes after each swap that covers its start, and then before the first that's newer.
  var position = (trip.swaps.find_last_where(other => not starts_beyond(other, change)) else -1) + 1
  while position < trip.swaps.size and trip.swaps[position].since <= change.since { position += 1 }
  trip.swaps.insert(position, change)
}

// Whether one swap begins farther along the block than the other. Both are copies on one trip.
fn starts_beyond(one: Swap, other: Swap) -> Bool {
  one.from_call > other.from_call
    or (one.start is some(mine)
      and other.start is some(theirs)
      and (mine.trip, mine.call) > (theirs.trip, theirs.call))
}
