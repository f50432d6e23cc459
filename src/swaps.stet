// Orders and saves a swap's moves, and proves that they move no earlier report to another bus.
import error
import ./matching
import ./rematching
import ./report { Candidate, Report }
import ./state { is_explained, State, TripKey, Trips }
import ./timetable { Name, Place, Trip }

const max_swaps_per_trip = 100

// A bus takes over a block from this place on.
pub data Move { block: Text, from: Place, bus: Name }

fn Move.start(self) -> (Text, Size, Size) { (@block, @from.trip, @from.call) }

// A move overrides what was planned for later in its block, so a swap's moves have to be made in
// the order of their calls. Returns none if two are from the same call.
pub fn in_order_of_calls(moves: [Move]) -> List<Move>? {
  claim (result is not none) == moves.all_distinct(move => move.start())
  claim if result is some(ordered) {
    is_permutation(ordered, moves) and ordered.strictly_sorted((a, b) => a.start() < b.start())
  }

  ordered = moves.sorted_by(move => move.start())
  for index in 1..ordered.size {
    if ordered[index - 1].start() == ordered[index].start() { return none }
  }

  ordered
}

// However a swap's moves are listed, the same ones are made in the same order.
pub proof fn listing_has_no_say(one: [Move], other: [Move]) {
  require is_permutation(one, other)
  claim in_order_of_calls(one) == in_order_of_calls(other)

  if in_order_of_calls(one) is some(ours) and in_order_of_calls(other) is some(theirs) {
    same_members_sorted(ours, theirs, (a, b) => a.start() < b.start())
  }
}

// Gives the rest of a block to another bus.
pub fn save_move(edit state: State, id: Str, from: Place, bus: Name, since: Moment, now: Moment) {
  claim if succeeds and (old state).is_all_matched(now) {
    state.is_all_matched(now) and keeps_earlier_reports(old state, state, since)
  }

  claim if succeeds { only_rematches(old state, state, now) }

  // The new bus is saved as running the rest of the block, as far as where it was relieved.
  claim if succeeds {
    every position in 0..(old state).block(id).size {
      every call: Size {
        if (position, call) >= (from.trip, from.call)
            and not timetable.is_relieved(
              (old state).block(id)[position],
              position,
              call,
              from,
              since,
            ) {
          state.trips.row((id, position)) is some(trip) and trip.bus_at(call) == bus
        }
      }
    }
  }

  var block = state.block(id)
  timetable.swap_bus(edit block, from, bus, since)
  if block.any(trip => trip.swaps.size > max_swaps_per_trip) {
    fail error.conflict("that block has had too many swaps", code: "too_many_swaps")
  }

  rematching.save_block(edit state, id, block, now)

  prove every post: Report, seen: Candidate {
    if post.posted_at <= since {
      is_explained(state.trips, state.allowances, post, seen)
        == is_explained((old state).trips, (old state).allowances, post, seen)
    }
  }
}

// Whether each report that was posted by this time is still there, and is about the same buses.
pub spec fn keeps_earlier_reports(before: State, after: State, time: Moment) -> Bool {
  every id: Text {
    if before.reports.row(id) is some(was) and was.posted_at <= time {
      after.reports.row(id) is some(post)
        and post == Report { ..was, candidates: post.candidates }
        and every seen: Candidate { post.candidates.has(seen) == was.candidates.has(seen) }
    }
  }
}

// Whether the reports are as they were, apart from the candidates of those that aren't final.
pub spec fn only_rematches(before: State, after: State, now: Moment) -> Bool {
  every id: Text {
    after.reports.row(id) == before.reports.row(id)
      or (before.reports.row(id) is some(was)
        and now < was.sighting.seen_at + 12h
        and after.reports.row(id) is some(post)
        and post == Report { ..was, candidates: post.candidates })
  }
}
