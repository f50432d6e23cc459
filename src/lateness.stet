// What a block's expected times have to be, as the documents put it, and what follows from that.
// Only proofs use this file.
part of times

// Whether the trips differ only in their delays and departures.
pub spec fn has_same_plan(trip: Trip, other: Trip) -> Bool {
  trip.id == other.id
    and trip.route == other.route
    and trip.planned_bus == other.planned_bus
    and trip.swaps == other.swaps
    and trip.canceled_at == other.canceled_at
    and trip.kept_until == other.kept_until
    and trip.calls.size == other.calls.size
    and every at, call in trip.calls {
      call.stop == other.calls[at].stop and call.scheduled == other.calls[at].scheduled
    }
}

// Whether the calls differ only in the times that are worked out.
spec fn has_same_delays(calls: [Call], others: [Call]) -> Bool {
  calls.size == others.size and every at, call in calls {
    call.stop == others[at].stop
      and call.scheduled == others[at].scheduled
      and call.delay == others[at].delay
  }
}

pub spec fn is_scheduled_in_order(calls: [Call]) -> Bool {
  every at in 1..calls.size { calls[at - 1].scheduled <= calls[at].scheduled }
}

pub spec fn runs_in_order(block: [Trip]) -> Bool {
  every index, trip in block {
    is_scheduled_in_order(trip.calls)
      and (index == 0
        or block[index - 1].calls[block[index - 1].calls.size - 1].scheduled
          <= trip.calls[0].scheduled)
  }
}

// When the bus is expected to have finished the trip before this one.
pub spec fn bus_is_free_for(block: [Trip], index: Int) -> Moment {
  if 0 < index <= block.size {
    calls = block[index - 1].calls
    calls[calls.size - 1].expected
  } else {
    block.first()?.calls.first()?.scheduled else Moment.epoch()
  }
}

// How late a trip is at a call: as the nearest delay at or behind it says, or else as late as it
// had to start.
spec fn lateness(calls: [Call], at: Int, bus_is_free: Moment) -> Duration {
  decreases at + 1

  if at < 0 or at >= calls.size {
    return if calls.size > 0 and bus_is_free > calls[0].scheduled {
      bus_is_free - calls[0].scheduled
    } else {
      0s
    }
  }

  if calls[at].delay is some(delay) {
    1m * delay.minutes
  } else {
    lateness(calls, at - 1, bus_is_free)
  }
}

spec fn own_time(calls: [Call], at: Int, bus_is_free: Moment) -> Moment {
  (calls.get(at)?.scheduled else bus_is_free) + lateness(calls, at, bus_is_free)
}

// Whether each call is expected as late as the trip is there, or with the next call if that's
// sooner.
pub spec fn is_worked_out(calls: [Call], bus_is_free: Moment) -> Bool {
  every at, call in calls {
    own = own_time(calls, at, bus_is_free)
    call.expected == if at == calls.size - 1 { own } else { min(own, calls[at + 1].expected) }
  }
}

// Whether the trip at this index starts at the stop where the one before it ends.
spec fn starts_where_last_ended(block: [Trip], index: Int) -> Bool {
  0 < index < block.size
    and block[index].calls[0].stop == block[index - 1].calls[block[index - 1].calls.size - 1].stop
}

// Whether a bus that waits for its trip arrives when it's free, but at most 30 minutes ahead of the
// schedule, and a held bus arrives as late as it was at the stop before, or as it had to start.
// Neither arrives after it leaves, and any other arrives as it leaves.
spec fn arrives_when_it_can(calls: [Call], bus_is_free: Moment, is_waiting: Bool) -> Bool {
  every at, call in calls {
    late = if at == 0 {
      max(bus_is_free - call.scheduled, 0s)
    } else {
      calls[at - 1].expected - calls[at - 1].scheduled
    }

    call.arrives()
      == if at == 0 and is_waiting {
        min(max(bus_is_free, call.scheduled - 30m), call.expected)
      } else if call.delay?.is_held != some(true) {
        call.expected
      } else {
        min(call.scheduled + late, call.expected)
      }
  }
}

pub spec fn has_right_arrivals(block: [Trip]) -> Bool {
  every index, trip in block {
    arrives_when_it_can(
      trip.calls,
      bus_is_free_for(block, index),
      starts_where_last_ended(block, index),
    )
  }
}

// Whether no call is due before the one behind it, or is over an hour early or 12 hours late.
pub spec fn is_in_bounds(calls: [Call]) -> Bool {
  every at, call in calls {
    (at == 0 or calls[at - 1].expected <= call.expected)
      and call.scheduled - 1h <= call.expected <= call.scheduled + 12h
  }
}

pub proof fn last_delay_is_exact(
  calls: [Call],
  bus_is_free: Moment,
  from: Size,
  minutes: MinutesLate,
) {
  require is_worked_out(calls, bus_is_free)
  require every at, call in calls {
    if at >= from {
      call.delay?.minutes == if at == from { some(minutes) } else { none }
    }
  }

  claim if is_scheduled_in_order(calls) {
    every at, call in calls {
      if at >= from { call.expected == call.scheduled + 1m * minutes }
    }
  }

  prove every at in from..calls.size { lateness(calls, at, bus_is_free) == 1m * minutes }
}

pub proof fn delays_stay_in_bounds(block: [Trip], index: Size) {
  require runs_in_order(block), index < block.size
  require every i, trip in block { is_worked_out(trip.calls, bus_is_free_for(block, i)) }
  claim is_in_bounds(block[index].calls)

  if index > 0 { delays_stay_in_bounds(block, index - 1) }
  trip_stays_in_bounds(block[index].calls, bus_is_free_for(block, index))
}

proof fn trip_stays_in_bounds(calls: [Call], bus_is_free: Moment) {
  require is_worked_out(calls, bus_is_free), is_scheduled_in_order(calls)
  require calls.size > 0 and bus_is_free <= calls[0].scheduled + 12h
  claim is_in_bounds(calls)

  prove every at in 0..calls.size { -1h <= lateness(calls, at, bus_is_free) <= 12h }
}

// Whether the calls have the same schedule and are said to be as late, held or not.
spec fn is_as_late(calls: [Call], others: [Call]) -> Bool {
  calls.size == others.size and every at, call in calls {
    call.scheduled == others[at].scheduled and call.delay?.minutes == others[at].delay?.minutes
  }
}

// Holds have no say in when a bus is expected to leave any call of the trip at this index.
pub proof fn holds_move_no_expected_time(block: [Trip], other: [Trip], index: Size) {
  require index < block.size, other.size == block.size
  require every i, trip in block { is_as_late(trip.calls, other[i].calls) }
  require every i, trip in block { is_worked_out(trip.calls, bus_is_free_for(block, i)) }
  require every i, trip in other { is_worked_out(trip.calls, bus_is_free_for(other, i)) }
  claim every at, call in block[index].calls { call.expected == other[index].calls[at].expected }

  if index > 0 { holds_move_no_expected_time(block, other, index - 1) }
  same_times_from(block[index].calls, other[index].calls, bus_is_free_for(block, index), 0)
}

proof fn same_times_from(calls: [Call], others: [Call], bus_is_free: Moment, from: Size) {
  require is_as_late(calls, others), from <= calls.size
  require is_worked_out(calls, bus_is_free), is_worked_out(others, bus_is_free)
  decreases calls.size - from
  claim every at in from..calls.size { calls[at].expected == others[at].expected }

  if from < calls.size { same_times_from(calls, others, bus_is_free, from + 1) }
}
