// Works out a block's times from its schedule and its delays: when the bus leaves each call, and
// when it arrives if it's held there or is waiting between trips.
part lateness

import ./timetable { Call, MinutesLate, Trip }

// How long before a trip's scheduled start its bus may be seen waiting for it.
const max_wait = 30m

// Returns whether time never runs backward, within a trip or from one trip to the next.
pub fn is_in_order(block: [Trip]) -> Bool {
  claim result == runs_in_order(block)

  for index, trip in block {
    if index > 0 and trip.calls[0].scheduled < block[index - 1].last_call().scheduled {
      return false
    }

    for at in 1..trip.calls.size {
      if trip.calls[at].scheduled < trip.calls[at - 1].scheduled { return false }
    }
  }

  true
}

// Works out when the bus arrives at and leaves each call, from the schedule and the delays.
pub fn work_out_block(edit block: List<Trip>) {
  claim block.size == (old block).size
  claim every index, trip in block {
    has_same_plan(trip, (old block)[index])
      and has_same_delays(trip.calls, (old block)[index].calls)
      and trip.departed == (old block)[index].departed
  }

  claim every index, trip in block { is_worked_out(trip.calls, bus_is_free_for(block, index)) }
  claim has_right_arrivals(block)

  var bus_is_free = block[0].calls[0].scheduled
  for index in 0..block.size {
    invariant bus_is_free == bus_is_free_for(block, index)

    is_waiting = index > 0 and block[index].calls[0].stop == block[index - 1].last_call().stop
    work_out_expected(edit block[index].calls, bus_is_free)
    work_out_arrivals(edit block[index].calls, bus_is_free, is_waiting)
    bus_is_free = block[index].last_call().expected
  }
}

// A trip starts late if its layover doesn't absorb the last trip's delay, unless a dispatcher has
// said otherwise.
fn work_out_expected(edit calls: [Call], bus_is_free: Moment) {
  require calls.size > 0
  claim has_same_delays(calls, old calls)
  claim is_worked_out(calls, bus_is_free)

  var late = max(bus_is_free - calls[0].scheduled, 0s)
  for index, edit call in calls {
    invariant late == lateness(old calls, index - 1, bus_is_free)

    if call.delay is some(delay) { late = 1m * delay.minutes }
    call.expected = call.scheduled + late
  }

  // A bus that has made up time can't still be due at the stops behind it.
  for index in reverse 1..calls.size {
    invariant every at in 0..calls.size {
      own = own_time(old calls, at, bus_is_free)
      calls[at].expected
        == if at < index - 1 or at == calls.size - 1 {
          own
        } else {
          min(own, calls[at + 1].expected)
        }
    }

    calls[index - 1].expected = min(calls[index - 1].expected, calls[index].expected)
  }
}

// `is_waiting` says that the bus spends its layover at this trip's first stop.
fn work_out_arrivals(edit calls: [Call], bus_is_free: Moment, is_waiting: Bool) {
  claim every at, call in calls {
    call == Call { ..(old calls)[at], earliest_arrival: call.earliest_arrival }
  }

  claim arrives_when_it_can(calls, bus_is_free, is_waiting)

  for index in 0..calls.size {
    calls[index].earliest_arrival = if index == 0 and is_waiting {
      max(bus_is_free, calls[0].scheduled - max_wait)
    } else if calls[index].is_held() {
      start_of_hold(calls, index, bus_is_free)
    } else {
      none
    }
  }
}

// A held bus arrives as late as it was at the stop before, or as its last trip made it.
fn start_of_hold(calls: [Call], at: Size, bus_is_free: Moment) -> Moment {
  if at == 0 { return max(calls[0].scheduled, bus_is_free) }
  calls[at].scheduled + (calls[at - 1].expected - calls[at - 1].scheduled)
}
