// Trips as they're stored, and what they say about which bus is where, and when. A block is one
// vehicle's day: the trips that it runs, one after another.
import server/store
import ./allowance { Allowance }
import ./names { Name }

// A bus that runs early has a negative delay.
pub type MinutesLate = Int where -60 <= it <= 720

// A dispatcher's word that a trip is this late from a call on, and whether the bus is held there.
pub data Delay { minutes: MinutesLate, is_held: Bool }

// A trip's visit to one stop. A trip that runs in a loop may call at a stop more than once.
// `times.work_out_block` sets the last two fields, from the block's schedule and its delays.
pub data Call {
  stop: Name,
  scheduled: Moment,
  delay: Delay? = none,
  expected: Moment,                  // when the bus leaves
  earliest_arrival: Moment? = none,  // when it could get here, or none if it comes as it leaves
}

pub fn Call.is_held(self) -> Bool { @delay is some(delay) and delay.is_held }

pub fn Call.arrives(self) -> Moment { min(@earliest_arrival else @expected, @expected) }

// A call as older releases saved it, when `held_from` stood for both a hold and a wait.
data CallV1 {
  stop: Name,
  scheduled: Moment,
  expected: Moment,
  reported: MinutesLate? = none,
  held_from: Moment? = none,
}

pub CallV1 is store.Row

pub Call is store.Row {
  version = 2

  // A wait that has a delay of its own is read as held too, which doesn't move its arrival.
  fn upgrade(take saved: CallV1) -> Call {
    CallV1 { stop, scheduled, expected, reported, held_from } = take saved
    delay = reported.map(minutes => Delay { minutes, is_held: held_from is not none })
    Call { stop, scheduled, delay, expected, earliest_arrival: held_from }
  }
}

// A place in a vehicle's day: the index of a trip in its block, and of a call in that trip.
pub data Place { trip: Size, call: Size }

// Another bus runs the trip from the call with this index on. The change was made at `since`.
// Each trip that it covers has a copy, and `start` is where in the block the first of those begins.
// Swaps that an older version saved don't have that.
pub data Swap { from_call: Size, bus: Name, since: Moment, start: Place? = none }

// A dispatcher's word that the bus had left the call with this index by a time.
pub data Departed { call: Size, by: Moment }

// Each swap overrides those that are before it in the list.
pub data Trip {
  id: Name,
  route: Name,
  planned_bus: Name,
  calls: List<Call>,
  swaps: List<Swap> = [],
  departed: List<Departed> = [],
  canceled_at: Moment? = none,
  kept_until: Moment,  // the same for each trip of a block
} where calls.size >= 2

pub fn Trip.is_canceled(self) -> Bool { @canceled_at is not none }

// Returns the calls at which someone can board, which is all but the last. A canceled trip has
// none.
pub fn Trip.boarding_calls(self) -> [Call] {
  @calls[..if @is_canceled() { 0 } else { @calls.size - 1 }]
}

pub fn Trip.last_call(self) -> Call { @calls[@calls.size - 1] }

// Returns the last moment at which the bus may be at this call, given its route's allowance.
pub fn Trip.latest_at(self, call: Size, allowance: Allowance) -> Moment {
  require call < @calls.size
  claim every time: Moment {
    (time <= result) == may_be_there_until(self, call, allowance, time)
  }

  claim @calls[call].expected <= result <= @calls[call].expected + allowance.bound()

  expected = @calls[call].expected
  var latest = expected + 1m * allowance.minutes_at(expected)
  for left in @departed {
    if left.call >= call { latest = min(latest, left.by) }
  }

  max(latest, expected)
}

// Returns the last moment at which a rider's window may begin, and still fit this call. If the
// trip was canceled before the bus got there, that's the moment of the cancellation.
pub fn Trip.last_window_start(self, call: Size, allowance: Allowance) -> Moment {
  require call < @calls.size
  claim every time: Moment {
    (time <= result)
      == (time <= @latest_at(call, allowance) and not is_called_off(self, call, time))
  }

  latest = @latest_at(call, allowance)
  canceled_at = @canceled_at else return latest
  has_reached = @has_reached(call, canceled_at)
  min(latest, if has_reached { max(canceled_at, @calls[call].expected) } else { canceled_at })
}

// A departure is never entered before its call's expected time, but it can still be before the
// arrival. A later delay on the trip before moves the call and leaves the departure, and older
// releases saved early ones.
fn Trip.has_reached(self, call: Size, time: Moment) -> Bool {
  @calls[call].arrives() <= time or @departed.any(left => left.call >= call and left.by < time)
}

// Whether a bus may be at a call until this time. It may be late by as much as its allowance at
// the expected time, unless a dispatcher has said that it had left there, or a stop farther along.
spec fn may_be_there_until(trip: Trip, call: Int, allowance: Allowance, time: Moment) -> Bool {
  trip.calls.get(call)?.expected is some(expected)
    and (time <= expected
      or (time - expected <= 1m * allowance.minutes_at(expected)
        and every left in trip.departed { left.call < call or time <= left.by }))
}

// Whether an earlier cancellation keeps the bus from being at a call from this time on. Either the
// bus hadn't got there by then, or it had, and is no longer due there.
pub spec fn is_called_off(trip: Trip, call: Int, time: Moment) -> Bool {
  trip.canceled_at is some(canceled)
    and canceled < time
    and trip.calls.get(call) is some(at_stop)
    and ((canceled < at_stop.arrives()
        and every left in trip.departed { left.call < call or canceled <= left.by })
      or at_stop.expected < time)
}

// Returns the bus that leaves this call.
pub fn Trip.bus_at(self, call: Int) -> Name {
  @swaps.last_where(change => change.from_call <= call)?.bus else @planned_bus
}

// The bus that was down to leave this call at an earlier time.
pub spec fn Trip.bus_as_of(self, call: Int, time: Moment) -> Text {
  @swaps.last_where(change => change.from_call <= call and change.since < time)?.bus
    else @planned_bus
}

// Returns each bus that was down to leave this call at some time in a period, earliest first.
pub fn Trip.buses_between(self, call: Int, from: Moment, until: Moment) -> List<Text> {
  require from <= until
  claim every time: Moment {
    if from <= time <= until { result.has(@bus_as_of(call, time)) }
  }

  claim every bus in result {
    any time: Moment { from <= time <= until and @bus_as_of(call, time) == bus }
  }

  // This goes back in time, and has found the buses for every time after `latest`.
  var buses = List<Text>(), latest = until
  for index, change in reverse @swaps {
    invariant from <= latest <= until
    invariant every later in @swaps[index..] { later.from_call > call or later.since >= latest }
    invariant every time: Moment {
      if latest < time <= until { buses.has(@bus_as_of(call, time)) }
    }

    if change.from_call > call or change.since >= latest { continue }
    prove @bus_as_of(call, latest) == change.bus
    buses.insert(0, change.bus)
    if change.since < from { return buses }
    latest = change.since
  }

  buses.insert(0, @planned_bus)
  buses
}
