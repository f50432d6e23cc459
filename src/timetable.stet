// Trips, and where each is expected when. A block is one vehicle's day: the trips that it runs, one
// after another.
part lateness

import server/store
import ./allowance { Allowance }

// The id of a route, a stop, a trip, a block or a bus. It has to fit in one segment of a URL.
pub type Name = Text where is_name(it), "must have 1 to 64 bytes, and no slash or control character"

fn is_name(text: Str) -> Bool {
  1 <= text.size <= 64
    and text != "."
    and text != ".."
    and text.bytes.all(byte => byte >= ' ' and byte != 127 and byte != '/' and byte != '\\')
}

// An id that's about to be stored. Older data may have Names that no URL reaches.
pub type NewName = Name
  where is_reachable(it), "must have 1 to 64 bytes, and no slash or control character"

// The router takes a semicolon to end a dot segment, even if it's escaped. It takes U+FFFD alone
// for a segment that it couldn't decode.
fn is_reachable(name: Str) -> Bool {
  name != "\u{fffd}" and name.split(';').all(piece => piece != "." and piece != "..")
}

// A bus that runs early has a negative delay.
pub type MinutesLate = Int where -60 <= it <= 720

// How long before a trip's scheduled start its bus may be seen waiting for it.
const max_wait = 30m

// A dispatcher's word that a trip is this late from a call on, and whether the bus is held there.
pub data Delay { minutes: MinutesLate, is_held: Bool }

// A trip's visit to one stop. A trip that runs in a loop may call at a stop more than once.
// `work_out_block` sets the last two fields, from the block's schedule and its delays.
pub data Call {
  stop: Name,
  scheduled: Moment,
  delay: Delay? = none,
  expected: Moment,                  // when the bus leaves
  earliest_arrival: Moment? = none,  // when it could get here, or none if it comes as it leaves
}

pub fn Call.is_held(self) -> Bool { @delay is some(delay) and delay.is_held }

pub fn Call.arrives(self) -> Moment { min(@earliest_arrival else @expected, @expected) }

// A call as older releases saved it, when `held_from` stood for both a hold and a wait.
data CallV1 {
  stop: Name,
  scheduled: Moment,
  expected: Moment,
  reported: MinutesLate? = none,
  held_from: Moment? = none,
}

pub CallV1 is store.Row

pub Call is store.Row {
  version = 2

  // A wait that has a delay of its own is read as held too, which doesn't move its arrival.
  fn upgrade(take saved: CallV1) -> Call {
    CallV1 { stop, scheduled, expected, reported, held_from } = take saved
    delay = reported.map(minutes => Delay { minutes, is_held: held_from is not none })
    Call { stop, scheduled, delay, expected, earliest_arrival: held_from }
  }
}

// Another bus runs the trip from the call with this index on. The change was made at `since`.
// Each trip that it covers has a copy, and `start` is where in the block the first of those begins.
// Swaps that an older version saved don't have that.
pub data Swap { from_call: Size, bus: Name, since: Moment, start: Place? = none }

// A dispatcher's word that the bus had left the call with this index by a time.
pub data Departed { call: Size, by: Moment }

// Each swap overrides those that are before it in the list.
pub data Trip {
  id: Name,
  route: Name,
  planned_bus: Name,
  calls: List<Call>,
  swaps: List<Swap> = [],
  departed: List<Departed> = [],
  canceled_at: Moment? = none,
  kept_until: Moment,  // the same for each trip of a block
} where calls.size >= 2

pub fn Trip.is_canceled(self) -> Bool { @canceled_at is not none }

// Cancels the trip or puts it back. Canceling it again keeps the first time.
pub fn Trip.set_canceled(edit self, is_canceled: Bool, now: Moment) {
  @canceled_at = if is_canceled { @canceled_at else now } else { none }
}

// Returns whether time never runs backward, within a trip or from one trip to the next.
pub fn is_in_order(block: [Trip]) -> Bool {
  claim result == runs_in_order(block)

  for index, trip in block {
    if index > 0 and trip.calls[0].scheduled < block[index - 1].last_call().scheduled {
      return false
    }

    for at in 1..trip.calls.size {
      if trip.calls[at].scheduled < trip.calls[at - 1].scheduled { return false }
    }
  }

  true
}

// Returns the calls at which someone can board, which is all but the last. A canceled trip has
// none.
pub fn Trip.departures(self) -> [Call] {
  @calls[..if @is_canceled() { 0 } else { @calls.size - 1 }]
}

pub fn Trip.last_call(self) -> Call { @calls[@calls.size - 1] }

// Returns the last moment at which the bus may be at this call, given its route's allowance.
pub fn Trip.latest_at(self, call: Size, allowance: Allowance) -> Moment {
  require call < @calls.size
  claim every time: Moment {
    (time <= result) == may_be_there_until(self, call, allowance, time)
  }

  claim @calls[call].expected <= result <= @calls[call].expected + allowance.bound()

  expected = @calls[call].expected
  var latest = expected + 1m * allowance.minutes_at(expected)
  for left in @departed {
    if left.call >= call { latest = min(latest, left.by) }
  }

  max(latest, expected)
}

// Returns the last moment at which a rider's window may begin, and still fit this call. If the
// trip was canceled before the bus got there, that's the moment of the cancellation.
pub fn Trip.visible_until(self, call: Size, allowance: Allowance) -> Moment {
  require call < @calls.size
  claim every time: Moment {
    (time <= result)
      == (time <= @latest_at(call, allowance) and not is_called_off(self, call, time))
  }

  latest = @latest_at(call, allowance)
  canceled_at = @canceled_at else return latest
  has_reached = @has_reached(call, canceled_at)
  min(latest, if has_reached { max(canceled_at, @calls[call].expected) } else { canceled_at })
}

// A departure is never entered before its call's expected time, but it can still be before the
// arrival. A later delay on the trip before moves the call and leaves the departure, and older
// releases saved early ones.
fn Trip.has_reached(self, call: Size, time: Moment) -> Bool {
  @calls[call].arrives() <= time or @departed.any(left => left.call >= call and left.by < time)
}

// Replaces any departure that was entered for the same call.
pub fn Trip.note_departure(edit self, call: Size, by: Moment) {
  require call < @calls.size
  proved require @calls[call].expected <= by

  // The bus is no longer due there after that time, whatever its allowance.
  claim every allowance: Allowance { @latest_at(call, allowance) <= by }

  claim self == Trip { ..old self, departed: @departed }
  claim every left: Departed {
    @departed.has(left) == if left.call == call { left.by == by } else { (old @departed).has(left) }
  }

  @departed.retain(other => other.call != call)
  @departed.push(Departed { call, by })
}

// A place in a vehicle's day: the index of a trip in its block, and of a call in that trip.
pub data Place { trip: Size, call: Size }

// Records that a trip is this late from a place on. That replaces what was said about the rest of
// the trip, including any holds and departures. But if `held` isn't given, a hold at that very
// place stays.
pub fn enter_delay(edit block: List<Trip>, from: Place, minutes: MinutesLate, held: Bool?) {
  claim block.size == (old block).size
  claim every index, trip in block { has_same_plan(trip, (old block)[index]) }

  // The delays and holds on other trips, and at the stops behind that place, still stand.
  claim every index, trip in block {
    every at, call in trip.calls {
      was = (old block)[index].calls[at]
      call.delay
        == if index != from.trip or at < from.call {
          was.delay
        } else if at == from.call {
          some(Delay { minutes, is_held: held else was.delay?.is_held else false })
        } else {
          none
        }
    }
  }

  // The same goes for departures.
  claim every index, trip in block {
    every left: Departed {
      trip.departed.has(left)
        == ((index != from.trip or left.call < from.call) and (old block)[index].departed.has(left))
    }
  }

  claim has_right_arrivals(block)

  // Every expected time follows from what has been said.
  claim every index, trip in block { is_worked_out(trip.calls, bus_is_free_for(block, index)) }

  // From that place on, the trip is exactly as late as the dispatcher said.
  claim if is_scheduled_in_order(block[from.trip].calls) {
    every at, call in block[from.trip].calls {
      if at >= from.call { call.expected == call.scheduled + 1m * minutes }
    }
  }

  // However delays pile up over a day, the times stay in order and within a delay's limits.
  claim if runs_in_order(old block) {
    every trip in block { is_in_bounds(trip.calls) }
  }

  is_held = held else block[from.trip].calls[from.call].is_held()
  note_delay(edit block[from.trip].calls, from.call, Delay { minutes, is_held })
  block[from.trip].departed.retain(left => left.call < from.call)
  work_out_block(edit block)
  proof last_delay_is_exact(
    block[from.trip].calls,
    bus_is_free_for(block, from.trip),
    from.call,
    minutes,
  )

  prove every index in 0..block.size {
    if runs_in_order(block) { is_in_bounds(block[index].calls) }
  } by {
    delays_stay_in_bounds(block, index)
  }
}

fn note_delay(edit calls: [Call], from: Size, delay: Delay) {
  claim every at, call in calls {
    call
      == if at < from {
        (old calls)[at]
      } else {
        Call { ..(old calls)[at], delay: if at == from { delay } else { none } }
      }
  }

  for index, edit call in calls {
    if index >= from {
      call.delay = if index == from { delay } else { none }
    }
  }
}

// Works out when the bus arrives at and leaves each call, from the schedule and the delays.
pub fn work_out_block(edit block: List<Trip>) {
  claim block.size == (old block).size
  claim every index, trip in block {
    has_same_plan(trip, (old block)[index])
      and has_same_delays(trip.calls, (old block)[index].calls)
      and trip.departed == (old block)[index].departed
  }

  claim every index, trip in block { is_worked_out(trip.calls, bus_is_free_for(block, index)) }
  claim has_right_arrivals(block)

  var bus_is_free = block[0].calls[0].scheduled
  for index in 0..block.size {
    invariant bus_is_free == bus_is_free_for(block, index)

    is_waiting = index > 0 and block[index].calls[0].stop == block[index - 1].last_call().stop
    work_out_expected(edit block[index].calls, bus_is_free)
    work_out_arrivals(edit block[index].calls, bus_is_free, is_waiting)
    bus_is_free = block[index].last_call().expected
  }
}

// A trip starts late if its layover doesn't absorb the last trip's delay, unless a dispatcher has
// said otherwise.
fn work_out_expected(edit calls: [Call], bus_is_free: Moment) {
  require calls.size > 0
  claim has_same_delays(calls, old calls)
  claim is_worked_out(calls, bus_is_free)

  var late = max(bus_is_free - calls[0].scheduled, 0s)
  for index, edit call in calls {
    invariant late == lateness(old calls, index - 1, bus_is_free)

    if call.delay is some(delay) { late = 1m * delay.minutes }
    call.expected = call.scheduled + late
  }

  // A bus that has made up time can't still be due at the stops behind it.
  for index in reverse 1..calls.size {
    invariant every at in 0..calls.size {
      own = own_time(old calls, at, bus_is_free)
      calls[at].expected
        == if at < index - 1 or at == calls.size - 1 {
          own
        } else {
          min(own, calls[at + 1].expected)
        }
    }

    calls[index - 1].expected = min(calls[index - 1].expected, calls[index].expected)
  }
}

// `is_waiting` says that the bus spends its layover at this trip's first stop.
fn work_out_arrivals(edit calls: [Call], bus_is_free: Moment, is_waiting: Bool) {
  claim every at, call in calls {
    call == Call { ..(old calls)[at], earliest_arrival: call.earliest_arrival }
  }

  claim arrives_when_it_can(calls, bus_is_free, is_waiting)

  for index in 0..calls.size {
    calls[index].earliest_arrival = if index == 0 and is_waiting {
      max(bus_is_free, calls[0].scheduled - max_wait)
    } else if calls[index].is_held() {
      start_of_hold(calls, index, bus_is_free)
    } else {
      none
    }
  }
}

// A held bus arrives as late as it was at the stop before, or as its last trip made it.
fn start_of_hold(calls: [Call], at: Size, bus_is_free: Moment) -> Moment {
  if at == 0 { return max(calls[0].scheduled, bus_is_free) }
  calls[at].scheduled + (calls[at - 1].expected - calls[at - 1].scheduled)
}

// Returns the bus that leaves this call.
pub fn Trip.bus_at(self, call: Int) -> Name {
  @swaps.last_where(change => change.from_call <= call)?.bus else @planned_bus
}

// The bus that was down to leave this call at an earlier time.
pub spec fn Trip.bus_as_of(self, call: Int, time: Moment) -> Text {
  @swaps.last_where(change => change.from_call <= call and change.since < time)?.bus
    else @planned_bus
}

// Returns each bus that was down to leave this call at some time in a period, earliest first.
pub fn Trip.buses_between(self, call: Int, from: Moment, until: Moment) -> List<Text> {
  require from <= until
  claim every time: Moment {
    if from <= time <= until { result.has(@bus_as_of(call, time)) }
  }

  claim every bus in result {
    any time: Moment { from <= time <= until and @bus_as_of(call, time) == bus }
  }

  // This goes back in time, and has found the buses for every time after `latest`.
  var buses = List<Text>(), latest = until
  for index, change in reverse @swaps {
    invariant from <= latest <= until
    invariant every later in @swaps[index..] { later.from_call > call or later.since >= latest }
    invariant every time: Moment {
      if latest < time <= until { buses.has(@bus_as_of(call, time)) }
    }

    if change.from_call > call or change.since >= latest { continue }
    prove @bus_as_of(call, latest) == change.bus
    buses.insert(0, change.bus)
    if change.since < from { return buses }
    latest = change.since
  }

  buses.insert(0, @planned_bus)
  buses
}

// A time during which a bus is expected to be on one trip.
pub data Duty { bus: Text, from: Moment, until: Moment }

pub fn Trip.duties(self) -> List<Duty> {
  var duties = List<Duty>(), first = 0
  for index in 1..@calls.size {
    bus = @bus_at(first)
    if index == @calls.size - 1 or @bus_at(index) != bus {
      duties.push(Duty { bus, from: @calls[first].expected, until: @calls[index].expected })
      first = index
    }
  }

  duties
}

// Returns whether both need the same bus at some time that's still to come.
pub fn Duty.clashes_with(self, other: Duty, now: Moment) -> Bool {
  @bus == other.bus and max(now, max(@from, other.from)) < min(@until, other.until)
}
