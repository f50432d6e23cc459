// A delay is a dispatcher's word that a trip is late from some stop on, and perhaps held there.
import error
import json { Json }
import server/http { Request, Response, Staff }
import server/verbs { Verbs }
import ./allowance { Allowance }
import ./blocks
import ./matching { explains }
import ./names { Name }
import ./places { locate, Visit }
import ./rematching
import ./report { Candidate, Report }
import ./state { database }
import ./times {
  bus_is_free_for, is_in_bounds, is_scheduled_in_order, is_worked_out, runs_in_order,
}
import ./timetable { Call, Delay, Departed, MinutesLate, Place, Trip }

pub fn add_routes(edit router: http.Router<Text>) { router.write("POST /delays", add_delay) }

data NewDelay is Json {
  trip: Name,
  from_stop: Name,
  visit: Visit? = none,
  minutes_late: MinutesLate,
  held: Bool?? = none,  // It may be left out, but not null.
}

fn add_delay(caller: Staff<Text>, request: Request, new: NewDelay) -> Response {
  held: Bool? = if new.held is some(sent) {
    error.check_field("held", sent, "is null")
  } else {
    none
  }

  database.write(request, caller, (state, tx) => {
    (id, place) = locate(state, new.trip, new.from_stop, new.visit)
    var block = state.block(id)
    enter_delay(edit block, place, new.minutes_late, held)
    rematching.save_block(edit state, id, block, tx.now)
    http.json_of(200, blocks.view(state, id))
  })
}

// Records that a trip is this late from a place on. That replaces what was said about the rest of
// the trip, including any holds and departures. But if `held` isn't given, a hold at that very
// place stays.
fn enter_delay(edit block: List<Trip>, from: Place, minutes: MinutesLate, held: Bool?) {
  claim block.size == (old block).size
  claim every index, trip in block { times.has_same_plan(trip, (old block)[index]) }

  // The delays and holds on other trips, and at the stops behind that place, still stand.
  claim every index, trip in block {
    every at, call in trip.calls {
      was = (old block)[index].calls[at]
      call.delay
        == if index != from.trip or at < from.call {
          was.delay
        } else if at == from.call {
          some(Delay { minutes, is_held: held else was.delay?.is_held else false })
        } else {
          none
        }
    }
  }

  // The same goes for departures.
  claim every index, trip in block {
    every left: Departed {
      trip.departed.has(left)
        == ((index != from.trip or left.call < from.call) and (old block)[index].departed.has(left))
    }
  }

  claim times.has_right_arrivals(block)

  // Every expected time follows from what has been said.
  claim every index, trip in block { is_worked_out(trip.calls, bus_is_free_for(block, index)) }

  // From that place on, the trip is exactly as late as the dispatcher said.
  claim if is_scheduled_in_order(block[from.trip].calls) {
    every at, call in block[from.trip].calls {
      if at >= from.call { call.expected == call.scheduled + 1m * minutes }
    }
  }

  // However delays pile up over a day, the times stay in order and within a delay's limits.
  claim if runs_in_order(old block) {
    every trip in block { is_in_bounds(trip.calls) }
  }

  is_held = held else block[from.trip].calls[from.call].is_held()
  note_delay(edit block[from.trip].calls, from.call, Delay { minutes, is_held })
  block[from.trip].departed.retain(left => left.call < from.call)
  times.work_out_block(edit block)
  proof times.last_delay_is_exact(
    block[from.trip].calls,
    bus_is_free_for(block, from.trip),
    from.call,
    minutes,
  )

  prove every index in 0..block.size {
    if runs_in_order(block) { is_in_bounds(block[index].calls) }
  } by {
    times.delays_stay_in_bounds(block, index)
  }
}

fn note_delay(edit calls: [Call], from: Size, delay: Delay) {
  claim every at, call in calls {
    call
      == if at < from {
        (old calls)[at]
      } else {
        Call { ..(old calls)[at], delay: if at == from { delay } else { none } }
      }
  }

  for index, edit call in calls {
    if index >= from {
      call.delay = if index == from { delay } else { none }
    }
  }
}

// Marking a delay as held changes at most that call's arrival, and loses a report no bus that the
// same delay, unmarked, would give it.
pub fn holding_loses_no_bus(
  take block: List<Trip>,
  place: Place,
  minutes: MinutesLate,
  allowance: Allowance,
  report: Report,
  seen: Candidate,
) -> ProofOnly<Bool> {
  claim result

  var held = copy block
  enter_delay(edit block, place, minutes, held: false)
  enter_delay(edit held, place, minutes, held: true)
  prove every index in 0..block.size {
    every at, call in block[index].calls { call.expected == held[index].calls[at].expected }
  } by {
    times.holds_move_no_expected_time(block, held, index)
  }

  spec is_alike = every index, trip in block {
    times.has_same_plan(trip, held[index])
      and (every left: Departed { trip.departed.has(left) == held[index].departed.has(left) })
      and every at, call in trip.calls {
        other = held[index].calls[at]
        other.expected == call.expected
          and other.delay?.minutes == call.delay?.minutes
          and ((index, at) == (place.trip, place.call)
            or (other.delay == call.delay and other.arrives() == call.arrives()))
      }
  }

  spec is_kept = every index, trip in block {
    if explains(report, trip, allowance, seen) { explains(report, held[index], allowance, seen) }
  }

  prove every index in 0..block.size {
    if explains(report, block[index], allowance, seen) {
      explains(report, held[index], allowance, seen)
    }
  } by {
    arriving_sooner_loses_no_bus(report, block[index], held[index], allowance, seen)
  }

  proof_only(is_alike and is_kept)
}

proof fn arriving_sooner_loses_no_bus(
  report: Report,
  trip: Trip,
  sooner: Trip,
  allowance: Allowance,
  seen: Candidate,
) {
  require times.has_same_plan(trip, sooner)
  require every left: Departed { trip.departed.has(left) == sooner.departed.has(left) }
  require every at, call in trip.calls {
    sooner.calls[at].expected == call.expected and sooner.calls[at].arrives() <= call.arrives()
  }

  claim if explains(report, trip, allowance, seen) { explains(report, sooner, allowance, seen) }

  if seen.call < trip.calls.size {
    prove trip.latest_at(seen.call, allowance) <= sooner.latest_at(seen.call, allowance)
  }
}
