// A departure is a dispatcher's word that a bus has left a stop, which cuts its allowance short.
import error
import json { Json }
import server/http { Request, Response, Staff }
import server/verbs { Verbs }
import ./allowance { Allowance }
import ./blocks
import ./names { Name }
import ./places { locate, Visit }
import ./recent
import ./rematching
import ./state { database }
import ./timetable { Departed, Trip }

pub fn add_routes(edit router: http.Router<Text>) {
  router.write("POST /departures", add_departure)
}

data NewDeparture is Json { trip: Name, from_stop: Name, visit: Visit? = none, at: Moment? = none }

fn add_departure(caller: Staff<Text>, request: Request, new: NewDeparture) -> Response {
  database.write(request, caller, (state, tx) => {
    left_by = recent.time_or_now(new.at, tx.now)
    (id, place) = locate(state, new.trip, new.from_stop, new.visit)
    var block = state.block(id)
    if left_by < block[place.trip].calls[place.call].expected {
      fail error.new(
        422,
        "that's before the bus is expected to leave, so enter a delay first",
        code: "before_expected",
      )
    }

    note_departure(edit block[place.trip], place.call, left_by)
    rematching.save_block(edit state, id, block, tx.now)
    http.json_of(200, blocks.view(state, id))
  })
}

// Replaces any departure that was entered for the same call.
fn note_departure(edit trip: Trip, call: Size, by: Moment) {
  require call < trip.calls.size
  proved require trip.calls[call].expected <= by

  // The bus is no longer due there after that time, whatever its allowance.
  claim every allowance: Allowance { trip.latest_at(call, allowance) <= by }

  claim trip == Trip { ..old trip, departed: trip.departed }
  claim every left: Departed {
    trip.departed.has(left)
      == if left.call == call { left.by == by } else { (old trip).departed.has(left) }
  }

  trip.departed.retain(other => other.call != call)
  trip.departed.push(Departed { call, by })
}
