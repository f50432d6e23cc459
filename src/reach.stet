// How far a report reaches: which departures it's shown on, and how surely.
import json { Json }
import ./report { Candidate, Report }

// Crowding is shown at this many stops after the one where it was seen.
const crowding_stops = 5

// What someone is waiting for: this bus, at the call with this index on this trip.
pub data Departure { trip: Text, call: Size, bus: Text }

pub type Standing = confirmed | uncertain
pub Standing is Json

// Returns none if the report isn't shown on this departure. `repaired` is when the equipment that
// it's about was last repaired on the departure's bus.
pub fn standing(post: Report, departure: Departure, repaired: Moment?) -> Standing? {
  if post.kind.is_fault { return fault_standing(post, departure.bus, repaired) }
  weigh(
    post.candidates,
    seen => seen.trip == departure.trip and 1 <= departure.call - seen.call <= crowding_stops,
  )
}

// A repair clears what was seen before it, even if that's posted afterward. It says nothing about
// another bus that the report could describe, where the report stays uncertain.
pub fn fault_standing(post: Report, bus: Str, repaired: Moment?) -> Standing? {
  if repaired is some(time) and post.sighting.seen_at <= time { return none }
  weigh(post.candidates, seen => seen.bus == bus)
}

// A report is confirmed only if it applies whichever candidate the rider really saw.
fn weigh(candidates: [Candidate], applies: fn(Candidate) -> Bool) -> Standing? {
  if not candidates.any(applies) { return none }
  if candidates.all(applies) { :confirmed } else { :uncertain }
}

// A report as it stands on one bus.
pub data Notice { id: Text, post: Report, standing: Standing }

// Counts each rider once, however often they post. Uncertain reports count for nothing, even if
// there are many.
pub fn confirming_riders(notices: [Notice]) -> Int {
  var riders = Set<Text>()
  for notice in notices {
    if notice.standing is :confirmed { riders.add(notice.post.rider) }
  }

  riders.size
}
