// How far a report reaches: which departures it's shown on, and how surely.
import json { Json }
import ./report { Candidate, Kind, Report }

// Crowding is shown at this many stops after the one where it was seen.
const crowding_stops = 5

// What someone is waiting for: this bus, at the call with this index on this trip.
pub data Departure { trip: Text, call: Size, bus: Text }

pub type Standing = confirmed | uncertain
pub Standing is Json

// Returns none if the report isn't shown on this departure. It's confirmed only if it would be
// shown whichever candidate the rider really saw.
pub fn standing(post: Report, departure: Departure) -> Standing? {
  if not post.candidates.any(seen => carries(post.kind, seen, departure)) { return none }
  is_sure = post.candidates.all(seen => carries(post.kind, seen, departure))
  if is_sure { :confirmed } else { :uncertain }
}

// Returns whether what a rider saw is still true of this departure.
fn carries(kind: Kind, seen: Candidate, departure: Departure) -> Bool {
  if kind.is_fault { return seen.bus == departure.bus }
  seen.trip == departure.trip and 1 <= departure.call - seen.call <= crowding_stops
}

// A report as it stands on one departure.
pub data Notice { id: Text, post: Report, standing: Standing }

// Counts each rider once, however often they post. Uncertain reports count for nothing, even if
// there are many.
pub fn confirming_riders(notices: [Notice]) -> Int {
  var riders = Set<Text>()
  for notice in notices {
    if notice.standing is :confirmed { riders.add(notice.post.rider) }
  }

  riders.size
}
