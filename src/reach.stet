// How far a report reaches: where on the boards it's shown, and how surely.
import json { Json }
import ./report { Candidate, Kind, Report }

// Crowding is shown at this many stops after the one where it was seen.
const crowding_stops = 5

// What someone is waiting to board: this bus, at the call with this index on this trip.
pub data Boarding { trip: Text, call: Size, bus: Text }

pub type Standing = confirmed | uncertain
pub Standing is Json

// Returns none if the report isn't shown for this boarding. `repaired` is when the equipment that
// it's about was last repaired on the boarding's bus.
pub fn standing(report: Report, boarding: Boarding, repaired: Moment?) -> Standing? {
  // Crowding is shown exactly at the next five stops of a trip on which it may have been seen.
  claim if report.kind is :packed {
    (result is not none) == any seen in report.candidates { is_just_behind(seen, boarding) }
  }

  claim if report.kind is :packed and result is not none {
    (result == some(:confirmed))
      == every seen in report.candidates { is_just_behind(seen, boarding) }
  }

  // Whatever trip the bus is on, a fault stands as it does on the bus itself.
  claim if report.kind is not :packed { result == fault_standing(report, boarding.bus, repaired) }

  if report.kind.is_fault { return fault_standing(report, boarding.bus, repaired) }
  weigh(
    report.candidates,
    seen => seen.trip == boarding.trip and 1 <= boarding.call - seen.call <= crowding_stops,
  )
}

spec fn is_just_behind(seen: Candidate, boarding: Boarding) -> Bool {
  seen.trip == boarding.trip and seen.call < boarding.call <= seen.call + 5
}

// A repair clears what was seen before it, even if that's posted afterward. It says nothing about
// another bus that the report could describe, where the report stays uncertain.
pub fn fault_standing(report: Report, bus: Str, repaired: Moment?) -> Standing? {
  // A fault is shown on each bus that it may be about, until that bus is repaired.
  claim (result is not none)
    == (report.candidates.any(seen => seen.bus == bus)
      and not (repaired is some(time) and time >= report.sighting.seen_at))

  claim if result is not none {
    (result == some(:confirmed)) == every seen in report.candidates { seen.bus == bus }
  }

  if repaired is some(time) and report.sighting.seen_at <= time { return none }
  weigh(report.candidates, seen => seen.bus == bus)
}

// A report is confirmed only if it applies whichever candidate the rider really saw.
fn weigh(candidates: [Candidate], applies: fn(Candidate) -> Bool) -> Standing? {
  if not candidates.any(applies) { return none }
  if candidates.all(applies) { :confirmed } else { :uncertain }
}

// A report as it stands on one bus.
pub data Notice { id: Text, report: Report, standing: Standing }

// Counts each rider once, however often they post. Uncertain reports count for nothing, even if
// there are many.
pub fn confirming_riders(notices: [Notice], kind: Kind) -> Int {
  claim (result > 0) == any notice in notices { confirms(notice, kind) }
  claim result == riders_counted(notices, kind, notices.size)

  var riders = Set<Text>()
  for index, notice in notices {
    invariant every rider: Text {
      riders.has(rider) == any at in 0..index {
        confirms(notices[at], kind) and notices[at].report.rider == rider
      }
    }

    if notice.report.kind == kind and notice.standing is :confirmed {
      riders.add(notice.report.rider)
    }
  }

  riders.size
}

pub spec fn confirms(notice: Notice, kind: Kind) -> Bool {
  notice.report.kind == kind and notice.standing is :confirmed
}

// How many of the first `count` notices are their rider's first to confirm this kind.
pub spec fn riders_counted(notices: [Notice], kind: Kind, count: Int) -> Int {
  if count <= 0 or count > notices.size { return 0 }
  last = notices[count - 1]
  is_repeat = any at in 0..count - 1 {
    confirms(notices[at], kind) and notices[at].report.rider == last.report.rider
  }

  riders_counted(notices, kind, count - 1)
    + if confirms(last, kind) and not is_repeat { 1 } else { 0 }
}

// Riders who are waiting for different buses are never both told that one report is sure. For
// crowding, different buses are different trips, since passengers stay with the trip in a swap.
pub proof fn confirms_one_bus_at_most(
  report: Report,
  mine: Boarding,
  yours: Boarding,
  my_repair: Moment?,
  your_repair: Moment?,
) {
  claim if standing(report, mine, my_repair) == some(:confirmed)
      and standing(report, yours, your_repair) is not none {
    if report.kind is :packed { mine.trip == yours.trip } else { mine.bus == yours.bus }
  }
}

// A report that its rider was told is uncertain, or unmatched, isn't confirmed on any board.
pub proof fn doubt_confirms_nothing(report: Report, boarding: Boarding, repaired: Moment?) {
  claim if report.match_status() is not :identified {
    standing(report, boarding, repaired) != some(:confirmed)
  }
}
