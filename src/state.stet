// The stored data, and the rules that every change to it has to pass.
import server/saved_state { Tx }
import server/store
import ./access
import ./allowance { Allowance }
import ./duties
import ./matching
import ./reach
import ./report { Candidate, Kind, Report, slot_of, slots_between }
import ./timetable { Trip }

// A trip's block, and its position in that block.
pub type TripKey = (Text, Int)

// The times are the expected ones.
pub data TripIndexes {
  id: store.Index<Text>,
  boarding: store.Index<(Text, Moment)>,  // by stop
  route_boarding: store.Index<(Text, Text, Moment)>,  // by stop and route
  no_boarding: store.Index<(Text, Text, Moment)>,  // likewise, for each other call
  on_road: store.Index<(Text, Int)>,  // by route, and each slot in which it's at a stop
  duty: store.Index<(Text, Moment)>,  // by bus, and when it leaves the trip
  expiry: store.Due,  // has only the first trip of each block
}

pub TripIndexes is store.Indexes<TripKey, Trip> {
  fn add_keys(edit self, key: TripKey, trip: Trip) {
    claim every call in trip.calls {
      every time: Moment {
        if call.arrives() <= time <= call.expected { @on_road.has((trip.route, slot_of(time))) }
      }
    }

    if key.1 == 0 { @expiry.add(trip.kept_until) }
    @id.add_unique(trip.id)
    for duty in duties.of(trip) { @duty.add((duty.bus, duty.until)) }
    for call in trip.calls[trip.boarding_calls().size..] {
      @no_boarding.add((call.stop, trip.route, call.expected))
    }

    for call in trip.boarding_calls() {
      @boarding.add((call.stop, call.expected))
      @route_boarding.add((call.stop, trip.route, call.expected))
    }

    slots = slots_at_stops(trip)
    for index, slot in slots {
      invariant every done in slots[..index] { @on_road.has((trip.route, done)) }

      @on_road.add((trip.route, slot))
    }
  }
}

fn slots_at_stops(trip: Trip) -> List<Int> {
  claim every call in trip.calls {
    every time: Moment {
      if call.arrives() <= time <= call.expected { result.has(slot_of(time)) }
    }
  }

  var slots = trip.calls.flat_map(call => slots_between(call.arrives(), call.expected))
  slots.dedup()
  slots
}

pub data ReportIndexes {
  rider: store.Index<(Text, Moment)>,        // and when it was posted
  sighting: store.Index<(Text, Text, Int)>,  // by route, stop and each slot of its window
  route: store.Index<Text>,
  crowded_trip: store.Index<Text>,
  faulty_bus: store.Index<Text>,
  review: store.Due,
}

pub ReportIndexes is store.Indexes<Text, Report> {
  fn add_keys(edit self, _id: Text, report: Report) {
    claim every time: Moment {
      if report.sighting.earliest() <= time <= report.sighting.latest() {
        @sighting.has((report.sighting.route, report.sighting.stop, slot_of(time)))
      }
    }

    claim @route.has(report.sighting.route)
    claim every seen in report.candidates {
      if report.kind is :packed { @crowded_trip.has(seen.trip) } else { @faulty_bus.has(seen.bus) }
    }

    claim every trip: Text {
      if @crowded_trip.has(trip) and not (old @crowded_trip).has(trip) {
        report.kind is :packed and any seen in report.candidates { seen.trip == trip }
      }
    }

    @review.add(report.kept_until)
    @rider.add((report.rider, report.posted_at))
    @route.add(report.sighting.route)
    for slot in report.sighting.slots() {
      @sighting.add((report.sighting.route, report.sighting.stop, slot))
    }

    for seen in report.candidates {
      if report.kind.is_fault { @faulty_bus.add(seen.bus) } else { @crowded_trip.add(seen.trip) }
    }
  }
}

pub type Trips = store.Table<TripKey, Trip, store.InMemory, TripIndexes>
pub type Allowances = store.Table<Text, Allowance>

pub type State {
  pub reports: store.Table<Text, Report, store.InMemory, ReportIndexes> = store.Table(),
  pub trips: store.Table<TripKey, Trip, store.InMemory, TripIndexes> = store.Table(),

  // When each bus last had each kind of fault repaired, by the bus and the name of the kind.
  pub repairs: store.Table<(Text, Text), Moment> = store.Table(),

  // By route. One is kept even while its route has no trips.
  pub allowances: store.Table<Text, Allowance> = store.Table(),
}

pub State is store.Tables

pub const database = saved_state.Database<State>.new()

// Returns a block's trips in order, or an empty list if there is no such block.
pub fn State.block(self, id: Str) -> List<Trip> {
  claim every position, trip in result { @trips.row((id, position)) == some(trip) }
  claim @trips.row((id, result.size)) is none

  var block = List<Trip>()
  while @trips.get((id, block.size)) is some(trip) { block.push(trip) }
  block
}

pub fn State.allowance(self, route: Str) -> Allowance { @allowances.get(route) else Allowance {} }

pub fn State.repaired(self, bus: Str, kind: Kind) -> Moment? { @repairs.get((bus, kind.name)) }

// Returns whether the report is of a fault that's still shown on some bus.
pub fn State.is_open_fault(self, report: Report) -> Bool {
  // The rules and the cleanup both call this, so only this claim would notice a mistake in it.
  claim result
    == (report.kind is not :packed and any seen in report.candidates {
      not (@repairs.row((seen.bus, report.kind.name)) is some(time)
        and time >= report.sighting.seen_at)
    })

  report.kind.is_fault
    and report.candidates.any(
      seen => reach.fault_standing(report, seen.bus, @repaired(seen.bus, report.kind)) is not none
    )
}

// Whether some stored trip has this call, which fits the report, and this bus was there.
pub spec fn is_explained(
  trips: Trips,
  allowances: Allowances,
  report: Report,
  seen: Candidate,
) -> Bool {
  allowance = allowances.row(report.sighting.route) else Allowance {}
  any key: TripKey {
    trips.row(key) is some(trip) and matching.explains(report, trip, allowance, seen)
  }
}

// Whether the report has every bus that fits it, and no other.
pub spec fn is_matched(trips: Trips, allowances: Allowances, report: Report) -> Bool {
  every seen: Candidate {
    report.candidates.has(seen) == is_explained(trips, allowances, report, seen)
  }
}

// Whether that's so of every report whose match isn't final.
pub spec fn State.is_all_matched(self, now: Moment) -> Bool {
  every id: Text {
    if @reports.row(id) is some(report) and now < report.sighting.seen_at + 12h {
      is_matched(@trips, @allowances, report)
    }
  }
}

// A new server starts out matched, and only a change can unmatch a report. `State.rules` has the
// proof that none does.
pub proof fn stays_matched_between_changes(state: State, now: Moment, later: Moment) {
  claim State {}.is_all_matched(now)
  claim if state.is_all_matched(now) and now <= later { state.is_all_matched(later) }
}

// A rider who leaves takes their own words along. Their reports stay, since the ramp is still
// broken.
pub fn State.remove_member(edit self, edit tx: Tx, _member_id: Str) {
  for id in @reports.all_by(it => it.rider).under(tx.user_id).keys() {
    _ = @reports.update(id, report => {
      if report.rider != tx.user_id { panic("an index only has the rows with its key") }
      report.note = ""
    })
  }
}

pub State is saved_state.Stored {
  keeps_members = true

  fn rules(before: State, after: State, edit tx: Tx) {
    // A new table won't compile until it's listed here.
    State { reports, trips, repairs, allowances } = after
    is_dispatcher = access.is_dispatcher(tx)

    trips_allowed = trips.all_changes(before.trips, (_, was, now) => {
      is_dispatcher or (now is none and was is some(trip) and trip.kept_until <= tx.now)
    })

    kept_trips_allowed =
      tx.keeps_rule("only a dispatcher changes a trip, until it expires", trips_allowed)
    proved require kept_trips_allowed

    repairs_allowed = repairs.all_changes(before.repairs, (_, _, _) => is_dispatcher)
    kept_repairs_allowed = tx.keeps_rule("only a dispatcher clears a fault", repairs_allowed)
    proved require kept_repairs_allowed

    allowances_allowed = allowances.all_changes(before.allowances, (_, _, _) => is_dispatcher)
    kept_allowances_allowed =
      tx.keeps_rule("only a dispatcher changes an allowance", allowances_allowed)
    proved require kept_allowances_allowed

    reports_allowed =
      reports.all_changes(before.reports, (_, was, now) => may_change(before, tx, was, now))
    kept_reports_allowed =
      tx.keeps_rule("nobody forges, rewrites or removes another rider's report", reports_allowed)
    proved require kept_reports_allowed

    finals_stay = reports.all_changes(before.reports, (_, was, now) => match (was, now) {
      (some(earlier), some(report)) =>
        report.candidates == earlier.candidates or tx.now < earlier.sighting.seen_at + 12h
      else => true
    })

    kept_finals_stay = tx.keeps_rule("a match is final after 12 hours", finals_stay)
    proved require kept_finals_stay

    // A repair in the future would hide faults that are still to be seen.
    repairs_advance = repairs.all_changes(before.repairs, (_, was, now) => {
      now is some(time) and (was else time) <= time <= tx.now
    })

    kept_repairs_advance =
      tx.keeps_rule("a repair is never undone, or dated in the future", repairs_advance)
    proved require kept_repairs_advance

    // Every request and job leaves each open report with the buses that fit it, and no other.
    if not tx.skips_proof {
      proved require if before.is_all_matched(tx.now) { after.is_all_matched(tx.now) }
    }
  }
}

fn may_change(state: State, tx: Tx, before: Report?, after: Report?) -> Bool {
  match (before, after) {
    (none, none) => true
    (none, some(report)) => access.is_author(tx, report)
    (some(was), some(report)) => may_edit(tx, was, report)
    (some(was), none) =>
      access.manages(tx, was) or (was.kept_until <= tx.now and not state.is_open_fault(was))
  }
}

// A dispatcher's news can change which buses a report is about, and its rider can erase its note.
fn may_edit(tx: Tx, was: Report, report: Report) -> Bool {
  Report { candidates, note, kept_until, .. } = report
  report == Report { ..was, candidates, note, kept_until }
    and (candidates == was.candidates or access.is_dispatcher(tx))
    and (note == was.note or (note == "" and access.is_author(tx, was)))
    and (kept_until == was.kept_until or was.kept_until <= tx.now < kept_until)
}
