// A rider's report: what they said, and the buses that it could be about.
import json { Json }
import ./names { Name }
import ./timetable { Call }

// Crowding belongs to a trip's passengers, and a fault to the physical bus.
pub table Kind            | is_fault: Bool {
  packed                  | false
  ramp_broken             | true
  announcements_broken    | true
  air_conditioning_broken | true
}

pub Kind is Json

// How far out a rider's time may be, in minutes either way.
pub const max_slack = 30
pub type Slack = Int where 0 <= it <= max_slack

// For how long after a bus was seen it can be reported, and news can change the report's match.
pub const open_for = 12h

pub type Note = Text where it.char_count() <= 280

// A note that's about to be stored. Older data may have Notes with any character.
pub type NewNote = Note
  where it.char_list().all(char => is_allowed_in_note(char)),
    "must have no control character but tabs and line breaks"

fn is_allowed_in_note(char: Char) -> Bool {
  char is '\t' | '\n' | '\r' or char is not '\u{0}'..='\u{1f}' | '\u{7f}'..='\u{9f}'
}

// All that a rider knows about the bus. Their window runs from `earliest` to `latest`.
pub data Sighting { route: Name, stop: Name, seen_at: Moment, give_or_take_minutes: Slack }

pub fn Sighting.earliest(self) -> Moment { @seen_at - 1m * @give_or_take_minutes }
pub fn Sighting.latest(self) -> Moment { @seen_at + 1m * @give_or_take_minutes }

// `until` is the last moment at which the window may begin.
pub fn Sighting.could_be_at(self, call: Call, until: Moment) -> Bool {
  @earliest() <= until and call.arrives() <= @latest() and call.stop == @stop
}

// Reports and trips are indexed by ten-minute slots, so that each can find the other. A range of
// exact times would do as well, but a proof can't tell which rows it has.
pub fn slot_of(time: Moment) -> Int { (time - Moment.epoch()) / 10m }

// Returns the slots that a period touches.
pub fn slots_between(from: Moment, until: Moment) -> List<Int> {
  claim every time: Moment {
    if from <= time <= until { result.has(slot_of(time)) }
  }

  var slots = List<Int>()
  for slot in slot_of(from)..slot_of(until) + 1 {
    invariant every earlier in slot_of(from)..slot { slots.has(earlier) }

    slots.push(slot)
  }

  slots
}

pub fn Sighting.slots(self) -> List<Int> { slots_between(@earliest(), @latest()) }

// If the sighting could be at this call, the first moment at which both were at the stop.
pub spec fn Sighting.meets(self, call: Call) -> Moment { max(@earliest(), call.arrives()) }

// One thing that the rider may have seen: this bus, at the call with this index on this trip.
pub data Candidate { trip: Text, call: Size, bus: Text }

pub data Report {
  rider: Text,
  posted_at: Moment,
  kind: Kind,
  note: Note,
  sighting: Sighting,
  candidates: List<Candidate> = [],
  kept_until: Moment,  // An open fault is kept longer.
}

// Returns whether it's too late for any news to change the report's match.
pub fn Report.is_final(self, now: Moment) -> Bool { now >= @sighting.seen_at + open_for }

pub type Match = identified | uncertain | unmatched
pub Match is Json

// A fault needs just one physical bus, even if that bus ends one trip and starts another at the
// stop. Crowding needs just one trip.
pub fn Report.match_status(self) -> Match {
  first = @candidates.first() else return :unmatched
  is_one = if @kind.is_fault {
    @candidates.all(other => other.bus == first.bus)
  } else {
    @candidates.all(other => other.trip == first.trip)
  }

  if is_one { :identified } else { :uncertain }
}
