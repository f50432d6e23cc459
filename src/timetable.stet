// Trips, and where each is expected when. A block is one vehicle's day: the trips that it runs, one
// after another.

// The id of a route, a stop, a trip, a block or a bus. It has to fit in one segment of a URL.
pub type Name = Text where is_name(it), "must have 1 to 64 bytes, and no slash or control character"

fn is_name(text: Str) -> Bool {
  1 <= text.size <= 64
    and text != "."
    and text != ".."
    and text.bytes.all(byte => byte >= ' ' and byte != 127 and byte != '/' and byte != '\\')
}

// A trip's visit to one stop. A trip that runs in a loop may call at a stop more than once.
pub data Call { stop: Name, scheduled: Moment, expected: Moment }

pub data Trip { id: Name, route: Name, planned_bus: Name, calls: List<Call> } where calls.size >= 2

// Returns whether time never runs backward, within a trip or from one trip to the next.
pub fn is_in_order(block: [Trip]) -> Bool {
  block.flat_map(trip => trip.calls.map(call => call.scheduled)).is_sorted()
}

// Returns the calls at which someone can board, which is all but the last.
pub fn Trip.departures(self) -> [Call] { @calls[..@calls.size - 1] }

pub fn Trip.last_call(self) -> Call { @calls[@calls.size - 1] }
