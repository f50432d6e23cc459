import ./samples { minute }

// The bus has a layover of four minutes before each of its later trips.
fn three_trips() -> List<Trip> {
  [("a", 0), ("b", 10), ("c", 20)].map(((id, leaves)) => samples.trip(id, "101", "ABCD", leaves))
}

// Returns the expected times in minutes, after each of these (trip, call, minutes late).
fn times_after(delays: [(Size, Size, MinutesLate)]) -> Text {
  var block = three_trips()
  for (trip, call, late) in delays { report_delay(edit block, Place { trip, call }, late) }
  block
    .map(trip => trip.calls.map(call => "{(call.expected - minute(0)).seconds() / 60}").join(" "))
    .join(" | ")
}

test "a delay starts at its stop, and each layover absorbs some of it" {
  expect times_after([(0, 2, 3)]) == "0 2 7 9 | 10 12 14 16 | 20 22 24 26"
  expect times_after([(0, 2, 9)]) == "0 2 13 15 | 15 17 19 21 | 21 23 25 27"
}

test "running early doesn't carry over to the next trip" {
  expect times_after([(0, 1, -1)]) == "0 1 3 5 | 10 12 14 16 | 20 22 24 26"
}

test "a newer report replaces what was said about the rest of its trip" {
  expect times_after([(0, 3, 20), (0, 1, 1)]) == "0 3 5 7 | 10 12 14 16 | 20 22 24 26"
}

test "a later trip's own report outweighs a delay that it would inherit" {
  expect times_after([(1, 0, 0), (0, 3, 9)]) == "0 2 4 15 | 10 12 14 16 | 20 22 24 26"
}

test "a bus that makes up time has passed the stops behind it" {
  expect times_after([(0, 0, 5), (0, 3, 0)]) == "5 6 6 6 | 10 12 14 16 | 20 22 24 26"
}
