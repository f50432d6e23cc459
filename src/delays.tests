import server/scenarios
import ./samples { minute, three_trips }
import ./scenes { board, delay, is_refused, sign_up, tell, wait_until, with_two_buses }

test "a delay reorders the boards, and decides which bus a rider saw" with scenarios {
  with_two_buses(admin => {
    expect delay(admin, "first", "B", 25).status() == 200
    expect board("B") == "102, 101"
    expect admin.get("/blocks/a").text_at("trips.1.calls.0.expected") == "2027-03-01T09:41:00.000Z"

    wait_until(29)
    expect tell(sign_up("ann"), "packed", "B", 29).text_at("status") == "identified"
    expect board("G") == "101 packed"
  })
}

test "a delay has to name one call of a known trip" with scenarios {
  with_two_buses(admin => {
    expect is_refused(delay(admin, "ghost", "B", 5), 422, "unknown_trip")
    expect is_refused(delay(admin, "first", "Z", 5), 422, "not_on_trip")
    expect is_refused(delay(admin, "next", "H", 5), 422, "which_visit")
    expect delay(admin, "first", "B", 721).status() == 400

    body = `{"trip":"next","from_stop":"H","visit":2,"minutes_late":5}`
    reply = admin.post("/delays", body)
    expect reply.text_at("trips.1.calls.1.expected") == "2027-03-01T09:22:00.000Z"
    expect reply.text_at("trips.1.calls.2.expected") == "2027-03-01T09:29:00.000Z"
    expect is_refused(admin.post("/delays", body.replace("2", "3")), 422, "not_on_trip")
  })
}

// Returns the expected times in minutes, after each of these (trip, call, minutes late).
fn times_after(delays: [(Size, Size, MinutesLate)]) -> Text {
  var block = three_trips()
  for (trip, call, late) in delays {
    enter_delay(edit block, Place { trip, call }, late, held: none)
  }

  block
    .map(trip => trip.calls.map(call => "{(call.expected - minute(0)).seconds() / 60}").join(" "))
    .join(" | ")
}

test "a delay starts at its stop, and each layover absorbs some of it" {
  expect times_after([(0, 2, 3)]) == "0 2 7 9 | 10 12 14 16 | 20 22 24 26"
  expect times_after([(0, 2, 9)]) == "0 2 13 15 | 15 17 19 21 | 21 23 25 27"
}

test "running early doesn't carry over to the next trip" {
  expect times_after([(0, 1, -1)]) == "0 1 3 5 | 10 12 14 16 | 20 22 24 26"
}

test "a newer delay replaces what was said about the rest of its trip" {
  expect times_after([(0, 3, 20), (0, 1, 1)]) == "0 3 5 7 | 10 12 14 16 | 20 22 24 26"
}

test "a later trip's own delay outweighs one that it would inherit" {
  expect times_after([(1, 0, 0), (0, 3, 9)]) == "0 2 4 15 | 10 12 14 16 | 20 22 24 26"
}

test "a bus that makes up time has passed the stops behind it" {
  expect times_after([(0, 0, 5), (0, 3, 0)]) == "5 6 6 6 | 10 12 14 16 | 20 22 24 26"
}

// Returns the second trip's times, after each of these (trip, call, minutes late, whether held).
fn stays_after(delays: [(Size, Size, MinutesLate, Bool)]) -> Text {
  var block = three_trips()
  for (trip, call, late, is_held) in delays {
    enter_delay(edit block, Place { trip, call }, late, is_held)
  }

  block[1].calls
    .map(call => "{(call.arrives() - minute(0)) / 1m}-{(call.expected - minute(0)) / 1m}")
    .join(" ")
}

test "a bus gets to a hold as late as its last trip made it, whichever is entered first" {
  expect stays_after([(1, 0, 8, true)]) == "10-18 20-20 22-22 24-24"
  expect stays_after([(0, 3, 9, false), (1, 0, 8, true)]) == "15-18 20-20 22-22 24-24"
  expect stays_after([(1, 0, 8, true), (0, 3, 9, false)]) == "15-18 20-20 22-22 24-24"
  expect stays_after([(1, 1, 8, true), (0, 3, 9, false)]) == "15-15 17-20 22-22 24-24"
  expect stays_after([(1, 0, 8, true), (0, 3, 30, false)]) == "18-18 20-20 22-22 24-24"
}

test "a trip may have several holds, and a delay replaces those from its stop on" {
  expect stays_after([(1, 0, 5, true), (1, 2, 9, true)]) == "10-15 17-17 19-23 25-25"
  expect stays_after([(1, 0, 5, true), (1, 2, 9, true), (1, 1, 6, false)])
    == "10-15 18-18 20-20 22-22"
}

test "a bus that makes up time farther along has left its hold by then" {
  expect stays_after([(1, 1, 20, true), (1, 3, 1, false)]) == "10-10 12-17 17-17 17-17"
}
