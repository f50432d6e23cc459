import server/scenarios { anonymous }
import ./samples
import ./scenes { Run, log_in, publish, wait_until, with_server }

fn trips_on(path: Str) -> Text {
  json.decode<BoardView>(anonymous().get(path).body).buses.map(bus => bus.trip).join(" ")
}

test "a board lists the next few buses that someone could board" with scenarios {
  with_server(() => {
    admin = log_in("admin")
    for (id, route, stops, leaves) in [
      ("fourth", "7", "ABC", 40),
      ("first", "7", "ABC", 10),
      ("third", "7", "ABC", 30),
      ("second", "9", "BD", 20),
      ("ending", "9", "DB", 10),
    ] {
      expect publish(admin, id, id, [Run { id, route, stops, leaves }]).status() == 201
    }

    expect trips_on("/stops/B/buses") == "first second third"
    expect trips_on("/stops/B/buses?limit=1") == "first"
    expect trips_on("/stops/B/buses?route=7") == "first third fourth"
    expect trips_on("/stops/Z/buses") == ""
    expect anonymous().get("/stops/B/buses?limit=21").status() == 400

    wait_until(12)
    expect trips_on("/stops/B/buses") == "first second third"
    wait_until(14)
    expect trips_on("/stops/B/buses") == "second third fourth"
  })
}

test "a trip that passes a stop twice is listed each time" with scenarios {
  with_server(() => {
    admin = log_in("admin")
    _ = publish(admin, "a", "101", [Run { id: "loop", route: "7", stops: "ABCAD", leaves: 10 }])
    _ = publish(admin, "b", "102", [Run { id: "line", route: "9", stops: "AB", leaves: 13 }])
    expect trips_on("/stops/A/buses") == "loop line loop"
    expect trips_on("/stops/A/buses?limit=2") == "loop line"
  })
}

test "a bus is listed for a minute past its time, and then makes room" with scenarios {
  scenes.with_two_buses(_ => {
    path = each("/stops/A/buses?limit=1", "/stops/A/buses?limit=1&route=7")
    wait_until(2)
    scenarios.wait(59s)
    expect trips_on(path) == "first"
    scenarios.wait(2s)
    expect trips_on(path) == "second"
  })
}

test "a board says where a bus is going, how late it is, and what was said of it" with scenarios {
  scenes.with_two_buses(admin => {
    wait_until(5)
    posted = scenes.tell(scenes.sign_up("ann"), "packed", "B", 4, note: "no seats")
    _ = scenes.delay(admin, "first", "C", 3)

    quote = conditions.Quote {
      id: posted.text_at("id"),
      status: :confirmed,
      route: "7",
      stop: "B",
      seen_at: scenes.at(4),
      note: "no seats",
    }

    expect json.decode_strict<BoardView>(anonymous().get("/stops/D/buses?limit=1").body).buses == [
      BusView {
        trip: "first",
        route: "7",
        destination: "H",
        bus: "101",
        scheduled: scenes.at(8),
        expected: scenes.at(11),
        latest: scenes.at(11),
        conditions: [
          Condition {
            kind: :packed,
            status: :confirmed,
            confirmed_by: 1,
            report_count: 1,
            reports: [quote],
          },
        ],
      },
    ]
  })
}

fn board_on(path: Str) -> BoardView { json.decode_strict<BoardView>(anonymous().get(path).body) }

fn overdue_on(path: Str) -> Text { board_on(path).overdue.map(bus => bus.trip).join(" ") }

test "a bus that may still come is overdue, with its conditions" with scenarios {
  scenes.with_allowance_of_8(_ => {
    _ = scenes.bobs_report()
    wait_until(27)
    board = board_on(each("/stops/C/buses?limit=1", "/stops/C/buses?limit=1&route=7"))
    expect board.buses is [BusView { bus: "102", conditions: [], .. }]
    [late] = board.overdue else panic("one bus is overdue")
    expect (late.bus, late.expected, late.latest) == ("101", scenes.at(20), scenes.at(28))
    expect late.conditions
      is [Condition { kind: :ramp_broken, status: :confirmed, confirmed_by: 1, .. }]
    expect board_on("/stops/C/buses?route=9") == BoardView { stop: "C", buses: [], overdue: [] }

    // Both buses end at D.
    wait_until(35)
    expect board_on("/stops/D/buses") == BoardView { stop: "D", buses: [], overdue: [] }
  })
}

// A scene can't send a request at an exact moment, so this has no server.
test "a bus is overdue from a minute after its expected time until a minute after its latest" {
  (minutes, route) = (each(8, 30), each(none, some("7")))
  var state = State {}, allowed = allowance.Allowance {}
  state.trips.insert(("a", 0), samples.trip("first", "101", "CD", 20))
  allowed.set(minutes, samples.minute(0))
  state.allowances.put("7", allowed)

  (moves, leaves) = (samples.minute(21), samples.minute(21 + minutes))
  sizes = [moves, moves + 1us, moves + 1s, leaves, leaves + 1us, leaves + 1s].map(now => {
    board = board_at(state, "C", Wanted { route }, now)
    (board.buses.size, board.overdue.size)
  })

  expect sizes == [(1, 0), (0, 1), (0, 1), (0, 1), (0, 0), (0, 0)]
}

test "a board keeps the last 20 overdue buses, whatever its limit" with scenarios {
  with_server(() => {
    admin = log_in("admin")

    // The ids run against the times. The last two are on a route with no allowance.
    for n in 0..26 {
      (id, route) = ("{50 - n}", if n < 24 { "7" } else { "9" })
      expect publish(admin, id, id, [Run { id, route, stops: "AB", leaves: n }]).status() == 201
    }

    _ = scenes.allow(admin, 30, 0)
    wait_until(28)
    path = each("/stops/A/buses?limit=1", "/stops/A/buses?route=7")
    expect overdue_on(path) == List.filled_by(20, n => "{46 - n}").join(" ")

    // One that has left makes room.
    _ = scenes.depart(admin, "27", "A", 25)
    expect overdue_on(path) == List.filled_by(20, n => "{47 - n}").join(" ")
  })
}

test "overdue buses are in the order that they had, with a loop's each time" with scenarios {
  with_server(() => {
    admin = log_in("admin")
    _ = publish(admin, "c", "103", [Run { id: "loop", route: "7", stops: "ABCAD", leaves: 10 }])
    _ = publish(admin, "b", "102", [Run { id: "tied", route: "7", stops: "AB", leaves: 13 }])
    _ = publish(admin, "a", "101", [Run { id: "line", route: "7", stops: "AB", leaves: 13 }])
    _ = scenes.allow(admin, 10)
    expect trips_on("/stops/A/buses?limit=4") == "loop line tied loop"
    wait_until(18)
    expect overdue_on("/stops/A/buses") == "loop line tied loop"
  })
}
