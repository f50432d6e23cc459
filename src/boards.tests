import server/scenarios { anonymous }
import ./scenes { Run, log_in, publish, wait_until, with_server }

fn trips_on(path: Str) -> Text {
  json.decode<BoardView>(anonymous().get(path).body).buses.map(bus => bus.trip).join(" ")
}

test "a board lists the next few buses that someone could board" with scenarios {
  with_server(() => {
    admin = log_in("admin")
    for (id, route, stops, leaves) in [
      ("fourth", "7", "ABC", 40),
      ("first", "7", "ABC", 10),
      ("third", "7", "ABC", 30),
      ("second", "9", "BD", 20),
      ("ending", "9", "DB", 10),
    ] {
      expect publish(admin, id, id, [Run { id, route, stops, leaves }]).status() == 201
    }

    expect trips_on("/stops/B/buses") == "first second third"
    expect trips_on("/stops/B/buses?limit=1") == "first"
    expect trips_on("/stops/B/buses?route=7") == "first third fourth"
    expect trips_on("/stops/Z/buses") == ""
    expect anonymous().get("/stops/B/buses?limit=21").status() == 400

    wait_until(12)
    expect trips_on("/stops/B/buses") == "first second third"
    wait_until(14)
    expect trips_on("/stops/B/buses") == "second third fourth"
  })
}

test "a trip that passes a stop twice is listed each time" with scenarios {
  with_server(() => {
    admin = log_in("admin")
    _ = publish(admin, "a", "101", [Run { id: "loop", route: "7", stops: "ABCAD", leaves: 10 }])
    _ = publish(admin, "b", "102", [Run { id: "line", route: "9", stops: "AB", leaves: 13 }])
    expect trips_on("/stops/A/buses") == "loop line loop"
    expect trips_on("/stops/A/buses?limit=2") == "loop line"
  })
}

test "a bus is listed for a minute past its time, and then makes room" with scenarios {
  scenes.with_two_buses(_ => {
    path = each("/stops/A/buses?limit=1", "/stops/A/buses?limit=1&route=7")
    wait_until(2)
    scenarios.wait(59s)
    expect trips_on(path) == "first"
    scenarios.wait(2s)
    expect trips_on(path) == "second"
  })
}

test "a board says where a bus is going, how late it is, and what was said of it" with scenarios {
  scenes.with_two_buses(admin => {
    wait_until(5)
    body = json.object().put("kind", "packed").put("route", "7").put("stop", "B")
    posted = scenes.sign_up("ann")
      .post("/reports", body.put("seen_at", scenes.at(4)).put("note", "no seats").finish())
    _ = scenes.delay(admin, "first", "C", 3)

    quote = conditions.Quote {
      id: posted.text_at("id"),
      status: :confirmed,
      route: "7",
      stop: "B",
      seen_at: scenes.at(4),
      note: "no seats",
    }

    expect json.decode_strict<BoardView>(anonymous().get("/stops/D/buses?limit=1").body).buses == [
      BusView {
        trip: "first",
        route: "7",
        destination: "H",
        bus: "101",
        scheduled: scenes.at(8),
        expected: scenes.at(11),
        latest: scenes.at(11),
        conditions: [
          Condition {
            kind: :packed,
            status: :confirmed,
            confirmed_by: 1,
            report_count: 1,
            reports: [quote],
          },
        ],
      },
    ]
  })
}
