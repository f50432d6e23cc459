// A route's allowance, through the whole server.
import server/scenarios { TestClient, anonymous }
import ./scenes { Run, allow, at, is_refused, latest, publish, sign_up, wait_until }
import ./scenes { anns_report, bobs_report, verdict, with_allowance_of_8, with_bus_behind }

fn minutes_on(admin: TestClient, route: Str) -> Int {
  admin.get("/routes/{route}/allowance").int_at("minutes")
}

test "an allowance is 0 to 30 minutes, for a known route, from a recent time" with scenarios {
  with_allowance_of_8(admin => {
    expect allow(admin, 30).body == `{"route":"7","minutes":30}`
    expect allow(admin, 31).status() == 400 and allow(admin, -1).status() == 400
    expect admin.put("/routes/7/allowance", `{}`).status() == 400
    expect is_refused(allow(admin, 5, -13 * 60), 400, "not_recent")
    expect is_refused(allow(admin, 5, 3), 400, "not_recent")
    expect admin.put("/routes/99/allowance", `{"minutes":5}`).status() == 404
    expect admin.get("/routes/99/allowance").status() == 404

    ann = sign_up("ann")
    expect allow(ann, 5).status() == 403 and ann.get("/routes/7/allowance").status() == 403
    expect admin.get("/routes/7/allowance").body == `{"route":"7","minutes":30}`
  })
}

test "a call's latest goes by the allowance at its expected time" with scenarios {
  with_bus_behind(admin => {
    expect minutes_on(admin, "7") == 0 and latest(admin) == [0, 10, 20, 30]

    // A time that's a little ahead is taken as now.
    wait_until(9)
    _ = allow(admin, 8, 11)
    expect latest(admin) == [0, 18, 28, 38]
    expect anonymous().get("/stops/B/buses").text_at("buses.0.latest") == "{at(18)}"
    _ = scenes.delay(admin, "first", "A", 10)
    expect latest(admin) == [18, 28, 38, 48]
  })
}

test "an allowance isn't carried over, and doesn't keep a bus from another block" with scenarios {
  with_allowance_of_8(admin => {
    out = Run { id: "out", route: "7", stops: "AB", leaves: 30, gap: 10 }
    back = Run { ..out, id: "back", stops: "BA", leaves: 40 }
    expect publish(admin, "c", "101", [out, back]).status() == 201
    delayed = scenes.delay(admin, "out", "B", 1)
    expect scenes.minutes_in(delayed, "expected") == [30, 41, 41, 51]
    expect scenes.minutes_in(delayed, "latest") == [38, 49, 49, 59]
  })
}

test "an allowance changes earlier reports only if it's dated back" with scenarios {
  with_bus_behind(admin => {
    (anns, bobs) = (anns_report(), bobs_report())
    expect verdict(admin, anns) == "identified 102" and verdict(admin, bobs) == "unmatched"

    wait_until(18)
    _ = allow(admin, 8)
    expect verdict(admin, anns) == "identified 102" and verdict(admin, bobs) == "unmatched"
    expect latest(admin) == [0, 10, 28, 38]

    _ = allow(admin, 8, 10)
    expect verdict(admin, anns) == "uncertain 101 102" and verdict(admin, bobs) == "identified 101"
    expect latest(admin) == [0, 18, 28, 38]
  })
}

test "a report fits from a call's expected time to its latest, and no farther" with scenarios {
  with_allowance_of_8(admin => {
    wait_until(40)
    ann = sign_up("ann")
    reports = [10, 18, 28, 9, 19, 29].map(seen => scenes.tell(ann, "packed", "B", seen, slack: 0))
    expect reports.map(posted => verdict(admin, posted)) == [
      "identified 101", "identified 101", "identified 102", "unmatched", "unmatched", "unmatched",
    ]
  })
}

test "lowering an allowance leaves the times before it alone" with scenarios {
  with_allowance_of_8(admin => {
    bobs = bobs_report()
    wait_until(26)
    _ = allow(admin, 0, 25)
    expect verdict(admin, bobs) == "identified 101" and minutes_on(admin, "7") == 0
    expect latest(admin) == [8, 18, 28, 30]

    delayed = scenes.delay(admin, "first", "C", 5)
    expect scenes.minutes_in(delayed, "expected")[2] == 25 and latest(admin)[2] == 25

    _ = allow(admin, 3, 0)
    expect verdict(admin, bobs) == "unmatched" and latest(admin) == [3, 13, 28, 38]
  })
}

test "a report stops a withdrawal by an allowance, which outlasts its route's blocks"
    with scenarios {
  with_allowance_of_8(admin => {
    id = bobs_report().text_at("id")
    expect admin.get("/blocks/a/reports").text_at("reports.0.id") == id
    expect is_refused(admin.delete("/blocks/a"), 409, "has_reports")

    expect scenes.log_in("bob").delete("/reports/{id}").status() == 204
    expect admin.delete("/blocks/a").status() == 204 and admin.delete("/blocks/b").status() == 204
    scenarios.kill()
    scenarios.start([])
    expect admin.get("/routes/7/allowance").status() == 404 and allow(admin, 1).status() == 404

    published = publish(admin, "c", "103", [
      Run { id: "out", route: "7", stops: "AB", leaves: 60, gap: 10 },
      Run { id: "on", route: "9", stops: "BE", leaves: 72, gap: 8 },
    ])
    expect scenes.minutes_in(published, "latest") == [68, 78, 72, 80]
    expect minutes_on(admin, "7") == 8 and minutes_on(admin, "9") == 0
  })
}

test "the longest allowance reaches the roughest report, whichever news comes last" with scenarios {
  with_bus_behind(admin => {
    wait_until(91)
    (ann, order) = (sign_up("ann"), each([0, 1, 2], [1, 2, 0], [2, 0, 1]))
    var reports = List<scenarios.Reply>()
    for step in order {
      match step {
        0 => reports = [90, 91].map(seen => scenes.tell(ann, "ramp_broken", "A", seen, slack: 30))
        1 => _ = allow(admin, 30, 30)
        else => _ = scenes.delay(admin, "first", "A", 30)
      }
    }

    expect reports.map(posted => verdict(admin, posted)) == ["identified 101", "unmatched"]
  })
}
