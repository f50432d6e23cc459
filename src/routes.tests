// A route's allowance, through the whole server.
import server/scenarios { TestClient, anonymous }
import ./scenes { Run, allow, at, is_refused, latest, publish, sign_up, wait_until }
import ./scenes { with_allowance_of_8, with_bus_behind }

fn minutes_on(admin: TestClient, route: Str) -> Int {
  admin.get("/routes/{route}/allowance").int_at("minutes")
}

test "an allowance is 0 to 30 minutes, for a known route, from a recent time" with scenarios {
  with_allowance_of_8(admin => {
    expect allow(admin, 30).body == `{"route":"7","minutes":30}`
    expect allow(admin, 31).status() == 400 and allow(admin, -1).status() == 400
    expect admin.put("/routes/7/allowance", `{}`).status() == 400
    expect is_refused(allow(admin, 5, -13 * 60), 400, "not_recent")
    expect is_refused(allow(admin, 5, 3), 400, "not_recent")
    expect admin.put("/routes/99/allowance", `{"minutes":5}`).status() == 404
    expect admin.get("/routes/99/allowance").status() == 404

    ann = sign_up("ann")
    expect allow(ann, 5).status() == 403 and ann.get("/routes/7/allowance").status() == 403
    expect admin.get("/routes/7/allowance").body == `{"route":"7","minutes":30}`
  })
}

test "a call's latest goes by the allowance at its expected time" with scenarios {
  with_bus_behind(admin => {
    expect minutes_on(admin, "7") == 0 and latest(admin) == [0, 10, 20, 30]

    // A time that's a little ahead is taken as now.
    wait_until(9)
    _ = allow(admin, 8, 11)
    expect latest(admin) == [0, 18, 28, 38]
    expect anonymous().get("/stops/B/buses").text_at("buses.0.latest") == "{at(18)}"
    _ = scenes.delay(admin, "first", "A", 10)
    expect latest(admin) == [18, 28, 38, 48]
  })
}

test "an allowance isn't carried over, and doesn't keep a bus from another block" with scenarios {
  with_allowance_of_8(admin => {
    out = Run { id: "out", route: "7", stops: "AB", leaves: 30, gap: 10 }
    back = Run { ..out, id: "back", stops: "BA", leaves: 40 }
    expect publish(admin, "c", "101", [out, back]).status() == 201
    delayed = scenes.delay(admin, "out", "B", 1)
    expect scenes.minutes_in(delayed, "expected") == [30, 41, 41, 51]
    expect scenes.minutes_in(delayed, "latest") == [38, 49, 49, 59]
  })
}
