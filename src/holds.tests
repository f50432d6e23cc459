// A bus that's held at a stop can be seen there from when it arrives until it leaves.
import server/scenarios { TestClient }
import ./scenes { at, board, delay, hold, sign_up, tell, verdict, wait_until, with_bus_behind }

// Returns the minutes at which 101 arrives at and leaves each stop.
fn stays(admin: TestClient) -> Text {
  scenes.stays_in(admin.get("/blocks/a")).map(((from, until)) => "{from}-{until}").join(" ")
}

test "what's seen during a hold is uncertain on the bus behind, until the hold is replaced"
    with scenarios {
  with_bus_behind(admin => {
    wait_until(10)
    anns = tell(sign_up("ann"), "ramp_broken", "B", 10)
    wait_until(19)
    bobs = tell(sign_up("bob"), "ramp_broken", "B", 19)
    expect verdict(admin, anns) == "identified 101" and verdict(admin, bobs) == "identified 102"

    wait_until(22)
    expect hold(admin, "first", "B", 20).status() == 200
    expect verdict(admin, anns) == "identified 101" and verdict(admin, bobs) == "uncertain 101 102"
    expect board("B") == "101 ramp_broken" and board("C") == "102 ramp_broken?, 101 ramp_broken"
    expect admin.get("/stops/B/buses").text_at("buses.0.expected") == "{at(30)}"
    next = admin.get("/stops/C/buses")
    expect next.text_at("buses.0.expected") == "{at(30)}"
    expect next.text_at("buses.1.expected") == "{at(40)}"
    expect next.int_at("buses.1.conditions.0.confirmed_by") == 1
    expect next.int_at("buses.1.conditions.0.report_count") == 2

    _ = delay(admin, "first", "C", 30)
    expect stays(admin) == "0-0 10-30 50-50 60-60"
    expect verdict(admin, anns) == "identified 101" and verdict(admin, bobs) == "uncertain 101 102"

    _ = delay(admin, "first", "B", 20, held: false)
    expect stays(admin) == "0-0 30-30 40-40 50-50"
    expect verdict(admin, anns) == "unmatched" and verdict(admin, bobs) == "identified 102"
  })
}

test "a new leaving time keeps a hold, unless the dispatcher says that it isn't one"
    with scenarios {
  with_bus_behind(admin => {
    wait_until(12)
    _ = hold(admin, "first", "B", 20)
    wait_until(18)
    posted = tell(sign_up("ann"), "ramp_broken", "B", 18)
    expect verdict(admin, posted) == "uncertain 101 102"

    wait_until(27)
    _ = delay(admin, "first", "B", 17)
    expect verdict(admin, posted) == "uncertain 101 102" and stays(admin) == "0-0 10-27 37-37 47-47"
    _ = delay(admin, "first", "B", 17, held: false)
    expect verdict(admin, posted) == "identified 102" and stays(admin) == "0-0 27-27 37-37 47-47"
    _ = delay(admin, "first", "B", 18)
    expect stays(admin) == "0-0 28-28 38-38 48-48"
  })
}

test "`held` may be left out, but can't be null" with scenarios {
  with_bus_behind(admin => {
    body = `{"trip":"first","from_stop":"B","visit":null,"minutes_late":5,"held":null}`
    reply = admin.post("/delays", body)
    expect scenes.is_refused(reply, 400, "bad_request") and reply.text_at("field") == "held"
    expect admin.post("/delays", body.replace(`,"held":null`, "")).status() == 200
  })
}

test "a report fits a hold if its window touches either end, even after a crash" with scenarios {
  with_bus_behind(admin => {
    _ = hold(admin, "first", "B", 20)
    scenarios.kill()
    scenarios.start([])
    wait_until(40)
    ann = sign_up("ann")
    expect [4, 5, 35, 36].map(seen => verdict(admin, tell(ann, "ramp_broken", "B", seen)))
      == ["unmatched", "identified 101", "identified 101", "unmatched"]
  })
}

test "a held bus arrives as late as it was before, but never after it leaves" with scenarios {
  with_bus_behind(admin => {
    _ = delay(admin, "first", "A", 3)
    _ = hold(admin, "first", "B", 20)
    expect stays(admin) == "3-3 13-30 40-40 50-50"
    _ = hold(admin, "first", "B", 25)
    expect stays(admin) == "3-3 13-35 45-45 55-55"
    _ = hold(admin, "first", "B", 1)
    expect stays(admin) == "3-3 11-11 21-21 31-31"
  })
}

test "a report from the middle of the longest hold fits it, whichever is entered first"
    with scenarios {
  with_bus_behind(admin => {
    (ann, stop) = (sign_up("ann"), each("A", "B", "D"))
    wait_until(360)
    earlier = tell(ann, "ramp_broken", stop, 360)
    _ = hold(admin, "first", stop, 720)
    later = tell(ann, "ramp_broken", stop, 200)
    expect verdict(admin, earlier) == "identified 101" and verdict(admin, later) == "identified 101"
    expect scenes.is_refused(admin.delete("/blocks/a"), 409, "has_reports")

    _ = delay(admin, "first", "A", 720, held: false)
    expect verdict(admin, earlier) == "unmatched" and verdict(admin, later) == "unmatched"
  })
}
