// A dispatcher's word that a bus has left a stop cuts its allowance short.
import tasks
import server/scenarios { TestClient }
import ./scenes { anns_report, delay, depart, is_refused, latest, verdict, wait_until }
import ./scenes { with_allowance_of_8 }

fn expected(admin: TestClient) -> List<Int> {
  scenes.minutes_in(admin.get("/blocks/a"), "expected")
}

test "a departure settles a doubt, and another for the same call replaces it" with scenarios {
  with_allowance_of_8(admin => {
    anns = anns_report()
    expect verdict(admin, anns) == "uncertain 101 102"

    wait_until(23)
    for (stop, minute, times, outcome) in [
      ("C", 22, [8, 18, 22, 38], "uncertain 101 102"),
      ("B", 11, [8, 11, 22, 38], "identified 102"),
      ("B", 12, [8, 12, 22, 38], "uncertain 101 102"),
      ("B", 10, [8, 10, 22, 38], "identified 102"),
    ] {
      reply = depart(admin, "first", stop, minute)
      expect reply.status() == 200 and reply.body == admin.get("/blocks/a").body
      expect latest(admin) == times and expected(admin) == [0, 10, 20, 30]
      expect verdict(admin, anns) == outcome
    }
  })
}

test "a bus can't have left before it's expected, so a delay comes first" with scenarios {
  scenes.with_bus_behind(admin => {
    before = delay(admin, "first", "A", 10).body
    wait_until(21)
    for refusal in [depart(admin, "first", "C", 20), depart(admin, "first", "C")] {
      expect is_refused(refusal, 422, "before_expected")
      expect refusal.text_at("message").contains("enter a delay first")
    }

    expect admin.get("/blocks/a").body == before

    _ = delay(admin, "first", "C", 0)
    expect depart(admin, "first", "C", 20).status() == 200
    expect scenes.board("C") == "102"
    posted = scenes.tell(scenes.sign_up("ann"), "ramp_broken", "C", 20)
    expect verdict(admin, posted) == "identified 101"
  })
}

test "a time that's a little ahead is taken as now, which may be too soon to leave" with scenarios {
  scenes.with_bus_behind(admin => {
    wait_until(9)
    expect is_refused(depart(admin, "first", "B", 10), 422, "before_expected")
  })
}

test "a delay from farther along leaves a departure, and one from behind cancels it"
    with scenarios {
  with_allowance_of_8(admin => {
    wait_until(33)
    expect scenes.stays_in(scenes.hold(admin, "first", "B", 20))[1] == (10, 30)
    expect latest(admin)[1] == 38
    _ = depart(admin, "first", "B", 32)
    expect latest(admin)[1] == 32
    _ = delay(admin, "first", "C", 22)
    expect latest(admin) == [8, 32, 50, 60]
    _ = delay(admin, "first", "A", 25)
    expect latest(admin) == [33, 43, 53, 63]
  })
}

test "a delay from its own stop cancels a departure, for the calls behind it too" with scenarios {
  with_allowance_of_8(admin => {
    anns = anns_report()
    _ = [delay(admin, "first", "C", -9), depart(admin, "first", "C", 11)]
    expect latest(admin) == [8, 11, 11, 29] and verdict(admin, anns) == "identified 102"
    _ = delay(admin, "first", "C", 0)
    expect latest(admin) == [8, 18, 28, 38] and verdict(admin, anns) == "uncertain 101 102"
  })
}

test "a departure that's entered with no allowance cuts one that's set later" with scenarios {
  scenes.with_bus_behind(admin => {
    wait_until(13)
    _ = depart(admin, "first", "B")
    scenarios.kill()
    scenarios.start([])
    _ = scenes.allow(admin, 30, 0)
    expect latest(admin) == [13, 13, 50, 60]
  })
}

test "a departure names one call, and keeps to its own trip" with scenarios {
  scenes.with_two_buses(admin => {
    _ = [scenes.allow(admin, 9, 0), scenes.allow(admin, 9, 0, route: "9")]
    wait_until(24)
    expect is_refused(depart(admin, "next", "H"), 422, "which_visit")
    _ = admin.post("/departures", `{"trip":"next","from_stop":"H","visit":2}`)
    expect latest(admin)[7..] == [25, 24, 24, 24, 35]

    // The lateness that's carried over doesn't cancel it.
    _ = delay(admin, "first", "H", 5)
    expect latest(admin)[7..] == [30, 24, 24, 25, 36]
  })
}

test "only a dispatcher enters a departure, of a known call, at a recent time" with scenarios {
  with_allowance_of_8(admin => {
    expect is_refused(depart(admin, "first", "B", each(-13 * 60, 3)), 400, "not_recent")
    expect is_refused(depart(admin, "first", "Z"), 422, "not_on_trip")
    expect is_refused(depart(admin, "ghost", "B"), 422, "unknown_trip")
    expect depart(scenes.sign_up("ann"), "first", "B").status() == 403
    expect latest(admin) == [8, 18, 28, 38]
  })
}

test "reports, an allowance and a departure that arrive together agree, in any order"
    with scenarios {
  scenes.with_bus_behind(admin => {
    riders = [scenes.sign_up("ann"), scenes.sign_up("bo")]
    wait_until(17)
    replies = simulate(only: [], () => tasks.map_index(4, i => match i {
      0 => scenes.tell(riders[0], "packed", "B", 13, slack: 1)
      1 => scenes.tell(riders[1], "packed", "B", 17, slack: 3)
      2 => scenes.allow(admin, 8, 0)
      else => depart(admin, "first", "B", 12)
    }))

    expect replies.map(reply => reply.status()) == [201, 201, 200, 200]
    expect verdict(admin, replies[0]) == "identified 101"
    expect verdict(admin, replies[1]) == "identified 102"
  })
}
