// A bus that starts a trip where it ended the last one can be seen there in between.
import server/scenarios { TestClient }
import ./scenes { Run, at, board, delay, sign_up, stays_in, tell, verdict, wait_until }
import ./scenes { with_layovers }

// Returns the minutes at which 101 arrives at and leaves the first stops of 9a and 9c.
fn waits(admin: TestClient) -> List<(Int, Int)> {
  stays = stays_in(admin.get("/blocks/a"))
  [stays[4], stays[6]]
}

test "what's seen on a waiting bus is uncertain on it and another, even if its trip is canceled"
    with scenarios {
  with_layovers(admin => {
    wait_until(33)
    posted = tell(sign_up("ann"), "ramp_broken", "D", 33, route: "9")
    expect verdict(admin, posted) == "uncertain 101 105"
    expect waits(admin) == [(30, 40), (50, 60)]

    wait_until(38)
    _ = scenes.cancel(admin, "9a")
    expect verdict(admin, posted) == "uncertain 101 105"
    expect board("E") == "105 ramp_broken?, 101 ramp_broken?"
    due = admin.get("/stops/E/buses")
    expect [0, 1].map(bus => due.text_at("buses.{bus}.expected")) == ["{at(42)}", "{at(60)}"]
  })
}

test "a report fits a wait from end to end, and a delay makes the wait longer" with scenarios {
  with_layovers(admin => {
    wait_until(41)
    ann = sign_up("ann")
    reports =
      [29, 30, 40, 41].map(seen => tell(ann, "ramp_broken", "D", seen, slack: 0, route: "9"))
    expect reports.map(posted => verdict(admin, posted))
      == ["unmatched", "identified 101", "identified 101", "unmatched"]

    _ = delay(admin, "9a", "D", 40)
    expect waits(admin) == [(30, 80), (90, 90)]
    expect reports.map(posted => verdict(admin, posted))
      == ["unmatched", "identified 101", "identified 101", "identified 101"]
  })
}

test "a wait begins when the trip before is expected to end" with scenarios {
  with_layovers(admin => {
    for (minutes, wait) in [(5, (35, 40)), (15, (45, 45)), (-5, (25, 40)), (-25, (10, 40))] {
      _ = delay(admin, "7a", "B", minutes)
      expect waits(admin)[0] == wait
    }
  })
}

test "a wait begins at most 30 minutes ahead, and only where the trip before ends" with scenarios {
  scenes.with_server(() => {
    admin = scenes.log_in("admin")
    runs = [("PQ", 0), ("QR", 120), ("PQ", 140)].map(((stops, leaves)) => {
      Run { id: "at {leaves}", route: "7", stops, leaves, gap: 10 }
    })

    expect stays_in(scenes.publish(admin, "a", "101", runs))
      == [(0, 0), (10, 10), (90, 120), (130, 130), (140, 140), (150, 150)]

    // A bus that leaves even earlier than that doesn't arrive after it leaves.
    expect stays_in(delay(admin, "at 120", "Q", -45))[2] == (75, 75)
  })
}

test "a hold, a swap, a cancellation or a restart doesn't move a wait" with scenarios {
  with_layovers(admin => {
    match each(0..5) {
      0 => expect scenes.hold(admin, "9a", "D", 0).status() == 200
      1 => expect scenes.swap_buses(admin, [("9a", "D", "104")]).status() == 200
      2 => expect scenes.cancel(admin, "7a").status() == 200
      3 => expect scenes.cancel(admin, "9a").status() == 200
      else => {
        scenarios.kill()
        scenarios.start([])
      }
    }

    expect waits(admin) == [(30, 40), (50, 60)]
  })
}

test "a hold at a first stop lasts until it's ended, but marking a wait as held changes nothing"
    with scenarios {
  scenes.with_server(() => {
    admin = scenes.log_in("admin")
    runs = [("7a", "AB", 0), ("7c", "AB", 20), ("7e", "BA", 50)].map(((id, stops, leaves)) => {
      Run { id, route: "7", stops, leaves, gap: 10 }
    })

    _ = scenes.publish(admin, "a", "101", runs)
    expect stays_in(scenes.hold(admin, "7c", "A", 10))[2] == (20, 30)
    expect stays_in(delay(admin, "7c", "A", 5))[2] == (20, 25)
    expect stays_in(delay(admin, "7c", "A", 5, held: false))[2] == (25, 25)
    for held in [true, false] {
      expect stays_in(delay(admin, "7e", "B", 5, held))[4] == (35, 55)
    }
  })
}

test "a fault that's seen during a wait goes by the bus that was down to leave" with scenarios {
  with_layovers(begins: 39, admin => {
    expect scenes.swap_buses(admin, [("9a", "D", "104")], 35).status() == 200
    ann = sign_up("ann")
    posted = [33, 38].map(seen => tell(ann, "ramp_broken", "D", seen, slack: 0, route: "9"))
    expect posted.map(it => verdict(admin, it)) == ["uncertain 101 104", "identified 104"]
  })
}

test "where a bus turns around, crowding that may be the old trip's isn't confirmed on the next"
    with scenarios {
  scenes.with_server(() => {
    admin = scenes.log_in("admin")
    out = Run { id: "out", route: "7", stops: "AB", leaves: 0, gap: 10 }
    _ = scenes.publish(admin, "a", "101", [
      out,
      Run { ..out, id: "back", stops: "BCA", leaves: 30 },
    ])
    wait_until(10)
    expect tell(sign_up("ann"), "packed", "B", 10).text_at("status") == "uncertain"
    expect board("C") == "101 packed?"
  })
}

test "an allowance can cast doubt on crowding that only fitted a wait" with scenarios {
  scenes.with_server(() => {
    admin = scenes.log_in("admin")
    out = Run { id: "out", route: "7", stops: "AB", leaves: 0, gap: 10 }
    back = Run { ..out, id: "back", stops: "BCA", leaves: 30 }
    _ = scenes.publish(admin, "a", "101", [out, back])
    wait_until(20)
    posted = tell(sign_up("ann"), "packed", "B", 20, slack: 5)
    expect verdict(admin, posted) == "identified 101" and board("C") == "101 packed"

    _ = scenes.allow(admin, 8, 0)
    expect verdict(admin, posted) == "uncertain 101 101" and board("C") == "101 packed?"
  })
}
