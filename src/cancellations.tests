// A dispatcher can drop one trip of a block, and put it back.
import json
import tasks
import server/scenarios { Reply, TestClient, anonymous }
import ./scenes { Run, board, cancel, canceled_in, delay, is_refused, publish, put_back, verdict }

// Turns a time of day, such as 850 for 08:50, into a scene's minute. These scenes are an hour
// behind the others, so that they start at 08:00.
fn clock(time: Int) -> Int { (time / 100 - 8) * 60 + time % 100 }

fn wait_until(time: Int) { scenes.wait_until(clock(time)) }

// Bus 101 runs 7a from A at 09:00 to D at 09:30, and then 9a from D at 09:40. Bus 102 runs 7b ten
// minutes behind 7a. Route 7 has an allowance of 8. The scene begins at 08:50.
fn with_three_trips(scene: fn(TestClient)) {
  scenes.with_server(() => {
    admin = scenes.log_in("admin")
    first = Run { id: "7a", route: "7", stops: "ABCD", leaves: clock(900), gap: 10 }
    next = Run { id: "9a", route: "9", stops: "DE", leaves: clock(940), gap: 10 }
    _ = publish(admin, "a", "101", [first, next])
    _ = publish(admin, "b", "102", [Run { ..first, id: "7b", leaves: clock(910) }])
    expect scenes.allow(admin, 8, clock(800)).status() == 200
    wait_until(850)
    scene(admin)
  })
}

// Returns one list of a stop's board in short, as in "102 on 7b at 920".
fn listed(list: Str, stop: Str, query: Str = "") -> Text {
  reply = json.parse(anonymous().get("/stops/{stop}/buses?{query}").body)
  lines = reply.at(list).items().map(bus => {
    minute = scenes.minute_of(bus.at("expected"))
    "{bus.at("bus").text()} on {bus.at("trip").text()} at {(8 + minute / 60) * 100 + minute % 60}"
  })

  lines.join(", ")
}

// A new rider reports a broken ramp on route 7, as they see it.
fn ramp_report(rider: Str, stop: Str, time: Int, slack: Int = 5) -> Reply {
  wait_until(time)
  scenes.tell(scenes.sign_up(rider), "ramp_broken", stop, clock(time), slack)
}

fn anns_report() -> Reply { ramp_report("ann", "B", 917) }
fn bobs_report() -> Reply { ramp_report("bob", "B", 917, slack: 1) }

fn confirmed_by(stop: Str) -> Int {
  anonymous().get("/stops/{stop}/buses").int_at("buses.0.conditions.0.confirmed_by")
}

test "canceling a trip changes only its mark in the block, and putting it back undoes that"
    with scenarios {
  with_three_trips(admin => {
    (before, other) = (admin.get("/blocks/a").body, admin.get("/blocks/b").body)
    for _ in 0..2 {
      reply = cancel(admin, "7a")
      expect reply.status() == 200 and canceled_in(reply) == ["7a"]
      expect reply.body.replace(`"canceled":true`, `"canceled":false`) == before
      expect admin.get("/blocks/a").body == reply.body and admin.get("/blocks/b").body == other
    }

    for _ in 0..2 {
      reply = put_back(admin, "7a")
      expect reply.status() == 200 and reply.body == before
    }
  })
}

test "only a dispatcher cancels a trip or puts it back, and only a known one" with scenarios {
  with_three_trips(admin => {
    reply = put_back(admin, "7b")
    expect reply.status() == 200 and reply.json_at("trips.0.canceled") == "false"

    _ = cancel(admin, "9a")
    ann = scenes.sign_up("ann")
    expect [cancel(admin, "99"), put_back(admin, "99")].all(it => it.status() == 404)
    expect [cancel(ann, "7a"), put_back(ann, "9a")].all(it => it.status() == 403)
    expect [cancel(anonymous(), "7a"), put_back(anonymous(), "9a")].all(it => it.status() == 401)
    expect canceled_in(admin.get("/blocks/a")) == ["9a"]
  })
}

test "a canceled trip takes delays, departures and swaps, and still needs its bus" with scenarios {
  with_three_trips(admin => {
    _ = cancel(admin, "7a")
    expect scenes.minutes_in(delay(admin, "7a", "A", 20), "expected")[4] == clock(950)
    expect scenes.swap_buses(admin, [("7a", "B", "103")]).status() == 200
    wait_until(920)
    expect scenes.depart(admin, "7a", "A").status() == 200
    expect canceled_in(admin.get("/blocks/a")) == ["7a"]
    expect listed("buses", "D") == "103 on 9a at 950" and listed("buses", "B") == "102 on 7b at 920"

    extra = Run { id: "extra", route: "1", stops: "XY", leaves: clock(935), gap: 10 }
    expect is_refused(publish(admin, "c", "103", [extra]), 409, "bus_in_use")
    expect is_refused(publish(admin, "c", "104", [Run { ..extra, id: "7a" }]), 409, "trip_exists")
  })
}

test "a canceled trip is on no board, and takes up none of its places" with scenarios {
  with_three_trips(admin => {
    query = each("limit=1", "limit=1&route=7")
    _ = cancel(admin, "7a")
    expect listed("buses", "B", query) == "102 on 7b at 920"
    expect listed("buses", "D") == "101 on 9a at 940"
    wait_until(913)
    expect listed("overdue", "B", query) == ""

    _ = put_back(admin, "7a")
    expect listed("overdue", "B", query) == "101 on 7a at 910"
    expect listed("buses", "C", query) == "101 on 7a at 920"

    // It's the same for a trip that's under way.
    _ = cancel(admin, "7a")
    expect listed("overdue", "B", query) == "" and listed("buses", "C", query) == "102 on 7b at 930"
  })
}

test "a route whose only trip is canceled still exists, and calls at its stops" with scenarios {
  with_three_trips(admin => {
    _ = cancel(admin, "9a")
    wait_until(935)
    expect listed("buses", "D") == "" and listed("overdue", "D") == ""
    expect admin.get("/routes/9/allowance").status() == 200

    wait_until(940)
    posted = scenes.tell(scenes.sign_up("ann"), "ramp_broken", each("D", "E"), route: "9")
    expect posted.status() == 201 and posted.text_at("status") == "unmatched"
  })
}

test "a canceled trip casts no doubt, and no report holds its block" with scenarios {
  with_three_trips(admin => {
    _ = cancel(admin, "7a")
    expect verdict(admin, anns_report()) == "identified 102"
    expect verdict(admin, bobs_report()) == "unmatched"

    wait_until(918)
    expect board("C") == "102 ramp_broken" and confirmed_by("C") == 1
    expect admin.get("/blocks/a/reports").int_at("reports.size") == 0
    expect admin.delete("/blocks/a").status() == 204
  })
}

test "putting a trip back matches the open reports again" with scenarios {
  with_three_trips(admin => {
    _ = cancel(admin, "7a")
    (anns, bobs) = (anns_report(), bobs_report())
    wait_until(918)
    _ = put_back(admin, "7a")
    expect verdict(admin, anns) == "uncertain 101 102" and verdict(admin, bobs) == "identified 101"
    expect listed("buses", "C") == "101 on 7a at 920, 102 on 7b at 930"
    expect board("C") == "101 ramp_broken, 102 ramp_broken?" and confirmed_by("C") == 1
  })
}

test "putting a trip back leaves a match that's final" with scenarios {
  with_three_trips(admin => {
    _ = cancel(admin, "7a")
    anns = anns_report()
    time = each(2116, 2117)
    wait_until(time)
    expect put_back(admin, "7a").status() == 200
    expect verdict(admin, anns) == if time == 2116 { "uncertain 101 102" } else { "identified 102" }
  })
}

test "a cancellation keeps its first time, through a repeat and a restart" with scenarios {
  with_three_trips(admin => {
    wait_until(905)
    _ = cancel(admin, "7a")
    expect board("B") == "102"
    anns = anns_report()
    expect verdict(admin, anns) == "identified 102"

    wait_until(918)
    expect cancel(admin, "7a").status() == 200
    scenarios.kill()
    scenarios.start([])
    expect canceled_in(admin.get("/blocks/a")) == ["7a"] and board("C") == "102 ramp_broken"
    expect verdict(admin, anns) == "identified 102"

    // Once it has been put back, a cancellation is a new one.
    _ = [put_back(admin, "7a"), cancel(admin, "7a")]
    expect verdict(admin, anns) == "uncertain 101 102"
  })
}

test "a fault that was seen before a cancellation stays with its bus" with scenarios {
  with_three_trips(admin => {
    early = ramp_report("ann", "A", 901)
    wait_until(905)
    _ = cancel(admin, "7a")
    expect verdict(admin, early) == "identified 101" and board("D") == "101 ramp_broken"
    expect is_refused(admin.delete("/blocks/a"), 409, "has_reports")

    // So does one that's only posted afterward.
    wait_until(920)
    late = scenes.tell(scenes.sign_up("bob"), "ramp_broken", "A", clock(900))
    expect verdict(admin, late) == "identified 101" and confirmed_by("D") == 2
  })
}

test "a report whose window had begun keeps a call that was still to come" with scenarios {
  scenes.with_layovers(shift: clock(900), scene: admin => {
    posted = ramp_report("ann", "A", 857)
    expect verdict(admin, posted) == "identified 101"
    wait_until(858)
    _ = cancel(admin, "7a")
    expect verdict(admin, posted) == "identified 101"
    expect listed("buses", "D") == "105 on 9b at 932, 101 on 9a at 940"
    expect board("D") == "105, 101 ramp_broken"
    expect anonymous().get("/stops/D/buses").int_at("buses.1.conditions.0.confirmed_by") == 1
    expect is_refused(admin.delete("/blocks/a"), 409, "has_reports")

    // It's the same for one that's posted afterward.
    wait_until(904)
    bob = scenes.sign_up("bob")
    posts = [903, 904].map(seen => scenes.tell(bob, "ramp_broken", "A", clock(seen)))
    expect posts.map(it => verdict(admin, it)) == ["identified 101", "unmatched"]
  })
}

test "a cancellation settles no doubt about a report that was already posted" with scenarios {
  with_three_trips(admin => {
    anns = anns_report()
    wait_until(918)
    _ = cancel(admin, each("7a", "7b"))
    expect verdict(admin, anns) == "uncertain 101 102"
  })
}

test "a call that was still to come is dropped only for a window that begins later" with scenarios {
  with_three_trips(admin => {
    (time, outcome) = each((911, "identified 101"), (912, "uncertain 101 102"))
    wait_until(time)
    _ = cancel(admin, "7b")
    expect verdict(admin, anns_report()) == outcome
  })
}

test "a cancellation ends the allowance at a stop that the bus had reached" with scenarios {
  with_three_trips(admin => {
    (time, outcome) = each((911, "identified 102"), (912, "uncertain 101 102"))
    wait_until(time)
    reply = cancel(admin, "7a")
    expect scenes.minutes_in(reply, "latest")[1] == clock(918)
    expect verdict(admin, anns_report()) == outcome
  })
}

test "a bus that's held at a stop when its trip is canceled may still be seen there"
    with scenarios {
  with_three_trips(admin => {
    _ = scenes.hold(admin, "7a", "B", 12)
    (time, outcome) = each((909, "identified 102"), (911, "uncertain 101 102"))
    wait_until(time)
    _ = cancel(admin, "7a")
    expect verdict(admin, ramp_report("ann", "B", 921, slack: 1)) == outcome
    expect verdict(admin, ramp_report("bob", "B", 924, slack: 1)) == "identified 102"
  })
}

test "a bus that was early keeps a call, if a dispatcher says that it had been there"
    with scenarios {
  with_three_trips(admin => {
    posted = ramp_report("ann", "B", 907, slack: 1)
    wait_until(908)
    _ = cancel(admin, "7a")
    expect verdict(admin, posted) == "unmatched"
    _ = delay(admin, "7a", "B", -3)
    expect verdict(admin, posted) == "identified 101"
  })
}

test "reports, a cancellation and a trip that's put back agree, in any order" with scenarios {
  with_three_trips(admin => {
    _ = cancel(admin, "7a")
    riders = [scenes.sign_up("ann"), scenes.sign_up("bob")]
    wait_until(917)
    replies = simulate(only: [], () => tasks.map_index(4, i => match i {
      0 => scenes.tell(riders[0], "ramp_broken", "B", clock(917))
      1 => scenes.tell(riders[1], "packed", "B", clock(917))
      2 => put_back(admin, "7a")
      else => cancel(admin, "7b")
    }))

    expect replies.map(reply => reply.status()) == [201, 201, 200, 200]
    expect replies[..2].all(posted => verdict(admin, posted) == "uncertain 101 102")
    expect board("C") == "101 packed? ramp_broken?"
  })
}
