// A dispatcher can drop one trip of a block, and put it back.
import json
import tasks
import server/scenarios { Reply, TestClient, anonymous }
import ./scenes { Run, anns_report, board, bobs_report, cancel, canceled_in, delay, is_refused }
import ./scenes { publish, put_back, sign_up, tell, verdict, wait_until }

// Begins at 08:50, before any trip has started. Route 7 has had an allowance of 8 since 08:00.
fn before_the_first_trip(scene: fn(TestClient)) {
  scenes.with_layovers(begins: -10, admin => {
    expect scenes.allow(admin, 8, -60).status() == 200
    scene(admin)
  })
}

// Returns one list of a stop's board in short, as in "102 on 7b at 20", for 09:20.
fn listed(list: Str, stop: Str, query: Str = "") -> Text {
  reply = json.parse(anonymous().get("/stops/{stop}/buses?{query}").body)
  lines = reply.at(list).items().map(bus => {
    minute = scenes.minute_of(bus.at("expected"))
    "{bus.at("bus").text()} on {bus.at("trip").text()} at {minute}"
  })

  lines.join(", ")
}

// Returns how many riders confirm the first condition of the bus with this index on a stop's board.
fn confirmed_by(stop: Str, bus: Int = 0) -> Int {
  anonymous().get("/stops/{stop}/buses").int_at("buses.{bus}.conditions.0.confirmed_by")
}

test "canceling a trip changes only its mark in the block, and putting it back undoes that"
    with scenarios {
  before_the_first_trip(admin => {
    (before, other) = (admin.get("/blocks/a").body, admin.get("/blocks/b").body)
    for _ in 0..2 {
      reply = cancel(admin, "7a")
      expect reply.status() == 200 and canceled_in(reply) == ["7a"]
      expect reply.body.replace(`"canceled":true`, `"canceled":false`) == before
      expect admin.get("/blocks/a").body == reply.body and admin.get("/blocks/b").body == other
    }

    for _ in 0..2 {
      reply = put_back(admin, "7a")
      expect reply.status() == 200 and reply.body == before
    }
  })
}

test "only a dispatcher cancels a trip or puts it back, and only a known one" with scenarios {
  before_the_first_trip(admin => {
    reply = put_back(admin, "7b")
    expect reply.status() == 200 and reply.json_at("trips.0.canceled") == "false"

    _ = cancel(admin, "9a")
    ann = sign_up("ann")
    expect [cancel(admin, "99"), put_back(admin, "99")].all(it => it.status() == 404)
    expect [cancel(ann, "7a"), put_back(ann, "9a")].all(it => it.status() == 403)
    expect [cancel(anonymous(), "7a"), put_back(anonymous(), "9a")].all(it => it.status() == 401)
    expect canceled_in(admin.get("/blocks/a")) == ["9a"]
  })
}

test "a canceled trip takes delays, departures and swaps, and still needs its bus" with scenarios {
  before_the_first_trip(admin => {
    _ = cancel(admin, "7a")
    expect scenes.minutes_in(delay(admin, "7a", "A", 20), "expected")[4] == 50
    expect scenes.swap_buses(admin, [("7a", "B", "103")]).status() == 200
    wait_until(20)
    expect scenes.depart(admin, "7a", "A").status() == 200
    expect canceled_in(admin.get("/blocks/a")) == ["7a"]
    expect listed("buses", "D") == "105 on 9b at 32, 103 on 9a at 50"
    expect listed("buses", "B") == "102 on 7b at 20"

    extra = Run { id: "extra", route: "1", stops: "XY", leaves: 35, gap: 10 }
    expect is_refused(publish(admin, "d", "103", [extra]), 409, "bus_in_use")
    expect is_refused(publish(admin, "d", "104", [Run { ..extra, id: "7a" }]), 409, "trip_exists")
  })
}

test "a canceled trip is on no board, and takes up none of its places" with scenarios {
  before_the_first_trip(admin => {
    query = each("limit=1", "limit=1&route=7")
    _ = cancel(admin, "7a")
    expect listed("buses", "B", query) == "102 on 7b at 20"
    expect listed("buses", "D") == "105 on 9b at 32, 101 on 9a at 40"
    wait_until(13)
    expect listed("overdue", "B", query) == ""

    _ = put_back(admin, "7a")
    expect listed("overdue", "B", query) == "101 on 7a at 10"
    expect listed("buses", "C", query) == "101 on 7a at 20"

    // It's the same for a trip that's under way.
    _ = cancel(admin, "7a")
    expect listed("overdue", "B", query) == "" and listed("buses", "C", query) == "102 on 7b at 30"
  })
}

test "a route whose trips are all canceled still exists, and calls at its stops" with scenarios {
  before_the_first_trip(admin => {
    for trip in ["9a", "9b", "9c"] { _ = cancel(admin, trip) }
    wait_until(35)
    expect listed("buses", "D") == "" and listed("overdue", "D") == ""
    expect admin.get("/routes/9/allowance").status() == 200

    wait_until(40)
    posted = tell(sign_up("ann"), "ramp_broken", each("D", "E", "F"), route: "9")
    expect posted.status() == 201 and posted.text_at("status") == "unmatched"
  })
}

test "a canceled trip casts no doubt, and no report keeps its block from being withdrawn"
    with scenarios {
  before_the_first_trip(admin => {
    _ = cancel(admin, "7a")
    expect verdict(admin, anns_report()) == "identified 102"
    expect verdict(admin, bobs_report()) == "unmatched"

    wait_until(18)
    expect board("C") == "102 ramp_broken" and confirmed_by("C") == 1
    expect admin.get("/blocks/a/reports").int_at("reports.size") == 0
    expect admin.delete("/blocks/a").status() == 204
  })
}

test "putting a trip back matches the open reports again" with scenarios {
  before_the_first_trip(admin => {
    _ = cancel(admin, "7a")
    (anns, bobs) = (anns_report(), bobs_report())
    wait_until(18)
    _ = put_back(admin, "7a")
    expect verdict(admin, anns) == "uncertain 101 102" and verdict(admin, bobs) == "identified 101"
    expect listed("buses", "C") == "101 on 7a at 20, 102 on 7b at 30"
    expect board("C") == "101 ramp_broken, 102 ramp_broken?" and confirmed_by("C") == 1
  })
}

test "putting a trip back leaves a match that's final" with scenarios {
  before_the_first_trip(admin => {
    _ = cancel(admin, "7a")
    anns = anns_report()
    age = each(719, 720)
    wait_until(17 + age)
    expect put_back(admin, "7a").status() == 200
    expect verdict(admin, anns) == if age == 719 { "uncertain 101 102" } else { "identified 102" }
  })
}

test "a cancellation keeps its first time, through a repeat and a restart" with scenarios {
  before_the_first_trip(admin => {
    wait_until(5)
    _ = cancel(admin, "7a")
    expect board("B") == "102"
    anns = anns_report()
    expect verdict(admin, anns) == "identified 102"

    wait_until(18)
    expect cancel(admin, "7a").status() == 200
    scenarios.kill()
    scenarios.start([])
    expect canceled_in(admin.get("/blocks/a")) == ["7a"] and board("C") == "102 ramp_broken"
    expect verdict(admin, anns) == "identified 102"

    // Once it has been put back, a cancellation is a new one.
    _ = [put_back(admin, "7a"), cancel(admin, "7a")]
    expect verdict(admin, anns) == "uncertain 101 102"
  })
}

test "a fault that was seen before a cancellation stays with its bus" with scenarios {
  before_the_first_trip(admin => {
    wait_until(1)
    early = tell(sign_up("ann"), "ramp_broken", "A", 1)
    wait_until(5)
    _ = cancel(admin, "7a")
    expect verdict(admin, early) == "identified 101" and board("D") == "105, 101 ramp_broken"
    expect is_refused(admin.delete("/blocks/a"), 409, "has_reports")

    // So does one that's only posted afterward.
    wait_until(20)
    late = tell(sign_up("bob"), "ramp_broken", "A", 0)
    expect verdict(admin, late) == "identified 101" and confirmed_by("D", bus: 1) == 2
  })
}

test "a report whose window had begun keeps a call that was still to come" with scenarios {
  scenes.with_layovers(begins: -10, admin => {
    wait_until(-3)
    posted = tell(sign_up("ann"), "ramp_broken", "A", -3)
    expect verdict(admin, posted) == "identified 101"
    wait_until(-2)
    _ = cancel(admin, "7a")
    expect verdict(admin, posted) == "identified 101"
    expect listed("buses", "D") == "105 on 9b at 32, 101 on 9a at 40"
    expect board("D") == "105, 101 ramp_broken"
    expect confirmed_by("D", bus: 1) == 1
    expect is_refused(admin.delete("/blocks/a"), 409, "has_reports")

    // It's the same for one that's posted afterward.
    wait_until(4)
    bob = sign_up("bob")
    reports = [3, 4].map(seen => tell(bob, "ramp_broken", "A", seen))
    expect reports.map(it => verdict(admin, it)) == ["identified 101", "unmatched"]
  })
}

test "a cancellation settles no doubt about a report that was already posted" with scenarios {
  before_the_first_trip(admin => {
    anns = anns_report()
    wait_until(18)
    _ = cancel(admin, each("7a", "7b"))
    expect verdict(admin, anns) == "uncertain 101 102"
  })
}

test "a call that was still to come is dropped only for a window that begins later" with scenarios {
  before_the_first_trip(admin => {
    (time, outcome) = each((11, "identified 101"), (12, "uncertain 101 102"))
    wait_until(time)
    _ = cancel(admin, "7b")
    expect verdict(admin, anns_report()) == outcome
  })
}

test "a cancellation ends the allowance at a stop that the bus had reached" with scenarios {
  before_the_first_trip(admin => {
    (time, outcome) = each((11, "identified 102"), (12, "uncertain 101 102"))
    wait_until(time)
    reply = cancel(admin, "7a")
    expect scenes.minutes_in(reply, "latest")[1] == 18
    expect verdict(admin, anns_report()) == outcome
  })
}

test "a bus that's held at a stop when its trip is canceled may still be seen there"
    with scenarios {
  before_the_first_trip(admin => {
    _ = scenes.hold(admin, "7a", "B", 12)
    (time, outcome) = each((9, "identified 102"), (11, "uncertain 101 102"))
    wait_until(time)
    _ = cancel(admin, "7a")
    wait_until(21)
    expect verdict(admin, tell(sign_up("ann"), "ramp_broken", "B", 21, slack: 1)) == outcome
    wait_until(24)
    expect verdict(admin, tell(sign_up("bob"), "ramp_broken", "B", 24, slack: 1))
      == "identified 102"
  })
}

test "a bus that was early keeps a call, if a dispatcher says that it had been there"
    with scenarios {
  before_the_first_trip(admin => {
    wait_until(7)
    posted = tell(sign_up("ann"), "ramp_broken", "B", 7, slack: 1)
    wait_until(8)
    _ = cancel(admin, "7a")
    expect verdict(admin, posted) == "unmatched"
    _ = delay(admin, "7a", "B", -3)
    expect verdict(admin, posted) == "identified 101"
  })
}

test "a departure shows that a call was reached, even once the trip before has made it later"
    with scenarios {
  scenes.with_layovers(begins: 59, admin => {
    (has_left, outcome) = each((true, "identified 101"), (false, "unmatched"))
    if has_left { expect scenes.depart(admin, "9a", "D", 40).status() == 200 }
    expect scenes.stays_in(delay(admin, "7a", "D", 30))[4] == (60, 60)
    _ = cancel(admin, "9a")

    wait_until(60)
    posted = tell(sign_up("ann"), "ramp_broken", "D", 60, slack: 0, route: "9")
    expect verdict(admin, posted) == outcome
  })
}

test "reports, a cancellation and a trip that's put back agree, in any order" with scenarios {
  before_the_first_trip(admin => {
    _ = cancel(admin, "7a")
    riders = [sign_up("ann"), sign_up("bob")]
    wait_until(17)
    replies = simulate(only: [], () => tasks.map_index(4, i => match i {
      0 => tell(riders[0], "ramp_broken", "B", 17)
      1 => tell(riders[1], "packed", "B", 17)
      2 => put_back(admin, "7a")
      else => cancel(admin, "7b")
    }))

    expect replies.map(reply => reply.status()) == [201, 201, 200, 200]
    expect replies[..2].all(posted => verdict(admin, posted) == "uncertain 101 102")
    expect board("C") == "101 packed? ramp_broken?"
  })
}
