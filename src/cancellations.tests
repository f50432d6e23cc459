// A dispatcher can drop one trip of a block, and put it back.
import json
import server/scenarios { TestClient, anonymous }
import ./scenes { Run, cancel, canceled_in, delay, is_refused, publish, put_back }

// Turns a time of day, such as 850 for 08:50, into a scene's minute. These scenes are an hour
// behind the others, so that they start at 08:00.
fn clock(time: Int) -> Int { (time / 100 - 8) * 60 + time % 100 }

fn wait_until(time: Int) { scenes.wait_until(clock(time)) }

// Bus 101 runs 7a from A at 09:00 to D at 09:30, and then 9a from D at 09:40. Bus 102 runs 7b ten
// minutes behind 7a. Route 7 has an allowance of 8. The scene begins at 08:50.
fn with_three_trips(scene: fn(TestClient)) {
  scenes.with_server(() => {
    admin = scenes.log_in("admin")
    first = Run { id: "7a", route: "7", stops: "ABCD", leaves: clock(900), gap: 10 }
    next = Run { id: "9a", route: "9", stops: "DE", leaves: clock(940), gap: 10 }
    _ = publish(admin, "a", "101", [first, next])
    _ = publish(admin, "b", "102", [Run { ..first, id: "7b", leaves: clock(910) }])
    expect scenes.allow(admin, 8, clock(800)).status() == 200
    wait_until(850)
    scene(admin)
  })
}

// Returns one list of a stop's board in short, as in "102 on 7b at 920".
fn listed(list: Str, stop: Str, query: Str = "") -> Text {
  reply = json.parse(anonymous().get("/stops/{stop}/buses?{query}").body)
  lines = reply.at(list).items().map(bus => {
    minute = scenes.minute_of(bus.at("expected"))
    "{bus.at("bus").text()} on {bus.at("trip").text()} at {(8 + minute / 60) * 100 + minute % 60}"
  })

  lines.join(", ")
}

test "canceling a trip changes only its mark in the block, and putting it back undoes that"
    with scenarios {
  with_three_trips(admin => {
    (before, other) = (admin.get("/blocks/a").body, admin.get("/blocks/b").body)
    for _ in 0..2 {
      reply = cancel(admin, "7a")
      expect reply.status() == 200 and canceled_in(reply) == ["7a"]
      expect reply.body.replace(`"canceled":true`, `"canceled":false`) == before
      expect admin.get("/blocks/a").body == reply.body and admin.get("/blocks/b").body == other
    }

    for _ in 0..2 {
      reply = put_back(admin, "7a")
      expect reply.status() == 200 and reply.body == before
    }
  })
}

test "only a dispatcher cancels a trip or puts it back, and only a known one" with scenarios {
  with_three_trips(admin => {
    reply = put_back(admin, "7b")
    expect reply.status() == 200 and reply.json_at("trips.0.canceled") == "false"

    _ = cancel(admin, "9a")
    ann = scenes.sign_up("ann")
    expect [cancel(admin, "99"), put_back(admin, "99")].all(it => it.status() == 404)
    expect [cancel(ann, "7a"), put_back(ann, "9a")].all(it => it.status() == 403)
    expect [cancel(anonymous(), "7a"), put_back(anonymous(), "9a")].all(it => it.status() == 401)
    expect canceled_in(admin.get("/blocks/a")) == ["9a"]
  })
}

test "a canceled trip takes delays, departures and swaps, and still needs its bus" with scenarios {
  with_three_trips(admin => {
    _ = cancel(admin, "7a")
    expect scenes.minutes_in(delay(admin, "7a", "A", 20), "expected")[4] == clock(950)
    expect scenes.swap_buses(admin, [("7a", "B", "103")]).status() == 200
    expect scenes.depart(admin, "7a", "A").status() == 200
    expect canceled_in(admin.get("/blocks/a")) == ["7a"]
    expect listed("buses", "D") == "103 on 9a at 950" and listed("buses", "B") == "102 on 7b at 920"

    extra = Run { id: "extra", route: "1", stops: "XY", leaves: clock(935), gap: 10 }
    expect is_refused(publish(admin, "c", "103", [extra]), 409, "bus_in_use")
    expect is_refused(publish(admin, "c", "104", [Run { ..extra, id: "7a" }]), 409, "trip_exists")
  })
}

test "a canceled trip is on no board, and takes up none of its places" with scenarios {
  with_three_trips(admin => {
    query = each("limit=1", "limit=1&route=7")
    _ = cancel(admin, "7a")
    expect listed("buses", "B", query) == "102 on 7b at 920"
    expect listed("buses", "D") == "101 on 9a at 940"
    wait_until(913)
    expect listed("overdue", "B", query) == ""

    _ = put_back(admin, "7a")
    expect listed("overdue", "B", query) == "101 on 7a at 910"
    expect listed("buses", "C", query) == "101 on 7a at 920"

    // It's the same for a trip that's under way.
    _ = cancel(admin, "7a")
    expect listed("overdue", "B", query) == "" and listed("buses", "C", query) == "102 on 7b at 930"
  })
}

test "a route whose only trip is canceled still exists, and calls at its stops" with scenarios {
  with_three_trips(admin => {
    _ = cancel(admin, "9a")
    wait_until(935)
    expect listed("buses", "D") == "" and listed("overdue", "D") == ""
    expect admin.get("/routes/9/allowance").status() == 200

    wait_until(940)
    body = json.object().put("kind", "ramp_broken").put("route", "9").put("stop", each("D", "E"))
    expect scenes.sign_up("ann").post("/reports", body.finish()).status() == 201
  })
}
