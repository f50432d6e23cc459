// Rule 6: nobody but its rider can tell whose a report is. Each scene is run twice, and everything
// that the others are sent has to be the same in both.
import server/scenarios { Reply, TestClient, anonymous }
import server/two_worlds
import ./scenes { Run, log_in, publish, sign_up, wait_until, with_server }

fn report_on(rider: TestClient, kind: Str, stop: Str) -> Reply {
  scenes.tell(rider, kind, stop, 4, slack: 3)
}

// At 09:04, a report from A fits bus 101, one from B fits 101 and 102, and one from E fits neither.
fn publish_two_buses() {
  admin = log_in("admin")
  run = Run { id: "first", route: "7", stops: "ABCDEF", leaves: 2 }
  _ = publish(admin, "a", "101", [run])
  _ = publish(admin, "b", "102", [Run { ..run, id: "second", stops: "BCDEF", leaves: 6 }])
  wait_until(4)
}

const boards: List<Text> = ["/stops/D/buses", "/stops/E/buses?route=7&limit=20", "/reports?limit=1"]

test "nobody else can tell which of two riders posted a report" with scenarios {
  set_time_limit(5m)
  (kind, stop) = each(("ramp_broken", "A"), ("packed", "B"))
  two_worlds.run(with_server, worlds => {
    (ann, bo, cy) = (sign_up("ann"), sign_up("bo"), sign_up("cy"))
    publish_two_buses()
    _ = report_on(bo, kind, stop)
    posted = worlds.secretly_either(
      owner: ann,
      outsiders: [bo, anonymous()],
      () => report_on(ann, kind, stop),
      () => report_on(cy, kind, stop),
    )

    _ = report_on(bo, kind, stop)
    expect anonymous().get("/stops/D/buses").int_at("buses.0.conditions.0.report_count") == 3
    worlds.also_get(boards + ["/reports/{posted.text_at("id")}"])
  })
}

test "nobody else can tell that a report which is shown nowhere exists" with scenarios {
  set_time_limit(5m)
  two_worlds.run(with_server, worlds => {
    (ann, bo) = (sign_up("ann"), sign_up("bo"))
    publish_two_buses()
    posted =
      worlds.secretly(owner: ann, outsiders: [bo, anonymous()], () => report_on(ann, "packed", "E"))
    expect posted.text_at("status") == "unmatched"
    worlds.also_get(boards + ["/reports/{posted.text_at("id")}"])
  })
}

test "a rider's cursor, or their name once they've left, shows none of their reports"
    with scenarios {
  with_server(() => {
    (ann, bo) = (sign_up("ann"), sign_up("bo"))
    publish_two_buses()
    ids = [ann, ann, ann].map(who => report_on(who, "ramp_broken", "A").text_at("id"))
    next = "/reports?from={ann.get("/reports?limit=1").text_at("next")}"
    expect ann.get(next).int_at("reports.size") == 2
    expect ids.all(id => not bo.get(next).contains(id))

    expect ann.delete("/me").status() == 204
    scenarios.wait(1m)
    namesake = sign_up("ann")
    expect namesake.get("/reports").int_at("reports.size") == 0
    expect namesake.delete("/reports/{ids[0]}").status() == 404
  })
}
