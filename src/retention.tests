import server/scenarios { day, power_loss, start, stored_rows, wait }
import ./scenes { Run, board, publish, repair, sign_up, tell, wait_until, with_two_buses }

test "a fault outlasts its timetable, and is removed only after its repair" with scenarios {
  with_two_buses(admin => {
    ann = sign_up("ann")
    wait_until(9)
    _ = tell(ann, "ramp_broken", "B", 4)
    _ = tell(ann, "packed", "B", 4)
    expect tell(ann, "ramp_broken", "A", 8).text_at("status") == "unmatched"

    wait(day + 1m)
    expect stored_rows("reports").size == 1 and stored_rows("trips").size == 3
    wait(3 * day)
    power_loss()
    start([])
    expect stored_rows("reports").size == 1 and stored_rows("trips").size == 0

    // The ids are free again.
    run = Run { id: "first", route: "3", stops: "PQ", leaves: 5 * 24 * 60 }
    expect publish(admin, "a", "101", [run]).status() == 201
    expect board("P") == "101 ramp_broken"

    _ = repair(admin, "101", "ramp_broken")
    wait(day + 1m)
    expect stored_rows("reports").size == 0
  })
}

test "an uncertain fault is kept until both of its buses are repaired" with scenarios {
  with_two_buses(admin => {
    wait_until(9)
    _ = scenes.delay(admin, "first", "A", 7)
    _ = tell(sign_up("ann"), "ramp_broken", "A", 9)
    _ = repair(admin, "101", "ramp_broken")
    wait(4 * day)
    expect admin.get("/buses/102").text_at("faults.0.status") == "uncertain"
  })
}

test "a block outlasts its longest delay and the last report on it, and then goes" with scenarios {
  with_two_buses(admin => {
    // The second trip now reaches H at 21:28, and the rider sees it half an hour after that.
    _ = scenes.delay(admin, "second", "A", 720)
    seen = 28 + 720 + 30
    wait_until(seen + 719)
    expect tell(sign_up("ann"), "packed", "H", seen, slack: 30).text_at("status") == "identified"

    wait_until(28 + 72 * 60 - 1)
    expect admin.get("/blocks/b").status() == 200 and stored_rows("reports").size == 0
    wait(2m)
    expect admin.get("/blocks/b").status() == 404
  })
}

test "a block whose times have fractions of a millisecond is removed too" with scenarios {
  scenes.with_server(() => {
    body = scenes.block_json("a", "101", [Run { id: "first", route: "7", stops: "AB", leaves: 0 }])
    expect body.contains(".000Z")
    expect scenes.log_in("admin").post("/blocks", body.replace(".000Z", ".000999Z")).status() == 201
    wait(3 * day + 3m)
    expect stored_rows("trips").size == 0
  })
}

test "a block is kept from the end of its last trip, and a fault a day past its repair"
    with scenarios {
  with_two_buses(admin => {
    _ = tell(sign_up("ann"), "ramp_broken", "A", 0)
    wait_until(24 * 60 + 1)
    _ = repair(admin, "101", "ramp_broken")
    wait_until(48 * 60 + 1)
    expect stored_rows("reports").size == 0

    // Its first trip ends at 09:16, and its last at 09:26.
    wait_until(72 * 60 + 25)
    expect admin.get("/blocks/a").status() == 200
    wait(2m)
    expect admin.get("/blocks/a").status() == 404
  })
}
