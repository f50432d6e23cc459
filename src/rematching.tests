import tasks
import server/scenarios
import ./scenes { Run, board, delay, publish, sign_up, tell, wait_until, with_two_buses }

test "a report that fitted no bus finds one when the delay is reported" with scenarios {
  with_two_buses(admin => {
    ann = sign_up("ann")
    wait_until(8)
    posted = tell(ann, "ramp_broken", "A", 8)
    expect posted.text_at("status") == "unmatched" and board("X") == "101"

    _ = delay(admin, "first", "A", 6)
    expect ann.get("/reports/{posted.text_at("id")}").text_at("status") == "identified"
    expect board("X") == "101 ramp_broken"
  })
}

test "each delay can cast doubt on a report, or move it to another bus" with scenarios {
  with_two_buses(admin => {
    wait_until(14)
    _ = tell(sign_up("ann"), "ramp_broken", "A", 14)
    expect board("G") == "101, 102 ramp_broken"
    _ = delay(admin, "first", "A", 10)
    expect board("G") == "101 ramp_broken?, 102 ramp_broken?"
    _ = delay(admin, "second", "A", 50)
    expect board("G") == "101 ramp_broken, 102"
  })
}

test "a delay farther along leaves an earlier report where it was" with scenarios {
  with_two_buses(admin => {
    wait_until(4)
    _ = tell(sign_up("ann"), "packed", "B", 4)
    _ = delay(admin, "first", "C", 30)
    expect board("D") == "102, 101 packed"
  })
}

test "an extra bus that's published late casts doubt on a report" with scenarios {
  with_two_buses(admin => {
    wait_until(4)
    _ = tell(sign_up("ann"), "packed", "B", 4)
    _ = publish(admin, "c", "103", [Run { id: "extra", route: "7", stops: "BCDE", leaves: 5 }])
    expect board("D") == "101 packed?, 103 packed?, 102"
  })
}

test "a report's match is final after twelve hours" with scenarios {
  with_two_buses(admin => {
    ann = sign_up("ann")
    wait_until(4)
    id = tell(ann, "ramp_broken", "B", 4).text_at("id")
    wait_until(4 + 12 * 60)
    expect delay(admin, "first", "A", 30).status() == 200
    expect ann.get("/reports/{id}").text_at("status") == "identified"
  })
}

test "reports and delays that arrive together agree, in any order" with scenarios {
  with_two_buses(admin => {
    riders = [sign_up("ann"), sign_up("bo")]
    wait_until(14)
    statuses = simulate(only: [], () => tasks.map_index(4, i => match i {
      0 => delay(admin, "first", "A", 12).status()
      1 => delay(admin, "second", "A", 12).status()
      else => tell(riders[i - 2], "packed", "A", 14).status()
    }))

    expect statuses == [200, 200, 201, 201]
    expect board("C") == "101 packed, 102"
    expect admin.get("/stops/C/buses").int_at("buses.0.conditions.0.confirmed_by") == 2
  })
}

test "a long delay finds a report far from the schedule, even at a trip's last stop"
    with scenarios {
  with_two_buses(admin => {
    wait_until(76)
    expect tell(sign_up("ann"), "ramp_broken", "H", 76).text_at("status") == "unmatched"
    _ = delay(admin, "first", "G", 60)
    expect board("X") == "101 ramp_broken"
  })
}

test "news reaches a rough report at the very edge of its window" with scenarios {
  with_two_buses(admin => {
    ann = sign_up("ann")
    wait_until(100)
    path = "/reports/{tell(ann, "ramp_broken", "A", 100, slack: 30).text_at("id")}"
    (edge, outside) = each((70, 69), (130, 131))

    // The first trip is scheduled to leave A at 09:02.
    _ = delay(admin, "first", "A", edge - 2)
    expect ann.get(path).text_at("status") == "identified"
    _ = delay(admin, "first", "A", outside - 2)
    expect ann.get(path).text_at("status") == "unmatched"

    run = Run { id: "extra", route: "7", stops: "AB", leaves: edge }
    expect publish(admin, "c", "103", [run]).status() == 201
    expect ann.get(path).text_at("status") == "identified"
    expect scenes.is_refused(admin.delete("/blocks/c"), 409, "has_reports")
  })
}
