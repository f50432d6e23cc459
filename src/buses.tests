import server/scenarios
import ./scenes { at, board, repair, sign_up, swap_buses, tell, wait_until, with_two_buses }

test "a repair clears one kind of fault, until it's seen again" with scenarios {
  with_two_buses(admin => {
    ann = sign_up("ann")
    wait_until(5)
    _ = tell(ann, "ramp_broken", "B", 4)
    _ = tell(ann, "announcements_broken", "B", 4)
    expect repair(admin, "101", "ramp_broken").int_at("faults.size") == 1
    expect board("X") == "101 announcements_broken"

    // Neither a late report nor a late entry of an older repair brings it back.
    _ = tell(ann, "ramp_broken", "B", 4)
    older = json.object().put("kind", "ramp_broken").put("at", at(1)).finish()
    expect admin.post("/buses/101/repairs", older).status() == 200
    expect board("X") == "101 announcements_broken"

    wait_until(8)
    _ = tell(ann, "ramp_broken", "D", 8)
    expect board("X") == "101 ramp_broken announcements_broken"
  })
}

test "clearing one of two possible buses doesn't clear or confirm the other" with scenarios {
  with_two_buses(admin => {
    wait_until(9)
    _ = scenes.delay(admin, "first", "A", 7)
    _ = tell(sign_up("ann"), "ramp_broken", "A", 9)
    expect board("G") == "101 ramp_broken?, 102 ramp_broken?"
    _ = repair(admin, "101", "ramp_broken")
    expect board("G") == "101, 102 ramp_broken?"
  })
}

test "a bus that's taken out of service keeps its fault" with scenarios {
  with_two_buses(admin => {
    wait_until(2)
    _ = tell(sign_up("ann"), "ramp_broken", "A", 2)
    _ = swap_buses(admin, [("first", "A", "spare")])
    _ = repair(admin, "spare", "ramp_broken")
    expect admin.get("/buses/101").text_at("faults.0.status") == "confirmed"
    expect repair(admin, "101", "ramp_broken").int_at("faults.size") == 0
  })
}

test "crowding, or a bus that nobody knows, can't be repaired" with scenarios {
  with_two_buses(admin => {
    expect repair(admin, "101", "packed").status() == 400
    expect repair(admin, "110", "ramp_broken").status() == 404
    expect admin.get("/buses/110").status() == 404
  })
}

test "a repair that's entered late leaves a fault that was seen after it" with scenarios {
  with_two_buses(admin => {
    wait_until(8)
    _ = tell(sign_up("ann"), "ramp_broken", "B", 4)
    for (minute, status, shown) in [
      (3, 200, "101 ramp_broken"),
      (11, 400, "101 ramp_broken"),
      (4, 200, "101"),
    ] {
      body = json.object().put("kind", "ramp_broken").put("at", at(minute)).finish()
      expect admin.post("/buses/101/repairs", body).status() == status
      expect board("X") == shown
    }
  })
}
