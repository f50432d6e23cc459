import server/scenarios { anonymous }
import ./scenes { board, sign_up, tell, wait_until, with_two_buses }

test "crowding is shown at the next five stops, and then fades" with scenarios {
  with_two_buses(headway: 8, begins: 8, _ => {
    _ = tell(sign_up("ann"), "packed", "A", 2)
    expect board("D") == "101 packed, 102"
    expect board("F") == "101 packed, 102"
    expect board("G") == "101, 102"
  })
}

test "crowding ends with the trip, but a broken ramp follows the bus" with scenarios {
  with_two_buses(headway: 8, begins: 8, _ => {
    ann = sign_up("ann")
    wait_until(12)
    _ = tell(ann, "packed", "F", 12)
    _ = tell(ann, "ramp_broken", "F", 12)
    expect board("G") == "101 packed ramp_broken, 102"
    expect board("H") == "101 ramp_broken, 101 ramp_broken"  // Its next trip passes H twice.
    expect board("X") == "101 ramp_broken"
  })
}

test "reports that could be about two buses confirm neither, however many" with scenarios {
  with_two_buses(headway: 8, begins: 8, _ => {
    for name in ["ann", "bo", "cy"] {
      rider = sign_up(name)
      _ = tell(rider, "packed", "A", 6)
      _ = tell(rider, "ramp_broken", "A", 6)
    }

    expect board("E") == "101 packed? ramp_broken?, 102 packed? ramp_broken?"
    expect board("X") == "101 ramp_broken?"

    // A sure report about one bus doesn't settle which the others were about.
    _ = tell(sign_up("di"), "ramp_broken", "A", 2)
    expect board("E") == "101 packed? ramp_broken, 102 packed? ramp_broken?"
    expect anonymous().get("/stops/X/buses").int_at("buses.0.conditions.0.confirmed_by") == 1
  })
}

test "a board counts each rider once, names none, and quotes the surest first" with scenarios {
  with_two_buses(headway: 8, begins: 8, _ => {
    (ann, bo) = (sign_up("ann"), sign_up("bo"))
    ids = [(ann, 2), (bo, 1), (ann, 3)].map(((who, minute)) => {
      tell(who, "ramp_broken", "A", minute).text_at("id")
    })

    for _ in 0..4 { _ = tell(bo, "ramp_broken", "A", 6) }
    reply = anonymous().get("/stops/X/buses")
    ramp = json.decode<Condition>(reply.json_at("buses.0.conditions.0"))
    expect ramp.confirmed_by == 2 and ramp.report_count == 7 and ramp.reports.size == 5
    expect ramp.reports[..3].map(shown => shown.id) == [ids[2], ids[0], ids[1]]
    expect ramp.reports[3].status == :uncertain

    riders = scenarios.stored_rows("kit_people")
    expect riders.size > 0 and riders.all(row => not reply.contains(row.key))
  })
}

test "a bus's conditions are in one order, whichever was reported first" with scenarios {
  scenes.with_layovers(begins: 2, admin => {
    ann = sign_up("ann")
    for kind in ["air_conditioning_broken", "announcements_broken", "ramp_broken", "packed"] {
      _ = tell(ann, kind, "A", 0)
    }

    expect board("B") == "101 packed ramp_broken announcements_broken air_conditioning_broken, 102"
    expect board("D") == "105, 101 ramp_broken announcements_broken air_conditioning_broken"
    _ = scenes.repair(admin, "101", "air_conditioning_broken")
    expect board("D") == "105, 101 ramp_broken announcements_broken"
  })
}
