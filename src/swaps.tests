import server/scenarios
import ./samples
import ./scenes { board, delay, is_refused, sign_up, swap_buses, tell, wait_until, with_two_buses }

test "in an exchange, a fault goes with the bus and crowding stays with the trip" with scenarios {
  with_two_buses(admin => {
    ann = sign_up("ann")
    wait_until(4)
    _ = tell(ann, "ramp_broken", "B", 4)
    _ = tell(ann, "packed", "B", 4)
    expect swap_buses(admin, [("first", "D", "102"), ("second", "A", "101")]).status() == 200
    expect board("C") == "101 packed ramp_broken, 101 ramp_broken"
    expect board("D") == "102 packed, 101 ramp_broken"
    expect board("X") == "102"
  })
}

test "a fault stays with its bus even if the swap covers the stop where it was seen"
    with scenarios {
  with_two_buses(admin => {
    ann = sign_up("ann")
    wait_until(4)
    id = tell(ann, "ramp_broken", "B", 4).text_at("id")
    _ = swap_buses(admin, [("first", each("A", "B"), "spare")])
    _ = delay(admin, "first", "A", 1)
    expect ann.get("/reports/{id}").json_at("candidates") == `[{"trip":"first","bus":"101"}]`
    expect board("X") == "spare"
  })
}

test "a swap that's entered late corrects the reports that were posted since" with scenarios {
  with_two_buses(admin => {
    ann = sign_up("ann")
    ids = [("B", 4), ("C", 6), ("D", 8)].map(((stop, minute)) => {
      wait_until(minute)
      tell(ann, "ramp_broken", stop, minute, slack: 0).text_at("id")
    })

    expect is_refused(swap_buses(admin, [("first", "C", "spare")], 30), 400, "not_recent")
    _ = swap_buses(admin, [("first", "C", "spare")], 5)
    buses = ids.map(id => {
      found = json.parse(ann.get("/reports/{id}").json_at("candidates"))
      found.root().items().map(each => each.at("bus").text()).join(" or ")
    })

    expect buses == ["101", "spare or 101", "spare"]
  })
}

test "a swap's reply has its blocks in the order that they were listed" with scenarios {
  with_two_buses(admin => {
    reply = swap_buses(admin, [("second", "A", "101"), ("first", "D", "102")])
    expect [reply.text_at("blocks.0.id"), reply.text_at("blocks.1.id")] == ["b", "a"]
  })
}

test "a swap is made whole or not at all" with scenarios {
  with_two_buses(admin => {
    reply = swap_buses(admin, [("first", "A", "spare"), ("second", "Z", "101")])
    expect is_refused(reply, 422, "not_on_trip") and board("B") == "101, 102"
  })
}

test "a trip takes 100 swaps, and no more" with scenarios {
  with_two_buses(admin => {
    moves = ["B", "C", "D", "E"].map(stop => ("first"[..], stop, "spare"[..]))
    for _ in 0..25 { expect swap_buses(admin, moves).status() == 200 }
    expect is_refused(swap_buses(admin, [("first", "C", "101")]), 409, "too_many_swaps")
    expect board("D") == "spare, 102"
  })
}

// Returns the bus that leaves each call of block "a", with a bar between its trips.
fn buses_on_block(admin: scenarios.TestClient) -> Text {
  block = json.decode<blocks.BlockView>(admin.get("/blocks/a").body)
  block.trips.map(trip => trip.calls.map(call => call.bus).join(" ")).join(" | ")
}

test "a block shows which bus leaves each call, after up to four moves" with scenarios {
  with_two_buses(admin => {
    var moves: List<(Str, Str, Str)> = [
      ("first", "B", "b"),
      ("first", "C", "c"),
      ("first", "E", "e"),
      ("next", "X", "x"),
      ("next", "Y", "y"),
    ]
    expect swap_buses(admin, moves).status() == 400
    moves.truncate(4)
    expect swap_buses(admin, moves).status() == 200
    expect buses_on_block(admin) == "101 b c c e e e e | e x x x"
  })
}

test "a swap's moves take effect in the order of their calls" with scenarios {
  scenes.with_layovers(admin => {
    wait_until(5)
    var moves: List<(Str, Str, Str)> = [("9a", "D", "104"), ("7a", "B", "103")]
    if each(false, true) { moves.reverse() }
    expect swap_buses(admin, moves).status() == 200
    expect buses_on_block(admin) == "101 103 103 103 | 104 104 | 104 104"
  })
}

// One of the eight calls of block "a", counting from 0.
type Position = Int where 0 <= it <= 7

test "each call goes to the nearest move at or behind it, however the moves are listed" (
  earlier: Position,
  positions: [Position; 4],
) with scenarios {
  trips = ["7a", "7a", "7a", "7a", "9a", "9a", "9c", "9c"]
  stops = ["A", "B", "C", "D", "D", "E", "E", "D"]
  buses = List.filled_by(8, n => "from-{n}")
  scenes.with_layovers(admin => {
    expect swap_buses(admin, [(trips[earlier], stops[earlier], "spare")]).status() == 200
    starts = Set.of(positions).keys()
    expect swap_buses(admin, starts.map(n => (trips[n], stops[n], buses[n][..]))).status() == 200

    right = List.filled_by(8, n => {
      nearest = starts.filter(start => start <= n).max()
      if nearest is some(start) { buses[start] } else if n >= earlier { "spare" } else { "101" }
    })

    expect buses_on_block(admin).replace(" |", "") == right.join(" ")
  })
}

test "two moves from the same call are refused, however the call is named" with scenarios {
  scenes.with_layovers(admin => {
    before = admin.get("/blocks/a").body
    moves = [("7a", "C", "106"), ("7b", "C", "108"), ("7a", "C", each("107", "106"))]
    expect is_refused(swap_buses(admin, moves), 422, "duplicate_move")

    move = `{"trip":"7a","from_stop":"C","bus":"106"}`
    body = "\{\"moves\":[{move},{move.replace(`"bus"`, `"visit":1,"bus"`)}]}"
    expect is_refused(admin.post("/swaps", body), 422, "duplicate_move")
    expect admin.get("/blocks/a").body == before and board("C") == "101, 102"

    // Where one trip ends and the next begins, there are two calls.
    expect swap_buses(admin, [("9a", "D", "107"), ("7a", "D", "106")]).status() == 200
    expect buses_on_block(admin) == "101 101 101 106 | 107 107 | 107 107"
  })
}

test "a swap is refused for its time, then for an unknown trip, and then for a duplicate move"
    with scenarios {
  scenes.with_layovers(admin => {
    moves = [("7a", "C", "106"), ("7a", "C", "107"), ("ghost", "C", "108")]
    expect is_refused(swap_buses(admin, moves, -13 * 60), 400, "not_recent")
    expect is_refused(swap_buses(admin, moves), 422, "unknown_trip")
    expect is_refused(swap_buses(admin, moves[..2]), 422, "duplicate_move")
  })
}

test "a fault that may have been seen just before a swap isn't confirmed on the new bus"
    with scenarios {
  with_two_buses(admin => {
    ann = sign_up("ann")

    // Ann saw bus 101 at B at 09:04, and says "about 09:06".
    wait_until(5)
    _ = swap_buses(admin, [("first", "A", "spare")])
    wait_until(6)
    expect tell(ann, "ramp_broken", "B", 6).text_at("status") == "uncertain"
    expect board("X") == "spare ramp_broken?"
    expect admin.get("/buses/101").text_at("faults.0.status") == "uncertain"
  })
}

test "a swap that's entered late doesn't undo a newer one from farther along" with scenarios {
  with_two_buses(admin => {
    ann = sign_up("ann")
    wait_until(9)
    _ = swap_buses(admin, [("first", "E", "third")])
    wait_until(12)
    _ = tell(ann, "ramp_broken", "F", 12, slack: 1)
    expect board("X") == "third ramp_broken"

    // The dispatcher remembers that another bus had taken over from 101 before that.
    expect swap_buses(admin, [("first", "B", "second")], 3).status() == 200
    expect board("X") == "third ramp_broken"
    expect admin.get("/buses/second").int_at("faults.size") == 0
    expect admin.get("/blocks/a").text_at("trips.0.calls.3.bus") == "second"
  })
}

test "a swap that's dated back corrects those at its stop, and leaves the one after them"
    with scenarios {
  with_two_buses(admin => {
    for (minute, stop, bus) in [(4, "B", "typo"), (6, "B", "other typo"), (9, "E", "third")] {
      wait_until(minute)
      _ = swap_buses(admin, [("first", stop, bus)])
    }

    posted = tell(sign_up("ann"), "ramp_broken", "C", 6, slack: 1)
    expect posted.int_at("candidates.size") == 2
    expect swap_buses(admin, [("first", "B", "second")], 3).status() == 200
    expect admin.get("/reports/{posted.text_at("id")}").json_at("candidates")
      == `[{"trip":"first","bus":"second"}]`
    expect board("F") == "third, 102" and board("X") == "third"
  })
}

test "correcting a swap's time leaves a bus that took over after the true time" with scenarios {
  with_two_buses(admin => {
    // The first swap was at 09:03, but the dispatcher forgets to say so.
    wait_until(12)
    _ = swap_buses(admin, [("first", "B", "second")])
    (trip, stop) = each(("first", "E"), ("next", "X"))
    _ = swap_buses(admin, [(trip, stop, "third")], 7)
    expect swap_buses(admin, [("first", "B", "second")], 3).status() == 200
    expect board("X") == "third"
  })
}

test "a late swap overrides an older one from farther along, as far as a newer one" with scenarios {
  scenes.with_server(() => {
    admin = scenes.log_in("admin")
    run = scenes.Run { id: "first", route: "7", stops: "ABCDEF", leaves: 0, gap: 5 }
    _ = scenes.publish(admin, "a", "101", [run])
    wait_until(20)
    for (stop, bus, minute) in [("C", "103", 0), ("E", "104", 9), ("B", "102", 3)] {
      expect swap_buses(admin, [("first", stop, bus)], minute).status() == 200
    }

    expect buses_on_block(admin) == "101 102 102 102 104 104"
  })
}

// How many calls after the last one a bus takes over, and when that's entered, among the others.
type Gap = Int where 1 <= it <= 3
data Handover { gap: Gap, entered: u8 }

test "buses that took over in turn each keep their calls, whichever swap is entered first" (
  handovers: [Handover; 4],
) {
  // Counting the block's 12 calls from 0, a bus takes over at call n at minute n, and is named n.
  var starts = List<(Int, u8)>(), next = -1
  for handover in handovers {
    next += handover.gap
    starts.push((next, handover.entered))
  }

  var block = samples.three_trips()
  for (n, _) in starts.sorted_by(start => start.1) {
    swap_bus(edit block, Place { trip: n / 4, call: n % 4 }, "{n}", samples.minute(n))
  }

  for n in 0..12 {
    (trip, call) = (block[n / 4], n % 4)
    so_far: List<Text> = ["101"] + starts.filter(start => start.0 <= n).map(start => "{start.0}")
    expect trip.buses_between(call, samples.minute(0), samples.minute(12)) == so_far
    expect some(trip.bus_at(call)) == so_far.last()
  }
}

// One of the block's 12 calls, counting from 0, and one of a few minutes, so that some of them tie.
type CallNumber = Int where 0 <= it <= 11
type Date = Int where 0 <= it <= 5

test "a swap takes each call before the start of a newer one, whatever was planned there" (
  swaps: [(CallNumber, Date); 6],
) {
  var block = samples.three_trips()
  for index, (start, date) in swaps {
    swap_bus(
      edit block,
      Place { trip: start / 4, call: start % 4 },
      "{index}",
      samples.minute(date),
    )
    newer = swaps[..index].filter(other => other.0 > start and other.1 > date)
    for n in start..(newer.map(other => Int(other.0)).min() else 12) {
      expect block[n / 4].bus_at(n % 4) == "{index}"
    }
  }
}
