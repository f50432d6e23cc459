import tasks
import server/scenarios
import ./scenes { Run, board, delay, is_refused, publish, swap_buses, wait_until, with_two_buses }

test "a bus can't be published on two blocks at once, but can run one after the other"
    with scenarios {
  with_two_buses(admin => {
    run = Run { id: "extra", route: "7", stops: "AB", leaves: 27 }
    expect is_refused(publish(admin, "c", "102", [run]), 409, "bus_in_use")
    expect publish(admin, "c", "102", [Run { ..run, leaves: 28 }]).status() == 201
    expect delay(admin, "second", "B", 10).status() == 200
  })
}

test "a bus can only take over once it has been relieved, or has finished" with scenarios {
  with_two_buses(admin => {
    expect is_refused(swap_buses(admin, [("second", "A", "101")]), 409, "bus_in_use")
    expect board("B") == "101, 102"

    // It would leave its own trip at H at 09:16, two minutes after the other is due to start.
    late = [("first", "H", "spare"), ("second", "A", "101")]
    expect is_refused(swap_buses(admin, late), 409, "bus_in_use")
    expect swap_buses(admin, [("first", "G", "spare"), ("second", "A", "101")]).status() == 200
  })
}

test "a clash that's already over doesn't stop a swap" with scenarios {
  with_two_buses(admin => {
    wait_until(26)
    expect swap_buses(admin, [("second", "A", "101")]).status() == 200
  })
}

test "when two dispatchers reach for the same spare bus, one gets it" with scenarios {
  with_two_buses(admin => {
    trips = ["first", "second"]
    statuses = simulate(only: [], () => {
      tasks.map_index(2, i => swap_buses(admin, [(trips[i], "B", "spare")]).status())
    })

    expect statuses.sorted() == [200, 409]
  })
}

test "every move of a swap needs a free bus" with scenarios {
  with_two_buses(admin => {
    _ = publish(admin, "c", "103", [Run { id: "third", route: "7", stops: "ABCD", leaves: 12 }])
    var moves: List<(Str, Str, Str)> = [("first", "A", "spare"), ("first", "B", "other spare")]
    moves.insert(each(0..=2), ("second", "A", "103"))
    expect is_refused(swap_buses(admin, moves), 409, "bus_in_use")
    expect board("B") == "101, 103, 102"
  })
}

test "a bus may finish one block just as it's due on another" with scenarios {
  with_two_buses(admin => {
    run = Run { id: "extra", route: "7", stops: "AB", leaves: 13 }
    expect is_refused(publish(admin, "c", "102", [run]), 409, "bus_in_use")
    expect publish(admin, "c", "102", [Run { ..run, leaves: 12 }]).status() == 201
  })
}

test "a late bus is in use until it's expected to finish, for any trip of a block" with scenarios {
  with_two_buses(admin => {
    _ = delay(admin, "second", "B", 10)
    run = Run { id: "extra", route: "7", stops: "AB", leaves: 37 }
    last = Run { ..run, id: "last", leaves: 60 }
    expect is_refused(publish(admin, "c", "102", [run, last]), 409, "bus_in_use")
    expect publish(admin, "c", "102", [Run { ..run, leaves: 38 }, last]).status() == 201
  })
}
