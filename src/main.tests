// The server as a whole. Two of these tests find every HTTP route by themselves, so they cover any
// that's added later.
import json
import server/access_test { Customer }
import server/request_search
import server/scenarios
import ./scenes { Run, log_in, sign_up, with_server }

// Makes a rider, and sends each route a request that works.
fn set_up_customer(name: Str) -> Customer {
  (rider, spare, admin) = (sign_up(name), log_in(name), log_in("admin"))
  _ = sign_up("clerk-{name}")
  _ = admin.put("/dispatchers/clerk-{name}", "")
  _ = admin.delete("/dispatchers/clerk-{name}")

  tag = name.first_bytes(2)  // A timetable is public, so it mustn't hold the whole name.
  run = Run { id: "trip-{tag}", route: "7", stops: "ABC", leaves: 0 }
  _ = scenes.publish(admin, "block-{tag}", "bus-{tag}", [run])
  _ = scenes.delay(admin, run.id, "B", 1)
  _ = scenes.allow(admin, 2)
  _ = scenes.depart(admin, run.id, "A")
  _ = scenes.cancel(admin, run.id)
  _ = scenes.put_back(admin, run.id)
  _ = scenes.swap_buses(admin, [(run.id, "B", "spare-{tag}")])
  repair = json.object().put("kind", "ramp_broken").put("at", scenes.at(-5)).finish()
  _ = admin.post("/buses/bus-{tag}/repairs", repair)

  _ = scenes.publish(admin, "extra-{tag}", "extra-{tag}", [
    Run { ..run, id: "x-{tag}", route: "9" },
  ])
  _ = admin.delete("/blocks/extra-{tag}")

  _ = scenes.tell(rider, "ramp_broken", "A", note: name)
  Customer {
    people: [rider],
    leavers: [(spare, spare.new_request("POST", "/logout", ""))],
    staff: [admin],
    staff_only: [
      "/blocks/*", "/delays", "/departures", "/swaps", "/buses/*", "/routes/*", "/dispatchers/*",
      "/trips/*",
    ],
  }
}

test "each route keeps riders apart, and out of dispatchers' work" with scenarios {
  set_time_limit(5m)
  access_test.run(with_server, set_up_customer, [:shared("/stops/*")])
}

test "no sequence of requests breaks a rule or gets a 500" (seed: request_search.Seed)
    with scenarios {
  request_search.run(with_server, seed, set_up_customer)
}

test "anyone may ask whether the server is up" with scenarios {
  with_server(() => {
    reply = scenarios.anonymous().get("/healthz")
    expect reply.status() == 200 and reply.body == "ok"
  })
}
