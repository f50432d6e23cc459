// Tests that find every route by themselves.
import server/access_test { Customer }
import server/request_search
import server/scenarios
import ./scenes { Run, log_in, sign_up, with_server }

fn set_up_customer(name: Str) -> Customer {
  (rider, admin) = (sign_up(name), log_in("admin"))
  run = Run { id: "trip-{name.first_bytes(2)}", route: "7", stops: "ABC", leaves: 0 }
  _ = scenes.publish(admin, "block-{run.id}", "bus-{run.id}", [run])
  Customer { people: [rider], staff: [admin], staff_only: ["POST /blocks", "/dispatchers/*"] }
}

test "each route keeps riders apart, and out of dispatchers' work" with scenarios {
  set_time_limit(5m)
  access_test.run(with_server, set_up_customer, [:shared("/stops/*")])
}

test "no sequence of requests breaks a rule or gets a 500" (seed: request_search.Seed)
    with scenarios {
  request_search.run(with_server, seed, set_up_customer)
}
