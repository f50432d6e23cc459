import tasks
import server/scenarios { TestClient, day, wait }
import ./scenes { Run, is_refused, publish, sign_up, with_server }

test "an old session needs the password to delete the account" with scenarios {
  with_server(() => {
    ann = sign_up("ann")
    wait(day)
    expect ann.delete("/me").status() == 403
    expect ann.call("DELETE", "/me", `{"password":"ann password"}`).status() == 204
  })
}

test "logging out ends one session, and leaves the rider's others" with scenarios {
  with_server(() => {
    _ = sign_up("ann")
    (phone, laptop) = (scenes.log_in("ann"), scenes.log_in("ann"))
    expect phone.post("/logout", "").status() == 204
    expect [phone, laptop].map(who => who.get("/reports").status()) == [401, 200]
  })
}

test "a dispatcher works from being appointed until being dismissed" with scenarios {
  with_server(() => {
    (admin, dee) = (scenes.log_in("admin"), sign_up("dee"))
    run = Run { id: "out", route: "7", stops: "AB", leaves: 10 }
    expect publish(dee, "early", "101", [run]).status() == 403

    expect admin.put("/dispatchers/dee", "").status() == 204
    expect publish(dee, "early", "101", [run]).status() == 201

    expect admin.delete("/dispatchers/dee").status() == 204
    expect publish(dee, "late", "102", [Run { ..run, id: "other" }]).status() == 403
  })
}

test "only the admin appoints dispatchers, and can't be demoted" with scenarios {
  with_server(() => {
    (admin, dee, ann) = (scenes.log_in("admin"), sign_up("dee"), sign_up("ann"))
    expect admin.put("/dispatchers/dee", "").status() == 204
    expect ann.put("/dispatchers/ann", "").status() == 403
    expect dee.put("/dispatchers/ann", "").status() == 403
    expect admin.put("/dispatchers/nobody", "").status() == 404
    expect is_refused(admin.delete("/dispatchers/admin"), 403, "outranked")
  })
}

test "the only admin can't delete their account" with scenarios {
  with_server(() => {
    admin = scenes.log_in("admin")
    _ = sign_up("dee")
    expect is_refused(admin.delete("/me"), 409, "last_admin")
    expect admin.put("/dispatchers/dee", "").status() == 204
  })
}

const admins: List<Text> = ["admin", "deputy"]

// Every request that could cost an admin their account or their role.
const removals: List<(Text, Text)> = [
  ("DELETE", "/me"),
  ("DELETE", "/dispatchers/admin"),
  ("PUT", "/dispatchers/deputy"),
]

fn with_two_admins(scene: fn([TestClient])) {
  with_server(() => {
    scenarios.start(["ADMIN_NAME=deputy", "ADMIN_PASSWORD=deputy password"])
    _ = sign_up("dee")
    scene(admins.map(name => scenes.log_in(name)))
  })
}

test "whatever two admins do at once, one of them is left to appoint dispatchers" with scenarios {
  set_time_limit(120s)
  chosen = [removals[each(0..3)], removals[each(0..3)]]
  with_two_admins(both => {
    _ = simulate(only: [], () => {
      tasks.map_index(2, i => both[i].call(chosen[i].0, chosen[i].1, "").status())
    })

    // Either may leave, so long as the other stays.
    staying = both.count(admin => admin.put("/dispatchers/dee", "").status() == 204)
    expect staying == if chosen.any(request => request.1 == "/me") { 1 } else { 2 }
  })
}

test "only another admin lets an admin leave, however many dispatchers and riders there are"
    with scenarios {
  (has_deputy, dispatchers, riders) = (each(false, true), each(0..=2), each(0..=2))
  with_server(() => {
    if has_deputy {
      scenarios.start(["ADMIN_NAME=deputy", "ADMIN_PASSWORD=deputy password"])
    }

    admin = scenes.log_in("admin")
    others = List.filled_by(dispatchers + riders, n => sign_up("member{n}"))
    for n in 0..dispatchers {
      expect admin.put("/dispatchers/member{n}", "").status() == 204
    }

    if has_deputy { expect scenes.log_in("deputy").delete("/me").status() == 204 }
    expect is_refused(admin.delete("/me"), 409, "last_admin")
    for other in others { expect other.delete("/me").status() == 204 }
  })
}
