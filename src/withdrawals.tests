import server/scenarios { anonymous }
import ./scenes { Run, is_refused, log_in, sign_up, with_server }

test "a block can be withdrawn and published again, until riders report on it" with scenarios {
  scenes.with_two_buses(admin => {
    _ = scenes.tell(sign_up("ann"), each("packed", "ramp_broken"), "A", 0)
    expect is_refused(admin.delete("/blocks/a"), 409, "has_reports")

    expect admin.delete("/blocks/b").status() == 204
    expect admin.get("/blocks/b").status() == 404 and admin.delete("/blocks/b").status() == 404
    expect scenes.board("G").split(',').count() == 1
    again = Run { id: "second", route: "7", stops: "ABC", leaves: 10 }
    expect scenes.publish(admin, "b", "102", [again]).status() == 201
  })
}

test "once a match is final, crowding still stops a withdrawal, but a fault doesn't"
    with scenarios {
  scenes.with_two_buses(admin => {
    ann = sign_up("ann")
    scenes.wait_until(14)
    _ = scenes.tell(ann, "packed", "A", 2)
    _ = scenes.tell(ann, "ramp_broken", "A", 14)

    scenes.wait_until(13 + 12 * 60)
    expect is_refused(admin.delete("/blocks/b"), 409, "has_reports")

    scenes.wait_until(14 + 12 * 60)
    expect is_refused(admin.delete("/blocks/a"), 409, "has_reports")
    expect admin.delete("/blocks/b").status() == 204
    expect admin.get("/buses/102").text_at("faults.0.status") == "confirmed"
  })
}

fn listed_ids(page: scenarios.Reply) -> List<Text> {
  List.filled_by(page.int_at("reports.size"), index => page.text_at("reports.{index}.id"))
}

test "a dispatcher finds the reports on a wrong block, and takes it back" with scenarios {
  with_server(() => {
    (admin, ann, bob) = (log_in("admin"), sign_up("ann"), sign_up("bob"))
    first = Run { id: "first", route: "7", stops: "AB", leaves: 0, gap: 10 }
    _ = scenes.publish(admin, "a", "101", [first, Run { ..first, id: "second", leaves: 60 }])
    scenes.wait_until(20)
    anns = scenes.tell(ann, "packed", "A", 0).text_at("id")
    bobs = scenes.tell(bob, "ramp_broken", "A", 2).text_at("id")
    expect scenes.tell(ann, "packed", "A", 20).text_at("status") == "unmatched"

    whole = admin.get("/blocks/a/reports")
    expect whole.status() == 200 and listed_ids(whole) == [bobs, anns]
    expect whole.json_at("reports.0") == bob.get("/reports").json_at("reports.0")
    page = admin.get("/blocks/a/reports?limit=1")
    expect listed_ids(page) == [bobs]
    expect listed_ids(admin.get("/blocks/a/reports?limit=1&from={page.text_at("next")}")) == [anns]

    expect [ann, anonymous()].map(who => who.get("/blocks/a/reports").status()) == [403, 401]
    expect [ann, admin].map(who => who.get("/blocks/ghost/reports").status()) == [403, 404]

    for id in [bobs, anns] {
      expect is_refused(admin.delete("/blocks/a"), 409, "has_reports")
      expect admin.delete("/reports/{id}").status() == 204
    }

    expect admin.get("/blocks/a/reports").body == `{"reports":[]}`
    expect admin.delete("/blocks/a").status() == 204
  })
}

test "a block's cursor outlasts its report, and any other cursor gets the first page"
    with scenarios {
  scenes.with_two_buses(admin => {
    // Each of these fits both blocks.
    ann = sign_up("ann")
    ids = List
      .filled_by(3, _ => scenes.tell(ann, "packed", "A", 0, slack: 30).text_at("id"))
      .reversed()
    next = admin.get("/blocks/a/reports?limit=2").text_at("next")
    for other in [next, ann.get("/reports?limit=2").text_at("next"), "junk"] {
      expect listed_ids(admin.get("/blocks/b/reports?from={other}")) == ids
    }

    for id in ids[..2] { _ = admin.delete("/reports/{id}") }
    expect listed_ids(admin.get("/blocks/a/reports?from={next}")) == [ids[2]]
  })
}

test "a block's list names no rider" with scenarios {
  scenes.with_two_buses(admin => {
    joined = anonymous().post("/join", `{"name":"annabel","password":"a long password"}`)
    rider = scenarios.as_user("annabel").with_login(joined)
    for _ in 0..2 { _ = scenes.tell(rider, "packed", "A", 0) }

    dee = sign_up("dee")
    _ = admin.put("/dispatchers/dee", "")
    page = dee.get("/blocks/a/reports?limit=1")
    expect page.int_at("reports.size") == 1
    expect not page.contains("annabel") and not page.contains(joined.text_at("id"))
  })
}
