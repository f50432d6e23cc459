import tasks
import server/scenarios { Reply, TestClient, day, wait }
import ./scenes { is_refused, log_in, sign_up, tell, wait_until, with_two_buses }

test "a report is answered with the buses that it could be about" with scenarios {
  with_two_buses(headway: 8, begins: 20, _ => {
    ann = sign_up("ann")
    one = tell(ann, "packed", "B", 4)
    expect one.status() == 201 and one.text_at("status") == "identified"
    expect one.json_at("candidates") == `[{"trip":"first","bus":"101"}]`

    two = tell(ann, "packed", "B", 8)
    expect two.text_at("status") == "uncertain" and two.int_at("candidates.size") == 2
    expect tell(ann, "packed", "B", 19).text_at("status") == "unmatched"
    expect tell(ann, "ramp_broken", "C", 14).text_at("candidates.0.bus") == "102"
    expect tell(ann, "packed", "B", slack: 10).text_at("candidates.0.bus") == "102"

    // Nobody boards route 7 at its last stop, but its buses are seen there.
    expect tell(ann, "ramp_broken", "H", 16).text_at("candidates.0.bus") == "101"
  })
}

test "a report about the future, the distant past or the wrong stop is refused" with scenarios {
  with_two_buses(headway: 8, begins: 20, _ => {
    ann = sign_up("ann")
    expect is_refused(tell(ann, "packed", "B", 23), 400, "not_recent")
    expect is_refused(tell(ann, "packed", "B", 19 - 12 * 60), 400, "not_recent")
    expect is_refused(tell(ann, "packed", "Z", 4), 422, "not_on_route")
    expect tell(ann, "haunted", "B", 4).status() == 400

    // A phone whose clock is a little fast means "now".
    expect tell(ann, "packed", "B", each(21, 22))
      .text_at("seen_at")
      .starts_with("2027-03-01T09:20:0")
    expect tell(ann, "packed", "B", 21 - 12 * 60).status() == 201
  })
}

test "only its rider and dispatchers can look a report up" with scenarios {
  with_two_buses(headway: 8, begins: 20, _ => {
    (ann, bo) = (sign_up("ann"), sign_up("bo"))
    id = tell(ann, "packed", "B", 4).text_at("id")
    expect [ann, log_in("admin"), bo].map(who => who.get("/reports/{id}").status())
      == [200, 200, 404]
    expect ann.get("/reports").text_at("reports.0.id") == id
    expect bo.get("/reports").int_at("reports.size") == 0
  })
}

test "a rider posts at most 100 reports a day, even all at once" with scenarios {
  with_two_buses(headway: 8, begins: 20, _ => {
    ann = sign_up("ann")
    for _ in 0..98 { expect tell(ann, "ramp_broken", "B", 4).status() == 201 }
    statuses = tasks.map_index(4, _ => tell(ann, "ramp_broken", "B", 4).status())
    expect statuses.sorted() == [201, 201, 429, 429]
    expect tell(sign_up("bo"), "packed", "B", 4).status() == 201

    wait(day - 1m)
    expect tell(ann, "packed", "B", 24 * 60).status() == 429
    wait(2m)
    expect tell(ann, "packed", "B", 24 * 60).status() == 201
  })
}

fn tell_once(rider: TestClient, i: Int) -> Reply {
  tell(rider.with_header("idempotency-key", "key-{i}"), "ramp_broken", "B", 4)
}

test "whatever fails, an accepted report is kept, and a retry doesn't post it twice"
    with scenarios {
  with_two_buses(headway: 8, begins: 20, _ => {
    ann = sign_up("ann")
    replies = simulate(() => tasks.map_index(3, i => tell_once(ann, i)))
    saved = ann.get("/reports")
    for reply in replies {
      if reply.end is :status(201) { expect saved.contains(reply.text_at("id")) }
    }

    expect tasks.map_index(3, i => tell_once(ann, i)).all(reply => reply.status() == 201)
    expect ann.get("/reports").int_at("reports.size") == 3
  })
}

test "its rider or a dispatcher can take a report off the boards" with scenarios {
  with_two_buses(admin => {
    (ann, bo) = (sign_up("ann"), sign_up("bo"))
    wait_until(4)
    path = "/reports/{tell(ann, "ramp_broken", "B", 4).text_at("id")}"
    expect bo.delete(path).status() == 404 and scenes.board("X") == "101 ramp_broken"

    statuses = simulate(only: [], () => tasks.map([ann, admin], who => who.delete(path).status()))
    expect statuses.sorted() == [204, 404] and scenes.board("X") == "101"
  })
}

test "when a rider leaves, their note goes but the fault stays" with scenarios {
  with_two_buses(admin => {
    ann = sign_up("ann")
    _ = tell(ann, "ramp_broken", "A", note: "it's Ann")
    expect admin.get("/stops/X/buses").contains("it's Ann")
    expect ann.delete("/me").status() == 204
    wait(1m)
    expect not admin.get("/stops/X/buses").contains("it's Ann")
    expect scenes.board("X") == "101 ramp_broken"
  })
}

test "a dispatcher who isn't the admin can look up and remove a report" with scenarios {
  with_two_buses(admin => {
    dee = sign_up("dee")
    path = "/reports/{tell(sign_up("ann"), "ramp_broken", "A", 0).text_at("id")}"
    expect dee.get(path).status() == 404 and dee.delete(path).status() == 404
    _ = admin.put("/dispatchers/dee", "")
    expect dee.get(path).status() == 200 and dee.delete(path).status() == 204
  })
}

test "a note has at most 280 characters" with scenarios {
  with_two_buses(_ => {
    ann = sign_up("ann")
    expect [280, 281].map(size => tell(ann, "ramp_broken", "A", note: "é".repeat(size)).status())
      == [201, 400]
  })
}

test "a note may have tabs and line breaks, but no other control character" with scenarios {
  with_two_buses(_ => {
    ann = sign_up("ann")
    for note in ["a\u{0}b", "\u{1b}[2J", "\u{7f}", "stuck\u{9f}"] {
      refusal = tell(ann, "ramp_broken", "A", note: note)
      expect is_refused(refusal, 400, "bad_request") and refusal.text_at("field") == "note"
    }

    note = "a\tb\r\né"
    posted = tell(ann, "ramp_broken", "A", note: note)
    expect posted.status() == 201
    expect ann.get("/reports/{posted.text_at("id")}").text_at("note") == note
  })
}

// Each control character is below U+0100. The others drawn here may have the same bytes in UTF-8.
test "a note is refused just if it has a control character, wherever that is" (drawn: [Char; 8])
    with scenarios {
  set_time_limit(5m)
  chars = List.filled_by(256, code => Char(u8(code))) + copy drawn[..]
  with_two_buses(_ => {
    ann = sign_up("ann")
    for index, char in chars {
      code = Int(char)
      is_control = (code <= 31 and code != 9 and code != 10 and code != 13) or 127 <= code <= 159
      note = "{"é".repeat(index % 3)}{char}{"x".repeat(index % 2)}"
      reply = tell(ann, "ramp_broken", "A", note: note)
      expect reply.status() == if is_control { 400 } else { 201 }
      if not is_control {
        expect reply.text_at("note") == note
        _ = ann.delete("/reports/{reply.text_at("id")}")
      }
    }
  })
}

test "a rider who leaves takes all of their notes, and nobody else's" with scenarios {
  with_two_buses(admin => {
    (ann, bo) = (sign_up("ann"), sign_up("bo"))
    for who in [ann, bo, ann, ann] { _ = tell(who, "ramp_broken", "A", note: "from {who.name}") }
    expect ann.delete("/me").status() == 204
    wait(1m)
    quotes = json.parse(admin.get("/stops/X/buses").json_at("buses.0.conditions.0.reports"))
    expect quotes.root().items().map(it => it.at("note").text()) == ["", "", "from bo", ""]
  })
}

// The ways around a rider's own quota.
type Dodge = new_accounts | withdrawing | rejoining

fn join_from(address: Str, name: Str) -> TestClient {
  stranger = scenarios.as_user(name).with_header("x-forwarded-for", address)
  stranger.with_login(stranger.post("/join", "name={name}&password={name}+password", :form))
}

// Tries to post this many reports from one address, and returns how many were accepted.
fn flood(dodge: Dodge, name: Str, tries: Int) -> Int {
  var rider = join_from("192.0.2.1", name), accepted = 0
  for index in 1..=tries {
    reply = tell(rider, "ramp_broken", "B", 4)
    if reply.status() == 201 { accepted += 1 } else { expect reply.status() == 429 }

    if dodge is :withdrawing {
      if reply.status() == 201 { _ = rider.delete("/reports/{reply.text_at("id")}") }
    } else if index % 100 == 0 {
      if dodge is :rejoining { _ = rider.delete("/me") }
      rider = join_from("192.0.2.1", if dodge is :rejoining { name } else { "{name}{index}" })
    }
  }

  accepted
}

test "one address posts 600 reports at once and then ten a minute, however it goes about it"
    with scenarios {
  set_time_limit(5m)
  dodge = each(Dodge.all)
  with_two_buses(headway: 8, begins: 20, _ => {
    scenarios.start(["STET_BEHIND_PROXY=http"])
    began = Clock.now()
    accepted = flood(dodge, "ann", 650)
    expect accepted == 600 + (Clock.now() - began) / 6s
    expect tell(join_from("192.0.2.2", "bo"), "packed", "B", 4).status() == 201

    wait(began + 5m + 3s - Clock.now())
    expect accepted + flood(dodge, "cy", 60) == 650
  })
}

test "refusals and retries don't use up what an address may post" with scenarios {
  set_time_limit(5m)
  with_two_buses(headway: 8, begins: 20, _ => {
    ann = sign_up("ann")
    for _ in 0..610 {
      expect tell_once(ann, 0).status() == 201
      expect is_refused(tell(ann, "packed", "Z", 4), 422, "not_on_route")
    }
  })
}
