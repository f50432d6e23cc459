import time
import server/scenarios { anonymous, kill, start }
import ./scenes { Run, block_json, is_refused, log_in, sign_up, with_server }

const outbound = Run { id: "out", route: "7", stops: "ABC", leaves: 10 }
const inbound = Run { id: "back", route: "9", stops: "CBA", leaves: 20 }

test "a published block survives a crash, and its ids can't be used again" with scenarios {
  with_server(() => {
    admin = log_in("admin")
    published = scenes.publish(admin, "early", "101", [outbound, inbound])
    expect published.status() == 201
    expect published.text_at("trips.1.calls.2.scheduled") == "2027-03-01T09:24:00.000Z"

    kill()
    start([])
    other = Run { ..outbound, id: "other" }
    expect is_refused(scenes.publish(admin, "early", "102", [other]), 409, "block_exists")
    expect is_refused(scenes.publish(admin, "late", "102", [other, inbound]), 409, "trip_exists")
    expect scenes.publish(admin, "late", "102", [other]).status() == 201
  })
}

test "a block that makes no sense is refused" with scenarios {
  with_server(() => {
    admin = log_in("admin")
    expect is_refused(scenes.publish(admin, "b", "101", [inbound, outbound]), 400, "out_of_order")
    backward = block_json("b", "101", [outbound]).replace("09:12", "09:15")
    expect is_refused(admin.post("/blocks", backward), 400, "out_of_order")
    twice = [outbound, Run { ..inbound, id: "out" }]
    expect is_refused(scenes.publish(admin, "b", "101", twice), 400, "repeated_trip")
    expect scenes.publish(admin, "b", "101", []).status() == 400
    expect scenes.publish(admin, "b", "101", [Run { ..outbound, stops: "A" }]).status() == 400
    expect scenes.publish(admin, each("", "a/b", ".."), "101", [outbound]).status() == 400
  })
}

test "riders and strangers can't publish" with scenarios {
  with_server(() => {
    body = block_json("early", "101", [outbound])
    expect sign_up("ann").post("/blocks", body).status() == 403
    expect anonymous().post("/blocks", body).status() == 401
  })
}

test "an id that only looks different from `..` is refused in the same way" with scenarios {
  with_server(() => {
    (admin, id) = (log_in("admin"), each("..;", ".;", "..;x"))
    as_block = scenes.publish(admin, id, "101", [outbound])
    expect as_block.status() == 400
    expect as_block.body == scenes.publish(admin, "..", "101", [outbound]).body
    as_bus = scenes.publish(admin, "b", id, [outbound])
    expect as_bus.status() == 400
    expect as_bus.body == scenes.publish(admin, "b", "..", [outbound]).body

    expect scenes.publish(admin, "a;b", "101", [outbound]).status() == 201
    expect admin.get("/blocks/a;b").text_at("id") == "a;b"
  })
}

// What a URL's reader may treat specially. The last is what it puts for bytes that it can't decode.
const id_pieces: List<Text> = ["", ".", "..", ";", "x", " ", "%2e", "?", "#", "/", "\u{fffd}"]

test "an id is accepted just if a URL can reach it, wherever it's first given" with scenarios {
  set_time_limit(5m)
  first = id_pieces[each(1..id_pieces.size)]
  scenes.with_two_buses(admin => {
    for id in id_pieces.flat_map(second => id_pieces.map(third => "{first}{second}{third}")) {
      segment = id.percent_encode()
      if anonymous().get("/stops/{segment}/buses").status() == 200 {
        expect scenes.publish(admin, id, id, [Run { ..outbound, id, route: id }]).status() == 201
        expect admin.get("/blocks/{segment}").text_at("id") == id
        expect admin.get("/blocks/{segment}/reports").status() == 200
        expect scenes.repair(admin, segment, "ramp_broken").text_at("id") == id
        expect admin.delete("/blocks/{segment}").status() == 204
      } else {
        for field in ["block", "bus 1", outbound.id[..], outbound.route[..], "B"] {
          body = block_json("block", "bus 1", [outbound]).replace(json.quote(field), json.quote(id))
          expect is_refused(admin.post("/blocks", body), 400, "bad_request")
        }

        expect is_refused(scenes.swap_buses(admin, [("first", "B", id)]), 400, "bad_request")
      }
    }
  })
}

// Publishes a block whose one trip calls at A and B at these times.
fn publish_between(admin: scenarios.TestClient, from: Str, until: Str) -> scenarios.Reply {
  body = block_json("b", "101", [Run { ..outbound, stops: "AB" }])
  admin.post("/blocks", body.replace("{scenes.at(10)}", from).replace("{scenes.at(12)}", until))
}

test "a block has to end before the year 9999" with scenarios {
  with_server(() => {
    (admin, from) = (log_in("admin"), "9998-12-31T23:00:00Z")
    expect is_refused(publish_between(admin, from, "9999-01-01T00:00:00Z"), 422, "out_of_range")
    expect publish_between(admin, from, "9998-12-31T23:59:00Z").status() == 201
  })
}

test "a block with a time outside the years 0001 to 9998 in UTC is refused, however it's written"
    with scenarios {
  with_server(() => {
    (admin, today) = (log_in("admin"), "{scenes.at(0)}")
    for outside in [
      "-000001-06-01T00:00:00Z",
      "0000-12-31T23:59:59.999999Z",
      "0001-01-01T00:59:59+01:00",
      "9998-12-31T23:00:00-01:00",
      "+010000-01-01T00:00:00Z",
    ] {
      expect is_refused(publish_between(admin, outside, today), 422, "out_of_range")
      expect is_refused(publish_between(admin, today, outside), 422, "out_of_range")
    }
  })
}

test "the widest block's times are all RFC 3339, however it's delayed" with scenarios {
  (from, until) = each(
    ("0001-01-01T00:00:00Z", "9998-12-31T23:59:59.999999Z"),
    ("0000-12-31T23:00:00-01:00", "9999-01-01T00:59:59+01:00"),
  )

  with_server(() => {
    admin = log_in("admin")
    expect publish_between(admin, from, until).status() == 201
    view = scenes.hold(admin, outbound.id, each("A", "B"), each(-60, 720))
    for call in 0..2 {
      for field in ["scheduled", "arrives", "expected", "latest"] {
        expect time.parse(view.text_at("trips.0.calls.{call}.{field}")) is not none
      }
    }
  })
}
