// Helpers for the tests that run the real server on a simulated network, disk and clock.
import json
import time
import server/scenarios { Reply, TestClient, anonymous, as_user, wait }
import ./main

pub fn with_server(scene: fn()) {
  scenarios.run(main.main, settings: ["ADMIN_NAME=admin", "ADMIN_PASSWORD=admin password"], scene)
}

pub fn sign_up(name: Str) -> TestClient { enter("/join", name) }
pub fn log_in(name: Str) -> TestClient { enter("/login", name) }

fn enter(path: Str, name: Str) -> TestClient {
  as_user(name).with_login(anonymous().post(path, "name={name}&password={name}+password", :form))
}

// Returns the time that many minutes after 09:00 on the day that a scene starts.
pub fn at(minute: Int) -> Moment {
  (time.parse("2027-03-01T09:00:00Z") else panic("it's a valid time")) + 1m * minute
}

pub fn minute_of(sent: json.Node) -> Int { (sent.decode<Moment>() - at(0)) / 1m }

// `wait` drops fractions of a millisecond, so this adds one to be sure that the minute has begun.
pub fn wait_until(minute: Int) { wait(at(minute) - Clock.now() + 1ms) }

// A trip that calls at a stop for each letter of `stops`, `gap` minutes apart.
pub data Run { id: Text, route: Text, stops: Text, leaves: Int, gap: Int = 2 }

pub fn block_json(id: Str, bus: Str, runs: [Run]) -> Text {
  trips = runs.map(run => {
    var calls = List<Text>()
    for index, stop in run.stops.char_list() {
      due = at(run.leaves + run.gap * index)
      calls.push(json.object().put("stop", "{stop}").put("at", due).finish())
    }

    "\{\"id\":\"{run.id}\",\"route\":\"{run.route}\",\"calls\":[{calls.join(",")}]}"
  })

  "\{\"id\":\"{id}\",\"bus\":\"{bus}\",\"trips\":[{trips.join(",")}]}"
}

pub fn publish(dispatcher: TestClient, id: Str, bus: Str, runs: [Run]) -> Reply {
  dispatcher.post("/blocks", block_json(id, bus, runs))
}

// Posts a report. What isn't given is left out of the body, so that the server's default applies.
pub fn tell(
  rider: TestClient,
  kind: Str,
  stop: Str,
  minute: Int? = none,
  slack: Int? = none,
  route: Str = "7",
  note: Str? = none,
) -> Reply {
  var body = json.object().put("kind", kind).put("route", route).put("stop", stop)
  if minute is some(seen) { body = body.put("seen_at", at(seen)) }
  if slack is some(minutes) { body = body.put("give_or_take_minutes", minutes) }
  if note is some(text) { body = body.put("note", text) }
  rider.post("/reports", body.finish())
}

pub fn delay(
  dispatcher: TestClient,
  trip: Str,
  stop: Str,
  minutes: Int,
  held: Bool? = none,
) -> Reply {
  var body = json.object().put("trip", trip).put("from_stop", stop).put("minutes_late", minutes)
  if held is some(is_held) { body = body.put("held", is_held) }
  dispatcher.post("/delays", body.finish())
}

pub fn hold(dispatcher: TestClient, trip: Str, stop: Str, minutes: Int) -> Reply {
  delay(dispatcher, trip, stop, minutes, held: true)
}

pub fn depart(dispatcher: TestClient, trip: Str, stop: Str, by: Int? = none) -> Reply {
  var body = json.object().put("trip", trip).put("from_stop", stop)
  if by is some(minute) { body = body.put("at", at(minute)) }
  dispatcher.post("/departures", body.finish())
}

pub fn cancel(dispatcher: TestClient, trip: Str) -> Reply {
  dispatcher.put("/trips/{trip}/cancellation", "")
}

pub fn put_back(dispatcher: TestClient, trip: Str) -> Reply {
  dispatcher.delete("/trips/{trip}/cancellation")
}

// Returns the ids of the canceled trips in a block's view.
pub fn canceled_in(block: Reply) -> List<Text> {
  view = json.parse(block.body)
  var ids = List<Text>()
  for trip in view.at("trips").items() {
    if trip.at("canceled").bool() { ids.push(trip.at("id").text()) }
  }

  ids
}

// Returns the minutes at which the bus arrives at and leaves each call in a block's view.
pub fn stays_in(block: Reply) -> List<(Int, Int)> {
  view = json.parse(block.body)
  var stays = List<(Int, Int)>()
  for trip in view.at("trips").items() {
    for call in trip.at("calls").items() {
      stays.push((minute_of(call.at("arrives")), minute_of(call.at("expected"))))
    }
  }

  stays
}

// Returns one of the times of each call in a block's view, in minutes.
pub fn minutes_in(block: Reply, field: Str) -> List<Int> {
  view = json.parse(block.body)
  var minutes = List<Int>()
  for trip in view.at("trips").items() {
    minutes += trip.at("calls").items().map(call => minute_of(call.at(field)))
  }

  minutes
}

// Sets a route's allowance.
pub fn allow(dispatcher: TestClient, minutes: Int, since: Int? = none, route: Str = "7") -> Reply {
  var body = json.object().put("minutes", minutes)
  if since is some(minute) { body = body.put("at", at(minute)) }
  dispatcher.put("/routes/{route}/allowance", body.finish())
}

// Each move is a trip, a stop and a bus.
pub fn swap_buses(dispatcher: TestClient, moves: [(Str, Str, Str)], minute: Int? = none) -> Reply {
  items = moves.map(((trip, stop, bus)) => {
    json.object().put("trip", trip).put("from_stop", stop).put("bus", bus).finish()
  })

  when = if minute is some(n) { ",\"at\":\"{at(n)}\"" } else { "" }
  dispatcher.post("/swaps", "\{\"moves\":[{items.join(",")}]{when}}")
}

pub fn repair(dispatcher: TestClient, bus: Str, kind: Str) -> Reply {
  dispatcher.post("/buses/{bus}/repairs", json.object().put("kind", kind).finish())
}

// Returns a stop's board in short, as in "101 packed, 102 ramp_broken?, 103". The question mark
// means that it's uncertain.
pub fn board(stop: Str) -> Text {
  reply = json.parse(anonymous().get("/stops/{stop}/buses?limit=20").body)
  var lines = List<Text>()
  for bus in reply.at("buses").items() {
    var line: Text = bus.at("bus").text()
    for condition in bus.at("conditions").items() {
      line.add(" {condition.at("kind").text()}")
      if condition.at("status").text() != "confirmed" { line.add("?") }
    }

    lines.push(line)
  }

  lines.join(", ")
}

pub fn is_refused(reply: Reply, status: Int, code: Str) -> Bool {
  reply.status() == status and reply.text_at("error") == code
}

// Bus 101 calls at A to H from 09:02, two minutes apart, and then leaves H on route 9 at 09:20.
// Bus 102 runs `headway` minutes behind it as far as H. The scene begins at the minute `begins`.
pub fn with_two_buses(headway: Int = 12, begins: Int = 0, scene: fn(TestClient)) {
  with_server(() => {
    admin = log_in("admin")
    first = Run { id: "first", route: "7", stops: "ABCDEFGH", leaves: 2 }
    _ = publish(admin, "a", "101", [
      first,
      Run { id: "next", route: "9", stops: "HXHY", leaves: 20 },
    ])
    _ = publish(admin, "b", "102", [Run { ..first, id: "second", leaves: 2 + headway }])
    if begins > 0 { wait_until(begins) }
    scene(admin)
  })
}

// Bus 101 calls at A to D from 09:00, ten minutes apart, and 102 runs ten minutes behind it.
pub fn with_bus_behind(scene: fn(TestClient)) {
  with_server(() => {
    admin = log_in("admin")
    first = Run { id: "first", route: "7", stops: "ABCD", leaves: 0, gap: 10 }
    _ = publish(admin, "a", "101", [first])
    _ = publish(admin, "b", "102", [Run { ..first, id: "second", leaves: 10 }])
    scene(admin)
  })
}

// Bus 101 runs 7a (A 09:00 to D 09:30), 9a (D 09:40, E 09:50) and 9c (E 10:00, D 10:10). Bus 102
// runs ten minutes behind 7a, and 105 runs route 9 from D at 09:32. The scene begins at the
// minute `begins`, which may be before 09:00.
pub fn with_layovers(begins: Int = 0, scene: fn(TestClient)) {
  with_server(() => {
    scenarios.move_clock(1m * begins)
    admin = log_in("admin")
    seven = Run { id: "7a", route: "7", stops: "ABCD", leaves: 0, gap: 10 }
    nine = Run { id: "9a", route: "9", stops: "DE", leaves: 40, gap: 10 }
    back = Run { ..nine, id: "9c", stops: "ED", leaves: 60 }
    _ = publish(admin, "a", "101", [seven, nine, back])
    _ = publish(admin, "b", "102", [Run { ..seven, id: "7b", leaves: 10 }])
    _ = publish(admin, "c", "105", [Run { ..nine, id: "9b", stops: "DEF", leaves: 32 }])
    scene(admin)
  })
}

// Returns a report's status and buses as they are now.
pub fn verdict(admin: TestClient, posted: Reply) -> Text {
  report = json.parse(admin.get("/reports/{posted.text_at("id")}").body)
  buses = report.at("candidates").items().map(it => " {it.at("bus").text()}")
  "{report.at("status").text()}{buses.join("")}"
}

// The same buses, on a route that has had an allowance of 8 minutes since 08:00.
pub fn with_allowance_of_8(scene: fn(TestClient)) {
  with_bus_behind(admin => {
    expect allow(admin, 8, -60).status() == 200
    scene(admin)
  })
}

// At 09:17, Ann reports a broken ramp at B, give or take five minutes, or Bob, give or take one.
pub fn anns_report() -> Reply {
  wait_until(17)
  tell(sign_up("ann"), "ramp_broken", "B", 17)
}

pub fn bobs_report() -> Reply {
  wait_until(17)
  tell(sign_up("bob"), "ramp_broken", "B", 17, slack: 1)
}

// Returns the `latest` of each of bus 101's calls, in minutes.
pub fn latest(admin: TestClient) -> List<Int> { minutes_in(admin.get("/blocks/a"), "latest") }
