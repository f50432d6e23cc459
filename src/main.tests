// Tests of the whole server: two that find every route by themselves, and one against a model.
import json
import server/access_test { Customer }
import server/request_search
import server/scenarios { TestClient, anonymous, kill, start }
import ./model { Model }
import ./scenes { Run, at, log_in, sign_up, wait_until, with_server }

// Makes a rider, and sends each route a request that works.
fn set_up_customer(name: Str) -> Customer {
  (rider, spare, admin) = (sign_up(name), log_in(name), log_in("admin"))
  _ = sign_up("clerk-{name}")
  _ = admin.put("/dispatchers/clerk-{name}", "")
  _ = admin.delete("/dispatchers/clerk-{name}")

  tag = name.first_bytes(2)  // A timetable is public, so it mustn't hold the whole name.
  run = Run { id: "trip-{tag}", route: "7", stops: "ABC", leaves: 0 }
  _ = scenes.publish(admin, "block-{tag}", "bus-{tag}", [run])
  _ = scenes.delay(admin, run.id, "B", 1)
  _ = scenes.swap_buses(admin, [(run.id, "B", "spare-{tag}")])
  repair = json.object().put("kind", "ramp_broken").put("at", scenes.at(-5)).finish()
  _ = admin.post("/buses/bus-{tag}/repairs", repair)

  _ = scenes.publish(admin, "extra-{tag}", "extra-{tag}", [
    Run { ..run, id: "x-{tag}", route: "9" },
  ])
  _ = admin.delete("/blocks/extra-{tag}")

  post = json.object().put("kind", "ramp_broken").put("route", "7").put("stop", "A")
  _ = rider.post("/reports", post.put("note", name).finish())
  Customer {
    people: [rider],
    leavers: [(spare, spare.new_request("POST", "/logout", ""))],
    staff: [admin],
    staff_only: ["/blocks/*", "/delays", "/swaps", "/buses/*", "/dispatchers/*"],
  }
}

test "each route keeps riders apart, and out of dispatchers' work" with scenarios {
  set_time_limit(5m)
  access_test.run(with_server, set_up_customer, [:shared("/stops/*")])
}

test "no sequence of requests breaks a rule or gets a 500" (seed: request_search.Seed)
    with scenarios {
  request_search.run(with_server, seed, set_up_customer)
}

type Pick = Int where 0 <= it <= 39  // chooses from a list, going around if it's shorter
type Ago = Int where 0 <= it <= 4
type Slack = Int where 0 <= it <= 6
type Late = Int where -3 <= it <= 9

type Action =
  | crowding(rider: Pick, stop: Pick, ago: Ago, slack: Slack)
  | fault(rider: Pick, stop: Pick, ago: Ago, slack: Slack)
  | delay(run: Pick, call: Pick, minutes: Late)
  | swap(run: Pick, call: Pick, bus: Pick, ago: Ago)
  | repair(bus: Pick, ago: Ago)
  | crash

const stops = ['A', 'B', 'C', 'D', 'E', 'F', 'G', 'H']
const fleet_ids: List<Text> = ["101", "102", "103", "spare"]

// The server, and the model that it should agree with.
data Trial { admin: TestClient, riders: List<TestClient>, model: Model = Model {}, now: Int = 0 }

fn Trial.post(edit self, kind: Str, rider: Pick, stop: Pick, ago: Ago, slack: Slack) {
  (who, at_stop, seen) = (@riders[rider % 2], stops[stop % 8], @now - ago)
  body = json.object()
    .put("kind", kind)
    .put("route", "7")
    .put("stop", "{at_stop}")
    .put("seen_at", at(seen))
    .put("give_or_take_minutes", slack)
    .finish()

  expect who.post("/reports", body).status() == 201
  @model.posts.push(model.Post { rider: who.name, kind, stop: at_stop, seen, slack, posted: @now })
}

// Returns the index of a run and of a call, and the JSON fields that name them.
fn place(run_pick: Pick, call_pick: Pick) -> (Int, Int, Text) {
  run = run_pick % model.runs.size
  (id, route) = (model.runs[run].id, model.runs[run].stops)
  call = call_pick % route.size
  visit = route.bytes[..=call].count(stop => stop == route[call])
  (run, call, "\"trip\":\"{id}\",\"from_stop\":\"{Char(route[call])}\",\"visit\":{visit}")
}

fn Trial.swap(edit self, run_pick: Pick, call_pick: Pick, bus: Str, ago: Ago) {
  (run, call, fields) = place(run_pick, call_pick)
  body = "\{\"moves\":[\{{fields},\"bus\":\"{bus}\"}],\"at\":\"{at(@now - ago)}\"}"
  @model.swaps.push(model.Swap { run, call, bus, at: @now - ago })
  is_clash = @model.is_double_booked(bus, model.runs[run].block, @now)
  expect @admin.post("/swaps", body).status() == if is_clash { 409 } else { 200 }
  if is_clash { _ = @model.swaps.pop() }
}

fn Trial.act(edit self, action: Action) {
  match action {
    :crowding(rider, stop, ago, slack) => @post("packed", rider, stop, ago, slack)
    :fault(rider, stop, ago, slack) => @post("ramp_broken", rider, stop, ago, slack)
    :swap(run, call, bus, ago) => @swap(run, call, fleet_ids[bus % 4], ago)
    :delay(run_pick, call_pick, minutes) => {
      (run, call, fields) = place(run_pick, call_pick)
      expect @admin.post("/delays", "\{{fields},\"minutes_late\":{minutes}}").status() == 200
      @model.delays.push(model.Delay { run, call, minutes })
    }
    :repair(pick, ago) => {
      (bus, kind) = (fleet_ids[pick % 4], "ramp_broken")
      body = json.object().put("kind", kind).put("at", at(@now - ago)).finish()
      expect @admin.post("/buses/{bus}/repairs", body).status() == 200
      @model.repairs.push(model.Repair { bus, kind, at: @now - ago })
    }
    :crash => {
      kill()
      start([])
    }
  }
}

// Returns a stop's board in the model's form.
fn served_board(stop: Char) -> List<Text> {
  reply = json.parse(anonymous().get("/stops/{stop}/buses?limit=20").body)
  var lines = List<Text>()
  for bus in reply.at("buses").items() {
    minute = (bus.at("expected").decode<Moment>() - at(0)).seconds() / 60
    var line = "{minute} {bus.at("trip").text()} {bus.at("bus").text()}"
    for it in bus.at("conditions").items() {
      line.add(" {it.at("kind").text()}/{it.at("status").text()}")
      line.add("/{it.at("confirmed_by").int()}/{it.at("report_count").int()}")
    }

    lines.push(line)
  }

  lines.sorted()
}

test "every board agrees with the plain model" (actions: [Action; 16]) with scenarios {
  set_time_limit(5m)
  with_server(() => {
    var trial = Trial { admin: log_in("admin"), riders: [sign_up("ann"), sign_up("bo")] }
    for block in model.runs.chunks_by(run => run.block) {
      trips =
        block.map(it => Run { id: it.id, route: it.route, stops: it.stops, leaves: it.leaves })
      expect scenes.publish(trial.admin, block[0].block, block[0].bus, trips).status() == 201
    }

    // Each bus also has work tomorrow, so it's known even when it has been swapped out.
    for bus in fleet_ids {
      tomorrow = Run { id: bus, route: "1", stops: "YZ", leaves: 24 * 60 }
      expect scenes.publish(trial.admin, bus, bus, [tomorrow]).status() == 201
    }

    for action in actions {
      trial.now += 1
      wait_until(trial.now)
      trial.act(action)
      for stop in stops {
        expect served_board(stop) == trial.model.board(stop, trial.now)
      }
    }
  })
}
