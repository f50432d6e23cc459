// Four tests that take the server and the plain model in model.tests through the same generated
// day, and compare them after every action. The first draws the whole day, and each of the others
// makes sure of something that few drawn days have.
import json
import server/scenarios { TestClient, anonymous, kill, start }
import ./model { Model }
import ./scenes { Run, at, log_in, sign_up, wait_until, with_server }

// A Pick chooses from a list, going around if it's shorter.
const pick_count = 40
type Pick = Int where 0 <= it < pick_count

type Ago = Int where 0 <= it <= 4
type Gap = Int where 700 <= it <= 720

data Move { run: Pick, call: Pick, bus: Pick }

// A `hold` is just a `delay` whose `held` is true. It has its own case so that holds are drawn
// often enough to meet swaps, loops and later delays.
type Action =
  | crowding(rider: Pick, stop: Pick, ago: Ago, slack: Pick)
  | fault(rider: Pick, stop: Pick, ago: Ago, slack: Pick, kind: Pick)
  | delay(run: Pick, call: Pick, minutes: Pick, held: Bool?)
  | hold(run: Pick, call: Pick, minutes: Pick)
  | allow(route: Pick, minutes: Pick, ago: Pick)
  | depart(run: Pick, call: Pick, ago: Ago)
  | cancel(run: Pick)
  | put_back(run: Pick)
  | swap(move: Move, ago: Ago)
  | two_moves(first: Move, second: Move, ago: Ago)
  | repair(bus: Pick, ago: Ago, kind: Pick)
  | withdraw_report(report: Pick, rider: Pick)
  | publish_or_withdraw(block: Pick)
  | skip_to_evening(gap: Gap)
  | crash

const stops = ['A', 'B', 'C', 'D', 'E', 'F', 'G', 'H']
const fleet_ids: List<Text> = ["101", "102", "103", "spare"]
const block_ids: List<Text> = ["d", "c", "b", "a"]
const faults: List<Text> = ["ramp_broken", "ramp_broken", "announcements_broken"]
const slacks = [0, 1, 2, 3, 4, 5, 6, 15, 30]
const allowances = [8, 0, 1, 2, 3, 5, 12, 30]
const delays = [0, 1, 2, 3, 4, 5, 6, 7, 8, 9, -1, -2, -3, -20, 20, 30, 45, 720]

// The server, and the model that it should agree with.
data Trial { admin: TestClient, riders: List<TestClient>, model: Model = Model {}, now: Int = 0 }

fn Trial.post(edit self, kind: Str, rider: Pick, stop_pick: Pick, ago: Ago, slack_pick: Pick) {
  (who, stop, seen) = (@riders[rider % 2], stops[stop_pick % 8], @now - ago)
  slack = slacks[slack_pick % slacks.size]
  reply = scenes.tell(who, kind, "{stop}", seen, slack)
  expect reply.status() == if @model.serves(stop) { 201 } else { 422 }
  if reply.status() != 201 { return }

  id = reply.text_at("id")
  @model.reports.push(model.Report { id, rider: who.name, kind, stop, seen, slack, posted: @now })
}

fn Trial.withdraw_report(edit self, report_pick: Pick, rider: Pick) {
  if @model.reports.is_empty() { return }
  (index, who) = (report_pick % @model.reports.size, @riders[rider % 2])
  is_own = @model.reports[index].rider == who.name
  expect who.delete("/reports/{@model.reports[index].id}").status()
    == if is_own { 204 } else { 404 }
  if is_own { _ = @model.reports.remove(index) }
}

fn Trial.publish(edit self, block: Str) {
  runs = model.runs.filter(run => run.block == block)
  trips = runs.map(it => Run { id: it.id, route: it.route, stops: it.stops, leaves: it.leaves })
  _ = @model.published.add(block)
  is_clash = @model.is_double_booked(runs[0].bus, block, @now)
  status = scenes.publish(@admin, block, runs[0].bus, trips).status()
  expect status == if is_clash { 409 } else { 201 }
  if is_clash { @model.withdraw_block(block) }
}

fn Trial.withdraw_block(edit self, block: Str) {
  has_reports = not @model.reports_on(block).is_empty()
  expect @admin.delete("/blocks/{block}").status() == if has_reports { 409 } else { 204 }
  if not has_reports { @model.withdraw_block(block) }
}

fn Trial.wait(edit self, minutes: Int) {
  @now += minutes
  wait_until(@now)

  // The model takes a report to come after a swap of the same minute, so they mustn't tie.
  scenarios.wait(1ms)
  @model.finalize(@now)
}

// Returns the index of a run and of a call, and the JSON fields that name them.
fn place(run_pick: Pick, call_pick: Pick) -> (Int, Int, Text) {
  run = run_pick % model.runs.size
  (id, route) = (model.runs[run].id, model.runs[run].stops)
  call = call_pick % route.size
  visit = route.bytes[..=call].count(stop => stop == route[call])
  (run, call, "\"trip\":\"{id}\",\"from_stop\":\"{Char(route[call])}\",\"visit\":{visit}")
}

fn Trial.swap(edit self, moves: [Move], ago: Ago) {
  before = @model
  var items = List<Text>(), given = List<(Text, Text)>(), made = List<(Int, Int, Text)>()
  for move in moves {
    (run, call, fields) = place(move.run, move.call)
    bus = fleet_ids[move.bus % 4]
    items.push("\{{fields},\"bus\":\"{bus}\"}")
    given.push((model.runs[run].block, bus))
    made.push((run, call, bus))
  }

  for (run, call, bus) in made.sorted() { @model.swap(run, call, bus, @now - ago) }
  has_duplicate = Set.of(made.map(((run, call, _)) => (run, call))).size < made.size
  status = if has_duplicate or given.any(((block, _)) => not @model.published.has(block)) {
    422
  } else if given.any(((block, bus)) => @model.is_double_booked(bus, block, @now)) {
    409
  } else {
    200
  }

  body = "\{\"moves\":[{items.join(",")}],\"at\":\"{at(@now - ago)}\"}"
  expect @admin.post("/swaps", body).status() == status
  if status != 200 { @model = before }
}

fn Trial.delay(edit self, run_pick: Pick, call_pick: Pick, minutes_pick: Pick, held: Bool?) {
  minutes = delays[minutes_pick % delays.size]
  (run, call, fields) = place(run_pick, call_pick)
  is_known = @model.published.has(model.runs[run].block)
  mark = if held is some(is_held) { ",\"held\":{is_held}" } else { "" }
  reply = @admin.post("/delays", "\{{fields},\"minutes_late\":{minutes}{mark}}")
  expect reply.status() == if is_known { 200 } else { 422 }
  if not is_known { return }

  @model.delay(run, call, minutes, held)
  expect scenes.stays_in(reply) == @model.stays(model.runs[run].block)
}

fn Trial.allow(edit self, route_pick: Pick, minutes_pick: Pick, ago: Pick) {
  route = if route_pick % 4 == 3 { "9" } else { "7" }
  (minutes, since) = (allowances[minutes_pick % allowances.size], @now - ago)
  is_known = @model.has_route(route)
  expect scenes.allow(@admin, minutes, since, route).status() == if is_known { 200 } else { 404 }
  if is_known {
    @model.allowances.push(model.Allowed { route, minutes, at: since })
  }
}

// Most picks are of a call that's been due, if there is one.
fn Trial.depart(edit self, run_pick: Pick, call_pick: Pick, ago: Ago) {
  past = @model.all_calls().filter(((run, call)) => @model.expected(run, call) <= @now)
  (run, call, fields) = if run_pick < 30 and not past.is_empty() {
    chosen = past[call_pick % past.size]
    place(chosen.0, chosen.1)
  } else {
    place(run_pick, call_pick)
  }

  is_known = @model.published.has(model.runs[run].block)
  is_accepted = is_known and @model.expected(run, call) <= @now - ago
  reply = @admin.post("/departures", "\{{fields},\"at\":\"{at(@now - ago)}\"}")
  expect reply.status() == if is_accepted { 200 } else { 422 }
  if is_accepted { @model.depart(run, call, @now - ago) }
}

fn Trial.cancel(edit self, run_pick: Pick) {
  run = run_pick % model.runs.size
  is_known = @model.published.has(model.runs[run].block)
  expect scenes.cancel(@admin, model.runs[run].id).status() == if is_known { 200 } else { 404 }
  if is_known { @model.cancel(run, @now) }
}

// Most picks are of a trip that's canceled, if there is one.
fn Trial.put_back(edit self, run_pick: Pick) {
  canceled = @model.canceled.keys()
  run = if run_pick < 30 and not canceled.is_empty() {
    canceled[run_pick % canceled.size]
  } else {
    run_pick % model.runs.size
  }

  is_known = @model.published.has(model.runs[run].block)
  expect scenes.put_back(@admin, model.runs[run].id).status() == if is_known { 200 } else { 404 }
  @model.put_back(run)
}

fn Trial.act(edit self, action: Action) {
  match action {
    :crowding(rider, stop, ago, slack) => @post("packed", rider, stop, ago, slack)
    :fault(rider, stop, ago, slack, kind) => @post(faults[kind % 3], rider, stop, ago, slack)
    :delay(run, call, minutes, held) => @delay(run, call, minutes, held)
    :hold(run, call, minutes) => @delay(run, call, minutes, held: true)
    :allow(route, minutes, ago) => @allow(route, minutes, ago)
    :depart(run, call, ago) => @depart(run, call, ago)
    :cancel(run) => @cancel(run)
    :put_back(run) => @put_back(run)
    :swap(move, ago) => @swap([move], ago)
    :two_moves(first, second, ago) => @swap([first, second], ago)
    :repair(pick, ago, kind_pick) => {
      (bus, kind) = (fleet_ids[pick % 4], faults[kind_pick % 3])
      body = json.object().put("kind", kind).put("at", at(@now - ago)).finish()
      expect @admin.post("/buses/{bus}/repairs", body).status() == 200
      @model.repairs.push(model.Repair { bus, kind, at: @now - ago })
    }
    :withdraw_report(report, rider) => @withdraw_report(report, rider)
    :publish_or_withdraw(pick) => {
      block = block_ids[pick % 4]
      if @model.published.has(block) { @withdraw_block(block) } else { @publish(block) }
    }

    // The morning's reports then become final, one by one.
    :skip_to_evening(gap) => if @now < 60 { @wait(gap) }
    :crash => {
      kill()
      start([])
    }
  }
}

// Returns a stop's board in the model's form.
fn served_board(stop: Char) -> List<Text> {
  reply = json.parse(anonymous().get("/stops/{stop}/buses?limit=20").body)
  var lines = List<Text>()
  for list in ["buses", "overdue"] {
    for bus in reply.at(list).items() {
      (minute, latest) = (scenes.minute_of(bus.at("expected")), scenes.minute_of(bus.at("latest")))
      var line = "{list} {minute}-{latest} {bus.at("trip").text()} {bus.at("bus").text()}"
      for it in bus.at("conditions").items() {
        line.add(" {it.at("kind").text()}/{it.at("status").text()}")
        line.add("/{it.at("confirmed_by").int()}/{it.at("report_count").int()}")
      }

      lines.push(line)
    }
  }

  lines.sorted()
}

// Returns what a rider is told about their reports, oldest first, in the model's form.
fn served_verdicts(rider: TestClient) -> List<Text> {
  reply = json.parse(rider.get("/reports").body)
  var lines = List<Text>()
  for report in reply.at("reports").items() {
    found =
      report.at("candidates").items().map(it => "{it.at("trip").text()}/{it.at("bus").text()}")
    lines.push("{report.at("status").text()} {found.sorted().join(" ")}")
  }

  lines.reversed()
}

// Returns the ids on all the pages of a block's reports, or none if there is no such block.
fn served_reports_on(admin: TestClient, block: Str) -> List<Text>? {
  var ids = List<Text>(), from = ""
  loop {
    reply = admin.get("/blocks/{block}/reports?limit=2&from={from}")
    if reply.status() == 404 { return none }
    page = json.parse(reply.body)
    for report in page.at("reports").items() { ids.push(report.at("id").text()) }
    from = page.at("next").opt_text() else return ids
  }
}

// Takes one action a minute, and compares the server with the model after each.
fn run_trial(actions: [Action]) {
  with_server(() => {
    var trial = Trial { admin: log_in("admin"), riders: [sign_up("ann"), sign_up("bo")] }
    for block in ["a", "b", "c"] { trial.publish(block) }

    // Each bus also has work in two days, so it's known even when it has been swapped out.
    for bus in fleet_ids {
      later = Run { id: bus, route: "1", stops: "YZ", leaves: 48 * 60 }
      expect scenes.publish(trial.admin, bus, bus, [later]).status() == 201
    }

    for action in actions {
      trial.wait(1)
      trial.act(action)
      for stop in stops {
        expect served_board(stop) == trial.model.board(stop, trial.now)
      }

      for rider in trial.riders {
        own = trial.model.reports.filter(report => report.rider == rider.name)
        expect served_verdicts(rider) == own.map(report => trial.model.verdict(report))
      }

      for block in trial.model.published {
        shown = trial.admin.get("/blocks/{block}")
        expect scenes.stays_in(shown) == trial.model.stays(block)
        expect scenes.minutes_in(shown, "latest") == trial.model.latest_times(block)
        expect scenes.canceled_in(shown) == trial.model.canceled_in(block)
      }

      for block in block_ids {
        expect served_reports_on(trial.admin, block)
          == if trial.model.published.has(block) {
            some(trial.model.reports_on(block))
          } else {
            none
          }
      }
    }
  })
}

test "every board and report agrees with the plain model" (actions: [Action; 28]) with scenarios {
  set_time_limit(5m)
  run_trial(actions)
}

test "they agree on a day that starts with an allowance" (minutes: Pick, actions: [Action; 28])
    with scenarios {
  set_time_limit(5m)
  var day: List<Action> = [:allow(route: 0, minutes, ago: 1)]
  day.extend(actions)
  run_trial(day)
}

// Few generated days have reports that a canceled trip would fit, so this one adds some.
test "they agree on a day when a trip is canceled" (
  minutes: Pick,
  before: [Action; 6],
  lead: Pick,
  run: Pick,
  stop_picks: [Pick; 4],
  after: [Action; 12],
) with scenarios {
  set_time_limit(5m)
  var day: List<Action> = [:allow(route: 0, minutes, ago: 1)]
  day.extend(before[..lead % 7])
  day.push(:cancel(run))
  for stop in stop_picks {
    day.push(:fault(rider: 0, stop, ago: 0, slack: stop, kind: 0))
  }

  day.extend(after)
  day.push(:put_back(0))
  run_trial(day)
}

// Nor do many have a second delay at a held stop, the stop after it or the stop before it. This
// tries each kind of delay at each of those.
test "they agree on a day when a hold is changed" (run: Pick, call: Pick, minutes: [Pick; 3])
    with scenarios {
  set_time_limit(5m)
  marks: List<Bool?> = [none, true, false]
  var day = List<Action>()
  for index, stops_ahead in [0, 1, -1] {
    delayed = (call + stops_ahead).floor_mod(pick_count)
    for held in marks {
      day.push(:hold(run, call, minutes: 14))
      day.push(:delay(run, call: delayed, minutes: minutes[index], held))
    }

    day.push(:fault(rider: 0, stop: call, ago: 0, slack: minutes[index], kind: 0))
  }

  run_trial(day)
}
