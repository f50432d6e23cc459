// A slow, plain version of the service, written from SPEC.md and NOTES.md. It keeps only what it
// was told, and works each board out from scratch. Times are in minutes after 09:00.

pub data Run { id: Text, block: Text, bus: Text, route: Text, stops: Text, leaves: Int }

// Three buses run close together. One turns around, one loops, and one changes its route. Two of
// them go out again 12 hours later, and block "d" is an extra that isn't published at first.
pub const runs: List<Run> = [
  Run { id: "a1", block: "a", bus: "101", route: "7", stops: "ABCDEFGH", leaves: 1 },
  Run { id: "a2", block: "a", bus: "101", route: "7", stops: "HGFE", leaves: 17 },
  Run { id: "a3", block: "a", bus: "101", route: "7", stops: "ABCD", leaves: 730 },
  Run { id: "b1", block: "b", bus: "102", route: "7", stops: "ABCDEFGH", leaves: 5 },
  Run { id: "b2", block: "b", bus: "102", route: "9", stops: "HAB", leaves: 21 },
  Run { id: "b3", block: "b", bus: "102", route: "7", stops: "BCDE", leaves: 735 },
  Run { id: "c1", block: "c", bus: "103", route: "7", stops: "CDECFG", leaves: 8 },
  Run { id: "d1", block: "d", bus: "spare", route: "7", stops: "ABDFH", leaves: 3 },
]

// `final` is what the report was matched with, once it's 12 hours old.
pub data Report {
  id: Text,
  rider: Text,
  kind: Text,
  stop: Char,
  seen: Int,
  slack: Int,
  posted: Int,
  final: List<(Int, Int, Text)>? = none,
}

data Delay { run: Int, call: Int, minutes: Int, held: Bool }
pub data Allowed { route: Text, minutes: Int, at: Int }
data Left { run: Int, call: Int, at: Int }
data Swap { run: Int, call: Int, bus: Text, at: Int }
pub data Repair { bus: Text, kind: Text, at: Int }

pub data Model {
  published: Set<Text> = Set(),
  reports: List<Report> = [],
  delays: List<Delay> = [],
  allowances: List<Allowed> = [],
  departures: List<Left> = [],
  canceled: Map<Int, Int> = Map(),  // when, by run
  swaps: List<Swap> = [],
  repairs: List<Repair> = [],
}

// Returns every (run, call) of the blocks that are published.
pub fn Model.all_calls(self) -> List<(Int, Int)> {
  var calls = List<(Int, Int)>()
  for index, run in runs {
    if not @published.has(run.block) { continue }
    for call in 0..run.stops.size { calls.push((index, call)) }
  }

  calls
}

fn stop_of(run: Int, call: Int) -> Char { Char(runs[run].stops[call]) }
fn last_call(run: Int) -> Int { runs[run].stops.size - 1 }

fn is_turnaround(run: Int) -> Bool {
  run > 0
    and runs[run - 1].block == runs[run].block
    and stop_of(run - 1, last_call(run - 1)) == stop_of(run, 0)
}

pub fn Model.delay(edit self, run: Int, call: Int, minutes: Int, held: Bool?) {
  @delays.push(Delay { run, call, minutes, held: held else @is_held(run, call) })
  @departures.retain(it => not (it.run == run and call <= it.call))
}

pub fn Model.depart(edit self, run: Int, call: Int, at: Int) {
  @departures.push(Left { run, call, at })
}

pub fn Model.cancel(edit self, run: Int, now: Int) {
  if not @canceled.has(run) { @canceled[run] = now }
}

pub fn Model.put_back(edit self, run: Int) { _ = @canceled.swap_remove(run) }

pub fn Model.canceled_in(self, block: Str) -> List<Text> {
  found = @canceled.keys().sorted().filter(run => runs[run].block == block)
  found.map(run => runs[run].id)
}

// Whether a cancellation means that the bus wasn't at a call in this minute.
fn Model.is_dropped(self, run: Int, call: Int, minute: Int) -> Bool {
  canceled = @canceled.get(run) else return false
  if @arrives(run, call) <= canceled { return minute > canceled and minute > @expected(run, call) }
  for later in call..=last_call(run) {
    left = @departures.last_where(it => it.run == run and it.call == later) else continue
    if left.at <= canceled { return minute > @expected(run, call) }
  }

  true
}

fn Model.lateness(self, run: Int, call: Int) -> Int {
  if @delays.last_where(it => it.run == run and it.call <= call) is some(it) { return it.minutes }
  if run == 0 or runs[run - 1].block != runs[run].block { return 0 }
  max(@expected(run - 1, last_call(run - 1)) - runs[run].leaves, 0)
}

pub fn Model.expected(self, run: Int, call: Int) -> Int {
  own = runs[run].leaves + 2 * call + @lateness(run, call)
  if call == last_call(run) { own } else { min(own, @expected(run, call + 1)) }
}

fn Model.is_held(self, run: Int, call: Int) -> Bool {
  said = @delays.last_where(it => it.run == run and it.call <= call) else return false
  said.call == call and said.held
}

fn Model.arrives(self, run: Int, call: Int) -> Int {
  leaves = @expected(run, call)
  if call == 0 and is_turnaround(run) {
    return min(max(@expected(run - 1, last_call(run - 1)), runs[run].leaves - 30), leaves)
  }

  if not @is_held(run, call) { return leaves }

  // It takes the usual two minutes from the stop before, or comes from its last trip.
  if call > 0 { return min(@expected(run, call - 1) + 2, leaves) }
  min(runs[run].leaves + @lateness(run, -1), leaves)
}

// Returns when a block's bus arrives at and leaves each call.
pub fn Model.stays(self, block: Str) -> List<(Int, Int)> {
  calls = @all_calls().filter(((run, _)) => runs[run].block == block)
  calls.map(((run, call)) => (@arrives(run, call), @expected(run, call)))
}

fn Model.latest(self, run: Int, call: Int) -> Int {
  expected = @expected(run, call)
  allowed = @allowances.last_where(it => it.route == runs[run].route and it.at <= expected)
  var latest = expected + (allowed?.minutes else 0)
  for later in call..=last_call(run) {
    left = @departures.last_where(it => it.run == run and it.call == later) else continue
    if latest > left.at { latest = max(left.at, expected) }
  }

  latest
}

pub fn Model.latest_times(self, block: Str) -> List<Int> {
  calls = @all_calls().filter(((run, _)) => runs[run].block == block)
  calls.map(((run, call)) => @latest(run, call))
}

pub fn Model.has_route(self, route: Str) -> Bool {
  @all_calls().any(((run, _)) => runs[run].route == route)
}

fn Swap.covers(self, run: Int, call: Int) -> Bool {
  runs[@run].block == runs[run].block and (@run, @call) <= (run, call)
}

// A swap overrides each one that covers its own call, and those up to the next that's newer.
pub fn Model.swap(edit self, run: Int, call: Int, bus: Str, at: Int) {
  var position = @swaps.size
  for index, it in reverse @swaps {
    if it.covers(run, call) { break }
    if runs[it.run].block == runs[run].block and it.at > at { position = index }
  }

  @swaps.insert(position, Swap { run, call, bus, at })
}

// Goes by the swaps that were made up to and including a minute.
fn Model.bus(self, run: Int, call: Int, minute: Int) -> Text {
  @swaps.last_where(it => it.covers(run, call) and it.at <= minute)?.bus else runs[run].bus
}

pub fn Model.is_double_booked(self, bus: Str, block: Str, now: Int) -> Bool {
  hops = @all_calls().filter(((run, call)) => call < last_call(run) and @bus(run, call, now) == bus)
  spans =
    hops.map(((run, call)) => (runs[run].block, @expected(run, call), @expected(run, call + 1)))
  spans.any(((mine, from, until)) => {
    mine == block
      and spans.any(it => it.0 != block and max(now, max(from, it.1)) < min(until, it.2))
  })
}

pub fn Model.serves(self, stop: Char) -> Bool {
  @all_calls().any(((run, call)) => runs[run].route == "7" and stop_of(run, call) == stop)
}

// This has to come before anything else that happens in that minute.
pub fn Model.finalize(edit self, now: Int) {
  for index in 0..@reports.size {
    if now >= @reports[index].seen + 12 * 60 {
      @reports[index].final = @explanations(@reports[index])
    }
  }
}

// Returns the ids of the reports that keep a block from being withdrawn, newest first.
pub fn Model.reports_on(self, block: Str) -> List<Text> {
  found = @reports.filter(report => {
    (report.kind == "packed" or report.final is none)
      and @explanations(report).any(it => runs[it.0].block == block)
  })

  found.map(report => report.id).reversed()
}

pub fn Model.withdraw_block(edit self, block: Str) {
  _ = @published.swap_remove(block)
  @delays.retain(it => runs[it.run].block != block)
  @departures.retain(it => runs[it.run].block != block)
  @canceled.retain((run, _) => runs[run].block != block)
  @swaps.retain(it => runs[it.run].block != block)
}

// Returns each (run, call, bus) that the rider may have seen.
fn Model.explanations(self, report: Report) -> List<(Int, Int, Text)> {
  if report.final is some(final) { return final }
  var found = List<(Int, Int, Text)>()
  for (run, call) in @all_calls() {
    if runs[run].route != "7" or stop_of(run, call) != report.stop { continue }
    is_exempt = @canceled.get(run) is some(canceled) and report.seen - report.slack <= canceled
    var fits = false
    for minute in @arrives(run, call)..=@latest(run, call) {
      if (minute - report.seen).abs() <= report.slack
          and (is_exempt or not @is_dropped(run, call, minute)) {
        fits = true
      }
    }

    if not fits { continue }

    // A swap that's dated the very minute that the rider may have looked comes after that.
    for minute in report.seen - report.slack - 1..=report.posted {
      found.push((run, call, @bus(run, call, minute)))
      found.push((run, call, @bus(run, max(call - 1, 0), minute)))
    }
  }

  found
}

// Returns what a report's rider is told: its status, and each trip and bus that it may be about.
pub fn Model.verdict(self, report: Report) -> Text {
  found = @explanations(report)
  subjects = Set.of(found.map(it => if report.kind == "packed" { runs[it.0].id } else { it.2 }))
  status = ["unmatched", "identified", "uncertain"][min(subjects.size, 2)]
  "{status} {Set.of(found.map(it => "{runs[it.0].id}/{it.2}")).keys().sorted().join(" ")}"
}

fn Model.describe(self, kind: Str, run: Int, call: Int, bus: Str) -> Text {
  var shown = 0, sure = Set<Text>()
  for report in @reports.filter(it => it.kind == kind) {
    if @repairs.any(it => it.bus == bus and it.kind == kind and it.at >= report.seen) { continue }
    explanations = @explanations(report)
    fitting = explanations.count(((seen_run, seen_call, seen_bus)) => {
      if kind != "packed" { return seen_bus == bus }
      seen_run == run and seen_call < call and call <= seen_call + 5
    })

    if fitting > 0 { shown += 1 }
    if fitting > 0 and fitting == explanations.size { sure.add(report.rider) }
  }

  status = if sure.is_empty() { "uncertain" } else { "confirmed" }
  if shown == 0 { "" } else { " {kind}/{status}/{sure.size}/{shown}" }
}

// Returns a line for each bus that someone could board, sorted. No stop has enough of them to fill
// either list.
pub fn Model.board(self, stop: Char, now: Int) -> List<Text> {
  var lines = List<Text>()
  for (run, call) in @all_calls() {
    if stop_of(run, call) != stop or call == last_call(run) or @canceled.has(run) { continue }
    (time, latest) = (@expected(run, call), @latest(run, call))
    list = if time >= now { "buses" } else if latest >= now { "overdue" } else { continue }
    bus = @bus(run, call, now)
    conditions =
      ["packed", "ramp_broken", "announcements_broken"].map(kind => @describe(kind, run, call, bus))
    lines.push("{list} {time}-{latest} {runs[run].id} {bus}{conditions.join("")}")
  }

  lines.sorted()
}
