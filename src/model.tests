// A slow, plain version of the service, written from SPEC.md and NOTES.md. It keeps only what it
// was told, and works each board out from scratch. Times are in minutes after 09:00.

pub data Run { id: Text, block: Text, bus: Text, route: Text, stops: Text, leaves: Int }

// Three buses run close together. One turns around, one loops, and one changes its route.
pub const runs: List<Run> = [
  Run { id: "a1", block: "a", bus: "101", route: "7", stops: "ABCDEFGH", leaves: 1 },
  Run { id: "a2", block: "a", bus: "101", route: "7", stops: "HGFE", leaves: 17 },
  Run { id: "b1", block: "b", bus: "102", route: "7", stops: "ABCDEFGH", leaves: 5 },
  Run { id: "b2", block: "b", bus: "102", route: "9", stops: "HAB", leaves: 21 },
  Run { id: "c1", block: "c", bus: "103", route: "7", stops: "CDECFG", leaves: 8 },
]

pub data Post { rider: Text, kind: Text, stop: Char, seen: Int, slack: Int, posted: Int }
pub data Delay { run: Int, call: Int, minutes: Int }
pub data Swap { run: Int, call: Int, bus: Text, at: Int }
pub data Repair { bus: Text, kind: Text, at: Int }

pub data Model {
  posts: List<Post> = [],
  delays: List<Delay> = [],
  swaps: List<Swap> = [],
  repairs: List<Repair> = [],
}

// Returns every (run, call).
fn all_calls() -> List<(Int, Int)> {
  var calls = List<(Int, Int)>()
  for index, run in runs {
    for call in 0..run.stops.size { calls.push((index, call)) }
  }

  calls
}

fn stop_of(run: Int, call: Int) -> Char { Char(runs[run].stops[call]) }
fn last_call(run: Int) -> Int { runs[run].stops.size - 1 }

fn Model.lateness(self, run: Int, call: Int) -> Int {
  if @delays.last_where(it => it.run == run and it.call <= call) is some(it) { return it.minutes }
  if run == 0 or runs[run - 1].block != runs[run].block { return 0 }
  max(@expected(run - 1, last_call(run - 1)) - runs[run].leaves, 0)
}

fn Model.expected(self, run: Int, call: Int) -> Int {
  own = runs[run].leaves + 2 * call + @lateness(run, call)
  if call == last_call(run) { own } else { min(own, @expected(run, call + 1)) }
}

// Goes by the swaps that were made up to and including a minute.
fn Model.bus(self, run: Int, call: Int, minute: Int) -> Text {
  var bus = runs[run].bus
  for it in @swaps {
    is_ahead = runs[it.run].block == runs[run].block and (it.run, it.call) <= (run, call)
    if is_ahead and it.at <= minute { bus = it.bus }
  }

  bus
}

pub fn Model.is_double_booked(self, bus: Str, block: Str, now: Int) -> Bool {
  hops = all_calls().filter(((run, call)) => call < last_call(run) and @bus(run, call, now) == bus)
  for minute in now..60 {
    var blocks = Set<Text>()
    for (run, call) in hops {
      if @expected(run, call) <= minute < @expected(run, call + 1) { blocks.add(runs[run].block) }
    }

    if blocks.size > 1 and blocks.has(block) { return true }
  }

  false
}

// Returns each (run, call, bus) that the rider may have seen.
fn Model.explanations(self, post: Post) -> List<(Int, Int, Text)> {
  var found = List<(Int, Int, Text)>()
  for (run, call) in all_calls() {
    if runs[run].route != "7" or stop_of(run, call) != post.stop { continue }
    if (@expected(run, call) - post.seen).abs() > post.slack { continue }

    // A swap that's dated the very minute of the sighting comes after it.
    for minute in post.seen - 1..=post.posted {
      found.push((run, call, @bus(run, call, minute)))
      found.push((run, call, @bus(run, max(call - 1, 0), minute)))
    }
  }

  found
}

fn Model.describe(self, kind: Str, run: Int, call: Int, bus: Str) -> Text {
  var shown = 0, sure = Set<Text>()
  for post in @posts.filter(it => it.kind == kind) {
    if @repairs.any(it => it.bus == bus and it.kind == kind and it.at >= post.seen) { continue }
    explanations = @explanations(post)
    fitting = explanations.count(((seen_run, seen_call, seen_bus)) => {
      if kind != "packed" { return seen_bus == bus }
      seen_run == run and seen_call < call and call <= seen_call + 5
    })

    if fitting > 0 { shown += 1 }
    if fitting > 0 and fitting == explanations.size { sure.add(post.rider) }
  }

  status = if sure.is_empty() { "uncertain" } else { "confirmed" }
  if shown == 0 { "" } else { " {kind}/{status}/{sure.size}/{shown}" }
}

// Returns a line for each departure, sorted.
pub fn Model.board(self, stop: Char, now: Int) -> List<Text> {
  var lines = List<Text>()
  for (run, call) in all_calls() {
    time = @expected(run, call)
    if stop_of(run, call) != stop or call == last_call(run) or time < now { continue }
    bus = @bus(run, call, now)
    conditions = ["packed", "ramp_broken"].map(kind => @describe(kind, run, call, bus))
    lines.push("{time} {runs[run].id} {bus}{conditions.join("")}")
  }

  lines.sorted()
}
