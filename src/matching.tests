import ./samples { candidate, seen, trip }
import ./swaps

// Returns the candidates on a route that has no allowance.
fn on_time(report: Report, trips: [Trip]) -> List<Candidate> {
  candidates(report, trips, Allowance {})
}

fn matched(take report: Report, trips: [Trip]) -> Report {
  report.candidates = on_time(report, trips)
  report
}

test "a bus fits up to the edges of the rider's window, and no farther" {
  trips = [trip("t", "101", "ABC", 10)]
  expect on_time(seen(:packed, "B", each(7, 12, 17)), trips) == [candidate("t", 1, "101")]
  expect matched(seen(:packed, "B", each(6, 18)), trips).match_status() == :unmatched
  expect matched(seen(:packed, "B", 12, slack: 0), trips).match_status() == :identified
}

test "a bus on another route, or at another stop, doesn't fit" {
  trips = [Trip { ..trip("t", "101", "ABC", 10), route: "9" }, trip("u", "102", "ADC", 10)]
  expect on_time(seen(:packed, "B", 12), trips) == []
}

test "both of two buses are kept, even if one is much nearer in time" {
  trips = [trip("t", "101", "ABC", 10), trip("u", "102", "ABC", 15)]
  report = matched(seen(each(:packed, :ramp_broken), "B", 12), trips)
  expect report.candidates == [candidate("t", 1, "101"), candidate("u", 1, "102")]
  expect report.match_status() == :uncertain
}

test "where a bus turns around, its fault is identified but its crowding isn't" {
  trips = [trip("out", "101", "ABC", 10), trip("back", "101", "CBA", 16)]
  expect matched(seen(:ramp_broken, "C", 15), trips).match_status() == :identified
  expect matched(seen(:packed, "C", 15), trips).match_status() == :uncertain
}

test "a window that begins at a cancellation fits a call still to come, and a later one doesn't" {
  trips = [Trip { ..trip("t", "101", "ABC", 10), canceled_at: samples.minute(8) }]
  expect on_time(seen(:ramp_broken, "B", each(7, 13)), trips) == [candidate("t", 1, "101")]
  expect on_time(seen(:ramp_broken, "B", each(6, 14)), trips) == []
}

test "a canceled trip had reached a call if it had left there, or a stop farther along" {
  (call, by, buses) = each((0, 7, 0), (1, 8, 0), (1, 7, 1), (2, 7, 1))
  departed = timetable.Departed { call, by: samples.minute(by) }
  left = Trip {
    ..trip("t", "101", "ABC", 10),
    canceled_at: samples.minute(8),
    departed: [departed],
  }

  expect on_time(seen(:ramp_broken, "B", 14), [left]).size == buses
}

test "a swap between a sighting and its report leaves both buses possible" {
  var block: List<Trip> = [trip("t", "101", "ABC", 10)]
  swaps.swap_bus(edit block, timetable.Place { trip: 0, call: 0 }, "102", samples.minute(9))
  expect on_time(seen(:ramp_broken, "A", 9), block) == [candidate("t", 0, "101")]
  expect on_time(seen(:ramp_broken, "A", 10, slack: 0), block) == [candidate("t", 0, "102")]

  late = Report { ..seen(:ramp_broken, "A", 8), posted_at: samples.minute(11) }
  expect matched(late, block).match_status() == :uncertain
}

test "the old bus is possible until a rider's whole window is after the swap" {
  var block: List<Trip> = [trip("t", "101", "ABC", 10)]
  swaps.swap_bus(edit block, timetable.Place { trip: 0, call: 0 }, "102", samples.minute(9))
  buses = [13, 14, 15].map(at => on_time(seen(:ramp_broken, "B", at), block).map(it => it.bus))
  expect buses.map(found => found.join(" ")) == ["101 102", "101 102", "102"]
}

// Returns the buses of a report that's seen at B at exactly minute 12 and posted at minute 16,
// after each of these swaps, which are (from call, bus, minute).
fn buses_after(moves: [(Size, Str, Int)]) -> Text {
  var block: List<Trip> = [trip("t", "101", "ABC", 10)]
  for (call, bus, at) in moves {
    swaps.swap_bus(edit block, timetable.Place { trip: 0, call }, bus, samples.minute(at))
  }

  report = Report { ..seen(:ramp_broken, "B", 12, slack: 0), posted_at: samples.minute(16) }
  on_time(report, block).map(each => each.bus).sorted().join(" ")
}

test "a second swap before the report doesn't hide a bus that the rider may have seen" {
  // 101 was handing over to 102 when the rider looked.
  expect buses_after([(1, "102", 11), (0, "103", 14)]) == "101 102 103"
  expect buses_after([(1, "102", 11), (0, "102", 14)]) == "101 102"

  // 102 had the stop for a while, or brought the passengers to it.
  expect buses_after([(0, "102", 13), (0, "103", 14)]) == "101 102 103"
  expect buses_after([(0, "102", 13), (1, "103", 13)]) == "101 102 103"
}

test "a swap that was overridden before it took effect puts no bus at the stop" {
  expect buses_after([(0, "102", 14), (0, "103", each(13, 14))]) == "101 103"
  expect buses_after([(0, "102", 10), (0, "103", 11)]) == "103"
  expect buses_after([(2, "102", 13), (0, "103", 16)]) == "101"
}
