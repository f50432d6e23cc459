import ./report { Kind }
import ./samples { candidate, seen }

fn about(kind: Kind, take candidates: List<Candidate>) -> Report {
  Report { ..seen(kind, "A", 0), candidates }
}

test "crowding on a loop is only confirmed where it holds for either pass" {
  report = about(:packed, [candidate("t", 1, "101"), candidate("t", 4, "101")])
  standings = List
    .filled_by(11, call => call)
    .map(call => match standing(report, Boarding { trip: "t", call, bus: "101" }, none) {
      none => "-"
      some(:uncertain) => "?"
      some(:confirmed) => "!"
    })

  expect standings.join("") == "--???!!???-"
}

test "a report that fits no bus is shown nowhere" (kind: Kind, boarding: Boarding) {
  expect standing(about(kind, []), boarding, none) is none
}
