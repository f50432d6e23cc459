import ./samples { minute }

test "a call that an older release saved keeps its times, its delay and its hold" {
  (reported, held_from, delay, arrives) = each<(MinutesLate?, Moment?, Delay?, Int)>(
    (none, none, none, 20),
    (some(10), none, some(Delay { minutes: 10, is_held: false }), 20),
    (some(10), some(minute(12)), some(Delay { minutes: 10, is_held: true }), 12),
    (none, some(minute(5)), none, 5),  // a wait
  )

  saved = CallV1 { stop: "A", scheduled: minute(10), expected: minute(20), reported, held_from }
  call = Call.upgrade(saved)
  expect (call.stop, call.scheduled, call.expected) == ("A", minute(10), minute(20))
  expect call.delay == delay and call.arrives() == minute(arrives)
}
