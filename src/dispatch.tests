import server/scenarios
import ./scenes { board, delay, is_refused, sign_up, tell, wait_until, with_two_buses }

test "a delay reorders the boards, and decides which bus a rider saw" with scenarios {
  with_two_buses(admin => {
    expect delay(admin, "first", "B", 25).status() == 200
    expect board("B") == "102, 101"
    expect admin.get("/blocks/a").text_at("trips.1.calls.0.expected") == "2027-03-01T09:41:00.000Z"

    wait_until(29)
    expect tell(sign_up("ann"), "packed", "B", 29).text_at("status") == "identified"
    expect board("G") == "101 packed"
  })
}

test "a delay has to name one call of a known trip" with scenarios {
  with_two_buses(admin => {
    expect is_refused(delay(admin, "ghost", "B", 5), 422, "unknown_trip")
    expect is_refused(delay(admin, "first", "Z", 5), 422, "not_on_trip")
    expect is_refused(delay(admin, "next", "H", 5), 422, "which_visit")
    expect delay(admin, "first", "B", 721).status() == 400

    body = `{"trip":"next","from_stop":"H","visit":2,"minutes_late":5}`
    reply = admin.post("/delays", body)
    expect reply.text_at("trips.1.calls.1.expected") == "2027-03-01T09:22:00.000Z"
    expect reply.text_at("trips.1.calls.2.expected") == "2027-03-01T09:29:00.000Z"
    expect is_refused(admin.post("/delays", body.replace("2", "3")), 422, "not_on_trip")
  })
}
