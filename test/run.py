#!/usr/bin/env python3
# Runs the built server over a real socket and a real disk, with the largest inputs that it allows.
# The program's path is in PROGRAM, and a free port in PORT.
import http.client
import json
import os
import subprocess
from datetime import datetime, timedelta, timezone

ADMIN = {"name": "admin", "password": "the admin's password"}
RIDERS = 5
NOW = datetime.now(timezone.utc)


def start():
    """Starts the server, and waits until it says that it's ready."""
    settings = {"ADMIN_NAME": ADMIN["name"], "ADMIN_PASSWORD": ADMIN["password"]}
    server = subprocess.Popen(
        [os.environ["PROGRAM"]], env={**os.environ, **settings}, stdout=subprocess.PIPE
    )
    assert server.stdout.readline(), "the server didn't start"
    return server


def send(method, path, body=None, token=None):
    """Sends a request, and returns the response's status and body."""
    headers = {"Content-Type": "application/json"}
    if token:
        headers["Authorization"] = f"Bearer {token}"
    connection = http.client.HTTPConnection("127.0.0.1", int(os.environ["PORT"]), timeout=60)
    connection.request(method, path, None if body is None else json.dumps(body), headers)
    response = connection.getresponse()
    text = response.read()
    connection.close()
    return response.status, text


def call(status, method, path, body=None, token=None):
    """Sends a request, checks the response's status, and returns its JSON."""
    got, text = send(method, path, body, token)
    assert got == status, (method, path, got, text[:500])
    return json.loads(text) if text else None


def at(minutes):
    return (NOW + timedelta(minutes=minutes)).isoformat(timespec="seconds")


def name(text):
    return text.ljust(64, "-")


def largest_block(block_id, bus):
    """100 trips of 200 calls, six seconds apart. The second trip starts about now."""
    trips = [
        {
            "id": name(f"{block_id}.{trip}"),
            "route": name("7"),
            "calls": [
                {"stop": name(f"s{stop}"), "at": at((trip - 1) * 20 + stop / 10)}
                for stop in range(200)
            ],
        }
        for trip in range(100)
    ]
    return {"id": name(block_id), "bus": bus, "trips": trips}


def post_a_days_reports(rider):
    """Posts as many reports as a rider may. Each fits the first trip of every block."""
    token = call(200, "POST", "/join", {"name": rider, "password": "a long password"})["token"]
    for stop in range(100):
        report = {
            "kind": "ramp_broken" if stop % 2 else "packed",
            "route": name("7"),
            "stop": name(f"s{stop}"),
            "seen_at": at(-20 + stop / 10),
            "note": "\N{BUS}" * 280,
        }
        assert call(201, "POST", "/reports", report, token)["status"] == "uncertain"
    call(429, "POST", "/reports", report, token)


def ramps():
    """Returns each bus that's due at the last stop but one, and its ramp's status."""
    buses = call(200, "GET", f"/stops/{name('s198')}/buses?limit=20")["buses"]
    assert len(buses) == 20
    return {
        bus["bus"]: [(each["status"], each["confirmed_by"]) for each in bus["conditions"]]
        for bus in buses
    }


def reports_on(block_id, admin):
    """Returns the reports on all the pages of a block's list."""
    reports, cursor = [], ""
    while cursor is not None:
        path = f"/blocks/{name(block_id)}/reports?limit=200&from={cursor}"
        page = call(200, "GET", path, token=admin)
        reports += page["reports"]
        cursor = page.get("next")
    return reports


def allow_for_lateness(admin):
    """Dates the longest allowance back over two blocks, cuts it for one, and takes it away."""
    allowance = f"/routes/{name('7')}/allowance"
    call(200, "PUT", allowance, {"minutes": 30, "at": at(-700)}, admin)
    board = f"/stops/{name('s1')}/buses"
    overdue = {bus["trip"] for bus in call(200, "GET", board)["overdue"]}
    assert name("b0.0") in overdue and name("b1.0") in overdue

    left = {"trip": name("b1.0"), "from_stop": name("s199"), "at": at(-700)}
    assert call(422, "POST", "/departures", left, admin)["error"] == "before_expected"
    for stop in (199, 150):
        left = {"trip": name("b1.0"), "from_stop": name(f"s{stop}"), "at": at(-20 + stop / 10)}
        calls = call(200, "POST", "/departures", left, admin)["trips"][0]["calls"]
        assert all(each["latest"] == calls[stop]["expected"] for each in calls[: stop + 1])
    overdue = {bus["trip"] for bus in call(200, "GET", board)["overdue"]}
    assert name("b0.0") in overdue and name("b1.0") not in overdue

    call(200, "PUT", allowance, {"minutes": 0, "at": at(-700)}, admin)
    assert call(200, "GET", board)["overdue"] == []


def cancel_a_blocks_trips(admin):
    """Cancels each trip of a block, and puts it back. The first has been run, and has reports."""
    paths = [f"/trips/{name(f'b1.{trip}')}/cancellation" for trip in range(100)]
    for path in paths:
        trips = call(200, "PUT", path, token=admin)["trips"]
    assert all(trip["canceled"] for trip in trips)
    assert ramps() == {"bus0": [("uncertain", 0)]}
    assert len(reports_on("b1", admin)) == RIDERS * 100

    for path in paths:
        trips = call(200, "DELETE", path, token=admin)["trips"]
    assert not any(trip["canceled"] for trip in trips)
    assert ramps() == {"bus0": [("uncertain", 0)], "bus1": [("uncertain", 0)]}


def waits(block):
    """Returns how many minutes the bus spends at each trip's first stop."""
    def seconds(text):
        return datetime.fromisoformat(text.replace("Z", "+00:00")).timestamp()

    starts = [trip["calls"][0] for trip in block["trips"]]
    return [(seconds(it["expected"]) - seconds(it["arrives"])) / 60 for it in starts]


def wait_between_trips(admin):
    """Publishes the largest block that waits before each later trip, and stretches one wait."""
    trips = [
        {
            "id": name(f"w.{trip}"),
            "route": name("loop"),
            "calls": [
                {"stop": name(f"w{stop % 199}"), "at": at((trip - 1) * 60 + 10 + stop / 10)}
                for stop in range(200)
            ],
        }
        for trip in range(100)
    ]

    block = {"id": name("w"), "bus": "waiter", "trips": trips}
    assert waits(call(201, "POST", "/blocks", block, admin)) == [0] + [30] * 99
    report = {"kind": "ramp_broken", "route": name("loop"), "stop": name("w0")}
    assert call(201, "POST", "/reports", report, admin)["status"] == "identified"

    late = {"trip": name("w.1"), "from_stop": name("w0"), "visit": 1, "minutes_late": 720}
    assert waits(call(200, "POST", "/delays", late, admin))[:3] == [0, 750, 0]
    call(200, "PUT", f"/trips/{name('w.1')}/cancellation", token=admin)
    assert call(200, "GET", "/buses/waiter", token=admin)["faults"][0]["status"] == "confirmed"


def flood_a_busy_route(admin):
    """Posts from one address until it's refused, and then checks that the route still works."""
    for bus in range(60):
        calls = [{"stop": f"f{stop}", "at": at(2 * bus - 90 + stop / 2)} for stop in range(200)]
        trip = {"id": f"f{bus}", "route": "busy", "calls": calls}
        call(201, "POST", "/blocks", {"id": f"f{bus}", "bus": f"f{bus}", "trips": [trip]}, admin)

    # Each of these fits 30 buses. An address can sign up 600 riders at once.
    report = {"kind": "ramp_broken", "route": "busy", "stop": "f0", "seen_at": at(-30)}
    report["give_or_take_minutes"] = 30
    for index in range(500 * 100):
        if index % 100 == 0:
            login = {"name": f"flooder{index}", "password": "a long password"}
            token = call(200, "POST", "/join", login)["token"]
        status, _ = send("POST", "/reports", report, token)
        if status != 201:
            assert status == 429 and index >= 500, (status, index)
            break

    call(200, "POST", "/delays", {"trip": "f30", "from_stop": "f0", "minutes_late": 45}, admin)
    call(200, "PUT", "/routes/busy/allowance", {"minutes": 30, "at": at(-700)}, admin)
    call(200, "PUT", "/trips/f31/cancellation", token=admin)
    call(200, "DELETE", "/trips/f31/cancellation", token=admin)
    buses = call(200, "GET", "/stops/f100/buses?limit=20")["buses"]
    assert buses[0]["conditions"][0]["kind"] == "ramp_broken"


server = start()
try:
    admin = call(200, "POST", "/login", ADMIN)["token"]
    for index in range(2):
        call(201, "POST", "/blocks", largest_block(f"b{index}", f"bus{index}"), admin)
    for index in range(RIDERS):
        post_a_days_reports(f"rider{index}")
    assert ramps() == {"bus0": [("uncertain", 0)], "bus1": [("uncertain", 0)]}
    allow_for_lateness(admin)
    cancel_a_blocks_trips(admin)

    # The longest hold moves all 20,000 calls, and leaves the bus only the reports from its stop.
    held = {"trip": name("b1.0"), "from_stop": name("s0"), "minutes_late": 720, "held": True}
    assert len(reports_on("b1", admin)) == RIDERS * 100
    call(200, "POST", "/delays", held, admin)
    assert len(reports_on("b1", admin)) == RIDERS

    # This moves all 20,000 calls of a block, and leaves one bus for every report.
    call(200, "POST", "/delays", {**held, "minutes_late": 30, "held": False}, admin)
    assert ramps() == {"bus0": [("confirmed", RIDERS)], "bus1": []}

    moves = [
        {"trip": name(f"b{index}.0"), "from_stop": name(f"s{stop}"), "bus": bus}
        for index, stop, bus in [(0, 1, "bus1"), (1, 1, "bus0"), (0, 0, "spare0"), (1, 0, "spare1")]
    ]
    call(200, "POST", "/swaps", {"moves": moves}, admin)

    server.kill()
    server.wait()
    server = start()
    assert ramps() == {"bus0": [("confirmed", RIDERS)], "bus1": []}
    assert call(200, "POST", "/buses/bus0/repairs", {"kind": "ramp_broken"}, admin)["faults"] == []
    call(409, "DELETE", f"/blocks/{name('b0')}", token=admin)
    call(204, "DELETE", f"/blocks/{name('b1')}", token=admin)
    wait_between_trips(admin)
    flood_a_busy_route(admin)

    server.terminate()
    assert server.wait(30) == 0, "the server didn't stop cleanly"
finally:
    server.kill()
