#!/usr/bin/env python3
# Runs the built server over a real socket and a real disk. The program's path is in PROGRAM, and a
# free port in PORT.
import http.client
import json
import os
import subprocess
from datetime import datetime, timedelta, timezone

ADMIN = {"name": "admin", "password": "the admin's password"}
NOW = datetime.now(timezone.utc)


def start():
    """Starts the server, and waits until it says that it's ready."""
    settings = {"ADMIN_NAME": ADMIN["name"], "ADMIN_PASSWORD": ADMIN["password"]}
    server = subprocess.Popen(
        [os.environ["PROGRAM"]], env={**os.environ, **settings}, stdout=subprocess.PIPE
    )
    assert server.stdout.readline(), "the server didn't start"
    return server


def call(status, method, path, body=None, token=None):
    """Sends a request, checks the response's status, and returns its JSON."""
    headers = {"Content-Type": "application/json"}
    if token:
        headers["Authorization"] = f"Bearer {token}"
    connection = http.client.HTTPConnection("127.0.0.1", int(os.environ["PORT"]), timeout=60)
    connection.request(method, path, None if body is None else json.dumps(body), headers)
    response = connection.getresponse()
    text = response.read()
    connection.close()
    assert response.status == status, (method, path, response.status, text[:500])
    return json.loads(text) if text else None


def at(minutes):
    return (NOW + timedelta(minutes=minutes)).isoformat(timespec="seconds")


server = start()
try:
    admin = call(200, "POST", "/login", ADMIN)["token"]
    calls = [{"stop": stop, "at": at(10 * index)} for index, stop in enumerate("ABC")]
    block = {"id": "early", "bus": "101", "trips": [{"id": "out", "route": "7", "calls": calls}]}
    call(201, "POST", "/blocks", block, admin)

    server.kill()
    server.wait()
    server = start()
    call(409, "POST", "/blocks", block, admin)

    server.terminate()
    assert server.wait(30) == 0, "the server didn't stop cleanly"
finally:
    server.kill()
