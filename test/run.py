#!/usr/bin/env python3
"""Runs the built server on real sockets and files, at the largest sizes that it allows.

It starts in an empty folder, with the program's path in PROGRAM, a free port in PORT, and that
port's address in URL.
"""
import contextlib
import datetime
import json
import os
import subprocess
import time
import urllib.error
import urllib.request

TOWER = {"name": "tower", "password": "a long password"}
EQUIPMENT = [f"{i:064}" for i in range(20)]
CREWS = [{"name": f"{i:064}", "kg_per_hour": 12, "equipment": EQUIPMENT} for i in range(10)]
FIRST_DAY = datetime.date.today() + datetime.timedelta(3)


@contextlib.contextmanager
def server():
    """Serves until the block ends, and is then killed with no chance to tidy up."""
    settings = {"COORDINATOR_NAME": TOWER["name"], "COORDINATOR_PASSWORD": TOWER["password"]}
    child = subprocess.Popen(
        [os.environ["PROGRAM"]], env=os.environ | settings, stdout=subprocess.PIPE
    )
    try:
        assert child.stdout.readline(), "the server didn't start"
        yield child
    finally:
        child.kill()
        child.wait()


def call(token, method, path, body=None, expect=(200, 201)):
    headers = {"content-type": "application/json"}
    if token:
        headers["authorization"] = f"Bearer {token}"
    data = None if body is None else json.dumps(body).encode()
    request = urllib.request.Request(os.environ["URL"] + path, data, headers, method=method)
    try:
        reply = urllib.request.urlopen(request, timeout=30)
    except urllib.error.HTTPError as refusal:
        reply = refusal
    text = reply.read()
    assert reply.status in expect, (method, path, reply.status, text)
    return json.loads(text)


def read_pages(token, path):
    items, cursor = [], ""
    while cursor is not None:
        page = call(token, "GET", f"{path}&from={cursor}")
        items, cursor = items + page["items"], page["next"]
    return items


def date(day):
    return str(FIRST_DAY + datetime.timedelta(day))


def arrival(day, cargo, kg):
    """Each kilogram takes these crews five minutes."""
    plane = {"callsign": "x" * 64, "aircraft": "small", "flight_minutes": 1440}
    return plane | {"date": date(day), "cargo": cargo, "kg": kg, "equipment": EQUIPMENT}


def fill_day(tower, day, stands, kg):
    """Opens a day for 24 hours, and returns how many flights it had room for."""
    hours = {"opens": f"{date(day)}T00:00:00Z", "closes": f"{date(day + 1)}T00:00:00Z"}
    apron = [{"number": i + 1, "largest": "large"} for i in range(stands)]
    call(tower, "PUT", f"/days/{date(day)}", hours | {"stands": apron, "crews": CREWS})
    for count in range(145):
        reply = call(tower, "POST", "/flights", arrival(day, "tents", kg), expect=(201, 409))
        if "error" in reply:
            assert reply["error"] == "no_room", reply
            return count
    raise AssertionError("the runway has time for only 144 visits")


def displace_a_day(tower, day, later_kg):
    """One flight displaces a whole day's, and each of those searches a busy week for an offer."""
    assert fill_day(tower, day, stands=1, kg=1) == 96
    counts = [fill_day(tower, day + later, stands=3, kg=later_kg) for later in range(1, 7)]
    started = time.monotonic()
    displaced = call(tower, "POST", "/flights", arrival(day, "blood", 286))["displaced"]
    print(f"displacing a day, before days of {counts}, took {time.monotonic() - started:.3f} s")
    assert len(displaced) == 96
    return displaced


def close_runway(tower, day):
    """A week's flights all lose their slots, and each searches a full week for an offer, twice."""
    for later in range(14):
        assert fill_day(tower, day + later, stands=3, kg=1) == 144
    call(tower, "PUT", "/cargo/tents", {"priority": "critical"})  # It then searches once per rank.
    hours = {"from": f"{date(day)}T00:00:00Z", "until": f"{date(day + 7)}T00:00:00Z"}
    started = time.monotonic()
    outage = call(tower, "POST", "/outages", hours | {"what": "runway", "reason": "x" * 200})
    print(f"replanning a week took {time.monotonic() - started:.3f} s")
    assert len(outage["displaced"]) == 7 * 144
    return outage


def main():
    with server():
        tower = call(None, "POST", "/login", TOWER)["token"]
        call(tower, "PUT", "/cargo/tents", {"priority": "routine"})
        call(tower, "PUT", "/cargo/blood", {"priority": "critical"})

        displaced = displace_a_day(tower, 0, later_kg=1)  # The later days have no runway time,
        displace_a_day(tower, 10, later_kg=6)  # or no stand,
        displace_a_day(tower, 20, later_kg=150)  # or room for the offers.
        outage = close_runway(tower, 30)

    with server() as child:
        waiting = read_pages(tower, "/flights?status=displaced&limit=200")
        assert {flight["id"] for flight in waiting} >= set(outage["displaced"])
        assert [it["id"] for it in call(tower, "GET", "/outages")["items"]] == [outage["id"]]
        assert {flight["id"] for flight in waiting if flight["date"] == date(0)} == set(displaced)
        assert len(call(tower, "GET", f"/days/{date(1)}/schedule")["flights"]) == 144
        child.terminate()
        assert child.wait(10) == 0, "the server didn't stop cleanly"


main()
