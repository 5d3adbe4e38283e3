#!/usr/bin/env python3
"""Gives the built server 300 stations with two years of readings each, and checks the job list.

Then one person claims one station 1,000 times, and corrects one measurement 1,000 times. Next,
each station gets a rating of 100 points and 10 measurements, of which 9 have to be checked. That
person then saves and measures again 1,000 times in a row. Lastly they send 1,000 invitations, and
another hydrologist disables them.
"""
import contextlib
import datetime
import http.cookiejar
import json
import os
import random
import subprocess
import time
import urllib.request
import uuid

STATIONS, DAYS, REPEATS = 300, 730, 1_000
URL = os.environ["URL"]
BANDS = [
    {"id": 1, "name": "Low", "below": 1, "needed": 3},
    {"id": 2, "name": "High", "from": 1, "needed": 3},
]
opener = urllib.request.build_opener(
    urllib.request.ProxyHandler({}), urllib.request.HTTPCookieProcessor(http.cookiejar.CookieJar())
)


def call(path, **arguments):
    headers = {"content-type": "application/json", "origin": URL, "idempotency-key": str(uuid.uuid4())}
    request = urllib.request.Request(f"{URL}/_calls/{path}", json.dumps(arguments).encode(), headers)
    with opener.open(request, timeout=60) as reply:
        return json.loads(reply.read() or "null")


def timed(path, **arguments):
    started = time.monotonic()
    result = call(path, **arguments)
    print(f"{path} took {time.monotonic() - started:.3f} s.")
    return result


def wait_until_serving():
    for _ in range(300):
        try:
            return opener.open(f"{URL}/healthz", timeout=5).close()
        except OSError:
            time.sleep(0.1)
    raise SystemExit("The server didn't start.")


def add_station(name, today, flood_days):
    """The river has been high for the last `flood_days` days, and was low before that."""
    station_id = call("stations/add", setup={"name": name, "river": "Ash", "bands": BANDS})
    lines = (
        f"{today - datetime.timedelta(days=age)}, {2 if age < flood_days else 0.5}"
        for age in range(DAYS)
    )
    call("history/add", station_id=station_id, lines="\n".join(lines))


def check_the_list():
    today = datetime.date.fromisoformat(call("jobs/board")["today"])
    flood_days = list(range(1, STATIONS + 1))
    random.Random(1).shuffle(flood_days)
    for number, count in enumerate(flood_days):
        add_station(f"Station {number}", today, count)

    jobs = timed("jobs/board")["jobs"]
    assert [job["gap"]["days_seen"] for job in jobs] == sorted(flood_days)
    return jobs[0]["survey"]["id"], today


def check_many_visits(station_id):
    """Returns the last visit's id."""
    for _ in range(REPEATS):
        visit_id = call("visits/claim_job", seen={"station_id": station_id, "band_name": "High"})
        call("visits/release", id=visit_id)
    assert [visit["id"] for visit in timed("visit_log/latest") if visit["may_record"]] == [visit_id]
    return visit_id


def check_many_corrections(station_id, visit_id, today):
    """Each correction replaces a note of the greatest length."""
    findings = [
        {"taken_on": str(today), "level": 2, "note": str(number).ljust(1_000, "é")}
        for number in range(REPEATS + 1)
    ]
    call("visits/record", id=visit_id, finding=findings[0])
    for was, now in zip(findings, findings[1:]):
        call("measurements/correct", station_id=station_id, id=visit_id, change={"was": was, "now": now})
    kept = timed("measurements/history", station_id=station_id, id=visit_id)["corrections"]
    assert [it["before"]["note"] for it in reversed(kept)] == [it["note"] for it in findings[:-1]]
    assert timed("visits/trip", id=visit_id)["entered"]["note"] == findings[0]["note"]
    timed("measurements/at_station", station_id=station_id)
    timed("jobs/board")


def check_many_queries(today):
    """At 2 m, 20 m³/s is expected. The first measurement at each station is the only good one."""
    checks = {
        "rating_lines": "\n".join(f"{point / 49.5:.3f}, {point / 4.95:.3f}" for point in range(100)),
        "days_for_flow": 1,
        "channel_changed_on": str(today - datetime.timedelta(days=DAYS)),
    }
    flows = [20, 200, 2, 22.001, 17.999, 0, None, None, None, None]
    already_listed = call("to_check/count")
    for survey in call("surveys/all"):
        was = call("stations/setup", id=survey["id"])
        call("stations/update", id=survey["id"], change={"was": was, "now": was | checks})
        for age, flow in enumerate(flows):
            finding = {"taken_on": str(today - datetime.timedelta(days=age)), "level": 2, "flow": flow}
            call("measurements/add", station_id=survey["id"], finding=finding)

    assert [job["gap"]["queried"] for job in timed("jobs/board")["jobs"]] == [5] * STATIONS
    waiting = [it["listed"] for it in timed("to_check/list")]
    assert len(waiting) == timed("to_check/count") == already_listed + 9 * STATIONS
    seen = next(it["gauging"] for it in waiting if it["verdict"] == "queried")
    timed("measurements/accept", seen=seen)
    assert call("to_check/count") == len(waiting) - 1
    timed("measurements/withdraw_acceptance", seen=seen)
    timed("readings/set_time_zone", name="Pacific/Auckland")


def check_a_long_outing(station_id):
    """High needs two more. Only the last two flows aren't queried, so the very last finishes it."""
    today = call("jobs/board")["today"]
    finding = {"taken_on": today, "level": 2, "flow": 200, "note": "é" * 1_000}
    visit_id = call("visits/claim_job", seen={"station_id": station_id, "band_name": "High"})
    for _ in range(REPEATS - 2):
        visit_id = call("visits/record_and_claim", id=visit_id, finding=finding)["claimed"]
    good = finding | {"flow": 20}
    visit_id = timed("visits/record_and_claim", id=visit_id, finding=good)["claimed"]
    assert "finished" in timed("visits/record_and_claim", id=visit_id, finding=good)["no_job"]
    assert len(timed("measurements/at_station", station_id=station_id)) == 10 + REPEATS
    assert timed("jobs/board")["claimed"] == []


def send_many_invitations():
    addresses = [f"person-{number}@example.com" for number in range(REPEATS)]
    for address in addresses[:-1]:
        call("people/invite", name="Someone", email=address, role="technician")
    timed("people/invite", name="Someone", email=addresses[-1], role="technician")


def check_disabling_their_sender():
    everyone = call("people/list")
    sender = next(it for it in everyone if it["email"] == "hana@example.com")
    addresses = [it["email"] for it in everyone if it["is_invited"]]
    assert len(addresses) == REPEATS
    assert timed("people/set_disabled", id=sender["id"], is_disabled=True) == addresses
    assert len(call("people/list")) == 2


@contextlib.contextmanager
def serving(email):
    """Starts the server with this hydrologist, who is signed in. Nothing listens for its mail."""
    settings = {
        "ADMIN_EMAIL": email,
        "ADMIN_PASSWORD": "a-long-password",
        "SMTP": "127.0.0.1:1",
        "MAIL_FROM": "app@example.com",
        "SITE_URL": URL,
    }
    with open("server.log", "a") as log:
        server = subprocess.Popen([os.environ["PROGRAM"]], env=os.environ | settings, stderr=log)
        try:
            wait_until_serving()
            call("account/sign_in", email=email, password="a-long-password")
            yield
        finally:
            server.terminate()
            server.wait()


with serving("hana@example.com"):
    station_id, today = check_the_list()
    check_many_corrections(station_id, check_many_visits(station_id), today)
    check_many_queries(today)
    check_a_long_outing(call("jobs/board")["jobs"][-1]["survey"]["id"])
    send_many_invitations()
with serving("ida@example.com"):
    check_disabling_their_sender()
