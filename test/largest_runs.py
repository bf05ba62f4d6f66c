#!/usr/bin/env python3
"""Has the built server plan the largest routes, with nights and with must stops, search them for scores, and refuse a larger one."""
import http.cookiejar
import json
import os
import pathlib
import re
import subprocess
import time
import urllib.error
import urllib.request
import uuid

URL = os.environ["URL"].rstrip("/")
ADMIN = {"email": "admin@example.com", "password": "a-password"}
DRIVER = {"email": "ann@example.com", "password": "another-password"}
LOG = pathlib.Path("server.log")
browser = urllib.request.build_opener(
    urllib.request.ProxyHandler({}),
    urllib.request.HTTPCookieProcessor(http.cookiejar.CookieJar()),
)


def call(export, **arguments):
    headers = {
        "content-type": "application/json",
        "origin": URL,
        "idempotency-key": str(uuid.uuid4()),
    }
    request = urllib.request.Request(f"{URL}/_calls/{export}", json.dumps(arguments).encode(), headers)
    return json.loads(browser.open(request, timeout=30).read() or "null")


def wait_for_server():
    for _ in range(300):
        try:
            return browser.open(f"{URL}/healthz", timeout=5)
        except OSError:
            time.sleep(0.1)
    raise SystemExit("the server didn't start")


# Nearly every stop is in reach of every other, which gives the planner the most to try.
def details(stop_count):
    route = {
        "origin": "Start",
        "stops": [{"id": n, "name": f"Stop {n}", "minutes": 24} for n in range(stop_count)],
        "destination": "Finish",
        "final_minutes": 1,
        "longest_leg": 1440,
        "most_stops": 60,
    }
    return {"title": "Long run", "date": "9999-12-31", "leaves_at": "05:30", "route": route}


# Returns the driver's id, and leaves the admin signed in.
def add_driver():
    call("account/join", name="Ann", code=None, **DRIVER)
    for _ in range(300):
        if code := re.search(r"mail: +(\w{4}-\w{4}-\w{4})", LOG.read_text()):
            call("account/join", name="Ann", code=code[1], **DRIVER)
            call("account/sign_in", **ADMIN)
            return call("crew/drivers")[0]["id"]
        time.sleep(0.1)
    raise SystemExit("no code was mailed")


# Every stop has a bed and is liked, and later ones more, so the planner keeps finding better ways.
def check_nights():
    timed = details(60)
    timed["route"]["timetable"] = {"break_minutes": 30, "longest_day": 1440, "shortest_rest": 420, "most_nights": 6}
    for stop in timed["route"]["stops"]:
        stop["can_sleep"] = True

    run_id = call("runs/create", details=timed)
    call("crew/assign", id=run_id, driver_id=add_driver())
    call("account/sign_in", **DRIVER)
    for n in range(60):
        for aspect, first_stop in [("food", 0), ("showers", 20), ("shade", 40)]:
            if n >= first_stop:
                question = {"run_id": run_id, "stop_id": n, "aspect": aspect}
                call("scores/give", question=question, stars=4 if n < first_stop + 10 else 5)

    call("account/sign_in", **ADMIN)
    began = time.monotonic()
    run = call("overviews/one", id=run_id)
    seconds = time.monotonic() - began
    print(f"planned a run with 60 beds in {seconds:.2f} s")
    assert run["plan"] == list(range(1, 61)) and seconds < 1


def check_must_stops():
    for places in [[1, 60], list(range(1, 61))]:
        marked = details(60)
        for place in places:
            marked["route"]["stops"][place - 1]["must_stop"] = True

        run_id = call("runs/create", details=marked)
        began = time.monotonic()
        run = call("overviews/one", id=run_id)
        seconds = time.monotonic() - began
        print(f"planned a run with {len(places)} must stops in {seconds:.2f} s")
        assert run["plan"] == places and seconds < 1


# A run's page waits for this, which matches its 60 names against each of the 50 remembered runs.
def check_earlier_scores():
    driver_id = call("crew/drivers")[0]["id"]
    run_ids = [call("runs/create", details=details(60)) for _ in range(51)]
    for run_id in run_ids:
        call("crew/assign", id=run_id, driver_id=driver_id)

    call("account/sign_in", **DRIVER)
    for n, run_id in enumerate(run_ids[:50]):
        call("scores/give", question={"run_id": run_id, "stop_id": n, "aspect": "food"}, stars=5)

    began = time.monotonic()
    has_scores = call("scores/has_earlier_scores", id=run_ids[50])
    seconds = time.monotonic() - began
    print(f"searched 50 runs for earlier scores in {seconds:.3f} s")
    assert has_scores and seconds < 1
    call("account/sign_in", **ADMIN)


def check():
    call("account/sign_in", **ADMIN)
    for _ in range(20):
        call("runs/create", details=details(60))

    began = time.monotonic()
    runs = call("overviews/current")
    print(f"planned {len(runs)} runs in {time.monotonic() - began:.2f} s")
    assert [run["plan"] for run in runs] == [[30]] * 20
    check_nights()
    check_must_stops()
    check_earlier_scores()

    try:
        call("runs/create", details=details(61))
    except urllib.error.HTTPError as refusal:
        assert b"A route can have up to 60 stops." in refusal.read()
    else:
        raise SystemExit("a route with 61 stops was accepted")


settings = {"ADMIN_EMAIL": ADMIN["email"], "ADMIN_PASSWORD": ADMIN["password"], "SMTP": "log"}
with subprocess.Popen([os.environ["PROGRAM"]], env=os.environ | settings, stderr=LOG.open("w")) as server:
    try:
        wait_for_server()
        check()
    except BaseException:
        print(LOG.read_text())
        raise
    finally:
        server.terminate()
