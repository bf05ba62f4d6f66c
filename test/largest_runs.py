#!/usr/bin/env python3
"""Has the built server plan 20 of the largest routes in one request, and refuse a larger one."""
import http.cookiejar
import json
import os
import subprocess
import time
import urllib.error
import urllib.request
import uuid

URL = os.environ["URL"].rstrip("/")
ADMIN = {"email": "admin@example.com", "password": "a-password"}
browser = urllib.request.build_opener(
    urllib.request.ProxyHandler({}),
    urllib.request.HTTPCookieProcessor(http.cookiejar.CookieJar()),
)


def call(export, **arguments):
    headers = {
        "content-type": "application/json",
        "origin": URL,
        "idempotency-key": str(uuid.uuid4()),
    }
    request = urllib.request.Request(f"{URL}/_calls/{export}", json.dumps(arguments).encode(), headers)
    return json.loads(browser.open(request, timeout=30).read() or "null")


def wait_for_server():
    for _ in range(300):
        try:
            return browser.open(f"{URL}/healthz", timeout=5)
        except OSError:
            time.sleep(0.1)
    raise SystemExit("the server didn't start")


# Nearly every stop is in reach of every other, which gives the planner the most to try.
def details(stop_count):
    route = {
        "origin": "Start",
        "stops": [{"id": n, "name": f"Stop {n}", "minutes": 24} for n in range(stop_count)],
        "destination": "Finish",
        "final_minutes": 1,
        "longest_leg": 1440,
        "most_stops": 60,
    }
    return {"title": "Long run", "date": "9999-12-31", "leaves_at": "05:30", "route": route}


def check():
    call("account/sign_in", **ADMIN)
    for _ in range(20):
        call("runs/create", details=details(60))

    began = time.monotonic()
    runs = call("overviews/current")
    print(f"planned {len(runs)} runs in {time.monotonic() - began:.2f} s")
    assert [run["plan"] for run in runs] == [[30]] * 20

    try:
        call("runs/create", details=details(61))
    except urllib.error.HTTPError as refusal:
        assert b"A route can have up to 60 stops." in refusal.read()
    else:
        raise SystemExit("a route with 61 stops was accepted")


settings = {"ADMIN_EMAIL": ADMIN["email"], "ADMIN_PASSWORD": ADMIN["password"]}
with subprocess.Popen([os.environ["PROGRAM"]], env=os.environ | settings) as server:
    try:
        wait_for_server()
        check()
    finally:
        server.terminate()
