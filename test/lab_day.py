#!/usr/bin/env python3
"""Runs two copies of the built server on one database: a whole class at once, writers that race on
one run, and the largest run that the limits allow."""
import csv
import io
import json
import os
import subprocess
import time
import urllib.error
import urllib.request
from concurrent.futures import ThreadPoolExecutor
from decimal import Decimal

ADMIN = "a-long-token-for-this-script"
PORTS = [int(os.environ["PORT"]), int(os.environ["PORT"]) + 1]
SETUP = {"sample": "Flask", "analyte": "HCl", "titrant": "NaOH",
         "capacity_ml": 50, "sample_ml": 25, "titrant_molarity": 0.1}


def send(token, path, body=None, copy=0):
    request = urllib.request.Request(
        f"http://127.0.0.1:{PORTS[copy]}{path}",
        data=None if body is None else json.dumps(body).encode(),
        headers={"authorization": f"Bearer {token}", "content-type": "application/json"})
    try:
        with urllib.request.urlopen(request, timeout=60) as reply:
            return reply.status, reply.read().decode("utf-8-sig")
    except urllib.error.HTTPError as refusal:
        return refusal.code, refusal.read().decode()


def call(token, path, body=None, copy=0):
    status, text = send(token, path, body, copy)
    assert status in (200, 201), (path, status, text)
    return json.loads(text, parse_float=Decimal)


def add_analyst(name):
    account = call(ADMIN, "/accounts", {"name": name, "role": "analyst"})
    return call(ADMIN, f"/accounts/{account['id']}/token", {})["token"]


def start_run(token):
    return "/runs/%d" % call(token, "/runs", {"setup": SETUP, "start_ml": 0})["id"]


def sheet():
    status, text = send(ADMIN, "/results.csv")
    assert status == 200, (status, text)
    return list(csv.DictReader(io.StringIO(text)))


def a_class_titrates():
    def titrate(student):
        token = add_analyst(f"student {student}")
        run = start_run(token)
        readings = [{"ml": 40, "ph": 2}, {"kind": "refill", "ml": 1}, {"ml": 2 + student, "ph": 4},
                    {"ml": 2.5 + student, "ph": 10}, {"ml": 50, "ph": 12}]
        for at, reading in enumerate(readings):
            version = call(token, f"{run}/readings", reading, copy=at % 2)["version"]
        call(ADMIN, f"{run}/sign-off", {"version": version})

    with ThreadPoolExecutor(30) as pool:
        list(pool.map(titrate, range(30)))
    found = {row["analyst"]: (row["delivered_ml"], row["endpoint_ml"]) for row in sheet()}
    assert found == {f"student {n}": ("89.00", f"{41 + n}.250") for n in range(30)}, found


def writers_race():
    token = add_analyst("racer")
    run = start_run(token)
    with ThreadPoolExecutor(16) as pool:
        statuses = list(pool.map(
            lambda ml: send(token, f"{run}/readings", {"ml": ml}, copy=ml % 2)[0], range(1, 49)))
    assert set(statuses) <= {201, 422}, statuses
    saved = [reading["ml"] for reading in call(token, run)["readings"][1:]]
    assert saved == [ml for ml, status in zip(range(1, 49), statuses) if status == 201], saved


def the_largest_run():
    token = add_analyst("thorough")
    run, version = start_run(token), 1

    def change(route, by=token, **body):
        nonlocal version
        version = call(by, f"{run}/{route}", {"version": version, **body})["version"]

    inserts = [{"type": "insert_reading", "number": n + 1,
                "reading": {"ml": n * 5 / 100, "ph": 3 if n <= 500 else 11}} for n in range(1, 1000)]
    for at in range(0, len(inserts), 100):
        change("corrections", corrections=inserts[at:at + 100])
    assert send(token, f"{run}/readings", {"ml": 50})[0] == 422

    # Each of these renumbers every reading.
    change("corrections", corrections=[{"type": "remove_reading", "number": 2}])
    change("corrections", corrections=inserts[:1])
    change("sign-off", by=ADMIN)

    wordy = {**SETUP, "sample": "s" * 100, "analyte": "a" * 100, "titrant": "t" * 100}
    for author in [token] * 80 + [ADMIN] * 20:
        change("amendments", by=author, reason="r" * 1000,
               corrections=[{"type": "replace_setup", "setup": wordy}] * 100)

    shown = call(token, run)
    assert (len(shown["readings"]), len(shown["amendments"])) == (1000, 100)
    assert shown["amended"]["results"]["endpoint"]["ml"] == Decimal("25.025")
    assert sum(row["analyst"] == "thorough" for row in sheet()) == 101


def wait_until_up(copy):
    for _ in range(300):
        try:
            if send(ADMIN, "/healthz", copy=copy)[0] == 200:
                return
        except OSError:
            pass
        time.sleep(0.1)
    raise TimeoutError("the server didn't start")


servers = [subprocess.Popen([os.environ["PROGRAM"]],
                            env={**os.environ, "ADMIN_TOKEN": ADMIN, "PORT": str(port)})
           for port in PORTS]
try:
    for copy in range(len(servers)):
        wait_until_up(copy)
    for scene in (a_class_titrates, writers_race, the_largest_run):
        began = time.monotonic()
        scene()
        print(f"{scene.__name__}: {time.monotonic() - began:.1f} s")
finally:
    for server in servers:
        server.terminate()
        server.wait()
