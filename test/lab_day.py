#!/usr/bin/env python3
"""Runs two copies of the built server on one database: a whole class at once, writers that race on
one run or determination, and the largest run that the limits allow. Given the names of scenes,
it runs just those."""
import csv
import io
import json
import os
import random
import subprocess
import sys
import time
import urllib.error
import urllib.request
from concurrent.futures import ThreadPoolExecutor
from decimal import Decimal, localcontext
from fractions import Fraction
from itertools import combinations
from statistics import mean, variance

ADMIN = "a-long-token-for-this-script"
PORTS = [int(os.environ["PORT"]), int(os.environ["PORT"]) + 1]
SETUP = {"sample": "Flask", "analyte": "HCl", "titrant": "NaOH",
         "capacity_ml": 50, "sample_ml": 25, "titrant_molarity": 0.1}


def send(token, path, body=None, copy=0):
    request = urllib.request.Request(
        f"http://127.0.0.1:{PORTS[copy]}{path}",
        data=None if body is None else json.dumps(body).encode(),
        headers={"authorization": f"Bearer {token}", "content-type": "application/json"})
    try:
        with urllib.request.urlopen(request, timeout=60) as reply:
            return reply.status, reply.read().decode("utf-8-sig")
    except urllib.error.HTTPError as refusal:
        return refusal.code, refusal.read().decode()


def call(token, path, body=None, copy=0):
    status, text = send(token, path, body, copy)
    assert status in (200, 201), (path, status, text)
    return json.loads(text, parse_float=Decimal)


def add_analyst(name):
    account = call(ADMIN, "/accounts", {"name": name, "role": "analyst"})
    return call(ADMIN, f"/accounts/{account['id']}/token", {})["token"]


def start_run(token):
    return "/runs/%d" % call(token, "/runs", {"setup": SETUP, "start_ml": 0})["id"]


def sheet(path="/results.csv"):
    status, text = send(ADMIN, path)
    assert status == 200, (status, text)
    return list(csv.DictReader(io.StringIO(text)))


def a_class_titrates():
    def titrate(student):
        token = add_analyst(f"student {student}")
        run = start_run(token)
        readings = [{"ml": 40, "ph": 2}, {"kind": "refill", "ml": 1}, {"ml": 2 + student, "ph": 4},
                    {"ml": 2.5 + student, "ph": 10}, {"ml": 50, "ph": 12}]
        for at, reading in enumerate(readings):
            version = call(token, f"{run}/readings", reading, copy=at % 2)["version"]
        call(ADMIN, f"{run}/sign-off", {"version": version})

    with ThreadPoolExecutor(30) as pool:
        list(pool.map(titrate, range(30)))
    found = {row["analyst"]: (row["delivered_ml"], row["endpoint_ml"]) for row in sheet()}
    assert found == {f"student {n}": ("89.00", f"{41 + n}.250") for n in range(30)}, found


def writers_race():
    token = add_analyst("racer")
    run = start_run(token)
    with ThreadPoolExecutor(16) as pool:
        statuses = list(pool.map(
            lambda ml: send(token, f"{run}/readings", {"ml": ml}, copy=ml % 2)[0], range(1, 49)))
    assert set(statuses) <= {201, 422}, statuses
    saved = [reading["ml"] for reading in call(token, run)["readings"][1:]]
    assert saved == [ml for ml, status in zip(range(1, 49), statuses) if status == 201], saved


def the_largest_run():
    token = add_analyst("thorough")
    run, version = start_run(token), 1

    def change(route, by=token, **body):
        nonlocal version
        version = call(by, f"{run}/{route}", {"version": version, **body})["version"]

    inserts = [{"type": "insert_reading", "number": n + 1,
                "reading": {"ml": n * 5 / 100, "ph": 3 if n <= 500 else 11}} for n in range(1, 1000)]
    for at in range(0, len(inserts), 100):
        change("corrections", corrections=inserts[at:at + 100])
    assert send(token, f"{run}/readings", {"ml": 50})[0] == 422

    # Each of these renumbers every reading.
    change("corrections", corrections=[{"type": "remove_reading", "number": 2}])
    change("corrections", corrections=inserts[:1])
    change("sign-off", by=ADMIN)

    wordy = {**SETUP, "sample": "s" * 100, "analyte": "a" * 100, "titrant": "t" * 100}
    for at, author in enumerate([token] * 80 + [ADMIN] * 20):
        setup = wordy if at % 2 else {**wordy, "endpoint_ph": 10.999}
        change("amendments", by=author, reason="r" * 1000,
               corrections=[{"type": "replace_setup", "setup": setup}] * 100)

    shown = call(token, run)
    assert (len(shown["readings"]), len(shown["amendments"])) == (1000, 100)
    assert shown["amended"]["results"]["endpoint"]["ml"] == Decimal("25.025")
    rows = [(row["endpoint_ml"], row["endpoint_ph"]) for row in sheet() if row["analyst"] == "thorough"]
    assert rows == [("25.025", "")] + [("25.050", "10.999"), ("25.025", "")] * 50, rows


def titrate_to(token, hundredths, setup=SETUP):
    run = call(token, "/runs", {"setup": setup, "start_ml": 0})["id"]
    call(token, f"/runs/{run}/readings", {"ml": hundredths / 100, "colour_changed": True})
    return run


def by_hand(titres, blank, tolerance, moles_per_ml):
    """A determination's results, as README.md describes them, from every subset and exact fractions."""
    def rank(group):
        volumes = sorted(titres[run] for run in group)
        return -len(group), volumes[-1] - volumes[0], volumes

    groups = [group for size in range(2, len(titres) + 1) for group in combinations(titres, size)
              if rank(group)[1] <= tolerance]
    nothing = dict.fromkeys(["used", "mean_ml", "analyte_molarity", "rsd_percent"])
    if not groups:
        return {**nothing, "problem": "not_concordant"}
    used = min(groups, key=rank)
    volumes = [titres[run] for run in used]
    net = mean(volumes) - blank
    if net <= 0:
        return {**nothing, "problem": "no_net_titre"}

    molarity, places = net * moles_per_ml, 6
    while molarity * 10 ** places < 1000:
        places += 1
    square = variance(volumes) * (100 / net) ** 2
    with localcontext() as context:
        context.prec = 60
        rsd = round((Decimal(square.numerator) / square.denominator).sqrt(), 2)
    return {"used": list(used), "mean_ml": round(mean(volumes), 3),
            "analyte_molarity": round(molarity, places), "rsd_percent": rsd, "problem": None}


def determinations_match_exact_fractions():
    token, draw = add_analyst("exact"), random.Random(1)
    for usual, molarity in [(8, "0.000013"), (790, "0.1"), (2450, "0.0125")]:
        setup = {**SETUP, "titrant_molarity": float(molarity), "titrant_moles": 2}
        levels = [usual + draw.randrange(25) for _ in range(16)] + [0, 5, 20]
        titres = {titrate_to(token, level, setup): Fraction(level, 100) for level in levels}
        replicates, blanks = list(titres)[:16], list(titres)[16:]
        for _ in range(100):
            runs = draw.sample(replicates, draw.randint(1, 10))
            blank, tolerance = draw.choice([None] + blanks), draw.choice([0, 2, 5, 10, 500])
            body = {"runs": runs, "blank": blank, "tolerance_ml": tolerance / 100}
            expected = by_hand({run: titres[run] for run in runs}, titres.get(blank, 0),
                               Fraction(tolerance, 100), Fraction(molarity) / 50)
            assert call(token, "/determinations", body)["results"] == expected, (body, expected)


def sign_offs_race_amendments():
    token = add_analyst("hasty")
    amendment = {"version": 3, "reason": "Misread", "corrections": [
        {"type": "replace_reading", "number": 2, "reading": {"ml": 24.6, "colour_changed": True}}]}

    def after(delay, *request):
        time.sleep(max(delay, 0))
        return send(*request)

    for head_start_ms in range(-15, 15):
        runs = [titrate_to(token, 2450), titrate_to(token, 2455)]
        for run in runs:
            call(ADMIN, f"/runs/{run}/sign-off", {"version": 2})
        path = "/determinations/%d" % call(token, "/determinations", {"runs": runs})["id"]
        with ThreadPoolExecutor(3) as pool:
            signings = [pool.submit(after, -head_start_ms / 1000, ADMIN, f"{path}/sign-off",
                                    {"version": 6}, copy) for copy in (0, 1)]
            amending = pool.submit(after, head_start_ms / 1000, token,
                                   f"/runs/{runs[1]}/amendments", amendment, 1)
        statuses = sorted(signing.result()[0] for signing in signings)
        assert amending.result()[0] == 201 and statuses in ([200, 409], [409, 409]), statuses
        kept = [(signed["version"], signed["is_current"], signed["results"]["mean_ml"])
                for signed in call(token, path)["sign_offs"]]
        assert kept == [(6, False, Decimal("24.525"))] * statuses.count(200), kept


def the_largest_determination():
    """Ten runs and a blank of 1,000 readings each, signed again after each of 1,100 amendments."""
    token = add_analyst("tireless")
    setup = {"sample": "s" * 100, "analyte": "a" * 100, "titrant": "t" * 100, "capacity_ml": 1000,
             "sample_ml": 0.01, "titrant_molarity": 50, "analyte_moles": 20}

    def longest_run(last_ml):
        run = call(token, "/runs", {"setup": setup, "start_ml": 0})["id"]
        readings = [{"ml": 1000}, {"kind": "refill", "ml": 0}] * 499
        readings.append({"ml": last_ml, "colour_changed": True})
        inserts = [{"type": "insert_reading", "number": at + 2, "reading": reading}
                   for at, reading in enumerate(readings)]
        for lot in range(10):
            body = {"version": lot + 1, "corrections": inserts[lot * 100:lot * 100 + 100]}
            call(token, f"/runs/{run}/corrections", body)
        return run

    with ThreadPoolExecutor(4) as pool:
        runs = list(pool.map(longest_run, [995, 1000] * 5 + [0]))
    body = {"runs": runs[:9], "blank": runs[10], "tolerance_ml": 5}
    path = "/determinations/%d" % call(token, "/determinations", body)["id"]
    assert call(token, f"{path}/runs", {"run": runs[9]})["results"] == {
        "used": runs[:10], "mean_ml": Decimal("499997.5"), "analyte_molarity": 99_750_000,
        "rsd_percent": Decimal("0.26"), "problem": None}

    for run in runs:
        call(ADMIN, f"/runs/{run}/sign-off", {"version": 11})
    call(ADMIN, f"{path}/sign-off", {"version": 132})
    for at in range(1100):
        approval = {"version": 12 + at // 11, "reason": "Checked", "corrections": []}
        call(ADMIN, f"/runs/{runs[at % 11]}/amendments", approval)
        call(ADMIN, f"{path}/sign-off", {"version": 133 + at})

    assert [signed["is_current"] for signed in call(token, path)["sign_offs"]] == [False] * 1100 + [True]
    rows = [row for row in sheet("/determinations.csv") if row["analyst"] == "tireless"]
    assert [row["is_current"] for row in rows] == ["false"] * 1100 + ["true"]


def wait_until_up(copy):
    for _ in range(300):
        try:
            if send(ADMIN, "/healthz", copy=copy)[0] == 200:
                return
        except OSError:
            pass
        time.sleep(0.1)
    raise TimeoutError("the server didn't start")


servers = [subprocess.Popen([os.environ["PROGRAM"]],
                            env={**os.environ, "ADMIN_TOKEN": ADMIN, "PORT": str(port)})
           for port in PORTS]
try:
    for copy in range(len(servers)):
        wait_until_up(copy)
    for scene in [globals()[name] for name in sys.argv[1:]] or (
            a_class_titrates, writers_race, the_largest_run,
            determinations_match_exact_fractions, sign_offs_race_amendments):
        began = time.monotonic()
        scene()
        print(f"{scene.__name__}: {time.monotonic() - began:.1f} s")
finally:
    for server in servers:
        server.terminate()
        server.wait()
