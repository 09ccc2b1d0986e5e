#!/usr/bin/env python3
"""Tries the built server, for what a simulation can't show: real sockets, files and sizes.

It's run in an empty folder, with the program's path in PROGRAM and its address in PORT and URL.
"""
import json
import os
import random
import subprocess
import tarfile
import urllib.error
import urllib.request
from concurrent.futures import ThreadPoolExecutor
from decimal import Decimal
from fractions import Fraction
from pathlib import Path

PROGRAM, URL = os.environ["PROGRAM"], os.environ["URL"]
OWNER = {"OWNER_NAME": "olga", "OWNER_PASSWORD": "olga password"}


def start(settings):
    server = subprocess.Popen([PROGRAM], env=os.environ | settings, stdout=subprocess.PIPE)
    assert server.stdout.readline(), "the server didn't start"
    return server


def call(token, method, path, body=None):
    headers = {"content-type": "application/json"}
    if token:
        headers["authorization"] = f"Bearer {token}"
    data = None if body is None else json.dumps(body).encode()
    request = urllib.request.Request(URL + path, data, headers, method=method)
    with urllib.request.urlopen(request, timeout=30) as response:
        return json.loads(response.read(), parse_float=Decimal)


def refusal(token, method, path, body):
    """The status and code that a request is refused with, or None if it's accepted."""
    try:
        call(token, method, path, body)
    except urllib.error.HTTPError as error:
        return error.code, json.load(error)["error"]


def log_in(name):
    return call(None, "POST", "/login", {"name": name, "password": f"{name} password"})["token"]


def expected_cents(cost, values):
    """The README's way of sharing a cost, in exact fractions."""
    total = sum(values)
    exact = [Fraction(cost * value, total) for value in values]
    shares = [int(share) for share in exact]
    neediest = sorted(range(len(values)), key=lambda i: shares[i] - exact[i])
    for i in neediest[: cost - sum(shares)]:
        shares[i] += 1
    return shares


def book_largest(token, prices, seed):
    """Books the heaviest and dearest carcass in the most pieces, and checks every cent."""
    rng = random.Random(seed)
    carcass = {"label": "🐄" * 200, "kg": 10_000, "cost": 1_000_000_000, "max_waste_percent": 0}
    carcass_id = call(token, "POST", "/carcasses", carcass)["id"]
    pieces = [(rng.choice(list(prices)), rng.randint(1, 9_999)) for _ in range(1_000)]
    body = {
        "pieces": [{"product": code, "kg": grams / 1000} for code, grams in pieces],
        "waste_kg": (10_000_000 - sum(grams for _, grams in pieces)) / 1000,
    }
    booked = call(token, "POST", f"/carcasses/{carcass_id}/breakdowns", body)
    wanted = expected_cents(100_000_000_000, [grams * prices[code] for code, grams in pieces])
    assert [piece["cost"] * 100 for piece in booked["pieces"]] == wanted
    return booked


def largest_values(number):
    """Every field that can be corrected, each different from the next number's."""
    return {"label": "🐄🐑"[number % 2] * 200, "supplier": f"{number:064}", "species": f"{number:064}",
            "bought_on": f"2026-03-{1 + number % 28:02}", "kg": 10_000 - number,
            "cost": 1_000_000_000 - number}


def all_open(token):
    found, cursor = [], ""
    while cursor is not None:
        page = call(token, "GET", f"/breakdowns?status=open&limit=200&from={cursor}")
        found += page["breakdowns"]
        cursor = page["next"]
    return {entry["id"]: entry for entry in found}


def with_later_fields(entry):
    """A breakdown that an older build showed, with the fields that have been added since."""
    sale_value = sum(piece["sale_value"] for piece in entry["pieces"])
    return {"written_off": 0, "sale_value": sale_value, "margin": sale_value - entry["cost"]} | entry


without_owner = subprocess.run([PROGRAM], capture_output=True, timeout=30)
assert without_owner.returncode == 2 and b"OWNER_NAME" in without_owner.stderr, without_owner

server = start(OWNER)
try:
    olga = log_in("olga")
    call(olga, "POST", "/staff", {"name": "mia", "password": "mia password", "role": "manager"})
    mia = log_in("mia")

    # The longest codes, with prices in cents from the lowest to the highest.
    prices = {f"{cents:064}": cents for cents in [1, 7, 1_299, 99_999_989, 100_000_000]}
    for code, cents in prices.items():
        call(mia, "PUT", f"/prices/{code}", {"kind": "cut", "price_per_kg": cents / 100})

    # These are more than the largest page can hold.
    with ThreadPoolExecutor(8) as pool:
        booked = list(pool.map(lambda seed: book_largest(olga, prices, seed), range(201)))

    # It's all really on the disk, and the owner's settings are only needed once.
    server.kill()
    server.wait()
    server = start({})
    assert all_open(mia) == {entry["id"]: entry for entry in booked}

    path = f"/breakdowns/{booked[0]['id']}"
    assert call(mia, "POST", f"{path}/approve")["status"] == "closed"
    assert call(mia, "POST", f"{path}/void", {"reason": "🐄" * 1_000})["status"] == "void"

    # A report on these, with one uncut and one closed.
    call(mia, "POST", f"/breakdowns/{booked[1]['id']}/approve")
    report = call(mia, "GET", "/report")
    assert [part["carcasses"] for part in report["total"].values()] == [201, 1, 199, 1]
    assert report["total"]["closed"]["sale_value"] == booked[1]["sale_value"]
    assert sum(row["cost"] for row in report["products"]) == 1_000_000_000

    # The largest loss.
    write_off = {"pieces": [], "waste_kg": 10_000}
    lost = call(mia, "POST", f"/carcasses/{booked[0]['carcass_id']}/breakdowns", write_off)
    assert lost["status"] == "open" and lost["written_off"] == 1_000_000_000

    # The largest correction, many times over.
    carcass = {"label": "Ox", "kg": 1, "cost": 1, "max_waste_percent": 0}
    path = f"/carcasses/{call(mia, 'POST', '/carcasses', carcass)['id']}"
    sent = [largest_values(number) for number in range(200)]
    for values in sent:
        corrected = call(mia, "PATCH", path, values | {"reason": "🐄" * 1_000})
    assert [it["was"] for it in corrected["corrections"][1:]] == sent[:-1]
    assert call(mia, "GET", "/carcasses?limit=200")["carcasses"][0] == corrected | sent[-1]

    server.terminate()
    assert server.wait(10) == 0, "the server didn't stop cleanly"
finally:
    server.kill()

# This has a data folder from the build before the shop had a waste limit (commit ec0fa0b), and
# that build's reply to GET /breakdowns. Mia wrote all five: one void, one approved, one open, one
# within its limit, and one that closed with 99% of waste under a carcass's limit of 100%.
with tarfile.open(Path(__file__).with_name("old-book.tar.gz")) as archive:
    archive.extractall()
saved = json.loads(Path("old-book/breakdowns.json").read_text(), parse_float=Decimal)["breakdowns"]
as_before = [with_later_fields(entry) for entry in saved]

server = start({"DATA": "old-book/data"})
try:
    olga = log_in("olga")
    assert call(olga, "GET", "/waste-limit") == {"max_waste_percent": 100, "set": None}
    assert call(olga, "GET", "/breakdowns")["breakdowns"] == as_before

    call(olga, "PUT", "/waste-limit", {"max_waste_percent": 10})
    assert call(olga, "GET", "/breakdowns")["breakdowns"] == as_before
    assert all_open(olga) == {it["id"]: it for it in as_before if it["status"] == "open"}

    # Its carcasses have no supplier or species, and were all bought on the day that they were entered.
    carcasses = call(olga, "GET", "/carcasses")["carcasses"]
    day = carcasses[0]["entered"]["at"][:10]
    assert {(it["supplier"], it["species"], it["bought_on"]) for it in carcasses} == {(None, None, day)}

    path = f"/report?first={day}&last={day}&by=supplier"
    report = call(olga, "GET", path)
    closed = [it for it in as_before if it["status"] == "closed"]
    assert report["groups"] == [{"key": None} | report["total"]]
    assert report["total"]["bought"]["carcasses"] == len(carcasses)
    assert report["total"]["closed"]["margin"] == sum(it["margin"] for it in closed)

    # Giving one a supplier moves it to that group, and changes no figure.
    assert all(it["corrections"] == [] for it in carcasses)
    correction = {"supplier": "hill", "reason": "as on the invoice"}
    corrected = call(log_in("mia"), "PATCH", f"/carcasses/{closed[0]['carcass_id']}", correction)
    assert [it["was"] for it in corrected["corrections"]] == [{"supplier": None}]
    moved = call(olga, "GET", path)
    assert (moved["total"], moved["products"]) == (report["total"], report["products"])
    assert [(it["key"], it["closed"]["carcasses"]) for it in moved["groups"]] == [
        ("hill", 1), (None, len(closed) - 1)]
    assert call(olga, "GET", "/breakdowns")["breakdowns"] == as_before

    call(olga, "POST", f"/breakdowns/{closed[0]['id']}/void", {"reason": "sent back"})
    call(olga, "POST", f"/carcasses/{closed[0]['carcass_id']}/void", {"reason": "sent back"})
    assert call(olga, "GET", path)["total"]["bought"]["carcasses"] == len(carcasses) - 1
finally:
    server.kill()
    server.wait()

# This has a data folder from the build before `owner_only` (commit 40c6bff), and that build's replies.
# Mia voided K's open breakdown. She voided A after its approved write-off, and corrected B to 40 kg
# after its open breakdown, so that the next one closed.
with tarfile.open(Path(__file__).with_name("hidden-losses.tar.gz")) as archive:
    archive.extractall()
replies = json.loads(Path("hidden-losses/replies.json").read_text(), parse_float=Decimal)
paths = {it["label"]: f"/carcasses/{it['id']}" for it in replies["/carcasses"]["carcasses"]}

server = start({"DATA": "hidden-losses/data"})
try:
    mia, why = log_in("mia"), {"reason": "a mistake"}
    assert refusal(mia, "POST", f"{paths['K']}/void", why) == (403, "owner_only")
    assert refusal(mia, "POST", f"{paths['A']}/void", why) == (409, "void")
    assert {path: call(mia, "GET", path) for path in replies} == replies

    call(mia, "POST", f"/breakdowns/{call(mia, 'GET', paths['B'])['breakdown_id']}/void", why)
    assert refusal(mia, "PATCH", paths["B"], why | {"kg": 30}) == (403, "owner_only")
    assert call(log_in("olga"), "PATCH", paths["B"], why | {"kg": 100})["kg"] == 100
finally:
    server.kill()
