#!/usr/bin/env python3
"""Reports on 50,000 of the heaviest and dearest carcasses, each from a supplier of its own.

Each has one gram to sell, so the ratios are as large as they can be.
"""
import subprocess
from concurrent.futures import ProcessPoolExecutor, ThreadPoolExecutor
from decimal import Decimal
from multiprocessing import get_context

from harness import OWNER, Client, log_in, running

COUNT, WORKERS = 50_000, 16
TIMEOUT = 60


def book(token, numbers):
    client = Client(token, TIMEOUT)
    for number in numbers:
        carcass = {"label": "Ox", "kg": 10_000, "cost": 1_000_000_000, "max_waste_percent": 100}
        entered = client.call("POST", "/carcasses", carcass | {"supplier": f"{number:064}"})
        piece = {"product": "a-cent" if number == 0 else "worthless", "kg": 0.001}
        weights = {"pieces": [piece], "waste_kg": 9_999.999}
        client.call("POST", f"/carcasses/{entered['id']}/breakdowns", weights)


with running(OWNER, log=subprocess.DEVNULL):
    token = log_in("olga").token
    for product, per_kg in [("a-cent", 10), ("worthless", 0.01)]:
        Client(token, TIMEOUT).call("PUT", f"/prices/{product}", {"kind": "cut", "price_per_kg": per_kg})

    with ProcessPoolExecutor(WORKERS, get_context("fork")) as pool:
        list(pool.map(book, [token] * WORKERS, [range(i, COUNT, WORKERS) for i in range(WORKERS)]))

    with ThreadPoolExecutor(3) as pool:
        readers = [Client(token, TIMEOUT) for _ in range(3)]
        report, *others = pool.map(lambda reader: reader.call("GET", "/report?by=supplier"), readers)
    assert others == [report, report]

    cost = COUNT * 1_000_000_000
    closed = report["total"]["closed"]
    assert report["total"]["bought"] == {"carcasses": COUNT, "kg": COUNT * 10_000, "cost": cost}
    assert closed["sale_value"] == Decimal("0.01") and closed["margin"] == Decimal("0.01") - cost
    assert closed["margin_percent"] == 100 - cost * 10_000
    assert closed["cost_per_salable_kg"] == 1_000_000_000_000
    assert [row["cost"] for row in report["products"]] == [1_000_000_000, cost - 1_000_000_000]
    assert [row["key"] for row in report["groups"]] == [f"{number:064}" for number in range(COUNT)]
    assert all(row["closed"]["cost"] == 1_000_000_000 for row in report["groups"])

    # A list has to look at every carcass to find that there are no more.
    for query in ["status=open", "without=supplier"]:
        listed = Client(token, TIMEOUT).call("GET", f"/carcasses?{query}")
        assert listed == {"carcasses": [], "next": None}
