#!/usr/bin/env python3
"""Sends the largest breakdowns, loss and corrections that the limits allow."""
import random
from concurrent.futures import ThreadPoolExecutor
from fractions import Fraction

from harness import OWNER, Client, log_in, open_breakdowns, running

# The longest codes, with prices in cents from the lowest to the highest.
PRICES = {f"{cents:064}": cents for cents in [1, 7, 1_299, 99_999_989, 100_000_000]}


def expected_cents(cost, values):
    """The README's way of sharing a cost, in exact fractions."""
    total = sum(values)
    exact = [Fraction(cost * value, total) for value in values]
    shares = [int(share) for share in exact]
    neediest = sorted(range(len(values)), key=lambda i: shares[i] - exact[i])
    for i in neediest[: cost - sum(shares)]:
        shares[i] += 1
    return shares


def book_largest(author, seed):
    """Books the heaviest and dearest carcass in the most pieces, and checks every cent."""
    rng = random.Random(seed)
    carcass = {"label": "🐄" * 200, "kg": 10_000, "cost": 1_000_000_000, "max_waste_percent": 0}
    carcass_id = author.call("POST", "/carcasses", carcass)["id"]
    pieces = [(rng.choice(list(PRICES)), rng.randint(1, 9_999)) for _ in range(1_000)]
    body = {
        "pieces": [{"product": code, "kg": grams / 1000} for code, grams in pieces],
        "waste_kg": (10_000_000 - sum(grams for _, grams in pieces)) / 1000,
    }
    booked = author.call("POST", f"/carcasses/{carcass_id}/breakdowns", body)
    wanted = expected_cents(100_000_000_000, [grams * PRICES[code] for code, grams in pieces])
    assert [piece["cost"] * 100 for piece in booked["pieces"]] == wanted
    return booked


def fill_book():
    """Hires Mia, and has Olga book more breakdowns than the largest page can hold."""
    olga = log_in("olga")
    olga.call("POST", "/staff", {"name": "mia", "password": "mia password", "role": "manager"})
    mia = log_in("mia")
    for code, cents in PRICES.items():
        mia.call("PUT", f"/prices/{code}", {"kind": "cut", "price_per_kg": cents / 100})

    with ThreadPoolExecutor(8) as pool:
        return mia.token, list(pool.map(lambda seed: book_largest(Client(olga.token), seed), range(201)))


def check_longest_voiding(manager, entry):
    path = f"/breakdowns/{entry['id']}"
    assert manager.call("POST", f"{path}/approve")["status"] == "closed"
    assert manager.call("POST", f"{path}/void", {"reason": "🐄" * 1_000})["status"] == "void"


def check_report(manager, entry):
    """Approves this breakdown, in a book where one carcass is uncut and the others are open."""
    manager.call("POST", f"/breakdowns/{entry['id']}/approve")
    report = manager.call("GET", "/report")
    assert [part["carcasses"] for part in report["total"].values()] == [201, 1, 199, 1]
    assert report["total"]["closed"]["sale_value"] == entry["sale_value"]
    assert sum(row["cost"] for row in report["products"]) == 1_000_000_000


def check_largest_loss(manager, carcass_id):
    write_off = {"pieces": [], "waste_kg": 10_000}
    lost = manager.call("POST", f"/carcasses/{carcass_id}/breakdowns", write_off)
    assert lost["status"] == "open" and lost["written_off"] == 1_000_000_000


def largest_values(number):
    """Every field that can be corrected, each different from the next number's."""
    return {"label": "🐄🐑"[number % 2] * 200, "supplier": f"{number:064}", "species": f"{number:064}",
            "bought_on": f"2026-03-{1 + number % 28:02}", "kg": 10_000 - number,
            "cost": 1_000_000_000 - number}


def check_largest_corrections(manager):
    carcass = {"label": "Ox", "kg": 1, "cost": 1, "max_waste_percent": 0}
    path = f"/carcasses/{manager.call('POST', '/carcasses', carcass)['id']}"
    sent = [largest_values(number) for number in range(200)]
    for values in sent:
        corrected = manager.call("PATCH", path, values | {"reason": "🐄" * 1_000})
    assert [it["was"] for it in corrected["corrections"][1:]] == sent[:-1]
    assert manager.call("GET", "/carcasses?limit=200")["carcasses"][0] == corrected | sent[-1]


def main():
    with running(OWNER):
        token, booked = fill_book()

    # It's all really on the disk after a kill, and the owner's settings are only needed once.
    with running({}) as server:
        mia = Client(token)
        assert open_breakdowns(mia) == {entry["id"]: entry for entry in booked}
        check_longest_voiding(mia, booked[0])
        check_report(mia, booked[1])
        check_largest_loss(mia, booked[0]["carcass_id"])
        check_largest_corrections(mia)

        server.terminate()
        assert server.wait(10) == 0, "the server didn't stop cleanly"


main()
