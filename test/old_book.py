#!/usr/bin/env python3
"""Opens a book from the build before the shop had a waste limit (commit ec0fa0b).

The archive has its data folder, and that build's reply to GET /breakdowns. Mia wrote all five: one
void, one approved, one open, one within its limit, and one that closed with 99% of waste under a
carcass's limit of 100%.
"""
from harness import log_in, open_breakdowns, read_json, running, unpack


def with_later_fields(entry):
    """A breakdown that the older build showed, with the fields that have been added since."""
    sale_value = sum(piece["sale_value"] for piece in entry["pieces"])
    return {"written_off": 0, "sale_value": sale_value, "margin": sale_value - entry["cost"]} | entry


def check_first_limit(owner, saved):
    """The shop has no limit yet, and setting one alters no breakdown."""
    assert owner.call("GET", "/waste-limit") == {"max_waste_percent": 100, "set": None}
    assert owner.call("GET", "/breakdowns")["breakdowns"] == saved

    owner.call("PUT", "/waste-limit", {"max_waste_percent": 10})
    assert owner.call("GET", "/breakdowns")["breakdowns"] == saved
    assert open_breakdowns(owner) == {it["id"]: it for it in saved if it["status"] == "open"}


def check_carcasses(owner, closed):
    """They have no supplier or species, and were all bought on the day that they were entered.

    Returns the path of that day's report.
    """
    carcasses = owner.call("GET", "/carcasses")["carcasses"]
    day = carcasses[0]["entered"]["at"][:10]
    assert {(it["supplier"], it["species"], it["bought_on"]) for it in carcasses} == {(None, None, day)}
    assert all(it["corrections"] == [] for it in carcasses)

    report_path = f"/report?first={day}&last={day}&by=supplier"
    report = owner.call("GET", report_path)
    assert report["groups"] == [{"key": None} | report["total"]]
    assert report["total"]["bought"]["carcasses"] == len(carcasses)
    assert report["total"]["closed"]["margin"] == sum(it["margin"] for it in closed)
    return report_path


def check_correction(manager, report_path, closed):
    """Giving one a supplier moves it to that group, and changes no figure."""
    before = manager.call("GET", report_path)
    correction = {"supplier": "hill", "reason": "as on the invoice"}
    corrected = manager.call("PATCH", f"/carcasses/{closed[0]['carcass_id']}", correction)
    assert [it["was"] for it in corrected["corrections"]] == [{"supplier": None}]

    after = manager.call("GET", report_path)
    assert (after["total"], after["products"]) == (before["total"], before["products"])
    assert [(it["key"], it["closed"]["carcasses"]) for it in after["groups"]] == [
        ("hill", 1), (None, len(closed) - 1)]


def check_voiding(owner, report_path, entry):
    count = owner.call("GET", report_path)["total"]["bought"]["carcasses"]
    owner.call("POST", f"/breakdowns/{entry['id']}/void", {"reason": "sent back"})
    owner.call("POST", f"/carcasses/{entry['carcass_id']}/void", {"reason": "sent back"})
    assert owner.call("GET", report_path)["total"]["bought"]["carcasses"] == count - 1


def main():
    book = unpack("old-book")
    reply = read_json((book / "breakdowns.json").read_text())
    saved = [with_later_fields(entry) for entry in reply["breakdowns"]]
    closed = [it for it in saved if it["status"] == "closed"]
    with running({"DATA": str(book / "data")}):
        olga = log_in("olga")
        check_first_limit(olga, saved)
        report_path = check_carcasses(olga, closed)
        check_correction(log_in("mia"), report_path, closed)
        assert olga.call("GET", "/breakdowns")["breakdowns"] == saved
        check_voiding(olga, report_path, closed[0])


main()
