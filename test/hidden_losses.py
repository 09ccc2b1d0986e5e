#!/usr/bin/env python3
"""Opens a book from the build before `owner_only` (commit 40c6bff), which has three big losses.

The archive has its data folder, and that build's replies. Mia voided K's open breakdown. She voided
A after its approved write-off, and corrected B to 40 kg after its open breakdown, so that the next
one closed.
"""
from harness import log_in, read_json, running, unpack

book = unpack("hidden-losses")
replies = read_json((book / "replies.json").read_text())
paths = {it["label"]: f"/carcasses/{it['id']}" for it in replies["/carcasses"]["carcasses"]}

with running({"DATA": str(book / "data")}):
    mia, why = log_in("mia"), {"reason": "a mistake"}
    assert mia.refusal("POST", f"{paths['K']}/void", why) == (403, "owner_only")
    assert mia.refusal("POST", f"{paths['A']}/void", why) == (409, "void")
    assert {path: mia.call("GET", path) for path in replies} == replies

    mia.call("POST", f"/breakdowns/{mia.call('GET', paths['B'])['breakdown_id']}/void", why)
    assert mia.refusal("PATCH", paths["B"], why | {"kg": 30}) == (403, "owner_only")
    assert log_in("olga").call("PATCH", paths["B"], why | {"kg": 100})["kg"] == 100
