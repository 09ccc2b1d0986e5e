#!/usr/bin/env python3
"""Tries the built server, for what a simulation can't show: real sockets, files and sizes.

It's run in an empty folder, with the program's path in PROGRAM and its address in PORT and URL.
"""
import json
import os
import subprocess
import urllib.request
from decimal import Decimal

PROGRAM, URL = os.environ["PROGRAM"], os.environ["URL"]
OWNER = {"OWNER_NAME": "olga", "OWNER_PASSWORD": "olga password"}


def start(settings):
    server = subprocess.Popen([PROGRAM], env=os.environ | settings, stdout=subprocess.PIPE)
    assert server.stdout.readline(), "the server didn't start"
    return server


def call(token, method, path, body=None):
    headers = {"content-type": "application/json"}
    if token:
        headers["authorization"] = f"Bearer {token}"
    data = None if body is None else json.dumps(body).encode()
    request = urllib.request.Request(URL + path, data, headers, method=method)
    with urllib.request.urlopen(request, timeout=30) as response:
        return json.loads(response.read(), parse_float=Decimal)


def log_in(name):
    return call(None, "POST", "/login", {"name": name, "password": f"{name} password"})["token"]


without_owner = subprocess.run([PROGRAM], capture_output=True, timeout=30)
assert without_owner.returncode == 2 and b"OWNER_NAME" in without_owner.stderr, without_owner

server = start(OWNER)
try:
    olga = log_in("olga")

    # The session is really on the disk, and the owner's settings are only needed once.
    server.kill()
    server.wait()
    server = start({})
    call(olga, "PUT", "/prices/ribeye", {"kind": "cut", "price_per_kg": 30})

    server.terminate()
    assert server.wait(10) == 0, "the server didn't stop cleanly"
finally:
    server.kill()
