"""What the scripts here share. They try the built server, for what a simulation can't show: real
sockets, files and sizes.

Each is run in an empty folder, with the program's path in PROGRAM and a free port in PORT.
"""
import http.client
import json
import os
import subprocess
import tarfile
from contextlib import contextmanager
from decimal import Decimal
from pathlib import Path

PROGRAM, PORT = os.environ["PROGRAM"], os.environ["PORT"]
OWNER = {"OWNER_NAME": "olga", "OWNER_PASSWORD": "olga password"}


@contextmanager
def running(settings, log=None):
    """Starts the server, and kills it when the block ends."""
    server = subprocess.Popen([PROGRAM], env=os.environ | settings, stdout=subprocess.PIPE, stderr=log)
    try:
        assert server.stdout.readline(), "the server didn't start"
        yield server
    finally:
        server.kill()
        server.wait()


def read_json(text):
    return json.loads(text, parse_float=Decimal)


class Client:
    """One connection to the server, so each thread needs its own."""

    def __init__(self, token=None, timeout=30):
        self.token = token
        self.connection = http.client.HTTPConnection("127.0.0.1", PORT, timeout=timeout)

    def send(self, method, path, body=None):
        """Returns the reply's status and its body."""
        headers = {"content-type": "application/json"}
        if self.token:
            headers["authorization"] = f"Bearer {self.token}"
        data = None if body is None else json.dumps(body).encode()
        self.connection.request(method, path, data, headers)
        response = self.connection.getresponse()
        return response.status, read_json(response.read())

    def call(self, method, path, body=None):
        """Returns the body of a reply that has to succeed."""
        status, reply = self.send(method, path, body)
        assert status < 300, (method, path, status, reply)
        return reply

    def refusal(self, method, path, body):
        """Returns the status and code that a request is refused with."""
        status, reply = self.send(method, path, body)
        return status, reply.get("error")


def log_in(name):
    signed_in = Client().call("POST", "/login", {"name": name, "password": f"{name} password"})
    return Client(signed_in["token"])


def open_breakdowns(client):
    """Every open breakdown, by its id."""
    found, cursor = [], ""
    while cursor is not None:
        page = client.call("GET", f"/breakdowns?status=open&limit=200&from={cursor}")
        found += page["breakdowns"]
        cursor = page["next"]
    return {entry["id"]: entry for entry in found}


def unpack(name):
    """Unpacks an archive that's beside the scripts, and returns its folder."""
    with tarfile.open(Path(__file__).with_name(f"{name}.tar.gz")) as archive:
        archive.extractall()
    return Path(name)
