"""Starts the built server, and sends it requests."""
import http.client
import json
import os
import subprocess
import threading
import time
from concurrent.futures import ThreadPoolExecutor
from datetime import datetime, timezone

ADMIN = {"name": "admin", "password": "a long password"}
LONGEST_WAIT = 25  # seconds, for a turn

# Each thread has one connection, whichever client uses it.
_local = threading.local()


def start(*wrapper, memory="1G"):
    """README.md says that 1 GB is enough."""
    settings = {"ADMIN_NAME": ADMIN["name"], "ADMIN_PASSWORD": ADMIN["password"], "DATA": "data", "STET_MEMORY": memory}
    server = subprocess.Popen(
        [*wrapper, os.environ["PROGRAM"]],
        env=os.environ | settings,
        stdout=subprocess.PIPE,
        stderr=open("server.log", "a"),
    )
    assert server.stdout.readline(), "the server didn't start"
    reconnect()
    return server


def reconnect():
    """Call this after a pause, since the server may have closed the connection as idle."""
    _local.connection = None


class Client:
    """Someone who has signed in, or without an id and a token, a diner."""

    def __init__(self, id="", token=""):
        self.id, self.token = id, token

    def send(self, method, path, body=None):
        """Returns the status and the body, whatever they are."""
        if not getattr(_local, "connection", None):
            _local.connection = http.client.HTTPConnection("127.0.0.1", int(os.environ["PORT"]), 60)
        headers = {"content-type": "application/json"}
        if self.token:
            headers["authorization"] = f"Bearer {self.token}"
        encoded = body if isinstance(body, bytes) else body and json.dumps(body).encode()
        _local.connection.request(method, path, encoded, headers)
        reply = _local.connection.getresponse()
        return reply.status, reply.read()

    def call(self, method, path, body=None, status=None, may_be_busy=False):
        """Returns the JSON of a reply that has this status, or by default that succeeded."""
        began = time.monotonic()
        found, text = self.send(method, path, body)
        if may_be_busy and found == 503:
            if method == "GET":
                waited = time.monotonic() - began
                assert json.loads(text)["error"] == "busy" and waited >= LONGEST_WAIT, (path, text, waited)
            return json.loads(text)["error"]
        assert found == status if status else found < 300, (path, found, text[:200])
        return json.loads(text) if text else None

    def put(self, path, body):
        self.call("PUT", path, body, 204)

    def timed(self, what, *request):
        began = time.monotonic()
        reply = self.call(*request)
        print(f"{what}: {time.monotonic() - began:.3f} s", flush=True)
        return reply

    def put_all(self, what, requests, at_once=16):
        began = time.monotonic()
        with ThreadPoolExecutor(at_once) as pool:
            count = len(list(pool.map(lambda request: self.put(*request), requests)))
        print(f"{count} {what}: {time.monotonic() - began:.1f} s", flush=True)

    def dish_count(self, branch):
        return len(self.call("GET", f"/branches/{branch}/menu")["dishes"])


def log_in_admin():
    reply = Client().call("POST", "/login", ADMIN)
    return Client(reply["id"], reply["token"])


def sign_up(name):
    reply = Client().call("POST", "/join", {"name": name, "password": "another long password"})
    return Client(reply["id"], reply["token"])


def product(*allergens):
    return {"name": "p" * 200, "supplier": "s" * 200, "allergens": {"contains": allergens}}


def utc(seconds):
    return datetime.fromtimestamp(int(seconds), timezone.utc).strftime("%Y-%m-%dT%H:%M:%S.000Z")
