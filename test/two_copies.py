"""Helpers for the scripts that run two copies of the server on one database."""
import json
import os
import subprocess
import time
import urllib.error
import urllib.request
from contextlib import contextmanager

ADMIN = "an admin's token for this test"
PORTS = [int(os.environ["PORT"]), int(os.environ["PORT"]) + 1]
PROSE = "🥗" * 2000  # Each is sent as a 12-byte escape, the longest that a character can be.
CODES = [f"{n:040}" for n in range(300)]
ITEMS = [{"code": c, "title": PROSE, "points": 1_000_000, "is_critical": True} for c in CODES]
LARGEST_CHECKLIST = {
    "effective_from": "2020-01-01",
    "items": ITEMS,
    "thresholds": {"a": 300_000_000, "b": 2, "c": 1},
    "critical_cap": "C",
}


def call(token, path, body=None, expect=None, copy=0, method=None):
    request = urllib.request.Request(
        f"http://127.0.0.1:{PORTS[copy]}{path}",
        data=None if body is None else json.dumps(body).encode(),
        headers={"Authorization": f"Bearer {token}", "Content-Type": "application/json"},
        method=method,
    )
    try:
        response = urllib.request.urlopen(request, timeout=60)
    except urllib.error.HTTPError as refusal:
        response = refusal
    text = response.read()
    allowed = expect or [200 if body is None else 201]
    assert response.status in allowed, (path, response.status, text[:300])
    return response.status if expect else json.loads(text)


def wait_until_up(copy):
    for _ in range(300):
        try:
            return call(ADMIN, "/accounts", copy=copy)
        except OSError:
            time.sleep(0.1)
    raise SystemExit("the server didn't start")


def new_person(role):
    id = call(ADMIN, "/accounts", {"name": "🥗" * 200, "role": role})["id"]
    return id, call(ADMIN, f"/accounts/{id}/token", {})["token"]


class County:
    """Has the tokens of Sue the supervisor, Olga the owner, and Ida and Jon the inspectors."""

    def __init__(self):
        (_, self.sue), (self.olga_id, self.olga) = new_person("supervisor"), new_person("owner")
        (_, self.ida), (_, self.jon) = new_person("inspector"), new_person("inspector")

    def new_kitchen(self):
        """Registers a kitchen to Olga, and returns the path of its visits."""
        body = {"name": "🥗" * 200, "address": "🥗" * 200, "owner_id": self.olga_id}
        return f"/premises/{call(self.sue, '/premises', body)['id']}/inspections"


@contextmanager
def running_county():
    settings = [{**os.environ, "ADMIN_TOKEN": ADMIN, "PORT": str(port)} for port in PORTS]
    servers = [subprocess.Popen([os.environ["PROGRAM"]], env=env) for env in settings]
    try:
        for copy in range(2):
            wait_until_up(copy)
        yield County()
    finally:
        for server in servers:
            server.terminate()
            server.wait()
