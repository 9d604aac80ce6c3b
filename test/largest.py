#!/usr/bin/env python3
"""Sends the largest checklist, report, appeal, decision, void and replacement through two copies of
the server that share a database. Races the copies for a re-inspection, for a place in one day, to
void and replace a report, and to appeal as a kitchen's owner is corrected."""
import json
import os
import subprocess
import time
import urllib.error
import urllib.request
from concurrent.futures import ThreadPoolExecutor

ADMIN = "an admin's token for this test"
PORTS = [int(os.environ["PORT"]), int(os.environ["PORT"]) + 1]
PROSE = "🥗" * 2000  # Each is sent as a 12-byte escape, the longest that a character can be.
CODES = [f"{n:040}" for n in range(300)]


def call(token, path, body=None, expect=None, copy=0, method=None):
    request = urllib.request.Request(
        f"http://127.0.0.1:{PORTS[copy]}{path}",
        data=None if body is None else json.dumps(body).encode(),
        headers={"Authorization": f"Bearer {token}", "Content-Type": "application/json"},
        method=method,
    )
    try:
        response = urllib.request.urlopen(request, timeout=60)
    except urllib.error.HTTPError as refusal:
        response = refusal
    text = response.read()
    allowed = expect or [200 if body is None else 201]
    assert response.status in allowed, (path, response.status, text[:300])
    return response.status if expect else json.loads(text)


def wait_until_up(copy):
    for _ in range(300):
        try:
            return call(ADMIN, "/accounts", copy=copy)
        except OSError:
            time.sleep(0.1)
    raise SystemExit("the server didn't start")


def new_person(role):
    id = call(ADMIN, "/accounts", {"name": "🥗" * 200, "role": role})["id"]
    return id, call(ADMIN, f"/accounts/{id}/token", {})["token"]


def check():
    (_, sue), (olga_id, olga) = new_person("supervisor"), new_person("owner")
    (_, ida), (_, jon) = new_person("inspector"), new_person("inspector")

    items = [{"code": c, "title": PROSE, "points": 1_000_000, "is_critical": True} for c in CODES]
    checklist = {
        "effective_from": "2020-01-01",
        "items": items,
        "thresholds": {"a": 300_000_000, "b": 2, "c": 1},
        "critical_cap": "C",
    }
    call(sue, "/checklists", {**checklist, "items": items + [{**items[0], "code": "x"}]}, [400])
    mistaken = call(sue, "/checklists", checklist)["id"]
    call(sue, f"/checklists/{mistaken}", expect=[204], method="DELETE")
    call(sue, "/checklists", checklist)
    assert call(olga, "/checklists/in-force", copy=1)["items"] == items

    def new_kitchen():
        body = {"name": "🥗" * 200, "address": "🥗" * 200, "owner_id": olga_id}
        return f"/premises/{call(sue, '/premises', body)['id']}/inspections"

    visits = new_kitchen()
    findings = [{"item": c, "passed": False, "note": PROSE} for c in CODES]
    call(ida, visits, {"visited_on": "2020-02-01", "findings": findings})
    second = call(jon, visits, {"visited_on": "2020-02-02", "findings": findings}, copy=1)
    assert (second["score"], second["grade"]) == (0, "F")

    repeated, query = [], ""
    while query is not None:
        page = call(sue, f"/reports/repeat-critical-failures{query}")
        repeated += [row["item"] for row in page["items"]]
        query = page.get("next") and f"?after={page['next']}"
    assert sorted(repeated) == CODES

    inspection = f"/inspections/{second['id']}"
    call(olga, f"{inspection}/appeal", {"items": CODES, "reason": PROSE})
    call(sue, f"{inspection}/appeal/decision", {"overturned": CODES, "reason": PROSE})
    shown = call(olga, inspection, copy=1)
    assert (shown["grade"], shown["original_grade"]) == ("A", "F")
    assert shown["findings"] == findings

    call(sue, f"{inspection}/void", {"reason": PROSE})
    again = {"visited_on": "2020-02-02", "findings": findings, "replaces": second["id"]}
    replacement = call(jon, visits, again, copy=1)
    shown = call(olga, inspection)
    assert shown["findings"] == findings and shown["void"]["reason"] == PROSE
    assert shown["replaced_by"] == replacement["id"]
    assert (replacement["grade"], replacement["carried_over"]) == ("A", CODES)

    inspection = f"/inspections/{replacement['id']}"
    call(olga, f"{inspection}/appeal", {"items": CODES, "reason": PROSE})
    shown = call(sue, f"{inspection}/appeal/decision", {"overturned": [], "reason": PROSE})
    assert (shown["grade"], shown["original_grade"]) == ("A", "F")

    third = {"visited_on": "2020-02-03", "findings": findings}
    call(jon, visits, third, [409])
    assert call(jon, visits, {**third, "record_anyway": True})["reinspection_of"] is None

    passes = [{**finding, "passed": True} for finding in findings]
    slip = call(ida, new_kitchen(), {"visited_on": "2020-02-03", "findings": passes})
    shown = call(ida, f"/inspections/{slip['id']}/void", {"reason": PROSE}, copy=1)
    assert shown["findings"] == passes and shown["void"]["reason"] == PROSE

    # Each of Ida's poor reports is saved only if it's for an earlier day than any saved before it.
    brief = [{"item": c, "passed": False} for c in CODES]
    for _ in range(3):
        visits = new_kitchen()

        def send(n):
            report = {"visited_on": f"2020-03-0{6 - n}", "findings": brief}
            return call(ida, visits, report, [201, 409], copy=n % 2)

        with ThreadPoolExecutor(6) as pool:
            statuses = list(pool.map(send, range(6)))
        ids = [visit["id"] for visit in call(olga, visits)["items"]]
        assert statuses[-1] == 201 and len(ids) == statuses.count(201) and ids == sorted(ids)

    inspectors = [ida, jon, new_person("inspector")[1]]
    clean = {"visited_on": "2020-04-01", "findings": [{"item": c, "passed": True} for c in CODES]}
    for same_day, saved in [(None, 1), ("before", 12), ("after", 12)]:
        visits = new_kitchen()

        def send(n):
            report = {**clean, "same_day": same_day}
            return call(inspectors[n % 3], visits, report, [201, 409], copy=n % 2)

        with ThreadPoolExecutor(12) as pool:
            assert list(pool.map(send, range(12))).count(201) == saved
        ids = [visit["id"] for visit in call(olga, visits)["items"]]
        assert len(ids) == saved and ids == sorted(ids, reverse=same_day == "after")

    omar_id, _ = new_person("owner")
    for n in range(20):
        visits = new_kitchen()
        id = call(ida, visits, {"visited_on": "2020-05-01", "findings": brief})["id"]
        owner, appeal = visits.replace("inspections", "owner"), {"items": CODES, "reason": PROSE}
        with ThreadPoolExecutor(2) as pool:
            appealed = pool.submit(call, olga, f"/inspections/{id}/appeal", appeal, [201, 404])
            time.sleep(n / 2000)
            corrected = pool.submit(call, sue, owner, {"owner_id": omar_id}, [200, 409], copy=1)
        assert (appealed.result(), corrected.result()) in [(201, 409), (404, 200)]

    def race(tokens, path, body):
        def send(n):
            return call(tokens[n], path, body, [201, 409], copy=n % 2)

        with ThreadPoolExecutor(len(tokens)) as pool:
            assert list(pool.map(send, range(len(tokens)))).count(201) == 1

    # This chain of replacements fills a page of the voided inspections.
    (_, sam), visits, voided = new_person("supervisor"), new_kitchen(), []
    latest = call(ida, visits, clean)["id"]
    for _ in range(100):
        race([sue, sam, ida], f"/inspections/{latest}/void", {"reason": PROSE})
        race([ida, ida], visits, {**clean, "replaces": latest})
        voided.insert(0, latest)
        latest = call(olga, f"/inspections/{latest}")["replaced_by"]
    rows = call(sue, "/reports/voided-inspections")["items"]
    assert [row["inspection_id"] for row in rows] == voided


servers = [
    subprocess.Popen([os.environ["PROGRAM"]], env={**os.environ, "ADMIN_TOKEN": ADMIN, "PORT": str(p)})
    for p in PORTS
]
try:
    for copy in range(2):
        wait_until_up(copy)
    check()
finally:
    for server in servers:
        server.terminate()
        server.wait()
