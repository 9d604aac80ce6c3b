#!/usr/bin/env python3
"""Races two copies of the server that share a database, under the largest checklist."""
import time
from concurrent.futures import ThreadPoolExecutor

from two_copies import CODES, LARGEST_CHECKLIST, PROSE, call, new_person, running_county

FAILS = [{"item": c, "passed": False} for c in CODES]
CLEAN = {"visited_on": "2020-04-01", "findings": [{"item": c, "passed": True} for c in CODES]}


def race_poor_reports(here):
    """Each of Ida's is saved only if it's for an earlier day than any saved before it."""
    for _ in range(3):
        visits = here.new_kitchen()

        def send(n):
            report = {"visited_on": f"2020-03-0{6 - n}", "findings": FAILS}
            return call(here.ida, visits, report, [201, 409], copy=n % 2)

        with ThreadPoolExecutor(6) as pool:
            statuses = list(pool.map(send, range(6)))
        ids = [visit["id"] for visit in call(here.olga, visits)["items"]]
        assert statuses[-1] == 201 and len(ids) == statuses.count(201) and ids == sorted(ids)


def race_for_one_day(here):
    inspectors = [here.ida, here.jon, new_person("inspector")[1]]
    for same_day, saved in [(None, 1), ("before", 12), ("after", 12)]:
        visits = here.new_kitchen()

        def send(n):
            report = {**CLEAN, "same_day": same_day}
            return call(inspectors[n % 3], visits, report, [201, 409], copy=n % 2)

        with ThreadPoolExecutor(12) as pool:
            assert list(pool.map(send, range(12))).count(201) == saved
        ids = [visit["id"] for visit in call(here.olga, visits)["items"]]
        assert len(ids) == saved and ids == sorted(ids, reverse=same_day == "after")


def race_appeal_with_new_owner(here):
    to_omar = {"owner_id": new_person("owner")[0]}
    for n in range(20):
        visits = here.new_kitchen()
        id = call(here.ida, visits, {"visited_on": "2020-05-01", "findings": FAILS})["id"]
        owner, appeal = visits.replace("inspections", "owner"), {"items": CODES, "reason": PROSE}
        with ThreadPoolExecutor(2) as pool:
            appealed = pool.submit(call, here.olga, f"/inspections/{id}/appeal", appeal, [201, 404])
            time.sleep(n / 2000)
            corrected = pool.submit(call, here.sue, owner, to_omar, [200, 409], copy=1)
        assert (appealed.result(), corrected.result()) in [(201, 409), (404, 200)]


def expect_one_saved(tokens, path, body):
    def send(n):
        return call(tokens[n], path, body, [201, 409], copy=n % 2)

    with ThreadPoolExecutor(len(tokens)) as pool:
        assert list(pool.map(send, range(len(tokens)))).count(201) == 1


def race_voids_and_replacements(here):
    """This chain of replacements fills a page of the voided inspections."""
    (_, sam), visits, voided = new_person("supervisor"), here.new_kitchen(), []
    latest = call(here.ida, visits, CLEAN)["id"]
    for _ in range(100):
        expect_one_saved([here.sue, sam, here.ida], f"/inspections/{latest}/void", {"reason": PROSE})
        expect_one_saved([here.ida, here.ida], visits, {**CLEAN, "replaces": latest})
        voided.insert(0, latest)
        latest = call(here.olga, f"/inspections/{latest}")["replaced_by"]
    rows = call(here.sue, "/reports/voided-inspections")["items"]
    assert [row["inspection_id"] for row in rows] == voided


with running_county() as here:
    call(here.sue, "/checklists", LARGEST_CHECKLIST)
    race_poor_reports(here)
    race_for_one_day(here)
    race_appeal_with_new_owner(here)
    race_voids_and_replacements(here)
