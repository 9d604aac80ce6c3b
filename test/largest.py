#!/usr/bin/env python3
"""Sends the largest checklist, report, appeal, decision, void and replacement through two copies of
the server that share a database."""
from two_copies import CODES, ITEMS, LARGEST_CHECKLIST, PROSE, call, running_county

FAILS = [{"item": c, "passed": False, "note": PROSE} for c in CODES]


def publish(here):
    too_many = ITEMS + [{**ITEMS[0], "code": "x"}]
    call(here.sue, "/checklists", {**LARGEST_CHECKLIST, "items": too_many}, [400])
    mistaken = call(here.sue, "/checklists", LARGEST_CHECKLIST)["id"]
    call(here.sue, f"/checklists/{mistaken}", expect=[204], method="DELETE")
    call(here.sue, "/checklists", LARGEST_CHECKLIST)
    assert call(here.olga, "/checklists/in-force", copy=1)["items"] == ITEMS


def fail_every_item_twice(here, visits):
    """Returns the id of the second report, which is Jon's."""
    call(here.ida, visits, {"visited_on": "2020-02-01", "findings": FAILS})
    second = call(here.jon, visits, {"visited_on": "2020-02-02", "findings": FAILS}, copy=1)
    assert (second["score"], second["grade"]) == (0, "F")

    repeated, query = [], ""
    while query is not None:
        page = call(here.sue, f"/reports/repeat-critical-failures{query}")
        repeated += [row["item"] for row in page["items"]]
        query = page.get("next") and f"?after={page['next']}"
    assert sorted(repeated) == CODES
    return second["id"]


def win_appeal(here, id):
    inspection = f"/inspections/{id}"
    call(here.olga, f"{inspection}/appeal", {"items": CODES, "reason": PROSE})
    call(here.sue, f"{inspection}/appeal/decision", {"overturned": CODES, "reason": PROSE})
    shown = call(here.olga, inspection, copy=1)
    assert (shown["grade"], shown["original_grade"]) == ("A", "F")
    assert shown["findings"] == FAILS


def void_and_replace(here, visits, id):
    """Returns the id of the replacement, which carries every item over."""
    inspection = f"/inspections/{id}"
    call(here.sue, f"{inspection}/void", {"reason": PROSE})
    again = {"visited_on": "2020-02-02", "findings": FAILS, "replaces": id}
    replacement = call(here.jon, visits, again, copy=1)
    shown = call(here.olga, inspection)
    assert shown["findings"] == FAILS and shown["void"]["reason"] == PROSE
    assert shown["replaced_by"] == replacement["id"]
    assert (replacement["grade"], replacement["carried_over"]) == ("A", CODES)
    return replacement["id"]


def lose_appeal(here, id):
    inspection = f"/inspections/{id}"
    call(here.olga, f"{inspection}/appeal", {"items": CODES, "reason": PROSE})
    shown = call(here.sue, f"{inspection}/appeal/decision", {"overturned": [], "reason": PROSE})
    assert (shown["grade"], shown["original_grade"]) == ("A", "F")


def record_anyway(here, visits):
    third = {"visited_on": "2020-02-03", "findings": FAILS}
    call(here.jon, visits, third, [409])
    assert call(here.jon, visits, {**third, "record_anyway": True})["reinspection_of"] is None


def void_own_report(here):
    passes = [{**finding, "passed": True} for finding in FAILS]
    slip = call(here.ida, here.new_kitchen(), {"visited_on": "2020-02-03", "findings": passes})
    shown = call(here.ida, f"/inspections/{slip['id']}/void", {"reason": PROSE}, copy=1)
    assert shown["findings"] == passes and shown["void"]["reason"] == PROSE


with running_county() as here:
    publish(here)
    visits = here.new_kitchen()
    jons = fail_every_item_twice(here, visits)
    win_appeal(here, jons)
    lose_appeal(here, void_and_replace(here, visits, jons))
    record_anyway(here, visits)
    void_own_report(here)
