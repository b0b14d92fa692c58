#!/usr/bin/env python3
"""The limits that take minutes to reach. It needs PROGRAM, PORT and an empty DATABASE_URL."""
import pathlib
import sys

sys.path.insert(0, str(pathlib.Path(__file__).resolve().parent.parent / "test"))
from harness.server import serving
from harness.towns import MAX_JUNCTIONS, check_review, largest_town

MAX_PLANS = 10_000


def try_short_streets(town):
    """The most streets, junctions and groups: each link is a street that meets no other."""
    plan = town.enter("short", [town.junctions[at : at + 2] for at in range(0, MAX_JUNCTIONS, 2)])
    assert check_review(town, plan) == []
    assert town.approve(plan, 200)["status"] == "approved"

    copy = town.add_copy(plan)
    assert town.greens(copy) == town.greens(plan)
    town.send("PUT", f"{copy}/cycle", {"cycle": 80})
    town.send("DELETE", copy)


def try_most_plans(town):
    """The most drafts, which all pass a junction that's then renamed."""
    source = town.enter("small", [town.junctions[:3]])
    for _ in range(MAX_PLANS - len(town.send("GET", f"{town.path}/plans")["items"])):
        last = town.add_copy(source)
    assert town.refusal("POST", f"{town.path}/plans", {"name": "one more"}) == "over_quota"

    town.send("PUT", f"{town.path}/junctions/{town.junctions[1]}", {"name": "renamed"})
    assert town.send("GET", last)["revision"] == 1


with serving():
    town = largest_town()
    try_short_streets(town)
    try_most_plans(town)
