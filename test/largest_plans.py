#!/usr/bin/env python3
"""Takes plans of the largest allowed size through the built server, and checks what it answers."""
from harness.server import serving
from harness.towns import CYCLE, MAX_LINKS, check_review, largest_town, street


def try_grid(town):
    """The most loops: 50 streets that cross 50 others."""
    rows = [town.junctions[at : at + 50] for at in range(0, 2500, 50)]
    plan = town.enter("grid", rows + [list(column) for column in zip(*rows)])
    assert len(check_review(town, plan)) > 2000
    assert town.approve(plan, 409)["code"] == "loop_mismatch"

    before, master = town.greens(plan), rows[31][17]
    town.send("POST", f"{plan}/masters", {"junction": master})
    assert town.greens(plan) == {at: (green - before[master]) % CYCLE for at, green in before.items()}

    copy = town.add_copy(plan)
    assert town.greens(copy) == town.greens(plan)
    town.send("PUT", f"{copy}/cycle", {"cycle": 80})
    town.send("DELETE", copy)


def try_ring(town):
    """The longest loop: one ring road with every link in it."""
    stops = town.junctions[:MAX_LINKS] + town.junctions[:1]
    plan = town.enter("ring", [stops[at : at + 1001] for at in range(0, MAX_LINKS, 1000)])
    assert town.refusal("POST", f"{plan}/streets", street(99, stops[:2])) == "over_quota"

    [weakest] = check_review(town, plan)
    assert len(town.send("GET", f"{plan}/mismatches/{weakest}")["steps"]) == MAX_LINKS
    town.send("PATCH", f"{plan}/links/{weakest}", {"is_dropped": True})
    assert check_review(town, plan) == []
    assert town.approve(plan, 200)["status"] == "approved"

    approved = town.send("GET", f"{plan}/timings")
    town.send("PUT", f"{town.path}/junctions/{stops[0]}", {"name": "renamed"})
    assert town.send("GET", f"{plan}/timings") == approved


with serving():
    town = largest_town()
    try_grid(town)
    try_ring(town)
