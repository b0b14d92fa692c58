#!/usr/bin/env python3
"""The largest merge. It needs PROGRAM, PORT and an empty DATABASE_URL."""
import pathlib
import sys

sys.path.insert(0, str(pathlib.Path(__file__).resolve().parent.parent / "test"))
from harness.server import serving
from harness.towns import MAX_LINKS, largest_town

MERGED_PLANS = 100


def try_stars(town):
    """The most plans, each with the most streets, which all pass the duplicate."""
    duplicate, into, *others = town.junctions
    rays = [[duplicate, end] if end % 2 else [end, duplicate] for end in others[:MAX_LINKS]]
    plan = town.enter("star", rays)
    town.send("POST", f"{plan}/masters", {"junction": duplicate})
    copies = [town.add_copy(plan) for _ in range(MERGED_PLANS)]

    merge = ("POST", f"{town.path}/junctions/{duplicate}/merge", {"into": into})
    assert town.refusal(*merge) == "too_large"

    greens = town.greens(plan)
    greens[into] = greens.pop(duplicate)
    town.send("DELETE", plan)
    town.send(*merge)
    for copy in copies:
        assert town.greens(copy) == greens and town.send("GET", copy)["revision"] == 1


with serving(timeout=300):
    try_stars(largest_town())
