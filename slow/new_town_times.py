#!/usr/bin/env python3
"""Times renames, merges and copies in towns that Postgres hasn't counted yet, on four idle cores.

It needs PROGRAM, PORT and an empty DATABASE_URL.
"""
import pathlib
import sys

sys.path.insert(0, str(pathlib.Path(__file__).resolve().parent.parent / "test"))
from harness.postgres import empty_database, freeze_statistics
from harness.server import serving, timing
from harness.towns import Town, street

MOST_SECONDS = 3


def with_copies(town, streets, count):
    """The names are short, since long ones put Postgres off their index."""
    plan = town.add_plan(name="first")
    for number, stops in enumerate(streets):
        town.send("POST", f"{plan}/streets", {**street(number, stops), "name": f"S{number}"})
    return [town.add_copy(plan) for _ in range(count)]


def towns_of_one_street():
    for _ in range(600):
        town = Town(size=2)
        with_copies(town, [town.junctions], 0)


def town_of_many_copies():
    town = Town(size=505)
    with_copies(town, [town.junctions[at : at + 2] for at in range(504)], 600)


def try_many_plans():
    town = Town(size=101)
    rows = [town.junctions[at : at + 10] for at in range(0, 100, 10)]
    copies = with_copies(town, rows + [list(column) for column in zip(*rows)], 1599)

    middle = f"{town.path}/junctions/{rows[5][5]}"
    town.send("PUT", middle, {"name": "renamed"})
    assert town.refusal("POST", f"{middle}/merge", {"into": town.junctions[100]}) == "too_large"
    assert all(town.send("GET", copy)["revision"] == 1 for copy in copies)


def try_large_plans():
    town = Town(size=1502)
    hub, unused = town.junctions[0], town.junctions[-1]
    starts = [hub] * 150 + town.junctions[150:1500]
    copies = with_copies(town, list(zip(starts, town.junctions[1:])), 15)

    town.send("PUT", f"{town.path}/junctions/{hub}", {"name": "renamed"})
    town.send("POST", f"{town.path}/junctions/{hub}/merge", {"into": unused})
    assert all(town.send("GET", copy)["revision"] == 2 for copy in copies)


late = []
for add_others, trial in [
    (town_of_many_copies, try_many_plans),
    (town_of_many_copies, try_large_plans),
    (towns_of_one_street, try_large_plans),
]:
    empty_database()
    with serving():
        add_others()
        freeze_statistics()
        with timing() as slowest:
            trial()
        late += [(route, round(took, 1)) for route, took in slowest.items() if took > MOST_SECONDS]

assert not late, late
