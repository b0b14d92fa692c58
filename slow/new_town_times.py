#!/usr/bin/env python3
"""Times renames, merges and copies in towns that Postgres hasn't counted yet, on four idle cores.

It needs PROGRAM, PORT and an empty DATABASE_URL.
"""
import pathlib
import sys

sys.path.insert(0, str(pathlib.Path(__file__).resolve().parent.parent / "test"))
from largest_plans import Town, psql, serving, slowest, street

MOST_SECONDS = 3
TABLES = ["junction", "plan", "street", "link", "approved_light"]


def with_copies(town, streets, count):
    """The names are short, since long ones put Postgres off their index."""
    plan = town.add_plan(name="first")
    for number, stops in enumerate(streets):
        town.send("POST", f"{plan}/streets", {**street(number, stops), "name": f"S{number}"})
    return [town.add_plan(name="copy", copy_of=int(plan.split("/")[-1])) for _ in range(count)]


def many_small_towns():
    for _ in range(600):
        town = Town(size=2)
        with_copies(town, [town.junctions], 0)


def one_large_town():
    town = Town(size=505)
    with_copies(town, [town.junctions[at : at + 2] for at in range(504)], 600)


def try_many_plans():
    town = Town(size=101)
    rows = [town.junctions[at : at + 10] for at in range(0, 100, 10)]
    copies = with_copies(town, rows + [list(column) for column in zip(*rows)], 1599)

    middle = f"{town.path}/junctions/{rows[5][5]}"
    town.send("PUT", middle, {"name": "renamed"})
    assert town.refusal("POST", f"{middle}/merge", {"into": town.junctions[100]}) == "too_large"
    assert all(town.send("GET", copy)["revision"] == 1 for copy in copies)


def try_large_plans():
    town = Town(size=1502)
    hub, unused = town.junctions[0], town.junctions[-1]
    starts = [hub] * 150 + town.junctions[150:1500]
    copies = with_copies(town, list(zip(starts, town.junctions[1:])), 15)

    town.send("PUT", f"{town.path}/junctions/{hub}", {"name": "renamed"})
    town.send("POST", f"{town.path}/junctions/{hub}/merge", {"into": unused})
    assert all(town.send("GET", copy)["revision"] == 2 for copy in copies)


late = []
for add_others, trial in [
    (one_large_town, try_many_plans),
    (one_large_town, try_large_plans),
    (many_small_towns, try_large_plans),
]:
    psql("set client_min_messages = warning; drop schema public cascade; create schema public")
    with serving():
        add_others()
        psql("".join(f"alter table {table} set (autovacuum_enabled = false);" for table in TABLES))
        psql(f"analyze {', '.join(TABLES)}")
        slowest.clear()
        trial()
        late += [(route, round(took, 1)) for route, took in slowest.items() if took > MOST_SECONDS]

assert not late, late
