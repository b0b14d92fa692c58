#!/usr/bin/env python3
"""Grows a new town beside each of several histories, and counts what Postgres reads for it.

The statistics are from before the town began. One server runs throughout, so its sessions also keep
the query plans that they made while the town was small. If this fails, see src/steering.stet.
"""
from harness.postgres import empty_database, freeze_statistics, psql, reads
from harness.server import serving
from harness.towns import CYCLE, Town, id_of

STREETS = 1000
COPIES = 4

# Each is (towns, plans in a town, streets in a plan, links on a street).
HISTORIES = [
    (0, 0, 0, 0),
    (1, 1, 1, 1),
    (5, 1, 3, 2),
    (600, 1, 1, 1),
    (1, 600, 1, 1),
    (1, 1, 600, 1),
    (1, 1, 1, 600),
    (1, 120, 200, 1),
    (150, 3, 5, 4),
]


def fill(statements):
    """Adds rows that the routes would take minutes to enter."""
    psql(f"set enable_seqscan = off; set jit = off; {statements}")


def add_history(towns, plans, streets, links):
    """Each plan's streets lie end to end, along its town's junctions."""
    fill(f"""
        insert into town (name) select n from generate_series(1, {towns}) n;
        insert into junction (town_id, name)
        select id, n from town, generate_series(0, {streets * links}) n order by id, n;
        insert into plan (town_id, name) select id, n from town, generate_series(1, {plans}) n;
        with added as (
          insert into street (town_id, plan_id, name, cycle)
          select town_id, id, n, {CYCLE} from plan, generate_series(0, {streets} - 1) n
          order by id, n returning *)
        insert into link
          (town_id, street_id, position, from_id, to_id, offset_seconds, priority, is_dropped)
        select town_id, id, n, start + n, start + n + 1, 5, 0, false
        from added
          join (select town_id, min(id) as first from junction group by town_id) ends using (town_id),
          lateral (select first + name::int * {links} as start) street,
          generate_series(0, {links} - 1) n""")


def rows_and_pages_read():
    """Pages show a search through a whole index, which may return just one row."""
    return sum(reads())


def work(town, plan, hub, copies):
    """Copies the plan, and then renames and merges a junction that it passes."""
    for _ in range(copies):
        town.links(town.add_copy(plan))

    junctions = f"{town.path}/junctions"
    town.send("PUT", f"{junctions}/{hub}", {"name": "renamed"})
    into = town.send("POST", junctions, {"name": f"after {hub}"})["id"]
    town.send("POST", f"{junctions}/{hub}/merge", {"into": into})
    return into


def grow():
    town = Town(size=2)
    small, hub = town.enter("small", [town.junctions]), town.junctions[0]
    for _ in range(8):  # Postgres may keep a statement's sixth plan.
        town.send("GET", f"{small}/fit/cycles?from=90&to=90")
    for _ in range(8):
        hub = work(town, small, hub, 1)

    large = town.add_plan(name="large")
    town_id, plan_id = id_of(town.path), id_of(large)
    fill(f"""
        with ends as (
          insert into junction (town_id, name)
          select {town_id}, n from generate_series(1, {STREETS}) n returning id, name),
        added as (
          insert into street (town_id, plan_id, name, cycle)
          select {town_id}, {plan_id}, id, {CYCLE} from ends returning id, name)
        insert into link
          (town_id, street_id, position, from_id, to_id, offset_seconds, priority, is_dropped)
        select {town_id}, id, 0, {hub}, name::bigint, 5, 0, false from added""")
    work(town, large, hub, COPIES)


costs = {}
for history in HISTORIES:
    empty_database()
    with serving():
        add_history(*history)
        freeze_statistics()
        before = rows_and_pages_read()
        grow()
    costs[history] = (rows_and_pages_read() - before) // (STREETS * (1 + COPIES))

# To read even one plan's streets again for each link would add about 1,000.
print(f"Rows and pages read for each link: {costs}")
assert max(costs.values()) < 150
