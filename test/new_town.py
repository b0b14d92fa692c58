#!/usr/bin/env python3
"""Has a new town work on a large plan, before Postgres has counted any of that town's rows.

Postgres then expects one row wherever the town is named, so any join looks cheap to it.
"""
import os
import subprocess
import time

from largest_plans import CYCLE, MAX_LINKS, Town, serving

TABLES = ["junction", "plan", "street", "link", "approved_light"]


def psql(statements):
    command = ["psql", os.environ["DATABASE_URL"], "-XAtq", "-c", statements]
    return subprocess.run(command, check=True, stdout=subprocess.PIPE, text=True).stdout


def id_of(path):
    return int(path.split("/")[-1])


def town_with_short_streets(count):
    """Returns a town and its plan, a chain of streets. The routes would take minutes to enter it."""
    town = Town(size=0)
    plan = town.add_plan(name="chain")
    town_id, plan_id = id_of(town.path), id_of(plan)
    ids = psql(f"""
        insert into junction (town_id, name)
        select {town_id}, n from generate_series(0, {count}) n returning id""")
    town.junctions = [int(each) for each in ids.split()]
    first = town.junctions[0]
    psql(f"""
        with added as (
          insert into street (town_id, plan_id, name, cycle)
          select {town_id}, {plan_id}, n, {CYCLE} from generate_series(1, {count}) n returning *)
        insert into link
          (town_id, street_id, position, from_id, to_id, offset_seconds, priority, is_dropped)
        select town_id, id, 0, {first} + name::int - 1, {first} + name::int, 5, 0, false from added""")
    return town, plan


def rows_read():
    """Counts rows and not seconds, so that the machine's speed doesn't matter."""
    time.sleep(1)  # A session reports its counts as it ends.
    return int(psql("""
        select (select sum(seq_tup_read) from pg_stat_user_tables)
          + (select sum(idx_tup_read) from pg_stat_user_indexes)"""))


def work(town, plan):
    town.send("PUT", f"{town.path}/junctions/{town.junctions[5]}", {"name": "renamed"})
    town.send("PUT", f"{plan}/cycle", {"cycle": 80})
    town.approve(plan, 200)


with serving():
    psql("".join(f"alter table {table} set (autovacuum_enabled = false);" for table in TABLES))
    older, source = town_with_short_streets(MAX_LINKS)
    for _ in range(3):
        older.add_plan(name="copy", copy_of=id_of(source))

psql(f"analyze {', '.join(TABLES)}")
before = rows_read()
with serving():
    work(*town_with_short_streets(MAX_LINKS))

# One statement that pairs each street with each link would read at least 2,500 rows a link.
per_link = (rows_read() - before) // MAX_LINKS
print(f"{per_link} rows were read for each link")
assert per_link < 500
