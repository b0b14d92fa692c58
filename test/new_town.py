#!/usr/bin/env python3
"""Has a new town work on a large plan, before Postgres has counted any of that town's rows.

src/steering.stet says why that can make a statement slow, and what to do if this fails.
"""
from harness.postgres import freeze_statistics, psql, reads
from harness.server import serving
from harness.towns import CYCLE, MAX_LINKS, Town, check_review, id_of, street

RING = 1000  # About as many links as fit in one request.
MERGED_PLANS = 100
STAR = 100  # The links in each of those.


def town_with_short_streets(count):
    """Returns a town and its plan, a chain of streets. The routes would take minutes to enter it."""
    town = Town(size=0)
    plan = town.add_plan(name="chain")
    town_id, plan_id = id_of(town.path), id_of(plan)
    ids = psql(f"""
        insert into junction (town_id, name)
        select {town_id}, n from generate_series(0, {count}) n returning id""")
    town.junctions = [int(each) for each in ids.split()]
    first = town.junctions[0]
    psql(f"""
        with added as (
          insert into street (town_id, plan_id, name, cycle)
          select {town_id}, {plan_id}, n, {CYCLE} from generate_series(1, {count}) n returning *)
        insert into link
          (town_id, street_id, position, from_id, to_id, offset_seconds, priority, is_dropped)
        select town_id, id, 0, {first} + name::int - 1, {first} + name::int, 5, 0, false from added""")
    return town, plan


def work(town, plan):
    """Calls each route that reads or writes a plan's streets, links or junctions."""
    ring = street(0, town.junctions[:RING] + town.junctions[:1])
    added = f"{plan}/streets/{town.send('POST', f'{plan}/streets', ring)['id']}"
    town.send("PUT", added, ring)
    weakest = check_review(town, plan)[0]
    town.send("PATCH", f"{plan}/links/{weakest}", {"is_dropped": True, "tolerance": 0})
    town.send("POST", f"{plan}/masters", {"junction": town.junctions[7]})
    copy = town.add_copy(plan)
    town.send("PUT", f"{copy}/cycle", {"cycle": 80})

    junctions = f"{town.path}/junctions"
    town.send("PUT", f"{junctions}/{town.junctions[5]}", {"name": "renamed"})
    town.send("DELETE", f"{junctions}/{town.send('POST', junctions, {'name': 'spare'})['id']}")

    town.send("DELETE", added)
    town.approve(plan, 200)
    assert check_review(town, plan) == []
    town.send("DELETE", copy)


def fit(town, plan):
    """Closes a chain of 5 s links into a ring, which only agrees if each of them takes 6 s."""
    psql(f"update link set tolerance = 1 where town_id = {id_of(town.path)}")
    way_back = {"to": town.junctions[0], "offset": -6 * (RING - 1) % 3600}
    body = {"name": "back", "cycle": CYCLE, "start": town.junctions[-1], "links": [way_back]}
    town.send("POST", f"{plan}/streets", body)
    town.send("GET", f"{plan}/fit/cycles?from=3599&to=3600")
    saved = town.send("POST", f"{plan}/fit", {"revision": 1, "cycle": 3600})
    assert saved["total_shift"] == RING - 1


def town_with_duplicate():
    """Every link passes the town's first junction, in the most plans that a merge may change."""
    town = Town(size=2 + STAR // 2)
    duplicate, _, *others = town.junctions
    plan = town.enter("star", [[duplicate] + [stop for end in others for stop in (end, duplicate)]])
    for _ in range(MERGED_PLANS - 1):
        town.add_copy(plan)
    return town


def one_short_chain():
    town_with_short_streets(20)


def copies_of_longest_chain():
    town, source = town_with_short_streets(MAX_LINKS)
    for _ in range(3):
        town.add_copy(source)


def towns_with_short_chains():
    for _ in range(30):
        town_with_short_streets(20)


costs, fit_costs = {}, {}
for add_others in [one_short_chain, copies_of_longest_chain, towns_with_short_chains]:
    with serving():
        add_others()
    freeze_statistics()

    before = reads().rows
    with serving():
        work(*town_with_short_streets(MAX_LINKS - RING))
    costs[add_others.__name__] = (reads().rows - before) // MAX_LINKS

    before = reads().rows
    with serving():
        fit(*town_with_short_streets(RING - 1))
    fit_costs[add_others.__name__] = (reads().rows - before) // RING

# One statement that pairs each street with each link would read at least 1,600 rows a link.
print(f"Rows read for each link: {costs}")
assert max(costs.values()) < 500

# In the fitted plan, that would be at least 500.
print(f"Rows read for each fitted link: {fit_costs}")
assert max(fit_costs.values()) < 250

# This comes last, since its plans would add to the counts above. Postgres reads all of so small a
# table whenever it checks a row's plan.
with serving():
    town = town_with_duplicate()

before = reads().rows
with serving():
    town.send("POST", f"{town.path}/junctions/{town.junctions[0]}/merge", {"into": town.junctions[1]})
merge_cost = (reads().rows - before) // (MERGED_PLANS * STAR)

# A statement for each plan that reads all of the duplicate's links would add at least 50.
print(f"Rows read for each merged link: {merge_cost}")
assert merge_cost < 50
