#!/usr/bin/env python3
"""Fits plans of 1,000 links on the built server, in the shapes that we've found to be slowest."""
import concurrent.futures
import random
import time

from harness.server import call, serving
from harness.towns import CYCLE, Town, check_review

MAX_FITTED = 1000
SEARCH = "fit/cycles?from=60&to=120"


def in_time(work):
    began = time.monotonic()
    result = work()
    assert time.monotonic() - began < 10
    return result


def enter(town, streets, wanted):
    """Each street is a list of junctions, and `wanted` gives the offset between two of them."""
    plan = town.add_plan(name="plan")
    for number, stops in enumerate(streets):
        links = [
            {"to": to, "offset": wanted(at, to), "tolerance": random.randint(7, 21)}
            for at, to in zip(stops, stops[1:])
        ]
        body = {"name": str(number), "cycle": CYCLE, "start": stops[0], "links": links}
        town.send("POST", f"{plan}/streets", body)
    return plan


def any_offset(*_):
    return random.randint(-1000, 1000)


def tangle(town):
    """A road through 500 junctions, and as many shortcuts, so each search of the network is long."""
    road = town.junctions[:500]
    return [road] + [random.sample(road, 2) for _ in range(MAX_FITTED - 499)]


def grid(town):
    rows = [town.junctions[at : at + 22] for at in range(0, 22 * 23, 22)]
    return rows + [list(column) for column in zip(*rows)]


def ring(town):
    return [town.junctions + town.junctions[:1]]


def try_fit(town, streets):
    """Searches for a cycle, saves a fit, and checks rules 11 and 12."""
    plan = enter(town, streets, any_offset)
    before = town.links(plan)
    found = in_time(lambda: town.send("GET", f"{plan}/{SEARCH}"))
    tried = next(each for each in found["items"] if each["cycle"] == CYCLE)
    shown = in_time(lambda: town.send("GET", f"{plan}/fit"))
    assert (shown["misfits"], shown["total_shift"]) == (tried["misfits"], tried["total_shift"])

    body = {"revision": found["revision"], "cycle": CYCLE}
    saved = in_time(lambda: town.send("POST", f"{plan}/fit", body))
    assert saved == {**shown, "revision": shown["revision"] + 1}
    assert len(saved["links"]) == len(before)
    assert town.links(plan) == [
        {**link, "offset": each["offset"]} for link, each in zip(before, saved["links"])
    ]
    for link in town.links(plan):
        assert abs(link["offset"] - link["wanted_offset"]) <= link["tolerance"]
    assert check_review(town, plan) == [each["link"] for each in saved["links"] if each["needs"]]
    return plan


def try_agreement(town):
    """Rule 13."""
    greens = {junction: any_offset() for junction in town.junctions}
    plan = enter(town, tangle(town), lambda at, to: (greens[to] - greens[at]) % CYCLE)
    fit = in_time(lambda: town.send("GET", f"{plan}/fit"))
    assert (fit["misfits"], fit["total_shift"], len(fit["links"])) == (0, 0, MAX_FITTED)


def try_searches_at_once(town, plan):
    """They all get the same answer, and the plan can be changed meanwhile."""
    with concurrent.futures.ThreadPoolExecutor(3) as pool:
        searches = [pool.submit(call, town.reviewer, "GET", f"{plan}/{SEARCH}") for _ in range(3)]
        town.send("POST", f"{plan}/masters", {"junction": town.junctions[1]})
        items = [search.result()["items"] for search in searches]
    assert len(items[0]) == 61 and items[0] == items[1] == items[2]


with serving():
    town = Town(size=MAX_FITTED)
    plans = [try_fit(town, shape(town)) for shape in [tangle, grid, ring]]
    try_agreement(town)
    try_searches_at_once(town, plans[0])
