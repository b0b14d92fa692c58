#!/usr/bin/env python3
"""Sends the built server writes at the limit of a body's size, and past it, whole and in chunks."""
import itertools

from harness.server import ADMIN, request, serving
from harness.towns import Town

MAX_BODY = 65_536


def status_of(token, path, text, size, is_chunked, has_key):
    body = text.ljust(size).encode()
    chunks = (body[at : at + 4096] for at in range(0, size, 4096))
    key = f"{size}-{is_chunked}" if has_key else None
    return request(token, "POST", path, chunks if is_chunked else body, key).status


with serving():
    for manner in itertools.product([False, True], repeat=2):
        town = Town(size=2)
        plan, plans = town.enter("plan", [town.junctions]), f"{town.path}/plans"
        for write in [
            (town.engineer, plans, '{"name":"x"}'),
            (town.reviewer, f"{plan}/approval", '{"revision":1}'),
            (ADMIN, "/towns", '{"name":"x"}'),
        ]:
            before = town.send("GET", plans)
            for size in [MAX_BODY + 1, 100 * MAX_BODY]:
                status = status_of(*write, size, *manner)
                assert status == 413, (write[1], size, manner, status)
            assert town.send("GET", plans) == before
            assert status_of(*write, MAX_BODY, *manner) == (200 if "approval" in write[1] else 201)
