#!/usr/bin/env python3
"""Has staff race each other on the built server, where Postgres's own locks set the order."""
import random
import time
from concurrent.futures import ThreadPoolExecutor

from harness.postgres import deadlocks, psql
from harness.server import ADMIN, call, request, serving

ROUNDS = 20
ENGINEER = {"duty": "engineer"}


def at_once(*requests):
    with ThreadPoolExecutor(len(requests)) as pool:
        return list(pool.map(lambda each: request(*each).status, requests))


class Staff:
    """A member of staff who is also an engineer of town 1."""

    def __init__(self):
        self.id = call(ADMIN, "POST", "/accounts", {"name": "staff", "role": "staff"})["id"]
        self.path, self.seat = f"/accounts/{self.id}", f"/towns/1/members/{self.id}"
        self.token = call(ADMIN, "POST", f"{self.path}/token")["token"]
        call(ADMIN, "PUT", self.seat, ENGINEER)

    def new_plan(self):
        return self.token, "POST", "/towns/1/plans", {"name": "plan"}


def change_each_other():
    ann, bo = Staff(), Staff()
    duties = [(by.token, "PUT", whose.seat, ENGINEER) for by in (ann, bo) for whose in (ann, bo)]
    assert at_once(ann.new_plan(), bo.new_plan(), *duties) == [201] * 2 + [204] * 4

    ended = at_once((ann.token, "POST", f"{bo.path}/token"), (bo.token, "POST", f"{ann.path}/token"))
    assert sorted(ended) == [201, 401], ended


def listed(account):
    page = call(ADMIN, "GET", "/accounts")
    while page["items"][-1]["id"] < account:
        page = call(ADMIN, "GET", f"/accounts?after={page['next']}")
    return next(each for each in page["items"] if each["id"] == account)


def close_each_other():
    ann, bo = Staff(), Staff()
    ended = at_once((ann.token, "DELETE", bo.path), (bo.token, "DELETE", ann.path))
    assert sorted(ended) == [204, 401], ended
    assert [listed(each.id)["is_closed"] for each in (ann, bo)] == [s == 401 for s in ended]


def close_one_who_resists():
    """The leaver keeps writing, and they and a second account keep renewing their token and duty."""
    leaver, second = Staff(), Staff()
    tokens, is_over = [leaver.token], False

    def repeat(by, method, path, body=None):
        while not is_over:
            status, reply = request(by.token, method, path, body)
            assert status in (201, 204, 401) or reply.get("code") == "account_closed", reply
            if status == 201 and "token" in reply:
                leaver.token = reply["token"]
                tokens.append(reply["token"])

    with ThreadPoolExecutor(6) as pool:
        loops = [pool.submit(repeat, leaver, *leaver.new_plan()[1:]) for _ in range(2)]
        for by in (leaver, second):
            loops.append(pool.submit(repeat, by, "POST", f"{leaver.path}/token"))
            loops.append(pool.submit(repeat, by, "PUT", leaver.seat, ENGINEER))
        try:
            time.sleep(random.uniform(0, 0.05))
            assert request(ADMIN, "DELETE", leaver.path).status == 204
            plans = psql("select count(*) from plan")
        finally:
            is_over = True

    for each in loops:
        each.result()
    assert psql("select count(*) from plan") == plans
    assert {request(token, "GET", "/towns").status for token in tokens} == {401}
    account = listed(leaver.id)
    assert account["is_closed"] and not account["has_token"] and account["duties"] == [], account


with serving():
    call(ADMIN, "POST", "/towns", {"name": "Steyr"})
    for _ in range(ROUNDS):
        change_each_other()
        close_each_other()
        close_one_who_resists()

# A deadlock is retried, but for a second it holds up whoever wants to end one of those tokens.
found = deadlocks()
assert found == 0, f"{found} deadlocks"
