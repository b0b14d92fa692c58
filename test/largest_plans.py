#!/usr/bin/env python3
"""Takes plans of the largest allowed size through the built server, and checks what it answers."""
import contextlib
import http.client
import json
import os
import random
import secrets
import subprocess
import time

MAX_JUNCTIONS = 10_000
MAX_LINKS = 5000
CYCLE = 90
ADMIN = secrets.token_hex(16)

connection = http.client.HTTPConnection("127.0.0.1", int(os.environ["PORT"]), timeout=60)
slowest = {}


def call(token, method, path, body=None, status=(200, 201, 204)):
    began = time.monotonic()
    headers = {"authorization": f"Bearer {token}", "content-type": "application/json"}
    connection.request(method, path, None if body is None else json.dumps(body), headers)
    reply = connection.getresponse()
    text = reply.read()
    route = method + " " + "/".join(":id" if part.isdigit() else part for part in path.split("/"))
    slowest[route] = max(slowest.get(route, 0), time.monotonic() - began)
    assert reply.status in status, (method, path, reply.status, text[:300])
    return json.loads(text) if text else None


def psql(statements):
    command = ["psql", os.environ["DATABASE_URL"], "-XAtq", "-c", statements]
    return subprocess.run(command, check=True, stdout=subprocess.PIPE, text=True).stdout


def wait_until_up():
    for _ in range(600):
        try:
            connection.request("GET", "/healthz")
            reply = connection.getresponse()
            reply.read()
            if reply.status == 200:
                return
        except OSError:
            connection.close()
        time.sleep(0.1)
    raise SystemExit("the server didn't start")


def long_name(number):
    return str(number).ljust(100, "ß")


class Town:
    def __init__(self, size=MAX_JUNCTIONS):
        self.path = f"/towns/{call(ADMIN, 'POST', '/towns', {'name': 'Wien'})['id']}"
        self.engineer, self.reviewer = self.appoint("engineer"), self.appoint("reviewer")
        self.junctions = [
            self.send("POST", f"{self.path}/junctions", {"name": long_name(n)})["id"]
            for n in range(size)
        ]

    def appoint(self, duty):
        account = call(ADMIN, "POST", "/accounts", {"name": duty, "role": "member"})["id"]
        call(ADMIN, "PUT", f"{self.path}/members/{account}", {"duty": duty})
        return call(ADMIN, "POST", f"/accounts/{account}/token")["token"]

    def send(self, method, path, body=None):
        return call(self.engineer, method, path, body)

    def refusal(self, method, path, body):
        return call(self.engineer, method, path, body, status=[409])["code"]

    def add_plan(self, **body):
        return f"{self.path}/plans/{self.send('POST', self.path + '/plans', body)['id']}"

    def enter(self, name, streets):
        """Makes a plan of streets that are each a list of junctions, with random offsets."""
        plan = self.add_plan(name=name)
        for number, stops in enumerate(streets):
            self.send("POST", f"{plan}/streets", street(number, stops))
        return plan

    def links(self, plan):
        streets = self.send("GET", f"{plan}/streets")["streets"]
        return [link for each in streets for link in each["links"]]

    def greens(self, plan):
        groups = self.send("GET", f"{plan}/timings")["groups"]
        return {light["junction"]: light["green_at"] for each in groups for light in each["lights"]}

    def approve(self, plan, status):
        revision = self.send("GET", plan)["revision"]
        return call(self.reviewer, "POST", f"{plan}/approval", {"revision": revision}, [status])


def street(number, stops):
    links = [
        {"to": to, "offset": random.randint(-3600, 3600), "priority": random.randrange(1000)}
        for to in stops[1:]
    ]
    return {"name": long_name(number), "cycle": CYCLE, "start": stops[0], "links": links}


def check_review(town, plan):
    """Checks that the links to drop are just those that the lights miss, and returns them."""
    greens = town.greens(plan)
    missed = [
        link["id"]
        for link in town.links(plan)
        if not link["is_dropped"]
        and (greens[link["from"]] + link["offset"] - greens[link["to"]]) % CYCLE
    ]
    found = town.send("GET", f"{plan}/mismatches")["mismatches"]
    assert [each["drop"]["link"] for each in found] == missed
    for each in found[:5]:
        loop = town.send("GET", f"{plan}/mismatches/{each['drop']['link']}")
        assert loop["steps"][0] == each["drop"] and loop["off_by"] == each["off_by"] != 0
    return missed


def try_grid(town):
    """The most loops: 50 streets that cross 50 others."""
    rows = [town.junctions[at : at + 50] for at in range(0, 2500, 50)]
    plan = town.enter("grid", rows + [list(column) for column in zip(*rows)])
    assert len(check_review(town, plan)) > 2000
    assert town.approve(plan, 409)["code"] == "loop_mismatch"

    before, master = town.greens(plan), rows[31][17]
    town.send("POST", f"{plan}/masters", {"junction": master})
    assert town.greens(plan) == {at: (green - before[master]) % CYCLE for at, green in before.items()}

    copy = town.add_plan(name="copy", copy_of=int(plan.split("/")[-1]))
    assert town.greens(copy) == town.greens(plan)
    town.send("PUT", f"{copy}/cycle", {"cycle": 80})
    town.send("DELETE", copy)


def try_ring(town):
    """The longest loop: one ring road with every link in it."""
    stops = town.junctions[:MAX_LINKS] + town.junctions[:1]
    plan = town.enter("ring", [stops[at : at + 1001] for at in range(0, MAX_LINKS, 1000)])
    assert town.refusal("POST", f"{plan}/streets", street(99, stops[:2])) == "over_quota"

    [weakest] = check_review(town, plan)
    assert len(town.send("GET", f"{plan}/mismatches/{weakest}")["steps"]) == MAX_LINKS
    town.send("PATCH", f"{plan}/links/{weakest}", {"is_dropped": True})
    assert check_review(town, plan) == []
    assert town.approve(plan, 200)["status"] == "approved"

    approved = town.send("GET", f"{plan}/timings")
    town.send("PUT", f"{town.path}/junctions/{stops[0]}", {"name": "renamed"})
    assert town.send("GET", f"{plan}/timings") == approved


@contextlib.contextmanager
def serving():
    random.seed(1)
    environment = {**os.environ, "ADMIN_TOKEN": ADMIN}
    with open("server.log", "w") as log:
        server = subprocess.Popen([os.environ["PROGRAM"]], env=environment, stderr=log)
    try:
        wait_until_up()
        yield
    finally:
        server.terminate()
        server.wait()
        for route, seconds in slowest.items():
            print(f"{seconds * 1000:6.0f} ms  {route}")
        slowest.clear()


def run(*trials):
    with serving():
        town = Town()
        assert town.refusal("POST", f"{town.path}/junctions", {"name": "one more"}) == "over_quota"
        for trial in trials:
            trial(town)


if __name__ == "__main__":
    run(try_grid, try_ring)
