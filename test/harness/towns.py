"""A town's engineer and reviewer, and the work that they do in several scripts."""
import random

from .server import ADMIN, call

MAX_JUNCTIONS = 10_000
MAX_LINKS = 5000
CYCLE = 90


def id_of(path):
    return int(path.split("/")[-1])


def long_name(number):
    return str(number).ljust(100, "ß")


class Town:
    def __init__(self, size):
        self.path = f"/towns/{call(ADMIN, 'POST', '/towns', {'name': 'Wien'})['id']}"
        self.engineer, self.reviewer = self.appoint("engineer"), self.appoint("reviewer")
        self.junctions = [
            self.send("POST", f"{self.path}/junctions", {"name": long_name(n)})["id"]
            for n in range(size)
        ]

    def appoint(self, duty):
        account = call(ADMIN, "POST", "/accounts", {"name": duty, "role": "member"})["id"]
        call(ADMIN, "PUT", f"{self.path}/members/{account}", {"duty": duty})
        return call(ADMIN, "POST", f"/accounts/{account}/token")["token"]

    def send(self, method, path, body=None):
        return call(self.engineer, method, path, body)

    def refusal(self, method, path, body):
        return call(self.engineer, method, path, body, status=[409])["code"]

    def add_plan(self, **body):
        return f"{self.path}/plans/{self.send('POST', self.path + '/plans', body)['id']}"

    def add_copy(self, plan):
        return self.add_plan(name="copy", copy_of=id_of(plan))

    def enter(self, name, streets):
        """Makes a plan of streets that are each a list of junctions, with random offsets."""
        plan = self.add_plan(name=name)
        for number, stops in enumerate(streets):
            self.send("POST", f"{plan}/streets", street(number, stops))
        return plan

    def links(self, plan):
        streets = self.send("GET", f"{plan}/streets")["streets"]
        return [link for each in streets for link in each["links"]]

    def greens(self, plan):
        groups = self.send("GET", f"{plan}/timings")["groups"]
        return {light["junction"]: light["green_at"] for each in groups for light in each["lights"]}

    def approve(self, plan, status):
        revision = self.send("GET", plan)["revision"]
        return call(self.reviewer, "POST", f"{plan}/approval", {"revision": revision}, [status])


def largest_town():
    """Adds a town with the most junctions, and checks that it can't have another."""
    town = Town(size=MAX_JUNCTIONS)
    assert town.refusal("POST", f"{town.path}/junctions", {"name": "one more"}) == "over_quota"
    return town


def street(number, stops):
    links = [
        {"to": to, "offset": random.randint(-3600, 3600), "priority": random.randrange(1000)}
        for to in stops[1:]
    ]
    return {"name": long_name(number), "cycle": CYCLE, "start": stops[0], "links": links}


def check_review(town, plan):
    """Checks that the links to drop are just those that the lights miss, and returns them."""
    greens = town.greens(plan)
    missed = [
        link["id"]
        for link in town.links(plan)
        if not link["is_dropped"]
        and (greens[link["from"]] + link["offset"] - greens[link["to"]]) % CYCLE
    ]
    found = town.send("GET", f"{plan}/mismatches")["mismatches"]
    assert [each["drop"]["link"] for each in found] == missed
    for each in found[:5]:
        loop = town.send("GET", f"{plan}/mismatches/{each['drop']['link']}")
        assert loop["steps"][0] == each["drop"] and loop["off_by"] == each["off_by"] != 0
    return missed
