// The people and the requests that the scenes in main.tests share.
import json
import server/scenarios { Reply, TestClient, as_user }

pub const admin_token: Str = "the admin's token for tests"

pub fn with_token(name: Str, token: Str) -> TestClient {
  as_user(name).with_header("authorization", "Bearer {token}")
}

pub fn admin() -> TestClient { with_token("admin", admin_token) }

pub fn named(name: Str) -> Text { json.object().put("name", name).finish() }

pub data Person { id: Int, client: TestClient }

pub fn add_member(name: Str) -> Person { add_account(name, "member") }

pub fn add_account(name: Str, role: Str, staff: TestClient = admin()) -> Person {
  body = json.object().put("name", name).put("role", role).finish()
  id = staff.post("/accounts", body).int_at("id")
  Person { id, client: with_token(name, staff.post("/accounts/{id}/token", "").text_at("token")) }
}

pub fn appoint(town_path: Str, name: Str, duty: Str) -> Person {
  person = add_member(name)
  body = json.object().put("duty", duty).finish()
  expect admin().put("{town_path}/members/{person.id}", body).status() == 204
  person
}

pub data Town { path: Text, engineer: TestClient, reviewer: TestClient }

pub fn add_town(name: Str) -> Town {
  path = "/towns/{admin().post("/towns", named(name)).int_at("id")}"
  Town {
    path,
    engineer: appoint(path, "{name}-engineer", "engineer").client,
    reviewer: appoint(path, "{name}-reviewer", "reviewer").client,
  }
}

// Returns the plan's path.
pub fn Town.add_plan(self, name: Str) -> Text {
  "{@path}/plans/{@engineer.post("{@path}/plans", named(name)).int_at("id")}"
}

pub fn Town.add_junctions(self, names: [Str]) -> List<Int> {
  names.map(name => @engineer.post("{@path}/junctions", named(name)).int_at("id"))
}

pub fn Town.rename(self, junction: Int, name: Str) -> Reply {
  @engineer.put("{@path}/junctions/{junction}", named(name))
}

pub fn Town.merge(self, duplicate: Int, into: Int) -> Reply {
  @engineer.post("{@path}/junctions/{duplicate}/merge", json.object().put("into", into).finish())
}

pub fn Town.swap_names_of_a_and_b(self) {
  for (junction, name) in [(1, "Spare"), (2, "A"), (1, "B")] {
    expect @rename(junction, name).status() == 200
  }
}

data Leg is json.Json { to: Int, offset: Int, priority: Int }

// Each leg is (to, offset, priority).
pub fn street(name: Str, cycle: Int, start: Int, legs: [(Int, Int, Int)]) -> Text {
  links = legs.map(((to, offset, priority)) => Leg { to, offset, priority })
  json.object()
    .put("name", name)
    .put("cycle", cycle)
    .put("start", start)
    .put("links", links)
    .finish()
}

// Adds a `revision` to a street's JSON.
pub fn at_revision(body: Str, revision: Int) -> Text {
  "\{\"revision\":{revision},{body.trim_prefix(`{`)}"
}

// Adds a street whose links have one priority. Each leg is (to, offset, tolerance).
pub fn Town.add_wave(
  self,
  plan: Str,
  cycle: Int,
  priority: Int,
  start: Int,
  legs: [(Int, Int, Int)],
) {
  name = "Street {@engineer.get(plan).int_at("revision")}"
  links = legs.map(((to, offset, tolerance)) => TolerantLeg { to, offset, tolerance, priority })
  @add_street(plan, json.encode(TolerantStreet { name, cycle, start, links }))
}

data TolerantLeg is json.Json { to: Int, offset: Int, tolerance: Int, priority: Int }
data TolerantStreet is json.Json { name: Text, cycle: Int, start: Int, links: List<TolerantLeg> }

// Each link's offset, wanted offset and tolerance, as in "23 of 25±2".
pub fn Town.offsets(self, plan: Str) -> List<Text> {
  reply = json.parse(@reviewer.get("{plan}/streets").body)
  var shown = List<Text>()
  for each in reply.at("streets").items() {
    for link in each.at("links").items() {
      wish = "{link.at("wanted_offset").int()}±{link.at("tolerance").int()}"
      shown.push("{link.at("offset").int()} of {wish}")
    }
  }

  shown
}

// Each of a fit's offsets, as in "23" or, for a misfit, "14 needs 10".
pub fn fitted(fit: Reply) -> List<Text> {
  List.filled_by(fit.int_at("links.size"), at => {
    (offset, needs) = (fit.json_at("links.{at}.offset"), fit.json_at("links.{at}.needs"))
    if needs == "null" { offset } else { "{offset} needs {needs}" }
  })
}

// Returns the copy's path.
pub fn Town.add_copy(self, plan: Str) -> Text {
  body = json.object().put("name", "Copy").put("copy_of", @engineer.get(plan).int_at("id")).finish()
  "{@path}/plans/{@engineer.post("{@path}/plans", body).int_at("id")}"
}

// A town whose junctions A to F have the ids 1 to 6, and the path of its empty plan.
pub fn first_town() -> (Town, Text) {
  town = add_town("Steyr")
  expect town.add_junctions(["A", "B", "C", "D", "E", "F"]) == [1, 2, 3, 4, 5, 6]
  plan = town.add_plan("Morning")
  (town, plan)
}

pub fn refusal(reply: Reply) -> Text { "{reply.status()} {reply.text_at("code")}" }

pub fn wording(reply: Reply) -> Text { "{reply.status()} {reply.text_at("error")}" }

pub fn Town.add_street(self, plan: Str, body: Str) {
  expect @engineer.post("{plan}/streets", body).status() == 201
}

pub fn Town.choose_master(self, plan: Str, junction: Int) -> Reply {
  @engineer.post("{plan}/masters", json.object().put("junction", junction).finish())
}

// Each group as its cycle and its lights, with a star on the master, as in "90: A*0 B20".
pub fn Town.timings(self, plan: Str) -> List<Text> {
  reply = json.parse(@reviewer.get("{plan}/timings").body)
  var groups = List<Text>()
  for group in reply.at("groups").items() {
    var line = "{group.at("cycle").int()}:"
    for light in group.at("lights").items() {
      star = if light.at("junction").int() == group.at("master").int() { "*" } else { "" }
      line += " {light.at("name").text()}{star}{light.at("green_at").int()}"
    }

    groups.push(line)
  }

  groups
}

// Each link to drop and how far its loop is off, as in "3 by -5".
pub fn Town.mismatches(self, plan: Str) -> List<Text> {
  reply = @reviewer.get("{plan}/mismatches")
  List.filled_by(reply.int_at("mismatches.size"), at => {
    "{reply.int_at("mismatches.{at}.drop.link")} by {reply.int_at("mismatches.{at}.off_by")}"
  })
}

// Two streets from A to D around a block. They disagree by 5 s, and link 2 is the weakest.
pub fn town_with_mismatch() -> (Town, Text) {
  (town, plan) = first_town()
  town.add_street(plan, street("North", 90, 1, [(2, 20, 5), (4, 25, 1)]))
  town.add_street(plan, street("South", 90, 1, [(3, 70, 5), (4, 60, 5)]))
  (town, plan)
}

pub fn Town.set_dropped(self, plan: Str, link: Int, is_dropped: Bool) -> Reply {
  @engineer.patch("{plan}/links/{link}", json.object().put("is_dropped", is_dropped).finish())
}

pub fn Town.set_tolerance(self, plan: Str, link: Int, tolerance: Int) -> Reply {
  @engineer.patch("{plan}/links/{link}", json.object().put("tolerance", tolerance).finish())
}

pub fn approve(client: TestClient, plan: Str, revision: Int) -> Reply {
  client.post("{plan}/approval", json.object().put("revision", revision).finish())
}

pub fn save_fit(client: TestClient, plan: Str, revision: Int, cycle: Int? = none) -> Reply {
  client.post("{plan}/fit", json.encode(FitToSave { revision, cycle }))
}

data FitToSave is json.Json { revision: Int, cycle: Int? }

// The same plan, once its weakest link has been dropped and a reviewer has approved it.
pub fn town_with_approval() -> (Town, Text) {
  (town, plan) = town_with_mismatch()
  _ = town.set_dropped(plan, 2, true)
  expect approve(town.reviewer, plan, 3).status() == 200
  (town, plan)
}
