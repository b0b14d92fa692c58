// The people that scenes share, the requests that they send, and ways to read the replies.
import json
import tasks
import server/scenarios { Reply, TestClient, as_user, wait }
import ../main { admin_token }

// ## People

pub fn with_token(name: Str, token: Str) -> TestClient {
  as_user(name).with_header("authorization", "Bearer {token}")
}

pub fn admin() -> TestClient { with_token("admin", admin_token) }

pub data Person { id: Int, client: TestClient }

pub fn add_member(name: Str) -> Person { add_account(name, "member") }

pub fn add_account(name: Str, role: Str, staff: TestClient = admin()) -> Person {
  body = json.object().put("name", name).put("role", role).finish()
  id = staff.post("/accounts", body).int_at("id")
  Person { id, client: with_token(name, staff.post("/accounts/{id}/token", "").text_at("token")) }
}

pub fn appoint(town_path: Str, name: Str, duty: Str) -> Person {
  person = add_member(name)
  body = json.object().put("duty", duty).finish()
  expect admin().put("{town_path}/members/{person.id}", body).status() == 204
  person
}

pub data Town { path: Text, engineer: TestClient, reviewer: TestClient }

pub fn add_town(name: Str) -> Town {
  path = "/towns/{admin().post("/towns", named(name)).int_at("id")}"
  Town {
    path,
    engineer: appoint(path, "{name}-engineer", "engineer").client,
    reviewer: appoint(path, "{name}-reviewer", "reviewer").client,
  }
}

pub type Job = staff | engineer | reviewer

pub fn hire(town: Town, job: Job) -> Person {
  name = job.name
  if job is :staff { add_account(name, "staff") } else { appoint(town.path, name, name) }
}

// ## Bodies

pub fn named(name: Str) -> Text { json.object().put("name", name).finish() }

// A field that's none isn't sent, so it gets the server's default. No number has a range here, so
// that scenes can send bad ones.
pub data Leg is json.Json {
  to: Int,
  offset: Int,
  wanted_offset: Int?,
  tolerance: Int?,
  priority: Int?,
  is_dropped: Bool?,
}

pub fn leg(
  to: Int,
  offset: Int,
  wanted_offset: Int? = none,
  tolerance: Int? = none,
  priority: Int? = none,
  is_dropped: Bool? = none,
) -> Leg {
  Leg { to, offset, wanted_offset, tolerance, priority, is_dropped }
}

data StreetBody is json.Json {
  name: Text,
  cycle: Int,
  start: Int,
  links: List<Leg>,
  revision: Int?,
}

pub fn street(name: Str, cycle: Int, start: Int, legs: [Leg], revision: Int? = none) -> Text {
  json.encode(StreetBody { name, cycle, start, links: legs, revision })
}

// ## Requests

pub fn Town.add_junctions(self, names: [Str]) -> List<Int> {
  names.map(name => @engineer.post("{@path}/junctions", named(name)).int_at("id"))
}

pub fn Town.rename(self, junction: Int, name: Str) -> Reply {
  @engineer.put("{@path}/junctions/{junction}", named(name))
}

pub fn Town.swap_names_of_a_and_b(self) {
  for (junction, name) in [(1, "Spare"), (2, "A"), (1, "B")] {
    expect @rename(junction, name).status() == 200
  }
}

pub fn Town.merge(self, duplicate: Int, into: Int) -> Reply {
  @engineer.post("{@path}/junctions/{duplicate}/merge", json.object().put("into", into).finish())
}

// Returns the plan's path.
pub fn Town.add_plan(self, name: Str) -> Text {
  "{@path}/plans/{@engineer.post("{@path}/plans", named(name)).int_at("id")}"
}

// Returns the copy's path.
pub fn Town.add_copy(self, plan: Str) -> Text {
  body = json.object().put("name", "Copy").put("copy_of", @engineer.get(plan).int_at("id")).finish()
  "{@path}/plans/{@engineer.post("{@path}/plans", body).int_at("id")}"
}

pub fn Town.add_street(self, plan: Str, body: Str) {
  expect @engineer.post("{plan}/streets", body).status() == 201
}

pub fn Town.choose_master(self, plan: Str, junction: Int) -> Reply {
  @engineer.post("{plan}/masters", json.object().put("junction", junction).finish())
}

pub fn Town.set_dropped(self, plan: Str, link: Int, is_dropped: Bool) -> Reply {
  @engineer.patch("{plan}/links/{link}", json.object().put("is_dropped", is_dropped).finish())
}

pub fn Town.set_tolerance(self, plan: Str, link: Int, tolerance: Int) -> Reply {
  @engineer.patch("{plan}/links/{link}", json.object().put("tolerance", tolerance).finish())
}

pub fn approve(client: TestClient, plan: Str, revision: Int) -> Reply {
  client.post("{plan}/approval", json.object().put("revision", revision).finish())
}

data FitToSave is json.Json { revision: Int, cycle: Int? }

pub fn save_fit(client: TestClient, plan: Str, revision: Int, cycle: Int? = none) -> Reply {
  client.post("{plan}/fit", json.encode(FitToSave { revision, cycle }))
}

pub type Ending = replaced | closed

// Sends a request slowly, and has the admin end its sender's token before it has all arrived.
pub fn revoked_during(
  person: Person,
  method: Str,
  path: Str,
  body: Str,
  ending: Ending = :replaced,
) -> Reply {
  replies = tasks.map_index(2, i => {
    if i == 0 {
      return person.client.with_slow_body(2s).call(method, path, body)
    }

    wait(1s)
    match ending {
      :replaced => admin().post("/accounts/{person.id}/token", "")
      :closed => admin().delete("/accounts/{person.id}")
    }
  })

  expect replies[1].status() == if ending is :replaced { 201 } else { 204 }
  replies[0]
}

// ## Replies, in short forms that are easy to compare

pub fn refusal(reply: Reply) -> Text { "{reply.status()} {reply.text_at("code")}" }

pub fn wording(reply: Reply) -> Text { "{reply.status()} {reply.text_at("error")}" }

// One field of each of a list's items, as in "null 1 2".
pub fn column(list: Reply, field: Str) -> Text {
  List.filled_by(list.int_at("items.size"), at => list.json_at("items.{at}.{field}")).join(" ")
}

// Each of a fit's offsets, as in "23" or, for a misfit, "14 needs 10".
pub fn fitted(fit: Reply) -> List<Text> {
  List.filled_by(fit.int_at("links.size"), at => {
    (offset, needs) = (fit.json_at("links.{at}.offset"), fit.json_at("links.{at}.needs"))
    if needs == "null" { offset } else { "{offset} needs {needs}" }
  })
}

// Each group as its cycle and its lights, with a star on the master, as in "90: A*0 B20".
pub fn Town.timings(self, plan: Str) -> List<Text> {
  reply = json.parse(@reviewer.get("{plan}/timings").body)
  var groups = List<Text>()
  for group in reply.at("groups").items() {
    var line = "{group.at("cycle").int()}:"
    for light in group.at("lights").items() {
      star = if light.at("junction").int() == group.at("master").int() { "*" } else { "" }
      line += " {light.at("name").text()}{star}{light.at("green_at").int()}"
    }

    groups.push(line)
  }

  groups
}

// Each link to drop and how far its loop is off, as in "3 by -5".
pub fn Town.mismatches(self, plan: Str) -> List<Text> {
  reply = @reviewer.get("{plan}/mismatches")
  List.filled_by(reply.int_at("mismatches.size"), at => {
    "{reply.int_at("mismatches.{at}.drop.link")} by {reply.int_at("mismatches.{at}.off_by")}"
  })
}

// Each link's offset, wanted offset and tolerance, as in "23 of 25±2".
pub fn Town.offsets(self, plan: Str) -> List<Text> {
  reply = json.parse(@reviewer.get("{plan}/streets").body)
  var shown = List<Text>()
  for each in reply.at("streets").items() {
    for link in each.at("links").items() {
      wish = "{link.at("wanted_offset").int()}±{link.at("tolerance").int()}"
      shown.push("{link.at("offset").int()} of {wish}")
    }
  }

  shown
}

pub fn Town.cycles(self, plan: Str) -> List<Int> {
  reply = @reviewer.get("{plan}/streets")
  List.filled_by(reply.int_at("streets.size"), at => reply.int_at("streets.{at}.cycle"))
}

pub fn Town.revisions(self) -> Text { column(@reviewer.get("{@path}/plans"), "revision") }

// The town's junctions, and each of these plans' revision, streets and timings.
pub fn Town.snapshot(self, paths: [Text]) -> List<Text> {
  reads = paths.flat_map(plan => ["{plan}/streets", "{plan}/timings"]) + ["{@path}/junctions"]
  reads.map(path => @reviewer.get(path).body)
}
