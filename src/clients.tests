// The people and the requests that the scenes in main.tests share.
import json
import server/scenarios { Reply, TestClient, as_user }

pub const admin_token: Str = "the admin's token for tests"

fn with_token(name: Str, token: Str) -> TestClient {
  as_user(name).with_header("authorization", "Bearer {token}")
}

pub fn admin() -> TestClient { with_token("admin", admin_token) }

pub fn named(name: Str) -> Text { json.object().put("name", name).finish() }

pub data Person { id: Int, client: TestClient }

pub fn add_member(name: Str) -> Person {
  body = json.object().put("name", name).put("role", "member").finish()
  id = admin().post("/accounts", body).int_at("id")
  Person { id, client: with_token(name, admin().post("/accounts/{id}/token", "").text_at("token")) }
}

pub fn appoint(town_path: Str, name: Str, duty: Str) -> Person {
  person = add_member(name)
  body = json.object().put("duty", duty).finish()
  expect admin().put("{town_path}/members/{person.id}", body).status() == 204
  person
}

pub data Town { path: Text, engineer: TestClient, reviewer: TestClient }

pub fn add_town(name: Str) -> Town {
  path = "/towns/{admin().post("/towns", named(name)).int_at("id")}"
  Town {
    path,
    engineer: appoint(path, "{name}-engineer", "engineer").client,
    reviewer: appoint(path, "{name}-reviewer", "reviewer").client,
  }
}
