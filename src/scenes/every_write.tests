// What has to hold on each route that writes.
import server/scenarios { anonymous }
import ../main { with_server }
import ./clients {
  Ending, add_member, admin, approve, column, hire, leg, named, refusal, revoked_during, street,
}
import ./fixtures { first_town, ring, town_with_approval, town_with_mismatch }

with main

// One of each way to change the plan that `town_with_mismatch` makes.
const changes: List<(Text, Text, Text)> = [
  ("POST", "/streets", street("New", 90, 5, [leg(6, 1)])),
  ("PUT", "/cycle", `{"cycle":80}`),
  ("POST", "/masters", `{"junction":2}`),
  ("PATCH", "/links/2", `{"is_dropped":false}`),
  ("PATCH", "/links/2", `{"tolerance":5}`),
  ("PUT", "/streets/1", street("New way", 80, 1, [leg(2, 1)])),
  ("DELETE", "/streets/1", ""),
]

// Each route that writes, as a request that's accepted after `town_with_mismatch`.
fn writes_by(job: Str) -> List<(Text, Text, Text)> {
  match job {
    "staff" => [
      ("POST", "/accounts", `{"name":"New","role":"staff"}`),
      ("POST", "/accounts/2/token", ""),
      ("POST", "/towns", named("New")),
      ("PUT", "/towns/1/members/2", `{"duty":"reviewer"}`),
      ("DELETE", "/towns/1/members/2", ""),
      ("DELETE", "/accounts/2", ""),
    ]
    "reviewer" => [("POST", "/towns/1/plans/1/approval", `{"revision":3}`)]
    else => changes.map(((method, path, body)) => (method, "/towns/1/plans/1{path}", body)) + [
      ("POST", "/towns/1/plans/1/fit", `{"revision":10}`),
      ("POST", "/towns/1/junctions", named("New")),
      ("PUT", "/towns/1/junctions/1", named("Other")),
      ("POST", "/towns/1/junctions/6/merge", `{"into":2}`),
      ("DELETE", "/towns/1/plans/1", ""),
      ("DELETE", "/towns/1/junctions/1", ""),
      ("POST", "/towns/1/plans", named("New")),
    ]
  }
}

test "every change to a draft has to be reviewed again" {
  with_server(() => {
    (town, plan) = town_with_mismatch()
    for (method, path, body) in changes {
      seen = town.reviewer.get(plan).int_at("revision")
      expect town.engineer.call(method, "{plan}{path}", body).status() < 300
      expect refusal(approve(town.reviewer, plan, seen)) == "409 plan_changed"
    }
  })
}

test "an approved plan can't be changed or deleted" {
  with_server(() => {
    (town, plan) = town_with_approval()
    for (method, path, body) in changes {
      expect refusal(town.engineer.call(method, "{plan}{path}", body)) == "409 plan_approved"
    }

    expect refusal(town.engineer.delete(plan)) == "409 plan_approved"
    expect town.timings(plan) == ["90: A*0 B20 D40 C70"]
  })
}

test "no write is saved once its token has been replaced, or its account closed" {
  set_time_limit(2m)
  with_server(() => {
    (town, plan) = town_with_mismatch()
    _ = town.set_dropped(plan, 2, true)
    (job, ending) = (each("staff", "engineer", "reviewer"), each(Ending.all))
    colleague = hire(town, job)
    for (method, path, body) in writes_by(job) {
      padded = if body.is_empty() { `{ }` } else { body }  // An empty body can't be slow.
      expect revoked_during(hire(town, job), method, path, padded, ending).status() == 401
      expect colleague.client.with_slow_body(2s).call(method, path, padded).status() < 300
    }
  })
}

test "whichever route has changed a plan, a replacement from the revision before changes nothing" {
  with_server(() => {
    (town, plan) = town_with_mismatch()
    _ = town.set_dropped(plan, 2, true)
    for (method, path, body) in writes_by("engineer") {
      if (method, path) == ("DELETE", plan) { break }

      (seen, before) = (town.engineer.get(plan).int_at("revision"), town.snapshot([plan]))
      expect town.engineer.call(method, path, body).status() < 300
      after = town.snapshot([plan])
      if after[..2] == before[..2] { continue }

      stale = street("South", 80, 1, [leg(3, 7)], revision: seen)
      expect refusal(town.engineer.put("{plan}/streets/2", stale)) == "409 plan_changed"
      expect town.snapshot([plan]) == after
    }
  })
}

test "a write of over 64 KiB gets 413, and isn't saved" {
  with_server(() => {
    (town, plan) = first_town()
    town.add_street(plan, ring(20, 25))
    engineer = each(town.engineer, town.engineer.with_header("idempotency-key", "k"))
    (list, body) = ("{town.path}/plans", named("x").pad_end(65_537))
    expect engineer.post(list, body).status() == 413
    expect town.reviewer.post("{plan}/approval", `{"revision":1}`.pad_end(65_537)).status() == 413
    expect admin().post("/towns", body).status() == 413
    expect anonymous().post(list, body).status() == 401

    expect column(town.engineer.get(list), "status") == `"draft"`
    expect engineer.post(list, named("x").pad_end(65_536)).status() == 201
  })
}

test "every route that writes takes 64 KiB, and refuses a byte more from anyone" {
  with_server(() => {
    (town, plan) = town_with_mismatch()
    _ = town.set_dropped(plan, 2, true)
    job = each("staff", "engineer", "reviewer")
    (writer, stranger) = (hire(town, job).client, add_member("ann").client)
    for_stranger = if job == "staff" { 403 } else { 413 }
    for (method, path, body) in writes_by(job) {
      before = town.snapshot([plan]) + [admin().get("/accounts").body]
      for (caller, status) in [(writer, 413), (stranger, for_stranger), (anonymous(), 401)] {
        expect caller.call(method, path, body.pad_end(65_537)).status() == status
      }

      expect town.snapshot([plan]) + [admin().get("/accounts").body] == before
      expect writer.call(method, path, body.pad_end(65_536)).status() < 300
    }
  })
}

test "a read that had begun shows nothing once its account is closed" {
  with_server(() => {
    (town, plan) = town_with_mismatch()
    search = "{plan}/fit/cycles?from=60&to=62"
    for (job, path) in [
      ("staff", "/accounts"),
      ("reviewer", "{plan}/timings"),
      ("reviewer", search),
    ] {
      expect revoked_during(hire(town, job), "GET", path, `{ }`, :closed).status() == 401
    }
  })
}
