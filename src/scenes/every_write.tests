// What has to hold on each route that writes. Add a new route to the lists here.
import json
import server/scenarios { anonymous }
import ../main { with_server }
import ./clients {
  Ending, Job, Town, add_member, admin, approve, column, hire, leg, named, refusal, revoked_during,
  street,
}
import ./fixtures {
  first_town, mended_revision, ring, town_with_approval, town_with_mended_plan, town_with_mismatch,
}

with main

data Write { job: Job, method: Text, path: Text, body: Text }

fn Write.new(job: Job, method: Str, path: Str, body: Str = "") -> Write {
  Write { job, method, path, body }
}

fn seen_revision() -> Text { json.object().put("revision", mended_revision).finish() }

// One of each way to edit the plan that `town_with_mended_plan` makes.
fn edits_of(plan: Str) -> List<Write> {
  [
    Write(:engineer, "POST", "{plan}/streets", street("New", 90, 5, [leg(6, 1)])),
    Write(:engineer, "PUT", "{plan}/streets/1", street("New way", 90, 1, [leg(2, 1)])),
    Write(:engineer, "DELETE", "{plan}/streets/1"),
    Write(:engineer, "PUT", "{plan}/cycle", `{"cycle":80}`),
    Write(:engineer, "POST", "{plan}/masters", `{"junction":2}`),
    Write(:engineer, "PATCH", "{plan}/links/2", `{"is_dropped":false}`),
    Write(:engineer, "PATCH", "{plan}/links/2", `{"tolerance":5}`),
    Write(:engineer, "POST", "{plan}/fit", seen_revision()),
  ]
}

// Runs the test once for each route that writes. Any one of these is accepted right after
// `town_with_mended_plan`, so their order doesn't matter. No street passes junction 6.
fn each_write(town: Town, plan: Str) -> Write {
  others: List<Write> = [
    Write(:staff, "POST", "/accounts", `{"name":"New","role":"staff"}`),
    Write(:staff, "POST", "/accounts/2/token"),
    Write(:staff, "DELETE", "/accounts/2"),
    Write(:staff, "POST", "/towns", named("New")),
    Write(:staff, "PUT", "{town.path}/members/2", `{"duty":"reviewer"}`),
    Write(:staff, "DELETE", "{town.path}/members/2"),
    Write(:engineer, "POST", "{town.path}/junctions", named("New")),
    Write(:engineer, "PUT", "{town.path}/junctions/1", named("Other")),
    Write(:engineer, "POST", "{town.path}/junctions/4/merge", `{"into":6}`),
    Write(:engineer, "DELETE", "{town.path}/junctions/6"),
    Write(:engineer, "POST", "{town.path}/plans", named("New")),
    Write(:engineer, "DELETE", plan),
    Write(:reviewer, "POST", "{plan}/approval", seen_revision()),
  ]

  writes = edits_of(plan) + others
  writes[each(0..writes.size)]
}

// ## Revisions

test "every change to a draft has to be reviewed again" {
  with_server(() => {
    (town, plan) = town_with_mended_plan()
    edits = edits_of(plan)
    Write { method, path, body, .. } = edits[each(0..edits.size)]
    seen = town.reviewer.get(plan).int_at("revision")
    expect town.engineer.call(method, path, body).status() < 300
    expect refusal(approve(town.reviewer, plan, seen)) == "409 plan_changed"
  })
}

test "an approved plan can't be changed or deleted" {
  with_server(() => {
    (town, plan) = town_with_approval()
    for Write { method, path, body, .. } in edits_of(plan) {
      expect refusal(town.engineer.call(method, path, body)) == "409 plan_approved"
    }

    expect refusal(town.engineer.delete(plan)) == "409 plan_approved"
    expect town.timings(plan) == ["90: A*0 B20 D40 C70"]
  })
}

test "whichever route has changed a plan, a replacement from the revision before changes nothing" {
  set_time_limit(2m)
  with_server(() => {
    (town, plan) = town_with_mended_plan()
    Write { job, method, path, body } = each_write(town, plan)
    if job is not :engineer or (method, path) == ("DELETE", plan) { return }

    (seen, before) = (town.engineer.get(plan).int_at("revision"), town.snapshot([plan]))
    expect town.engineer.call(method, path, body).status() < 300
    after = town.snapshot([plan])
    if after[..2] == before[..2] { return }

    stale = street("South", 90, 1, [leg(3, 7)], revision: seen)
    expect refusal(town.engineer.put("{plan}/streets/2", stale)) == "409 plan_changed"
    expect town.snapshot([plan]) == after
  })
}

// ## Tokens that end

test "no write is saved once its token has been replaced, or its account closed" {
  set_time_limit(5m)
  with_server(() => {
    (town, plan) = town_with_mended_plan()
    Write { job, method, path, body } = each_write(town, plan)
    colleague = hire(town, job)
    padded = if body.is_empty() { `{ }` } else { body }  // An empty body can't be slow.
    expect revoked_during(hire(town, job), method, path, padded, each(Ending.all)).status() == 401
    expect colleague.client.with_slow_body(2s).call(method, path, padded).status() < 300
  })
}

test "a read that had begun shows nothing once its account is closed" {
  with_server(() => {
    (town, plan) = town_with_mismatch()
    search = "{plan}/fit/cycles?from=60&to=62"
    for (job, path) in [
      (Job.staff, "/accounts"),
      (Job.reviewer, "{plan}/timings"),
      (Job.reviewer, search),
    ] {
      expect revoked_during(hire(town, job), "GET", path, `{ }`, :closed).status() == 401
    }
  })
}

// ## A body's size

test "a write of over 64 KiB gets 413, and isn't saved" {
  with_server(() => {
    (town, plan) = first_town()
    town.add_street(plan, ring(20, 25))
    engineer = each(town.engineer, town.engineer.with_header("idempotency-key", "k"))
    (list, body) = ("{town.path}/plans", named("x").pad_end(65_537))
    expect engineer.post(list, body).status() == 413
    expect town.reviewer.post("{plan}/approval", `{"revision":1}`.pad_end(65_537)).status() == 413
    expect admin().post("/towns", body).status() == 413
    expect anonymous().post(list, body).status() == 401

    expect column(town.engineer.get(list), "status") == `"draft"`
    expect engineer.post(list, named("x").pad_end(65_536)).status() == 201
  })
}

test "every route that writes takes 64 KiB, and refuses a byte more from anyone" {
  set_time_limit(2m)
  with_server(() => {
    (town, plan) = town_with_mended_plan()
    Write { job, method, path, body } = each_write(town, plan)
    (writer, stranger) = (hire(town, job).client, add_member("ann").client)
    for_stranger = if job is :staff { 403 } else { 413 }
    before = town.snapshot([plan]) + [admin().get("/accounts").body]
    for (caller, status) in [(writer, 413), (stranger, for_stranger), (anonymous(), 401)] {
      expect caller.call(method, path, body.pad_end(65_537)).status() == status
    }

    expect town.snapshot([plan]) + [admin().get("/accounts").body] == before
    expect writer.call(method, path, body.pad_end(65_536)).status() < 300
  })
}
