// The towns and plans that scenes on several subjects begin from.
import server/access_test { Customer }
import server/scenarios { TestClient }
import ./clients {
  Town, add_account, add_town, admin, appoint, approve, leg, named, save_fit, street,
}

// A town whose junctions A to F have the ids 1 to 6, and the path of its empty plan.
pub fn first_town() -> (Town, Text) {
  town = add_town("Steyr")
  expect town.add_junctions(["A", "B", "C", "D", "E", "F"]) == [1, 2, 3, 4, 5, 6]
  plan = town.add_plan("Morning")
  (town, plan)
}

// A street from A by B to C.
pub fn ring(first: Int, second: Int, revision: Int? = none) -> Text {
  street("Ring", 90, 1, [leg(2, first), leg(3, second)], revision)
}

// Two streets from A to D around a block. They disagree by 5 s, and link 2 is the weakest.
pub fn town_with_mismatch() -> (Town, Text) {
  (town, plan) = first_town()
  town.add_street(plan, street("North", 90, 1, [leg(2, 20, priority: 5), leg(4, 25, priority: 1)]))
  town.add_street(plan, street("South", 90, 1, [leg(3, 70, priority: 5), leg(4, 60, priority: 5)]))
  (town, plan)
}

// The same plan, once its weakest link has been dropped. It's at `mended_revision`.
pub fn town_with_mended_plan() -> (Town, Text) {
  (town, plan) = town_with_mismatch()
  _ = town.set_dropped(plan, 2, true)
  (town, plan)
}

pub const mended_revision = 3  // One for each street, and one for the drop.

// The same plan, once a reviewer has approved it.
pub fn town_with_approval() -> (Town, Text) {
  (town, plan) = town_with_mended_plan()
  expect approve(town.reviewer, plan, mended_revision).status() == 200
  (town, plan)
}

// Account 2 is staff. It has added staff account 3, and Steyr's engineer 4 and reviewer 5.
pub data Office { leaver: TestClient, second: TestClient, town: Town }

pub fn office() -> Office {
  _ = admin().post("/towns", named("Steyr"))
  leaver = add_account("Leaver", "staff").client
  second = add_account("Second", "staff", leaver).client
  engineer = add_account("Eva", "member", leaver).client
  reviewer = add_account("Rudi", "member", leaver).client
  expect leaver.put("/towns/1/members/4", `{"duty":"engineer"}`).status() == 204
  expect leaver.put("/towns/1/members/5", `{"duty":"reviewer"}`).status() == 204
  Office { leaver, second, town: Town { path: "/towns/1", engineer, reviewer } }
}

// Makes an approved plan and a draft with a mismatch, and sends the requests that are hard to
// guess.
pub fn set_up_town(name: Str) -> Customer {
  town = add_town(name)
  spare = appoint(town.path, "{name}-spare", "engineer")
  ids = town.add_junctions(["{name} A", "{name} B", "{name} unused", "{name} twice"])
  (a, b) = (ids[0], ids[1])
  expect town.merge(ids[3], b).status() == 200

  approved = town.add_plan("{name} morning")
  both_ways = street("{name} ring", 90, a, [leg(b, 20, priority: 1), leg(a, 70, priority: 1)])
  town.add_street(approved, both_ways)
  expect approve(town.reviewer, approved, 1).status() == 200

  draft = town.add_plan("{name} night")
  body = street("{name} ring", 90, a, [leg(b, 20, priority: 1), leg(a, 20)])
  id = town.engineer.post("{draft}/streets", body).int_at("id")
  link = town.engineer.put("{draft}/streets/{id}", body).int_at("links.1.id")
  _ = town.choose_master(draft, b)
  _ = town.set_dropped(draft, link, false)
  _ = town.set_tolerance(draft, link, 5)
  expect save_fit(town.engineer, draft, 5).status() == 200
  _ = town.reviewer.get("{draft}/fit/cycles?from=38&to=42")
  _ = town.reviewer.get("{draft}/mismatches/{link}")

  Customer {
    people: [town.engineer, town.reviewer],
    refused: [
      (town.engineer, "POST /towns/:town/plans/:plan/approval"),
      (town.reviewer, "POST PUT PATCH DELETE /towns/* except /towns/:town/plans/:plan/approval"),
    ],
    leavers: [(spare.client, admin().new_request("DELETE", "{town.path}/members/{spare.id}", ""))],
  }
}
