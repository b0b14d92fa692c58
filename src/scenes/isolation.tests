// No town reaches another's data, by any route.
import server/access_test { Customer }
import server/test_db
import ../main { with_server }
import ./clients { admin, named }
import ./fixtures { set_up_town }

with main

// Adds what only the access test needs: staff, and the rows that each duty may never change.
fn set_up_with_staff(name: Str) -> Customer {
  customer = set_up_town(name)
  (engineer, reviewer) = (customer.people[0], customer.people[1])

  // A list's `after` can't be guessed. The list of towns only has one if there's a second town.
  town = "/towns/{engineer.get("/towns").int_at("items.0.id")}"
  account = engineer.get("{town}/members").int_at("items.0.account_id")
  annex = admin().post("/towns", named("{name} annex")).int_at("id")
  _ = admin().put("/towns/{annex}/members/{account}", `{"duty":"engineer"}`)
  for list in ["/towns", "{town}/members", "{town}/junctions", "{town}/plans"] {
    next = engineer.get("{list}?limit=1").text_at("next")
    expect engineer.get("{list}?limit=1&after={next}").int_at("items.size") == 1
  }

  next_account = admin().get("/accounts?limit=1").text_at("next")
  expect admin().get("/accounts?limit=1&after={next_account}").int_at("items.size") == 1

  Customer {
    ..customer,
    staff: [admin()],
    staff_only: ["/accounts/*", "POST /towns", "/towns/:town/members/:account"],
    never_changes: [
      ([engineer, reviewer], "select * from membership"),
      ([engineer], "select * from plan where status = 'approved'"),
      ([engineer], "select * from approved_light"),
    ],
  }
}

// This finds each route by itself, and fails if one town can see or change another's data.
test "each route keeps towns apart" {
  set_time_limit(10m)
  access_test.run(with_server, set_up_with_staff, read_rows: test_db.rows)
}
