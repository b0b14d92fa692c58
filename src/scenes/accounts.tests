// Staff add accounts and towns, hand out tokens and duties, and close accounts.
import json
import random
import tasks
import server/scenarios { Reply, TestClient, anonymous, kill, start }
import ../account_model
import ../main { with_server }
import ./clients {
  add_account, add_member, add_town, admin, approve, column, hire, leg, named, refusal,
  revoked_during, street, with_token,
}
import ./fixtures { Office, office }

with main

test "only staff hand out tokens, and a new token ends the last one" {
  with_server(() => {
    ann = add_member("ann").client
    expect anonymous().post("/accounts/2/token", "").status() == 401
    expect ann.post("/accounts/2/token", "").status() == 403
    expect ann.post("/accounts", `{"name":"bo","role":"staff"}`).status() == 403
    expect admin().post("/accounts/2/token", "").status() == 201
    expect ann.post("/accounts/2/token", "").status() == 401
  })
}

test "a token that has been replaced can't get itself a new one" {
  with_server(() => {
    thief = add_account("stolen", "staff")
    expect revoked_during(thief, "POST", "/accounts/{thief.id}/token", `{ }`).status() == 401
  })
}

test "no token is issued for account 1" {
  with_server(() => {
    for caller in [add_account("leaver", "staff").client, admin()] {
      reply = caller.post("/accounts/1/token", "")
      expect reply.status() == 409 and reply.text_at("code") == "admin_account"
    }
  })
}

test "staff find every account, and who issued its token" {
  with_server(() => {
    Office { leaver, town, .. } = office()
    list = admin().get("/accounts")
    expect list.status() == 200 and column(list, "id") == "1 2 3 4 5"
    expect column(list, "has_token") == "false true true true true"
    expect column(list, "token_issued_by") == "null 1 2 2 2"
    expect list.json_at("items.2.duties") == "[]"
    expect list.json_at("items.3")
      == `{"id":4,"name":"Eva","role":"member","is_closed":false,"has_token":true,`
        + `"token_issued_by":2,"duties":[{"town":1,"duty":"engineer"}]}`

    first = leaver.get("/accounts?limit=3")
    expect column(first, "id") == "1 2 3"
    expect column(leaver.get("/accounts?limit=3&after={first.text_at("next")}"), "id") == "4 5"

    expect town.engineer.get("/accounts").status() == 403
    expect anonymous().get("/accounts").status() == 401
  })
}

test "only staff close an account, and account 1 can't be closed" {
  with_server(() => {
    Office { leaver, town, .. } = office()
    expect town.engineer.delete("/accounts/5").status() == 403
    expect anonymous().delete("/accounts/5").status() == 401
    for caller in [admin(), leaver] {
      expect refusal(caller.delete("/accounts/1")) == "409 admin_account"
    }

    expect admin().delete("/accounts/99").status() == 404
    expect column(admin().get("/accounts"), "is_closed") == "false false false false false"
  })
}

test "a closed account gets no token or duty, and the tokens that it issued still work" {
  with_server(() => {
    Office { leaver, second, town } = office()
    for _ in 0..2 { expect admin().delete("/accounts/2").status() == 204 }
    expect leaver.get("/towns").status() == 401
    for other in [second, town.engineer, town.reviewer] {
      expect other.get("/towns").status() == 200
    }

    list = admin().get("/accounts")
    expect column(list, "is_closed") == "false true false false false"
    expect column(list, "has_token") == "false false true true true"
    expect column(list, "token_issued_by") == "null null 2 2 2"

    expect refusal(admin().post("/accounts/2/token", "")) == "409 account_closed"
    expect refusal(admin().put("/towns/1/members/2", `{"duty":"engineer"}`)) == "409 account_closed"
    expect admin().get("/accounts").body == list.body
  })
}

test "closing an account takes its duties, and changes no plan" {
  with_server(() => {
    town = office().town
    _ = town.add_junctions(["A", "B"])
    (approved, draft) = (town.add_plan("Morning"), town.add_plan("Night"))
    for plan in [approved, draft] { town.add_street(plan, street("Ring", 90, 1, [leg(2, 20)])) }
    expect approve(town.reviewer, approved, 1).int_at("approved_by") == 5
    paths = [approved, draft].flat_map(plan => [plan, "{plan}/streets", "{plan}/timings"])
    before = paths.map(path => town.engineer.get(path).body)

    expect admin().delete("/accounts/5").status() == 204
    expect paths.map(path => town.engineer.get(path).body) == before
    expect column(town.engineer.get("/towns/1/members"), "account_id") == "4"
    expect admin().get("/accounts").json_at("items.4.duties") == "[]"

    expect admin().delete("/accounts/4").status() == 204
    successor = hire(town, :engineer).client
    expect paths.map(path => successor.get(path).body) == before
  })
}

test "staff may close their own account, and it stays closed after a restart" {
  with_server(() => {
    second = office().second
    expect second.delete("/accounts/3").status() == 204
    expect second.get("/towns").status() == 401
    kill()
    start([])
    expect second.get("/towns").status() == 401
  })
}

test "an account that's closed while it's given a token and a duty ends with neither" {
  set_time_limit(5m)
  with_server(() => {
    Office { leaver, second, .. } = office()
    (giver, first) = (each(leaver, second), each(0..3))
    replies = simulate(only: [], () => tasks.map_index(3, i => match (i + first) % 3 {
      0 => admin().delete("/accounts/2")
      1 => giver.put("/towns/1/members/2", `{"duty":"reviewer"}`)
      else => giver.post("/accounts/2/token", "")
    }))

    expect leaver.get("/towns").status() == 401
    for reply in replies {
      expect reply.status() is 201 | 204 | 401 or refusal(reply) == "409 account_closed"
      if reply.status() == 201 {
        expect with_token("renewed", reply.text_at("token")).get("/towns").status() == 401
      }
    }

    expect admin().get("/accounts").json_at("items.1")
      == `{"id":2,"name":"Leaver","role":"staff","is_closed":true,"has_token":false,`
        + `"token_issued_by":null,"duties":[]}`
  })
}

test "only staff add towns" {
  with_server(() => {
    expect add_member("ann").client.post("/towns", `{"name":"Steyr"}`).status() == 403
    expect admin().post("/towns", `{"name":" "}`).status() == 400
    expect admin().post("/towns", `{"name":"Steyr"}`).status() == 201
  })
}

test "staff give people duties in a town, and take them away" {
  with_server(() => {
    (steyr, wels) = (add_town("Steyr"), add_town("Wels"))
    expect steyr.engineer.get("/towns").json_at("items") == `[{"id":1,"name":"Steyr"}]`
    expect steyr.reviewer.get("{steyr.path}/members").json_at("items")
      == `[{"account_id":2,"duty":"engineer"},{"account_id":3,"duty":"reviewer"}]`
    expect steyr.engineer.get("{wels.path}/members").status() == 404

    seat = "{wels.path}/members/2"
    expect wels.reviewer.put(seat, `{"duty":"engineer"}`).status() == 403
    expect admin().put(seat, `{"duty":"engineer"}`).status() == 204
    expect admin().put(seat, `{"duty":"reviewer"}`).status() == 204
    expect steyr.engineer.get("{wels.path}/members").text_at("items.0.duty") == "reviewer"

    expect wels.engineer.delete(seat).status() == 403
    expect admin().delete(seat).status() == 204
    expect steyr.engineer.get("{wels.path}/members").status() == 404
    expect admin().put("{wels.path}/members/99", `{"duty":"engineer"}`).status() == 404
  })
}

// ## Against a plain model

// Requests are mostly sent with a token that works, and sometimes with any that was ever issued.
test "the list shows every way to sign in, whatever staff have done" (seed: u64) {
  set_time_limit(5m)
  with_server(() => {
    for name in ["Steyr", "Wels"] { _ = admin().post("/towns", named(name)) }
    var registry = account_model.Registry {}, rng = random.new(seed)
    var holders: List<TestClient> = [admin()]
    for _ in 0..40 {
      var token = rng.below(holders.size)
      while not registry.tokens[token].works and rng.below(8) > 0 {
        token = rng.below(holders.size)
      }

      request = registry.draw(edit rng)
      reply = send_as(holders[token], request)
      outcome = if reply.status() == 409 { refusal(reply) } else { "{reply.status()}" }
      expect outcome == registry.apply(token, request)
      if request is :issue(id) and reply.status() == 201 {
        holders.push(with_token("account {id}", reply.text_at("token")))
      }

      list = admin().get("/accounts")
      expect list.json_at("items") == json.encode(registry.accounts)
      for at, issued in registry.tokens {
        expect holders[at].get("/towns").status() == if issued.works { 200 } else { 401 }
        if at > 0 and issued.works {
          expect list.json_at("items.{issued.account - 1}.has_token") == "true"
        }
      }
    }
  })
}

fn send_as(client: TestClient, request: account_model.Request) -> Reply {
  match request {
    :add(name, role) =>
      client.post("/accounts", json.object().put("name", name).put("role", role).finish())
    :issue(id) => client.post("/accounts/{id}/token", "")
    :appoint(id, seat) =>
      client.put("/towns/{seat.town}/members/{id}", json.object().put("duty", seat.duty).finish())
    :dismiss(id, town) => client.delete("/towns/{town}/members/{id}")
    :close(id) => client.delete("/accounts/{id}")
  }
}
