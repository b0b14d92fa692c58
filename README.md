# Green Wave Offsets

An HTTP service, on Postgres, for setting up green waves. Engineers enter each street's cycle length
and the offsets along it. The service derives every junction's timing from a master, and checks the
loops that crossing streets form. A town's reviewers see each mismatch and the lowest-priority link
that could be dropped to remove it, and approve a plan once every loop agrees.

## Running it
Postgres 14 or later has to be installed. This starts the server at http://127.0.0.1:8080, on a
development database:

    export ADMIN_TOKEN=$(openssl rand -hex 16)
    stet run

`stet release` builds it for production, where it reads `DATABASE_URL`, `ADMIN_TOKEN`, `HOST`, `PORT`
and `HOSTS` (the names that it answers to). Any number of copies can share a database.

## An example
In a shell that has the same `ADMIN_TOKEN`, and on an empty database:

```sh
api() { curl -s -X "$2" "127.0.0.1:8080$3" -H "Authorization: Bearer $1" ${4:+--json "$4"}; echo; }

# The maker's staff add a town, an engineer and a reviewer.
api $ADMIN_TOKEN POST /towns '{"name":"Steyr"}'
api $ADMIN_TOKEN POST /accounts '{"name":"Eva","role":"member"}'
api $ADMIN_TOKEN POST /accounts '{"name":"Rudi","role":"member"}'
api $ADMIN_TOKEN PUT /towns/1/members/2 '{"duty":"engineer"}'
api $ADMIN_TOKEN PUT /towns/1/members/3 '{"duty":"reviewer"}'
EVA=$(api $ADMIN_TOKEN POST /accounts/2/token | cut -d'"' -f4)
RUDI=$(api $ADMIN_TOKEN POST /accounts/3/token | cut -d'"' -f4)

# Two streets lead from junction 1 to junction 3. One asks for 20 + 25 s, and the other for 40 s.
for name in Bahnhof Stadtplatz Tabor; do api $EVA POST /towns/1/junctions "{\"name\":\"$name\"}"; done
api $EVA POST /towns/1/plans '{"name":"Morning peak"}'
PLAN=/towns/1/plans/1
api $EVA POST $PLAN/streets '{"name":"Hauptstraße","cycle":90,"start":1,
  "links":[{"to":2,"offset":20,"priority":5},{"to":3,"offset":25,"priority":5}]}'
api $EVA POST $PLAN/streets '{"name":"Ufergasse","cycle":90,"start":1,
  "links":[{"to":3,"offset":40,"priority":1}]}'

api $RUDI GET $PLAN/mismatches                  # Link 3, on Ufergasse, is off by -5 s.
api $RUDI GET $PLAN/mismatches/3                # Its loop: 40 - 25 - 20.
api $EVA PATCH $PLAN/links/3 '{"is_dropped":true}'
api $RUDI POST $PLAN/approval '{"revision":3}'
api $RUDI GET $PLAN/timings                     # Green at 0, 20 and 45 s.
```

## Routes
Times are whole seconds. A link asks that `to` turn green `offset` seconds after the junction before
it. A higher `priority` matters more. A write may carry an `idempotency-key` header. Lists of towns,
members, junctions and plans take `limit` and `after`, and return `items` and `next`.

| Who | Route | Body, or what it shows |
|-|-|-|
| Staff | `POST /towns` | `name` |
| Staff | `POST /accounts` | `name`, `role` (`member` or `staff`) |
| Staff | `POST /accounts/:id/token` | A new token, which ends the last one |
| Staff | `PUT`, `DELETE /towns/:town/members/:account` | `duty` (`engineer` or `reviewer`) |
| Signed in | `GET /towns` | The caller's towns |
| Anyone | `GET /healthz` | |

Under `/towns/:town`, where a member is one of that town's engineers or reviewers:

| Who | Route | Body, or what it shows |
|-|-|-|
| Member | `GET /members`, `/junctions`, `/plans`, `/plans/:plan` | |
| Engineer | `POST /junctions`; `PUT`, `DELETE /junctions/:junction` | `name` |
| Engineer | `POST /plans`; `DELETE /plans/:plan` | `name`, and optionally `copy_of` |

Under `/towns/:town/plans/:plan`:

| Who | Route | Body, or what it shows |
|-|-|-|
| Member | `GET /streets` | Each street and its links |
| Engineer | `POST /streets`; `PUT`, `DELETE /streets/:street` | `name`, `cycle`, `start`, and `links` of `to`, `offset`, and optionally `priority` and `is_dropped` |
| Engineer | `PUT /cycle` | `cycle`, and optionally the ids of the `streets` to change, or else all |
| Engineer | `PATCH /links/:link` | `is_dropped` |
| Engineer | `POST /masters` | The `junction` that's to be its group's master |
| Member | `GET /timings` | Each group's `master` and `cycle`, and each light's `green_at` after the master's |
| Member | `GET /mismatches` | Each link to `drop`, how far its loop is `off_by`, and the `actual_offset` that would fit instead |
| Member | `GET /mismatches/:link` | The `steps` around that link's loop, and their `total` |
| Reviewer | `POST /approval` | The `revision` that was reviewed |

A refusal has an `error`. A 409 may have the `code` `cycle_clash`, `loop_mismatch`, `plan_changed`,
`plan_approved`, `plan_empty`, `junction_in_use` or `over_quota`, and a 400 `self_link`,
`unknown_junction` or `unknown_street`.

## What's proved
These hold for any links, as they were read from the database:
- A plan is only approved if the offsets around every loop of links that aren't dropped add up to a
  whole number of cycles (src/approvals.stet).
- Timings are only derived from links that give each junction one cycle length, so linked junctions
  share theirs (src/network.stet).
- Each group of linked junctions has exactly one master, which is one of the group. The junction that
  was chosen last is a master, if it's in the plan (src/waves.stet).
- Choosing different masters never changes the relative timing of two lights in a group, even while
  there are mismatches (src/waves.stet). Lights in different groups have no relative timing.
- Each link to drop really disagrees with a way between its junctions, whose links all stay and have
  no lower priority. With those links dropped, every loop agrees. The lights keep the offset of every
  link that stays (src/mismatches.stet).

## What's checked as it runs
- Each loop that's shown is checked on every call: it's closed, it isn't a whole number of cycles,
  and none of its links has a lower priority than the one to drop.
- The database refuses any change to an approved plan, its streets or its links.

## What's only tested
Saving and loading plans, what the replies show, who may do what, that towns are kept apart, that a
plan whose loops agree can be approved, that an approval is of the revision that was reviewed even in
a race, which of two tied links gives way, and which junction is master if none was chosen. The links
to drop are also compared with a search of all timings of small networks. test/ and slow/ run plans
of the largest size, on which no request took a second.
