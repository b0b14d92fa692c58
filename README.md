# Green Wave Offsets

An HTTP service, on Postgres, for setting up green waves. Engineers enter each street's cycle length
and the offsets along it. The service derives every junction's timing from a master, and checks the
loops that crossing streets form. A town's reviewers see each mismatch and the lowest-priority link
that could be dropped to remove it, and approve a plan once every loop agrees. Where links have a few
seconds' tolerance, the service can fit their offsets, and search for a cycle that suits them.

## Running it
Postgres 14 or later has to be installed. This starts the server at http://127.0.0.1:8080, on a
development database:

    export ADMIN_TOKEN=$(openssl rand -hex 16)
    stet run

`stet release` builds it for production, where it reads `DATABASE_URL`, `ADMIN_TOKEN`, `HOST`, `PORT`
and `HOSTS` (the names that it answers to). Any number of copies can share a database. It has to be
in UTF-8. Stop any copies of an earlier release before you upgrade, since that may rewrite or index
its largest tables, and they don't keep all of today's rules. They won't start again afterward.

## An example
In a shell that has the same `ADMIN_TOKEN`, and on an empty database:

```sh
api() { curl -s -X "$2" "127.0.0.1:8080$3" -H "Authorization: Bearer $1" ${4:+--json "$4"}; echo; }

# The maker's staff add a town, an engineer and a reviewer.
api $ADMIN_TOKEN POST /towns '{"name":"Steyr"}'
api $ADMIN_TOKEN POST /accounts '{"name":"Eva","role":"member"}'
api $ADMIN_TOKEN POST /accounts '{"name":"Rudi","role":"member"}'
api $ADMIN_TOKEN PUT /towns/1/members/2 '{"duty":"engineer"}'
api $ADMIN_TOKEN PUT /towns/1/members/3 '{"duty":"reviewer"}'
EVA=$(api $ADMIN_TOKEN POST /accounts/2/token | cut -d'"' -f4)
RUDI=$(api $ADMIN_TOKEN POST /accounts/3/token | cut -d'"' -f4)

# Two streets lead from junction 1 to junction 3. One asks for 20 + 25 s, and the other for 40 s.
for name in Bahnhof Stadtplatz Tabor; do api $EVA POST /towns/1/junctions "{\"name\":\"$name\"}"; done
api $EVA POST /towns/1/plans '{"name":"Morning peak"}'
PLAN=/towns/1/plans/1
api $EVA POST $PLAN/streets '{"name":"Hauptstraße","cycle":90,"start":1,
  "links":[{"to":2,"offset":20,"priority":5},{"to":3,"offset":25,"priority":5}]}'
api $EVA POST $PLAN/streets '{"name":"Ufergasse","cycle":90,"start":1,
  "links":[{"to":3,"offset":40,"priority":1}]}'

api $RUDI GET $PLAN/mismatches                  # Link 3, on Ufergasse, is off by -5 s.
api $RUDI GET $PLAN/mismatches/3                # Its loop: 40 - 25 - 20.
api $EVA PATCH $PLAN/links/3 '{"is_dropped":true}'
api $RUDI POST $PLAN/approval '{"revision":3}'
api $RUDI GET $PLAN/timings                     # Green at 0, 20 and 45 s.
```

## A fit, from start to approval
A link may have a `tolerance`, in seconds either way from its `wanted_offset`. A fit shifts offsets
within those until loops agree, and spares the higher priorities first. NOTES.md has the exact steps.
This goes on from the example above, and finds a way to keep the link that was dropped there.

```sh
api $EVA POST /towns/1/plans '{"name":"Evening peak"}'
PLAN=/towns/1/plans/2
api $EVA POST $PLAN/streets '{"name":"Hauptstraße","cycle":90,"start":1,"links":[
  {"to":2,"offset":20,"tolerance":2,"priority":5},{"to":3,"offset":25,"tolerance":2,"priority":5}]}'
api $EVA POST $PLAN/streets '{"name":"Ufergasse","cycle":90,"start":1,
  "links":[{"to":3,"offset":40,"priority":1}]}'

api $EVA GET $PLAN/fit                          # Link 6 is a misfit, and needs a tolerance of 1 s.
api $EVA PATCH $PLAN/links/6 '{"tolerance":3}'
api $EVA GET "$PLAN/fit/cycles?from=88&to=92"   # Each has no misfit, and a total shift of 5 s.
api $EVA GET $PLAN/fit                          # Offsets of 20, 23 and 43 s, at revision 3.
api $EVA POST $PLAN/fit '{"revision":3}'        # To change the cycle too, add "cycle":88.

api $RUDI GET $PLAN/streets                     # The wanted offsets are still 20, 25 and 40 s.
api $RUDI GET $PLAN/mismatches                  # None. Any misfits would be listed here, to drop.
api $RUDI POST $PLAN/approval '{"revision":4}'
api $RUDI GET $PLAN/timings                     # Green at 0, 20 and 43 s.
```

## A junction that was entered twice
Streets that cross there don't meet, so their loop goes unchecked. A name gets 409 if it only differs
from another in spacing, invisible characters, the kind of dash or how an accent was typed (NOTES.md).
Other look-alikes, such as letters of another alphabet, aren't caught. Merge the duplicate into the
junction that's to stay:

```sh
api $EVA POST /towns/1/junctions '{"name":"Bahnhofplatz"}'
api $EVA POST /towns/1/junctions/4/merge '{"into":1}'   # Returns Bahnhof, and deletes Bahnhofplatz.
```

Each plan that passed the duplicate starts a revision, and may show new mismatches. A junction that
an approved plan passes can only be the one that stays. If approved plans pass both, they can't be
merged, so copy the plan, and in the copy replace the streets that pass the duplicate. NOTES.md lists
the other refusals.

Make a very large merge at a quiet time. The town's writes queue behind it, and each holds one of the
database's connections, so enough of them hold up other towns too.

## Shutting someone out
Take these steps with `ADMIN_TOKEN`. Until you're done, the person may still act as other staff.

1. If they may know `ADMIN_TOKEN`, change it, and restart every copy of the server.
2. Close their account, by `DELETE /accounts/:id`.
3. Read every page of `GET /accounts`. Close each account that you can't match to a person who
   should have it, beginning with staff.
4. Replace each token that they may have kept, by `POST /accounts/:id/token`, beginning with staff.
   Those are the tokens whose `token_issued_by` is:
   - their account, or any other that you've closed or given a new token in these steps
   - the token's own account, since whoever holds a staff token can renew it
   - null, since the issuer isn't known, or 1 from before step 1 if they may have had that account

   The list only shows each token's last issuer, and they may once have borrowed a colleague's
   account. If you suspect that, replace every token.
5. Check each account's `duties`, and remove wrong ones by `DELETE /towns/:town/members/:account`.
6. Read the list again, and repeat from step 3 until it shows no change but your own.

Their drafts and approvals stay. A town's members can tell which plans a closed account approved by
`approved_by`.

## Routes
Times are whole seconds. A link asks that `to` turn green `offset` seconds after the junction before
it. A higher `priority` matters more. A write may carry an `idempotency-key` header. Lists of accounts,
towns, members, junctions and plans take `limit` and `after`, and return `items` and `next`.

| Who | Route | Body, or what it shows |
|-|-|-|
| Staff | `POST /towns` | `name` |
| Staff | `GET /accounts` | Each one's `id`, `name`, `role`, `is_closed`, `has_token`, `token_issued_by`, and `duties` of `town` and `duty` |
| Staff | `POST /accounts` | `name`, `role` (`member` or `staff`) |
| Staff | `POST /accounts/:id/token` | A new token, which ends the last one |
| Staff | `DELETE /accounts/:id` | Closes it for good |
| Staff | `PUT`, `DELETE /towns/:town/members/:account` | `duty` (`engineer` or `reviewer`) |
| Signed in | `GET /towns` | The caller's towns |
| Anyone | `GET /healthz` | |

Under `/towns/:town`, where a member is one of that town's engineers or reviewers:

| Who | Route | Body, or what it shows |
|-|-|-|
| Member | `GET /members`, `/junctions`, `/plans`, `/plans/:plan` | |
| Engineer | `POST /junctions`; `PUT`, `DELETE /junctions/:junction` | `name` |
| Engineer | `POST /junctions/:junction/merge` | `into`, the junction that takes this duplicate's place on every street |
| Engineer | `POST /plans`; `DELETE /plans/:plan` | `name`, and optionally `copy_of` |

Under `/towns/:town/plans/:plan`:

| Who | Route | Body, or what it shows |
|-|-|-|
| Member | `GET /streets` | Each street and its links |
| Engineer | `POST /streets`; `PUT`, `DELETE /streets/:street` | `name`, `cycle`, `start`, and `links` of `to`, `offset`, and optionally `wanted_offset`, `tolerance`, `priority` and `is_dropped`. A `PUT` may name the plan's `revision` as it was read, and gets `plan_changed` if the plan is at any other |
| Engineer | `PUT /cycle` | `cycle`, and optionally the ids of the `streets` to change, or else all |
| Engineer | `PATCH /links/:link` | `tolerance`, `is_dropped` or both |
| Engineer | `POST /masters` | The `junction` that's to be its group's master |
| Member | `GET /timings` | Each group's `master` and `cycle`, and each light's `green_at` after the master's |
| Member | `GET /mismatches` | Each link to `drop`, how far its loop is `off_by`, and the `actual_offset` that would fit instead |
| Member | `GET /mismatches/:link` | The `steps` around that link's loop, and their `total` |
| Member | `GET /fit`, optionally with `?cycle=N` | The count of `misfits`, the `total_shift`, and `links` that aren't dropped, each with its new `offset`, its `shift` and, for a misfit, the tolerance that it `needs` |
| Engineer | `POST /fit` | The `revision` whose fit is to be saved, and optionally a `cycle` for every street |
| Member | `GET /fit/cycles?from=60&to=120` | `items` of `cycle`, `misfits` and `total_shift`, the best first |
| Reviewer | `POST /approval` | The `revision` that was reviewed |

A refusal has an `error`. A 409 may have the `code` `cycle_clash`, `loop_mismatch`, `plan_changed`,
`plan_approved`, `plan_empty`, `junction_in_use`, `over_quota`, `too_large`, `admin_account` or
`account_closed`, and a 400 `self_link`, `bad_tolerance`, `unknown_junction`, `unknown_street` or
`unknown_name`. The last is for a body's field, or a fit's query parameter, that the route doesn't take.

## What's proved
The numbers are those of the rules in NOTES.md, and each row says which part of its rule is proved.
They all share two gaps:
- A proof can't see what SQL does. So these hold for any links, masters and revision **as they were
  loaded from the database**. Loading them, saving them and writing replies as JSON are only tested.
- They say what holds if a request succeeds. That it isn't wrongly refused is only proved for an
  approval, and no proof rules out a crash or a timeout.

| Rule | What's proved | Where |
|-|-|-|
| 1 | A plan is only approved if the offsets around every loop of links that aren't dropped add up to a whole number of cycles. | src/approvals.stet |
| 2 | Timings are only derived from links that give each junction one cycle length, and each group is shown with its links' cycle. | src/network.stet, src/groups.stet |
| 3 | The timings show each of the plan's junctions once. A group is the junctions that are joined by links that aren't dropped. Exactly one of them is its master, at 0 s. If any were chosen, it's the one that was chosen last. | src/groups.stet, src/timings.stet |
| 4 | With the same links, any choice of masters gives the same groups, and the same time between any two lights of a group, even while there are mismatches. Lights in different groups have no relative timing. | src/groups.stet |
| 5 | Each link that you're told to drop closes a loop that doesn't agree. That loop's other links all stay, and none has a lower priority. `off_by` and `actual_offset` are right for that loop. | src/mismatches.stet, src/reviews.stet |
| 5 | With those links dropped, every loop agrees. If every loop agrees already, none is listed. The timings keep the offset of every link that stays. | src/mismatches.stet, src/groups.stet |
| 6 | Only a draft is approved, and only at the revision that the reviewer named. Such a draft isn't refused if it has a street and its loops agree, unless loading it or saving the approval fails. That every change starts a new revision is only tested. | src/approvals.stet |
| 7 | A caller is only let into a town once their own membership of it has been found. That they then act in that town, and with that duty, is only tested. | src/access.stet |
| 8 | The server's record of a caller is either account 1 with no stored token, or another account with one. That a token signs in as the right account, and only `ADMIN_TOKEN` as account 1, is only tested. | src/access.stet |
| 16 | A street's replacement that names a revision only succeeds if the plan was found at that revision. That nobody else changes the plan meanwhile, and that every change starts a new revision, are only tested. | src/streets.stet |
| Fit | A fit lists just the links that aren't dropped, in order, each at its wanted offset plus its shift. `misfits` and `total_shift` are that list's totals. The shifts, and which links are misfits, are only tested. | src/fit_routes.stet |
| Fit | A fit is only saved if the plan was at the revision that the engineer named. That it saves the offsets that it shows is only tested. | src/fit_routes.stet |
| Fit | A search lists each cycle length once, by fewest misfits, then least shift, then shortest cycle. That those numbers are right for each length is only tested. | src/fit_routes.stet |
| Fit | In step 2 of a fit (NOTES.md), the formula for a link's aim is right, and no other number of whole cycles would need less tolerance. That it's given the right range, offset and cycle is only tested. | src/fit.stet |
| Merge | Before any link moves, a new revision is asked for in each plan that was found to pass the duplicate, and in no other. No junction but the duplicate is deleted. Finding those plans, that each gets just one revision, and rules 14 and 15 are only tested. | src/merging.stet |
| Merge | When a plan's choices of master are rewritten, a choice of the duplicate counts as one of the junction that stays, made at the same time. That a merge does this for each plan that it changes is only tested. | src/merging.stet |

The compiler also checks which code can reach what (src/main.stet, package.stet):
- Only the approval route calls the function that approves, and only the merge calls the one that
  moves links.
- A town's junctions and plans can only be reached through a membership. That relies on the server
  library to add the town to each statement, and on the three functions for staff to name only
  accounts, towns and memberships. Staff can give themselves a membership.
- Every write to junctions and plans goes through one of eleven listed functions. Each of those needs
  a duty, so closing an account can't call one (rule 10).

## What's checked as it runs
The database checks these at each commit (src/database.stet), so they cover routes that are added
later, and links that a route failed to load.
- **Rule 1.** A plan begins as a draft. Whichever statement approves it has to save a time for each
  light, and those have to meet every saved link that isn't dropped. The times cancel out around a
  loop, so it then adds up to whole cycles. Plans that the first release approved aren't checked again.
- **Rule 2.** When a plan is added, changed or approved, no junction may have two cycles in it. Every
  route that writes streets or links starts a revision, which sets off this check. SQL from outside
  that doesn't could save a clash in a draft, but that draft couldn't be approved.
- **Rule 6.** An approval is in the name of one of the town's reviewers, saves the junctions' current
  names, and changes nothing else of the plan. After it, the plan, its streets, its links and those
  names can't change, and no street or link can be moved into it. The database doesn't check that a
  change to a draft started a revision.
- **Rules 8 and 9.** Account 1 has no stored token, and isn't closed. A closed account stays closed,
  and has no token and no duty.
- **Rule 11.** Each link's offset is within its tolerance of its wanted offset, and that tolerance
  allows none beyond ±3,600 s. No update moves a link's wanted offset.

The server checks these on every call:
- **Rule 5.** Each loop that's shown is closed, isn't a whole number of cycles, and has no link of a
  lower priority than the one to drop.
- **Rule 6.** Whoever writes as an engineer, or approves as a reviewer, was let in with that duty.
- **Rule 11.** A fit shifts no link by more than its tolerance, and doesn't shift a misfit.
- **Rule 12.** Before a fit is committed, the plan is read back, and its links to drop have to be
  the fit's misfits.

## What's only tested
- Saving, loading and copying plans, the names and other numbers in replies, which of two tied links
  gives way, and which junction is master if none was chosen. The server is compared with a plain
  model after generated actions, and the links to drop with a search of all timings of small networks.
- Which links a fit keeps, how far it shifts them and what a misfit needs, and so rule 13, and that
  the checks of rules 11 and 12 never stop a fit. Fits are compared with a plain model on generated
  networks, and so are the routes, changes of tolerance and copies, after generated actions.
- That a merge changes only the junctions that links pass (rule 14), and which merges are refused.
  Generated merges in a town of several plans are compared with the plain model. A merge is one
  transaction (rule 15), which is tried with crashes and lost replies, and in races with an approval,
  a new street and the opposite merge.
- That each change to a draft starts a new revision, as does a rename, even in a race with an
  approval. That an approved plan is shown with its saved names, and that the database accepts a
  sound approval. Its timings are worked out again on each read, and not taken from the saved times.
- That no two junctions of a town, or streets of a plan, get names that NOTES.md counts as the same,
  and that no new name is blank. Every Unicode character is tried.
- That a fit's routes refuse other query parameters, that each route that writes refuses a body of
  over 64 KiB, and that a refusal changes nothing (rule 17). test/large_bodies.py sends chunked ones.
- That names and plans from earlier releases read as before (rule 18).
- Signing in, and that the list of accounts shows every token that works (rule 8). It's compared with
  a plain model after generated requests, and every token that was ever issued is tried.
- That a token saves nothing more once it's replaced or its account is closed (rule 9), on each route
  that writes, and that plans read the same after a closing (rule 10). test/staff_races.py races
  closings against renewals, duties and writes on the built server, and fails on any deadlock.
- That towns are kept apart. Every route is tried as another town, as each duty and as someone who has
  left. Another town and the staff get the same replies and refusals whichever of two sets of plans a
  town has made. Those have equally many rows, since ids give that number away.
- test/ and slow/ run plans of the largest size, where a request about one plan takes up to about a
  second on four cores. The heaviest is a search of 61 cycles for 1,000 tangled links, which takes
  about 3 s of CPU time. So a dozen of those at once would pass the 10 s that a search may take.
  test/most_duties.py lists 100 accounts that each have 2,100 duties.
- test/new_town.py and test/growing_town.py count what Postgres reads for a town that it hasn't
  analyzed yet, and slow/new_town_times.py times renames, merges and copies there.
- slow/largest_merge.py merges a junction that all 5,000 links of 100 plans pass, which takes up to
  a minute.
