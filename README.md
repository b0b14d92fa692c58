# Green Wave Offsets

An HTTP service, on Postgres, for setting up green waves. Engineers enter each street's cycle length
and the offsets along it. The service derives every junction's timing from a master, and checks the
loops that crossing streets form. A town's reviewers see each mismatch and the lowest-priority link
that could be dropped to remove it, and approve a plan once every loop agrees. Where links have a few
seconds' tolerance, the service can fit their offsets, and search for a cycle that suits them.

## Running it
Postgres 14 or later has to be installed. This starts the server at http://127.0.0.1:8080, on a
development database:

    export ADMIN_TOKEN=$(openssl rand -hex 16)
    stet run

`stet release` builds it for production, where it reads `DATABASE_URL`, `ADMIN_TOKEN`, `HOST`, `PORT`
and `HOSTS` (the names that it answers to). Any number of copies can share a database. It has to be
in UTF-8. Stop any copies of an earlier release before you upgrade, since that may rewrite two
tables, and they don't keep all of today's rules. They won't start again afterward.

## An example
In a shell that has the same `ADMIN_TOKEN`, and on an empty database:

```sh
api() { curl -s -X "$2" "127.0.0.1:8080$3" -H "Authorization: Bearer $1" ${4:+--json "$4"}; echo; }

# The maker's staff add a town, an engineer and a reviewer.
api $ADMIN_TOKEN POST /towns '{"name":"Steyr"}'
api $ADMIN_TOKEN POST /accounts '{"name":"Eva","role":"member"}'
api $ADMIN_TOKEN POST /accounts '{"name":"Rudi","role":"member"}'
api $ADMIN_TOKEN PUT /towns/1/members/2 '{"duty":"engineer"}'
api $ADMIN_TOKEN PUT /towns/1/members/3 '{"duty":"reviewer"}'
EVA=$(api $ADMIN_TOKEN POST /accounts/2/token | cut -d'"' -f4)
RUDI=$(api $ADMIN_TOKEN POST /accounts/3/token | cut -d'"' -f4)

# Two streets lead from junction 1 to junction 3. One asks for 20 + 25 s, and the other for 40 s.
for name in Bahnhof Stadtplatz Tabor; do api $EVA POST /towns/1/junctions "{\"name\":\"$name\"}"; done
api $EVA POST /towns/1/plans '{"name":"Morning peak"}'
PLAN=/towns/1/plans/1
api $EVA POST $PLAN/streets '{"name":"Hauptstraße","cycle":90,"start":1,
  "links":[{"to":2,"offset":20,"priority":5},{"to":3,"offset":25,"priority":5}]}'
api $EVA POST $PLAN/streets '{"name":"Ufergasse","cycle":90,"start":1,
  "links":[{"to":3,"offset":40,"priority":1}]}'

api $RUDI GET $PLAN/mismatches                  # Link 3, on Ufergasse, is off by -5 s.
api $RUDI GET $PLAN/mismatches/3                # Its loop: 40 - 25 - 20.
api $EVA PATCH $PLAN/links/3 '{"is_dropped":true}'
api $RUDI POST $PLAN/approval '{"revision":3}'
api $RUDI GET $PLAN/timings                     # Green at 0, 20 and 45 s.
```

## A fit, from start to approval
A link may have a `tolerance`, in seconds either way from its `wanted_offset`. A fit shifts offsets
within those until loops agree, and spares the higher priorities first. NOTES.md has the exact steps.
This goes on from the example above, and finds a way to keep the link that was dropped there.

```sh
api $EVA POST /towns/1/plans '{"name":"Evening peak"}'
PLAN=/towns/1/plans/2
api $EVA POST $PLAN/streets '{"name":"Hauptstraße","cycle":90,"start":1,"links":[
  {"to":2,"offset":20,"tolerance":2,"priority":5},{"to":3,"offset":25,"tolerance":2,"priority":5}]}'
api $EVA POST $PLAN/streets '{"name":"Ufergasse","cycle":90,"start":1,
  "links":[{"to":3,"offset":40,"priority":1}]}'

api $EVA GET $PLAN/fit                          # Link 6 is a misfit, and needs a tolerance of 1 s.
api $EVA PATCH $PLAN/links/6 '{"tolerance":3}'
api $EVA GET "$PLAN/fit/cycles?from=88&to=92"   # Each has no misfit, and a total shift of 5 s.
api $EVA GET $PLAN/fit                          # Offsets of 20, 23 and 43 s, at revision 3.
api $EVA POST $PLAN/fit '{"revision":3}'        # To change the cycle too, add "cycle":88.

api $RUDI GET $PLAN/streets                     # The wanted offsets are still 20, 25 and 40 s.
api $RUDI GET $PLAN/mismatches                  # None. Any misfits would be listed here, to drop.
api $RUDI POST $PLAN/approval '{"revision":4}'
api $RUDI GET $PLAN/timings                     # Green at 0, 20 and 43 s.
```

## A junction that was entered twice
Streets that cross there don't meet, so their loop goes unchecked. Merge the duplicate into the
junction that's to stay:

```sh
api $EVA POST /towns/1/junctions '{"name":"Bahnhofplatz"}'
api $EVA POST /towns/1/junctions/4/merge '{"into":1}'   # Returns Bahnhof, and deletes Bahnhofplatz.
```

Each plan that passed the duplicate starts a revision, and may show new mismatches. A junction that
an approved plan passes can only be the one that stays. NOTES.md lists the other refusals.

## Shutting someone out
Take these steps with `ADMIN_TOKEN`. Until you're done, the person may still act as other staff.

1. If they may know `ADMIN_TOKEN`, change it, and restart every copy of the server.
2. Close their account, by `DELETE /accounts/:id`.
3. Read every page of `GET /accounts`. Close each account that you can't match to a person who
   should have it, beginning with staff.
4. Replace each token that they may have kept, by `POST /accounts/:id/token`, beginning with staff.
   Those are the tokens whose `token_issued_by` is:
   - their account, or any other that you've closed or given a new token in these steps
   - the token's own account, since whoever holds a staff token can renew it
   - null, since the issuer isn't known, or 1 from before step 1 if they may have had that account

   The list only shows each token's last issuer, and they may once have borrowed a colleague's
   account. If you suspect that, replace every token.
5. Check each account's `duties`, and remove wrong ones by `DELETE /towns/:town/members/:account`.
6. Read the list again, and repeat from step 3 until it shows no change but your own.

Their drafts and approvals stay. A town's members can tell which plans a closed account approved by
`approved_by`.

## Routes
Times are whole seconds. A link asks that `to` turn green `offset` seconds after the junction before
it. A higher `priority` matters more. A write may carry an `idempotency-key` header. Lists of accounts,
towns, members, junctions and plans take `limit` and `after`, and return `items` and `next`.

| Who | Route | Body, or what it shows |
|-|-|-|
| Staff | `POST /towns` | `name` |
| Staff | `GET /accounts` | Each one's `id`, `name`, `role`, `is_closed`, `has_token`, `token_issued_by`, and `duties` of `town` and `duty` |
| Staff | `POST /accounts` | `name`, `role` (`member` or `staff`) |
| Staff | `POST /accounts/:id/token` | A new token, which ends the last one |
| Staff | `DELETE /accounts/:id` | Closes it for good |
| Staff | `PUT`, `DELETE /towns/:town/members/:account` | `duty` (`engineer` or `reviewer`) |
| Signed in | `GET /towns` | The caller's towns |
| Anyone | `GET /healthz` | |

Under `/towns/:town`, where a member is one of that town's engineers or reviewers:

| Who | Route | Body, or what it shows |
|-|-|-|
| Member | `GET /members`, `/junctions`, `/plans`, `/plans/:plan` | |
| Engineer | `POST /junctions`; `PUT`, `DELETE /junctions/:junction` | `name` |
| Engineer | `POST /junctions/:junction/merge` | `into`, the junction that takes this duplicate's place on every street |
| Engineer | `POST /plans`; `DELETE /plans/:plan` | `name`, and optionally `copy_of` |

Under `/towns/:town/plans/:plan`:

| Who | Route | Body, or what it shows |
|-|-|-|
| Member | `GET /streets` | Each street and its links |
| Engineer | `POST /streets`; `PUT`, `DELETE /streets/:street` | `name`, `cycle`, `start`, and `links` of `to`, `offset`, and optionally `wanted_offset`, `tolerance`, `priority` and `is_dropped` |
| Engineer | `PUT /cycle` | `cycle`, and optionally the ids of the `streets` to change, or else all |
| Engineer | `PATCH /links/:link` | `tolerance`, `is_dropped` or both |
| Engineer | `POST /masters` | The `junction` that's to be its group's master |
| Member | `GET /timings` | Each group's `master` and `cycle`, and each light's `green_at` after the master's |
| Member | `GET /mismatches` | Each link to `drop`, how far its loop is `off_by`, and the `actual_offset` that would fit instead |
| Member | `GET /mismatches/:link` | The `steps` around that link's loop, and their `total` |
| Member | `GET /fit`, optionally with `?cycle=N` | The count of `misfits`, the `total_shift`, and `links` that aren't dropped, each with its new `offset`, its `shift` and, for a misfit, the tolerance that it `needs` |
| Engineer | `POST /fit` | The `revision` whose fit is to be saved, and optionally a `cycle` for every street |
| Member | `GET /fit/cycles?from=60&to=120` | `items` of `cycle`, `misfits` and `total_shift`, the best first |
| Reviewer | `POST /approval` | The `revision` that was reviewed |

A refusal has an `error`. A 409 may have the `code` `cycle_clash`, `loop_mismatch`, `plan_changed`,
`plan_approved`, `plan_empty`, `junction_in_use`, `over_quota`, `too_large`, `admin_account` or
`account_closed`, and a 400 `self_link`, `bad_tolerance`, `unknown_junction` or `unknown_street`.

## What's proved
The numbers are those of the rules in NOTES.md. A proof knows which functions were called, but not
what their SQL does. So these hold for any links, masters and revision **as they were read from the
database**, and up to the reply's record, before it's written as JSON.

| Rule | What's proved | Where |
|-|-|-|
| 1 | A plan is only approved if the offsets around every loop of links that aren't dropped add up to a whole number of cycles. | src/approvals.stet |
| 2 | Timings are only derived from links that give each junction one cycle length, and each group is shown with its links' cycle. | src/network.stet, src/groups.stet |
| 3 | The timings reply shows each of the plan's junctions once. Linked junctions are in one group, and links lead from a group's master to each of its lights. Exactly one of those lights is the master, at 0 s. If any of a group's junctions were chosen, its master is the last of those. | src/groups.stet, src/timings.stet |
| 4 | Whichever masters are chosen, two lights of a group are shown together and as far apart, even while there are mismatches. Lights in different groups have no relative timing. | src/groups.stet |
| 5 | The mismatches reply lists just the links to drop. Each really disagrees with a way between its junctions, whose links all stay and have no lower priority, and its `off_by` and `actual_offset` are that way's. With those dropped, every loop agrees, and if every loop agrees already, none is listed. The lights keep the offset of every link that stays. | src/mismatches.stet, src/reviews.stet, src/groups.stet |
| 6 | Only a draft is approved, and only at the revision that the reviewer named. Such a draft isn't refused if it has a street and its loops agree, unless loading it or saving the approval fails. | src/approvals.stet |
| 7 | A caller is only let in once the library has found their own membership of the path's town. That they then act with that membership's town and duty is only tested. | src/access.stet |
| 8 | A caller who's signed in with a stored token is never account 1, and any other caller is. That those others have sent `ADMIN_TOKEN` is only tested. | src/access.stet |
| Fit | Its reply lists just the links that aren't dropped, in order, each at its wanted offset plus its shift, and `misfits` and `total_shift` add those up. A fit is only saved if the plan was at the revision that the engineer named. A search lists each length once, and the best first. Given a range, the aim is the one nearest its middle, the later on a tie, and no other whole cycles would come nearer the range. The ranges and the shifts themselves are only tested. | src/fitting.stet, src/fit.stet |
| Merge | No link moves until each plan that was found to pass the duplicate has been opened as a draft, and no other plan is opened. Only the duplicate is deleted, and never the junction that's to stay. In the new list of a plan's choices of master, any group's last choice is as if the junction that stays had been chosen in the duplicate's place. Finding the plans, moving the links and saving that list are only tested. | src/merging.stet |

The compiler also checks that only the approval route calls the function that approves, that only the
merge calls the one that moves links, that there's no way to a town's junctions and plans but through
a membership, and that only eleven listed functions can write them (src/main.stet, package.stet).
Each of those needs a duty, so closing an account can't call one (rule 10). That relies on the library
to add the town to each statement, and on the three functions for staff to name only accounts, towns
and memberships.

## What's checked as it runs
The database checks these at each commit (src/database.stet), so they cover routes that are added
later, and links that a route failed to load.
- **Rule 1.** A plan begins as a draft. Whichever statement approves it has to save a time for each
  light, and those have to meet every saved link that isn't dropped. The times cancel out around a
  loop, so it then adds up to whole cycles. Plans that the first release approved aren't checked again.
- **Rule 2.** When a plan is added, changed or approved, no junction may have two cycles in it. Every
  route that writes streets or links starts a revision, which sets off this check. SQL from outside
  that doesn't could save a clash in a draft, but that draft couldn't be approved.
- **Rule 6.** An approval is in the name of one of the town's reviewers, saves the junctions' current
  names, and changes nothing else of the plan. After it, the plan, its streets, its links and those
  names can't change, and no street or link can be moved into it. The database doesn't check that a
  change to a draft started a revision.
- **Rules 8 and 9.** Account 1 has no stored token, and isn't closed. A closed account stays closed,
  and has no token and no duty.
- **Rule 11.** Each link's offset is within its tolerance of its wanted offset, and that tolerance
  allows none beyond ±3,600 s. No update moves a link's wanted offset.

The server checks these on every call:
- **Rule 5.** Each loop that's shown is closed, isn't a whole number of cycles, and has no link of a
  lower priority than the one to drop.
- **Rule 6.** Whoever writes as an engineer, or approves as a reviewer, was let in with that duty.
- **Rule 11.** A fit shifts no link by more than its tolerance, and doesn't shift a misfit.
- **Rule 12.** Before a fit is committed, the plan is read back, and its links to drop have to be
  the fit's misfits.

## What's only tested
- Saving, loading and copying plans, the names and other numbers in replies, which of two tied links
  gives way, and which junction is master if none was chosen. The server is compared with a plain
  model after generated actions, and the links to drop with a search of all timings of small networks.
- Which links a fit keeps, how far it shifts them and what a misfit needs, and so rule 13, and that
  the checks of rules 11 and 12 never stop a fit. Fits are compared with a plain model on generated
  networks, and so are the routes, changes of tolerance and copies, after generated actions.
- That a merge changes only the junctions that links pass (rule 14), and which merges are refused.
  Generated merges in a town of several plans are compared with the plain model. A merge is one
  transaction (rule 15), which is tried with crashes and lost replies, and in races with an approval,
  a new street and the opposite merge.
- That each change to a draft starts a new revision, as does a rename, even in a race with an
  approval. That an approved plan is shown with its saved names, and that the database accepts a
  sound approval. Its timings are worked out again on each read, and not taken from the saved times.
- That no two junctions of a town, or streets of a plan, get names that look the same.
- Signing in, and that the list of accounts shows every token that works (rule 8). It's compared with
  a plain model after generated requests, and every token that was ever issued is tried.
- That a token saves nothing more once it's replaced or its account is closed (rule 9), on each route
  that writes, and that plans read the same after a closing (rule 10). test/staff_races.py races
  closings against renewals, duties and writes on the built server, and fails on any deadlock.
- That towns are kept apart. Every route is tried as another town, as each duty and as someone who has
  left. Another town and the staff get the same replies and refusals whichever of two sets of plans a
  town has made. Those have equally many rows, since ids give that number away.
- test/ and slow/ run plans of the largest size, where a request about one plan takes up to about a
  second on four cores. The heaviest is a search of 61 cycles for 1,000 tangled links, which takes
  about 3 s of CPU time. So a dozen of those at once would pass the 10 s that a search may take.
  test/new_town.py also counts the rows that Postgres reads for a town that it hasn't analyzed yet,
  and test/most_duties.py lists 100 accounts that each have 2,100 duties.
- slow/largest_merge.py merges a junction that all 5,000 links of 100 plans pass, which takes up to
  a minute.
