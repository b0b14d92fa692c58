# Green Wave Offsets

In a green wave, each traffic light turns green a set time after its neighbor. Where such streets
cross, they form loops, and the times around a loop may contradict each other. This service takes the
times that a town's engineers want, works out when each light turns green, and shows every loop that
can't agree. A plan can only be approved once all of its loops do. It's an HTTP service, and keeps its
data in Postgres.

The arithmetic behind timings, mismatches and approval is proved. Saving and loading plans, signing in,
and the results of fits and merges are only tested. [What's proved, and what's only
tested](#whats-proved-and-whats-only-tested) has the details.

## Terms
- A **junction** is one set of lights. A town has one list of them, which all of its plans share.
- A **plan** is one way to time those lights, such as for the morning peak. It's made of streets.
- A **street** is a chain of links, and has a **cycle**, which is how long its lights take to repeat.
  Streets that meet need the same cycle, but separate districts of a plan may differ. A two-way wave is
  entered as two streets.
- A **link** asks that one junction turn green an **offset** of some seconds after the one before it.
  The higher its **priority**, the more it matters. A **dropped** link stays on its street, but asks
  for nothing.
- A **group** is all the junctions that are joined by links that aren't dropped. One of them is its
  **master**, from which the others' times are counted. An engineer may choose which.
- A loop **agrees** if its offsets add up to a whole number of cycles. Otherwise it's a **mismatch**,
  and the service names its lowest-priority link as the one to drop.
- A plan is a **draft** until it's approved. It then never changes, so engineers work on a copy.
- A draft's **revision** is a number that goes up with every change. A reviewer names the revision that
  they approve, so they can't approve a change that they haven't seen.
- A town's **members** each have a **duty**. **Engineers** enter and change its plans, and
  **reviewers** read and approve them. The traffic light maker's **staff** manage towns, accounts and
  duties.

## Running it
Postgres 14 or later has to be installed. This starts the server at http://127.0.0.1:8080, on a
development database that's empty the first time:

```sh
ADMIN_TOKEN=only-for-this-example stet run
```

`ADMIN_TOKEN` signs in as account 1, the first of the staff. Outside an example, give it a random value
of at least 16 bytes, such as from `openssl rand -hex 16`.

## From streets to an approved plan
Run this in a second shell. Its ids are those that an empty database gives out.

```sh
ADMIN_TOKEN=only-for-this-example
api() {
  curl -s -X "$2" "127.0.0.1:8080$3" -d "$4" \
    -H "Authorization: Bearer $1" -H "Content-Type: application/json"
  echo
}

# The maker's staff add a town, an engineer and a reviewer.
api $ADMIN_TOKEN POST /towns '{"name":"Steyr"}'
api $ADMIN_TOKEN POST /accounts '{"name":"Eva","role":"member"}'
api $ADMIN_TOKEN POST /accounts '{"name":"Rudi","role":"member"}'
api $ADMIN_TOKEN PUT /towns/1/members/2 '{"duty":"engineer"}'
api $ADMIN_TOKEN PUT /towns/1/members/3 '{"duty":"reviewer"}'
EVA=$(api $ADMIN_TOKEN POST /accounts/2/token | cut -d'"' -f4)
RUDI=$(api $ADMIN_TOKEN POST /accounts/3/token | cut -d'"' -f4)

# Two streets lead from junction 1 to junction 3. One asks for 20 + 25 s, and the other for 40 s.
for name in Bahnhof Stadtplatz Tabor; do api $EVA POST /towns/1/junctions "{\"name\":\"$name\"}"; done
api $EVA POST /towns/1/plans '{"name":"Morning peak"}'
PLAN=/towns/1/plans/1
api $EVA POST $PLAN/streets '{"name":"Hauptstraße","cycle":90,"start":1,
  "links":[{"to":2,"offset":20,"priority":5},{"to":3,"offset":25,"priority":5}]}'
api $EVA POST $PLAN/streets '{"name":"Ufergasse","cycle":90,"start":1,
  "links":[{"to":3,"offset":40,"priority":1}]}'

api $RUDI GET $PLAN/mismatches                  # Link 3, on Ufergasse, is off by -5 s.
api $RUDI GET $PLAN/mismatches/3                # Its loop: 40 - 25 - 20.
api $EVA PATCH $PLAN/links/3 '{"is_dropped":true}'
api $RUDI POST $PLAN/approval '{"revision":3}'
api $RUDI GET $PLAN/timings                     # Green at 0, 20 and 45 s.
```

## A fit, from start to approval
A link may have a `tolerance`, in seconds either way from its `wanted_offset`. A **fit** shifts offsets
within those until loops agree, and spares the higher priorities first. A link that it can't make agree
is a **misfit**. NOTES.md has the exact steps.

This goes on from the example above, and finds a way to keep the link that was dropped there.

```sh
api $EVA POST /towns/1/plans '{"name":"Evening peak"}'
PLAN=/towns/1/plans/2
api $EVA POST $PLAN/streets '{"name":"Hauptstraße","cycle":90,"start":1,"links":[
  {"to":2,"offset":20,"tolerance":2,"priority":5},{"to":3,"offset":25,"tolerance":2,"priority":5}]}'
api $EVA POST $PLAN/streets '{"name":"Ufergasse","cycle":90,"start":1,
  "links":[{"to":3,"offset":40,"priority":1}]}'

api $EVA GET $PLAN/fit                          # Link 6 is a misfit, and needs a tolerance of 1 s.
api $EVA PATCH $PLAN/links/6 '{"tolerance":3}'
api $EVA GET "$PLAN/fit/cycles?from=88&to=92"   # Each has no misfit, and a total shift of 5 s.
api $EVA GET $PLAN/fit                          # Offsets of 20, 23 and 43 s, at revision 3.
api $EVA POST $PLAN/fit '{"revision":3}'        # To change the cycle too, add "cycle":88.

api $RUDI GET $PLAN/streets                     # The wanted offsets are still 20, 25 and 40 s.
api $RUDI GET $PLAN/mismatches                  # None. Any misfits would be listed here, to drop.
api $RUDI POST $PLAN/approval '{"revision":4}'
api $RUDI GET $PLAN/timings                     # Green at 0, 20 and 43 s.
```

Look at a fit before you save it. It starts from the wanted offsets, so it replaces any that were
shifted by hand, even if those agreed.

## A junction that was entered twice
If a junction is in the list twice, the streets that cross there don't meet, so their loop goes
unchecked. A new name is therefore refused if it only differs from another in spacing, invisible
characters, the kind of dash or how an accent was typed (NOTES.md has the exact rule). Other
look-alikes, such as letters of another alphabet, aren't caught. **Merge** such a duplicate into the
junction that's to stay:

```sh
api $EVA POST /towns/1/junctions '{"name":"Bahnhofplatz"}'
api $EVA POST /towns/1/junctions/4/merge '{"into":1}'   # Returns Bahnhof, and deletes Bahnhofplatz.
```

Each plan that passed the duplicate starts a revision, and may show new mismatches. A junction that
an approved plan passes can only be the one that stays. If approved plans pass both, they can't be
merged, so copy the plan, and in the copy replace the streets that pass the duplicate. NOTES.md lists
the other refusals.

Make a very large merge at a quiet time. The town's writes queue behind it, and each holds one of the
database's connections, so enough of them hold up other towns too.

## Running it in production
`stet release` builds the server, which reads `DATABASE_URL`, `ADMIN_TOKEN`, `HOST`, `PORT` and `HOSTS`
(the names that it answers to). Any number of copies can share a database, which has to be in UTF-8.

Stop any copies of an earlier release before you upgrade, since that may rewrite or index the largest
tables, and they don't keep all of today's rules. They won't start again afterward.

On four cores, a request about a plan of the largest size takes up to about a second, and the largest
merge up to a minute. A search of 61 cycles for 1,000 tangled links takes about 3 s of CPU time, so a
dozen of those at once would pass the 10 s that a search may take.

## Shutting someone out
Take these steps with `ADMIN_TOKEN`. Until you're done, the person may still act as other staff.

1. If they may know `ADMIN_TOKEN`, change it, and restart every copy of the server.
2. Close their account, by `DELETE /accounts/:id`.
3. Read every page of `GET /accounts`. Close each account that you can't match to a person who
   should have it, beginning with staff.
4. Replace each token that they may have kept, by `POST /accounts/:id/token`, beginning with staff.
   Those are the tokens whose `token_issued_by` is:
   - their account, or any other that you've closed or given a new token in these steps
   - the token's own account, since whoever holds a staff token can renew it
   - null, since the issuer isn't known, or 1 from before step 1 if they may have had that account

   The list only shows each token's last issuer, and they may once have borrowed a colleague's
   account. If you suspect that, replace every token.
5. Check each account's `duties`, and remove wrong ones by `DELETE /towns/:town/members/:account`.
6. Read the list again, and repeat from step 3 until it shows no change but your own.

Their drafts and approvals stay. A town's members can tell which plans a closed account approved by
`approved_by`.

## Routes
Times are whole seconds. A link asks that `to` turn green `offset` seconds after the junction before
it. A higher `priority` matters more. A write may carry an `idempotency-key` header. Lists of accounts,
towns, members, junctions and plans take `limit` and `after`, and return `items` and `next`.

| Who | Route | Body, or what it shows |
|-|-|-|
| Staff | `POST /towns` | `name` |
| Staff | `GET /accounts` | Each one's `id`, `name`, `role`, `is_closed`, `has_token`, `token_issued_by`, and `duties` of `town` and `duty` |
| Staff | `POST /accounts` | `name`, `role` (`member` or `staff`) |
| Staff | `POST /accounts/:id/token` | A new token, which ends the last one |
| Staff | `DELETE /accounts/:id` | Closes it for good |
| Staff | `PUT`, `DELETE /towns/:town/members/:account` | `duty` (`engineer` or `reviewer`) |
| Signed in | `GET /towns` | The caller's towns |
| Anyone | `GET /healthz` | |

Under `/towns/:town`, where a member is one of that town's engineers or reviewers:

| Who | Route | Body, or what it shows |
|-|-|-|
| Member | `GET /members`, `/junctions`, `/plans`, `/plans/:plan` | |
| Engineer | `POST /junctions`; `PUT`, `DELETE /junctions/:junction` | `name` |
| Engineer | `POST /junctions/:junction/merge` | `into`, the junction that takes this duplicate's place on every street |
| Engineer | `POST /plans`; `DELETE /plans/:plan` | `name`, and optionally `copy_of` |

Under `/towns/:town/plans/:plan`:

| Who | Route | Body, or what it shows |
|-|-|-|
| Member | `GET /streets` | Each street and its links |
| Engineer | `POST /streets`; `PUT`, `DELETE /streets/:street` | `name`, `cycle`, `start`, and `links` of `to`, `offset`, and optionally `wanted_offset`, `tolerance`, `priority` and `is_dropped`. A `PUT` may name the plan's `revision` as it was read, and gets `plan_changed` if the plan is at any other |
| Engineer | `PUT /cycle` | `cycle`, and optionally the ids of the `streets` to change, or else all |
| Engineer | `PATCH /links/:link` | `tolerance`, `is_dropped` or both |
| Engineer | `POST /masters` | The `junction` that's to be its group's master |
| Member | `GET /timings` | Each group's `master` and `cycle`, and each light's `green_at` after the master's |
| Member | `GET /mismatches` | Each link to `drop`, how far its loop is `off_by`, and the `actual_offset` that would fit instead |
| Member | `GET /mismatches/:link` | The `steps` around that link's loop, and their `total` |
| Member | `GET /fit`, optionally with `?cycle=N` | The count of `misfits`, the `total_shift`, and `links` that aren't dropped, each with its new `offset`, its `shift` and, for a misfit, the tolerance that it `needs` |
| Engineer | `POST /fit` | The `revision` whose fit is to be saved, and optionally a `cycle` for every street |
| Member | `GET /fit/cycles?from=60&to=120` | `items` of `cycle`, `misfits` and `total_shift`, the best first |
| Reviewer | `POST /approval` | The `revision` that was reviewed |

A refusal has an `error`. A 409 may have the `code` `cycle_clash`, `loop_mismatch`, `plan_changed`,
`plan_approved`, `plan_empty`, `junction_in_use`, `over_quota`, `too_large`, `admin_account` or
`account_closed`, and a 400 `self_link`, `bad_tolerance`, `unknown_junction`, `unknown_street` or
`unknown_name`. The last is for a body's field, or a fit's query parameter, that the route doesn't take.

## What's proved, and what's only tested
In short, these are proved for any plan, once it has been loaded from the database:
- It's only approved if every loop agrees, and only at the revision that was reviewed.
- In its timings, linked junctions share one cycle and each group has one master. Another choice of
  master moves no light relative to the rest of its group.
- Every mismatch that's shown is real, and dropping the links that are named leaves none.

Loading and saving, signing in, how far a fit shifts each link and what a merge leaves behind are only
tested. A proof can't see what SQL does, or how a reply is written as JSON. The proofs also only say
what holds if a request succeeds. That it isn't wrongly refused is only proved for an approval, and no
proof rules out a crash or a timeout.

The rest of this section goes through each subject. What's **proved** holds for every input. What's
**checked** is enforced as the service runs, and a request that would break it fails. The database's
checks also cover routes that are added later, and links that a route failed to load. What's **only
tested** held in the cases that the tests tried. The numbers are those of the rules in NOTES.md.

### Loops and mismatches (rules 1 and 5)
- **Proved:** A plan is only approved if every loop of links that aren't dropped agrees.
- **Proved:** Each link that you're told to drop closes a loop that doesn't agree. That loop's other
  links all stay, none has a lower priority, and `off_by` and `actual_offset` are right for it. With
  those links dropped, every loop agrees, and if every loop agrees already, none is listed. The timings
  keep the offset of every link that stays.
- **Checked:** The database has each plan begin as a draft. It only accepts an approval along with a
  time for each light, and those have to meet every saved link that isn't dropped. Plans that the first
  release approved aren't checked again.
- **Checked:** Before the server shows a loop's steps, it checks that the loop is closed, doesn't agree,
  and has no link of a lower priority than the one to drop.
- **Only tested:** Of two tied links, the right one gives way, and replies have the right names and
  other numbers.

### Cycles and masters (rules 2, 3 and 4)
- **Proved:** Timings are only derived from links that give each junction one cycle, and each group is
  shown with its links' cycle.
- **Proved:** The timings show each of the plan's junctions once, in its group. Exactly one junction of
  a group is its master, at 0 s. If any were chosen, it's the one that was chosen last.
- **Proved:** With the same links, any choice of masters gives the same groups, and the same time between
  any two lights of a group, even while there are mismatches. Lights in different groups have no
  relative timing.
- **Checked:** When a plan is added, starts a revision or is approved, the database refuses a junction
  with two cycles. SQL from outside that starts no revision could save such a clash in a draft, but that
  draft couldn't be approved.
- **Only tested:** If no master was chosen, the right junction takes that place.

### Approval and revisions (rules 6 and 16)
- **Proved:** Only a draft is approved, and only at the revision that the reviewer named. Such a draft
  isn't refused if it has a street and its loops agree, unless loading it or saving the approval fails.
  No other route calls the function that approves.
- **Proved:** Saving a fit, or replacing a street with a `revision`, only succeeds if the plan was found
  at the revision that was named.
- **Checked:** The server only lets someone write as an engineer, or approve as a reviewer, if they were
  let in with that duty.
- **Checked:** The database only accepts an approval that's in the name of one of the town's reviewers,
  saves the junctions' current names, and changes nothing else of the plan. After it, the plan, its
  streets, its links and those names can't change, and no street or link can be moved into it.
- **Only tested:** Every change to a draft starts a revision, as does renaming one of its junctions,
  even in a race with an approval. The database doesn't check that. Nobody else changes a plan between
  the check of its revision and the write, and the database accepts a sound approval.
- **Only tested:** An approved plan is shown with its saved names and times. Its timings are worked out
  again on each read, and not taken from the saved times.

### Towns and accounts (rules 7 to 10)
- **Proved:** A caller is only let into a town once their own membership of it has been found, and its
  junctions and plans can only be reached that way. This relies on the server library to add the town
  to each statement, and on the three functions for staff to name only accounts, towns and memberships.
  Staff can give themselves a membership.
- **Proved:** Every write to junctions and plans goes through one of eleven functions, which each need
  a duty. So closing an account can't call one.
- **Proved:** The server's record of a caller is either account 1 with no stored token, or another
  account with one.
- **Checked:** The database keeps account 1 open, with no stored token. It keeps a closed account
  closed, with no token and no duty.
- **Only tested:** A token signs in as the right account, only `ADMIN_TOKEN` signs in as account 1, and
  the list of accounts shows every token that works. A token saves nothing more once it's replaced or
  its account is closed, and plans read the same after a closing.
- **Only tested:** A caller who's let in then acts in that town, and with that duty. Every route is tried
  as another town, as each duty and as someone who has left. Another town and the staff get the same
  replies whichever of two sets of plans a town has made. Those sets have equally many rows, since ids
  give that number away.

### Fits (rules 11, 12 and 13)
- **Proved:** A fit lists just the links that aren't dropped, in order, each at its wanted offset plus
  its shift. `misfits` and `total_shift` are that list's totals.
- **Proved:** A search lists each cycle once, by fewest misfits, then least shift, then shortest cycle.
- **Proved:** For a link that closes a loop, the formula for how many whole cycles to add is right, and
  no other number would need less tolerance.
- **Checked:** The database keeps each offset within its tolerance of the wanted offset, which no update
  moves. It refuses a tolerance that allows an offset beyond ±3,600 s.
- **Checked:** The server shifts no link by more than its tolerance, and doesn't shift a misfit. Before
  it commits a fit, it reads the plan back, and the links to drop have to be the fit's misfits.
- **Only tested:** That formula is given the right numbers. A fit keeps the right links, shifts them by
  the right amounts and says what each misfit needs, so it leaves alone wanted offsets that agree. It
  saves the offsets that it shows, a search's numbers are right for each cycle, and the checks above
  never stop a fit.

### Merges (rules 14 and 15)
- **Proved:** Before any link moves, a new revision is asked for in each plan that was found to pass the
  duplicate, and in no other. No junction but the duplicate is deleted, and no other route calls the
  function that moves links.
- **Proved:** When a plan's choices of master are rewritten, a choice of the duplicate counts as one of
  the junction that stays, made at the same time.
- **Only tested:** A merge finds the right plans, gives each just one revision and rewrites its choices.
  It changes nothing about a link but the junctions that it passes, and the right merges are refused. It
  happens in full or not at all, despite crashes, lost replies and races.

### Names, refusals and upgrades (rules 17 and 18)
- **Only tested:** No two junctions of a town, or streets of a plan, get names that count as the same,
  and no new name is blank. Every Unicode character is tried.
- **Only tested:** A fit's routes refuse other query parameters, each route that writes refuses a body
  of over 64 KiB, and a refused request changes nothing.
- **Only tested:** A copy has the same streets and timings as its original, and names and plans from
  earlier releases read as before.

## Working on it
`stet prove` proves the claims, and `stet test --scripts` runs the tests. AGENTS.md has the conventions.

| Where | What's there |
|-|-|
| src/main.stet | It adds each module's routes. Its claims, and package.stet, limit which code can reach what. |
| src/\*.stet | Each claim is beside the code that it's about. The longer proofs are in src/proofs/. |
| src/database.stet | It begins with today's tables, indexes and rules, and the reason for each. |
| src/\*.tests | These have plain models, and compare the arithmetic with them on generated networks. |
| src/scenes/ | These run the whole server, a file to a subject. They also compare it with the models after generated actions. |
| test/ | These scripts give the built server the largest plans, fits and bodies, race its staff, and count what Postgres reads. They share test/harness/. |
| slow/ | These scripts take minutes, so run them by hand, with `PROGRAM`, `PORT` and an empty `DATABASE_URL`. |
