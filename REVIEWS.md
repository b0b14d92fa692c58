# Reviews

## 2027-01-08, of 8e0b853
One minor bug, about names. I found no wrong timing, mismatch, fit, merge or approval, no lost data,
and no way into another town.

### What I tried
All of it was over HTTP, against `stet run` on four cores.
- README.md's examples, and 150 towns of up to 90 random actions each, compared with my own model of
  NOTES.md after each action. They had 491 merges that succeeded and 1,093 saved fits, with tied
  priorities, dropped links, cycles of 1 to 3,600 s, and offsets and tolerances at their limits.
- Odd names, numbers at the edges of 64 bits, misspelled fields and paging. None got a 500.
- A stranger, another town, staff, a reviewer and a former member. Repeats under one idempotency key,
  also after the duty was taken away. Shutting out an engineer who has eight writes under way.
- Opposite merges, an approval, a copy and reads all at once, 150 times. Just one of the first three
  won each time.
- Killing the server during the largest merge. After a restart no plan had a new revision, and two
  retries under its key merged once.
- Searches and fits of 1,000 links in 20 shapes (each search under 1 s), and the largest merge (35 s).

### Bugs
1. **Minor: some invisible characters make a second name that looks like the first.**
   - Input: `POST /towns/:town/junctions` with `{"name":"Bahnhof"}`, and then with
     `{"name":"Bahnhof\u3164"}` or `{"name":"Bahnhof\udb40\udc20"}` (U+E0020).
   - Right answer: 409. NOTES.md says that names are the same if they only differ in invisible
     characters, and a junction that's entered twice can hide a loop.
   - What it did: 201, and a second junction. So did U+115F, U+180B and U+E0100. A street's name and
     a rename get past in the same way, and U+3164 alone is accepted as a name that isn't blank.
     Nobody would type these, so they'd have to be pasted.

### For the owner to decide
NOTES.md or a test shows that each of these is known or meant. I saw each one happen.
1. **A duplicate can't be merged once an approved plan passes both junctions.** Approve A to B 20 and
   A to B2 40, where B and B2 are one light. Merging either way then gets 409 `plan_approved`, for
   good. That plan keeps two timings for one light, and its copies have to be mended by hand. This is
   the open question in NOTES.md, and the case in which a merge is needed most.
2. **"St. Pölten" and "St.Pölten" are two junctions,** as are "A / B" and "A/B". NOTES.md says that
   names which only differ in spacing are the same, but a test requires that a missing space count.
   It's a likely way to enter a junction twice. Either the rule or its wording should change.
3. **One town's large merge can stop other towns.** With 14 of that town's writes waiting behind it,
   another town's read of a plan took 13.5 s, until the merge ended. With 12 it took 0.01 s. NOTES.md
   says only that the town's own changes wait, and that its share has no limit.
4. **A large merge delays shutting people out.** Closing its engineer's account got 503 after 30 s, so
   it stayed open. Closing an account of another town waited 29 s behind that.
5. **Saving a fit can break a plan whose loops agreed.** With a cycle of 90, enter three links from A
   to B, in falling priority: -20 (wanted 0±25), 70 (wanted 45±25) and 70±0. There's no mismatch. The
   fit saves 20, 20 and 70, the last as a misfit, and approval then gets 409 `loop_mismatch`. That
   follows NOTES.md's steps, but the offsets that were set by hand are gone.
6. **An engineer who's made a reviewer can approve their own plan,** so nobody else need have seen it.
7. **Approved plans can contradict each other,** such as by giving a junction cycles of 90 and 60 s.
   None can be withdrawn, so one that's wrong or out of date still reads as approved.
8. **Twenty large searches at once take up to 16 s.** NOTES.md promises 10 s, and README.md admits this.
9. **The default master isn't the junction that was added first.** Add A, B and C, and then a street
   from C by B to A, and the master is C. So NOTES.md's "entered first" means first on the plan's
   streets. No relative timing depends on it.

## 2027-01-08, a second review, of 7cd732c
The code is the same as above. Two new bugs: a rename that times out in a new town, and a 500 for a
body that's too large. I found no wrong timing or approval, and no way into another town.

### What I tried
All requests were over HTTP, on four cores and Postgres 15.
- Upgrades of databases that builds of cbb9733 and 5765b77 had filled, with three new copies starting
  at once. Every plan read as before, old idempotency keys held, and the old builds wouldn't restart.
- Two copies on one database, with six writers and five readers in each of 30 towns, and about 150,000
  requests. For half of the towns I kept cutting the database's connections, and retried under the
  same key. No revision ever read two ways, and where I counted them, no write was lost or doubled.
- `pg_dump` and `pg_restore`, after which plans read the same and could be copied.
- A town with 600 plans and 1.5 million links, where each request that I timed took under 0.4 s. Then
  new towns beside that one, and beside three other histories.
- Odd JSON, queries, headers and encodings, slow, chunked and oversized bodies, keys reused by another
  account or after a merge, edits from a stale read, and up to 60 searches at once.

### Bugs
1. **In a new town with many streets, renaming a junction can time out, and holds up the town.**
   - Input: a first town has a plan of 504 streets and 600 copies of it, and Postgres has analyzed
     those. A new town then enters a 10 x 10 grid as 20 streets, copies it until it has 1,600 plans,
     and renames a middle junction by `PUT /towns/:town/junctions/:junction`.
   - Right answer: 200 in about a second. It's well within NOTES.md's limits, and the same request
     took 0.4 s once I had run `analyze street` by hand.
   - What it did: it took 3 s at 500 plans, 12 s at 1,000 and 20 s at 1,600. Another try got 503 after
     30 s, and a new junction waited 29 s behind that. That try was nearly three minutes later, with
     autovacuum on, so waiting doesn't cure it. A merge there took 12 s just to get 409 `too_large`.
   - It doesn't take many plans. A new town had 16, each with 1,500 streets of one link, of which 150
     began at one junction. Renaming that got 503 after 30 s, and merging it took 17 s. That also
     happens beside just five small towns, if they've been analyzed and autovacuum is off. Beside 600
     towns of one street each, also with autovacuum off, a copy of that plan took 8 s, and not 0.4 s.
2. **A write whose body is over 64 KiB gets 500.**
   - Input: an engineer's `POST /towns/:town/plans` with `{"name":"x"}`, padded with spaces to 65,537
     bytes. Or enter a street of 750 junctions, with just `to` and `offset` on each link, and `PUT` it
     back with the `wanted_offset`, `tolerance`, `priority` and `is_dropped` that it then shows.
   - Right answer: 413, as a `GET` with such a body gets. NOTES.md limits a request to 64 KiB, so
     the caller should be told that it's too large. A 500 means that it may have been saved.
   - What it did: 500 `{"error":"it failed"}`, and the log shows Postgres error 25006. It's the same
     for a reviewer's approval, for `POST /towns` by staff, and for a chunked body. No plan was added,
     and 65,536 bytes is accepted.

### For the owner to decide
I saw each of these happen. None breaks a rule in NOTES.md that isn't already listed above.
1. **One engineer can undo another's edit without knowing.** Both read a street with offsets 20 and 25.
   One saves 22 and 25, and the other 20 and 30. Both get 200, and the 22 is gone. Unlike a fit or an
   approval, replacing a street can't name the revision that was read, and `If-Match` is ignored.
2. **A misplaced `cycle` is ignored.** `GET /fit?cycle=84` shows the fit at 84 s, but
   `POST /fit?cycle=84` gets 200 and saves a different one, at the old cycle, since it only reads the
   body. `GET /fit?Cycle=90` showed no misfit where 90 s has one. No fit's reply says which cycle it used.
3. **Staff can't look up a town.** `GET /towns` lists only those where they have a duty, two towns may
   both be "Steyr", and `GET /accounts` shows duties by id alone. So a duty in the wrong town is hard
   to spot, though step 5 of "Shutting someone out" asks for that. Members likewise see only an id for
   each colleague and for `approved_by`.
4. **A search that's out of time keeps running.** This adds to point 8 above. Of 40 large searches at
   once, 35 got 504, the last after 55 s, and they used as much CPU time as 40 that succeed. Of 60, all
   got 504, after up to 127 s. NOTES.md gives a request 30 s. Another town still got answers in 0.1 s.
5. **A hyphen can make a second junction.** "Karl-Marx-Platz" is accepted three times, with `-`, U+2010
   and the non-breaking U+2011, which look alike. And to add to the first review's bug, U+00AD, U+200E
   or U+0001 alone is accepted as a name that isn't blank.
6. **A street with a look-alike from before that rule can't be replaced under its own name.** With
   "Ring" and "Ring " from the first release, a `PUT` that only changes an offset of "Ring" gets 409.
   NOTES.md says that such look-alikes stay, but one has to be renamed first.
