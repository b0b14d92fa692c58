# Reviews

## 2027-01-08, of 8e0b853
One minor bug, about names. I found no wrong timing, mismatch, fit, merge or approval, no lost data,
and no way into another town.

### What I tried
All of it was over HTTP, against `stet run` on four cores.
- README.md's examples, and 150 towns of up to 90 random actions each, compared with my own model of
  NOTES.md after each action. They had 491 merges that succeeded and 1,093 saved fits, with tied
  priorities, dropped links, cycles of 1 to 3,600 s, and offsets and tolerances at their limits.
- Odd names, numbers at the edges of 64 bits, misspelled fields and paging. None got a 500.
- A stranger, another town, staff, a reviewer and a former member. Repeats under one idempotency key,
  also after the duty was taken away. Shutting out an engineer who has eight writes under way.
- Opposite merges, an approval, a copy and reads all at once, 150 times. Just one of the first three
  won each time.
- Killing the server during the largest merge. After a restart no plan had a new revision, and two
  retries under its key merged once.
- Searches and fits of 1,000 links in 20 shapes (each search under 1 s), and the largest merge (35 s).

### Bugs
1. **Minor: some invisible characters make a second name that looks like the first.**
   - Input: `POST /towns/:town/junctions` with `{"name":"Bahnhof"}`, and then with
     `{"name":"Bahnhof\u3164"}` or `{"name":"Bahnhof\udb40\udc20"}` (U+E0020).
   - Right answer: 409. NOTES.md says that names are the same if they only differ in invisible
     characters, and a junction that's entered twice can hide a loop.
   - What it did: 201, and a second junction. So did U+115F, U+180B and U+E0100. A street's name and
     a rename get past in the same way, and U+3164 alone is accepted as a name that isn't blank.
     Nobody would type these, so they'd have to be pasted.

### For the owner to decide
NOTES.md or a test shows that each of these is known or meant. I saw each one happen.
1. **A duplicate can't be merged once an approved plan passes both junctions.** Approve A to B 20 and
   A to B2 40, where B and B2 are one light. Merging either way then gets 409 `plan_approved`, for
   good. That plan keeps two timings for one light, and its copies have to be mended by hand. This is
   the open question in NOTES.md, and the case in which a merge is needed most.
2. **"St. Pölten" and "St.Pölten" are two junctions,** as are "A / B" and "A/B". NOTES.md says that
   names which only differ in spacing are the same, but a test requires that a missing space count.
   It's a likely way to enter a junction twice. Either the rule or its wording should change.
3. **One town's large merge can stop other towns.** With 14 of that town's writes waiting behind it,
   another town's read of a plan took 13.5 s, until the merge ended. With 12 it took 0.01 s. NOTES.md
   says only that the town's own changes wait, and that its share has no limit.
4. **A large merge delays shutting people out.** Closing its engineer's account got 503 after 30 s, so
   it stayed open. Closing an account of another town waited 29 s behind that.
5. **Saving a fit can break a plan whose loops agreed.** With a cycle of 90, enter three links from A
   to B, in falling priority: -20 (wanted 0±25), 70 (wanted 45±25) and 70±0. There's no mismatch. The
   fit saves 20, 20 and 70, the last as a misfit, and approval then gets 409 `loop_mismatch`. That
   follows NOTES.md's steps, but the offsets that were set by hand are gone.
6. **An engineer who's made a reviewer can approve their own plan,** so nobody else need have seen it.
7. **Approved plans can contradict each other,** such as by giving a junction cycles of 90 and 60 s.
   None can be withdrawn, so one that's wrong or out of date still reads as approved.
8. **Twenty large searches at once take up to 16 s.** NOTES.md promises 10 s, and README.md admits this.
9. **The default master isn't the junction that was added first.** Add A, B and C, and then a street
   from C by B to A, and the master is C. So NOTES.md's "entered first" means first on the plan's
   streets. No relative timing depends on it.
