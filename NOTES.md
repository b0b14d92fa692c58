# Notes
README.md explains the terms, and gives the rules that aren't here.

## What must always hold
1. In an approved plan, the offsets around every loop add up to a whole number of cycles.
2. Linked junctions share one cycle length.
3. Each group of linked junctions has exactly one master.
4. Choosing a different master never changes the relative timing of any two lights.
5. A mismatch that I'm shown is real, the link that I'm told to drop has the lowest priority in its
   loop, and dropping those links leaves no mismatch.
6. Only my town's reviewers approve its plans, and an approved plan is exactly what they reviewed.
7. Nobody outside my town sees or changes its junctions and plans.
8. Every way to sign in is either `ADMIN_TOKEN` or the token of an account that's listed with
   `has_token` true.
9. Once an account is closed, nobody can sign in as it or save anything as it, ever again.
10. Closing an account changes no plan.
11. No link's offset is ever further from its wanted offset than its tolerance, however often a plan
    is fitted or copied.
12. Right after a fit is saved, the links that we're told to drop are exactly its misfits.
13. If the wanted offsets already agree around every loop, the fit shifts nothing and has no misfit.
14. A merge changes nothing about a street or a link but the junctions that it passes. Even their ids
    stay.
15. A merge happens in full or not at all.
16. A street's replacement that names a revision never overwrites a change made since that revision.
17. A request that's refused for its revision, its query, a name or its size changes nothing, not even
    a revision.
18. After an upgrade, every saved name and plan reads as before.

## Other rules

### Accounts and duties
- Staff see a town's junctions and plans only if they have a duty there. They're trusted, since they
  can give themselves one, or issue a token for any account but account 1.
- A person has one duty in a town, and may have duties in several towns. An engineer whom staff make a
  reviewer may approve any of the town's plans, even their own.
- Only `ADMIN_TOKEN` signs in as account 1, which can't be closed or have a token of its own, even one
  from an earlier release.
- A token that's been replaced, or whose account is closed, gets 401. Nothing more is saved with it,
  even by a request that had begun.
- Staff may close their own account, and closing one again does nothing. A closed account stays in the
  list, with no token and no duties, and can't be given either. Accounts that it added and tokens that
  it issued keep working.
- Accounts are listed by id, and their duties by town id, with no token or hash. `token_issued_by` is
  null if there's no token, or if that was issued before issuers were recorded.

### Names
- A name has 1 to 100 characters, and is shown as typed. One of only spacing and invisible characters
  gets 400 wherever it's entered, even for a street or a junction that has that name already.
- Junctions' names are unique in a town, and streets' names in a plan. Capitals count, but these don't:
  - The kind or amount of spacing. At either end, or beside `.`, `/` or `-`, it doesn't count at all.
    Elsewhere a missing space does.
  - Invisible characters, which are Unicode's default ignorable code points and the controls.
  - U+2010 to U+2015 or U+2212 in place of `-`.
  - How an accent was typed.
- A plan with blank or look-alike names from an earlier release can be copied and approved. Replacing
  a street under exactly its own name is never refused for a look-alike.
- A junction's new name shows in drafts and in later copies, while an approved plan keeps the name
  that it was approved with.

### Streets and links
- A street that would give a junction a second cycle length is refused, even in a draft, and even if
  its link there is dropped.
- Replacing a street keeps its place among the plan's streets, and gives its links new ids.
- A link's `priority` and `tolerance` are 0, and its `wanted_offset` is its `offset`, unless it's
  entered with others. Copies keep them.
- A tolerance can't be negative, or allow an offset beyond ±3,600 s, even on a dropped link. An offset
  that a new tolerance doesn't allow goes back to the wanted offset.
- A junction that a street passes can't be deleted, except by a merge.

### Timings, masters and mismatches
- Loops have to agree exactly. Timings, mismatches and approval go by `offset` alone, whatever a link's
  tolerance is.
- Links are honored in order of priority, so several weak links may give way to one strong one, and the
  list of links to drop isn't always the shortest possible. Of links that tie, the one on the street
  that was added later gives way, and on one street, the one further along.
- A draft with mismatches still has timings, which ignore the links to drop. A junction whose links
  are all dropped stays in them, as a group of one.
- A group's master is the last of its junctions that was chosen, or else the first that the plan's
  streets pass. That also settles groups that are joined or that part. A choice counts again if its
  junction leaves the plan and comes back.

### Revisions and approval
- A choice of master starts a revision, and so does a new name for a junction that the draft passes.
  Giving a junction the name that it has doesn't.
- A request that names a revision gets `plan_approved` before `plan_changed`. That comes before 404 for
  a missing street, and before `too_large` for a fit. A replacement with no `revision` isn't checked,
  and a null one gets 400.
- A plan with no streets can't be approved, and an approved plan can't be deleted. A town may have
  several approved plans, and they aren't compared with each other.

### Fits
- A fit always starts from the wanted offsets, and ignores dropped links.
  1. It takes the links in order of priority. If kept links don't yet join a link's junctions, it's
     kept, and its *aim* is its wanted offset.
  2. Otherwise the kept links, each within its tolerance of its aim, allow a range of times from its
     `from` to its `to`, not reduced to one cycle. Its aim is its wanted offset plus or minus the whole
     cycles that bring it nearest the middle of that range, the later on a tie. It's kept if its aim
     is within its tolerance of the range. Otherwise it's a *misfit*, and isn't shifted. Its `needs` is
     shown even if the link can't be given that tolerance.
  3. In the same order, each kept link is shifted from its aim as little as the earlier shifts and the
     later kept links' tolerances allow. Its new offset is its wanted offset plus that shift.
- Saving a fit starts one revision, even if no offset changes. It drops nothing, and links keep their
  ids. A misfit goes back to its wanted offset, and a dropped link keeps the offset that it has.
- Saving a fit takes no query parameter, showing one takes only `cycle`, and a search only `from` and
  `to`. Only these routes refuse any other. It gets 400 `unknown_name`, even with no value, and is
  named in `error` and `field`.

### Merges
- A merge moves every link that passes the duplicate, dropped or not, and frees the duplicate's name.
  Each plan with such a link starts one revision.
- In those plans, a choice of the duplicate as master becomes a choice of the junction that stays,
  made at the same time. If both were chosen, the later choice counts. Other plans don't change, so a
  choice of the duplicate in a plan that it had left never counts again.
- A merge that's refused gets the first of these that applies:
  1. 404 if the town doesn't have the duplicate, and 400 `unknown_junction` if it doesn't have `into`.
  2. 400 `self_link` if they're the same, or a link of any plan, dropped or not, joins them directly.
  3. 409 `too_large` if more than 100 plans pass the duplicate.
  4. 409 `plan_approved` if one of those is approved (rule 6).
  5. 409 `cycle_clash` if a plan has the two on different cycles, even by dropped links (rule 2).

### Limits
- A cycle is 1 to 3,600 s, an offset -3,600 to 3,600 s, and a priority 0 to 1,000,000.
- A town can have 10,000 junctions and 10,000 plans, and a plan 5,000 links. A town's share of the
  server has no further limit.
- Only a plan of up to 1,000 links, dropped or not, is fitted, and a search tries up to 61 cycle
  lengths. Each answers within 10 s, but for searches that's only promised of one at a time.
- A body of over 64 KiB gets 413. For a write, that comes after 401, and after 403 on a route for
  staff, but before any refusal for the caller's town or duty.
- A request may take 30 s, and a merge 5 minutes. A town's changes take turns, and so do all changes by
  staff. Ending an engineer's token waits for their write, and so holds up other staff. A change gets
  503 if its time runs out while it waits.
- Renames, merges and copies are about as quick in a new town as in a settled one, whatever other towns
  hold, and however old the database's statistics are.

### The database
- Ids count up across all towns, so gaps may tell a town how much the others have entered in all.
- No other program writes to the database.
