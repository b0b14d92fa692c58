# Notes

## Open questions about the spec
None.

## What must always hold
1. In an approved plan, the offsets around every loop add up to a whole number of cycles.
2. Linked junctions share one cycle length.
3. Each group of linked junctions has exactly one master.
4. Choosing a different master never changes the relative timing of any two lights.
5. A mismatch that I'm shown is real, the link that I'm told to drop has the lowest priority in its
   loop, and dropping those links leaves no mismatch.
6. Only my town's reviewers approve its plans, and an approved plan is exactly what they reviewed.
7. Nobody outside my town sees or changes its junctions and plans.
8. Every way to sign in is either `ADMIN_TOKEN` or the token of an account that's listed with
   `has_token` true.
9. Once an account is closed, nobody can sign in as it or save anything as it, ever again.
10. Closing an account changes no plan.
11. No link's offset is ever further from its wanted offset than its tolerance, however often a plan
    is fitted or copied.
12. Right after a fit is saved, the links that we're told to drop are exactly its misfits.
13. If the wanted offsets already agree around every loop, the fit shifts nothing and has no misfit.
14. A merge changes nothing about a street or a link but the junctions that it passes. Even their ids
    stay.
15. A merge happens in full or not at all.
16. A street's replacement that names a revision never overwrites a change made since that revision.
17. A request that's refused for its revision, its query, a name or its size changes nothing, not even
    a revision.
18. After an upgrade, every saved name and plan reads as before.

## Other rules
- Staff manage towns, accounts and duties. They see a town's plans only if they're given a duty there.
  They're trusted, since they can give themselves one, or issue a token for any account.
- Changes by staff take turns, so one that waits for an engineer's write holds up the others.
- Once a token has been replaced or its account closed, it gets 401, and nothing more is saved with
  it, even by a request that had begun.
- Staff may close any account but account 1, including their own, and closing one again does nothing.
- A closed account has no token and no duties, and can't be given either. It stays in the list, and
  as `approved_by`. Accounts that it added and tokens that it issued keep working.
- Only `ADMIN_TOKEN` signs in as account 1, so changing that setting ends all use of the account. It
  can't be issued a token, and one that an earlier release issued no longer works.
- Only staff list accounts. The list is by id, and an account's duties by town id. It shows no token or
  hash, and nothing of a town's junctions or plans.
- `token_issued_by` is the account that issued the current token. It's null if there's no token, or
  if that was issued before issuers were recorded. We keep no history of earlier issuers.
- A person has one duty in a town, and may have duties in several towns.
- A former engineer whom staff make a reviewer may approve any of the town's plans, even their own.
- A cycle length is a street's, so one plan can have districts on different cycles.
- Times are whole seconds, and loops have to agree exactly. Timings, mismatches and approval go by
  `offset` alone, whatever a link's tolerance is.
- A link's `tolerance` is 0 and its `wanted_offset` is its `offset`, unless it's entered with others.
  That includes links from before there were tolerances. Copies keep both.
- A tolerance can't be negative, or allow an offset beyond ±3,600 s, even on a dropped link. An offset
  that a new tolerance doesn't allow goes back to the wanted offset.
- A fit always starts from the wanted offsets, and ignores dropped links.
  1. It takes the links in order of priority. If kept links don't yet join a link's junctions, it's
     kept, and its *aim* is its wanted offset.
  2. Otherwise the kept links, each within its tolerance of its aim, allow a range of times from its
     `from` to its `to`, not reduced to one cycle. Its aim is its wanted offset plus or minus the whole
     cycles that bring it nearest the middle of that range, the later on a tie. It's kept if its aim
     is within its tolerance of the range. Otherwise it's a *misfit*, and isn't shifted.
  3. In the same order, each kept link is shifted from its aim as little as the earlier shifts and the
     later kept links' tolerances allow. Its new offset is its wanted offset plus that shift.
- A misfit's `needs` is shown even if the link can't be given that tolerance.
- Saving a fit starts one revision, even if no offset changes. It drops nothing, and links keep their
  ids. A misfit goes back to its wanted offset, and a dropped link keeps the offset that it has.
- Saving a fit takes no query parameter, showing one takes only `cycle`, and a search only `from` and
  `to`. Any other gets 400 `unknown_name`, even with no value, and is named in `error` and `field`.
  Other routes ignore the parameters that they don't know.
- A fit that can't be saved gets `plan_approved` before `plan_changed`, and that before `too_large`.
- Only a plan of up to 1,000 links, dropped or not, is fitted, and a search tries up to 61 cycle
  lengths. Each answers within 10 s, but for searches that's only promised of one at a time.
- An engineer may choose a group's master. Until then it's the junction that was entered first.
- An approved plan never changes. Engineers copy it and change the copy.
- A reviewer doesn't drop links. They see the suggestion, and an engineer acts on it.
- Links are honored in order of priority, so several weak links may give way to one strong one. The
  list of links to drop isn't always the shortest possible.
- Of links that tie, the one on the street that was added later gives way, and on one street, the one
  further along. Replacing a street keeps its place in that order, and gives its links new ids.
- A draft with mismatches still has timings, which ignore the links to drop.
- A street that would give a junction a second cycle length is refused, even in a draft, and even if
  its link there is dropped.
- A junction whose links are all dropped stays in the plan, as a group of one.
- A two-way wave is entered as two streets, whose opposite links form loops.
- When two groups are joined, the master that was chosen last stays. When a group parts, each part
  gets the last of its own junctions that was chosen, or else its first. A choice counts again if its
  junction leaves the plan and comes back.
- Every change to a draft starts a new revision. That includes a choice of master, and a new name
  for a junction that it passes, but not giving a junction the name that it has.
- A replacement whose `revision` isn't the plan's gets `plan_changed`. That comes after `plan_approved`,
  and before 404 for a missing street. With no `revision` it isn't checked, and a null one gets 400.
- A plan with no streets can't be approved, and an approved plan can't be deleted. A town may have
  several approved plans, and they aren't compared with each other.
- Junctions' names are unique in a town, and streets' names in a plan. A junction's new name shows
  in drafts and in later copies, while an approved plan keeps the name that it was approved with.
- Two such names are the same if they only differ in these ways. Capitals count, and names are shown
  as typed.
  - The kind or amount of spacing. At either end, or beside `.`, `/` or `-`, it doesn't count at all.
    Elsewhere a missing space does.
  - Invisible characters, which are Unicode's default ignorable code points and the controls.
  - U+2010 to U+2015 or U+2212 in place of `-`.
  - How an accent was typed.
- A name of only spacing and invisible characters gets 400 wherever it's entered, even for a street
  or a junction that has that name already.
- Names from before these rules stay, and their plans can be copied and approved. Replacing a street
  under exactly its own name is never refused for a look-alike.
- A junction that a street passes can't be deleted, except by a merge.
- A merge has every link that passed the duplicate, dropped or not, pass the junction that stays. It
  deletes the duplicate, which frees its name. Each plan with such a link starts one revision.
- In those plans, a choice of the duplicate as master becomes a choice of the junction that stays,
  made at the same time. If both were chosen, the later choice counts. Other plans don't change, so a
  choice of the duplicate in a plan that it had left never counts again.
- A merge that's refused gets the first of these that applies:
  1. 404 if the town doesn't have the duplicate, and 400 `unknown_junction` if it doesn't have `into`.
  2. 400 `self_link` if they're the same, or a link of any plan, dropped or not, joins them directly.
  3. 409 `too_large` if more than 100 plans pass the duplicate.
  4. 409 `plan_approved` if one of those is approved (rule 6). So that duplicate stays for good.
  5. 409 `cycle_clash` if a plan has the two on different cycles, even by dropped links (rule 2).
- A merge may take 5 minutes, where other requests get 30 s. The town's other changes wait for it, as
  does ending its engineer's token, and get 503 if their own time runs out.
- Renames, merges and copies are about as quick in a new town as in a settled one, whatever other towns
  hold, and however old the database's statistics are.
- A cycle is 1 to 3,600 s, an offset -3,600 to 3,600 s, and a priority 0 (the default) to 1,000,000.
- A name has 1 to 100 characters, and a request up to 64 KiB. A town can have 10,000 junctions and
  10,000 plans, and a plan 5,000 links.
- A write with a larger body gets 413. That comes after 401, and after 403 on a route for staff, but
  before any refusal for the caller's town or duty.
- A town's share of the server has no further limit.
- Ids count up across all towns, so gaps may tell a town how much the others have entered in all.
- No other program writes to the database.
