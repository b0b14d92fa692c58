# Notes

## Open questions about the spec
- **Is the cycle length the plan's or a street's?** We took it to be a street's, so that one plan can
  have districts on different cycles. Streets that meet have to agree on it.
- **Who picks a master?** An engineer may. Until then a group's master is the junction that was
  entered first, so a group never has none, or two.
- **Can an approved plan change?** We took it that it can't. Engineers copy it and change the copy.
- **Are whole seconds fine enough?** We took it that they are, and allow no tolerance in a loop.
- **Should an approved plan show a junction's later name?** We took it that it shouldn't, since
  that isn't what was reviewed. So a misspelled name stays in it until a copy is approved.
- **Is it private how much a town enters?** We took it that it isn't. Ids count up across all towns,
  so gaps tell a town how many junctions, plans, streets and links the others have added in all.
- **Will any other program write to the database?** We took it that none will. SQL that changes a
  draft's streets or links without starting a revision can be approved unseen, and if it gives a
  junction two cycles, that draft's timings and review get 500 until the cycle is set again. The
  database could refuse such SQL, at the cost of another check on each street and link that's written.
- **Should a town's share of the server be limited?** Only its rows are. A burst of 400 large copies
  slowed another town's requests to 1 to 3 s, and a town's quota of plans could fill about 20 GB. A
  limit on each account's open requests, or on a town's links, would also refuse some honest scripts.
- **How is a member of staff shut out?** By replacing their token. But no route lists or closes
  accounts, so one that they added, or issued a token for, has to be found in the database.
- **May people approve their own work?** They can, if staff make them a reviewer after they've been
  the engineer. To refuse that, a plan would have to record who changed it.

## What must always hold
1. In an approved plan, the offsets around every loop add up to a whole number of cycles.
2. Linked junctions share one cycle length.
3. Each group of linked junctions has exactly one master.
4. Choosing a different master never changes the relative timing of any two lights.
5. A mismatch that I'm shown is real, the link that I'm told to drop has the lowest priority in its
   loop, and dropping those links leaves no mismatch.
6. Only my town's reviewers approve its plans, and an approved plan is exactly what they reviewed.
7. Nobody outside my town sees or changes its junctions and plans.

## Other rules
- Staff manage towns, accounts and duties. They see a town's plans only if they're given a duty there.
  They're trusted, since they can give themselves one, or issue a token for any account.
- Once a token has been replaced, nothing more is saved with it, even by a request that had begun.
- `ADMIN_TOKEN` signs in as account 1, and only changing that setting ends it. A token that's issued
  for account 1 works beside it, and outlasts such a change.
- A person has one duty in a town, and may have duties in several towns.
- A reviewer doesn't drop links. They see the suggestion, and an engineer acts on it.
- Links are honored in order of priority, so several weak links may give way to one strong one. The
  list of links to drop isn't always the shortest possible.
- Of links that tie, the one on the street that was added later gives way, and on one street, the one
  further along. Replacing a street keeps its place in that order, and gives its links new ids.
- A draft with mismatches still has timings, which ignore the links to drop.
- A street that would give a junction a second cycle length is refused, even in a draft, and even if
  its link there is dropped.
- A junction whose links are all dropped stays in the plan, as a group of one.
- A two-way wave is entered as two streets, whose opposite links form loops.
- When two groups are joined, the master that was chosen last stays. When a group parts, each part
  gets the last of its own junctions that was chosen, or else its first. A choice counts again if its
  junction leaves the plan and comes back.
- Every change to a draft starts a new revision. That includes a choice of master, and a new name
  for a junction that it passes, but not giving a junction the name that it has.
- A plan with no streets can't be approved, and an approved plan can't be deleted. A town may have
  several approved plans, and they aren't compared with each other.
- Junctions' names are unique in a town, and streets' names in a plan. A junction's new name shows
  in drafts and in later copies, while an approved plan keeps the name that it was approved with.
- Two such names are the same if they only differ in spacing, in invisible characters or in how an
  accent was typed. Capitals count. Names are shown as typed, and look-alikes from before this rule stay.
- A junction that a street passes can't be deleted.
- A cycle is 1 to 3,600 s, an offset -3,600 to 3,600 s, and a priority 0 (the default) to 1,000,000.
- A name has 1 to 100 characters, and a request up to 64 KiB. A town can have 10,000 junctions and
  10,000 plans, and a plan 5,000 links.
