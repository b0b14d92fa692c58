# Notes

## Open questions about the spec
- **Is the cycle length the plan's or a street's?** We took it to be a street's, so that one plan can
  have districts on different cycles. Streets that meet have to agree on it.
- **Who picks a master?** An engineer may. Until then a group's master is the junction that was
  entered first, so a group never has none, or two.
- **Can an approved plan change?** We took it that it can't. Engineers copy it and change the copy.
- **Are whole seconds fine enough?** We took it that they are, and allow no tolerance in a loop.

## What must always hold
1. In an approved plan, the offsets around every loop add up to a whole number of cycles.
2. Linked junctions share one cycle length.
3. Each group of linked junctions has exactly one master.
4. Choosing a different master never changes the relative timing of any two lights.
5. A mismatch that I'm shown is real, the link that I'm told to drop has the lowest priority in its
   loop, and dropping those links leaves no mismatch.
6. Only my town's reviewers approve its plans, and an approved plan is exactly what they reviewed.
7. Nobody outside my town sees or changes its junctions and plans.
