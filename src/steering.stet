// How statements steer Postgres toward its indexes, and why they have to.
//
// ## The danger
// Every statement about junctions and plans names the town. If Postgres hasn't counted that town's
// rows yet, it expects there to be one. Any index that begins with the town then looks good enough,
// and any join looks cheap. So it may read all of the town's rows for each lookup, or pair every
// street with every link. It may also read a whole table for each lookup, if its statistics suggest
// that most rows match, or if it has kept a query plan from when the table was small. The answers
// stay right, but a request that should take under a second times out, and holds up its town.
//
// ## What a new statement or rule has to do
// 1. Run after `prefer_indexes`. A route's own `tx` does if its caller is one of the town's members
//    (`access.enter_town`). A handler that begins another transaction has to call it there.
// 2. Find rows by an index that begins with something narrower than the town, such as a plan, a
//    street, a junction or a name. In a new index, put `town_id` last or leave it out. Streets and
//    links have none that begins with it, and junctions and plans only the one that finds an id.
// 3. Have no plain join of plans, streets and links. Each of these leaves Postgres just one order:
//    - To go from a plan's streets to their links, use a lateral subquery that ends in `offset 0`,
//      which can't be turned back into a join (`layout.links_of`).
//    - To go from a link to its street or its plan, use a subquery for that one value. To fetch
//      several such plans, write `id = any(array(…))`, so that their ids are found just once
//      (`access.Member.plan_passes`).
//    - To test that links are on some streets, write `(street_id in (…)) is true`. A bare `in`
//    becomes
//      a join, which may read those streets again for each link (`access.Draft.links`).
// 4. Change the links of many plans in one statement. One for each plan may read all of a
//    junction's links each time (`access.Engineer.move_links`).
//
// ## What would catch a slip
// The scenes are too small to show one. These scripts freeze the statistics and then begin a town.
// They only cover the routes that they call, so add a new one to `work` in the first.
// - test/new_town.py counts the rows that are read for work on a large plan, a fit and a merge.
// - test/growing_town.py counts them for copies, renames and merges, beside nine histories of other
//   towns, and with query plans that were kept from when the town was small.
// - slow/new_town_times.py times those three at full size. The gate doesn't run it.

import server/db { Tx }

// Turns off whole-table scans for the rest of the transaction. A scan that can't be avoided then
// looks costly enough to compile, so `jit` goes too.
pub fn prefer_indexes(edit tx: Tx) {
  _ = tx.one<Text>(
    "select set_config('enable_seqscan', 'off', true) || set_config('jit', 'off', true)"
  )
}
