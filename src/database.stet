// The database as it is today, and then the steps that built it. `stet test` checks every statement
// in the program against those, and scenes/database_rules.tests checks that this list has just the
// tables, indexes, checks and rules that they leave. For an entry's SQL, search for its name, or
// for its table's if Postgres chose the name.
//
// Every `id` is a primary key. Each foreign key between a town's tables includes `town_id`, so no
// row can refer to another town's. Deleting a plan deletes its streets, and deleting a street its
// links. A rule is checked as a transaction commits, whichever route wrote. The rules' numbers
// are those of NOTES.md, and steering.stet explains the order of the indexes' columns. The server
// library has a few tables of its own.
//
// ## Accounts
// - table account (id, name, role, token_hash, token_issued_by, is_closed): Someone who signs in.
// - unique account_token_hash_key (token_hash): Finds a token's one account.
// - check account_check: Only a token has an issuer.
// - check admin_has_no_token: Only ADMIN_TOKEN signs in as account 1 (rule 8).
// - check admin_is_open: Closing account 1 wouldn't end ADMIN_TOKEN (rule 9).
// - check closed_account_has_no_token: Nobody signs in as a closed account (rule 9).
// - rule closed_account_has_no_duty: No town has a closed account as a member (rule 9).
// - rule closed_account_stays_closed: Closing is for good (rule 9).
//
// ## Towns
// - table town (id, name): A town that the maker serves.
// - table membership (town_id, account_id, duty): Who works on a town's plans (rule 7).
// - unique membership_pkey (town_id, account_id): A person has one duty in a town.
// - index membership_by_account (account_id, town_id): Finds a person's towns and duties.
// - check membership_duty_check: A member is an engineer or a reviewer.
//
// ## Junctions
// - table junction (id, town_id, name, name_key): All of a town's plans share its junctions.
// - function name_key: Fills the columns of that name, so that names which look alike have the same
//   key. It makes every dash `-`, and removes the controls and Unicode's default ignorable code
//   points. It makes each run of spacing one space, and leaves none at either end or beside `.`,
//   `/` or `-`. Last, it normalizes accents.
// - unique junction_town_id_id_key (town_id, id): Lists a town's junctions, and serves foreign
//   keys.
// - unique junction_name (name, town_id): No two of a town's junctions have exactly the same name.
// - index junction_by_name_key (name_key, town_id): Finds a look-alike, which the server refuses.
//   It isn't unique, since names from earlier releases may share a key.
//
// ## Plans
// - table plan (id, town_id, name, status, revision, approved_by, approved_at, chosen_masters,
//   renames): `chosen_masters` has junctions' ids, oldest first. `renames` counts the revisions
//   that only a junction's new name started.
// - unique plan_town_id_id_key (town_id, id): Lists a town's plans, and serves foreign keys.
// - check plan_status_check: A plan is a draft or approved.
// - check plan_check: A plan says who approved it, and when, just if it's approved.
// - rule new_plan_shares_cycles: No junction has two cycle lengths in a plan, even if a route
//   forgets `layout.checked_network` (rule 2).
// - rule changed_plan_shares_cycles: The same holds after each change. Whoever gets an
//   `access.Draft` has written the plan's row, so these two run once for a change.
//   `db_rules.always` would run once for each street that's written, and a large copy would time
//   out. A rename is let off, since it moves no link and may touch thousands of plans.
//
// ## Streets
// - table street (id, town_id, plan_id, name, cycle, name_key): A plan's streets are in order of
//   id.
// - unique street_town (id, town_id): Serves the links' foreign key.
// - unique street_name (plan_id, name): Finds a plan's streets, no two of which have the same name.
// - index street_by_name_key (plan_id, name_key): Finds a look-alike, as for junctions.
// - check street_cycle_check: The cycle is a `network.Cycle`.
//
// ## Links
// - table link (id, town_id, street_id, position, from_id, to_id, offset_seconds, priority,
//   is_dropped, shift, tolerance): Its wanted offset is `offset_seconds - shift`.
// - unique link_position (street_id, position): Finds a street's links, in order.
// - index link_from (from_id): Finds the links that leave a junction, to rename, merge or delete
//   it.
// - index link_to (to_id): Finds those that arrive there.
// - check link_check: No link leads from a junction to itself.
// - check link_offset_seconds_check: The offset is a `network.Offset`.
// - check link_priority_check: The priority is a `network.Priority`.
// - check tolerance_is_in_range: The tolerance allows no offset that's out of range.
// - check shift_is_tolerated: The offset is within its tolerance of the wanted offset (rule 11).
// - rule link_keeps_its_wanted_offset: Fitting again and again can't make an offset drift (rule
//   11).
//
// ## Approving a plan
// - table approved_light (town_id, plan_id, junction_id, name, green_at): The name and the time
//   that the reviewer saw for each junction. Lights from before times were saved have none.
// - unique approved_light_pkey (town_id, plan_id, junction_id): Finds a plan's lights.
// - index approved_light_by_junction (town_id, junction_id): Serves the foreign key when a junction
//   is deleted.
// - rule approved_times_meet_every_link: An approval has to save a time for each light, and those
//   have to meet every saved link that isn't dropped. The times cancel out around a loop, so its
//   offsets then add up to whole cycles (rule 1).
// - rule plan_is_approved_by_its_reviewer: It's in the name of one of the town's reviewers (rule
//   6).
// - rule approval_changes_nothing_else: It's of the plan as it stood (rule 6).
// - rule approved_lights_have_their_names: It saves the junctions' names as they stood (rule 6).
// - rule plan_begins_as_draft: The four rules above check an update, so an insert can't skip them.
//
// ## Once a plan is approved, it stays as it was reviewed (rule 6)
// - rule approved_plan_is_final: It can't be changed.
// - rule approved_plan_is_kept: It can't be deleted.
// - rule approved_light_is_final: Its lights can't be changed.
// - rule approved_light_is_kept: Its lights can't be deleted.
// - rule street_is_added_in_draft: It gets no new street.
// - rule street_is_changed_in_draft: Its streets can't be changed.
// - rule street_is_removed_in_draft: Its streets can't be deleted.
// - rule street_stays_in_its_plan: A draft's street can't be moved into it.
// - rule new_link_is_in_draft: It gets no new link.
// - rule changed_link_was_in_draft: Its links can't be changed.
// - rule removed_link_was_in_draft: Its links can't be deleted.
// - rule link_stays_on_its_street: A draft's link can't be moved into it.

import server/db
import server/db_rules
import server/idempotency_sql

pub type Migrations {}

// At startup the server runs any of these that it hasn't run before. To change a table, add a step
// at the end and update the list above. Never edit a step that has run. The comments here only say
// why a step was taken as it was.
pub Migrations is db.Schema {
  steps = [
    db.app_id("5023e9a789bd1d4e"),
    idempotency_sql.create_table,
    db.step(
      "create_account",
      """
        create table account (
          id bigserial primary key,
          name text not null,
          role text not null,
          token_hash bytea unique);
        insert into account (name, role) values ('admin', 'staff')
        """,
    ),
    db.step("create_town", "create table town (id bigserial primary key, name text not null)"),
    db.step(
      "create_membership",
      """
        create table membership (
          town_id bigint not null references town,
          account_id bigint not null references account,
          duty text not null check (duty in ('engineer', 'reviewer')),
          primary key (town_id, account_id));
        create index membership_by_account on membership (account_id, town_id)
        """,
    ),
    db.step(
      "create_junction",
      """
        create table junction (
          id bigserial primary key,
          town_id bigint not null references town,
          name text not null,
          unique (town_id, id),
          unique (town_id, name))
        """,
    ),
    db.step(
      "create_plan",
      """
        create table plan (
          id bigserial primary key,
          town_id bigint not null references town,
          name text not null,
          status text not null default 'draft' check (status in ('draft', 'approved')),
          revision bigint not null default 0,
          approved_by bigint,
          approved_at timestamptz,
          check ((status = 'approved') = (approved_by is not null and approved_at is not null)),
          unique (town_id, id))
        """,
    ),
    db.step(
      "create_street_and_link",
      """
        create table street (
          id bigserial primary key,
          town_id bigint not null,
          plan_id bigint not null,
          name text not null,
          cycle integer not null check (cycle between 1 and 3600),
          foreign key (town_id, plan_id) references plan (town_id, id) on delete cascade,
          unique (town_id, id),
          unique (town_id, plan_id, name));
        create table link (
          id bigserial primary key,
          town_id bigint not null,
          street_id bigint not null,
          position integer not null,
          from_id bigint not null,
          to_id bigint not null check (to_id <> from_id),
          offset_seconds integer not null check (offset_seconds between -3600 and 3600),
          priority integer not null check (priority between 0 and 1000000),
          is_dropped boolean not null,
          foreign key (town_id, street_id) references street (town_id, id) on delete cascade,
          foreign key (town_id, from_id) references junction (town_id, id),
          foreign key (town_id, to_id) references junction (town_id, id),
          unique (town_id, street_id, position));
        create index link_by_from on link (town_id, from_id);
        create index link_by_to on link (town_id, to_id)
        """,
    ),
    db.step(
      "add_chosen_masters",
      "alter table plan add chosen_masters bigint[] not null default array[]::bigint[]",
    ),

    db_rules.on_update("approved_plan_is_final", "plan", "old.status = 'draft'"),
    db_rules.on_delete("approved_plan_is_kept", "plan", "old.status = 'draft'"),
    db_rules.on_insert(
      "street_is_added_in_draft",
      "street",
      "not exists (select 1 from plan where id = new.plan_id and status = 'approved')",
    ),
    db_rules.on_update(
      "street_is_changed_in_draft",
      "street",
      "not exists (select 1 from plan where id = old.plan_id and status = 'approved')",
    ),
    db_rules.on_delete(
      "street_is_removed_in_draft",
      "street",
      "not exists (select 1 from plan where id = old.plan_id and status = 'approved')",
    ),

    // These three are no longer in force. new_link_is_in_draft and the two after it replace them.
    db_rules.on_insert(
      "link_is_added_in_draft",
      "link",
      """
        not exists (
          select 1 from street join plan on plan.id = street.plan_id
          where street.id = new.street_id and plan.status = 'approved')
        """,
    ),
    db_rules.on_update(
      "link_is_changed_in_draft",
      "link",
      """
        not exists (
          select 1 from street join plan on plan.id = street.plan_id
          where street.id = old.street_id and plan.status = 'approved')
        """,
    ),
    db_rules.on_delete(
      "link_is_removed_in_draft",
      "link",
      """
        not exists (
          select 1 from street join plan on plan.id = street.plan_id
          where street.id = old.street_id and plan.status = 'approved')
        """,
    ),

    // An older build would show an approved plan with its junctions' later names.
    db.step(
      "create_approved_light",
      """
        create table approved_light (
          town_id bigint not null,
          plan_id bigint not null,
          junction_id bigint not null,
          name text not null,
          primary key (town_id, plan_id, junction_id),
          foreign key (town_id, plan_id) references plan (town_id, id) on delete cascade,
          foreign key (town_id, junction_id) references junction (town_id, id));
        create index approved_light_by_junction on approved_light (town_id, junction_id);
        insert into approved_light (town_id, plan_id, junction_id, name)
          select distinct plan.town_id, plan.id, junction.id, junction.name
          from plan
            join street on street.plan_id = plan.id
            join link on link.street_id = street.id
            cross join lateral (values (link.from_id), (link.to_id)) ends (id)
            join junction on junction.id = ends.id
          where plan.status = 'approved'
        """,
    ).block_rollback(),
    db_rules.on_update("approved_light_is_final", "approved_light", "false"),
    db_rules.on_delete("approved_light_is_kept", "approved_light", "false"),

    db.step("add_renames", "alter table plan add renames bigint not null default 0"),

    // These two are no longer in force. new_plan_shares_cycles and the one after it replace them.
    db_rules.on_insert(
      "new_plan_has_no_cycle_clash",
      "plan",
      """
        not exists (
          select 1
          from street
            join link on link.town_id = street.town_id and link.street_id = street.id
            cross join unnest(array[link.from_id, link.to_id]) as ends (id)
          where street.town_id = new.town_id and street.plan_id = new.id
          group by ends.id having min(street.cycle) <> max(street.cycle))
        """,
    ),
    db_rules.on_update(
      "changed_plan_has_no_cycle_clash",
      "plan",
      """
        (new.status = 'draft' and new.renames > old.renames) or not exists (
          select 1
          from street
            join link on link.town_id = street.town_id and link.street_id = street.id
            cross join unnest(array[link.from_id, link.to_id]) as ends (id)
          where street.town_id = new.town_id and street.plan_id = new.id
          group by ends.id having min(street.cycle) <> max(street.cycle))
        """,
    ),

    db.step("add_approved_green_at", "alter table approved_light add green_at integer"),
    db_rules.on_insert("plan_begins_as_draft", "plan", "new.status = 'draft'"),

    // This is no longer in force. approved_times_meet_every_link replaces it.
    db_rules.on_update(
      "approved_lights_meet_every_link",
      "plan",
      """
        new.status = 'draft' or not exists (
          select 1
          from street join link on link.town_id = street.town_id and link.street_id = street.id
          where street.town_id = new.town_id and street.plan_id = new.id and (
            (select green_at from approved_light
              where town_id = new.town_id and plan_id = new.id and junction_id = link.to_id)
            - (select green_at from approved_light
              where town_id = new.town_id and plan_id = new.id and junction_id = link.from_id)
            - link.offset_seconds
          ) % (case when link.is_dropped then 1 else street.cycle end) is distinct from 0)
        """,
    ),

    db_rules.on_update(
      "plan_is_approved_by_its_reviewer",
      "plan",
      """
        new.status = 'draft' or exists (
          select 1 from membership
          where town_id = new.town_id and account_id = new.approved_by and duty = 'reviewer')
        """,
    ),
    db_rules.on_update(
      "approval_changes_nothing_else",
      "plan",
      """
        (new.revision = old.revision and new.name = old.name
          and new.chosen_masters = old.chosen_masters)
        or not exists (select 1 from plan where id = new.id and status = 'approved')
        """,
    ),
    db_rules.on_update(
      "approved_lights_have_their_names",
      "plan",
      """
        new.status = 'draft' or not exists (
          select 1 from approved_light light
          where light.town_id = new.town_id and light.plan_id = new.id and light.name <> (
            select name from junction where town_id = new.town_id and id = light.junction_id))
        """,
    ),

    db_rules.on_update("street_stays_in_its_plan", "street", "new.plan_id = old.plan_id"),
    db_rules.on_update("link_stays_on_its_street", "link", "new.street_id = old.street_id"),

    // These replace two indexes that began with the town (steering.stet).
    db.step(
      "index_link_from",
      "create index concurrently if not exists link_from on link (from_id)",
    ),
    db.step("index_link_to", "create index concurrently if not exists link_to on link (to_id)"),
    db.step("drop_link_by_from", "drop index concurrently if exists link_by_from").ignorable(),
    db.step("drop_link_by_to", "drop index concurrently if exists link_by_to").ignorable(),

    // Rule 2: no junction has two cycle lengths in a plan. Unlike the rules that they replace,
    // these two and the next look up each street's links, with no plain join (steering.stet).
    db_rules.on_insert(
      "new_plan_shares_cycles",
      "plan",
      """
        not exists (
          select 1
          from street
            cross join lateral (
              select from_id, to_id from link
              where link.town_id = street.town_id and link.street_id = street.id offset 0) link
            cross join unnest(array[link.from_id, link.to_id]) as ends (id)
          where street.town_id = new.town_id and street.plan_id = new.id
          group by ends.id having min(street.cycle) <> max(street.cycle))
        """,
    ).ignorable(),
    db_rules.on_update(
      "changed_plan_shares_cycles",
      "plan",
      """
        (new.status = 'draft' and new.renames > old.renames) or not exists (
          select 1
          from street
            cross join lateral (
              select from_id, to_id from link
              where link.town_id = street.town_id and link.street_id = street.id offset 0) link
            cross join unnest(array[link.from_id, link.to_id]) as ends (id)
          where street.town_id = new.town_id and street.plan_id = new.id
          group by ends.id having min(street.cycle) <> max(street.cycle))
        """,
    ).ignorable(),

    // Rule 1: the saved times meet every link. Any two times meet a dropped one, and a missing time
    // meets none.
    db_rules.on_update(
      "approved_times_meet_every_link",
      "plan",
      """
        new.status = 'draft' or not exists (
          select 1
          from street
            cross join lateral (
              select from_id, to_id, offset_seconds, is_dropped from link
              where link.town_id = street.town_id and link.street_id = street.id offset 0) link
          where street.town_id = new.town_id and street.plan_id = new.id and (
            (select green_at from approved_light
              where town_id = new.town_id and plan_id = new.id and junction_id = link.to_id)
            - (select green_at from approved_light
              where town_id = new.town_id and plan_id = new.id and junction_id = link.from_id)
            - link.offset_seconds
          ) % (case when link.is_dropped then 1 else street.cycle end) is distinct from 0)
        """,
    ).ignorable(),
    db_rules.drop("new_plan_has_no_cycle_clash").ignorable(),
    db_rules.drop("changed_plan_has_no_cycle_clash").ignorable(),
    db_rules.drop("approved_lights_meet_every_link").ignorable(),

    // widen_name_key and the two steps after it replace these three.
    db.step(
      "create_name_key",
      """
        create function name_key(name text) returns text language sql immutable as $$
          select normalize(btrim(regexp_replace(
            regexp_replace(
              name,
              '[\\x01-\\x08\\x0e-\\x1f\\x7f-\\x9f\\xad\\u034f\\u061c\\u180e\\u200b-\\u200f'
                || '\\u202a-\\u202e\\u2060-\\u206f\\ufe00-\\ufe0f\\ufeff]',
              '', 'g'),
            '[\\t-\\r \\xa0\\u1680\\u2000-\\u200a\\u2028\\u2029\\u202f\\u205f\\u3000]+', ' ', 'g')))
        $$
        """,
    ).ignorable(),
    db.step(
      "add_junction_name_key",
      """
        alter table junction add name_key text not null generated always as (name_key(name)) stored;
        create index junction_by_name_key on junction (name_key, town_id)
        """,
    ).ignorable(),
    db.step(
      "add_street_name_key",
      """
        alter table street add name_key text not null generated always as (name_key(name)) stored;
        create index street_by_name_key on street (name_key, plan_id)
        """,
    ).ignorable(),

    db.step(
      "end_admin_token",
      """
        update account set token_hash = null where id = 1;
        alter table account add constraint admin_has_no_token check (id <> 1 or token_hash is null)
        """,
    ),

    // Tokens from before this have no issuer. An older build would give a new token the last one's.
    db.step(
      "add_token_issued_by",
      """
        alter table account
          add token_issued_by bigint,
          add check (token_issued_by is null or token_hash is not null)
        """,
    ).block_rollback(),

    db.step(
      "add_account_is_closed",
      """
        alter table account
          add is_closed boolean not null default false,
          add constraint closed_account_has_no_token check (not is_closed or token_hash is null),
          add constraint admin_is_open check (id <> 1 or not is_closed)
        """,
    ),
    db_rules.on_update(
      "closed_account_stays_closed",
      "account",
      "new.is_closed or not old.is_closed",
    ),
    db_rules.always(
      "closed_account_has_no_duty",
      "account",
      "not is_closed or not exists (select 1 from membership where account_id = account.id)",
    ),

    // Storing the shift, and not the wanted offset, needs no update of the links that there are,
    // which an approved plan would refuse. An older build's copies would lose both columns.
    db.step(
      "add_link_tolerance",
      """
        alter table link
          add shift integer not null default 0,
          add tolerance integer not null default 0,
          add constraint shift_is_tolerated check (abs(shift) <= tolerance),
          add constraint tolerance_is_in_range check (abs(offset_seconds - shift) + tolerance <= 3600)
        """,
    ).block_rollback(),
    db_rules.on_update(
      "link_keeps_its_wanted_offset",
      "link",
      "new.offset_seconds - new.shift = old.offset_seconds - old.shift",
    ),

    // These replace indexes that began with the town (steering.stet). They refuse the same rows,
    // since a plan or a street has one town.
    db.step(
      "index_junction_name",
      "create unique index concurrently if not exists junction_name on junction (name, town_id)",
    ),
    db.step(
      "index_street_name",
      "create unique index concurrently if not exists street_name on street (plan_id, name)",
    ),
    db.step(
      "index_street_town",
      "create unique index concurrently if not exists street_town on street (id, town_id)",
    ),
    db.step(
      "index_link_position",
      "create unique index concurrently if not exists link_position on link (street_id, position)",
    ),
    db.step(
      "drop_junction_by_town_and_name",
      "alter table junction drop constraint junction_town_id_name_key",
    ).ignorable(),

    // The foreign key is added again as it was, since it's tied to an index that goes.
    db.step(
      "drop_street_and_link_by_town",
      """
        alter table link
          drop constraint link_town_id_street_id_position_key,
          drop constraint link_town_id_street_id_fkey;
        alter table street
          drop constraint street_town_id_plan_id_name_key,
          drop constraint street_town_id_id_key;
        alter table link add constraint link_town_id_street_id_fkey
          foreign key (town_id, street_id) references street (town_id, id) on delete cascade
        """,
    ).ignorable(),

    // Only a draft's links are written. The rules that these three replace had a join, which could
    // read every town's plans for each street.
    db_rules.on_insert(
      "new_link_is_in_draft",
      "link",
      """
        not exists (
          select 1 from plan
          where id = (select plan_id from street where id = new.street_id) and status = 'approved')
        """,
    ).ignorable(),
    db_rules.on_update(
      "changed_link_was_in_draft",
      "link",
      """
        not exists (
          select 1 from plan
          where id = (select plan_id from street where id = old.street_id) and status = 'approved')
        """,
    ).ignorable(),
    db_rules.on_delete(
      "removed_link_was_in_draft",
      "link",
      """
        not exists (
          select 1 from plan
          where id = (select plan_id from street where id = old.street_id) and status = 'approved')
        """,
    ).ignorable(),
    db_rules.drop("link_is_added_in_draft").ignorable(),
    db_rules.drop("link_is_changed_in_draft").ignorable(),
    db_rules.drop("link_is_removed_in_draft").ignorable(),

    // An older build would accept a name that shows nothing.
    db.step(
      "widen_name_key",
      """
        create or replace function name_key(name text) returns text language sql immutable as $$
          select normalize(regexp_replace(
            btrim(regexp_replace(
              regexp_replace(
                regexp_replace(name, '[\\u2010-\\u2015\\u2212]', '-', 'g'),
                '[\\x01-\\x08\\x0e-\\x1f\\x7f-\\x9f\\xad\\u034f\\u061c\\u115f\\u1160\\u17b4\\u17b5'
                  || '\\u180b-\\u180f\\u200b-\\u200f\\u202a-\\u202e\\u2060-\\u206f\\u3164'
                  || '\\ufe00-\\ufe0f\\ufeff\\uffa0\\ufff0-\\ufff8\\U0001bca0-\\U0001bca3'
                  || '\\U0001d173-\\U0001d17a\\U000e0000-\\U000e0fff]',
                '', 'g'),
              '[\\t-\\r \\xa0\\u1680\\u2000-\\u200a\\u2028\\u2029\\u202f\\u205f\\u3000]+', ' ', 'g')),
            ' ?([./-]) ?', '\\1', 'g'))
        $$
        """,
    ).block_rollback(),

    // The columns are made again, since an approved plan would refuse an update of its streets.
    db.step(
      "renew_junction_name_key",
      """
        alter table junction drop name_key;
        alter table junction add name_key text not null generated always as (name_key(name)) stored;
        create index junction_by_name_key on junction (name_key, town_id)
        """,
    ),
    db.step(
      "renew_street_name_key",
      """
        alter table street drop name_key;
        alter table street add name_key text not null generated always as (name_key(name)) stored;
        create index street_by_name_key on street (plan_id, name_key)
        """,
    ),
  ]
}
