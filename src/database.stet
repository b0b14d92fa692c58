// The tables. `stet test` checks every statement in the program against them.
import server/db
import server/db_rules
import server/idempotency_sql

pub type Migrations {}

// At startup the server runs any of these that it hasn't run before. To change a table, add a step
// at the end, and never edit one that has run.
pub Migrations is db.Schema {
  steps = [
    db.app_id("5023e9a789bd1d4e"),
    idempotency_sql.create_table,
    db.step(
      "create_account",
      """
        create table account (
          id bigserial primary key,
          name text not null,
          role text not null,
          token_hash bytea unique);
        insert into account (name, role) values ('admin', 'staff')
        """,
    ),
    db.step("create_town", "create table town (id bigserial primary key, name text not null)"),
    db.step(
      "create_membership",
      """
        create table membership (
          town_id bigint not null references town,
          account_id bigint not null references account,
          duty text not null check (duty in ('engineer', 'reviewer')),
          primary key (town_id, account_id));
        create index membership_by_account on membership (account_id, town_id)
        """,
    ),
    db.step(
      "create_junction",
      """
        create table junction (
          id bigserial primary key,
          town_id bigint not null references town,
          name text not null,
          unique (town_id, id),
          unique (town_id, name))
        """,
    ),
    db.step(
      "create_plan",
      """
        create table plan (
          id bigserial primary key,
          town_id bigint not null references town,
          name text not null,
          status text not null default 'draft' check (status in ('draft', 'approved')),
          revision bigint not null default 0,
          approved_by bigint,
          approved_at timestamptz,
          check ((status = 'approved') = (approved_by is not null and approved_at is not null)),
          unique (town_id, id))
        """,
    ),
    db.step(
      "create_street_and_link",
      """
        create table street (
          id bigserial primary key,
          town_id bigint not null,
          plan_id bigint not null,
          name text not null,
          cycle integer not null check (cycle between 1 and 3600),
          foreign key (town_id, plan_id) references plan (town_id, id) on delete cascade,
          unique (town_id, id),
          unique (town_id, plan_id, name));
        create table link (
          id bigserial primary key,
          town_id bigint not null,
          street_id bigint not null,
          position integer not null,
          from_id bigint not null,
          to_id bigint not null check (to_id <> from_id),
          offset_seconds integer not null check (offset_seconds between -3600 and 3600),
          priority integer not null check (priority between 0 and 1000000),
          is_dropped boolean not null,
          foreign key (town_id, street_id) references street (town_id, id) on delete cascade,
          foreign key (town_id, from_id) references junction (town_id, id),
          foreign key (town_id, to_id) references junction (town_id, id),
          unique (town_id, street_id, position));
        create index link_by_from on link (town_id, from_id);
        create index link_by_to on link (town_id, to_id)
        """,
    ),
    db.step(
      "add_chosen_masters",
      "alter table plan add chosen_masters bigint[] not null default array[]::bigint[]",
    ),

    // An approved plan is final, whichever route or program writes.
    db_rules.on_update("approved_plan_is_final", "plan", "old.status = 'draft'"),
    db_rules.on_delete("approved_plan_is_kept", "plan", "old.status = 'draft'"),
    db_rules.on_insert(
      "street_is_added_in_draft",
      "street",
      "not exists (select 1 from plan where id = new.plan_id and status = 'approved')",
    ),
    db_rules.on_update(
      "street_is_changed_in_draft",
      "street",
      "not exists (select 1 from plan where id = old.plan_id and status = 'approved')",
    ),
    db_rules.on_delete(
      "street_is_removed_in_draft",
      "street",
      "not exists (select 1 from plan where id = old.plan_id and status = 'approved')",
    ),
    db_rules.on_insert(
      "link_is_added_in_draft",
      "link",
      """
        not exists (
          select 1 from street join plan on plan.id = street.plan_id
          where street.id = new.street_id and plan.status = 'approved')
        """,
    ),
    db_rules.on_update(
      "link_is_changed_in_draft",
      "link",
      """
        not exists (
          select 1 from street join plan on plan.id = street.plan_id
          where street.id = old.street_id and plan.status = 'approved')
        """,
    ),
    db_rules.on_delete(
      "link_is_removed_in_draft",
      "link",
      """
        not exists (
          select 1 from street join plan on plan.id = street.plan_id
          where street.id = old.street_id and plan.status = 'approved')
        """,
    ),

    // An approved plan keeps the names that its reviewer saw. An older build would show later ones.
    db.step(
      "create_approved_light",
      """
        create table approved_light (
          town_id bigint not null,
          plan_id bigint not null,
          junction_id bigint not null,
          name text not null,
          primary key (town_id, plan_id, junction_id),
          foreign key (town_id, plan_id) references plan (town_id, id) on delete cascade,
          foreign key (town_id, junction_id) references junction (town_id, id));
        create index approved_light_by_junction on approved_light (town_id, junction_id);
        insert into approved_light (town_id, plan_id, junction_id, name)
          select distinct plan.town_id, plan.id, junction.id, junction.name
          from plan
            join street on street.plan_id = plan.id
            join link on link.street_id = street.id
            cross join lateral (values (link.from_id), (link.to_id)) ends (id)
            join junction on junction.id = ends.id
          where plan.status = 'approved'
        """,
    ).block_rollback(),
    db_rules.on_update("approved_light_is_final", "approved_light", "false"),
    db_rules.on_delete("approved_light_is_kept", "approved_light", "false"),

    // Linked junctions share one cycle length, even if a route forgets `layout.checked_network`.
    // Whoever gets an `access.Draft` has written the plan's row, so these run once for each change.
    // `db_rules.always` would run once for each street that's written, and a large copy would time
    // out. A rename is let off, since it moves no link and may touch thousands of plans.
    db.step("add_renames", "alter table plan add renames bigint not null default 0"),
    db_rules.on_insert(
      "new_plan_has_no_cycle_clash",
      "plan",
      """
        not exists (
          select 1
          from street
            join link on link.town_id = street.town_id and link.street_id = street.id
            cross join unnest(array[link.from_id, link.to_id]) as ends (id)
          where street.town_id = new.town_id and street.plan_id = new.id
          group by ends.id having min(street.cycle) <> max(street.cycle))
        """,
    ),
    db_rules.on_update(
      "changed_plan_has_no_cycle_clash",
      "plan",
      """
        (new.status = 'draft' and new.renames > old.renames) or not exists (
          select 1
          from street
            join link on link.town_id = street.town_id and link.street_id = street.id
            cross join unnest(array[link.from_id, link.to_id]) as ends (id)
          where street.town_id = new.town_id and street.plan_id = new.id
          group by ends.id having min(street.cycle) <> max(street.cycle))
        """,
    ),

    // Whichever statement approves a plan has to save a time for each light, and those have to meet
    // every saved link. The times cancel out around a loop, so its offsets then add up to whole
    // cycles. Any two times meet a dropped link. Lights that were approved earlier have no time.
    db.step("add_approved_green_at", "alter table approved_light add green_at integer"),
    db_rules.on_insert("plan_begins_as_draft", "plan", "new.status = 'draft'"),
    db_rules.on_update(
      "approved_lights_meet_every_link",
      "plan",
      """
        new.status = 'draft' or not exists (
          select 1
          from street join link on link.town_id = street.town_id and link.street_id = street.id
          where street.town_id = new.town_id and street.plan_id = new.id and (
            (select green_at from approved_light
              where town_id = new.town_id and plan_id = new.id and junction_id = link.to_id)
            - (select green_at from approved_light
              where town_id = new.town_id and plan_id = new.id and junction_id = link.from_id)
            - link.offset_seconds
          ) % (case when link.is_dropped then 1 else street.cycle end) is distinct from 0)
        """,
    ),

    // An approval is by one of the town's reviewers, and of the plan as it stood.
    db_rules.on_update(
      "plan_is_approved_by_its_reviewer",
      "plan",
      """
        new.status = 'draft' or exists (
          select 1 from membership
          where town_id = new.town_id and account_id = new.approved_by and duty = 'reviewer')
        """,
    ),
    db_rules.on_update(
      "approval_changes_nothing_else",
      "plan",
      """
        (new.revision = old.revision and new.name = old.name
          and new.chosen_masters = old.chosen_masters)
        or not exists (select 1 from plan where id = new.id and status = 'approved')
        """,
    ),
    db_rules.on_update(
      "approved_lights_have_their_names",
      "plan",
      """
        new.status = 'draft' or not exists (
          select 1 from approved_light light
          where light.town_id = new.town_id and light.plan_id = new.id and light.name <> (
            select name from junction where town_id = new.town_id and id = light.junction_id))
        """,
    ),

    // The rules above on changed streets and links only look at the plan that they were in.
    db_rules.on_update("street_stays_in_its_plan", "street", "new.plan_id = old.plan_id"),
    db_rules.on_update("link_stays_on_its_street", "link", "new.street_id = old.street_id"),

    // Postgres takes any index that begins with the town to be enough, if it hasn't counted that
    // town's rows yet. So links keep only one of those.
    db.step(
      "index_link_from",
      "create index concurrently if not exists link_from on link (from_id)",
    ),
    db.step("index_link_to", "create index concurrently if not exists link_to on link (to_id)"),
    db.step("drop_link_by_from", "drop index concurrently if exists link_by_from").ignorable(),
    db.step("drop_link_by_to", "drop index concurrently if exists link_by_to").ignorable(),

    // These three say the same as the rules that they replace, but look up each street's links as
    // `layout.links_of` does.
    db_rules.on_insert(
      "new_plan_shares_cycles",
      "plan",
      """
        not exists (
          select 1
          from street
            cross join lateral (
              select from_id, to_id from link
              where link.town_id = street.town_id and link.street_id = street.id offset 0) link
            cross join unnest(array[link.from_id, link.to_id]) as ends (id)
          where street.town_id = new.town_id and street.plan_id = new.id
          group by ends.id having min(street.cycle) <> max(street.cycle))
        """,
    ).ignorable(),
    db_rules.on_update(
      "changed_plan_shares_cycles",
      "plan",
      """
        (new.status = 'draft' and new.renames > old.renames) or not exists (
          select 1
          from street
            cross join lateral (
              select from_id, to_id from link
              where link.town_id = street.town_id and link.street_id = street.id offset 0) link
            cross join unnest(array[link.from_id, link.to_id]) as ends (id)
          where street.town_id = new.town_id and street.plan_id = new.id
          group by ends.id having min(street.cycle) <> max(street.cycle))
        """,
    ).ignorable(),
    db_rules.on_update(
      "approved_times_meet_every_link",
      "plan",
      """
        new.status = 'draft' or not exists (
          select 1
          from street
            cross join lateral (
              select from_id, to_id, offset_seconds, is_dropped from link
              where link.town_id = street.town_id and link.street_id = street.id offset 0) link
          where street.town_id = new.town_id and street.plan_id = new.id and (
            (select green_at from approved_light
              where town_id = new.town_id and plan_id = new.id and junction_id = link.to_id)
            - (select green_at from approved_light
              where town_id = new.town_id and plan_id = new.id and junction_id = link.from_id)
            - link.offset_seconds
          ) % (case when link.is_dropped then 1 else street.cycle end) is distinct from 0)
        """,
    ).ignorable(),
    db_rules.drop("new_plan_has_no_cycle_clash").ignorable(),
    db_rules.drop("changed_plan_has_no_cycle_clash").ignorable(),
    db_rules.drop("approved_lights_meet_every_link").ignorable(),

    // Names have the same key if they only differ in characters that aren't shown, in spacing, or
    // in how an accent was typed. The indexes aren't unique, since older rows may share a key.
    db.step(
      "create_name_key",
      """
        create function name_key(name text) returns text language sql immutable as $$
          select normalize(btrim(regexp_replace(
            regexp_replace(
              name,
              '[\\x01-\\x08\\x0e-\\x1f\\x7f-\\x9f\\xad\\u034f\\u061c\\u180e\\u200b-\\u200f'
                || '\\u202a-\\u202e\\u2060-\\u206f\\ufe00-\\ufe0f\\ufeff]',
              '', 'g'),
            '[\\t-\\r \\xa0\\u1680\\u2000-\\u200a\\u2028\\u2029\\u202f\\u205f\\u3000]+', ' ', 'g')))
        $$
        """,
    ).ignorable(),
    db.step(
      "add_junction_name_key",
      """
        alter table junction add name_key text not null generated always as (name_key(name)) stored;
        create index junction_by_name_key on junction (name_key, town_id)
        """,
    ).ignorable(),
    db.step(
      "add_street_name_key",
      """
        alter table street add name_key text not null generated always as (name_key(name)) stored;
        create index street_by_name_key on street (name_key, plan_id)
        """,
    ).ignorable(),

    // Only ADMIN_TOKEN signs in as account 1.
    db.step(
      "end_admin_token",
      """
        update account set token_hash = null where id = 1;
        alter table account add constraint admin_has_no_token check (id <> 1 or token_hash is null)
        """,
    ),

    // Tokens from before this have no issuer. An older build would give a new token the last one's.
    db.step(
      "add_token_issued_by",
      """
        alter table account
          add token_issued_by bigint,
          add check (token_issued_by is null or token_hash is not null)
        """,
    ).block_rollback(),

    // An account is closed for good, and then has no token and no duties.
    db.step(
      "add_account_is_closed",
      """
        alter table account
          add is_closed boolean not null default false,
          add constraint closed_account_has_no_token check (not is_closed or token_hash is null),
          add constraint admin_is_open check (id <> 1 or not is_closed)
        """,
    ),
    db_rules.on_update(
      "closed_account_stays_closed",
      "account",
      "new.is_closed or not old.is_closed",
    ),
    db_rules.always(
      "closed_account_has_no_duty",
      "account",
      "not is_closed or not exists (select 1 from membership where account_id = account.id)",
    ),

    // A link's wanted offset is `offset_seconds - shift`. Stored that way, it needs no update of
    // the links that there are, which an approved plan would refuse. An older build's copies would
    // lose both columns.
    db.step(
      "add_link_tolerance",
      """
        alter table link
          add shift integer not null default 0,
          add tolerance integer not null default 0,
          add constraint shift_is_tolerated check (abs(shift) <= tolerance),
          add constraint tolerance_is_in_range check (abs(offset_seconds - shift) + tolerance <= 3600)
        """,
    ).block_rollback(),
    db_rules.on_update(
      "link_keeps_its_wanted_offset",
      "link",
      "new.offset_seconds - new.shift = old.offset_seconds - old.shift",
    ),

    // Every statement names the town. If Postgres hasn't counted that town's rows, it may take any
    // index that begins with it, and read them all for each lookup. So streets and links have no
    // such index, and junctions and plans only the one that finds an id. A plan or a street has one
    // town.
    db.step(
      "index_junction_name",
      "create unique index concurrently if not exists junction_name on junction (name, town_id)",
    ),
    db.step(
      "index_street_name",
      "create unique index concurrently if not exists street_name on street (plan_id, name)",
    ),
    db.step(
      "index_street_town",
      "create unique index concurrently if not exists street_town on street (id, town_id)",
    ),
    db.step(
      "index_link_position",
      "create unique index concurrently if not exists link_position on link (street_id, position)",
    ),
    db.step(
      "drop_junction_by_town_and_name",
      "alter table junction drop constraint junction_town_id_name_key",
    ).ignorable(),

    // The foreign key is added again as it was, since it's tied to an index that goes.
    db.step(
      "drop_street_and_link_by_town",
      """
        alter table link
          drop constraint link_town_id_street_id_position_key,
          drop constraint link_town_id_street_id_fkey;
        alter table street
          drop constraint street_town_id_plan_id_name_key,
          drop constraint street_town_id_id_key;
        alter table link add constraint link_town_id_street_id_fkey
          foreign key (town_id, street_id) references street (town_id, id) on delete cascade
        """,
    ).ignorable(),

    // These three say the same as the rules that they replace, whose join could read every town's
    // plans for each street.
    db_rules.on_insert(
      "new_link_is_in_draft",
      "link",
      """
        not exists (
          select 1 from plan
          where id = (select plan_id from street where id = new.street_id) and status = 'approved')
        """,
    ).ignorable(),
    db_rules.on_update(
      "changed_link_was_in_draft",
      "link",
      """
        not exists (
          select 1 from plan
          where id = (select plan_id from street where id = old.street_id) and status = 'approved')
        """,
    ).ignorable(),
    db_rules.on_delete(
      "removed_link_was_in_draft",
      "link",
      """
        not exists (
          select 1 from plan
          where id = (select plan_id from street where id = old.street_id) and status = 'approved')
        """,
    ).ignorable(),
    db_rules.drop("link_is_added_in_draft").ignorable(),
    db_rules.drop("link_is_changed_in_draft").ignorable(),
    db_rules.drop("link_is_removed_in_draft").ignorable(),

    // A key now leaves out all of Unicode's default ignorable code points, has one kind of dash,
    // and has no spacing beside . / or -. An older build would accept a name that shows nothing.
    db.step(
      "widen_name_key",
      """
        create or replace function name_key(name text) returns text language sql immutable as $$
          select normalize(regexp_replace(
            btrim(regexp_replace(
              regexp_replace(
                regexp_replace(name, '[\\u2010-\\u2015\\u2212]', '-', 'g'),
                '[\\x01-\\x08\\x0e-\\x1f\\x7f-\\x9f\\xad\\u034f\\u061c\\u115f\\u1160\\u17b4\\u17b5'
                  || '\\u180b-\\u180f\\u200b-\\u200f\\u202a-\\u202e\\u2060-\\u206f\\u3164'
                  || '\\ufe00-\\ufe0f\\ufeff\\uffa0\\ufff0-\\ufff8\\U0001bca0-\\U0001bca3'
                  || '\\U0001d173-\\U0001d17a\\U000e0000-\\U000e0fff]',
                '', 'g'),
              '[\\t-\\r \\xa0\\u1680\\u2000-\\u200a\\u2028\\u2029\\u202f\\u205f\\u3000]+', ' ', 'g')),
            ' ?([./-]) ?', '\\1', 'g'))
        $$
        """,
    ).block_rollback(),

    // The columns are made again, since an approved plan would refuse an update of its streets.
    db.step(
      "renew_junction_name_key",
      """
        alter table junction drop name_key;
        alter table junction add name_key text not null generated always as (name_key(name)) stored;
        create index junction_by_name_key on junction (name_key, town_id)
        """,
    ),
    db.step(
      "renew_street_name_key",
      """
        alter table street drop name_key;
        alter table street add name_key text not null generated always as (name_key(name)) stored;
        create index street_by_name_key on street (plan_id, name_key)
        """,
    ),
  ]
}
