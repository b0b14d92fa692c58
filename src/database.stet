// The tables. `stet test` checks every statement in the program against them.
import server/db
import server/idempotency_sql

pub type Migrations {}

// At startup the server runs any of these that it hasn't run before. To change a table, add a step
// at the end, and never edit one that has run.
pub Migrations is db.Schema {
  steps = [
    db.app_id("5023e9a789bd1d4e"),
    idempotency_sql.create_table,
    db.step(
      "create_account",
      """
        create table account (
          id bigserial primary key,
          name text not null,
          role text not null,
          token_hash bytea unique);
        insert into account (name, role) values ('admin', 'staff')
        """,
    ),
    db.step("create_town", "create table town (id bigserial primary key, name text not null)"),
    db.step(
      "create_membership",
      """
        create table membership (
          town_id bigint not null references town,
          account_id bigint not null references account,
          duty text not null check (duty in ('engineer', 'reviewer')),
          primary key (town_id, account_id));
        create index membership_by_account on membership (account_id, town_id)
        """,
    ),
    db.step(
      "create_junction",
      """
        create table junction (
          id bigserial primary key,
          town_id bigint not null references town,
          name text not null,
          unique (town_id, id),
          unique (town_id, name))
        """,
    ),
    db.step(
      "create_plan",
      """
        create table plan (
          id bigserial primary key,
          town_id bigint not null references town,
          name text not null,
          status text not null default 'draft' check (status in ('draft', 'approved')),
          revision bigint not null default 0,
          approved_by bigint,
          approved_at timestamptz,
          check ((status = 'approved') = (approved_by is not null and approved_at is not null)),
          unique (town_id, id))
        """,
    ),
  ]
}
