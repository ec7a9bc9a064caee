// The tables.
import server/db
import server/idempotency_sql

pub type Migrations {}

// At startup the server runs any of these that it hasn't run before. To change a table, add a step
// at the end, and never edit one that has run.
pub Migrations is db.Schema {
  steps = [
    db.app_id("a659faed11ea11ee"),
    idempotency_sql.create_table,
    db.step(
      "create_village",
      """
        create table village (id bigserial primary key, code text not null, name text not null);
        create unique index village_code on village (lower(code))
        """,
    ),
    db.step(
      "create_census_user",
      """
        create table census_user (
          id bigserial primary key,
          name text not null,
          role text not null check (role in ('enumerator', 'supervisor')),
          token_hash bytea unique);
        insert into census_user (name, role) values ('admin', 'supervisor')
        """,
    ),
    db.step(
      "create_parcel_and_household",
      """
        create table parcel (
          id bigserial primary key,
          village bigint not null references village,
          code text not null,
          size bigint not null check (size between 1 and 100000000000));
        create unique index parcel_code on parcel (village, lower(code));
        create index parcel_by_village on parcel (village, id);

        create table household (
          id bigserial primary key,
          village bigint not null references village,
          code text not null,
          name text not null);
        create unique index household_code on household (village, lower(code));
        create index household_by_village on household (village, id)
        """,
    ),
    // Only what households said is stored. Every total is worked out from that when it's asked for.
    db.step(
      "create_account",
      """
        create table account (
          household bigint primary key references household on delete cascade,
          revision bigint not null,
          entered_by bigint not null references census_user,
          entered_at timestamptz not null);

        create table statement (
          household bigint not null references account,
          parcel bigint not null references parcel,
          owned bigint not null check (owned between 0 and 100000000000),
          idle bigint not null check (idle between 0 and 100000000000),
          primary key (household, parcel));
        create index statement_by_parcel on statement (parcel);

        create table deal (
          household bigint not null,
          parcel bigint not null,
          side text not null check (side in ('taken_in', 'let_out')),
          other bigint not null references household check (other <> household),
          terms text not null check (terms in ('lease', 'sharecrop')),
          area bigint not null check (area between 1 and 100000000000),
          primary key (household, parcel, side, other, terms),
          foreign key (household, parcel) references statement);
        create index deal_by_parcel on deal (parcel);
        create index deal_by_other on deal (other)
        """,
    ),
  ]
}
