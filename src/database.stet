// The tables. They hold the users, the register, what households said and what supervisors ruled.
// No total is stored, nor whether a ruling stands. Those are worked out when they're asked for.
import server/db { Step }
import server/idempotency_sql
import ./codes

pub type Migrations {}

// At startup the server runs any of these that it hasn't run before. To change a table, add steps
// at the end, and never edit one that has run. An older build ignores the steps that it lacks, so
// if it would miscount without one, add `.block_rollback()`.
pub Migrations is db.Schema {
  steps = first_steps + codes.reading_steps + ruling_steps + tolerance_steps + codes.capital_steps
}

// The keys on codes have since been replaced. src/codes.stet says what they are today.
pub const first_steps: List<Step> = [
  db.app_id("a659faed11ea11ee"),
  idempotency_sql.create_table,
  db.step(
    "create_village",
    """
      create table village (id bigserial primary key, code text not null, name text not null);
      create unique index village_code on village (lower(code))
      """,
  ),
  db.step(
    "create_census_user",
    """
      create table census_user (
        id bigserial primary key,
        name text not null,
        role text not null check (role in ('enumerator', 'supervisor')),
        token_hash bytea unique);
      insert into census_user (name, role) values ('admin', 'supervisor')
      """,
  ),
  db.step(
    "create_parcel_and_household",
    """
      create table parcel (
        id bigserial primary key,
        village bigint not null references village,
        code text not null,
        size bigint not null check (size between 1 and 100000000000));
      create unique index parcel_code on parcel (village, lower(code));
      create index parcel_by_village on parcel (village, id);

      create table household (
        id bigserial primary key,
        village bigint not null references village,
        code text not null,
        name text not null);
      create unique index household_code on household (village, lower(code));
      create index household_by_village on household (village, id)
      """,
  ),
  // What each household has said.
  db.step(
    "create_account",
    """
      create table account (
        household bigint primary key references household on delete cascade,
        revision bigint not null,
        entered_by bigint not null references census_user,
        entered_at timestamptz not null);

      create table statement (
        household bigint not null references account,
        parcel bigint not null references parcel,
        owned bigint not null check (owned between 0 and 100000000000),
        idle bigint not null check (idle between 0 and 100000000000),
        primary key (household, parcel));
      create index statement_by_parcel on statement (parcel);

      create table deal (
        household bigint not null,
        parcel bigint not null,
        side text not null check (side in ('taken_in', 'let_out')),
        other bigint not null references household check (other <> household),
        terms text not null check (terms in ('lease', 'sharecrop')),
        area bigint not null check (area between 1 and 100000000000),
        primary key (household, parcel, side, other, terms),
        foreign key (household, parcel) references statement);
      create index deal_by_parcel on deal (parcel);
      create index deal_by_other on deal (other)
      """,
  ),
]

// A ruling is kept after it has `ended`, even if a household that it names is removed. Until
// then it has a `party` for each of those, which keeps that household and the parcel.
pub const ruling_steps: List<Step> = [
  db.step(
    "create_ruling",
    """
      create table ruling (
        id bigserial primary key,
        parcel bigint not null references parcel on delete cascade,
        verdict json not null,
        grounds json not null,
        reason text not null,
        ruled_by bigint not null references census_user,
        ruled_at timestamptz not null,
        ended text check (ended in ('replaced', 'withdrawn')));
      create index ruling_by_parcel on ruling (parcel, id);

      create table party (
        ruling bigint not null,
        parcel bigint not null references parcel,
        household bigint not null references household,
        primary key (ruling, household));
      create index party_by_parcel on party (parcel);
      create index party_by_household on party (household)
      """,
  ),
]

// A build without this would count as if there were no tolerances, or even no rulings.
pub const tolerance_steps: List<Step> = [
  db.step(
    "add_village_tolerance",
    """
      alter table village
        add column tolerance bigint not null default 0 check (tolerance between 0 and 1000)
      """,
  ).block_rollback(),
]
