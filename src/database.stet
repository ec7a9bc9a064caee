// The tables.
import server/db
import server/idempotency_sql

pub type Migrations {}

// At startup the server runs any of these that it hasn't run before. To change a table, add a step
// at the end, and never edit one that has run. An older build ignores the steps that it lacks, so
// if it would miscount without one, add `.block_rollback()`.
pub Migrations is db.Schema {
  steps = [
    db.app_id("a659faed11ea11ee"),
    idempotency_sql.create_table,
    db.step(
      "create_village",
      """
        create table village (id bigserial primary key, code text not null, name text not null);
        create unique index village_code on village (lower(code))
        """,
    ),
    db.step(
      "create_census_user",
      """
        create table census_user (
          id bigserial primary key,
          name text not null,
          role text not null check (role in ('enumerator', 'supervisor')),
          token_hash bytea unique);
        insert into census_user (name, role) values ('admin', 'supervisor')
        """,
    ),
    db.step(
      "create_parcel_and_household",
      """
        create table parcel (
          id bigserial primary key,
          village bigint not null references village,
          code text not null,
          size bigint not null check (size between 1 and 100000000000));
        create unique index parcel_code on parcel (village, lower(code));
        create index parcel_by_village on parcel (village, id);

        create table household (
          id bigserial primary key,
          village bigint not null references village,
          code text not null,
          name text not null);
        create unique index household_code on household (village, lower(code));
        create index household_by_village on household (village, id)
        """,
    ),
    // Only what households said is stored. Every total is worked out from that when it's asked for.
    db.step(
      "create_account",
      """
        create table account (
          household bigint primary key references household on delete cascade,
          revision bigint not null,
          entered_by bigint not null references census_user,
          entered_at timestamptz not null);

        create table statement (
          household bigint not null references account,
          parcel bigint not null references parcel,
          owned bigint not null check (owned between 0 and 100000000000),
          idle bigint not null check (idle between 0 and 100000000000),
          primary key (household, parcel));
        create index statement_by_parcel on statement (parcel);

        create table deal (
          household bigint not null,
          parcel bigint not null,
          side text not null check (side in ('taken_in', 'let_out')),
          other bigint not null references household check (other <> household),
          terms text not null check (terms in ('lease', 'sharecrop')),
          area bigint not null check (area between 1 and 100000000000),
          primary key (household, parcel, side, other, terms),
          foreign key (household, parcel) references statement);
        create index deal_by_parcel on deal (parcel);
        create index deal_by_other on deal (other)
        """,
    ),
    // `read_letters_by_capital`, below, replaces this.
    db.step(
      "create_reading_of",
      """
        create function reading_of(code text) returns text
        language plpgsql immutable strict cost 1000 as $$ begin return regexp_replace(
          lower(normalize(
            btrim(regexp_replace(
              regexp_replace(
                code,
                '[\\u00ad\\u034f\\u061c\\u115f\\u1160\\u17b4\\u17b5\\u180b-\\u180f\\u200b-\\u200f'
                  '\\u202a-\\u202e\\u2060-\\u206f\\u3164\\ufe00-\\ufe0f\\ufeff\\uffa0\\ufff0-\\ufff8'
                  '\\U0001bca0-\\U0001bca3\\U0001d173-\\U0001d17a\\U000e0000-\\U000e0fff]',
                '', 'g'),
              '[\\t-\\r \\u0085\\u00a0\\u1680\\u2000-\\u200a\\u2028\\u2029\\u202f\\u205f\\u3000]+',
              ' ', 'g')),
            nfd)),
          '(i[\\u0316-\\u033c]*)\\u0307+', '\\1', 'g');
        end $$
        """,
    ),
    // Rows that were saved before readings were compared may share one. The steps after this give
    // all but the first of those a `twin` number, so that they fit in a unique key. A row that gets
    // a new code has the number 0, so that key decides between requests at the same moment. It
    // can't see the numbered rows, so this looks for them, which needs no lock since they can only
    // leave a reading. A row that keeps its code, exactly as it was typed, is left alone.
    db.step(
      "create_check_new_code",
      """
        create function check_new_code() returns trigger language plpgsql as $$
        declare
          reading text := reading_of(new.code);
        begin
          if tg_op = 'UPDATE' and new.code = old.code then return new; end if;
          if reading = '' then raise check_violation using constraint = 'blank_code'; end if;

          if tg_table_name = 'village' then
            perform from village where reading_of(code) = reading and id <> new.id;
          elsif tg_table_name = 'parcel' then
            perform from parcel
              where village = new.village and reading_of(code) = reading and id <> new.id;
          else
            perform from household
              where village = new.village and reading_of(code) = reading and id <> new.id;
          end if;
          if found then raise unique_violation using constraint = tg_table_name || '_code'; end if;

          new.twin := 0;
          return new;
        end $$
        """,
    ),
    db.step(
      "key_village_by_reading",
      """
        alter table village add column twin bigint not null default 0;
        update village set twin = id
          where id in (select unnest((array_agg(id order by id))[2:]) from village
            group by reading_of(code));
        drop index village_code;
        create unique index village_code on village (reading_of(code), twin);
        create trigger check_new_code before insert or update of code on village
          for each row execute function check_new_code()
        """,
    ),
    db.step(
      "key_parcel_by_reading",
      """
        alter table parcel add column twin bigint not null default 0;
        update parcel set twin = id
          where id in (select unnest((array_agg(id order by id))[2:]) from parcel
            group by village, reading_of(code));
        drop index parcel_code;
        create unique index parcel_code on parcel (village, reading_of(code), twin);
        create trigger check_new_code before insert or update of code on parcel
          for each row execute function check_new_code()
        """,
    ),
    db.step(
      "key_household_by_reading",
      """
        alter table household add column twin bigint not null default 0;
        update household set twin = id
          where id in (select unnest((array_agg(id order by id))[2:]) from household
            group by village, reading_of(code));
        drop index household_code;
        create unique index household_code on household (village, reading_of(code), twin);
        create trigger check_new_code before insert or update of code on household
          for each row execute function check_new_code()
        """,
    ),
    // A ruling is kept after it has `ended`, even if a household that it names is removed. Until
    // then it has a `party` for each of those, which keeps that household and the parcel.
    db.step(
      "create_ruling",
      """
        create table ruling (
          id bigserial primary key,
          parcel bigint not null references parcel on delete cascade,
          verdict json not null,
          grounds json not null,
          reason text not null,
          ruled_by bigint not null references census_user,
          ruled_at timestamptz not null,
          ended text check (ended in ('replaced', 'withdrawn')));
        create index ruling_by_parcel on ruling (parcel, id);

        create table party (
          ruling bigint not null,
          parcel bigint not null references parcel,
          household bigint not null references household,
          primary key (ruling, household));
        create index party_by_parcel on party (parcel);
        create index party_by_household on party (household)
        """,
    ),
    // A build without this would count as if there were no tolerances, or even no rulings.
    db.step(
      "add_village_tolerance",
      """
        alter table village
          add column tolerance bigint not null default 0 check (tolerance between 0 and 1000)
        """,
    ).block_rollback(),
    // Two codes are the same if they have the same reading. From the inside out, this leaves out
    // Unicode's default ignorable characters, makes each run of white space one space, splits
    // letters from their marks, and ignores case. Then it drops a dot on an i, even over a mark
    // below, since İ is a capital of i but splits into I and a dot. Last, each small letter that
    // shares its capital with another, as ς does with σ, becomes that one. They're listed, since
    // `upper` would also make ı an i, and in some locales ß an ss.
    //
    // The `cost` makes lookups use an index even before a table has statistics. It would be ignored
    // in `language sql`. Each key goes on using the old function until its own step, below.
    db.step(
      "read_letters_by_capital",
      """
        alter function reading_of rename to old_reading_of;
        create function reading_of(code text) returns text
        language plpgsql immutable strict cost 1000 as $$ begin return translate(
          regexp_replace(
            lower(normalize(
              btrim(regexp_replace(
                regexp_replace(
                  code,
                  '[\\u00ad\\u034f\\u061c\\u115f\\u1160\\u17b4\\u17b5\\u180b-\\u180f\\u200b-\\u200f'
                    '\\u202a-\\u202e\\u2060-\\u206f\\u3164\\ufe00-\\ufe0f\\ufeff\\uffa0\\ufff0-\\ufff8'
                    '\\U0001bca0-\\U0001bca3\\U0001d173-\\U0001d17a\\U000e0000-\\U000e0fff]',
                  '', 'g'),
                '[\\t-\\r \\u0085\\u00a0\\u1680\\u2000-\\u200a\\u2028\\u2029\\u202f\\u205f\\u3000]+',
                ' ', 'g')),
              nfd)),
            '(i[\\u0316-\\u033c]*)\\u0307+', '\\1', 'g'),
          U&'\\00b5\\017f\\03c2\\03d0\\03d1\\03d5\\03d6\\03f0\\03f1\\03f5'
            '\\1c80\\1c81\\1c82\\1c83\\1c84\\1c85\\1c86\\1c87\\1c88',
          U&'\\03bc\\0073\\03c3\\03b2\\03b8\\03c6\\03c0\\03ba\\03c1\\03b5'
            '\\0432\\0434\\043e\\0441\\0442\\0442\\044a\\0463\\a64b');
        end $$
        """,
    ),
    db.step(
      "key_village_by_capitals",
      """
        drop index village_code;
        update village set twin = id
          where id in (select unnest((array_agg(id order by id))[2:]) from village
            group by reading_of(code));
        create unique index village_code on village (reading_of(code), twin)
        """,
    ),
    db.step(
      "key_parcel_by_capitals",
      """
        drop index parcel_code;
        update parcel set twin = id
          where id in (select unnest((array_agg(id order by id))[2:]) from parcel
            group by village, reading_of(code));
        create unique index parcel_code on parcel (village, reading_of(code), twin)
        """,
    ),
    db.step(
      "key_household_by_capitals",
      """
        drop index household_code;
        update household set twin = id
          where id in (select unnest((array_agg(id order by id))[2:]) from household
            group by village, reading_of(code));
        create unique index household_code on household (village, reading_of(code), twin)
        """,
    ),
    db.step("drop_old_reading_of", "drop function old_reading_of"),
  ]
}
