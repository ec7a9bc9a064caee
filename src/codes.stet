// Codes keep a village, a parcel or a household from being registered twice. The database enforces
// that, and this is how it works today, once all the migrations below have run.
//
// Readings. A code is stored as it was typed, and two codes are the same if the SQL function
// `reading_of` gives both the same reading. So compare codes only by that. In order, it:
// 1. leaves out Unicode's default ignorable characters;
// 2. makes each run of white space one space, and trims the ends;
// 3. splits letters from their marks, and makes them small;
// 4. drops a dot on an i, even over a mark below, since İ is a capital of i but splits into I and a
//    dot;
// 5. makes one letter of the small letters that share a capital, as ς and σ do.
//
// Keys. Each of the three tables has a unique key on a row's reading and its `twin` number. For a
// parcel or a household, the key also has its village.
//
// Twins. Rows that were saved when fewer codes were the same may share a reading, and are all kept.
// So that they fit in the key, a migration gave all but the first of them their own id as their
// `twin` number. Every other row has 0.
//
// New codes. The trigger `check_new_code` leaves a row alone if it keeps its code, exactly as it
// was typed. Otherwise it refuses a code whose reading is empty or is another row's, and gives the
// row the number 0. So the key decides between requests at the same moment, and the trigger finds
// the numbered twins, which the key would miss. It needs no lock for that, since they can only
// leave a reading. `api.errors` turns those refusals into replies.
import unicode
import server/db { Step }

// The census's own label, such as a survey number.
pub type Code = Text
  where 1 <= it.char_count() <= 40 and it == unicode.trim(it),
    "must have 1 to 40 characters, and no space at either end"

// ## Migrations

// These brought in readings and twins, where only case had been ignored. Their `reading_of` and
// their keys have since been replaced.
pub const reading_steps: List<Step> = [
  db.step(
    "create_reading_of",
    """
      create function reading_of(code text) returns text
      language plpgsql immutable strict cost 1000 as $$ begin return regexp_replace(
        lower(normalize(
          btrim(regexp_replace(
            regexp_replace(
              code,
              '[\\u00ad\\u034f\\u061c\\u115f\\u1160\\u17b4\\u17b5\\u180b-\\u180f\\u200b-\\u200f'
                '\\u202a-\\u202e\\u2060-\\u206f\\u3164\\ufe00-\\ufe0f\\ufeff\\uffa0\\ufff0-\\ufff8'
                '\\U0001bca0-\\U0001bca3\\U0001d173-\\U0001d17a\\U000e0000-\\U000e0fff]',
              '', 'g'),
            '[\\t-\\r \\u0085\\u00a0\\u1680\\u2000-\\u200a\\u2028\\u2029\\u202f\\u205f\\u3000]+',
            ' ', 'g')),
          nfd)),
        '(i[\\u0316-\\u033c]*)\\u0307+', '\\1', 'g');
      end $$
      """,
  ),
  // This is today's trigger.
  db.step(
    "create_check_new_code",
    """
      create function check_new_code() returns trigger language plpgsql as $$
      declare
        reading text := reading_of(new.code);
      begin
        if tg_op = 'UPDATE' and new.code = old.code then return new; end if;
        if reading = '' then raise check_violation using constraint = 'blank_code'; end if;

        if tg_table_name = 'village' then
          perform from village where reading_of(code) = reading and id <> new.id;
        elsif tg_table_name = 'parcel' then
          perform from parcel
            where village = new.village and reading_of(code) = reading and id <> new.id;
        else
          perform from household
            where village = new.village and reading_of(code) = reading and id <> new.id;
        end if;
        if found then raise unique_violation using constraint = tg_table_name || '_code'; end if;

        new.twin := 0;
        return new;
      end $$
      """,
  ),
  db.step(
    "key_village_by_reading",
    """
      alter table village add column twin bigint not null default 0;
      update village set twin = id
        where id in (select unnest((array_agg(id order by id))[2:]) from village
          group by reading_of(code));
      drop index village_code;
      create unique index village_code on village (reading_of(code), twin);
      create trigger check_new_code before insert or update of code on village
        for each row execute function check_new_code()
      """,
  ),
  db.step(
    "key_parcel_by_reading",
    """
      alter table parcel add column twin bigint not null default 0;
      update parcel set twin = id
        where id in (select unnest((array_agg(id order by id))[2:]) from parcel
          group by village, reading_of(code));
      drop index parcel_code;
      create unique index parcel_code on parcel (village, reading_of(code), twin);
      create trigger check_new_code before insert or update of code on parcel
        for each row execute function check_new_code()
      """,
  ),
  db.step(
    "key_household_by_reading",
    """
      alter table household add column twin bigint not null default 0;
      update household set twin = id
        where id in (select unnest((array_agg(id order by id))[2:]) from household
          group by village, reading_of(code));
      drop index household_code;
      create unique index household_code on household (village, reading_of(code), twin);
      create trigger check_new_code before insert or update of code on household
        for each row execute function check_new_code()
      """,
  ),
]

// These made small letters that share a capital one letter. To change the readings again, do as
// they do: set the old function aside, and then for each table number the new twins and rebuild its
// key, which goes on using the old function until then.
pub const capital_steps: List<Step> = [
  // This is today's `reading_of`. The letters that share a capital are listed, since `upper` would
  // also make ı an i, and in some locales ß an ss. The `cost` makes lookups use an index even
  // before a table has statistics. It would be ignored in `language sql`.
  db.step(
    "read_letters_by_capital",
    """
      alter function reading_of rename to old_reading_of;
      create function reading_of(code text) returns text
      language plpgsql immutable strict cost 1000 as $$ begin return translate(
        regexp_replace(
          lower(normalize(
            btrim(regexp_replace(
              regexp_replace(
                code,
                '[\\u00ad\\u034f\\u061c\\u115f\\u1160\\u17b4\\u17b5\\u180b-\\u180f\\u200b-\\u200f'
                  '\\u202a-\\u202e\\u2060-\\u206f\\u3164\\ufe00-\\ufe0f\\ufeff\\uffa0\\ufff0-\\ufff8'
                  '\\U0001bca0-\\U0001bca3\\U0001d173-\\U0001d17a\\U000e0000-\\U000e0fff]',
                '', 'g'),
              '[\\t-\\r \\u0085\\u00a0\\u1680\\u2000-\\u200a\\u2028\\u2029\\u202f\\u205f\\u3000]+',
              ' ', 'g')),
            nfd)),
          '(i[\\u0316-\\u033c]*)\\u0307+', '\\1', 'g'),
        U&'\\00b5\\017f\\03c2\\03d0\\03d1\\03d5\\03d6\\03f0\\03f1\\03f5'
          '\\1c80\\1c81\\1c82\\1c83\\1c84\\1c85\\1c86\\1c87\\1c88',
        U&'\\03bc\\0073\\03c3\\03b2\\03b8\\03c6\\03c0\\03ba\\03c1\\03b5'
          '\\0432\\0434\\043e\\0441\\0442\\0442\\044a\\0463\\a64b');
      end $$
      """,
  ),
  db.step(
    "key_village_by_capitals",
    """
      drop index village_code;
      update village set twin = id
        where id in (select unnest((array_agg(id order by id))[2:]) from village
          group by reading_of(code));
      create unique index village_code on village (reading_of(code), twin)
      """,
  ),
  db.step(
    "key_parcel_by_capitals",
    """
      drop index parcel_code;
      update parcel set twin = id
        where id in (select unnest((array_agg(id order by id))[2:]) from parcel
          group by village, reading_of(code));
      create unique index parcel_code on parcel (village, reading_of(code), twin)
      """,
  ),
  db.step(
    "key_household_by_capitals",
    """
      drop index household_code;
      update household set twin = id
        where id in (select unnest((array_agg(id order by id))[2:]) from household
          group by village, reading_of(code));
      create unique index household_code on household (village, reading_of(code), twin)
      """,
  ),
  db.step("drop_old_reading_of", "drop function old_reading_of"),
]
