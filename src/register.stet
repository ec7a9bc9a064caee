// The routes for the register of what the census covers.
import error
import json { Json }
import unicode
import server/db { Tx }
import server/http { Created }
import server/verbs { Verbs }
import ./access { Supervisor }
import ./api { Added, Name }

pub fn add_routes(edit router: http.Router<Text>) { router.change("POST /villages", add_village) }

// The census's own label, such as a survey number. It keeps a thing from being registered twice,
// so it can't differ from another by a stray space.
type Code = Text
  where 1 <= it.char_count() <= 40 and it == unicode.trim(it),
    "must have 1 to 40 characters, and no space at either end"

fn code_taken() -> error.Error { error.conflict("that code is taken", code: "code_taken") }

// ## Villages

data NewVillage is Json { code: Code, name: Name }

fn add_village(supervisor: Supervisor, edit tx: Tx, new: NewVillage) -> Created<Added> {
  added = tx.execute_one<Added>("""
    insert into {access.writable_villages(supervisor)} (code, name) values ({new.code}, {new.name})
    on conflict do nothing returning id
    """)
  Created(added else fail code_taken())
}
