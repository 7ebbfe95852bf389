// A family opens a claim for its shop.
import error
import json { Json }
import sql { Row }
import time
import unicode
import server/db { Tx }
import server/http { Created, SignedIn }
import server/row
import server/row_ids { Id }
import server/verbs { Verbs }
import ./access { Claims }
import ./shop { Name, Shop }

pub fn add_routes(edit router: http.Router<Text>) { router.change("POST /claims", open_claim) }

const max_departments = 50

fn check_departments(names: [Name]) {
  error.check(1 <= names.size <= max_departments, "a shop has 1 to {max_departments} departments")
  keys = Set.of(names.map(name => unicode.name_key(name)))
  error.check(keys.size == names.size, "two departments have the same name")
}

data Opened is Json, Row { id: Id<Claims> }

fn open_claim(caller: SignedIn<Text>, edit tx: Tx, new: Shop) -> Created<Opened> {
  check_departments(new.departments)

  // The shop's own date may be a day ahead of UTC's.
  error.check(new.fire.day <= time.date(Clock.now() + 24h), "the fire can't be in the future")

  claims = access.new_claim(edit tx, caller)
  Created(row.required(tx.execute_one<Opened>("""
    insert into {claims} (shop, fire_day, fire_time, closed_on, departments)
    values ({new.name}, {new.fire.day}, {new.fire.time}, {new.closed_on}::text[],
      {new.departments}::text[])
    returning *
    """)))
}
