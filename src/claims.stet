// A family opens a claim for its shop.
import error
import json { Json }
import sql { Row }
import time
import server/db { Page, Tx }
import server/http { Created, SignedIn }
import server/owned
import server/row
import server/row_ids { Id }
import server/verbs { Verbs }
import ./access { Claims, Family, Party }
import ./shop { Shop }
import ./spelling
import ./text_fields { Name, NewName }

pub fn add_routes(edit router: http.Router<Text>) {
  router.change("POST /claims", open_claim)
  router.read("GET /claims", list_claims)
  router.query("GET /claims/:claim_id", show_claim)
  router.change("POST /claims/:claim_id/departments", add_department)
}

const max_claims = 100  // for one account
const max_departments = 50

// Those that are `known` aren't checked again, since an older build may have had looser rules.
fn check_new_departments(known: [Name], added: [Name]) {
  count = known.size + added.size
  error.check(1 <= count <= max_departments, "a shop has 1 to {max_departments} departments")
  var keys = Set.of(known.map(name => spelling.key(name)))
  for name in added {
    error.check(keys.add(spelling.key(name)), "two departments have the same name")
  }
}

data Opened is Json, Row { id: Id<Claims> }

fn open_claim(caller: SignedIn<Text>, edit tx: Tx, new: Shop) -> Created<Opened> {
  text_fields.check_no_blanks(new)
  check_new_departments([], new.departments)

  // The shop's own date may be a day ahead of UTC's.
  error.check(new.fire.day <= time.date(Clock.now() + 24h), "the fire can't be in the future")

  tx.lock(caller.owner())
  if row.required(tx.one<Int>("select count(*) from {access.claims_of(caller)}")) >= max_claims {
    fail error.conflict("an account with {max_claims} claims can't open another", code: "quota")
  }

  claims = access.new_claim(edit tx, caller)
  Created(row.required(tx.execute_one<Opened>("""
    insert into {claims} (shop, fire_day, fire_time, closed_on, departments)
    values ({new.name}, {new.fire.day}, {new.fire.time}, {new.closed_on}::text[],
      {new.departments}::text[])
    returning *
    """)))
}

data Listed is Json, Row { id: Text, shop: Text }

fn list_claims(caller: SignedIn<Text>, paging: owned.Wanted<100>) -> Page<Listed> {
  db.page<Listed>(access.claims_of(caller), "id", paging.page())
}

pub fn shop_of(edit tx: Tx, party: Party) -> Shop {
  row.required(tx.one<Shop>("select * from {access.claim_of(party)}"))
}

fn show_claim(party: Party, edit tx: Tx) -> Shop { shop_of(edit tx, party) }

data NewDepartment is Json { name: NewName }

fn add_department(family: Family, edit tx: Tx, new: NewDepartment) {
  var names = shop_of(edit tx, family.party).departments
  check_new_departments(names, [new.name])
  names.push(new.name)
  tx.must_change("update {access.claim_to_edit(family)} set departments = {names}::text[]")
}

pub fn check_department(shop: Shop, name: Str) {
  error.check(
    shop.departments.any(known => known == name),
    "the shop has no department of that name",
    code: "unknown_department",
  )
}
