// An adjuster's exclusions. One can be lifted, with another reason, but never changed or deleted.
import error
import json { Json }
import sql { Row }
import server/db { Tx }
import server/http { Created }
import server/row
import server/verbs { Verbs }
import ./access { Adjuster, Party }
import ./bodies { Added, Because }
import ./claims
import ./record_status
import ./records { Amount }
import ./text_fields { NewName, NewRemark }

pub fn add_routes(edit router: http.Router<Text>) {
  router.change("POST /claims/:claim_id/exclusions", exclude)
  router.query("GET /claims/:claim_id/exclusions", list_exclusions)
  router.change("POST /claims/:claim_id/exclusions/:id/lift", lift)
}

// Every report lists all of a claim's exclusions.
const max_exclusions = 1000

// It's of either a record, or an amount of a department's stock.
pub data Exclusion {
  id: Int,
  record: Int?,
  department: Text?,
  amount: Amount?,
  reason: Text,
  made_by: Int,
  made_at: Moment,
  lifted_by: Int?,
  lifted_at: Moment?,
  lift_reason: Text?,
}

pub Exclusion is Json
pub Exclusion is Row { record as "record_id" }

// Includes those that have been lifted.
pub fn all_of(edit tx: Tx, party: Party) -> List<Exclusion> {
  tx.all<Exclusion>("select * from {access.exclusions_of(party)} order by id")
}

data Exclusions is Json { items: List<Exclusion> }

fn list_exclusions(party: Party, edit tx: Tx) -> Exclusions {
  Exclusions { items: all_of(edit tx, party) }
}

data NewExclusion is Json { record: Int?, department: NewName?, amount: Amount?, reason: NewRemark }

fn exclude(adjuster: Adjuster, edit tx: Tx, new: NewExclusion) -> Created<Added> {
  match (new.record, new.department, new.amount) {
    (some(record), none, none) => record_status.check_standing(edit tx, adjuster.party, record)
    (none, some(department), some(_)) =>
      claims.check_department(claims.shop_of(edit tx, adjuster.party), department)
    else => fail error.bad_request("give either a record, or a department and an amount")
  }

  exclusions = access.exclusions_to_make(adjuster)
  id = row.required(tx.one<Int>("select count(*) + 1 from {exclusions}"))
  if id > max_exclusions {
    fail error.conflict("a claim holds {max_exclusions} exclusions", code: "quota")
  }

  tx.execute("""
    insert into {exclusions} (id, record_id, department, amount, reason, made_by)
    values ({id}, {new.record}, {new.department}, {new.amount}, {new.reason},
      {adjuster.party.account})
    """)
  Created(Added { id })
}

fn lift(adjuster: Adjuster, edit tx: Tx, id: Int, because: Because) {
  exclusions = access.exclusions_to_make(adjuster)
  if error.found(tx.find<Exclusion>(exclusions, id)).lifted_at is not none {
    fail error.conflict("exclusion {id} has been lifted", code: "lifted")
  }

  tx.must_change("""
    update {exclusions}
    set lifted_by = {adjuster.party.account}, lifted_at = now(), lift_reason = {because.reason}
    where id = {id}
    """)
}
