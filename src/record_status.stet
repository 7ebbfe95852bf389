// Whether a record on file stands, or has been voided or excluded.
import error
import sql { Row }
import server/db { Tx }
import ./access { Exclusions, Family, Party }
import ./evidence { Status }

pub fn exclusions_in_force(party: Party) -> sql.Rows<Exclusions> {
  access.exclusions_of(party).where("lifted_at is null")
}

pub fn refusal_as_excluded(id: Int) -> error.Error {
  error.conflict("the adjuster has excluded record {id}", code: "excluded")
}

data WithStatus is Row { id: Int, status: Status }

fn with_status(party: Party) -> sql.Rows<WithStatus> {
  """
    select id, case
        when voided_at is not null then 'voided'
        when id in (select exclusion.record_id from {exclusions_in_force(party)}) then 'excluded'
        else 'standing'
      end as status
    from {access.records_of(party)}
    """
}

// An excluded record can't be voided, or the family could enter it again with no exclusion.
pub fn check_standing(edit tx: Tx, party: Party, id: Int) {
  match error.found(
    tx.one<Status>("select status from {with_status(party)} filed where id = {id}")
  ) {
    :standing => {}
    :voided => fail error.conflict("record {id} has been voided", code: "voided")
    :excluded => fail refusal_as_excluded(id)
  }
}

pub fn mark_voided(edit tx: Tx, family: Family, id: Int, reason: Str) {
  tx.must_change("""
    update {access.records_to_file(family)}
    set voided_by = {family.party.account}, voided_at = now(), void_reason = {reason}
    where id = {id}
    """)
}
