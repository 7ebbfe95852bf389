// The family files its records. None is ever changed or deleted. A wrong one is voided, with a
// reason, and can then be entered again.
import error
import json { Json }
import sha256
import sql { Row }
import time
import server/db { Page, Tx }
import server/http { Created }
import server/owned
import server/row
import server/verbs { Verbs }
import ./access { Family, Party }
import ./bodies { Added, Because }
import ./claims
import ./copies
import ./record_status
import ./records { Record }
import ./shop { Shop }
import ./text_fields

pub fn add_routes(edit router: http.Router<Text>) {
  // A count may have thousands of lines.
  router.with(http.Options { max_body: 4_000_000, cpu: 2s }, group => {
    group.change("POST /claims/:claim_id/records", file_record)
    group.query("GET /claims/:claim_id/records", list_records)
    group.query("GET /claims/:claim_id/records/:id", show_record)
    group.change("POST /claims/:claim_id/records/:id/void", void_record)
  })
}

// A claim's records are all read to work out its loss, and every day since the count is walked.
const max_records = 50_000
const max_bytes = 16_000_000
const max_days_back = 3653

fn check_fits(shop: Shop, record: Record) {
  departments = record.departments()
  error.check(not departments.is_empty(), "a note needs at least one line")
  for name in departments { claims.check_department(shop, name) }

  when = record.when() else return
  first_day = if record is :takings_total(total) { total.from } else { when.day }
  error.check(
    time.days_between(first_day, shop.fire.day) <= max_days_back,
    "a record can't be from more than ten years before the fire",
  )
  error.check(
    when.day != shop.fire.day or when.time is not none,
    "a record from the day of the fire needs a time",
    code: "time_needed",
  )
}

data Usage is Row { record_count: Int, record_bytes: Int }

// Counts a record against the claim's quota, and returns its number within the claim.
fn next_id(edit tx: Tx, family: Family, bytes: Int) -> Int {
  usage = row.required(tx.execute_one<Usage>("""
    update {access.claim_to_edit(family)}
    set record_count = record_count + 1, record_bytes = record_bytes + {bytes}
    returning *
    """))

  if usage.record_count > max_records or usage.record_bytes > max_bytes {
    fail error.conflict(
      "a claim holds {max_records} records, of {max_bytes} bytes in all",
      code: "quota",
    )
  }

  usage.record_count
}

fn file_record(family: Family, edit tx: Tx, record: Record) -> Created<Added> {
  text_fields.check_no_blanks(record)
  check_fits(claims.shop_of(edit tx, family.party), record)

  if record is :takings_total(total) { copies.check_no_overlap(edit tx, family.party, total) }
  identity = sha256.sha256(json.encode(copies.identity_of(record)))
  earlier = copies.find(edit tx, family.party, record, identity)
  earlier.check_no_duplicate(record)
  if record is :missing_note(_) { earlier.check_none_excluded(edit tx, family.party) }
  if record is :delivery(_) { earlier.void_estimates(edit tx, family) }

  id = next_id(edit tx, family, json.encode(record).size)
  tx.execute("""
    insert into {access.records_to_file(family)} (id, identity, has_old_identity, body, entered_by)
    values ({id}, {identity}, false, {json.AsText(record)}, {family.party.account})
    """)
  Created(Added { id })
}

fn void_record(family: Family, edit tx: Tx, id: Int, because: Because) {
  record_status.check_standing(edit tx, family.party, id)
  record_status.mark_voided(edit tx, family, id, because.reason)
}

data OnFile {
  id: Int,
  record: json.AsText<Record>,
  entered_by: Int,
  entered_at: Moment,
  voided_by: Int?,
  voided_at: Moment?,
  void_reason: Text?,
}

OnFile is Json
OnFile is Row { record as "body" }

fn list_records(party: Party, edit tx: Tx, paging: owned.Wanted<100>) -> Page<OnFile> {
  tx.page<OnFile>(access.records_of(party), "id", paging.page())
}

fn show_record(party: Party, edit tx: Tx, id: Int) -> OnFile {
  error.found(tx.find<OnFile>(access.records_of(party), id))
}
