// The family files its records. None is ever changed or deleted. A wrong one is voided, with a
// reason, and can then be entered again.
import error
import json { Json }
import sha256
import sql { Row }
import time
import server/db { Page, Tx }
import server/http { Created }
import server/owned
import server/row
import server/verbs { Verbs }
import ./access { Family, Party }
import ./bodies { Added, Because }
import ./claims
import ./database
import ./record_status
import ./records { Record, TakingsTotal }
import ./shop { Shop }
import ./spelling

pub fn add_routes(edit router: http.Router<Text>) {
  // A count may have thousands of lines.
  router.with(http.Options { max_body: 4_000_000, cpu: 2s }, group => {
    group.change("POST /claims/:claim_id/records", file_record)
    group.query("GET /claims/:claim_id/records", list_records)
    group.query("GET /claims/:claim_id/records/:id", show_record)
    group.change("POST /claims/:claim_id/records/:id/void", void_record)
  })
}

// A claim's records are all read to work out its loss, and every day since the count is walked.
const max_records = 50_000
const max_bytes = 16_000_000
const max_days_back = 3653

fn check_fits(shop: Shop, record: Record) {
  departments = record.departments()
  error.check(not departments.is_empty(), "a note needs at least one line")
  for name in departments { claims.check_department(shop, name) }

  when = record.when() else return
  first_day = if record is :takings_total(total) { total.from } else { when.day }
  error.check(
    time.days_between(first_day, shop.fire.day) <= max_days_back,
    "a record can't be from more than ten years before the fire",
  )
  error.check(
    when.day != shop.fire.day or when.time is not none,
    "a record from the day of the fire needs a time",
    code: "time_needed",
  )
}

data Usage is Row { record_count: Int, record_bytes: Int }

// Counts a record against the claim's quota, and returns its number within the claim.
fn next_id(edit tx: Tx, family: Family, bytes: Int) -> Int {
  usage = row.required(tx.execute_one<Usage>("""
    update {access.claim_to_edit(family)}
    set record_count = record_count + 1, record_bytes = record_bytes + {bytes}
    returning *
    """))

  if usage.record_count > max_records or usage.record_bytes > max_bytes {
    fail error.conflict(
      "a claim holds {max_records} records, of {max_bytes} bytes in all",
      code: "quota",
    )
  }

  usage.record_count
}

fn file_record(family: Family, edit tx: Tx, record: Record) -> Created<Added> {
  spelling.check_no_blanks(record)
  check_fits(claims.shop_of(edit tx, family.party), record)

  if record is :takings_total(total) { check_no_overlap(edit tx, family.party, total) }
  identity = sha256.sha256(json.encode(record.identity()))
  make_way(edit tx, family, record, identity)

  id = next_id(edit tx, family, json.encode(record).size)
  tx.execute("""
    insert into {access.records_to_file(family)} (id, identity, has_old_identity, body, entered_by)
    values ({id}, {identity}, false, {json.AsText(record)}, {family.party.account})
    """)
  Created(Added { id })
}

// Two totals that shared a department and a day would both deduct its takings.
fn check_no_overlap(edit tx: Tx, party: Party, total: TakingsTotal) {
  (from, to) = ("{total.from}", "{total.to}")
  other = tx.one<Int>("""
    select id from {access.records_of(party)}
    where {database.is_total_on_file} and body->>'to' >= {from} and body->>'from' <= {to}
      and body->'departments' ?| {total.departments}::text[]
    order by body->>'to' limit 1
    """)
  if other is some(id) {
    fail error.conflict(
      "record {id} already covers one of those departments on one of those days",
      code: "duplicate",
    )
  }
}

// A record on file, without its lines.
data Twin is Row { id: Int, is_voided: Bool, body: json.AsText<Record> }

const twin_columns: Sql =
  "id, voided_at is not null as is_voided, jsonb_set(body, array['lines'], '[]', false) as body"

// Returns the copies of a paper among the records whose saved identity may be out of date. An
// index finds the few that have the same digits, and their identities are worked out again.
fn old_copies(edit tx: Tx, party: Party, record: Record) -> List<Twin> {
  identity = record.identity()
  digits = identity.join("").bytes.filter(c => c is '1'..='9').utf8_lossy()
  similar = tx.all<Twin>("""
    select {twin_columns} from {access.records_of(party)}
    where has_old_identity and {database.identity_digits} = {digits}
    """)
  similar.filter(each => each.body.value.identity() == identity).sorted_by(each => each.id)
}

// Refuses another copy of a paper, but lets a real note take the place of its estimates.
fn make_way(edit tx: Tx, family: Family, record: Record, identity: [u8]) {
  // These are two statements since, with an `or`, Postgres may read all of the claim's records.
  on_file = access.records_of(family.party)
  older = old_copies(edit tx, family.party, record)
  old_ids = older.map(twin => twin.id)

  // An old identity is often the same as today's, so the second leaves out what the first found.
  standing = older.filter(twin => not twin.is_voided) + tx.all<Twin>("""
    select {twin_columns} from {on_file}
    where identity = {identity} and voided_at is null and id <> all({old_ids})
    """)

  if standing.first_where(
    twin => not (twin.body.value is :missing_note(_) and record is :delivery(_))
  ) is some(twin) {
    fail error.conflict("that's already entered, as record {twin.id}", code: "duplicate")
  }

  for estimate in standing {
    record_status.mark_voided(edit tx, family, estimate.id, "The note was found.")
  }

  // That's the one way to void an excluded record, so it mustn't let the estimate come back.
  if record is :missing_note(_) {
    copies = on_file.where("identity = {identity} or id = any({old_ids})")
    excluded = tx.one<Int>(
      "select id from {copies} where id in (select record_id from {record_status.exclusions_in_force(family.party)}) limit 1"
    )
    if excluded is some(id) { fail record_status.refusal_as_excluded(id) }
  }
}

fn void_record(family: Family, edit tx: Tx, id: Int, because: Because) {
  record_status.check_standing(edit tx, family.party, id)
  record_status.mark_voided(edit tx, family, id, because.reason)
}

data OnFile {
  id: Int,
  record: json.AsText<Record>,
  entered_by: Int,
  entered_at: Moment,
  voided_by: Int?,
  voided_at: Moment?,
  void_reason: Text?,
}

OnFile is Json
OnFile is Row { record as "body" }

fn list_records(party: Party, edit tx: Tx, paging: owned.Wanted<100>) -> Page<OnFile> {
  tx.page<OnFile>(access.records_of(party), "id", paging.page())
}

fn show_record(party: Party, edit tx: Tx, id: Int) -> OnFile {
  error.found(tx.find<OnFile>(access.records_of(party), id))
}
