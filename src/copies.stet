// One paper counts once. This says which records are the same paper, and finds those on file when
// another is entered. spelling.stet says which ways of typing a label are the same.
import error
import json
import sql { Row }
import server/db { Tx }
import ./access { Family, Party }
import ./database
import ./record_status
import ./records { Record, TakingsTotal }
import ./spelling { label_key }

// ## A paper's identity

// Two records with the same identity are copies of one paper, and only one of them may be entered.
// This is saved with each record, so a change to it needs a migration.
pub fn identity_of(record: Record) -> List<Text> {
  match record {
    :count(count) => ["count", count.department, "{count.day}", count.place.name]
    :delivery(note) => ["note", label_key(note.supplier), label_key(note.number)]
    :missing_note(note) => ["note", label_key(note.supplier), label_key(note.number)]
    :removal(removal) => [
      "removal",
      removal.department,
      "{removal.day}",
      label_key(removal.reference),
    ]
    :item_sales(sales) => [
      "item_sales",
      sales.department,
      "{sales.day}",
      label_key(sales.reference),
    ]
    :takings(takings) => ["takings", takings.department, "{takings.day}"]
    :takings_total(total) =>
      ["takings_total", "{total.from}", "{total.to}"].list() + total.departments.sorted()
    :markup(markup) => ["markup", markup.department, label_key(markup.period)]
    :salvage(salvage) => ["salvage", label_key(salvage.lot)]
    // A lot that was both valued and sold would come off the loss twice.
    :salvage_sale(sale) => ["salvage", label_key(sale.lot)]
  }
}

// A note is the same paper as any other with its supplier and number, whatever day, place or lines
// it's entered with, and so is its estimate. A lot is the same whichever department it's put in,
// and whether it's valued or sold.
pub proof fn copies_share_an_identity(a: Record, b: Record) {
  require match (a, b) {
    (:delivery(x), :delivery(y)) => x.supplier == y.supplier and x.number == y.number
    (:delivery(x), :missing_note(y)) => x.supplier == y.supplier and x.number == y.number
    (:missing_note(x), :missing_note(y)) => x.supplier == y.supplier and x.number == y.number
    (:salvage(x), :salvage(y)) => x.lot == y.lot
    (:salvage(x), :salvage_sale(y)) => x.lot == y.lot
    (:salvage_sale(x), :salvage_sale(y)) => x.lot == y.lot
    (:takings(x), :takings(y)) => x.department == y.department and x.day == y.day
    else => false
  }

  claim if identity_of(a) returns first and identity_of(b) returns second { first == second }
}

// ## Copies on file

// A record on file, without its lines.
data Twin is Row { id: Int, is_voided: Bool, body: json.AsText<Record> }

const twin_columns: Sql =
  "id, voided_at is not null as is_voided, jsonb_set(body, array['lines'], '[]', false) as body"

// Returns the copies of a paper among the records whose saved identity may be out of date. An
// index finds the few that have the same digits, and their identities are worked out again.
fn old_copies(edit tx: Tx, party: Party, record: Record) -> List<Twin> {
  identity = identity_of(record)
  digits = identity.join("").bytes.filter(c => c is '1'..='9').utf8_lossy()
  similar = tx.all<Twin>("""
    select {twin_columns} from {access.records_of(party)}
    where has_old_identity and {database.identity_digits} = {digits}
    """)
  similar.filter(each => identity_of(each.body.value) == identity).sorted_by(each => each.id)
}

// The records on file that are the same paper as a new one.
pub type Copies {
  saved_identity: [u8],
  old_ids: List<Int>,  // Those that an older build saved, voided or not.
  unvoided: List<Twin>,
}

// `saved_identity` is the hash of the record's identity, as the table has it.
pub fn find(edit tx: Tx, party: Party, record: Record, saved_identity: [u8]) -> Copies {
  // These are two statements since, with an `or`, Postgres may read all of the claim's records.
  older = old_copies(edit tx, party, record)
  old_ids = older.map(twin => twin.id)

  // An old identity is often the same as today's, so the second leaves out what the first found.
  newer = tx.all<Twin>("""
    select {twin_columns} from {access.records_of(party)}
    where identity = {saved_identity} and voided_at is null and id <> all({old_ids})
    """)
  Copies { saved_identity, old_ids, unvoided: older.filter(twin => not twin.is_voided) + newer }
}

// A copy keeps a new record out until it's voided, unless that's a note and the copy its estimate.
pub fn Copies.check_no_duplicate(self, new: Record) {
  for twin in @unvoided {
    if twin.body.value is :missing_note(_) and new is :delivery(_) { continue }
    fail error.conflict("that's already entered, as record {twin.id}", code: "duplicate")
  }
}

// A note that's found takes the place of its estimates, even those that are excluded.
pub fn Copies.void_estimates(self, edit tx: Tx, family: Family) {
  for twin in @unvoided {
    if twin.body.value is :missing_note(_) {
      record_status.mark_voided(edit tx, family, twin.id, "The note was found.")
    }
  }
}

// Finding its note is the one way to void an excluded estimate, and mustn't let that come back.
pub fn Copies.check_none_excluded(self, edit tx: Tx, party: Party) {
  all = access.records_of(party).where("identity = {@saved_identity} or id = any({@old_ids})")
  in_force = record_status.exclusions_in_force(party)
  excluded =
    tx.one<Int>("select id from {all} where id in (select record_id from {in_force}) limit 1")
  if excluded is some(id) { fail record_status.refusal_as_excluded(id) }
}

// Two totals that shared a department and a day would both deduct its takings.
pub fn check_no_overlap(edit tx: Tx, party: Party, total: TakingsTotal) {
  (from, to) = ("{total.from}", "{total.to}")
  other = tx.one<Int>("""
    select id from {access.records_of(party)}
    where {database.is_total_on_file} and body->>'to' >= {from} and body->>'from' <= {to}
      and body->'departments' ?| {total.departments}::text[]
    order by body->>'to' limit 1
    """)
  if other is some(id) {
    fail error.conflict(
      "record {id} already covers one of those departments on one of those days",
      code: "duplicate",
    )
  }
}
