// Earlier builds, as far as the database shows them: their tables, and the rows that they saved. A
// scene saves a claim as one of them did, and then starts today's server, which migrates it.
import json
import sha256
import unicode
import server/db { Schema }
import server/scenarios { start, wait_for }
import server/test_db
import ./copies { identity_of }
import ./database
import ./main
import ./records { Record }
import ./scenes { Case, add_person, admin, tamper }
import ./shop { Shop }

pub table Build | migrations: Size {
  at_50c47bd    | 12  // It ignored a label's case and spaces.
  at_f54e063    | 16  // It ignored punctuation and leading zeros too.
  made_up       | 12  // No identity that it saved is the same as today's, not even a count's.
}

// Runs a scene on the build's tables, which have one claim. No server is running until `upgrade`.
pub fn Build.with_claim(self, shop_json: Str, scene: fn()) {
  shop = json.decode<Shop>(shop_json)
  test_db.run(main.main, database.Migrations.steps[..@migrations], autostart: false, () => {
    tamper("""
      insert into claim (id, shop, fire_day, fire_time, closed_on, departments)
      values ('tenant:old', {shop.name}, {shop.fire.day}, {shop.fire.time}, {shop.closed_on}::text[],
        {shop.departments}::text[])
      """)
    scene()
  })
}

// For `at_f54e063`, this is only right for labels whose zeros come before another digit, as the
// tests' do.
fn Build.label_key(self, label: Str) -> Text {
  var key = ""
  for c in unicode.name_key(label).chars {
    is_dropped = match self {
      :at_50c47bd | :made_up => c.is_space()
      :at_f54e063 => c.is_space()
        or unicode.is_punctuation_or_symbol(c)
        or (c == '0' and not (key.bytes.last() else 0).is_digit())
    }

    if not is_dropped { key.push_char(c) }
  }

  key
}

fn Build.identity(self, record: Record) -> List<Text> {
  if self is :made_up { return [json.encode(record)] }
  match record {
    :delivery(note) => ["note", @label_key(note.supplier), @label_key(note.number)]
    :missing_note(note) => ["note", @label_key(note.supplier), @label_key(note.number)]
    :removal(gone) => ["removal", gone.department, "{gone.day}", @label_key(gone.reference)]
    :item_sales(roll) => ["item_sales", roll.department, "{roll.day}", @label_key(roll.reference)]
    :markup(past) => ["markup", past.department, @label_key(past.period)]
    :salvage(saved) => ["salvage", @label_key(saved.lot)]
    :salvage_sale(sale) => ["salvage", @label_key(sale.lot)]
    :count(_) | :takings(_) | :takings_total(_) => identity_of(record)
  }
}

pub fn Build.save(self, records: [Record]) {
  for record in records {
    (identity, body) = (sha256.sha256(json.encode(@identity(record))), json.AsText(record))
    tamper("update claim set record_count = record_count + 1")
    match self {
      :at_50c47bd | :made_up => tamper("""
        insert into record (claim_id, id, identity, body, entered_by)
        select id, record_count, {identity}, {body}, 2 from claim
        """)
      :at_f54e063 => tamper("""
        insert into record (claim_id, id, identity, has_old_identity, body, entered_by)
        select id, record_count, {identity}, false, {body}, 2 from claim
        """)
    }
  }
}

// Starts today's server, and returns the claim.
pub fn upgrade() -> Case {
  start([])
  wait_for(1m, () => admin().get("/healthz").end is :status(200))
  (path, family, adjuster) = ("/claims/tenant:old", add_person("ann"), add_person("ann's adjuster"))
  expect admin().put("{path}/parties/{family.id}", `{"side": "family"}`).status() == 204
  expect admin().put("{path}/parties/{adjuster.id}", `{"side": "adjuster"}`).status() == 204
  Case { path, family: family.client, adjuster: adjuster.client }
}
