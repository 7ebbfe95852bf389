import codec
import keys
import tasks
import server/scenarios
import server/test_db
import ./old_builds { Build, upgrade }
import ./records { Delivery, MissingNote, Record }
import ./samples {
  count, delivery, markup, missing_note, note, removal, sale, salvage, salvage_sale, takings, tea,
  total,
}
import ./scenes { Case, corner_shop, open_case, tamper, with_server }

with scenarios
with Keys, keys.KeyChecks = scenes.test_keys()

test "the family files records, and the adjuster reads them" {
  with_server(() => {
    case = open_case()
    expect case.file(count(1, [tea(10, 2.50)])).int_at("id") == 1
    expect case.file(takings(2, 40)).int_at("id") == 2
    expect case.adjuster.post("{case.path}/records", json.encode(takings(3, 1))).status() == 403

    expect case.adjuster.get("{case.path}/records").int_at("items.size") == 2
    shown = case.adjuster.get("{case.path}/records/2")
    expect shown.json_at("record") == json.encode(takings(2, 40))
    expect shown.int_at("entered_by") == 2
    expect case.adjuster.get("{case.path}/records/3").status() == 404
  })
}

test "a record has to fit the shop and its fire" {
  with_server(() => {
    case = open_case()
    expect case.file(salvage("A", 1, "Toys")).text_at("code") == "unknown_department"
    expect case.file(:delivery(Delivery { ..note("1", 6, tea(1, 1)), time: none })).text_at("code")
      == "time_needed"
    expect case.file(:delivery(Delivery { ..note("1", 2, tea(1, 1)), lines: [] })).status() == 400
    expect case.file(takings(6 - 3654, 1)).status() == 400
    expect case.file(takings(6 - 3653, 1)).status() == 201
  })
}

const total_body: Str = """
  \{"kind": "takings_total", "departments": ["Hardware", "Grocery"], "from": "2027-02-01",
   "to": "2027-02-05", "amount": 900, "source": "Statement 41"}
  """

test "a total is filed only if each of its fields is good" {
  with_server(() => {
    case = open_case()
    for (good, bad) in [
      (`["Hardware", "Grocery"]`, "[]"),
      ("Hardware", "Grocery"),
      ("Hardware", "Toys"),
      ("2027-02-01", "2027-02-06"),
      ("2027-02-01", "{samples.day(6 - 3654)}"),
      ("2027-02-05", "2027-02-06"),
      ("900", "-1"),
      ("900", `900, "unbanked": -1`),
      ("900", `900, "unbanked": 1000000000.01`),
      ("Statement 41", " "),
      (`, "source": "Statement 41"`, ""),
    ] {
      expect case.family.post("{case.path}/records", total_body.replace(good, bad)).status() == 400
    }

    expect case.family.post("{case.path}/records", total_body).int_at("id") == 1
    expect case.adjuster.get("{case.path}/records/1").json_at("record.unbanked") == "0.00"
    expect case.file(total(6 - 3653, 0, 1)).status() == 201
    expect case.file(total(6, 6, 1)).status() == 201
  })
}

test "a total can't share a department and a day with another, until that one is voided" {
  with_server(() => {
    case = open_case()
    expect case.file(total(-1, 3, 10)).int_at("id") == 1
    for (from, to) in [(-1, 3), (-9, -1), (3, 9), (1, 1), (-400, 400)] {
      reply = case.file(total(from, to, 20, ["Hardware", "Grocery"]))
      expect reply.status() == 409 and reply.text_at("code") == "duplicate"
    }

    for apart in [total(-1, 3, 10, ["Hardware"]), total(-9, -2, 10), total(4, 9, 10)] {
      expect case.file(apart).status() == 201
    }

    expect open_case("bo").file(total(1, 1, 10)).status() == 201

    // The one that it meets is from after the fire.
    expect case.file(total(5, 5, 10)).text_at("error").starts_with("record 4 ")
    expect case.void(4).status() == 204 and case.file(total(5, 5, 10)).status() == 201
  })
}

test "when relatives file totals that overlap at once, one is entered" {
  with_server(() => {
    case = open_case()
    statuses = tasks.map_index(3, n => case.file(total(n, n + 2, 10)).status())
    expect statuses.sorted() == [201, 409, 409]
  })
}

const sale_body: Str = """
  \{"kind": "salvage_sale", "department": "Grocery", "lot": "B", "buyer": "Hart Auctions",
   "price": 300}
  """

test "only the family files a salvage sale, and only if each of its fields is good" {
  with_server(() => {
    case = open_case()
    for (good, bad) in [
      ("300", "-1"),
      ("300", "1000000000.01"),
      ("300", `300, "costs": -1`),
      ("300", `300, "costs": 0.001`),
      ("300", `300, "day": "2027-02-08"`),
      ("price", "costs"),
      ("Hart Auctions", " "),
      (`"buyer": "Hart Auctions",`, ""),
      (`"B"`, `""`),
    ] {
      expect case.family.post("{case.path}/records", sale_body.replace(good, bad)).status() == 400
    }

    unknown = case.file(salvage_sale("B", 300, department: "Drapery"))
    expect unknown.status() == 400 and unknown.text_at("code") == "unknown_department"
    expect case.adjuster.post("{case.path}/records", sale_body).status() == 403

    expect case.family.post("{case.path}/records", sale_body).int_at("id") == 1
    expect case.adjuster.get("{case.path}/records/1").json_at("record.costs") == "0.00"
  })
}

test "a lot is valued or sold once, until that record is voided" {
  with_server(() => {
    case = open_case()
    id = case.file(each(salvage("B-7", 60), salvage_sale("B-7", 100))).int_at("id")
    again = each(salvage("b 007", 70, "Hardware"), salvage_sale("b 007", 200, 5, "Hardware"))
    expect case.file(again).text_at("error") == "that's already entered, as record {id}"

    expect case.exclude(`{"record": 1, "reason": "Not the shop's"}`).status() == 201
    expect case.file(again).text_at("code") == "duplicate"
    expect case.lift(1).status() == 204 and case.void(id).status() == 204
    expect case.file(again).status() == 201
  })
}

test "when relatives value and sell one lot at once, one record is entered" {
  with_server(() => {
    case = open_case()
    records = [salvage_sale("B", 100), salvage("B", 60), salvage_sale("B", 200)]
    expect tasks.map(records, record => case.file(record).status()).sorted() == [201, 409, 409]
  })
}

test "when relatives file the same paper at once, it's entered once" {
  with_server(() => {
    case = open_case()
    for record in [delivery("17", 2, tea(10, 2)), salvage("A", 10), takings(2, 10)] {
      statuses = tasks.map_index(3, _ => case.file(record).status())
      expect statuses.sorted() == [201, 409, 409]
    }

    expect case.file(delivery(" 17", 3, tea(1, 1))).text_at("error")
      == "that's already entered, as record 1"
    expect open_case("bo").file(delivery("17", 2, tea(10, 2))).status() == 201
  })
}

test "a retry gets the first reply, even if that was lost" {
  with_server(() => {
    case = open_case()
    retrying = Case { ..case, family: case.family.with_header("idempotency-key", "k") }
    _ = simulate(only: [:lost_reply], () => retrying.file(salvage("A", 10)))
    expect retrying.file(salvage("A", 10)).int_at("id") == 1
    expect case.family.get("{case.path}/records").int_at("items.size") == 1
  })
}

test "a full claim refuses more records" {
  with_server(() => {
    case = open_case()
    tamper("update claim set record_count = 49999")
    expect case.file(takings(2, 1)).int_at("id") == 50_000
    expect case.file(takings(3, 1)).text_at("code") == "quota"
  })
}

test "a voided record stays on file, and can be entered again" {
  with_server(() => {
    case = open_case()
    id = case.file(takings(2, 400)).int_at("id")
    expect case.adjuster.post("{case.path}/records/{id}/void", `{"reason": "No"}`).status() == 403
    expect case.void(id).status() == 204
    expect case.void(id).text_at("code") == "voided"
    expect case.void(99).status() == 404
    expect case.file(takings(2, 40)).status() == 201
    expect case.adjuster.get("{case.path}/records/{id}").text_at("void_reason") == "Mistyped"
  })
}

test "a note that's found takes the place of its estimate" {
  with_server(() => {
    case = open_case()
    id = case.file(missing_note("17", 2, 50)).int_at("id")
    expect case.file(missing_note("17", 2, 60)).text_at("code") == "duplicate"
    expect case.file(delivery("17", 2, tea(10, 2))).status() == 201
    expect case.family.get("{case.path}/records/{id}").text_at("void_reason")
      == "The note was found."
    expect case.file(missing_note("17", 2, 50)).text_at("code") == "duplicate"
  })
}

test "the database refuses to lose, rewrite, revive or double a record" {
  with_server(() => {
    case = open_case()
    _ = case.void(case.file(salvage("A", 10)).int_at("id"))
    _ = case.file(salvage("B", 10))
    expect tamper("delete from record") fails error.Error { .. }
    expect tamper("update record set body = '1' where id = 2") fails error.Error { .. }
    expect tamper(
      "update record set voided_by = null, voided_at = null, void_reason = null where id = 1"
    ) fails error.Error { .. }
    expect tamper(
      "insert into record select claim_id, 3, identity, body, 2 from record where id = 2"
    ) fails error.Error { cause: :duplicate(_), .. }
  })
}

// If this fails, papers that are already on file could be entered again. It needs a migration.
test "each kind's identity is saved in a fixed form" {
  with_server(() => {
    case = open_case()
    for (record, identity) in [
      (count(2, []), `["count","Grocery","2027-02-02","shop"]`),
      (delivery("DN 17", 2, tea(1, 1)), `["note","bellsons","dn17"]`),
      (missing_note("É 18", 2, 1), `["note","bellsons","é18"]`),
      (removal(2, tea(1, 1)), `["removal","Grocery","2027-02-02","lockup"]`),
      (sale(2, "Roll 1", 1, 1), `["item_sales","Grocery","2027-02-02","roll1"]`),
      (takings(2, 1), `["takings","Grocery","2027-02-02"]`),
      (
        total(2, 3, 1, ["Hardware", "Grocery"]),
        `["takings_total","2027-02-02","2027-02-03","Grocery","Hardware"]`,
      ),
      (markup(25), `["markup","Grocery","ayearat2500"]`),
      (salvage("Lot A", 1), `["salvage","lota"]`),
      (salvage_sale("Lot B", 1), `["salvage","lotb"]`),
    ] {
      id = case.file(record).int_at("id")
      expect test_db.rows("select encode(identity, 'hex') from record where id = {id}")
        == [[codec.hex(sha256.sha256(identity))]]
      expect case.file(record).text_at("code") == "duplicate"
    }
  })
}

// Saves a record as an older build did, with an identity that no new record has.
fn file_as_before(record: Record) {
  tamper("""
    with counted as (update claim set record_count = record_count + 1 returning id, record_count)
    insert into record (claim_id, id, identity, body, entered_by)
    select id, record_count, int8send(record_count), {json.AsText(record)}, 2 from counted
    """)
}

test "a new record is matched against those with an old identity" {
  with_server(() => {
    case = open_case()
    for record in samples.labeled("É-0107/b") + [count(2, []), takings(2, 1)] {
      file_as_before(record)
    }

    for at, record in samples.labeled("#e\u{301} 1.07B") + [count(2, []), takings(2, 5)] {
      expect case.file(record).text_at("error") == "that's already entered, as record {at + 1}"
    }

    // These have the same digits from 1 to 9.
    for record in samples.labeled("É-017/b") + samples.labeled("É-0107/c") {
      expect case.file(record).status() == 201
    }

    expect open_case("bo").file(takings(2, 1)).status() == 201
  })
}

test "a lot with an old identity keeps its sale out too" {
  with_server(() => {
    case = open_case()
    file_as_before(salvage("B-7", 60))
    expect case.file(salvage_sale("b 007", 100)).text_at("code") == "duplicate"
    expect case.void(1).status() == 204 and case.file(salvage_sale("b 007", 100)).status() == 201
  })
}

test "two old copies both stand, and each keeps a third out until it's voided" {
  with_server(() => {
    case = open_case()
    for number in ["DN 17", "DN-17"] { file_as_before(delivery(number, 6, tea(100, 2))) }
    expect case.report().json_at("loss.high") == "400.00"

    third = delivery("DN.17", 6, tea(100, 2))
    expect case.void(1).status() == 204
    expect case.exclude(`{"record": 2, "reason": "Not signed for"}`).status() == 201
    expect case.file(third).text_at("error") == "that's already entered, as record 2"
    expect case.lift(1).status() == 204 and case.void(2).status() == 204
    expect tasks.map_index(3, _ => case.file(third).status()).sorted() == [201, 409, 409]
    expect case.report().json_at("loss.high") == "200.00"
  })
}

test "a note voids all of its old estimates, and an excluded one can't come back" {
  with_server(() => {
    case = open_case()
    for number in ["DN-17", "DN/17"] { file_as_before(missing_note(number, 6, 50)) }
    file_as_before(delivery("#DN17", 6, tea(1, 1)))
    expect case.exclude(`{"record": 2, "reason": "No paper"}`).status() == 201

    found = delivery("DN 17", 6, tea(10, 2))
    expect case.file(found).text_at("error") == "that's already entered, as record 3"
    expect case.report().json_at("loss.high") == "51.00"

    expect case.void(3).status() == 204 and case.file(found).int_at("id") == 4
    expect case.report().json_at("loss.high") == "20.00"
    expect case.void(4).status() == 204
    expect case.file(missing_note("dn 017", 6, 50)).text_at("code") == "excluded"
  })
}

// Returns each kind of paper for each pair of spellings, as it was first typed and as it's retyped.
fn retypings(spellings: [Str]) -> List<(Record, Record)> {
  var pairs = List<(Record, Record)>()
  for first in spellings {
    for second in spellings {
      again = samples.labeled("{second}x{pairs.size + 1}")
      for at, paper in samples.labeled("{first}x{pairs.size + 1}") {
        pairs.push((paper, again[at]))
      }
    }
  }

  pairs
}

fn expect_found_note_to_replace(case: Case, id: Int, estimate: MissingNote, is_excluded: Bool) {
  if is_excluded {
    expect case.exclude(json.object().int("record", id).text("reason", "No paper").finish())
        .status()
      == 201
  }

  found =
    Record.delivery(Delivery { ..note(estimate.number, 2, tea(1, 1)), supplier: estimate.supplier })
  note_id = case.file(found).int_at("id")
  expect case.family.get("{case.path}/records/{id}").text_at("void_reason") == "The note was found."
  expect case.file(found).text_at("error") == "that's already entered, as record {note_id}"

  expect case.void(note_id).status() == 204
  expect case.file(:missing_note(estimate)).status() == if is_excluded { 409 } else { 201 }
}

// Some spellings of a label have the same identity in every build, and some have another in each.
table Label  | spellings: [Str] {
  punctuated | ["dn17", "DN 17", "DN-17", "#dn 017"]
  turkish    | ["KIL", "kıl", "KİL", "KI\u{307}L"]
}

test "a paper counts once and a note replaces its estimate, whichever build saved the first" {
  set_time_limit(120s)
  (build, pairs) = (each(Build.all), retypings(each(Label.all).spellings))
  build.with_claim(corner_shop, () => {
    build.save(pairs.map(pair => pair.0))
    case = upgrade()
    for at, (_, again) in pairs {
      expect case.file(again).text_at("error") == "that's already entered, as record {at + 1}"
      if again is :missing_note(estimate) {
        expect_found_note_to_replace(case, at + 1, estimate, at % 2 == 0)
      }
    }
  })
}

test "what was voided or entered twice before an upgrade stays so" {
  build = each(Build.all)
  build.with_claim(corner_shop, () => {
    copies = [delivery("Kır 1", 6, tea(10, 2)), delivery("KIR 1", 6, tea(10, 2))]
    build.save([missing_note("Kır 2", 6, 50), salvage("Kır", 5)].list() + copies)
    tamper("""
      insert into exclusion (claim_id, id, record_id, reason, made_by)
      select id, 1, 1, 'No paper', 3 from claim
      """)
    tamper("update record set voided_by = 2, voided_at = now(), void_reason = 'No' where id <= 2")

    case = upgrade()
    expect case.report().json_at("loss.high") == "40.00"
    expect case.file(missing_note("KIR 2", 6, 50)).text_at("code") == "excluded"
    expect case.file(salvage("KIR", 5)).status() == 201

    third = delivery("kir 1", 6, tea(10, 2))
    expect case.void(4).status() == 204 and case.file(third).text_at("code") == "duplicate"
    expect case.void(3).status() == 204 and case.file(third).status() == 201
    expect tamper("update record set void_reason = 'Other' where id = 1") fails error.Error { .. }
  })
}
