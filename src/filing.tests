import codec
import keys
import tasks
import server/scenarios
import server/test_db
import ./records { Delivery, Record }
import ./samples {
  count, delivery, markup, missing_note, note, removal, sale, salvage, salvage_sale, takings, tea,
  total,
}
import ./scenes { Case, open_case, tamper, with_server }

with scenarios
with Keys, keys.KeyChecks = scenes.test_keys()

test "the family files records, and the adjuster reads them" {
  with_server(() => {
    case = open_case()
    expect case.file(count(1, [tea(10, 2.50)])).int_at("id") == 1
    expect case.file(takings(2, 40)).int_at("id") == 2
    expect case.adjuster.post("{case.path}/records", json.encode(takings(3, 1))).status() == 403

    expect case.adjuster.get("{case.path}/records").int_at("items.size") == 2
    shown = case.adjuster.get("{case.path}/records/2")
    expect shown.json_at("record") == json.encode(takings(2, 40))
    expect shown.int_at("entered_by") == 2
    expect case.adjuster.get("{case.path}/records/3").status() == 404
  })
}

test "a record has to fit the shop and its fire" {
  with_server(() => {
    case = open_case()
    expect case.file(salvage("A", 1, "Toys")).text_at("code") == "unknown_department"
    expect case.file(:delivery(Delivery { ..note("1", 6, tea(1, 1)), time: none })).text_at("code")
      == "time_needed"
    expect case.file(:delivery(Delivery { ..note("1", 2, tea(1, 1)), lines: [] })).status() == 400
    expect case.file(takings(6 - 3654, 1)).status() == 400
    expect case.file(takings(6 - 3653, 1)).status() == 201
  })
}

const total_body: Str = """
  \{"kind": "takings_total", "departments": ["Hardware", "Grocery"], "from": "2027-02-01",
   "to": "2027-02-05", "amount": 900, "source": "Statement 41"}
  """

test "a total is filed only if each of its fields is good" {
  with_server(() => {
    case = open_case()
    for (good, bad) in [
      (`["Hardware", "Grocery"]`, "[]"),
      ("Hardware", "Grocery"),
      ("Hardware", "Toys"),
      ("2027-02-01", "2027-02-06"),
      ("2027-02-01", "{samples.day(6 - 3654)}"),
      ("2027-02-05", "2027-02-06"),
      ("900", "-1"),
      ("900", `900, "unbanked": -1`),
      ("900", `900, "unbanked": 1000000000.01`),
      ("Statement 41", " "),
      (`, "source": "Statement 41"`, ""),
    ] {
      expect case.family.post("{case.path}/records", total_body.replace(good, bad)).status() == 400
    }

    expect case.family.post("{case.path}/records", total_body).int_at("id") == 1
    expect case.adjuster.get("{case.path}/records/1").json_at("record.unbanked") == "0.00"
    expect case.file(total(6 - 3653, 0, 1)).status() == 201
    expect case.file(total(6, 6, 1)).status() == 201
  })
}

test "a total can't share a department and a day with another, until that one is voided" {
  with_server(() => {
    case = open_case()
    expect case.file(total(-1, 3, 10)).int_at("id") == 1
    for (from, to) in [(-1, 3), (-9, -1), (3, 9), (1, 1), (-400, 400)] {
      reply = case.file(total(from, to, 20, ["Hardware", "Grocery"]))
      expect reply.status() == 409 and reply.text_at("code") == "duplicate"
    }

    for apart in [total(-1, 3, 10, ["Hardware"]), total(-9, -2, 10), total(4, 9, 10)] {
      expect case.file(apart).status() == 201
    }

    expect open_case("bo").file(total(1, 1, 10)).status() == 201

    // The one that it meets is from after the fire.
    expect case.file(total(5, 5, 10)).text_at("error").starts_with("record 4 ")
    expect case.void(4).status() == 204 and case.file(total(5, 5, 10)).status() == 201
  })
}

test "when relatives file totals that overlap at once, one is entered" {
  with_server(() => {
    case = open_case()
    statuses = tasks.map_index(3, n => case.file(total(n, n + 2, 10)).status())
    expect statuses.sorted() == [201, 409, 409]
  })
}

const sale_body: Str = """
  \{"kind": "salvage_sale", "department": "Grocery", "lot": "B", "buyer": "Hart Auctions",
   "price": 300}
  """

test "only the family files a salvage sale, and only if each of its fields is good" {
  with_server(() => {
    case = open_case()
    for (good, bad) in [
      ("300", "-1"),
      ("300", "1000000000.01"),
      ("300", `300, "costs": -1`),
      ("300", `300, "costs": 0.001`),
      ("300", `300, "day": "2027-02-08"`),
      ("price", "costs"),
      ("Hart Auctions", " "),
      (`"buyer": "Hart Auctions",`, ""),
      (`"B"`, `""`),
    ] {
      expect case.family.post("{case.path}/records", sale_body.replace(good, bad)).status() == 400
    }

    unknown = case.file(salvage_sale("B", 300, department: "Drapery"))
    expect unknown.status() == 400 and unknown.text_at("code") == "unknown_department"
    expect case.adjuster.post("{case.path}/records", sale_body).status() == 403

    expect case.family.post("{case.path}/records", sale_body).int_at("id") == 1
    expect case.adjuster.get("{case.path}/records/1").json_at("record.costs") == "0.00"
  })
}

test "a lot is valued or sold once, until that record is voided" {
  with_server(() => {
    case = open_case()
    id = case.file(each(salvage("B-7", 60), salvage_sale("B-7", 100))).int_at("id")
    again = each(salvage("b 007", 70, "Hardware"), salvage_sale("b 007", 200, 5, "Hardware"))
    expect case.file(again).text_at("error") == "that's already entered, as record {id}"

    expect case.exclude(`{"record": 1, "reason": "Not the shop's"}`).status() == 201
    expect case.file(again).text_at("code") == "duplicate"
    expect case.lift(1).status() == 204 and case.void(id).status() == 204
    expect case.file(again).status() == 201
  })
}

test "when relatives value and sell one lot at once, one record is entered" {
  with_server(() => {
    case = open_case()
    records = [salvage_sale("B", 100), salvage("B", 60), salvage_sale("B", 200)]
    expect tasks.map(records, record => case.file(record).status()).sorted() == [201, 409, 409]
  })
}

test "when relatives file the same paper at once, it's entered once" {
  with_server(() => {
    case = open_case()
    for record in [delivery("17", 2, tea(10, 2)), salvage("A", 10), takings(2, 10)] {
      statuses = tasks.map_index(3, _ => case.file(record).status())
      expect statuses.sorted() == [201, 409, 409]
    }

    expect case.file(delivery(" 17", 3, tea(1, 1))).text_at("error")
      == "that's already entered, as record 1"
    expect open_case("bo").file(delivery("17", 2, tea(10, 2))).status() == 201
  })
}

test "a retry gets the first reply, even if that was lost" {
  with_server(() => {
    case = open_case()
    retrying = Case { ..case, family: case.family.with_header("idempotency-key", "k") }
    _ = simulate(only: [:lost_reply], () => retrying.file(salvage("A", 10)))
    expect retrying.file(salvage("A", 10)).int_at("id") == 1
    expect case.family.get("{case.path}/records").int_at("items.size") == 1
  })
}

test "a full claim refuses more records" {
  with_server(() => {
    case = open_case()
    tamper("update claim set record_count = 49999")
    expect case.file(takings(2, 1)).int_at("id") == 50_000
    expect case.file(takings(3, 1)).text_at("code") == "quota"
  })
}

test "a voided record stays on file, and can be entered again" {
  with_server(() => {
    case = open_case()
    id = case.file(takings(2, 400)).int_at("id")
    expect case.adjuster.post("{case.path}/records/{id}/void", `{"reason": "No"}`).status() == 403
    expect case.void(id).status() == 204
    expect case.void(id).text_at("code") == "voided"
    expect case.void(99).status() == 404
    expect case.file(takings(2, 40)).status() == 201
    expect case.adjuster.get("{case.path}/records/{id}").text_at("void_reason") == "Mistyped"
  })
}

test "a note that's found takes the place of its estimate" {
  with_server(() => {
    case = open_case()
    id = case.file(missing_note("17", 2, 50)).int_at("id")
    expect case.file(missing_note("17", 2, 60)).text_at("code") == "duplicate"
    expect case.file(delivery("17", 2, tea(10, 2))).status() == 201
    expect case.family.get("{case.path}/records/{id}").text_at("void_reason")
      == "The note was found."
    expect case.file(missing_note("17", 2, 50)).text_at("code") == "duplicate"
  })
}

test "the database refuses to lose, rewrite, revive or double a record" {
  with_server(() => {
    case = open_case()
    _ = case.void(case.file(salvage("A", 10)).int_at("id"))
    _ = case.file(salvage("B", 10))
    expect tamper("delete from record") fails error.Error { .. }
    expect tamper("update record set body = '1' where id = 2") fails error.Error { .. }
    expect tamper(
      "update record set voided_by = null, voided_at = null, void_reason = null where id = 1"
    ) fails error.Error { .. }
    expect tamper(
      "insert into record select claim_id, 3, identity, body, 2 from record where id = 2"
    ) fails error.Error { cause: :duplicate(_), .. }
  })
}

// If this fails, papers that are already on file could be entered again. It needs a migration.
test "each kind's identity is saved in a fixed form" {
  with_server(() => {
    case = open_case()
    for (record, identity) in [
      (count(2, []), `["count","Grocery","2027-02-02","shop"]`),
      (delivery("DN 17", 2, tea(1, 1)), `["note","bellsons","dn17"]`),
      (missing_note("É 18", 2, 1), `["note","bellsons","é18"]`),
      (removal(2, tea(1, 1)), `["removal","Grocery","2027-02-02","lockup"]`),
      (sale(2, "Roll 1", 1, 1), `["item_sales","Grocery","2027-02-02","roll1"]`),
      (takings(2, 1), `["takings","Grocery","2027-02-02"]`),
      (
        total(2, 3, 1, ["Hardware", "Grocery"]),
        `["takings_total","2027-02-02","2027-02-03","Grocery","Hardware"]`,
      ),
      (markup(25), `["markup","Grocery","ayearat2500"]`),
      (salvage("Lot A", 1), `["salvage","lota"]`),
      (salvage_sale("Lot B", 1), `["salvage","lotb"]`),
    ] {
      id = case.file(record).int_at("id")
      expect test_db.rows("select encode(identity, 'hex') from record where id = {id}")
        == [[codec.hex(sha256.sha256(identity))]]
      expect case.file(record).text_at("code") == "duplicate"
    }
  })
}
