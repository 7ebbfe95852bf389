import codec
import keys
import tasks
import server/scenarios
import server/test_db
import ./records { Delivery }
import ./samples {
  count, delivery, markup, missing_note, note, removal, sale, salvage, takings, tea,
}
import ./scenes { Case, open_case, tamper, with_server }

with scenarios
with Keys, keys.KeyChecks = scenes.test_keys()

test "the family files records, and the adjuster reads them" {
  with_server(() => {
    case = open_case()
    expect case.file(count(1, [tea(10, 2.50)])).int_at("id") == 1
    expect case.file(takings(2, 40)).int_at("id") == 2
    expect case.adjuster.post("{case.path}/records", json.encode(takings(3, 1))).status() == 403

    expect case.adjuster.get("{case.path}/records").int_at("items.size") == 2
    shown = case.adjuster.get("{case.path}/records/2")
    expect shown.json_at("record") == json.encode(takings(2, 40))
    expect shown.int_at("entered_by") == 2
    expect case.adjuster.get("{case.path}/records/3").status() == 404
  })
}

test "a record has to fit the shop and its fire" {
  with_server(() => {
    case = open_case()
    expect case.file(salvage("A", 1, "Toys")).text_at("code") == "unknown_department"
    expect case.file(:delivery(Delivery { ..note("1", 6, tea(1, 1)), time: none })).text_at("code")
      == "time_needed"
    expect case.file(:delivery(Delivery { ..note("1", 2, tea(1, 1)), lines: [] })).status() == 400
    expect case.file(takings(6 - 3654, 1)).status() == 400
    expect case.file(takings(6 - 3653, 1)).status() == 201
  })
}

test "when relatives file the same paper at once, it's entered once" {
  with_server(() => {
    case = open_case()
    for record in [delivery("17", 2, tea(10, 2)), salvage("A", 10), takings(2, 10)] {
      statuses = tasks.map_index(3, _ => case.file(record).status())
      expect statuses.sorted() == [201, 409, 409]
    }

    expect case.file(delivery(" 17", 3, tea(1, 1))).text_at("error")
      == "that's already entered, as record 1"
    expect open_case("bo").file(delivery("17", 2, tea(10, 2))).status() == 201
  })
}

test "a retry gets the first reply, even if that was lost" {
  with_server(() => {
    case = open_case()
    retrying = Case { ..case, family: case.family.with_header("idempotency-key", "k") }
    _ = simulate(only: [:lost_reply], () => retrying.file(salvage("A", 10)))
    expect retrying.file(salvage("A", 10)).int_at("id") == 1
    expect case.family.get("{case.path}/records").int_at("items.size") == 1
  })
}

test "a full claim refuses more records" {
  with_server(() => {
    case = open_case()
    tamper("update claim set record_count = 49999")
    expect case.file(takings(2, 1)).int_at("id") == 50_000
    expect case.file(takings(3, 1)).text_at("code") == "quota"
  })
}

test "a voided record stays on file, and can be entered again" {
  with_server(() => {
    case = open_case()
    id = case.file(takings(2, 400)).int_at("id")
    expect case.adjuster.post("{case.path}/records/{id}/void", `{"reason": "No"}`).status() == 403
    expect case.void(id).status() == 204
    expect case.void(id).text_at("code") == "voided"
    expect case.void(99).status() == 404
    expect case.file(takings(2, 40)).status() == 201
    expect case.adjuster.get("{case.path}/records/{id}").text_at("void_reason") == "Mistyped"
  })
}

test "a note that's found takes the place of its estimate" {
  with_server(() => {
    case = open_case()
    id = case.file(missing_note("17", 2, 50)).int_at("id")
    expect case.file(missing_note("17", 2, 60)).text_at("code") == "duplicate"
    expect case.file(delivery("17", 2, tea(10, 2))).status() == 201
    expect case.family.get("{case.path}/records/{id}").text_at("void_reason")
      == "The note was found."
    expect case.file(missing_note("17", 2, 50)).text_at("code") == "duplicate"
  })
}

test "the database refuses to lose, rewrite, revive or double a record" {
  with_server(() => {
    case = open_case()
    _ = case.void(case.file(salvage("A", 10)).int_at("id"))
    _ = case.file(salvage("B", 10))
    expect tamper("delete from record") fails error.Error { .. }
    expect tamper("update record set body = '1' where id = 2") fails error.Error { .. }
    expect tamper(
      "update record set voided_by = null, voided_at = null, void_reason = null where id = 1"
    ) fails error.Error { .. }
    expect tamper(
      "insert into record select claim_id, 3, identity, body, 2 from record where id = 2"
    ) fails error.Error { cause: :duplicate(_), .. }
  })
}

// If this fails, papers that are already on file could be entered again. It needs a migration.
test "each kind's identity is saved as it always has been" {
  with_server(() => {
    case = open_case()
    for (record, identity) in [
      (count(2, []), `["count","Grocery","2027-02-02","shop"]`),
      (delivery("DN 17", 2, tea(1, 1)), `["note","bell&sons","dn17"]`),
      (missing_note("É 18", 2, 1), `["note","bell&sons","é18"]`),
      (removal(2, tea(1, 1)), `["removal","Grocery","2027-02-02","lock-up"]`),
      (sale(2, "Roll 1", 1, 1), `["item_sales","Grocery","2027-02-02","roll1"]`),
      (takings(2, 1), `["takings","Grocery","2027-02-02"]`),
      (markup(25), `["markup","Grocery","ayearat25.00"]`),
      (salvage("Lot A", 1), `["salvage","lota"]`),
    ] {
      id = case.file(record).int_at("id")
      expect test_db.rows("select encode(identity, 'hex') from record where id = {id}")
        == [[codec.hex(sha256.sha256(identity))]]
      expect case.file(record).text_at("code") == "duplicate"
    }
  })
}
