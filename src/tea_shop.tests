// Worked cases, through the routes. The tea shop opens every day, and burned on 2026-11-07 at
// 14:30. A day is one of that month, and Tea costs 2.00.
import json
import keys
import time { Date, TimeOfDay }
import server/scenarios
import ./records {
  Amount, Count, Delivered, Delivery, Estimate, MissingNote, Quantity, Record, Removal, Takings,
}
import ./samples { at, markup, salvage, tea }
import ./scenes { Case, open_case, with_server }

with scenarios
with Keys, keys.KeyChecks = scenes.test_keys()

const tea_shop: Str = """
  \{"shop": "Tea Shop", "fire": \{"day": "2026-11-07", "time": "14:30"}, "departments": ["Grocery"]}
  """

fn november(day: Int) -> Date { samples.day(day - 92) }

fn count(on: Int, time: TimeOfDay? = none) -> Record {
  :count(Count { department: "Grocery", day: november(on), time, lines: [tea(500, 2)] })
}

fn takings(on: Int, amount: Amount, time: TimeOfDay? = none) -> Record {
  :takings(Takings { department: "Grocery", day: november(on), time, amount })
}

fn note(number: Str, quantity: Quantity = 100) -> Delivery {
  line = Delivered { department: "Grocery", item: "Tea", quantity, unit_cost: 2 }
  Delivery { supplier: "Bell", number, day: november(6), lines: [line] }
}

fn lost_note(number: Str, lines: [(Str, Amount)]) -> MissingNote {
  estimates = lines.map(((department, up_to)) => Estimate { department, up_to })
  MissingNote { supplier: "Bell", number, day: november(6), lines: estimates }
}

fn counted() -> List<Record> { [count(5), markup(50)] }
fn quiet() -> List<Record> { [takings(6, 0), takings(7, 0, at(14))] }

fn claim_with(records: [Record]) -> Case {
  case = open_case(shop: tea_shop)
  for record in records { expect case.file(record).status() == 201 }
  case
}

fn range(low: Int, high: Int) -> Text { "\{\"low\":{low}.00,\"high\":{high}.00}" }

fn expect_loss(case: Case, low: Int, high: Int) {
  expect case.report().json_at("loss") == range(low, high)
}

fn expect_duplicate(case: Case, record: Record) {
  reply = case.file(record)
  expect reply.status() == 409 and reply.text_at("code") == "duplicate"
}

test "a retyped note or lot counts once" {
  with_server(() => {
    case = claim_with(counted() + quiet() + [:delivery(note("DN 17"))])
    expect_duplicate(case, :delivery(note("DN-17")))
    expect_duplicate(case, :delivery(note("#dn 017.")))
    expect_loss(case, 1200, 1200)
    expect case.file(:delivery(note("DN 170"))).status() == 201
    expect_loss(case, 1400, 1400)

    id = case.file(salvage("A-1", 60)).int_at("id")
    expect_duplicate(case, salvage("A1", 60))
    expect_loss(case, 1340, 1340)
    expect case.report().text_at("salvage_lots.0.lot") == "A-1"
    expect case.family.get("{case.path}/records/{id}").text_at("record.lot") == "A-1"
  })
}

test "a retyped note voids its estimate, and can't get round an exclusion" {
  with_server(() => {
    estimate = MissingNote { ..lost_note("DN-17", [("Grocery", 300)]), supplier: "Bell & Co." }
    found = Delivery { ..note("DN 17"), supplier: "Bell & Co" }
    case = claim_with(counted() + quiet() + [:missing_note(estimate), :delivery(found)])
    expect case.report().json_at("left_out") == `[{"record":5,"because":"voided"}]`
    expect_loss(case, 1200, 1200)

    expect case.exclude(`{"record": 6, "reason": "Not signed for"}`).status() == 201
    expect_duplicate(case, :delivery(Delivery { ..found, number: "DN.17" }))
    expect_loss(case, 1000, 1000)
  })
}

// Tea for 1000 comes half an hour before the fire, on a day when nothing is sold.
fn last_delivery() -> List<Record> {
  [
    :delivery(Delivery { ..note("1", 500), day: november(7), time: at(14) }),
    takings(7, 0, at(14, 29)),
  ]
}

test "with no count, earlier takings don't take a delivery out of the high figure" {
  with_server(() => {
    case = claim_with(last_delivery() + [markup(50), takings(6, 1500)])
    expect_loss(case, 0, 1000)
    expect case.report().text_at("missing.0.find.kind") == "count"
  })
}

test "a shortfall stops at zero in the high balance, and still points to a delivery" {
  with_server(() => {
    case = claim_with(counted() + last_delivery() + [takings(6, 3000)])
    expect_loss(case, 0, 1000)
    book = case.family.get("{case.path}/book?department=Grocery")
    expect book.json_at("days.0.balance") == range(-1000, 0)
    expect book.json_at("days.1.balance") == range(0, 1000)
    expect case.report().json_at("missing.0.find")
      == `{"kind":"deliveries","from":"2026-11-06","to":"2026-11-06"}`
    expect case.report().json_at("missing.0.at_stake") == "1000.00"
  })
}

test "takings that are timed at the minute of the fire count, and a delivery doesn't" {
  with_server(() => {
    too_late = Delivery { ..note("1"), day: november(7), time: at(14, 30) }
    case =
      claim_with(counted() + [takings(6, 150), takings(7, 600, at(14, 30)), :delivery(too_late)])
    expect case.report().json_at("left_out") == `[{"record":5,"because":"after_fire"}]`
    expect_loss(case, 500, 500)

    expect case.void(4).status() == 204 and case.file(takings(7, 600, at(14, 31))).status() == 201
    expect case.report().json_at("left_out.2") == `{"record":6,"because":"after_fire"}`
    expect_loss(case, 800, 900)
  })
}

fn cautions(case: Case) -> Text { case.report().json_at("departments.0.cautions") }

test "a figure that rests on one markup, or one day's takings, has a caution" {
  with_server(() => {
    case = claim_with(counted() + [takings(6, 150), takings(7, 600, at(14, 30))])
    expect cautions(case) == `["one_markup"]`
    expect case.void(4).status() == 204 and case.file(takings(7, 600, at(14, 31))).status() == 201
    expect cautions(case) == `["one_markup","one_takings"]`
  })
}

test "an untimed removal on the day of a morning count has a caution, until it's given a time" {
  with_server(() => {
    removal = Removal {
      department: "Grocery",
      reference: "Van",
      day: november(5),
      lines: [tea(500, 2)],
    }

    case = claim_with([:removal(removal), count(5, at(8)), markup(50), takings(5, 0)] + quiet())
    expect_loss(case, 1000, 1000)
    expect cautions(case) == `["untimed_paper"]`

    expect case.void(1).status() == 204
    expect case.file(:removal(Removal { ..removal, time: at(12) })).status() == 201
    expect_loss(case, 0, 0)
    expect cautions(case) == "[]"
  })
}

test "a missing note has all of its lines for a department at stake, and no others" {
  with_server(() => {
    case = claim_with(counted() + quiet())
    expect case.family.post("{case.path}/departments", `{"name": "Hardware"}`).status() == 204
    for lost in [
      lost_note("9", [("Hardware", 500), ("Grocery", 30), ("Grocery", 40)]),
      lost_note("10", [("Grocery", 200)]),
    ] {
      expect case.file(:missing_note(lost)).status() == 201
    }

    report = json.parse(case.report().body)
    gaps = report.at("missing").items().filter(gap => gap.at("department").text() == "Grocery")
    expect gaps.map(gap => (gap.at("find").at("number").text(), gap.at("at_stake").json()))
      == [("10", "200.00"), ("9", "70.00")]
  })
}

test "a missing markup has the most that may be costed by markup at stake" {
  with_server(() => {
    case = claim_with([count(3), takings(4, 100), takings(5, 200), takings(7, 0, at(14))])
    expect_loss(case, 500, 1000)
    expect case.report().json_at("missing.0")
      == `{"department":"Grocery","find":{"kind":"markup"},"at_stake":500.00}`
    expect cautions(case) == "[]"
  })
}
