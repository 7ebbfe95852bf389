// Worked cases, through the routes. The tea shop opens every day, and burned on 2026-11-07 at
// 14:30. Tea costs 2.00.
import json
import keys
import time { Date, TimeOfDay }
import server/scenarios { Reply }
import ./money { Money }
import ./records {
  Amount, Count, Delivered, Delivery, Estimate, Goods, ItemSales, MissingNote, PastMarkup, Quantity,
  Record, Removal, SalvageSale, Sold, Takings, TakingsTotal,
}
import ./samples {
  at, count, count_at, day, markup, note, roll, sale, salvage, salvage_sale, statement, takings,
  tea, total,
}
import ./scenes { Case, open_case, with_server }

with scenarios
with Keys, keys.KeyChecks = scenes.test_keys()

pub const tea_shop: Str = """
  \{"shop": "Tea Shop", "fire": \{"day": "2026-11-07", "time": "14:30"}, "departments": ["Grocery"]}
  """

// Returns the number by which samples.tests knows a day of November 2026.
fn november(date: Int) -> Int {
  time.days_between(day(0), Date { year: 2026, month: 11, day: date })
}

// Every build has given "Bell" the same key, which isn't so of the samples' "Bell & Sons".
pub fn bell_note(number: Str, quantity: Quantity = 100) -> Delivery {
  Delivery { ..note(number, november(6), tea(quantity, 2)), supplier: "Bell" }
}

pub fn bell_estimate(number: Str, lines: [(Str, Amount)]) -> MissingNote {
  estimates = lines.map(((department, up_to)) => Estimate { department, up_to })
  MissingNote { supplier: "Bell", number, day: day(november(6)), lines: estimates }
}

fn counted() -> List<Record> { [count(november(5), [tea(500, 2)]), markup(50)] }
fn quiet() -> List<Record> { [takings(november(6), 0), takings(november(7), 0, at(14))] }

fn claim_with(records: [Record], shop: Str = tea_shop) -> Case {
  case = open_case(shop: shop)
  for record in records { expect case.file(record).status() == 201 }
  case
}

fn range(low: Int, high: Int) -> Text { "\{\"low\":{low}.00,\"high\":{high}.00}" }

pub fn expect_loss(case: Case, low: Int, high: Int) {
  expect case.report().json_at("loss") == range(low, high)
}

pub fn expect_duplicate(case: Case, record: Record) {
  reply = case.file(record)
  expect reply.status() == 409 and reply.text_at("code") == "duplicate"
}

test "a retyped note or lot counts once" {
  with_server(() => {
    case = claim_with(counted() + quiet() + [:delivery(bell_note("DN 17"))])
    expect_duplicate(case, :delivery(bell_note("DN-17")))
    expect_duplicate(case, :delivery(bell_note("#dn 017.")))
    expect_loss(case, 1200, 1200)
    expect case.file(:delivery(bell_note("DN 170"))).status() == 201
    expect_loss(case, 1400, 1400)

    id = case.file(salvage("A-1", 60)).int_at("id")
    expect_duplicate(case, salvage("A1", 60))
    expect_loss(case, 1340, 1340)
    expect case.report().text_at("salvage_lots.0.lot") == "A-1"
    expect case.family.get("{case.path}/records/{id}").text_at("record.lot") == "A-1"
  })
}

test "a retyped note voids its estimate, and can't get round an exclusion" {
  with_server(() => {
    estimate = MissingNote { ..bell_estimate("DN-17", [("Grocery", 300)]), supplier: "Bell & Co." }
    found = Delivery { ..bell_note("DN 17"), supplier: "Bell & Co" }
    case = claim_with(counted() + quiet() + [:missing_note(estimate), :delivery(found)])
    expect case.report().json_at("left_out") == `[{"record":5,"because":"voided"}]`
    expect_loss(case, 1200, 1200)

    expect case.exclude(`{"record": 6, "reason": "Not signed for"}`).status() == 201
    expect_duplicate(case, :delivery(Delivery { ..found, number: "DN.17" }))
    expect_loss(case, 1000, 1000)
  })
}

// Tea for 1000 comes half an hour before the fire, on a day when nothing is sold.
fn last_delivery() -> List<Record> {
  [
    :delivery(Delivery { ..bell_note("1", 500), day: day(november(7)), time: at(14) }),
    takings(november(7), 0, at(14, 29)),
  ]
}

test "with no count, earlier takings don't take a delivery out of the high figure" {
  with_server(() => {
    case = claim_with(last_delivery() + [markup(50), takings(november(6), 1500)])
    expect_loss(case, 0, 1000)
    expect case.report().text_at("missing.0.find.kind") == "count"
  })
}

test "a shortfall stops at zero in the high balance, and still points to a delivery" {
  with_server(() => {
    case = claim_with(counted() + last_delivery() + [takings(november(6), 3000)])
    expect_loss(case, 0, 1000)
    book = case.book()
    expect book.json_at("days.0.balance") == range(-1000, 0)
    expect book.json_at("days.1.balance") == range(0, 1000)
    expect case.report().json_at("missing.0.find")
      == `{"kind":"deliveries","from":"2026-11-06","to":"2026-11-06"}`
    expect case.report().json_at("missing.0.at_stake") == "1000.00"
  })
}

test "takings that are timed at the minute of the fire count, and a delivery doesn't" {
  with_server(() => {
    too_late = Delivery { ..bell_note("1"), day: day(november(7)), time: at(14, 30) }
    case = claim_with(
      counted()
        + [takings(november(6), 150), takings(november(7), 600, at(14, 30)), :delivery(too_late)]
    )
    expect case.report().json_at("left_out") == `[{"record":5,"because":"after_fire"}]`
    expect_loss(case, 500, 500)

    expect case.void(4).status() == 204
      and case.file(takings(november(7), 600, at(14, 31))).status() == 201
    expect case.report().json_at("left_out.2") == `{"record":6,"because":"after_fire"}`
    expect_loss(case, 800, 900)
  })
}

fn cautions(case: Case) -> Text { case.report().json_at("departments.0.cautions") }

test "a figure that rests on one markup, or one day's takings, has a caution" {
  with_server(() => {
    case =
      claim_with(counted() + [takings(november(6), 150), takings(november(7), 600, at(14, 30))])
    expect cautions(case) == `["one_markup"]`
    expect case.void(4).status() == 204
      and case.file(takings(november(7), 600, at(14, 31))).status() == 201
    expect cautions(case) == `["one_markup","one_takings"]`
  })
}

test "an untimed removal on the day of a morning count has a caution, until it's given a time" {
  with_server(() => {
    removal = Removal {
      department: "Grocery",
      reference: "Van",
      day: day(november(5)),
      lines: [tea(500, 2)],
    }

    case = claim_with(
      [
        :removal(removal),
        count_at(november(5), 8, [tea(500, 2)]),
        markup(50),
        takings(november(5), 0),
      ] + quiet()
    )
    expect_loss(case, 1000, 1000)
    expect cautions(case) == `["untimed_paper"]`

    expect case.void(1).status() == 204
    expect case.file(:removal(Removal { ..removal, time: at(12) })).status() == 201
    expect_loss(case, 0, 0)
    expect cautions(case) == "[]"
  })
}

test "a missing note has all of its lines for a department at stake, and no others" {
  with_server(() => {
    case = claim_with(counted() + quiet())
    expect case.family.post("{case.path}/departments", `{"name": "Hardware"}`).status() == 204
    for lost in [
      bell_estimate("9", [("Hardware", 500), ("Grocery", 30), ("Grocery", 40)]),
      bell_estimate("10", [("Grocery", 200)]),
    ] {
      expect case.file(:missing_note(lost)).status() == 201
    }

    report = json.parse(case.report().body)
    gaps = report.at("missing").items().filter(gap => gap.at("department").text() == "Grocery")
    expect gaps.map(gap => (gap.at("find").at("number").text(), gap.at("at_stake").json()))
      == [("10", "200.00"), ("9", "70.00")]
  })
}

test "a missing markup has the most that may be costed by markup at stake" {
  with_server(() => {
    case = claim_with([
      count(november(3), [tea(500, 2)]),
      takings(november(4), 100),
      takings(november(5), 200),
      takings(november(7), 0, at(14)),
    ])
    expect_loss(case, 500, 1000)
    expect case.report().json_at("missing.0")
      == `{"department":"Grocery","find":{"kind":"markup"},"at_stake":500.00}`
    expect cautions(case) == "[]"
  })
}

// ## Totals from the bank

fn up_to_the_fire(from: Int, amount: Amount) -> TakingsTotal {
  TakingsTotal { ..statement(from, november(7), amount), time: at(14, 30) }
}

fn markups() -> List<Record> { [markup(25), markup(50)] }

// These are records 1 to 5, and give 920 to 1500.
pub fn usual() -> List<Record> {
  markups()
    + [count(november(2), [tea(1000, 2)]), takings(november(3), 150), takings(november(4), 300)]
}

fn expect_total(case: Case, record: Int, known: Int, agrees: Bool, low: Int, high: Int) {
  expect case.report().json_at("totals")
    == "[\{\"record\":{record},\"known\":{known}.00,\"agrees\":{agrees},\"shared\":{range(low, high)}}]"
}

// Returns each shared day of a book, with the least and the most that it took.
fn shared_days(book: Reply) -> List<(Int, Money, Money)> {
  days = json.parse(book.body)
  days.at("days")
    .items()
    .filter(entry => entry.at("takings_are").text() == "shared")
    .map(
      entry => (
        entry.at("day").decode<Date>().day,
        entry.at("takings").at("low").decode<Money>(),
        entry.at("takings").at("high").decode<Money>(),
      )
    )
}

test "a total stands in for the takings that burned, and what wasn't banked widens them" {
  with_server(() => {
    case = claim_with(usual())
    expect_loss(case, 920, 1500)
    expect case.file(:takings_total(up_to_the_fire(november(3), 1350))).status() == 201
    expect_loss(case, 920, 1100)
    expect_total(case, 6, 450, true, 900, 900)
    expect shared_days(case.book()) == [(5, 300, 300), (6, 300, 300), (7, 300, 300)]
    expect case.book().json_at("days.1.records") == "[5]"
    expect case.book().json_at("days.2.records") == "[6]"
    expect case.book().json_at("usual_takings") == range(150, 300)
    expect cautions(case) == "[]"
    expect case.report().int_at("missing.size") == 1
    expect case.report().json_at("missing.0.find")
      == `{"kind":"item_sales","from":"2026-11-03","to":"2026-11-07"}`
    expect case.report().json_at("missing.0.at_stake") == "180.00"

    wages_paid = TakingsTotal { ..up_to_the_fire(november(3), 1350), unbanked: 150 }
    expect case.void(6).status() == 204 and case.file(:takings_total(wages_paid)).status() == 201
    expect shared_days(case.book()) == [(5, 300, 350), (6, 300, 350), (7, 300, 350)]
    expect_loss(case, 800, 1100)
  })
}

test "a till roll or takings that turn up later come out of the total's shares" {
  with_server(() => {
    found = sale(november(5), "Tea", 50, 180)
    case = claim_with(usual() + [:takings_total(up_to_the_fire(november(3), 1350)), found])
    expect_total(case, 6, 630, true, 720, 720)
    expect shared_days(case.book()) == [(5, 420, 420), (6, 240, 240), (7, 240, 240)]
    expect case.book().json_at("days.2.records") == "[6,7]"
    expect_loss(case, 964, 1120)

    expect case.file(takings(november(5), 300)).status() == 201
    expect_total(case, 6, 750, true, 600, 600)
    expect shared_days(case.book()) == [(6, 300, 300), (7, 300, 300)]
    expect_loss(case, 964, 1120)
  })
}

test "a total that disagrees, or has nothing to share, changes no figure" {
  with_server(() => {
    case = claim_with(usual())
    for (record, agrees) in [
      (Record.takings_total(up_to_the_fire(november(3), 400)), false),
      (total(november(3), november(4), 500), false),
      (total(november(3), november(4), 450), true),
    ] {
      id = case.file(record).int_at("id")
      expect_total(case, id, 450, agrees, 0, 0)
      expect_loss(case, 920, 1500)
      expect cautions(case) == if agrees { "[]" } else { `["total_disagrees"]` }
      expect case.void(id).status() == 204
    }
  })
}

test "an excluded total still keeps another out, and excluded takings leave their day open" {
  with_server(() => {
    case = claim_with(usual() + [:takings_total(up_to_the_fire(november(3), 1350))])
    expect_duplicate(case, total(november(6), november(6), 300))

    expect case.exclude(`{"record": 6, "reason": "Not this shop's account"}`).status() == 201
    expect_loss(case, 920, 1500)
    expect case.report().json_at("totals") == "[]"
    expect_duplicate(case, total(november(6), november(6), 300))

    expect case.lift(1).status() == 204
    expect case.exclude(`{"record": 5, "reason": "From memory"}`).status() == 201
    expect_total(case, 6, 150, true, 1200, 1200)
    expect shared_days(case.book()) == [(4, 300, 300), (5, 300, 300), (6, 300, 300), (7, 300, 300)]
    expect_loss(case, 920, 1100)
  })
}

test "a total is dated by its last day" {
  with_server(() => {
    case = claim_with(usual())
    backward = json.encode(total(november(4), november(4), 1))
      .replace(`"from":"2026-11-04"`, `"from":"2026-11-05"`)
    expect case.family.post("{case.path}/records", backward).status() == 400
    untimed =
      case.file(:takings_total(TakingsTotal { ..up_to_the_fire(november(3), 1350), time: none }))
    expect untimed.status() == 400 and untimed.text_at("code") == "time_needed"

    expect case.file(total(november(3), november(8), 1350)).status() == 201
    expect case.report().json_at("left_out") == `[{"record":6,"because":"after_fire"}]`
    expect_loss(case, 920, 1500)
  })
}

test "a total for two departments is split by their average takings" {
  with_server(() => {
    department = "Hardware"
    lines: List<Goods> = [Goods { item: "Nails", quantity: 1000, unit_cost: 1 }]
    both = TakingsTotal {
      ..up_to_the_fire(november(3), 1800),
      departments: ["Grocery", department],
    }

    case = claim_with(
      usual() + [
        :count(Count { department, day: day(november(2)), lines }),
        :markup(PastMarkup { department, period: "2025", percent: 100 }),
        :takings(Takings { department, day: day(november(3)), amount: 50 }),
        :takings(Takings { department, day: day(november(4)), amount: 100 }),
        :takings_total(both),
      ],
      tea_shop.replace(`"Grocery"`, `"Grocery", "Hardware"`),
    )

    expect_total(case, 10, 600, true, 1200, 1200)
    expect shared_days(case.book()) == [(5, 300, 300), (6, 300, 300), (7, 300, 300)]
    expect shared_days(case.book(department)) == [(5, 100, 100), (6, 100, 100), (7, 100, 100)]
    expect_loss(case, 1695, 1875)
    expect case.report().json_at("departments.1.claimable") == range(775, 775)
    expect cautions(case) == `["split_total"]`
    expect case.report().json_at("departments.1.cautions") == `["one_markup","split_total"]`
  })
}

test "shares from before the count don't move the stock, and a closed day gets none" {
  with_server(() => {
    shop = tea_shop.replace(`"departments"`, `"closed_on": ["wednesday"], "departments"`)
    case = claim_with(
      markups()
        + [count(november(2), [tea(1000, 2)]), :takings_total(up_to_the_fire(november(1), 900))],
      shop,
    )
    expect_total(case, 4, 0, true, 900, 900)
    expect shared_days(case.book()) == [(3, 150, 150), (5, 150, 150), (6, 150, 150), (7, 150, 150)]
    expect_loss(case, 1520, 1600)
    expect cautions(case) == `["split_total"]`
  })
}

test "with no count, a book starts on its first shared day" {
  with_server(() => {
    case = claim_with(
      markups()
        + [:delivery(bell_note("1", 500)), :takings_total(up_to_the_fire(november(5), 450.02))]
    )
    expect case.book().text_at("days.0.day") == "2026-11-05"
    expect shared_days(case.book()) == [(5, 150.01, 150.01), (6, 150.01, 150.01), (7, 150, 150)]
    expect case.book().json_at("days.0.balance.high") == "0.00"
    expect case.report().json_at("loss") == `{"low":639.98,"high":800.00}`
  })
}

test "a sale's price less its costs comes off the loss, and moves no stock" {
  with_server(() => {
    case = claim_with(usual())
    book = case.book().body
    expect case.file(salvage_sale("B", 300, 45.50)).status() == 201
    report = case.report()
    expect report.json_at("salvage") == "254.50"
    expect report.json_at("loss") == `{"low":665.50,"high":1245.50}`
    expect report.json_at("stock") == range(920, 1500) and case.book().body == book
    expect report.json_at("salvage_lots")
      == `[{"record":6,"department":"Grocery","lot":"B","value":254.50,`
        + `"buyer":"Hart Auctions","price":300.00,"costs":45.50}]`
  })
}

test "sold and valued lots are listed together, by record number" {
  with_server(() => {
    case = claim_with(usual())
    no_costs = json.encode(salvage_sale("B", 200)).replace(`,"costs":0.00`, "")
    expect not no_costs.contains("costs")
    expect case.family.post("{case.path}/records", no_costs).status() == 201
    expect case.file(salvage("A", 60)).status() == 201
    expect case.report().json_at("salvage") == "260.00"
    expect_loss(case, 660, 1240)
    expect case.report().json_at("salvage_lots")
      == `[{"record":6,"department":"Grocery","lot":"B","value":200.00,`
        + `"buyer":"Hart Auctions","price":200.00,"costs":0.00},`
        + `{"record":7,"department":"Grocery","lot":"A","value":60.00}]`
  })
}

test "a lot that cost more to sell than it fetched is listed, and takes nothing off" {
  with_server(() => {
    case = claim_with(usual() + [salvage_sale("B", 40, 55)])
    expect case.report().json_at("salvage_lots.0.value") == "0.00"
    expect_loss(case, 920, 1500)

    expect case.file(salvage_sale("C", 100)).status() == 201
    expect case.report().json_at("salvage") == "100.00"
    expect_loss(case, 820, 1400)
  })
}

test "a sale takes a figure no lower than zero" {
  with_server(() => expect_loss(claim_with(usual() + [salvage_sale("B", 1100, 100)]), 0, 500))
}

test "a lot that was valued or sold comes off once, when its sale is entered again" {
  with_server(() => {
    case = claim_with(usual() + [each(salvage_sale("B-7", 100), salvage("B-7", 100))])
    expect_duplicate(case, salvage_sale("b 007", 200))
    expect_loss(case, 820, 1400)

    expect case.void(6).status() == 204
    expect_loss(case, 920, 1500)
    expect case.file(salvage_sale("b 007", 200)).status() == 201
    expect_loss(case, 720, 1300)
  })
}

test "an excluded sale is left out until that's lifted" {
  with_server(() => {
    case = claim_with(usual() + [salvage_sale("B", 200)])
    expect case.exclude(`{"record": 6, "reason": "Not the shop's goods"}`).status() == 201
    expect_loss(case, 920, 1500)
    expect case.report().json_at("salvage_lots") == "[]"
    expect case.report().json_at("left_out") == `[{"record":6,"because":"excluded"}]`

    expect case.lift(1).status() == 204
    expect_loss(case, 720, 1300)
  })
}

// ## Till rolls that don't fit the other papers

test "goods that are counted by the case and sold singly have a caution, until that's excluded" {
  with_server(() => {
    cases = count(november(5), [tea(50, 48)])
    case =
      claim_with(markups() + [cases, takings(november(6), 90), takings(november(7), 0, at(14, 30))])
    expect_loss(case, 2328, 2340)
    expect cautions(case) == "[]"

    expect case.file(sale(november(6), "Tea", 30, 90)).status() == 201
    expect_loss(case, 960, 960)
    expect cautions(case) == `["below_cost"]`

    expect case.exclude(`{"record": 6, "reason": "In packets"}`).status() == 201
    expect_loss(case, 2328, 2340)
    expect cautions(case) == "[]"
  })
}

test "a sale at half its cost has no caution, and one for a cent less has" {
  with_server(() => {
    case = claim_with(usual() + [sale(november(3), "Tea", 50, 50)])
    expect case.report().json_at("loss") == `{"low":860.00,"high":1433.34}`
    expect cautions(case) == "[]"

    expect case.void(6).status() == 204
      and case.file(sale(november(3), "Tea", 50, 49.99)).status() == 201
    expect case.report().json_at("loss") == `{"low":859.99,"high":1433.33}`
    expect cautions(case) == `["below_cost"]`
  })
}

test "a roll from after the till was read has a caution, until the whole day's takings are in" {
  with_server(() => {
    counted_late = count(november(6), [tea(1000, 2)])
    evening = ItemSales { ..roll(november(7), "Tea", 50, 150), time: at(18) }
    case = claim_with(
      markups() + [counted_late, takings(november(7), 150, at(12)), :item_sales(evening)],
      tea_shop.replace("14:30", "22:00"),
    )
    expect_loss(case, 1900, 1900)
    expect cautions(case) == `["rolls_disagree"]`

    expect case.void(4).status() == 204
      and case.file(takings(november(7), 300, at(22))).status() == 201
    expect_loss(case, 1780, 1800)
    expect cautions(case) == "[]"
  })
}

test "a receipt that's also on a roll has a caution, if they come to more than the takings" {
  with_server(() => {
    case = claim_with(usual() + [sale(november(3), "Tea", 50, 150)])
    expect_loss(case, 940, 1500)
    expect cautions(case) == "[]"

    receipt = ItemSales { ..roll(november(3), "Tea", 50, 150), reference: "Receipt" }
    expect case.file(:item_sales(receipt)).status() == 201
    expect_loss(case, 840, 1400)
    expect cautions(case) == `["rolls_disagree"]`
  })
}

// ## Turkish capitals

pub fn note_from(supplier: Str) -> Record { :delivery(Delivery { ..bell_note("17"), supplier }) }

test "a note that's retyped in Turkish capitals counts once, and other accents still count" {
  (first, again) = each(("Yıldız Gıda", "YILDIZ GIDA"), ("İpek", "ipek"))
  with_server(() => {
    case = claim_with(usual() + [note_from(first)])
    expect_duplicate(case, note_from(again))
    expect_loss(case, 1120, 1700)
    expect case.family.get("{case.path}/records/6").text_at("record.supplier") == first

    expect case.file(note_from("Café")).status() == 201
    expect case.file(note_from("CAFE")).status() == 201
  })
}

test "a lot that's retyped in Turkish capitals comes off once" {
  with_server(() => {
    case = claim_with(usual() + [salvage("Kırık 1", 200)])
    expect_duplicate(case, salvage_sale("KIRIK 1", 200))
    expect_loss(case, 720, 1300)
  })
}

test "goods that are removed in Turkish capitals leave the loss" {
  with_server(() => {
    department = "Grocery"
    came = Delivered { department, item: "Fındık", quantity: 100, unit_cost: 2 }
    went = Goods { item: "FINDIK", quantity: 100, unit_cost: 0 }
    case = claim_with(
      usual() + [
        :delivery(Delivery { ..bell_note("17"), lines: [came] }),
        :removal(Removal { department, reference: "Van", day: day(november(6)), lines: [went] }),
      ]
    )
    expect_loss(case, 920, 1500)
  })
}

// ## Text that nobody can see

pub fn sale_to(buyer: Str) -> Record {
  :salvage_sale(SalvageSale { department: "Grocery", lot: "B", buyer, price: 200 })
}

test "a reason or a buyer that can't be seen is refused, and other text is kept as typed" {
  with_server(() => {
    case = claim_with(usual())
    exclusion = json.object().text("department", "Grocery").int("amount", 40)
    typed = "Out of\u{200b} date"
    expect case.exclude((copy exclusion).text("reason", typed).finish()).status() == 201
    expect case.report().text_at("exclusions.0.reason") == typed

    for unseen in ["\u{200b}", "\u{3164}", "\u{2060} \u{feff}"] {
      because = json.object().text("reason", unseen).finish()
      expect case.exclude((copy exclusion).text("reason", unseen).finish()).status() == 400
      expect case.adjuster.post("{case.path}/exclusions/1/lift", because).status() == 400
      expect case.family.post("{case.path}/records/5/void", because).status() == 400
      expect case.file(sale_to(unseen)).status() == 400
    }

    expect_loss(case, 880, 1460)
  })
}
