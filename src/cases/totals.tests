// Totals from the bank, in place of takings that burned.
import json
import keys
import time { Date }
import server/scenarios { Reply }
import /src/money { Money }
import /src/records { Amount, Count, Goods, PastMarkup, Record, Takings, TakingsTotal }
import /src/samples { at, count, day, sale, statement, takings, tea, total }
import /src/scenes { Case, with_server }
import /src/tea_shop {
  bell_note, cautions, claim_with, expect_duplicate, expect_loss, markups, november, range,
  tea_shop, usual,
}

with scenarios
with Keys, keys.KeyChecks = scenes.test_keys()

fn up_to_the_fire(from: Int, amount: Amount) -> TakingsTotal {
  TakingsTotal { ..statement(from, november(7), amount), time: at(14, 30) }
}

fn expect_total(case: Case, record: Int, known: Int, agrees: Bool, low: Int, high: Int) {
  expect case.report().json_at("totals")
    == "[\{\"record\":{record},\"known\":{known}.00,\"agrees\":{agrees},\"shared\":{range(low, high)}}]"
}

// Returns each shared day of a book, with the least and the most that it took.
fn shared_days(book: Reply) -> List<(Int, Money, Money)> {
  days = json.parse(book.body)
  days.at("days")
    .items()
    .filter(entry => entry.at("takings_are").text() == "shared")
    .map(
      entry => (
        entry.at("day").decode<Date>().day,
        entry.at("takings").at("low").decode<Money>(),
        entry.at("takings").at("high").decode<Money>(),
      )
    )
}

test "a total stands in for the takings that burned, and what wasn't banked widens them" {
  with_server(() => {
    case = claim_with(usual())
    expect_loss(case, 920, 1500)
    expect case.file(:takings_total(up_to_the_fire(november(3), 1350))).status() == 201
    expect_loss(case, 920, 1100)
    expect_total(case, 6, 450, true, 900, 900)
    expect shared_days(case.book()) == [(5, 300, 300), (6, 300, 300), (7, 300, 300)]
    expect case.book().json_at("days.1.records") == "[5]"
    expect case.book().json_at("days.2.records") == "[6]"
    expect case.book().json_at("usual_takings") == range(150, 300)
    expect cautions(case) == "[]"
    expect case.report().int_at("missing.size") == 1
    expect case.report().json_at("missing.0.find")
      == `{"kind":"item_sales","from":"2026-11-03","to":"2026-11-07"}`
    expect case.report().json_at("missing.0.at_stake") == "180.00"

    wages_paid = TakingsTotal { ..up_to_the_fire(november(3), 1350), unbanked: 150 }
    expect case.void(6).status() == 204 and case.file(:takings_total(wages_paid)).status() == 201
    expect shared_days(case.book()) == [(5, 300, 350), (6, 300, 350), (7, 300, 350)]
    expect_loss(case, 800, 1100)
  })
}

test "a till roll or takings that turn up later come out of the total's shares" {
  with_server(() => {
    found = sale(november(5), "Tea", 50, 180)
    case = claim_with(usual() + [:takings_total(up_to_the_fire(november(3), 1350)), found])
    expect_total(case, 6, 630, true, 720, 720)
    expect shared_days(case.book()) == [(5, 420, 420), (6, 240, 240), (7, 240, 240)]
    expect case.book().json_at("days.2.records") == "[6,7]"
    expect_loss(case, 964, 1120)

    expect case.file(takings(november(5), 300)).status() == 201
    expect_total(case, 6, 750, true, 600, 600)
    expect shared_days(case.book()) == [(6, 300, 300), (7, 300, 300)]
    expect_loss(case, 964, 1120)
  })
}

test "a total that disagrees, or has nothing to share, changes no figure" {
  with_server(() => {
    case = claim_with(usual())
    for (record, agrees) in [
      (Record.takings_total(up_to_the_fire(november(3), 400)), false),
      (total(november(3), november(4), 500), false),
      (total(november(3), november(4), 450), true),
    ] {
      id = case.file(record).int_at("id")
      expect_total(case, id, 450, agrees, 0, 0)
      expect_loss(case, 920, 1500)
      expect cautions(case) == if agrees { "[]" } else { `["total_disagrees"]` }
      expect case.void(id).status() == 204
    }
  })
}

test "an excluded total still keeps another out, and excluded takings leave their day open" {
  with_server(() => {
    case = claim_with(usual() + [:takings_total(up_to_the_fire(november(3), 1350))])
    expect_duplicate(case, total(november(6), november(6), 300))

    expect case.exclude(`{"record": 6, "reason": "Not this shop's account"}`).status() == 201
    expect_loss(case, 920, 1500)
    expect case.report().json_at("totals") == "[]"
    expect_duplicate(case, total(november(6), november(6), 300))

    expect case.lift(1).status() == 204
    expect case.exclude(`{"record": 5, "reason": "From memory"}`).status() == 201
    expect_total(case, 6, 150, true, 1200, 1200)
    expect shared_days(case.book()) == [(4, 300, 300), (5, 300, 300), (6, 300, 300), (7, 300, 300)]
    expect_loss(case, 920, 1100)
  })
}

test "a total is dated by its last day" {
  with_server(() => {
    case = claim_with(usual())
    backward = json.encode(total(november(4), november(4), 1))
      .replace(`"from":"2026-11-04"`, `"from":"2026-11-05"`)
    expect case.family.post("{case.path}/records", backward).status() == 400
    untimed =
      case.file(:takings_total(TakingsTotal { ..up_to_the_fire(november(3), 1350), time: none }))
    expect untimed.status() == 400 and untimed.text_at("code") == "time_needed"

    expect case.file(total(november(3), november(8), 1350)).status() == 201
    expect case.report().json_at("left_out") == `[{"record":6,"because":"after_fire"}]`
    expect_loss(case, 920, 1500)
  })
}

test "a total for two departments is split by their average takings" {
  with_server(() => {
    department = "Hardware"
    lines: List<Goods> = [Goods { item: "Nails", quantity: 1000, unit_cost: 1 }]
    both = TakingsTotal {
      ..up_to_the_fire(november(3), 1800),
      departments: ["Grocery", department],
    }

    case = claim_with(
      usual() + [
        :count(Count { department, day: day(november(2)), lines }),
        :markup(PastMarkup { department, period: "2025", percent: 100 }),
        :takings(Takings { department, day: day(november(3)), amount: 50 }),
        :takings(Takings { department, day: day(november(4)), amount: 100 }),
        :takings_total(both),
      ],
      tea_shop.replace(`"Grocery"`, `"Grocery", "Hardware"`),
    )

    expect_total(case, 10, 600, true, 1200, 1200)
    expect shared_days(case.book()) == [(5, 300, 300), (6, 300, 300), (7, 300, 300)]
    expect shared_days(case.book(department)) == [(5, 100, 100), (6, 100, 100), (7, 100, 100)]
    expect_loss(case, 1695, 1875)
    expect case.report().json_at("departments.1.claimable") == range(775, 775)
    expect cautions(case) == `["split_total"]`
    expect case.report().json_at("departments.1.cautions") == `["one_markup","split_total"]`
  })
}

test "shares from before the count don't move the stock, and a closed day gets none" {
  with_server(() => {
    shop = tea_shop.replace(`"departments"`, `"closed_on": ["wednesday"], "departments"`)
    case = claim_with(
      markups()
        + [count(november(2), [tea(1000, 2)]), :takings_total(up_to_the_fire(november(1), 900))],
      shop,
    )
    expect_total(case, 4, 0, true, 900, 900)
    expect shared_days(case.book()) == [(3, 150, 150), (5, 150, 150), (6, 150, 150), (7, 150, 150)]
    expect_loss(case, 1520, 1600)
    expect cautions(case) == `["split_total"]`
  })
}

test "with no count, a book starts on its first shared day" {
  with_server(() => {
    case = claim_with(
      markups()
        + [:delivery(bell_note("1", 500)), :takings_total(up_to_the_fire(november(5), 450.02))]
    )
    expect case.book().text_at("days.0.day") == "2026-11-05"
    expect shared_days(case.book()) == [(5, 150.01, 150.01), (6, 150.01, 150.01), (7, 150, 150)]
    expect case.book().json_at("days.0.balance.high") == "0.00"
    expect case.report().json_at("loss") == `{"low":639.98,"high":800.00}`
  })
}
