// Figures that look surer than they are.
import json
import keys
import server/scenarios
import /src/records { ItemSales, Removal }
import /src/samples { at, count, count_at, day, markup, roll, sale, takings, tea }
import /src/scenes { with_server }
import /src/tea_shop {
  cautions, claim_with, counted, expect_loss, markups, november, quiet, tea_shop, usual,
}

with scenarios
with Keys, keys.KeyChecks = scenes.test_keys()

test "a figure that rests on one markup, or one day's takings, has a caution" {
  with_server(() => {
    case =
      claim_with(counted() + [takings(november(6), 150), takings(november(7), 600, at(14, 30))])
    expect cautions(case) == `["one_markup"]`
    expect case.void(4).status() == 204
      and case.file(takings(november(7), 600, at(14, 31))).status() == 201
    expect cautions(case) == `["one_markup","one_takings"]`
  })
}

test "an untimed removal on the day of a morning count has a caution, until it's given a time" {
  with_server(() => {
    removal = Removal {
      department: "Grocery",
      reference: "Van",
      day: day(november(5)),
      lines: [tea(500, 2)],
    }

    case = claim_with(
      [
        :removal(removal),
        count_at(november(5), 8, [tea(500, 2)]),
        markup(50),
        takings(november(5), 0),
      ] + quiet()
    )
    expect_loss(case, 1000, 1000)
    expect cautions(case) == `["untimed_paper"]`

    expect case.void(1).status() == 204
    expect case.file(:removal(Removal { ..removal, time: at(12) })).status() == 201
    expect_loss(case, 0, 0)
    expect cautions(case) == "[]"
  })
}

test "goods that are counted by the case and sold singly have a caution, until that's excluded" {
  with_server(() => {
    cases = count(november(5), [tea(50, 48)])
    case =
      claim_with(markups() + [cases, takings(november(6), 90), takings(november(7), 0, at(14, 30))])
    expect_loss(case, 2328, 2340)
    expect cautions(case) == "[]"

    expect case.file(sale(november(6), "Tea", 30, 90)).status() == 201
    expect_loss(case, 960, 960)
    expect cautions(case) == `["below_cost"]`

    expect case.exclude(`{"record": 6, "reason": "In packets"}`).status() == 201
    expect_loss(case, 2328, 2340)
    expect cautions(case) == "[]"
  })
}

test "a sale at half its cost has no caution, and one for a cent less has" {
  with_server(() => {
    case = claim_with(usual() + [sale(november(3), "Tea", 50, 50)])
    expect case.report().json_at("loss") == `{"low":860.00,"high":1433.34}`
    expect cautions(case) == "[]"

    expect case.void(6).status() == 204
      and case.file(sale(november(3), "Tea", 50, 49.99)).status() == 201
    expect case.report().json_at("loss") == `{"low":859.99,"high":1433.33}`
    expect cautions(case) == `["below_cost"]`
  })
}

test "a roll from after the till was read has a caution, until the whole day's takings are in" {
  with_server(() => {
    counted_late = count(november(6), [tea(1000, 2)])
    evening = ItemSales { ..roll(november(7), "Tea", 50, 150), time: at(18) }
    case = claim_with(
      markups() + [counted_late, takings(november(7), 150, at(12)), :item_sales(evening)],
      tea_shop.replace("14:30", "22:00"),
    )
    expect_loss(case, 1900, 1900)
    expect cautions(case) == `["rolls_disagree"]`

    expect case.void(4).status() == 204
      and case.file(takings(november(7), 300, at(22))).status() == 201
    expect_loss(case, 1780, 1800)
    expect cautions(case) == "[]"
  })
}

test "a receipt that's also on a roll has a caution, if they come to more than the takings" {
  with_server(() => {
    case = claim_with(usual() + [sale(november(3), "Tea", 50, 150)])
    expect_loss(case, 940, 1500)
    expect cautions(case) == "[]"

    receipt = ItemSales { ..roll(november(3), "Tea", 50, 150), reference: "Receipt" }
    expect case.file(:item_sales(receipt)).status() == 201
    expect_loss(case, 840, 1400)
    expect cautions(case) == `["rolls_disagree"]`
  })
}

test "a roll with no lines has a caution, if it's from after the till was read" {
  with_server(() => {
    case = claim_with(usual() + [takings(november(5), 150, at(12))])
    expect_loss(case, 1040, 1500)
    expect cautions(case) == "[]"

    empty = ItemSales { ..roll(november(5), "Tea", 1, 0), time: at(18), lines: [] }
    expect case.file(:item_sales(empty)).status() == 201
    expect_loss(case, 1040, 1500)
    expect cautions(case) == `["rolls_disagree"]`
  })
}

fn fields_of(object: Str) -> Text {
  json.parse(object).root().entries().map(member => copy member.name).join(" ")
}

test "what a caution goes by isn't shown in the book or the report" {
  with_server(() => {
    case = claim_with(usual() + [sale(november(3), "Tea", 50, 49.99)])
    expect cautions(case) == `["below_cost"]`
    expect fields_of(case.book().json_at("days.0"))
      == "day records delivered without_note removed removed_in_doubt takings_are takings sales balance"
    expect case.book().json_at("days.0.sales")
      == `{"by_item":49.99,"by_markup":{"low":100.01,"high":100.01},`
        + `"cost":{"low":166.67,"high":180.01}}`
    expect fields_of(case.report().json_at("departments.0"))
      == "department count stock excluded claimable cautions"
  })
}
