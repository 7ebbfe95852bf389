// What an adjuster's exclusions take off.
import keys
import server/scenarios
import /src/records { Count, Goods, Takings }
import /src/samples { at, day, salvage, salvage_sale }
import /src/scenes { Case, add_person, admin, with_server }
import /src/tea_shop { claim_with, expect_duplicate, expect_loss, november, range, usual }

with scenarios
with Keys, keys.KeyChecks = scenes.test_keys()

test "an excluded amount comes off the departments' stock, and salvage comes off the rest" {
  with_server(() => {
    (case, department) = (claim_with(usual()), "Hardware")
    expect case.family.post("{case.path}/departments", `{"name": "Hardware"}`).status() == 204
    lines: List<Goods> = [Goods { item: "Nails", quantity: 1000, unit_cost: 1 }]
    for record in [
      salvage("A", 60),
      :count(Count { department, day: day(november(6)), lines }),
      :takings(Takings { department, day: day(november(7)), time: at(14, 30), amount: 0 }),
    ] {
      expect case.file(record).status() == 201
    }

    expect case.exclude(`{"department": "Hardware", "amount": 100, "reason": "Rusty"}`).status()
      == 201
    expect case.report().json_at("stock") == range(1920, 2500)
    expect case.report().json_at("claimable") == range(1820, 2400)
    expect_loss(case, 1760, 2340)
    expect case.book(department).json_at("stock") == range(1000, 1000)
  })
}

test "an excluded valuation keeps its lot's sale out, until that's lifted" {
  with_server(() => {
    case = claim_with(usual() + [salvage("B", 60)])
    expect case.exclude(`{"record": 6, "reason": "Valued too low"}`).status() == 201
    expect_duplicate(case, salvage_sale("B", 300))
    refused = case.void(6)
    expect refused.status() == 409 and refused.text_at("code") == "excluded"
    expect_loss(case, 920, 1500)

    expect case.lift(1).status() == 204 and case.void(6).status() == 204
    expect case.file(salvage_sale("B", 300)).status() == 201
    expect_loss(case, 620, 1200)
  })
}

test "an amount that's excluded twice comes off twice, until any adjuster lifts one" {
  with_server(() => {
    case = claim_with(usual())
    exclusion = `{"department": "Grocery", "amount": 500, "reason": "Out of date"}`
    for _ in 0..2 { expect case.exclude(exclusion).status() == 201 }
    expect_loss(case, 0, 500)

    second = add_person("second adjuster")
    expect admin().put("{case.path}/parties/{second.id}", `{"side": "adjuster"}`).status() == 204
    expect Case { ..case, adjuster: second.client }.lift(2).status() == 204
    expect_loss(case, 420, 1000)
    report = case.report()
    for i in 0..2 {
      expect report.text_at("exclusions.{i}.reason") == "Out of date"
    }

    expect report.int_at("exclusions.1.lifted_by") == second.id
  })
}
