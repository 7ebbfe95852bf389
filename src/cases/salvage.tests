// Lots that were valued or sold after the fire.
import json
import keys
import server/scenarios
import /src/samples { salvage, salvage_sale }
import /src/scenes { with_server }
import /src/tea_shop { claim_with, expect_duplicate, expect_loss, range, usual }

with scenarios
with Keys, keys.KeyChecks = scenes.test_keys()

test "a sale's price less its costs comes off the loss, and moves no stock" {
  with_server(() => {
    case = claim_with(usual())
    book = case.book().body
    expect case.file(salvage_sale("B", 300, 45.50)).status() == 201
    report = case.report()
    expect report.json_at("salvage") == "254.50"
    expect report.json_at("loss") == `{"low":665.50,"high":1245.50}`
    expect report.json_at("stock") == range(920, 1500) and case.book().body == book
    expect report.json_at("salvage_lots")
      == `[{"record":6,"department":"Grocery","lot":"B","value":254.50,`
        + `"buyer":"Hart Auctions","price":300.00,"costs":45.50}]`
  })
}

test "sold and valued lots are listed together, by record number" {
  with_server(() => {
    case = claim_with(usual())
    no_costs = json.encode(salvage_sale("B", 200)).replace(`,"costs":0.00`, "")
    expect not no_costs.contains("costs")
    expect case.family.post("{case.path}/records", no_costs).status() == 201
    expect case.file(salvage("A", 60)).status() == 201
    expect case.report().json_at("salvage") == "260.00"
    expect_loss(case, 660, 1240)
    expect case.report().json_at("salvage_lots")
      == `[{"record":6,"department":"Grocery","lot":"B","value":200.00,`
        + `"buyer":"Hart Auctions","price":200.00,"costs":0.00},`
        + `{"record":7,"department":"Grocery","lot":"A","value":60.00}]`
  })
}

test "a lot that cost more to sell than it fetched is listed, and takes nothing off" {
  with_server(() => {
    case = claim_with(usual() + [salvage_sale("B", 40, 55)])
    expect case.report().json_at("salvage_lots.0.value") == "0.00"
    expect_loss(case, 920, 1500)

    expect case.file(salvage_sale("C", 100)).status() == 201
    expect case.report().json_at("salvage") == "100.00"
    expect_loss(case, 820, 1400)
  })
}

test "a sale takes a figure no lower than zero" {
  with_server(() => expect_loss(claim_with(usual() + [salvage_sale("B", 1100, 100)]), 0, 500))
}

test "a lot that was valued or sold comes off once, when its sale is entered again" {
  with_server(() => {
    case = claim_with(usual() + [each(salvage_sale("B-7", 100), salvage("B-7", 100))])
    expect_duplicate(case, salvage_sale("b 007", 200))
    expect_loss(case, 820, 1400)

    expect case.void(6).status() == 204
    expect_loss(case, 920, 1500)
    expect case.file(salvage_sale("b 007", 200)).status() == 201
    expect_loss(case, 720, 1300)
  })
}

test "an excluded sale is left out until that's lifted" {
  with_server(() => {
    case = claim_with(usual() + [salvage_sale("B", 200)])
    expect case.exclude(`{"record": 6, "reason": "Not the shop's goods"}`).status() == 201
    expect_loss(case, 920, 1500)
    expect case.report().json_at("salvage_lots") == "[]"
    expect case.report().json_at("left_out") == `[{"record":6,"because":"excluded"}]`

    expect case.lift(1).status() == 204
    expect_loss(case, 720, 1300)
  })
}
