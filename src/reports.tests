import keys
import server/scenarios { kill, start }
import ./records { Count, Delivery }
import ./samples { count, delivery, markup, note, sale, salvage, takings, tea, total }
import ./scenes { Case, open_case, with_server }

with scenarios
with Keys, keys.KeyChecks = scenes.test_keys()

// Tea for 1000 is counted. 20 of it is sold by item and 100 to 120 by markup, and 60 is salvaged.
fn burned_shop() -> Case {
  case = open_case()
  for record in [
    count(5, [tea(500, 2)]),
    takings(6, 180),
    sale(6, "Tea", 10, 30),
    markup(25),
    markup(50),
    salvage("A", 60),
    delivery("1", 8, tea(10, 2)),
    :delivery(Delivery { ..note("2", 6, tea(10, 2)), place: :elsewhere }),
  ] {
    expect case.file(record).status() == 201
  }

  case
}

test "both sides see the same loss, and what was left out of it, even after a restart" {
  with_server(() => {
    case = burned_shop()
    report = case.report()
    expect report.json_at("loss") == `{"low":800.00,"high":820.00}`
    expect report.json_at("departments.0.stock") == `{"low":860.00,"high":880.00}`
    expect report.json_at("salvage_lots")
      == `[{"record":6,"department":"Grocery","lot":"A","value":60.00}]`
    expect report.json_at("left_out")
      == `[{"record":7,"because":"after_fire"},{"record":8,"because":"held_elsewhere"}]`

    kill()
    start([])
    expect case.adjuster.get("{case.path}/loss").body == report.body
  })
}

test "a corrected salvage lot comes off once" {
  with_server(() => {
    case = burned_shop()
    _ = case.void(6)
    _ = case.file(salvage("A", 70))
    expect case.report().json_at("loss") == `{"low":790.00,"high":810.00}`
    expect case.report().json_at("left_out.0") == `{"record":6,"because":"voided"}`
  })
}

test "a stock book names the records behind each figure" {
  with_server(() => {
    case = burned_shop()
    book = case.adjuster.get("{case.path}/book?department=Grocery")
    expect book.json_at("count") == `{"record":1,"day":"2027-02-05","value":1000.00}`
    expect book.json_at("markup_records") == "[4,5]" and book.json_at("days.0.records") == "[2,3]"
    expect book.json_at("days.0.sales.by_markup") == `{"low":150.00,"high":150.00}`
    expect book.json_at("stock") == case.report().json_at("departments.0.stock")
    expect case.adjuster.get("{case.path}/book?department=Toys").status() == 400
  })
}

test "the missing records of all departments are ranked together" {
  with_server(() => {
    report = burned_shop().report()
    expect report.int_at("missing_count") == 2
    expect report.json_at("missing.0")
      == `{"department":"Hardware","find":{"kind":"count"},"at_stake":null}`
    expect report.json_at("missing.1.find")
      == `{"kind":"item_sales","from":"2027-02-06","to":"2027-02-06"}`
    expect report.json_at("missing.1.at_stake") == "20.00"
  })
}

test "a record that can't move the loss doesn't come before one that can" {
  with_server(() => {
    case = burned_shop()
    hardware = Count { department: "Hardware", day: samples.day(5), lines: [tea(500, 10)] }
    _ = case.file(:count(hardware))
    _ = case.exclude(`{"department": "Hardware", "amount": 5000, "reason": "Not covered"}`)
    report = case.report()
    expect report.json_at("loss") == `{"low":800.00,"high":820.00}`
    expect report.text_at("missing.0.department") == "Grocery"
    expect report.json_at("missing.1.at_stake") == "0.00"

    _ = case.file(salvage("B", 815))
    expect case.report().json_at("loss") == `{"low":0.00,"high":5.00}`
    expect case.report().json_at("missing.0.at_stake") == "5.00"
  })
}

test "a report lists the totals that count, by record number" {
  with_server(() => {
    case = burned_shop()
    expect case.report().json_at("totals") == "[]"
    for record in [total(6, 6, 179), total(1, 2, 50), total(3, 3, 1), total(7, 8, 1)] {
      expect case.file(record).status() == 201
    }

    expect case.void(11).status() == 204
    expect case.report().int_at("totals.size") == 2
    expect case.report().json_at("totals.0")
      == `{"record":9,"known":180.00,"agrees":false,"shared":{"low":0.00,"high":0.00}}`
    expect case.report().json_at("totals.1")
      == `{"record":10,"known":0.00,"agrees":true,"shared":{"low":50.00,"high":50.00}}`
  })
}
