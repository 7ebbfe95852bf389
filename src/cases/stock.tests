// What enters the stock up to the fire, and what leaves it.
import keys
import server/scenarios
import /src/records { Delivery, Record }
import /src/samples { at, day, markup, takings }
import /src/scenes { with_server }
import /src/tea_shop { bell_note, claim_with, counted, expect_loss, november, range }

with scenarios
with Keys, keys.KeyChecks = scenes.test_keys()

// Tea for 1000 comes half an hour before the fire, on a day when nothing is sold.
fn last_delivery() -> List<Record> {
  [
    :delivery(Delivery { ..bell_note("1", 500), day: day(november(7)), time: at(14) }),
    takings(november(7), 0, at(14, 29)),
  ]
}

test "with no count, earlier takings don't take a delivery out of the high figure" {
  with_server(() => {
    case = claim_with(last_delivery() + [markup(50), takings(november(6), 1500)])
    expect_loss(case, 0, 1000)
    expect case.report().text_at("missing.0.find.kind") == "count"
  })
}

test "a shortfall stops at zero in the high balance, and still points to a delivery" {
  with_server(() => {
    case = claim_with(counted() + last_delivery() + [takings(november(6), 3000)])
    expect_loss(case, 0, 1000)
    book = case.book()
    expect book.json_at("days.0.balance") == range(-1000, 0)
    expect book.json_at("days.1.balance") == range(0, 1000)
    expect case.report().json_at("missing.0.find")
      == `{"kind":"deliveries","from":"2026-11-06","to":"2026-11-06"}`
    expect case.report().json_at("missing.0.at_stake") == "1000.00"
  })
}

test "takings that are timed at the minute of the fire count, and a delivery doesn't" {
  with_server(() => {
    too_late = Delivery { ..bell_note("1"), day: day(november(7)), time: at(14, 30) }
    case = claim_with(
      counted()
        + [takings(november(6), 150), takings(november(7), 600, at(14, 30)), :delivery(too_late)]
    )
    expect case.report().json_at("left_out") == `[{"record":5,"because":"after_fire"}]`
    expect_loss(case, 500, 500)

    expect case.void(4).status() == 204
      and case.file(takings(november(7), 600, at(14, 31))).status() == 201
    expect case.report().json_at("left_out.2") == `{"record":6,"because":"after_fire"}`
    expect_loss(case, 800, 900)
  })
}
