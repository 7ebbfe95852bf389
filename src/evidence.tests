import ./records { Delivery, ItemSales, Takings, TakingsTotal }
import ./samples { at, day, delivery, fire, note, removal, salvage, salvage_sale, takings, tea }

fn verdict(record: Record, status: Status = :standing) -> LeftOut? {
  Filed { id: 1, status, record }.left_out(fire())
}

test "on the day of the fire, the time decides" {
  on_the_day = note("1", 6, tea(1, 1))
  expect verdict(:delivery(Delivery { ..on_the_day, time: at(22, 29) })) is none
  expect verdict(:delivery(Delivery { ..on_the_day, time: each(at(22, 30), at(23)) }))
    == :after_fire
  expect verdict(:delivery(Delivery { ..on_the_day, time: none })) == :after_fire
}

test "takings, totals and item sales count to the end of the fire's minute, whatever its second" {
  last_moment = TimeOfDay { ..at(22, 30), second: 59, ms: 999 }
  blaze = Fire { ..fire(), time: each(at(22, 30), at(22, 30).plus(20s), last_moment) }
  roll = samples.roll(6, "Tea", 1, 3)
  for (time, counts) in [
    (at(21, 45), true),
    (at(22, 30), true),
    (last_moment, true),
    (at(22, 31), false),
    (at(23, 10), false),
  ] {
    took = Takings { department: "Grocery", day: day(6), time, amount: 3 }
    record = each(
      Record.takings(took),
      Record.takings_total(TakingsTotal { ..samples.statement(1, 6, 3), time }),
      Record.item_sales(ItemSales { ..roll, time }),
    )
    expect Filed { id: 1, status: :standing, record }.left_out(blaze)
      == if counts { none } else { LeftOut.after_fire }
  }
}

test "on any other day, the time doesn't matter" {
  expect verdict(:delivery(Delivery { ..note("1", 5, tea(1, 1)), time: at(23) })) is none
  expect verdict(:delivery(Delivery { ..note("1", 7, tea(1, 1)), time: at(1) })) == :after_fire
  expect verdict(delivery("1", 2_000_000, tea(1, 1))) == :after_fire
}

expect verdict(:delivery(Delivery { ..note("1", 2, tea(1, 1)), place: :elsewhere }))
  == :held_elsewhere

expect verdict(takings(7, 10)) == :after_fire
expect verdict(samples.total(1, 7, 10)) == :after_fire
expect verdict(removal(7, tea(1, 1))) == :after_fire
expect verdict(salvage("A", 10)) is none
expect verdict(salvage("A", 10), :voided) == :voided
expect verdict(salvage_sale("A", 10)) is none
expect verdict(delivery("1", 2, tea(1, 1)), :excluded) == :excluded
