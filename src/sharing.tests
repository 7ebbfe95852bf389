import ./records { Amount, ItemSales, Record, Takings }
import ./samples { count, sale, statement, takings, total }

// Returns what the report says of the first total, and the takings of each of its open days.
fn first_split(records: [Record]) -> (Total, List<Range>) {
  filed = samples.standing(records)
  first = share_out(filed, samples.corner_stores())[0]
  (first.total, first.shares.map(share => share.takings))
}

fn least_takings(records: [Record]) -> List<Money> { first_split(records).1.map(each => each.low) }

fn hardware_takings(on: Int, amount: Amount) -> Record {
  :takings(Takings { department: "Hardware", day: samples.day(on), amount })
}

fn with_unbanked(amount: Amount, unbanked: Amount) -> Record {
  :takings_total(TakingsTotal { ..statement(1, 3, amount), unbanked })
}

test "a day is known by its takings or its item sales, whichever are more, even before a count" {
  (shown, open) = first_split([
    total(1, 4, 200),
    takings(1, 50),
    sale(1, "Tea", 1, 20),
    takings(2, 10),
    sale(2, "Tea", 1, 20),
    sale(2, "Rice", 1, 10),
    sale(3, "Tea", 1, 40),
    count(3, []),
    takings(each(0, 5), 999),
    hardware_takings(4, 999),
  ])
  expect shown == Total { record: 1, known: 120, agrees: true, shared: exactly(80) }
  expect open == [exactly(80), exactly(40)]
}

test "a closed day is open only if something was sold on it, and a day of zero takings never is" {
  no_lines = ItemSales { department: "Grocery", reference: "1", day: samples.day(0), lines: [] }
  expect least_takings([total(0, 2, 90), :item_sales(no_lines)]) == [45, 45]
  expect least_takings([total(0, 2, 90), sale(0, "Tea", 1, 0)]) == [30, 30, 30]
  expect least_takings([total(0, 2, 90), takings(1, 0)]) == [90]
}

test "a total disagrees if too much is known, or too little with no day open" {
  cases: List<(Amount, Bool, Bool, Range)> = [
    (99.99, true, true, between(0.01, 20.01)),
    (110, true, true, between(0, 10)),
    (120, true, true, exactly(0)),
    (120.01, true, false, exactly(0)),
    (99.99, false, false, exactly(0)),
    (100, false, true, exactly(0)),
    (120, false, true, exactly(0)),
    (120.01, false, false, exactly(0)),
  ]
  for (known, is_open, agrees, shared) in cases {
    last = takings(if is_open { 4 } else { 3 }, 0)
    (shown, open) = first_split([with_unbanked(100, 20), takings(1, known), takings(2, 0), last])
    expect shown == Total { record: 1, known, agrees, shared }
    expect open == if agrees and is_open { [shared].list() } else { [] }
  }
}

test "the least, and what the most adds, are each rounded by themselves" {
  expect first_split([with_unbanked(0.02, 0.02)]).1
    == [between(0.01, 0.02), between(0.01, 0.02), exactly(0)]
}

test "a day weighs its department's average over whole days, rounded down" {
  expect least_takings([
    total(4, 5, 60, ["Grocery", "Hardware"]),
    takings(-9, 0.02),
    takings(1, 0.03),
    takings(2, 0),
    takings(6, 500),
    sale(1, "Tea", 1, 500),
    hardware_takings(1, 0.01),
  ]) == [20, 10, 20, 10]
}

test "all weigh the same if a department with an open day has no whole day" {
  both = total(4, 4, 60, ["Grocery", "Hardware"])
  expect least_takings([both, takings(1, 500), hardware_takings(1, 0)]) == [30, 30]

  // Toys has none, but it has no open day either.
  no_toys = Record.takings(Takings { department: "Toys", day: samples.day(4), amount: 0 })
  three = total(4, 4, 60, ["Grocery", "Toys", "Hardware"])
  expect least_takings([three, no_toys, takings(1, 2), hardware_takings(1, 1)]) == [40, 20]
}

test "spare cents go to the earliest days, in the total's own order of departments" {
  filed = samples.standing([total(1, 2, 0.03, ["Hardware", "Grocery"])])
  shares = share_out(filed, samples.corner_stores())[0].shares
  expect shares.filter(share => share.takings.low == 0).map(share => share.till)
    == [Till { department: "Grocery", day: samples.day(2) }]
}
