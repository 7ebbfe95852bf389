import ./book
import ./records { Record }
import ./samples {
  count, count_at, day, delivery, markup, missing_note, removal, sale, takings, tea,
}

fn wanted(records: [Record]) -> List<(Paper, Money?)> {
  filed = samples.standing(records)
  rolled = book.roll_forward("Grocery", filed, [], samples.corner_stores())
  most_at_stake_first(gaps_in(rolled, filed).kept).map(gap => (gap.find, gap.at_stake))
}

fn days(from: Int, to: Int) -> Days { Days { from: day(from), to: day(to) } }

test "nothing is missing when every sale is known by item" {
  expect wanted([count(5, [tea(50, 2)]), takings(6, 30), sale(6, "Tea", 10, 30)]).is_empty()
}

test "what would narrow the range most comes first" {
  found = wanted([
    count(-2, [tea(5000, 2)]),
    markup(25),
    markup(50),
    takings(2, 150),
    takings(4, 300),
    takings(5, 150),
    takings(6, 0),
    missing_note("17", 3, 200),
    missing_note("16", -2, 900),
  ])

  expect found == [
    (:takings(days(-1, 1)), 280),
    (:delivery_note(Note { record: 8, supplier: "Bell & Sons", number: "17", day: day(3) }), 200),
    (:takings(days(3, 3)), 140),
    (:item_sales(days(2, 5)), 80),
  ]
}

test "what's missing from the day of the count matters only if it came later" {
  expect wanted([count_at(6, 20, [tea(50, 2)]), missing_note("1", 6, 30), takings(6, 9)]).is_empty()
  expect wanted([count_at(6, 8, [tea(50, 2)]), missing_note("1", 6, 30)]).map(each => each.0) == [
    :takings(days(6, 6)),
    :delivery_note(Note { record: 2, supplier: "Bell & Sons", number: "1", day: day(6) }),
  ]
}

test "a missing count comes before everything" {
  expect wanted([delivery("1", 6, tea(500, 2)), takings(6, 90)]) == [(:count, none), (:markup, 90)]
}

test "with no takings at all, the whole stock hangs on them" {
  expect wanted([count(1, [tea(50, 2)])]) == [(:takings(days(2, 6)), 100)]
}

test "an estimated day is listed, even if its estimate has no spread" {
  expect wanted([count(3, [tea(50, 2)]), markup(0), takings(4, 10), takings(6, 0)])
    == [(:takings(days(5, 5)), 0)]
}

test "selling more than there was points to a delivery, even if a later one hides it" {
  found = wanted([
    count(4, [tea(5, 2)]),
    markup(0),
    takings(5, 30),
    delivery("1", 6, tea(50, 2)),
    takings(6, 0),
  ])
  expect found == [(:deliveries(days(5, 5)), 20)]
}

test "shortfalls add up, less what came between them, until the first of the worst days" {
  records: List<Record> = [
    count(1, [tea(5, 2)]),
    markup(0),
    takings(2, 30),
    delivery("1", 3, tea(2, 2)),
    missing_note("2", 3, 1),
    takings(3, 0),
    removal(4, tea(4, 2)),
    takings(4, 7),
    takings(5, 0),
    delivery("3", 6, tea(50, 2)),
    takings(6, 0),
  ]
  expect wanted(records)[0] == (:deliveries(days(2, 4)), 30)
  expect wanted([count(5, [tea(5, 2)]), markup(0), takings(6, 10)]).is_empty()
}

test "of too many gaps, those with the most at stake are kept" {
  notes = List.filled_by(150, i => missing_note("{i}", 6, Money(i + 1)))
  found = wanted([count(5, []), takings(6, 0)] + notes)
  expect found.map(each => each.1 else 0) == List.filled_by(100, i => Money(150 - i))
}
