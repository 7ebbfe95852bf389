import ./money { between, exactly }

const past = Markups { lowest: 25, highest: 50 }

test "only the takings that no item explains are costed by markup" {
  sales = of_day(exactly(180), [ItemSale { amount: 30, cost: exactly(20) }], past)
  expect sales == Sales { by_item: 30, by_markup: exactly(150), cost: between(120, 140) }
}

test "items that come to the day's takings, or more, leave nothing for the markup" {
  items = [ItemSale { amount: 30, cost: between(18, 20) }]
  expect of_day(exactly(each(30, 29, 0)), items, past).cost == between(18, 20)
}

test "an item whose cost isn't known is costed by markup, once" {
  items = [ItemSale { amount: 75, cost: none }]
  expect of_day(exactly(150), items, past).cost == between(100, 120)
  expect of_day(exactly(0), items, past).cost == between(50, 60)
}

test "items come out of estimated takings too" {
  items = [ItemSale { amount: 30, cost: exactly(20) }]
  expect of_day(between(10, 180), items, past).by_markup == between(0, 150)
}
