// What the goods cost that a department sold in one day.
import json { Json }
import ./money { Markups, Money, Range }
import ./records { Amount }

// One line of a till roll. Its `cost` is none if no count or note says what the item cost.
pub data ItemSale { amount: Amount, cost: Range? }

pub data Sales {
  by_item: Money,    // The takings that are costed item by item.
  by_markup: Range,  // The rest of the takings.
  cost: Range,       // What the goods cost, for both.
}

pub Sales is Json

pub fn ItemSale.costed_amount(self) -> Money {
  if @cost is none { 0 } else { @amount }
}

pub fn ItemSale.least_cost(self) -> Money { @cost?.low else 0 }
pub fn ItemSale.most_cost(self) -> Money { @cost?.high else 0 }

// The takings include the items' money. If the items come to more, they're believed.
pub fn of_day(takings: Range, items: [ItemSale], markups: Markups?) -> Sales {
  // Each cent is costed in one way or the other, and never in both.
  claim result.by_item + result.by_markup.low == max(takings.low, items.sum(item => item.amount))
  claim result.by_item + result.by_markup.high == max(takings.high, items.sum(item => item.amount))

  by_item = items.sum(item => item.costed_amount())
  by_markup = takings.at_least(items.sum(item => item.amount)).minus(money.exactly(by_item))
  item_cost =
    money.between(items.sum(item => item.least_cost()), items.sum(item => item.most_cost()))
  Sales { by_item, by_markup, cost: item_cost.plus(money.cost_of_takings(by_markup, markups)) }
}
