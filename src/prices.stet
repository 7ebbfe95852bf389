// What each item has cost since the count, and so what a day's till rolls and takings cost.
import ./money { Markups, Money, Range }
import ./records { Goods, Sold }
import ./sales { ItemSale, Sales }
import ./spelling
import ./terms { costs_of, is_costed }

// Nobody knows which delivery a sold unit came from, so an item's cost is a range.
pub type Prices {
  unit_costs: Map<Text, Range> = Map(),
  pub readonly arrived: ProofOnly<List<Goods>> = proof_only([]),
}
  claim every key: Text { terms.spans(@unit_costs.get(key), costs_of(@arrived, key)) }

pub fn empty() -> Prices {
  claim result.arrived == []

  Prices {}
}

// Returns what the goods cost.
pub fn Prices.receive(edit self, lines: [Goods]) -> Money {
  claim @arrived == old @arrived + lines
  claim result == terms.cost(lines)

  for at, goods in lines {
    invariant @arrived == old @arrived + lines[..at]
    invariant every key: Text { terms.spans(@unit_costs.get(key), costs_of(@arrived, key)) }

    key = spelling.key(goods.item)
    @unit_costs[key] = money.widened(@unit_costs.get(key), goods.unit_cost)
    @arrived = proof_only(@arrived + [goods])
  }

  lines.sum(goods => goods.unit_cost * goods.quantity)
}

spec fn is_priced(sale: ItemSale, sold: Sold, costs: [Money]) -> Bool {
  sale.amount == sold.amount
    and (sale.cost is none) == costs.is_empty()
    and (sale.cost?.low else 0) == terms.least(costs) * sold.quantity
    and (sale.cost?.high else 0) == terms.most(costs) * sold.quantity
}

fn Prices.priced(self, sold: Sold) -> ItemSale {
  claim is_priced(result, sold, costs_of(@arrived, spelling.key(sold.item)))

  unit_cost = @unit_costs.get(spelling.key(sold.item))
  ItemSale { amount: sold.amount, cost: unit_cost.map(cost => cost.times(sold.quantity)) }
}

// Returns each line of a day's rolls with its cost, and what the whole day's sales cost.
pub fn Prices.sales_of(
  self,
  takings: Range,
  rolls: [Sold],
  markups: Markups?,
) -> (List<ItemSale>, Sales) {
  claim is_costed(result.1, takings, rolls, @arrived, markups)

  items = rolls.map(sold => @priced(sold))

  proof sums_agree(items, rolls, @arrived)
  whole_day = sales.of_day(takings, items, markups)
  (items, whole_day)
}

proof fn sums_agree(items: [ItemSale], rolls: [Sold], arrived: [Goods]) {
  require items.size == rolls.size,
    every i in 0..rolls.size {
      is_priced(items[i], rolls[i], costs_of(arrived, spelling.key(rolls[i].item)))
    }

  claim items.sum(item => item.amount) == rolls.sum(sold => sold.amount)
  claim items.sum(item => item.costed_amount()) == terms.paid_by_item(rolls, arrived)
  claim items.sum(item => item.least_cost()) == terms.least_cost(rolls, arrived)
  claim items.sum(item => item.most_cost()) == terms.most_cost(rolls, arrived)
  claim items.sum(item => item.least_cost()) <= items.sum(item => item.most_cost())

  if rolls.size > 0 {
    sums_agree(items[..rolls.size - 1], rolls[..rolls.size - 1], arrived)
  }
}
