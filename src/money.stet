// Exact amounts, and ranges for those that aren't known exactly.
import json { Json }

pub type Money = Decimal(2)

// What's added to the cost to get the selling price, as a percentage of the cost.
pub type Percent = Decimal(2)
pub type Markup = Percent where 0 <= it <= 10_000

pub type Range { pub readonly low: Money, pub readonly high: Money }
  claim @low <= @high

pub Range is Json

pub fn exactly(amount: Money) -> Range { Range { low: amount, high: amount } }

pub fn between(a: Money, b: Money) -> Range { Range { low: min(a, b), high: max(a, b) } }

pub fn Range.width(self) -> Money { @high - @low }

pub fn Range.plus(self, other: Range) -> Range {
  Range { low: @low + other.low, high: @high + other.high }
}

// The least is left when the most is taken away.
pub fn Range.minus(self, other: Range) -> Range {
  Range { low: @low - other.high, high: @high - other.low }
}

pub fn Range.times(self, count: Size) -> Range { Range { low: @low * count, high: @high * count } }

pub fn Range.at_least(self, floor: Money) -> Range {
  Range { low: max(@low, floor), high: max(@high, floor) }
}

// Returns the smallest range that holds both `amount` and whatever was seen before it.
pub fn widened(seen: Range?, amount: Money) -> Range {
  range = seen else return exactly(amount)
  Range { low: min(range.low, amount), high: max(range.high, amount) }
}

pub data Markups { lowest: Markup, highest: Markup } where lowest <= highest
pub Markups is Json

// Returns what the goods cost that were sold for `takings`. It's rounded outward, so the exact cost
// at any of the markups is inside it. With no markup to go by, the goods may have cost anything up
// to what they were sold for.
pub fn cost_of_takings(takings: Range, markups: Markups?) -> Range {
  require takings.low >= 0
  claim 0 <= result.low and result.high <= takings.high
  claim if markups is some(past) {
    result.low.units * (10_000 + past.highest.units)
        <= takings.low.units * 10_000
        < (result.low.units + 1) * (10_000 + past.highest.units)
      and (result.high.units - 1) * (10_000 + past.lowest.units)
        < takings.high.units * 10_000
        <= result.high.units * (10_000 + past.lowest.units)
  }

  past = markups else return between(0, takings.high)
  Range {
    low: without_markup(takings.low, past.highest, :down),
    high: without_markup(takings.high, past.lowest, :up),
  }
}

fn without_markup(price: Money, markup: Markup, rounding: Round) -> Money {
  price.mul_div(10_000, 10_000 + markup.units, rounding) else panic("a cost is at most its price")
}

pub spec fn rounded_down(amount: Money, weight: Int, whole: Int) -> Int {
  if whole > 0 { (amount.units * weight).floor_div(whole) } else { 0 }
}

// The cents in part number `at` of an amount.
pub spec fn part_of(amount: Money, weights: [Int], at: Int) -> Int {
  spare = amount.units - weights.sum(weight => rounded_down(amount, weight, weights.sum()))
  rounded_down(amount, weights.get(at) else 0, weights.sum()) + if at < spare { 1 } else { 0 }
}

// Splits an amount by some weights. Each part is rounded down, and the spare cents go one each to
// the first parts.
pub fn apportion(amount: Money, weights: [Int]) -> List<Money> {
  require amount >= 0 and not weights.is_empty() and every weight in weights { weight > 0 }
  claim result.sum() == amount
  claim result.size == weights.size
  claim every at, part in result { part >= 0 and part.units == part_of(amount, weights, at) }

  whole = weights.sum()
  rounded = weights.map(
    weight => amount.units.mul_div(weight, whole, :floor) else panic("a part is at most the whole")
  )
  spare = amount.units - rounded.sum()
  parts =
    List.filled_by(weights.size, at => Money.units(rounded[at] + if at < spare { 1 } else { 0 }))
  proof each_loses_under_a_cent(amount, weights, whole, rounded)
  prove 0 <= spare <= weights.size
  proof spare_cents_are_given(rounded, spare, parts)
  parts
}

proof fn each_loses_under_a_cent(amount: Money, weights: [Int], whole: Int, rounded: [Int]) {
  require whole > 0 and rounded.size == weights.size
  require every at, weight in weights { rounded[at] == rounded_down(amount, weight, whole) }
  claim rounded.sum() == weights.sum(weight => rounded_down(amount, weight, whole))
  claim rounded.sum() * whole
    <= amount.units * weights.sum()
    <= (rounded.sum() + weights.size) * whole

  if weights.size > 0 {
    each_loses_under_a_cent(amount, weights[..weights.size - 1], whole, rounded[..weights.size - 1])
  }
}

proof fn spare_cents_are_given(rounded: [Int], spare: Int, parts: [Money]) {
  require spare >= 0 and parts.size == rounded.size
  require every at, part in parts {
    part.units == rounded[at] + if at < spare { 1 } else { 0 }
  }

  claim parts.sum().units == rounded.sum() + min(spare, parts.size)

  if parts.size > 0 {
    spare_cents_are_given(rounded[..parts.size - 1], spare, parts[..parts.size - 1])
  }
}
