// Compares a department's books from two lists of records, which say the same or differ by a sale.
// `sale_is_deducted_once` and `disagreeing_total_changes_nothing` both rest on these steps, and
// `removed_goods_never_enter` on `same_days`.
part of loss

// ## What the records say

spec fn has_same_goods(a: [Filed], b: [Filed], department: Str, day: Date) -> Bool {
  terms.has_record(a, department, day) == terms.has_record(b, department, day)
    and terms.delivered_on(a, department, day) == terms.delivered_on(b, department, day)
    and terms.estimated_on(a, department, day) == terms.estimated_on(b, department, day)
    and terms.removed_on(a, department, day) == terms.removed_on(b, department, day)
    and terms.taken_early(a, department, day) == terms.taken_early(b, department, day)
}

spec fn has_same_till(a: [Filed], b: [Filed], department: Str, day: Date) -> Bool {
  terms.sold_on(a, department, day) == terms.sold_on(b, department, day)
    and terms.takings_on(a, department, day) == terms.takings_on(b, department, day)
}

// Whether the two lists agree on all that a department's book is written from, apart from shares.
spec fn reads_the_same(a: [Filed], b: [Filed], department: Str, fire: Fire) -> Bool {
  terms.counts(a, department) == terms.counts(b, department)
    and terms.markups(a, department) == terms.markups(b, department)
    and has_same_estimates(a, b, department, fire)
    and every day: Date {
      has_same_goods(a, b, department, day) and has_same_till(a, b, department, day)
    }
}

// How one department's terms differ once `lines` are sold on `day`. For the others there are none.
spec fn differ_by_sale(a: [Filed], b: [Filed], department: Str, day: Date, lines: [Sold]) -> Bool {
  terms.counts(a, department) == terms.counts(b, department)
    and terms.markups(a, department) == terms.markups(b, department)
    and every each: Date { has_same_goods(a, b, department, each) }
    and every each: Date {
      if each != day or lines.is_empty() { has_same_till(a, b, department, each) }
    }
    and (lines.is_empty() or has_sale(a, b, department, day, lines))
}

spec fn has_sale(a: [Filed], b: [Filed], department: Str, day: Date, lines: [Sold]) -> Bool {
  is_permutation(terms.sold_on(b, department, day), terms.sold_on(a, department, day) + lines)
    and terms.taken_early(a, department, day) is none
    and terms.takings_on(a, department, day).last() is some(was)
    and terms.takings_on(b, department, day).last() is some(now)
    and now == was + lines.sum(sold => sold.amount)
}

// Whether a till roll or a day's takings is from after the count's day, or for another department.
spec fn spares_count_day(filed: Filed, count: When?, department: Str) -> Bool {
  last = count else return true
  match filed.record {
    :takings(took) => took.department != department or last.day < took.day
    :item_sales(roll) => roll.department != department or last.day < roll.day
    else => false
  }
}

// What a till roll, a day's takings or a total adds to the terms, wherever it's filed.
proof fn insertion(earlier: [Filed], extra: Filed, later: [Filed], department: Str, day: Date) {
  require extra.record is :takings(_) | :item_sales(_) | :takings_total(_)
  require extra.record is :takings_total(_)
    or spares_count_day(extra, terms.counted_at(earlier + later, department), department)

  spec without = earlier + later
  spec with_it = earlier + [extra] + later
  claim terms.has_record(with_it, department, day)
    == (terms.has_record(without, department, day) or terms.is_about(extra, department, day))
  claim terms.delivered_on(with_it, department, day) == terms.delivered_on(without, department, day)
  claim terms.estimated_on(with_it, department, day) == terms.estimated_on(without, department, day)
  claim terms.removed_on(with_it, department, day) == terms.removed_on(without, department, day)
  claim terms.taken_early(with_it, department, day) == terms.taken_early(without, department, day)

  spec count = terms.counted_at(without, department)
  spec sold_earlier =
    terms.since(earlier, count).flat_map(each => terms.sold_by(each, department, day))
  spec sold_later = terms.since(later, count).flat_map(each => terms.sold_by(each, department, day))
  claim terms.sold_on(without, department, day) == sold_earlier + sold_later
  claim terms.sold_on(with_it, department, day)
    == sold_earlier + terms.sold_by(extra, department, day) + sold_later

  spec taken_earlier =
    terms.since(earlier, count).flat_map(each => terms.taken_by(each, department, day))
  spec taken_later =
    terms.since(later, count).flat_map(each => terms.taken_by(each, department, day))
  claim terms.takings_on(without, department, day) == taken_earlier + taken_later
  claim terms.takings_on(with_it, department, day)
    == taken_earlier + terms.taken_by(extra, department, day) + taken_later

  prove terms.counts(with_it, department) == terms.counts(without, department)
  prove terms.since(without, count) == terms.since(earlier, count) + terms.since(later, count)
  prove terms.since(with_it, count)
    == terms.since(earlier, count) + terms.since([extra], count) + terms.since(later, count)
  prove terms.since([extra], count) == if terms.is_in_count(extra, count) { [] } else { [extra] }
  prove if terms.is_in_count(extra, count) {
    terms.sold_by(extra, department, day) == [] and terms.taken_by(extra, department, day) == []
  }
}

// ## One day

proof fn day_costs_more_by_the_sale(
  before: Entry,
  after: Entry,
  rolls: [Sold],
  more_rolls: [Sold],
  lines: [Sold],
  arrived: [Goods],
  markups: Markups?,
) {
  require terms.is_costed(before.sales, before.takings, rolls, arrived, markups)
  require terms.is_costed(after.sales, after.takings, more_rolls, arrived, markups)
  require is_permutation(more_rolls, rolls + lines)
  require terms.paid_by_item(lines, arrived) == lines.sum(sold => sold.amount)
  require after.takings.low == before.takings.low + lines.sum(sold => sold.amount)
  require after.takings.high == before.takings.high + lines.sum(sold => sold.amount)

  claim after.sales.cost.low == before.sales.cost.low + terms.least_cost(lines, arrived)
  claim after.sales.cost.high == before.sales.cost.high + terms.most_cost(lines, arrived)

  prove more_rolls.sum(sold => sold.amount)
    == rolls.sum(sold => sold.amount) + lines.sum(sold => sold.amount)
  prove terms.paid_by_item(more_rolls, arrived)
    == terms.paid_by_item(rolls, arrived) + terms.paid_by_item(lines, arrived)
  prove terms.least_cost(more_rolls, arrived)
    == terms.least_cost(rolls, arrived) + terms.least_cost(lines, arrived)
  prove terms.most_cost(more_rolls, arrived)
    == terms.most_cost(rolls, arrived) + terms.most_cost(lines, arrived)
  prove after.sales.by_markup == before.sales.by_markup
}

proof fn same_takings(
  before: Entry,
  after: Entry,
  recorded: Money?,
  shared: Range?,
  has_sales: Bool,
  early: [Money]?,
  usual: Range?,
  new_usual: Range?,
  shop: Shop,
) {
  require book.are_takings(
    before.takings_are, before.takings, before.day, recorded, shared, has_sales, early, usual, shop,
  )
  require book.are_takings(
    after.takings_are, after.takings, before.day, recorded, shared, has_sales, early, new_usual,
    shop,
  )
  require usual == new_usual
    or recorded is not none
    or shared is not none
    or book.is_closed(before.day, has_sales, early, shop)
  claim after.takings == before.takings and after.takings_are == before.takings_are
}

// ## One book

spec fn costs_more(before: Entry, after: Entry, least: Money, most: Money) -> Bool {
  after.delivered == before.delivered
    and after.without_note == before.without_note
    and after.removed == before.removed
    and after.removed_in_doubt == before.removed_in_doubt
    and after.leeway == before.leeway
    and after.takings_are == before.takings_are
    and after.sales.cost.low == before.sales.cost.low + least
    and after.sales.cost.high == before.sales.cost.high + most
}

proof fn balances_fall(
  opening: Money,
  before: [Entry],
  after: [Entry],
  on: Int,
  least: Money,
  most: Money,
) {
  require before.size == after.size and least >= 0 and most >= 0 and on >= 0
  require every i in 0..before.size {
    if i == on {
      costs_more(before[i], after[i], least, most)
    } else {
      costs_more(before[i], after[i], 0, 0)
    }
  }

  spec fall = book.low_after(opening, before) - book.low_after(opening, after)
  spec was = book.high_after(opening, before)
  spec now = book.high_after(opening, after)
  spec sold = if on < before.size { least } else { 0 }
  claim now.balance <= was.balance and now.dropped >= was.dropped
  claim was.balance - now.balance + now.dropped - was.dropped <= sold
  claim if every i in on..after.size { book.high_after(opening, after[..i + 1]).balance > 0 } {
    now.balance == was.balance - sold
  }

  claim 0 <= fall <= if on < before.size { most } else { 0 }
  claim if on < before.size and every entry in before { entry.takings_are is not :unknown } {
    fall == most
  }

  if before.size > 0 {
    balances_fall(opening, before[..before.size - 1], after[..after.size - 1], on, least, most)
  }
}

proof fn same_days(
  a: [Filed],
  b: [Filed],
  shares: [Share],
  department: Str,
  fire: Fire,
  first: [Date],
  second: [Date],
) {
  require terms.counts(a, department) == terms.counts(b, department)
  require every each: Date { has_same_goods(a, b, department, each) }
  require terms.are_book_days(first, a, shares, department, fire)
    and terms.are_book_days(second, b, shares, department, fire)
  claim first == second
  claim every n in 0..=first.size {
    terms.arrived(a, department, first[..n]) == terms.arrived(b, department, first[..n])
  }

  prove every day: Date {
    terms.has_begun(a, shares, department, day) == terms.has_begun(b, shares, department, day)
  }

  same_members_sorted(first, second, (x, y) => x < y)
}

proof fn no_day_is_unknown(
  records: [Filed],
  shares: [Share],
  department: Str,
  shop: Shop,
  rolled: Book,
) {
  require book.is_written(rolled, records, shares, department, shop)
  require needs_no_estimate(records, shares, department, shop)
    or not terms.whole_days(records, department, shop.fire).is_empty()
  claim every entry in rolled.days { entry.takings_are is not :unknown }

  prove every i in 0..rolled.days.size { rolled.days[i].takings_are is not :unknown }
}

proof fn same_removals(
  a: [Filed],
  b: [Filed],
  shares: [Share],
  department: Str,
  shop: Shop,
  before: Book,
  after: Book,
) {
  require book.is_written(before, a, shares, department, shop)
    and book.is_written(after, b, shares, department, shop)
  require terms.counts(a, department) == terms.counts(b, department)
    and before.dates() == after.dates()
  require every each: Date { has_same_goods(a, b, department, each) }

  spec is_same = every i in 0..before.days.size {
    after.days[i].removed == before.days[i].removed
      and after.days[i].removed_in_doubt == before.days[i].removed_in_doubt
      and after.days[i].leeway == before.days[i].leeway
  }

  claim is_same

  prove every first: List<Movements>, second: List<Movements> {
    if book.are_movements(first, a, department, before.dates())
        and book.are_movements(second, b, department, before.dates())
        and book.has_removals(before.days, terms.counted(a, department), first)
        and book.has_removals(after.days, terms.counted(a, department), second) {
      is_same
    }
  } by {
    prove every i in 0..first.size { first[i] == second[i] }
  }
}

proof fn stock_falls(
  a: [Filed],
  b: [Filed],
  shares: [Share],
  department: Str,
  shop: Shop,
  day: Date,
  lines: [Sold],
  on: Int,
  arrived: [Goods],
  before: Book,
  after: Book,
) {
  require book.is_written(before, a, shares, department, shop)
    and book.is_written(after, b, shares, department, shop)
  require differ_by_sale(a, b, department, day, lines)
  require needs_no_estimate(a, shares, department, shop)
    or has_same_estimates(a, b, department, shop.fire)
  require on >= 0
    and (lines.is_empty()
      or (on < before.days.size
        and before.dates()[on] == day
        and arrived == terms.arrived(a, department, before.dates()[..on + 1])))
  require terms.paid_by_item(lines, arrived) == lines.sum(sold => sold.amount)

  spec least = terms.least_cost(lines, arrived)
  spec most = terms.most_cost(lines, arrived)
  claim before.stock.high - least <= after.stock.high <= before.stock.high
  claim after.stock.high == before.stock.high - least or runs_out(after, on)
  claim before.stock.low - most <= after.stock.low <= before.stock.low
  claim if needs_no_estimate(a, shares, department, shop)
      or not terms.whole_days(a, department, shop.fire).is_empty() {
    after.stock.low == max(before.stock.low - most, 0)
  }

  same_days(a, b, shares, department, shop.fire, before.dates(), after.dates())
  same_removals(a, b, shares, department, shop, before, after)
  prove after.markups == before.markups
  prove if has_same_estimates(a, b, department, shop.fire) {
    after.usual_takings == before.usual_takings
  }

  prove every i in 0..before.days.size {
    if i == on and not lines.is_empty() {
      costs_more(before.days[i], after.days[i], least, most)
    } else {
      costs_more(before.days[i], after.days[i], 0, 0)
    }
  } by {
    spec date = before.dates()[i]
    spec so_far = terms.arrived(a, department, before.dates()[..i + 1])
    prove before.days[i].day == date and after.days[i].day == date
    prove has_same_goods(a, b, department, date)
    prove book.is_entered(
      before.days[i],
      so_far,
      a,
      shares,
      department,
      before.usual_takings,
      before.markups,
      shop,
    )
    prove book.is_entered(
      after.days[i],
      so_far,
      b,
      shares,
      department,
      after.usual_takings,
      before.markups,
      shop,
    )
    prove before.dates().has(date)
    prove terms.has_begun(a, shares, department, date) and date <= shop.fire.day
    prove if i != on and not lines.is_empty() { date != day }
    if i == on and not lines.is_empty() {
      day_costs_more_by_the_sale(
        before.days[i],
        after.days[i],
        terms.sold_on(a, department, date),
        terms.sold_on(b, department, date),
        lines,
        so_far,
        before.markups,
      )
    } else {
      prove has_same_till(a, b, department, date)
      same_takings(
        before.days[i],
        after.days[i],
        terms.takings_on(a, department, date).last(),
        terms.shared_on(shares, date),
        not terms.sold_on(a, department, date).is_empty(),
        terms.taken_early(a, department, date),
        before.usual_takings,
        after.usual_takings,
        shop,
      )
      day_costs_more_by_the_sale(
        before.days[i],
        after.days[i],
        terms.sold_on(a, department, date),
        terms.sold_on(b, department, date),
        [],
        so_far,
        before.markups,
      )
    }
  }

  prove if needs_no_estimate(a, shares, department, shop)
      or not terms.whole_days(a, department, shop.fire).is_empty() {
    every entry in before.days { entry.takings_are is not :unknown }
  } by {
    no_day_is_unknown(a, shares, department, shop, before)
  }

  balances_fall(terms.cost(terms.counted(a, department)), before.days, after.days, on, least, most)
}

proof fn same_stock(
  a: [Filed],
  b: [Filed],
  shares: [Share],
  department: Str,
  shop: Shop,
  before: Book,
  after: Book,
) {
  require book.is_written(before, a, shares, department, shop)
    and book.is_written(after, b, shares, department, shop)
  require reads_the_same(a, b, department, shop.fire)
  claim after.stock == before.stock

  // With no lines sold, the stock falls by nothing, whichever day is named.
  stock_falls(a, b, shares, department, shop, shop.fire.day, [], 0, [], before, after)
}
