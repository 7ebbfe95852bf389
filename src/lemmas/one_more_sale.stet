// The steps from one more sale in the records to its cost in the loss, for `sale_is_deducted_once`.
part of loss

// How one department's terms differ once `lines` are sold on `day`. For the others there are none.
spec fn differ_by_sale(a: [Filed], b: [Filed], department: Str, day: Date, lines: [Sold]) -> Bool {
  terms.counts(a, department) == terms.counts(b, department)
    and terms.markups(a, department) == terms.markups(b, department)
    and every each: Date { has_same_goods(a, b, department, each) }
    and every each: Date {
      if each != day or lines.is_empty() { has_same_till(a, b, department, each) }
    }
    and (lines.is_empty() or has_sale(a, b, department, day, lines))
}

spec fn has_same_goods(a: [Filed], b: [Filed], department: Str, day: Date) -> Bool {
  terms.has_record(a, department, day) == terms.has_record(b, department, day)
    and terms.delivered_on(a, department, day) == terms.delivered_on(b, department, day)
    and terms.estimated_on(a, department, day) == terms.estimated_on(b, department, day)
    and terms.removed_on(a, department, day) == terms.removed_on(b, department, day)
    and terms.taken_early(a, department, day) == terms.taken_early(b, department, day)
}

spec fn has_same_till(a: [Filed], b: [Filed], department: Str, day: Date) -> Bool {
  terms.sold_on(a, department, day) == terms.sold_on(b, department, day)
    and terms.takings_on(a, department, day) == terms.takings_on(b, department, day)
}

spec fn has_sale(a: [Filed], b: [Filed], department: Str, day: Date, lines: [Sold]) -> Bool {
  is_permutation(terms.sold_on(b, department, day), terms.sold_on(a, department, day) + lines)
    and terms.taken_early(a, department, day) is none
    and terms.takings_on(a, department, day).last() is some(was)
    and terms.takings_on(b, department, day).last() is some(now)
    and now == was + lines.sum(sold => sold.amount)
}

// ## One day

proof fn day_costs_more_by_the_sale(
  before: Entry,
  after: Entry,
  rolls: [Sold],
  more_rolls: [Sold],
  lines: [Sold],
  arrived: [Goods],
  markups: Markups?,
) {
  require terms.is_costed(before.sales, before.takings, rolls, arrived, markups)
  require terms.is_costed(after.sales, after.takings, more_rolls, arrived, markups)
  require is_permutation(more_rolls, rolls + lines)
  require terms.paid_by_item(lines, arrived) == lines.sum(sold => sold.amount)
  require after.takings.low == before.takings.low + lines.sum(sold => sold.amount)
  require after.takings.high == before.takings.high + lines.sum(sold => sold.amount)

  claim after.sales.cost.low == before.sales.cost.low + terms.least_cost(lines, arrived)
  claim after.sales.cost.high == before.sales.cost.high + terms.most_cost(lines, arrived)

  prove more_rolls.sum(sold => sold.amount)
    == rolls.sum(sold => sold.amount) + lines.sum(sold => sold.amount)
  prove terms.paid_by_item(more_rolls, arrived)
    == terms.paid_by_item(rolls, arrived) + terms.paid_by_item(lines, arrived)
  prove terms.least_cost(more_rolls, arrived)
    == terms.least_cost(rolls, arrived) + terms.least_cost(lines, arrived)
  prove terms.most_cost(more_rolls, arrived)
    == terms.most_cost(rolls, arrived) + terms.most_cost(lines, arrived)
  prove after.sales.by_markup == before.sales.by_markup
}

proof fn same_takings(
  before: Entry,
  after: Entry,
  recorded: Money?,
  shared: Range?,
  has_sales: Bool,
  early: [Money]?,
  usual: Range?,
  new_usual: Range?,
  shop: Shop,
) {
  require book.are_takings(
    before.takings_are, before.takings, before.day, recorded, shared, has_sales, early, usual, shop,
  )
  require book.are_takings(
    after.takings_are, after.takings, before.day, recorded, shared, has_sales, early, new_usual,
    shop,
  )
  require usual == new_usual
    or recorded is not none
    or shared is not none
    or book.is_closed(before.day, has_sales, early, shop)
  claim after.takings == before.takings and after.takings_are == before.takings_are
}

// ## One book

spec fn costs_more(before: Entry, after: Entry, least: Money, most: Money) -> Bool {
  after.delivered == before.delivered
    and after.without_note == before.without_note
    and after.removed == before.removed
    and after.removed_in_doubt == before.removed_in_doubt
    and after.leeway == before.leeway
    and after.takings_are == before.takings_are
    and after.sales.cost.low == before.sales.cost.low + least
    and after.sales.cost.high == before.sales.cost.high + most
}

proof fn balances_fall(
  opening: Money,
  before: [Entry],
  after: [Entry],
  on: Int,
  least: Money,
  most: Money,
) {
  require before.size == after.size and least >= 0 and most >= 0 and on >= 0
  require every i in 0..before.size {
    if i == on {
      costs_more(before[i], after[i], least, most)
    } else {
      costs_more(before[i], after[i], 0, 0)
    }
  }

  spec fall = book.low_after(opening, before) - book.low_after(opening, after)
  spec was = book.high_after(opening, before)
  spec now = book.high_after(opening, after)
  spec sold = if on < before.size { least } else { 0 }
  claim now.balance <= was.balance and now.dropped >= was.dropped
  claim was.balance - now.balance + now.dropped - was.dropped <= sold
  claim if every i in on..after.size { book.high_after(opening, after[..i + 1]).balance > 0 } {
    now.balance == was.balance - sold
  }

  claim 0 <= fall <= if on < before.size { most } else { 0 }
  claim if on < before.size and every entry in before { entry.takings_are is not :unknown } {
    fall == most
  }

  if before.size > 0 {
    balances_fall(opening, before[..before.size - 1], after[..after.size - 1], on, least, most)
  }
}

proof fn same_days(
  a: [Filed],
  b: [Filed],
  shares: [Share],
  department: Str,
  fire: Fire,
  first: [Date],
  second: [Date],
) {
  require terms.counts(a, department) == terms.counts(b, department)
  require every each: Date { has_same_goods(a, b, department, each) }
  require terms.are_book_days(first, a, shares, department, fire)
    and terms.are_book_days(second, b, shares, department, fire)
  claim first == second
  claim every n in 0..=first.size {
    terms.arrived(a, department, first[..n]) == terms.arrived(b, department, first[..n])
  }

  prove every day: Date {
    terms.has_begun(a, shares, department, day) == terms.has_begun(b, shares, department, day)
  }

  same_members_sorted(first, second, (x, y) => x < y)
}

proof fn no_day_is_unknown(
  records: [Filed],
  shares: [Share],
  department: Str,
  shop: Shop,
  rolled: Book,
) {
  require book.is_written(rolled, records, shares, department, shop)
  require needs_no_estimate(records, shares, department, shop)
    or not terms.whole_days(records, department, shop.fire).is_empty()
  claim every entry in rolled.days { entry.takings_are is not :unknown }

  prove every i in 0..rolled.days.size { rolled.days[i].takings_are is not :unknown }
}

proof fn same_removals(
  a: [Filed],
  b: [Filed],
  shares: [Share],
  department: Str,
  shop: Shop,
  before: Book,
  after: Book,
) {
  require book.is_written(before, a, shares, department, shop)
    and book.is_written(after, b, shares, department, shop)
  require terms.counts(a, department) == terms.counts(b, department)
    and before.dates() == after.dates()
  require every each: Date { has_same_goods(a, b, department, each) }

  spec is_same = every i in 0..before.days.size {
    after.days[i].removed == before.days[i].removed
      and after.days[i].removed_in_doubt == before.days[i].removed_in_doubt
      and after.days[i].leeway == before.days[i].leeway
  }

  claim is_same

  prove every first: List<Movements>, second: List<Movements> {
    if book.are_movements(first, a, department, before.dates())
        and book.are_movements(second, b, department, before.dates())
        and book.has_removals(before.days, terms.counted(a, department), first)
        and book.has_removals(after.days, terms.counted(a, department), second) {
      is_same
    }
  } by {
    prove every i in 0..first.size { first[i] == second[i] }
  }
}

proof fn stock_falls(
  a: [Filed],
  b: [Filed],
  shares: [Share],
  department: Str,
  shop: Shop,
  day: Date,
  lines: [Sold],
  on: Int,
  arrived: [Goods],
  before: Book,
  after: Book,
) {
  require book.is_written(before, a, shares, department, shop)
    and book.is_written(after, b, shares, department, shop)
  require differ_by_sale(a, b, department, day, lines)
  require needs_no_estimate(a, shares, department, shop)
    or has_same_estimates(a, b, department, shop.fire)
  require on >= 0
    and (lines.is_empty()
      or (on < before.days.size
        and before.dates()[on] == day
        and arrived == terms.arrived(a, department, before.dates()[..on + 1])))
  require terms.paid_by_item(lines, arrived) == lines.sum(sold => sold.amount)

  spec least = terms.least_cost(lines, arrived)
  spec most = terms.most_cost(lines, arrived)
  claim before.stock.high - least <= after.stock.high <= before.stock.high
  claim after.stock.high == before.stock.high - least or runs_out(after, on)
  claim before.stock.low - most <= after.stock.low <= before.stock.low
  claim if needs_no_estimate(a, shares, department, shop)
      or not terms.whole_days(a, department, shop.fire).is_empty() {
    after.stock.low == max(before.stock.low - most, 0)
  }

  same_days(a, b, shares, department, shop.fire, before.dates(), after.dates())
  same_removals(a, b, shares, department, shop, before, after)
  prove after.markups == before.markups
  prove if has_same_estimates(a, b, department, shop.fire) {
    after.usual_takings == before.usual_takings
  }

  prove every i in 0..before.days.size {
    if i == on and not lines.is_empty() {
      costs_more(before.days[i], after.days[i], least, most)
    } else {
      costs_more(before.days[i], after.days[i], 0, 0)
    }
  } by {
    spec date = before.dates()[i]
    spec so_far = terms.arrived(a, department, before.dates()[..i + 1])
    prove before.days[i].day == date and after.days[i].day == date
    prove has_same_goods(a, b, department, date)
    prove book.is_entered(
      before.days[i],
      so_far,
      a,
      shares,
      department,
      before.usual_takings,
      before.markups,
      shop,
    )
    prove book.is_entered(
      after.days[i],
      so_far,
      b,
      shares,
      department,
      after.usual_takings,
      before.markups,
      shop,
    )
    prove before.dates().has(date)
    prove terms.has_begun(a, shares, department, date) and date <= shop.fire.day
    prove if i != on and not lines.is_empty() { date != day }
    if i == on and not lines.is_empty() {
      day_costs_more_by_the_sale(
        before.days[i],
        after.days[i],
        terms.sold_on(a, department, date),
        terms.sold_on(b, department, date),
        lines,
        so_far,
        before.markups,
      )
    } else {
      prove has_same_till(a, b, department, date)
      same_takings(
        before.days[i],
        after.days[i],
        terms.takings_on(a, department, date).last(),
        terms.shared_on(shares, date),
        not terms.sold_on(a, department, date).is_empty(),
        terms.taken_early(a, department, date),
        before.usual_takings,
        after.usual_takings,
        shop,
      )
      day_costs_more_by_the_sale(
        before.days[i],
        after.days[i],
        terms.sold_on(a, department, date),
        terms.sold_on(b, department, date),
        [],
        so_far,
        before.markups,
      )
    }
  }

  prove if needs_no_estimate(a, shares, department, shop)
      or not terms.whole_days(a, department, shop.fire).is_empty() {
    every entry in before.days { entry.takings_are is not :unknown }
  } by {
    no_day_is_unknown(a, shares, department, shop, before)
  }

  balances_fall(terms.cost(terms.counted(a, department)), before.days, after.days, on, least, most)
}

// ## The records

proof fn terms_differ(
  earlier: [Filed],
  took: Filed,
  raised: Filed,
  later: [Filed],
  roll: Filed,
  sale: ItemSales,
  at: Int,
  a: [Filed],
  b: [Filed],
  department: Str,
  fire: Fire,
) {
  require is_sale(took, raised, roll, sale)
  require a == earlier + [took] + later and adds(earlier + [raised] + later, roll, at, b)
  require terms.takings_on(a, sale.department, sale.day).size == 1
  require terms.is_after_count_day(a, sale.department, sale.day)
  claim differ_by_sale(
    a,
    b,
    department,
    sale.day,
    if department == sale.department { sale.lines } else { [] },
  )
  claim if department != sale.department { has_same_estimates(a, b, department, fire) }

  spec middle = earlier + [raised] + later
  prove middle == middle[..at] + middle[at..]
  prove terms.counts(a, department)
    == terms.counts(middle, department)
    == terms.counts(b, department)
  prove terms.counts(earlier + later, department) == terms.counts(a, department)
  prove every filed in [took, raised, roll] {
    spares_count_day(filed, terms.counted_at(a, department), department)
  }

  prove terms.markups(a, department)
    == terms.markups(middle, department)
    == terms.markups(b, department)
  prove if department != sale.department {
    terms.whole_days(a, department, fire)
      == terms.whole_days(middle, department, fire)
      == terms.whole_days(b, department, fire)
  }

  prove every day: Date { has_same_goods(a, b, department, day) } by {
    insertion(earlier, took, later, department, day)
    insertion(earlier, raised, later, department, day)
    insertion(middle[..at], roll, middle[at..], department, day)
  }

  prove every day: Date {
    if day != sale.day or department != sale.department or sale.lines.is_empty() {
      has_same_till(a, b, department, day)
    }
  } by {
    insertion(earlier, took, later, department, day)
    insertion(earlier, raised, later, department, day)
    insertion(middle[..at], roll, middle[at..], department, day)
  }

  prove if department == sale.department { has_sale(a, b, department, sale.day, sale.lines) } by {
    insertion(earlier, took, later, department, sale.day)
    insertion(earlier, raised, later, department, sale.day)
    insertion(middle[..at], roll, middle[at..], department, sale.day)
  }
}

// Whether a till roll or a day's takings is from after the count's day, or for another department.
spec fn spares_count_day(filed: Filed, count: When?, department: Str) -> Bool {
  last = count else return true
  match filed.record {
    :takings(took) => took.department != department or last.day < took.day
    :item_sales(roll) => roll.department != department or last.day < roll.day
    else => false
  }
}

// What a till roll, a day's takings or a total adds to the terms, wherever it's filed.
proof fn insertion(earlier: [Filed], extra: Filed, later: [Filed], department: Str, day: Date) {
  require extra.record is :takings(_) | :item_sales(_) | :takings_total(_)
  require extra.record is :takings_total(_)
    or spares_count_day(extra, terms.counted_at(earlier + later, department), department)

  spec without = earlier + later
  spec with_it = earlier + [extra] + later
  claim terms.has_record(with_it, department, day)
    == (terms.has_record(without, department, day) or terms.is_about(extra, department, day))
  claim terms.delivered_on(with_it, department, day) == terms.delivered_on(without, department, day)
  claim terms.estimated_on(with_it, department, day) == terms.estimated_on(without, department, day)
  claim terms.removed_on(with_it, department, day) == terms.removed_on(without, department, day)
  claim terms.taken_early(with_it, department, day) == terms.taken_early(without, department, day)

  spec count = terms.counted_at(without, department)
  spec sold_earlier =
    terms.since(earlier, count).flat_map(each => terms.sold_by(each, department, day))
  spec sold_later = terms.since(later, count).flat_map(each => terms.sold_by(each, department, day))
  claim terms.sold_on(without, department, day) == sold_earlier + sold_later
  claim terms.sold_on(with_it, department, day)
    == sold_earlier + terms.sold_by(extra, department, day) + sold_later

  spec taken_earlier =
    terms.since(earlier, count).flat_map(each => terms.taken_by(each, department, day))
  spec taken_later =
    terms.since(later, count).flat_map(each => terms.taken_by(each, department, day))
  claim terms.takings_on(without, department, day) == taken_earlier + taken_later
  claim terms.takings_on(with_it, department, day)
    == taken_earlier + terms.taken_by(extra, department, day) + taken_later

  prove terms.counts(with_it, department) == terms.counts(without, department)
  prove terms.since(without, count) == terms.since(earlier, count) + terms.since(later, count)
  prove terms.since(with_it, count)
    == terms.since(earlier, count) + terms.since([extra], count) + terms.since(later, count)
  prove terms.since([extra], count) == if terms.is_in_count(extra, count) { [] } else { [extra] }
  prove if terms.is_in_count(extra, count) {
    terms.sold_by(extra, department, day) == [] and terms.taken_by(extra, department, day) == []
  }
}

proof fn sale_reaches_the_book(
  earlier: [Filed],
  took: Filed,
  raised: Filed,
  later: [Filed],
  roll: Filed,
  sale: ItemSales,
  at: Int,
  without: [Filed],
  with_it: [Filed],
  department: Str,
  fire: Fire,
) {
  require is_sale(took, raised, roll, sale)
  require is_for_book(took, fire) and is_for_book(raised, fire) and is_for_book(roll, fire)
  require without == earlier + [took] + later
    and adds(earlier + [raised] + later, roll, at, with_it)

  spec a = for_book(without, fire)
  spec b = for_book(with_it, fire)

  require terms.takings_on(a, sale.department, sale.day).size == 1
  require terms.is_after_count_day(a, sale.department, sale.day)

  claim differ_by_sale(
    a,
    b,
    department,
    sale.day,
    if department == sale.department { sale.lines } else { [] },
  )
  claim if department != sale.department { has_same_estimates(a, b, department, fire) }

  spec middle = earlier + [raised] + later
  prove middle == middle[..at] + middle[at..]
  prove for_book(middle, fire) == for_book(earlier, fire) + [raised] + for_book(later, fire)
  prove for_book(middle, fire) == for_book(middle[..at], fire) + for_book(middle[at..], fire)
  prove b == for_book(middle[..at], fire) + [roll] + for_book(middle[at..], fire)
  terms_differ(
    for_book(earlier, fire),
    took,
    raised,
    for_book(later, fire),
    roll,
    sale,
    for_book(middle[..at], fire).size,
    a,
    b,
    department,
    fire,
  )
}

proof fn sale_leaves_the_salvage(
  earlier: [Filed],
  took: Filed,
  raised: Filed,
  later: [Filed],
  roll: Filed,
  sale: ItemSales,
  at: Int,
  without: [Filed],
  with_it: [Filed],
) {
  require is_sale(took, raised, roll, sale)
  require without == earlier + [took] + later
    and adds(earlier + [raised] + later, roll, at, with_it)
  claim with_it.sum(filed => salvage_value(filed)) == without.sum(filed => salvage_value(filed))
}

// ## The whole shop

proof fn one_department_falls(before: [Department], after: [Department], which: Int) {
  require before.size == after.size and which >= 0
  require every i in 0..before.size { i == which or after[i].claimable == before[i].claimable }
  claim before.sum(each => each.claimable.low) - after.sum(each => each.claimable.low)
    == if which < before.size {
      before[which].claimable.low - after[which].claimable.low
    } else {
      0
    }

  claim before.sum(each => each.claimable.high) - after.sum(each => each.claimable.high)
    == if which < before.size {
      before[which].claimable.high - after[which].claimable.high
    } else {
      0
    }

  if before.size > 0 {
    one_department_falls(before[..before.size - 1], after[..after.size - 1], which)
  }
}

proof fn loss_falls(
  shop: Shop,
  disallowed: [Disallowed],
  a: [Filed],
  b: [Filed],
  splits: [Split],
  new_splits: [Split],
  sale: ItemSales,
  which: Int,
  days: [Date],
  on: Int,
  before: Assessment,
  after: Assessment,
) {
  require is_totaled(before, shop, a, splits, disallowed)
    and is_totaled(after, shop, b, new_splits, disallowed)
  require before.salvage == after.salvage and 0 <= which < shop.departments.size
  require every i, name in shop.departments { (name == sale.department) == (i == which) }
  require every name in shop.departments {
    terms.shares_for(new_splits, name) == terms.shares_for(splits, name)
  }

  spec shares = terms.shares_for(splits, sale.department)

  require terms.are_book_days(days, a, shares, sale.department, shop.fire)
    and days.get(on) == sale.day
  require every name: Text {
    differ_by_sale(a, b, name, sale.day, if name == sale.department { sale.lines } else { [] })
      and (name == sale.department or has_same_estimates(a, b, name, shop.fire))
  }

  spec arrived = terms.arrived(a, sale.department, days[..on + 1])

  require terms.paid_by_item(sale.lines, arrived) == sale.lines.sum(sold => sold.amount)
  require needs_no_estimate(a, shares, sale.department, shop)
    or has_same_estimates(a, b, sale.department, shop.fire)

  claim takes_off(
    before,
    after,
    which,
    terms.least_cost(sale.lines, arrived),
    terms.most_cost(sale.lines, arrived),
    needs_no_estimate(a, shares, sale.department, shop)
      or not terms.whole_days(a, sale.department, shop.fire).is_empty(),
    runs_out(book.roll_forward(sale.department, b, new_splits, shop), on),
  )

  prove every i in 0..shop.departments.size {
    i == which or after.departments[i].claimable == before.departments[i].claimable
  } by {
    spec name = shop.departments[i]
    if i != which {
      stock_falls(
        a,
        b,
        terms.shares_for(splits, name),
        name,
        shop,
        sale.day,
        [],
        0,
        [],
        book.roll_forward(name, a, splits, shop),
        book.roll_forward(name, b, new_splits, shop),
      )
    }
  }

  prove before.departments[which].department == sale.department
    and after.departments[which].department == sale.department
  spec first = book.roll_forward(sale.department, a, splits, shop)
  same_days(a, a, shares, sale.department, shop.fire, days, first.dates())
  stock_falls(
    a,
    b,
    shares,
    sale.department,
    shop,
    sale.day,
    sale.lines,
    on,
    arrived,
    first,
    book.roll_forward(sale.department, b, new_splits, shop),
  )
  one_department_falls(before.departments, after.departments, which)
}
