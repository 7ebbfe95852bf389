// The steps from one more sale in the records to its cost in the loss, for `sale_is_deducted_once`.
// Those that compare the two books are in two_books.stet.
part of loss

// ## The records

proof fn terms_differ(
  earlier: [Filed],
  took: Filed,
  raised: Filed,
  later: [Filed],
  roll: Filed,
  sale: ItemSales,
  at: Int,
  a: [Filed],
  b: [Filed],
  department: Str,
  fire: Fire,
) {
  require is_sale(took, raised, roll, sale)
  require a == earlier + [took] + later and adds(earlier + [raised] + later, roll, at, b)
  require terms.takings_on(a, sale.department, sale.day).size == 1
  require terms.is_after_count_day(a, sale.department, sale.day)
  claim differ_by_sale(
    a,
    b,
    department,
    sale.day,
    if department == sale.department { sale.lines } else { [] },
  )
  claim if department != sale.department { has_same_estimates(a, b, department, fire) }

  spec middle = earlier + [raised] + later
  prove middle == middle[..at] + middle[at..]
  prove terms.counts(a, department)
    == terms.counts(middle, department)
    == terms.counts(b, department)
  prove terms.counts(earlier + later, department) == terms.counts(a, department)
  prove every filed in [took, raised, roll] {
    spares_count_day(filed, terms.counted_at(a, department), department)
  }

  prove terms.markups(a, department)
    == terms.markups(middle, department)
    == terms.markups(b, department)
  prove if department != sale.department {
    terms.whole_days(a, department, fire)
      == terms.whole_days(middle, department, fire)
      == terms.whole_days(b, department, fire)
  }

  prove every day: Date { has_same_goods(a, b, department, day) } by {
    insertion(earlier, took, later, department, day)
    insertion(earlier, raised, later, department, day)
    insertion(middle[..at], roll, middle[at..], department, day)
  }

  prove every day: Date {
    if day != sale.day or department != sale.department or sale.lines.is_empty() {
      has_same_till(a, b, department, day)
    }
  } by {
    insertion(earlier, took, later, department, day)
    insertion(earlier, raised, later, department, day)
    insertion(middle[..at], roll, middle[at..], department, day)
  }

  prove if department == sale.department { has_sale(a, b, department, sale.day, sale.lines) } by {
    insertion(earlier, took, later, department, sale.day)
    insertion(earlier, raised, later, department, sale.day)
    insertion(middle[..at], roll, middle[at..], department, sale.day)
  }
}

proof fn sale_reaches_the_book(
  earlier: [Filed],
  took: Filed,
  raised: Filed,
  later: [Filed],
  roll: Filed,
  sale: ItemSales,
  at: Int,
  without: [Filed],
  with_it: [Filed],
  department: Str,
  fire: Fire,
) {
  require is_sale(took, raised, roll, sale)
  require is_for_book(took, fire) and is_for_book(raised, fire) and is_for_book(roll, fire)
  require without == earlier + [took] + later
    and adds(earlier + [raised] + later, roll, at, with_it)

  spec a = for_book(without, fire)
  spec b = for_book(with_it, fire)

  require terms.takings_on(a, sale.department, sale.day).size == 1
  require terms.is_after_count_day(a, sale.department, sale.day)

  claim differ_by_sale(
    a,
    b,
    department,
    sale.day,
    if department == sale.department { sale.lines } else { [] },
  )
  claim if department != sale.department { has_same_estimates(a, b, department, fire) }

  spec middle = earlier + [raised] + later
  prove middle == middle[..at] + middle[at..]
  prove for_book(middle, fire) == for_book(earlier, fire) + [raised] + for_book(later, fire)
  prove for_book(middle, fire) == for_book(middle[..at], fire) + for_book(middle[at..], fire)
  prove b == for_book(middle[..at], fire) + [roll] + for_book(middle[at..], fire)
  terms_differ(
    for_book(earlier, fire),
    took,
    raised,
    for_book(later, fire),
    roll,
    sale,
    for_book(middle[..at], fire).size,
    a,
    b,
    department,
    fire,
  )
}

proof fn sale_leaves_the_salvage(
  earlier: [Filed],
  took: Filed,
  raised: Filed,
  later: [Filed],
  roll: Filed,
  sale: ItemSales,
  at: Int,
  without: [Filed],
  with_it: [Filed],
) {
  require is_sale(took, raised, roll, sale)
  require without == earlier + [took] + later
    and adds(earlier + [raised] + later, roll, at, with_it)
  claim with_it.sum(filed => salvage_value(filed)) == without.sum(filed => salvage_value(filed))
}

// ## The whole shop

proof fn one_department_falls(before: [Department], after: [Department], which: Int) {
  require before.size == after.size and which >= 0
  require every i in 0..before.size { i == which or after[i].claimable == before[i].claimable }
  claim before.sum(each => each.claimable.low) - after.sum(each => each.claimable.low)
    == if which < before.size {
      before[which].claimable.low - after[which].claimable.low
    } else {
      0
    }

  claim before.sum(each => each.claimable.high) - after.sum(each => each.claimable.high)
    == if which < before.size {
      before[which].claimable.high - after[which].claimable.high
    } else {
      0
    }

  if before.size > 0 {
    one_department_falls(before[..before.size - 1], after[..after.size - 1], which)
  }
}

proof fn loss_falls(
  shop: Shop,
  disallowed: [Disallowed],
  a: [Filed],
  b: [Filed],
  splits: [Split],
  new_splits: [Split],
  sale: ItemSales,
  which: Int,
  days: [Date],
  on: Int,
  before: Assessment,
  after: Assessment,
) {
  require is_totaled(before, shop, a, splits, disallowed)
    and is_totaled(after, shop, b, new_splits, disallowed)
  require before.salvage == after.salvage and 0 <= which < shop.departments.size
  require every i, name in shop.departments { (name == sale.department) == (i == which) }
  require every name in shop.departments {
    terms.shares_for(new_splits, name) == terms.shares_for(splits, name)
  }

  spec shares = terms.shares_for(splits, sale.department)

  require terms.are_book_days(days, a, shares, sale.department, shop.fire)
    and days.get(on) == sale.day
  require every name: Text {
    differ_by_sale(a, b, name, sale.day, if name == sale.department { sale.lines } else { [] })
      and (name == sale.department or has_same_estimates(a, b, name, shop.fire))
  }

  spec arrived = terms.arrived(a, sale.department, days[..on + 1])

  require terms.paid_by_item(sale.lines, arrived) == sale.lines.sum(sold => sold.amount)
  require needs_no_estimate(a, shares, sale.department, shop)
    or has_same_estimates(a, b, sale.department, shop.fire)

  claim takes_off(
    before,
    after,
    which,
    terms.least_cost(sale.lines, arrived),
    terms.most_cost(sale.lines, arrived),
    needs_no_estimate(a, shares, sale.department, shop)
      or not terms.whole_days(a, sale.department, shop.fire).is_empty(),
    runs_out(book.roll_forward(sale.department, b, new_splits, shop), on),
  )

  prove every i in 0..shop.departments.size {
    i == which or after.departments[i].claimable == before.departments[i].claimable
  } by {
    spec name = shop.departments[i]
    if i != which {
      same_stock(
        a,
        b,
        terms.shares_for(splits, name),
        name,
        shop,
        book.roll_forward(name, a, splits, shop),
        book.roll_forward(name, b, new_splits, shop),
      )
    }
  }

  prove before.departments[which].department == sale.department
    and after.departments[which].department == sale.department
  spec first = book.roll_forward(sale.department, a, splits, shop)
  same_days(a, a, shares, sale.department, shop.fire, days, first.dates())
  stock_falls(
    a,
    b,
    shares,
    sale.department,
    shop,
    sale.day,
    sale.lines,
    on,
    arrived,
    first,
    book.roll_forward(sale.department, b, new_splits, shop),
  )
  one_department_falls(before.departments, after.departments, which)
}
