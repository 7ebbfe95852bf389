// A sale that's known by item is never deducted again through its day's takings. The same is
// claimed of totals in sharing.stet, on `share_out`.
part of loss

// ## One day's sales

// One more sale, which is both on the till roll and in the takings, adds only its own cost to what
// its day sold. `sale_is_deducted_once` follows that through to the loss, but only for takings that
// were recorded after the count's day. This holds of any day, even a shared or an estimated one.
pub proof fn item_is_deducted_once(
  takings: Range,
  items: [ItemSale],
  sale: ItemSale,
  more_takings: Range,
  more_items: [ItemSale],
  markups: Markups?,
) {
  require more_items == items + [sale]
  require more_takings.low == takings.low + sale.amount
  require more_takings.high == takings.high + sale.amount

  spec before = sales.of_day(takings, items, markups).cost
  spec after = sales.of_day(more_takings, more_items, markups).cost
  claim if sale.cost is some(cost) {
    after.low == before.low + cost.low and after.high == before.high + cost.high
  }
}

// ## The whole loss

// Whether every day that the shop was open has its takings, or a share.
spec fn needs_no_estimate(records: [Filed], shares: [Share], department: Str, shop: Shop) -> Bool {
  every day: Date {
    if terms.has_begun(records, shares, department, day)
        and day <= shop.fire.day
        and terms.takings_on(records, department, day).is_empty()
        and terms.shared_on(shares, day) is none {
      book.is_closed(
        day,
        not terms.sold_on(records, department, day).is_empty(),
        terms.taken_early(records, department, day),
        shop,
      )
    }
  }
}

spec fn has_same_estimates(a: [Filed], b: [Filed], department: Str, fire: Fire) -> Bool {
  (first, second) = (terms.whole_days(a, department, fire), terms.whole_days(b, department, fire))
  terms.least(first) == terms.least(second) and terms.most(first) == terms.most(second)
}

// Whether `roll` is the record of a sale, and `raised` is its day's takings with its money added.
spec fn is_sale(took: Filed, raised: Filed, roll: Filed, sale: ItemSales) -> Bool {
  roll.record == :item_sales(sale)
    and took.record is :takings(was)
    and was.department == sale.department
    and was.day == sale.day
    and raised.record is :takings(now)
    and now.department == sale.department
    and now.day == sale.day
    and now.amount == was.amount + sale.lines.sum(sold => sold.amount)
}

// Whether the high balance is zero at the close of day number `first`, or of a later one.
spec fn runs_out(rolled: Book, first: Int) -> Bool {
  any at, entry in rolled.days { at >= first and entry.balance.high == 0 }
}

// Whether the high figure falls by `least` and the low one by `most`. A figure may fall by less
// only if it, or the figure of department `which`, reaches zero. So may the low one if nothing
// bounds the missing takings, since it then supposes that everything was sold. So may the high
// one if its balance `has_run_out` since the sale.
spec fn takes_off(
  before: Assessment,
  after: Assessment,
  which: Int,
  least: Money,
  most: Money,
  is_bounded: Bool,
  has_run_out: Bool,
) -> Bool {
  left = after.departments.get(which)?.claimable else return false
  (low_fall, high_fall) = (before.loss.low - after.loss.low, before.loss.high - after.loss.high)
  0 <= low_fall <= most
    and 0 <= high_fall <= least
    and (high_fall == least or left.high == 0 or after.loss.high == 0 or has_run_out)
    and (low_fall == most or left.low == 0 or after.loss.low == 0 or not is_bounded)
}

// One more sale, which is on a till roll and also in its day's takings, takes only the cost of its
// own goods off the loss. It takes off all of that, unless a figure or a high balance reaches zero.
// - It's a sale since the day of the count, of items whose cost is known.
// - It mustn't change what missing takings are estimated at, or any share of a total, since those
//   would rightly move other days.
pub proof fn sale_is_deducted_once(
  shop: Shop,
  disallowed: [Disallowed],
  sale: ItemSales,
  earlier: [Filed],
  took: Filed,
  later: [Filed],
  without: [Filed],
  raised: Filed,
  roll: Filed,
  at: Int,
  with_it: [Filed],
  which: Int,
  days: [Date],
  on: Int,
) {
  require without == earlier + [took] + later
    and adds(earlier + [raised] + later, roll, at, with_it)
  require is_sale(took, raised, roll, sale)
  require every filed in [took, raised, roll] { filed.left_out(shop.fire) is none }

  // The sale's department is number `which`, and its day is number `on` in that one's book.
  spec records = for_book(without, shop.fire)
  spec splits = sharing.share_out(records, shop)
  spec new_splits = sharing.share_out(for_book(with_it, shop.fire), shop)
  spec shares = terms.shares_for(splits, sale.department)

  require 0 <= which < shop.departments.size
  require every i, name in shop.departments { (name == sale.department) == (i == which) }
  require terms.are_book_days(days, records, shares, sale.department, shop.fire)
    and days.get(on) == sale.day
  require terms.is_after_count_day(records, sale.department, sale.day)

  spec arrived = terms.arrived(records, sale.department, days[..on + 1])

  require terms.takings_on(records, sale.department, sale.day).size == 1
  require terms.paid_by_item(sale.lines, arrived) == sale.lines.sum(sold => sold.amount)
  require every name in shop.departments {
    terms.shares_for(new_splits, name) == terms.shares_for(splits, name)
  }

  require needs_no_estimate(records, shares, sale.department, shop)
    or has_same_estimates(records, for_book(with_it, shop.fire), sale.department, shop.fire)

  claim if assess(shop, without, disallowed) returns before
      and assess(shop, with_it, disallowed) returns after {
    takes_off(
      before,
      after,
      which,
      terms.least_cost(sale.lines, arrived),
      terms.most_cost(sale.lines, arrived),
      needs_no_estimate(records, shares, sale.department, shop)
        or not terms.whole_days(records, sale.department, shop.fire).is_empty(),
      runs_out(
        book.roll_forward(sale.department, for_book(with_it, shop.fire), new_splits, shop),
        on,
      ),
    )
  } by {
    spec more = for_book(with_it, shop.fire)
    spec first = assess(shop, without, disallowed)
    spec second = assess(shop, with_it, disallowed)
    prove every name: Text {
      differ_by_sale(
        records,
        more,
        name,
        sale.day,
        if name == sale.department { sale.lines } else { [] },
      ) and (name == sale.department or has_same_estimates(records, more, name, shop.fire))
    } by {
      sale_reaches_the_book(
        earlier, took, raised, later, roll, sale, at, without, with_it, name, shop.fire,
      )
    }

    sale_leaves_the_salvage(earlier, took, raised, later, roll, sale, at, without, with_it)
    loss_falls(
      shop, disallowed, records, more, splits, new_splits, sale, which, days, on, first, second,
    )
  }
}
