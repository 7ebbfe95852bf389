// The loss of the whole shop: what was in its departments, less what was excluded or salvaged.
part lemmas/idle_total, lemmas/one_more_sale, lemmas/removed_goods

import json { Json }
import time { Date, TimeOfDay }
import ./book { Book, Entry, Opening }
import ./cautions { Caution }
import ./evidence { Filed }
import ./missing { Gaps }
import ./money { Markups, Money, Range, between, exactly }
import ./papers { Movements }
import ./records { Amount, Goods, ItemSales, Sold, Takings, TakingsTotal, When }
import ./removals
import ./sharing { Share, Split, Total }
import ./shop { Fire, Shop, Weekday }
import ./terms
import ./tills { Till, Tills }

// An amount of a department's stock that the adjuster has excluded.
pub data Disallowed { department: Text, amount: Amount }

pub data Department {
  department: Text,
  count: Opening?,
  stock: Range,
  excluded: Money,
  claimable: Range,  // An exclusion can take all of its department's stock, but no other's.
  cautions: List<Caution>,
  gaps: Gaps = Gaps {},
}

pub Department is Json { skip gaps }

pub data Assessment {
  loss: Range,
  stock: Range,
  claimable: Range,
  salvage: Money,
  departments: List<Department>,
  totals: List<Total>,
}

pub Assessment is Json

fn is_for_book(filed: Filed, fire: Fire) -> Bool {
  filed.left_out(fire) is none and filed.record is not :salvage(_) | :salvage_sale(_)
}

// The same rule for claims, so that a slip in the code's isn't in both.
spec fn for_book(records: [Filed], fire: Fire) -> [Filed] {
  records.filter(
    filed => filed.left_out(fire) is none and filed.record is not :salvage(_) | :salvage_sale(_)
  )
}

// Calls `write` with what the stock books are written from: the records that count, other than
// salvage, and their totals' splits. It can't return them, since the splits borrow from the
// records.
inline fn with_book_sources<T: Owned>(
  shop: Shop,
  records: [Filed],
  write: fn([Filed], [Split]) -> T,
) -> T {
  counting = records.filter(filed => is_for_book(filed, shop.fire))
  write(counting, sharing.share_out(counting, shop))
}

// Returns the book that a department's stock in `assess` is taken from.
pub fn book_of(department: Str, shop: Shop, records: [Filed]) -> Book {
  spec for_books = for_book(records, shop.fire)
  claim if sharing.share_out(for_books, shop) returns shared
      and book.roll_forward(department, for_books, shared, shop) returns written {
    result == written
  }

  with_book_sources(
    shop,
    records,
    (counting, splits) => book.roll_forward(department, counting, splits, shop),
  )
}

fn salvage_value(filed: Filed) -> Money {
  if filed.status is not :standing { return 0 }
  match filed.record {
    :salvage(lot) => lot.value
    :salvage_sale(sale) => sale.proceeds()
    else => 0
  }
}

fn roll_department(
  name: Str,
  shop: Shop,
  records: [Filed],
  splits: [Split],
  on_paper: Tills,
  disallowed: [Disallowed],
) -> Department {
  rolled = book.roll_forward(name, records, splits, shop)
  Book { count, stock, .. } = rolled
  excluded = disallowed.sum(each => if each.department == name { each.amount } else { 0 })
  claimable = stock.minus(exactly(excluded)).at_least(0)
  gaps = missing.gaps_in(rolled, records)
  doubts = cautions.about(rolled, records, splits, on_paper)
  Department { department: name, count, stock, excluded, claimable, cautions: doubts, gaps }
}

// Whether a department's figures are its book's stock, less what's excluded from it.
pub spec fn is_worked_out(
  shown: Department,
  shop: Shop,
  records: [Filed],
  splits: [Split],
  disallowed: [Disallowed],
) -> Bool {
  book.roll_forward(shown.department, records, splits, shop) returns _
    and shown.stock == book.roll_forward(shown.department, records, splits, shop).stock
    and every gap in shown.gaps.kept { gap.department == shown.department }
    and shown.gaps.kept.size <= missing.max_shown + 1
    and shown.excluded == amount_against(shown.department, disallowed)
    and shown.claimable.low == max(shown.stock.low - shown.excluded, 0)
    and shown.claimable.high == max(shown.stock.high - shown.excluded, 0)
}

fn roll_departments(
  shop: Shop,
  records: [Filed],
  splits: [Split],
  disallowed: [Disallowed],
) -> List<Department> {
  claim result.size == shop.departments.size
  claim every at, shown in result {
    shown.department == shop.departments[at]
      and is_worked_out(shown, shop, records, splits, disallowed)
  }

  on_paper = tills.of(records, shop.fire)
  var departments = List<Department>()
  for name in shop.departments {
    departments.push(roll_department(name, shop, records, splits, on_paper, disallowed))
  }

  departments
}

fn total(ranges: [Range]) -> Range {
  between(ranges.sum(range => range.low), ranges.sum(range => range.high))
}

pub spec fn amount_against(department: Str, disallowed: [Disallowed]) -> Money {
  disallowed.sum(each => if each.department == department { each.amount } else { 0 })
}

// Whether each department is in the loss once, and the salvage comes off it once.
pub spec fn is_totaled(
  figures: Assessment,
  shop: Shop,
  records: [Filed],
  splits: [Split],
  disallowed: [Disallowed],
) -> Bool {
  figures.departments.map(each => each.department) == shop.departments
    and every shown in figures.departments {
      is_worked_out(shown, shop, records, splits, disallowed)
    }
    and figures.totals == splits.map(each => each.total)
    and figures.claimable.low == figures.departments.sum(each => each.claimable.low)
    and figures.claimable.high == figures.departments.sum(each => each.claimable.high)
    and figures.loss.low == max(figures.claimable.low - figures.salvage, 0)
    and figures.loss.high == max(figures.claimable.high - figures.salvage, 0)
}

// Salvage comes off the whole shop's stock, so a lot that's worth more than its own department's
// stock still counts in full.
pub fn assess(shop: Shop, records: [Filed], disallowed: [Disallowed]) -> Assessment {
  claim 0 <= result.loss.low <= result.loss.high
  claim result.loss.low == max(result.claimable.low - result.salvage, 0)
  claim result.loss.high == max(result.claimable.high - result.salvage, 0)
  claim result.salvage == records.sum(filed => salvage_value(filed))

  spec for_books = for_book(records, shop.fire)
  claim sharing.share_out(for_books, shop) returns _
  claim is_totaled(result, shop, for_books, sharing.share_out(for_books, shop), disallowed)

  // However many records there are, it holds only the gaps that a report might show.
  claim every shown in result.departments { shown.gaps.kept.size <= 101 }

  (departments, totals) = with_book_sources(shop, records, (counting, splits) => {
    (roll_departments(shop, counting, splits, disallowed), splits.map(each => each.total))
  })

  stock = total(departments.map(each => each.stock))
  claimable = total(departments.map(each => each.claimable))
  salvage = records.sum(filed => salvage_value(filed))
  loss = claimable.minus(exactly(salvage)).at_least(0)
  Assessment { loss, stock, claimable, salvage, departments, totals }
}

// ## What must never happen
// Each of these compares a claim `without` some record to the same claim `with_it`, wherever among
// the others it was filed.

spec fn adds(without: [Filed], extra: Filed, at: Int, with_it: [Filed]) -> Bool {
  0 <= at <= without.size and with_it == without[..at] + [extra] + without[at..]
}

spec fn is_late(day: Date, time: TimeOfDay?, fire: Fire) -> Bool {
  day > fire.day or (day == fire.day and time is some(clock) and clock >= fire.time)
}

spec fn is_past_the_minute(day: Date, time: TimeOfDay?, fire: Fire) -> Bool {
  day > fire.day
    or (day == fire.day
      and time is some(clock)
      and clock.hour * 60 + clock.minute > fire.time.hour * 60 + fire.time.minute)
}

// The proofs below find this by themselves, but only after a long search.
proof fn left_out_is_not_read(
  without: [Filed],
  extra: Filed,
  at: Int,
  with_it: [Filed],
  fire: Fire,
) {
  require adds(without, extra, at, with_it) and extra.left_out(fire) is not none
  claim with_it.filter(filed => is_for_book(filed, fire))
    == without.filter(filed => is_for_book(filed, fire))
  claim with_it.sum(filed => salvage_value(filed)) == without.sum(filed => salvage_value(filed))
}

// No paper of any kind that's timed after the minute of the fire changes a figure.
pub proof fn nothing_enters_after_the_minute(
  shop: Shop,
  disallowed: [Disallowed],
  without: [Filed],
  extra: Filed,
  at: Int,
  with_it: [Filed],
) {
  require adds(without, extra, at, with_it)
  require extra.record.when() is some(when) and is_past_the_minute(when.day, when.time, shop.fire)
  claim if assess(shop, without, disallowed) returns before
      and assess(shop, with_it, disallowed) returns after {
    after == before
  } by {
    left_out_is_not_read(without, extra, at, with_it, shop.fire)
  }
}

// Goods that weren't in the shop when it burned change no figure, not even through their prices.
pub proof fn absent_goods_never_enter(
  shop: Shop,
  disallowed: [Disallowed],
  without: [Filed],
  extra: Filed,
  at: Int,
  with_it: [Filed],
) {
  require adds(without, extra, at, with_it)
  require match extra.record {
    :delivery(note) => note.place is :elsewhere or is_late(note.day, note.time, shop.fire)
    :missing_note(note) => is_late(note.day, note.time, shop.fire)
    :count(count) => count.place is :elsewhere or is_late(count.day, count.time, shop.fire)
    else => false
  }

  claim if assess(shop, without, disallowed) returns before
      and assess(shop, with_it, disallowed) returns after {
    after == before
  } by {
    left_out_is_not_read(without, extra, at, with_it, shop.fire)
  }
}

// A lot takes its value off both figures, no more and no less, until they reach zero.
pub proof fn salvage_comes_off_once(
  shop: Shop,
  disallowed: [Disallowed],
  without: [Filed],
  extra: Filed,
  at: Int,
  with_it: [Filed],
) {
  require adds(without, extra, at, with_it) and extra.status is :standing

  claim if extra.record is :salvage(lot)
      and assess(shop, without, disallowed) returns before
      and assess(shop, with_it, disallowed) returns after {
    after.loss.low == max(before.loss.low - lot.value, 0)
      and after.loss.high == max(before.loss.high - lot.value, 0)
  }
}

// A lot that's sold takes its proceeds off both figures, until they reach zero, and moves no stock.
pub proof fn proceeds_come_off_once(
  shop: Shop,
  disallowed: [Disallowed],
  without: [Filed],
  extra: Filed,
  at: Int,
  with_it: [Filed],
) {
  require adds(without, extra, at, with_it) and extra.status is :standing

  claim if extra.record is :salvage_sale(sale)
      and assess(shop, without, disallowed) returns before
      and assess(shop, with_it, disallowed) returns after {
    proceeds = if sale.costs > sale.price { 0 } else { sale.price - sale.costs }
    after.salvage == before.salvage + proceeds
      and after.loss.low == max(before.loss.low - proceeds, 0)
      and after.loss.high == max(before.loss.high - proceeds, 0)
      and after.departments == before.departments
  }
}

// Whatever a lot cost to sell, the loss is no more than without it, and all that came off for the
// other lots still does. Nor does the family lose more than the buyer paid.
pub proof fn selling_costs_stay_with_their_lot(
  shop: Shop,
  disallowed: [Disallowed],
  without: [Filed],
  extra: Filed,
  at: Int,
  with_it: [Filed],
) {
  require adds(without, extra, at, with_it)

  claim if extra.record is :salvage_sale(sale)
      and assess(shop, without, disallowed) returns before
      and assess(shop, with_it, disallowed) returns after {
    before.salvage <= after.salvage
      and before.loss.low - sale.price <= after.loss.low <= before.loss.low
      and before.loss.high - sale.price <= after.loss.high <= before.loss.high
  }
}

// Salvage that goes through the till, or is carted away, doesn't come off a second time.
pub proof fn nothing_leaves_after_the_fire(
  shop: Shop,
  disallowed: [Disallowed],
  without: [Filed],
  extra: Filed,
  at: Int,
  with_it: [Filed],
) {
  require adds(without, extra, at, with_it)
  require match extra.record {
    :item_sales(sales) => is_past_the_minute(sales.day, sales.time, shop.fire)
    :takings(takings) => is_past_the_minute(takings.day, takings.time, shop.fire)
    :removal(removal) => is_late(removal.day, removal.time, shop.fire)
    else => false
  }

  claim if assess(shop, without, disallowed) returns before
      and assess(shop, with_it, disallowed) returns after {
    after == before
  } by {
    left_out_is_not_read(without, extra, at, with_it, shop.fire)
  }
}

pub proof fn only_standing_records_count(
  shop: Shop,
  disallowed: [Disallowed],
  without: [Filed],
  extra: Filed,
  at: Int,
  with_it: [Filed],
) {
  require adds(without, extra, at, with_it) and extra.status is not :standing
  claim if assess(shop, without, disallowed) returns before
      and assess(shop, with_it, disallowed) returns after {
    after == before
  } by {
    left_out_is_not_read(without, extra, at, with_it, shop.fire)
  }
}

// A total that disagrees with the other records changes no figure, in any department.
pub proof fn disagreeing_total_changes_nothing(
  shop: Shop,
  disallowed: [Disallowed],
  without: [Filed],
  extra: Filed,
  at: Int,
  with_it: [Filed],
) {
  require adds(without, extra, at, with_it)
  require extra.record is :takings_total(total)
    and terms.disagrees(total, for_book(without, shop.fire), shop)

  claim if assess(shop, without, disallowed) returns before
      and assess(shop, with_it, disallowed) returns after {
    has_same_figures(before, after)
  } by {
    spec a = for_book(without, shop.fire)
    spec b = for_book(with_it, shop.fire)
    spec earlier = for_book(without[..at], shop.fire)
    spec later = for_book(without[at..], shop.fire)
    prove without == without[..at] + without[at..]
    prove a == earlier + later
    prove b == earlier + for_book([extra], shop.fire) + later
    prove assess(shop, with_it, disallowed).salvage == assess(shop, without, disallowed).salvage
    if is_for_book(extra, shop.fire) {
      prove b == earlier + [extra] + later
      spec splits = sharing.share_out(a, shop)
      spec new_splits = sharing.share_out(b, shop)
      no_share_changes(earlier, extra, later, a, b, splits, new_splits, shop)
      prove every name: Text { reads_the_same(a, b, name, shop.fire) } by {
        books_ignore_a_total(earlier, extra, later, name, shop.fire)
      }

      same_figures(
        shop,
        disallowed,
        a,
        b,
        splits,
        new_splits,
        assess(shop, without, disallowed),
        assess(shop, with_it, disallowed),
      )
    } else {
      prove a == b
    }
  }
}

spec fn has_same_figures(before: Assessment, after: Assessment) -> Bool {
  after.loss == before.loss
    and after.claimable == before.claimable
    and after.departments.size == before.departments.size
    and every at, shown in after.departments {
      shown.stock == before.departments[at].stock
        and shown.claimable == before.departments[at].claimable
    }
}

pub spec fn standing(records: [Filed]) -> [Filed] {
  records.filter(filed => filed.status is :standing)
}

// The figures depend on the standing records alone, however many others there are.
pub proof fn same_standing_same_loss(shop: Shop, disallowed: [Disallowed], a: [Filed], b: [Filed]) {
  require standing(a) == standing(b)
  claim if assess(shop, a, disallowed) returns first
      and assess(shop, b, disallowed) returns second {
    first == second
  }

  only_standing_is_read(a, shop.fire)
  only_standing_is_read(b, shop.fire)
}

proof fn only_standing_is_read(records: [Filed], fire: Fire) {
  claim records.filter(filed => is_for_book(filed, fire))
    == standing(records).filter(filed => is_for_book(filed, fire))
  claim records.sum(filed => salvage_value(filed))
    == standing(records).sum(filed => salvage_value(filed))
}

// ## A sale that's known by item

// Whether every day that the shop was open has its takings, or a share.
spec fn needs_no_estimate(records: [Filed], shares: [Share], department: Str, shop: Shop) -> Bool {
  every day: Date {
    if terms.has_begun(records, shares, department, day)
        and day <= shop.fire.day
        and terms.takings_on(records, department, day).is_empty()
        and terms.shared_on(shares, day) is none {
      book.is_closed(
        day,
        not terms.sold_on(records, department, day).is_empty(),
        terms.taken_early(records, department, day),
        shop,
      )
    }
  }
}

spec fn has_same_estimates(a: [Filed], b: [Filed], department: Str, fire: Fire) -> Bool {
  (first, second) = (terms.whole_days(a, department, fire), terms.whole_days(b, department, fire))
  terms.least(first) == terms.least(second) and terms.most(first) == terms.most(second)
}

// Whether `roll` is the record of a sale, and `raised` is its day's takings with its money added.
spec fn is_sale(took: Filed, raised: Filed, roll: Filed, sale: ItemSales) -> Bool {
  roll.record == :item_sales(sale)
    and took.record is :takings(was)
    and was.department == sale.department
    and was.day == sale.day
    and raised.record is :takings(now)
    and now.department == sale.department
    and now.day == sale.day
    and now.amount == was.amount + sale.lines.sum(sold => sold.amount)
}

// Whether the high balance is zero at the close of day number `first`, or of a later one.
spec fn runs_out(rolled: Book, first: Int) -> Bool {
  any at, entry in rolled.days { at >= first and entry.balance.high == 0 }
}

// Whether the high figure falls by `least` and the low one by `most`. A figure may fall by less
// only if it, or the figure of department `which`, reaches zero. So may the low one if nothing
// bounds the missing takings, since it then supposes that everything was sold. So may the high
// one if its balance `has_run_out` since the sale.
spec fn takes_off(
  before: Assessment,
  after: Assessment,
  which: Int,
  least: Money,
  most: Money,
  is_bounded: Bool,
  has_run_out: Bool,
) -> Bool {
  left = after.departments.get(which)?.claimable else return false
  (low_fall, high_fall) = (before.loss.low - after.loss.low, before.loss.high - after.loss.high)
  0 <= low_fall <= most
    and 0 <= high_fall <= least
    and (high_fall == least or left.high == 0 or after.loss.high == 0 or has_run_out)
    and (low_fall == most or left.low == 0 or after.loss.low == 0 or not is_bounded)
}

// One more sale, which is on a till roll and also in its day's takings, takes only the cost of its
// own goods off the loss. It takes off all of that, unless a figure or a high balance reaches zero.
// - It's a sale since the day of the count, of items whose cost is known.
// - It mustn't change what missing takings are estimated at, or any share of a total, since those
//   would rightly move other days.
pub proof fn sale_is_deducted_once(
  shop: Shop,
  disallowed: [Disallowed],
  sale: ItemSales,
  earlier: [Filed],
  took: Filed,
  later: [Filed],
  without: [Filed],
  raised: Filed,
  roll: Filed,
  at: Int,
  with_it: [Filed],
  which: Int,
  days: [Date],
  on: Int,
) {
  require without == earlier + [took] + later
    and adds(earlier + [raised] + later, roll, at, with_it)
  require is_sale(took, raised, roll, sale)
  require every filed in [took, raised, roll] { filed.left_out(shop.fire) is none }

  // The sale's department is number `which`, and its day is number `on` in that one's book.
  spec records = for_book(without, shop.fire)
  spec splits = sharing.share_out(records, shop)
  spec new_splits = sharing.share_out(for_book(with_it, shop.fire), shop)
  spec shares = terms.shares_for(splits, sale.department)

  require 0 <= which < shop.departments.size
  require every i, name in shop.departments { (name == sale.department) == (i == which) }
  require terms.are_book_days(days, records, shares, sale.department, shop.fire)
    and days.get(on) == sale.day
  require terms.is_past_count(records, sale.department, sale.day)

  spec arrived = terms.arrived(records, sale.department, days[..on + 1])

  require terms.takings_on(records, sale.department, sale.day).size == 1
  require terms.paid_by_item(sale.lines, arrived) == sale.lines.sum(sold => sold.amount)
  require every name in shop.departments {
    terms.shares_for(new_splits, name) == terms.shares_for(splits, name)
  }

  require needs_no_estimate(records, shares, sale.department, shop)
    or has_same_estimates(records, for_book(with_it, shop.fire), sale.department, shop.fire)

  claim if assess(shop, without, disallowed) returns before
      and assess(shop, with_it, disallowed) returns after {
    takes_off(
      before,
      after,
      which,
      terms.least_cost(sale.lines, arrived),
      terms.most_cost(sale.lines, arrived),
      needs_no_estimate(records, shares, sale.department, shop)
        or not terms.whole_days(records, sale.department, shop.fire).is_empty(),
      runs_out(
        book.roll_forward(sale.department, for_book(with_it, shop.fire), new_splits, shop),
        on,
      ),
    )
  } by {
    spec more = for_book(with_it, shop.fire)
    spec first = assess(shop, without, disallowed)
    spec second = assess(shop, with_it, disallowed)
    prove every name: Text {
      differ_by_sale(
        records,
        more,
        name,
        sale.day,
        if name == sale.department { sale.lines } else { [] },
      ) and (name == sale.department or has_same_estimates(records, more, name, shop.fire))
    } by {
      sale_reaches_the_book(
        earlier, took, raised, later, roll, sale, at, without, with_it, name, shop.fire,
      )
    }

    sale_leaves_the_salvage(earlier, took, raised, later, roll, sale, at, without, with_it)
    loss_falls(
      shop, disallowed, records, more, splits, new_splits, sale, which, days, on, first, second,
    )
  }
}

// ## Goods that were taken away

// Whatever cost is stated for removed goods, no line of a count or a note is in the loss for more
// units than there are of its item left. So an item that was all taken away adds nothing. Missing
// notes may add their own amount to the high figure, and excuse as much again.
pub proof fn removed_goods_never_enter(
  shop: Shop,
  disallowed: [Disallowed],
  all: [Filed],
  which: Int,
  days: [Date],
  moved: List<Movements>,
) {
  // `days` are those of department `which`, and `moved` is what its records say of each.
  require 0 <= which < shop.departments.size

  spec department = shop.departments[which]
  spec records = for_book(all, shop.fire)
  spec splits = sharing.share_out(records, shop)
  spec shares = terms.shares_for(splits, department)

  require terms.are_book_days(days, records, shares, department, shop.fire)
  require book.are_movements(moved, records, department, days)

  spec limit = removals.most_left(terms.counted(records, department), moved)
  claim if assess(shop, all, disallowed) returns figures {
    figures.departments.get(which) is some(shown)
      and shown.claimable.low <= limit
      and shown.claimable.high <= limit + 2 * moved.sum(day => day.without_note)
      and figures.loss.low <= figures.departments.sum(each => each.claimable.low)
      and figures.loss.high <= figures.departments.sum(each => each.claimable.high)
  } by {
    stock_is_what_stayed(
      records,
      shares,
      department,
      shop,
      book.roll_forward(department, records, splits, shop),
      days,
      moved,
    )
  }
}
